// Tries what each verdict promises, on models that are too large for a search of every population.
// The fewest and the most records come from two separate searches, so each can test the other.

import ../cardinality {
  Bounds, Model, Planned, Shortfall, Step, Verdict, Workable, analyze, check_plan, populations_for,
}
import ../internal/samples { everyday_model, random_model, random_plan, small }

fn sample_model(seed: Int) -> Model {
  if seed % 10 == 0 { everyday_model(seed) } else { random_model(seed, 8) }
}

fn planned(plan: [Planned], name: Str) -> Bounds {
  plan.first_where(entry => entry.name == name)?.records else :any_number
}

fn replanned(plan: [Planned], name: Str, records: Bounds) -> List<Planned> {
  plan.filter(entry => entry.name != name) + [Planned { name, records }]
}

fn workable(verdict: Verdict) -> Workable {
  :works(found) = verdict else panic("the plan should work, but: {verdict}")
  found
}

test "a type can have its most records but not one more, and any number if it has no limit" {
  var limited = 0, unlimited = 0
  for seed in 0..400 {
    model = sample_model(seed)
    plan = random_plan(model, seed)
    :works(found) = check_plan(model, plan) else continue
    for name, most in found.most_records {
      max = planned(plan, name).max()
      match most {
        :records(records) => {
          count = small(records)
          expect count <= (max else count)
          expect check_plan(model, replanned(plan, name, :exactly(count))) is :works(_)
          if count == max { continue }
          more: Bounds = if max is some(top) {
            :between(count + 1, top)
          } else {
            :at_least(count + 1)
          }

          expect check_plan(model, replanned(plan, name, more)) is :cannot_be_met(_)
          limited += 1
        }
        :no_limit => {
          expect max is none
          expect check_plan(model, replanned(plan, name, :at_least(Int.max_value()))) is :works(_)
          unlimited += 1
        }
        :not_known => panic("an everyday model gets a full answer")
      }
    }
  }

  expect limited >= 200 and unlimited >= 200
}

// The fewest records of a type for which these steps all come to whole numbers, with none to spare.
fn smallest_whole(name: Str, steps: [Frozen<Step>], model: Model) -> Int {
  var count = 1
  while not all_come_out_whole(name, count, steps, model) { count += 1 }
  count
}

fn all_come_out_whole(name: Str, count: Int, steps: [Frozen<Step>], model: Model) -> Bool {
  var counts = Map.of_pairs([(Text(name), count)])
  for step in steps {
    near = model.relationships[step.relationship].side(step.end)
    far = model.relationships[step.relationship].side(step.end.other())
    (links, max) = (counts[near.each] * near.has.min(), far.has.max() else return false)
    if counts.get_or_insert(far.each, links / max) * max != links { return false }
  }

  true
}

// Redoes each step's arithmetic from the model's own bounds.
fn expect_sound(shortfall: Shortfall, model: Model, plan: [Planned]) {
  reason = shortfall.reason()
  expect reason[0].basis is :planned_minimum
  var name = reason[0].name, count = planned(plan, reason[0].name).min()
  expect count > 0 and small(reason[0].records) == count
  for demand in reason[1..] {
    step = match demand.basis {
      :ratio(step) | :partners(step) => step
      :multiple(multiple) => {
        count = count.round_up(smallest_whole(name, multiple.steps, model))
        expect (demand.name, small(demand.records)) == (name, count)
        continue
      }
      :planned_minimum => panic("a chain has one planned minimum")
    }

    near = model.relationships[step.relationship].side(step.end)
    far = model.relationships[step.relationship].side(step.end.other())
    expect (near.each, far.each) == (name, demand.name)
    name = far.each
    count = if demand.basis is :ratio(_) {
      (count * near.has.min()).ceil_div(far.has.max() else panic("a ratio has a maximum"))
    } else {
      near.has.min() + Int(near.each == far.each)
    }

    expect small(demand.records) == count
  }

  expect (shortfall.name, small(shortfall.needed)) == (name, count)
  expect planned(plan, name).max() == shortfall.planned_max and shortfall.planned_max < count
}

test "each shortfall follows from its reason, and raising them all repairs the plan in one go" {
  var several = 0, multiples = 0
  for seed in 0..1500 {
    model = sample_model(seed)
    plan = random_plan(model, seed)
    verdict = check_plan(model, plan)
    expect verdict is not :not_settled
    if verdict is :works(found) {
      expect found.populations.are_smallest
      expect found.most_records.all((_, most) => most is not :not_known)
    }

    :cannot_be_met(:too_low(low)) = verdict else continue
    names = low.shortfalls.map(shortfall => shortfall.name)
    expect names == model.types.keys().filter(name => names.has(name))
    expect not low.is_cut_short

    var repaired = copy plan
    for shortfall in low.shortfalls {
      expect_sound(shortfall, model, plan)
      multiples += shortfall.reason().count(demand => demand.basis is :multiple(_))
      raised = Bounds.between(planned(plan, shortfall.name).min(), small(shortfall.needed))
      repaired = replanned(repaired, shortfall.name, raised)
    }

    records = workable(check_plan(model, repaired)).populations.records
    expect low.shortfalls.all(shortfall => records[shortfall.name] == shortfall.needed)
    if names.size > 1 { several += 1 }
  }

  expect several >= 30 and multiples >= 5
}

test "a plan's order only decides which empty type is given, with the reason that a report gives" {
  var empties = 0
  for seed in 0..600 {
    model = sample_model(seed)
    plan = random_plan(model, seed)
    reported = analyze(model).empty_types
    at_fault = plan
      .filter(entry => entry.records.min() > 0)
      .filter_map(entry => reported.filter(empty => empty.name == entry.name).first())

    verdict = check_plan(model, plan)
    if at_fault.first() is some(empty) {
      expect verdict == :cannot_be_met(:must_be_empty(empty))
      empties += 1
    } else {
      expect not (verdict is :not_settled or verdict is :cannot_be_met(:must_be_empty(_)))
      expect verdict == check_plan(model, plan.reversed())
    }
  }

  expect empties >= 30
}

test "planning at least one record of a type gives the populations that asking for it does" {
  for seed in 0..300 {
    model = sample_model(seed)
    name = model.types.key_at(seed % model.types.size)
    suggested = populations_for(model, [name]) catch _ { continue }
    found = workable(check_plan(model, [Planned { name, records: :at_least(1) }]))
    expect found.populations == suggested
  }
}
