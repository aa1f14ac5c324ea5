// Compares the package with a search through every small population, and links up real records to
// try its suggestions. Nothing here reasons about ratios or cycles.

import random
import ../cardinality {
  End, Model, Planned, Populations, Relationship, analyze, check_plan, populations_for,
}
import ../internal/samples { random_model, small }

// The models here have at most 3 types, and whatever they allow shows within this many records.
const most_records = 30

// One relationship's limits as plain numbers, with its types by their positions.
data Plain { types: [Int; 2], mins: [Int; 2], maxes: [Int?; 2] }

fn plain(model: Model, relationship: Relationship) -> Plain {
  (a, b) = (relationship.first, relationship.second)
  Plain {
    types: [position(model, a.each), position(model, b.each)],
    mins: [a.has.min(), b.has.min()],
    maxes: [a.has.max(), b.has.max()],
  }
}

fn position(model: Model, name: Str) -> Int { model.types.position(name) else panic("declared") }

// The fewest and the most links that a relationship can have between these populations.
fn link_range(rule: Plain, sizes: [Int]) -> (Int, Int) {
  (a, b) = (sizes[rule.types[0]], sizes[rule.types[1]])
  pairs = if rule.types[0] == rule.types[1] { a * (a - 1) } else { a * b }
  most = min(pairs, min(a * (rule.maxes[0] else b), b * (rule.maxes[1] else a)))
  (max(a * rule.mins[0], b * rule.mins[1]), most)
}

fn workable_sizes(type_count: Int, rules: [Plain]) -> List<[Int; 3]> {
  var found = List<[Int; 3]>()
  for a in 0..=most_records {
    for b in 0..=if type_count > 1 { most_records } else { 0 } {
      for c in 0..=if type_count > 2 { most_records } else { 0 } {
        sizes = [a, b, c]
        if rules.all(rule => link_range(rule, sizes).0 <= link_range(rule, sizes).1) {
          found.push(sizes)
        }
      }
    }
  }

  found
}

// If a side's total can leave a limit by even one link, then in enough copies of that data the
// spare links can all go to one record, which so reaches the opposite limit.
fn stuck_limits(model: Model, rules: [Plain], workable: [[Int; 3]]) -> List<Text> {
  var stuck = List<Text>()
  for at, rule in rules {
    for side, end in End.all {
      (own, least) = (rule.types[side], rule.mins[side])
      if rule.maxes[side] == least or workable.all(sizes => sizes[own] == 0) { continue }

      place = "{model.relationships.key_at(at)} {end.name}"
      if workable.all(sizes => link_range(rule, sizes).1 == least * sizes[own]) {
        stuck.push("{place} maximum {least}")
      }

      most = rule.maxes[side] else continue
      if workable.all(sizes => link_range(rule, sizes).0 == most * sizes[own]) {
        stuck.push("{place} minimum {most}")
      }
    }
  }

  stuck
}

fn expect_smallest(populations: Populations, candidates: [[Int; 3]]) {
  expect populations.are_smallest
  for at, count in populations.records.values() {
    expect candidates.map(sizes => sizes[at]).min() == small(count)
  }
}

test "findings and populations agree with trying every small population" {
  var causes = Set<Text>()
  for seed in 0..1500 {
    model = random_model(seed, 3)
    names = model.types.keys()
    rules = model.relationships.map((_, relationship) => plain(model, relationship))
    workable = workable_sizes(names.size, rules)
    empty = names.filter(name => workable.all(sizes => sizes[position(model, name)] == 0))

    report = analyze(model)
    expect report.empty_types.map(found => found.name) == empty
    expect report.is_satisfiable() == empty.is_empty()
    expect stuck_limits(model, rules, workable) == report.unreachable_limits.map(found => {
      "{found.relationship} {found.end.name} {found.limit.name} {found.forced_count}"
    })

    possible = names.filter(name => not empty.has(name)).map(name => position(model, name))
    expect_smallest(report.populations, workable.filter(sizes => possible.all(at => sizes[at] > 0)))
    for at in possible {
      expect_smallest(populations_for(model, [names[at]]), workable.filter(sizes => sizes[at] > 0))
    }

    for found in report.unreachable_limits {
      causes.add(match found.cause {
        :tight_cycle(cycle) => "{found.limit.name} on a cycle of {cycle.steps.size}"
        :other_type_is_empty(_) => "empty"
        :other_side_allows_none(_) => "forbidden"
      })
    }
  }

  // The models cover both limits on cycles of every length, and both other causes.
  expect causes.size == 8
}

// Deals out links so that both sides' shares are as even as they can be.
fn deal_links(count: Int, first: Int, second: Int, is_one_type: Bool) -> List<[Int; 2]> {
  List.filled_by(count, at => {
    if is_one_type { return [at % first, (at + 1 + at / first) % first] }
    lap = at / (first * second / first.gcd(second))
    [at % first, (at + lap) % second]
  })
}

test "the suggested records can really be linked within every bound" {
  for seed in 0..500 {
    model = random_model(seed, 10)
    suggested = analyze(model).populations
    for name, relationship in model.relationships {
      rule = plain(model, relationship)
      is_one_type = rule.types[0] == rule.types[1]
      sizes = sizes_in(rule, suggested.records.values().map(small))
      links = deal_links(small(suggested.links[name]), sizes[0], sizes[1], is_one_type)
      expect_within_bounds(rule, sizes, links)
    }
  }
}

fn link_counts(links: [[Int; 2]], side: Int, records: Int) -> List<Int> {
  var counts = List.filled(records, 0)
  for link in links { counts[link[side]] += 1 }
  counts
}

// The links are plain, and every record on both sides has a number of them that it may.
fn expect_within_bounds(rule: Plain, sizes: [Int; 2], links: [[Int; 2]]) {
  expect Set.of(links).size == links.size
  expect not (rule.types[0] == rule.types[1] and links.any(link => link[0] == link[1]))
  for side in 0..2 {
    counts = link_counts(links, side, sizes[side])
    expect counts.all(count => rule.mins[side] <= count <= (rule.maxes[side] else count))
  }
}

// Gives record 0 of one side just `goal` links. Each link that it gains or loses is traded with
// another copy of the data, so every other relationship only has to be copied.
fn expect_reached(rule: Plain, sizes: [Int; 2], total: Int, side: Int, goal: Int) {
  dealt = deal_links(total, sizes[0], sizes[1], rule.types[0] == rule.types[1])
  counts = link_counts(dealt, side, sizes[side])
  is_gaining = goal > counts[0]
  copies = 1 + (goal - counts[0]).abs()
  var links = List.filled_by(copies * total, at => {
    [dealt[at % total][0] + at / total * sizes[0], dealt[at % total][1] + at / total * sizes[1]]
  })

  for number in 1..copies {
    spare = counts.find_where(
      count => count != if is_gaining { some(rule.mins[side]) } else { rule.maxes[side] }
    )
    trader = number * sizes[side] + (spare else panic("some record has room"))
    (giver, taker) = if is_gaining { (trader, 0) } else { (0, trader) }
    moved = links.find_where(link => link[side] == giver) else panic("the giver has a link")
    links[moved][side] = taker
  }

  expect_within_bounds(rule, [copies * sizes[0], copies * sizes[1]], links)
  expect links.count(link => link[side] == 0) == goal
}

test "a real record can reach each limit that isn't reported" {
  var tried = 0
  for seed in 0..400 {
    model = random_model(seed, 3)
    report = analyze(model)
    rules = model.relationships.map((_, relationship) => plain(model, relationship))
    workable = workable_sizes(model.types.size, rules)
    for at, rule in rules {
      for side, end in End.all {
        (own, least, most) = (rule.types[side], rule.mins[side], rule.maxes[side])
        if most == least or not report.populations.has_records(model.types.key_at(own)) { continue }

        name = model.relationships.key_at(at)
        reported =
          report.unreachable_limits.filter(found => found.relationship == name and found.end == end)
        if not reported.any(found => found.limit is :maximum) {
          sizes = workable.first_where(each => link_range(rule, each).1 > least * each[own])
            else panic("some data has a link more than the minimums need")
          expect_reached(
            rule,
            sizes_in(rule, sizes),
            link_range(rule, sizes).1,
            side,
            most else least + 9,
          )
          tried += 1
        }

        if not reported.any(found => found.limit is :minimum) {
          sizes = workable.first_where(
            each => each[own] > 0
              and (most is not some(max) or link_range(rule, each).0 < max * each[own])
          ) else panic("some data has a link fewer than the maximums allow")
          expect_reached(rule, sizes_in(rule, sizes), link_range(rule, sizes).0, side, least)
          tried += 1
        }
      }
    }
  }

  expect tried >= 1000
}

fn sizes_in(rule: Plain, sizes: [Int]) -> [Int; 2] { [sizes[rule.types[0]], sizes[rule.types[1]]] }

// Every type gets a maximum that's within the search, so all the data that meets the plan is tried.
test "a plan's verdict agrees with trying every population within it" {
  var worked = 0
  for seed in 0..600 {
    model = random_model(seed, 3)
    rules = model.relationships.map((_, relationship) => plain(model, relationship))
    workable = workable_sizes(model.types.size, rules)
    var rng = random.new(seed)
    for _ in 0..5 {
      mins = model.types.map(_ => min(rng.below(4), 1) * rng.below(12))
      maxes = mins.map(least => least + rng.below(1 + rng.below(most_records - least)))
      plan = List.filled_by(mins.size, at => {
        Planned { name: model.types.key_at(at), records: :between(mins[at], maxes[at]) }
      })

      within =
        workable.filter(sizes => every at in 0..mins.size { mins[at] <= sizes[at] <= maxes[at] })

      verdict = check_plan(model, plan)
      expect (verdict is :cannot_be_met(_)) == within.is_empty()
      if within.is_empty() { continue }

      :works(found) = verdict else panic("a small plan is always settled")
      expect_smallest(found.populations, within)
      for at, most in found.most_records.values() {
        expect most is :records(count) and within.map(sizes => sizes[at]).max() == small(count)
      }

      for at, rule in rules {
        suggested = found.populations.records.values().map(small)
        links = small(found.populations.links.values()[at])
        expect links == link_range(rule, suggested).0

        sizes = sizes_in(rule, suggested)
        is_one_type = rule.types[0] == rule.types[1]
        expect_within_bounds(rule, sizes, deal_links(links, sizes[0], sizes[1], is_one_type))
      }

      worked += 1
    }
  }

  // Of the 3,000 plans, many work and many don't.
  expect 500 <= worked <= 2500
}
