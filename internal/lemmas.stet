// The steps from single records to totals, and from totals along a chain, that proved.stet needs.

part of proved

spec fn links_below(links: [Link], end: End, limit: Int) -> Int {
  links.count(link => 0 <= record_at(link, end) < limit)
}

proof fn one_more_record(links: [Link], end: End, record: Int) {
  require record >= 0
  claim links_below(links, end, record + 1)
    == links_below(links, end, record) + link_count(links, end, record)
}

proof fn first_records_within_bounds(
  side: Side,
  end: End,
  records: Int,
  links: [Link],
  limit: Int,
) {
  require side_obeys(side, end, records, links), 0 <= limit <= records
  claim side.has.min() * limit <= links_below(links, end, limit)
  claim if side.has.max() is some(max) { links_below(links, end, limit) <= max * limit }
  decreases limit

  if limit > 0 {
    first_records_within_bounds(side, end, records, links, limit - 1)
    one_more_record(links, end, limit - 1)
  }
}

proof fn total_within_bounds(side: Side, end: End, records: Int, links: [Link]) {
  require side_obeys(side, end, records, links), records >= 0
  claim side.has.min() * records <= links.size
  claim if side.has.max() is some(max) { links.size <= max * records }
  claim if records == 0 { links.size == 0 }

  first_records_within_bounds(side, end, records, links, records)
}

// What a step says about the totals in some data.
spec fn holds(step: Step, dataset: Dataset) -> Bool {
  links = links_in(dataset, step.relationship).size
  step.min >= 1
    and step.min * population(dataset, step.from) <= links
    and (if step.max is some(max) { links <= max * population(dataset, step.to) })
    and if population(dataset, step.to) == 0 { population(dataset, step.from) == 0 }
}

proof fn declared_step_holds(model: Model, dataset: Dataset, step: Step) {
  require obeys(dataset, model), step.is_declared_in(model)
  claim holds(step, dataset)

  relationship = model.relationships[step.relationship]
  links = links_in(dataset, step.relationship)
  total_within_bounds(
    relationship.first,
    :first,
    population(dataset, relationship.first.each),
    links,
  )
  total_within_bounds(
    relationship.second,
    :second,
    population(dataset, relationship.second.each),
    links,
  )
}

spec fn all_hold(steps: [Frozen<Step>], dataset: Dataset) -> Bool {
  (every step in steps { holds(step.value, dataset) })
    and every at in 1..steps.size { steps[at - 1].to == steps[at].from }
}

proof fn emptiness_spreads_back(steps: [Frozen<Step>], dataset: Dataset, at: Int) {
  require all_hold(steps, dataset), 0 <= at < steps.size
  require population(dataset, steps[steps.size - 1].from) == 0
  claim population(dataset, steps[at].from) == 0
  decreases steps.size - at

  if at + 1 < steps.size { emptiness_spreads_back(steps, dataset, at + 1) }
}

// Multiplies the inequality a × x ≤ b × y by c × y ≤ d × z.
proof fn multiply_inequalities(a: Int, b: Int, c: Int, d: Int, x: Int, y: Int, z: Int) {
  require b >= 0, c >= 1, a * x <= b * y, c * y <= d * z
  claim (a * c) * x <= (b * d) * z
  claim if (a * c) * x == (b * d) * z { a * x == b * y and (b == 0 or c * y == d * z) }
}

proof fn inequalities_multiply(steps: [Frozen<Step>], dataset: Dataset) {
  require all_hold(steps, dataset), steps.size >= 1
  require every step in steps { step.max is some(max) and max >= 0 }
  claim product_of_mins(steps) >= 1 and product_of_maxes(steps) >= 0
  claim product_of_mins(steps) * population(dataset, steps[0].from)
    <= product_of_maxes(steps) * population(dataset, steps[steps.size - 1].to)
  decreases steps.size

  if steps.size > 1 {
    before = steps[..steps.size - 1]
    last = steps[steps.size - 1]
    inequalities_multiply(before, dataset)
    multiply_inequalities(
      product_of_mins(before),
      product_of_maxes(before),
      last.min,
      last.max else 0,
      population(dataset, steps[0].from),
      population(dataset, last.from),
      population(dataset, last.to),
    )
  }
}

proof fn declared_steps_hold(model: Model, dataset: Dataset, steps: [Frozen<Step>]) {
  require obeys(dataset, model), every step in steps { step.is_declared_in(model) }
  claim every step in steps { holds(step.value, dataset) } by {
    declared_step_holds(model, dataset, step.value)
  }
}

proof fn contradiction_is_empty(model: Model, dataset: Dataset, chain: Chain) {
  require obeys(dataset, model), chain.is_declared_in(model), chain.is_contradiction()
  claim every step in chain.steps { population(dataset, step.from) == 0 }

  declared_steps_hold(model, dataset, chain.steps)
  inequalities_multiply(chain.steps, dataset)

  // Each type along the chain needs the next, so all of them are empty with the last.
  prove every at in 0..chain.steps.size { population(dataset, chain.steps[at].from) == 0 } by {
    emptiness_spreads_back(chain.steps, dataset, at)
  }
}

proof fn explained_type_is_empty(model: Model, dataset: Dataset, empty: EmptyType) {
  require obeys(dataset, model), empty.follows_from(model)
  claim population(dataset, empty.name) == 0

  contradiction_is_empty(model, dataset, empty.contradiction.value)
  declared_steps_hold(model, dataset, empty.path)
  if empty.path.size > 0 { emptiness_spreads_back(empty.path, dataset, 0) }
}

spec fn has_no_slack(step: Step, dataset: Dataset) -> Bool {
  step.max is some(max)
    and step.min * population(dataset, step.from) == max * population(dataset, step.to)
}

// If the product of some inequalities is an equality, so is each of them.
proof fn equality_leaves_no_slack(steps: [Frozen<Step>], dataset: Dataset) {
  require all_hold(steps, dataset), steps.size >= 1
  require every step in steps { step.max is some(max) and max >= 0 }
  require product_of_maxes(steps) != 0
  require product_of_mins(steps) * population(dataset, steps[0].from)
    == product_of_maxes(steps) * population(dataset, steps[steps.size - 1].to)
  claim every step in steps { has_no_slack(step.value, dataset) }
  decreases steps.size

  if steps.size > 1 {
    before = steps[..steps.size - 1]
    last = steps[steps.size - 1]
    inequalities_multiply(before, dataset)
    multiply_inequalities(
      product_of_mins(before),
      product_of_maxes(before),
      last.min,
      last.max else 0,
      population(dataset, steps[0].from),
      population(dataset, last.from),
      population(dataset, last.to),
    )
    equality_leaves_no_slack(before, dataset)
  }
}

// One record's distance from a limit is part of the total's distance from it.
proof fn slack_adds_up(side: Side, end: End, records: Int, links: [Link], limit: Int, record: Int) {
  require side_obeys(side, end, records, links), 0 <= record < limit <= records
  claim link_count(links, end, record) - side.has.min()
    <= links_below(links, end, limit) - side.has.min() * limit
  claim if side.has.max() is some(max) {
    max - link_count(links, end, record) <= max * limit - links_below(links, end, limit)
  }

  decreases limit

  one_more_record(links, end, limit - 1)
  first_records_within_bounds(side, end, records, links, limit - 1)
  if record < limit - 1 { slack_adds_up(side, end, records, links, limit - 1, record) }
}

proof fn total_at_limit_fixes_each_record(
  side: Side,
  end: End,
  records: Int,
  links: [Link],
  count: Int,
) {
  require side_obeys(side, end, records, links), links.size == count * records
  require count == side.has.min() or side.has.max() is some(max) and max == count
  claim every record in 0..records { link_count(links, end, record) == count } by {
    slack_adds_up(side, end, records, links, records, record)
  }
}

proof fn explained_limit_is_never_reached(model: Model, dataset: Dataset, found: UnreachableLimit) {
  require obeys(dataset, model), found.follows_from(model)
  claim is_never_reached(found, model, dataset)

  relationship = model.relationships[found.relationship]
  other = relationship.side(found.end.other())
  links = links_in(dataset, found.relationship)
  records = population(dataset, found.side.each)
  total_within_bounds(other, found.end.other(), population(dataset, other.each), links)
  prove links.size == found.forced_count * records by {
    match found.cause {
      :tight_cycle(cycle) => {
        declared_steps_hold(model, dataset, cycle.steps)
        inequalities_multiply(cycle.steps, dataset)
        equality_leaves_no_slack(cycle.steps, dataset)
      }
      :other_type_is_empty(empty) => explained_type_is_empty(model, dataset, empty)
      :other_side_allows_none(_) => {}
    }
  }

  total_at_limit_fixes_each_record(found.side, found.end, records, links, found.forced_count)
}

proof fn explained_types_are_impossible(model: Model) {
  claim every empty: EmptyType {
    every dataset: Dataset {
      if empty.follows_from(model) and obeys(dataset, model) {
        population(dataset, empty.name) == 0
      }
    }
  } by {
    if empty.follows_from(model) and obeys(dataset, model) {
      explained_type_is_empty(model, dataset, empty)
    }
  }
}

proof fn explained_type_is_declared(model: Model, empty: EmptyType) {
  require empty.follows_from(model)
  claim model.types.has(empty.name)
}
