// What the findings mean for actual data. This file is only here for its proofs.

import bytes
import json
import ./cardinality { analyze, check_plan, populations_for }
import ./internal/ceilings { Most }
import ./internal/chain {
  Chain, Step, are_joined, can_be_multiplied, product_of_maxes, product_of_mins,
}
import ./internal/demands { Demand }
import ./internal/demands/trail { is_chain }
import ./internal/empty_types { EmptyType }
import ./internal/largest { Goal, can_have }
import ./internal/model { Bounds, End, Model, Relationship, Side }
import ./internal/multiples { Multiple }
import ./internal/multiples/proportions { divides }
import ./internal/needs { is_needed, is_self_sufficient }
import ./internal/plan { Planned, keeps_maximums, reaches_minimums, stand_for }
import ./internal/populations { Populations, can_share, count_in, satisfy_bounds }
import ./internal/rivals { Rival, step_is_met }
import ./internal/shortfalls { Shortfall, shortfall_is_explained, shortfall_is_needed }
import ./internal/smallest { are_fewest_links, has_fewest_records, least_total }
import ./internal/unreachable_limits { UnreachableLimit }
import ./internal/verdict { LowMaximums, heeds_empty_types, is_most, suit_plan }

part internal/dealing, internal/lemmas, internal/plan_lemmas, internal/rival_lemmas

// A type's records are numbered from 0, and a link joins one record from each side.
pub spec data Link { first: Int, second: Int }

pub spec data Table { type_name: Text, records: Int }
pub spec data LinkTable { relationship: Text, links: List<Link> }

// Finite data of any size: how many records each type has, and each relationship's links. A link
// may even be repeated or join a record to itself, so the laws hold whether or not that's allowed.
// These are lists because a SpecMap's values only have 64 bits, and populations can outgrow that.
pub spec data Dataset { tables: List<Table>, link_tables: List<LinkTable> }

// A count that's missing or negative stands for no records.
pub spec fn population(dataset: Dataset, type_name: Str) -> Int {
  opaque

  claim result >= 0

  at = dataset.tables.find_where(each => each.type_name == type_name) else return 0
  max(dataset.tables[at].records, 0)
}

pub spec fn links_in(dataset: Dataset, relationship: Str) -> [Link] {
  opaque

  at = dataset.link_tables.find_where(each => each.relationship == relationship) else return []
  dataset.link_tables[at].links
}

pub spec fn record_at(link: Link, end: End) -> Int {
  if end is :first { link.first } else { link.second }
}

pub spec fn link_count(links: [Link], end: End, record: Int) -> Int {
  links.count(link => record_at(link, end) == record)
}

// What each way of writing bounds means. It doesn't use `min` or `max`, so a slip there would show.
pub spec fn allows(bounds: Bounds, links: Int) -> Bool {
  match bounds {
    :exactly(count) => links == count
    :at_least(least) => links >= least
    :at_most(most) => links <= most
    :between(least, most) => least <= links <= most
    :any_number => true
  }
}

// Every link leads to a record that exists, and every record's links are within the side's bounds.
pub spec fn side_obeys(side: Side, end: End, records: Int, links: [Link]) -> Bool {
  (every link in links { 0 <= record_at(link, end) < records })
    and every record in 0..records { allows(side.has, link_count(links, end, record)) }
}

pub spec fn obeys(dataset: Dataset, model: Model) -> Bool {
  every name, relationship in model.relationships {
    side_obeys(
      relationship.first,
      :first,
      population(dataset, relationship.first.each),
      links_in(dataset, name),
    )
      and side_obeys(
        relationship.second,
        :second,
        population(dataset, relationship.second.each),
        links_in(dataset, name),
      )
  }
}

// A type that's reported as empty has no records in any data that obeys the model.
pub proof fn empty_types_have_no_records(model: Model, dataset: Dataset) {
  require obeys(dataset, model)
  claim if analyze(model) returns report {
    every empty in report.empty_types { population(dataset, empty.name) == 0 }
  }

  prove every empty: EmptyType {
    if empty.follows_from(model) { population(dataset, empty.name) == 0 }
  } by {
    if empty.follows_from(model) { explained_type_is_empty(model, dataset, empty) }
  }
}

// The limit is one that the model declares, every record on its side has the forced number of
// links, and that number falls short of the limit.
pub spec fn is_never_reached(found: UnreachableLimit, model: Model, dataset: Dataset) -> Bool {
  model.relationships.get(found.relationship) is some(relationship)
    and found.side == relationship.side(found.end)
    and (every record in 0..population(dataset, found.side.each) {
      link_count(links_in(dataset, found.relationship), found.end, record) == found.forced_count
    })
    and match found.limit {
      :minimum => found.forced_count > found.side.has.min()
      :maximum => if found.side.has.max() is some(max) { found.forced_count < max }
    }
}

// A limit that's reported as unreachable isn't reached in any data that obeys the model.
pub proof fn unreachable_limits_are_never_reached(model: Model, dataset: Dataset) {
  require obeys(dataset, model)
  claim if analyze(model) returns report {
    every found in report.unreachable_limits { is_never_reached(found, model, dataset) }
  }

  prove every found: UnreachableLimit {
    if found.follows_from(model) { is_never_reached(found, model, dataset) }
  } by {
    if found.follows_from(model) { explained_limit_is_never_reached(model, dataset, found) }
  }
}

pub spec fn are_distinct(links: [Link]) -> Bool {
  every later in 0..links.size {
    every earlier in 0..later { links[earlier] != links[later] }
  }
}

// No link is repeated, and none joins a record to itself.
pub spec fn are_plain(links: [Link], relationship: Relationship) -> Bool {
  are_distinct(links)
    and if relationship.first.each == relationship.second.each {
      every link in links { link.first != link.second }
    }
}

pub spec fn has_plain_links(dataset: Dataset, model: Model) -> Bool {
  every name, relationship in model.relationships {
    are_plain(links_in(dataset, name), relationship)
  }
}

// The data obeys the model by plain links, and has exactly these numbers of records and links.
pub spec fn is_built_from(dataset: Dataset, populations: Populations, model: Model) -> Bool {
  obeys(dataset, model)
    and has_plain_links(dataset, model)
    and (every name in model.types {
      population(dataset, name) == count_in(populations.records, name)
    })
    and every name, _ in model.relationships {
      links_in(dataset, name).size == count_in(populations.links, name)
    }
}

// Suggested populations can really be linked up.
pub proof fn suggestions_can_be_built(model: Model, wanted: [Text]) {
  claim if analyze(model) returns report {
    any dataset: Dataset { is_built_from(dataset, report.populations, model) }
  }

  claim if populations_for(model, wanted) returns suggested {
    any dataset: Dataset { is_built_from(dataset, suggested, model) }
  }

  prove every suggested: Populations {
    if satisfy_bounds(suggested, model) { is_built_from(dealt(suggested, model), suggested, model) }
  } by {
    if satisfy_bounds(suggested, model) { dealt_data_is_built(suggested, model) }
  }
}

pub spec fn has_records_of(dataset: Dataset, type_names: [Text]) -> Bool {
  every name in type_names { population(dataset, name) > 0 }
}

// Some data obeys the model, and has records of all these types.
pub spec fn is_possible(model: Model, type_names: [Text]) -> Bool {
  any dataset: Dataset {
    obeys(dataset, model) and has_records_of(dataset, type_names)
  }
}

// `populations_for` succeeds just when the wanted types are declared and can have records. If it
// names one as empty, no data has a record of it.
pub proof fn only_impossible_requests_fail(model: Model, wanted: [Text]) {
  claim if populations_for(model, wanted) succeeds { is_possible(model, wanted) }
  claim if populations_for(model, wanted) fails EmptyType(empty) {
    wanted.has(empty.name) and not is_possible(model, [empty.name])
  }

  suggestions_can_be_built(model, wanted)
  explained_types_are_impossible(model)
}

// A model is called satisfiable just when some data has records of every type.
pub proof fn satisfiable_means_possible(model: Model) {
  claim if analyze(model) returns report {
    report.is_satisfiable() == is_possible(model, model.types.keys())
  }

  prove every empty: EmptyType {
    if empty.follows_from(model) { model.types.keys().has(empty.name) }
  } by {
    if empty.follows_from(model) { explained_type_is_declared(model, empty) }
  }

  suggestions_can_be_built(model, [])
  explained_types_are_impossible(model)
}

// Each type is reported as empty if no data has a record of it, and is otherwise given records.
pub proof fn each_type_is_decided(model: Model, name: Text) {
  require model.types.has(name)
  claim if analyze(model) returns report {
    report.empty_types.any(empty => empty.name == name) != is_possible(model, [name])
      and report.populations.has_records(name) == is_possible(model, [name])
  }

  suggestions_can_be_built(model, [])
  explained_types_are_impossible(model)
}

// If every side that leads to a type is optional, it only gets records by being asked for.
pub proof fn optional_relationships_force_nothing(model: Model, wanted: [Text], target: Text) {
  require model.types.has(target), not wanted.has(target)
  require every _, relationship in model.relationships {
    (relationship.second.each != target or allows(relationship.first.has, 0))
      and (relationship.first.each != target or allows(relationship.second.has, 0))
  }

  claim if populations_for(model, wanted) returns suggested { not suggested.has_records(target) }

  others = model.types.keys().filter(name => name != target)
  prove every name in model.types { others.has(name) == (name != target) }
  prove is_self_sufficient(others, model)
  prove if every name in wanted { model.types.has(name) } { not is_needed(target, wanted, model) }
}

// A type is only given records if no data with the wanted types can do without it.
pub proof fn only_needed_types_get_records(model: Model, wanted: [Text], dataset: Dataset) {
  require obeys(dataset, model), has_records_of(dataset, wanted)
  claim if populations_for(model, wanted) returns suggested {
    every name in model.types {
      if suggested.has_records(name) { population(dataset, name) > 0 }
    }
  }

  if every name in wanted { model.types.has(name) } {
    needed_types_have_records(model, dataset, wanted)
  }
}

// The data has at least these numbers of records of each type, and of links in each relationship.
pub spec fn is_no_smaller(dataset: Dataset, populations: Populations, model: Model) -> Bool {
  (every name in model.types {
    count_in(populations.records, name) <= population(dataset, name)
  })
    and every name, _ in model.relationships {
      count_in(populations.links, name) <= links_in(dataset, name).size
    }
}

// If populations are called the smallest, no data that has the same types can have fewer of
// anything, short of repeating a link or joining a record to itself.
pub proof fn smallest_populations_are_smallest(model: Model, wanted: [Text], dataset: Dataset) {
  require obeys(dataset, model), has_plain_links(dataset, model)
  claim if analyze(model) returns report
      and report.populations.are_smallest
      and (every name in model.types {
        population(dataset, name) > 0 or report.empty_types.any(empty => empty.name == name)
      }) {
    is_no_smaller(dataset, report.populations, model)
  }

  claim if populations_for(model, wanted) returns suggested
      and suggested.are_smallest
      and has_records_of(dataset, wanted) {
    is_no_smaller(dataset, suggested, model)
  }

  prove every name in model.types {
    if analyze(model) returns report and report.empty_types.any(empty => empty.name == name) {
      not report.populations.has_records(name)
    }
  } by {
    each_type_is_decided(model, name)
  }

  if has_records_of(dataset, wanted) { only_needed_types_get_records(model, wanted, dataset) }
  prove every suggested: Populations {
    if has_fewest_records(suggested, model)
        and are_fewest_links(suggested.links, suggested.records, model)
        and (every name in model.types {
          if suggested.has_records(name) { population(dataset, name) > 0 }
        }) {
      is_no_smaller(dataset, suggested, model)
    }
  } by {
    plain_data_is_no_smaller(model, dataset, suggested)
  }
}

// The data obeys the model by plain links, and each planned type's records are within its bounds.
pub spec fn meets_plan(dataset: Dataset, model: Model, plan: [Planned]) -> Bool {
  obeys(dataset, model)
    and has_plain_links(dataset, model)
    and every entry in plan { allows(entry.records, population(dataset, entry.name)) }
}

// The same, but for the planned maximums.
pub spec fn meets_minimums(dataset: Dataset, model: Model, plan: [Planned]) -> Bool {
  obeys(dataset, model)
    and has_plain_links(dataset, model)
    and every entry in plan { population(dataset, entry.name) >= entry.records.min() }
}

// If a plan works, its suggested populations can be linked up within the model and the plan.
pub proof fn working_plans_can_be_built(model: Model, plan: [Planned]) {
  claim if check_plan(model, plan) returns verdict and verdict is :works(workable) {
    any dataset: Dataset {
      is_built_from(dataset, workable.populations, model) and meets_plan(dataset, model, plan)
    }
  }

  prove every bounds: List<Bounds> {
    every suggested: Populations {
      if stand_for(bounds, plan, model) and suit_plan(suggested, model, bounds) {
        is_built_from(dealt(suggested, model), suggested, model)
          and meets_plan(dealt(suggested, model), model, plan)
      }
    }
  } by {
    if stand_for(bounds, plan, model) and suit_plan(suggested, model, bounds) {
      dealt_data_is_built(suggested, model)
    }
  }
}

// A type is only given records if the planned minimums need some. If the populations are called the
// smallest, no data that meets those minimums has fewer of anything.
pub proof fn plans_get_only_what_they_need(model: Model, plan: [Planned], dataset: Dataset) {
  require meets_minimums(dataset, model, plan)
  claim if check_plan(model, plan) returns verdict and verdict is :works(workable) {
    has_only_needed(workable.populations, dataset, model)
  }

  prove every bounds: List<Bounds> {
    every suggested: Populations {
      if stand_for(bounds, plan, model) and suit_plan(suggested, model, bounds) {
        has_only_needed(suggested, dataset, model)
      }
    }
  } by {
    if stand_for(bounds, plan, model) and suit_plan(suggested, model, bounds) {
      planned_data_is_no_smaller(model, plan, bounds, dataset, suggested)
    }
  }
}

pub spec fn has_only_needed(populations: Populations, dataset: Dataset, model: Model) -> Bool {
  (every name in model.types {
    if count_in(populations.records, name) > 0 { population(dataset, name) > 0 }
  }) and if populations.are_smallest { is_no_smaller(dataset, populations, model) }
}

// Some data that meets the plan has that many records and none has more, or else it can have more
// than any number.
pub spec fn is_true_most(most: Most, type_name: Str, model: Model, plan: [Planned]) -> Bool {
  opaque

  match most {
    :records(count) => (any dataset: Dataset {
      meets_plan(dataset, model, plan) and population(dataset, type_name) == count.value()
    })
      and every dataset: Dataset {
        if meets_plan(dataset, model, plan) { population(dataset, type_name) <= count.value() }
      }
    :no_limit => every goal: Goal {
      any dataset: Dataset {
        meets_plan(dataset, model, plan) and population(dataset, type_name) >= goal.records
      }
    }
    :not_known => true
  }
}

// A plan that works gives every type's most records, and each that's known is right.
pub proof fn most_records_are_right(model: Model, plan: [Planned]) {
  claim if check_plan(model, plan) returns verdict and verdict is :works(workable) {
    every name in model.types {
      workable.most_records.get(name) is some(most) and is_true_most(most, name, model, plan)
    }
  }

  prove every bounds: List<Bounds> {
    every most: Most {
      every number in 0..model.types.size {
        if stand_for(bounds, plan, model) and is_most(most, number, model, bounds) {
          is_true_most(most, model.types.key_at(number), model, plan)
        }
      }
    }
  } by {
    if stand_for(bounds, plan, model) and is_most(most, number, model, bounds) {
      most_holds_of_data(model, plan, bounds, most, number)
    }
  }
}

// If it's said that a plan can't be met, no data with plain links meets it.
pub proof fn impossible_plans_are_never_met(model: Model, plan: [Planned], dataset: Dataset) {
  claim if check_plan(model, plan) returns verdict and verdict is :cannot_be_met(_) {
    not meets_plan(dataset, model, plan)
  }

  explained_types_are_impossible(model)
  shortfalls_are_needed(model, plan, dataset)
}

// Each shortfall is of a planned maximum, and the planned minimums alone force all that it asks
// for.
pub proof fn shortfalls_are_needed(model: Model, plan: [Planned], dataset: Dataset) {
  claim if check_plan(model, plan) returns verdict and verdict is :cannot_be_met(:too_low(low)) {
    every shortfall in low.shortfalls {
      (any entry in plan {
        entry.name == shortfall.name and entry.records.max() == shortfall.planned_max
      })
        and shortfall.planned_max < shortfall.needed.value()
        and if meets_minimums(dataset, model, plan) {
          shortfall.needed.value() <= population(dataset, shortfall.name)
        }
    }
  }

  prove every bounds: List<Bounds> {
    every shortfall: Shortfall {
      if stand_for(bounds, plan, model)
          and shortfall.follows_from(model, bounds)
          and meets_minimums(dataset, model, plan) {
        shortfall.needed.value() <= population(dataset, shortfall.name)
      }
    }
  } by {
    if stand_for(bounds, plan, model)
        and shortfall.follows_from(model, bounds)
        and meets_minimums(dataset, model, plan) {
      planned_data_is_a_rival(model, plan, bounds, dataset)
      shortfall_is_needed(shortfall, model, bounds, rival_from(dataset, model))
    }
  }
}

// The data meets the plan, once each maximum that's too low is raised to what's needed.
pub spec fn meets_raised_plan(
  dataset: Dataset,
  model: Model,
  plan: [Planned],
  low: LowMaximums,
) -> Bool {
  meets_minimums(dataset, model, plan) and every entry in plan {
    records = population(dataset, entry.name)
    allows(entry.records, records) or any shortfall in low.shortfalls {
      shortfall.name == entry.name and shortfall.needed.value() == records
    }
  }
}

// Unless the search was cut short, raising the listed maximums repairs the plan in one go.
pub proof fn raising_maximums_repairs_a_plan(model: Model, plan: [Planned]) {
  claim if check_plan(model, plan) returns verdict
      and verdict is :cannot_be_met(:too_low(low))
      and not low.is_cut_short {
    any dataset: Dataset { meets_raised_plan(dataset, model, plan, low) }
  }

  prove every bounds: List<Bounds> {
    every low: LowMaximums {
      every repaired: Populations {
        if stand_for(bounds, plan, model) and low.are_repaired_by(repaired, model, bounds) {
          meets_raised_plan(dealt(repaired, model), model, plan, low)
        }
      }
    }
  } by {
    if stand_for(bounds, plan, model) and low.are_repaired_by(repaired, model, bounds) {
      dealt_data_is_built(repaired, model)
    }
  }
}

// The demand is just what its step's declared limits make of the demand before it.
pub spec fn is_exact_step(demand: Demand, before: Demand, model: Model) -> Bool {
  (records, earlier) = (demand.records.value(), before.records.value())
  if demand.basis is :multiple(multiple) {
    return demand.name == before.name
      and multiple.is_forced(demand.name, model)
      and divides(multiple.stride.value(), records)
      and records - multiple.stride.value() < earlier <= records
  }

  demand.basis is :ratio(step) | :partners(step)
    and step.is_declared_in(model)
    and step.from == before.name
    and step.to == demand.name
    and earlier > 0
    and if demand.basis is :ratio(_) {
      step.max is some(max) and (records - 1) * max < earlier * step.min <= records * max
    } else {
      records == step.min + Int(step.from == step.to)
    }
}

// A shortfall's reason leads from a planned minimum, by exact steps, to the number that's needed.
pub proof fn reasons_are_exact(model: Model, plan: [Planned], shortfall: Shortfall) {
  claim if check_plan(model, plan) returns verdict
      and verdict is :cannot_be_met(:too_low(low))
      and (any listed in low.shortfalls { identical(listed, shortfall) })
      and shortfall.reason() returns chain {
    chain.size > 0
      and chain[0].basis is :planned_minimum
      and (any entry in plan {
        entry.name == chain[0].name and entry.records.min() == chain[0].records.value()
      })
      and (every at in 1..chain.size { is_exact_step(chain[at], chain[at - 1], model) })
      and chain[chain.size - 1].name == shortfall.name
      and chain[chain.size - 1].records.value() == shortfall.needed.value()
  }

  prove every bounds: List<Bounds> {
    if shortfall.follows_from(model, bounds) and shortfall.reason() returns chain {
      is_chain(chain, model, bounds)
        and chain.last() is some(last)
        and last.name == shortfall.name
        and last.records.value() == shortfall.needed.value()
    }
  } by {
    if shortfall.follows_from(model, bounds) { shortfall_is_explained(shortfall, model, bounds) }
  }
}

// Where a reason gives limits for a multiple, no data with plain links has any other number.
pub proof fn multiples_hold_of_data(
  model: Model,
  multiple: Multiple,
  name: Text,
  dataset: Dataset,
) {
  require multiple.is_forced(name, model), model.types.has(name)
  require obeys(dataset, model), has_plain_links(dataset, model)
  claim population(dataset, name) % multiple.stride.value() == 0

  plain_data_is_a_rival(model, dataset)
}

// A side that's saved in either form loads back equal, with or without a role.
pub proof fn saved_sides_load_back(side: Side) {
  claim json.try_decode<Side>(json.encode(side)) == side
  claim bytes.try_decode<Side>(bytes.encode(side)) == side
}

pub proof fn saved_relationships_load_back(relationship: Relationship) {
  claim json.try_decode<Relationship>(json.encode(relationship)) == relationship
  claim bytes.try_decode<Relationship>(bytes.encode(relationship)) == relationship
}
