// Deals out a relationship's total to actual records, to show that suggested populations can be
// built. Links are numbered from 0, and each one's two records follow from its number.

part of proved

// Each record on the first side takes a run of links, and this is where its run starts.
spec fn run_start(record: Int, records: Int, total: Int) -> Int {
  opaque

  if records <= 0 { 0 } else { (record * total + records - 1) / records }
}

spec fn run_owner(at: Int, records: Int, total: Int) -> Int {
  opaque

  if total <= 0 { 0 } else { at * records / total }
}

proof fn run_is_owned(at: Int, record: Int, records: Int, total: Int) {
  require 0 <= at < total, records >= 1, record >= 0
  claim 0 <= run_owner(at, records, total) < records
  claim (run_owner(at, records, total) >= record) == (at >= run_start(record, records, total))
}

proof fn run_within_bounds(record: Int, records: Int, total: Int, bound: Int) {
  require 0 <= record < records, total >= 0

  spec length = run_start(record + 1, records, total) - run_start(record, records, total)
  claim 0 <= run_start(record, records, total) <= run_start(record + 1, records, total) <= total
  claim if bound * records <= total { bound <= length }
  claim if total <= bound * records { length <= bound }
}

// Going round some records in turn, this is how many full laps come before a link.
spec fn lap(at: Int, records: Int) -> Int {
  opaque

  if records <= 0 { 0 } else { at / records }
}

// And this is whose turn it is.
spec fn turn(at: Int, records: Int) -> Int {
  opaque

  if records <= 0 { 0 } else { at % records }
}

proof fn laps_and_turns(at: Int, records: Int) {
  require at >= 0, records >= 1
  claim at == lap(at, records) * records + turn(at, records)
  claim 0 <= turn(at, records) < records and lap(at, records) >= 0
  claim if at == 0 { lap(at, records) == 0 and turn(at, records) == 0 }
}

proof fn next_turn(at: Int, records: Int) {
  require at >= 0, records >= 1
  claim if turn(at, records) + 1 < records {
    lap(at + 1, records) == lap(at, records) and turn(at + 1, records) == turn(at, records) + 1
  } else {
    lap(at + 1, records) == lap(at, records) + 1 and turn(at + 1, records) == 0
  }
}

proof fn laps_within_bounds(total: Int, records: Int, bound: Int) {
  require total >= 0, records >= 1
  claim if bound * records <= total { bound <= lap(total, records) }
  claim if total <= bound * records { lap(total, records) + Int(turn(total, records) > 0) <= bound }
}

// The first `count` links between two types. The first side takes runs and the second takes turns,
// so no pair is repeated as long as no run is longer than a lap.
spec fn links_between(first: Int, second: Int, total: Int, count: Int) -> [Link] {
  claim result.size == max(count, 0)
  claim every at, link in result {
    link.first == run_owner(at, first, total) and link.second == turn(at, second)
  }

  decreases count

  if count <= 0 { return [] }
  links_between(first, second, total, count - 1)
    + [Link { first: run_owner(count - 1, first, total), second: turn(count - 1, second) }]
}

proof fn share_of_runs(first: Int, second: Int, total: Int, count: Int, record: Int) {
  require 0 <= count <= total, 0 <= record < first
  claim link_count(links_between(first, second, total, count), :first, record)
    == min(count, run_start(record + 1, first, total)) - min(count, run_start(record, first, total))
  decreases count

  run_within_bounds(record, first, total, 0)
  if count > 0 {
    share_of_runs(first, second, total, count - 1, record)
    run_is_owned(count - 1, record, first, total)
  }
}

proof fn share_of_turns(first: Int, second: Int, total: Int, count: Int, record: Int) {
  require count >= 0, 0 <= record < second
  claim link_count(links_between(first, second, total, count), :second, record)
    == lap(count, second) + Int(record < turn(count, second))
  decreases count

  if count > 0 { share_of_turns(first, second, total, count - 1, record) }
}

proof fn run_repeats_no_turn(first: Int, second: Int, total: Int, earlier: Int, later: Int) {
  require 0 <= earlier < later < total <= first * second, first >= 1, second >= 1
  claim run_owner(earlier, first, total) != run_owner(later, first, total)
    or turn(earlier, second) != turn(later, second)

  // Two links with the same turn are at least a lap apart, and no run is longer than that.
  owner = run_owner(earlier, first, total)
  run_within_bounds(owner, first, total, second)
}

proof fn links_between_obey(relationship: Relationship, first: Int, second: Int, total: Int) {
  require first >= 0, second >= 0, 0 <= total <= first * second
  require can_share(relationship.first, first, total), can_share(relationship.second, second, total)

  spec links = links_between(first, second, total, total)
  claim side_obeys(relationship.first, :first, first, links)
  claim side_obeys(relationship.second, :second, second, links)
  claim are_distinct(links)

  prove every record in 0..first {
    allows(relationship.first.has, link_count(links, :first, record))
  } by {
    share_of_runs(first, second, total, total, record)
    run_within_bounds(record, first, total, relationship.first.has.min())
    run_within_bounds(record, first, total, relationship.first.has.max() else 0)
  }

  prove every record in 0..second {
    allows(relationship.second.has, link_count(links, :second, record))
  } by {
    share_of_turns(first, second, total, total, record)
  }

  prove every later in 0..total {
    every earlier in 0..later { links[earlier] != links[later] }
  } by {
    run_repeats_no_turn(first, second, total, earlier, later)
  }
}

// The record that's some places after another, going round in a circle.
spec fn ahead(record: Int, places: Int, records: Int) -> Int {
  if record + places < records { record + places } else { record + places - records }
}

spec fn link_within(records: Int, at: Int) -> Link {
  Link { first: turn(at, records), second: ahead(turn(at, records), lap(at, records) + 1, records) }
}

// The first `count` links of a type with itself. In the first lap each record is linked to the
// next, in the second to the one after that, and so on.
spec fn links_within(records: Int, count: Int) -> [Link] {
  claim result.size == max(count, 0)
  claim every at, link in result { link == link_within(records, at) }
  decreases count

  if count <= 0 {
    []
  } else {
    links_within(records, count - 1) + [link_within(records, count - 1)]
  }
}

proof fn laps_stop_short(at: Int, records: Int) {
  require records >= 1, 0 <= at < records * records - records
  claim 0 <= lap(at, records) < records - 1 and 0 <= turn(at, records) < records
}

proof fn share_within(records: Int, count: Int, record: Int) {
  require 0 <= count <= records * records - records, 0 <= record < records

  spec (laps, turns) = (lap(count, records), turn(count, records))
  claim link_count(links_within(records, count), :first, record) == laps + Int(record < turns)
  claim link_count(links_within(records, count), :second, record)
    == laps + Int(ahead(record, records - laps - 1, records) < turns)

  decreases count

  laps_and_turns(count, records)
  if count > 0 {
    share_within(records, count - 1, record)
    laps_stop_short(count - 1, records)
    next_turn(count - 1, records)
  }
}

proof fn links_within_obey(relationship: Relationship, records: Int, total: Int) {
  require records >= 0, 0 <= total <= records * records - records
  require can_share(relationship.first, records, total)
  require can_share(relationship.second, records, total)

  spec links = links_within(records, total)
  claim side_obeys(relationship.first, :first, records, links)
  claim side_obeys(relationship.second, :second, records, links)
  claim are_distinct(links) and every link in links { link.first != link.second }

  prove every record in 0..records {
    allows(relationship.first.has, link_count(links, :first, record))
      and allows(relationship.second.has, link_count(links, :second, record))
  } by {
    share_within(records, total, record)
    laps_within_bounds(total, records, records - 1)
    laps_within_bounds(total, records, relationship.first.has.min())
    laps_within_bounds(total, records, relationship.first.has.max() else 0)
  }
}

spec fn dealt_links(populations: Populations, name: Str, relationship: Relationship) -> [Link] {
  opaque

  first = count_in(populations.records, relationship.first.each)
  second = count_in(populations.records, relationship.second.each)
  total = count_in(populations.links, name)
  if relationship.first.each == relationship.second.each {
    links_within(first, total)
  } else {
    links_between(first, second, total, total)
  }
}

proof fn dealt_links_obey(populations: Populations, model: Model, name: Text) {
  require satisfy_bounds(populations, model), model.relationships.has(name)

  spec relationship = model.relationships[name]
  spec first = count_in(populations.records, relationship.first.each)
  spec second = count_in(populations.records, relationship.second.each)
  spec links = dealt_links(populations, name, relationship)
  claim links.size == count_in(populations.links, name)
  claim side_obeys(relationship.first, :first, first, links)
  claim side_obeys(relationship.second, :second, second, links)
  claim are_plain(links, relationship)

  if relationship.first.each == relationship.second.each {
    links_within_obey(relationship, first, count_in(populations.links, name))
  } else {
    links_between_obey(relationship, first, second, count_in(populations.links, name))
  }
}

spec fn dealt(populations: Populations, model: Model) -> Dataset {
  opaque

  Dataset {
    tables: populations.records.entry_list()
      .map(entry => { Table { type_name: entry.key, records: entry.value.value() } }),
    link_tables: model.relationships.entry_list().map(entry => {
      LinkTable { relationship: entry.key, links: dealt_links(populations, entry.key, entry.value) }
    }),
  }
}

proof fn dealt_data_is_built(populations: Populations, model: Model) {
  require satisfy_bounds(populations, model)

  spec dataset = dealt(populations, model)
  claim is_built_from(dataset, populations, model)

  prove every name: Text {
    population(dataset, name) == count_in(populations.records, name)
  }

  prove every name, relationship in model.relationships {
    links = links_in(dataset, name)
    links.size == count_in(populations.links, name)
      and side_obeys(
        relationship.first,
        :first,
        population(dataset, relationship.first.each),
        links,
      )
      and side_obeys(
        relationship.second,
        :second,
        population(dataset, relationship.second.each),
        links,
      )
      and are_plain(links, relationship)
  } by {
    dealt_links_obey(populations, model, name)
  }
}
