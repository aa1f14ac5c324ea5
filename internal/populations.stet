// Suggested numbers of records and links, and what it means for them to fit a model.

import big { Nat }
import ./model { Model, Relationship, Side }
import ./ratio { nat }

pub data Populations {
  // How many records each type has, and how many links each relationship has, by name. Spreading a
  // relationship's links as evenly as possible over each side keeps every record within its bounds.
  records: Map<Text, Nat>,
  links: Map<Text, Nat>,
  // True if no type could do with fewer records, short of leaving out one that was asked for. If
  // it's false, the search for the smallest numbers was too long, and smaller ones may exist.
  are_smallest: Bool,
}

pub Populations is Shown {
  fn text(self) -> Text {
    counts = "Records: {listed(@records)}\nLinks: {listed(@links)}"
    if @are_smallest { return counts }
    "{counts}\nMuch smaller populations may also work: the search for the smallest was cut short."
  }
}

pub fn listed<Count: Shown>(counts: Map<Text, Count>) -> Text {
  if counts.is_empty() { "none" } else { counts.map((name, count) => "{name} {count}").join(", ") }
}

pub fn Populations.has_records(self, type_name: Str) -> Bool {
  @records.get(type_name) is some(count) and not count.is_zero()
}

pub spec fn count_in(counts: Map<Text, Nat>, name: Str) -> Int {
  if counts.get(name) is some(count) { count.value() } else { 0 }
}

pub spec fn satisfy_bounds(populations: Populations, model: Model) -> Bool {
  every name, relationship in model.relationships {
    populations.links.get(name) is some(links)
      and populations.records.get(relationship.first.each) is some(first)
      and populations.records.get(relationship.second.each) is some(second)
      and can_share(relationship.first, first.value(), links.value())
      and can_share(relationship.second, second.value(), links.value())
      and links.value() <= pair_count(relationship, first.value(), second.value())
  }
}

pub spec fn can_share(side: Side, records: Int, links: Int) -> Bool {
  side.has.min() * records <= links and if side.has.max() is some(max) { links <= max * records }
}

// The links that are possible, if none is repeated and none joins a record to itself.
pub spec fn pair_count(relationship: Relationship, first: Int, second: Int) -> Int {
  if relationship.first.each == relationship.second.each {
    first * second - first
  } else {
    first * second
  }
}

// Checks the numbers against the model alone, without trusting the search that found them.
pub fn Populations.fit(self, model: Model) -> Bool {
  claim result == satisfy_bounds(self, model)

  for name, relationship in model.relationships {
    links = @links.get(name) else return false
    first = @records.get(relationship.first.each) else return false
    second = @records.get(relationship.second.each) else return false
    if not has_enough_pairs(relationship, first, second, links) { return false }
    if not fits_side(relationship.first, first, links) { return false }
    if not fits_side(relationship.second, second, links) { return false }
  }

  true
}

fn fits_side(side: Side, records: Nat, links: Nat) -> Bool {
  require side.has.is_valid()
  claim result == can_share(side, records.value(), links.value())

  if records.mul(nat(side.has.min())).compare(links) > 0 { return false }
  max = side.has.max() else return true
  links.compare(records.mul(nat(max))) <= 0
}

fn has_enough_pairs(relationship: Relationship, first: Nat, second: Nat, links: Nat) -> Bool {
  claim result == (links.value() <= pair_count(relationship, first.value(), second.value()))

  self_pairs = if relationship.first.each == relationship.second.each { first } else { nat(0) }
  links.add(self_pairs).compare(first.mul(second)) <= 0
}
