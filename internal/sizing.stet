// Works out whole-number populations.
//
// Every limit only pushes a population up, so raising each to what the others demand arrives at the
// smallest solution. A type that has a stride goes straight to its next multiple. The rest can
// still take exponentially long, as finding the smallest is NP-hard. So a group of types that
// doesn't settle soon is given a multiple of its exact weights, which can be far too large.

import big { Nat }
import ./agenda { Rota }
import ./balance { Balance }
import ./model { Model }
import ./network { Arc, number_of }
import ./populations { Populations, count_in }
import ./ratio { ceil_div, nat }
import ./rivals { Rival }
import ./search_space { SearchSpace }
import ./smallest {
  are_fewest_links, are_forced, forced_sizes_are_fewest, has_fewest_records, least_total,
}

// `has_records` says which types to populate. None of them may be empty, and it has to include
// every type that they need.
pub fn suggest(space: SearchSpace, has_records: [Bool]) -> Populations {
  proved require has_records.size == space.model.types.size
  claim every number, is_populated in has_records {
    result.has_records(space.model.types.key_at(number)) == is_populated
  }

  claim if result.are_smallest { has_fewest_records(result, space.model) }
  claim are_fewest_links(result.links, result.records, space.model)

  model = space.model
  var sizes = least_partners(space, has_records)
  are_smallest = grow(edit sizes, space)
  suggested = populations_of(model, sizes, are_smallest)
  for number, is_populated in has_records {
    if suggested.has_records(model.types.key_at(number)) != is_populated {
      panic("the wrong types were given records")
    }
  }

  proof if are_smallest {
    forced_sizes_are_fewest(suggested, model, space.network, sizes, has_records)
  }

  suggested
}

// Raises sizes until every ratio holds, and returns whether they're known to have risen no further
// than they had to. Each type that has records must have enough partners already.
pub fn grow(edit sizes: List<Nat>, space: SearchSpace) -> Bool {
  claim sizes.size == old sizes.size
  claim every rival: Rival {
    if result and rival.meets_arcs(space.network) and rival.is_at_least(old sizes) {
      rival.is_at_least(sizes)
    }
  }

  var are_smallest = true
  for group in reverse 0..space.group_count() {
    members = space.members(group)
    if sizes[members[0]].is_zero() { continue }

    floors = members.map(member => sizes[member])
    if not settle(edit sizes, space, group) {
      are_smallest = false
      for at, size in scaled_weights(space.balance, members, floors) { sizes[members[at]] = size }
    }

    // Only now is the group final, so that it can make its demands on later ones.
    for member in members {
      for number in space.network.leaving[member] {
        _ = raise(edit sizes, space.network.arcs[number])
      }
    }
  }

  are_smallest
}

// Gives each type its size, and each relationship the fewest links that those allow.
pub fn populations_of(model: Model, sizes: [Nat], are_smallest: Bool) -> Populations {
  claim every number in 0..model.types.size {
    result.records.get(model.types.key_at(number)) == sizes.get(number)
  }

  claim are_fewest_links(result.links, result.records, model)
    and result.are_smallest == are_smallest

  records = by_name(model, sizes)
  Populations { records, links: fewest_links(model, records), are_smallest }
}

pub fn by_name<Count: Copy + Equal + Owned>(model: Model, sizes: [Count]) -> Map<Text, Count> {
  claim every number in 0..model.types.size {
    result.get(model.types.key_at(number)) == sizes.get(number)
  }

  var records = Map<Text, Count>()
  for name in model.types { records[name] = sizes[number_of(model, name)] }
  records
}

fn fewest_links(model: Model, records: Map<Text, Nat>) -> Map<Text, Nat> {
  claim are_fewest_links(result, records, model)

  var links = Map<Text, Nat>()
  for name, relationship in model.relationships {
    invariant every done, each in model.relationships {
      _rest.has(done) or count_in(links, done) == least_total(each, records)
    }

    first = records[relationship.first.each].mul(nat(relationship.first.has.min()))
    second = records[relationship.second.each].mul(nat(relationship.second.has.min()))
    links[name] = larger(first, second)
  }

  links
}

// A record that needs n links needs n different partners, none of which is itself.
pub fn least_partners(space: SearchSpace, has_records: [Bool]) -> List<Nat> {
  claim result.size == has_records.size and are_forced(result, space.network, has_records)

  var sizes = has_records.map(is_populated => nat(if is_populated { 1 } else { 0 }))
  for arc in space.network.arcs {
    if not has_records[arc.from] { continue }
    sizes[arc.to] = larger(sizes[arc.to], arc.step.partners())
  }

  sizes
}

// Raises a group's populations until the ratios within it hold. Returns false if it gives up.
fn settle(edit sizes: List<Nat>, space: SearchSpace, group: Size) -> Bool {
  claim sizes.size == old sizes.size
  claim every rival: Rival {
    if rival.meets_arcs(space.network) and rival.is_at_least(old sizes) { rival.is_at_least(sizes) }
  }

  var rota = Rota(space, group)
  for _, member in reverse space.members(group) { rota.add(member) }

  while rota.next() is some(from) {
    decreases rota.budget.pool

    space.strides.round_up(edit sizes, from)
    for number in space.network.leaving[from] {
      arc = space.network.arcs[number]
      if space.is_within_group(arc) and raise(edit sizes, arc) { rota.add(arc.to) }
    }
  }

  not rota.budget.is_spent()
}

// Makes an arc's target as large as its ratio demands, and returns whether that changed it.
fn raise(edit sizes: List<Nat>, arc: Arc) -> Bool {
  claim sizes.size == old sizes.size
  claim every rival: Rival {
    if rival.meets_arc(arc) and rival.is_at_least(old sizes) { rival.is_at_least(sizes) }
  }

  ratio = arc.ratio else return false
  needed = ratio.times_rounded_up(sizes[arc.from])
  if needed.compare(sizes[arc.to]) <= 0 { return false }
  sizes[arc.to] = needed
  true
}

// The smallest multiple of the members' weights that's whole, and that reaches each one's floor.
fn scaled_weights(balance: Balance, members: [u32], floors: [Nat]) -> List<Nat> {
  whole = balance.whole_weights(members)
  var factor = nat(1)
  for at, floor in floors { factor = larger(factor, ceil_div(floor, whole[at])) }

  whole.map(size => size.mul(factor))
}

fn larger(a: Nat, b: Nat) -> Nat {
  claim result.value() == max(a.value(), b.value())

  if a.compare(b) >= 0 { a } else { b }
}
