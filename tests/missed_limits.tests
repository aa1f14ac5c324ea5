// Shows that no unreachable limit is missed in models too large for a brute-force search.
//
// A limit can be reached if its relationship can have a link to spare, since in enough copies of
// that data the spare links can all go to one record. So these tests add relationships that demand
// spare links. Whether the types can still have records is then a question whose answer is proved.

import ../cardinality { End, Limit, Model, Side, analyze }
import ../internal/samples { empty_names, everyday_model, random_model }

// One spare link in this many is less room than any cycle in these models has, if it has some.
const scale = 1_000_000

data Place { relationship: Text, end: End, limit: Limit }

// Demands that `far` could take more links than the minimum of `near` gives it.
fn demand_room(edit model: Model, near: Side, far: Side) {
  model.relate(
    "room {model.relationships.size}",
    Side { each: near.each, has: :at_least(near.has.min() * scale + 1) },
    Side {
      each: far.each,
      has: if far.has.max() is some(max) { :at_most(max * scale) } else { :any_number },
    },
  )
}

fn with_room_at(model: Model, places: [Place]) -> Model {
  var demanding = copy model
  for place in places {
    relationship = model.relationships[place.relationship]
    (own, other) = (relationship.side(place.end), relationship.side(place.end.other()))
    match place.limit {
      :maximum => demand_room(edit demanding, own, other)
      // Only the other side's minimum can keep a record above its own.
      :minimum => if other.has.min() > 0 { demand_room(edit demanding, other, own) }
    }
  }

  demanding
}

fn reported_places(model: Model) -> List<Place> {
  analyze(model).unreachable_limits.map(found => {
    Place { relationship: found.relationship, end: found.end, limit: found.limit }
  })
}

// Both limits of each side whose type can have records, unless they're the same number.
fn open_places(model: Model) -> List<Place> {
  empty = empty_names(model)
  var places = List<Place>()
  for name, relationship in model.relationships {
    for end in End.all {
      side = relationship.side(end)
      if empty.has(side.each) or side.has.max() == side.has.min() { continue }
      for limit in Limit.all { places.push(Place { relationship: name, end, limit }) }
    }
  }

  places
}

fn expect_nothing_missed(model: Model) {
  reported = reported_places(model)
  unreported = open_places(model).filter(place => not reported.has(place))
  expect empty_names(with_room_at(model, unreported)) == empty_names(model)

  // The same demand is refused where a limit really is out of reach.
  if reported.first() is some(place) {
    expect empty_names(with_room_at(model, [place])) != empty_names(model)
  }
}

test "every limit that isn't reported has room, in satisfiable models of dozens of types" {
  var longest_cycle = 0
  for seed in 0..300 {
    model = everyday_model(seed)
    expect_nothing_missed(model)
    for found in analyze(model).unreachable_limits {
      if found.cause is :tight_cycle(cycle) { longest_cycle = max(longest_cycle, cycle.steps.size) }
    }
  }

  expect longest_cycle >= 10
}

test "every limit that isn't reported has room, in models with empty types" {
  var longest_path = 0
  for seed in 0..500 {
    model = random_model(seed, 30)
    expect_nothing_missed(model)
    for found in analyze(model).unreachable_limits {
      if found.cause is :other_type_is_empty(empty) {
        longest_path = max(longest_path, empty.path.size)
      }
    }
  }

  expect longest_path >= 4
}
