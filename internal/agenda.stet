// Chooses which of a group's types a search visits next, for as long as its budget lasts.
//
// Sizing takes them in turn, from a `Rota`, which is the cheapest order. A plan's searches use an
// `Agenda`, which picks an order that needs fewer visits and gives shorter reasons.

import big { Nat }
import ./budget { Budget }
import ./ratio { Ratio, ceil_div }
import ./search_space { SearchSpace }

pub type Rota {
  queue: Deque<Size> = Deque(),
  waiting: Set<Size> = Set(),
  pub readonly budget: Budget,
} where budget.purpose is :sizing

pub fn Rota.new(space: SearchSpace, group: Size) -> Rota {
  Rota { budget: Budget(:sizing, space.network, space.members(group)) }
}

// Asks for a visit to a type. One that's already waiting keeps its turn.
pub fn Rota.add(edit self, type_number: Size) {
  if @waiting.add(type_number) { @queue.push_back(type_number) }
}

// Returns the next type to visit, or none if there's none left or the budget is spent.
pub fn Rota.next(edit self) -> Size? {
  claim if result is not none { old @budget.pool > 0 and @budget.pool < old @budget.pool }

  number = try @queue.pop_front()
  @waiting.swap_remove(number)
  if @budget.allow_visit(number) { number } else { none }
}

pub type Direction = rising | falling

// A type's level is its number of records over its weight. Apart from rounding, a ratio never
// passes on a level beyond the one that it started from. So if the most extreme level goes first,
// as in Dijkstra's search, only rounding brings a type up again, however long the chains are.
pub type Agenda {
  direction: Direction,
  weights: [Ratio],
  // How many bits of a level come after the point.
  precision: Size,
  // A type may be here several times. Its latest entry comes first, and the others are skipped.
  entries: Heap<Entry> = Heap(),
  added: Int = 0,
  waiting: Set<Size> = Set(),
  budget: Budget,
  pub readonly is_cut_short: Bool = false,
}

type Entry { type_number: Size, level: Nat, turn: Int }

pub fn Agenda.new(direction: Direction, space: SearchSpace, group: Size) -> Agenda {
  members = space.members(group)
  weights = space.balance.weights
  var precision = 0
  for member in members {
    precision = max(precision, weights[member].numerator.bit_length())
  }

  Agenda { direction, weights, precision, budget: Budget(:plan, space.network, members) }
}

// Asks for a visit to a type, whose number of records has moved in the search's direction.
pub fn Agenda.add(edit self, type_number: Size, records: Nat) {
  weight = @weights[type_number]
  level = ceil_div(records.mul(weight.denominator).shl(@precision), weight.numerator)
  direction = @direction
  @entries.push(Entry { type_number, level, turn: @added }, (a, b) => a.precedes(b, direction))
  @added += 1
  if not @waiting.add(type_number) { @budget.pay_for_requeue() }
}

// Returns the next type to visit. One that has no visits left is passed over, which cuts the search
// short.
pub fn Agenda.next(edit self) -> Size? {
  direction = @direction
  while @entries.pop((a, b) => a.precedes(b, direction)) is some(entry) {
    decreases @entries.size

    number = entry.type_number
    if not @waiting.swap_remove(number) { continue }
    if @budget.allow_visit(number) { return number }
    @is_cut_short = true
  }

  none
}

// Equal levels take turns, which keeps the chains of reasons short.
fn Entry.precedes(self, other: Entry, direction: Direction) -> Bool {
  order = @level.compare(other.level)
  if order == 0 { return @turn < other.turn }
  match direction {
    :rising => order > 0
    :falling => order < 0
  }
}
