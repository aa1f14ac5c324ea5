// Chooses which of a group's types a plan's search looks at next, and when it gives up.
//
// A type's level is its number of records over its weight. Apart from rounding, a ratio never
// passes on a level beyond the one that it started from. So if the most extreme level goes first,
// as in Dijkstra's search, only rounding brings a type up again, however long the chains are.

import big { Nat }
import ./balance { Balance }
import ./network { Network }
import ./ratio { ceil_div }
import ./sizing { base_visits, sweeps, visit_cost }

pub type Direction = rising | falling

// Each type has `sweeps` visits of its own, so that a few restless ones can't keep the search from
// the others. Beyond those it draws on the group's spare visits, but only up to `base_visits`,
// since each visit can add a step to a reason.
pub type Agenda {
  direction: Direction,
  // How many bits of a level come after the point.
  precision: Size,
  // A type may be here several times. Its latest entry comes first, and the others are skipped.
  entries: Heap<Entry> = Heap(),
  added: Int = 0,
  waiting: Set<Size> = Set(),
  visits: Map<Size, Int> = Map(),
  spare_visits: Int,
  pub readonly is_cut_short: Bool = false,
}

type Entry { type_number: Size, level: Nat, turn: Int }

pub fn Agenda.new(direction: Direction, network: Network, balance: Balance, group: Size) -> Agenda {
  members = balance.groups.members(group)
  var precision = 0
  for member in members {
    precision = max(precision, balance.weights[member].numerator.bit_length())
  }

  spare_visits = base_visits + sweeps * members.sum(member => visit_cost(network, member))
  Agenda { direction, precision, spare_visits }
}

// Asks for a visit to a type, whose number of records has moved in the search's direction.
pub fn Agenda.add(edit self, balance: Balance, type_number: Size, records: Nat) {
  weight = balance.weights[type_number]
  level = ceil_div(records.mul(weight.denominator).shl(@precision), weight.numerator)
  direction = @direction
  @entries.push(Entry { type_number, level, turn: @added }, (a, b) => a.precedes(b, direction))
  @added += 1

  // Otherwise a hub could move all of its spokes on each of thousands of visits, for free.
  if not @waiting.add(type_number) { @spare_visits -= 1 }
}

// Returns the next type to visit. One that has no visits left is passed over, which cuts the search
// short.
pub fn Agenda.next(edit self, network: Network) -> Size? {
  direction = @direction
  while @entries.pop((a, b) => a.precedes(b, direction)) is some(entry) {
    decreases @entries.size

    number = entry.type_number
    if not @waiting.swap_remove(number) { continue }
    @visits.increment(number)
    if @visits[number] <= sweeps { return number }
    if @spare_visits > 0 and @visits[number] <= base_visits {
      @spare_visits -= visit_cost(network, number)
      return number
    }

    @is_cut_short = true
  }

  none
}

// Equal levels take turns, which keeps the chains of reasons short.
fn Entry.precedes(self, other: Entry, direction: Direction) -> Bool {
  order = @level.compare(other.level)
  if order == 0 { return @turn < other.turn }
  match direction {
    :rising => order > 0
    :falling => order < 0
  }
}
