// How much work a search may do on one group of types, before it's cut short.
//
// Work is counted in visits to a type. Each group has a pool of them, and the searches differ on
// purpose in how they draw on it:
//
// - Sizing only needs to know whether the whole group settles, since it otherwise falls back for
//   all of it. So every visit is paid from the pool, and the search stops when that's spent.
// - A plan's two searches still use what they found if they're cut short. So each type first has
//   `sweeps` free visits, and a few restless types can't keep the search from the others. No type
//   gets more than `base_visits`, since each visit can add a step to a reason.
//
// None of these numbers can make an answer wrong, but each decides which answers are cut short.

import ./network { Network }

// An allowance is this many visits, plus enough to visit each of the group's types `sweeps` times.
pub const base_visits = 10_000
const sweeps = 100

// A visit counts once more for each of this many arcs that leave its type.
const arcs_per_visit = 16

// How many allowances are in a group's pool. Sizing has two because it took the place of two
// searches, one with strides and one without, that had one each.
pub table Purpose | allowances: Int {
  sizing          | 2
  plan            | 1
}

pub type Budget {
  pub readonly purpose: Purpose,
  network: read Network,
  pub readonly pool: Int,
  // How many visits each type has asked for. Only a plan's searches count them.
  visits: Map<Size, Int> = Map(),
}

pub fn Budget.new(purpose: Purpose, network: Network, members: [u32]) -> Budget {
  claim result.purpose == purpose

  allowance = base_visits + sweeps * members.sum(member => visit_cost(network, member))
  Budget { purpose, network, pool: purpose.allowances * allowance }
}

pub fn Budget.is_spent(self) -> Bool { @pool <= 0 }

// Returns whether a type may have another visit, and pays for it if so.
pub fn Budget.allow_visit(edit self, type_number: Size) -> Bool {
  claim if result and @purpose is :sizing { old @pool > 0 and @pool < old @pool }

  if @purpose is :plan {
    @visits.increment(type_number)
    if @visits[type_number] <= sweeps { return true }
    if @visits[type_number] > base_visits { return false }
  }

  if @is_spent() { return false }
  @pool -= visit_cost(@network, type_number)
  true
}

// A plan's search has more to do when a type that's already waiting for a visit moves again.
// Otherwise a hub could move all of its spokes on each of thousands of visits, for free.
pub fn Budget.pay_for_requeue(edit self) { @pool -= 1 }

fn visit_cost(network: Network, type_number: Size) -> Int {
  1 + network.leaving[type_number].size / arcs_per_visit
}
