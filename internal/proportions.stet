// Works out, from some arcs alone, that the types on them can only have multiples of some numbers.
//
// Say that a root type has `stride` records for each unit of size. Arcs that lead away from it give
// other types a least share of each unit, and arcs that lead back give them a greatest. Where those
// are the same, the type has just that share. If those shares have no common factor, they can only
// all come to whole numbers of records in a whole number of units.

import big { Nat }
import ./network { Arc }
import ./ratio { ceil_div, floor_div, nat }
import ./smallest { Rival }

pub spec fn divides(divisor: Int, number: Int) -> Bool { divisor > 0 and number % divisor == 0 }

pub spec fn meets_all(rival: Rival, arcs: [Arc]) -> Bool {
  every arc in arcs { rival.meets_arc(arc) }
}

// Returns the strides that these arcs force, by each type's number, or none if they don't force the
// root's. The arcs that lead away come first, and then those that lead back, each in their order.
pub fn forced_strides(root: Size, stride: Nat, arcs: [Arc]) -> Map<Size, Nat>? {
  claim if result is some(strides) { strides.get(root) == stride }
  claim every rival: Rival {
    if result is some(strides) and meets_all(rival, arcs) {
      every number, each in strides { divides(each.value(), rival.count(number)) }
    }
  }

  least = least_shares(root, stride, arcs)
  greatest = greatest_shares(root, stride, arcs)
  var strides = Map<Size, Nat>(), common = stride
  for number, share in least {
    if share.is_zero() or greatest.get(number) != share { continue }
    strides[number] = share
    common = gcd(share, common)
  }

  if common == nat(1) and strides.get(root) == stride { strides } else { none }
}

fn least_shares(root: Size, stride: Nat, arcs: [Arc]) -> Map<Size, Nat> {
  var shares = Map.of_pairs([(root, stride)])
  for arc in arcs {
    ratio = arc.ratio else continue
    if shares.has(arc.to) { continue }
    share = shares.get(arc.from) else continue
    shares[arc.to] = floor_div(share.mul(ratio.numerator), ratio.denominator)
  }

  shares
}

fn greatest_shares(root: Size, stride: Nat, arcs: [Arc]) -> Map<Size, Nat> {
  var shares = Map.of_pairs([(root, stride)])
  for _, arc in reverse arcs {
    ratio = arc.ratio else continue
    if shares.has(arc.from) { continue }
    share = shares.get(arc.to) else continue
    shares[arc.from] = ceil_div(share.mul(ratio.denominator), ratio.numerator)
  }

  shares
}

// Euclid's algorithm. `Nat.gcd` would do, but nothing is proved of it.
fn gcd(a: Nat, b: Nat) -> Nat {
  var larger = a, smaller = b
  while larger.div_rem(smaller) is some(division) {
    (larger, smaller) = (smaller, division.remainder)
  }

  larger
}
