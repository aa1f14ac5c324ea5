// Works out, from some arcs alone, that the types on them can only have multiples of some numbers.
//
// Say that a root type has `stride` records for each unit of size. Arcs that lead away from it give
// other types a least share of each unit, and arcs that lead back give them a greatest. Where those
// are the same, the type has just that share. If those shares have no common factor, they can only
// all come to whole numbers of records in a whole number of units.

import big { Nat }
import ../network { Arc }
import ../ratio { Ratio, ceil_div, floor_div, nat }
import ../rivals { Rival }

pub spec fn divides(divisor: Int, number: Int) -> Bool { divisor > 0 and number % divisor == 0 }

pub spec fn meets_all(rival: Rival, arcs: [Arc]) -> Bool {
  every arc in arcs { rival.meets_arc(arc) }
}

// Returns the strides that these arcs force, by each type's number, or none if they don't force the
// root's. The arcs that lead away come first, and then those that lead back, each in their order.
pub fn forced_strides(root: Size, stride: Nat, arcs: [Arc]) -> Map<Size, Nat>? {
  claim if result is some(strides) { strides.get(root) == stride }
  claim every rival: Rival {
    if result is some(strides) and meets_all(rival, arcs) {
      every number, each in strides { divides(each.value(), rival.count(number)) }
    }
  }

  least = least_shares(root, stride, arcs)
  greatest = greatest_shares(root, stride, arcs)
  if stride.is_zero() { return none }

  var strides = Map<Size, Nat>(), common = copy stride
  for number, share in least {
    invariant every each, size in strides {
      size.value() > 0 and least.get(each) == size and greatest.get(each) == size
    }

    invariant every rival: Rival {
      if meets_all(rival, arcs) { divides(stride.value(), rival.count(root) * common.value()) }
    }

    if share.is_zero() or greatest.get(number) != share { continue }
    prove every rival: Rival {
      if meets_all(rival, arcs) {
        divides(stride.value(), rival.count(root) * gcd_of(share.value(), common.value()))
      }
    } by {
      if meets_all(rival, arcs) {
        exact_share(rival.count(root), stride.value(), rival.count(number), share.value())
        gcd_keeps_divisor(stride.value(), rival.count(root), share.value(), common.value())
      }
    }

    strides[number] = share
    common = gcd(share, common)
  }

  if common != nat(1) or strides.get(root) != stride { return none }
  prove every rival: Rival {
    every number, share in strides {
      if meets_all(rival, arcs) { divides(share.value(), rival.count(number)) }
    }
  } by {
    if meets_all(rival, arcs) {
      exact_share(rival.count(root), stride.value(), rival.count(number), share.value())
    }
  }

  strides
}

// The type has at least its share for each `stride` records of the root.
spec fn reaches_share(roots: Int, stride: Int, records: Int, share: Int) -> Bool {
  opaque

  roots * share <= records * stride
}

// It has at most that.
spec fn keeps_to_share(roots: Int, stride: Int, records: Int, share: Int) -> Bool {
  opaque

  roots * share >= records * stride
}

fn least_shares(root: Size, stride: Nat, arcs: [Arc]) -> Map<Size, Nat> {
  claim every rival: Rival {
    every number, share in result {
      if meets_all(rival, arcs) {
        reaches_share(rival.count(root), stride.value(), rival.count(number), share.value())
      }
    }
  }

  var shares = Map<Size, Nat>()
  shares[root] = stride
  for arc in arcs {
    invariant every rival: Rival {
      every number, each in shares {
        if meets_all(rival, arcs) {
          reaches_share(rival.count(root), stride.value(), rival.count(number), each.value())
        }
      }
    }

    ratio = arc.ratio else continue
    if shares.has(arc.to) { continue }
    share = shares.get(arc.from) else continue
    next = floor_div(share.mul(ratio.numerator), ratio.denominator)
    prove every rival: Rival {
      if meets_all(rival, arcs) {
        reaches_share(rival.count(root), stride.value(), rival.count(arc.to), next.value())
      }
    } by {
      if meets_all(rival, arcs) {
        least_share_crosses(
          rival.count(root),
          stride.value(),
          rival.count(arc.from),
          rival.count(arc.to),
          share.value(),
          next.value(),
          ratio,
        )
      }
    }

    shares[arc.to] = next
  }

  shares
}

fn greatest_shares(root: Size, stride: Nat, arcs: [Arc]) -> Map<Size, Nat> {
  claim every rival: Rival {
    every number, share in result {
      if meets_all(rival, arcs) {
        keeps_to_share(rival.count(root), stride.value(), rival.count(number), share.value())
      }
    }
  }

  var shares = Map<Size, Nat>()
  shares[root] = stride
  for _, arc in reverse arcs {
    invariant every rival: Rival {
      every number, each in shares {
        if meets_all(rival, arcs) {
          keeps_to_share(rival.count(root), stride.value(), rival.count(number), each.value())
        }
      }
    }

    ratio = arc.ratio else continue
    if shares.has(arc.from) { continue }
    share = shares.get(arc.to) else continue
    next = ceil_div(share.mul(ratio.denominator), ratio.numerator)
    prove every rival: Rival {
      if meets_all(rival, arcs) {
        keeps_to_share(rival.count(root), stride.value(), rival.count(arc.from), next.value())
      }
    } by {
      if meets_all(rival, arcs) {
        greatest_share_crosses(
          rival.count(root),
          stride.value(),
          rival.count(arc.from),
          rival.count(arc.to),
          share.value(),
          next.value(),
          ratio,
        )
      }
    }

    shares[arc.from] = next
  }

  shares
}

// Euclid's algorithm. `Nat.gcd` would do, but nothing is proved of it.
fn gcd(take a: Nat, take b: Nat) -> Nat {
  claim result.value() == gcd_of(old a.value(), old b.value())

  while a.div_rem(b) is some(division) { (a, b) = (b, division.remainder) }

  a
}

spec fn gcd_of(a: Int, b: Int) -> Int {
  decreases max(b, 0)

  if a < 0 or b <= 0 { a } else { gcd_of(b, a % b) }
}

proof fn gcd_keeps_divisor(divisor: Int, factor: Int, a: Int, b: Int) {
  require a >= 0, b >= 0, factor >= 0, divides(divisor, factor * a), divides(divisor, factor * b)
  claim divides(divisor, factor * gcd_of(a, b))
  decreases b

  // A remainder is `a` less some number of `b`, so the divisor divides `factor` times that too.
  if b > 0 { gcd_keeps_divisor(divisor, factor, b, a % b) }
}

proof fn exact_share(roots: Int, stride: Int, records: Int, share: Int) {
  require roots >= 0, stride > 0, records >= 0, share > 0
  require reaches_share(roots, stride, records, share),
    keeps_to_share(roots, stride, records, share)
  claim divides(stride, roots * share)
  claim if divides(stride, roots) { divides(share, records) }

  if divides(stride, roots) { prove records == roots / stride * share }
}

proof fn least_share_crosses(
  roots: Int,
  stride: Int,
  from: Int,
  to: Int,
  share: Int,
  next: Int,
  ratio: Ratio,
) {
  spec (top, bottom) = (ratio.numerator.value(), ratio.denominator.value())

  require roots >= 0, stride >= 0, bottom > 0, from * top <= to * bottom
  require reaches_share(roots, stride, from, share), next * bottom <= share * top

  claim reaches_share(roots, stride, to, next)
}

proof fn greatest_share_crosses(
  roots: Int,
  stride: Int,
  from: Int,
  to: Int,
  share: Int,
  next: Int,
  ratio: Ratio,
) {
  spec (top, bottom) = (ratio.numerator.value(), ratio.denominator.value())

  require roots >= 0, stride >= 0, top > 0, from * top <= to * bottom
  require keeps_to_share(roots, stride, to, share), next * top >= share * bottom

  claim keeps_to_share(roots, stride, from, next)
}
