// Exact positive fractions. A product along a long chain soon outgrows any fixed size of number.

import big { Nat }

// Always in lowest terms.
pub type Ratio { pub readonly numerator: Nat, pub readonly denominator: Nat }

pub spec fn Ratio.is_exactly(self, top: Int, bottom: Int) -> Bool {
  bottom >= 1
    and @denominator.value() >= 1
    and @numerator.value() * bottom == top * @denominator.value()
}

pub fn Ratio.new(numerator: Int, denominator: Int) -> Ratio {
  require numerator >= 1, denominator >= 1
  claim result.is_exactly(numerator, denominator)

  common = numerator.gcd(denominator)
  Ratio { numerator: nat(numerator / common), denominator: nat(denominator / common) }
}

// Canceling crosswise first keeps this linear when one of the two is small.
pub fn Ratio.mul(self, other: Ratio) -> Ratio {
  (own_top, other_bottom) = canceled(@numerator, other.denominator)
  (other_top, own_bottom) = canceled(other.numerator, @denominator)
  Ratio { numerator: own_top.mul(other_top), denominator: own_bottom.mul(other_bottom) }
}

pub fn Ratio.times_rounded_up(self, count: Nat) -> Nat {
  ceil_div(count.mul(@numerator), @denominator)
}

pub fn Ratio.exceeds(self, other: Ratio) -> Bool {
  @numerator.mul(other.denominator).compare(other.numerator.mul(@denominator)) > 0
}

pub fn nat(count: Int) -> Nat {
  require count >= 0

  Nat.from_u64(u64(count))
}

fn canceled(a: Nat, b: Nat) -> (Nat, Nat) {
  common = a.gcd(b)
  (ceil_div(a, common), ceil_div(b, common))
}

pub fn ceil_div(dividend: Nat, divisor: Nat) -> Nat {
  claim divisor.value() > 0 and result.value() == dividend.value().ceil_div(divisor.value())

  division = dividend.div_rem(divisor) else panic("only positive numbers are divided by")
  if division.remainder.is_zero() { division.quotient } else { division.quotient.add(nat(1)) }
}

pub fn floor_div(dividend: Nat, divisor: Nat) -> Nat {
  claim divisor.value() > 0 and result.value() == dividend.value() / divisor.value()

  division = dividend.div_rem(divisor) else panic("only positive numbers are divided by")
  division.quotient
}
