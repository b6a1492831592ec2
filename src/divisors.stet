// Dividing big integers without a remainder.

import big { Integer, Nat }

// The greatest number that divides them all, or 1 if they're all zero.
pub fn common_divisor(numbers: [Integer]) -> Integer {
  claim result.value() > 0

  var divisor = Nat.zero()
  for number in numbers { divisor = divisor.gcd(number.magnitude) }
  if divisor.is_zero() { Integer.from_int(1) } else { divisor.to_integer() }
}

pub fn exact_quotient(dividend: Integer, divisor: Integer) -> Integer {
  proved require divisor.value() != 0
  claim result.value() * divisor.value() == dividend.value()

  division = dividend.div_rem_truncated(divisor) else never
  if not division.remainder.is_zero() { panic("this division was meant to be exact") }
  division.quotient
}
