// A sum of products that can't overflow.

import big { Integer }

// Big integers allocate, so they only take what doesn't fit in `small`.
pub type ExactSum { small: i128, large: Integer }

pub fn ExactSum.new() -> ExactSum { ExactSum { small: 0, large: Integer.from_int(0) } }

pub spec fn ExactSum.value(self) -> Int { @small + @large.value() }

pub fn ExactSum.add_product(edit self, a: Int, b: Int) {
  claim @value() == (old self).value() + a * b

  product = i128(a) * b
  if @small.checked_add(product) is some(sum) {
    @small = sum
  } else {
    @large = @total()
    @small = product
  }
}

pub fn ExactSum.add_big_product(edit self, a: Integer, b: Int) {
  claim @value() == (old self).value() + a.value() * b

  if a.to_int() is some(n) { @add_product(n, b) } else { @large = @large.add(a.mul_int(b)) }
}

pub fn ExactSum.total(self) -> Integer {
  claim result.value() == @value()

  @large.add(Integer.from_i128(@small))
}

test "a sum equals the same sum in big integers" (pairs: List<(Int, Int)>) {
  var sum = ExactSum(), expected = Integer.from_int(0)
  for (a, b) in pairs {
    sum.add_product(a, b)
    expected = expected.add(Integer.from_int(a).mul_int(b))
  }

  expect sum.total() == expected
}

test "a sum can outgrow an i128" {
  var sum = ExactSum()
  for _ in 0..8 { sum.add_product(Int.min_value(), Int.min_value()) }
  expect sum.total() == Integer.from_int(2).pow(129)
}
