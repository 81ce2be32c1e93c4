fn Real.to_whole(self) -> i128 {
  i128(@high.to_int() else panic("too large")) + i128(@low.to_int() else panic("too large"))
}

fn Real.is_near(self, other: Real) -> Bool {
  @minus(other).to_float().abs() <= other.to_float().abs() * 1e-30
}

test "products and sums of whole numbers are exact" (a: i32, b: i32, c: i32) {
  result = Real(F64(a)).times(Real(F64(b))).minus(Real(F64(c)))
  expect result.to_whole() == i128(a) * i128(b) - i128(c)
}

test "a quotient and a root are undone to 30 digits" (a: u32, b: u32) {
  divisor = Real(F64(b) + 0.5).sqrt()
  expect divisor.times(divisor).is_near(Real(F64(b) + 0.5))
  expect Real(F64(a)).over(divisor).times(divisor).is_near(Real(F64(a)))
}

expect Real(0.0).sqrt() == Real(0.0)
expect Real(1.0).plus(Real(1e-25)).half().minus(Real(0.5)).to_float() == 5e-26
