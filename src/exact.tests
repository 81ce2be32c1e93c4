// Slow numbers for tests, with 115 decimal places. Wherever a Real has one digit left, these have
// over 80, so they can stand for the truth.
import big { Integer }

const bits = 384

pub type Exact { scaled: Integer }

pub fn Exact.new(value: F64) -> Exact {
  Exact { scaled: Integer.from_float((value * unit()).round()) else panic("it isn't finite") }
}

fn unit() -> F64 { F64(2).powi(bits) }

pub fn Exact.to_float(self) -> F64 { (@scaled.to_float() else panic("it's too large")) / unit() }

pub fn Exact.plus(self, other: Exact) -> Exact { Exact { scaled: @scaled.add(other.scaled) } }

pub fn Exact.minus(self, other: Exact) -> Exact { Exact { scaled: @scaled.sub(other.scaled) } }

pub fn Exact.times(self, other: Exact) -> Exact {
  Exact { scaled: @scaled.mul(other.scaled).shr(bits) }
}

pub fn Exact.over(self, divisor: Exact) -> Exact {
  quotient = @scaled.shl(bits).div_rounded(divisor.scaled, :half_even)
  Exact { scaled: quotient else panic("the divisor is zero") }
}

pub fn Exact.sqrt(self) -> Exact {
  require not @scaled.negative

  Exact { scaled: Integer.from_sign_and_magnitude(false, @scaled.shl(bits).magnitude.sqrt()) }
}
