// Numbers with about 31 significant digits, each kept as the sum of two floats ("double-double").
//
// A thin triangle can magnify rounding errors a million times. With plain floats, no tolerance is
// then both wide enough to keep a constructed tangent touching, and too narrow to see.

// `high` is the float that's nearest to the number, and `low` is the rest.
pub type Real { high: F64, low: F64 }

pub fn Real.new(value: F64) -> Real { Real { high: value, low: 0.0 } }

pub fn Real.to_float(self) -> F64 { @high }

pub fn Real.negated(self) -> Real { Real { high: -@high, low: -@low } }

pub fn Real.half(self) -> Real { Real { high: @high / 2.0, low: @low / 2.0 } }

pub fn Real.plus(self, other: Real) -> Real {
  sum = exact_sum(@high, other.high)
  exact_sum(sum.high, sum.low + (@low + other.low))
}

pub fn Real.minus(self, other: Real) -> Real { @plus(other.negated()) }

pub fn Real.times(self, other: Real) -> Real {
  product = @high * other.high
  rounded_off = @high.mul_add(other.high, -product)
  exact_sum(product, rounded_off + (@high * other.low + @low * other.high))
}

// The divisor mustn't be zero.
pub fn Real.over(self, divisor: Real) -> Real {
  estimate = @high / divisor.high
  exact_sum(estimate, @minus(divisor.times(Real(estimate))).high / divisor.high)
}

// The number mustn't be negative.
pub fn Real.sqrt(self) -> Real {
  if @high == 0.0 { return self }
  estimate = Real(@high.sqrt())
  exact_sum(estimate.high, @minus(estimate.times(estimate)).high / (2.0 * estimate.high))
}

// This is Knuth's two-sum. It finds what the addition rounded off, so don't simplify it.
fn exact_sum(a: F64, b: F64) -> Real {
  high = a + b
  from_b = high - a
  Real { high, low: (a - (high - from_b)) + (b - from_b) }
}
