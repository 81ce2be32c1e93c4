// Numbers with about 31 significant digits, each kept as the sum of two floats ("double-double").
//
// A thin triangle can magnify rounding errors a million times. With plain floats, no tolerance is
// then both wide enough to keep a constructed tangent touching, and too narrow to see.
//
// A long construction can magnify them without limit, so each number also knows how far out it may
// be. Base a decision on `least` and `most`. Only decide by `to_float` where the doubt can't change
// the answer, or where either answer is safe, and say there why that's so.
import ./drift { Drift }

// `high` is the float that's nearest to the number, and `low` is the rest.
pub type Real { high: F64, low: F64 = 0.0, drift: Drift = drift.zero }

// An operation on floats is out by at most this share of its result.
const float_error = F64.epsilon() / 2.0

// This covers a product or a quotient that's too small for a float. It's no smaller, since drifts
// are multiplied together, and underflow is slow.
const underflow = 1e-150

pub fn Real.new(value: F64) -> Real { Real { high: value } }

pub fn Real.to_float(self) -> F64 { @high }

// How far rounding may have taken this from the true number.
pub fn Real.doubt(self) -> F64 { @drift.largest() }

pub fn Real.least(self) -> F64 { @high - @doubt() }

pub fn Real.most(self) -> F64 { @high + @doubt() }

pub fn Real.negated(self) -> Real { Real { high: -@high, low: -@low, drift: -@drift } }

pub fn Real.abs(self) -> Real {
  if @high < 0.0 { @negated() } else { self }
}

pub fn Real.half(self) -> Real {
  Real { high: @high / 2.0, low: @low / 2.0, drift: @drift / 2.0 }
}

pub fn Real.plus(self, other: Real) -> Real {
  (sum, rounded_off) = exact_sum(@high, other.high)
  lows = @low + other.low
  rest = rounded_off + lows
  (high, low) = exact_sum(sum, rest)

  error = float_error * (lows.abs() + rest.abs())
  Real { high, low, drift: @drift + other.drift + rounding(error, self, other, high) }
}

pub fn Real.minus(self, other: Real) -> Real { @plus(other.negated()) }

pub fn Real.times(self, other: Real) -> Real {
  product = @high * other.high
  rounded_off = @high.mul_add(other.high, -product)
  (left, right) = (@high * other.low, @low * other.high)
  rest = rounded_off + (left + right)
  (high, low) = exact_sum(product, rest)

  left_out = (@low * other.low).abs() + underflow
  error = float_error * (2.0 * (left.abs() + right.abs()) + rest.abs()) + left_out
  inherited = @drift * other.high + other.drift * @high + @drift * other.drift
  Real { high, low, drift: inherited + rounding(error, self, other, high) }
}

// The divisor mustn't be within its doubt of zero.
pub fn Real.over(self, divisor: Real) -> Real {
  estimate = @high / divisor.high
  improved(estimate, @minus(divisor.times(Real(estimate))), divisor.high)
}

// The number mustn't be negative.
pub fn Real.sqrt(self) -> Real {
  estimate = @high.sqrt()

  // Near zero there's no slope to go by, and the root's doubt is about the root of this one's.
  if @least() <= 0.0 {
    return Real { high: estimate, drift: @drift / (@doubt() + underflow).sqrt() }
  }

  improved(estimate, @minus(Real(estimate).times(Real(estimate))), 2.0 * estimate)
}

// Takes one step of Newton's method. The remainder brings the operands' drift with it.
fn improved(estimate: F64, remainder: Real, slope: F64) -> Real {
  step = remainder.high / slope
  (high, low) = exact_sum(estimate, step)

  error = 3.0 * float_error * step.abs() + underflow
  inherited = remainder.drift * (1.0 / slope)
  Real { high, low, drift: inherited + rounding(error, remainder, Real(slope), high) }
}

fn rounding(error: F64, a: Real, b: Real, answer: F64) -> Drift {
  drift.of_rounding(error, [a.high, a.low, b.high, b.low, answer])
}

// This is Knuth's two-sum. It finds what the addition rounded off, so don't simplify it.
fn exact_sum(a: F64, b: F64) -> (F64, F64) {
  sum = a + b
  from_b = sum - a
  (sum, (a - (sum - from_b)) + (b - from_b))
}
