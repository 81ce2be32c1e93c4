import random
import ./exact { Exact }

fn Real.to_whole(self) -> i128 {
  i128(@high.to_int() else panic("too large")) + i128(@low.to_int() else panic("too large"))
}

fn Real.is_near(self, other: Real) -> Bool {
  @minus(other).to_float().abs() <= other.to_float().abs() * 1e-30
}

test "products and sums of whole numbers are exact" (a: i32, b: i32, c: i32) {
  result = Real(F64(a)).times(Real(F64(b))).minus(Real(F64(c)))
  expect result.to_whole() == i128(a) * i128(b) - i128(c)
}

test "a quotient and a root are undone to 30 digits" (a: u32, b: u32) {
  divisor = Real(F64(b) + 0.5).sqrt()
  expect divisor.times(divisor).is_near(Real(F64(b) + 0.5))
  expect Real(F64(a)).over(divisor).times(divisor).is_near(Real(F64(a)))
}

expect Real(0.0).sqrt() == Real(0.0)
expect Real(1.0).plus(Real(1e-25)).half().minus(Real(0.5)).to_float() == 5e-26

// Each step works on earlier answers, so errors pile up, cancel and are magnified.
test "a number is within its doubt of the truth" (seed: u64) {
  var rng = random.new(seed)
  var numbers = List.filled_by(3, _ => F64(rng.between(-999, 999))).map(n => (Real(n), Exact(n)))
  for _ in 0..200 {
    (a, true_a) = numbers[rng.below(numbers.size)]
    (b, true_b) = numbers[rng.below(numbers.size)]
    (found, truth) = match rng.below(6) {
      0 => (a.plus(b), true_a.plus(true_b))
      1 => (a.times(b), true_a.times(true_b))
      2 => (a.half(), true_a.times(Exact(0.5)))
      3 => (
        a.times(a).plus(b.times(b)).sqrt(),
        true_a.times(true_a).plus(true_b.times(true_b)).sqrt(),
      )
      4 if b.least() > 1e-18 or b.most() < -1e-18 => (a.over(b), true_a.over(true_b))
      else => (a.minus(b), true_a.minus(true_b))
    }

    // An Exact has rounding errors too, but they stay far below 10^-80.
    expect Exact(found.high).plus(Exact(found.low)).minus(truth).to_float().abs()
      <= found.doubt() + 1e-80
    if found.high.abs() < 1e12 { numbers.push((found, truth)) }
  }
}

test "an error that cancels leaves no doubt behind, and one that's magnified does" {
  third = Real(1.0).over(Real(3.0))
  var steady = third, magnified = third
  for _ in 0..100 {
    steady = steady.times(Real(4.0)).minus(steady.times(Real(3.0)))
    magnified = magnified.times(Real(4.0)).minus(Real(1.0))
  }

  expect steady.doubt() < 1e-27 and magnified.doubt() > 1.0
}

test "a part that's too small to keep leaves doubt, even after a square root" {
  long = Real(1.0).plus(Real(1e-20))
  lost = long.plus(Real(1e-40)).minus(long)
  expect lost.to_float() == 0.0 and lost.doubt() >= 1e-40
  expect 1e-40 <= lost.times(lost).sqrt().doubt() <= 1e-30
  expect Real(1e-200).times(Real(1e-200)).times(Real(1e300)).doubt() >= 1e-100
}
