// Estimates how far rounding has taken a number from the truth.
//
// Imagine that the whole construction is worked out again in eight trials, each with random
// rounding errors that are larger than the real ones. A Drift is how much a number would differ in
// each trial. Whatever magnifies the real errors magnifies these, and whatever cancels the real
// ones cancels these. A worst-case bound can't see errors cancel, so it would soon give up on a
// plain strip of triangles.

// Each trial takes its random number from one byte of a 64-bit hash.
const trial_count = 8

// Less this, a byte is as likely to be negative as positive, and is never zero.
const middle_byte = 255.0 / 2.0

// A trial's errors are up to this many times the worst that a real one can be. So the chance that
// all the trials understate an error is about 1 in 16^8 at worst.
const exaggeration = 16.0

pub type Drift { trials: [F64; trial_count] = [0.0; trial_count] }

pub Drift is vector

pub const zero = Drift {}

// The drift from one operation, which is out by at most `error`. Its random numbers are a hash of
// the operation's own, so they don't depend on ids or on earlier drags.
pub fn of_rounding(error: F64, operation: [F64; 5]) -> Drift {
  var hash: u64 = 0
  for number in operation {
    hash = (hash ^ number.bits()) *% 0x9e37_79b9_7f4a_7c15
    hash ^= hash >> 32
  }

  bytes: [u8; trial_count] = hash.le_bytes()
  unit = error * (exaggeration / middle_byte)
  var errors = Drift {}
  for i, byte in bytes { errors.trials[i] = (F64(byte) - middle_byte) * unit }
  errors
}

pub fn Drift.times(self, other: Drift) -> Drift {
  var product = self
  for i in 0..trial_count { product.trials[i] *= other.trials[i] }
  product
}

pub fn Drift.largest(self) -> F64 {
  var largest = 0.0
  for trial in @trials { largest = max(largest, trial.abs()) }
  largest
}
