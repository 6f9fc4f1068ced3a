// Functions and random numbers that the tests of kinks, stairs and narrow terms share.
import random { Rng }

pub fn single(x: F64) -> F64 { F64(F32(x)) }

// A size between two powers of ten.
pub fn size_between(low: F64, high: F64, edit rng: Rng) -> F64 {
  10.0.pow(low + (high - low) * rng.float())
}

pub fn random_sign(edit rng: Rng) -> F64 {
  if rng.chance(0.5) { 1.0 } else { -1.0 }
}

pub type Rounding = to_single | to_six_decimals | by_subtraction

pub fn Rounding.apply(self, x: F64) -> F64 {
  match self {
    :to_single => single(x)
    :to_six_decimals => (1e6 * x).round() / 1e6
    :by_subtraction => (x + 1e8) - 1e8
  }
}
