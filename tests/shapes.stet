// Functions and numbers that many tests share. It isn't a .tests file, since the scripts in test/
// use it too.
import random { Rng }

pub fn single(x: F64) -> F64 { F64(F32(x)) }

pub const extremes = [
  0.0,
  5e-324,
  -1e-300,
  0.1,
  1.0,
  1.0.nextafter(2.0),
  1e300,
  F64.max_value(),
  -F64.max_value(),
]

// A size between two powers of ten.
pub fn size_between(low: F64, high: F64, edit rng: Rng) -> F64 {
  10.0.pow(low + (high - low) * rng.float())
}

pub fn random_sign(edit rng: Rng) -> F64 {
  if rng.chance(0.5) { 1.0 } else { -1.0 }
}

pub type Rounding = to_single | to_six_decimals | by_subtraction

pub fn Rounding.apply(self, x: F64) -> F64 {
  match self {
    :to_single => single(x)
    :to_six_decimals => (1e6 * x).round() / 1e6
    :by_subtraction => (x + 1e8) - 1e8
  }
}

// Functions that change from one formula to another at 0.
pub type Seam = absolute | relu | huber | elu | squared_hinge | softsign

// These have a slope at 0 as well. Only their curvature jumps.
pub const smooth_seams: List<Seam> = [:huber, :elu, :squared_hinge, :softsign]

pub fn Seam.value(self, t: F64) -> F64 {
  match self {
    :absolute => t.abs()
    :relu => max(t, 0.0)
    :huber => huber(1.0 + t)
    :elu => if t > 0.0 { t } else { t.exp() - 1.0 }
    :squared_hinge => max(t, 0.0).powi(2)
    :softsign => t / (1.0 + t.abs())
  }
}

pub fn Seam.slope(self, t: F64) -> F64 {
  match self {
    :absolute => t.sign()
    :relu => if t > 0.0 { 1.0 } else { 0.0 }
    :huber => (1.0 + t).clamp(-1.0, 1.0)
    :elu => min(t.exp(), 1.0)
    :squared_hinge => 2.0 * max(t, 0.0)
    :softsign => 1.0 / (1.0 + t.abs()).powi(2)
  }
}

pub fn huber(x: F64) -> F64 {
  if x.abs() < 1.0 { x * x / 2.0 } else { x.abs() - 0.5 }
}
