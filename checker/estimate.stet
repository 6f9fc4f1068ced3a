// A number that's only known to within an error, such as a ratio or a sum of slopes.

// The true number is taken to be within `error` of `value`.
pub data Estimate { value: F64, error: F64 }

pub fn Estimate.plus(self, other: Estimate) -> Estimate {
  Estimate { value: @value + other.value, error: @error + other.error }
}

pub fn Estimate.times(self, factor: F64) -> Estimate {
  Estimate { value: factor * @value, error: factor.abs() * @error }
}

pub fn Estimate.divided_by(self, divisor: F64) -> Estimate {
  Estimate { value: @value / divisor, error: @error / divisor.abs() }
}

pub fn Estimate.gap_to(self, other: Estimate) -> F64 { (@value - other.value).abs() }

pub fn Estimate.clearly_differs_from(self, other: Estimate) -> Bool {
  @gap_to(other) > 2.0 * (@error + other.error)
}
