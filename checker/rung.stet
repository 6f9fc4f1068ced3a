// The function's values at one step to each side of the point.

// A side that's out of bounds has none.
pub data Rung { step: F64, left: List<F64>?, right: List<F64>? }

pub fn rung_at(rungs: [Rung], step: F64) -> read Rung? {
  rungs.first_where(rung => rung.step == step)
}

// How far an output has moved from `base` on the left and on the right, or NaN if that isn't known.
pub fn Rung.changes(self, output: Size, base: F64) -> (F64, F64) {
  (change(@left, output, base), change(@right, output, base))
}

fn change(values: List<F64>?, output: Size, base: F64) -> F64 {
  if values is some(found) and found[output].is_finite() { found[output] - base } else { F64.nan() }
}
