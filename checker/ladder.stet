// Measures a slope from shrinking steps, choosing the step at which the error from curvature and
// the error from rounding noise are together least.
import ./side { Side, first_level }

// The true slope is taken to be within `error` of `value`. `step` is the step that was chosen.
pub data Slope { value: F64, error: F64, step: F64 }

// One output along one direction. `base` is its value at the point itself.
pub data Ladder { base: F64, left: Side, right: Side }

// An estimate is only used if this many finer levels can show how noisy the function is.
const witness_levels = 2

pub const fewest_levels = first_level + witness_levels + 1

pub fn Ladder.levels(self) -> Int { @right.changes.size }

// Returns none if there weren't enough finite values in a row on either side.
pub fn Ladder.measure(self) -> Slope? {
  var best: Slope? = none
  for index, noise in @noise_by_level() {
    level = first_level + index
    slope = join(@slope_on(@left, level, noise), @slope_on(@right, level, noise)) else continue

    // A shorter step that contradicts a longer one has found a feature that the longer stepped
    // over.
    if best is some(kept) and kept.overlaps(slope) and kept.error <= slope.error { continue }
    best = slope
  }

  best
}

// The noise at each usable level, from `first_level` on. It's the worst roughness that any finer
// level shows. Both sides share it, so that one can't look sharper than the other by luck.
fn Ladder.noise_by_level(self) -> List<F64> {
  var noises = List<F64>(), noise = 0.0
  for level in reverse first_level..@levels() {
    if level < @levels() - witness_levels { noises.push(noise) }
    noise = noise.max_ignoring_nan(@left.roughness(level)).max_ignoring_nan(@right.roughness(level))
  }

  noises.reverse()
  noises
}

fn Ladder.slope_on(self, side: Side, level: Int, noise: F64) -> Slope? {
  step = side.step(level)
  rounding = F64.epsilon() * (@base.abs() + side.changes[level].abs()) + F64.smallest_normal()
  error = side.curvature_error(level) + 4.0 * max(noise, rounding) / step
  if error.is_finite() { Slope { value: side.estimate(level), error, step } } else { none }
}

fn Slope.overlaps(self, other: Slope) -> Bool { @value.is_near(other.value, @error + other.error) }

// One slope that covers whichever sides were measured.
fn join(left: Slope?, right: Slope?) -> Slope? {
  a = left else return right
  b = right else return left
  half_gap = (b.value - a.value) / 2.0
  Slope { value: a.value + half_gap, error: half_gap.abs() + max(a.error, b.error), step: a.step }
}
