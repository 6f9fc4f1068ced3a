// Measures a slope from shrinking steps, choosing the step at which the error from curvature and
// the error from rounding noise are together least.
import ./estimate { Estimate }
import ./side { Side, first_level }

// The true slope is taken to be within `error` of `value`. `step` is the step that was chosen.
pub data Slope { value: F64, error: F64, step: F64 }

internal fn Slope.estimate(self) -> Estimate { Estimate { value: @value, error: @error } }

// `split` has the left and the right slope, which clearly differ. `unknown` means that neither side
// had enough finite values in a row.
pub type Reading = slope(Slope) | split(Slope, Slope) | unknown

// One output along one direction. `base` is its value at the point itself. Roughness over
// `tallest_stair` has been shown not to be rounding.
pub data Ladder { base: F64, left: Side, right: Side, tallest_stair: F64 = F64.infinity() }

// An estimate is only used if this many finer levels can show how noisy the function is.
const witness_levels = 2

pub const fewest_levels = first_level + witness_levels + 1

pub fn Ladder.levels(self) -> Int { @right.changes.size }

pub fn Ladder.finest_usable_step(self) -> F64 { @right.step(@levels() - witness_levels - 1) }

// How steep the output gets near the point. It gives a scale to a slope of zero. Only the longest
// step counts, since the secants on a side that a bound cuts short may be all noise.
pub fn Ladder.swing(self) -> F64 {
  for level in 0..@levels() {
    if @left.changes[level].is_finite() or @right.changes[level].is_finite() {
      return max(@left.swing(level), @right.swing(level))
    }
  }

  0.0
}

// Whether the shortest steps left the output exactly as it was.
pub fn Ladder.ends_flat(self) -> Bool {
  [@left.changes, @right.changes].all(changes => {
    changes.last_items(first_level).all(change => change == 0.0 or change.is_nan())
  })
}

// A staircase whose stairs are higher than this part of the output, or of 1, is taken to be meant.
const most_rounding = 1e-4

fn Ladder.plausible_noise(self) -> F64 {
  min(most_rounding * max(@base.abs(), 1.0), @tallest_stair)
}

pub fn Ladder.hidden_noise(self) -> F64 {
  plausible = @plausible_noise()
  max(@left.hidden_noise(plausible, @right), @right.hidden_noise(plausible, @left))
}

// The noise that the shortest steps show, or that an F64 has in any case.
pub fn Ladder.finest_noise(self) -> F64 {
  least = F64.epsilon() * @base.abs() + F64.smallest_normal()
  @noise_by_level(least).last() else least
}

// Whether what looks like noise could be a wave that adds this much to the slope, and is too fast
// for even the shortest steps to follow.
pub fn Ladder.could_hide(self, slope: F64) -> Bool {
  noise = @noise_by_level(0.0).last() else return false
  slope.is_finite()
    and least_wave * max(@base.abs(), 1.0) < noise < 1e3 * slope.abs() * @finest_usable_step()
}

// Noise that's less than this part of the output, or of 1, is taken to be rounding.
const least_wave = 1e-8

// `least_noise` is taken to be in every value, however smooth they look.
pub fn Ladder.measure(self, least_noise: F64 = 0.0) -> Reading {
  var reading: Reading = :unknown
  for index, noise in @noise_by_level(least_noise) {
    (left, right) = @slopes_at(first_level + index, noise)
    reading = reading.refined(left, right)
  }

  reading
}

// The left slope and the right slope, or one that covers both if they needn't differ.
//
// Where the curvature jumps near the point, one side's long steps follow the curve from beyond the
// jump. It comes back with another slope, and misses the point by gap² / (2 · jump). If the noise
// could hide that miss, the gap is no sign of a kink.
fn Ladder.slopes_at(self, level: Int, noise: F64) -> (Slope?, Slope?) {
  (left, right) = (@slope_on(@left, level, noise), @slope_on(@right, level, noise))
  if left is some(a) and right is some(b) and clearly_differ(a, b) {
    jump = (@left.curvature(level) - @right.curvature(level)).abs()
    miss = gap(a, b) / (2.0 * jump) * gap(a, b)
    if miss <= 2.0 * max(noise, F64.epsilon() * @base.abs()) { return (hull(a, b), hull(a, b)) }
  }

  (left, right)
}

// One slope that holds whether the roughness is fine detail or rounding. The flat tread of a stair
// is no detail.
pub fn Ladder.firm_slope(self) -> Slope? {
  (as_detail, as_rounding) = (try @measure().cover(), try @measure(@hidden_noise()).cover())
  if @is_on_tread() { as_rounding } else { hull(as_detail, as_rounding) }
}

// Whether the short steps show no slope at all, as on the tread of a stair. This holds on a noisy
// tread too.
pub fn could_be_tread(fine: Slope) -> Bool { fine.value.abs() <= fine.error }

// Whether the point could be on a tread, and the shortest steps didn't move the output either. That
// isn't enough by itself, since those of a large output can end flat and still show a slope.
pub fn Ladder.is_on_tread(self) -> Bool {
  @ends_flat() and @measure().cover() is some(fine) and could_be_tread(fine)
}

// If roughness of `noise` is read as rounding, one side's slope at `level` is `gap` away from the
// slope that the short steps show.
pub data Conflict { level: Int, gap: F64, noise: F64 }

// Finds the level at which the two readings are most plainly at odds. It takes both sides, since
// stairs can't be tested for on a side where the slope happens to vanish.
pub fn Ladder.conflict(self) -> Conflict? {
  :slope(fine) = @measure() else return none
  hidden = @hidden_noise()
  var found: Conflict? = none, plainest = 1.0
  for index, noise in reverse @noise_by_level(hidden) {
    level = first_level + index
    left = @slope_on(@left, level, noise) else continue
    right = @slope_on(@right, level, noise) else continue
    apart = max(gap(left, fine), gap(right, fine))
    plainness = apart / (left.error + right.error + fine.error)
    if left.step > fine.step and plainness > plainest {
      (found, plainest) = (Conflict { level, gap: apart, noise: hidden }, plainness)
    }

    // Much further out, a step as short as the roughness would be lost in rounding.
    if found is some(kept) and kept.gap * @right.step(level) > 1e6 * hidden { break }
  }

  found
}

fn Reading.cover(self) -> Slope? {
  match self {
    :slope(slope) => slope
    :split(left, right) => hull(left, right)
    :unknown => none
  }
}

// Takes in the slopes from the next shorter step. The sharpest reading is kept, but a shorter step
// that contradicts a longer one has found a feature that the longer stepped over, so it wins.
fn Reading.refined(self, left: Slope?, right: Slope?) -> Reading {
  claim if left is some(a) and right is some(b) and clearly_differ(a, b) { result is :split(_, _) }

  if left is some(a) and right is some(b) {
    if clearly_differ(a, b) {
      is_settled = self is :split(kept_a, kept_b) and kept_a.outranks(a) and kept_b.overlaps(b)
      return if is_settled { self } else { :split(a, b) }
    }

    // A kink stands unless both sides are sharp enough to show that it's beside the point.
    if self is :split(kept_a, kept_b) and hull(a, b).error > gap(kept_a, kept_b) / 4.0 {
      return self
    }

    return @with_slope(hull(a, b))
  }

  only = (left else right) else return self
  if self is :split(_, _) { self } else { @with_slope(only) }
}

fn Reading.with_slope(self, slope: Slope) -> Reading {
  if self is :slope(kept) and kept.outranks(slope) { self } else { :slope(slope) }
}

// Whether the secants on a side grow without settling, as at a jump or at the tip of a square root.
// `measure` can't tell that from noise.
pub fn Ladder.runs_away(self, reading: Reading) -> Bool {
  @runs_away_on(@left, @right, reading) or @runs_away_on(@right, @left, reading)
}

fn Ladder.runs_away_on(self, side: Side, other: Side, reading: Reading) -> Bool {
  run = side.runaway(@base) else return false
  has_settled = reading is :slope(slope)
    and slope.step < side.step(run.level)
    and slope.error < run.growth / 4.0
  not has_settled and not side.is_stair(run, @plausible_noise(), other)
}

// The noise at each usable level, from `first_level` on. It's the worst roughness that any finer
// level shows. Both sides share it, so that one can't look sharper than the other by luck.
fn Ladder.noise_by_level(self, least_noise: F64) -> List<F64> {
  var noises = List<F64>(), noise = least_noise
  for level in reverse first_level..@levels() {
    if level < @levels() - witness_levels { noises.push(noise) }
    noise = noise.max_ignoring_nan(@left.roughness(level)).max_ignoring_nan(@right.roughness(level))
  }

  noises.reverse()
  noises
}

fn Ladder.slope_on(self, side: Side, level: Int, noise: F64) -> Slope? {
  step = side.step(level)
  rounding = F64.epsilon() * (@base.abs() + side.changes[level].abs()) + F64.smallest_normal()
  error = side.curvature_error(level) + 4.0 * max(noise, rounding) / step
  if error.is_finite() { Slope { value: side.estimate(level), error, step } } else { none }
}

pub fn gap(a: Slope, b: Slope) -> F64 { a.estimate().gap_to(b.estimate()) }

fn clearly_differ(a: Slope, b: Slope) -> Bool { a.estimate().clearly_differs_from(b.estimate()) }

fn Slope.overlaps(self, other: Slope) -> Bool { gap(self, other) <= @error + other.error }

fn Slope.outranks(self, other: Slope) -> Bool { @overlaps(other) and @error <= other.error }

// One slope that covers both sides.
pub fn hull(a: Slope, b: Slope) -> Slope {
  half_gap = (b.value - a.value) / 2.0
  Slope { value: a.value + half_gap, error: half_gap.abs() + max(a.error, b.error), step: a.step }
}
