// What one output did on one side of a point, as the step shrank by a factor of four at each level.
//
// NaN stands for a number that isn't known, because a step was out of bounds or the function had no
// finite value there. It spreads to exactly the estimates that depend on that step.

// `changes` has how far the output moved at each level. `top_step` is negative on the left.
pub data Side { top_step: F64, changes: List<F64> }

// The length of the step at a level, where 0 is the longest.
pub fn Side.step(self, level: Int) -> F64 { @top_step.abs().ldexp(-2 * level) }

pub fn Side.secant(self, level: Int) -> F64 { @changes[level] / @step(level).copysign(@top_step) }

// Extrapolates three secants to a step of zero (Richardson's method), which is exact for a cubic.
pub fn Side.estimate(self, level: Int) -> F64 {
  (fine, middle, coarse) = (@secant(level), @secant(level - 1), @secant(level - 2))
  fine + (fine - middle) * (19.0 / 45.0) - (middle - coarse) / 45.0
}

// The second derivative, from two secants.
pub fn Side.curvature(self, level: Int) -> F64 {
  (@secant(level - 1) - @secant(level)) / (1.5 * @step(level).copysign(@top_step))
}

// How far a slope is from what the long steps show at the far end of a level's step. That's near
// the parabola through the ends around it. A kink among those can move it, so a difference counts
// for less as long as the slope stays between their chords.
pub fn Side.miss_at(self, level: Int, slope: F64) -> F64 {
  (inner, outer) = (@chord(level), @chord(level - 1))
  outside = (slope - (inner + outer) / 2.0).abs() - (outer - inner).abs() / 2.0

  // A parabola has each chord's slope at its middle, which is 5/8 of the step for the inner chord
  // and 5/2 for the outer. The step's end is a fifth of the way from the one to the other.
  on_parabola = 0.8 * inner + 0.2 * outer
  max(outside, (slope - on_parabola).abs() / kink_discount)
}

// `rule_out_stairs` lets an eighth of a conflict's gap pass, so this makes that half of the gap. A
// stair misses by about all of it, and still shows.
const kink_discount = 4.0

// The slope from the end of a level's step to the end of the next.
fn Side.chord(self, level: Int) -> F64 { (4.0 * @secant(level) - @secant(level + 1)) / 3.0 }

// The first level that has a drift.
pub const first_level = 3

// How far the estimate moved from the level before. While curvature dominates, this is 64 times
// smaller at each level. Once rounding does, it's about 4 times larger.
pub fn Side.drift(self, level: Int) -> F64 { (@estimate(level) - @estimate(level - 1)).abs() }

// The drift in the output's own units, in which noise is the same size at every level.
pub fn Side.roughness(self, level: Int) -> F64 { @drift(level) * @step(level) }

// A bound on how much further the estimate would drift if the step shrank to nothing.
pub fn Side.curvature_error(self, level: Int) -> F64 {
  (drift, next) = (@drift(level), @drift(level + 1))

  // Near a power such as x^1.1 the drifts shrink slowly, and add up to far more than the first.
  rest = if 0.0 < next <= 1.1 * drift { next / max(1.0 - next / drift, 0.01) } else { next }
  2.0 * max(drift, rest)
}

// The size of the secant at a level, or 0 if there's none. It's capped at what even curvature would
// make of the next two, since a long step up an exponential says nothing about the point.
pub fn Side.swing(self, top: Int) -> F64 {
  if not @changes[top].is_finite() { return 0.0 }
  var swing = @secant(top).abs()
  for level in top + 1..min(top + 3, @changes.size) {
    swing = swing.min_ignoring_nan(@secant(level).abs().ldexp(2 * (level - top)))
  }

  swing
}

// Where a steady growth of the secants was last seen, and how much they grew there.
pub data Runaway { level: Int, growth: F64 }

// Noise doesn't keep one rate of growth for this many levels.
const steady_levels = 5

// Finds the finest stretch over which the secants grow at a steady rate and don't slow down.
pub fn Side.runaway(self, base: F64) -> Runaway? {
  var largest = 0.0
  for change in @changes { largest = largest.max_ignoring_nan(change.abs()) }

  // A stretch that begins with a smaller bend than this could be a rounding of the value at the
  // point.
  least_bend = max(1e-6 * largest, 1e3 * F64.epsilon() * base.abs())

  var found: Runaway? = none, length = 0
  for level in 3..@changes.size {
    rate = @growth(level) / @growth(level - 1)
    is_steady = rate > 0.99 and rate.is_near(@growth(level - 1) / @growth(level - 2), 0.05 * rate)
    is_counted = is_steady and (length > 0 or @growth(level).abs() * @step(level) > least_bend)
    length = if is_counted { length + 1 } else { 0 }
    if length >= steady_levels { found = Runaway { level, growth: @growth(level).abs() } }
  }

  found
}

// Whether the run is only the edge of one stair among many: a jump that's no more than `plausible`,
// with others about as high beyond it.
pub fn Side.is_stair(self, run: Runaway, plausible: F64, other: Side) -> Bool {
  level = run.level
  is_jump = (@growth(level) / @growth(level - 1)).is_near(4.0, 0.2)
  height = @growth(level) * @step(level).copysign(@top_step) / 0.75
  beyond = Side { ..self, changes: @changes[..=level].map(change => change - height) }
  is_jump and height.abs() <= min(plausible, 4.0 * beyond.hidden_noise(plausible, other))
}

fn Side.growth(self, level: Int) -> F64 { @secant(level) - @secant(level - 1) }

// How much rounding the side may hold that the shortest steps can't show. A value that went through
// an F32, or lost digits in a subtraction, is a staircase: rough to long steps, and smooth within
// one stair.
//
// It's the worst roughness since curvature last explained it, on this side or the `other`, since
// the terms of a curve can cancel on one. Anything over `plausible` is taken for a real kink or
// jump.
pub fn Side.hidden_noise(self, plausible: F64, other: Side) -> F64 {
  // Each item is the noise so far, from the shortest step upward.
  var noises = List.filled(first_level + 1, 0.0)
  for level in reverse first_level..@changes.size {
    if @is_curvature(level) or other.is_curvature(level) { break }
    (noise, roughness) = (noises[noises.size - 1], @roughness(level))
    is_first_stair = level + 1 < @changes.size and roughness > steepest_fall * noise
    height = if is_first_stair { roughness / longest_step_weight } else { roughness }

    // A real feature also disturbed the few estimates before this one, which share its step.
    if height > plausible { return noises[noises.size - 1 - first_level] }
    noises.push(noise.max_ignoring_nan(height))
  }

  noises[noises.size - 1]
}

// The part of a stair's height that shows in a roughness when only its longest step climbs the
// stair.
const longest_step_weight = 1.0 / (45.0 * 64.0)

const steepest_fall = 2000.0

// Curvature makes the roughness fall by 256 at each level, or by 1024 if its leading term is zero.
// It takes three such falls, since the edge of a stair can make two, down to the noise on its
// tread.
fn Side.is_curvature(self, level: Int) -> Bool {
  level + 1 < @changes.size
    and every earlier in max(level - 2, first_level)..=level { @falls_smoothly(earlier) }
}

fn Side.falls_smoothly(self, level: Int) -> Bool {
  100.0 < @roughness(level) / @roughness(level + 1) < steepest_fall
}
