import ./ladders { jitter, ladder_of }

fn slope_of(x: F64, f: fn(F64) -> F64) -> Slope {
  :slope(slope) = ladder_of(x, f).measure() else panic("there's no single slope")
  slope
}

fn runs_away_at(x: F64, f: fn(F64) -> F64) -> Bool {
  ladder = ladder_of(x, f)
  ladder.runs_away(ladder.measure())
}

// Whether the error bound is both true and useful.
fn Slope.pins_down(self, truth: F64, within_error: F64) -> Bool {
  @value.is_near(truth, @error) and @error <= within_error
}

test "a smooth function's slope is measured to nine places" {
  x = each(-2.5, 0.0, 0.3, 1.0)
  expect slope_of(x, t => t.sin()).pins_down(x.cos(), 1e-9)
  expect slope_of(x, t => t.exp()).pins_down(x.exp(), 1e-9)
  expect slope_of(x, t => t * t * t).pins_down(3.0 * x * x, 1e-9)
}

test "more curvature means a shorter step, and more noise a longer one" {
  plain = slope_of(0.3, t => t.sin())
  curved = slope_of(0.3, t => (1e4 * t).sin())
  noisy = slope_of(0.3, t => t.sin() + 1e-8 * jitter(t))
  expect curved.step < plain.step < noisy.step
  expect curved.pins_down(1e4 * 3000.0.cos(), 1e-2)
  expect noisy.pins_down(0.3.cos(), 1e-3)
}

test "a slope that's lost in a large value gets a wide error" {
  slope = slope_of(1.0, t => 1e17 + t)
  expect slope.value.is_near(1.0, slope.error)
}

test "a narrow bump isn't stepped over" {
  slope = slope_of(1e-6, t => (-1e12 * t * t).exp())
  expect slope.pins_down(-2e6 / 1.0.exp(), 1.0)
}

test "a slope that settles slowly gets an error that covers the rest of the way" {
  expect slope_of(0.0, t => t.pow(1.1)).pins_down(0.0, 0.5)
}

test "steps at which the function has no value are left out" {
  expect slope_of(1e-4, t => t.ln()).pins_down(1e4, 1e-3)
  expect slope_of(0.0, t => if t < 0.0 { F64.nan() } else { t.exp() }).pins_down(1.0, 1e-9)
  expect ladder_of(0.0, t => (-t * t).sqrt()).measure() is :unknown
}

test "a kink gives a slope for each side" {
  :split(left, right) =
    ladder_of(1.0, t => t.exp() + (t - 1.0).abs()).measure() else panic("no kink")
  expect left.pins_down(1.0.exp() - 1.0, 1e-8) and right.pins_down(1.0.exp() + 1.0, 1e-8)
}

test "a kink is found when a second one nearby hides it from the longer steps" {
  expect ladder_of(0.0, t => t + t.clamp(0.0, 1e-4)).measure() is :split(_, _)
}

test "a kink beside the point isn't taken for one at it" {
  distance = each(1e-2, 1e-4, 1e-7)
  expect slope_of(1.0 + distance, t => (t - 1.0).abs()).pins_down(1.0, 1e-9)
  expect slope_of(1.0 - distance, t => max(t - 1.0, 0.0)).pins_down(0.0, 1e-9)
}

test "the secants run away at a jump or an infinite slope" {
  expect runs_away_at(2.0, t => t.floor() + t.sin())
  expect runs_away_at(0.0, t => 5.0 + t.abs().sqrt())
  expect runs_away_at(0.0, t => t.cbrt())
  expect runs_away_at(0.0, t => if t == 0.0 { 100.0 } else { 100.0 + t * t.ln() })
}

test "the secants don't run away near a jump or a pole, or in noise" {
  expect not runs_away_at(2.0 + 1e-9, t => t.floor() + t.sin())
  expect not runs_away_at(1e-8, t => 1.0 / t)
  expect not runs_away_at(0.3, t => t + 1e-3 * jitter(t))
}
