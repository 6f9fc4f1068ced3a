import ./ladders { jitter, ladder_of }

fn slope_of(x: F64, f: fn(F64) -> F64) -> Slope { ladder_of(x, f).measure() else panic("no slope") }

// Whether the error bound is both true and useful.
fn Slope.pins_down(self, truth: F64, within_error: F64) -> Bool {
  @value.is_near(truth, @error) and @error <= within_error
}

test "a smooth function's slope is measured to nine places" {
  x = each(-2.5, 0.0, 0.3, 1.0)
  expect slope_of(x, t => t.sin()).pins_down(x.cos(), 1e-9)
  expect slope_of(x, t => t.exp()).pins_down(x.exp(), 1e-9)
  expect slope_of(x, t => t * t * t).pins_down(3.0 * x * x, 1e-9)
}

test "more curvature means a shorter step, and more noise a longer one" {
  plain = slope_of(0.3, t => t.sin())
  curved = slope_of(0.3, t => (1e4 * t).sin())
  noisy = slope_of(0.3, t => t.sin() + 1e-8 * jitter(t))
  expect curved.step < plain.step < noisy.step
  expect curved.pins_down(1e4 * 3000.0.cos(), 1e-2)
  expect noisy.pins_down(0.3.cos(), 1e-3)
}

test "a slope that's lost in a large value gets a wide error" {
  slope = slope_of(1.0, t => 1e17 + t)
  expect slope.value.is_near(1.0, slope.error)
}

test "a narrow bump isn't stepped over" {
  slope = slope_of(1e-6, t => (-1e12 * t * t).exp())
  expect slope.pins_down(-2e6 / 1.0.exp(), 1.0)
}

test "a slope that settles slowly gets an error that covers the rest of the way" {
  expect slope_of(0.0, t => t.pow(1.1)).pins_down(0.0, 0.5)
}

test "steps at which the function has no value are left out" {
  expect slope_of(1e-4, t => t.ln()).pins_down(1e4, 1e-3)
  expect slope_of(0.0, t => if t < 0.0 { F64.nan() } else { t.exp() }).pins_down(1.0, 1e-9)
  expect ladder_of(0.0, t => (-t * t).sqrt()).measure() is none
}
