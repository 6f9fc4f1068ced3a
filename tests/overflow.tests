// Checks derivatives whose entries are finite, but overflow once they're multiplied and added up.
import derivcheck { Options, Report, Slip, check, check_forward, check_gradient }
import random
import ./matrices { product }

fn both_forms(at: F64, sign: F64, options: Options) -> Report {
  check(
    x => [x[0].exp()],
    (x, v) => [sign * x[0].exp() * v[0]],
    (x, w) => [sign * x[0].exp() * w[0]],
    [[at]],
    options,
  )
}

test "the exact derivative of exp agrees where it's about to overflow" {
  (at, options) = (each(705.0, 707.0, 709.0), Options { seed: each(0..20) })
  expect both_forms(at, 1.0, options).verdict() == :agrees
  expect check_gradient(x => x[0].exp(), x => [x[0].exp()], [[at]], options).verdict() == :agrees
}

test "a wrong sign there is blamed in each form, and nothing else is" {
  found = both_forms(707.0, -1.0, Options {})
  expect found.verdict() == :wrong and found.points[0].doubts.is_empty()
  expect found.points[0].entries.map(entry => (entry.form, entry.slip))
    == [(:forward, Slip.wrong_sign), (:transposed, Slip.wrong_sign)]
}

// Either the point agrees, or an overflow is given as the reason, and no form is said to be off.
fn is_excused(found: Report) -> Bool {
  text = "{found}"
  found.verdict() == :agrees
    or (found.verdict() == :inconclusive
      and text.contains("overflow")
      and not text.contains("isn't linear"))
}

test "no size of a matrix's entries, or of the point, makes its products look nonlinear" {
  var rng = random.new(each(0..300))
  (inputs, outputs) = (rng.between(1, 5), rng.between(1, 5))
  center = List.filled(inputs, [1.0, 1e3, 1e10][rng.below(3)])
  size = 10.0.pow(307.7 - [0.0, 3.0 * rng.float(), 12.0 * rng.float()][rng.below(3)])
  matrix = List.filled_by(outputs, _ => List.filled_by(inputs, _ => size * (1.0 + rng.float())))

  // The two forms round differently, so that the transposed one is tested by itself too.
  slant = [1.0, 1.0 + 1e-9][rng.below(2)]
  columns = List.filled_by(inputs, input => matrix.map(row => slant * row[input]))
  found = check(
    x => product(matrix, x.map(t => t - center[0])),
    (_, v) => product(matrix, v),
    (_, w) => product(columns, w),
    [center],
    Options { one_by_one: each(false, true) },
  )

  expect is_excused(found) and not "{found}".contains("doesn't match")
}

test "nor does an overflow inside a form whose entries are small" {
  var rng = random.new(each(0..100))
  center = 700.0 + 7.0 * rng.float()
  point = List.filled_by(rng.between(1, 4), _ => center + rng.float())
  total = point.sum(t => t.exp())
  expect is_excused(
    check(
      x => [x.sum(t => t.exp()).ln()],
      (x, v) => [product([x.map(t => t.exp())], v)[0] / total],
      (x, w) => x.map(t => w[0] * t.exp() / total),
      [point],
      Options { one_by_one: each(false, true) },
    )
  )

  // This slope is tiny, so its output gets a large weight.
  expect is_excused(
    check(
      x => [x[0].exp() / (1.0 + x[0].exp())],
      (x, v) => [v[0] * x[0].exp() / (1.0 + x[0].exp()) / (1.0 + x[0].exp())],
      (x, w) => [w[0] * x[0].exp() / (1.0 + x[0].exp()) / (1.0 + x[0].exp())],
      [point[..1]],
    )
  )
}

test "nor does an entry that overflows by itself" {
  expect is_excused(
    check_gradient(
      x => x.sum(t => (2.0 * t).exp()),
      x => x.map(t => 2.0 * (2.0 * t).exp()),
      [[354.6, 354.0]],
      Options { seed: each(0..20) },
    )
  )
}

// Each is right for a unit vector.
fn spoil(fault: Int, weight: F64) -> F64 {
  unit_only = if weight == 1.0 { 1.0 } else { F64.infinity() }
  [1.0, weight.abs(), weight * weight, weight.sqrt(), unit_only][fault]
}

test "a form that isn't linear is still called so, however near an overflow it is" {
  (fault, at) = (each(0..5), each(1.0, 690.0, 700.0, 701.0, 705.0, 707.0, 709.0))
  options = Options { seed: each(0..5) }
  forward =
    check_forward(x => [x[0].exp()], (x, v) => [x[0].exp() * spoil(fault, v[0])], [[at]], options)
  expect forward.points[0].doubts == [:not_linear(0)]

  transposed = check(
    x => [x[0].exp()],
    (x, v) => [x[0].exp() * v[0]],
    (x, w) => [x[0].exp() * spoil(if fault == 1 { 2 } else { fault }, w[0])],
    [[at]],
    options,
  )
  expect transposed.points[0].doubts == [:forms_disagree]
}
