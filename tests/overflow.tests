// Checks derivatives whose entries are finite, but overflow once they're multiplied and added up.
import derivcheck { Options, Report, Slip, check, check_gradient }

fn both_forms(at: F64, sign: F64, options: Options) -> Report {
  check(
    x => [x[0].exp()],
    (x, v) => [sign * x[0].exp() * v[0]],
    (x, w) => [sign * x[0].exp() * w[0]],
    [[at]],
    options,
  )
}

test "the exact derivative of exp agrees where it's about to overflow" {
  (at, options) = (each(705.0, 707.0, 709.0), Options { seed: each(0..20) })
  expect both_forms(at, 1.0, options).verdict() == :agrees
  expect check_gradient(x => x[0].exp(), x => [x[0].exp()], [[at]], options).verdict() == :agrees
}

test "a wrong sign there is blamed in each form, and nothing else is" {
  found = both_forms(707.0, -1.0, Options {})
  expect found.verdict() == :wrong and found.points[0].doubts.is_empty()
  expect found.points[0].entries.map(entry => (entry.form, entry.slip))
    == [(:forward, Slip.wrong_sign), (:transposed, Slip.wrong_sign)]
}
