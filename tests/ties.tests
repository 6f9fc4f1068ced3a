// A median has no derivative at a tie, though it has the same slope on both sides in any direction.
import derivcheck { Options, check, check_gradient }

fn median(x: [F64]) -> F64 { x.sorted_by(value => value)[x.size / 2] }

test "the median of three equal numbers isn't blamed" {
  options = Options { seed: each(0..100), one_by_one: each(false, true) }
  found = check_gradient(median, _ => [0.0, 1.0, 0.0], [[1.0, 1.0, 1.0]], options)
  expect found.verdict() != :wrong
  if options.one_by_one { expect found.verdict() == :nonsmooth }
}

test "a median filter is nonsmooth on a flat signal" {
  found = check(
    x => List.filled_by(6, i => median(x[i..i + 3])),
    (_, v) => copy v[1..7],
    (_, w) => [0.0][..] + w + [0.0],
    [List.filled(8, 1.0)],
    Options { seed: each(0..100) },
  )

  expect found.verdict() == :nonsmooth and found.points[0].entries.is_empty()
}

test "away from a tie, a median's slip is blamed" {
  found = check_gradient(median, _ => [0.0, -1.0, 0.0], [[1.0, 2.0, 3.0]])
  expect "{found}" == """
    point 0: wrong
      forward df[0]/dx[1] is -1, but measures 1: wrong sign?
    verdict: wrong, after {found.evaluations} evaluations
    """
}
