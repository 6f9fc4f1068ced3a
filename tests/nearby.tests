// With `nudge`, a point that's on a kink gets one that's near it.
import derivcheck { Bounds, Near, Options, Report, WrongSize, check, check_gradient }
import ./models { block }

const on_kink: List<F64> = [0.3, 0.7, 0.0]
const nudging = Options { nudge: 0.01 }

// `negated` lists the entries of the gradient that have the wrong sign.
fn check_lasso(points: [List<F64>], options: Options, negated: [Int] = []) -> Report {
  check_gradient(
    x => x[0] * x[0] + x[1] * x[1] + x[2].abs(),
    x => List.filled_by(3, i => {
      [2.0 * x[0], 2.0 * x[1], x[2].sign()][i] * if negated.has(i) { -1.0 } else { 1.0 }
    }),
    points,
    options,
  )
}

fn near_of(found: Report, index: Size) -> Near {
  found.points[index].near else panic("it should be a nearby point")
}

fn headings(found: Report) -> List<Text> {
  "{found}".lines().filter(line => line.starts_with("point")).map(line => "{line}")
}

test "a correct gradient agrees near its kink" {
  found = check_lasso([on_kink], nudging)
  expect "{found}" == """
    point 0: nonsmooth
      along x[2], f[0] has slope -1 on one side and 1 on the other
    point 1, near point 0: agrees
    verdict: agrees, after {found.evaluations} evaluations
    """

  near = near_of(found, 1)
  expect found.points[0].near is none and near.point == 0 and near.coordinates.size == 3
  for i, x in near.coordinates { expect 0.005 <= (x - on_kink[i]).abs() <= 0.01 }
}

test "the seed chooses the nearby point" {
  expect check_lasso([on_kink], nudging) == check_lasso([on_kink], nudging)
  moved = List.filled_by(100, seed => {
    near_of(check_lasso([on_kink], Options { ..nudging, seed }), 1).coordinates[2]
  })

  expect moved.any(x => x > 0.0) and moved.any(x => x < 0.0)
}

test "a slip is blamed on the nearby point, and not on the one with the kink" {
  found = check_lasso([on_kink], nudging, negated: [1])
  expect headings(found) == ["point 0: nonsmooth", "point 1, near point 0: wrong"]
  expect found.points[0].entries.is_empty() and found.verdict() == :wrong
  [entry] = found.points[1].entries else panic("there should be one entry")
  expect entry.input == 1 and entry.slip == :wrong_sign and 1.38 <= entry.measured.value <= 1.42
  expect entry.measured.value.is_near(2.0 * near_of(found, 1).coordinates[1], 1e-9)

  without = check_lasso([on_kink], Options {}, negated: [1])
  expect without.points == [found.points[0]] and without.verdict() == :nonsmooth
}

test "the nearby points follow all of mine, in the order of those that they came from" {
  expect headings(check_lasso([on_kink, [0.3, 0.7, 0.5], [1.1, 1.9, 0.0]], nudging)) == [
    "point 0: nonsmooth",
    "point 1: agrees",
    "point 2: nonsmooth",
    "point 3, near point 0: agrees",
    "point 4, near point 2: agrees",
  ]
}

test "the option changes nothing if no point is nonsmooth" {
  expect check_lasso([[0.3, 0.7, 0.5]], nudging) == check_lasso([[0.3, 0.7, 0.5]], Options {})
}

test "a nearby point has its own pairs, but only if an option asks for pairs" {
  options = Options { ..nudging, inputs: [block("w", 2), block("b", 1)] }
  found = check_lasso([on_kink], options, negated: [0, 1])
  expect found.points[0].pairs.is_empty() and found.points[1].entries.size == 2
  expect "{found}".lines()[2..4]
    == ["point 1, near point 0: wrong", "  forward df/dw is wrong throughout: wrong sign?"]
  expect found.points[1].pair(:forward, "f", "b")?.verdict == :agrees

  expect check_lasso([on_kink], nudging, negated: [0, 1]).points[1].pairs.is_empty()
}

// The coordinate that holds the median of the window which begins at `start`.
fn median_at(x: [F64], start: Int) -> Int { [start, start + 1, start + 2].sorted_by(i => x[i])[1] }

test "a median filter's ties come apart" {
  found = check(
    x => List.filled_by(6, i => x[median_at(x, i)]),
    (x, v) => List.filled_by(6, i => v[median_at(x, i)]),
    (x, w) => {
      var slopes = List.filled(8, 0.0)
      for i, weight in w { slopes[median_at(x, i)] += weight }
      slopes
    },
    [List.filled(8, 1.0)],
    Options { ..nudging, seed: each(0..100) },
  )

  expect headings(found) == ["point 0: nonsmooth", "point 1, near point 0: agrees"]
}

test "a nearby point that's nonsmooth too gets no further try" {
  found = check_gradient(x => (x[0] - 1e20).abs(), _ => [0.0], [[1e20]], nudging)
  expect headings(found) == ["point 0: nonsmooth", "point 1, near point 0: nonsmooth"]
  expect found.verdict() == :nonsmooth and near_of(found, 1).coordinates == [1e20]
}

test "a guess at a nearby point goes by that point's coordinates" {
  found = check_gradient(
    x => x[0] * x[1] * x[1] + x[2].abs(),
    x => [x[1] * x[1], 2.0 * x[1], x[2].sign()],
    [on_kink],
    nudging,
  )

  expect found.points[1].entries.map(entry => entry.slip) == [:missing_input(0)]
}

// It takes two points to tell this factor from a term.
test "a nearby point and one of mine are evidence for each other's guesses" {
  found = check_gradient(
    x => (1.37 * x[0]).sin() + x[1].abs(),
    x => [(1.37 * x[0]).cos(), x[1].sign()],
    [[0.3, 0.0], [0.9, 0.5]],
    nudging,
  )

  for point in found.points[1..=2] {
    expect point.entries is [entry] and entry.slip is :missing_factor(_)
  }
}

test "a point that's given twice gets two different nearby points" {
  found = check_lasso([on_kink, on_kink], nudging)
  expect near_of(found, 2).coordinates != near_of(found, 3).coordinates
}

test "a slip is found near a kink, however the bounds hem the point in" {
  bounds = [
    Bounds { low: 0.3, high: 0.3 },
    Bounds { high: 0.7 },
    Bounds { low: -0.001, high: 0.002 },
  ]
  found = check_lasso([on_kink], Options { ..nudging, bounds, seed: each(0..30) }, negated: [1])
  expect headings(found) == ["point 0: nonsmooth", "point 1, near point 0: wrong"]
  expect found.points[1].entries.map(entry => entry.input) == [1]
  at = near_of(found, 1).coordinates
  expect at[0] == 0.3 and 0.69 <= at[1] <= 0.695 and 0.001 <= at[2] <= 0.002
}

test "a nearby point that the budget doesn't finish is neither blamed nor passed" {
  (points, negated) = ([on_kink, [0.3, 0.7, 0.5]], each(List<Int>(), [1]))
  mine = check_lasso(points, Options {}, negated)
  for budget in mine.evaluations..check_lasso(points, nudging, negated).evaluations {
    found = check_lasso(points, Options { ..nudging, budget }, negated)
    expect found.points[..2] == mine.points and found.points[2].doubts.has(:out_of_budget)
    expect headings(found)[2..] == ["point 2, near point 0: inconclusive"]
    expect found.verdict() == if negated.is_empty() { :inconclusive } else { :wrong }
  }
}

test "a nearby point at which the function isn't finite is inconclusive, and isn't drawn again" {
  found = check_gradient(
    x => if x[0].abs() < 0.001 { x[0].abs() } else { F64.nan() },
    x => [x[0].sign()],
    [[0.0]],
    nudging,
  )

  expect headings(found) == ["point 0: nonsmooth", "point 1, near point 0: inconclusive"]
}

test "a correct gradient isn't blamed near a kink, however small the nudge is" {
  (at, options) = (each(0.0, 1.0), Options { nudge: 10.0.powi(-each(0..20)), seed: each(0..10) })
  found = check_gradient(
    x => x[0].sin() + (x[1] - at).abs(),
    x => [x[0].cos(), (x[1] - at).sign()],
    [[0.3, at]],
    options,
  )

  expect found.points.size == 2 and found.verdict() != :wrong
}

// The gradient has the wrong length wherever x[1] isn't 0.
fn check_short_gradient(options: Options) -> Report {
  check_gradient(
    x => x[0] * x[0] + x[1].abs(),
    x => if x[1] == 0.0 { [2.0 * x[0], 0.0] } else { [2.0 * x[0]] },
    [[0.3, 0.0]],
    options,
  )
}

test "a failure at a nearby point fails the whole check" {
  expect check_short_gradient(Options {}).verdict() == :nonsmooth
  expect check_short_gradient(nudging) fails WrongSize { call: :transposed, expected: 2, found: 1 }
}

test "a kink on a bound is held to its inside slope, and gets no nearby point" {
  options = Options { ..nudging, bounds: [Bounds { low: 0.0 }] }
  expect headings(check_gradient(x => x[0].abs(), _ => [1.0], [[0.0]], options))
    == ["point 0: agrees"]

  found = check_gradient(x => x[0].abs(), _ => [0.0], [[0.0]], options)
  expect "{found}" == """
    point 0: wrong
      forward df[0]/dx[0] is 0, but measures 1: omitted a term worth 1?
    verdict: wrong, after {found.evaluations} evaluations
    """
}
