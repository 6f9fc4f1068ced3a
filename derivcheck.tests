// Makes each of the three calls in the plainest ways. Each topic has its own file in tests/.
import random
import ./tests/models {
  blamed, curve, curve_forward, curve_transposed, quadrant, ramp, squares, squares_forward,
}

test "a correct derivative agrees" {
  found = check_forward(curve, curve_forward, [[0.3, -2.0, 5.0], [0.0, 0.0, 0.0], [1e-9, 1e6, 1.0]])
  expect found.points.all(point => point.verdict() == :agrees)
}

test "a wrong entry is reported with what was claimed and what was measured" {
  found = check_forward(squares, (x, v) => squares_forward(x, v, [1]), [[1.0, 3.0, 5.0]])
  [entry] = found.points[0].entries else panic("there should be one entry")
  expect found.verdict() == :wrong
  expect (entry.form, entry.output, entry.input, entry.claimed) == (:forward, 0, 1, -6.0)
  expect entry.measured.value.is_near(6.0, entry.measured.error) and entry.measured.error < 1e-9
}

test "a budget that runs out leaves what was confirmed as suspects, and is never taken for a pass" {
  points = [ramp(8), ramp(8)]
  flipped = [0, 1, 2, 3, 4, 5, 6, 7]
  short = check_forward(squares, (x, v) => squares_forward(x, v, flipped), points, Options {
    budget: 400,
  })

  expect short.points.map(point => point.verdict()) == [:inconclusive, :inconclusive]
  expect short.points[0].doubts is [:suspect(_), :suspect(_), :out_of_budget]
  expect short.points[1].doubts == [:out_of_budget] and short.evaluations == 400

  spent = check_forward(curve, curve_forward, [[1.0, 2.0, 3.0]], Options { budget: each(0, 1, 9) })
  expect spent.verdict() == :inconclusive
}

test "a point where nothing can be measured is inconclusive" {
  undefined = check_forward(x => [x[0].ln()], (x, v) => [v[0] / x[0]], [[0.0]])
  expect undefined.points[0].doubts == [:not_finite(0)]

  pinned = Options { bounds: [Bounds { low: 1.0, high: 1.0 }] }
  expect check_forward(x => [x[0]], (_, v) => [v[0]], [[1.0]], pinned).points[0].doubts
    == [:no_room]

  drowned = check_forward(x => [1e17 + x[0]], (_, v) => [v[0]], [[1.0]])
  expect drowned.points[0].doubts is [:unmeasured(_)]
}

test "bad input is refused before anything is called" {
  unit = Options { bounds: [Bounds { low: 0.0, high: 1.0 }] }
  expect check_forward(curve, curve_forward, []) fails BadInput.no_points
  expect check_forward(curve, curve_forward, [[0.5], [0.5, 0.5]], unit) fails BadInput.bounds_size(
    1
  )
  expect check_forward(curve, curve_forward, [[0.5], [1.5]], unit) fails BadInput.outside(1, 0)
  expect check_forward(curve, curve_forward, [[0.5, F64.nan()]]) fails BadInput.outside(0, 1)
}

test "a result of the wrong size is refused" {
  expect check_forward(_ => [], curve_forward, [[1.0]]) fails BadInput.no_outputs(0)
  expect check_forward(squares, curve_forward, [ramp(3)]) fails WrongSize {
    call: :forward,
    expected: 1,
    found: 2,
  }
}

data Diverged {}

test "a failure of the user's code is passed on" {
  expect check_forward(x => if x[0] > 1.0 { fail Diverged {} } else { [x[0]] }, (_, v) => [v[0]], [
    [1.0],
  ]) fails Diverged {}
}

test "both forms of a correct derivative agree" {
  expect check(curve, curve_forward, curve_transposed, [[0.3, -2.0, 5.0], [0.0, 0.0, 0.0]])
      .verdict()
    == :agrees
}

test "a transposed form that ignores its vector isn't passed" {
  found = check(x => [3.0 * x[0]], (_, v) => [3.0 * v[0]], (_, _) => [3.0], [[1.0]])
  expect found.points[0].doubts == [:forms_disagree]
}

test "nor is it passed beside an entry that the forms round differently, or where it's tiny" {
  beside = check(
    x => [3.0 * x[0] + x[1].sin()],
    (x, v) => [3.0 * v[0] + x[1].cos() * v[1]],
    (x, _) => [3.0, (1.0 - x[1].sin().powi(2)).sqrt()],
    [[1.0, 1.5707963267948966]],
  )
  expect beside.points[0].doubts == [:forms_disagree]

  tiny = check(squares, (x, v) => [2.0 * x[0] * v[0]], (x, _) => [2.0 * x[0]], [[1e-13]])
  expect tiny.points[0].doubts == [:forms_disagree]
}

test "a forward form that ignores its direction isn't passed" {
  found = check_forward(x => [x[0].sin()], (x, _) => [x[0].cos()], [[1.0]])
  expect found.points[0].doubts == [:not_linear(0)]
}

test "a forward form that's NaN for all but a unit vector isn't passed" {
  root = check_forward(x => [x[0].sin()], (x, v) => [x[0].cos() * v[0].sqrt()], [[1.0]])
  expect root.points[0].doubts == [:not_linear(0)]

  unit_only =
    check_forward(x => [x[0]], (_, v) => [if v[0] == 1.0 { 1.0 } else { F64.nan() }], [[1.0]])
  expect unit_only.points[0].doubts == [:not_linear(0)]
}

test "neither a NaN entry nor an overflow is taken for a form that isn't linear" {
  found = check_forward(x => [x[0]], (_, v) => [F64.nan() * v[0]], [[1.0]])
  expect blamed(found) == [(:forward, 0, 0)] and found.points[0].doubts.is_empty()
  expect check_gradient(x => x[0].exp(), x => [x[0].exp()], [[707.0]]).verdict() == :agrees
}

test "a gradient is checked entry by entry" {
  point = [1.0, 2.0, 3.0]
  expect check_gradient(x => squares(x)[0], x => x.map(t => 2.0 * t), [point]).verdict() == :agrees
  expect blamed(check_gradient(x => squares(x)[0], x => [2.0, F64.nan(), 2.0 * x[2]], [point]))
    == [(:forward, 0, 1)]
  expect check_gradient(x => squares(x)[0], _ => [2.0], [point]) fails WrongSize {
    expected: 3,
    found: 1,
    ..,
  }
}

const nanometer = 1e-9

test "a term that only acts over nanometers isn't stepped over" {
  found =
    check_gradient(x => x[0] + nanometer * (x[0] / nanometer).tanh(), _ => [1.0], [[nanometer]])
  expect blamed(found) == [(:forward, 0, 0)]
}

test "nor is a kink where a gap of two nanometers begins" {
  found =
    check_gradient(x => x[0] - x[0].clamp(nanometer, 3.0 * nanometer), _ => [1.0], [[nanometer]])
  expect found.verdict() == :nonsmooth
}

test "a bound that's close by doesn't let a wrong sign pass in a noisy function" {
  var rng = random.new(each(0..20))
  options = Options { bounds: [Bounds { low: 0.0 }] }
  found =
    check_gradient(x => 1.0 + 1e-3 * x[0] + 1e-6 * rng.float(), _ => [-1e-3], [[1e-12]], options)
  expect found.verdict() != :agrees
}

test "nor does a stiff term that only matters far from the point" {
  found = check_gradient(x => x[0] + 1e20 * x[0] * x[0], _ => [-1.48], [[2.4e-21]])
  expect found.verdict() != :agrees
}

test "a narrow bump isn't taken for rounding where its curvature changes sign" {
  bump = 1.6317113445319134 * nanometer
  found = check_gradient(x => x[0] + nanometer * (-(x[0] / nanometer).powi(2)).exp(), _ => [1.0], [
    [bump],
  ])
  expect blamed(found) == [(:forward, 0, 0)]
}

test "a wave that's too fast for the shortest step isn't blamed on its derivative" {
  // The coordinate is a time in seconds since 1970, and the wave is at about 500 Hz.
  now = 1.7e9
  found =
    check_gradient(x => (3000.0 * (x[0] - now) + 1.0).sin(), _ => [3000.0 * 1.0.cos()], [[now]])
  expect found.verdict() == :inconclusive
}

test "a tie at the corner of the bounds isn't blamed when probing one by one" {
  options = Options { bounds: quadrant, one_by_one: true, seed: each(0..10) }
  found = check_gradient(x => max(x[0], x[1]), _ => [1.0, 0.0], [[0.0, 0.0]], options)
  expect found.verdict() == :nonsmooth
}

test "nor is it blamed when the two forms break the tie differently" {
  options = Options { bounds: quadrant, seed: each(0..10) }
  found =
    check(x => [max(x[0], x[1])], (_, v) => [v[0]], (_, w) => [0.0, w[0]], [[0.0, 0.0]], options)
  expect found.verdict() == :nonsmooth
}

// Adds up two terms as sparse code does, but with `=` in place of `+=`.
fn last_term(weights: [F64]) -> F64 {
  if weights[1] != 0.0 { 2.0 * weights[1] } else { weights[0] }
}

test "a forward form that overwrites its sum isn't passed, even across two groups" {
  found = check_forward(x => [x[0] + 2.0 * x[1]], (_, v) => [last_term(v)], [[0.0, 1.0]], Options {
    bounds: quadrant,
    one_by_one: each(false, true),
  })

  expect found.points[0].doubts == [:not_linear(0)]
}

test "probing one by one finds a slight term that isn't linear" {
  found = check_forward(
    x => [1e7 * x[0] + x[1]],
    (_, v) => [1e7 * v[0] + v[1] * v[1]],
    [[1.0, 1.0]],
    Options { one_by_one: true },
  )

  expect found.points[0].doubts == [:not_linear(0)]
}

test "a transposed form that overwrites its sum isn't passed among many outputs" {
  found = check(
    x => [x[0], 2.0 * x[0]][..] + x[1..],
    (_, v) => [v[0], 2.0 * v[0]][..] + v[1..],
    (_, w) => [last_term(w)][..] + w[2..],
    [ramp(300)],
    Options { tolerance: 1e-2, one_by_one: each(false, true) },
  )

  expect found.points[0].doubts == [:forms_disagree]
}

test "nor beside an entry that the forms round differently" {
  found = check(
    x => [x[0], 2.0 * x[0], x[1].sin()],
    (x, v) => [v[0], 2.0 * v[0], x[1].cos() * v[1]],
    (x, w) => [last_term(w), (1.0 - x[1].sin().powi(2)).sqrt() * w[2]],
    [[1.0, 1.5707963267948966]],
  )

  expect found.points[0].doubts == [:forms_disagree]
}

test "points may differ in size" {
  found = check_gradient(
    x => x.sum(t => t * t),
    x => List.filled_by(x.size, i => if i == 2 { -2.0 * x[i] } else { 2.0 * x[i] }),
    [[0.7], [0.3, 0.7, 1.1], []],
  )

  expect "{found}" == """
    point 0: agrees
    point 1: wrong
      forward df[0]/dx[2] is -2.2, but measures 2.2: wrong sign?
    point 2: inconclusive
      the bounds let no coordinate move
    verdict: wrong, after {found.evaluations} evaluations
    """
}
