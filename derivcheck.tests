import random

fn curve(x: [F64]) -> List<F64> { [x[0] * x[1], x[0].sin() + x[2] * x[2]] }

fn curve_forward(x: [F64], v: [F64]) -> List<F64> {
  [x[1] * v[0] + x[0] * v[1], x[0].cos() * v[0] + 2.0 * x[2] * v[2]]
}

fn places(point: PointReport) -> List<(Int, Int)> {
  point.entries.map(entry => (Int(entry.output), Int(entry.input))).sorted()
}

fn squares(x: [F64]) -> List<F64> { [x.sum(t => t * t)] }

// The derivative of `squares`, with the wrong sign for the given coordinates.
fn squares_forward(x: [F64], v: [F64], flipped: [Int]) -> List<F64> {
  var total = 0.0
  for i, t in x {
    total += 2.0 * t * v[i] * if flipped.has(i) { -1.0 } else { 1.0 }
  }

  [total]
}

fn ramp(size: Size) -> List<F64> { List.filled_by(size, i => 1.0 + F64(i) / F64(size)) }

test "a correct derivative agrees" {
  found = check_forward(curve, curve_forward, [[0.3, -2.0, 5.0], [0.0, 0.0, 0.0], [1e-9, 1e6, 1.0]])
  expect found.points.all(point => point.verdict() == :agrees)
}

test "a wrong entry is reported with what was claimed and what was measured" {
  found = check_forward(squares, (x, v) => squares_forward(x, v, [1]), [[1.0, 3.0, 5.0]])
  [entry] = found.points[0].entries else panic("there should be one entry")
  expect found.verdict() == :wrong
  expect (entry.form, entry.output, entry.input, entry.claimed) == (:forward, 0, 1, -6.0)
  expect entry.measured.value.is_near(6.0, entry.measured.error) and entry.measured.error < 1e-9
}

test "two slips among a thousand coordinates take fewer calls than one for each coordinate" {
  found = check_forward(squares, (x, v) => squares_forward(x, v, [613, 620]), [ramp(1000)])
  expect places(found.points[0]) == [(0, 613), (0, 620)]
  expect found.evaluations < 1000
}

test "a small entry doesn't hide behind a large one" {
  found = check_forward(x => [1e7 * x[0] + x[1]], (_, v) => [1e7 * v[0] - v[1]], [[1.0, 1.0]])
  expect places(found.points[0]) == [(0, 1)]
}

test "a nonsmooth point isn't blamed, even for a real slip, and the other points still are" {
  found = check_forward(
    x => [x[0].abs(), x[1] * x[1]],
    (x, v) => [x[0].sign() * v[0], x[1] * v[1]],
    [[0.0, 1.0], [-1.0, 1.0]],
  )

  expect found.points.map(point => point.verdict()) == [:nonsmooth, :wrong]
  expect found.points.map(places) == [[], [(1, 1)]]
}

test "a budget that runs out leaves what was confirmed as suspects, and is never taken for a pass" {
  points = [ramp(8), ramp(8)]
  flipped = [0, 1, 2, 3, 4, 5, 6, 7]
  short = check_forward(squares, (x, v) => squares_forward(x, v, flipped), points, Options {
    budget: 400,
  })

  expect short.points.map(point => point.verdict()) == [:inconclusive, :inconclusive]
  expect short.points[0].doubts is [:suspect(_), :suspect(_), :out_of_budget]
  expect short.points[1].doubts == [:out_of_budget] and short.evaluations == 400

  spent = check_forward(curve, curve_forward, [[1.0, 2.0, 3.0]], Options { budget: each(0, 1, 9) })
  expect spent.verdict() == :inconclusive
}

test "a point where nothing can be measured is inconclusive" {
  undefined = check_forward(x => [x[0].ln()], (x, v) => [v[0] / x[0]], [[0.0]])
  expect undefined.points[0].doubts == [:not_finite(0)]

  pinned = Options { bounds: [Bounds { low: 1.0, high: 1.0 }] }
  expect check_forward(x => [x[0]], (_, v) => [v[0]], [[1.0]], pinned).points[0].doubts
    == [:no_room]

  drowned = check_forward(x => [1e17 + x[0]], (_, v) => [v[0]], [[1.0]])
  expect drowned.points[0].doubts is [:unmeasured(_)]
}

test "bad input is refused before anything is called" {
  unit = Options { bounds: [Bounds { low: 0.0, high: 1.0 }] }
  expect check_forward(curve, curve_forward, []) fails BadInput.no_points
  expect check_forward(curve, curve_forward, [[0.5], [0.5, 0.5]], unit) fails BadInput.bounds_size(
    1
  )
  expect check_forward(curve, curve_forward, [[0.5], [1.5]], unit) fails BadInput.outside(1, 0)
  expect check_forward(curve, curve_forward, [[0.5, F64.nan()]]) fails BadInput.outside(0, 1)
}

test "a result of the wrong size is refused" {
  expect check_forward(_ => [], curve_forward, [[1.0]]) fails BadInput.no_outputs(0)
  expect check_forward(squares, curve_forward, [ramp(3)]) fails WrongSize {
    call: :forward,
    expected: 1,
    found: 2,
  }
}

data Diverged {}

test "a failure of the user's code is passed on" {
  expect check_forward(x => if x[0] > 1.0 { fail Diverged {} } else { [x[0]] }, (_, v) => [v[0]], [
    [1.0],
  ]) fails Diverged {}
}

test "a kink is narrowed to its coordinate" {
  var point = ramp(50)
  point[37] = 0.0
  found = check_forward(x => [x.sum(t => t.abs())], (_, v) => [v.sum()], [point])
  kink = found.points[0].kink else panic("there should be a kink")
  :corner(left, right) = kink.shape else panic("it should be a corner")
  expect kink.inputs == [37] and left.is_near(-1.0, 1e-6) and right.is_near(1.0, 1e-6)
}

test "a kink that only shows when two coordinates move together names both" {
  found = check_forward(
    x => [max(min(x[0], x[1]), 0.0), max(min(x[0], -x[1]), 0.0)],
    (_, _) => [0.0, 0.0],
    [[0.0, 0.0]],
    Options { one_by_one: each(false, true) },
  )
  expect found.points[0].kink?.inputs == [0, 1]
}

test "a slight kink beside a steep slope still marks the point" {
  found = check_forward(x => [1e7 * x[0] + x[1].abs()], (_, v) => [-1e7 * v[0]], [[1.0, 0.0]])
  expect found.verdict() == :nonsmooth
}

test "a norm is nonsmooth at the corner of its bounds, though no coordinate has two sides" {
  options = Options {
    bounds: [Bounds { low: 0.0 }, Bounds { low: 0.0 }],
    one_by_one: each(false, true),
  }

  claimed = each(0.0, 1.0)
  found = check_forward(
    x => [x[0].hypot(x[1])],
    (_, v) => [claimed * (v[0] + v[1])],
    [[0.0, 0.0]],
    options,
  )
  expect found.points[0].kink?.shape is some(:ridge(_, _))
}

test "a mismatch that no coordinate shows alone is neither blamed nor passed" {
  found = check_forward(x => [x[0] + x[1]], (_, v) => [v[0] + v[1] + v[0] * v[1]], [[1.0, 1.0]])
  expect found.points[0].doubts.has(:unexplained(0, [0, 1])) and found.verdict() == :inconclusive
}

// It has a slope in every direction at the origin, but they aren't those of any one gradient.
fn twisted(x: [F64]) -> F64 {
  x[0] + x[1] + if x[0] == 0.0 { 0.0 } else { x[0] * x[1] * x[1] / (x[0] * x[0] + x[1] * x[1]) }
}

test "an entry that's off within the tolerance doesn't explain a group that's far off" {
  slope = each(1.0, 1.000001)
  found = check_gradient(twisted, _ => [slope, 1.0], [[0.0, 0.0]], Options {
    one_by_one: each(false, true),
  })

  expect found.points[0].doubts == [:unexplained(0, [0, 1])]
}

test "entries that are within the tolerance agree, even where their slopes cancel in a group" {
  options = Options { seed: each(0..20), one_by_one: each(false, true) }
  found = check_gradient(x => x[0] + x[1], _ => [1.000009, 0.999991], [[0.0, 0.0]], options)
  expect found.verdict() == :agrees
}

fn curve_transposed(x: [F64], w: [F64]) -> List<F64> {
  [x[1] * w[0] + x[0].cos() * w[1], x[0] * w[0], 2.0 * x[2] * w[1]]
}

fn blamed(found: Report) -> List<(Form, Int, Int)> {
  found.points[0].entries.map(entry => (entry.form, Int(entry.output), Int(entry.input)))
}

test "both forms of a correct derivative agree" {
  expect check(curve, curve_forward, curve_transposed, [[0.3, -2.0, 5.0], [0.0, 0.0, 0.0]])
      .verdict()
    == :agrees
}

test "the blame goes to whichever form is wrong" {
  (forward_offset, transposed_offset) = each((1.0, 0.0), (0.0, 1.0), (1.0, 1.0), (1.0, 2.0))
  found = check(
    curve,
    (x, v) => {
      var slopes = curve_forward(x, v)
      slopes[1] += forward_offset * v[2]
      slopes
    },
    (x, w) => {
      var slopes = curve_transposed(x, w)
      slopes[2] += transposed_offset * w[1]
      slopes
    },
    [[0.3, -2.0, 5.0]],
  )

  var expected = List<(Form, Int, Int)>()
  if forward_offset != 0.0 { expected.push((:forward, 1, 2)) }
  if transposed_offset != 0.0 { expected.push((:transposed, 1, 2)) }
  expect blamed(found) == expected and found.points[0].doubts.is_empty()
}

test "the transposed form gives away a forward slip that a steep slope had hidden" {
  found = check(
    x => [1e10 * x[0] + x[1]],
    (_, v) => [1e10 * v[0] + 1.1 * v[1]],
    (_, w) => [1e10 * w[0], w[0]],
    [[0.0, 0.0]],
  )
  expect blamed(found) == [(:forward, 0, 1)]
}

test "forms that differ at a kink aren't blamed" {
  found = check(x => [x[0].abs()], (_, v) => [v[0].abs()], (_, _) => [0.0], [[0.0]])
  expect found.verdict() == :nonsmooth and found.points[0].doubts.is_empty()
}

test "a transposed form that ignores its vector isn't passed" {
  found = check(x => [3.0 * x[0]], (_, v) => [3.0 * v[0]], (_, _) => [3.0], [[1.0]])
  expect found.points[0].doubts == [:forms_disagree]
}

test "nor is it passed beside an entry that the forms round differently, or where it's tiny" {
  beside = check(
    x => [3.0 * x[0] + x[1].sin()],
    (x, v) => [3.0 * v[0] + x[1].cos() * v[1]],
    (x, _) => [3.0, (1.0 - x[1].sin().powi(2)).sqrt()],
    [[1.0, 1.5707963267948966]],
  )
  expect beside.points[0].doubts == [:forms_disagree]

  tiny = check(squares, (x, v) => [2.0 * x[0] * v[0]], (x, _) => [2.0 * x[0]], [[1e-13]])
  expect tiny.points[0].doubts == [:forms_disagree]
}

test "forms that differ within the tolerance agree" {
  found = check(x => [x[0]], (_, v) => [1.000009 * v[0]], (_, w) => [0.999991 * w[0]], [[1.0]])
  expect found.verdict() == :agrees
}

test "a pinned coordinate is left out of both forms" {
  options = Options { bounds: [Bounds {}, Bounds { low: 2.0, high: 2.0 }] }
  found = check(
    x => [x[0] * x[1]],
    (x, v) => [x[1] * v[0]],
    (x, w) => [x[1] * w[0], F64.nan()],
    [[1.0, 2.0]],
    options,
  )
  expect found.verdict() == :agrees
}

test "a forward form that ignores its direction isn't passed" {
  found = check_forward(x => [x[0].sin()], (x, _) => [x[0].cos()], [[1.0]])
  expect found.points[0].doubts == [:not_linear(0)]
}

test "a forward form that's NaN for all but a unit vector isn't passed" {
  root = check_forward(x => [x[0].sin()], (x, v) => [x[0].cos() * v[0].sqrt()], [[1.0]])
  expect root.points[0].doubts == [:not_linear(0)]

  unit_only =
    check_forward(x => [x[0]], (_, v) => [if v[0] == 1.0 { 1.0 } else { F64.nan() }], [[1.0]])
  expect unit_only.points[0].doubts == [:not_linear(0)]
}

test "neither a NaN entry nor an overflow is taken for a form that isn't linear" {
  found = check_forward(x => [x[0]], (_, v) => [F64.nan() * v[0]], [[1.0]])
  expect blamed(found) == [(:forward, 0, 0)] and found.points[0].doubts.is_empty()
  expect check_gradient(x => x[0].exp(), x => [x[0].exp()], [[707.0]]).verdict() == :agrees
}

test "probing one by one finds a slip that a steep slope hides from a group" {
  options = Options { one_by_one: true }
  found =
    check_forward(x => [1e14 * x[0] + x[1]], (_, v) => [1e14 * v[0] - v[1]], [[0.0, 0.0]], options)
  expect blamed(found) == [(:forward, 0, 1)]
}

test "probing one by one finds such a slip in the transposed form too" {
  found = check(
    x => [1e14 * x[0] + x[1]],
    (_, v) => [1e14 * v[0] + v[1]],
    (_, w) => [1e14 * w[0], -w[0]],
    [[0.0, 0.0]],
    Options { one_by_one: true },
  )
  expect blamed(found) == [(:transposed, 0, 1)]
}

test "a gradient is checked entry by entry" {
  point = [1.0, 2.0, 3.0]
  expect check_gradient(x => squares(x)[0], x => x.map(t => 2.0 * t), [point]).verdict() == :agrees
  expect blamed(check_gradient(x => squares(x)[0], x => [2.0, F64.nan(), 2.0 * x[2]], [point]))
    == [(:forward, 0, 1)]
  expect check_gradient(x => squares(x)[0], _ => [2.0], [point]) fails WrongSize {
    expected: 3,
    found: 1,
    ..,
  }
}

const nanometer = 1e-9

test "a term that only acts over nanometers isn't stepped over" {
  found =
    check_gradient(x => x[0] + nanometer * (x[0] / nanometer).tanh(), _ => [1.0], [[nanometer]])
  expect blamed(found) == [(:forward, 0, 0)]
}

test "nor is a kink where a gap of two nanometers begins" {
  found =
    check_gradient(x => x[0] - x[0].clamp(nanometer, 3.0 * nanometer), _ => [1.0], [[nanometer]])
  expect found.verdict() == :nonsmooth
}

test "a bound that's close by doesn't let a wrong sign pass in a noisy function" {
  var rng = random.new(each(0..20))
  options = Options { bounds: [Bounds { low: 0.0 }] }
  found =
    check_gradient(x => 1.0 + 1e-3 * x[0] + 1e-6 * rng.float(), _ => [-1e-3], [[1e-12]], options)
  expect found.verdict() != :agrees
}

test "nor does a stiff term that only matters far from the point" {
  found = check_gradient(x => x[0] + 1e20 * x[0] * x[0], _ => [-1.48], [[2.4e-21]])
  expect found.verdict() != :agrees
}

test "a narrow bump isn't taken for rounding where its curvature changes sign" {
  bump = 1.6317113445319134 * nanometer
  found = check_gradient(x => x[0] + nanometer * (-(x[0] / nanometer).powi(2)).exp(), _ => [1.0], [
    [bump],
  ])
  expect blamed(found) == [(:forward, 0, 0)]
}

test "a wave that's too fast for the shortest step isn't blamed on its derivative" {
  // The coordinate is a time in seconds since 1970, and the wave is at about 500 Hz.
  now = 1.7e9
  found =
    check_gradient(x => (3000.0 * (x[0] - now) + 1.0).sin(), _ => [3000.0 * 1.0.cos()], [[now]])
  expect found.verdict() == :inconclusive
}

test "a kink is seen when a bound was relaxed to just beyond it" {
  options = Options { bounds: [Bounds { low: -1e-12 }] }
  expect check_gradient(x => x[0].abs(), _ => [0.0], [[0.0]], options).verdict() == :nonsmooth
}

const quadrant = [Bounds { low: 0.0 }, Bounds { low: 0.0 }]

test "a tie at the corner of the bounds isn't blamed when probing one by one" {
  options = Options { bounds: quadrant, one_by_one: true, seed: each(0..10) }
  found = check_gradient(x => max(x[0], x[1]), _ => [1.0, 0.0], [[0.0, 0.0]], options)
  expect found.verdict() == :nonsmooth
}

test "nor is it blamed when the two forms break the tie differently" {
  options = Options { bounds: quadrant, seed: each(0..10) }
  found =
    check(x => [max(x[0], x[1])], (_, v) => [v[0]], (_, w) => [0.0, w[0]], [[0.0, 0.0]], options)
  expect found.verdict() == :nonsmooth
}

// Adds up two terms as sparse code does, but with `=` in place of `+=`.
fn last_term(weights: [F64]) -> F64 {
  if weights[1] != 0.0 { 2.0 * weights[1] } else { weights[0] }
}

test "a forward form that overwrites its sum isn't passed, even across two groups" {
  found = check_forward(x => [x[0] + 2.0 * x[1]], (_, v) => [last_term(v)], [[0.0, 1.0]], Options {
    bounds: quadrant,
    one_by_one: each(false, true),
  })

  expect found.points[0].doubts == [:not_linear(0)]
}

test "probing one by one finds a slight term that isn't linear" {
  found = check_forward(
    x => [1e7 * x[0] + x[1]],
    (_, v) => [1e7 * v[0] + v[1] * v[1]],
    [[1.0, 1.0]],
    Options { one_by_one: true },
  )

  expect found.points[0].doubts == [:not_linear(0)]
}

test "a transposed form that overwrites its sum isn't passed among many outputs" {
  found = check(
    x => [x[0], 2.0 * x[0]][..] + x[1..],
    (_, v) => [v[0], 2.0 * v[0]][..] + v[1..],
    (_, w) => [last_term(w)][..] + w[2..],
    [ramp(300)],
    Options { tolerance: 1e-2, one_by_one: each(false, true) },
  )

  expect found.points[0].doubts == [:forms_disagree]
}

test "nor beside an entry that the forms round differently" {
  found = check(
    x => [x[0], 2.0 * x[0], x[1].sin()],
    (x, v) => [v[0], 2.0 * v[0], x[1].cos() * v[1]],
    (x, w) => [last_term(w), (1.0 - x[1].sin().powi(2)).sqrt() * w[2]],
    [[1.0, 1.5707963267948966]],
  )

  expect found.points[0].doubts == [:forms_disagree]
}

test "a transposed entry is held to the slope, and not to a forward entry that's nearly off" {
  options = Options { tolerance: 1e-2 }
  found = check(x => [x[0]], (_, v) => [1.009 * v[0]], (_, w) => [1.018 * w[0]], [[1.0]], options)
  expect blamed(found) == [(:transposed, 0, 0)]
}

test "points may differ in size" {
  found = check_gradient(
    x => x.sum(t => t * t),
    x => List.filled_by(x.size, i => if i == 2 { -2.0 * x[i] } else { 2.0 * x[i] }),
    [[0.7], [0.3, 0.7, 1.1], []],
  )

  expect "{found}" == """
    point 0: agrees
    point 1: wrong
      forward df[0]/dx[2] is -2.2, but measures 2.2: wrong sign?
    point 2: inconclusive
      the bounds let no coordinate move
    verdict: wrong, after {found.evaluations} evaluations
    """
}
