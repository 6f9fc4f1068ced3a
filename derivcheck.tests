// Makes each of the three calls in the plainest ways. Each topic has its own file in tests/.
import ./tests/models { blamed, curve, curve_forward, curve_transposed, squares, squares_forward }

test "a correct derivative agrees" {
  found = check_forward(curve, curve_forward, [[0.3, -2.0, 5.0], [0.0, 0.0, 0.0], [1e-9, 1e6, 1.0]])
  expect found.points.all(point => point.verdict() == :agrees)
}

test "a wrong entry is reported with what was claimed and what was measured" {
  found = check_forward(squares, (x, v) => squares_forward(x, v, [1]), [[1.0, 3.0, 5.0]])
  [entry] = found.points[0].entries else panic("there should be one entry")
  expect found.verdict() == :wrong
  expect (entry.form, entry.output, entry.input, entry.claimed) == (:forward, 0, 1, -6.0)
  expect entry.measured.value.is_near(6.0, entry.measured.error) and entry.measured.error < 1e-9
}

test "a point where nothing can be measured is inconclusive" {
  undefined = check_forward(x => [x[0].ln()], (x, v) => [v[0] / x[0]], [[0.0]])
  expect undefined.points[0].doubts == [:not_finite(0)]

  pinned = Options { bounds: [Bounds { low: 1.0, high: 1.0 }] }
  expect check_forward(x => [x[0]], (_, v) => [v[0]], [[1.0]], pinned).points[0].doubts
    == [:no_room]

  drowned = check_forward(x => [1e17 + x[0]], (_, v) => [v[0]], [[1.0]])
  expect drowned.points[0].doubts is [:unmeasured(_)]
}

data Diverged {}

test "a failure of the user's code is passed on" {
  expect check_forward(x => if x[0] > 1.0 { fail Diverged {} } else { [x[0]] }, (_, v) => [v[0]], [
    [1.0],
  ]) fails Diverged {}
}

test "both forms of a correct derivative agree" {
  expect check(curve, curve_forward, curve_transposed, [[0.3, -2.0, 5.0], [0.0, 0.0, 0.0]])
      .verdict()
    == :agrees
}

test "a gradient is checked entry by entry" {
  point = [1.0, 2.0, 3.0]
  expect check_gradient(x => squares(x)[0], x => x.map(t => 2.0 * t), [point]).verdict() == :agrees
  expect blamed(check_gradient(x => squares(x)[0], x => [2.0, F64.nan(), 2.0 * x[2]], [point]))
    == [(:forward, 0, 1)]
  expect check_gradient(x => squares(x)[0], _ => [2.0], [point]) fails WrongSize {
    expected: 3,
    found: 1,
    ..,
  }
}

test "points may differ in size" {
  found = check_gradient(
    x => x.sum(t => t * t),
    x => List.filled_by(x.size, i => if i == 2 { -2.0 * x[i] } else { 2.0 * x[i] }),
    [[0.7], [0.3, 0.7, 1.1], []],
  )

  expect "{found}" == """
    point 0: agrees
    point 1: wrong
      forward df[0]/dx[2] is -2.2, but measures 2.2: wrong sign?
    point 2: inconclusive
      the bounds let no coordinate move
    verdict: wrong, after {found.evaluations} evaluations
    """
}
