// Gives both forms, and looks at which of them is blamed.
import derivcheck { Bounds, Form, Options, check }
import ./models { blamed, curve, curve_forward, curve_transposed }

test "the blame goes to whichever form is wrong" {
  (forward_offset, transposed_offset) = each((1.0, 0.0), (0.0, 1.0), (1.0, 1.0), (1.0, 2.0))
  found = check(
    curve,
    (x, v) => {
      var slopes = curve_forward(x, v)
      slopes[1] += forward_offset * v[2]
      slopes
    },
    (x, w) => {
      var slopes = curve_transposed(x, w)
      slopes[2] += transposed_offset * w[1]
      slopes
    },
    [[0.3, -2.0, 5.0]],
  )

  var expected = List<(Form, Int, Int)>()
  if forward_offset != 0.0 { expected.push((:forward, 1, 2)) }
  if transposed_offset != 0.0 { expected.push((:transposed, 1, 2)) }
  expect blamed(found) == expected and found.points[0].doubts.is_empty()
}

test "the transposed form gives away a forward slip that a steep slope had hidden" {
  found = check(
    x => [1e10 * x[0] + x[1]],
    (_, v) => [1e10 * v[0] + 1.1 * v[1]],
    (_, w) => [1e10 * w[0], w[0]],
    [[0.0, 0.0]],
  )
  expect blamed(found) == [(:forward, 0, 1)]
}

test "probing one by one finds such a slip in the transposed form too" {
  found = check(
    x => [1e14 * x[0] + x[1]],
    (_, v) => [1e14 * v[0] + v[1]],
    (_, w) => [1e14 * w[0], -w[0]],
    [[0.0, 0.0]],
    Options { one_by_one: true },
  )
  expect blamed(found) == [(:transposed, 0, 1)]
}

test "forms that differ within the tolerance agree" {
  found = check(x => [x[0]], (_, v) => [1.000009 * v[0]], (_, w) => [0.999991 * w[0]], [[1.0]])
  expect found.verdict() == :agrees
}

test "a transposed entry is held to the slope, and not to a forward entry that's nearly off" {
  options = Options { tolerance: 1e-2 }
  found = check(x => [x[0]], (_, v) => [1.009 * v[0]], (_, w) => [1.018 * w[0]], [[1.0]], options)
  expect blamed(found) == [(:transposed, 0, 0)]
}

test "a pinned coordinate is left out of both forms" {
  options = Options { bounds: [Bounds {}, Bounds { low: 2.0, high: 2.0 }] }
  found = check(
    x => [x[0] * x[1]],
    (x, v) => [x[1] * v[0]],
    (x, w) => [x[1] * w[0], F64.nan()],
    [[1.0, 2.0]],
    options,
  )
  expect found.verdict() == :agrees
}
