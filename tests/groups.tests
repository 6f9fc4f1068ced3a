// Many coordinates are probed at once. A slip mustn't hide among them, and no part is blamed for
// what only the group shows.
import derivcheck { Options, check_forward, check_gradient }
import ./models { blamed, places, ramp, squares, squares_forward }

test "two slips among a thousand coordinates take fewer calls than one for each coordinate" {
  found = check_forward(squares, (x, v) => squares_forward(x, v, [613, 620]), [ramp(1000)])
  expect places(found.points[0]) == [(0, 613), (0, 620)]
  expect found.evaluations < 1000
}

test "a small entry doesn't hide behind a large one" {
  found = check_forward(x => [1e7 * x[0] + x[1]], (_, v) => [1e7 * v[0] - v[1]], [[1.0, 1.0]])
  expect places(found.points[0]) == [(0, 1)]
}

test "probing one by one finds a slip that a steep slope hides from a group" {
  options = Options { one_by_one: true }
  found =
    check_forward(x => [1e14 * x[0] + x[1]], (_, v) => [1e14 * v[0] - v[1]], [[0.0, 0.0]], options)
  expect blamed(found) == [(:forward, 0, 1)]
}

test "a mismatch that no coordinate shows alone is neither blamed nor passed" {
  found = check_forward(x => [x[0] + x[1]], (_, v) => [v[0] + v[1] + v[0] * v[1]], [[1.0, 1.0]])
  expect found.points[0].doubts.has(:unexplained(0, [0, 1])) and found.verdict() == :inconclusive
}

// It has a slope in every direction at the origin, but they aren't those of any one gradient.
fn twisted(x: [F64]) -> F64 {
  x[0] + x[1] + if x[0] == 0.0 { 0.0 } else { x[0] * x[1] * x[1] / (x[0] * x[0] + x[1] * x[1]) }
}

test "an entry that's off within the tolerance doesn't explain a group that's far off" {
  slope = each(1.0, 1.000001)
  found = check_gradient(twisted, _ => [slope, 1.0], [[0.0, 0.0]], Options {
    one_by_one: each(false, true),
  })

  expect found.points[0].doubts == [:unexplained(0, [0, 1])]
}

test "entries that are within the tolerance agree, even where their slopes cancel in a group" {
  options = Options { seed: each(0..20), one_by_one: each(false, true) }
  found = check_gradient(x => x[0] + x[1], _ => [1.000009, 0.999991], [[0.0, 0.0]], options)
  expect found.verdict() == :agrees
}
