// Checks points that are on a kink. seams.tests has those that are only near one.
import derivcheck { Bounds, Options, check, check_forward, check_gradient }
import random
import ./models { places, ramp }

test "a nonsmooth point isn't blamed, even for a real slip, and the other points still are" {
  found = check_forward(
    x => [x[0].abs(), x[1] * x[1]],
    (x, v) => [x[0].sign() * v[0], x[1] * v[1]],
    [[0.0, 1.0], [-1.0, 1.0]],
  )

  expect found.points.map(point => point.verdict()) == [:nonsmooth, :wrong]
  expect found.points.map(places) == [[], [(1, 1)]]
}

test "a kink is narrowed to its coordinate" {
  var point = ramp(50)
  point[37] = 0.0
  found = check_forward(x => [x.sum(t => t.abs())], (_, v) => [v.sum()], [point])
  kink = found.points[0].kink else panic("there should be a kink")
  :corner(left, right) = kink.shape else panic("it should be a corner")
  expect kink.inputs == [37] and left.is_near(-1.0, 1e-6) and right.is_near(1.0, 1e-6)
}

test "a kink that only shows when two coordinates move together names both" {
  found = check_forward(
    x => [max(min(x[0], x[1]), 0.0), max(min(x[0], -x[1]), 0.0)],
    (_, _) => [0.0, 0.0],
    [[0.0, 0.0]],
    Options { one_by_one: each(false, true) },
  )
  expect found.points[0].kink?.inputs == [0, 1]
}

test "a slight kink beside a steep slope still marks the point" {
  found = check_forward(x => [1e7 * x[0] + x[1].abs()], (_, v) => [-1e7 * v[0]], [[1.0, 0.0]])
  expect found.verdict() == :nonsmooth
}

test "forms that differ at a kink aren't blamed" {
  found = check(x => [x[0].abs()], (_, v) => [v[0].abs()], (_, _) => [0.0], [[0.0]])
  expect found.verdict() == :nonsmooth and found.points[0].doubts.is_empty()
}

test "a norm is nonsmooth at the corner of its bounds, though no coordinate has two sides" {
  options = Options {
    bounds: [Bounds { low: 0.0 }, Bounds { low: 0.0 }],
    one_by_one: each(false, true),
  }

  claimed = each(0.0, 1.0)
  found = check_forward(
    x => [x[0].hypot(x[1])],
    (_, v) => [claimed * (v[0] + v[1])],
    [[0.0, 0.0]],
    options,
  )
  expect found.points[0].kink?.shape is some(:ridge(_, _))
}

test "a kink is seen when a bound was relaxed to just beyond it" {
  options = Options { bounds: [Bounds { low: -1e-12 }] }
  expect check_gradient(x => x[0].abs(), _ => [0.0], [[0.0]], options).verdict() == :nonsmooth
}

// Functions that have no derivative at the origin.
fn kinked(shape: Int, x: F64, y: F64) -> F64 {
  [x.abs(), max(x, y), x.hypot(y), max(x, 0.0) * y.exp(), x.abs().sqrt(), x.floor()][shape]
}

test "a kink marks the point in any coordinate, beside any others, whatever is claimed" {
  (shape, one_by_one) = (each(0..6), each(false, true))
  var rng = random.new(each(0..20))
  size = rng.between(2, 9)
  var point = List.filled_by(size, _ => [0.0, 1e-12, 0.7, -3.0, 1e3][rng.below(5)])
  first = rng.below(size)
  second = (first + 1 + rng.below(size - 1)) % size
  claimed = [0.0, 1.0, -7.0, F64.nan()][rng.below(4)]
  (point[first], point[second]) = (0.0, 0.0)
  found = check(
    x => [x.sum(t => t.sin()), x.sum(t => t.cos()) + kinked(shape, x[first], x[second])],
    (_, v) => [claimed * v.sum(), claimed * v.sum()],
    (x, w) => x.map(_ => claimed * w.sum()),
    [point],
    Options { one_by_one },
  )

  expect found.verdict() == :nonsmooth and found.points[0].kink?.output == 1
}

test "a kink at zero marks the point, however little room there is on one side" {
  (shape, room) = (each(0..6), 10.0.powi(-each(1, 5, 10, 11, 12, 13, 14, 15, 16, 30, 200)))
  bounds = each(Bounds { low: -room }, Bounds { high: room })
  found =
    check_gradient(x => kinked(shape, x[0], 0.0), _ => [7.0], [[0.0]], Options { bounds: [bounds] })

  expect found.verdict() == :nonsmooth
}
