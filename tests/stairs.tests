// Rounding makes stairs. They mustn't hide a kink or a jump at the point, or be taken for one.
import derivcheck { Bounds, Options, check_forward, check_gradient }
import random
import ./shapes { Rounding, random_sign, single, size_between }

const loose = Options { tolerance: 1e-2 }

test "a kink, an infinite slope and a jump are nonsmooth, whatever is claimed" {
  (claimed, seed) = (each(-1.0, 0.0, 1.0, 5.0), each(0..100))
  found = [
    check_gradient(x => x[0].abs(), _ => [claimed], [[0.0]], Options { seed }),
    check_gradient(x => x[0].cbrt(), _ => [claimed], [[0.0]], Options { seed }),
    check_gradient(
      x => x[0] + if x[0] >= 1.0 { 0.001 } else { 0.0 },
      _ => [claimed],
      [[1.0]],
      Options { seed },
    ),
    check_gradient(x => single((single(x[0]) - 1.0).abs()), _ => [claimed], [[1.0]], Options {
      ..loose,
      seed,
    }),
  ]

  expect found.all(report => report.verdict() == :nonsmooth)
}

test "a rounded sine agrees with its derivative" {
  (rounding, seed) = (each(Rounding.to_single, :to_six_decimals), each(0..100))
  found = check_gradient(
    x => rounding.apply((if rounding == :to_single { single(x[0]) } else { x[0] }).sin()),
    x => [x[0].cos()],
    [[0.7]],
    Options { ..loose, seed },
  )

  expect found.verdict() == :agrees
}

test "a rounded kink is nonsmooth, beside terms that aren't rounded, and under a limit" {
  (rounding, trend, leak) = (each(Rounding.all), each(0.0, 1.0), each(-1.0, 0.0))
  var rng = random.new(each(0..40))
  point = List.filled_by(rng.between(1, 8), _ => 0.5 + rng.float())
  last = point.size - 1
  found = check_forward(
    x => List.filled_by(x.size, i => {
      t = rounding.apply(x[i]) - rounding.apply(if i == last { point[i] } else { 0.0 })
      rounding.apply(max(t, leak * t)) + trend * x[i].sin()
    }),
    (_, v) => v.map(weight => 5.0 * weight),
    [point],
    Options { ..loose, entries_per_pair: 1 },
  )

  expect found.verdict() == :nonsmooth
}

test "a jump that's the only one is nonsmooth, even if it's as low as a stair" {
  var rng = random.new(each(0..200))
  (at, height) = (rng.normal(), size_between(-6.0, -3.0, edit rng))
  found =
    check_gradient(x => x[0].sin() + if x[0] >= at { height } else { 0.0 }, _ => [5.0], [[at]])

  expect found.verdict() == :nonsmooth
}

fn single_square(x: [F64]) -> F64 { single(single(x[0]) * single(x[0])) }

test "the edge of a stair in single precision doesn't excuse a wrong sign" {
  points: List<List<F64>> = [[1.5136443972567206]]
  expect check_gradient(single_square, x => [2.0 * x[0]], points, loose).verdict() == :agrees

  found = check_gradient(single_square, x => [-2.0 * x[0]], points, loose)
  [entry] = found.points[0].entries else panic("there should be one entry, but got {found}")
  expect entry.measured.value.is_near(3.027, 1e-3)
}

// The last number after `start` that's rounded as it is.
fn edge_after(start: F64, rounding: Rounding) -> F64 {
  var low = start, high = start + 1e-5
  for _ in 0..60 {
    middle = (low + high) / 2.0
    if rounding.apply(middle) == rounding.apply(start) { low = middle } else { high = middle }
  }

  low
}

test "no place on a stair is nonsmooth, however near its edge, on a bound or off it" {
  (rounding, trend, sign) = (each(Rounding.all), each(0.0, 1.0), each(1.0, -1.0))
  var rng = random.new(each(0..100))
  at = edge_after(0.5 + rng.float(), rounding)
    + random_sign(edit rng) * size_between(-17.0, -8.0, edit rng)
  bounds = [Bounds {}, Bounds {}, Bounds { low: at }, Bounds { high: at }][rng.below(4)]
  found = check_gradient(
    x => rounding.apply(x[0]).powi(2) + trend * x[0],
    x => [sign * (2.0 * x[0] + trend)],
    [[at]],
    Options { ..loose, bounds: [bounds] },
  )

  expect found.verdict() == if sign > 0.0 { :agrees } else { :wrong }
}

test "noisy stairs aren't taken for detail beside a bound, where their slope vanishes further out" {
  var rng = random.new(each(0..300))
  at = size_between(-6.0, -5.0, edit rng)
  found = check_gradient(
    x => (1.0 + x[0] * x[0]).ln() * (1.0 + 1e-8 * rng.float()),
    x => [2.0 * x[0] / (1.0 + x[0] * x[0])],
    [[at]],
    Options { bounds: [Bounds { high: at }] },
  )

  expect found.verdict() is :agrees | :inconclusive
}
