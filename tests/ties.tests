// A median has no derivative at a tie, though it has the same slope on both sides in any direction.
import derivcheck { Bounds, Options, Report, check, check_forward, check_gradient }
import random
import ./formulas { Operation, random_formula, random_point, smooth }
import ./models { quadrant }
import ./shapes { single }

fn median(x: [F64]) -> F64 { x.sorted_by(value => value)[x.size / 2] }

test "the median of three equal numbers isn't blamed" {
  options = Options { seed: each(0..100), one_by_one: each(false, true) }
  found = check_gradient(median, _ => [0.0, 1.0, 0.0], [[1.0, 1.0, 1.0]], options)
  expect found.verdict() != :wrong
  if options.one_by_one { expect found.verdict() == :nonsmooth }
}

test "a median filter is nonsmooth on a flat signal" {
  found = check(
    x => List.filled_by(6, i => median(x[i..i + 3])),
    (_, v) => copy v[1..7],
    (_, w) => [0.0][..] + w + [0.0],
    [List.filled(8, 1.0)],
    Options { seed: each(0..100) },
  )

  expect found.verdict() == :nonsmooth and found.points[0].entries.is_empty()
}

test "away from a tie, a median's slip is blamed" {
  found = check_gradient(median, _ => [0.0, -1.0, 0.0], [[1.0, 2.0, 3.0]])
  expect "{found}" == """
    point 0: wrong
      forward df[0]/dx[1] is -1, but measures 1: wrong sign?
    verdict: wrong, after {found.evaluations} evaluations
    """
}

test "a tie at the corner of the bounds isn't blamed when probing one by one" {
  options = Options { bounds: quadrant, one_by_one: true, seed: each(0..10) }
  found = check_gradient(x => max(x[0], x[1]), _ => [1.0, 0.0], [[0.0, 0.0]], options)
  expect found.verdict() == :nonsmooth
}

test "nor is it blamed when the two forms break the tie differently" {
  options = Options { bounds: quadrant, seed: each(0..10) }
  found =
    check(x => [max(x[0], x[1])], (_, v) => [v[0]], (_, w) => [0.0, w[0]], [[0.0, 0.0]], options)
  expect found.verdict() == :nonsmooth
}

test "no way of breaking a tie on the bounds is blamed, in either form" {
  (is_least, one_by_one) = (each(false, true), each(false, true))
  var rng = random.new(each(0..100))
  size = rng.between(2, 9)
  var tied = List.filled_by(size, i => i)
  rng.shuffle(edit tied)
  tied.truncate(rng.between(2, size))
  (forward_pick, transposed_pick) = (tied[rng.below(tied.size)], tied[rng.below(tied.size)])
  found = check(
    x => {
      values = tied.map(i => x[i]).sorted_by(value => value)
      [x.sum(t => t.sin()) + values[if is_least { 0 } else { values.size - 1 }]]
    },
    (_, v) => [v.sum() + v[forward_pick]],
    (_, w) => List.filled_by(size, i => if i == transposed_pick { 2.0 * w[0] } else { w[0] }),
    [List.filled(size, 0.0)],
    Options { bounds: List.filled(size, Bounds { low: 0.0 }), one_by_one, seed: rng.below(1000) },
  )

  expect found.verdict() is :nonsmooth | :agrees
}

// What else the function does, or where the point is.
type Setting = plain | gentle_terms | steep_terms | tiny_units | noise | single | near_bounds

// A median of some of the coordinates, which are tied. Each form breaks the tie in its own way.
fn tied_check(setting: Setting, seed: Int, one_by_one: Bool) -> Report {
  var rng = random.new(seed)
  width = [3, 3, 5, 7][rng.below(4)]
  var order = List.filled_by(width + rng.below(6), i => i)
  rng.shuffle(edit order)
  (tied, level) = (order[..width], [0.0, 1.0, -77.7, 1e6][rng.below(4)])
  point = List.filled_by(order.size, i => if tied.has(i) { level } else { rng.normal() })
  gain = match setting {
    :plain | :tiny_units => 0.0
    :steep_terms => 10.0.powi(rng.between(3, 7))
    else => 1.0
  }

  unit = if setting == :tiny_units { 1e-9 } else { 1.0 }
  gains = List.filled_by(point.size, i => if tied.has(i) { 0.0 } else { gain })

  // A pick past the end claims that no coordinate moves the median.
  [forward, transposed] = [rng.below(width + 1), rng.below(width + 1)].map(pick => {
    List.filled_by(point.size, i => {
      gains[i] * point[i].cos() + if tied.get(pick) == i { unit } else { 0.0 }
    })
  }) else panic("there are two forms")

  check(
    x => {
      value = unit * median(tied.map(i => x[i]))
        + List.filled_by(x.size, i => gains[i] * x[i].sin()).sum()
      match setting {
        :noise => [value * (1.0 + 1e-9 * rng.float())]
        :single => [single(value)]
        else => [value]
      }
    },
    (_, v) => [List.filled_by(v.size, i => forward[i] * v[i]).sum()],
    (_, w) => transposed.map(slope => slope * w[0]),
    [point],
    Options {
      bounds: if setting == :near_bounds { point.map(x => Bounds { low: x - 1e-3 }) } else { [] },
      one_by_one,
      seed,
    },
  )
}

test "no way of breaking a tie is blamed, in either form, whatever else the function does" {
  expect tied_check(each(Setting.all), each(0..150), each(false, true)).verdict() != :wrong
}

test "a tie excuses a slip in another output, whichever is found first" {
  (slipped, options) = (each(0, 3), Options { seed: each(0..30), one_by_one: each(false, true) })
  found = check_forward(
    x => [median(x[..3]), x[slipped]],
    (_, v) => [0.0, -v[slipped]],
    [[1.0, 1.0, 1.0, 2.0]],
    options,
  )

  expect found.verdict() == :nonsmooth
}

test "so does a tie that only the transposed form leads to, in the column of the slip" {
  found = check(
    x => [median(x), x[0]],
    (_, v) => [v[0], -v[0]],
    (_, w) => [-w[1], 0.0, 0.0],
    [[1.0, 1.0, 1.0]],
    Options { seed: each(0..30) },
  )

  expect found.verdict() == :nonsmooth
}

// A smooth formula with a slip of 1 in one form. Each coordinate's detail is `width` wide, or 1.
fn slipped_check(operations: [Operation], width: F64, seed: Int, one_by_one: Bool) -> Report {
  var rng = random.new(seed)
  formula = random_formula(operations, edit rng)
  at = if width == 1.0 {
    random_point(formula.inputs, edit rng)
  } else {
    List.filled_by(formula.inputs, _ => rng.normal())
  }

  scales = at.map(_ => if rng.chance(0.5) { 1.0 } else { width })
  (forward_slip, input) = (F64(seed % 2), rng.below(at.size))
  check(
    x => formula.values(List.filled_by(x.size, i => x[i] / scales[i]))
      .map(y => x.sum() + width * y),
    (_, v) => {
      var slopes = formula.forward(at, List.filled_by(v.size, i => v[i] * width / scales[i]))
      slopes[0] += forward_slip * v[input]
      slopes.map(slope => slope + v.sum())
    },
    (_, w) => {
      inner = formula.transposed(at, w)
      var slopes = List.filled_by(at.size, i => inner[i] * width / scales[i] + w.sum())
      slopes[input] += (1.0 - forward_slip) * w[0]
      slopes
    },
    [List.filled_by(at.size, i => at[i] * scales[i])],
    Options { one_by_one, seed },
  )
}

test "neither rounding nor narrow detail makes a smooth point's slopes fail to add up" {
  (operations, width) = each(
    (copy smooth, 1.0),
    (smooth + [Operation.round_to_single], 1.0),
    (copy smooth, 1e-5),
    (copy smooth, 1e-7),
  )

  one_by_one = each(false, true)
  reports = List.filled_by(400, seed => slipped_check(operations, width, seed, one_by_one))
  expect reports.all(found => found.points[0].kink?.shape is not some(:ridge(_, _)))
  expect reports.count(found => found.verdict() == :wrong) >= 380
}

test "nor does a narrow term that's omitted, and that a group's steps pass over" {
  var blamed = 0
  for seed in 0..1500 {
    var rng = random.new(seed)
    formula = random_formula(smooth, edit rng)
    scales = List.filled_by(formula.inputs, _ => if rng.chance(0.5) { 1.0 } else { 1e-6 })
    found = check_forward(
      x => {
        inner = List.filled_by(x.size, i => x[i] / scales[i])
        formula.values(inner).map(y => x.sum() + 1e-6 * y)
      },
      (_, v) => formula.outputs.map(_ => v.sum()),
      [scales.map(scale => scale * rng.normal())],
      Options { one_by_one: true, seed },
    )

    expect found.points[0].kink?.shape is not some(:ridge(_, _))
    if found.verdict() == :wrong { blamed += 1 }
  }

  expect blamed >= 800
}

test "a budget that runs out after a tie is found leaves no suspect" {
  options = Options { budget: each(0..300), seed: each(0..5) }
  found = check_gradient(median, _ => [0.0, 1.0, 0.0], [[1.0, 1.0, 1.0]], options)
  expect found.verdict() != :wrong and found.points[0].suspects().is_empty()
}
