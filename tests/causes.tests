// Spoils whole pairs, and parts of them, and looks at the cause that's given.
import derivcheck { Bounds, Form, Options, check, check_forward, check_gradient }
import random
import ./matrices { weighted }
import ./models {
  block, check_loss, check_sine_ring, check_uv, lines_of, loss_blocks, pair_lines, weights_and_bias,
}
import ./shapes { single }

test "one slip in all the weights is named, and the bias agrees" {
  (factor, term, cause) = each(
    (1.0, -0.1, "omitted a term worth 0.1 times w?"),
    (-1.0, 0.0, "wrong sign?"),
    (200.0, 0.0, "missing a factor of 0.005?"),
    (0.0, 0.0, "never filled in?"),
  )

  (limit, count) = each((Size.of(2), 2), (none, 4))
  found = check_loss(
    Options { ..loss_blocks(), entries_per_pair: limit, seed: each(0..20) },
    (i, slope) => {
      if i < 4 { factor * slope + term * weights_and_bias[i] } else { slope }
    },
  )

  expect pair_lines(found) == ["forward dloss/dw is wrong throughout: {cause}"]
  expect found.points[0].entries.size == count
  expect found.points[0].pairs.map(pair => (pair.verdict, Int(pair.count)))
    == [(:wrong, count), (:agrees, 0)]
}

test "a slip in three of the four weights has no cause" {
  (limit, count) = each((Size.of(2), "at least 2"), (none, "3"))
  found = check_loss(
    Options { ..loss_blocks(), entries_per_pair: limit, seed: each(0..100) },
    (i, slope) => {
      if i < 3 { -slope } else { slope }
    },
  )

  expect pair_lines(found) == ["forward dloss/dw is wrong in {count} entries"]
}

test "a wrong sign in one transposed pair is named, and the other seven agree" {
  found = check_uv(Options {}, (form, output, input, slope) => {
    if form == :transposed and output >= 2 and input < 2 { -slope } else { slope }
  })

  expect lines_of(found) == [
    "transposed dv/dp is wrong throughout: wrong sign?",
    "transposed dv[0]/dp[0] is -0.9553365, but measures 0.9553365: wrong sign?",
    "transposed dv[1]/dp[1] is -0.7648422, but measures 0.7648422: wrong sign?",
  ]

  expect found.points[0].pairs.count(pair => pair.verdict == :agrees) == 7
  expect found.points[0].pair(:transposed, "v", "p")?.cause == :wrong_sign
}

test "one right entry among many outputs rules a cause out, in either form" {
  (spoiled, factor, spared) = (each(Form.all), each(-1.0, 0.0, 3.7), each(-1, 0, 17, 39))
  found = check_sine_ring(
    40,
    Options { outputs: [block("g", 40)] },
    (form, output, input, slope) => {
      if form == spoiled and (output, input) != (spared, spared) { factor * slope } else { slope }
    },
  )

  expect found.points[0].pairs.count(pair => pair.cause is not none)
    == if spared < 0 { 1 } else { 0 }
}

test "so does one in a group of its own, and a pinned coordinate doesn't" {
  (other, is_spared) =
    (each(Bounds { low: 1.9 }, Bounds { low: 1.9, high: 1.9 }), each(false, true))
  bounds = List.filled_by(5, i => if i == 3 { other } else { Bounds {} })
  found = check_loss(Options { ..loss_blocks(), bounds }, (i, slope) => {
    if i == 4 or (i == 3 and is_spared) { slope } else { -slope }
  })

  expect (found.points[0].pairs[0].cause is none) == (is_spared and other.high > 1.9)
}

test "entries that should be zero aren't missing a factor of 0" {
  // At the minimum of a fit with a ridge term, the whole gradient is zero.
  term = each(0.0, 0.3)
  found = check_gradient(
    x => x.sum(w => w.cos() - w.cos()),
    x => x.map(w => -0.03 * w + term),
    [weights_and_bias],
    Options { inputs: [block("w", 5)] },
  )

  cause = if term == 0.0 {
    "throughout: omitted a term worth 0.03 times w?"
  } else {
    "in 5 entries"
  }

  expect pair_lines(found) == ["forward df/dw is wrong {cause}"]
}

test "a factor comes before a term that fits as well" {
  found = check_gradient(x => x.sum(w => w * w), x => copy x, [weights_and_bias], Options {
    inputs: [block("w", 5)],
  })

  expect found.points[0].pairs[0].cause == :missing_factor(2.0)
}

test "a cause that only fits the entries gives way to a later one that fits the probe too" {
  // Both wrong claims are zero, but the right one isn't.
  found = check_gradient(
    x => 0.5 * x.sum(w => w * w) + x[2],
    _ => [0.0, 0.0, 1.0],
    [[0.3, 0.7, 0.0]],
    Options { inputs: [block("w", 3)] },
  )

  expect found.points[0].pairs[0].cause == :omitted_multiple(1.0)
}

test "single precision doesn't hide a cause, or invent one" {
  (spared, tolerance) = (each(-1, 2), each(1e-5, 1e-2))
  found = check_gradient(
    x => single(x.sum(w => w.exp())),
    x => List.filled_by(x.size, i => if i == spared { x[i].exp() } else { -x[i].exp() }),
    [weights_and_bias],
    Options { inputs: [block("w", 5)], tolerance, seed: each(0..10) },
  )

  expect (found.points[0].pairs[0].cause == :wrong_sign) == (spared < 0)
}

test "nor does it hide one where some of many outputs hardly move along the probe" {
  (spoiled, seed) = (each(Form.all), each(0..5))
  gains = List.filled_by(400, o => F64(o).sin())
  signs = Form.all.map(form => if form == spoiled { -1.0 } else { 1.0 })
  found = check(
    x => gains.map(gain => single(1.0 + x[0] + 3.0 * gain * x[1])),
    (_, v) => gains.map(gain => signs[0] * (v[0] + 3.0 * gain * v[1])),
    (_, w) => [signs[1] * w.sum(), signs[1] * weighted(w, o => 3.0 * gains[o])],
    [[0.3, 0.7]],
    Options { inputs: [block("w", 2)], tolerance: 1e-2, seed },
  )

  expect found.points[0].pair(spoiled, "f", "w")?.cause == :wrong_sign
}

// The same slip is made in all of a random dense Jacobian, or in all but one of its entries.
test "a cause is given just where it holds of every entry" {
  var rng = random.new(each(0..150))
  (rows, columns) = (rng.between(1, 5), rng.between(3, 6))
  gains = List.filled_by(
    rows * columns,
    _ => (1.0 + rng.float()) * if rng.chance(0.5) { 1.0 } else { -1.0 },
  )
  point = List.filled_by(columns, _ => 0.2 + rng.float())
  (factor, term) = [(0.0, 0.0), (-1.0, 0.0), (0.37, 0.0), (1.0, -0.023)][rng.below(4)]
  (spoiled, spared) = (each(Form.all), each(-1, rng.below(gains.size)))
  [forward, transposed] = Form.all.map(form => List.filled_by(gains.size, k => {
    (x, is_right) = (point[k % columns], form != spoiled or k == spared)
    if is_right { gains[k] * x.cos() } else { factor * gains[k] * x.cos() + term * x }
  })) else panic("there are two forms")

  found = check(
    x => List.filled_by(rows, o => weighted(x.map(t => t.sin()), i => gains[o * columns + i])),
    (_, v) => List.filled_by(rows, o => weighted(v, i => forward[o * columns + i])),
    (_, w) => List.filled_by(columns, i => weighted(w, o => transposed[o * columns + i])),
    [point],
    Options { inputs: [block("w", columns)] },
  )

  cause = if spared >= 0 {
    "in {gains.size - 1} entries"
  } else if term != 0.0 {
    "throughout: omitted a term worth 0.023 times w?"
  } else if factor > 0.0 {
    "throughout: missing a factor of 2.702703?"
  } else {
    "throughout: {if factor == 0.0 { "never filled in?" } else { "wrong sign?" }}"
  }

  expect pair_lines(found) == ["{spoiled} df/dw is wrong {cause}"]
}

test "a slope that's too slight to measure doesn't bear out another entry's tiny factor" {
  found = check_forward(x => [1e-100 * x[0], 1.0], (_, v) => [v[0], 3.0 * v[0]], [[1.0]], Options {
    inputs: [block("w", 1)],
  })

  expect pair_lines(found) == ["forward df/dw is wrong in 2 entries"]
}

test "a cause's number has no digits that weren't measured" {
  found = check_gradient(
    x => 1e4 + x.sum(w => w.sin() + 0.0015 * w * w),
    x => x.map(w => w.cos()),
    [weights_and_bias],
    Options { inputs: [block("w", 5)] },
  )

  expect found.points[0].pairs[0].cause == :omitted_multiple(0.003)
}
