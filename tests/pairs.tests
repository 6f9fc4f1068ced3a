// Looks at the verdict that each pair of blocks gets.
import derivcheck { Bounds, Options, Report, Verdict, check, check_forward, check_gradient }
import ./matrices { weighted }
import ./models {
  block, check_loss, check_uv, lines_of, loss, loss_blocks, loss_gradient, pair_lines,
  weights_and_bias,
}

fn verdicts(found: Report) -> List<Verdict> { found.points[0].pairs.map(pair => pair.verdict) }

test "without blocks there are no pairs" {
  expect check_loss(Options {}, (_, slope) => -slope).points[0].pairs.is_empty()
}

test "a slip in one block leaves the other agreeing" {
  found = check_loss(loss_blocks(), (i, slope) => if i == 4 { -slope } else { slope })
  expect lines_of(found) == [
    "forward dloss/db is wrong in 1 entry",
    "forward dloss[0]/db[0] is -0.48, but measures 0.48: wrong sign?",
  ]

  expect found.points[0].pair(:forward, "loss", "w")?.verdict == :agrees
  expect found.points[0].pair(:forward, "loss", "b")?.count == 1
  expect found.points[0].pair(:transposed, "loss", "b") is none
}

test "pairs are printed in order of form, output block and input block" {
  found = check_uv(Options {}, (form, output, input, slope) => {
    is_spoiled = (output, input) is (3, 3) | (2, 1) | (0, 2) | (3, 2)
    if is_spoiled and (form == :forward or output == 0) { slope + 1.0 + F64(input) } else { slope }
  })

  expect pair_lines(found) == [
    "forward du/dq is wrong in 1 entry",
    "forward dv/dp is wrong in 1 entry",
    "forward dv/dq is wrong in 2 entries",
    "transposed du/dq is wrong in 1 entry",
  ]

  expect lines_of(found)[..4] == pair_lines(found) and found.points[0].pairs.size == 8
}

test "a pair whose coordinates can't move has no verdict" {
  bounds = List.filled_by(5, i => if i == 4 { Bounds { low: 0.4, high: 0.4 } } else { Bounds {} })
  found = check_loss(Options { ..loss_blocks(), bounds }, (_, slope) => slope)
  expect found.verdict() == :agrees and verdicts(found) == [:agrees]
  expect found.points[0].pair(:forward, "loss", "b") is none

  pinned = weights_and_bias.map(x => Bounds { low: x, high: x })
  expect verdicts(check_loss(Options { ..loss_blocks(), bounds: pinned }, (_, slope) => slope))
    == []
}

test "nor has any pair at a kink, or at a point that the budget cut short" {
  kinked = check_gradient(
    x => loss(x) + (x[4] - 0.4).abs(),
    x => loss_gradient(x, (_, slope) => -slope),
    [weights_and_bias],
    loss_blocks(),
  )

  expect kinked.verdict() == :nonsmooth and verdicts(kinked) == []

  budget = check_loss(loss_blocks(), (_, slope) => -slope).evaluations - 1
  short = check_loss(Options { ..loss_blocks(), budget }, (_, slope) => -slope)
  expect short.verdict() == :inconclusive and verdicts(short) == []
}

fn two_by_two() -> Options {
  Options { inputs: [block("p", 2), block("q", 1)], outputs: [block("u", 2), block("v", 1)] }
}

test "no pair agrees at a point where an output isn't finite" {
  found =
    check_forward(x => [x[0], x[1], F64.nan()], (_, v) => copy v, [[1.0, 2.0, 3.0]], two_by_two())
  expect verdicts(found) == List.filled(4, Verdict.inconclusive)
}

test "an entry that can't be measured leaves its own pair in doubt, in both forms" {
  // u[1] is only rough where p[1] moves.
  sign = each(1.0, -1.0)
  found = check(
    x => [x[0], if x[1] == 2.0 { 0.0 } else { F64.nan() }, x[2]],
    (_, v) => [sign * v[0], 0.0, v[2]],
    (_, w) => [w[0], 0.0, w[2]],
    [[1.0, 2.0, 3.0]],
    two_by_two(),
  )

  forward = if sign == 1.0 { "inconclusive" } else { "wrong in at least 1 entry" }
  expect pair_lines(found) == ["forward du/dp is {forward}", "transposed du/dp is inconclusive"]
}

test "a form that isn't linear leaves the pairs of that output in doubt" {
  found = check_forward(
    x => [x[0], x[1], x[0] + x[1]],
    (_, v) => [v[0], v[1], v[0] + v[1] + v[0] * v[1]],
    [[1.0, 2.0, 3.0]],
    two_by_two(),
  )

  expect pair_lines(found) == ["forward dv/dp is inconclusive", "forward dv/dq is inconclusive"]
}

test "so does a second output that isn't linear, though only the first is needed for the point" {
  // A lone coordinate is only probed along its unit vector.
  found = check_forward(
    x => [x[0], x[0], x[0]],
    (_, v) => [v[0] * v[0], v[0], v[0].abs()],
    [[1.0]],
    Options {
      outputs: [block("u", 1), block("v", 1), block("w", 1)],
      one_by_one: each(false, true),
    },
  )

  expect verdicts(found) == [:inconclusive, :agrees, :inconclusive]
  expect found.points[0].doubts == [:not_linear(0), :not_linear(2)]
}

test "a NaN entry doesn't keep the other pairs of its output from being tested for linearity" {
  is_linear = each(true, false)
  found = check_forward(
    x => [x[0] + x[1]],
    (_, v) => [weighted(v[..1], _ => F64.nan()) + if is_linear { v[1] } else { v[1] * v[1] }],
    [[1.0, 2.0]],
    Options { inputs: [block("a", 1), block("b", 1)] },
  )

  expect verdicts(found) == [:wrong, if is_linear { :agrees } else { :inconclusive }]
}

test "nor does a slip keep the rest of the transposed form from it" {
  (is_linear, slip) = (each(true, false), each(-1.0, F64.nan()))
  found = check(
    x => [x[0], 2.0 * x[0], x[1]],
    (_, v) => [v[0], 2.0 * v[0], v[1]],
    (_, w) => {
      // The second term overwrites the first.
      first = if is_linear or w[1] == 0.0 { w[0] + 2.0 * w[1] } else { 2.0 * w[1] }
      [first, weighted(w[2..], _ => slip)]
    },
    [[1.0, 2.0]],
    Options { inputs: [block("a", 1), block("b", 1)], outputs: [block("u", 1), block("v", 2)] },
  )

  expect found.points[0].pair(:transposed, "v", "b")?.verdict == :wrong
  expect found.points[0].pair(:transposed, "u", "a")?.verdict
    == if is_linear { :agrees } else { :inconclusive }
}
