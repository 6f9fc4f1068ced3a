// Limits the entries of each pair.
import derivcheck { Options, Report, check, check_forward, check_gradient }
import ./models {
  block, check_loss, lines_of, loss, loss_blocks, loss_gradient, pair_lines, weights_and_bias,
}

fn limited(limit: Size) -> Options { Options { ..loss_blocks(), entries_per_pair: limit } }

fn negated_weights(options: Options) -> Report {
  check_loss(options, (i, slope) => if i < 4 { -slope } else { slope })
}

test "the exact gradient agrees in each pair, in no more calls" {
  found = check_loss(limited(2), (_, slope) => slope)
  expect "{found}" == "point 0: agrees\nverdict: agrees, after 24 evaluations"
  expect found.points[0].pairs.map(pair => pair.verdict) == [:agrees, :agrees]
  expect check_loss(Options {}, (_, slope) => slope).evaluations == 24
}

test "a limit by itself makes one pair, and one entry is too few for a cause" {
  found = negated_weights(Options { entries_per_pair: 1, one_by_one: each(false, true) })
  expect pair_lines(found) == ["forward df/dx is wrong in at least 1 entry"]
  expect found.points[0].entries.size == 1 and found.points[0].doubts.is_empty()
}

test "one probe that finds a whole column wrong doesn't overrun the limit" {
  found = check_forward(
    x => List.filled_by(50, i => F64(i + 1) * x[0]),
    (_, v) => List.filled_by(50, i => if i == 49 { 7.0 } else { -F64(i + 1) * v[0] }),
    [[1.3]],
    Options { entries_per_pair: 3 },
  )

  expect pair_lines(found) == ["forward df/dx is wrong in at least 3 entries"]
  expect found.points[0].entries.size == 3
}

test "doubts don't count toward the limit" {
  rough = each(0..4)
  found = check_forward(
    x => List.filled_by(4, i => if i == rough { 1e17 + x[i] } else { x[i] }),
    (_, v) => List.filled_by(4, i => if i == rough { v[i] } else { -v[i] }),
    [[1.0, 2.0, 3.0, 4.0]],
    Options { entries_per_pair: 3 },
  )

  expect found.points[0].entries.size == 3
}

test "a kink in another block still excuses a pair that reaches the limit" {
  found = check_gradient(
    x => loss(x) + (x[4] - 0.4).abs(),
    x => loss_gradient(x, (i, slope) => if i < 4 { -slope } else { slope }),
    [weights_and_bias],
    limited(2),
  )

  expect lines_of(found)
    == ["along b[0], loss[0] has slope -0.52 on one side and 1.48 on the other"]
  expect found.verdict() == :nonsmooth and found.points[0].pairs.is_empty()
}

test "reaching the limit isn't a spent budget, but one call fewer is" {
  full = negated_weights(limited(2))
  expect negated_weights(Options { ..limited(2), budget: full.evaluations }) == full

  short = negated_weights(Options { ..limited(2), budget: full.evaluations - 1 })
  point = short.points[0]
  expect point.verdict() == :inconclusive and point.pairs.is_empty() and point.entries.is_empty()
  expect lines_of(short)[..2] == lines_of(full)[1..].map(line => "suspect: {line}")
  expect point.suspects().size == 2
    and lines_of(short)[0].starts_with("suspect: forward dloss[0]/dw[")
}

test "a median filter is nonsmooth on a flat signal, even with a limit of 1" {
  found = check(
    x => List.filled_by(6, i => x[i..i + 3].sorted_by(value => value)[1]),
    (_, v) => copy v[1..7],
    (_, w) => [0.0][..] + w + [0.0],
    [List.filled(8, 1.0)],
    Options { inputs: [block("a", 4), block("b", 4)], entries_per_pair: 1, seed: each(0..100) },
  )

  expect found.verdict() == :nonsmooth
  expect found.points[0].entries.is_empty() and found.points[0].pairs.is_empty()
}
