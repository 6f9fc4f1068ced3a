// Limits the entries of each pair.
import derivcheck { Form, Options, Report, check, check_forward, check_gradient }
import random
import ./formulas { random_bounds, random_point }
import ./matrices { weighted }
import ./models {
  block, check_loss, check_sine_ring, check_uv, lines_of, loss, loss_blocks, loss_gradient,
  pair_lines, weights_and_bias,
}
import ./spy { are_calls_inside, are_calls_paid_for, watched }

fn limited(limit: Size) -> Options { Options { ..loss_blocks(), entries_per_pair: limit } }

fn negated_weights(options: Options) -> Report {
  check_loss(options, (i, slope) => if i < 4 { -slope } else { slope })
}

test "the exact gradient agrees in each pair, in no more calls than with no blocks or limit" {
  found = check_loss(limited(2), (_, slope) => slope)
  expect "{found}" == "point 0: agrees\nverdict: agrees, after 28 evaluations"
  expect found.points[0].pairs.map(pair => pair.verdict) == [:agrees, :agrees]
  expect check_loss(Options {}, (_, slope) => slope).evaluations == 28
}

test "a limit by itself makes one pair, and one entry is too few for a cause" {
  found = negated_weights(Options { entries_per_pair: 1, one_by_one: each(false, true) })
  expect pair_lines(found) == ["forward df/dx is wrong in at least 1 entry"]
  expect found.points[0].entries.size == 1 and found.points[0].doubts.is_empty()
}

test "one probe that finds a whole column wrong doesn't overrun the limit" {
  found = check_forward(
    x => List.filled_by(50, i => F64(i + 1) * x[0]),
    (_, v) => List.filled_by(50, i => if i == 49 { 7.0 } else { -F64(i + 1) * v[0] }),
    [[1.3]],
    Options { entries_per_pair: 3 },
  )

  expect pair_lines(found) == ["forward df/dx is wrong in at least 3 entries"]
  expect found.points[0].entries.size == 3
}

test "doubts don't count toward the limit" {
  rough = each(0..4)
  found = check_forward(
    x => List.filled_by(4, i => if i == rough { 1e17 + x[i] } else { x[i] }),
    (_, v) => List.filled_by(4, i => if i == rough { v[i] } else { -v[i] }),
    [[1.0, 2.0, 3.0, 4.0]],
    Options { entries_per_pair: 3 },
  )

  expect found.points[0].entries.size == 3
}

test "a kink in another block still excuses a pair that reaches the limit" {
  found = check_gradient(
    x => loss(x) + (x[4] - 0.4).abs(),
    x => loss_gradient(x, (i, slope) => if i < 4 { -slope } else { slope }),
    [weights_and_bias],
    limited(2),
  )

  expect lines_of(found)
    == ["along b[0], loss[0] has slope -0.52 on one side and 1.48 on the other"]
  expect found.verdict() == :nonsmooth and found.points[0].pairs.is_empty()
}

test "reaching the limit isn't a spent budget, but one call fewer is" {
  full = negated_weights(limited(2))
  expect negated_weights(Options { ..limited(2), budget: full.evaluations }) == full

  short = negated_weights(Options { ..limited(2), budget: full.evaluations - 1 })
  point = short.points[0]
  expect point.verdict() == :inconclusive and point.pairs.is_empty() and point.entries.is_empty()
  expect lines_of(short)[..2] == lines_of(full)[1..].map(line => "suspect: {line}")
  expect point.suspects().size == 2
    and lines_of(short)[0].starts_with("suspect: forward dloss[0]/dw[")
}

test "a median filter is nonsmooth on a flat signal, even with a limit of 1" {
  found = check(
    x => List.filled_by(6, i => x[i..i + 3].sorted_by(value => value)[1]),
    (_, v) => copy v[1..7],
    (_, w) => [0.0][..] + w + [0.0],
    [List.filled(8, 1.0)],
    Options { inputs: [block("a", 4), block("b", 4)], entries_per_pair: 1, seed: each(0..100) },
  )

  expect found.verdict() == :nonsmooth
  expect found.points[0].entries.is_empty() and found.points[0].pairs.is_empty()
}

test "a slip throughout 19,000 coordinates doesn't hide one among the next 1,000" {
  found = check_gradient(
    x => x.sum(t => t * t),
    x => List.filled_by(
      x.size,
      i => x[i] * if i < 19_000 { -2.0 } else if i == 19_617 { 1.0 } else { 2.0 },
    ),
    [List.filled_by(20_000, i => 1.0 + F64(i) / 20_000.0)],
    Options { inputs: [block("a", 19_000), block("b", 1000)], entries_per_pair: 3 },
  )

  lines = lines_of(found)
  expect found.evaluations <= 6000 and lines.size == 6
  expect lines[..2]
    == ["forward df/da is wrong throughout: wrong sign?", "forward df/db is wrong in 1 entry"]
  expect lines[2..5].all(line => line.starts_with("forward df[0]/da["))
  expect lines[5] == "forward df[0]/db[617] is 1.98085, but measures 3.9617: missing a factor of 2?"
}

test "the calls don't grow with the wrong entries, whichever forms have them" {
  forms: List<Form> = each([Form.forward][..], [Form.transposed][..], Form.all[..])
  factor = each(-1.0, 0.0, 1.001, F64.nan())
  found = check_sine_ring(1000, Options { entries_per_pair: 2 }, (form, _, _, slope) => {
    if forms.has(form) { factor * slope } else { slope }
  })

  expect found.evaluations < 1200 * forms.size and found.points[0].doubts.is_empty()
  for pair in found.points[0].pairs {
    expect pair.verdict == if forms.has(pair.form) { :wrong } else { :agrees }
    expect (pair.cause is not none) == (forms.has(pair.form) and not factor.is_nan())
  }
}

test "nor do they for a slight term that's omitted from a long gradient" {
  found = check(
    x => [x.sum(w => w.sin() + 0.0005 * w * w)],
    (x, v) => [weighted(v, i => x[i].cos() + 0.001 * x[i])],
    (x, w) => x.map(t => w[0] * t.cos()),
    [List.filled_by(5000, i => 0.3 + F64(i) / 5000.0)],
    Options { inputs: [block("w", 5000)], entries_per_pair: 2 },
  )

  expect found.evaluations < 1500
  expect pair_lines(found)
    == ["transposed df/dw is wrong throughout: omitted a term worth 0.001 times w?"]
}

test "a slip that both forms share isn't passed where the forward search had stopped" {
  shared_slip = each(0..12)
  found = check_sine_ring(12, Options { entries_per_pair: 2 }, (form, output, input, slope) => {
    if form == :forward or (output, input) == (shared_slip, shared_slip) { -slope } else { slope }
  })

  expect pair_lines(found)
    == ["forward df/dx is wrong throughout: wrong sign?", "transposed df/dx is wrong in 1 entry"]
}

test "a transposed pair that reaches the limit doesn't stop the search in the others" {
  found = check_uv(Options { entries_per_pair: 1 }, (form, output, input, slope) => {
    if form == :transposed and (output < 2 or (output, input) == (3, 2)) { -slope } else { slope }
  })

  expect pair_lines(found)
    == ["du/dp", "du/dq", "dv/dq"].map(name => { "transposed {name} is wrong in at least 1 entry" })
}

test "nor does it leave a forward slip hidden behind a steeper block" {
  found = check(
    x => [1e10 * x[0] + x[1..].sum()],
    (_, v) => [1e10 * v[0] + v[1..].sum() + 0.1 * v[3]],
    (_, w) => List.filled_by(7, i => if i == 0 { 1e10 * w[0] } else { -w[0] }),
    [List.filled(7, 0.0)],
    Options { inputs: [block("a", 1), block("b", 6)], entries_per_pair: 2 },
  )

  expect found.points[0].pair(:forward, "f", "b")?.count == 1
}

test "a transposed form that isn't linear isn't passed under a limit" {
  // Each output overwrites what the others added.
  found = check(
    x => List.filled(6, x.sum()),
    (_, v) => List.filled(6, v.sum()),
    (_, w) => List.filled(6, w.last_where(weight => weight != 0.0) else 0.0),
    [List.filled(6, 1.0)],
    Options { outputs: List.filled_by(each(0, 6), i => block("u{i}", 1)), entries_per_pair: 1 },
  )

  expect found.points[0].doubts == [:forms_disagree]
  expect found.points[0].pairs.all(pair => pair.verdict == :inconclusive)
}

test "the probes for a limit or a cause keep to the bounds and the budget" {
  var rng = random.new(each(0..60))
  point = random_point(5, edit rng)
  signs = Form.all.map(_ => if rng.chance(0.7) { -1.0 } else { 1.0 })
  options = Options {
    bounds: random_bounds(point, edit rng),
    budget: each(100_000, rng.below(1000)),
    inputs: loss_blocks().inputs,
    entries_per_pair: 2,
  }

  found = check(
    x => watched(true, x, x.map(t => t.sin())),
    (x, v) => watched(false, x, List.filled_by(5, i => signs[0] * x[i].cos() * v[i])),
    (x, w) => watched(false, x, List.filled_by(5, i => signs[1] * x[i].cos() * w[i])),
    [point],
    options,
  )

  expect are_calls_paid_for(found, options.budget)
  expect are_calls_inside(options.bounds)
}
