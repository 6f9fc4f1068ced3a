// Names the coordinates and the outputs.
import derivcheck { Options, check_forward, check_gradient }
import ./models { block, check_loss, lines_of, loss, loss_blocks, loss_gradient, weights_and_bias }

test "an entry is printed by its block, and read by its index in the point" {
  found = check_loss(loss_blocks(), (i, slope) => if i == 4 { -slope } else { slope })
  expect lines_of(found).has("forward dloss[0]/db[0] is -0.48, but measures 0.48: wrong sign?")
  expect found.points[0].entries.map(entry => Int(entry.input)) == [4]
}

test "the side that isn't named is x or f" {
  (options, line) = each(
    (Options { inputs: loss_blocks().inputs }, "forward df[0]/db[0]"),
    (Options { outputs: loss_blocks().outputs }, "forward dloss[0]/dx[4]"),
  )

  found = check_loss(options, (i, slope) => if i == 4 { -slope } else { slope })
  expect lines_of(found).has("{line} is -0.48, but measures 0.48: wrong sign?")
}

test "a kink is printed by its blocks" {
  found = check_gradient(
    x => loss(x) + (x[4] - 0.4).abs(),
    x => loss_gradient(x, (_, slope) => slope),
    [weights_and_bias],
    loss_blocks(),
  )

  expect lines_of(found)
    == ["along b[0], loss[0] has slope -0.52 on one side and 1.48 on the other"]
}

// The first input and the first output are only there to shift the indices of the rest.
fn shifted_lines(f: fn(F64, F64) -> F64, forward: fn(F64, F64) -> F64) -> List<Text> {
  lines_of(
    check_forward(
      x => [x[0], f(x[1], x[2])],
      (_, v) => [v[0], forward(v[1], v[2])],
      [[5.0, 0.37, 1.93]],
      Options { inputs: [block("t", 1), block("p", 2)], outputs: [block("s", 1), block("u", 1)] },
    )
  )
}

test "so is a guess that names another entry or a coordinate" {
  expect shifted_lines((a, b) => 3.0 * a + 7.0 * b, (a, b) => 7.0 * a + 3.0 * b)
    .has("forward du[0]/dp[0] is 7, but measures 3: swapped with du[0]/dp[1]?")
  expect shifted_lines((a, b) => a * b, (a, b) => a + 0.37 * b)
    .has("forward du[0]/dp[0] is 1, but measures 1.93: missing a factor of p[1]?")
}

test "and so is each kind of doubt" {
  expect shifted_lines((_, _) => F64.nan(), (_, _) => 0.0).has("u[0] isn't finite at the point")
  expect shifted_lines((a, _) => 1e17 + a, (a, _) => a)
    .any(line => line.starts_with("forward du[0]/dp[0] is 1, and measures"))

  lines = shifted_lines((a, b) => a + b, (a, b) => a + b + a * b)
  expect lines.any(line => line.starts_with("u[0] doesn't match along p[0], p[1] together"))
  expect lines.has("output u[0] of the forward form isn't linear in the direction")
}

test "an input and an output may share a name" {
  options = Options { inputs: [block("x", 5)], outputs: [block("x", 1)] }
  expect check_loss(options, (_, slope) => slope).verdict() == :agrees
}
