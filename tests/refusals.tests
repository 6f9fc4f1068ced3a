// Asks for checks that can't be made.
import derivcheck { BadInput, Bounds, Options, WrongSize, check_forward }
import ./models {
  block, check_with_calls, curve, curve_forward, loss_blocks, ramp, squares, weights_and_bias,
}

// A call beyond those that are allowed fails the test.
fn refusal_of(allowed_calls: Int, points: [List<F64>], options: Options) -> BadInput? {
  _ = check_with_calls(allowed_calls, points, options) catch BadInput(refusal) { return refusal }
  none
}

test "bad input is refused before anything is called" {
  unit = Options { bounds: [Bounds { low: 0.0, high: 1.0 }] }
  expect check_forward(curve, curve_forward, []) fails BadInput.no_points
  expect check_forward(curve, curve_forward, [[0.5], [0.5, 0.5]], unit) fails BadInput.bounds_size(
    1
  )
  expect check_forward(curve, curve_forward, [[0.5], [1.5]], unit) fails BadInput.outside(1, 0)
  expect check_forward(curve, curve_forward, [[0.5, F64.nan()]]) fails BadInput.outside(0, 1)
}

test "a result of the wrong size is refused" {
  expect check_forward(_ => [], curve_forward, [[1.0]]) fails BadInput.no_outputs(0)
  expect check_forward(squares, curve_forward, [ramp(3)]) fails WrongSize {
    call: :forward,
    expected: 1,
    found: 2,
  }
}

test "a refusal counts coordinates in the whole point, and not in their block" {
  options = Options {
    inputs: [block("w", 2), block("b", 1)],
    bounds: List.filled(3, Bounds { low: 0.0, high: 1.0 }),
  }

  expect refusal_of(0, [[0.3, 0.7, 0.5], [0.3, 0.7, 1.5]], options).map(refusal => "{refusal}")
    == "x[2] of point 1 is out of bounds or isn't finite"
}

test "bounds that hold nothing are refused before anything is called" {
  bounds = each(Bounds { low: 1.0, high: 0.0 }, Bounds { low: F64.nan(), high: 1.0 })
  expect refusal_of(0, [[0.5]], Options { bounds: [bounds] }).map(refusal => "{refusal}")
    == "x[0] of point 0 is out of bounds or isn't finite"
}

test "bad blocks are refused before anything is called" {
  (inputs, refusal) = each(
    ([block("w", 4), block("b", 2)][..], BadInput.inputs_size(0)),
    ([block("w", 3), block("b", 1)][..], BadInput.inputs_size(0)),
    ([block("w", 4), block("w", 1)][..], BadInput.repeated_name("w")),
    ([block("w", 4), block("", 1)][..], BadInput.empty_name),
    ([block("w", 4), block("b", 1), block("c", 0)][..], BadInput.empty_block("c")),
  )

  expect refusal_of(0, [weights_and_bias], Options { inputs }) == refusal
  if refusal is not :inputs_size(_) {
    expect refusal_of(0, [weights_and_bias], Options { outputs: inputs }) == refusal
  }
}

test "the inputs have to add up at every point, and the outputs after one call" {
  expect refusal_of(0, [weights_and_bias, [1.0]], loss_blocks()) == :inputs_size(1)
  outputs = [block("u", 1), block("v", 1)]
  expect refusal_of(1, [weights_and_bias], Options { outputs }) == :outputs_size(0)
}

test "sizes that are too large to add up are refused too" {
  huge = List.filled_by(200, i => block("block {i}", 1 << 56))
  expect refusal_of(0, [weights_and_bias], Options { inputs: huge }) == :inputs_size(0)
  expect refusal_of(0, [weights_and_bias], Options { outputs: huge }) == :outputs_size(0)
}

test "a limit of 0 is refused before anything is called" {
  expect refusal_of(0, [weights_and_bias], Options { entries_per_pair: 0 }) == :zero_limit
}

test "a nudge that isn't a finite number above 0 is refused before any call" {
  options = Options { nudge: each(0.0, -0.0, -0.01, F64.infinity(), F64.nan()) }
  expect check_with_calls(0, [[0.3, 0.7, 0.0]], options) fails BadInput.bad_nudge
}
