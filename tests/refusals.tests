// Asks for checks that can't be made.
import derivcheck { BadInput, Bounds, Options }
import ./models { block, check_with_calls }

// A call beyond those that are allowed fails the test.
fn refusal_of(allowed_calls: Int, points: [List<F64>], options: Options) -> BadInput? {
  _ = check_with_calls(allowed_calls, points, options) catch BadInput(refusal) { return refusal }
  none
}

test "a refusal counts coordinates in the whole point, and not in their block" {
  options = Options {
    inputs: [block("w", 2), block("b", 1)],
    bounds: List.filled(3, Bounds { low: 0.0, high: 1.0 }),
  }

  expect refusal_of(0, [[0.3, 0.7, 0.5], [0.3, 0.7, 1.5]], options).map(refusal => "{refusal}")
    == "x[2] of point 1 is out of bounds or isn't finite"
}

test "bounds that hold nothing are refused before anything is called" {
  bounds = each(Bounds { low: 1.0, high: 0.0 }, Bounds { low: F64.nan(), high: 1.0 })
  expect refusal_of(0, [[0.5]], Options { bounds: [bounds] }).map(refusal => "{refusal}")
    == "x[0] of point 0 is out of bounds or isn't finite"
}
