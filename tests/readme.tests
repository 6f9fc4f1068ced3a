// Runs the examples that README.md shows.
import derivcheck { Bounds, Options, check }
import ./models { check_loss, lines_of, loss_blocks, weights_and_bias }

fn f(x: [F64]) -> List<F64> { [x[0] * x[1], x[0].ln() + x[1].cos()] }

fn forward(x: [F64], v: [F64]) -> List<F64> {
  [x[1] * v[0] + x[0] * v[1], v[0] / x[0] + x[1].sin() * v[1]]
}

fn transposed(x: [F64], w: [F64]) -> List<F64> {
  [x[1] * w[0] + w[1] / x[0], x[0] * w[0] - x[1].sin() * w[1]]
}

test "the first example prints what's shown under it" {
  options = Options { bounds: [Bounds { low: 0.1 }, Bounds {}], budget: 1000 }
  expect "{check(f, forward, transposed, [[0.7, 1.3]], options)}" == """
    point 0: wrong
      forward df[1]/dx[1] is 0.9635582, but measures -0.9635582: wrong sign?
    verdict: wrong, after 149 evaluations
    """
}

test "so does the example of blocks" {
  options = Options { ..loss_blocks(), entries_per_pair: 2 }
  found = check_loss(options, (i, slope) => if i < 4 { weights_and_bias[i].cos() } else { slope })
  expect lines_of(found) == [
    "forward dloss/dw is wrong throughout: omitted a term worth 0.1 times w?",
    "forward dloss[0]/dw[2] is 0.4535961, but measures 0.5635961: omitted a term worth 0.11?",
    "forward dloss[0]/dw[3] is -0.3232896, but measures -0.1332896: omitted a term worth 0.19?",
  ]
}
