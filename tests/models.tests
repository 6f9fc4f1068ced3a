// Small models with named blocks, whose derivatives the tests spoil in different ways.
import derivcheck { Block, Options, Report, check, check_gradient }

pub fn block(name: Str, size: Size) -> Block { Block { name, size } }

// The lines under the first point's heading, without their indent.
pub fn lines_of(found: Report) -> List<Text> {
  "{Report { ..found, points: [found.points[0]] }}".lines()
    .filter(line => line.starts_with("  "))
    .map(line => "{line.trim()}")
}

// Four weights, and then a bias.
pub const weights_and_bias: List<F64> = [0.3, 0.7, 1.1, 1.9, 0.4]

pub fn loss_blocks() -> Options {
  Options { inputs: [block("w", 4), block("b", 1)], outputs: [block("loss", 1)] }
}

pub fn loss(x: [F64]) -> F64 { x[..4].sum(w => w.sin() + 0.05 * w * w) + x[4].powi(3) }

// `claimed` is given each input and its exact slope.
pub fn loss_gradient(x: [F64], claimed: fn(Int, F64) -> F64) -> List<F64> {
  List.filled_by(
    5,
    i => claimed(i, if i < 4 { x[i].cos() + 0.1 * x[i] } else { 3.0 * x[i] * x[i] }),
  )
}

pub fn check_loss(options: Options, claimed: fn(Int, F64) -> F64) -> Report {
  check_gradient(loss, x => loss_gradient(x, claimed), [weights_and_bias], options)
}

pub data Called {}

// Checks a function that has one output, and that fails if it's called more than `allowed` times.
pub fn check_with_calls(allowed: Int, points: [List<F64>], options: Options) -> Report {
  var calls = 0
  check(
    x => {
      calls += 1
      if calls > allowed { fail Called {} }
      [x.sum()]
    },
    (_, _) => fail Called {},
    (_, _) => fail Called {},
    points,
    options,
  )
}
