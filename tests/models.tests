// Small models whose derivatives the tests spoil in different ways, and ways to read a report.
import derivcheck { Block, Bounds, Form, Options, PointReport, Report, check, check_gradient }
import ./matrices { weighted }

pub fn block(name: Str, size: Size) -> Block { Block { name, size } }

// The lines under the first point's heading, without their indent.
pub fn lines_of(found: Report) -> List<Text> {
  "{Report { ..found, points: [found.points[0]] }}".lines()
    .filter(line => line.starts_with("  "))
    .map(line => "{line.trim()}")
}

pub fn places(point: PointReport) -> List<(Int, Int)> {
  point.entries.map(entry => (Int(entry.output), Int(entry.input))).sorted()
}

pub fn blamed(found: Report) -> List<(Form, Int, Int)> {
  found.points[0].entries.map(entry => (entry.form, Int(entry.output), Int(entry.input)))
}

pub fn curve(x: [F64]) -> List<F64> { [x[0] * x[1], x[0].sin() + x[2] * x[2]] }

pub fn curve_forward(x: [F64], v: [F64]) -> List<F64> {
  [x[1] * v[0] + x[0] * v[1], x[0].cos() * v[0] + 2.0 * x[2] * v[2]]
}

pub fn curve_transposed(x: [F64], w: [F64]) -> List<F64> {
  [x[1] * w[0] + x[0].cos() * w[1], x[0] * w[0], 2.0 * x[2] * w[1]]
}

pub fn squares(x: [F64]) -> List<F64> { [x.sum(t => t * t)] }

// The derivative of `squares`, with the wrong sign for the given coordinates.
pub fn squares_forward(x: [F64], v: [F64], flipped: [Int]) -> List<F64> {
  var total = 0.0
  for i, t in x {
    total += 2.0 * t * v[i] * if flipped.has(i) { -1.0 } else { 1.0 }
  }

  [total]
}

pub fn ramp(size: Size) -> List<F64> { List.filled_by(size, i => 1.0 + F64(i) / F64(size)) }

pub const quadrant = [Bounds { low: 0.0 }, Bounds { low: 0.0 }]

// Four weights, and then a bias.
pub const weights_and_bias: List<F64> = [0.3, 0.7, 1.1, 1.9, 0.4]

pub fn loss_blocks() -> Options {
  Options { inputs: [block("w", 4), block("b", 1)], outputs: [block("loss", 1)] }
}

pub fn loss(x: [F64]) -> F64 { x[..4].sum(w => w.sin() + 0.05 * w * w) + x[4].powi(3) }

// `claimed` is given each input and its exact slope.
pub fn loss_gradient(x: [F64], claimed: fn(Int, F64) -> F64) -> List<F64> {
  List.filled_by(
    5,
    i => claimed(i, if i < 4 { x[i].cos() + 0.1 * x[i] } else { 3.0 * x[i] * x[i] }),
  )
}

pub fn check_loss(options: Options, claimed: fn(Int, F64) -> F64) -> Report {
  check_gradient(loss, x => loss_gradient(x, claimed), [weights_and_bias], options)
}

pub fn pair_lines(found: Report) -> List<Text> {
  lines_of(found).filter(line => {
    line.words().get(1) is some(name) and name.contains("/") and not name.contains("[")
  })
}

// Both forms of u = (p[0] q[0], p[1] q[1]) and v = (sin(p[0]) + q[1], sin(p[1]) + q[0]). `claimed`
// is given each entry's form, output, input and exact slope.
pub fn check_uv(options: Options, claimed: readonly fn(Form, Int, Int, F64) -> F64) -> Report {
  check(
    x => [x[0] * x[2], x[1] * x[3], x[0].sin() + x[3], x[1].sin() + x[2]],
    (x, v) => List.filled_by(4, o => weighted(v, i => claimed(:forward, o, i, uv_slope(x, o, i)))),
    (x, w) => List.filled_by(
      4,
      i => weighted(w, o => claimed(:transposed, o, i, uv_slope(x, o, i))),
    ),
    [[0.3, 0.7, 1.1, 1.9]],
    Options {
      ..options,
      inputs: [block("p", 2), block("q", 2)],
      outputs: [block("u", 2), block("v", 2)],
    },
  )
}

fn uv_slope(x: [F64], output: Int, input: Int) -> F64 {
  [
    [x[2], 0.0, x[0], 0.0],
    [0.0, x[3], 0.0, x[1]],
    [x[0].cos(), 0.0, 0.0, 1.0],
    [0.0, x[1].cos(), 1.0, 0.0],
  ][output][input]
}

// A model of `size` cells, whose output i is x[i]³ + sin(x[i + 1]), around a ring. `claimed` is
// given each form, and the output, the input and the exact slope of each entry that isn't zero.
pub fn check_sine_ring(
  size: Size,
  options: Options,
  claimed: readonly fn(Form, Int, Int, F64) -> F64,
) -> Report {
  check(
    x => List.filled_by(size, i => x[i].powi(3) + x[(i + 1) % size].sin()),
    (x, v) => List.filled_by(size, i => {
      next = (i + 1) % size
      weighted([v[i], v[next]], k => {
        claimed(:forward, i, [i, next][k], [3.0 * x[i] * x[i], x[next].cos()][k])
      })
    }),
    (x, w) => List.filled_by(size, i => {
      last = (i + size - 1) % size
      weighted([w[i], w[last]], k => {
        claimed(:transposed, [i, last][k], i, [3.0 * x[i] * x[i], x[i].cos()][k])
      })
    }),
    [List.filled_by(size, i => 0.3 + F64(i) / F64(size))],
    options,
  )
}

pub data Called {}

// Checks a function that has one output, and that fails if it's called more than `allowed` times.
pub fn check_with_calls(allowed: Int, points: [List<F64>], options: Options) -> Report {
  var calls = 0
  check(
    x => {
      calls += 1
      if calls > allowed { fail Called {} }
      [x.sum()]
    },
    (_, _) => fail Called {},
    (_, _) => fail Called {},
    points,
    options,
  )
}
