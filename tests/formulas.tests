// Random formulas with exact Jacobians, worked out by the chain rule. Nothing here uses the
// checker.
import derivcheck { Bounds }
import random { Rng }

pub type Operation =
  | add
  | subtract
  | multiply
  | divide
  | sine
  | exponential
  | logarithm
  | root
  | squash
  | scale
  | shift
  | absolute
  | round_to_single

pub const smooth: List<Operation> =
  Operation.all.filter(operation => operation is not :absolute | :round_to_single)

// `a` and `b` are earlier values: the inputs come first, and then each step's result.
pub data Step { operation: Operation, a: Size, b: Size, constant: F64 }

pub data Formula { inputs: Size, steps: List<Step>, outputs: List<Size> }

data Dual { value: F64, slope: F64 }

pub fn random_formula(operations: [Operation], edit rng: Rng) -> Formula {
  inputs = rng.between(1, 6)
  var steps = List<Step>()
  for known in inputs..inputs + rng.between(1, 14) {
    steps.push(Step {
      operation: operations[rng.below(operations.size)],
      a: rng.below(known),
      b: rng.below(known),
      constant: rng.normal() * 10.0.powi(rng.between(-2, 2)),
    })
  }

  var outputs = List<Size>()
  for _ in 0..rng.between(1, 4) { outputs.push(inputs + rng.below(steps.size)) }
  Formula { inputs, steps, outputs }
}

// Mostly ordinary numbers, with some zeros, round numbers, and very small and large ones.
pub fn random_point(size: Size, edit rng: Rng) -> List<F64> {
  var point = List<F64>()
  for _ in 0..size {
    point.push(match rng.below(10) {
      0 => 0.0
      1 => F64(rng.between(-3, 3))
      2 => rng.normal() * 10.0.powi(rng.between(-18, 4))
      else => rng.normal()
    })
  }

  point
}

// Puts each coordinate on a bound, near one, between two or nowhere near any.
pub fn random_bounds(point: [F64], edit rng: Rng) -> List<Bounds> {
  point.map(x => match rng.below(8) {
    0 => Bounds { low: x }
    1 => Bounds { high: x }
    2 => Bounds { low: x - 10.0.powi(-rng.below(12)) }
    3 => Bounds { low: x - 10.0.powi(-rng.below(4)), high: x + 10.0.powi(-rng.below(4)) }
    else => Bounds {}
  })
}

pub fn Formula.values(self, x: [F64]) -> List<F64> { @run(x, x).map(dual => dual.value) }

pub fn Formula.forward(self, x: [F64], v: [F64]) -> List<F64> { @run(x, v).map(dual => dual.slope) }

pub fn Formula.transposed(self, x: [F64], w: [F64]) -> List<F64> {
  List.filled_by(x.size, input => {
    var sum = 0.0
    for output, weight in w { sum += weight * @entry(x, output, input) }
    sum
  })
}

pub fn Formula.entry(self, x: [F64], output: Size, input: Size) -> F64 {
  @forward(x, List.filled_by(x.size, i => if i == input { 1.0 } else { 0.0 }))[output]
}

fn Formula.run(self, x: [F64], v: [F64]) -> List<Dual> {
  var known = List.filled_by(@inputs, i => Dual { value: x[i], slope: v[i] })
  for step in @steps { known.push(step.apply(known[step.a], known[step.b])) }
  @outputs.map(output => known[output])
}

fn Step.apply(self, a: Dual, b: Dual) -> Dual {
  (x, y, c) = (a.value, b.value, @constant)
  (value, by_a, by_b) = match @operation {
    :add => (x + y, 1.0, 1.0)
    :subtract => (x - y, 1.0, -1.0)
    :multiply => (x * y, y, x)
    :divide => (x / (1.0 + y * y), 1.0 / (1.0 + y * y), -2.0 * x * y / (1.0 + y * y).powi(2))
    :sine => (x.sin(), x.cos(), 0.0)
    :exponential => ((-x * x).exp(), -2.0 * x * (-x * x).exp(), 0.0)
    :logarithm => ((1.0 + x * x).ln(), 2.0 * x / (1.0 + x * x), 0.0)
    :root => ((1.0 + x * x).sqrt(), x / (1.0 + x * x).sqrt(), 0.0)
    :squash => (x.tanh(), 1.0 - x.tanh().powi(2), 0.0)
    :scale => (c * x, c, 0.0)
    :shift => (c + x, 1.0, 0.0)
    :absolute => (x.abs(), x.sign(), 0.0)
    :round_to_single => (F64(F32(x)), 1.0, 0.0)
  }

  Dual { value, slope: by_a * a.slope + by_b * b.slope }
}
