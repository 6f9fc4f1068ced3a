import random
import ./direction { group_axes }
import ./gate { Bounds, Gate }
import ./judge { Tolerance }
import ./site { WrongSize }

// Probes all the coordinates together, and returns each output's finding and the number of calls.
fn run(
  point: [F64],
  bounds: [Bounds],
  claims: [F64],
  f: fn([F64]) -> List<F64>,
) -> (List<Finding>, Int) {
  var rng = random.new(1), gate = Gate(bounds, 1000)
  site = Site { point, values: f(point), tolerance: Tolerance { relative: 1e-5, absolute: 1e-6 } }
  trials =
    List.filled_by(claims.size, output => Trial { form: :forward, output, claimed: claims[output] })
  found = probe(site, group_axes(point, bounds, edit rng)[0], trials, true, (call, at, vector) => {
    gate.call(call, at, vector, (_, position, _) => f(position))
  })

  (found.trials.map(trial => trial.finding), gate.spent)
}

test "each output is judged by itself" {
  (findings, _) = run([0.0], [], [1.0, 2.0, 0.0], x => [x[0].sin(), x[0].exp(), x[0].abs()])
  expect findings is [:matches(_), :wrong(_), :nonsmooth(_)]
}

test "a match stops early, and a mismatch takes every step" {
  expect run([1.0], [], [1.0.cos()], x => [x[0].sin()]).1 <= 20
  expect run([1.0], [], [0.0], x => [x[0].sin()]).1 == 44
}

test "a claim of zero isn't passed by steps that jump over all the action" {
  (findings, _) = run([1e-10], [], [0.0], x => [1e-21 * (1e-10 / x[0]).powi(6)])
  expect findings is [:wrong(_)]
}

test "on a bound, the slope on the inside is the one that counts" {
  (findings, _) = run([0.0], [Bounds { high: 0.0 }], [-1.0, 1.0], x => [x[0].abs(), x[0].abs()])
  expect findings is [:matches(_), :wrong(_)]
}

test "a kink is seen even when a bound is close behind it" {
  (findings, _) = run([1.0], [Bounds { low: 1.0 - 1e-7 }], [1.0], x => [(x[0] - 1.0).abs()])
  expect findings is [:nonsmooth(_)]
}

test "a function whose result changes size is refused" {
  expect run([1.0], [], [1.0], x => if x[0] == 1.0 { [1.0] } else { [] }) fails WrongSize {
    call: :function,
    expected: 1,
    found: 0,
  }
}
