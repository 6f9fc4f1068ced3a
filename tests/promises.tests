// Watches every call that the checker makes, as the user's code would see it.
import derivcheck { Bounds, Options, Report, check }
import random
import ./formulas { Formula, Operation, random_bounds, random_formula, random_point }

port Spy {
  saw(is_function: Bool, position: List<F64>)
}

// Checks a formula whose derivatives both have the wrong sign for x[0], so that there's a search.
fn watched_check(formula: Formula, points: [List<F64>], options: Options) -> Report {
  check(
    x => {
      Spy.saw(true, copy x)
      formula.values(x)
    },
    (x, v) => {
      Spy.saw(false, copy x)
      formula.forward(x, [-v[0]][..] + v[1..])
    },
    (x, w) => {
      Spy.saw(false, copy x)
      var slopes = formula.transposed(x, w)
      slopes[0] = -slopes[0]
      slopes
    },
    points,
    options,
  )
}

fn is_inside(position: [F64], bounds: [Bounds]) -> Bool {
  every i, x in position { x.is_finite() and bounds[i].low <= x <= bounds[i].high }
}

test "no call leaves the bounds or exceeds the budget" (seed: Int, budget: u8) {
  var rng = random.new(seed)
  formula = random_formula(Operation.all, edit rng)
  point = random_point(formula.inputs, edit rng)
  options = Options { bounds: random_bounds(point, edit rng), budget: 2 * Int(budget) }
  found = watched_check(formula, [point, point], options)
  expect Spy.saw.calls.all(call => is_inside(call.args.position, options.bounds))
  expect Spy.saw.calls.size == found.evaluations and found.evaluations <= options.budget
}

const extremes = [
  0.0,
  5e-324,
  -1e-300,
  1.0,
  1.0.nextafter(2.0),
  1e300,
  F64.max_value(),
  -F64.max_value(),
]

test "extreme points and bounds are kept to as well" {
  [low, x, high] = [each(extremes), each(extremes), each(extremes)].sorted_by(value => value)
    else panic("there are three")
  options = Options { bounds: [Bounds { low, high }] }
  found = watched_check(Formula { inputs: 1, steps: [], outputs: [0] }, [[x]], options)
  expect Spy.saw.calls.all(call => is_inside(call.args.position, options.bounds))
  expect found.verdict() is :wrong | :inconclusive
}

test "each entry's coordinate was moved alone, by the step that's reported" {
  var rng = random.new(each(0..60))
  formula = random_formula(Operation.all, edit rng)
  point = random_point(formula.inputs, edit rng)
  for entry in watched_check(formula, [point], Options {}).points[0].entries {
    var alone = copy point
    alone[entry.input] += entry.measured.step
    expect Spy.saw.calls.any(call => call.args.is_function and call.args.position == alone)
  }
}

fn bent(x: [F64]) -> List<F64> { [x[0] * x[1] + x[2], (x[3] - 1e-9).abs()] }

test "wherever the budget runs out, a point with a kink isn't blamed or passed" {
  // The kink is in a tiny coordinate, which is probed after the others.
  found = check(
    bent,
    (_, _) => [7.0, 7.0],
    (_, _) => [7.0, 7.0, 7.0, 7.0],
    [[1.0, 2.0, 3.0, 1e-9]],
    Options { budget: each(0..200) },
  )
  expect found.verdict() is :nonsmooth | :inconclusive
}

test "wherever the budget runs out, a slip isn't passed" {
  formula = Formula { inputs: 3, steps: [], outputs: [0, 2] }
  found = watched_check(formula, [[1.0, 2.0, 3.0]], Options { budget: each(0..200) })
  expect found.verdict() is :wrong | :inconclusive
  expect found.points[0].entries.all(entry => (entry.output, entry.input) == (0, 0))
}
