// Tests the promises that hold whatever is being checked, mostly by watching every call.
import derivcheck { Bounds, Margin, Options, check, check_forward, check_gradient }
import random { Rng }
import ./formulas { Formula, Operation, Step, random_bounds, random_formula, random_point, smooth }
import ./shapes { extremes }
import ./spy { Spy, are_calls_inside, are_calls_paid_for, watched, watched_check }

test "no call leaves the bounds or exceeds the budget" (seed: Int, budget: u8, one_by_one: Bool) {
  var rng = random.new(seed)
  formula = random_formula(Operation.all, edit rng)
  point = random_point(formula.inputs, edit rng)
  options = Options { bounds: random_bounds(point, edit rng), budget: 2 * Int(budget), one_by_one }
  found = watched_check(formula, [point, point], options)
  expect are_calls_inside(options.bounds)
  expect are_calls_paid_for(found, options.budget)
}

test "nor does one that's made for a forward form alone, or for a gradient" (
  seed: Int,
  budget: u8,
  is_gradient: Bool,
) {
  var rng = random.new(seed)
  point = random_point(rng.between(1, 6), edit rng)
  options = Options { bounds: random_bounds(point, edit rng), budget: Int(budget) }
  found = if is_gradient {
    check_gradient(
      x => watched(true, x, x.sum()),
      x => List.filled(x.size, watched(false, x, x.sum())),
      [point],
      options,
    )
  } else {
    check_forward(
      x => [watched(true, x, x.sum())],
      (x, v) => [watched(false, x, x.sum()) * v.sum()],
      [point],
      options,
    )
  }

  expect are_calls_inside(options.bounds)
  expect Spy.saw.calls.all(call => call.args.is_function or call.args.position == point)
  expect are_calls_paid_for(found, options.budget)
}

test "extreme points and bounds are kept to as well" {
  [low, x, high] = [each(extremes), each(extremes), each(extremes)].sorted_by(value => value)
    else panic("there are three")
  options = Options { bounds: [Bounds { low, high }] }
  found = watched_check(Formula { inputs: 1, steps: [], outputs: [0] }, [[x]], options)
  expect are_calls_inside(options.bounds)
  expect found.verdict() is :wrong | :inconclusive
}

test "each entry's or suspect's coordinate was moved alone, by the step that's reported" {
  var rng = random.new(each(0..60))
  formula = random_formula(Operation.all, edit rng)
  point = random_point(formula.inputs, edit rng)
  found = watched_check(formula, [point], each(Options {}, Options { budget: 250 })).points[0]
  for entry in found.entries + found.suspects() {
    var alone = copy point
    alone[entry.input] += entry.measured.step
    expect Spy.saw.calls.any(call => call.args.is_function and call.args.position == alone)
  }
}

// Picks one of the numbers by the bits of its arguments, so the same call gives the same answer.
fn scrambled(numbers: [F64], x: [F64], salt: u64) -> F64 {
  var bits = salt
  for t in x {
    bits = ((bits ^ t.bits()) ^ (bits >> 29)) *% 0x9e37_79b9_7f4a_7c15
  }

  numbers.get(Int(bits >> 40) % (numbers.size + 1)) else x.sum()
}

test "whatever numbers come back, there's a report, and no entry in it is within its own error" (
  numbers: List<F64>,
  x: F64,
  y: F64,
  tolerance: Margin,
  absolute_tolerance: Margin,
  one_by_one: Bool,
) {
  // A point that isn't finite is refused, which has its own test.
  point = [x, y].map(t => if t.is_finite() { t } else { 0.0 })
  found = check(
    at => [scrambled(numbers, at, 0), at[0] * scrambled(numbers, [], 1)],
    (_, v) => [scrambled(numbers, v, 2), scrambled(numbers, v, 3)],
    (_, w) => [scrambled(numbers, w, 4), scrambled(numbers, w, 5)],
    [point],
    Options { tolerance, absolute_tolerance, one_by_one },
  )

  expect "{found}".starts_with("point 0: {found.verdict()}")
  expect found.points[0].entries.all(entry => {
    entry.measured.value.is_finite()
      and not entry.claimed.is_near(entry.measured.value, entry.measured.error)
  })
}

// A formula whose first output has a kink where one of its coordinates is 0, and three points. The
// middle one is on that kink, and the others may be.
fn kinked_problem(edit rng: Rng) -> (Formula, List<List<F64>>) {
  var formula = random_formula(Operation.all, edit rng)
  input = Size(rng.below(formula.inputs))
  formula.outputs[0] = formula.inputs + formula.steps.size
  formula.steps.push(Step { operation: :absolute, a: input, b: input, constant: 0.0 })
  points = List.filled_by(3, index => {
    var point = random_point(formula.inputs, edit rng)
    if index == 1 or rng.chance(0.5) { point[input] = 0.0 }
    point
  })

  (formula, points)
}

test "no nudge takes a call out of the bounds or over the budget" {
  var rng = random.new(each(0..60))
  (formula, points) = kinked_problem(edit rng)
  options = Options {
    bounds: random_bounds(points[1], edit rng),
    budget: rng.below(1500),
    nudge: each(1e-6, 0.01, 3.0, F64.max_value()),
  }

  found = watched_check(formula, [points[1], points[1]], options)
  expect are_calls_inside(options.bounds)
  expect are_calls_paid_for(found, options.budget)
}

test "nearby points get the same calls and findings as if I had added them myself" {
  var rng = random.new(each(0..40))
  (formula, points) = kinked_problem(edit rng)
  options = Options {
    seed: rng.below(1000),
    budget: each(1 << 56, rng.below(1500)),
    entries_per_pair: if rng.chance(0.5) { 2 } else { none },
  }

  found = watched_check(formula, points, Options { ..options, nudge: 0.01 })
  nearby = found.points.filter_map(point => point.near)
  by_hand = watched_check(formula, points + nearby.map(near => near.coordinates), options)
  calls = Spy.saw.calls.map(call => (call.args.is_function, call.args.position))
  expect calls[..found.evaluations] == calls[found.evaluations..]

  var expected = "{by_hand}"
  for i, near in nearby {
    expected = expected.replace("point {3 + i}:", "point {3 + i}, near point {near.point}:")
  }

  expect "{found}" == expected
  expect nearby.map(near => Int(near.point))
    == [0, 1, 2].filter(index => by_hand.points[index].verdict() == :nonsmooth)
}

test "where no point is nonsmooth, a nudge changes neither the report nor the calls" {
  var rng = random.new(each(0..40))
  formula = random_formula(smooth, edit rng)
  points = List.filled_by(2, _ => List.filled_by(formula.inputs, _ => rng.normal()))
  found = watched_check(formula, points, Options { nudge: 0.01 })
  expect "{found}" == "{watched_check(formula, points, Options {})}"
  calls = Spy.saw.calls.map(call => (call.args.is_function, call.args.position))
  expect calls[..found.evaluations] == calls[found.evaluations..]
}
