// Cuts checks short, and looks at what's reported for the point that wasn't finished.
import derivcheck { Options, Report, check, check_gradient }
import random
import ./formulas { Formula, Operation, random_bounds, random_formula, random_point }

// The kink in x[0] is so slight that it's only seen after the wrong sign for x[3].
fn slight_kink(options: Options) -> Report {
  check_gradient(
    x => 100.0 * x[1..].sum(t => t * t) + 0.0001 * (x[0] - 1.0).abs(),
    x => [0.0, 200.0 * x[1], 200.0 * x[2], -200.0 * x[3]],
    [[1.0, 0.3, 0.7, 1.7]],
    options,
  )
}

test "no budget turns a slight kink into blame" {
  expect slight_kink(Options {}).verdict() == :nonsmooth
  for budget in 0..=400 {
    found = slight_kink(Options { budget })
    expect found.verdict() != :wrong and found.points[0].entries.is_empty()
  }
}

// Both forms have the wrong sign for x[0], and the transposed one also ignores the last input.
fn spoiled_check(formula: Formula, points: [List<F64>], options: Options) -> Report {
  check(
    x => formula.values(x),
    (x, v) => formula.forward(x, [-v[0]][..] + v[1..]),
    (x, w) => {
      var slopes = formula.transposed(x, w)
      slopes[0] = -slopes[0]
      slopes[x.size - 1] = 0.0
      slopes
    },
    points,
    options,
  )
}

test "under any budget, a point has the entries that it has with no limit, or is unfinished and has none" {
  var rng = random.new(each(0..60))
  formula = random_formula(Operation.all, edit rng)
  point = random_point(formula.inputs, edit rng)
  options = Options { bounds: random_bounds(point, edit rng), one_by_one: each(false, true) }
  full = spoiled_check(formula, [point, point], options)
  for tenths in 0..=10 {
    budget = full.evaluations * tenths / 10
    found = spoiled_check(formula, [point, point], Options { ..options, budget })
    for index, cut in found.points {
      if cut.doubts.has(:out_of_budget) {
        expect cut.entries.is_empty() and cut.verdict() is :nonsmooth | :inconclusive
      } else {
        expect cut.verdict() == full.points[index].verdict()
        expect cut.entries.map(entry => (entry.form, entry.output, entry.input))
          == full.points[index].entries.map(entry => (entry.form, entry.output, entry.input))
      }
    }
  }
}
