// Cuts checks short, and looks at what's reported for the point that wasn't finished.
import derivcheck { Options, Report, check, check_forward, check_gradient }
import random
import ./formulas { Formula, Operation, random_bounds, random_formula, random_point }
import ./models { curve, curve_forward, ramp, squares, squares_forward }
import ./spy { watched_check }

test "a budget that runs out leaves what was confirmed as suspects, and is never taken for a pass" {
  points = [ramp(8), ramp(8)]
  flipped = [0, 1, 2, 3, 4, 5, 6, 7]
  short = check_forward(squares, (x, v) => squares_forward(x, v, flipped), points, Options {
    budget: 400,
  })

  expect short.points.map(point => point.verdict()) == [:inconclusive, :inconclusive]
  expect short.points[0].doubts is [:suspect(_), :suspect(_), :out_of_budget]
  expect short.points[1].doubts == [:out_of_budget] and short.evaluations == 400

  spent = check_forward(curve, curve_forward, [[1.0, 2.0, 3.0]], Options { budget: each(0, 1, 9) })
  expect spent.verdict() == :inconclusive
}

// The kink in x[0] is so slight that it's only seen after the wrong sign for x[3].
fn slight_kink(options: Options) -> Report {
  check_gradient(
    x => 100.0 * x[1..].sum(t => t * t) + 0.0001 * (x[0] - 1.0).abs(),
    x => [0.0, 200.0 * x[1], 200.0 * x[2], -200.0 * x[3]],
    [[1.0, 0.3, 0.7, 1.7]],
    options,
  )
}

test "no budget turns a slight kink into blame" {
  expect slight_kink(Options {}).verdict() == :nonsmooth
  for budget in 0..=400 {
    found = slight_kink(Options { budget })
    expect found.verdict() != :wrong and found.points[0].entries.is_empty()
    if found.verdict() == :nonsmooth { expect found.points[0].suspects().is_empty() }
  }
}

fn bent(x: [F64]) -> List<F64> { [x[0] * x[1] + x[2], (x[3] - 1e-9).abs()] }

test "wherever the budget runs out, a point with a kink isn't blamed or passed" {
  // The kink is in a tiny coordinate, which is probed after the others.
  found = check(
    bent,
    (_, _) => [7.0, 7.0],
    (_, _) => [7.0, 7.0, 7.0, 7.0],
    [[1.0, 2.0, 3.0, 1e-9]],
    Options { budget: each(0..200), one_by_one: each(false, true) },
  )
  expect found.verdict() is :nonsmooth | :inconclusive
}

test "wherever the budget runs out, a slip isn't passed" {
  formula = Formula { inputs: 3, steps: [], outputs: [0, 2] }
  found = watched_check(formula, [[1.0, 2.0, 3.0]], Options { budget: each(0..200) })
  expect found.verdict() is :wrong | :inconclusive
  expect (found.points[0].entries + found.points[0].suspects()).all(
    entry => (entry.output, entry.input) == (0, 0)
  )
}

fn exact_check(formula: Formula, points: [List<F64>], options: Options) -> Report {
  check(
    x => formula.values(x),
    (x, v) => formula.forward(x, v),
    (x, w) => formula.transposed(x, w),
    points,
    options,
  )
}

test "a budget that's one call short is never taken for a pass, and one that's enough changes nothing" {
  var rng = random.new(each(0..40))
  formula = random_formula(Operation.all, edit rng)
  points = [random_point(formula.inputs, edit rng), random_point(formula.inputs, edit rng)]
  one_by_one = each(false, true)
  full = exact_check(formula, points, Options { one_by_one })
  enough = exact_check(formula, points, Options { one_by_one, budget: full.evaluations })
  expect "{enough}" == "{full}"

  short = exact_check(formula, points, Options { one_by_one, budget: full.evaluations - 1 })
  expect short.points[1].doubts.has(:out_of_budget) and short.points[1].verdict() != :agrees
}

// Both forms have the wrong sign for x[0], and the transposed one also ignores the last input.
fn spoiled_check(formula: Formula, points: [List<F64>], options: Options) -> Report {
  check(
    x => formula.values(x),
    (x, v) => formula.forward(x, [-v[0]][..] + v[1..]),
    (x, w) => {
      var slopes = formula.transposed(x, w)
      slopes[0] = -slopes[0]
      slopes[x.size - 1] = 0.0
      slopes
    },
    points,
    options,
  )
}

test "under any budget, a point has the entries that it has with no limit, or is unfinished and has none" {
  var rng = random.new(each(0..60))
  formula = random_formula(Operation.all, edit rng)
  point = random_point(formula.inputs, edit rng)
  options = Options { bounds: random_bounds(point, edit rng), one_by_one: each(false, true) }
  full = spoiled_check(formula, [point, point], options)
  for tenths in 0..=10 {
    budget = full.evaluations * tenths / 10
    found = spoiled_check(formula, [point, point], Options { ..options, budget })
    for index, cut in found.points {
      if cut.doubts.has(:out_of_budget) {
        expect cut.entries.is_empty() and cut.verdict() is :nonsmooth | :inconclusive
      } else {
        expect cut.verdict() == full.points[index].verdict()
        expect cut.entries.map(entry => (entry.form, entry.output, entry.input))
          == full.points[index].entries.map(entry => (entry.form, entry.output, entry.input))
      }
    }
  }
}

const eight: List<F64> = [0.3, 0.7, 1.1, 1.3, 0.9, 0.4, 1.7, 1.9]

fn negated_squares(points: [List<F64>], options: Options = Options {}) -> Report {
  check_gradient(x => x.sum(t => t * t), x => x.map(t => -2.0 * t), points, options)
}

test "a budget that's one call short turns the entries into suspects, printed in the same order" {
  full = negated_squares([eight])
  expect full.verdict() == :wrong and full.points[0].entries.size == 8
  expect negated_squares([eight], Options { budget: full.evaluations }) == full

  short = negated_squares([eight], Options { budget: full.evaluations - 1 })
  expect short.points[0].entries.is_empty() and short.points[0].suspects() == full.points[0].entries
  expect "{short}" == """
    point 0: inconclusive
      suspect: forward df[0]/dx[0] is -0.6, but measures 0.6: wrong sign?
      suspect: forward df[0]/dx[1] is -1.4, but measures 1.4: wrong sign?
      suspect: forward df[0]/dx[2] is -2.2, but measures 2.2: wrong sign?
      suspect: forward df[0]/dx[3] is -2.6, but measures 2.6: wrong sign?
      suspect: forward df[0]/dx[4] is -1.8, but measures 1.8: wrong sign?
      suspect: forward df[0]/dx[5] is -0.8, but measures 0.8: wrong sign?
      suspect: forward df[0]/dx[6] is -3.4, but measures 3.4: wrong sign?
      suspect: forward df[0]/dx[7] is -3.8, but measures 3.8: wrong sign?
      the budget ran out before this point was finished
    verdict: inconclusive, after {full.evaluations - 1} evaluations
    """
}

test "a point that was finished keeps its entries when the next is cut short" {
  alone = negated_squares([eight])
  found = negated_squares([eight, eight], Options { budget: alone.evaluations + 100 })
  expect found.points[0].entries == alone.points[0].entries and found.points[0].doubts.is_empty()
  expect found.points.map(point => point.verdict()) == [:wrong, :inconclusive]
  expect found.verdict() == :wrong
}

// It takes two points to tell this factor from a term.
fn odd_factor(options: Options) -> Report {
  check_gradient(x => (1.37 * x[0]).sin(), x => [(1.37 * x[0]).cos()], [[0.3], [0.9]], options)
}

test "a suspect and an entry are evidence for each other's guesses" {
  full = odd_factor(Options {})
  short = odd_factor(Options { budget: full.evaluations - 1 })
  expect full.points.all(point => point.entries is [entry] and entry.slip is :missing_factor(_))
  expect short.points[0] == full.points[0] and short.points[1].suspects() == full.points[1].entries
}
