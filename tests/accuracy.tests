// Compares the checker's verdicts with the exact Jacobians of random formulas.
import derivcheck { Options, Report, check }
import random
import ./formulas { Formula, Operation, random_bounds, random_formula, random_point, smooth }

data Case { formula: Formula, point: List<F64>, options: Options }

fn random_case(seed: Int, operations: [Operation]) -> Case {
  var rng = random.new(seed)
  formula = random_formula(operations, edit rng)
  point = random_point(formula.inputs, edit rng)
  Case { formula, point, options: Options { bounds: random_bounds(point, edit rng), seed } }
}

// Checks the exact derivative, with `offset` added to one entry of the forward form.
fn Case.report(self, output: Size = 0, input: Size = 0, offset: F64 = 0.0) -> Report {
  check(
    x => @formula.values(x),
    (x, v) => {
      var slopes = @formula.forward(x, v)
      slopes[output] += offset * v[input]
      slopes
    },
    (x, w) => @formula.transposed(x, w),
    [@point],
    @options,
  )
}

test "the exact derivative of a smooth formula is never blamed" (seed: Int) {
  expect random_case(seed, smooth).report().verdict() is :agrees | :inconclusive
}

test "a slope that's all rounding doesn't set the two forms at odds" {
  expect random_case(each(21059, 83037, 96881), smooth).report().verdict() == :agrees
}

test "nearly every exact derivative agrees" {
  verdicts = List.filled_by(2000, seed => random_case(seed, smooth).report().verdict())
  expect verdicts.all(verdict => verdict is :agrees | :inconclusive)
  expect verdicts.count(verdict => verdict == :inconclusive) <= 2
}

test "single precision inside a formula isn't blamed on its derivative" {
  for seed in 0..1000 {
    expect random_case(seed, smooth + [Operation.round_to_single]).report().verdict() is :agrees
      | :inconclusive
  }
}

test "a kink at or near the point isn't blamed on the derivative" {
  var marked = 0
  for seed in 0..1000 {
    // On a bound a kink has only one side, and then the derivative is held to that side's slope.
    unbounded = Case {
      ..random_case(seed, smooth + [Operation.absolute]),
      options: Options { seed },
    }

    verdict = unbounded.report().verdict()
    expect verdict != :wrong
    if verdict == :nonsmooth { marked += 1 }
  }

  expect marked >= 10
}

test "a planted slip is the only entry that's reported, and its true slope is within the error" {
  var unsure = 0
  for seed in 0..1000 {
    case = random_case(seed, smooth)
    (output, input) = (seed % case.formula.outputs.size, seed % case.formula.inputs)
    truth = case.formula.entry(case.point, output, input)
    offset = if truth.abs() > 1e-3 { truth * [-2.0, -1.0, 0.01, 1.0, 9.0][seed % 5] } else { 0.1 }
    found = case.report(output, input, offset)
    if found.verdict() == :inconclusive {
      unsure += 1
      continue
    }

    [entry] = found.points[0].entries else panic("seed {seed} should have one entry")
    expect (entry.form, entry.output, entry.input) == (:forward, output, input)
    expect entry.measured.value.is_near(truth, entry.measured.error + 1e-12)
  }

  expect unsure <= 1
}
