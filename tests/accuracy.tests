// Compares the checker's verdicts with exact Jacobians, mostly those of random formulas.
import derivcheck { Bounds, Form, Options, Report, Slip, check, check_forward, check_gradient }
import random
import ./formulas { Formula, Operation, Step, random_bounds, random_formula, random_point, smooth }

data Case { formula: Formula, point: List<F64>, options: Options }

fn random_case(seed: Int, operations: [Operation]) -> Case {
  var rng = random.new(seed)
  formula = random_formula(operations, edit rng)
  point = random_point(formula.inputs, edit rng)
  Case { formula, point, options: Options { bounds: random_bounds(point, edit rng), seed } }
}

// Checks the exact derivative, with `offset` added to one entry of the forward form.
fn Case.report(self, output: Size = 0, input: Size = 0, offset: F64 = 0.0) -> Report {
  check(
    x => @formula.values(x),
    (x, v) => {
      var slopes = @formula.forward(x, v)
      slopes[output] += offset * v[input]
      slopes
    },
    (x, w) => @formula.transposed(x, w),
    [@point],
    @options,
  )
}

test "the exact derivative of a smooth formula is never blamed" (seed: Int) {
  expect random_case(seed, smooth).report().verdict() is :agrees | :inconclusive
}

test "a slope that's all rounding doesn't set the two forms at odds" {
  expect random_case(each(21059, 83037, 96881), smooth).report().verdict() == :agrees
}

test "nearly every exact derivative agrees" {
  verdicts = List.filled_by(2000, seed => random_case(seed, smooth).report().verdict())
  expect verdicts.all(verdict => verdict is :agrees | :inconclusive)
  expect verdicts.count(verdict => verdict == :inconclusive) <= 2
}

test "single precision inside a formula isn't blamed on its derivative" {
  for seed in 0..1000 {
    expect random_case(seed, smooth + [Operation.round_to_single]).report().verdict() is :agrees
      | :inconclusive
  }
}

test "a kink at or near the point isn't blamed on the derivative" {
  var marked = 0
  for seed in 0..1000 {
    // On a bound a kink has only one side, and then the derivative is held to that side's slope.
    unbounded = Case {
      ..random_case(seed, smooth + [Operation.absolute]),
      options: Options { seed },
    }

    verdict = unbounded.report().verdict()
    expect verdict != :wrong
    if verdict == :nonsmooth { marked += 1 }
  }

  expect marked >= 10
}

test "a planted slip is the only entry that's reported, and its true slope is within the error" {
  var unsure = 0
  for seed in 0..1000 {
    case = random_case(seed, smooth)
    (output, input) = (seed % case.formula.outputs.size, seed % case.formula.inputs)
    truth = case.formula.entry(case.point, output, input)
    offset = if truth.abs() > 1e-3 { truth * [-2.0, -1.0, 0.01, 1.0, 9.0][seed % 5] } else { 0.1 }
    found = case.report(output, input, offset)
    if found.verdict() == :inconclusive {
      unsure += 1
      continue
    }

    [entry] = found.points[0].entries else panic("seed {seed} should have one entry")
    expect (entry.form, entry.output, entry.input) == (:forward, output, input)
    expect entry.measured.value.is_near(truth, entry.measured.error + 1e-12)
  }

  expect unsure <= 1
}

// Checks the exact derivative, with the sign of one entry flipped in the given forms.
fn Case.with_flipped(self, forms: [Form], output: Size, input: Size) -> Report {
  truth = @formula.entry(@point, output, input)
  check(
    x => @formula.values(x),
    (x, v) => {
      var slopes = @formula.forward(x, v)
      if forms.has(:forward) { slopes[output] -= 2.0 * truth * v[input] }
      slopes
    },
    (x, w) => {
      var slopes = @formula.transposed(x, w)
      if forms.has(:transposed) { slopes[input] -= 2.0 * truth * w[output] }
      slopes
    },
    [@point],
    @options,
  )
}

test "a wrong sign is blamed on just the forms that have it, in groups or one by one" {
  forms: List<Form> = each([Form.transposed][..], [Form.forward, :transposed][..])
  one_by_one = each(false, true)
  var planted = 0
  for seed in 0..400 {
    var case = random_case(seed, smooth)
    case.options.one_by_one = one_by_one
    (output, input) = (seed % case.formula.outputs.size, seed % case.formula.inputs)
    if case.formula.entry(case.point, output, input).abs() < 1e-3 { continue }
    planted += 1
    entries = case.with_flipped(forms, output, input).points[0].entries
    expect entries.map(entry => (entry.form, entry.output, entry.input, entry.slip))
      == forms.map(form => (form, Size(output), Size(input), Slip.wrong_sign))
  }

  expect planted >= 100
}

test "noise in a function's values isn't blamed on its derivative" {
  (noise, one_by_one) = (each(1e-14, 1e-11, 1e-8, 1e-6), each(false, true))
  for seed in 0..200 {
    Case { formula, point, options } = random_case(seed, smooth)
    var rng = random.new(seed)
    found = check(
      x => formula.values(x).map(value => value * (1.0 + noise * (2.0 * rng.float() - 1.0))),
      (x, v) => formula.forward(x, v),
      (x, w) => formula.transposed(x, w),
      [point],
      Options { ..options, one_by_one },
    )

    expect found.verdict() is :agrees | :inconclusive
  }
}

// Whether a derivative that leaves out the formula is passed, if the formula is shrunk to `width`
// around `center` and added to an ordinary slope. Shrinking it doesn't change its slopes.
fn is_omission_passed(formula: Formula, point: [F64], center: F64, width: F64) -> Bool {
  found = check_forward(
    x => formula.values(x.map(t => (t - center) / width)).map(value => x.sum() + width * value),
    (_, v) => formula.outputs.map(_ => v.sum()),
    [point.map(t => center + width * t)],
  )

  found.verdict() == :agrees
}

test "an omitted term isn't passed, however short the distance that it acts over" {
  (center, width) =
    each((0.0, 1e-3), (0.0, 1e-9), (0.0, 1e-14), (0.0, 1e-30), (0.3, 1e-7), (1e4, 1e-4))
  var planted = 0
  for seed in 0..200 {
    var rng = random.new(seed)
    formula = random_formula(smooth, edit rng)
    point = List.filled_by(formula.inputs, _ => rng.normal())
    if formula.entry(point, 0, 0).abs() < 0.1 { continue }
    planted += 1
    expect not is_omission_passed(formula, point, center, width)
  }

  expect planted >= 50
}

test "a bound that's close by doesn't let a wrong sign pass in a noisy function" {
  var rng = random.new(each(0..20))
  options = Options { bounds: [Bounds { low: 0.0 }] }
  found =
    check_gradient(x => 1.0 + 1e-3 * x[0] + 1e-6 * rng.float(), _ => [-1e-3], [[1e-12]], options)
  expect found.verdict() != :agrees
}

test "nor does a stiff term that only matters far from the point" {
  found = check_gradient(x => x[0] + 1e20 * x[0] * x[0], _ => [-1.48], [[2.4e-21]])
  expect found.verdict() != :agrees
}

test "noise doesn't get a wrong sign passed, however near a bound the point is" {
  (noise, tolerance) = (each(1e-8, 1e-6, 1e-4), each(1e-5, 1e-2))
  for seed in 0..200 {
    var rng = random.new(seed)
    formula = random_formula(smooth, edit rng)
    point = List.filled_by(formula.inputs, _ => rng.normal())
    truth = formula.entry(point, 0, 0)
    if truth.abs() < 0.1 { continue }
    found = check_forward(
      x => formula.values(x).map(value => value + noise * rng.float()),
      (x, v) => formula.forward(x, [-v[0]][..] + v[1..]),
      [point],
      Options { bounds: point.map(x => Bounds { low: x - 10.0.powi(-(seed % 15)) }), tolerance },
    )

    expect found.verdict() != :agrees
  }
}

test "no stiffness gets a wrong sign passed, where short steps can measure the slope" {
  (stiffness, power) = (10.0.powi(each(0..40)), each(2, 3))
  found = check_gradient(x => (1.0 + stiffness * x[0]).powi(power) / stiffness, _ => [-1.0], [
    [0.3 / stiffness],
  ])
  expect found.verdict() != :agrees
}

test "an omitted bump isn't passed anywhere on its flank" {
  width = each(1e-9, 1e-20)
  bump = Formula {
    inputs: 1,
    steps: [Step { operation: :exponential, a: 0, b: 0, constant: 0.0 }],
    outputs: [1],
  }

  for place in 20..400 {
    expect not is_omission_passed(bump, [F64(place) / 200.0], 0.0, width)
  }
}

test "a wave that's too fast for the shortest step isn't blamed on its derivative" {
  // The coordinate is a time in seconds since 1970, and the wave is at about 500 Hz.
  now = 1.7e9
  found =
    check_gradient(x => (3000.0 * (x[0] - now) + 1.0).sin(), _ => [3000.0 * 1.0.cos()], [[now]])
  expect found.verdict() == :inconclusive
}

test "the exact derivative of a wave isn't blamed, whatever its frequency" {
  (center, offset, trend) = (each(0.0, 0.3, 1.7e9), each(0.0, 300.0), each(0.0, 1.0))
  for seed in 0..200 {
    var rng = random.new(seed)
    (frequency, phase) = (10.0.pow(20.0 * rng.float()), 6.0 * rng.float())
    found = check_gradient(
      x => offset + trend * (x[0] - center) + (frequency * (x[0] - center) + phase).sin(),
      _ => [trend + frequency * phase.cos()],
      [[center]],
    )

    expect found.verdict() != :wrong
  }
}

test "each form is blamed just if it's off by more than the tolerance" {
  shares = [-1.9, -1.1, -0.9, 0.0, 0.2, 0.9, 1.1, 1.9]
  (forward_share, transposed_share, tolerance) =
    (each(shares), each(shares), each(1e-8, 1e-5, 1e-2))
  found = check(
    x => [x[0].sin()],
    (x, v) => [(1.0 + forward_share * tolerance) * x[0].cos() * v[0]],
    (x, w) => [(1.0 + transposed_share * tolerance) * x[0].cos() * w[0]],
    [[0.3]],
    Options { tolerance },
  )

  forms = found.points[0].entries.map(entry => entry.form)
  expect forms.has(:forward) == (forward_share.abs() > 1.0)
  expect forms.has(:transposed) == (transposed_share.abs() > 1.0)
}

test "a little noise on the tread of a stair doesn't get a correct derivative blamed" {
  seed = each(23152, 86878, 173407, 184464, 199541)
  var rng = random.new(seed)
  formula = random_formula(smooth, edit rng)
  point = random_point(formula.inputs, edit rng)
  options = Options { bounds: random_bounds(point, edit rng), seed }
  found = check(
    x => formula.values(x).map(value => value * (1.0 + 1e-8 * (2.0 * rng.float() - 1.0))),
    (x, v) => formula.forward(x, v),
    (x, w) => formula.transposed(x, w),
    [point],
    options,
  )

  expect found.verdict() is :agrees | :inconclusive
}

test "a slope that's rounded to stairs isn't blamed, at any noise, on a bound or off it" {
  for seed in 0..3000 {
    var rng = random.new(seed)
    (at, noise) = (10.0.pow(-8.0 + 4.0 * rng.float()), 10.0.pow(-13.0 + 7.0 * rng.float()))
    found = check_gradient(
      x => (1.0 + x[0] * x[0]).ln() * (1.0 + noise * rng.float()),
      x => [2.0 * x[0] / (1.0 + x[0] * x[0])],
      [[at]],
      Options { bounds: [if seed % 2 == 0 { Bounds { low: at } } else { Bounds {} }] },
    )

    expect found.verdict() is :agrees | :inconclusive
  }
}

test "an output that's all rounding doesn't make a smooth point nonsmooth" {
  expect random_case(-55102784, smooth).report().verdict() is :agrees | :inconclusive
}

test "no leftover from a subtraction excuses a slip in another output" {
  for seed in 0..3000 {
    var rng = random.new(seed)
    leftover = rng.normal() * 10.0.powi(-rng.between(10, 20))
    found = check_forward(x => [x[0] - (x[0] - leftover), x[0]], (_, v) => [0.0, -v[0]], [[0.0]])
    expect found.points[0].entries.map(entry => Int(entry.output)) == [1]
  }
}
