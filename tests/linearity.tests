// Checks forms that are right for every unit vector, but aren't linear.
import derivcheck {
  Block, Bounds, Form, Options, Report, Verdict, check, check_forward, check_gradient,
}
import random
import ./matrices { columns_of, product }
import ./models { blamed, quadrant, ramp, squares }

test "a forward form that ignores its direction isn't passed" {
  found = check_forward(x => [x[0].sin()], (x, _) => [x[0].cos()], [[1.0]])
  expect found.points[0].doubts == [:not_linear(0)]
}

test "a forward form that's NaN for all but a unit vector isn't passed" {
  root = check_forward(x => [x[0].sin()], (x, v) => [x[0].cos() * v[0].sqrt()], [[1.0]])
  expect root.points[0].doubts == [:not_linear(0)]

  unit_only =
    check_forward(x => [x[0]], (_, v) => [if v[0] == 1.0 { 1.0 } else { F64.nan() }], [[1.0]])
  expect unit_only.points[0].doubts == [:not_linear(0)]
}

test "neither a NaN entry nor an overflow is taken for a form that isn't linear" {
  found = check_forward(x => [x[0]], (_, v) => [F64.nan() * v[0]], [[1.0]])
  expect blamed(found) == [(:forward, 0, 0)] and found.points[0].doubts.is_empty()
  expect check_gradient(x => x[0].exp(), x => [x[0].exp()], [[707.0]]).verdict() == :agrees
}

test "probing one by one finds a slight term that isn't linear" {
  found = check_forward(
    x => [1e7 * x[0] + x[1]],
    (_, v) => [1e7 * v[0] + v[1] * v[1]],
    [[1.0, 1.0]],
    Options { one_by_one: true },
  )

  expect found.points[0].doubts == [:not_linear(0)]
}

test "a transposed form that ignores its vector isn't passed" {
  found = check(x => [3.0 * x[0]], (_, v) => [3.0 * v[0]], (_, _) => [3.0], [[1.0]])
  expect found.points[0].doubts == [:forms_disagree]
}

test "nor is it passed beside an entry that the forms round differently, or where it's tiny" {
  beside = check(
    x => [3.0 * x[0] + x[1].sin()],
    (x, v) => [3.0 * v[0] + x[1].cos() * v[1]],
    (x, _) => [3.0, (1.0 - x[1].sin().powi(2)).sqrt()],
    [[1.0, 1.5707963267948966]],
  )
  expect beside.points[0].doubts == [:forms_disagree]

  tiny = check(squares, (x, v) => [2.0 * x[0] * v[0]], (x, _) => [2.0 * x[0]], [[1e-13]])
  expect tiny.points[0].doubts == [:forms_disagree]
}

// Adds up two terms as sparse code does, but with `=` in place of `+=`.
fn last_term(weights: [F64]) -> F64 {
  if weights[1] != 0.0 { 2.0 * weights[1] } else { weights[0] }
}

test "a forward form that overwrites its sum isn't passed, even across two groups" {
  found = check_forward(x => [x[0] + 2.0 * x[1]], (_, v) => [last_term(v)], [[0.0, 1.0]], Options {
    bounds: quadrant,
    one_by_one: each(false, true),
  })

  expect found.points[0].doubts == [:not_linear(0)]
}

test "a transposed form that overwrites its sum isn't passed among many outputs" {
  found = check(
    x => [x[0], 2.0 * x[0]][..] + x[1..],
    (_, v) => [v[0], 2.0 * v[0]][..] + v[1..],
    (_, w) => [last_term(w)][..] + w[2..],
    [ramp(300)],
    Options { tolerance: 1e-2, one_by_one: each(false, true) },
  )

  expect found.points[0].doubts == [:forms_disagree]
}

test "nor beside an entry that the forms round differently" {
  found = check(
    x => [x[0], 2.0 * x[0], x[1].sin()],
    (x, v) => [v[0], 2.0 * v[0], x[1].cos() * v[1]],
    (x, w) => [last_term(w), (1.0 - x[1].sin().powi(2)).sqrt() * w[2]],
    [[1.0, 1.5707963267948966]],
  )

  expect found.points[0].doubts == [:forms_disagree]
}

type Fault = overwrites | keeps_largest | squares_weight | drops_sign

// The product of a row and a vector, with the fault.
fn faulty_sum(row: [F64], vector: [F64], fault: Fault) -> F64 {
  var sum = 0.0
  for i, weight in vector {
    term = row[i] * weight
    if term == 0.0 { continue }
    sum = match fault {
      :overwrites => term
      :keeps_largest => if term.abs() > sum.abs() { term } else { sum }
      :squares_weight => sum + term * weight
      :drops_sign => sum + row[i] * weight.abs()
    }
  }

  sum
}

// Only the first row has the fault, if there is one.
fn faulty_product(matrix: [List<F64>], vector: [F64], planted: Fault?) -> List<F64> {
  var sums = product(matrix, vector)
  if planted is some(fault) { sums[0] = faulty_sum(matrix[0], vector, fault) }
  sums
}

test "a form that's only right for unit vectors isn't passed, and a linear one is" {
  (fault, one_by_one) = (each(Fault.all), each(false, true))
  var rng = random.new(each(0..25))
  (inputs, outputs) = (rng.between(2, 4), [2, 3, 200][rng.below(3)])

  // The first column has two entries, and the outputs past those depend on the other inputs.
  matrix = List.filled_by(outputs, output => {
    List.filled_by(inputs, input => if output > 1 and input == 0 { 0.0 } else { 1.0 + rng.float() })
  })

  columns = columns_of(matrix)

  // Tiny coordinates and those on a bound are in groups of their own.
  points = [List.filled_by(inputs, _ => [0.0, 1e-12, 0.7][rng.below(3)])]
  bounds = points[0].map(x => if x == 0.0 { Bounds { low: 0.0 } } else { Bounds {} })
  options = Options { bounds, one_by_one, tolerance: [1e-5, 1e-2][rng.below(2)] }
  for planted in [none, some(fault)] {
    forward = check_forward(
      x => product(matrix, x),
      (_, v) => faulty_product(matrix, v, planted),
      points,
      options,
    )
    transposed = check(
      x => product(matrix, x),
      (_, v) => product(matrix, v),
      (_, w) => faulty_product(columns, w, planted),
      points,
      options,
    )

    expected: Verdict = if planted is none { :agrees } else { :inconclusive }
    expect (forward.verdict(), transposed.verdict()) == (expected, expected)
  }
}

// Checks a square, a product and a ReLU layer. Each transposed form is exact, or else mishandles
// negative weights.
fn backward_passes(is_exact: Bool, options: Options) -> List<Report> {
  [
    check(
      x => [x[0] * x[0]],
      (x, v) => [2.0 * x[0] * v[0]],
      (x, w) => [2.0 * x[0] * if is_exact { w[0] } else { max(w[0], 0.0) }],
      [[0.7]],
      options,
    ),
    check(
      x => [x[0] * x[1]],
      (x, v) => [x[1] * v[0] + x[0] * v[1]],
      (x, w) => [x[1], x[0]][..].map(t => t * if is_exact { w[0] } else { w[0].abs() }),
      [[0.7, 1.3]],
      options,
    ),
    check(
      x => x.map(t => max(t, 0.0)),
      (x, v) => List.filled_by(5, i => if x[i] > 0.0 { v[i] } else { 0.0 }),
      (x, w) => List.filled_by(5, i => if x[i] > 0.0 and (is_exact or w[i] > 0.0) {
        w[i]
      } else {
        0.0
      }),
      [[0.7, -1.3, 0.4, -0.2, -0.9]],
      options,
    ),
  ]
}

test "a transposed form that drops negative weights is doubted, for every seed" {
  options = Options { seed: each(0..100), one_by_one: each(false, true) }
  expect backward_passes(is_exact: true, options).all(found => found.verdict() == :agrees)
  for found in backward_passes(is_exact: false, options) {
    expect found.verdict() == :inconclusive and found.points[0].doubts == [:forms_disagree]
  }
}

test "neither form is passed if any one entry is wrong for just one sign of its weight" {
  (form, sign, factor) = (each(Form.all), each(-1.0, 1.0), each(0.0, -1.0, 0.01, 2.0))
  var rng = random.new(each(0..40))
  (inputs, outputs) = (rng.between(1, 3), rng.between(1, 3))
  matrix = List.filled_by(outputs, _ => List.filled_by(inputs, _ => 0.5 + rng.float()))
  columns = columns_of(matrix)
  (output, input) = (rng.below(outputs), rng.below(inputs))
  slip = (factor - 1.0) * matrix[output][input]
  found = check(
    x => product(matrix, x),
    (_, v) => {
      var slopes = product(matrix, v)
      if form == :forward and sign * v[input] > 0.0 { slopes[output] += slip * v[input] }
      slopes
    },
    (_, w) => {
      var slopes = product(columns, w)
      if form == :transposed and sign * w[output] > 0.0 { slopes[input] += slip * w[output] }
      slopes
    },
    [List.filled(inputs, 0.7)],
    Options {
      seed: rng.below(1000),
      one_by_one: rng.chance(0.5),
      inputs: List.filled_by(inputs, i => Block { name: "x{i}", size: 1 }),
      entries_per_pair: if rng.chance(0.5) { 1 } else { none },
    },
  )

  expect found.verdict() is :wrong | :inconclusive
  expect found.points[0].pair(form, "f", "x{input}")?.verdict is some(:wrong | :inconclusive)
}
