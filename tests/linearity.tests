// Spoils one sum in a matrix product, in ways that leave it right for every unit vector.
import derivcheck { Block, Bounds, Form, Options, Report, Verdict, check, check_forward }
import random
import ./matrices { columns_of, product }

type Fault = overwrites | keeps_largest | squares_weight | drops_sign

// The product of a row and a vector, with the fault.
fn faulty_sum(row: [F64], vector: [F64], fault: Fault) -> F64 {
  var sum = 0.0
  for i, weight in vector {
    term = row[i] * weight
    if term == 0.0 { continue }
    sum = match fault {
      :overwrites => term
      :keeps_largest => if term.abs() > sum.abs() { term } else { sum }
      :squares_weight => sum + term * weight
      :drops_sign => sum + row[i] * weight.abs()
    }
  }

  sum
}

// Only the first row has the fault, if there is one.
fn faulty_product(matrix: [List<F64>], vector: [F64], planted: Fault?) -> List<F64> {
  var sums = product(matrix, vector)
  if planted is some(fault) { sums[0] = faulty_sum(matrix[0], vector, fault) }
  sums
}

test "a form that's only right for unit vectors isn't passed, and a linear one is" {
  (fault, one_by_one) = (each(Fault.all), each(false, true))
  var rng = random.new(each(0..25))
  (inputs, outputs) = (rng.between(2, 4), [2, 3, 200][rng.below(3)])

  // The first column has two entries, and the outputs past those depend on the other inputs.
  matrix = List.filled_by(outputs, output => {
    List.filled_by(inputs, input => if output > 1 and input == 0 { 0.0 } else { 1.0 + rng.float() })
  })

  columns = columns_of(matrix)

  // Tiny coordinates and those on a bound are in groups of their own.
  points = [List.filled_by(inputs, _ => [0.0, 1e-12, 0.7][rng.below(3)])]
  bounds = points[0].map(x => if x == 0.0 { Bounds { low: 0.0 } } else { Bounds {} })
  options = Options { bounds, one_by_one, tolerance: [1e-5, 1e-2][rng.below(2)] }
  for planted in [none, some(fault)] {
    forward = check_forward(
      x => product(matrix, x),
      (_, v) => faulty_product(matrix, v, planted),
      points,
      options,
    )
    transposed = check(
      x => product(matrix, x),
      (_, v) => product(matrix, v),
      (_, w) => faulty_product(columns, w, planted),
      points,
      options,
    )

    expected: Verdict = if planted is none { :agrees } else { :inconclusive }
    expect (forward.verdict(), transposed.verdict()) == (expected, expected)
  }
}

// Checks a square, a product and a ReLU layer. Each transposed form is exact, or else mishandles
// negative weights.
fn backward_passes(is_exact: Bool, options: Options) -> List<Report> {
  [
    check(
      x => [x[0] * x[0]],
      (x, v) => [2.0 * x[0] * v[0]],
      (x, w) => [2.0 * x[0] * if is_exact { w[0] } else { max(w[0], 0.0) }],
      [[0.7]],
      options,
    ),
    check(
      x => [x[0] * x[1]],
      (x, v) => [x[1] * v[0] + x[0] * v[1]],
      (x, w) => [x[1], x[0]][..].map(t => t * if is_exact { w[0] } else { w[0].abs() }),
      [[0.7, 1.3]],
      options,
    ),
    check(
      x => x.map(t => max(t, 0.0)),
      (x, v) => List.filled_by(5, i => if x[i] > 0.0 { v[i] } else { 0.0 }),
      (x, w) => List.filled_by(5, i => if x[i] > 0.0 and (is_exact or w[i] > 0.0) {
        w[i]
      } else {
        0.0
      }),
      [[0.7, -1.3, 0.4, -0.2, -0.9]],
      options,
    ),
  ]
}

test "a transposed form that drops negative weights is doubted, for every seed" {
  options = Options { seed: each(0..100), one_by_one: each(false, true) }
  expect backward_passes(is_exact: true, options).all(found => found.verdict() == :agrees)
  for found in backward_passes(is_exact: false, options) {
    expect found.verdict() == :inconclusive and found.points[0].doubts == [:forms_disagree]
  }
}

test "neither form is passed if any one entry is wrong for just one sign of its weight" {
  (form, sign, factor) = (each(Form.all), each(-1.0, 1.0), each(0.0, -1.0, 0.01, 2.0))
  var rng = random.new(each(0..40))
  (inputs, outputs) = (rng.between(1, 3), rng.between(1, 3))
  matrix = List.filled_by(outputs, _ => List.filled_by(inputs, _ => 0.5 + rng.float()))
  columns = columns_of(matrix)
  (output, input) = (rng.below(outputs), rng.below(inputs))
  slip = (factor - 1.0) * matrix[output][input]
  found = check(
    x => product(matrix, x),
    (_, v) => {
      var slopes = product(matrix, v)
      if form == :forward and sign * v[input] > 0.0 { slopes[output] += slip * v[input] }
      slopes
    },
    (_, w) => {
      var slopes = product(columns, w)
      if form == :transposed and sign * w[output] > 0.0 { slopes[input] += slip * w[output] }
      slopes
    },
    [List.filled(inputs, 0.7)],
    Options {
      seed: rng.below(1000),
      one_by_one: rng.chance(0.5),
      inputs: List.filled_by(inputs, i => Block { name: "x{i}", size: 1 }),
      entries_per_pair: if rng.chance(0.5) { 1 } else { none },
    },
  )

  expect found.verdict() is :wrong | :inconclusive
  expect found.points[0].pair(form, "f", "x{input}")?.verdict is some(:wrong | :inconclusive)
}
