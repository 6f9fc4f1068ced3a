// Spoils one sum in a matrix product, in ways that leave it right for every unit vector.
import derivcheck { Bounds, Options, Verdict, check, check_forward }
import random

type Fault = overwrites | keeps_largest | squares_weight | drops_sign

// The product of a row and a vector, with the fault if there is one.
fn product(row: [F64], vector: [F64], fault: Fault?) -> F64 {
  var sum = 0.0
  for i, weight in vector {
    term = row[i] * weight
    if term == 0.0 { continue }
    sum = match fault {
      none => sum + term
      some(:overwrites) => term
      some(:keeps_largest) => if term.abs() > sum.abs() { term } else { sum }
      some(:squares_weight) => sum + term * weight
      some(:drops_sign) => sum + row[i] * weight.abs()
    }
  }

  sum
}

// Only the first row has the fault.
fn apply(matrix: [List<F64>], vector: [F64], fault: Fault?) -> List<F64> {
  List.filled_by(matrix.size, i => product(matrix[i], vector, if i == 0 { fault } else { none }))
}

test "a form that's only right for unit vectors isn't passed, and a linear one is" {
  (fault, one_by_one) = (each(Fault.all), each(false, true))
  var rng = random.new(each(0..25))
  (inputs, outputs) = (rng.between(2, 4), [2, 3, 200][rng.below(3)])

  // The first column has two entries, and the outputs past those depend on the other inputs.
  matrix = List.filled_by(outputs, output => {
    List.filled_by(inputs, input => if output > 1 and input == 0 { 0.0 } else { 1.0 + rng.float() })
  })

  columns = List.filled_by(inputs, input => matrix.map(row => row[input]))

  // Tiny coordinates and those on a bound are in groups of their own.
  points = [List.filled_by(inputs, _ => [0.0, 1e-12, 0.7][rng.below(3)])]
  bounds = points[0].map(x => if x == 0.0 { Bounds { low: 0.0 } } else { Bounds {} })
  options = Options { bounds, one_by_one, tolerance: [1e-5, 1e-2][rng.below(2)] }
  for planted in [none, some(fault)] {
    forward = check_forward(
      x => apply(matrix, x, none),
      (_, v) => apply(matrix, v, planted),
      points,
      options,
    )
    transposed = check(
      x => apply(matrix, x, none),
      (_, v) => apply(matrix, v, none),
      (_, w) => apply(columns, w, planted),
      points,
      options,
    )

    expected: Verdict = if planted is none { :agrees } else { :inconclusive }
    expect (forward.verdict(), transposed.verdict()) == (expected, expected)
  }
}
