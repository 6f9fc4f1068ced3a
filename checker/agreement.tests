import random
import ../tests/matrices { Matrix, columns_of, product }
import ./direction { group_axes }
import ./judge { Tolerance }

// Compares the forms of two matrices, and returns what was found and the number of calls.
fn compare(forward: Matrix, transposed: Matrix) -> (Mismatch, Int) {
  var rng = random.new(1), calls = 0
  point = List.filled(forward[0].size, 1.0)
  tolerance = Tolerance { relative: 1e-5, absolute: 1e-6 }
  site = Site { point, values: List.filled(forward.size, 0.0), tolerance }
  found = find_mismatch(
    site,
    site.outputs(),
    group_axes(point, [], edit rng)[0].axes,
    none,
    edit rng,
    (call, _, vector) => {
      calls += 1
      if call == :forward {
        product(forward, vector)
      } else {
        product(columns_of(transposed), vector)
      }
    },
  ) else panic("there's no limit")

  (found, calls)
}

fn sample(rows: Size, columns: Size) -> Matrix {
  List.filled_by(rows, i => List.filled_by(columns, j => F64(i * columns + j + 1).sin()))
}

test "forms that agree take three calls" {
  expect compare(sample(30, 50), sample(30, 50))
    == (Mismatch { outputs: [], inputs: [], is_gross: false }, 3)
}

test "halving finds the row and the column of a difference" {
  var other = sample(64, 128)
  other[40][77] = each(0.0, 5.0, F64.nan())
  (found, calls) = compare(sample(64, 128), other)
  is_nan = other[40][77].is_nan()
  expect found == Mismatch {
    outputs: [40],
    inputs: [77],
    is_gross: true,
    may_overflow: is_nan,
    minds_signs: is_nan,
  }

  expect calls == 31
}

test "two entries that have changed places don't cancel out" {
  (found, _) = compare([[1.0, 2.0], [3.0, 4.0]], [[1.0, 3.0], [2.0, 4.0]])
  expect found.outputs == [0, 1] and found.inputs == [0, 1]
}

test "a small output isn't drowned by a large one" {
  (found, _) = compare([[1e20, 1e20], [1.0, 2.0]], [[1e20, 1e20], [1.0, -2.0]])
  expect found.outputs == [1] and found.inputs == [1]
}
