// Products of matrices and vectors. Nothing here uses the checker.

// A list of rows.
pub type Matrix = List<List<F64>>

// As in sparse code, a weight of zero leaves its term out, even a NaN.
pub fn weighted(weights: [F64], term: fn(Int) -> F64) -> F64 {
  var sum = 0.0
  for i, weight in weights {
    if weight != 0.0 { sum += weight * term(i) }
  }

  sum
}

pub fn product(matrix: [List<F64>], vector: [F64]) -> List<F64> {
  matrix.map(row => weighted(vector, i => row[i]))
}

pub fn columns_of(matrix: [List<F64>]) -> Matrix {
  List.filled_by(matrix[0].size, column => matrix.map(row => row[column]))
}
