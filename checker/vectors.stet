// Arithmetic on the vectors that the two forms take and return.

// Returns the product and the size of its terms. A weight of zero leaves its term out, even a NaN.
pub fn dot(weights: [F64], slopes: [F64]) -> (F64, F64) {
  var sum = 0.0, size = 0.0
  for i, weight in weights {
    if weight == 0.0 { continue }
    sum += weight * slopes[i]
    size += (weight * slopes[i]).abs()
  }

  (sum, size)
}

// The other weights become zero.
pub fn keep_only(vector: [F64], kept: [Size]) -> List<F64> {
  var part = List.filled(vector.size, 0.0)
  for index in kept { part[index] = vector[index] }
  part
}
