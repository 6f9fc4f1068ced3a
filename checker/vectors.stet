// The vectors that the two forms take and return, and the random weights in them.
import random { Rng }

// A weight that's never so small that it hides its entry.
pub fn random_size(edit rng: Rng) -> F64 { 0.5 + 0.5 * rng.float() }

pub fn random_sign(edit rng: Rng) -> F64 {
  if rng.chance(0.5) { 1.0 } else { -1.0 }
}

pub fn random_weight(edit rng: Rng) -> F64 { random_size(edit rng) * random_sign(edit rng) }

// Returns the product and the size of its terms. A weight of zero leaves its term out, even a NaN.
pub fn dot(weights: [F64], slopes: [F64]) -> (F64, F64) {
  var sum = 0.0, size = 0.0
  for i, weight in weights {
    if weight == 0.0 { continue }
    sum += weight * slopes[i]
    size += (weight * slopes[i]).abs()
  }

  (sum, size)
}

// The other weights become zero.
pub fn keep_only(vector: [F64], kept: [Size]) -> List<F64> {
  var part = List.filled(vector.size, 0.0)
  for index in kept { part[index] = vector[index] }
  part
}
