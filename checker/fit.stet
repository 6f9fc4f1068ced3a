// Compares what a form claims along one direction with what it's expected to claim there.
import random { Rng }
import ./direction { Direction }
import ./halving { failing_alone }
import ./judge { claim_rounding }
import ./site { Ask, Site }
import ./vectors { dot, random_sign, random_weight }

// The claim for `output` should be within `error` of `value`. That shows nothing if the error is
// more than `leeway`.
pub data Expected { output: Size, value: F64, error: F64, leeway: F64 }

pub fn Expected.unknown(output: Size) -> Expected {
  Expected { output, value: 0.0, error: F64.infinity(), leeway: 0.0 }
}

pub fn Expected.is_met_by(self, claimed: F64) -> Bool {
  @error <= @leeway and claimed.is_near(@value, @error)
}

// Returns the first `most` outputs for which the transposed form doesn't clearly claim what's
// expected. One call tests a random sum of many outputs, and a sum that doesn't pass is halved.
pub fn transposed_misfits<E>(
  site: Site,
  direction: Direction,
  expected: [Expected],
  most: Int,
  edit rng: Rng,
  ask: Ask<E>,
) -> List<Size> {
  v = direction.vector(site.point.size)
  misfits = failing_alone(expected, most, run => {
    if is_sum_met(site, v, run, edit rng, ask) { :passes } else { :fails_plainly }
  })

  misfits.items.map(item => item.output)
}

// Each output is weighed against its own leeway, and their errors together have to be within that.
// So no output can hide behind a steeper one, or behind the noise of the rest.
fn is_sum_met<E>(site: Site, v: [F64], expected: [Expected], edit rng: Rng, ask: Ask<E>) -> Bool {
  var w = List.filled(site.values.size, 0.0), value = 0.0, error = 0.0
  for item in expected {
    (weight, unit) = if expected.size == 1 {
      (random_sign(edit rng), 1.0)
    } else {
      (random_weight(edit rng), item.leeway)
    }

    w[item.output] = weight / unit
    value += w[item.output] * item.value
    error += weight.abs() / unit * item.error
  }

  leeway = if expected is [only] { only.leeway } else { 1.0 }
  if not (error <= leeway) { return false }
  (claimed, size) = dot(v, site.transposed(w, ask))
  size.is_finite() and claimed.is_near(value, error + claim_rounding * size)
}
