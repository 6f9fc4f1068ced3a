// Tests the forward form, J v, against the transposed form, Jᵀ w, without calling the function. If
// both have the same J, then w · J v equals Jᵀ w · v for any v and w.
import random { Rng }
import ./blocks { Limit }
import ./direction { Axis, could_overflow, random_size }
import ./judge { Tolerance, claim_rounding }
import ./linearity { negates_with }
import ./site { Ask, Site }
import ./vectors { dot, keep_only }

// The rows and columns in which the two forms differ by more than rounding. `is_gross` says that
// the two products differed by more than the tolerance, and `may_overflow` that just the transposed
// one wasn't finite. `minds_signs` says that negating the transposed form's weights didn't just
// negate its result.
pub data Mismatch {
  outputs: List<Size>,
  inputs: List<Size>,
  is_gross: Bool,
  may_overflow: Bool = false,
  minds_signs: Bool = false,
}

// Halves w to find the rows, and v to find the columns. If the forms agree, it takes three calls.
// It returns none once more than `limit` rows or columns are plainly off.
pub fn find_mismatch<E>(
  site: Site,
  tested: [Size],
  axes: [Axis],
  limit: Limit?,
  edit rng: Rng,
  ask: Ask<E>,
) -> Mismatch? {
  claim if succeeds and limit is none { result is not none }

  var v = site.weights_of(axes), pushed = site.forward(v, ask)
  if not pushed.all(slope => slope.is_finite()) and could_overflow(axes) {
    v = site.weights_of(axes.map(axis => axis.shortened(axes.size)))
    pushed = site.forward(v, ask)
  }

  var w = List.filled(pushed.size, 0.0)
  for output in tested {
    w[output] = output_weight(pushed[output], site.tolerance.absolute, edit rng)
  }

  pulled = site.transposed(w, ask)

  // The products only try one sign of each weight, and a form may be right for just that one.
  minds_signs = not negates_with(site, axes, w, pulled, ask)

  if imbalance(w, pushed, v, pulled) <= claim_rounding {
    return Mismatch { outputs: [], inputs: [], is_gross: false, minds_signs }
  }

  // Two correct forms may differ by the absolute tolerance in an entry, and by rounding in each
  // row.
  Tolerance { relative, absolute } = site.tolerance
  (longest, rounding) =
    (v.map(weight => weight.abs()).max() else 0.0, claim_rounding * F64(tested.size))
  outputs = try failing_alone(tested, limit, group => {
    part = keep_only(w, group)
    slack = absolute * w[group[0]].abs() * longest + rounding
    difference(part, pushed, v, site.transposed(part, ask), relative, slack)
  })

  weight = outputs.sum(output => w[output].abs())
  inputs = try failing_alone(axes.map(axis => axis.input), limit, group => {
    part = keep_only(v, group)
    slack = absolute * weight * v[group[0]].abs() + rounding
    difference(w, site.forward(part, ask), part, pulled, relative, slack)
  })

  // The weights bring each output's term to about 1, unless its slope is negligible. Then it may be
  // all rounding, which the two forms needn't share.
  is_gross =
    imbalance(w, pushed, v, pulled, least_size: 1.0) > max(site.tolerance.relative, claim_rounding)
  may_overflow = dot(w, pushed).1.is_finite() and not dot(v, pulled).1.is_finite()
  Mismatch { outputs, inputs, is_gross, may_overflow, minds_signs }
}

// Each output is weighed against its own slope, or the large ones would drown the small.
fn output_weight(slope: F64, least_slope: F64, edit rng: Rng) -> F64 {
  size = max(slope.abs(), least_slope)
  weight = random_size(edit rng) * if rng.chance(0.5) { 1.0 } else { -1.0 }
  if 1e-100 < size < F64.infinity() { weight / size } else { weight }
}

// How far w · pushed is from v · pulled, as a part of the size of their terms.
fn imbalance(w: [F64], pushed: [F64], v: [F64], pulled: [F64], least_size: F64 = 0.0) -> F64 {
  ((forward, forward_size), (backward, backward_size)) = (dot(w, pushed), dot(v, pulled))
  size = max(forward_size + backward_size, least_size)
  if not size.is_finite() { return F64.infinity() }
  if size == 0.0 { 0.0 } else { (forward - backward).abs() / size }
}

// A plain difference in one row or column is more than two correct forms can have. So a correct
// derivative is never given up on, and takes the same calls with a limit as without.
type Difference = rounding | slight | plain

fn difference(
  w: [F64],
  pushed: [F64],
  v: [F64],
  pulled: [F64],
  relative: F64,
  slack: F64,
) -> Difference {
  share = imbalance(w, pushed, v, pulled)
  if not (share > claim_rounding) { return :rounding }
  size = dot(w, pushed).1 + dot(v, pulled).1
  if size.is_finite() and share <= 2.0 * (relative + slack / size) { :slight } else { :plain }
}

// Halves each group that differs, and returns the items that differ by themselves, or none if more
// than `limit` of them do so plainly.
fn failing_alone<E>(
  items: [Size],
  limit: Limit?,
  difference_in: fn([Size]) -> Difference fails E,
) -> List<Size>? {
  claim if succeeds and limit is none { result is not none }

  var found = List<Size>(), plain = 0, pending: List<(Int, Int)> = [(0, items.size)]
  while pending.pop() is some((start, end)) {
    how = difference_in(items[start..end])
    if how == :rounding { continue }
    if end - start == 1 {
      if how == :plain { plain += 1 }
      if limit is some(most) and plain > most { return none }
      found.push(items[start])
    } else {
      middle = (start + end) / 2
      pending.extend([(middle, end), (start, middle)])
    }
  }

  found
}
