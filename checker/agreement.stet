// Tests the forward form, J v, against the transposed form, Jᵀ w, without calling the function. If
// both have the same J, then w · J v equals Jᵀ w · v for any v and w.
import random { Rng }
import ./blocks { Limit }
import ./direction { Axis, could_overflow }
import ./halving { Outcome, failing_alone }
import ./judge { Tolerance, claim_rounding }
import ./linearity { negates_with }
import ./report { Verdict }
import ./site { Ask, Site }
import ./vectors { dot, keep_only, random_weight }

// The rows and columns in which the two forms differ by more than rounding. `is_gross` says that
// the two products differed by more than the tolerance, and `may_overflow` that just the transposed
// one wasn't finite. `minds_signs` says that negating the transposed form's weights didn't just
// negate its result.
pub data Mismatch {
  outputs: List<Size>,
  inputs: List<Size>,
  is_gross: Bool,
  may_overflow: Bool = false,
  minds_signs: Bool = false,
}

// What the products showed, beyond the entries in which the forms differ.
pub type Leftover =
  | nothing
  | difference    // They differed, but rounding or those entries may be why.
  | disagreement  // They were far apart, though no entry differs.
  | overflow      // Just the transposed one wasn't finite, though no entry differs.

pub fn Mismatch.leftover(self, does_entry_differ: Bool) -> Leftover {
  if @is_gross and not does_entry_differ {
    return if @may_overflow { :overflow } else { :disagreement }
  }

  is_exact = @outputs.is_empty() and @inputs.is_empty() and not @is_gross and not @minds_signs
  if is_exact { :nothing } else { :difference }
}

// Whether the transposed form has to be tested for linearity. If every entry passed, the forms
// should only have differed by rounding or within the tolerance. And a product that wasn't finite
// only overflowed if the form is linear.
pub fn Leftover.needs_test(self, verdict: Verdict) -> Bool {
  self == :overflow or (self == :difference and verdict == :agrees)
}

// Halves w to find the rows, and v to find the columns. If the forms agree, it takes three calls.
// It returns none once more than `limit` rows or columns are plainly off.
pub fn find_mismatch<E>(
  site: Site,
  tested: [Size],
  axes: [Axis],
  limit: Limit?,
  edit rng: Rng,
  ask: Ask<E>,
) -> Mismatch? {
  claim if succeeds and limit is none { result is not none }

  var v = site.weights_of(axes), pushed = site.forward(v, ask)
  if not pushed.all(slope => slope.is_finite()) and could_overflow(axes) {
    v = site.weights_of(axes.map(axis => axis.shortened(axes.size)))
    pushed = site.forward(v, ask)
  }

  var w = List.filled(pushed.size, 0.0)
  for output in tested {
    w[output] = output_weight(pushed[output], site.tolerance.absolute, edit rng)
  }

  pulled = site.transposed(w, ask)

  // The products only try one sign of each weight, and a form may be right for just that one.
  minds_signs = not negates_with(site, axes, w, pulled, ask)

  whole = Products(w, pushed, v, pulled)
  if whole.imbalance() <= claim_rounding {
    return Mismatch { outputs: [], inputs: [], is_gross: false, minds_signs }
  }

  // Two correct forms may differ by the absolute tolerance in an entry, and by rounding in each
  // row.
  Tolerance { relative, absolute } = site.tolerance
  (longest, rounding) =
    (v.map(weight => weight.abs()).max() else 0.0, claim_rounding * F64(tested.size))
  too_many = limit.map(most => most + 1)
  rows = failing_alone(tested, too_many, group => {
    part = keep_only(w, group)
    slack = absolute * w[group[0]].abs() * longest + rounding
    Products(part, pushed, v, site.transposed(part, ask)).outcome(relative, slack)
  })

  if rows.has_enough { return none }
  weight = rows.items.sum(output => w[output].abs())
  columns = failing_alone(axes.map(axis => axis.input), too_many, group => {
    part = keep_only(v, group)
    slack = absolute * weight * v[group[0]].abs() + rounding
    Products(w, site.forward(part, ask), part, pulled).outcome(relative, slack)
  })

  if columns.has_enough { return none }

  // The weights bring each output's term to about 1, unless its slope is negligible. Then it may be
  // all rounding, which the two forms needn't share.
  is_gross = whole.imbalance(least_size: 1.0) > max(site.tolerance.relative, claim_rounding)
  may_overflow = whole.forward_size.is_finite() and not whole.transposed_size.is_finite()
  Mismatch { outputs: rows.items, inputs: columns.items, is_gross, may_overflow, minds_signs }
}

// Each output is weighed against its own slope, or the large ones would drown the small.
fn output_weight(slope: F64, least_slope: F64, edit rng: Rng) -> F64 {
  size = max(slope.abs(), least_slope)
  weight = random_weight(edit rng)
  if 1e-100 < size < F64.infinity() { weight / size } else { weight }
}

// How far w · J v is from Jᵀ w · v, and the size of each one's terms.
data Products { gap: F64, forward_size: F64, transposed_size: F64 }

fn Products.new(w: [F64], pushed: [F64], v: [F64], pulled: [F64]) -> Products {
  ((forward, forward_size), (transposed, transposed_size)) = (dot(w, pushed), dot(v, pulled))
  Products { gap: (forward - transposed).abs(), forward_size, transposed_size }
}

fn Products.size(self) -> F64 { @forward_size + @transposed_size }

// The gap, as a part of the size of the terms.
fn Products.imbalance(self, least_size: F64 = 0.0) -> F64 {
  size = max(@size(), least_size)
  if not size.is_finite() { return F64.infinity() }
  if size == 0.0 { 0.0 } else { @gap / size }
}

// A plain difference in one row or column is more than two correct forms can have. So a correct
// derivative is never given up on, and takes the same calls with a limit as without.
fn Products.outcome(self, relative: F64, slack: F64) -> Outcome {
  share = @imbalance()
  if not (share > claim_rounding) { return :passes }
  is_slight = @size().is_finite() and share <= 2.0 * (relative + slack / @size())
  if is_slight { :fails_slightly } else { :fails_plainly }
}
