// Tests the forward form, J v, against the transposed form, Jᵀ w, without calling the function. If
// both have the same J, then w · J v equals Jᵀ w · v for any v and w.
import random { Rng }
import ./blocks { Limit }
import ./direction { Axis, Direction, random_size }
import ./judge { Tolerance, claim_rounding }
import ./report { Doubt }
import ./site { Ask, Site }

// The rows and columns in which the two forms differ by more than rounding. `is_gross` says that
// the two products differed by more than the tolerance, and `may_overflow` that just the transposed
// one wasn't finite. `minds_signs` says that negating the transposed form's weights didn't just
// negate its result.
pub data Mismatch {
  outputs: List<Size>,
  inputs: List<Size>,
  is_gross: Bool,
  may_overflow: Bool = false,
  minds_signs: Bool = false,
}

// Halves w to find the rows, and v to find the columns. If the forms agree, it takes three calls.
// It returns none once more than `limit` rows or columns are plainly off.
pub fn find_mismatch<E>(
  site: Site,
  tested: [Size],
  axes: [Axis],
  limit: Limit?,
  edit rng: Rng,
  ask: Ask<E>,
) -> Mismatch? {
  claim if succeeds and limit is none { result is not none }

  var v = site.weights_of(axes), pushed = site.forward(v, ask)
  if not pushed.all(slope => slope.is_finite()) and is_long(axes) {
    v = site.weights_of(axes.map(axis => shortened(axis, axes.size)))
    pushed = site.forward(v, ask)
  }

  var w = List.filled(pushed.size, 0.0)
  for output in tested {
    w[output] = output_weight(pushed[output], site.tolerance.absolute, edit rng)
  }

  pulled = site.transposed(w, ask)

  // The products only try one sign of each weight, and a form may be right for just that one.
  negated = site.transposed(w.map(weight => -weight), ask)
  minds_signs =
    axes.any(axis => not is_same(pulled[axis.input], -negated[axis.input], site.tolerance.relative))

  if imbalance(w, pushed, v, pulled) <= claim_rounding {
    return Mismatch { outputs: [], inputs: [], is_gross: false, minds_signs }
  }

  // Two correct forms may differ by the absolute tolerance in an entry, and by rounding in each
  // row.
  Tolerance { relative, absolute } = site.tolerance
  (longest, rounding) =
    (v.map(weight => weight.abs()).max() else 0.0, claim_rounding * F64(tested.size))
  outputs = try failing_alone(tested, limit, group => {
    part = keep_only(w, group)
    slack = absolute * w[group[0]].abs() * longest + rounding
    difference(part, pushed, v, site.transposed(part, ask), relative, slack)
  })

  weight = outputs.sum(output => w[output].abs())
  inputs = try failing_alone(axes.map(axis => axis.input), limit, group => {
    part = keep_only(v, group)
    slack = absolute * weight * v[group[0]].abs() + rounding
    difference(w, site.forward(part, ask), part, pulled, relative, slack)
  })

  // The weights bring each output's term to about 1, unless its slope is negligible. Then it may be
  // all rounding, which the two forms needn't share.
  is_gross =
    imbalance(w, pushed, v, pulled, least_size: 1.0) > max(site.tolerance.relative, claim_rounding)
  may_overflow = dot(w, pushed).1.is_finite() and not dot(v, pulled).1.is_finite()
  Mismatch { outputs, inputs, is_gross, may_overflow, minds_signs }
}

// A linear form that's finite for each unit vector can't overflow for `count` weights of this size,
// even if they're doubled.
fn safe_weight(count: Size) -> F64 { 0.5 / F64(count) }

fn is_long(axes: [Axis]) -> Bool { axes.any(axis => axis.reach > safe_weight(axes.size)) }

fn shortened(axis: Axis, count: Size) -> Axis {
  Axis { ..axis, weight: axis.weight / axis.reach * min(axis.reach, safe_weight(count)) }
}

// How a test of linearity failed. A number that isn't finite may only have overflowed, so the test
// is made again with a vector that's too short for that.
pub type Failure = differs | not_finite

fn failure_of(a: F64, b: F64) -> Failure {
  if a.is_finite() and b.is_finite() { :differs } else { :not_finite }
}

// Tests that the forward form is linear, as far as `counts` says that a failure in an output does.
pub fn doubt_forward<E>(
  site: Site,
  parts: [Direction],
  counts: fn(Size, Failure) -> Bool,
  ask: Ask<E>,
) -> Doubt? {
  claim if succeeds and result is some(doubt) { doubt is :not_linear(_) | :overflow }

  var failures =
    find_nonlinear(site, parts, ask).filter((output, failure) => counts(output, failure))
  axes = parts.flat_map(part => part.axes)
  if failures.any((_, failure) => failure == :not_finite) and is_long(axes) {
    short = parts.map(part => Direction { axes: part.axes.map(axis => shortened(axis, axes.size)) })
    again = find_nonlinear(site, short, ask)
    failures.retain((output, failure) => failure == :differs or again.has(output))
    if failures.is_empty() { return :overflow }
  }

  :not_linear(try failures.keys().first())
}

// Returns the outputs for which the forward form doesn't scale with its vector, or doesn't add up
// over the `parts` that were probed separately. A lone coordinate is only probed along its unit
// vector, so a form that forgot to multiply by v, or that overwrites a sum, would pass that probe.
fn find_nonlinear<E>(site: Site, parts: [Direction], ask: Ask<E>) -> Map<Size, Failure> {
  var found = Map<Size, Failure>(), sums = List.filled(site.values.size, Sum {})
  for part in parts {
    v = site.weights_of(part.axes)
    once = site.forward(v, ask)
    scale = test_scale(once)
    scaled = site.forward(v.map(x => scale * x), ask).map(slope => slope / scale)
    for output, slope in once {
      if not is_same(slope, scaled[output], site.tolerance.relative) {
        note(edit found, output, failure_of(slope, scaled[output]))
      }

      sums[output].add(slope)
    }
  }

  if parts.size > 1 {
    v = site.weights_of(parts.flat_map(part => part.axes))

    // A part's slope can be all rounding, if its own terms cancel.
    slack = site.tolerance.absolute * v.sum(weight => weight.abs())
    for output, slope in site.forward(v, ask) {
      if slope.is_nan() or sums[output].rules_out(slope, site.tolerance.relative, slack) {
        note(edit found, output, failure_of(slope, sums[output].total))
      }
    }
  }

  found
}

// An overflow in one test doesn't excuse a difference in another.
fn note(edit found: Map<Size, Failure>, output: Size, failure: Failure) {
  if found.get(output) != :differs { found[output] = failure }
}

// The same tests for the transposed form, whose entries are only read at unit vectors too.
pub fn doubt_transposed<E>(
  site: Site,
  outputs: [Size],
  axes: [Axis],
  edit rng: Rng,
  ask: Ask<E>,
) -> Doubt? {
  claim if succeeds and result is some(found) { found is :forms_disagree | :overflow }

  var w = List.filled(site.values.size, 0.0)
  for output in outputs { w[output] = random_size(edit rng) / 2.0 }

  // The second vector is too short to overflow.
  var doubt: Doubt? = none
  for divisor in [1.0, F64(outputs.size)] {
    failure = test_transposed(site, axes, w.map(weight => weight / divisor), ask) else return doubt
    if failure == :differs or outputs.size == 1 { break }
    doubt = :overflow
  }

  :forms_disagree
}

fn test_transposed<E>(site: Site, axes: [Axis], w: [F64], ask: Ask<E>) -> Failure? {
  once = site.transposed(w, ask)
  scale = test_scale(once)
  scaled = site.transposed(w.map(x => scale * x), ask).map(slope => slope / scale)
  for axis in axes {
    if not is_same(once[axis.input], scaled[axis.input], site.tolerance.relative) {
      return failure_of(once[axis.input], scaled[axis.input])
    }
  }

  // The outputs are split by each bit of their index in turn, so that any two are parted once.
  slack = site.tolerance.absolute + claim_rounding * axes.sum(axis => once[axis.input].abs())
  var bit = 1
  while bit < w.size {
    var sums = List.filled(site.point.size, Sum {})
    for side in [0, bit] {
      half = keep_only(w, site.outputs().filter(output => (output & bit) == side))
      for input, slope in site.transposed(half, ask) { sums[input].add(slope) }
    }

    for axis in axes {
      if sums[axis.input].rules_out(once[axis.input], site.tolerance.relative, slack) {
        return failure_of(once[axis.input], sums[axis.input].total)
      }
    }

    bit *= 2
  }

  none
}

// A total, and the size of its terms.
data Sum { total: F64 = 0.0, size: F64 = 0.0 }

fn Sum.add(edit self, term: F64) {
  @total += term
  @size += term.abs()
}

// A sum whose terms aren't finite rules nothing out.
fn Sum.rules_out(self, total: F64, tolerance: F64, slack: F64) -> Bool {
  @size.is_finite() and not total.is_near(@total, (tolerance + claim_rounding) * @size + slack)
}

// Doubling is exact, so a linear form gives the same digits however much it cancels. So is
// halving, which is for slopes that would overflow.
fn test_scale(slopes: [F64]) -> F64 {
  if slopes.any(slope => slope.is_finite() and not (2.0 * slope).is_finite()) { -0.5 } else { -2.0 }
}

// It's false for a NaN, which shows nothing. Two slopes that overflowed only need the right signs.
fn is_same(once: F64, again: F64, tolerance: F64) -> Bool {
  if not once.is_finite() { return again == once }
  once.is_near(again, tolerance * once.abs() + F64.smallest_normal())
}

// Each output is weighed against its own slope, or the large ones would drown the small.
fn output_weight(slope: F64, least_slope: F64, edit rng: Rng) -> F64 {
  size = max(slope.abs(), least_slope)
  weight = random_size(edit rng) * if rng.chance(0.5) { 1.0 } else { -1.0 }
  if 1e-100 < size < F64.infinity() { weight / size } else { weight }
}

// How far w · pushed is from v · pulled, as a part of the size of their terms.
fn imbalance(w: [F64], pushed: [F64], v: [F64], pulled: [F64], least_size: F64 = 0.0) -> F64 {
  ((forward, forward_size), (backward, backward_size)) = (dot(w, pushed), dot(v, pulled))
  size = max(forward_size + backward_size, least_size)
  if not size.is_finite() { return F64.infinity() }
  if size == 0.0 { 0.0 } else { (forward - backward).abs() / size }
}

// A plain difference in one row or column is more than two correct forms can have. So a correct
// derivative is never given up on, and takes the same calls with a limit as without.
type Difference = rounding | slight | plain

fn difference(
  w: [F64],
  pushed: [F64],
  v: [F64],
  pulled: [F64],
  relative: F64,
  slack: F64,
) -> Difference {
  share = imbalance(w, pushed, v, pulled)
  if not (share > claim_rounding) { return :rounding }
  size = dot(w, pushed).1 + dot(v, pulled).1
  if size.is_finite() and share <= 2.0 * (relative + slack / size) { :slight } else { :plain }
}

// Returns the product and the size of its terms. A weight of zero leaves its term out, even a NaN.
pub fn dot(weights: [F64], slopes: [F64]) -> (F64, F64) {
  var sum = 0.0, size = 0.0
  for i, weight in weights {
    if weight == 0.0 { continue }
    sum += weight * slopes[i]
    size += (weight * slopes[i]).abs()
  }

  (sum, size)
}

// Halves each group that differs, and returns the items that differ by themselves, or none if more
// than `limit` of them do so plainly.
fn failing_alone<E>(
  items: [Size],
  limit: Limit?,
  difference_in: fn([Size]) -> Difference fails E,
) -> List<Size>? {
  claim if succeeds and limit is none { result is not none }

  var found = List<Size>(), plain = 0, pending: List<(Int, Int)> = [(0, items.size)]
  while pending.pop() is some((start, end)) {
    how = difference_in(items[start..end])
    if how == :rounding { continue }
    if end - start == 1 {
      if how == :plain { plain += 1 }
      if limit is some(most) and plain > most { return none }
      found.push(items[start])
    } else {
      middle = (start + end) / 2
      pending.extend([(middle, end), (start, middle)])
    }
  }

  found
}

fn keep_only(vector: [F64], kept: [Size]) -> List<F64> {
  var part = List.filled(vector.size, 0.0)
  for index in kept { part[index] = vector[index] }
  part
}
