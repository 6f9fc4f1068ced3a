// Tests that the forms are linear, since their entries are only read at unit vectors.
import random { Rng }
import ./direction { Axis, Direction, axes_of, could_overflow }
import ./judge { claim_rounding }
import ./pairs { PairId }
import ./report { Doubt, PointReport, adds_only_confirmed }
import ./site { Ask, Site }
import ./vectors { keep_only, random_size }

// The forward form has to add up over `parts`.
pub fn test_linearity<E>(edit report: PointReport, site: Site, parts: [Direction], ask: Ask<E>) {
  claim adds_only_confirmed(report, old report)

  // An entry that isn't finite spoils its whole output, and has been reported already.
  var spoiled =
    Set.of(report.entries.filter(entry => not entry.claimed.is_finite()).map(entry => entry.output))
  unmeasured = report.unmeasured().filter(entry => not entry.claimed.is_finite())
  spoiled.extend(unmeasured.map(entry => entry.output))
  if unmeasured.any(entry => not entry.claimed.is_nan()) { report.doubt(:overflow) }

  // A pair that has reached the limit may have more of those, which weren't looked for.
  unfinished = Set.of(report.full_pairs().map(id => id.output_block))
  found = doubt_forward(site, parts, (output, failure) => {
    is_unfinished = unfinished.has(report.layout.outputs.holding(output))
    not spoiled.has(output) and not (failure == :not_finite and is_unfinished)
  }, ask)

  if found is some(doubt) { report.doubt(doubt) }
}

// The first tests leave out what has been blamed, and stop at the first doubt. That's enough for a
// point's verdict, but not for a pair's. So this tests the pairs that would agree, apart from the
// rest.
pub fn retest_linearity<E>(
  edit report: PointReport,
  site: Site,
  parts: [Direction],
  has_transposed: Bool,
  edit rng: Rng,
  ask: Ask<E>,
) {
  claim adds_only_confirmed(report, old report)

  retest_forward(edit report, site, parts, ask)
  if has_transposed {
    retest_transposed(edit report, site, axes_of(parts), edit rng, ask)
  }
}

fn retest_forward<E>(edit report: PointReport, site: Site, parts: [Direction], ask: Ask<E>) {
  claim adds_only_confirmed(report, old report)

  layout = copy report.layout
  has_stopped = report.doubts.any(doubt => doubt is :not_linear(_))
  for output_block in layout.outputs.numbers() {
    all = layout.inputs.numbers()
    clear = Set.of(all.filter(input_block => {
      not report.faults(PairId { form: :forward, output_block, input_block })
    }))

    if clear.size == all.size and not has_stopped { continue }
    kept = parts.filter_map(part => part.only(input => clear.has(layout.inputs.holding(input))))
    if doubt_forward(site, kept, (output, _) => layout.outputs.holding(output) == output_block, ask)
        is some(doubt) {
      report.doubt(doubt)
    }
  }
}

fn retest_transposed<E>(
  edit report: PointReport,
  site: Site,
  axes: [Axis],
  edit rng: Rng,
  ask: Ask<E>,
) {
  claim adds_only_confirmed(report, old report)

  // Input blocks share a test if the same output blocks are clear for them.
  layout = copy report.layout
  var tests = Map<List<Size>, List<Axis>>()
  for input_block, block_axes in axes.group_by(axis => layout.inputs.holding(axis.input)) {
    clear = layout.outputs.numbers().filter(output_block => {
      not report.faults(PairId { form: :transposed, output_block, input_block })
    })

    if not clear.is_empty() { tests.get_or_insert(clear, []).extend(block_axes) }
  }

  for clear, tested in tests {
    outputs = clear.flat_map(block => layout.outputs.members(block, site.values.size))
    if doubt_transposed(site, outputs, tested, edit rng, ask) is some(doubt) { report.doubt(doubt) }
  }
}

// How a test of linearity failed. A number that isn't finite may only have overflowed, so the test
// is made again with a vector that's too short for that.
type Failure = differs | not_finite

fn failure_of(a: F64, b: F64) -> Failure {
  if a.is_finite() and b.is_finite() { :differs } else { :not_finite }
}

// Tests that the forward form is linear, as far as `counts` says that a failure in an output does.
fn doubt_forward<E>(
  site: Site,
  parts: [Direction],
  counts: fn(Size, Failure) -> Bool,
  ask: Ask<E>,
) -> Doubt? {
  claim if succeeds and result is some(doubt) { doubt is :not_linear(_) | :overflow }

  var failures =
    find_nonlinear(site, parts, ask).filter((output, failure) => counts(output, failure))
  axes = axes_of(parts)
  if failures.any((_, failure) => failure == :not_finite) and could_overflow(axes) {
    short = parts.map(part => Direction { axes: part.axes.map(axis => axis.shortened(axes.size)) })
    again = find_nonlinear(site, short, ask)
    failures.retain((output, failure) => failure == :differs or again.has(output))
    if failures.is_empty() { return :overflow }
  }

  :not_linear(try failures.keys().first())
}

// Returns the outputs for which the forward form doesn't scale with its vector, or doesn't add up
// over the `parts` that were probed separately. A lone coordinate is only probed along its unit
// vector, so a form that forgot to multiply by v, or that overwrites a sum, would pass that probe.
fn find_nonlinear<E>(site: Site, parts: [Direction], ask: Ask<E>) -> Map<Size, Failure> {
  var found = Map<Size, Failure>(), sums = List.filled(site.values.size, Sum {})
  for part in parts {
    v = site.weights_of(part.axes)
    once = site.forward(v, ask)
    scale = test_scale(once)
    scaled = site.forward(v.map(x => scale * x), ask).map(slope => slope / scale)
    for output, slope in once {
      if not is_same(slope, scaled[output], site.tolerance.relative) {
        note(edit found, output, failure_of(slope, scaled[output]))
      }

      sums[output].add(slope)
    }
  }

  if parts.size > 1 {
    v = site.weights_of(axes_of(parts))

    // A part's slope can be all rounding, if its own terms cancel.
    slack = site.tolerance.absolute * v.sum(weight => weight.abs())
    for output, slope in site.forward(v, ask) {
      if slope.is_nan() or sums[output].rules_out(slope, site.tolerance.relative, slack) {
        note(edit found, output, failure_of(slope, sums[output].total))
      }
    }
  }

  found
}

// An overflow in one test doesn't excuse a difference in another.
fn note(edit found: Map<Size, Failure>, output: Size, failure: Failure) {
  if found.get(output) != :differs { found[output] = failure }
}

// The same tests for the transposed form, whose entries are only read at unit vectors too.
pub fn doubt_transposed<E>(
  site: Site,
  outputs: [Size],
  axes: [Axis],
  edit rng: Rng,
  ask: Ask<E>,
) -> Doubt? {
  claim if succeeds and result is some(found) { found is :forms_disagree | :overflow }

  var w = List.filled(site.values.size, 0.0)
  for output in outputs { w[output] = random_size(edit rng) / 2.0 }

  // The second vector is too short to overflow.
  var doubt: Doubt? = none
  for divisor in [1.0, F64(outputs.size)] {
    failure = test_transposed(site, axes, w.map(weight => weight / divisor), ask) else return doubt
    if failure == :differs or outputs.size == 1 { break }
    doubt = :overflow
  }

  :forms_disagree
}

fn test_transposed<E>(site: Site, axes: [Axis], w: [F64], ask: Ask<E>) -> Failure? {
  once = site.transposed(w, ask)
  scale = test_scale(once)
  scaled = site.transposed(w.map(x => scale * x), ask).map(slope => slope / scale)
  for axis in axes {
    if not is_same(once[axis.input], scaled[axis.input], site.tolerance.relative) {
      return failure_of(once[axis.input], scaled[axis.input])
    }
  }

  // The outputs are split by each bit of their index in turn, so that any two are parted once.
  slack = site.tolerance.absolute + claim_rounding * axes.sum(axis => once[axis.input].abs())
  var bit = 1
  while bit < w.size {
    var sums = List.filled(site.point.size, Sum {})
    for side in [0, bit] {
      half = keep_only(w, site.outputs().filter(output => (output & bit) == side))
      for input, slope in site.transposed(half, ask) { sums[input].add(slope) }
    }

    for axis in axes {
      if sums[axis.input].rules_out(once[axis.input], site.tolerance.relative, slack) {
        return failure_of(once[axis.input], sums[axis.input].total)
      }
    }

    bit *= 2
  }

  none
}

// Whether negating the weights `w` just negates `pulled`, which is the transposed form's result for
// them.
pub fn negates_with<E>(site: Site, axes: [Axis], w: [F64], pulled: [F64], ask: Ask<E>) -> Bool {
  negated = site.transposed(w.map(weight => -weight), ask)
  axes.all(axis => is_same(pulled[axis.input], -negated[axis.input], site.tolerance.relative))
}

// A total, and the size of its terms.
data Sum { total: F64 = 0.0, size: F64 = 0.0 }

fn Sum.add(edit self, term: F64) {
  @total += term
  @size += term.abs()
}

// A sum whose terms aren't finite rules nothing out.
fn Sum.rules_out(self, total: F64, tolerance: F64, slack: F64) -> Bool {
  @size.is_finite() and not total.is_near(@total, (tolerance + claim_rounding) * @size + slack)
}

// Doubling is exact, so a linear form gives the same digits however much it cancels. So is
// halving, which is for slopes that would overflow.
fn test_scale(slopes: [F64]) -> F64 {
  if slopes.any(slope => slope.is_finite() and not (2.0 * slope).is_finite()) { -0.5 } else { -2.0 }
}

// It's false for a NaN, which shows nothing. Two slopes that overflowed only need the right signs.
fn is_same(once: F64, again: F64, tolerance: F64) -> Bool {
  if not once.is_finite() { return again == once }
  once.is_near(again, tolerance * once.abs() + F64.smallest_normal())
}
