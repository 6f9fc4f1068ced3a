// Tests that the forms are linear, since their entries are only read at unit vectors.
import random { Rng }
import ./agreement { doubt_forward, doubt_transposed }
import ./direction { Axis, Direction }
import ./pairs { PairId }
import ./report { PointReport, adds_only_confirmed }
import ./site { Ask, Site }

// The forward form has to add up over `parts`.
pub fn test_linearity<E>(edit report: PointReport, site: Site, parts: [Direction], ask: Ask<E>) {
  claim adds_only_confirmed(report, old report)

  // An entry that isn't finite spoils its whole output, and has been reported already.
  var spoiled =
    Set.of(report.entries.filter(entry => not entry.claimed.is_finite()).map(entry => entry.output))
  unmeasured = report.unmeasured().filter(entry => not entry.claimed.is_finite())
  spoiled.extend(unmeasured.map(entry => entry.output))
  if unmeasured.any(entry => not entry.claimed.is_nan()) { report.doubt(:overflow) }

  // A pair that has reached the limit may have more of those, which weren't looked for.
  unfinished = Set.of(report.full_pairs().map(id => id.output_block))
  found = doubt_forward(site, parts, (output, failure) => {
    is_unfinished = unfinished.has(report.layout.outputs.holding(output))
    not spoiled.has(output) and not (failure == :not_finite and is_unfinished)
  }, ask)

  if found is some(doubt) { report.doubt(doubt) }
}

// The first tests leave out what has been blamed, and stop at the first doubt. That's enough for a
// point's verdict, but not for a pair's. So this tests the pairs that would agree, apart from the
// rest.
pub fn retest_linearity<E>(
  edit report: PointReport,
  site: Site,
  parts: [Direction],
  has_transposed: Bool,
  edit rng: Rng,
  ask: Ask<E>,
) {
  claim adds_only_confirmed(report, old report)

  retest_forward(edit report, site, parts, ask)
  if has_transposed {
    retest_transposed(edit report, site, parts.flat_map(part => part.axes), edit rng, ask)
  }
}

fn retest_forward<E>(edit report: PointReport, site: Site, parts: [Direction], ask: Ask<E>) {
  claim adds_only_confirmed(report, old report)

  layout = copy report.layout
  has_stopped = report.doubts.any(doubt => doubt is :not_linear(_))
  for output_block in layout.outputs.numbers() {
    all = layout.inputs.numbers()
    clear = Set.of(all.filter(input_block => {
      not report.faults(PairId { form: :forward, output_block, input_block })
    }))

    if clear.size == all.size and not has_stopped { continue }
    kept = parts.filter_map(part => part.only(input => clear.has(layout.inputs.holding(input))))
    if doubt_forward(site, kept, (output, _) => layout.outputs.holding(output) == output_block, ask)
        is some(doubt) {
      report.doubt(doubt)
    }
  }
}

fn retest_transposed<E>(
  edit report: PointReport,
  site: Site,
  axes: [Axis],
  edit rng: Rng,
  ask: Ask<E>,
) {
  claim adds_only_confirmed(report, old report)

  // Input blocks share a test if the same output blocks are clear for them.
  layout = copy report.layout
  var tests = Map<List<Size>, List<Axis>>()
  for input_block, block_axes in axes.group_by(axis => layout.inputs.holding(axis.input)) {
    clear = layout.outputs.numbers().filter(output_block => {
      not report.faults(PairId { form: :transposed, output_block, input_block })
    })

    if not clear.is_empty() { tests.get_or_insert(clear, []).extend(block_axes) }
  }

  for clear, tested in tests {
    outputs = clear.flat_map(block => layout.outputs.members(block, site.values.size))
    if doubt_transposed(site, outputs, tested, edit rng, ask) is some(doubt) { report.doubt(doubt) }
  }
}
