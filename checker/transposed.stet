// Checks the transposed form, once the forward form has been searched. Where the two agree it
// shares the forward form's verdict, and where they don't, a probe of that coordinate decides
// between them.
import random { Rng }
import ./agreement { find_mismatch }
import ./blocks { Limit }
import ./detail { entry_needs_detail }
import ./direction { Axis, Direction }
import ./linearity { doubt_transposed }
import ./pairs { pair_of }
import ./probe { Form, Trial, is_kink_seen, probe }
import ./regions { Region }
import ./report { PointReport, adds_only_confirmed }
import ./search { kink_in }
import ./site { Ask, Site }

// An output and an input.
type Place = (Size, Size)

pub fn blamed_places(report: PointReport) -> Set<(Size, Size)> {
  Set.of(report.entries.map(entry => (entry.output, entry.input)))
}

// `axes` are the region's. It gives up, and returns false with nothing recorded, if the `limit` may
// have stopped the forward form's search there, or if the forms differ in too many places.
pub fn search_transposed<E>(
  edit report: PointReport,
  site: Site,
  region: Region,
  axes: [Axis],
  one_by_one: Bool,
  limit: Limit?,
  edit rng: Rng,
  ask: Ask<E>,
) -> Bool {
  proved require report.kink is none

  claim if is_kink_seen() { report.kink is not none }
  claim adds_only_confirmed(report, old report)
  claim if report.is_clear() { has_every_probe_passed() }
  claim if succeeds and limit is none { result }

  if limit is not none and report.full_pairs().any(id => id.form == :forward and region.has(id)) {
    return false
  }

  tested = region.outputs_of(site, report.layout)
  mismatch = find_mismatch(site, tested, axes, limit, edit rng, ask) else return false
  blamed = blamed_places(report)
    .filter(((output, input)) => region.has(pair_of(report.layout, :forward, output, input)))
  var outputs = Set.of(mismatch.outputs), inputs = Set.of(mismatch.inputs)
  for (output, input) in blamed {
    outputs.add(output)
    inputs.add(input)
  }

  // The products add up all the entries, so a slight one can hide there as it can in a group.
  if one_by_one {
    outputs.extend(tested)
    inputs.extend(axes.map(axis => axis.input))
  }

  forward = forward_entries(site, outputs, inputs, ask)
  judged = judged_places(report)

  // The forward entry may have used up the tolerance, so one that shares its verdict gets little
  // more.
  margin = site.tolerance.relative / 100.0
  var trials = Map<Size, List<Trial>>(), detailed = Set<Size>(), has_disagreement = false
  for output in outputs {
    row = site.row(output, ask)
    for input in inputs {
      place = (output, input)
      (claimed, other) = (row[input], forward.get(place) else 0.0)
      is_same = other.is_finite() and claimed.is_near(other, margin * other.abs())
      if is_same and not blamed.has(place) { continue }
      has_disagreement = has_disagreement or not is_same
      if entry_needs_detail(claimed, other, blamed.has(place), site.tolerance) {
        detailed.add(input)
      }

      for trial in [
        Trial { form: :transposed, output, claimed },
        Trial { form: :forward, output, claimed: other },
      ] {
        if not judged.has((trial.form, output, input)) {
          trials.get_or_insert(input, []).push(trial)
        }
      }
    }
  }

  is_unexplained = mismatch.is_gross and not has_disagreement
  if is_unexplained and not mismatch.may_overflow { report.doubt(:forms_disagree) }
  for axis in axes {
    invariant not is_kink_seen() and report.kink is none
    invariant adds_only_confirmed(report, old report)
    invariant if report.is_clear() { has_every_probe_passed() }

    column = trials.get(axis.input) else continue
    if column.all(
      trial => report.is_full(pair_of(report.layout, :transposed, trial.output, axis.input))
    ) {
      continue
    }

    found = probe(site, Direction { axes: [axis] }, column, detailed.has(axis.input), ask)
    if kink_in(found) is some(kink) {
      report.mark_nonsmooth(kink)
      return true
    }

    report.record(found)
    if report.kink is not none { return true }
  }

  // If every entry passed, the forms should only have differed by rounding or within the tolerance.
  // And a product that wasn't finite only overflowed if the form is linear.
  has_differed = mismatch.is_gross
    or mismatch.minds_signs
    or not mismatch.outputs.is_empty()
    or not mismatch.inputs.is_empty()
  has_overflowed = is_unexplained and mismatch.may_overflow
  if not has_overflowed and not (has_differed and report.verdict() == :agrees) { return true }
  if doubt_transposed(site, tested, axes, edit rng, ask) is some(doubt) {
    report.doubt(doubt)
  } else if has_overflowed {
    report.doubt(:overflow)
  }

  true
}

// Zeros are left out, since a large Jacobian is mostly those.
fn forward_entries<E>(
  site: Site,
  outputs: Set<Size>,
  inputs: Set<Size>,
  ask: Ask<E>,
) -> Map<Place, F64> {
  var entries = Map<Place, F64>()
  for input in inputs {
    column = site.column(input, ask)
    for output in outputs {
      if column[output] != 0.0 { entries[(output, input)] = column[output] }
    }
  }

  entries
}

// The entries that the report already speaks of.
fn judged_places(report: PointReport) -> Set<(Form, Size, Size)> {
  var places = Set.of(report.entries.map(entry => (entry.form, entry.output, entry.input)))
  places.extend(report.unmeasured().map(entry => (entry.form, entry.output, entry.input)))
  places
}

spec fn has_every_probe_passed() -> Bool {
  every probe returned found {
    every trial in found.trials { trial.finding is :matches(_) | :close(_) }
  }
}
