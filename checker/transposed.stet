// Checks the transposed form, once the forward form has been searched. Where the two agree it
// shares the forward form's verdict, and where they don't, a probe of that coordinate decides
// between them.
import random { Rng }
import ./agreement { doubt_transposed, find_mismatch }
import ./direction { Axis, Direction }
import ./probe { Trial, is_kink_seen, probe }
import ./report { PointReport, adds_only_confirmed }
import ./search { kink_in }
import ./site { Ask, Site }

// An output and an input.
type Place = (Size, Size)

pub fn blamed_places(report: PointReport) -> Set<(Size, Size)> {
  Set.of(report.entries.map(entry => (entry.output, entry.input)))
}

pub fn search_transposed<E>(
  edit report: PointReport,
  site: Site,
  axes: [Axis],
  one_by_one: Bool,
  edit rng: Rng,
  ask: Ask<E>,
) {
  proved require report.kink is none

  claim if is_kink_seen() { report.kink is not none }
  claim adds_only_confirmed(report, old report)
  claim if report.is_clear() { (old report).is_clear() and has_every_probe_passed() }

  mismatch = find_mismatch(site, axes, edit rng, ask)
  blamed = blamed_places(report)
  var outputs = Set.of(mismatch.outputs), inputs = Set.of(mismatch.inputs)
  for (output, input) in blamed {
    outputs.add(output)
    inputs.add(input)
  }

  // The products add up all the entries, so a slight one can hide there as it can in a group.
  if one_by_one {
    outputs.extend(site.outputs())
    inputs.extend(axes.map(axis => axis.input))
  }

  forward = forward_entries(site, outputs, inputs, ask)
  judged = judged_places(report)

  // The forward entry may have used up the tolerance, so one that shares its verdict gets little
  // more.
  margin = site.tolerance.relative / 100.0
  var trials = Map<Size, List<Trial>>(), has_disagreement = false
  for output in outputs {
    row = site.transposed(unit_vector(site.values.size, output), ask)
    for input in inputs {
      place = (output, input)
      (claimed, other) = (row[input], forward.get(place) else 0.0)
      is_same = other.is_finite() and claimed.is_near(other, margin * other.abs())
      if is_same and not blamed.has(place) { continue }
      has_disagreement = has_disagreement or not is_same

      edit column = trials.get_or_insert(input, [])
      column.push(Trial { form: :transposed, output, claimed })
      if not judged.has(place) {
        column.push(Trial { form: :forward, output, claimed: other })
      }
    }
  }

  is_unexplained = mismatch.is_gross and not has_disagreement
  if is_unexplained and not mismatch.may_overflow { report.doubt(:forms_disagree) }
  for axis in axes {
    invariant not is_kink_seen() and report.kink is none
    invariant adds_only_confirmed(report, old report)
    invariant if report.is_clear() { (old report).is_clear() and has_every_probe_passed() }

    column = trials.get(axis.input) else continue
    found = probe(site, Direction { axes: [axis] }, column, ask)
    if kink_in(found) is some(kink) { return report.mark_nonsmooth(kink) }
    report.record(found)
    if report.kink is not none { return }
  }

  // If every entry passed, the forms should only have differed by rounding or within the tolerance.
  // And a product that wasn't finite only overflowed if the form is linear.
  has_differed =
    mismatch.is_gross or not mismatch.outputs.is_empty() or not mismatch.inputs.is_empty()
  has_overflowed = is_unexplained and mismatch.may_overflow
  if not has_overflowed and not (has_differed and report.verdict() == :agrees) { return }
  if doubt_transposed(site, site.outputs(), axes, edit rng, ask) is some(doubt) {
    report.doubt(doubt)
  } else if has_overflowed {
    report.doubt(:overflow)
  }
}

// Zeros are left out, since a large Jacobian is mostly those.
fn forward_entries<E>(
  site: Site,
  outputs: Set<Size>,
  inputs: Set<Size>,
  ask: Ask<E>,
) -> Map<Place, F64> {
  var entries = Map<Place, F64>()
  for input in inputs {
    column = site.forward(unit_vector(site.point.size, input), ask)
    for output in outputs {
      if column[output] != 0.0 { entries[(output, input)] = column[output] }
    }
  }

  entries
}

// The entries of the forward form that the report already speaks of.
fn judged_places(report: PointReport) -> Set<Place> {
  var places = blamed_places(report)
  places.extend(report.unmeasured().map(entry => (entry.output, entry.input)))
  places
}

fn unit_vector(size: Size, index: Size) -> List<F64> {
  List.filled_by(size, i => if i == index { 1.0 } else { 0.0 })
}

spec fn has_every_probe_passed() -> Bool {
  every probe returned found {
    every trial in found.trials { trial.finding is :matches(_) | :close(_) }
  }
}
