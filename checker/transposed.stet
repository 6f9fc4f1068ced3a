// Checks the transposed form, once the forward form has been searched. Where the two agree it
// shares the forward form's verdict, and where they don't, a probe of that coordinate decides
// between them.
import random { Rng }
import ./agreement { find_mismatch }
import ./blocks { Limit }
import ./direction { Axis, Direction }
import ./disputes { Disputes, Scope, find_disputes }
import ./linearity { doubt_transposed }
import ./pairs { pair_of }
import ./probe { is_kink_seen, probe }
import ./regions { Region }
import ./report { PointReport, adds_only_confirmed }
import ./search { kink_in }
import ./site { Ask, Site }

// `axes` are the region's. It gives up, and returns false with nothing recorded, if the `limit` may
// have stopped the forward form's search there, or if the forms differ in too many places.
pub fn search_transposed<E>(
  edit report: PointReport,
  site: Site,
  region: Region,
  axes: [Axis],
  one_by_one: Bool,
  limit: Limit?,
  edit rng: Rng,
  ask: Ask<E>,
) -> Bool {
  proved require report.kink is none

  claim if is_kink_seen() { report.kink is not none }
  claim adds_only_confirmed(report, old report)
  claim if report.is_clear() { has_every_probe_passed() }
  claim if succeeds and limit is none { result }

  if limit is not none and report.full_pairs().any(id => id.form == :forward and region.has(id)) {
    return false
  }

  outputs = region.outputs_of(site, report.layout)
  mismatch = find_mismatch(site, outputs, axes, limit, edit rng, ask) else return false

  var scope = Scope.of(mismatch, report, region)

  // The products add up all the entries, so a slight one can hide there as it can in a group.
  if one_by_one { scope.widen(outputs, axes) }

  disputes = find_disputes(site, scope, report, ask)
  leftover = mismatch.leftover(disputes.has_difference)
  if leftover == :disagreement { report.doubt(:forms_disagree) }
  probe_disputes(edit report, site, axes, disputes, ask)
  if report.kink is not none or not leftover.needs_test(report.verdict()) { return true }
  if doubt_transposed(site, outputs, axes, edit rng, ask) is some(doubt) {
    report.doubt(doubt)
  } else if leftover == :overflow {
    report.doubt(:overflow)
  }

  true
}

// Probes each coordinate that has an entry in dispute, and stops at a kink.
fn probe_disputes<E>(
  edit report: PointReport,
  site: Site,
  axes: [Axis],
  disputes: Disputes,
  ask: Ask<E>,
) {
  proved require report.kink is none

  claim if is_kink_seen() { report.kink is not none }
  claim adds_only_confirmed(report, old report)
  claim if report.is_clear() { has_every_probe_passed() }

  for axis in axes {
    column = disputes.columns.get(axis.input) else continue
    if column.trials.all(
      trial => report.is_full(pair_of(report.layout, :transposed, trial.output, axis.input))
    ) {
      continue
    }

    found = probe(site, Direction { axes: [axis] }, column.trials, column.seeks_detail, ask)
    if kink_in(found) is some(kink) { return report.mark_nonsmooth(kink) }
    report.record(found)
    if report.kink is not none { return }
  }
}

spec fn has_every_probe_passed() -> Bool {
  every probe returned found {
    every trial in found.trials { trial.finding is :matches(_) | :close(_) }
  }
}
