// Holds a pair to the function itself, where the other form is too far off to be compared with it.
import random { Rng }
import ./blocks { Limit }
import ./direction { Direction }
import ./fit { Expected, transposed_misfits }
import ./judge { claim_rounding }
import ./pairs { PairId }
import ./probe { Probe, is_kink_seen }
import ./report { PointReport, adds_only_confirmed }
import ./search { Claims, search_groups, try_all }
import ./site { Ask, Site }

// Searches the forward pairs that would agree, where the transposed pair has reached the limit.
// Comparing the two could have shown a forward slip that a steeper block had hidden.
pub fn search_forward_alone<E>(
  edit report: PointReport,
  site: Site,
  groups: [Direction],
  ask: Ask<E>,
) {
  claim if is_kink_seen() { report.kink is not none }
  claim adds_only_confirmed(report, old report)

  for id in report.full_pairs() {
    invariant (report.kink is not none or not is_kink_seen())
      and adds_only_confirmed(report, old report)

    if report.kink is not none { return }
    if id.form == :forward or report.faults(id.twin()) { continue }
    (parts, outputs) = (id.parts_of(groups, report.layout), id.outputs_of(site, report.layout))
    search_groups(edit report, site, :forward, parts, outputs, one_by_one: false, ask)
  }
}

pub fn search_transposed_alone<E>(
  edit report: PointReport,
  site: Site,
  groups: [Direction],
  ids: [PairId],
  limit: Limit,
  edit rng: Rng,
  ask: Ask<E>,
) {
  claim if is_kink_seen() { report.kink is not none }
  claim adds_only_confirmed(report, old report)

  for id in ids {
    invariant (report.kink is not none or not is_kink_seen())
      and adds_only_confirmed(report, old report)

    if report.kink is not none { return }
    search_rows(edit report, site, groups, id, limit, edit rng, ask)
  }
}

// Finds a few outputs whose claims don't fit the block's slopes, and searches just their rows. If
// that doesn't fill the pair, it goes on to twice as many.
fn search_rows<E>(
  edit report: PointReport,
  site: Site,
  groups: [Direction],
  id: PairId,
  limit: Limit,
  edit rng: Rng,
  ask: Ask<E>,
) {
  proved require report.kink is none

  claim if is_kink_seen() { report.kink is not none }
  claim adds_only_confirmed(report, old report)

  (parts, outputs) = (id.parts_of(groups, report.layout), id.outputs_of(site, report.layout))
  probes = try_all(edit report, site, :forward, parts, outputs, seeks_detail: true, ask) else return
  for found in probes {
    invariant not is_kink_seen() and report.kink is none and adds_only_confirmed(report, old report)

    part = [found.direction]
    var untested = measured_by(found, site), most = Int(limit)
    while not untested.is_empty() and not report.is_full(id) {
      invariant not is_kink_seen()
        and report.kink is none
        and adds_only_confirmed(report, old report)

      misfits = transposed_misfits(site, found.direction, untested, most, edit rng, ask)
      last = misfits.last() else break
      claims = Claims.rows_of(site, misfits, ask)
      search_groups(edit report, site, claims, part, misfits, one_by_one: false, ask)
      if report.kink is not none { return }
      if misfits.size < most { break }
      untested.retain(item => item.output > last)
      most *= 2
    }
  }
}

// What a correct form would claim along the probe's direction.
fn measured_by(found: Probe, site: Site) -> List<Expected> {
  absolute = site.tolerance.absolute * found.direction.least_component()
  found.trials.map(trial => {
    slope = trial.finding.slope() else return Expected.unknown(trial.output)
    Expected {
      output: trial.output,
      value: slope.value,
      error: slope.error + claim_rounding * slope.value.abs(),
      leeway: site.tolerance.relative * slope.value.abs() + absolute,
    }
  })
}
