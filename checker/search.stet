// Finds the wrong entries of a derivative. It probes many coordinates at once, and halves
// any group that doesn't match until single coordinates are left.
import ./direction { Direction, covers }
import ./estimate { Estimate }
import ./judge { Finding, Tolerance }
import ./ladder { Slope }
import ./pairs { pair_of, pairs_among }
import ./probe { Form, Probe, Trial, is_kink_seen, is_passed, probe }
import ./report { Entry, Kink, PointReport, only_adds, adds_only_confirmed, confirms }
import ./ridge { widest_ridge }
import ./site { Ask, Site }

// What a search tests: the forward form, or some rows of the transposed form. A row has an input
// and a claim for each entry that isn't zero.
pub type Claims = forward | rows(Map<Size, List<(Size, F64)>>)

pub fn Claims.rows_of<E>(site: Site, outputs: [Size], ask: Ask<E>) -> Claims {
  var rows = Map<Size, List<(Size, F64)>>()
  for output in outputs {
    edit row = rows.get_or_insert(output, [])
    for input, claimed in site.row(output, ask) {
      if claimed != 0.0 { row.push((input, claimed)) }
    }
  }

  :rows(rows)
}

// Findings go straight into the report, so that they're not lost if the budget runs out.
pub fn search_groups<E>(
  edit report: PointReport,
  site: Site,
  claims: Claims,
  groups: [Direction],
  outputs: [Size],
  one_by_one: Bool,
  ask: Ask<E>,
) {
  proved require report.kink is none

  claim if is_kink_seen() { report.kink is not none }
  claim adds_only_confirmed(report, old report)

  // Every entry that it was given was passed by some probe, unless its pair is faulted. So no pair
  // agrees because the search stopped early.
  claim every input: Size, output: Size {
    if succeeds
        and claims is :forward
        and covers(groups, input)
        and outputs.has(output)
        and output < site.values.size {
      is_passed(input, output) or is_faulted(report, input, output)
    }
  }

  var pending = List<Probe>()
  var latest =
    try_all(edit report, site, claims, groups, outputs, seeks_detail: true, ask) else return
  if one_by_one {
    latest = try_singly(edit report, site, latest, ask) else return
  }

  loop {
    invariant not is_kink_seen() and report.kink is none
    invariant adds_only_confirmed(report, old report)
    invariant every found in latest { found.was_made() }
    invariant every input: Size, output: Size {
      if claims is :forward
          and covers(groups, input)
          and outputs.has(output)
          and output < site.values.size {
        is_passed(input, output)
          or is_faulted(report, input, output)
          or tries(latest, input, output)
          or suspect_in(pending, input, output)
      }
    }

    invariant every group in pending { group.direction.axes.size > 1 }

    sort_out(edit report, edit pending, latest)
    if report.kink is not none { return }

    // Going deep first confirms some entries early, even if there's no budget to find them all.
    parent = pending.pop() else return
    if is_past_limit(report, claims.form(), parent) {
      latest = []
      continue
    }

    (halves, seeks_detail) = (parent.direction.halves(), parent.parts_seek_detail)
    latest =
      try_all(edit report, site, claims, halves, suspects(parent), seeks_detail, ask) else return
    compare_with_parts(edit report, site, parent, parent.trials.filter(is_suspect), latest)
    if report.kink is not none { return }
  }
}

// Whether every pair in which the group could have a wrong entry has all the entries that it needs.
fn is_past_limit(report: PointReport, form: Form, group: Probe) -> Bool {
  claim every input: Size, output: Size {
    if result and form == :forward and suspect_in([group], input, output) {
      is_faulted(report, input, output)
    }
  }

  layout = report.layout
  if layout.limit is none { return false }
  input_blocks = layout.inputs.holding_any(group.direction.inputs())
  pairs_among([form], layout.outputs.holding_any(suspects(group)), input_blocks)
    .all(id => report.is_full(id))
}

// Records what the lone coordinates showed, and keeps the groups that need halving.
fn sort_out(edit report: PointReport, edit pending: List<Probe>, take latest: List<Probe>) {
  proved require report.kink is none, every group in pending { group.direction.axes.size > 1 }

  claim every group in pending { group.direction.axes.size > 1 }
  claim only_adds(report, old report)
  claim every entry in report.entries {
    (any found in latest { confirms(found, entry) })
      or any kept in (old report).entries { identical(entry, kept) }
  }

  claim every input: Size, output: Size {
    if tries(latest, input, output) or suspect_in(old pending, input, output) {
      is_faulted(report, input, output)
        or suspect_in(pending, input, output)
        or any found in latest { found.passes(input, output) }
    }
  }

  for done, found in take latest {
    invariant every input: Size, output: Size {
      if tries((old latest)[..done], input, output) or suspect_in(old pending, input, output) {
        is_faulted(report, input, output)
          or suspect_in(pending, input, output)
          or any other in old latest { other.passes(input, output) }
      }
    }

    if found.direction.is_single() {
      report.record(found)
      if report.kink is not none { return }
    } else if not suspects(found).is_empty() {
      pending.push(found)
    }
  }
}

// Probes each coordinate of each group alone, or marks the point and returns none at the first
// kink. The groups are still needed, since some kinks only show when several coordinates move.
fn try_singly<E>(
  edit report: PointReport,
  site: Site,
  groups: [Probe],
  ask: Ask<E>,
) -> List<Probe>? {
  proved require report.kink is none

  claim if is_kink_seen() { report.kink is not none and (fails or result is none) }
  claim adds_nothing(report, old report)
  claim if succeeds and result is some(probes) {
    identical(report.kink, (old report).kink)
      and every found in probes { found.was_made() or is_among(found, groups) }
  }

  claim if succeeds and result is none { report.kink is not none }
  claim every input: Size, output: Size {
    if succeeds
        and result is some(probes)
        and tries(groups, input, output)
        and output < site.values.size {
      tries(probes, input, output)
    }
  }

  var probes = List<Probe>()
  for group in groups {
    if group.direction.is_single() {
      probes.push(group)
      continue
    }

    (singles, seeks_detail) = (group.direction.singles(), group.parts_seek_detail)
    parts = try try_all(edit report, site, :forward, singles, site.outputs(), seeks_detail, ask)
    compare_with_parts(edit report, site, group, group.trials, parts)
    if report.kink is not none { return none }
    probes.append(parts)
  }

  probes
}

// Adds up the slopes of the groups that hold these entries' inputs. It's for entries that were
// probed alone though their group matched, as it can at a tie.
pub fn search_ridges<E>(
  edit report: PointReport,
  site: Site,
  groups: [Direction],
  entries: [Entry],
  ask: Ask<E>,
) {
  claim if is_kink_seen() { report.kink is not none }
  claim adds_nothing(report, old report)
  claim if (old report).kink is not none { report.kink is not none }

  if report.kink is not none { return }
  outputs = Set.of(entries.map(entry => entry.output)).keys()

  // Where only the transposed form is blamed, the slopes are those of the forward form, and add up
  // as its entries do. So one probe serves for all such inputs.
  alone = Set.of(entries.filter(entry => entry.form == :forward).map(entry => entry.input))
  together = Set.of(entries.map(entry => entry.input))
  for group in groups {
    invariant not is_kink_seen() and report.kink is none and adds_nothing(report, old report)

    parts = group.apart(alone, together)
    if parts.size == 1 { continue }
    var probes = List<Probe>()
    for direction in [group][..] + parts {
      found = probe_forward(site, direction, outputs, seeks_detail: true, ask)
      if kink_in(found) is some(kink) { return report.mark_nonsmooth(kink) }
      probes.push(found)
    }

    ridge = widest_ridge(probes[0], probes[0].trials, probes[1..], site.tolerance) else continue
    report.note_ridge(ridge)
    if report.kink is not none { return }
  }
}

// A derivative is linear, so a group's slope is the sum of its parts' slopes, both as measured and
// as claimed. Each part has a trial for each of the group's `trials`.
fn compare_with_parts(
  edit report: PointReport,
  site: Site,
  group: Probe,
  trials: [Trial],
  parts: [Probe],
) {
  claim adds_nothing(report, old report)

  direction = group.direction
  if widest_ridge(group, trials, parts, site.tolerance) is some(ridge) {
    // On the bounds there's no second side to show a kink, as for a norm at the origin of x >= 0.
    // So there it's enough that the group's own claim would be blamed.
    least = direction.least_component()
    if not direction.is_two_sided() and trials.any(whole => {
      whole.finding is :wrong(slope)
        and ridge.excuses(whole.output, (whole.claimed - slope.value) / least)
    }) {
      return report.mark_nonsmooth(ridge.kink)
    }

    report.note_ridge(ridge)
    if report.kink is not none { return }
  }

  for index, whole in trials {
    :wrong(slope) = whole.finding else continue
    shares = shares_of(parts, index) else continue
    if is_explained(whole.claimed, slope, shares, site.tolerance) { continue }

    // Finite entries can overflow once they're weighted and added up, and inf - inf is NaN.
    is_overflow =
      whole.claimed.abs() == F64.infinity() or not shares.sum(share => share.claimed).is_finite()
    report.doubt(
      if is_overflow { :overflow } else { :unexplained(whole.output, direction.inputs()) }
    )
  }
}

// One part's trial, with its slopes in the units of the whole group.
data Share { claimed: F64, measured: Estimate, finding: Finding }

// Returns none if a part couldn't be measured.
fn shares_of(parts: [Probe], index: Size) -> List<Share>? {
  var shares = List<Share>()
  for part in parts {
    Trial { claimed, finding, .. } = part.trials[index]
    measured = part.direction.share_of(try finding.slope())
    shares.push(Share { claimed: part.direction.scale_in_group() * claimed, measured, finding })
  }

  shares
}

// Whether the parts account for a group whose claim is wrong. They can do that without being wrong
// themselves, if their slopes nearly cancel and their differences don't.
fn is_explained(claimed: F64, slope: Slope, shares: [Share], tolerance: Tolerance) -> Bool {
  if shares.any(share => share.finding is :wrong(_)) { return true }
  if shares.all(share => share.finding is :matches(_)) { return false }
  leeway = shares.sum(share => {
    Estimate { value, error } = share.measured
    (share.claimed - value).abs() + error + tolerance.relative * value.abs()
  })

  claimed.is_near(slope.value, slope.error + leeway)
}

// Probes each direction, or marks the point and returns none at the first kink.
pub fn try_all<E>(
  edit report: PointReport,
  site: Site,
  claims: Claims,
  directions: [Direction],
  outputs: [Size],
  seeks_detail: Bool,
  ask: Ask<E>,
) -> List<Probe>? {
  claim if is_kink_seen() { report.kink is not none and (fails or result is none) }
  claim adds_nothing(report, old report)
  claim if succeeds and result is some(probes) {
    identical(report.kink, (old report).kink) and every found in probes { found.was_made() }
  }

  claim if succeeds and result is none { report.kink is not none }
  claim every input: Size, output: Size {
    if succeeds
        and claims is :forward
        and result is some(probes)
        and covers(directions, input)
        and outputs.has(output) {
      tries(probes, input, output)
    }
  }

  var probes = List<Probe>()
  for done, direction in directions {
    invariant not is_kink_seen()
      and adds_nothing(report, old report)
      and identical(report.kink, (old report).kink)
    invariant every made in probes { made.was_made() }
    invariant every input: Size, output: Size {
      if claims is :forward and covers(directions[..done], input) and outputs.has(output) {
        tries(probes, input, output)
      }
    }

    found = probe(site, direction, claims.trials(site, direction, outputs, ask), seeks_detail, ask)
    if kink_in(found) is some(kink) {
      locate_kink(edit report, site, direction, kink, ask)
      return none
    }

    probes.push(found)
  }

  probes
}

// Marks the point, and then narrows the kink to fewer coordinates for as long as one half shows it.
fn locate_kink<E>(
  edit report: PointReport,
  site: Site,
  direction: Direction,
  kink: Kink,
  ask: Ask<E>,
) {
  claim report.kink is not none and report.has_no_suspects() and only_adds(report, old report)

  report.mark_nonsmooth(kink)
  var untried = direction.halves()
  while untried.pop() is some(half) {
    narrower =
      kink_in(probe_forward(site, half, [kink.output], seeks_detail: false, ask)) else continue
    report.mark_nonsmooth(narrower)
    untried = half.halves()
  }
}

fn probe_forward<E>(
  site: Site,
  direction: Direction,
  outputs: [Size],
  seeks_detail: Bool,
  ask: Ask<E>,
) -> Probe {
  probe(site, direction, Claims.forward.trials(site, direction, outputs, ask), seeks_detail, ask)
}

fn Claims.form(self) -> Form {
  if self is :forward { :forward } else { :transposed }
}

fn Claims.trials<E>(
  self,
  site: Site,
  direction: Direction,
  outputs: [Size],
  ask: Ask<E>,
) -> List<Trial> {
  v = direction.vector(site.point.size)
  match self {
    :forward => {
      slopes = site.forward(v, ask)
      outputs.map(output => Trial { form: :forward, output, claimed: slopes[output] })
    }
    :rows(rows) => outputs.map(output => {
      // A coordinate that doesn't move is left out, even if its claim is NaN.
      claimed =
        rows[output].sum(((input, entry)) => if v[input] == 0.0 { 0.0 } else { v[input] * entry })
      Trial { form: :transposed, output, claimed }
    })
  }
}

// A group is halved even for a difference that's within the tolerance, since a small entry can be
// quite wrong and yet make little difference beside the large ones.
fn is_suspect(trial: Trial) -> Bool { trial.finding is not :matches(_) }

fn suspects(found: Probe) -> List<Size> {
  claim every trial in found.trials { trial.finding is :matches(_) or result.has(trial.output) }

  found.trials.filter(is_suspect).map(trial => trial.output)
}

pub fn kink_in(found: Probe) -> Kink? {
  claim (result is not none) == found.shows_kink()

  for trial in found.trials {
    if trial.finding is :nonsmooth(shape) {
      return Kink { output: trial.output, inputs: found.direction.inputs(), shape }
    }
  }

  none
}

// Whether this entry of the forward form is in a pair that won't be said to agree.
pub spec fn is_faulted(report: PointReport, input: Size, output: Size) -> Bool {
  report.kink is not none or report.faults(pair_of(report.layout, :forward, output, input))
}

pub spec fn adds_nothing(now: PointReport, was: PointReport) -> Bool {
  only_adds(now, was) and (now.kink is not none or identical(now.entries, was.entries))
}

spec fn is_among(found: Probe, probes: [Probe]) -> Bool {
  any other in probes { identical(other, found) }
}

// Whether one of the probes moved this input, with a trial of the forward form for this output.
spec fn tries(probes: [Probe], input: Int, output: Int) -> Bool {
  any found in probes {
    found.direction.has(input)
      and any trial in found.trials { trial.form == :forward and trial.output == output }
  }
}

spec fn suspect_in(probes: [Probe], input: Int, output: Int) -> Bool {
  any found in probes {
    found.direction.has(input)
      and any trial in found.trials { trial.output == output and trial.finding is not :matches(_) }
  }
}
