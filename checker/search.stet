// Finds the wrong entries of the forward derivative. It probes many coordinates at once, and halves
// any group that doesn't match until single coordinates are left.
import ./direction { Direction }
import ./judge { Break }
import ./ladder { Slope, clearly_differ }
import ./probe { Probe, Trial, probe }
import ./report { Kink, PointReport }
import ./site { Ask, Site }

// Findings go straight into the report, so that they're kept if the budget runs out.
pub fn search_forward<E>(edit report: PointReport, site: Site, groups: [Direction], ask: Ask<E>) {
  var pending = List<Probe>()
  var latest = try_all(edit report, site, groups, site.outputs(), ask) else return
  loop {
    for found in take latest {
      if found.direction.is_single() {
        report.record(found)
      } else if not suspects(found).is_empty() {
        pending.push(found)
      }
    }

    // Going deep first confirms some entries early, even if there's no budget to find them all.
    parent = pending.pop() else return
    outputs = suspects(parent)
    latest = try_all(edit report, site, parent.direction.halves(), outputs, ask) else return
    compare_with_halves(edit report, site, parent, latest[0], latest[1])
    if report.kink is not none { return }
  }
}

// A derivative is linear, so a group's slope is the sum of its halves' slopes, both as measured and
// as claimed.
fn compare_with_halves(
  edit report: PointReport,
  site: Site,
  parent: Probe,
  first: Probe,
  second: Probe,
) {
  for index, whole in parent.trials.filter(is_suspect) {
    :wrong(slope) = whole.finding else continue
    (a, b) = (first.trials[index].finding, second.trials[index].finding)

    // On the bounds there's no second side to show a kink, as for a norm at the origin of x >= 0.
    if not parent.direction.is_two_sided() and a.slope() is some(p) and b.slope() is some(q) {
      parts = add_slopes(first.direction.scale_in_group(), p, second.direction.scale_in_group(), q)
      if clearly_differ(slope, parts)
          and not slope.value.is_near(parts.value, site.tolerance.relative * slope.value.abs()) {
        shape = Break.ridge(slope.value, parts.value)
        return report.mark_nonsmooth(Kink {
          output: whole.output,
          inputs: parent.direction.inputs(),
          shape,
        })
      }
    }

    if a is :matches(_) and b is :matches(_) {
      report.doubt(:unexplained(whole.output, parent.direction.inputs()))
    }
  }
}

fn add_slopes(a_scale: F64, a: Slope, b_scale: F64, b: Slope) -> Slope {
  Slope {
    value: a_scale * a.value + b_scale * b.value,
    error: a_scale.abs() * a.error + b_scale.abs() * b.error,
    step: a.step,
  }
}

// Probes each direction, or marks the point and returns none at the first kink.
fn try_all<E>(
  edit report: PointReport,
  site: Site,
  directions: [Direction],
  outputs: [Size],
  ask: Ask<E>,
) -> List<Probe>? {
  var probes = List<Probe>()
  for direction in directions {
    found = probe_forward(site, direction, outputs, ask)
    if kink_in(found) is some(kink) {
      locate_kink(edit report, site, direction, kink, ask)
      return none
    }

    probes.push(found)
  }

  probes
}

// Marks the point, and then narrows the kink to fewer coordinates for as long as one half shows it.
fn locate_kink<E>(
  edit report: PointReport,
  site: Site,
  direction: Direction,
  kink: Kink,
  ask: Ask<E>,
) {
  report.mark_nonsmooth(kink)
  var untried = direction.halves()
  while untried.pop() is some(half) {
    narrower = kink_in(probe_forward(site, half, [kink.output], ask)) else continue
    report.mark_nonsmooth(narrower)
    untried = half.halves()
  }
}

fn probe_forward<E>(site: Site, direction: Direction, outputs: [Size], ask: Ask<E>) -> Probe {
  claims = site.forward(direction.vector(site.point.size), ask)
  probe(
    site,
    direction,
    outputs.map(output => Trial { form: :forward, output, claimed: claims[output] }),
    ask,
  )
}

// A group is halved even for a difference that's within the tolerance, since a small entry can be
// quite wrong and yet make little difference beside the large ones.
fn is_suspect(trial: Trial) -> Bool { trial.finding is not :matches(_) }

fn suspects(found: Probe) -> List<Size> {
  found.trials.filter(is_suspect).map(trial => trial.output)
}

pub fn kink_in(found: Probe) -> Kink? {
  for trial in found.trials {
    if trial.finding is :nonsmooth(shape) {
      return Kink { output: trial.output, inputs: found.direction.inputs(), shape }
    }
  }

  none
}
