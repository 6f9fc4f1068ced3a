// Finds the wrong entries of the forward derivative. It probes many coordinates at once, and halves
// any group that doesn't match until single coordinates are left.
import ./direction { Direction }
import ./probe { Probe, Trial, probe }
import ./report { Kink, PointReport }
import ./site { Ask, Site }

// Findings go straight into the report, so that they're kept if the budget runs out.
pub fn search_forward<E>(edit report: PointReport, site: Site, groups: [Direction], ask: Ask<E>) {
  var pending = List<Probe>()
  outputs = List.filled_by(site.values.size, output => Size(output))
  var latest = try_all(edit report, site, groups, outputs, ask) else return
  loop {
    for found in take latest {
      if found.direction.is_single() {
        report.record(:forward, found)
      } else if not suspects(found).is_empty() {
        pending.push(found)
      }
    }

    // Going deep first confirms some entries early, even if there's no budget to find them all.
    parent = pending.pop() else return
    latest =
      try_all(edit report, site, parent.direction.halves(), suspects(parent), ask) else return
  }
}

// Probes each direction, or marks the point and returns none at the first kink.
fn try_all<E>(
  edit report: PointReport,
  site: Site,
  directions: [Direction],
  outputs: [Size],
  ask: Ask<E>,
) -> List<Probe>? {
  var probes = List<Probe>()
  for direction in directions {
    found = probe_forward(site, direction, outputs, ask)
    if kink_in(found) is some(kink) {
      report.mark_nonsmooth(kink)
      return none
    }

    probes.push(found)
  }

  probes
}

fn probe_forward<E>(site: Site, direction: Direction, outputs: [Size], ask: Ask<E>) -> Probe {
  claims = site.forward(direction.vector(site.point.size), ask)
  probe(site, direction, outputs.map(output => Trial { output, claimed: claims[output] }), ask)
}

// A group is halved even for a difference that's within the tolerance, since a small entry can be
// quite wrong and yet make little difference beside the large ones.
fn suspects(found: Probe) -> List<Size> {
  found.trials.filter(trial => trial.finding is not :matches(_)).map(trial => trial.output)
}

pub fn kink_in(found: Probe) -> Kink? {
  for trial in found.trials {
    if trial.finding is :nonsmooth(shape) {
      return Kink { output: trial.output, inputs: found.direction.inputs(), shape }
    }
  }

  none
}
