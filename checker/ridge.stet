// A derivative is linear, so a group's slope is the sum of its parts' slopes. Where it isn't,
// there's no derivative, even if no probe shows a corner, as for a median at a tie.
import ./estimate { Estimate }
import ./judge { Break, Tolerance }
import ./probe { Probe, Trial }
import ./report { Kink }

// Slopes that don't add up. A gap that's past the tolerances has an infinite `width`, and excuses
// any claim. A slighter one may be rounding that the steps can't see, or a tie beside a steep
// slope. So it only excuses a claim that it could account for: one of its own output that's off by
// no more than `width`.
pub data Ridge { kink: Kink, width: F64 }

pub fn Ridge.excuses(self, output: Size, off_by: F64) -> Bool {
  @width == F64.infinity() or (output == @kink.output and off_by.abs() <= @width)
}

// Each part has a trial for each of `trials`, which are the group's.
pub fn widest_ridge(group: Probe, trials: [Trial], parts: [Probe], tolerance: Tolerance) -> Ridge? {
  least = group.direction.least_component()
  var widest: (Size, Break)? = none, width = 0.0
  for index, trial in trials {
    whole = group.firm_slope(trial)?.estimate() else continue
    (total, size) = total_of(parts, index) else continue
    if not size.is_finite() or not whole.clearly_differs_from(total) { continue }

    off_by = whole.gap_to(total) / least
    allowance = tolerance.absolute + max(tolerance.relative, unseen_rounding) * size / least
    found = if off_by > allowance { F64.infinity() } else { leeway * off_by }
    if found > width {
      (widest, width) = ((trial.output, :ridge(whole.value, total.value)), found)
    }
  }

  (output, shape) = try widest
  Ridge { kink: Kink { output, inputs: group.direction.inputs(), shape }, width }
}

// Near zero, single precision changes every step by the same part, so its slopes look exact.
const unseen_rounding = 1e-6

// The gap at a tie depends on the random weights, so it can be far less than the claim is off by.
const leeway = 100.0

// Returns the sum of the parts' slopes and the size of its terms, or none if one wasn't measured.
fn total_of(parts: [Probe], index: Size) -> (Estimate, F64)? {
  var total = Estimate { value: 0.0, error: 0.0 }, size = 0.0
  for part in parts {
    share = part.direction.share_of(try part.firm_slope(part.trials[index]))
    total = total.plus(share)
    size += share.value.abs()
  }

  (total, size)
}
