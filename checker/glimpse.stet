// The long steps can pass right over a narrow term, and show no trace of it. So before a match is
// taken from them alone, it's held to a glimpse of a few much shorter steps.
import ./ladder { Ladder, Slope }
import ./rung { Rung }
import ./side { Side }

// Whether the rungs that an output's ladder hasn't reached yet show nothing that it has missed.
pub fn is_borne_out(
  ladder: Ladder,
  slope: Slope,
  shortest_step: F64,
  output: Size,
  rungs: [Rung],
) -> Bool {
  noise = 8.0 * ladder.finest_noise() + slope.value.abs() * shortest_step
  misses = rungs.filter_map(rung => {
    (left, right) = rung.changes(output, ladder.base)
    is_miss = rung.step < ladder.right.step(ladder.levels() - 1)
      and (is_unexplained(ladder.left, -rung.step, left, slope, noise)
        or is_unexplained(ladder.right, rung.step, right, slope, noise))
    if is_miss { (rung.step, [left, right]) } else { none }
  })

  // A flat spot looks just like the tread of a stair, so it's let pass.
  (_, changes) = misses.min_by(((step, _)) => step) else return true
  changes.all(change => change == 0.0 or change.is_nan())
}

// Whether the slope, the side's curvature and the noise can't account for the change at a step.
fn is_unexplained(side: Side, step: F64, change: F64, slope: Slope, noise: F64) -> Bool {
  bend = (side.curvature(side.changes.size - 1) * step).abs()
  (change - slope.value * step).abs() > noise + (slope.error + bend) * step.abs()
}
