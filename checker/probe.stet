// Steps along one direction, with shorter and shorter steps, and judges the slopes claimed for it.
import ./direction { Direction }
import ./judge { Finding, Tolerance, is_settled, judge }
import ./ladder { Ladder, fewest_levels }
import ./side { Side }
import ./site { Ask, Site }

// Which of the two claimed derivatives is meant.
pub type Form = forward | transposed

// The slope that's claimed for one output, and what came of testing it.
pub data Trial { form: Form, output: Size, claimed: F64, finding: Finding = :unsure(none) }

// Only `probe` can make one, so its findings always come from steps along its own direction.
pub type Probe { pub readonly direction: Direction, pub readonly trials: List<Trial> }

// It stops once every claim has clearly matched. Any other finding rests on all the steps, down to
// the shortest, since one of those might overturn it.
pub fn probe<E>(
  site: Site,
  take direction: Direction,
  take trials: List<Trial>,
  ask: Ask<E>,
) -> Probe {
  (top_step, levels) = (direction.top_step(), direction.levels())
  is_two_sided = direction.is_two_sided()
  absolute = site.tolerance.absolute * direction.least_component()
  tolerance = Tolerance { ..site.tolerance, absolute }

  var open = List.filled_by(trials.size, index => {
    Open { index, ladder: empty_ladder(site.values[trials[index].output], top_step) }
  })

  for level in 0..levels {
    if open.is_empty() { break }
    step = top_step.ldexp(-2 * level)
    left = site.values_at(direction.moved(site.point, -step), ask)
    right = site.values_at(direction.moved(site.point, step), ask)
    for edit item in open {
      output = trials[item.index].output
      item.ladder.left.changes.push(change(left, output, item.ladder.base))
      item.ladder.right.changes.push(change(right, output, item.ladder.base))
    }

    if level + 1 < levels and not is_checkpoint(level + 1) { continue }
    open.retain(item => {
      edit trial = trials[item.index]
      trial.finding = judge(item.ladder, trial.claimed, tolerance)
      is_done = trial.finding is :matches(slope) and is_settled(item.ladder, slope)
      not is_done or (is_two_sided and not has_both_sides(item.ladder))
    })
  }

  Probe { direction, trials }
}

// Judging costs more than a cheap function does, so it isn't done at every level, and less often on
// the long way down to a tiny coordinate.
fn is_checkpoint(levels: Int) -> Bool {
  levels >= fewest_levels and levels % (if levels < 32 { 2 } else { 32 }) == 0
}

// A trial that needs more steps.
data Open { index: Size, ladder: Ladder }

fn empty_ladder(base: F64, top_step: F64) -> Ladder {
  Ladder {
    base,
    left: Side { top_step: -top_step, changes: [] },
    right: Side { top_step, changes: [] },
  }
}

fn change(values: List<F64>?, output: Size, base: F64) -> F64 {
  if values is some(found) and found[output].is_finite() { found[output] - base } else { F64.nan() }
}

// Near a bound only the shorter steps fit on one side, and a kink can't be seen without them.
fn has_both_sides(ladder: Ladder) -> Bool {
  [ladder.left.changes[..], ladder.right.changes[..]].all(changes => {
    changes.last_items(fewest_levels).all(change => change.is_finite())
  })
}
