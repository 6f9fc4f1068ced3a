// Tells rounding from detail, where a ladder's short steps and long steps are at odds. Rounding
// makes stairs everywhere, so a short step is at odds with the long ones far from the point too. A
// kink beside the point, or a narrow term, is only here.
import ./judge { Finding }
import ./ladder { Conflict, Ladder }
import ./rung { Rung, rung_at }

// Every output in single precision is on a tread, so that's only worth a test if it's excused.
pub fn is_worth_testing(finding: Finding, ladder: Ladder, seeks_detail: Bool) -> Bool {
  finding is :nonsmooth(_) or ((seeks_detail or finding is :wrong(_)) and not ladder.is_on_tread())
}

// Stops an output's ladder from taking roughness for rounding, as far as the `rungs` show that it
// isn't. Returns the step of a rung that it needs before it can go on.
pub fn rule_out_stairs(edit ladder: Ladder, output: Size, rungs: [Rung]) -> F64? {
  claim ladder.levels() == (old ladder).levels()

  loop {
    conflict = try ladder.conflict()

    // Each short step goes back from the far end of this level's step.
    level = conflict.level + 1
    for short in try short_steps(ladder, conflict) {
      step = ladder.right.step(level) - short
      rung = rung_at(rungs, step) else return step
      (left, right) = rung.changes(output, ladder.base)
      misses = [
        ladder.left.miss_at(level, (left - ladder.left.changes[level]) / short),
        ladder.right.miss_at(level, (ladder.right.changes[level] - right) / short),
      ]

      if not misses.all(miss => miss <= conflict.gap / 8.0) { return none }
    }

    ladder.tallest_stair = conflict.noise / 8.0
  }
}

// Two steps that would be well within one stair, unless those are too narrow to test. The stairs
// may be narrower further out, and then one step could be in line by luck.
fn short_steps(ladder: Ladder, conflict: Conflict) -> [F64; 2]? {
  width = conflict.noise / conflict.gap
  if not (width > 1e3 * ladder.right.step(ladder.levels() - 1)) { return none }

  // Many outputs can share a power of four. A round part of it could span whole stairs exactly.
  unit = 1.0.ldexp(2 * width.frexp().1.floor_div(2) - 6)
  [0.73 * unit, 1.13 * unit]
}
