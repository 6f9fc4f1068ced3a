// Decides when to seek detail, which is a narrow term that the long steps pass right over. Seeking
// it costs a probe a few more calls, for a glimpse and a test for stairs. So it's sought once in
// each group, and beyond that only for the reasons here. A correct derivative then pays nothing for
// each coordinate.
import ./glimpse { is_borne_out }
import ./judge { Tolerance }
import ./ladder { Ladder, Slope }
import ./probe { Trial }
import ./rung { Rung }

// Whether it's sought in the parts of a group, because this trial of the group is off by a slope
// that counts, and that isn't rounding. A conflict that's left has been put down to stairs.
pub fn parts_need_detail(trial: Trial, ladder: Ladder, absolute: F64) -> Bool {
  if trial.finding is not :close(_) | :unsure(_) { return trial.finding is :wrong(_) }
  ladder.measure() is :slope(fine)
    and not trial.claimed.is_near(fine.value, fine.error + absolute)
    and not ladder.is_on_tread()
    and ladder.conflict() is none
}

// Whether it's sought for an entry of the transposed form. It has been sought for the forward entry
// already, and if that wasn't blamed, it vouches for any claim that's as good.
pub fn entry_needs_detail(
  transposed: F64,
  forward: F64,
  is_blamed: Bool,
  tolerance: Tolerance,
) -> Bool {
  is_blamed
    or not transposed.is_near(forward, tolerance.absolute + tolerance.relative * forward.abs())
}

// Remembers whether the glimpse has ever been at odds with one output's long steps.
pub type Lead { is_found: Bool = false }

pub fn Lead.new() -> Lead { Lead {} }

// Whether it's sought at shorter steps, though the steps so far have settled on a match at `slope`.
// A lead may only have been noise, but that doesn't show until the steps run out of digits.
pub fn Lead.needs_detail(
  edit self,
  ladder: Ladder,
  slope: Slope,
  shortest_step: F64,
  output: Size,
  rungs: [Rung],
) -> Bool {
  if not is_borne_out(ladder, slope, shortest_step, output, rungs) {
    @is_found = true
    return true
  }

  @is_found and not (ladder.ends_flat() and ladder.conflict() is none)
}
