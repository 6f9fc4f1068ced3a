// A probe that's under way. It asks for one step at a time, and has three jobs, in this order:
//
// 1. The glimpse takes a few very short steps, if the probe seeks detail (glimpse.stet).
// 2. The ladder shortens the step level by level, until each claim has matched (ladder.stet).
// 3. The test for stairs asks whether the roughness that's left is rounding (stairs.stet).
import ./detail { Lead, parts_need_detail }
import ./direction { Direction }
import ./judge { Tolerance, is_settled, judge }
import ./ladder { Ladder, Slope, fewest_levels }
import ./probe { Trial, same_claims }
import ./rung { Rung, rung_at }
import ./side { Side }
import ./site { Site }
import ./stairs { is_worth_testing, rule_out_stairs }

type Job = glimpse | ladder | stairs

// A trial that needs more steps.
data Open { index: Size, ladder: Ladder, lead: Lead = Lead() }

// What the trials are judged by.
data Terms { tolerance: Tolerance, seeks_detail: Bool, is_two_sided: Bool, top_step: F64 }

pub type Survey {
  pub readonly trials: List<Trial>,
  firm_slopes: Map<Size, Slope?> = Map(),
  terms: Terms,
  open: List<Open>,

  // The steps that the glimpse still needs, from the last.
  glimpse_steps: List<F64>,
  // The ladder has `level` of its `levels` so far.
  level: Int = 0,
  pub readonly levels: Int,
  // The steps that the test for stairs still needs, from the last.
  stair_steps: List<F64> = [],
  // The rungs of the glimpse and of that test. Any job may use them, so no step is paid for twice.
  kept: List<Rung> = [],
}
  claim 0 <= @level <= @levels and every item in @open { item.ladder.levels() == @level }

pub fn Survey.new(
  site: Site,
  direction: Direction,
  take trials: List<Trial>,
  seeks_detail: Bool,
) -> Survey {
  claim identical(result.trials, trials) and result.levels == direction.levels()
  claim result.levels == 0 or every i in 0..trials.size { result.awaits_ladder(i) }

  top_step = direction.top_step()
  absolute = site.tolerance.absolute * direction.least_component()
  open = List.filled_by(trials.size, index => {
    Open { index, ladder: empty_ladder(site.values[trials[index].output], top_step) }
  })

  Survey {
    trials,
    terms: Terms {
      tolerance: Tolerance { ..site.tolerance, absolute },
      seeks_detail,
      is_two_sided: direction.is_two_sided(),
      top_step,
    },
    open,
    glimpse_steps: if seeks_detail { direction.narrow_steps() } else { [] },
    levels: direction.levels(),
  }
}

fn Survey.job(self) -> Job {
  if not @glimpse_steps.is_empty() {
    :glimpse
  } else if @level < @levels {
    :ladder
  } else {
    :stairs
  }
}

fn Survey.step_of(self, level: Int) -> F64 { @terms.top_step.ldexp(-2 * level) }

// Returns none when there's nothing left to measure.
pub fn Survey.next_step(self) -> F64? {
  claim if result is none {
    every i: Int { not @awaits_ladder(i) }
  }

  if @open.is_empty() { return none }
  match @job() {
    :glimpse => @glimpse_steps.last()
    :ladder => @step_of(@level)
    :stairs => @stair_steps.last()
  }
}

pub fn Survey.kept_rung(self, step: F64) -> read Rung? { rung_at(@kept, step) }

// Takes the rung of the step that `next_step` asked for.
pub fn Survey.take_in(edit self, take rung: Rung) {
  claim advances(self, old self)

  match @job() {
    :glimpse => {
      _ = @glimpse_steps.pop()
      @kept.push(rung)
    }
    :ladder => @add_level(rung)
    :stairs => {
      _ = @stair_steps.pop()
      @kept.push(rung)
    }
  }

  if @job() == :stairs and @stair_steps.is_empty() {
    @stair_steps = test_stairs(edit @open, @trials, @kept, @terms.seeks_detail)
  }
}

// These become the fields of a Probe.
pub data Results { trials: List<Trial>, parts_seek_detail: Bool, firm_slopes: Map<Size, Slope?> }

pub fn Survey.finish(take self) -> Results {
  proved require every i: Int { not @awaits_ladder(i) }

  claim same_claims(result.trials, (old self).trials)
  claim every i, trial in result.trials {
    is_judged(trial, (old self).levels) or identical(trial, (old self).trials[i])
  }

  // Some roughness may have turned out not to be rounding.
  if @open.any(item => item.ladder.tallest_stair.is_finite()) { @judge_open() }
  for item in @open {
    @firm_slopes[@trials[item.index].output] = item.ladder.firm_slope()
  }

  parts_seek_detail = @open.any(item => {
    parts_need_detail(@trials[item.index], item.ladder, @terms.tolerance.absolute)
  })

  Results { trials: take @trials, parts_seek_detail, firm_slopes: take @firm_slopes }
}

fn Survey.add_level(edit self, rung: Rung) {
  proved require @level < @levels

  claim advances(self, old self)

  extend_ladders(edit @open, @trials, rung)
  @level += 1
  if @level == @levels or is_checkpoint(@level) { @judge_open() }
}

fn extend_ladders(edit open: [Open], trials: [Trial], rung: Rung) {
  claim every i, item in open {
    item.index == (old open)[i].index and item.ladder.levels() == (old open)[i].ladder.levels() + 1
  }

  for edit item in open {
    (left, right) = rung.changes(trials[item.index].output, item.ladder.base)
    item.ladder.left.changes.push(left)
    item.ladder.right.changes.push(right)
  }
}

// Judging costs more than a cheap function does, so it isn't done at every level, and less often on
// the long way down to a tiny coordinate.
fn is_checkpoint(levels: Int) -> Bool {
  levels >= fewest_levels and levels % (if levels < 32 { 2 } else { 32 }) == 0
}

// Judges each open trial from the steps so far, and leaves open those that need more.
fn Survey.judge_open(edit self) {
  claim same_claims(@trials, old @trials)
  claim every i, trial in @trials {
    if is_open(old @open, i) {
      is_judged(trial, @level) and (trial.finding is :matches(_) or is_open(@open, i))
    } else {
      identical(trial, (old @trials)[i])
    }
  }

  shortest_step = @step_of(@levels - 1)
  var still_open = List<Open>()
  for item in replace(edit @open, []) {
    invariant same_claims(@trials, old @trials)

    edit trial = @trials[item.index]
    trial.finding = judge(item.ladder, trial.claimed, @terms.tolerance)
    var lead = item.lead
    is_done = trial.finding is :matches(slope)
      and is_settled(item.ladder, slope, shortest_step)
      and not lead.needs_detail(item.ladder, slope, shortest_step, trial.output, @kept)
    if not is_done or (@terms.is_two_sided and not has_both_sides(item.ladder)) {
      still_open.push(Open { ..item, lead })
    } else if item.ladder.ends_flat() and item.ladder.hidden_noise() > 0.0 {
      // This match was only settled because the steps ran out of digits.
      @firm_slopes[trial.output] = item.ladder.firm_slope()
    }
  }

  @open = still_open
}

// Tests the rounding that the findings rest on, and returns the steps that it still needs for that.
fn test_stairs(edit open: [Open], trials: [Trial], rungs: [Rung], seeks_detail: Bool) -> List<F64> {
  claim every i, item in open {
    item.index == (old open)[i].index and item.ladder.levels() == (old open)[i].ladder.levels()
  }

  var steps = List<F64>()
  for edit item in open {
    Trial { output, finding, .. } = trials[item.index]
    if is_worth_testing(finding, item.ladder, seeks_detail)
        and rule_out_stairs(edit item.ladder, output, rungs) is some(step) {
      steps.push_unique(step)
    }
  }

  steps
}

fn empty_ladder(base: F64, top_step: F64) -> Ladder {
  Ladder {
    base,
    left: Side { top_step: -top_step, changes: [] },
    right: Side { top_step, changes: [] },
  }
}

// Near a bound only the shorter steps fit on one side, and a kink can't be seen without them.
fn has_both_sides(ladder: Ladder) -> Bool {
  [ladder.left.changes[..], ladder.right.changes[..]].all(changes => {
    changes.last_items(fewest_levels).all(change => change.is_finite())
  })
}

spec fn is_open(open: [Open], index: Int) -> Bool {
  any item in open { item.index == index }
}

// Whether this trial is still to be judged from more of the ladder.
pub spec fn Survey.awaits_ladder(self, index: Int) -> Bool {
  @level < @levels and is_open(@open, index)
}

// Whether a trial only stops waiting, and only has a new finding, once it has been judged.
spec fn advances(now: Survey, was: Survey) -> Bool {
  now.levels == was.levels
    and same_claims(now.trials, was.trials)
    and every i, trial in now.trials {
      is_judged(trial, now.levels)
        or now.awaits_ladder(i)
        or (not was.awaits_ladder(i) and identical(trial, was.trials[i]))
    }
}

pub spec fn is_judged(trial: Trial, levels: Int) -> Bool {
  any judge(ladder, claimed) returned finding {
    identical(claimed, trial.claimed)
      and identical(finding, trial.finding)
      and (finding is :matches(_) or ladder.levels() == levels)
  }
}
