// Steps along one direction, with shorter and shorter steps, and judges the slopes claimed for it.
import ./detail { Lead, parts_need_detail }
import ./direction { Direction }
import ./judge { Finding, Tolerance, is_settled, judge }
import ./ladder { Ladder, Slope, fewest_levels }
import ./rung { Rung }
import ./side { Side }
import ./site { Ask, Site }
import ./stairs { rule_out_stairs }

// Which of the two claimed derivatives is meant.
pub type Form = forward | transposed

// The slope that's claimed for one output, and what came of testing it.
pub data Trial { form: Form, output: Size, claimed: F64, finding: Finding = :unsure(none) }

// Only `probe` can make one, so its findings always come from steps along its own direction.
pub type Probe {
  pub readonly direction: Direction,
  pub readonly trials: List<Trial>,
  pub readonly parts_seek_detail: Bool,  // Whether a probe of one of its parts should.
  firm_slopes: Map<Size, Slope?>,        // For each output whose steps can be read in two ways.
}

// A finding has whichever reading suits its claim, so the findings of two probes may not add up
// even at a smooth point. These slopes do.
pub fn Probe.firm_slope(self, trial: Trial) -> Slope? {
  @firm_slopes.get(trial.output) else trial.finding.slope()
}

pub spec fn Probe.shows_kink(self) -> Bool {
  any trial in @trials { trial.finding is :nonsmooth(_) }
}

pub spec fn Probe.was_made(self) -> Bool {
  any probe returned found { identical(found, self) }
}

// Whether it moved this input, and found the forward form right for this output. Only a lone
// coordinate is let off a difference that's within the tolerance.
pub spec fn Probe.passes(self, input: Int, output: Int) -> Bool {
  @direction.has(input) and any trial in @trials {
    trial.form == :forward
      and trial.output == output
      and (trial.finding is :matches(_)
        or (trial.finding is :close(_) and @direction.axes.size == 1))
  }
}

pub spec fn is_passed(input: Int, output: Int) -> Bool {
  any probe returned found { found.passes(input, output) }
}

pub spec fn is_kink_seen() -> Bool {
  any probe returned found { found.shows_kink() }
}

// It stops once every claim has clearly matched. Any other finding rests on all the steps, down to
// the shortest, since one of those might overturn it. If it `seeks_detail`, it takes a few more
// calls to see that no narrow term would overturn a match.
pub fn probe<E>(
  site: Site,
  take direction: Direction,
  take trials: List<Trial>,
  seeks_detail: Bool,
  ask: Ask<E>,
) -> Probe {
  claim if succeeds {
    identical(result.direction, direction) and same_claims(result.trials, trials)
  }

  // The function is only measured at the point, moved along this direction.
  claim before Site.values_at(_, position) { direction.only_moves(site.point, position) }

  // Each finding is what `judge` said of that claim, and only a match is taken from fewer steps.
  claim if succeeds and direction.levels() > 0 {
    every trial in result.trials { is_judged(trial, direction.levels()) }
  }

  (top_step, levels) = (direction.top_step(), direction.levels())
  absolute = site.tolerance.absolute * direction.least_component()
  terms = Terms {
    tolerance: Tolerance { ..site.tolerance, absolute },
    is_two_sided: direction.is_two_sided(),
    shortest_step: top_step.ldexp(-2 * (levels - 1)),
  }

  var open = List.filled_by(trials.size, index => {
    Open { index, ladder: empty_ladder(site.values[trials[index].output], top_step) }
  })

  // Steps that are `wanted` are taken ahead of the next level, and kept as `extras`.
  var wanted: List<F64> = if seeks_detail and levels > 0 { direction.narrow_steps() } else { [] }
  var firm_slopes = Map<Size, Slope?>(), extras = List<Rung>(), level = 0
  while not open.is_empty() and (level < levels or not wanted.is_empty()) {
    invariant 0 <= level <= levels and (levels > 0 or wanted.is_empty())
    invariant every item in open { item.ladder.levels() == level }
    invariant levels == 0 or every i, trial in trials {
      is_judged(trial, levels) or (level < levels and is_open(open, i))
    }

    step = wanted.last() else top_step.ldexp(-2 * level)
    rung = extras.first_where(rung => rung.step == step) else Rung {
      step,
      left: site.values_at(direction.moved(site.point, -step), ask),
      right: site.values_at(direction.moved(site.point, step), ask),
    }

    if wanted.pop() is none {
      add_level(edit open, trials, rung)
      level += 1
      if level < levels and not is_checkpoint(level) { continue }
      open = judge_open(edit trials, edit firm_slopes, open, level, terms, extras)
    } else {
      extras.push(rung)
    }

    if level == levels and wanted.is_empty() {
      wanted = test_stairs(edit open, trials, extras, seeks_detail)
    }
  }

  if open.any(item => item.ladder.tallest_stair.is_finite()) {
    open = judge_open(edit trials, edit firm_slopes, open, level, terms, extras)
  }

  for item in open {
    firm_slopes[trials[item.index].output] = item.ladder.firm_slope()
  }

  parts_seek_detail = open.any(item => parts_need_detail(trials[item.index], item.ladder, absolute))
  Probe { direction, trials, parts_seek_detail, firm_slopes }
}

// Tests the rounding that the findings rest on, and returns the steps that it still needs for that.
fn test_stairs(
  edit open: [Open],
  trials: [Trial],
  extras: [Rung],
  seeks_detail: Bool,
) -> List<F64> {
  claim every i, item in open {
    item.index == (old open)[i].index and item.ladder.levels() == (old open)[i].ladder.levels()
  }

  var wanted = List<F64>()
  for edit item in open {
    Trial { output, finding, .. } = trials[item.index]

    // Every output in single precision is on a tread, so that's only worth a test if it's excused.
    is_tested = finding is :nonsmooth(_)
      or ((seeks_detail or finding is :wrong(_)) and not item.ladder.is_on_tread())
    if is_tested and rule_out_stairs(edit item.ladder, output, extras) is some(step) {
      wanted.push_unique(step)
    }
  }

  wanted
}

fn add_level(edit open: [Open], trials: [Trial], rung: Rung) {
  claim every i, item in open {
    item.index == (old open)[i].index and item.ladder.levels() == (old open)[i].ladder.levels() + 1
  }

  for edit item in open {
    (left, right) = rung.changes(trials[item.index].output, item.ladder.base)
    item.ladder.left.changes.push(left)
    item.ladder.right.changes.push(right)
  }
}

// What a probe's trials are judged by.
data Terms { tolerance: Tolerance, is_two_sided: Bool, shortest_step: F64 }

// Judges each open trial from its `levels` steps, and returns those that need more.
fn judge_open(
  edit trials: [Trial],
  edit firm_slopes: Map<Size, Slope?>,
  take open: List<Open>,
  levels: Int,
  terms: Terms,
  extras: [Rung],
) -> List<Open> {
  proved require every item in open { item.ladder.levels() == levels }

  claim same_claims(trials, old trials)
  claim every item in result { item.ladder.levels() == levels }
  claim every i, trial in trials {
    if is_open(open, i) {
      is_judged(trial, levels) and (trial.finding is :matches(_) or is_open(result, i))
    } else {
      identical(trial, (old trials)[i])
    }
  }

  Terms { tolerance, is_two_sided, shortest_step } = terms
  var still_open = List<Open>()
  for item in take open {
    invariant same_claims(trials, old trials)

    edit trial = trials[item.index]
    trial.finding = judge(item.ladder, trial.claimed, tolerance)
    var lead = item.lead
    is_done = trial.finding is :matches(slope)
      and is_settled(item.ladder, slope, shortest_step)
      and not lead.needs_detail(item.ladder, slope, shortest_step, trial.output, extras)
    if not is_done or (is_two_sided and not has_both_sides(item.ladder)) {
      still_open.push(Open { ..item, lead })
    } else if item.ladder.ends_flat() and item.ladder.hidden_noise() > 0.0 {
      // This match was only settled because the steps ran out of digits.
      firm_slopes[trial.output] = item.ladder.firm_slope()
    }
  }

  still_open
}

spec fn is_open(open: [Open], index: Int) -> Bool {
  any item in open { item.index == index }
}

spec fn is_judged(trial: Trial, levels: Int) -> Bool {
  any judge(ladder, claimed) returned finding {
    identical(claimed, trial.claimed)
      and identical(finding, trial.finding)
      and (finding is :matches(_) or ladder.levels() == levels)
  }
}

// Whether two lists of trials differ in nothing but their findings.
pub spec fn same_claims(a: [Trial], b: [Trial]) -> Bool {
  a.size == b.size and every i, trial in a {
    trial.form == b[i].form
      and trial.output == b[i].output
      and identical(trial.claimed, b[i].claimed)
  }
}

// Judging costs more than a cheap function does, so it isn't done at every level, and less often on
// the long way down to a tiny coordinate.
fn is_checkpoint(levels: Int) -> Bool {
  levels >= fewest_levels and levels % (if levels < 32 { 2 } else { 32 }) == 0
}

// A trial that needs more steps.
data Open { index: Size, ladder: Ladder, lead: Lead = Lead() }

fn empty_ladder(base: F64, top_step: F64) -> Ladder {
  Ladder {
    base,
    left: Side { top_step: -top_step, changes: [] },
    right: Side { top_step, changes: [] },
  }
}

// Near a bound only the shorter steps fit on one side, and a kink can't be seen without them.
fn has_both_sides(ladder: Ladder) -> Bool {
  [ladder.left.changes[..], ladder.right.changes[..]].all(changes => {
    changes.last_items(fewest_levels).all(change => change.is_finite())
  })
}
