// Steps along one direction, with shorter and shorter steps, and judges the slopes claimed for it.
import ./direction { Direction }
import ./judge { Finding }
import ./ladder { Slope }
import ./rung { Rung }
import ./site { Ask, Site }
import ./survey { Results, Survey, is_judged }

// Which of the two claimed derivatives is meant.
pub type Form = forward | transposed

// The slope that's claimed for one output, and what came of testing it.
pub data Trial { form: Form, output: Size, claimed: F64, finding: Finding = :unsure(none) }

// Only `probe` can make one, so its findings always come from steps along its own direction.
pub type Probe {
  pub readonly direction: Direction,
  pub readonly trials: List<Trial>,
  pub readonly parts_seek_detail: Bool,  // Whether a probe of one of its parts should.
  firm_slopes: Map<Size, Slope?>,        // For each output whose steps can be read in two ways.
}

// A finding has whichever reading suits its claim, so the findings of two probes may not add up
// even at a smooth point. These slopes do.
pub fn Probe.firm_slope(self, trial: Trial) -> Slope? {
  @firm_slopes.get(trial.output) else trial.finding.slope()
}

pub spec fn Probe.shows_kink(self) -> Bool {
  any trial in @trials { trial.finding is :nonsmooth(_) }
}

pub spec fn Probe.was_made(self) -> Bool {
  any probe returned found { identical(found, self) }
}

// Whether it moved this input, and found the forward form right for this output. Only a lone
// coordinate is let off a difference that's within the tolerance.
pub spec fn Probe.passes(self, input: Int, output: Int) -> Bool {
  @direction.has(input) and any trial in @trials {
    trial.form == :forward
      and trial.output == output
      and (trial.finding is :matches(_)
        or (trial.finding is :close(_) and @direction.axes.size == 1))
  }
}

pub spec fn is_passed(input: Int, output: Int) -> Bool {
  any probe returned found { found.passes(input, output) }
}

pub spec fn is_kink_seen() -> Bool {
  any probe returned found { found.shows_kink() }
}

// It stops once every claim has clearly matched. Any other finding rests on all the steps, down to
// the shortest, since one of those might overturn it. If it `seeks_detail`, it takes a few more
// calls to see that no narrow term would overturn a match.
pub fn probe<E>(
  site: Site,
  take direction: Direction,
  take trials: List<Trial>,
  seeks_detail: Bool,
  ask: Ask<E>,
) -> Probe {
  claim if succeeds {
    identical(result.direction, direction) and same_claims(result.trials, trials)
  }

  // The function is only measured at the point, moved along this direction.
  claim before Site.values_at(_, position) { direction.only_moves(site.point, position) }

  // Each finding is what `judge` said of that claim, and only a match is taken from fewer steps.
  claim if succeeds and direction.levels() > 0 {
    every trial in result.trials { is_judged(trial, direction.levels()) }
  }

  // The proofs in stages.stet that count calls only finish if a probe makes all of its calls from
  // one place in one loop. So the survey makes none, and says here which step it needs next.
  var survey = Survey(site, direction, trials, seeks_detail)
  while survey.next_step() is some(step) {
    invariant survey.levels == direction.levels() and same_claims(survey.trials, old trials)
    invariant survey.levels == 0 or every i, trial in survey.trials {
      is_judged(trial, survey.levels) or survey.awaits_ladder(i)
    }

    survey.take_in(survey.kept_rung(step) else Rung {
      step,
      left: site.values_at(direction.moved(site.point, -step), ask),
      right: site.values_at(direction.moved(site.point, step), ask),
    })
  }

  Results { trials: judged, parts_seek_detail, firm_slopes } = take survey.finish()
  Probe { direction, trials: judged, parts_seek_detail, firm_slopes }
}

// Whether two lists of trials differ in nothing but their findings.
pub spec fn same_claims(a: [Trial], b: [Trial]) -> Bool {
  a.size == b.size and every i, trial in a {
    trial.form == b[i].form
      and trial.output == b[i].output
      and identical(trial.claimed, b[i].claimed)
  }
}
