// Decides what a ladder says about a claimed slope.
import ./ladder { Ladder, Reading, Slope, could_be_tread, gap, hull }

pub data Tolerance { relative: F64, absolute: F64 }

pub type Break =
  | corner(F64, F64)  // The left slope and the right slope.
  | runaway           // A jump or an infinite slope.
  | ridge(F64, F64)   // A group's slope, and what its parts' slopes add up to.

pub type Finding =
  | matches(Slope)  // The claim is as near as can be measured, and that's within the tolerance.
  | close(Slope)    // There's a measurable difference, but it's within the tolerance.
  | wrong(Slope)
  | unsure(Slope?)  // The claim isn't ruled out, but the measurement is too rough to pass it.
  | nonsmooth(Break)

// What may be put down to rounding in the claimed slope itself, as a part of its size.
pub const claim_rounding = 1e-12

// Roughness that stops below some step may be rounding, and then the long steps are right. Or it
// may be fine detail, and then the short ones are. So the ladder is read both ways.
pub fn judge(ladder: Ladder, claimed: F64, tolerance: Tolerance) -> Finding {
  // Two one-sided slopes that clearly differ, by more than the tolerance, are a kink.
  claim if ladder.measure() is :split(left, right) and is_past_tolerance(left, right, tolerance) {
    result is :nonsmooth(_)
  }

  (as_detail, as_rounding) = (ladder.measure(), ladder.measure(ladder.hidden_noise()))
  margins = margins_for(ladder, as_rounding, tolerance)
  prove if as_detail is :split(left, right) and is_past_tolerance(left, right, tolerance) {
    margins.is_kink(left, right)
  } by {
    if as_detail is :split(left, right) {
      smaller_sum(
        gap(left, right),
        max(margins.slack, margins.least_blame),
        tolerance.absolute,
        (tolerance.relative + claim_rounding) * left.value.abs(),
      )
    }
  }

  finding = reconcile(
    compare(as_detail, claimed, margins),
    compare(as_rounding, claimed, margins),
    grain * ladder.right.step(0),
  )

  if finding is :wrong(_) | :unsure(_) and ladder.runs_away(as_detail) {
    return :nonsmooth(:runaway)
  }

  if finding is :wrong(slope) and ladder.could_hide(claimed - slope.value) { return :unsure(slope) }
  finding
}

spec fn is_past_tolerance(left: Slope, right: Slope, tolerance: Tolerance) -> Bool {
  (left.value - right.value).abs()
    > tolerance.absolute + (tolerance.relative + claim_rounding) * left.value.abs()
}

// Detail that's finer than this part of the longest step is far likelier to be an F64's rounding.
const grain = 1e-8

fn reconcile(as_detail: Finding, as_rounding: Finding, grain_step: F64) -> Finding {
  // A kink in the finest detail always stands, and nothing is blamed at a kink of either reading.
  claim if as_detail is :nonsmooth(_) { result is :nonsmooth(_) }
  claim if result is :wrong(_) { as_rounding is :wrong(_) and as_detail is not :nonsmooth(_) }

  if as_detail is :nonsmooth(_) { return as_detail }
  if as_rounding is :matches(coarse) | :close(coarse) {
    // The long steps can't overrule a slope that they're too rough to tell from the claim.
    is_blurred = as_detail is :wrong(fine) and gap(fine, coarse) <= coarse.error
    return if is_blurred { :unsure(coarse) } else { as_rounding }
  }

  // The tread of any stair agrees with a claim of zero, so that proves little.
  fine = as_detail.slope() else return as_detail
  is_below_grain = fine.step < grain_step
  if as_detail is :wrong(_) or (could_be_tread(fine) and is_below_grain) { return as_rounding }

  match as_rounding {
    :wrong(coarse) if could_be_tread(fine) or is_below_grain => :unsure(coarse)
    :nonsmooth(_) if as_detail is :unsure(_) => as_rounding
    else => as_detail
  }
}

pub fn Finding.slope(self) -> Slope? {
  match self {
    :matches(slope) | :close(slope) | :wrong(slope) => slope
    :unsure(slope) => slope
    :nonsmooth(_) => none
  }
}

// A difference counts if it's over `slack` plus `relative` times the slope. A measurement can pass
// a claim if its error is under `resolution` plus that same part of the slope.
data Margins { relative: F64, slack: F64, resolution: F64, least_blame: F64 }

fn margins_for(ladder: Ladder, reading: Reading, tolerance: Tolerance) -> Margins {
  claim identical(result.relative, tolerance.relative)
  claim tolerance.absolute.is_nan() or max(result.slack, result.least_blame) <= tolerance.absolute

  Tolerance { relative, absolute } = tolerance
  swing = ladder.swing()

  // An output that visibly moves is held to its own scale, so that small units don't hide a slip.
  // One that stands still, as 1 - tanh(20) does, may have a tiny slope that was rounded away.
  is_moving = reading is :slope(slope) and slope.value.abs() > 100.0 * slope.error
  slack = if ladder.ends_flat() and not is_moving {
    absolute
  } else {
    absolute.min_ignoring_nan(claim_rounding * swing)
  }

  // Far enough below that, a factor such as 1 + tanh(-18) can be all rounding and yet look smooth.
  // It can't be told from very small units, so it's neither blamed nor passed.
  least_blame = absolute.min_ignoring_nan(1e-6 * absolute)
  Margins { relative, slack, resolution: absolute + relative * swing, least_blame }
}

fn Margins.allowance(self, slope: F64) -> F64 {
  @slack + (@relative + claim_rounding) * slope.abs()
}

// Slopes that are too slight to blame may be all rounding, so they can't excuse the point either.
fn Margins.is_kink(self, left: Slope, right: Slope) -> Bool {
  gap(left, right) > max(@slack, @least_blame) + (@relative + claim_rounding) * left.value.abs()
}

fn compare(reading: Reading, claimed: F64, margins: Margins) -> Finding {
  // Two slopes that are further apart than the tolerance are a kink, whatever was claimed.
  claim (result is :nonsmooth(_))
    == (reading is :split(left, right) and margins.is_kink(left, right))

  match reading {
    :unknown => :unsure(none)
    :slope(slope) => compare_slope(slope, claimed, margins)
    :split(left, right) => {
      if margins.is_kink(left, right) { return :nonsmooth(:corner(left.value, right.value)) }
      if gap(left, right) > margins.allowance(left.value) { return :unsure(hull(left, right)) }

      finding = compare_slope(hull(left, right), claimed, margins)
      if finding is :matches(slope) { :close(slope) } else { finding }
    }
  }
}

fn compare_slope(slope: Slope, claimed: F64, margins: Margins) -> Finding {
  Slope { value, error, .. } = slope
  if not claimed.is_near(value, error + margins.allowance(value)) {
    return if claimed.is_near(value, margins.least_blame) { :unsure(slope) } else { :wrong(slope) }
  }

  if error > margins.resolution + margins.relative * value.abs() { return :unsure(slope) }
  is_exact = claimed.is_near(value, error + margins.slack + claim_rounding * value.abs())
  if is_exact { :matches(slope) } else { :close(slope) }
}

// Whether a match is about as sharp as it will get, so that more steps would be wasted. They would
// go down to `shortest_step`.
pub fn is_settled(ladder: Ladder, slope: Slope, shortest_step: F64) -> Bool {
  // The long steps can pass right over a narrow feature, which looks like noise to them. So what's
  // left unexplained has to be too little for the shortest steps to make anything of.
  least_change = F64.epsilon() * ladder.base.abs() + slope.value.abs() * shortest_step
  has_converged = ladder.ends_flat() or slope.error * slope.step <= 1e4 * least_change
  has_converged
    and (slope.error <= 1e-9 * slope.value.abs() or slope.step > ladder.finest_usable_step())
}

proof fn smaller_sum(limit: F64, small: F64, large: F64, rest: F64) {
  claim if small <= large and limit > large + rest { limit > small + rest }
}
