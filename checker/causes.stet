// Looks for one slip behind all the entries of a pair. The entries suggest it, and a probe of the
// whole input block has to bear it out.
import random { Rng }
import ./direction { Direction, covers }
import ./estimate { Estimate }
import ./fit { Expected, transposed_misfits }
import ./judge { Tolerance }
import ./pairs { pair_of }
import ./probe { Form, Probe, Trial, is_kink_seen }
import ./report { Entry, PointReport, adds_only_confirmed }
import ./search { try_all }
import ./site { Ask, Site }
import ./slips { familiar_factor, guess_margin }
import ./vectors { dot }
import ./wording { rounded }

pub type Cause =
  | never_filled_in  // Every claim is zero.
  | wrong_sign
  | missing_factor(F64)    // Each entry would be right if it were multiplied by this.
  | omitted_multiple(F64)  // Each would be right if this times its own coordinate were added.

// A cause that fits the entries, how far its number may be off, and what those entries are off by
// on average.
data Guess { cause: Cause, error: F64 = 0.0, off_by: F64 }

// A pattern only counts if it's measured to this part of its size.
const roughest = 1e-2

pub fn find_causes<E>(
  edit report: PointReport,
  site: Site,
  groups: [Direction],
  edit rng: Rng,
  ask: Ask<E>,
) {
  claim if is_kink_seen() { report.kink is not none }
  claim adds_only_confirmed(report, old report)

  // A cause is never given on the evidence of the entries alone.
  claim before PointReport.explain(_, id, cause) {
    every input: Size {
      if covers(groups, input) and (old report).layout.inputs.holding(input) == id.input_block {
        is_borne_out(cause, id.form, input, id.outputs_of(site, (old report).layout))
      }
    }
  }

  layout = copy report.layout
  by_pair = report.entries.group_by(entry => pair_of(layout, entry.form, entry.output, entry.input))
  for id, entries in by_pair {
    invariant not is_kink_seen() and adds_only_confirmed(report, old report)

    if entries.size < 2 or layout.limit == 1 { continue }
    guesses = guesses_for(entries, site.point)
    if guesses.is_empty() { continue }

    // Each group keeps its own steps, since those of another could pass right over its slopes.
    (parts, outputs) = (id.parts_of(groups, layout), id.outputs_of(site, layout))
    probes =
      try_all(edit report, site, :forward, parts, outputs, seeks_detail: true, ask) else return
    if first_fit(guesses, id.form, probes, site, edit rng, ask) is some(cause) {
      prove every input: Size {
        if covers(parts, input) { is_borne_out(cause, id.form, input, outputs) }
      }

      report.explain(id, cause)
    }
  }
}

// The causes that fit all these entries, in the order in which they're to be tried.
fn guesses_for(entries: [Entry], point: [F64]) -> List<Guess> {
  var guesses = List<Guess>()
  if not entries.all(entry => entry.claimed.is_finite()) { return guesses }
  off_by = entries.sum(entry => (entry.measured.value - entry.claimed).abs()) / F64(entries.size)
  if entries.all(entry => entry.claimed == 0.0) {
    guesses.push(Guess { cause: :never_filled_in, off_by })
  }

  if common_ratio(entries, entry => (entry.measured.value, entry.claimed)) is some(factor) {
    if factor.value.is_near(-1.0, factor.error) {
      guesses.push(Guess { cause: :wrong_sign, off_by })
    } else if factor.error <= roughest * (factor.value - 1.0).abs() {
      Estimate { value, error } = tidied(factor)
      guesses.push(Guess { cause: :missing_factor(value), error, off_by })
    }
  }

  if common_ratio(entries, entry => (entry.measured.value - entry.claimed, point[entry.input]))
      is some(multiple) {
    Estimate { value, error } = tidied(multiple)
    guesses.push(Guess { cause: :omitted_multiple(value), error, off_by })
  }

  guesses
}

// Moves the ratio to a familiar number that it could be, or else to the shortest.
fn tidied(ratio: Estimate) -> Estimate {
  shortest = List
    .filled_by(17, digits => rounded(ratio.value, digits + 1))
    .first_where(x => x.is_near(ratio.value, ratio.error))
  value = familiar_factor(ratio) else shortest else ratio.value
  Estimate { value, error: ratio.error + (value - ratio.value).abs() }
}

// The one number that each entry's fraction could be, if it's clearly not zero. A numerator has the
// error of the entry's measurement, and a denominator is exact.
fn common_ratio(entries: [Entry], fraction: fn(Entry) -> (F64, F64)) -> Estimate? {
  var low = -F64.infinity(), high = F64.infinity(), witnesses = 0
  for entry in entries {
    (above, below) = fraction(entry)
    error = entry.measured.error + guess_margin * max(entry.measured.value.abs(), above.abs())
    if above.abs() > error { witnesses += 1 }
    if below != 0.0 {
      low = max(low, above / below - error / below.abs())
      high = min(high, above / below + error / below.abs())
    } else if above.abs() > error {
      return none
    }
  }

  (value, error) = ((low + high) / 2.0, (high - low) / 2.0)

  // A numerator that could be zero fits any number that's small enough.
  is_clear = witnesses >= 2 and value.is_finite() and 0.0 <= error < roughest * value.abs()
  if is_clear { Estimate { value, error } } else { none }
}

fn first_fit<E>(
  guesses: [Guess],
  form: Form,
  probes: [Probe],
  site: Site,
  edit rng: Rng,
  ask: Ask<E>,
) -> Cause? {
  claim if succeeds and result is some(cause) {
    every found in probes { has_fitted(cause, form, found) }
  }

  for guess in guesses {
    if probes.all(found => fits(guess, form, found, site, edit rng, ask)) { return guess.cause }
  }

  none
}

// Whether the form claims what the guess says it would, for every output of a probe. The probe's
// own claims are those of the forward form.
fn fits<E>(guess: Guess, form: Form, found: Probe, site: Site, edit rng: Rng, ask: Ask<E>) -> Bool {
  direction = found.direction
  (moved, _) = dot(direction.vector(site.point.size), site.point)
  least = direction.least_component()
  expected = found.trials.map(trial => expected_of(guess, trial, moved, least, site.tolerance))

  match form {
    :forward => every i, trial in found.trials { expected[i].is_met_by(trial.claimed) }
    :transposed => transposed_misfits(site, direction, expected, 1, edit rng, ask).is_empty()
  }
}

// `moved` is the product of the probe's direction and the point, and `least` is that direction's
// least component.
fn expected_of(
  guess: Guess,
  trial: Trial,
  moved: F64,
  least: F64,
  tolerance: Tolerance,
) -> Expected {
  output = trial.output
  (factor, term) = match guess.cause {
    :never_filled_in => return Expected { output, value: 0.0, error: 0.0, leeway: 1.0 }
    :wrong_sign => (-1.0, 0.0)
    :missing_factor(factor) => (factor, 0.0)
    :omitted_multiple(multiple) => (1.0, multiple * moved)
  }

  // The slope is `factor` times the claim, plus `term`.
  slope = trial.finding.slope() else return Expected.unknown(output)
  value = (slope.value - term) / factor
  (basis, pattern) = if guess.cause is :omitted_multiple(_) {
    (moved, term.abs())
  } else {
    (value, min(slope.value.abs(), (slope.value - value).abs()))
  }

  rounding = guess_margin * max(slope.value.abs(), term.abs())
  error = slope.error + guess.error * basis.abs() + rounding
  usual = roughest * pattern + tolerance.relative * slope.value.abs() + tolerance.absolute * least

  // A slope can cancel by chance, and a term is slight where the coordinates are tiny. Then it's
  // enough that one entry would stand out, or that the probe was sharp enough to pass a claim.
  is_sharp = error < guess.off_by * least / 4.0 or trial.finding is :matches(_) | :close(_)
  leeway = if is_sharp { max(usual, error) } else { usual }
  Expected { output, value, error: error / factor.abs(), leeway: leeway / factor.abs() }
}

spec fn has_fitted(cause: Cause, form: Form, found: Probe) -> Bool {
  any fits(guess, tried_form, tried) returned does_fit {
    does_fit and identical(guess.cause, cause) and tried_form == form and identical(tried, found)
  }
}

// Whether, for each of these outputs, the cause fitted a probe of it that moved this input.
spec fn is_borne_out(cause: Cause, form: Form, input: Size, outputs: [Size]) -> Bool {
  every output in outputs {
    any fits(guess, tried_form, tried) returned does_fit {
      does_fit
        and identical(guess.cause, cause)
        and tried_form == form
        and tried.direction.has(input)
        and any trial in tried.trials { trial.output == output }
    }
  }
}
