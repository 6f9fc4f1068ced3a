// Guesses what slip made each wrong entry, from its numbers and those of the other wrong entries.
import math { pi, tau }
import ./estimate { Estimate }
import ./probe { Form }
import ./report { Entry, PointReport, same_findings }

pub type Slip =
  | wrong_sign
  | missing_factor(F64)       // The entry would be right if it were multiplied by this.
  | missing_input(Size)       // It would be right if it were multiplied by this coordinate.
  | swapped_with(Size, Size)  // It has changed places with the entry for this output and input.
  | omitted_term(F64)         // It would be right if this were added.
  | extra_term                // It should be zero.
  | not_finite
  | unclear  // The measurement is too rough to show a pattern.

// `points` are the test points. A nearby point's report has its own coordinates.
pub fn suggest_slips(edit reports: [PointReport], points: [List<F64>]) {
  claim every i, report in reports { same_findings(report, (old reports)[i]) }

  var by_place = Map<(Form, Size, Size), List<Entry>>()
  for report in reports {
    for entry in confirmed_in(report) {
      by_place.get_or_insert((entry.form, entry.output, entry.input), []).push(entry)
    }
  }

  histories = Map.of_pairs(by_place.map((place, entries) => (place, sample_of(entries))))
  for index, edit report in reports {
    confirmed = confirmed_in(report)
    rows = lines_of(confirmed, entry => entry.output)
    columns = lines_of(confirmed, entry => entry.input)
    places = Map.of(confirmed, entry => ((entry.form, entry.output, entry.input), entry))
    point = report.near?.coordinates else points[index]
    report.set_slips(entry => {
      Entry { form, output, input, .. } = entry
      likely_slip(entry, Evidence {
        row: rows.get((form, output)) else panic("an entry is in its own row"),
        column: columns.get((form, input)) else panic("an entry is in its own column"),
        mirror: places.get((form, input, output)),
        history: histories.get((form, output, input)) else panic("an entry is in its own place"),
        point,
      })
    })
  }
}

// A suspect was measured just as an entry was, so it gets a guess, and is evidence for others.
fn confirmed_in(report: PointReport) -> List<Entry> { report.entries + report.suspects() }

// The other wrong entries of the same form that bear on one. They may include that entry too.
data Evidence {
  row: read Line,
  column: read Line,
  mirror: Entry?,    // The entry with its two indices exchanged.
  history: [Entry],  // A sample of the same entry at every point.
  point: [F64],
}

// One probe can find a whole column wrong, so comparing every pair would dwarf the check itself.
const most_compared = 100

// The wrong entries of a row or a column. Those whose claims are finite are sorted by them.
data Line { sample: List<Entry>, by_claim: List<Entry> }

fn lines_of(entries: [Entry], index_of: fn(Entry) -> Size) -> Map<(Form, Size), Line> {
  var lines = Map<(Form, Size), Line>()
  for key, line in entries.group_by(entry => (entry.form, index_of(entry))) {
    by_claim = line.filter(entry => entry.claimed.is_finite()).sorted_by(entry => entry.claimed)
    lines[key] = Line { sample: sample_of(line), by_claim }
  }

  lines
}

// Entries that are spread evenly through the list, or all of a short one.
fn sample_of(entries: [Entry]) -> List<Entry> {
  size = min(entries.size, most_compared)
  List.filled_by(size, i => entries[i * entries.size / size])
}

// Only an entry that claims this one's slope can have changed places with it.
fn Line.partner_of(self, entry: Entry) -> Entry? {
  measured = entry.measured.estimate()
  first = @by_claim.partition_point(other => {
    other.claimed < measured.value and not admits(measured, other.claimed)
  })

  @by_claim[first..].first_items(most_compared).first_where(other => are_swapped(entry, other))
}

// Any difference could be called an omitted term, so that's the guess when nothing else fits.
fn likely_slip(entry: Entry, evidence: Evidence) -> Slip {
  (claimed, measured) = (entry.claimed, entry.measured.estimate())
  if not claimed.is_finite() { return :not_finite }

  // A difference that's within the guesses' own margin would fit every pattern.
  if admits(measured, claimed) { return :unclear }
  if admits(measured, -claimed) { return :wrong_sign }
  if swap_partner(entry, evidence) is some(other) {
    return :swapped_with(other.output, other.input)
  }

  if admits(measured, 0.0) { return :extra_term }
  if claimed == 0.0 { return :omitted_term(measured.value) }
  if is_rough(entry) { return :unclear }
  factor_slip(entry, evidence) else :omitted_term(shortfall_of(entry).value)
}

fn swap_partner(entry: Entry, evidence: Evidence) -> Entry? {
  if evidence.mirror is some(other) and are_swapped(entry, other) { return other }
  evidence.row.partner_of(entry) else evidence.column.partner_of(entry)
}

fn are_swapped(a: Entry, b: Entry) -> Bool {
  admits(a.measured.estimate(), b.claimed) and admits(b.measured.estimate(), a.claimed)
}

// At one point a factor and a term look alike, so other points count for more than a round number
// does.
fn factor_slip(entry: Entry, evidence: Evidence) -> Slip? {
  ratio = ratio_of(entry)
  elsewhere = evidence.history.filter(other => is_tested_by(entry, other))
  if not elsewhere.is_empty()
      and elsewhere.all(other => meet(shortfall_of(other), shortfall_of(entry))) {
    return none
  }

  if elsewhere.all(other => meet(ratio_of(other), ratio)) {
    if familiar_factor(ratio) is some(factor) { return :missing_factor(factor) }
    if not elsewhere.is_empty() { return :missing_factor(ratio.value) }
  }

  if evidence.point.find_where(x => admits(ratio, x)) is some(input) {
    return :missing_input(input)
  }

  // A step of the chain rule that's left out scales a whole row or column.
  is_shared = [evidence.row.sample[..], evidence.column.sample[..]].any(line => {
    line.any(other => is_tested_by(entry, other) and meet(ratio_of(other), ratio))
  })

  if is_shared { :missing_factor(ratio.value) } else { none }
}

const familiar_constants = [pi, tau, 180.0 / pi, 2.0.sqrt(), 2.0.ln(), 10.0.ln()]

// Returns the ratio exactly, if it or its reciprocal is a whole number or a common constant.
pub fn familiar_factor(ratio: Estimate) -> F64? {
  size = ratio.value.abs()
  whole = max(size, 1.0 / size).round()

  // With a large enough number, or a wide enough error, some whole number would always fit.
  is_telling = whole * (ratio.error / size + guess_margin) < 1e-2
  for constant in familiar_constants[..] + if is_telling { [whole][..] } else { [] } {
    for factor in [constant, 1.0 / constant] {
      if admits(ratio, factor.copysign(ratio.value)) { return factor.copysign(ratio.value) }
    }
  }

  none
}

// Allows for rounding in the claimed entries.
pub const guess_margin = 1e-9

fn admits(estimate: Estimate, x: F64) -> Bool {
  x.is_near(estimate.value, estimate.error + guess_margin * estimate.value.abs())
}

fn meet(a: Estimate, b: Estimate) -> Bool {
  admits(Estimate { ..a, error: a.error + b.error }, b.value)
}

fn ratio_of(entry: Entry) -> Estimate { entry.measured.estimate().divided_by(entry.claimed) }

fn shortfall_of(entry: Entry) -> Estimate {
  Estimate { value: entry.measured.value - entry.claimed, error: entry.measured.error }
}

fn is_rough(entry: Entry) -> Bool {
  entry.measured.error > 1e-2 * min(entry.measured.value.abs(), shortfall_of(entry).value.abs())
}

// Whether another entry is different enough that a pattern which they share is no coincidence.
fn is_tested_by(entry: Entry, other: Entry) -> Bool {
  other.claimed.is_finite()
    and other.claimed != 0.0
    and not is_rough(other)
    and not other.claimed.abs().is_near(entry.claimed.abs(), 0.01 * entry.claimed.abs())
}
