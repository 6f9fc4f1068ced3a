// Puts a report into words.
import ./blocks { Layout }
import ./causes { Cause }
import ./ladder { Slope }
import ./pairs { Pair }
import ./report { Doubt, Entry, Kink, Report }
import ./slips { Slip }

pub fn describe_report(report: Report) -> Text {
  var lines = List<Text>()
  for index, point in report.points {
    layout = point.layout
    origin = if point.near is some(near) { ", near point {near.point}" } else { "" }
    lines.push("point {index}{origin}: {point.verdict()}")
    if point.kink is some(kink) { lines.push("  {describe_kink(kink, layout)}") }
    for pair in point.pairs {
      if pair.verdict != :agrees { lines.push("  {describe_pair(pair)}") }
    }

    for entry in in_order(point.entries) { lines.push("  {describe_entry(entry, layout)}") }
    for entry in in_order(point.suspects()) {
      lines.push("  {describe_doubt(:suspect(entry), layout)}")
    }

    for doubt in point.doubts {
      if doubt is not :suspect(_) { lines.push("  {describe_doubt(doubt, layout)}") }
    }
  }

  lines.push(
    "verdict: {report.verdict()}, after {Int(report.evaluations).with_noun("evaluation", "evaluations")}"
  )
  lines.join("\n")
}

fn in_order(entries: [Entry]) -> List<Entry> {
  entries.sorted_by(entry => (Int(entry.form), entry.output, entry.input))
}

fn describe_pair(pair: Pair) -> Text {
  start = "{pair.form} d{pair.outputs}/d{pair.inputs} is {pair.verdict}"
  if pair.verdict != :wrong { return start }
  if pair.cause is some(cause) { return "{start} throughout: {describe_cause(cause, pair)}" }
  at_least = if pair.may_have_more { "at least " } else { "" }
  "{start} in {at_least}{Int(pair.count).with_noun("entry", "entries")}"
}

fn describe_cause(cause: Cause, pair: Pair) -> Text {
  match cause {
    :never_filled_in => "never filled in?"
    :wrong_sign => "wrong sign?"
    :missing_factor(factor) => "missing a factor of {number(factor)}?"
    :omitted_multiple(multiple) => "omitted a term worth {number(multiple)} times {pair.inputs}?"
  }
}

fn describe_entry(entry: Entry, layout: Layout) -> Text {
  Entry { form, output, input, claimed, measured, slip } = entry
  var digits = usual_digits
  while digits < 17 and number(claimed, digits) == number(measured.value, digits) { digits += 1 }
  "{form} {entry_name(output, input, layout)} is {number(claimed, digits)}, but measures {measurement(measured, digits)}: {describe_slip(slip, layout)}"
}

fn describe_slip(slip: Slip, layout: Layout) -> Text {
  match slip {
    :wrong_sign => "wrong sign?"
    :missing_factor(factor) => "missing a factor of {number(factor)}?"
    :missing_input(input) => "missing a factor of {layout.input_label(input)}?"
    :swapped_with(output, input) => "swapped with {entry_name(output, input, layout)}?"
    :omitted_term(term) => "omitted a term worth {number(term)}?"
    :extra_term => "a term that doesn't belong?"
    :not_finite => "a division by zero or an overflow?"
    :unclear => "too rough to guess why"
  }
}

fn describe_kink(kink: Kink, layout: Layout) -> Text {
  shape = match kink.shape {
    :corner(left, right) => "has slope {number(left)} on one side and {number(right)} on the other"
    :runaway => "has a jump or an infinite slope"
    :ridge(whole, parts) => "has slope {number(whole)}, but its parts add up to {number(parts)}"
  }

  "along {coordinates(kink.inputs, layout)}, {layout.output_label(kink.output)} {shape}"
}

fn describe_doubt(doubt: Doubt, layout: Layout) -> Text {
  match doubt {
    :out_of_budget => "the budget ran out before this point was finished"
    :suspect(entry) => "suspect: {describe_entry(entry, layout)}"
    :not_finite(output) => "{layout.output_label(output)} isn't finite at the point"
    :no_room => "the bounds let no coordinate move"
    :unmeasured(entry) => {
      name = entry_name(entry.output, entry.input, layout)
      start = "{entry.form} {name} is {number(entry.claimed)}"
      slope = entry.measured else return "{start}, and can't be measured"
      "{start}, and measures {measurement(slope)}, which settles nothing at these tolerances"
    }
    :unexplained(output, inputs) => "{layout.output_label(output)} doesn't match along {coordinates(inputs, layout)} together, though it does along each part of them"
    :not_linear(output) => {
      name = if layout.has_pairs() { layout.output_label(output) } else { "{output}" }
      "output {name} of the forward form isn't linear in the direction"
    }
    :forms_disagree => "the two forms disagree, but in no one entry, so one of them isn't linear"
    :overflow => "the numbers overflow, so the derivative couldn't be checked in every direction"
  }
}

fn entry_name(output: Size, input: Size, layout: Layout) -> Text {
  "d{layout.output_label(output)}/d{layout.input_label(input)}"
}

fn coordinates(inputs: [Size], layout: Layout) -> Text {
  named = inputs.first_items(4).map(input => layout.input_label(input)).join(", ")
  if inputs.size > 4 { "{named} and {inputs.size - 4} more" } else { named }
}

// The error is only shown if it's large enough to matter to the digits that are.
fn measurement(slope: Slope, digits: Int = usual_digits) -> Text {
  unit = 10.0.powi(-digits)
  is_sharp = slope.error <= unit * slope.value.abs() or (slope.value == 0.0 and slope.error < unit)
  if is_sharp { return number(slope.value, digits) }
  "{number(slope.value, digits)} ± {number(slope.error, 2)}"
}

const usual_digits = 7

fn number(x: F64, significant: Int = usual_digits) -> Text { "{rounded(x, significant)}" }

pub fn rounded(x: F64, significant: Int) -> F64 {
  (digits, exponent) = x.abs().decimal_digits() else return x
  dropped = max("{digits}".size - significant, 0)
  unit = 10.pow(dropped)
  size = F64.from_decimal((digits + unit / 2) / unit, exponent + dropped)
  if x < 0.0 { -size } else { size }
}
