// Plants slips in random formulas, and compares each pair's verdict with what was planted.
import derivcheck { Block, Form, Options, Report, check }
import random { Rng }
import ./formulas { Formula, Operation, random_bounds, random_formula, random_point, smooth }
import ./matrices { weighted }
import ./models { block }

// `slips` has what's added to the exact entry for a form, an output and an input.
data Case {
  formula: Formula,
  point: List<F64>,
  options: Options,
  slips: Map<(Form, Int, Int), F64>,
}

fn random_blocks(total: Size, edit rng: Rng) -> List<Block> {
  var blocks = List<Block>(), left = total
  while left > 0 {
    size = rng.between(1, left)
    blocks.push(block("b{blocks.size}", size))
    left -= size
  }

  blocks
}

fn names_of(blocks: [Block]) -> List<Text> {
  blocks.flat_map(item => List.filled(item.size, item.name))
}

fn correct_case(operations: [Operation], edit rng: Rng) -> Case {
  formula = random_formula(operations, edit rng)
  point = random_point(formula.inputs, edit rng)
  options = Options {
    bounds: random_bounds(point, edit rng),
    one_by_one: rng.chance(0.2),
    seed: rng.below(1000),
    inputs: random_blocks(point.size, edit rng),
    outputs: random_blocks(formula.outputs.size, edit rng),
    entries_per_pair: Size.of(rng.between(-1, 2)).map(limit => Size(limit + 1)),
  }

  Case { formula, point, options, slips: Map() }
}

// Each form has slips in none, a few or most of its entries, and the two often share one.
fn slipped_case(edit rng: Rng) -> Case {
  var case = correct_case(smooth, edit rng)
  shares = Form.all.map(_ => [0.0, 0.15, 0.8][rng.below(3)])
  for output in 0..case.formula.outputs.size {
    for input in 0..case.point.size {
      slip = (0.5 + rng.float()) * (1.0 + case.formula.entry(case.point, output, input).abs())
      for form in Form.all {
        if rng.chance(shares[Int(form)]) { case.slips[(form, output, input)] = slip }
      }
    }
  }

  case
}

// The transposed form is off by `rounding` of itself.
fn Case.report(self, rounding: F64 = 0.0) -> Report {
  check(
    x => @formula.values(x),
    (x, v) => {
      exact = @formula.forward(x, v)
      List.filled_by(
        exact.size,
        o => exact[o] + weighted(v, i => @slips.get((:forward, o, i)) else 0.0),
      )
    },
    (x, w) => {
      exact = @formula.transposed(x, w).map(slope => slope * (1.0 + rounding))
      List.filled_by(
        exact.size,
        i => exact[i] + weighted(w, o => @slips.get((:transposed, o, i)) else 0.0),
      )
    },
    [@point],
    @options,
  )
}

test "blocks and a limit cost a correct derivative nothing" {
  rounding = each(0.0, 3e-8, 9e-6)
  for seed in 0..400 {
    var rng = random.new(seed)
    case = correct_case(Operation.all, edit rng)
    options = Options { ..case.options, inputs: [], outputs: [], entries_per_pair: none }
    (named, plain) = (case.report(rounding), Case { ..case, options }.report(rounding))
    expect named.verdict() == plain.verdict()
    if plain.verdict() == :agrees {
      expect named.evaluations == plain.evaluations
      expect named.points[0].pairs.all(pair => pair.verdict == :agrees)
    }
  }
}

test "each pair has the slips that were planted in it, up to the limit, and agrees just if it has none" {
  var in_doubt = 0
  for seed in 0..600 {
    var rng = random.new(seed)
    case = slipped_case(edit rng)
    point = case.report().points[0]
    expect point.entries.all(entry => case.slips.has((entry.form, entry.output, entry.input)))
    expect Set.of(point.entries.map(entry => (entry.form, entry.output, entry.input))).size
      == point.entries.size
    expect point.pairs.sum(pair => pair.count) == point.entries.size
    if point.kink is not none or not point.doubts.is_empty() { in_doubt += 1 }

    (outputs, inputs) = (names_of(case.options.outputs), names_of(case.options.inputs))
    limit = case.options.entries_per_pair else 1000
    for pair in point.pairs {
      planted = case.slips.count(((form, output, input), _) => {
        form == pair.form and outputs[output] == pair.outputs and inputs[input] == pair.inputs
      })

      expect pair.cause is none
      if pair.verdict == :agrees { expect planted == 0 }
      if not pair.may_have_more { expect pair.count == planted }
      if point.doubts.is_empty() {
        expect pair.count == min(planted, limit) and pair.may_have_more == (planted >= limit)
      }
    }
  }

  expect in_doubt <= 6
}
