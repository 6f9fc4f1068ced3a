// A pair is an output block and an input block, in one form. Each gets its own verdict at a point.
import ./blocks { Layout }
import ./causes { Cause }
import ./direction { Direction, covers }
import ./probe { Form }
import ./report { Doubt, Verdict }
import ./site { Site }

// The blocks are given by their numbers.
pub data PairId { form: Form, output_block: Size, input_block: Size }

// `outputs` and `inputs` are the names of its blocks, and the next two are their places in the
// options. Its verdict is never `nonsmooth`.
pub data Pair {
  form: Form,
  outputs: Text,
  inputs: Text,
  output_block: Size,
  input_block: Size,
  verdict: Verdict,
  count: Size,          // How many of the point's entries are in it.
  may_have_more: Bool,  // It reached the limit, or a doubt could touch it.
  cause: Cause?,        // One slip that fits all of it.
}

internal spec fn Pair.id(self) -> PairId {
  PairId { form: @form, output_block: @output_block, input_block: @input_block }
}

pub fn pair_of(layout: Layout, form: Form, output: Size, input: Size) -> PairId {
  PairId {
    form,
    output_block: layout.outputs.holding(output),
    input_block: layout.inputs.holding(input),
  }
}

// The same two blocks, in the other form.
pub fn PairId.twin(self) -> PairId {
  PairId { ..self, form: if @form == :forward { :transposed } else { :forward } }
}

// The part of each group that's in the pair's input block.
pub fn PairId.parts_of(self, groups: [Direction], layout: Layout) -> List<Direction> {
  claim every input: Size {
    if covers(groups, input) and layout.inputs.holding(input) == @input_block {
      covers(result, input)
    }
  }

  groups.filter_map(group => group.only(input => layout.inputs.holding(input) == @input_block))
}

pub fn PairId.outputs_of(self, site: Site, layout: Layout) -> List<Size> {
  layout.outputs.members(@output_block, site.values.size)
}

// In order of form, output block and input block.
pub fn pairs_among(forms: [Form], output_blocks: [Size], input_blocks: [Size]) -> List<PairId> {
  claim every id: PairId {
    if forms.has(id.form)
        and output_blocks.has(id.output_block)
        and input_blocks.has(id.input_block) {
      result.has(id)
    }
  }

  forms.flat_map(form => output_blocks.flat_map(output_block => {
    input_blocks.map(input_block => PairId { form, output_block, input_block })
  }))
}

// Returns none if it could touch any pair at all. The transposed form is checked against the
// forward form, so it shares that form's doubts.
pub fn touched_by(doubt: Doubt, layout: Layout) -> List<PairId>? {
  (outputs, inputs) = (layout.outputs, layout.inputs)
  match doubt {
    :unmeasured(entry) => {
      transposed = pair_of(layout, :transposed, entry.output, entry.input)
      [pair_of(layout, entry.form, entry.output, entry.input), transposed]
    }
    :unexplained(output, group) =>
      pairs_among(Form.all, [outputs.holding(output)], inputs.holding_any(group))
    :not_linear(output) => pairs_among(Form.all, [outputs.holding(output)], inputs.numbers())

    // Nothing is probed at a point where one output isn't finite.
    :not_finite(_) | :no_room | :out_of_budget | :suspect(_) | :forms_disagree | :overflow => none
  }
}
