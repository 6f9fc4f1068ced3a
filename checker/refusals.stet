// Refuses a check that makes no sense, and says why.
import ./blocks { Block, Blocks, Layout, Limit }
import ./gate { Bounds, first_outside }
import ./nudge { Distance }
import ./options { Options }

// A check that can't be made as it was asked for. Points and coordinates are counted from 0.
pub type BadInput =
  | no_points
  | no_outputs(Size)     // The function returned an empty list at this point.
  | bounds_size(Size)    // This point doesn't have as many coordinates as there are bounds.
  | outside(Size, Size)  // At this point, this coordinate is out of bounds or isn't finite.
  | empty_name
  | repeated_name(Text)
  | empty_block(Text)
  | inputs_size(Size)   // The input blocks don't add up to this point's coordinates.
  | outputs_size(Size)  // The output blocks don't add up to the function's outputs at this point.
  | zero_limit          // `entries_per_pair` is 0.
  | bad_nudge           // `nudge` isn't a finite number above 0.

BadInput is Shown {
  fn text(self) -> Text {
    match self {
      :no_points => "there are no test points"
      :no_outputs(point) => "the function has no outputs at point {point}"
      :bounds_size(point) => "point {point} doesn't have one coordinate for each of the bounds"
      :outside(point, input) => "x[{input}] of point {point} is out of bounds or isn't finite"
      :empty_name => "a block has an empty name"
      :repeated_name(name) => "two blocks in one list are named {name}"
      :empty_block(name) => "the block {name} has a size of 0"
      :inputs_size(point) => "the input blocks don't add up to the coordinates of point {point}"
      :outputs_size(point) => "the output blocks don't add up to the outputs at point {point}"
      :zero_limit => "`entries_per_pair` has to be at least 1"
      :bad_nudge => "`nudge` has to be a finite number above 0"
    }
  }
}

pub fn validate(points: [List<F64>], bounds: [Bounds]) {
  claim if succeeds { not points.is_empty() }

  if points.is_empty() { fail BadInput.no_points }
  for index, point in points {
    if not bounds.is_empty() and point.size != bounds.size { fail BadInput.bounds_size(index) }
    if first_outside(point, bounds) is some(input) { fail BadInput.outside(index, input) }
  }
}

pub fn layout_for(points: [List<F64>], options: Options) -> Layout {
  validate_blocks(options.inputs)
  validate_blocks(options.outputs)
  inputs = Blocks.of(options.inputs) else fail BadInput.inputs_size(0)
  outputs = Blocks.of(options.outputs) else fail BadInput.outputs_size(0)
  if points.find_where(point => not inputs.add_up_to(point.size)) is some(index) {
    fail BadInput.inputs_size(index)
  }

  limit = options.entries_per_pair.map(limit => Limit.of(limit) else fail BadInput.zero_limit)
  Layout { inputs, outputs, limit }
}

fn validate_blocks(blocks: [Block]) {
  var names = Set<Text>()
  for block in blocks {
    if block.name.is_empty() { fail BadInput.empty_name }
    if not names.add(block.name) { fail BadInput.repeated_name(block.name) }
    if block.size == 0 { fail BadInput.empty_block(block.name) }
  }
}

pub fn distance_for(options: Options) -> Distance? {
  options.nudge.map(nudge => Distance.of(nudge) else fail BadInput.bad_nudge)
}
