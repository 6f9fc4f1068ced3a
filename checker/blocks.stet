// Divides the coordinates and the outputs into named blocks.

// The next `size` coordinates or outputs, such as one array of weights.
pub data Block { name: Text, size: Size }

// Consecutive blocks, numbered from 0. If none are declared, there's one, of any size.
pub type Blocks { names: List<Text> = [], ends: List<Size> = [] }

Blocks is Equal

// Returns none if no list could be as long as they are together.
pub fn Blocks.of(blocks: [Block]) -> Blocks? {
  var ends = List<Size>(), end: Size = 0
  for block in blocks {
    end = try Size.of(end + block.size)
    ends.push(end)
  }

  Blocks { names: blocks.map(block => block.name), ends }
}

pub fn Blocks.are_named(self) -> Bool { not @names.is_empty() }

pub fn Blocks.add_up_to(self, size: Size) -> Bool { not @are_named() or @ends.last() == size }

// The number of the block that holds a coordinate or an output.
pub fn Blocks.holding(self, index: Size) -> Size { @ends.partition_point(end => end <= index) }

// The blocks that hold any of these, each once.
pub fn Blocks.holding_any(self, indices: [Size]) -> List<Size> {
  claim every index in indices { result.has(@holding(index)) }

  Set.of(indices.map(index => @holding(index))).into_list()
}

pub fn Blocks.count(self) -> Size { max(@names.size, 1) }

pub fn Blocks.numbers(self) -> List<Size> { List.filled_by(@count(), block => Size(block)) }

// The indices in a block, where all the blocks together have `total`.
pub fn Blocks.members(self, block: Size, total: Size) -> List<Size> {
  (start, end) = (@start(block), if @are_named() { @ends[block] } else { total })
  List.filled_by(end - start, offset => Size(start + offset))
}

fn Blocks.start(self, block: Size) -> Size {
  if block == 0 { 0 } else { @ends[block - 1] }
}

fn Blocks.name(self, block: Size, unnamed: Str) -> Text {
  if @are_named() { @names[block] } else { unnamed }
}

fn Blocks.label(self, index: Size, unnamed: Str) -> Text {
  block = @holding(index)
  "{@name(block, unnamed)}[{index - @start(block)}]"
}

const unnamed_input = "x"
const unnamed_output = "f"

pub type Limit = Size where it >= 1

// `limit` is the most entries to report for each pair of an output block and an input block.
pub data Layout { inputs: Blocks, outputs: Blocks, limit: Limit? = none }

pub fn Layout.has_pairs(self) -> Bool {
  @inputs.are_named() or @outputs.are_named() or @limit is not none
}

pub fn Layout.reaches_limit(self, count: Int) -> Bool { @limit is some(limit) and count >= limit }

pub fn Layout.input_name(self, block: Size) -> Text { @inputs.name(block, unnamed_input) }

pub fn Layout.output_name(self, block: Size) -> Text { @outputs.name(block, unnamed_output) }

// A block's name and the index within it, as in `w[3]`.
pub fn Layout.input_label(self, input: Size) -> Text { @inputs.label(input, unnamed_input) }

pub fn Layout.output_label(self, output: Size) -> Text { @outputs.label(output, unnamed_output) }
