// One test point, and the calls that are made at it.
import ./direction { Axis }
import ./gate { Call }
import ./judge { Tolerance }

// Calls one of the user's functions through the gate, with a position and a vector. It returns none
// if the position is out of bounds.
pub type Ask<E> = fn(Call, [F64], [F64]) -> List<F64>? fails E

// One of the user's functions returned a list of the wrong length.
pub data WrongSize { call: Call, expected: Size, found: Size }

WrongSize is Shown {
  fn text(self) -> Text {
    "`{@call}` returned {@found} numbers where {@expected} were expected"
  }
}

// `values` is the function's result at the point, which is within the bounds.
pub data Site { point: List<F64>, values: List<F64>, tolerance: Tolerance }

// Returns none if the position is out of bounds.
pub fn Site.values_at<E>(self, position: [F64], ask: Ask<E>) -> List<F64>? {
  sized(try ask(:function, position, []), :function, @values.size)
}

pub fn Site.forward<E>(self, vector: [F64], ask: Ask<E>) -> List<F64> {
  sized(ask(:forward, @point, vector) else panic("the point is in bounds"), :forward, @values.size)
}

pub fn Site.transposed<E>(self, vector: [F64], ask: Ask<E>) -> List<F64> {
  sized(
    ask(:transposed, @point, vector) else panic("the point is in bounds"),
    :transposed,
    @point.size,
  )
}

// The transposed form's entries for one output.
pub fn Site.row<E>(self, output: Size, ask: Ask<E>) -> List<F64> {
  @transposed(unit_vector(@values.size, output), ask)
}

// The forward form's entries for one input.
pub fn Site.column<E>(self, input: Size, ask: Ask<E>) -> List<F64> {
  @forward(unit_vector(@point.size, input), ask)
}

fn unit_vector(size: Size, index: Size) -> List<F64> {
  List.filled_by(size, i => if i == index { 1.0 } else { 0.0 })
}

pub fn Site.outputs(self) -> List<Size> {
  claim every output: Size { result.has(output) == (output < @values.size) }

  List.filled_by(@values.size, output => Size(output))
}

// A random direction in which all the given coordinates move.
pub fn Site.weights_of(self, axes: [Axis]) -> List<F64> {
  var vector = List.filled(@point.size, 0.0)
  for axis in axes { vector[axis.input] = axis.weight }
  vector
}

fn sized(take numbers: List<F64>, call: Call, expected: Size) -> List<F64> {
  if numbers.size != expected { fail WrongSize { call, expected, found: numbers.size } }
  numbers
}
