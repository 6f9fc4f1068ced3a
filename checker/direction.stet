// Chooses the directions to probe in, and how long their steps are.
import random { Rng }
import ./estimate { Estimate }
import ./gate { Bounds, bounds_of }
import ./ladder { Slope }
import ./vectors { random_size }

// How one coordinate may be moved.
pub data Axis {
  input: Size,
  reach: F64,   // The longest step, for which there's room on at least one side.
  weight: F64,  // Its move in a group's longest step. It's random, so that slips can't cancel out.
  depth: Int,   // How often the longest step can be halved before it's lost in rounding.
  delay: Int?,  // How often it's halved before it fits on both sides. On a bound, it never does.
}

// One coordinate moves along its unit vector, and a group of them along their weights.
pub data Direction { axes: List<Axis> } where axes.size >= 1

// A group's depths, and its delays, are within one band of this many halvings. That's a factor of
// about 65,000. Narrower bands would mean more groups to probe, and wider ones would leave a small
// coordinate with steps that are too long for it.
const band = 16

// A coordinate of 0, or of 1 or more, has a depth of 43. That's in the middle of the band which
// starts here, so it shares a group with any down to about 0.004, and with any that bounds cramp a
// little.
const usual_band_start = 36

// Sorts the coordinates that have room to move into groups, each of which can share its steps. One
// that's tiny, or on or near a bound, would otherwise spoil the steps of all the rest.
pub fn group_axes(point: [F64], bounds: [Bounds], edit rng: Rng) -> List<Direction> {
  claim every input, x in point {
    if can_move(x, bounds, input) { covers(result, input) }
  }

  var groups = Map<(Int, Int?), List<Axis>>()
  for input, x in point {
    invariant every i in 0..input {
      if can_move(point[i], bounds, i) {
        any _, axes in groups {
          any axis in axes { axis.input == i }
        }
      }
    }

    axis = axis_for(input, x, bounds_of(bounds, input), edit rng) else continue
    key = ((axis.depth - usual_band_start).floor_div(band), axis.delay.map(delay => delay / band))
    groups.get_or_insert(key, []).push(axis)
  }

  groups.map((_, axes) => Direction { axes })
}

fn axis_for(input: Size, x: F64, bounds: Bounds, edit rng: Rng) -> Axis? {
  claim if has_room(x, bounds) { result is not none }
  claim if result is some(axis) { axis.input == input }

  Bounds { low, high } = finite_part(bounds)
  if low == high { return none }
  (below, above) = (x - low, high - x)
  reach = min(max(x.abs(), 1.0) / 8.0, max(below, above))

  near_room = min(below, above)

  // Zero has no size to go by, so it takes the size of the steps that fit on both sides.
  size = if x != 0.0 {
    x.abs()
  } else {
    8.0 * if 0.0 < near_room < reach { near_room } else { reach }
  }

  shortest_step = max(size.ldexp(-46), F64.smallest_normal().ldexp(52))
  goes_up = if near_room >= reach { rng.chance(0.5) } else { above >= below }

  Axis {
    input,
    reach,
    weight: random_size(edit rng) * if goes_up { reach } else { -reach },
    depth: exponent(reach) - exponent(shortest_step),
    delay: if near_room > 0.0 { max(exponent(reach) - exponent(near_room), 0) } else { none },
  }
}

pub fn finite_part(bounds: Bounds) -> Bounds {
  Bounds { low: max(bounds.low, -F64.max_value()), high: min(bounds.high, F64.max_value()) }
}

// Which of `size` coordinates have room to move.
pub fn movable_inputs(size: Size, bounds: [Bounds]) -> List<Size> {
  List.filled_by(size, input => Size(input)).filter(input => {
    Bounds { low, high } = finite_part(bounds_of(bounds, input))
    low != high
  })
}

// A linear form that's finite for each unit vector can't overflow for `count` weights of this size,
// even if they're doubled.
fn safe_weight(count: Size) -> F64 { 0.5 / F64(count) }

// Whether these axes' weights may be longer than that.
pub fn could_overflow(axes: [Axis]) -> Bool {
  axes.any(axis => axis.reach > safe_weight(axes.size))
}

// The axis with a weight that's safe among `count` of them.
pub fn Axis.shortened(self, count: Size) -> Axis {
  Axis { ..self, weight: @weight / @reach * min(@reach, safe_weight(count)) }
}

fn exponent(x: F64) -> Int { x.frexp().1 }

pub fn axes_of(directions: [Direction]) -> List<Axis> {
  directions.flat_map(direction => direction.axes)
}

pub fn Direction.inputs(self) -> List<Size> { @axes.map(axis => axis.input) }

pub fn Direction.is_single(self) -> Bool { @axes.size == 1 }

pub fn Direction.is_two_sided(self) -> Bool { @axes.all(axis => axis.delay is not none) }

// A lone coordinate has none.
pub fn Direction.halves(self) -> List<Direction> {
  claim if @axes.size > 1 {
    result is [first, second] and identical(first.axes + second.axes, @axes)
  }

  claim every input: Size {
    if @axes.size > 1 and @has(input) { covers(result, input) }
  }

  if @is_single() { return [] }
  middle = @axes.size / 2
  [Direction { axes: @axes[..middle] }, Direction { axes: @axes[middle..] }]
}

pub fn Direction.singles(self) -> List<Direction> {
  claim every input: Size {
    if @has(input) { covers(result, input) }
  }

  @axes.map(axis => Direction { axes: [axis] })
}

// The part that moves just the inputs which are kept, if there are any.
pub fn Direction.only(self, is_kept: fn(Size) -> Bool) -> Direction? {
  axes = @axes.filter(axis => is_kept(axis.input))
  if axes.is_empty() { none } else { Direction { axes } }
}

// A part for each input in `alone`, one for those in `together`, and one for the rest.
pub fn Direction.apart(self, alone: Set<Size>, together: Set<Size>) -> List<Direction> {
  var parts = @axes.filter(axis => alone.has(axis.input)).map(axis => Direction { axes: [axis] })
  others = @axes.filter(axis => not alone.has(axis.input))
  for _, axes in others.group_by(axis => together.has(axis.input)) {
    parts.push(Direction { axes })
  }

  parts
}

// What a slope along this direction is multiplied by to give its share of a larger group's slope.
pub fn Direction.scale_in_group(self) -> F64 {
  if @is_single() { @axes[0].weight } else { 1.0 }
}

// That share, for a slope that was measured.
pub fn Direction.share_of(self, slope: Slope) -> Estimate {
  slope.estimate().times(@scale_in_group())
}

fn Direction.component(self, axis: Axis) -> F64 {
  if @is_single() { 1.0 } else { axis.weight }
}

pub fn Direction.vector(self, size: Size) -> List<F64> {
  var vector = List.filled(size, 0.0)
  for axis in @axes { vector[axis.input] = @component(axis) }
  vector
}

// The least that an error of 1 in one entry changes the slope along this direction.
pub fn Direction.least_component(self) -> F64 {
  var least = F64.infinity()
  for axis in @axes { least = min(least, @component(axis).abs()) }
  least
}

// A lone coordinate's step has only six bits, so that adding it to the coordinate rarely rounds. It
// isn't a power of two, since a function may well repeat at one.
pub fn Direction.top_step(self) -> F64 {
  if @is_single() { (45.0 / 64.0).ldexp(exponent(@axes[0].reach) - 1) } else { 1.0 }
}

// How many steps there are, when each is a quarter of the one before.
pub fn Direction.levels(self) -> Int {
  var depth = @axes[0].depth
  for axis in @axes { depth = min(depth, axis.depth) }
  max(depth / 2 + 1, 0)
}

// The steps at which a narrow term would show: about 1e-7 and 1e-9 of a coordinate's size or of 1,
// and 1e-9 of the smallest coordinate if that's much less. Each is the step of some level.
pub fn Direction.narrow_steps(self) -> List<F64> {
  var depth = 0, levels: List<Int> = [10, 14]
  for axis in @axes { depth = max(depth, axis.depth) }
  own = min(depth / 2 - 8, @levels() - 1)
  if own > 15 { levels.push(own) }
  levels.filter(level => level < @levels()).map(level => @top_step().ldexp(-2 * level))
}

pub fn Direction.moved(self, point: [F64], step: F64) -> List<F64> {
  claim @only_moves(point, result)

  // A lone coordinate moves by just that step.
  claim if @axes is [axis] {
    identical(result[axis.input], point[axis.input] + step * 1.0)
  }

  var position = copy point
  for axis in @axes {
    position[axis.input] = point[axis.input] + step * @component(axis)
  }

  position
}

pub spec fn Direction.has(self, input: Int) -> Bool {
  any axis in @axes { axis.input == input }
}

// Whether every other coordinate of `position` is as it is in `point`.
pub spec fn Direction.only_moves(self, point: [F64], position: [F64]) -> Bool {
  position.size == point.size and every i, x in point { identical(position[i], x) or @has(i) }
}

pub spec fn covers(directions: [Direction], input: Int) -> Bool {
  any direction in directions { direction.has(input) }
}

pub spec fn can_move(x: F64, bounds: [Bounds], input: Int) -> Bool {
  if bounds.is_empty() {
    x.is_finite()
  } else {
    0 <= input < bounds.size and has_room(x, bounds[input])
  }
}

// Whether the bounds hold a second finite number beside x.
spec fn has_room(x: F64, bounds: Bounds) -> Bool {
  x.is_finite()
    and bounds.low <= x <= bounds.high
    and ((bounds.low < x and -F64.max_value() < x) or (x < bounds.high and x < F64.max_value()))
}
