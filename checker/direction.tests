import ./gate { first_outside }

fn groups_at(point: [F64], bounds: [Bounds]) -> List<Direction> {
  var rng = random.new(1)
  group_axes(point, bounds, edit rng)
}

const unit = Bounds { low: 0.0, high: 1.0 }

test "coordinates of ordinary sizes share one group" {
  expect groups_at([0.0, -0.02, 3.0, 1e12], []).map(group => group.inputs()) == [[0, 1, 2, 3]]
}

test "tiny coordinates and those on a bound get their own groups, and pinned ones none" {
  pinned = Bounds { low: 2.0, high: 2.0 }
  groups = groups_at([0.5, 0.0, 1e-12, 2.0, 1.0, 0.25], [unit, unit, Bounds {}, pinned, unit, unit])
  expect groups.map(group => group.inputs()) == [[0, 5], [1, 4], [2]]
  expect groups.map(group => group.is_two_sided()) == [true, false, true]
}

test "a group on the bounds steps inward" {
  (point, bounds) = ([0.0, 1.0, 1.0, 0.0], [unit; 4])
  [group] = groups_at(point, bounds) else panic("there should be one group")
  expect first_outside(group.moved(point, group.top_step()), bounds) is none
}

test "the shortest step still moves a coordinate, and is tiny beside it" {
  x = each(1e-200, -1e-9, 0.3, 1e300)
  [single] = groups_at([x], []) else panic("there should be one group")
  moved = single.moved([x], single.top_step().ldexp(-2 * (single.levels() - 1)))[0]
  expect 0.0 < moved - x < 1e-12 * x.abs()
}

test "halves keep their weights, until one coordinate is left with a unit vector" {
  [group] = groups_at([1.0, 2.0, 3.0], []) else panic("there should be one group")
  [first, rest] = group.halves() else panic("there should be two halves")
  whole = group.vector(3)
  expect first.vector(3) == [1.0, 0.0, 0.0] and rest.vector(3) == [0.0, whole[1], whole[2]]
}
