import ../tests/shapes { extremes }
import ./gate { first_outside }

// Nudges 200 coordinates that are tied at x.
fn nudged_ties(x: F64, bounds: Bounds, distance: Distance) -> List<F64> {
  var rng = random.new(1)
  nudged(List.filled(200, x), List.filled(200, bounds), distance, edit rng)
}

fn are_apart(point: [F64]) -> Bool { Set.of(point.map(x => x.bits())).size == point.size }

test "each coordinate gets its own direction and amount, from the whole range" {
  moved = nudged_ties(0.0, Bounds {}, 0.01)
  expect moved.all(x => 0.005 <= x.abs() <= 0.01) and are_apart(moved)
  for low in [-0.01, -0.006, 0.005, 0.009] { expect moved.any(x => low <= x <= low + 0.001) }
}

test "bounds that leave room for the whole distance change nothing" {
  expect nudged_ties(0.0, Bounds { low: -0.01, high: 0.01 }, 0.01)
    == nudged_ties(0.0, Bounds {}, 0.01)
}

test "a move that would cross a bound goes the other way" {
  (free, room) = (nudged_ties(0.0, Bounds {}, 0.01), each(0.0, 0.004, 0.007))
  expect nudged_ties(0.0, Bounds { low: -room }, 0.01)
    == free.map(x => if x < -room { -x } else { x })
  expect nudged_ties(0.0, Bounds { high: room }, 0.01)
    == free.map(x => if x > room { -x } else { x })
}

test "where only half of the distance is sure to fit, a coordinate still moves that far" {
  (below, above) = each((0.0, 0.006), (0.006, 0.004), (0.006, 0.007), (0.006, 0.006))
  moved = nudged_ties(0.0, Bounds { low: -below, high: above }, 0.01)
  expect moved.all(x => -below <= x <= above and x.abs() >= 0.005) and are_apart(moved)
}

test "with less room than that, it moves at least halfway to its farther bound" {
  up = nudged_ties(0.0, Bounds { low: -0.001, high: 0.002 }, 0.01)
  expect up.all(x => 0.001 <= x <= 0.002) and are_apart(up)
  down = nudged_ties(0.0, Bounds { low: -0.002, high: 0.0 }, 0.01)
  expect down.all(x => -0.002 <= x <= -0.001) and are_apart(down)
  either = nudged_ties(0.0, Bounds { low: -0.002, high: 0.002 }, 0.01)
  expect either.all(x => 0.001 <= x.abs() <= 0.002) and are_apart(either)
  expect either.any(x => x < 0.0) and either.any(x => x > 0.0)
}

test "a coordinate whose bounds are equal stays where it is" {
  expect nudged_ties(0.3, Bounds { low: 0.3, high: 0.3 }, 0.01).all(x => x == 0.3)
}

test "a move that would overflow goes the other way" {
  most = F64.max_value()
  expect nudged_ties(most, Bounds {}, most).all(x => 0.0 <= x <= most / 2.0)
}

test "extreme points stay within their bounds, and go no further than rounding takes them" {
  [low, x, high] = [each(extremes), each(extremes), each(extremes)].sorted_by(value => value)
    else panic("there are three")
  bounds = Bounds { low, high }
  for size in extremes {
    distance = Distance.of(size) else continue
    moved = nudged_ties(x, bounds, distance)
    expect first_outside(moved, List.filled(moved.size, bounds)) is none
    expect moved.all(to => x - distance <= to <= x + distance)
  }
}
