// Chooses a point near each that's on a kink.
import random { Rng }
import ./direction { finite_part }
import ./gate { Bounds, bounds_of, is_within }
import ./options { Options }
import ./report { Near, PointReport }
import ./vectors { random_weight }

pub type Distance = F64 where 0.0 < it <= F64.max_value()

// One for each point that was found to be nonsmooth, if there's a distance.
pub fn nearby_points(
  points: [List<F64>],
  reports: [PointReport],
  distance: Distance?,
  options: Options,
) -> List<Near> {
  proved require reports.size == points.size

  claim are_nearby_points(result, reports, points.size, distance is not none)

  most = distance else return []
  var nearby = List<Near>()
  for index, point in points {
    if reports[index].verdict() != :nonsmooth { continue }

    // The streams from 0 up choose the directions that each point is probed in.
    var rng = random.stream(options.seed, -1 - index)
    nearby.push(Near { point: index, coordinates: nudged(point, options.bounds, most, edit rng) })
  }

  nearby
}

// Moves each coordinate up or down by between half of the distance and all of it, or by less where
// its bounds have no room for that.
fn nudged(point: [F64], bounds: [Bounds], distance: Distance, edit rng: Rng) -> List<F64> {
  claim result.size == point.size
  claim if is_within(point, bounds) { is_within(result, bounds) }

  List.filled_by(point.size, input => {
    nudged_coordinate(point[input], finite_part(bounds_of(bounds, input)), distance, edit rng)
  })
}

fn nudged_coordinate(x: F64, bounds: Bounds, distance: Distance, edit rng: Rng) -> F64 {
  claim if x.is_finite() and bounds.low <= x <= bounds.high { bounds.low <= result <= bounds.high }

  Bounds { low, high } = bounds
  step = random_weight(edit rng) * distance
  if low <= x + step <= high { return x + step }
  if low <= x - step <= high { return x - step }

  // The amount is drawn again, since coordinates that stopped at a bound would still be tied.
  (below, above) = (x - low, high - x)
  room = min(max(below, above), distance)
  least = if room >= distance / 2.0 { distance / 2.0 } else { room / 2.0 }
  amount = least + (room - least) * rng.float()
  goes_up = if below == above { step > 0.0 } else { above > below }

  // A NaN would get through the clamp.
  prove if room.is_finite() and 0.0 <= least <= room { not amount.is_nan() }

  // The room was rounded, so a move of nearly all of it can end just past the bound.
  (if goes_up { x + amount } else { x - amount }).clamp(low, high)
}

// Whether there's just one for each of the first `count` reports that's nonsmooth, in order, or
// none at all if there's no nudge.
pub spec fn are_nearby_points(
  nearby: [Near],
  reports: [PointReport],
  count: Int,
  has_nudge: Bool,
) -> Bool {
  opaque

  count <= reports.size
    and (every near in nearby {
      has_nudge and near.point < count and reports[near.point].kink is not none
    })
    and (every i in 1..nearby.size { nearby[i - 1].point < nearby[i].point })
    and every i in 0..count {
      if has_nudge and reports[i].kink is not none {
        any near in nearby { near.point == i }
      }
    }
}
