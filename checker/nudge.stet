// Chooses a point near one that's on a kink.
import random { Rng }
import ./direction { finite_part }
import ./gate { Bounds, bounds_of, is_within }
import ./vectors { random_weight }

pub type Distance = F64 where 0.0 < it <= F64.max_value()

// Moves each coordinate up or down by between half of the distance and all of it, or by less where
// its bounds have no room for that.
pub fn nudged(point: [F64], bounds: [Bounds], distance: Distance, edit rng: Rng) -> List<F64> {
  claim result.size == point.size
  claim if is_within(point, bounds) { is_within(result, bounds) }

  List.filled_by(point.size, input => {
    nudged_coordinate(point[input], finite_part(bounds_of(bounds, input)), distance, edit rng)
  })
}

fn nudged_coordinate(x: F64, bounds: Bounds, distance: Distance, edit rng: Rng) -> F64 {
  claim if x.is_finite() and bounds.low <= x <= bounds.high { bounds.low <= result <= bounds.high }

  Bounds { low, high } = bounds
  step = random_weight(edit rng) * distance
  if low <= x + step <= high { return x + step }
  if low <= x - step <= high { return x - step }

  // The amount is drawn again, since coordinates that stopped at a bound would still be tied.
  (below, above) = (x - low, high - x)
  room = min(max(below, above), distance)
  least = if room >= distance / 2.0 { distance / 2.0 } else { room / 2.0 }
  amount = least + (room - least) * rng.float()
  goes_up = if below == above { step > 0.0 } else { above > below }

  // A NaN would get through the clamp.
  prove if room.is_finite() and 0.0 <= least <= room { not amount.is_nan() }

  // The room was rounded, so a move of nearly all of it can end just past the bound.
  (if goes_up { x + amount } else { x - amount }).clamp(low, high)
}
