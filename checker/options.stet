// What the user can choose about a check.
import ./blocks { Block }
import ./gate { Bounds }

pub type Margin = F64 where 0.0 <= it <= F64.max_value()

pub data Options {
  // One for each coordinate, or none at all.
  bounds: List<Bounds> = [],
  // The most calls of the function and its derivatives, over all the points together.
  budget: Size = 1 << 56,
  // An entry that's within this part of the measured slope is good enough.
  tolerance: Margin = 1e-5,
  // A slope this small counts as zero, where the function can't show any better.
  absolute_tolerance: Margin = 1e-6,
  // Probes every coordinate alone. It costs more, but a slight slope can't hide beside a steep one.
  one_by_one: Bool = false,
  // Chooses the random directions. The same seed gives the same report.
  seed: Int = 0,
  // Divides the coordinates into consecutive blocks. If there are none, they're all `x`.
  inputs: List<Block> = [],
  // The same for the outputs, which are otherwise `f`.
  outputs: List<Block> = [],
  // The most entries to report at a point, for each pair of an output block and an input block.
  entries_per_pair: Size? = none,
  // Tries one more point near each that's nonsmooth, with each coordinate moved by up to this much.
  nudge: F64? = none,
}
