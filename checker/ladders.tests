// Builds ladders for the tests of the modules that read them.
import ./ladder { Ladder }
import ./side { Side }

// The ladder of a function of one variable, with steps from about 0.1 down to about 1e-14.
pub fn ladder_of(x: F64, f: fn(F64) -> F64) -> Ladder {
  Ladder { base: f(x), left: side_of(x, -45.0 / 512.0, f), right: side_of(x, 45.0 / 512.0, f) }
}

fn side_of(x: F64, top_step: F64, f: fn(F64) -> F64) -> Side {
  Side { top_step, changes: List.filled_by(22, level => f(x + top_step.ldexp(-2 * level)) - f(x)) }
}

// Noise between -1 and 1 that depends only on x.
pub fn jitter(x: F64) -> F64 {
  var bits = x.bits()
  for _ in 0..3 { bits = (bits ^ (bits >> 31)) *% 0x9e37_79b9_7f4a_7c15 }
  F64(bits >> 11).ldexp(-52) - 1.0
}
