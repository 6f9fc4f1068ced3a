// This file is only here for its proofs. It checks functions that call a port, so its claims see
// every call of them, by whatever route, and hold whatever they return.
import ./checker/gate { is_within }
import ./derivcheck { BadInput, Options, WrongSize }

pub data Refused {}

// Stands for all of the user's functions.
pub port User {
  answer(position: [F64]) -> List<F64> fails Refused
}

pub type Way = both_forms | forward_only | gradient

// The user's code is only reached through the gate, and just once for each call that it counts.
claim before User.answer(_) inside gate.call_user { User.answer never called }

// It's an export because a rule that says `inside` needs one to start from.
export fn check_somehow(way: Way, points: [List<F64>], options: Options) -> Size
    fails Refused | BadInput | WrongSize {
  claim before gate.call_user(_, position) { is_within(position, options.bounds) }
  claim before gate.call_user { gate.call_user.calls.size < options.budget }
  claim if succeeds { result == gate.call_user.calls.size }

  report = match way {
    :both_forms => derivcheck.check(
      x => User.answer(x),
      (x, _) => User.answer(x),
      (x, _) => User.answer(x),
      points,
      options,
    )
    :forward_only =>
      derivcheck.check_forward(x => User.answer(x), (x, _) => User.answer(x), points, options)
    :gradient =>
      derivcheck.check_gradient(x => User.answer(x).sum(), x => User.answer(x), points, options)
  }

  report.evaluations
}
