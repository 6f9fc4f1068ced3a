// Checks hand-written derivatives against the slopes that it measures.

pub module

import ./checker/blocks
import ./checker/causes
import ./checker/gate
import ./checker/judge
import ./checker/ladder
import ./checker/options
import ./checker/pairs
import ./checker/probe
import ./checker/refusals
import ./checker/report
import ./checker/run
import ./checker/site
import ./checker/slips
import ./checker/vectors

pub type Options = options.Options
pub type Margin = options.Margin
pub type Bounds = gate.Bounds
pub type Block = blocks.Block

pub type Report = report.Report
pub type PointReport = report.PointReport
pub type Near = report.Near
pub type Verdict = report.Verdict
pub type Pair = pairs.Pair
pub type Cause = causes.Cause
pub type Entry = report.Entry
pub type Form = probe.Form
pub type Slip = slips.Slip
pub type Slope = ladder.Slope
pub type Kink = report.Kink
pub type Break = judge.Break
pub type Doubt = report.Doubt
pub type Unmeasured = report.Unmeasured

pub type BadInput = refusals.BadInput
pub type WrongSize = site.WrongSize
pub type Call = gate.Call

// Checks both forms of a derivative. If J is the Jacobian of `function` at x, then `forward(x, v)`
// should be J v, the derivative in the direction v, and `transposed(x, w)` should be Jᵀ w.
pub fn check<E>(
  function: fn([F64]) -> List<F64> fails E,
  forward: fn([F64], [F64]) -> List<F64> fails E,
  transposed: fn([F64], [F64]) -> List<F64> fails E,
  points: [List<F64>],
  options: Options = Options {},
) -> Report fails E | BadInput | WrongSize {
  // The transposed form is always checked.
  claim before run.run(_, _, has_transposed) { has_transposed }

  // There's one gate, and it has the user's budget.
  claim gate.Gate.new.calls.size <= 1
  claim before gate.Gate.new(_, budget) { budget == options.budget }

  run.run(points, options, has_transposed: true, (call, x, vector) => match call {
    :function => function(x)
    :forward => forward(x, vector)
    :transposed => transposed(x, vector)
  })
}

// Checks the gradient of a function with one output. Its entries are those of output 0 of the
// forward form.
pub fn check_gradient<E>(
  function: fn([F64]) -> F64 fails E,
  gradient: fn([F64]) -> List<F64> fails E,
  points: [List<F64>],
  options: Options = Options {},
) -> Report fails E | BadInput | WrongSize {
  check_forward(
    x => [function(x)],
    (x, v) => {
      slopes = gradient(x)
      if slopes.size != x.size {
        fail WrongSize { call: :transposed, expected: x.size, found: slopes.size }
      }

      [vectors.dot(v, slopes).0]
    },
    points,
    options,
  )
}

// Like `check`, where there's no transposed form.
pub fn check_forward<E>(
  function: fn([F64]) -> List<F64> fails E,
  forward: fn([F64], [F64]) -> List<F64> fails E,
  points: [List<F64>],
  options: Options = Options {},
) -> Report fails E | BadInput | WrongSize {
  // There's one gate, and it has the user's budget.
  claim gate.Gate.new.calls.size <= 1
  claim before gate.Gate.new(_, budget) { budget == options.budget }

  run.run(points, options, has_transposed: false, (call, x, vector) => match call {
    :function => function(x)
    :forward => forward(x, vector)
    :transposed => panic("there's no transposed form to call")
  })
}
