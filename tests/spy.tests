// Watches every call that the checker makes, as the user's code would see it.
import derivcheck { Bounds, Options, Report, check }
import ./formulas { Formula }

pub port Spy {
  saw(is_function: Bool, position: List<F64>)
}

// Notes a call of the function or of a derivative, and passes its answer on.
pub fn watched<T: Owned>(is_function: Bool, position: [F64], take answer: T) -> T {
  Spy.saw(is_function, copy position)
  answer
}

pub fn are_calls_inside(bounds: [Bounds]) -> Bool {
  Spy.saw.calls.all(call => every i, x in call.args.position {
    x.is_finite() and bounds[i].low <= x <= bounds[i].high
  })
}

// Whether the report has the true count of the calls, and that's within the budget.
pub fn are_calls_paid_for(found: Report, budget: Size) -> Bool {
  Spy.saw.calls.size == found.evaluations and found.evaluations <= budget
}

// Checks a formula whose derivatives both have the wrong sign for x[0], so that there's a search.
pub fn watched_check(formula: Formula, points: [List<F64>], options: Options) -> Report {
  check(
    x => watched(true, x, formula.values(x)),
    (x, v) => watched(false, x, formula.forward(x, [-v[0]][..] + v[1..])),
    (x, w) => {
      var slopes = formula.transposed(x, w)
      slopes[0] = -slopes[0]
      watched(false, x, slopes)
    },
    points,
    options,
  )
}
