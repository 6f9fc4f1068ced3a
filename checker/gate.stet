// The only way to the user's code. The searches are never given the user's functions, but
// only a closure that goes through a Gate, so it can't overstep the bounds or the budget.

// The values that one coordinate may take, including both ends.
pub data Bounds { low: F64 = -F64.infinity(), high: F64 = F64.infinity() }

// The user's three functions.
pub type Call = function | forward | transposed

pub data OutOfBudget {}

// An empty list of bounds leaves every coordinate free. It's unique, since a copy could spend the
// budget again.
pub unique type Gate {
  pub readonly bounds: List<Bounds>,
  pub readonly budget: Size,
  pub readonly spent: Size = 0,
  pub readonly has_run_out: Bool = false,  // A call has been refused for want of budget.
}
  claim @spent <= @budget
  claim every method {
    if old @has_run_out { @has_run_out }
  }

pub fn Gate.new(bounds: [Bounds], budget: Size) -> Gate {
  claim result.budget == budget and result.spent == 0

  Gate { bounds, budget }
}

// Calls the user's code at a position. Returns none, at no cost, if that's out of bounds.
pub fn Gate.call<E>(
  edit self,
  call: Call,
  at: [F64],
  vector: [F64],
  user: fn(Call, [F64], [F64]) -> List<F64> fails E,
) -> List<F64>? {
  claim before call_user(_, position, _, _) { is_within(position, old @bounds) }
  claim @spent == old @spent + call_user.calls.size
  claim @budget == old @budget
  claim before call_user(_, _, _, _) { old @spent + call_user.calls.size < old @budget }

  claim @has_run_out
    == (old @has_run_out or (is_within(at, old @bounds) and old @spent == old @budget))

  // It refuses nothing else.
  claim if is_within(at, old @bounds) and old @spent < old @budget { call_user called }

  if first_outside(at, @bounds) is not none { return none }
  if @spent >= @budget {
    @has_run_out = true
    fail OutOfBudget {}
  }

  @spent += 1
  call_user(call, at, vector, user)
}

// A claim can't name the calls of a closure, so they all go through this function.
fn call_user<E>(
  call: Call,
  at: [F64],
  vector: [F64],
  user: fn(Call, [F64], [F64]) -> List<F64> fails E,
) -> List<F64> {
  user(call, at, vector)
}

pub fn bounds_of(bounds: [Bounds], input: Size) -> Bounds {
  if bounds.is_empty() { Bounds {} } else { bounds[input] }
}

// Returns the first coordinate that's out of bounds or isn't finite.
pub fn first_outside(position: [F64], bounds: [Bounds]) -> Size? {
  claim (result is none) == is_within(position, bounds)

  for input, x in position {
    Bounds { low, high } = bounds_of(bounds, input)
    if not (x.is_finite() and low <= x <= high) { return input }
  }

  none
}

pub spec fn is_within(position: [F64], bounds: [Bounds]) -> Bool {
  every i, x in position {
    x.is_finite()
      and (bounds.is_empty() or (i < bounds.size and bounds[i].low <= x <= bounds[i].high))
  }
}
