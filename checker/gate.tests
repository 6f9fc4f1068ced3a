fn echo(_call: Call, at: [F64], _vector: [F64]) -> List<F64> { copy at }

test "both ends of the bounds are allowed, and nothing beyond them" {
  var gate = Gate([Bounds { low: 0.0, high: 1.0 }], 10)
  for x in [0.0, 0.5, 1.0] { expect gate.call(:function, [x], [], echo) == [x] }
  for x in [-5e-324, 1.0.nextafter(2.0), F64.nan()] {
    expect gate.call(:function, [x], [], echo) is none
  }

  expect gate.spent == 3
}

test "a position has to be finite even with no bounds" {
  var gate = Gate([], 10)
  expect gate.call(:function, [0.0, F64.infinity()], [], echo) is none
  expect gate.call(:function, [0.0, F64.max_value()], [], echo) is not none
}

test "every kind of call is paid for from one budget" {
  var gate = Gate([], 3)
  for call in Call.all { expect gate.call(call, [1.0], [1.0], echo) == [1.0] }
  expect not gate.has_run_out
  expect gate.call(each(Call.all), [1.0], [1.0], echo) fails OutOfBudget {}
  expect gate.spent == 3 and gate.has_run_out
}
