import ./ladders { jitter, ladder_of }

const usual = Tolerance { relative: 1e-5, absolute: 1e-6 }

fn finding_at(x: F64, claimed: F64, f: fn(F64) -> F64) -> Finding {
  judge(ladder_of(x, f), claimed, usual)
}

test "a claim matches, is close or is wrong" {
  truth = 0.3.cos()
  expect finding_at(0.3, truth, t => t.sin()) is :matches(_)
  expect finding_at(0.3, truth * (1.0 + 1e-6), t => t.sin()) is :close(_)
  expect finding_at(0.3, truth * (1.0 + 1e-4), t => t.sin()) is :wrong(_)
  expect finding_at(0.3, each(-truth, 0.0, F64.nan(), F64.infinity()), t => t.sin()) is :wrong(_)
}

test "the units of the output don't matter" {
  unit = each(1e-30, 1.0, 1e30)
  expect finding_at(0.0, 0.0, t => unit * t.cos()) is :matches(_)
  expect finding_at(0.0, unit, t => unit * t.sin()) is :matches(_)
  expect finding_at(0.0, -unit, t => unit * t.sin()) is :wrong(_)
}

test "a tiny slope that was rounded away isn't blamed" {
  expect finding_at(25.0, -4.0 * (-50.0).exp(), t => 1.0 - t.tanh()) is :matches(_)
  expect finding_at(25.0, -1.0, t => 1.0 - t.tanh()) is :wrong(_)
}

test "a rough measurement can rule a claim out, but can't pass one" {
  expect finding_at(1.0, 1.0, t => t + 1e-6 * jitter(t)) is :unsure(_)
  expect finding_at(1.0, -1.0, t => t + 1e-6 * jitter(t)) is :wrong(_)
  expect finding_at(1.0, each(1.0, 2.0), t => 1e17 + t) is :unsure(_)
}

test "no claim is blamed at a kink or a jump" {
  claimed = each(-1.0, 0.0, 1.0, 7.0, F64.nan())
  expect finding_at(0.0, claimed, t => t.abs()) == :nonsmooth(:corner(-1.0, 1.0))
  expect finding_at(2.0, claimed, t => t.floor()) == :nonsmooth(:runaway)
}

test "a seam that's within the tolerance isn't a kink" {
  expect finding_at(0.0, 1.0, t => t + 1e-7 * t.abs()) is :close(_)
}
