import ../tests/shapes { single }
import ./ladders { jitter, ladder_of }

const usual = Tolerance { relative: 1e-5, absolute: 1e-6 }

fn finding_at(x: F64, claimed: F64, f: fn(F64) -> F64) -> Finding {
  judge(ladder_of(x, f), claimed, usual)
}

test "a claim matches, is close or is wrong" {
  truth = 0.3.cos()
  expect finding_at(0.3, truth, t => t.sin()) is :matches(_)
  expect finding_at(0.3, truth * (1.0 + 1e-6), t => t.sin()) is :close(_)
  expect finding_at(0.3, truth * (1.0 + 1e-4), t => t.sin()) is :wrong(_)
  expect finding_at(0.3, each(-truth, 0.0, F64.nan(), F64.infinity()), t => t.sin()) is :wrong(_)
}

test "the units of the output don't matter" {
  unit = each(1e-30, 1.0, 1e30)
  expect finding_at(0.0, 0.0, t => unit * t.cos()) is :matches(_)
  expect finding_at(0.0, unit, t => unit * t.sin()) is :matches(_)
  expect judge(ladder_of(0.0, t => unit * t.sin()), -unit, Tolerance { ..usual, absolute: 0.0 })
    is :wrong(_)
}

test "a slip below the absolute tolerance is blamed, or if it's far below, at least not passed" {
  expect finding_at(0.0, -1e-11, t => 1e-11 * t.sin()) is :wrong(_)
  expect finding_at(0.0, -1e-30, t => 1e-30 * t.sin()) is :unsure(_)
}

test "a tiny slope that was rounded away isn't blamed" {
  expect finding_at(25.0, -4.0 * (-50.0).exp(), t => 1.0 - t.tanh()) is :matches(_)
  expect finding_at(25.0, -1.0, t => 1.0 - t.tanh()) is :wrong(_)
}

test "a rough measurement can rule a claim out, but can't pass one" {
  expect finding_at(1.0, 1.0, t => t + 1e-6 * jitter(t)) is :unsure(_)
  expect finding_at(1.0, -1.0, t => t + 1e-6 * jitter(t)) is :wrong(_)
  expect finding_at(1.0, each(1.0, 2.0), t => 1e17 + t) is :unsure(_)
}

test "no claim is blamed at a kink or a jump" {
  claimed = each(-1.0, 0.0, 1.0, 7.0, F64.nan())
  expect finding_at(0.0, claimed, t => t.abs()) == :nonsmooth(:corner(-1.0, 1.0))
  expect finding_at(2.0, claimed, t => t.floor()) == :nonsmooth(:runaway)
}

test "a seam that's within the tolerance isn't a kink" {
  expect finding_at(0.0, 1.0, t => t + 1e-7 * t.abs()) is :close(_)
}

test "a large constant doesn't excuse a slip in small units" {
  expect finding_at(0.3, -1e-10, t => 1e-10 * (1e4 + t)) is :wrong(_)
}

test "stairs from single precision aren't mistaken for the slope" {
  x = each(0.3, 1.0, 1.7, 2.9)
  expect finding_at(x, x.cos(), t => single(t.sin())) is :unsure(_)
  expect finding_at(x, x.cos() + 1.0, t => single(t.sin()) + t) is :unsure(_)
  expect finding_at(x, 0.0, t => single(t.sin())) is :wrong(_) | :unsure(_)
  expect finding_at(x, -x.cos(), t => single(t.sin())) is :wrong(_)

  loose = Tolerance { ..usual, relative: 1e-2 }
  expect judge(ladder_of(x, t => single(t.sin())), x.cos(), loose) is :matches(_)
}

test "stairs from a subtraction hide neither a right claim nor an omitted one" {
  x = each(0.3, 1.0, 1.7, 2.9)
  expect finding_at(x, x.cos(), t => (1e5 + t.sin()) - 1e5) is :matches(_)
  expect finding_at(x, 0.0, t => (1e5 + t.sin()) - 1e5) is :wrong(_)
}

test "the tail of an activation function isn't blamed" {
  x = -F64(each(100..260)) / 10.0
  truth = 1.0 + x.tanh() + x / x.cosh().powi(2)
  expect finding_at(x, truth, t => t * (1.0 + t.tanh())) is :matches(_) | :close(_) | :unsure(_)
}

test "a small, fast ripple is part of the slope" {
  truth = 1.0 + 30000.0.cos()
  expect finding_at(0.3, truth, t => t + 1e-5 * (1e5 * t).sin()) is :matches(_)
  expect finding_at(0.3, 1.0, t => t + 1e-5 * (1e5 * t).sin()) is :wrong(_)
}

test "a narrow dead zone isn't blamed for the slope around it" {
  width = each(1e-2, 1e-4, 1e-6)
  expect finding_at(0.0, 0.0, t => t - t.clamp(-width, width)) is :matches(_) | :unsure(_)
}

// Joins the squares of the thousandths with straight lines.
fn square_by_table(x: F64) -> F64 {
  knot = (1000.0 * x).floor() / 1000.0
  knot * knot + (x - knot) * (2.0 * knot + 0.001)
}

test "an interpolated table has its segment's slope, and a kink at each knot" {
  expect finding_at(0.3002, 0.601, square_by_table) is :matches(_)
  expect finding_at(0.3002, 1.202, square_by_table) is :wrong(_)
  expect finding_at(0.25, 0.5, square_by_table) is :nonsmooth(_)
}
