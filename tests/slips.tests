// Makes the slips that people make, and expects each to be named.
import derivcheck { Options, Report, Slip, check, check_forward, check_gradient }
import math { pi }
import random
import ./matrices { Matrix, product }
import ./models { lines_of }

fn slips_in(found: Report) -> List<Slip> {
  found.points[0].entries.sorted_by(entry => (entry.output, entry.input)).map(entry => entry.slip)
}

// The slip at the first point, for a function of one variable.
fn slip_for(points: [F64], f: fn(F64) -> F64, derivative: fn(F64) -> F64) -> Slip {
  slips_in(check_gradient(x => f(x[0]), x => [derivative(x[0])], points.map(x => [x])))[0]
}

fn slips_between(truth: Matrix, claimed: Matrix) -> List<Slip> {
  slips_in(check_forward(x => product(truth, x), (_, v) => product(claimed, v), [[0.3, 0.7]]))
}

test "a wrong sign" {
  expect slip_for([0.3], x => x.cos(), x => x.sin()) == :wrong_sign
}

test "a familiar factor is given exactly" {
  expect slip_for([0.3], x => x * x, x => x) == :missing_factor(2.0)
  expect slip_for([0.3], x => x.sqrt(), x => 1.0 / x.sqrt()) == :missing_factor(0.5)
  expect slip_for([0.3], x => (-3.0 * x).exp(), x => (-3.0 * x).exp()) == :missing_factor(-3.0)
  expect slip_for([0.3], x => x.exp2(), x => x.exp2()) == :missing_factor(2.0.ln())
  expect slip_for([40.0], x => x.to_radians().sin(), x => x.to_radians().cos())
    == :missing_factor(1.0 / (180.0 / pi))
}

test "any factor is recognized if it's the same at two points" {
  expect slip_for([0.3, 0.9], x => (1.37 * x).sin(), x => (1.37 * x).cos())
      is :missing_factor(factor)
    and factor.is_near(1.37, 1e-8)
}

test "any factor is recognized if it's the same along a row" {
  slips = slips_between([[1.37, 2.74], [1.0, 1.0]], [[1.0, 2.0], [1.0, 1.0]])
  expect slips.size == 2
    and slips.all(slip => slip is :missing_factor(factor) and factor.is_near(1.37, 1e-8))
}

test "a factor that's one of the coordinates" {
  found = check_gradient(
    x => (x[0] * x[1]).sin(),
    x => [(x[0] * x[1]).cos(), x[0] * (x[0] * x[1]).cos()],
    [[0.3, 1.7]],
  )
  expect slips_in(found) == [:missing_input(1)]
}

test "swapped indices" {
  truth: Matrix = [[1.0, 2.0], [3.0, 4.0]]
  expect slips_between(truth, [[1.0, 3.0], [2.0, 4.0]])
    == [:swapped_with(1, 0), :swapped_with(0, 1)]
  expect slips_between(truth, [[2.0, 1.0], [3.0, 4.0]])
    == [:swapped_with(0, 1), :swapped_with(0, 0)]
  expect slips_between(truth, [[1.0, 4.0], [3.0, 2.0]])
    == [:swapped_with(1, 1), :swapped_with(0, 1)]
}

test "where a wrong sign and a swap both fit, the guess is the sign" {
  found = check(x => [x[1], -x[0]], (_, v) => [v[1], -v[0]], (_, w) => [w[1], -w[0]], [[0.3, 0.7]])
  expect lines_of(found) == [
    "transposed df[0]/dx[1] is -1, but measures 1: wrong sign?",
    "transposed df[1]/dx[0] is 1, but measures -1: wrong sign?",
  ]
}

test "an entry that was put in the wrong column" {
  expect slips_between([[5.0, 0.0], [1.0, 1.0]], [[0.0, 5.0], [1.0, 1.0]])
    == [:swapped_with(0, 1), :swapped_with(0, 0)]
}

test "half of the product rule is an omitted term" {
  expect slip_for([0.3], x => x * x.sin(), x => x.sin()) is :omitted_term(term)
    and term.is_near(0.3 * 0.3.cos(), 1e-8)
}

test "a second point shows that what looks like a factor of 2 is an omitted term" {
  expect slip_for([0.5], x => x * x + x, x => 2.0 * x) == :missing_factor(2.0)
  expect slip_for([0.5, 0.8], x => x * x + x, x => 2.0 * x) is :omitted_term(term)
    and term.is_near(1.0, 1e-8)
}

test "an entry that was left out, and one that shouldn't be there" {
  expect slip_for([0.3], x => x.exp(), _ => 0.0) is :omitted_term(_)
  expect slip_for([0.3], _ => 4.0, _ => 1.0) == :extra_term
}

test "an entry that isn't a number" {
  expect slip_for([0.0], x => x * x.abs(), x => 2.0 * x * x / x.abs()) == :not_finite
}

test "no pattern is read into a rough measurement" {
  expect slip_for([0.3], x => 1e11 + x, _ => 7.3) == :unclear
}

test "at any tolerance, a guess changes the entry, and the two numbers that are printed differ" {
  var rng = random.new(each(0..100))
  (slope, error) = (rng.normal() * 10.0.powi(rng.between(-3, 9)), 10.0.powi(-rng.between(1, 11)))
  found = check_gradient(x => slope * x[0], _ => [slope * (1.0 + error)], [[0.0]], Options {
    tolerance: 0.0,
    absolute_tolerance: 0.0,
  })

  slip = slips_in(found)[0]
  expect slip != :swapped_with(0, 0) and slip != :missing_factor(1.0)
  words = "{found}".lines()[1].words().list()
  expect words[3].trim_chars(",") != words[6].trim_chars(":")
}

test "a swap or a shared factor is found in a long column" {
  size = 3000
  reversed = check_forward(
    x => List.filled_by(size, i => F64(i + 1) * x[0]),
    (_, v) => List.filled_by(size, i => F64(size - i) * v[0]),
    [[0.3]],
  )
  expect slips_in(reversed) == List.filled_by(size, i => Slip.swapped_with(size - 1 - i, 0))

  scaled = check_forward(
    x => List.filled_by(size, i => 1.37 * F64(i + 1).sqrt() * x[0]),
    (_, v) => List.filled_by(size, i => F64(i + 1).sqrt() * v[0]),
    [[0.3]],
  )
  expect slips_in(scaled)
    .all(slip => slip is :missing_factor(factor) and factor.is_near(1.37, 1e-8))
}
