// Checks derivatives that omit a term which has a slope at the point, and dies out close by.
import derivcheck { Bounds, Form, Options, check, check_gradient }
import random
import ./models { blamed }
import ./shapes { single, size_between }

fn bump(t: F64, width: F64) -> F64 { (-(t / width).powi(2)).exp() }

test "a narrow term is part of the slope" {
  (width, at) = (each(1e-5, 1e-6, 1e-7), each(0.0, 1.0))
  [omitted, exact] = [1.0, 2.0].map(claimed => {
    check_gradient(x => (x[0] - at) + (x[0] - at) * bump(x[0] - at, width), _ => [claimed], [[at]])
  }) else panic("there are two")

  expect exact.verdict() == :agrees
  [entry] = omitted.points[0].entries else panic("there should be one entry, but got {omitted}")
  expect entry.measured.value.is_near(2.0, 1e-6)
}

test "a narrow pulse has a slope, though it's flat to the long steps" {
  verdicts = [0.0, 1e7].map(claimed => {
    check_gradient(x => (x[0] / 1e-7).sin() * bump(x[0], 1e-7), _ => [claimed], [[0.0]]).verdict()
  })

  expect verdicts == [:wrong, :agrees]
}

const nanometer = 1e-9

test "a term that only acts over nanometers isn't stepped over" {
  found =
    check_gradient(x => x[0] + nanometer * (x[0] / nanometer).tanh(), _ => [1.0], [[nanometer]])
  expect blamed(found) == [(:forward, 0, 0)]
}

test "nor is a kink where a gap of two nanometers begins" {
  found =
    check_gradient(x => x[0] - x[0].clamp(nanometer, 3.0 * nanometer), _ => [1.0], [[nanometer]])
  expect found.verdict() == :nonsmooth
}

test "a narrow bump isn't taken for rounding where its curvature changes sign" {
  bump = 1.6317113445319134 * nanometer
  found = check_gradient(x => x[0] + nanometer * (-(x[0] / nanometer).powi(2)).exp(), _ => [1.0], [
    [bump],
  ])
  expect blamed(found) == [(:forward, 0, 0)]
}

// Each has slope 1 at 0, and next to no value beyond a few times 1.
fn wiggle(shape: Int, u: F64) -> F64 {
  [u * bump(u, 1.0), u / (1.0 + u.powi(4)), u * max(1.0 - u * u, 0.0).powi(3)][shape]
}

test "just the forms that omit a narrow term are blamed, at any width down to 1e-8 of its coordinate" {
  forms: List<Form> = each([Form.forward][..], [Form.transposed][..], Form.all[..], Form.all[..0])
  var rng = random.new(each(0..150))
  point = List.filled_by(rng.between(1, 6), _ => [0.0, 1.0, 0.37, -50.0, 0.01][rng.below(5)])
  (input, shape, gain) = (rng.below(point.size), rng.below(3), [1.0, -2.0, 30.0][rng.below(3)])
  at = point[input]
  width = size_between(-8.0, -4.0, edit rng) * if at == 0.0 { 1.0 } else { at.abs() }
  [forward, transposed] = Form.all.map(form => {
    List.filled_by(
      point.size,
      i => point[i].cos() + if i == input and not forms.has(form) { gain } else { 0.0 },
    )
  }) else panic("there are two forms")

  found = check(
    x => [
      List.filled_by(x.size, i => x[i].sin() - point[i].sin()).sum()
        + gain * width * wiggle(shape, (x[input] - at) / width),
    ],
    (_, v) => [List.filled_by(v.size, i => forward[i] * v[i]).sum()],
    (_, w) => transposed.map(slope => slope * w[0]),
    [point],
    Options { seed: rng.below(1000), one_by_one: rng.chance(0.5) },
  )

  expect found.points[0].kink is none
  expect found.points[0].entries
      .map(entry => (entry.form, Int(entry.input)))
      .sorted_by(((form, _)) => Int(form))
    == forms.map(form => (form, input))
}

test "a correct derivative pays for that once, and not for each coordinate" {
  [few, many] = [10, 110].map(size => {
    check_gradient(x => x.sum(), x => x.map(_ => 1.0), [List.filled(size, 0.7)], Options {
      one_by_one: true,
    }).evaluations
  }) else panic("there are two")

  // Each coordinate takes six steps to each side, and three calls of the gradient.
  expect many - few == 100 * 15
}

test "inputs that are rounded to single precision still agree where the long steps are exact" {
  found = check_gradient(x => x.sum(t => single(t).sin()), x => x.map(t => t.cos()), [
    List.filled(each(1, 3), 0.5),
  ])
  expect found.verdict() == :agrees
}

test "a narrow term on a bound isn't passed, though it only leaves its group unsure" {
  var rng = random.new(each(0..60))
  (size, width) = (rng.between(2, 5), size_between(-7.0, -4.0, edit rng))
  found = check_gradient(
    x => 1.0 + x.sum() + x[0] * bump(x[0], width),
    x => x.map(_ => 1.0),
    [List.filled(size, 0.0)],
    Options { bounds: List.filled(size, Bounds { low: 0.0 }), seed: rng.below(1000) },
  )

  expect found.verdict() is :wrong | :inconclusive
}
