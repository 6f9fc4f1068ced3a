// Checks points that are near a kink, or near a jump in curvature, but aren't on a kink.
import derivcheck { Options, check_gradient }
import random
import ./shapes { Seam, huber, random_sign, single, size_between, smooth_seams }

test "a Huber gradient that forgets the outer branch is wrong just past the seam" {
  points: List<List<F64>> = [[0.5], [1.00003]]
  expect check_gradient(x => huber(x[0]), x => [x[0].clamp(-1.0, 1.0)], points).verdict() == :agrees

  found = check_gradient(x => huber(x[0]), x => [if x[0].abs() < 1.0 { x[0] } else { 0.0 }], points)
  expect found.points.map(point => point.verdict()) == [:agrees, :wrong]
  [entry] = found.points[1].entries else panic("there should be one entry")
  expect entry.claimed == 0.0 and entry.measured.value.is_near(1.0, 1e-7)
}

test "so is a negated gradient of ELU, or of a squared hinge" {
  (seam, at) = each((Seam.elu, 3e-5), (Seam.squared_hinge, 1e-5))
  expect check_gradient(x => seam.value(x[0]), x => [seam.slope(x[0])], [[at]]).verdict() == :agrees
  expect check_gradient(x => seam.value(x[0]), x => [-seam.slope(x[0])], [[at]]).verdict() == :wrong
}

test "a function that has a slope everywhere doesn't excuse a slip, however near its seam" {
  (seam, offset) = (each(smooth_seams), each(0.0, 1.0, 1e4))
  var rng = random.new(each(0..100))
  (center, gain) = (rng.normal(), size_between(-1.0, 2.0, edit rng))
  at = center + random_sign(edit rng) * size_between(-12.0, -2.0, edit rng)
  truth = 1.0 + gain * seam.slope(at - center)
  found =
    check_gradient(x => offset + x[0] + gain * seam.value(x[0] - center), _ => [-truth], [[at]])

  // Beside a large value, a seam that's further off passes for noise too rough to tell anything by.
  expect found.verdict() == :wrong
    or (found.verdict() == :inconclusive and offset > 1.0 and (at - center).abs() > 1e-4)
  expect found.points[0].entries.all(
    entry => entry.measured.value.is_near(truth, entry.measured.error)
  )
}

test "nor does it in single precision" {
  seam = each(smooth_seams)
  var rng = random.new(each(0..100))
  at = 1.0 + random_sign(edit rng) * size_between(-6.0, -2.0, edit rng)
  found = check_gradient(x => single(seam.value(single(x[0]) - 1.0)), _ => [-1.0], [[at]], Options {
    tolerance: 1e-2,
  })

  expect found.verdict() == :wrong
}

test "a slight kink is still nonsmooth where the curvature jumps as well" {
  (seam, offset) = (each(smooth_seams), each(0.0, 100.0))
  var rng = random.new(each(0..50))
  (at, kink) = (rng.normal(), size_between(-4.0, 0.0, edit rng))
  found = check_gradient(
    x => offset + seam.value(x[0] - at) + kink * (x[0] - at).abs(),
    _ => [5.0],
    [[at]],
  )
  expect found.verdict() == :nonsmooth
}

test "a gradient of 1 is wrong just to the left of a kink" {
  (kink, at) = each((0.0, -1e-5), (0.0, -1e-6), (0.0, -1e-7), (1.0, 1.0 - 1e-6))
  points: List<List<F64>> = [[kink + 0.5], [at]]
  exact = check_gradient(x => (x[0] - kink).abs(), x => [(x[0] - kink).sign()], points)
  expect exact.points.all(point => point.verdict() == :agrees)

  found = check_gradient(x => (x[0] - kink).abs(), _ => [1.0], points)
  expect found.points.map(point => point.verdict()) == [:agrees, :wrong]
  [entry] = found.points[1].entries else panic("there should be one entry")
  expect found.verdict() == :wrong
    and entry.claimed == 1.0
    and entry.measured.value.is_near(-1.0, 1e-9)
}

test "no kinks beside the point excuse a slip, down to 1e-8 away, and the exact gradient agrees" {
  (seam, center, slip) = (each(Seam.absolute, :relu), each(0.0, 1.0, -50.0), each(0.0, 3.0))
  var rng = random.new(each(0..60))
  point = List.filled_by(rng.between(1, 5), _ => {
    center + random_sign(edit rng) * size_between(-8.0, -2.0, edit rng) * max(center.abs(), 1.0)
  })

  found = check_gradient(
    x => x.sum(t => seam.value(t - center)),
    x => x.map(t => seam.slope(t - center) + slip),
    [point],
    Options { seed: rng.below(1000), one_by_one: rng.chance(0.5) },
  )

  expect found.verdict() == if slip == 0.0 { :agrees } else { :wrong }
  for entry in found.points[0].entries {
    expect entry.measured.value.is_near(
      seam.slope(point[entry.input] - center),
      entry.measured.error,
    )
  }
}

test "nor does a kink that's near zero in single precision" {
  (seam, at) = (each(Seam.absolute, :relu), each(1.0, -1.0) * 10.0.powi(-each(3..8)))
  found = check_gradient(x => single(seam.value(single(x[0]))), _ => [5.0], [[at]], Options {
    tolerance: 1e-2,
  })

  expect found.verdict() == :wrong
}

test "a kink at the point is still nonsmooth if there's another beside it" {
  seam = each(Seam.absolute, :relu)
  var rng = random.new(each(0..100))
  (at, away) = (rng.normal(), random_sign(edit rng) * size_between(-9.0, -2.0, edit rng))
  found = check_gradient(x => seam.value(x[0] - at) + (x[0] - at - away).abs(), _ => [5.0], [[at]])
  expect found.verdict() == :nonsmooth
}
