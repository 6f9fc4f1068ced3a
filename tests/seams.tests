// Checks points that are near a kink, or near a jump in curvature, but aren't on a kink.
import derivcheck { check_gradient }
import ./shapes { Seam, huber }

test "a Huber gradient that forgets the outer branch is wrong just past the seam" {
  points: List<List<F64>> = [[0.5], [1.00003]]
  expect check_gradient(x => huber(x[0]), x => [x[0].clamp(-1.0, 1.0)], points).verdict() == :agrees

  found = check_gradient(x => huber(x[0]), x => [if x[0].abs() < 1.0 { x[0] } else { 0.0 }], points)
  expect found.points.map(point => point.verdict()) == [:agrees, :wrong]
  [entry] = found.points[1].entries else panic("there should be one entry")
  expect entry.claimed == 0.0 and entry.measured.value.is_near(1.0, entry.measured.error)
}

test "so is a negated gradient of ELU, or of a squared hinge" {
  (seam, at) = each((Seam.elu, 3e-5), (Seam.squared_hinge, 1e-5))
  expect check_gradient(x => seam.value(x[0]), x => [seam.slope(x[0])], [[at]]).verdict() == :agrees
  expect check_gradient(x => seam.value(x[0]), x => [-seam.slope(x[0])], [[at]]).verdict() == :wrong
}
