// Checks derivatives that omit a term which has a slope at the point, and dies out close by.
import derivcheck { check_gradient }

fn bump(t: F64, width: F64) -> F64 { (-(t / width).powi(2)).exp() }

test "a narrow term is part of the slope" {
  (width, at) = (each(1e-5, 1e-6, 1e-7), each(0.0, 1.0))
  [omitted, exact] = [1.0, 2.0].map(claimed => {
    check_gradient(x => (x[0] - at) + (x[0] - at) * bump(x[0] - at, width), _ => [claimed], [[at]])
  }) else panic("there are two")

  expect exact.verdict() == :agrees
  [entry] = omitted.points[0].entries else panic("there should be one entry, but got {omitted}")
  expect entry.measured.value.is_near(2.0, 1e-6)
}

test "a narrow pulse has a slope, though it's flat to the long steps" {
  verdicts = [0.0, 1e7].map(claimed => {
    check_gradient(x => (x[0] / 1e-7).sin() * bump(x[0], 1e-7), _ => [claimed], [[0.0]]).verdict()
  })

  expect verdicts == [:wrong, :agrees]
}
