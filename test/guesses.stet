// Checks problems with very many wrong entries, and fails if guessing their slips is slow.
import derivcheck { Report, check_forward, check_gradient }
import ./unexpected { Unexpected }

// Each of these checks takes a few seconds at most. Comparing every entry with every other takes
// minutes.
fn verify_quick<E>(name: Str, entries: Size, run: fn() -> Report fails E) {
  started = Clock.monotonic()
  report = run()
  elapsed = Clock.monotonic() - started
  Console.print("{name}: {report.verdict()}, after {report.evaluations} evaluations and {elapsed}")
  if report.points.sum(point => point.entries.size) != entries or elapsed > 45s {
    fail Unexpected { name }
  }
}

// The residuals of a fit with one parameter, whose true and claimed slopes are given for each row.
fn check_fit(size: Size, slope: fn(Int) -> F64, claimed: fn(Int) -> F64) -> Report {
  check_forward(
    x => List.filled_by(size, i => slope(i) * x[0]),
    (_, v) => List.filled_by(size, i => claimed(i) * v[0]),
    [[1.3]],
  )
}

fn main() {
  size = 100_000
  verify_quick(
    "a wrong column",
    size,
    () => check_fit(size, i => F64(i + 1), i => F64(i).sqrt() + 0.1),
  )

  verify_quick(
    "a column of equals",
    size,
    () => check_fit(size, i => F64(i % 3), i => F64((i + 1) % 3)),
  )
  verify_quick(
    "two halves swapped",
    size,
    () => check_fit(size, i => F64(i), i => F64((i + size / 2) % size)),
  )
  verify_quick("wrong at every point", size, () => {
    check_gradient(x => x[0] * x[0], x => [x[0]], List.filled_by(size, i => [F64(i + 1)]))
  })
}
