// Checks large problems, and fails unless just the planted slips are found, in few evaluations.
import derivcheck { Block, Options, Report, Verdict, check, check_forward, check_gradient }
import ../tests/shapes { huber, single }
import ./unexpected { Unexpected }

fn start(size: Size) -> List<F64> { List.filled_by(size, i => 1.5 * F64(i).sin()) }

fn rosenbrock(x: [F64]) -> F64 {
  var total = 0.0
  for i in 1..x.size {
    total += 100.0 * (x[i] - x[i - 1] * x[i - 1]).powi(2) + (1.0 - x[i - 1]).powi(2)
  }

  total
}

fn rosenbrock_gradient(x: [F64], flipped: Size?) -> List<F64> {
  var gradient = List.filled(x.size, 0.0)
  for i in 1..x.size {
    bend = 200.0 * (x[i] - x[i - 1] * x[i - 1])
    gradient[i] += bend
    gradient[i - 1] -= 2.0 * x[i - 1] * bend + 2.0 * (1.0 - x[i - 1])
  }

  if flipped is some(i) { gradient[i] = -gradient[i] }
  gradient
}

// A ring of cells, each of which is pulled by the next and has a cubic loss.
fn ring(x: [F64]) -> List<F64> {
  List.filled_by(x.size, i => x[(i + 1) % x.size] - x[i].powi(3))
}

// The pull goes to the cell that's `shift` along. `halved` names a cell whose loss is claimed too
// small.
fn ring_derivative(x: [F64], v: [F64], shift: Int, halved: Size?) -> List<F64> {
  List.filled_by(x.size, i => {
    v[(i + shift).floor_mod(x.size)] - (if halved == i { 1.5 } else { 3.0 }) * x[i] * x[i] * v[i]
  })
}

// `inputs` are the columns of the entries that should be reported.
fn verify(name: Str, report: Report, inputs: [Int], most_evaluations: Int) {
  Console.print("{name}: {report.verdict()}, after {report.evaluations} evaluations")
  found = report.points.flat_map(point => point.entries.map(entry => Int(entry.input)))
  is_clear = report.points.all(point => point.doubts.is_empty() and point.kink is none)
  if not is_clear or found.sorted() != inputs or report.evaluations > most_evaluations {
    fail Unexpected { name }
  }
}

// `shift` is 1 for the right derivative, and -1 has the two forms exchanged.
fn check_pulled_ring(
  size: Size,
  shift: Int,
  forward_halved: Size?,
  transposed_halved: Size?,
) -> Report {
  check(
    ring,
    (x, v) => ring_derivative(x, v, shift, forward_halved),
    (x, w) => ring_derivative(x, w, -shift, transposed_halved),
    [start(size)],
  )
}

// The search stops at the first entry that a tie excuses.
fn verify_flat_filter(size: Size) {
  report = check(
    x => List.filled_by(
      size - 2,
      i => max(min(x[i], x[i + 1]), min(max(x[i], x[i + 1]), x[i + 2])),
    ),
    (_, v) => copy v[1..size - 1],
    (_, w) => [0.0][..] + w + [0.0],
    [List.filled(size, 1.0)],
  )

  Console.print("median filter: {report.verdict()}, after {report.evaluations} evaluations")
  if report.verdict() != :nonsmooth or report.evaluations > 1500 {
    fail Unexpected { name: "median filter" }
  }
}

// Nine in ten of a lasso's weights are 0, and its gradient has one wrong sign.
fn verify_lasso(size: Size) {
  report = check_gradient(
    x => rosenbrock(x) + 10.0 * x.sum(t => t.abs()),
    x => {
      var gradient = rosenbrock_gradient(x, 770)
      for i, t in x { gradient[i] += 10.0 * t.sign() }
      gradient
    },
    [List.filled_by(size, i => if i % 10 == 0 { 1.5 * F64(i).sin() } else { 0.0 })],
    Options { nudge: 0.01 },
  )

  Console.print("a lasso: {report.verdict()}, after {report.evaluations} evaluations")
  [mine, nearby] = report.points else fail Unexpected { name: "a lasso's points" }
  at = nearby.near?.coordinates else fail Unexpected { name: "a lasso's nearby point" }

  // A few small weights are nudged nearer to their kinks than any of the zeros ends up. That leaves
  // only short steps, for which so large a sum is too rough.
  is_explained = nearby.doubts.all(doubt => {
    doubt is :unmeasured(entry) and at[entry.input].abs() < 0.005
  })

  if mine.verdict() != :nonsmooth
      or nearby.entries.map(entry => entry.input) != [770]
      or not is_explained
      or report.evaluations > 5000 {
    fail Unexpected { name: "a lasso" }
  }
}

// Half of the weights are 0, and the nudge moves some of the others very near it.
fn verify_nudged_lasso() {
  points = [List.filled_by(1000, i => if i % 2 == 0 { 0.0 } else { 0.05 * F64(i).sin() })]
  for seed in all_or([0, 16, 17]) {
    for (penalty, expected) in [(1.0, Verdict.agrees), (0.0, Verdict.wrong)] {
      found = check_gradient(
        x => x.sum(t => t * t + t.abs()),
        x => x.map(t => 2.0 * t + penalty * t.sign()),
        points,
        Options { seed, nudge: 0.01 },
      )

      if found.points.map(checked => checked.verdict()) != [:nonsmooth, expected] {
        fail Unexpected { name: "a nudged lasso, with seed {seed}" }
      }
    }
  }

  Console.print("a nudged lasso: as expected")
}

// `line` is what should be said of the first pair that doesn't agree.
fn verify_limited(name: Str, report: Report, line: Str, most_evaluations: Int) {
  Console.print("{name}: {report.verdict()}, after {report.evaluations} evaluations")
  is_named = "{report}".lines()[1].trim() == line
  if not is_named
      or not report.points[0].doubts.is_empty()
      or report.evaluations > most_evaluations {
    fail Unexpected { name }
  }
}

fn verify_blocks(size: Size) {
  options = Options {
    inputs: [Block { name: "a", size: size - 1000 }, Block { name: "b", size: 1000 }],
    entries_per_pair: 3,
  }

  ridge = check_gradient(
    x => rosenbrock(x) + 0.25 * x[..size - 1000].sum(t => t * t),
    x => rosenbrock_gradient(x, none),
    [start(size)],
    options,
  )

  verify_limited(
    "an omitted ridge term",
    ridge,
    "forward df/da is wrong throughout: omitted a term worth 0.5 times a?",
    3000,
  )

  negated = check(
    ring,
    (x, v) => ring_derivative(x, v, 1, none),
    (x, w) => ring_derivative(x, w, -1, none).map(slope => -slope),
    [start(size)],
    options,
  )

  verify_limited(
    "a negated adjoint, with a limit",
    negated,
    "transposed df/da is wrong throughout: wrong sign?",
    4000,
  )
}

// In a whole layer, some coordinate is near a seam or a stair's edge by chance. That mustn't excuse
// a derivative that's wrong throughout, or spoil one that's right.
fn verify_layer(name: Str, cases: [Int], tolerance: F64, f: fn(F64) -> F64, slope: fn(F64) -> F64) {
  size = 10_000
  for case in cases {
    for (sign, expected) in [(1.0, Verdict.agrees), (-1.0, Verdict.wrong)] {
      report = check_forward(
        x => x.map(f),
        (x, v) => List.filled_by(size, i => sign * slope(x[i]) * v[i]),
        [List.filled_by(size, i => 2.0 * F64(i + size * case).sin())],
        Options { tolerance, entries_per_pair: 3 },
      )

      if report.verdict() != expected { fail Unexpected { name: "{name}, at point {case}" } }
    }
  }

  Console.print("{name}: as expected")
}

// All twenty cases take too long for the gate, so it only has the hardest. slow/large.sh has the
// rest.
fn all_or(hardest: [Int]) -> List<Int> {
  if Env.args() is ["all"] { List.filled_by(20, case => case) } else { copy hardest }
}

fn main() {
  size = 200_000
  (point, minimum) = (start(size), List.filled(size, 1.0))
  verify(
    "gradient",
    check_gradient(rosenbrock, x => rosenbrock_gradient(x, none), [point, minimum]),
    [],
    110,
  )
  verify(
    "one sign",
    check_gradient(rosenbrock, x => rosenbrock_gradient(x, 777), [point]),
    [777],
    1500,
  )
  verify_flat_filter(20_000)
  verify_lasso(size)
  verify_nudged_lasso()
  verify_blocks(size)
  verify_layer("a Huber layer", all_or([1, 8, 12, 19]), 1e-5, huber, x => x.clamp(-1.0, 1.0))
  verify_layer(
    "a layer in single precision",
    all_or([0, 2, 11]),
    1e-2,
    x => single(single(x) * single(x)),
    x => 2.0 * x,
  )
  verify("ring", check_pulled_ring(size, 1, none, none), [], 60)
  verify("a factor in each form", check_pulled_ring(size, 1, 123, 876), [123, 876], 1600)

  // No coordinate is probed a second time to see whether the slopes add up. Column 0 has one
  // entry that isn't zero, and the others have two.
  verify(
    "a negated adjoint",
    check(
      ring,
      (x, v) => ring_derivative(x, v, 1, none),
      (x, w) => ring_derivative(x, w, -1, none).map(slope => -slope),
      [start(1000)],
    ),
    List.filled_by(1999, i => (i + 1) / 2),
    55_000,
  )

  // Each column has two wrong entries in each form.
  verify(
    "all exchanged",
    check_pulled_ring(1000, -1, none, none),
    List.filled_by(4000, i => i / 4),
    150_000,
  )
}
