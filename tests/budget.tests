// Cuts checks short, and looks at what's reported for the point that wasn't finished.
import derivcheck { Options, Report, check_gradient }

// The kink in x[0] is so slight that it's only seen after the wrong sign for x[3].
fn slight_kink(options: Options) -> Report {
  check_gradient(
    x => 100.0 * x[1..].sum(t => t * t) + 0.0001 * (x[0] - 1.0).abs(),
    x => [0.0, 200.0 * x[1], 200.0 * x[2], -200.0 * x[3]],
    [[1.0, 0.3, 0.7, 1.7]],
    options,
  )
}

test "no budget turns a slight kink into blame" {
  expect slight_kink(Options {}).verdict() == :nonsmooth
  for budget in 0..=400 {
    found = slight_kink(Options { budget })
    expect found.verdict() != :wrong and found.points[0].entries.is_empty()
  }
}
