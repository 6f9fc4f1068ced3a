import derivcheck { Options, check_gradient }
import ./blocks { Blocks }

test number {
  0.1 + 0.2, 7   => "0.3"
  -2.0 / 3.0, 7  => "-0.6666667"
  9.99999999, 7  => "10"
  1.2345e-200, 2 => "1.2e-200"
  -0.0, 7        => "0"
  F64.nan(), 7   => "NaN"
}

test "a report says why a point is inconclusive" {
  found = check_gradient(x => 1e12 + x[0].ln(), x => [1.0 / x[0]], [[0.0], [1.0], [2.0]], Options {
    budget: 60,
  })

  expect "{found}" == """
    point 0: inconclusive
      f[0] isn't finite at the point
    point 1: inconclusive
      forward df[0]/dx[0] is 1, and measures 0.9683951 ± 0.92, which settles nothing at these tolerances
    point 2: inconclusive
      the budget ran out before this point was finished
    verdict: inconclusive, after 60 evaluations
    """
}

test "a kink in many coordinates names the first few" {
  kink = Kink { output: 2, inputs: [1, 2, 3, 5, 8, 13], shape: :runaway }
  unnamed = Blocks.of([]) else panic("no blocks aren't too long")
  expect describe_kink(kink, Layout { inputs: unnamed, outputs: unnamed })
    == "along x[1], x[2], x[3], x[5] and 2 more, f[2] has a jump or an infinite slope"
}

test "a slight difference is shown, and isn't put down to a swap with itself" {
  found = check_gradient(x => x[0], _ => [1.0000000001], [[1.0]], Options { tolerance: 1e-12 })
  expect "{found}".lines()[1]
    == "  forward df[0]/dx[0] is 1.0000000001, but measures 1: too rough to guess why"
}
