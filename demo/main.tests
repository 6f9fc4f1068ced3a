import system { FakeLog, FakeStdout }

test "the demo finds its three slips, and excuses the point that touches the floor" {
  var stdout = FakeStdout.new()
  code = with Console = edit stdout, Log = FakeLog.new() { main() }
  expect code == 0
  expect stdout.out.utf8_lossy().starts_with("""
    point 0: agrees
    point 1: wrong
      forward df[1]/dx[1] is -0.9692308, but measures -1.938462: missing a factor of 2?
      transposed df[1]/dx[0] is 38.46154, but measures -38.46154: wrong sign?
      transposed df[2]/dx[2] is 0, but measures 8.82: omitted a term worth 8.82?
    point 2: nonsmooth
      along x[0], f[1] has slope -38.46154 on one side and 0 on the other
    verdict: wrong, after
    """)
}
