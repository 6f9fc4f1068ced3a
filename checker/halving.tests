// Searches 0 to 15, where 3 fails slightly and 6 and 12 plainly, and counts the tests.
fn search(enough: Int?) -> (Failing<Int>, Int) {
  var tests = 0
  found = failing_alone(List.filled_by(16, i => i), enough, run => {
    tests += 1
    if run.has(6) or run.has(12) { return :fails_plainly }
    if run.has(3) { :fails_slightly } else { :passes }
  })

  (found, tests)
}

test "every item that fails is found, in order" {
  expect search(each(none, 3)) == (Failing { items: [3, 6, 12], has_enough: false }, 19)
}

test "only a plain failure counts toward enough, and nothing is tested after that" {
  expect search(1) == (Failing { items: [3, 6], has_enough: true }, 11)
}
