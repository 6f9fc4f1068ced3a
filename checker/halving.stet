// Finds the few items that fail a test, by testing many at once and halving any run that fails.

pub type Outcome = passes | fails_slightly | fails_plainly

// `items` are in their original order. If it `has_enough`, the rest weren't tested.
pub data Failing<T> { items: List<T>, has_enough: Bool }

// Returns the items that fail by themselves. It stops once `enough` of them have failed plainly.
pub fn failing_alone<T: Plain, E>(
  items: [T],
  enough: Int?,
  outcome_of: fn([T]) -> Outcome fails E,
) -> Failing<T> {
  claim if succeeds and enough is none { not result.has_enough }

  var found = List<T>(), plain = 0, pending: List<(Int, Int)> = [(0, items.size)]
  while pending.pop() is some((start, end)) {
    outcome = outcome_of(items[start..end])
    if outcome == :passes { continue }
    if end - start == 1 {
      found.push(items[start])
      if outcome == :fails_plainly { plain += 1 }
      if enough == plain { return Failing { items: found, has_enough: true } }
    } else {
      middle = (start + end) / 2
      pending.extend([(middle, end), (start, middle)])
    }
  }

  Failing { items: found, has_enough: false }
}
