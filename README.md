# derivcheck

A Stet package that checks hand-written derivatives. You give it a function, its claimed derivatives and some test points. It measures the real slopes, finds the entries that are wrong, and guesses the slip.

Add it to your project with `stet add DIR numeric/derivcheck`, where DIR is this folder.

```stet
import numeric/derivcheck { Bounds, Options }

fn f(x: [F64]) -> List<F64> { [x[0] * x[1], x[0].ln() + x[1].cos()] }

// J v: the derivative of f at x, in the direction v.
fn forward(x: [F64], v: [F64]) -> List<F64> {
  [x[1] * v[0] + x[0] * v[1], v[0] / x[0] + x[1].sin() * v[1]]
}

// Jᵀ w: the transposed form, also called the adjoint or reverse mode.
fn transposed(x: [F64], w: [F64]) -> List<F64> {
  [x[1] * w[0] + w[1] / x[0], x[0] * w[0] - x[1].sin() * w[1]]
}

fn main() -> u8 {
  options = Options { bounds: [Bounds { low: 0.1 }, Bounds {}], budget: 1000 }
  report = derivcheck.check(f, forward, transposed, [[0.7, 1.3]], options)
  Console.print("{report}")
  if report.verdict() == :agrees { 0 } else { 1 }
}
```
```
point 0: wrong
  forward df[1]/dx[1] is 0.9635582, but measures -0.9635582: wrong sign?
verdict: wrong, after 149 evaluations
```

demo/main.stet is a longer example, with three slips and a kink.

## Calls
| Call | What you have |
|-|-|
| `check(f, forward, transposed, points, options)` | Both forms |
| `check_forward(f, forward, points, options)` | Only J v |
| `check_gradient(f, gradient, points, options)` | One output, and its gradient. Its entries are reported as `forward df[0]` |

The functions may be closures, and a failure of theirs is passed on to you. A check fails with `BadInput` if there are no points, one is out of bounds, or the blocks, the limit or the nudge below make no sense, and with `WrongSize` if a function returns a list of the wrong length.

| Option | Default | Meaning |
|-|-|-|
| `bounds` | none | A `Bounds { low, high }` for each coordinate, ends included. Steps reach up to an eighth of a coordinate's size, or of 1, so declare where your code is safe to call |
| `budget` | no limit | The most calls of all your functions, over all the points |
| `tolerance` | 1e-5 | The relative error that an entry may have. Try 1e-2 for a function that's noisy or uses single precision |
| `absolute_tolerance` | 1e-6 | A slope that counts as zero where the function can't show better. Lower it if your slopes are smaller than this |
| `one_by_one` | false | Probes each coordinate alone, even if its group matches, and compares the two forms entry by entry. It holds the whole Jacobian, at about 55 bytes an entry |
| `seed` | 0 | Chooses the random directions, and the nearby points |
| `inputs`, `outputs` | one block, `x` or `f` | A `Block { name, size }` for each run of coordinates or outputs. Names can't be empty or repeated in a list, and sizes have to be at least 1 and add up |
| `entries_per_pair` | no limit | The most entries to report at a point for each pair of blocks, at least 1 |
| `nudge` | none | A finite distance above 0. Each of your points that's nonsmooth gets a nearby point, at most this far away in each coordinate |

## The report
Each of `report.points` has a `verdict()`:

| Verdict | Meaning |
|-|-|
| `agrees` | Every probe matched, and was sharp enough to tell |
| `wrong` | `entries` lists each wrong entry's `form`, `output`, `input`, `claimed` value, `measured` slope and likely `slip`. If `doubts` isn't empty, there may be more |
| `nonsmooth` | `kink` says where. Nothing is blamed at this point |
| `inconclusive` | `doubts` says why, such as noise, an overflow or a spent budget |

A point that the budget cut short is never `wrong`, since more calls might have found a kink. It's `nonsmooth` if one was found. Otherwise it's `inconclusive`, and each entry that was confirmed by then is a doubt, `:suspect(entry)`. The point's `suspects()` lists them, and they're printed as entries are, with `suspect: ` in front.

`report.verdict()` is `wrong` if any point is, and otherwise `inconclusive` if any point is. It's `agrees` if at least one point agrees and the rest are nonsmooth. So test for `:agrees`, and not for the absence of entries.

A slip is a guess: a wrong sign, a missing factor, swapped indices, an omitted or extra term, or a value that isn't finite. At one point a factor and a term can look alike, so give two or more points, with numbers that aren't round.

## Points on a kink
One kink excuses the whole point. If your points have zeros or ties, as a lasso's solution does, set a `nudge` such as `Options { nudge: 0.01 }`:

```
point 0: nonsmooth
  along x[2], f[0] has slope -1 on one side and 1 on the other
point 1, near point 0: agrees
```

Each of your points that's nonsmooth gets one nearby point. Every coordinate is moved up or down by between half of the nudge and all of it, and each direction and amount is drawn separately. The nearby points are checked after yours, from the same budget, and follow them in `report.points`. Each counts toward the guesses and the overall verdict as any point does. If it's nonsmooth too, there's no further try.

A nearby point's `near` holds its `coordinates`, and the number of the `point` that it's near. At your own points, `near` is none.

The bounds come first. A move that would cross one goes the other way, a coordinate with too little room on both sides moves by less, and one whose bounds are equal stays where it is.

Choose a nudge that's at least about 1e-4 of your coordinates' size, or of 1 at zero. A much smaller one often leaves the nearby point inconclusive, or nonsmooth in single precision. So can a coordinate that was about a nudge away from a kink, and is moved toward it.

## Blocks
If your coordinates are really arrays, name them, and set a limit:

```stet
options = Options {
  inputs: [Block { name: "w", size: 4 }, Block { name: "b", size: 1 }],
  outputs: [Block { name: "loss", size: 1 }],
  entries_per_pair: 2,
}
```
```
point 0: wrong
  forward dloss/dw is wrong throughout: omitted a term worth 0.1 times w?
  forward dloss[0]/dw[2] is 0.4535961, but measures 0.5635961: omitted a term worth 0.11?
  forward dloss[0]/dw[3] is -0.3232896, but measures -0.1332896: omitted a term worth 0.19?
```

The report prints each index within its block. A program still reads indices into the whole point and the whole result.

A *pair* is an output block and an input block, in one form. With any of those three options, a point's `pairs` has them in order of form, output block and input block, and `point.pair(:forward, "loss", "w")` finds one. Each that doesn't agree gets a line. There are none at a point that's nonsmooth or that the budget cut short, and none for an input block that can't move.

| Field | Meaning |
|-|-|
| `form`, `outputs`, `inputs` | Its form, and the names of its blocks. `output_block` and `input_block` are their places in your lists |
| `verdict` | `wrong` if it has an entry, `agrees` if all of it passed and no doubt could touch it, and otherwise `inconclusive` |
| `count` | How many entries it has |
| `may_have_more` | It reached the limit, or a doubt could touch it. The line then says "at least" |
| `cause` | The first of `never_filled_in`, `wrong_sign`, `missing_factor(k)` and `omitted_multiple(k)` that fits it throughout, if any. In the last, each entry lacks k times its own coordinate |

A cause has to fit two or more entries, and then a probe that moves the whole input block, for every output of the pair. So a limit of 1 gives none.

The search leaves a pair that has reached the limit, and goes on with the others. The point still counts as finished, and a kink or a tie that any probe shows still excuses it. **One that only the skipped probes would show may be missed,** and then entries are blamed that would be excused with no limit. `one_by_one` probes every coordinate in any case.

## How it works
1. It moves many coordinates at once, in a random direction, by steps that shrink by four each time. On each side it extrapolates the slope, and takes the step where curvature and the measured noise together give the least error. Before it passes a claim on the long steps alone, it tries two or three much shorter ones, in case they stepped over a narrow term. If the short steps and the long ones are at odds, it takes a short step further out, to see whether the roughness is everywhere, as rounding is.
2. It halves a group that doesn't match, until single coordinates are left. If an entry would be blamed, but a group's slope isn't the sum of its parts' slopes, as for a median at a tie, the point is nonsmooth.
3. It tests that w · J v equals Jᵀ w · v, and that negating w negates Jᵀ w. It halves w and v if the products differ. A probe of that coordinate then decides which form is wrong. Under a limit, where one form is wrong in too many places for that, the other is held to the measured slopes.
4. For each pair whose entries share a pattern, it probes the whole input block to see whether the pattern holds.

A correct derivative takes about 20 to 80 evaluations for each point, however many coordinates it has, and up to about 150 in single precision. Tiny coordinates add about 25 for each factor of 65,000 that their sizes span. They take more if an output is tiny too: about 120 at 1e-20, and 1,000 at 1e-300. One slip among 200,000 coordinates takes about 1,350. If nearly everything is wrong or too noisy to pass, expect up to about 140 for each coordinate, so set a budget if the function is slow. With a limit of 3, a slip throughout a block of 200,000 takes about 1,700 to 2,600. Entries that are in doubt, or off within the tolerance, don't count toward the limit, and cost as much as ever. A slip in the transposed form alone still takes about three calls for each output and coordinate, if it's under `absolute_tolerance` or hardly changes any row or column.

## What it can't see
- In a group, a slip or a kink can hide if it changes an output's slope by less than the error of the measurement. That's typically a billionth of the group's slope, and at worst about the tolerance. Each coordinate moves in proportion to its size, so one of 1e13 can hide one of 1. `one_by_one` doesn't have this gap.
- A cause's probe is such a group, so an entry that doesn't fit can hide there too. In a noisy function, that can be a few entries of a large block.
- Where a pair reaches the limit in one form, the other form only has such probes of that block. Comparing the two would have seen slips about a thousand times slighter.
- A term that isn't linear in the vector can hide if it's within the tolerance of the sum that it's part of. `one_by_one` finds such a term in the forward form, if it doesn't scale.
- A slope that's too slight to measure is passed as zero if it's under `tolerance` times the steepest slope nearby, so a slip can hide at the bottom of a very stiff valley.
- The shortest step is about 1e-14 of a coordinate's size, or of 1 if it's zero. Detail that's narrower than about 1e-8 of that size may be taken for rounding, and then a derivative that omits it is passed. Below about 1e-11, a derivative that includes it may be blamed. For zero in very small units, declare bounds of that scale.
- A wider term that dies out within about 1e-4 of the point has to show above the output's rounding, in a step of about 1e-7 or 1e-9. It has to show in its group too, even with `one_by_one`. On a bound, a derivative that omits it may only be inconclusive.
- A flat spot looks like the tread of a stair. If it's narrower than about 1e-4 of a coordinate's size, or of 1 if that's more, a derivative that ignores it may be passed, and one that includes it may be inconclusive. Below about 1e-6, one that includes it may be blamed.
- A kink that's nearer than about 1e-8 of a coordinate's size, or of 1 if that's more, may count as being at the point, and excuse a slip. That distance grows with the output, once that's over about 10,000 times the kink's change of slope. In single precision, it's about 1e-4. A kink that's further off can still leave the point inconclusive, if it changes the output by less than 1e-4 (of the output, if that's over 1).
- A jump in curvature, as in Huber or ELU, isn't a kink. But within about 1e-5 of the point it can still look like a very slight one, if the slope is next to zero there, or if there are two such jumps. That excused about 1 in 100 sums with several terms that near their seams. The other way round, a kink is missed if such a jump could mimic it, to within the function's rounding.
- A tiny ripple that's too fast for the steps can be taken for rounding, and then its exact derivative is blamed.
- It only sees the values that your function returns. Rounding that makes stairs higher than 1e-4 (of the output, if that's over 1) is taken to be meant, so a derivative that ignores those stairs may be blamed. So may one that depends on a feature that rounding erases. Among 100,000 random formulas that could round to single precision, eight correct derivatives were blamed. Among 300,000 in double precision, none was. Random noise of that size can mislead it too: with 1e-4 of it in every value, 3 of 40,000 were blamed at the default tolerance, and with 1e-8, none of 400,000.
- A kink that only shows when several coordinates move together is missed if they're in different groups, or if it needs them to move in a way that the random direction doesn't. An entry may then be blamed for differing from its own coordinate's slope, as it can be for `max(min(x, y), 0)` at the origin. Coordinates that are tiny, or on or near a bound, are grouped apart from the rest.
- A tie is only seen if the slopes that don't add up are sharp, whether their roughness is read as rounding or as detail. So a median that's rounded to single precision, and then added to terms that aren't, is blamed at about half of its ties. The other way round, detail under 1e-8 or stairs over 1e-4 can look like a tie, and excuse a slip.
- On a bound only the inside slope exists, and the derivative is held to it. So `abs` at a lower bound of 0 should claim 1, and not 0.

## What's proved, and what's only tested
A *probe* steps along one direction, and judges the slopes that were claimed for it. These are proved, for any points and options, and whatever your functions return:

- **Bounds.** Your code is only reached through one gate, which never passes on a position that's outside your bounds or isn't finite. The few lines between the gate and your function are only tested.
- **Budget.** Your code is never called more often than your budget allows. `evaluations` is within the budget, and is never less than the number of those calls. That it's exactly that number is only tested.
- **Kinks.** If a probe measures two one-sided slopes that clearly differ, by more than the tolerances, the point is marked nonsmooth. It then has no entries or pairs, even if the budget runs out. A probe only stops before its shortest step if the claim has matched, so it can miss a narrow kink. Measuring the slopes is only tested. So are telling a kink from a jump in curvature, and noticing a jump, an infinite slope or slopes that don't add up.
- **Entries.** Each reported entry or suspect was found wrong, with that very claim and measurement, by a probe at that point which moved no other coordinate. Adding the guesses changes nothing else in the report. That the claim is what your derivative returned is only tested.
- **A spent budget.** A point that the budget cut short has the doubt `out_of_budget`, and no entries or pairs. It's nonsmooth if a kink was found, and otherwise inconclusive. Only such an inconclusive point can have suspects. That the budget changes nothing at earlier points is only tested.
- **What `agrees` means.** A point only agrees if the forward form passed a probe of every coordinate that can move, for every output. One probe may cover many coordinates. If the two forms are compared, that also ran to its end, and each of its probes passed. These are only tested: that it finds every entry in which the forms differ, the tests of linearity, and the test of a group against its parts.
- **Pairs.** A forward pair only agrees if each of its entries passed a probe in that same way, however early the search stopped in any pair. The verdicts of transposed pairs are only tested, and so are which block holds an index, which pairs a doubt touches, and the counts.
- **Causes.** A cause is only recorded once it was judged to fit probes of the whole pair. That judgment is only tested, as is copying the cause into the report.
- **The limit.** The step that applies the limit leaves each pair as many entries as it may have, of those that were found. That every point goes through that step, that the search finds that many, and what it costs, are only tested.
- **Nearby points.** Your points are checked first, and each keeps what was found there. With a nudge, they're followed by exactly one nearby point for each that's marked nonsmooth, in order, and without one, by none. A nearby point is reported with the coordinates that were probed, and everything above holds for it too. Nudging a point keeps it within the bounds. These are only tested: that it's made from the point that it's said to be near, how far and which way each coordinate moves, and that the option otherwise changes no call.
- **The overall verdict** leaves out the points that are marked nonsmooth. It's `agrees` exactly when there's some other point, and none of the others has an entry or a doubt.

The first two rules are proved all the way from `check`, `check_forward` and `check_gradient` to your functions, in proved.stet. The rest are proved of the checker's inner steps, mostly in checker/run.stet, and have two gaps in common:

- It's only tested that those steps are handed the right settings: your tolerances, blocks and limit, which coordinates can move, and whether there's a transposed form to compare.
- They're about checks that return a report. It isn't proved that a check ends, or that it never panics.

The numerics are only tested: the error bounds, that a correct derivative isn't blamed, that a wrong one doesn't pass its probe, that a smooth point isn't marked nonsmooth, and the guesses. REVIEWS.md has cases where they go wrong. The tests use the exact Jacobians of thousands of random formulas, with and without noise and planted slips. They also give the checker functions that return arbitrary numbers, and watch every call that it makes.
