# derivcheck

This Stet package checks hand-written derivatives. One wrong sign in a gradient can make an optimizer or a simulator behave strangely, and it's hard to find by reading. You give the package a function, the derivatives that you wrote for it and some test points. It measures the real slopes, tells you which entries are wrong, and guesses what the slip was.

## Running a check
Add the package to your project with `stet add DIR numeric/derivcheck`, where DIR is this folder. Then save this program as src/main.stet, and run it with `stet run src/main.stet`. J stands for the Jacobian, which has the slope of each output by each coordinate of x.

```stet
import numeric/derivcheck { Bounds, Options }

fn f(x: [F64]) -> List<F64> { [x[0] * x[1], x[0].ln() + x[1].cos()] }

// J v: the derivative of f at x, in the direction v.
fn forward(x: [F64], v: [F64]) -> List<F64> {
  [x[1] * v[0] + x[0] * v[1], v[0] / x[0] + x[1].sin() * v[1]]
}

// Jᵀ w: the transposed form, also called the adjoint or reverse mode.
fn transposed(x: [F64], w: [F64]) -> List<F64> {
  [x[1] * w[0] + w[1] / x[0], x[0] * w[0] - x[1].sin() * w[1]]
}

fn main() -> u8 {
  options = Options { bounds: [Bounds { low: 0.1 }, Bounds {}], budget: 1000 }
  report = derivcheck.check(f, forward, transposed, [[0.7, 1.3]], options)
  Console.print("{report}")
  if report.verdict() == :agrees { 0 } else { 1 }
}
```

The slope of cos is −sin, and `forward` has left out the minus. So the program prints this, and exits with 1:

```
point 0: wrong
  forward df[1]/dx[1] is 0.9635582, but measures -0.9635582: wrong sign?
verdict: wrong, after 149 evaluations
```

An *entry* is one slope in J, and an *evaluation* is one call of any of your functions. demo/main.stet is a longer example, with three slips and a *kink*, which is a place where the function has no one slope.

## Calls and options
| Call | When to use it |
|-|-|
| `check(f, forward, transposed, points, options)` | You have both forms. |
| `check_forward(f, forward, points, options)` | You only have J v. |
| `check_gradient(f, gradient, points, options)` | You have one output and its gradient. The entries are reported as `forward df[0]`. |

The functions may be closures, and a failure of theirs is passed on to you. A check fails with `BadInput` if there are no points, one is out of bounds, or the blocks, the limit or the nudge below make no sense, and with `WrongSize` if a function returns a list of the wrong length. You can leave out `options`, or any of its fields.

| Option | Default | Meaning |
|-|-|-|
| `bounds` | none | Give a `Bounds { low, high }` for each coordinate. The ends are included. Steps reach up to an eighth of a coordinate's size, or of 1, so declare where your code is safe to call. |
| `budget` | no limit | This is the most calls of all your functions, over all the points. |
| `tolerance` | 1e-5 | An entry may have this relative error. Try 1e-2 for a function that's noisy or uses single precision. |
| `absolute_tolerance` | 1e-6 | A slope this small counts as zero where the function can't show better. Lower it if your slopes are smaller than this. |
| `one_by_one` | false | Coordinates are usually tested many at a time. This also tests each one alone, and compares the two forms entry by entry. It holds the whole Jacobian, at about 55 bytes an entry. |
| `seed` | 0 | It chooses the random directions, and the nearby points. |
| `inputs`, `outputs` | one block, `x` or `f` | Give a `Block { name, size }` for each run of coordinates or outputs. Names can't be empty or repeated in a list, and sizes have to be at least 1 and add up. |
| `entries_per_pair` | no limit | This *limit* is the most entries to report at a point for each pair of blocks. It has to be at least 1. |
| `nudge` | none | Each of your points that's nonsmooth gets a nearby point, at most this far away in each coordinate. It has to be finite and above 0. |

## The report
Each of `report.points` has a `verdict()`:

| Verdict | Meaning |
|-|-|
| `agrees` | Every measurement matched, and was sharp enough to tell. |
| `wrong` | `entries` lists each wrong entry's `form`, `output`, `input`, `claimed` value, `measured` slope and likely `slip`. If `doubts` isn't empty, there may be more. |
| `nonsmooth` | The function has no derivative here, so nothing is blamed. `kink` says where. |
| `inconclusive` | The check couldn't tell. `doubts` says why, such as noise, an overflow or a spent budget. |

A point that the budget cut short is never `wrong`, since more calls might have found a kink. It's `nonsmooth` if one was found. Otherwise it's `inconclusive`, and each entry that was confirmed by then is a doubt, `:suspect(entry)`. The point's `suspects()` lists them, and they're printed as entries are, with `suspect: ` in front.

`report.verdict()` is `wrong` if any point is, and otherwise `inconclusive` if any point is. It's `agrees` if at least one point agrees and the rest are nonsmooth. So test for `:agrees`, and not for the absence of entries.

A slip is a guess: a wrong sign, a missing factor, swapped indices, an omitted or extra term, or a value that isn't finite. At one point a factor and a term can look alike, so give two or more points, with numbers that aren't round.

## Points on a kink
One kink excuses the whole point. If your points have zeros or ties, as a lasso's solution does, set a `nudge` such as `Options { nudge: 0.01 }`:

```
point 0: nonsmooth
  along x[2], f[0] has slope -1 on one side and 1 on the other
point 1, near point 0: agrees
```

Each of your points that's nonsmooth gets one nearby point. Every coordinate is moved up or down by between half of the nudge and all of it, and each direction and amount is drawn separately. The nearby points are checked after yours, from the same budget, and follow them in `report.points`. Each counts toward the guesses and the overall verdict as any point does. If it's nonsmooth too, there's no further try.

A nearby point's `near` holds its `coordinates`, and the number of the `point` that it's near. At your own points, `near` is none.

The bounds come first. A move that would cross one goes the other way, a coordinate with too little room on both sides moves by less, and one whose bounds are equal stays where it is.

Choose a nudge that's at least about 1e-4 of your coordinates' size, or of 1 at zero. A much smaller one often leaves the nearby point inconclusive, or nonsmooth in single precision. So can a coordinate that was about a nudge away from a kink, and is moved toward it.

## Blocks
If your coordinates are really arrays, name them, and set a limit. Add `Block` to the names that you import. Here the gradient of a loss has left out its ridge term:

```stet
options = Options {
  inputs: [Block { name: "w", size: 4 }, Block { name: "b", size: 1 }],
  outputs: [Block { name: "loss", size: 1 }],
  entries_per_pair: 2,
}
```
```
point 0: wrong
  forward dloss/dw is wrong throughout: omitted a term worth 0.1 times w?
  forward dloss[0]/dw[2] is 0.4535961, but measures 0.5635961: omitted a term worth 0.11?
  forward dloss[0]/dw[3] is -0.3232896, but measures -0.1332896: omitted a term worth 0.19?
```

The report prints each index within its block. A program still reads indices into the whole point and the whole result.

A *pair* is an output block and an input block, in one form. With any of those three options, a point's `pairs` has them in order of form, output block and input block, and `point.pair(:forward, "loss", "w")` finds one. Each that doesn't agree gets a line. There are none at a point that's nonsmooth or that the budget cut short, and none for an input block that can't move.

| Field | Meaning |
|-|-|
| `form`, `outputs`, `inputs` | These are its form, and the names of its blocks. `output_block` and `input_block` are their places in your lists. |
| `verdict` | It's `wrong` if it has an entry, `agrees` if all of it passed and no doubt could touch it, and otherwise `inconclusive`. |
| `count` | It has this many entries. |
| `may_have_more` | It reached the limit, or a doubt could touch it. The line then says "at least". |
| `cause` | This is the first of `never_filled_in`, `wrong_sign`, `missing_factor(k)` and `omitted_multiple(k)` that fits it throughout, if any. In the last, each entry lacks k times its own coordinate. |

A cause has to fit two or more entries, and then a probe that moves the whole input block, for every output of the pair. So a limit of 1 gives none.

The search leaves a pair that has reached the limit, and goes on with the others. The point still counts as finished, and a kink or a tie that any probe shows still excuses it. **One that only the skipped probes would show may be missed,** and then entries are blamed that would be excused with no limit. `one_by_one` probes every coordinate in any case.

## How it works
A *probe* steps along one direction, and judges the slopes that were claimed for it. A *group* is a set of coordinates that one probe moves together.

1. The checker moves many coordinates at once, in a random direction, by steps that shrink by four each time. On each side it extrapolates the slope, and takes the step where curvature and the measured noise together give the least error. Before it passes a claim on the long steps alone, it tries two or three much shorter ones, in case they stepped over a narrow term. If the short steps and the long ones are at odds, it takes a short step further out, to see whether the roughness is everywhere, as rounding is.
2. It halves a group that doesn't match, until single coordinates are left. If an entry would be blamed, but a group's slope isn't the sum of its parts' slopes, as for a median at a tie, the point is nonsmooth.
3. It tests that w · J v equals Jᵀ w · v, and that negating w negates Jᵀ w. It halves w and v if the products differ. A probe of that coordinate then decides which form is wrong. Under a limit, where one form is wrong in too many places for that, the other is held to the measured slopes.
4. For each pair whose entries share a pattern, it probes the whole input block to see whether the pattern holds.

## What it can't see
These limits are grouped by what you would notice, with the commonest first. Unless a line says otherwise, a distance such as 1e-8 is a part of the coordinate's size, or of 1 if that's more. A height is a part of the output in the same way.

### A point is inconclusive
- **The function is noisy, or uses single precision.** The default tolerance is then too tight to pass anything. Set `tolerance` to 1e-2.
- **A kink is near the point.** It can leave the point inconclusive if it changes the output by less than 1e-4. Choose a point that's further from it.
- **A slight kink sits beside a large constant,** and a slip in it is hard to convict. Take 10 + x[0]² + x[1]² + 0.01·|x[2]| at (0.3, 0.7, 0), with x[2]'s entry negated. With a nudge of 0.01, 97 of 100 seeds are inconclusive. Use a larger nudge, or leave the constant out.
- **A slight kink at the point has a strong one just beside it.** The slight one can be lost in rounding, so the point isn't marked nonsmooth. For 1000 + 0.001·|x| + |x − 1e-7| at 0, a claim of −1 is inconclusive, and a claim of 5 is wrong. Choose a point away from both.

### The check is slow
A correct derivative usually takes about 20 to 80 evaluations for each point, however many coordinates it has, and up to about 150 in single precision. The first two items are the exceptions. Set a `budget` if your function is slow, and try a smaller instance of the problem first.

- **Rounding in your derivative can cost many calls for each coordinate.** It takes about 11,000 calls for 1,000 saturated tanh terms whose two forms round differently, and about 15,000 for a gradient of 200 coordinates that's rounded to single precision. Check the derivative before it's rounded, and at a point where it isn't saturated.
- **Tiny coordinates cost more.** They add about 25 calls for each factor of 65,000 that their sizes span. If an output is tiny too, it takes about 120 at 1e-20, and 1,000 at 1e-300. A heat equation on a bell curve of 100 cells that falls to 1e-271 takes about 17,000. Choose a point whose coordinates are of ordinary sizes.
- **Each wrong entry has to be tracked down.** One slip among 200,000 coordinates takes about 1,350 calls. If nearly everything is wrong or too noisy to pass, expect up to about 140 for each coordinate. Set `entries_per_pair`: with a limit of 3, a slip throughout a block of 200,000 takes about 1,700 to 2,600.
- **The limit doesn't always help.** Entries that are in doubt, or off within the tolerance, don't count toward it, and cost as much as ever. A slip in the transposed form alone still takes about three calls for each output and coordinate, if it's under `absolute_tolerance` or hardly changes any row or column.
- **Many wrong outputs take time, even with few calls.** One wrong column of 25,000 outputs takes 20 to 30 seconds, though it makes only about 1,100 calls. Check fewer outputs.

### A correct derivative is blamed
- **The point is on a kink and on a bound.** Only the inside slope exists there, and the derivative is held to it. So `abs` at a lower bound of 0 should claim 1, and not 0. The point isn't nonsmooth, so a nudge adds nothing. Claim the inside slope, or move the point off the bound.
- **Rounding makes tall stairs.** The checker only sees the values that your function returns, so it takes stairs higher than 1e-4 to be meant. It blames the exact derivative of −ln(1 − sigmoid(x)) at 32. For tan at 1.57 in single precision, with a tolerance of 1e-2, the exact derivative is wrong and a claim of 0 agrees. A derivative that depends on a feature which rounding erases may be blamed too. Use double precision and a formula that keeps its digits, such as ln(1 + exp(x)), or choose a milder point. Among 100,000 random formulas that could round to single precision, eight correct derivatives were blamed, and among 300,000 in double precision, none was.
- **A tie or a kink needs several coordinates to move.** It's missed if they're in different groups, or if they have to move in a way that the random direction doesn't. An entry may then be blamed for differing from its own coordinate's slope, as it can be for `max(min(x, y), 0)` at the origin. Coordinates that are tiny, or on or near a bound, are grouped apart from the rest. Choose a point without ties.
- **A tie is blurred by rounding.** It's only seen if the slopes that don't add up are sharp, whether their roughness is read as rounding or as detail. So a median that's rounded to single precision, and then added to terms that aren't, is blamed at about half of its ties. Here too, choose a point without ties.
- **The function has a lot of random noise.** With 1e-4 of it in every value, 3 of 40,000 correct derivatives were blamed at the default tolerance, and with 1e-8, none of 400,000. Fix your function's random numbers while you check it.
- **The function has very fine detail.** A derivative may be blamed for including detail that's narrower than about 1e-11 of the coordinate's own size, or a flat spot that's narrower than about 1e-6. Up to about 1e-4, such a flat spot may leave it inconclusive. A tiny ripple that's too fast for the steps can be taken for rounding, and then its exact derivative is blamed too. Widen the detail while you check.
- **A jump in curvature could mimic a kink,** to within the function's rounding. The kink is then missed, and excuses nothing.

### A slip is passed
- **A steep slope or a large coordinate hides it.** In a group, a slip or a kink can hide if it changes an output's slope by less than the error of the measurement. That's typically a billionth of the group's slope, and at worst about the tolerance. Each coordinate moves in proportion to its size, so one of 1e6 can already hide one of 1: x[0]² + sin(x[1]) at (1e6, 1) agrees with x[1]'s entry negated. Choose coordinates of like sizes, or set `one_by_one`, which doesn't have this gap. It makes that example inconclusive.
- **The slope is too slight to measure.** It's passed as zero if it's under `tolerance` times the steepest slope nearby, so a slip can hide at the bottom of a very stiff valley. Check a point away from the bottom as well.
- **A limit cut the search short.** Where a pair reaches the limit in one form, the other form only has probes of that block's groups. Comparing the two would have seen slips about a thousand times slighter. Check again once you've mended the first form.
- **A term isn't linear in the vector.** It can hide if it's within the tolerance of the sum that it's part of. `one_by_one` finds such a term in the forward form, if it doesn't scale.
- **An omitted term is very narrow.** The shortest step is about 1e-14 of a coordinate's own size, or of 1 if it's zero, and detail that's narrower than about 1e-8 of that size may be taken for rounding. For a zero in very small units, declare bounds of that scale.
- **A wider term dies out within about 1e-4 of the point.** It has to show above the output's rounding, in a step of about 1e-7 or 1e-9. It has to show in its group too, even with `one_by_one`. On a bound, a derivative that omits it may only be inconclusive. Widen the term while you check.
- **A flat spot is narrower than about 1e-4.** It looks like the tread of a stair, so a derivative that ignores it may be passed. Widen it while you check.

### A slip is excused as nonsmooth
In each of these cases, add a point that's further from the trouble, or set a `nudge`.

- **A kink is very near the point.** Within about 1e-8, it may count as being at the point. That distance grows with the output, once that's over about 10,000 times the kink's change of slope. In single precision, it's about 1e-4.
- **The curvature jumps very near the point,** as in Huber or ELU. That isn't a kink. But within about 1e-5 it can look like a very slight one, if the slope is next to zero there, or if there are two such jumps. That excused about 1 in 100 sums with several terms that near their seams.
- **Something looks like a tie.** Detail under 1e-8 can, and so can stairs over 1e-4.

### The guess is wrong
- **The derivative is rounded to single precision.** A gradient that's negated and rounded in that way is guessed to omit a term. Compare the claimed and the measured numbers yourself, or check it before it's rounded.
- **A cause doesn't fit every entry.** Its probe moves a whole group, so an entry that doesn't fit can hide there. In a noisy function, that can be a few entries of a large block. Check again once you've mended the cause.

## What's proved, and what's only tested
In short, it's proved that the checker keeps to your bounds and your budget, and that each entry it blames was confirmed by moving that coordinate alone. That it measures slopes correctly is only tested.

The following rules are proved, for any points and options, and whatever your functions return. Each says which parts of it are only tested.

- **Bounds.** Your code is only reached through one gate, which never passes on a position that's outside your bounds or isn't finite. The few lines between the gate and your function are only tested.
- **Budget.** Your code is never called more often than your budget allows. `evaluations` is within the budget, and is never less than the number of those calls. That it's exactly that number is only tested.
- **Kinks.** If a probe measures two one-sided slopes that clearly differ, by more than the tolerances, the point is marked nonsmooth. It then has no entries or pairs, even if the budget runs out. A probe only stops before its shortest step if the claim has matched, so it can miss a narrow kink. Measuring the slopes is only tested. So are telling a kink from a jump in curvature, and noticing a jump, an infinite slope or slopes that don't add up.
- **Entries.** Each reported entry or suspect was found wrong, with that very claim and measurement, by a probe at that point which moved no other coordinate. Adding the guesses changes nothing else in the report. That the claim is what your derivative returned is only tested.
- **A spent budget.** A point that the budget cut short has the doubt `out_of_budget`, and no entries or pairs. It's nonsmooth if a kink was found, and otherwise inconclusive. Only such an inconclusive point can have suspects. That the budget changes nothing at earlier points is only tested.
- **What `agrees` means.** A point only agrees if the forward form passed a probe of every coordinate that can move, for every output. One probe may cover many coordinates. If the two forms are compared, that also ran to its end, and each of its probes passed. These are only tested: that it finds every entry in which the forms differ, the tests of linearity, and the test of a group against its parts.
- **Pairs.** A forward pair only agrees if each of its entries passed a probe in that same way, however early the search stopped in any pair. The verdicts of transposed pairs are only tested, and so are which block holds an index, which pairs a doubt touches, and the counts.
- **Causes.** A cause is only recorded once it was judged to fit probes of the whole pair. That judgment is only tested, as is copying the cause into the report.
- **The limit.** The step that applies the limit leaves each pair as many entries as it may have, of those that were found. That every point goes through that step, that the search finds that many, and what it costs, are only tested.
- **Nearby points.** Your points are checked first, and each keeps what was found there. With a nudge, they're followed by exactly one nearby point for each that's marked nonsmooth, in order, and without one, by none. A nearby point is reported with the coordinates that were probed, and everything above holds for it too. Nudging a point keeps it within the bounds. These are only tested: that it's made from the point that it's said to be near, how far and which way each coordinate moves, and that the option otherwise changes no call.
- **The overall verdict** leaves out the points that are marked nonsmooth. It's `agrees` exactly when there's some other point, and none of the others has an entry or a doubt.

The first two rules are proved all the way from `check`, `check_forward` and `check_gradient` to your functions, in proved.stet. The rest are proved of the checker's inner steps, mostly in checker/run.stet, and have two gaps in common:

- It's only tested that those steps are handed the right settings: your tolerances, blocks and limit, which coordinates can move, and whether there's a transposed form to compare.
- They're about checks that return a report. It isn't proved that a check ends, or that it never panics.

The numerics are only tested: the error bounds, that a correct derivative isn't blamed, that a wrong one doesn't pass its probe, that a smooth point isn't marked nonsmooth, and the guesses. "What it can't see" gives the cases where they go wrong. The tests use the exact Jacobians of thousands of random formulas, with and without noise and planted slips. They also give the checker functions that return arbitrary numbers, and watch every call that it makes.
