# Reviews

## 2027-01-09, at 7234560
I called the package with softmax, layer norm, Huber, entropy, a chaotic map, lassos, pooling and narrow pulses, over many seeds. I tried points on and near kinks and bounds, extreme nudges and seeds, an empty point, a budget of 0, 300 blocks, and 200,000 coordinates. In 60,000 random checks with slips planted by block, and with bounds, limits and a nudge, no right entry was blamed, no cause was false and nothing panicked. One slip passed, within the gap that README.md gives for groups.

### Bugs, worst first
The options are the defaults unless they're given.

1. **One wrong column of a large Jacobian takes minutes.**
   - Input: `check_forward` with n = 200,000 outputs x[i]·x[n] + x[n]², the forward form v[i]·x[n] + x[i]·v[n], and the point x[i] = 1.5 + sin(i) for i from 0 to n.
   - Right answer: the report that it gives, in seconds. It makes only about 1,200 calls, and those take 0.2 s in all.
   - Got: 211 s, and 199 s with `entries_per_pair: 3`, where it reports three entries. With n = 25,000 it's 21 s.
2. **A correct derivative can cost several calls for each coordinate.** README.md says about 20 to 80 for a point, "however many coordinates it has".
   - Input: `check` of tanh(x[i]), with the forward form v[i]·(1 − tanh(x[i])²) and the transposed form w[i]/cosh(x[i])², at x[i] = 20·sin(i). Both forms are exact but for rounding.
   - Right answer: `agrees` after about 50 evaluations, as it is at x[i] = 8·sin(i).
   - Got: `agrees` after 11,155 evaluations for 1,000 coordinates, and after 89,899 (17 s) for 30,000.

### For the owner to decide
These could hurt a user. README.md or NOTES.md allows each of them.

- **A nudge often can't convict a wrong L1 term.** 10 + x[0]² + x[1]² + 0.01·|x[2]| at (0.3, 0.7, 0), with x[2]'s entry negated and `nudge: 0.01`, is inconclusive for 97 of 100 seeds: "is 0.01, and measures -0.01003541 ± 0.025". The exact gradient agrees for all 100.
- **A large coordinate hides a wrong sign.** x[0]² + sin(x[1]) at (1e6, 1) agrees with x[1]'s entry negated. README.md's example needs 1e13. With `one_by_one` it's inconclusive.
- **A saturated loss gets its exact derivative blamed.** −ln(1 − sigmoid(x)) at 32, 33, 34 or 35 gives "is 1, but measures 0", since its rounding makes stairs over 1e-4.
- **Some kinks are blamed, and so get no nearby point.** max(min(x, y), 0) at the origin is `wrong` for 141 of 300 seeds. A median of three equal numbers in single precision, plus an unrounded term, is `wrong` for 31 of 100 at a tolerance of 1e-2. A lasso's weight at a lower bound of 0, with the ticket's sign(0) = 0, is always `wrong`.

## 2027-01-09, a second review, at 48f84b2
The code is as it was at 7234560, so the bugs above still stand. I looked elsewhere: forms that aren't linear, functions that have a slope everywhere but a jump in curvature, single precision, and points whose coordinates span many scales. I also tried 37 functions of one coordinate from 1e-15 to 1e9, rescaled, shifted and bounded, as well as ReLU networks, Huber and L1 fits, iterative solvers, lookup tables, 50,000 points and 40 by 40 blocks. Nothing panicked in 60,000 checks of matrices with extreme entries, bounds and tolerances.

### Bugs, worst first
The options are the defaults unless they're given.

1. **A correct derivative at a bell curve takes tens of thousands of calls.** README.md says 20 to 80 for a point, and about 1,000 with coordinates as tiny as 1e-300.
   - Input: `check` of the heat equation's x[i+1] − 2·x[i] + x[i−1] on a ring of n cells, with that same map as both forms, at x[i] = exp(−(50·(i/n − 0.5))²). Its least coordinate is about 1e-271.
   - Right answer: `agrees` after about 1,000 evaluations at most. With 1 added to each of 100,000 coordinates, it takes 22, and 0.1 s.
   - Got: `agrees` after 17,000 evaluations for 100 cells, and after 27,817 (52 s) for 100,000.

### For the owner to decide
These could hurt a user. README.md or NOTES.md allows each of them. The tolerance is 1e-2 in all three, and `r(x)` is `F64(F32(x))`.

- **In single precision, a steep function's verdict can be backwards.** For `r(r(x).tan())` at 1.57, the exact derivative is `wrong` ("is 1576948, but measures 0"), and a claim of 0 agrees. It's the same for sin at 5000.3. Their stairs are over 1e-4, so they're taken to be meant.
- **A gradient that's rounded to single precision gets the wrong guess.** For x², the gradient `r(-2·x)` at 0.7 and 1.3 gives "is -1.4, but measures 1.4: omitted a term worth 2.8?". A whole block that's negated in this way gets no cause.
- **Such a gradient is costly even when it's right.** `r(2·x[i])` for the sum of 1,000 squares, at x[i] = 1.5 + sin(i), agrees after 82,336 evaluations. For 16,000 it takes 440,724.
