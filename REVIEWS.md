# Reviews

## 2027-01-09, at 7234560
I called the package with softmax, layer norm, Huber, entropy, a chaotic map, lassos, pooling and narrow pulses, over many seeds. I tried points on and near kinks and bounds, extreme nudges and seeds, an empty point, a budget of 0, 300 blocks, and 200,000 coordinates. In 60,000 random checks with slips planted by block, and with bounds, limits and a nudge, no right entry was blamed, no cause was false and nothing panicked. One slip passed, within the gap that README.md gives for groups.

### Bugs, worst first
The options are the defaults unless they're given.

1. **A slip at a smooth point near a kink is excused as nonsmooth, and the check can then say `agrees`.**
   - Input: `check_gradient(x => x[0].abs(), _ => [1.0], [[0.5], [-1e-5]])`.
   - Right answer: `wrong`, since the slope at point 1 is -1 (NOTES.md, rule 8). The kink isn't too near to tell, because with the gradient `x[0].sign()` that same point agrees.
   - Got: `point 1: nonsmooth`, "slope -1 on one side and 0.9808853 on the other", and `verdict: agrees`. It's the same from -2e-5 to -1e-9.
   - It defeats a nudge of ordinary size too. Take the sum of x[i]² + |x[i]| over 1,000 coordinates, at x[i] = 0 for even i and 0.05·sin(i) for odd i, with `nudge: 0.01`. The exact gradient agrees at the nearby point. A gradient that omits the whole |x| term gets `nonsmooth` there, and no entry. That happens for 3 of seeds 0 to 19, including 0, and for 12 of them with 5,000 coordinates.
2. **A derivative that omits a term 1e-5 wide agrees.** README.md only allows that for detail narrower than about 1e-8.
   - Input: `check_gradient(x => x[0] + x[0] * (-(x[0] / 1e-5).powi(2)).exp(), _ => [1.0], [[0.0]])`.
   - Right answer: `wrong`, since the slope is 2.
   - Got: `agrees`, after 16 evaluations. A claim of 2 agrees as well. It's the same with `one_by_one`, and with the feature and the point moved to 1.
   - Likewise at 0, the dead zone `if x[0].abs() < 1e-5 { 0.0 } else { x[0] }` agrees with a claim of 1, though its slope is 0. And the pulse sin(t/1e-7)·exp(-(t/1e-7)²) agrees with a claim of 0, though its slope is 1e7.
3. **One wrong column of a large Jacobian takes minutes.**
   - Input: `check_forward` with n = 200,000 outputs x[i]·x[n] + x[n]², the forward form v[i]·x[n] + x[i]·v[n], and the point x[i] = 1.5 + sin(i) for i from 0 to n.
   - Right answer: the report that it gives, in seconds. It makes only about 1,200 calls, and those take 0.2 s in all.
   - Got: 211 s, and 199 s with `entries_per_pair: 3`, where it reports three entries. With n = 25,000 it's 21 s.
4. **A correct derivative can cost several calls for each coordinate.** README.md says about 20 to 60 for a point, "however many coordinates it has".
   - Input: `check` of tanh(x[i]), with the forward form v[i]·(1 − tanh(x[i])²) and the transposed form w[i]/cosh(x[i])², at x[i] = 20·sin(i). Both forms are exact but for rounding.
   - Right answer: `agrees` after about 50 evaluations, as it is at x[i] = 8·sin(i).
   - Got: `agrees` after 11,155 evaluations for 1,000 coordinates, and after 89,899 (17 s) for 30,000.

### For the owner to decide
These could hurt a user. README.md or NOTES.md allows each of them.

- **A nudge often can't convict a wrong L1 term.** 10 + x[0]² + x[1]² + 0.01·|x[2]| at (0.3, 0.7, 0), with x[2]'s entry negated and `nudge: 0.01`, is inconclusive for 97 of 100 seeds: "is 0.01, and measures -0.01003541 ± 0.025". The exact gradient agrees for all 100.
- **A large coordinate hides a wrong sign.** x[0]² + sin(x[1]) at (1e6, 1) agrees with x[1]'s entry negated. README.md's example needs 1e13. With `one_by_one` it's inconclusive.
- **A saturated loss gets its exact derivative blamed.** −ln(1 − sigmoid(x)) at 32, 33, 34 or 35 gives "is 1, but measures 0", since its rounding makes stairs over 1e-4.
- **Some kinks are blamed, and so get no nearby point.** max(min(x, y), 0) at the origin is `wrong` for 141 of 300 seeds. A median of three equal numbers in single precision, plus an unrounded term, is `wrong` for 31 of 100 at a tolerance of 1e-2. A lasso's weight at a lower bound of 0, with the ticket's sign(0) = 0, is always `wrong`.
