# Notes

## Open questions about the spec
None.

## Rules that must always hold
1. My code is never called outside the bounds that I declared.
2. My code is never called more often than my budget allows.
3. A point where the two one-sided slopes clearly disagree is marked nonsmooth, and my derivative isn't blamed there.
4. Each entry or suspect that's reported was confirmed by moving that coordinate alone.
5. A correct derivative isn't blamed for curvature or for rounding noise.
6. I'm never told that my derivative agrees, at a point or in a pair, when the check couldn't tell or didn't finish. That includes a search that stopped early, whether in that pair or in another.
7. A point whose check wasn't finished is never blamed. So a budget never gets an entry blamed that a check with no budget wouldn't blame.
8. A slip at a smooth point is reported, and isn't excused as nonsmooth. This comes first where a tie and narrow detail look alike.
9. A cause is never given on the evidence of a few entries alone. It also fitted a probe of the whole pair.
10. A nudge only adds points near those of mine that are nonsmooth. Where none is, it changes neither the report nor the calls. My own point stays nonsmooth, and nothing that's found nearby is blamed on it.

## Other rules
These are the rules that neither SPEC.md nor README.md gives.

### Points and bounds
- Points may have different numbers of coordinates, if there are no bounds. Input blocks have to add up at every point, and output blocks at every point that the budget reaches.
- `BadInput.outside` gives a coordinate by its index in the whole point, even in a named block. It's also the refusal for bounds that hold nothing.
- A gradient of the wrong length is a `WrongSize` whose `call` is `transposed`.
- A coordinate whose two bounds are equal is left out of both forms, and of its pair's verdict and cause. If none can move, the point is inconclusive.
- A coordinate that's within about 1e-11 of its own size from a bound has only its inside slope measured. Zero has both, unless it's on the bound.
- A point at which any output isn't finite is inconclusive. A value that isn't finite at a step only leaves that step out.
- Points are checked in order, so an early one can use up the budget. The entries of its last halving don't become suspects, and with `one_by_one` there's no suspect until every coordinate has been probed.

### Kinks and ties
- No entry or suspect is reported until every group at that point has been probed once for kinks, even with `one_by_one`. A kink that's found later withdraws the point's entries.
- A jump and an infinite slope count as nonsmooth. But a jump of under 1e-4 (of the output, if that's over 1) is rounding if there are others about as high around it.
- A tie is a group whose measured slope clearly differs from the sum of its parts' slopes. It only makes the point nonsmooth if it excuses an entry that would be blamed, or on the bounds, the group's own wrong claim. Otherwise the point may agree, or be inconclusive. A gap that's past both tolerances, and a millionth of the sum's terms, excuses any entry. A slighter one may be rounding, so it only excuses an entry of the same output that's off by at most 100 times as much.

### Entries and doubts
- An entry that's wrong in both forms is reported once for each.
- A claimed entry that's NaN or infinite is wrong, wherever a slope can be measured. A form that multiplies it by zero makes its neighbors NaN too, and they're reported with it.
- A claim that could account for the noise at the shortest steps is a doubt, since the function may just be too fast for them.
- A difference of less than a millionth of `absolute_tolerance` is never blamed. Between two one-sided slopes it's a doubt, and not a kink.
- A group that's off by more than its parts account for is a doubt, even if each part is within the tolerance.
- A form that isn't linear in its vector is a doubt and not an entry, since no one entry can be confirmed. That includes one that overwrites a sum, that's wrong for negative weights, or that's right for a unit vector and NaN for others.
- An overflow is never called a form that isn't linear. Where a form's result isn't finite, it's asked again with a vector that's too short to overflow. If it's linear there, the most that's said is the doubt `overflow`, once for the point. An infinite claim whose slope can't be measured gets that doubt too.

### Guesses and causes
- A guess compares an entry with at most 100 others in its row, in its column and at other points, and suspects count as entries do. No guess is made from a difference of under a billionth of the slope. If a wrong sign and a swap both fit, the guess is the sign.
- A cause has to fit as nearly as the slopes can be measured, and not just within the tolerance, in one probe for each group in its block. Its number has to be known to 1%, and two entries have to bear it out. That number is a familiar one if that fits, and otherwise has no more digits than were measured. A factor is never 0.

### Pairs and the limit
- An entry that can't be measured touches its own pair, and one of the forward form touches the transposed pair too, since that's checked against it. A group that's off touches the pairs of its output and its inputs, and a form that isn't linear touches those of its output, in both forms. Any other doubt touches every pair.
- A pair that has no entry is still tested for linearity when other pairs are wrong, so naming blocks can bring out a doubt that wouldn't be mentioned otherwise.
- An entry beyond the limit isn't reported, even as a suspect. If it was measured anyway, it can still rule out a cause, or be excused by a tie. Where one form's pair reaches the limit, the other form's is held to the function itself, and agrees if it passes probes of that block alone.

### Nearby points
- A nearby point is checked just as if I had added it to my list. So it's reported, as inconclusive, if the budget doesn't reach it or the function isn't finite there, and it isn't drawn again. A failure there fails the whole check, and a `BadInput` gives the number that the point would have had in the report.
- A nudge that would overflow goes the other way. If it fits neither way, the coordinate moves toward its farther bound. It goes at least half of the nudge if there's room for that, and otherwise between half of the room and all of it.

### Calls
- A correct derivative that agrees pays no calls for blocks, for a limit or for the test for ties, and pays for narrow terms only once in each group. A result that overflows may cost it a few more, or two more for each coordinate with `one_by_one`.
- An entry that only the comparison of the two forms led to costs a few more probes, to look for a tie.
