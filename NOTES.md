# Notes

## Open questions about the spec
None.

## Rules that must always hold
1. My code is never called outside the bounds that I declared.
2. My code is never called more often than my budget allows.
3. A point where the two one-sided slopes clearly disagree is marked nonsmooth, and my derivative isn't blamed there.
4. Each entry or suspect that's reported was confirmed by moving that coordinate alone.
5. A correct derivative isn't blamed for curvature or for rounding noise.
6. I'm never told that my derivative agrees when the check couldn't tell, or didn't finish.
7. A point whose check wasn't finished is never blamed. So a budget never gets an entry blamed that a check with no limit wouldn't blame.
8. A slip at a smooth point is reported, and isn't excused as nonsmooth. This comes first where a tie and narrow detail look alike, so a median that's rounded to single precision and added to unrounded terms can still be blamed.
9. A cause is never given on the evidence of a few entries alone. It also fitted a probe of the whole pair.
10. A pair never agrees because the search stopped early, whether in it or in another pair.
11. My own point stays nonsmooth when a nearby one is tried, and nothing that's found nearby is blamed on it.
12. Without `nudge`, or where none of my points is nonsmooth, no point is added, and the option changes neither the report nor the calls.

## Other rules
- One budget counts every call of my code, whether of the function or of a derivative, over all the points.
- A kink excuses the whole point, even an entry that it doesn't touch.
- On a bound, the derivative is held to the inside slope.
- Kinks only count along the directions that are probed. No directions are added to look for more.
- Points are checked in order, so an early one can use up the budget. Entries that were confirmed at that point become suspects, except those of the last halving. With `one_by_one` there's no suspect until every coordinate has been probed.
- Suspects and entries count alike as evidence for each other's guesses.
- No entry or suspect is reported until every group of coordinates at that point has been probed once for kinks. A kink that's found later withdraws the point's entries.
- A jump and an infinite slope count as nonsmooth. So may a kink that's nearer than about 1e-8 of the coordinate's size, or of 1 if that's more. One that's further off excuses nothing, unless rounding hides where it is.
- A jump of under 1e-4 (of the output, if that's over 1) is rounding if there are others about as high around it. By itself, it's a jump.
- Two one-sided slopes aren't a kink if a jump in curvature beside the point accounts for their difference.
- Where an entry would be blamed, and a group's measured slope clearly differs from the sum of its parts' slopes, the point is nonsmooth. On the bounds, it's enough that the group's own claim is wrong. A tie at which nothing would be blamed may agree, or be inconclusive.
- A gap in that sum that's past both tolerances, and a millionth of its terms, excuses any entry. A slighter one only excuses an entry of the same output that's off by at most 100 times as much, since it may be rounding.
- Narrow terms are looked for once in each group. Its parts are only searched for them if the group is off, so a correct derivative pays nothing more for each coordinate.
- Slopes are added up from the probes that the search makes anyway, so a correct derivative pays nothing for it. An entry that only the comparison of the two forms led to costs a few more probes.
- A coordinate that's within about 1e-11 of its own size from a bound has only its inside slope measured. Zero has both, unless it's on the bound.
- A coordinate whose two bounds are equal is left out, in both forms. If none can move, the point is inconclusive.
- A point at which any output isn't finite is inconclusive. A value that isn't finite at a step only leaves that step out.
- A claimed entry that's NaN or infinite is wrong, wherever a slope can be measured. A form that multiplies it by zero makes its neighbors NaN too, and they're reported with it.
- A claim that could account for the noise at the shortest steps is a doubt, since the function may just be too fast for them.
- A difference of less than a millionth of `absolute_tolerance` is never blamed. Between two one-sided slopes it's a doubt, and not a kink.
- A form that isn't linear in its vector is a doubt and not an entry, since no one entry can be confirmed. That includes one that overwrites a sum, that's wrong for negative weights, or that's right for a unit vector and NaN for others.
- An overflow is never called a form that isn't linear. Where a form's result isn't finite, it's asked again with a vector that's too short to overflow, which may cost a correct derivative a few more calls, or two more for each coordinate with `one_by_one`. If it's linear there, the most that's said is the doubt `overflow`, once for the point. An infinite claim whose slope can't be measured gets that doubt too.
- A group of coordinates that's off by more than its parts account for is a doubt, even if each part is within the tolerance.
- `one_by_one` still probes each group once, since some kinks only show when several coordinates move.
- An entry that's wrong in both forms is reported once for each.
- If a wrong sign and a swap both fit, the guess is the sign.
- A guess compares an entry with at most 100 others in its row, in its column and at other points. No guess is made from a difference of under a billionth of the slope.
- Points may have different numbers of coordinates, if there are no bounds.
- A gradient of the wrong length is a `WrongSize` whose `call` is `transposed`.
- Naming blocks or setting a limit costs a correct derivative that agrees no more calls.
- Input blocks have to add up at every point, and output blocks at every point that the budget reaches.
- A pair's verdict is about those of its coordinates that can move, and so is its cause.
- An entry that can't be measured touches its own pair, and one of the forward form touches the transposed pair too, since that's checked against it. A group that's off touches the pairs of its output and its inputs, and a form that isn't linear touches those of its output, in both forms. Any other doubt touches every pair.
- An entry beyond the limit isn't reported, even as a suspect. If it was measured anyway, it can still rule out a cause, or be excused by a tie.
- A block that has coordinates which are tiny, or on or near a bound, is moved in one probe for each group, since those can't share their steps with the rest. A cause has to fit every one of those probes.
- A pair may agree while the same pair of the other form is at the limit, once it has passed probes of that block alone. Those can miss a slip beside a slope that's a billion times steeper in the same block.
- A limit of 1 never gives a cause, since that takes two reported entries.
- A cause has to fit as nearly as the slopes can be measured, and not just within the tolerance. None is given if they're too rough to show it: its number has to be known to 1%, and two entries have to bear it out. A factor is never 0.
- Where one form's pair reaches the limit, the other form's is held to the function itself, and not to that form.
- A pair that has no entry is still tested for linearity when other pairs are wrong, so naming blocks can bring out a doubt that wouldn't be mentioned otherwise.
- A cause's number is a familiar one if that fits, and otherwise has no more digits than were measured.
- `BadInput.outside` gives a coordinate by its index in the whole point, even if it's in a named block.
- With `nudge`, each of my points that's nonsmooth gets one nearby point, and a nearby point never gets another. They're checked after all of mine, in the order of the points that they came from, and just as if I had added them to my list.
- A nudge that would cross a bound, or overflow, goes the other way. If it fits neither way, the coordinate moves toward its farther bound, and still by at least half of the distance if there's room for that.
- A coordinate with too little room for a nudge moves toward its farther bound, by between half of that room and all of it, and stays put if its bounds are equal. The owner has settled this.
- A nearby point that the budget doesn't reach is still reported. It's inconclusive, and so is the whole check, unless some point is wrong.
- A nearby point isn't drawn again if the function isn't finite there. It's inconclusive, as any such point is.
- A failure of my code at a nearby point fails the whole check. A `BadInput` there gives the number that the point would have had in the report.
