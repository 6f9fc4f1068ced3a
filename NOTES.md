# Notes

## Open questions about the spec
- **What does the evaluation budget count?** Every call of the user's code counts as one, whether of the function or of a derivative, and one budget covers all the points. That keeps within the budget under any other reading too.
- **Does a kink in one output excuse the others?** The spec marks the *point* as nonsmooth, so nothing at that point is blamed, even an entry that the kink doesn't touch.
- **What about a point on a bound,** where only one of the two slopes can be measured? The derivative is held to the slope on the inside.

## Rules that must always hold
1. My code is never called outside the bounds that I declared.
2. My code is never called more often than my budget allows.
3. A point where the two one-sided slopes clearly disagree is marked nonsmooth, and my derivative isn't blamed there.
4. Each entry that's reported was confirmed by moving that coordinate alone.
5. A correct derivative isn't blamed for curvature or for rounding noise.
6. I'm never told that my derivative agrees when the check couldn't tell, or didn't finish.
