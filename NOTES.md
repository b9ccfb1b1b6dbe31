# Notes

## Open questions about the spec
- **Does "all its places" keep a zero that rounding up has added to a small release?** Decided: no. 0.0999 is rounded up to 0.10, as it was before, and not to 0.100. It's the same number.

## Rules that must always hold
1. Water released and flowing in equals water delivered, consumed and lost, exactly.
2. No user takes more than their entitlement, or water that isn't there.
3. The ranks are honored: no user could get more, except at a cost to someone more senior.
4. The exact release reaches the target, and no smaller one does.
5. I'm told that the target can't be reached only if no release reaches it, and then the limit is named.
6. A range is called useless exactly when a smaller release would deliver as much.
7. A release that's given without "about" can be set just as it's printed: it delivers what's promised, and is less than 0.01 above the smallest that does.
8. I'm never told to release more than my outlet passes.
9. I'm never promised more water than can arrive.

## Other rules
- Ranks hold along the whole river, so a junior upstream leaves water for a senior downstream.
- Equal ranks are served in the order they're listed, and don't share a shortage.
- The wetland has no rank. Users may take released water up to their entitlements, and it gets what they leave.
- A senior may rely on a junior's returned water, so that junior may be served ahead of someone ranked between them. The plan supposes that every user takes and returns just what it says.
- The outlet can be a limit. If the target can't be reached, the outlet is named whenever a larger one would deliver more, and the river's stretches are named if no release at all would reach it. So both may be.
- Widening a named stretch needn't be enough.
- A choked tributary or drain isn't named, as the accounts show what it spills.
- If several branches lead from the dam to the wetland, each one's limiting stretch is named. Of two full stretches in a row, only the lower is.
- If the target can't be reached, the accounts are for the smallest release that delivers the most.
- Water that runs past an `end` counts as lost. Apart from the delivery, a way out that gets no water has no row in the accounts.
- Figures have two decimal places, or enough to show two digits of a small number.
- Without `--exact`, the release after "Release", "it would take" or "from a release of" is the smallest one, rounded up to its usual places. If that figure isn't safe, it's rounded up to one more place, and so on, up to ten more, and the first safe figure is printed in full.
- A figure is safe if it delivers all of the target, or of the exact most that can arrive, and, except after "it would take", is within the outlet's limit.
- If no figure is safe, the release is given as `about 44.44 ML/day (exactly 400/9)`. The first figure has the usual places and is rounded down.
- The accounts are for the exact release, and not for the figure.
- The curve and its useless ranges stop at the most that the dam can release.
- A description is refused if water flows in a circle or into the dam, if anything draws from the wetland, if no stretches lead from the dam to the wetland, or if a place has no way in or no way out.
- Lines end with LF or CR LF. Any other line break inside a line is refused, even in a comment.
- Names are compared without regard to case, and any run of spaces, even no-break ones, counts as one. They can't contain a comma or a #. Two stretches, two inflows or two users can't share a name.
