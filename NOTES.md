# Notes

## Open questions about the spec
- **Do ranks hold along the whole river, or only among users at one place?** Decided: along the whole river. A junior user upstream leaves water in the river for a senior one downstream.
- **What do equal ranks mean?** Decided: the user who is listed first is served first. They don't share a shortage in proportion.
- **Does the wetland have a rank?** Decided: no. Users may take released water up to their entitlements, and the wetland gets what they leave. So the release is never too small because someone took what they were allowed to.
- **May a senior rely on a junior's returned water?** Decided: yes. So where a junior's drain bypasses a loss and supplies a senior, that junior may be served ahead of someone ranked between them. The plan supposes that every user takes and returns just what it says.
- **What limits a river whose dam can't release enough?** Decided: the dam's outlet is named whenever a larger release would deliver more. The river's stretches are named if no release at all would reach the target, so both may be.
- **Must widening a named stretch be enough by itself?** Decided: no. It passes all that it ever can, but another stretch above or below it may become the limit as soon as it's widened, and users below it who are short get the extra water first.
- **Should a full stretch be named if it's on a tributary, or on a drain that only users feed?** Decided: no, only those that stretches lead to from the dam. So a choked drain isn't named, even where widening it alone would reach the target.
- **Is a fraction a usable release?** Decided: yes, where the rounded one wouldn't be safe. So a manager may be told to release 9/8 GL, or 602000000000/1199717289 ML/day. The alternative is a decimal with more places, which at a peak would deliver a hair less.

## Rules that must always hold
1. Water released and flowing in equals water delivered, consumed and lost, exactly.
2. No user takes more than their entitlement, or water that isn't there.
3. The ranks are honored: no user could get more, except at a cost to someone more senior.
4. The release that I'm given reaches the target, and no smaller one does.
5. I'm told that the target can't be reached only if no release reaches it, and then the limit is named.
6. A range is called useless exactly when a smaller release would deliver as much.

## Other rules
- If several branches lead from the dam to the wetland, each one's limiting stretch is named. Of two full stretches in a row, only the lower is.
- If the target can't be reached, the accounts are for the smallest release that delivers the most.
- Water that runs past an `end` counts as lost. Apart from the delivery, a way out that gets no water has no row in the accounts.
- Figures have two decimal places, or enough to show two digits of a small number.
- The release at the top is given as a fraction if rounding it up would pass the outlet's limit, or a peak after which too little arrives. So is the release that a larger outlet would have to make, at such a peak.
- The curve and its useless ranges stop at the most that the dam can release.
- A description is refused if water flows in a circle or into the dam, if anything draws from the wetland, if no stretches lead from the dam to the wetland, or if a place has no way in or no way out.
- Lines end with LF or CR LF. Any other line break inside a line is refused, even in a comment.
- Names are compared without regard to case, and any run of spaces, even no-break ones, counts as one. They can't contain a comma or a #. Two stretches, two inflows or two users can't share a name.
