# Notes

## Rules that must always hold
1. Water released and flowing in equals water delivered, consumed and lost, exactly.
2. No user takes more than their entitlement, or water that isn't there.
3. The ranks are honored among users and licences alike: none could get more, except at a cost to one more senior. Nobody is held back needlessly.
4. The exact release reaches the target, and no smaller one does.
5. I'm told that the target can't be reached only if no release reaches it, and then the limit is named.
6. A range is called useless exactly when a smaller release would deliver as much.
7. A release that's given without "about" can be set just as it's printed: it delivers what's promised. Unless it's a gate setting, it's less than 0.01 above the smallest that does.
8. I'm never told to release more than my outlet passes. What "it would take" may be more.
9. I'm never promised more water than can arrive.
10. At any release, a user who outranks every licence takes just what they would with no licences, and the wetland gets no less.
11. Licences make no water and use none, and together they never get more than arrives.
12. A gate setting is always a whole number of steps.
13. What's said to arrive at a gate setting is never less than the target, nor more than really arrives with the ranks honored.
14. A step changes nothing else in the report, nor the exit code.
15. What a report says about its own rounding is true.

## Other rules
- Ranks hold along the whole river, so a junior upstream leaves water for a senior downstream.
- Equal ranks are served in the order of their lines, whether they're users or licences, and don't share a shortage.
- From the most senior down, each licence covers what it protects, or what's still uncovered of the target if that's less, even nothing. What arrives fills the covers in that order.
- Beyond the covers, the wetland has no rank. Users may take released water up to their entitlements, and it gets what they leave.
- A licence has no row in the accounts or under "Users", and is never named after "taken by". The curve starts no new row merely because a licence fills.
- If there's a licence, the opening lines end with one about the same description with none. If the target is reached, it gives the release that it would take, whatever the outlet passes, or says that none would do. Otherwise it gives the most that could arrive within the outlet's limit, rounded down.
- A take is listed as changed if it differs exactly, at the accounts' release, even if its two rounded figures look the same.
- A senior user or licence may rely on a junior's returned water, so that junior may be served ahead of someone ranked between them. The plan supposes that every user takes and returns just what it says.
- The outlet can be a limit. If the target can't be reached, the outlet is named whenever a larger one would deliver more, and the river's stretches are named if no release at all would reach it. So both may be.
- Widening a named stretch needn't be enough.
- A choked tributary or drain isn't named, as the accounts show what it spills.
- If several branches lead from the dam to the wetland, each one's limiting stretch is named. Of two full stretches in a row, only the lower is.
- If the target can't be reached, the accounts are for the smallest release that delivers the most.
- Water that runs past an `end` counts as lost. Apart from the delivery, a way out that gets no water has no row in the accounts.
- Figures have two decimal places, or enough to show two digits of a small number.
- Without `--exact`, the release after "Release", "it would take" or "from a release of" is the smallest one, rounded up to its usual places. If that figure isn't safe, it's rounded up to one more place, and so on, up to ten more, and the first safe figure is printed in full.
- A small release that's rounded up to a power of ten has that number's places, so 0.0999 is given as 0.10.
- A figure is safe if it delivers all of the target, or of the exact most that can arrive, and, except after "it would take", is within the outlet's limit. After "Without licences", that's on the river without them.
- If no figure is safe, the release is given as `about 44.44 ML/day (exactly 400/9)`. The first figure has the usual places and is rounded down.
- If any release in the opening lines is given as "about", the last line says that such a release is rounded down. Otherwise it says that the release at the top is rounded up. `--exact` has no such line.
- The accounts are for the exact release, and not for the figure or the gate setting.
- If the dam has a step, a line about the gates ends the opening lines, or comes just before "Without licences". There's none if no release is needed.
- The gate setting is the smallest whole number of steps that meets the target and is within the outlet's limit. Past a peak in the curve, that may be far above the release. It's written with just the places that it needs, even with `--exact`.
- If there's no such setting, the line is "No gate setting meets the target.", and the exit code is as without steps.
- What arrives at the gate setting is rounded down to its usual places. If those would show less than the target, it gets the fewest more that don't, however many that takes.
- The curve and its useless ranges stop at the most that the dam can release.
- A description is refused if water flows in a circle or into the dam, if anything draws from the wetland, if no stretches lead from the dam to the wetland, or if a place has no way in or no way out.
- A detail that its line may have, optional or not, is refused with `the value after "loses" is missing` if nothing follows it. One that's only cut short, such as `spills 50% above`, is refused as a bad value.
- Lines end with LF or CR LF. Any other line break inside a line is refused, even in a comment.
- Names are compared without regard to case, and any run of spaces, even no-break ones, counts as one. They can't contain a comma or a #. Two stretches, two inflows, two users or two licences can't share a name, but a licence may have a user's.
