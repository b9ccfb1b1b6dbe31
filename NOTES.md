# Notes

## Rules that must always hold
1. Water released and flowing in equals water delivered, consumed and lost, exactly.
2. No user takes more than their entitlement, or water that isn't there.
3. The ranks are honored among users and licences alike: none could get more, except at a cost to one more senior. Nobody is held back needlessly.
4. The exact release reaches the target, and no smaller one does.
5. I'm told that the target can't be reached only if no release reaches it, and then the limit is named.
6. A range is called useless exactly when a smaller release would deliver as much.
7. A release that's given without "about" can be set just as it's printed: it delivers what's promised. Unless it's a gate setting, it's less than 0.01 above the smallest that does. What a report says about its own rounding is true.
8. I'm never told to release more than my outlet passes. What "it would take" may be more.
9. I'm never promised more water than can arrive.
10. At any release, a user who outranks every licence takes just what they would with no licences, and the wetland gets no less.
11. Licences make no water and use none, and together they never get more than arrives.
12. A gate setting is a whole number of steps, and what's said to arrive there is never less than the target, nor more than really arrives with the ranks honored.
13. A step only adds the line about the gates. It changes nothing else in the report, nor the exit code, even if no setting meets the target.

## Other rules
SPEC.md and README.md give the rest.

### Reading a description
- A description is refused if water flows in a circle or into the dam, if anything draws from the wetland, if no stretches lead from the dam to the wetland, if a place has no way in or no way out, if the stretches from a place don't carry 100% between them, or if the gates' step is zero.
- A line's details come in any order. One that the line may have is refused with `the value after "loses" is missing` if nothing follows its label.
- Lines end with LF or CR LF. Any other line break inside a line is refused, even in a comment.
- Names are compared without regard to case, and any run of spaces, even no-break ones, counts as one. They can't contain a comma or a #. Two stretches, two inflows, two users or two licences can't share a name, but a licence may have a user's.

### Ranks and licences
- A senior user or licence may rely on a junior's returned water, so that junior may be served ahead of someone ranked between them.
- From the most senior down, each licence covers what it protects, or what's still uncovered of the target if that's less, even nothing. What arrives fills the covers in that order, and "Licences" lists what each covers and gets. Beyond the covers, the wetland has no rank.
- A licence has no row in the accounts or under "Users", and is never named after "taken by". The curve starts no new row merely because a licence fills.
- If there's a licence, the opening lines end with one about the same description with none. If the target is reached, it gives the release that it would take, whatever the outlet passes, or says that none would do. Otherwise it gives the most that could arrive within the outlet's limit.
- A take is listed as changed if it's at all more or less than with no licences, at the accounts' release, even if its two rounded figures look the same.

### A target that can't be reached
- The outlet is named whenever a larger one would deliver more, and the river's stretches are named if no release at all would reach the target. A named stretch may only fill at a release that's more than the dam can make.
- If several branches lead from the dam to the wetland, each one's limiting stretch is named. Of two full stretches in a row, only the lower is.

### The tables
- The accounts are for the exact release, and not for its figure or the gate setting. If the target can't be reached, that's the smallest release that delivers the most.
- Water that runs past an `end` counts as lost. Apart from the delivery, a way out that gets no water has no row in the accounts.
- The curve and its useless ranges stop at the most that the dam can release.

### Rounding
- A figure's usual places are two, or enough to show two digits of a small number. An amount that's said to be able to arrive is rounded down.
- The release after "Release", "it would take" or "from a release of" is rounded up to the first safe figure, from its usual places to ten more. A figure is safe if it delivers all of the target, or of the exact most that can arrive, and, except after "it would take", is within the outlet's limit. After "Without licences", that's on the river without them. One that's rounded up to a power of ten has that number's places, so 0.0999 is given as 0.10. If no figure is safe, the release is given as "about", rounded down to its usual places, with its fraction.
- The last line says that a release after "about" is rounded down if there is one, and otherwise that the release at the top is rounded up. `--exact` has no such line.

### The gates
- If the dam has a step, a line about the gates ends the opening lines, or comes just before "Without licences". There's none if no release is needed.
- If no setting within the outlet's limit is enough, the line is "No gate setting meets the target." Past a peak in the curve, the setting may be far above the release. It's written with just the places that it needs, even with `--exact`.
- The setting's water is shared by rank, so users may take all of the extra. What arrives is rounded down to its usual places, or the fewest more that don't show less than the target, however many that takes. With `--exact` it's a fraction.
