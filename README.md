# Enough Water for the Wetland

Finds the smallest dam release that gets a wetland its target flow, through a branching river's losses, spills and ranked users. It prints the release, where all the water goes, the exact curve of release against arrival, and the ranges where extra water achieves nothing. If the target can't be reached, it names the limiting stretch. Flows are steady, so there's no travel time or storage.

    stet build
    tmp/main examples/marshes.river
    tmp/main --exact < examples/marshes.river

The first line is the answer, and [examples/marshes.txt](examples/marshes.txt) has the whole report:

    Release 3,860.93 ML/day from Burrendong to get 1,500 ML/day to Macquarie Marshes.

All the arithmetic is in exact fractions, which `--exact` prints in place of rounded figures. The exit code is 0 if the target can be reached, 1 if it can't, 2 for bad input and 3 if the output couldn't be written.

## Describing a river
Write one thing on each line, in any order. A line that begins with # is a comment, and numbers have no commas.

    unit ML/day
    dam Top Dam: releases at most 900
    wetland The Marsh: needs 200
    stretch Gorge: from Top Dam, to Weir, loses 5%
    stretch Creek: from Weir, to Far Plain, carries 20%
    stretch Narrows: from Weir, to The Marsh, spills 60% above 250, loses 10%
    end Far Plain
    inflow Spring: at Weir, brings 12.5
    user Town: at Far Plain, rank 1, takes up to 30
    user Cotton: at Weir, rank 2, takes up to 100, returns 15% to The Marsh

| Line | What it means |
|-|-|
| `unit` | Optional. It only labels the figures, and is ML/day if it's left out. |
| `dam` | Where the release enters. `releases at most` is optional. |
| `wetland` | Where the target has to arrive. It keeps all that reaches it. |
| `stretch` | Joins two places, which need no lines of their own. Where the river divides, each branch `carries` a share, and one may leave that out to carry the rest. Branches may join again. `spills` takes a share of the flow above a threshold out of the river, so 100% makes a hard limit. `loses` then takes a share of what's left. Both are optional. |
| `end` | A place where the river runs off the map. |
| `inflow` | A tributary's flow, or any other that doesn't depend on the release. |
| `user` | Draws at a place, up to an entitlement. `returns` is optional, and without `to` the water comes back just below the users at that place. |

Rank 1 is the most senior, and ranks hold along the whole river. The most senior user gets all that any way of sharing could give them, then the next, and so on, and the wetland gets what's left. Equal ranks are served in the order they're listed. Where branches join again, more release can mean less arrival, and the curve shows that too.

## How sure it is
**Proved,** for every run that gives an answer:
- In the accounts, the release and the inflows equal what's delivered, consumed and lost, exactly.
- No take in the accounts is more than that user's entitlement. That each user is listed just once is only tested.
- By the curve that was traced, the release reaches the target, the dam can make it, and no smaller release would do. The target is called unreachable only if nothing that the dam can release reaches it on that curve. Tracing the curve is only tested.
- Adding, subtracting, multiplying, dividing and comparing fractions is exact.

**Checked on every run:** the release is followed down the river apart from the curve, and the two have to agree on each user's take and on the arrival. So no user is given water that isn't there.

**Only tested:** that the ranks are honored and the curve is right, against a separate slow model on random rivers; the useless ranges; which stretch is named as the limit; and reading the description and printing the report, including its rounding.

A river of 100 stretches and 50 users takes about a second. One of 300 stretches and 150 users takes most of a minute, as do 1,000 users on a short river.

## Where things are
In src/, `statement` and `description` read a `river`. `relation` states it as a linear program, which `simplex` solves for every release at once. `curve` reads the result backward from the target, `accounts` follows that release downstream, `plan` puts those together, and `report` writes them out.
