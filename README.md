# Enough Water for the Wetland

This command is for a flow manager who has to get a set amount of water to a wetland far below a dam. On the way, the river branches, loses water, spills over its banks and supplies users in order of rank. You describe the river, and the command finds the smallest release that meets the wetland's target. It treats flows as steady, so it knows nothing of travel time or storage.

## A first river
Build the program and give it a description:

```sh
stet build
tmp/main <<END
dam Top Dam
wetland Marsh: needs 90
stretch Gorge: from Top Dam, to Weir, loses 20%
stretch Tail: from Weir, to Marsh, loses 10%
user Town: at Weir, rank 1, takes up to 20
END
```

It prints this report:

```text
Release 150.00 ML/day from Top Dam to get 90 ML/day to Marsh.

Where the water goes (ML/day)
    Released from Top Dam  150.00
  Total in                 150.00
    Delivered to Marsh      90.00
    Consumed by Town        20.00
    Lost along Gorge        30.00
    Lost along Tail         10.00
  Total out                150.00

Users (ML/day)
  Rank  User  Entitlement  Takes  Returns
     1  Town        20.00  20.00     0.00

Release and arrival (ML/day). Gain is the share of extra water that arrives.
        Release      Arrival    Gain  Some of the extra is
  0.00 to 25.00         0.00   0.00%  taken by Town
   25.00 and up  0.00 and up  72.00%

Where extra water achieves nothing (ML/day)
        Release  Arrival        Extra water is
  0.00 to 25.00  stays at 0.00  taken by Town

Figures are rounded, and the release at the top is rounded up. --exact gives fractions.
```

The first line is the answer. The tables show where that water goes, what each user takes, the curve of arrival against release, and the releases at which extra water achieves nothing.

You can keep a description in a file, as in `tmp/main examples/marshes.river`. Figures are rounded one by one, so they may not quite add up, and `--exact` prints the exact fractions. The exit code is 0 if the target can be reached, 1 if it can't, 2 for bad input and 3 if the output couldn't be written.

## Describing your river
Write one thing on each line, in any order. A line that begins with # is a comment, and numbers have no commas. This river has every kind of line:

```text
unit ML/day
dam Top Dam: releases at most 900, opens in steps of 50
wetland The Marsh: needs 200
stretch Gorge: from Top Dam, to Weir, loses 5%
stretch Creek: from Weir, to Far Plain, carries 20%
stretch Narrows: from Weir, to The Marsh, spills 60% above 250, loses 10%
end Far Plain
inflow Spring: at Weir, brings 12.5
user Town: at Far Plain, rank 1, takes up to 30
user Cotton: at Weir, rank 2, takes up to 100, returns 15% to The Marsh
licence High security: rank 1, protects 100
```

- The **unit** only labels the figures. It's ML/day if you leave it out.
- The **dam** is where the release enters. You may give the most that its outlet passes. If you give the step that its gates open by, the report adds the smallest gate setting that meets the target, or says that none does.
- The **wetland** is where the target has to arrive. It keeps all that reaches it.
- A **stretch** joins two places, which need no lines of their own. Where the river divides, each branch `carries` a share, and one may leave that out to carry the rest. Branches may join again. `spills` takes a share of the flow above a threshold out of the river, so 100% makes a choke that passes no more. `loses` then takes a share of what's left. Both are optional.
- An **end** is a place where the river runs off the map.
- An **inflow** is water that doesn't depend on the release, such as a tributary's.
- A **user** draws at a place, up to an entitlement. `returns` is optional, and without `to` the water comes back just below the users at that place.
- A **licence** gives the wetland a rank for the amount that it `protects`, as it arrives there, or for the whole target if you leave that out. The report then also says what would happen without licences, and whose takes they change.

Rank 1 is the most senior, and ranks hold along the whole river. The most senior user or licence gets all that any way of sharing could give them, then the next, and so on. The wetland also gets what's left. Equal ranks are served in the order of their lines, and don't share a shortage.

## Before you act on a report
- **The release is only enough if every user takes and returns just what the report says, which may be nothing.** A large user may have to stop so that a small senior one gets a trickle. If they pump anyway, the wetland may get no water at all.
- **A branch with no `carries` gets nothing if the others carry 100%.** That isn't refused, so check the shares when you add a branch.
- **More release can mean less arrival** where branches join again. Look at the curve before you add a margin.
- **A release is rounded up, so you can set it as it's printed.** If no rounded figure is safe, it's given as `about 44.44 ML/day (exactly 400/9)`, and only the fraction is sure to be enough.

If the target can't be reached, the report names the limiting stretches, or the dam's outlet, or both, and gives the most that can arrive.

- **Widening a named stretch needn't be enough.** Another may become the limit, or users may take the extra, so change the description and run it again.
- **A choked channel that only reaches the wetland through a user's returned water isn't named,** even if widening it would reach the target. Nor is a choked tributary or drain. Look for what they spill under "Where the water goes".

## What is proved, and what is only tested
The proofs and checks are about the exact figures, for the river as the program read it, in a run that gives an answer.

**It's proved** that the water in equals the water out, and that each branch, spill, loss and return is just the share that the river gives it. No user takes more than their entitlement, or water that isn't there, and licences use no water. A stretch that's named as a limit is blocked in the way that's said, and no release gets more through it. A gate setting is a whole number of steps, and any other release that's rounded up is less than 0.01 above the exact one.

**It's checked on every run** that each release and gate setting in the opening lines delivers what's promised, with the ranks honored. That covers the exact release and its rounded figure, but not a figure after "about". If a check fails, the program stops with a panic and gives no answer.

**The curve is only tested,** against a separate slow model on small random rivers. So are cutting it off at the outlet's limit, the ranges where extra water achieves nothing, and that no release delivers more than "the most that can arrive". If the curve is right, it's proved that no smaller release or gate setting would meet the target, and that the target is only called unreachable if nothing that the dam can release would reach it.

**These are only tested too:** reading the description, printing the report, each licence's part of the target, that the river "without licences" is otherwise the same, which takes are listed as changed, that no limit is named needlessly, what a larger outlet could deliver, and that no valid river fails a check.

## How long it takes
These are seconds of processor time on one machine, and the same run can vary by a third or more. Unless a row says otherwise, the river is one long stem with a side branch that rejoins on every seventh stretch, a spill on every fifth, and no limit on the outlet.

| River | Stretches | Users | Seconds |
|-|-:|-:|-:|
| Small | 100 | 50 | 0.1 |
| Long | 300 | 150 | 2 |
| Twice as long | 600 | 300 | 20 |
| Very long, with few users | 1,000 | 20 | 20 |
| Very long | 1,000 | 500 | 130 |
| Many users | 50 | 1,500 | 3 |
| Long, with many users | 300 | 1,500 | 30 |
| A valley whose creek users drain back to the river | 50 in all | 1,500 | 7 |
| That valley with twice the users | 50 in all | 3,000 | 25 |
| That valley with 100 creeks | 300 in all | 1,500 | 65 |
| A licence, and a spill on every stretch, mostly above the outlet's limit | 300 in all | 150 | 8 |
| That river with no outlet limit, or a target that no release reaches | 300 in all | 150 | 14 to 20 |
| That river twice as long | 600 in all | 300 | 70 |

The two larger valleys need up to 500 MB, and the rest no more than about 100 MB. Licences take up to about twice as long, since the river is also worked out without them. Losses with fourteen decimal places, as from a spreadsheet, take up to ten times as long as with one, so round them first.

## For the next programmer
[NOTES.md](NOTES.md) has the rules that the program must keep. `stet prove --thorough` proves the claims, and `stet test --thorough --scripts` runs every test.

In src/, `statement` and `description` read a `river`. `relation` states it as a linear program, which `simplex` solves from each bend to the next, and `curve` reads the result backward from the target. `accounts` follows a release downstream, `ranks` checks those accounts by the `prices` of the water, and `checked` does both for a release on the curve.

`plan` gives the verdict, with `outlet` for the dam's limit, `limits` for the river's and `rounding` for a safe figure. `gates` finds the gate setting, `comparison` works the river out again without licences, and `report` writes it all out. `laws` says what true accounts and honored ranks are, so read it to see what the claims mean. The longer proofs are in src/proofs/.

Tests sit beside their modules, and src/main_tests/ and src/report_tests/ have a file for each topic. `samples` draws their rivers, and `model` is the slow model. Keep it and the spec functions apart from the code that they check. The scripts in test/ run the built program, mostly on large rivers.
