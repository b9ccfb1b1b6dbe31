# Enough Water for the Wetland

Finds the smallest dam release that gets a wetland its target flow, through a branching river's losses, spills and ranked users. The wetland may hold ranked licences too. It prints the release, where all the water goes, the exact curve of release against arrival, and the ranges where extra water achieves nothing. If the target can't be reached, it names the limiting stretch, and the dam's outlet if that holds water back. Flows are steady, so there's no travel time or storage.

    stet build
    tmp/main examples/marshes.river
    tmp/main --exact < examples/marshes.river

The first line is the answer, and [examples/marshes.txt](examples/marshes.txt) has the whole report:

    Release 3,860.93 ML/day from Burrendong to get 1,500 ML/day to Macquarie Marshes.

A release in the opening lines, other than a [gate setting](#gate-settings), is rounded up so that you can set it just as it's printed. It gets up to ten more decimal places where the usual ones would deliver too little or, except after "it would take", pass the outlet's limit. If even that won't do, as at the very tip of a peak, it's given as `about 44.44 ML/day (exactly 400/9)`, and only the fraction is sure to be enough. The figure after "about" is rounded down, as the report's last line then says. The accounts are for the exact release.

All the arithmetic is in exact fractions, which `--exact` prints in place of rounded figures. The exit code is 0 if the target can be reached, 1 if it can't, 2 for bad input and 3 if the output couldn't be written.

## Describing a river
Write one thing on each line, in any order. A line that begins with # is a comment, and numbers have no commas.

    unit ML/day
    dam Top Dam: releases at most 900, opens in steps of 50
    wetland The Marsh: needs 200
    stretch Gorge: from Top Dam, to Weir, loses 5%
    stretch Creek: from Weir, to Far Plain, carries 20%
    stretch Narrows: from Weir, to The Marsh, spills 60% above 250, loses 10%
    end Far Plain
    inflow Spring: at Weir, brings 12.5
    user Town: at Far Plain, rank 1, takes up to 30
    user Cotton: at Weir, rank 2, takes up to 100, returns 15% to The Marsh
    licence High security: rank 1, protects 100

| Line | What it means |
|-|-|
| `unit` | Optional. It only labels the figures, and is ML/day if it's left out. |
| `dam` | Where the release enters. `releases at most` and `opens in steps of` are both optional, and come in either order. A step is an amount above zero. |
| `wetland` | Where the target has to arrive. It keeps all that reaches it. |
| `stretch` | Joins two places, which need no lines of their own. Where the river divides, each branch `carries` a share, and one may leave that out to carry the rest. Branches may join again. `spills` takes a share of the flow above a threshold out of the river, so 100% makes a hard limit. `loses` then takes a share of what's left. Both are optional. |
| `end` | A place where the river runs off the map. |
| `inflow` | A tributary's flow, or any other that doesn't depend on the release. |
| `user` | Draws at a place, up to an entitlement. `returns` is optional, and without `to` the water comes back just below the users at that place. |
| `licence` | Gives the wetland a rank for some of its target. `protects` is an amount as it arrives at the wetland, and is the whole target if it's left out. |

Rank 1 is the most senior, and ranks hold along the whole river. The most senior user or licence gets all that any way of sharing could give them, then the next, and so on, and the wetland gets what's left as well. Equal ranks are served in the order of their lines. Where branches join again, more release can mean less arrival, and the curve shows that too.

## Gate settings
If the dam has a step, the opening lines get one more, which comes last or just before "Without licences":

    Set the gates to 1,200 ML/day to meet the target: 400.00 ML/day will arrive.

The setting is the exact release, rounded up to a whole number of steps. The arrival is for that setting, shared by rank, so users may take all of the extra. It's rounded down, with more places if the usual ones would show less than the target, or is a fraction with `--exact`. If no release is needed, there's no such line.

Where more release means less arrival, that setting may deliver too little. You're then given the next one that meets the target, which may be far higher. If none does within the outlet's limit, the line is `No gate setting meets the target.` That can happen even though some release between two steps would do.

The rest of the report and the exit code are still for the smallest release, without steps.

## Licences
From the most senior down, each licence **covers** what it protects, or what's still uncovered of the target if that's less. What arrives fills the covers in that order, and a licence **gets** its part.

If there's a licence, the report adds three things:
- The opening lines end with what the same description would do with no licences: the release that it would take, which may be more than the outlet passes. If the target is out of reach even with them, it's the most that could arrive without.
- "Licences" lists what each covers and gets.
- "Takes that the licences change" says who has to pump less, or more, than they would at the same release with no licences. A take rises if a licence relies on that user's returned water, for example.

## If the target can't be reached
Widening a stretch that's named needn't be enough. Another stretch may then become the limit, and users below it who are short get the extra water first. So change the description and run it again.

Only the dam's outlet, and the stretches that lead down from the dam, are named. A choked tributary, or a choked drain that only users feed, isn't named even if widening it would reach the target. Look for what it spills under "Where the water goes".

## How sure it is
All of this is about a run that gives an answer. If a check fails, the program stops with a panic and prints none. That no valid river makes it do so is only tested.

The proofs and checks are about the exact figures, for the river as the program read it. Reading your description and printing the report are only tested. Figures in the tables are rounded one by one, so without `--exact` they may not quite add up.

**Proved:**
- The accounts balance exactly, in all and at each place. Each user, stretch and inflow is in them just once.
- Each branch, spill, loss and return is just the share that the river gives it. No user takes more than their entitlement, or water that isn't there.
- Licences use no water, and together they never get more than arrives.
- Users and licences are put in order of rank. That equal ranks go in the order of their lines is proved of the sorting, but where a licence's line falls among the users' is only tested.
- A gate setting is a whole number of steps. Rounding what arrives there never takes it below the target, or above the exact arrival.
- Any other release that's rounded up in the opening lines is less than 0.01 above the exact one, and never below it. Except after "it would take", it stays within the outlet's limit.
- A stretch that's named as a limit is blocked in the way that's said, and no release gets more through it. One that's said to spill everything above a flow really reaches that flow, though perhaps only at a release that's more than the dam can make.
- If the outlet alone is named, it's too small for the release that's said to be needed.
- Adding, subtracting, multiplying, dividing and ordering fractions is exact. Telling whether two are equal is only tested.

**Proved if the curve is right.** The program first works out the curve of release against arrival, and that work is only tested. It's proved to stop only once it has got to the outlet's limit, and is past a release that reaches the target. The curve without licences is followed as far as that line and the changed takes need. Going by the curve:
- No smaller release than the exact one would reach the target. That also holds after "it would take", with or without licences.
- The target is called unreachable only if nothing that the dam can release would reach it.
- The river's stretches are blamed, or it's said that without licences "no release would reach it", only if no release at all would.
- No smaller gate setting would meet the target, and it's only said that none would if that's so. Cutting the curve off at the outlet's limit for this is only tested.
- A release is rounded up to no more decimal places than it needs to be safe, from its usual places up to ten more. Safe means that it delivers what's promised and, except after "it would take", is within the outlet's limit.

**Checked on every run,** with a proof that no answer skips the check, and that passing it means what's said here:
- The ranks are honored: however else the release were shared, no user or licence could get more unless one more senior got less. This covers the accounts, and each release and gate setting in the opening lines. It doesn't cover the figure after "about", or the rest of the printed curve.
- Each of those releases delivers what's promised, both exactly and as it's rounded up. The check follows the water down the river, and doesn't trust the curve.
- A gate setting is within the outlet's limit and meets the target. It delivers exactly what's said to arrive, before that's rounded down.
- Some release within the outlet's limit delivers what's said to be the most that can arrive, with or without licences. That none delivers more is only tested.
- Water counts as lost past an end only where no stretch leads on.
- If the river is too small, at least one stretch is named, and every chain of stretches from the dam to the wetland has one of them.

For the line "Without licences", these proofs and checks are about a copy of the river that's proved to have every user and no licence. That the copy is otherwise the same river is only tested.

**Checked on every run,** with no such proof:
- The curve and the accounts agree on each take and on the arrival.
- A release is printed without "about" only if it's exact, or if its figure is the very number that was checked.

**Only tested:**
- The curve, the useless ranges and the most that can arrive. They're compared with a separate slow model on random rivers of up to 7 places and 6 users, or 5 users and 3 licences, with their lines shuffled. The model never sees the program's reading of the description. On rivers of up to 16 places and 16 users, or 8 places and 30 users, the check of the ranks is run all along the curve.
- Each licence's cover, that what arrives fills the covers in order, and which takes are listed as changed. They're compared with the model's too.
- That at any release, a user who outranks every licence takes just what they would with no licences, and the wetland gets no less.
- That no stretch is named needlessly: each is below the dam, and water that got past it would reach the wetland, once the users below had all that they're entitled to.
- That the outlet is named beside the river's stretches just when a larger one would deliver more, and that it never promises more than can arrive. The rivers include some whose arrival peaks and then falls for good. All that's proved is that the amount, before it's rounded down, is at least what arrives at each bend of the curve.
- That a step changes nothing else in the report, nor the exit code, and that the line shows the setting and the arrival that were found, in no more places than it needs. Those two are compared with the model's, which opens the gates a step at a time, also near a peak.
- That each other release in the opening lines is the first safe figure, or is given as "about" just when there's none. They're compared with the model's, also where the outlet is a hair from the release, or the target from a peak.
- That the report's last line says truly which way those releases were rounded.

## How long it takes
These are seconds of processor time on one machine, where the same run varies by a third or so. Unless a row says otherwise, the river is one long stem with an anabranch on every seventh reach, a spill on every fifth, and no limit on the outlet. Its stretches are counted along the stem.

| River | Stretches | Users | Seconds |
|-|-:|-:|-:|
| Small | 100 | 50 | 0.1 |
| Long | 300 | 150 | 2 |
| Many users | 50 | 1,500 | 2 |
| A valley whose creek users drain back to the river | 50 in all | 1,500 | 5 |
| A spill on every reach, most of them above the outlet's limit, and a licence | 300 in all | 150 | 5 |

None of those needs more than about 100 MB. These shapes are slower:

- **Licences** take up to about twice as long, since the river is also worked out without them.
- **Hundreds of spills that all count.** The curve is only followed as far as the outlet's limit, or the target if that's further. With no limit, or a target that no release reaches, it's followed past every spill. The last river above then takes 10 to 12 seconds.
- **Longer rivers.** Twice the stretches and users take about ten times as long. That's 20 seconds for 600 stretches and 300 users, or about 50 with a spill on every reach and a licence. 1,000 stretches take about 15 seconds with 20 users, and 90 with 500.
- **More users.** Twice the users take up to four times as long and as much memory. The valley with 3,000 takes 15 seconds and 360 MB.
- **Many users along many stretches.** 1,500 users on 300 stretches take about 20 seconds. In a valley of 100 creeks that drain back, they take about a minute and 500 MB.
- **Long decimals.** Losses with fourteen decimal places, as from a spreadsheet, take up to ten times as long as with one. The long river goes from 2 seconds to 13, the valley from 5 to 15, and the river of many spills from 5 to 50. So round them first.

## Where things are
In src/, `statement` and `description` read a `river`. `relation` states it as a linear program, which `simplex` solves from each bend to the next, with `equations` for each pivot. `curve` reads the result backward from the target, and `accounts` follows that release downstream. `ranks` checks those accounts by the `prices` of the water, and `limits` finds what holds a river back. `plan` puts those together, `gates` finds the setting on its curve, `comparison` works the river out again without licences, and `report` writes them out. A licence is kept among the river's users, as one at the wetland who returns all that they get, so the same code shares the water and checks the ranks for both.

`laws` says what true accounts and honored ranks are, so read it to see what the claims mean. The longer proofs are in src/proofs/.
