# Reviews

## 2027-01-08, at 7e483ff
One bug, which is about time. No wrong answer or panic was found.

**Tried:**
- About 27,800 random rivers of up to 10 places, 7 users and 3 licences, against an exact model that was written for this review. Half were full of ties, zeros and 100%s, and about 1,000 had a falling curve. The curve, release, takes, useless ranges, gate setting, outlet's line and comparison without licences all agreed.
- Odd text: names that hold "to", "above", a colon or a leading digit, a missing comma, misspelled places, malformed numbers, a byte order mark, CR LF, a description given twice, and the report piped back in. Each was read rightly or refused.
- A target of 0, an outlet of 0, a step that passes the outlet or a peak, a folder, a missing file and a full disk.
- Rivers of 100 to 300 stretches, with up to 300 users, in several shapes.

### Bug: a long river takes minutes if each reach has a spill threshold
This has 300 stretches, 150 users and one licence. Each reach of the main river says where it overtops its banks, which is mostly above anything that the dam can release.

    awk 'function below(n) { seed = seed * 16807 % 2147483647; return seed % n }
    BEGIN { seed = 1
      print "dam P0: releases at most 6000\nwetland P263: needs 500\nlicence L: rank 2"
      for (i = 0; i < 263; i++) {
        printf "stretch S%d: from P%d, to P%d, loses 0.%d%%", i, i, i + 1, 1 + below(5)
        printf ", spills %d%% above %d\n", 5 + below(36), 4000 + 100 * below(260)
        if (i % 7 == 3 && i < 260)
          print "stretch B" i ": from P" i ", to P" (i + 4) ", carries 15%, loses 3%"
      }
      for (i = 0; i < 150; i++) {
        at = below(263)
        printf "user U%d: at P%d, rank %d, takes up to %d", i, at, 1 + below(3), 1 + below(30)
        printf ", returns %d%% to P%d\n", below(40), at + below(2)
      } }' > tmp/river
    time tmp/main tmp/river

- **Right:** an answer in seconds. README.md gives about 7 for a river of this size, and two or three times that with licences. With the spills at 6,000 and above left out, the program prints the very same report in 3 seconds.
- **Seen:** 124 seconds of processor time, or 61 without the licence. The report begins `Release 2,350.06 ML/day`. A like river of 200 stretches, 100 users and a licence took 30 seconds.

### For the owner to decide
These follow README.md or NOTES.md, but could hurt a user. Each was tried.

1. **The exit code is 0 when the gates can't meet the target.** With `releases at most 130, opens in steps of 50`, a 10% loss and a target of 100, the report says "Release 111.12 ML/day" and then "No gate setting meets the target." It names no limit, though the outlet is all that rules out 150. A script sees success.
2. **A gate setting may be many times the release, with no reason given.** Take the river in src/main.tests, "a release at the very tip of a peak is only given roughly", with a target of 9.9 and steps of 50. The report says "Release 44.00 ML/day" and then "Set the gates to 300 ML/day". The ticket's rule would give 50, where too little arrives.
3. **The gate's line can contradict itself.** A target of 1.007, with steps of 0.001 and no loss, gives "Set the gates to 1.007 ML/day to meet the target: 1.00 ML/day will arrive."
4. **A choke that's worth widening may not be named, even just below the dam.** Here only Main is named, and the most that can arrive is 60. Widening Channel to 200 reaches the target too. README.md warns of a choked tributary or drain, but not of a channel that supplies a user whose drain feeds the wetland.

       dam D
       wetland M: needs 100
       stretch Main: from D, to M, spills 100% above 50
       stretch Channel: from D, to Farm, carries 50%, spills 100% above 20
       end Farm
       user Rice: at Farm, rank 1, takes up to 200, returns 50% to M

5. **Widening the named stretch may achieve nothing.** Of two stretches in a row that each spill everything above 50, only the lower is named.
6. **A junior may be served in full while a senior at the same place gets nothing.** In src/main.tests, "a licence relies on a junior's returned water", Rice (rank 3) takes 50 and Cotton (rank 2) takes 0. The release of 83.34 is only enough if Rice really pumps all 50, and the opening lines don't say so.
7. **Equal ranks don't share a shortage.** Where two rank 1 users each want 40 and there's only 40, the earlier line gets all of it. So sorting the lines changes who gets water.

## 2027-01-08, a second review, at 06c89ba
One more bug, also about time. No wrong answer or panic was found. The code hasn't changed since the review above, so its bug is still open.

**Tried,** where that review didn't look:
- About 39,600 random rivers of up to 22 places, 22 users and 3 licences, against a new exact model. Half were full of ties, zeros and 100%s. These all agreed: each row of the accounts, users, licences and changed takes, both ends of each row of the curve, and who is named after "taken by" and "spilled from". In the 9,400 that named a stretch, a larger flood got no more through it.
- On the same rivers, each rounded figure in the tables against its fraction, and the printed release fed back in as the outlet's limit.
- Digits of other scripts, signs, underscores, the largest ranks, invisible characters, UTF-16, empty input, a link, a pipe, a file name that isn't UTF-8, closed input and output, and bad arguments. Each was read rightly or refused.
- About 60 rivers at README.md's three sizes, with creeks that end, braids, tributaries, long drains, droughts and long decimals.

### Bug: a valley takes minutes if users on its creeks drain back to the river
This has 50 stretches and 1,500 users, and no spill. Small creeks leave the river and end. About half of the users are on them, and every user drains to the river somewhere further down.

    awk 'function below(n) { seed = seed * 16807 % 2147483647; return seed % n }
    BEGIN { seed = 1
      print "dam P0\nwetland P33: needs 500"
      for (i = 0; i < 33; i++) {
        printf "stretch S%d: from P%d, to P%d, loses 1.%d%%\n", i, i, i + 1, below(10)
        if (i % 2) continue
        printf "stretch C%d: from P%d, to E%d, carries 2.%d%%, loses 5%%\n", i, i, i, below(10)
        print "end E" i
      }
      for (i = 0; i < 1500; i++) {
        at = below(33)
        printf "user U%d: at %s%d", i, (at % 2 ? "P" : "E"), at
        printf ", rank %d, takes up to %d", 1 + below(3), 1 + below(30)
        printf ", returns %d%% to P%d\n", below(40), at + 1 + below(33 - at)
      } }' > tmp/river
    time tmp/main tmp/river

- **Right:** an answer in seconds. README.md gives about 15 for just this size, and two or three times that with licences.
- **Seen:** 116 seconds of processor time, and 168 with the machine busier. With the line `licence L: rank 2` added, that busier run took 352. The report begins `Release 1,118.21 ML/day`. Beside those two runs, the same valley took 19 seconds with no `returns`, and 21 with every user on the main river.
- Valleys of this size whose creeks join the river again took 50 to 114 seconds.

### For the owner to decide
These follow README.md or NOTES.md, but could hurt a user. Each was tried.

8. **The opening lines don't warn that a little more water delivers less.** For this river they say only "Release 36.00 ML/day". A manager who releases 50 to be safe gets 5 of her 9, and from 60 to 200 she gets nothing. Only the tables at the end show it.

       dam D
       wetland M: needs 9
       stretch Gorge: from D, to Fork
       stretch Town branch: from Fork, to Town, carries 50%
       stretch Farm branch: from Fork, to Farm
       stretch Cut: from Farm, to Town, carries 50%
       stretch Tail: from Farm, to M
       end Town
       user Town: at Town, rank 1, takes up to 30
       user Orchard: at Farm, rank 2, takes up to 100

9. **A small senior on a side creek can stop every junior above it, and the release depends on that.** A creek carries 1% from Weir to Town (rank 1, up to 10), and the rest goes to a wetland that needs 100. Cotton (rank 2, up to 500) is at Weir. The report says "Release 101.02 ML/day", with Cotton taking nothing so that Town gets 1.01. If Cotton pumps, as it could with Town supplied some other way, nothing arrives. The opening lines don't say so.
10. **A branch can be left dry without a word.** If one stretch from a place `carries 100%` and a second doesn't say, the second gets 0%. That's easily done by adding a creek to an old description. A rank 1 town on that creek then takes 0.00, and the report never names the creek.
11. **Percentages pasted from a spreadsheet are slow.** A river of 300 stretches and 150 users took 8 seconds with one decimal place, and 62 with fourteen. Another took 12 and 138. README.md's timings don't mention decimals.
