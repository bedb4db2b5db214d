# Reviews

Each review describes the program as it was then. Both bugs have since been fixed, and the owner has
settled questions 1 to 8. README.md and NOTES.md say what holds today.

## 2027-01-09, after `replace` was added (4b80887)
One bug was found. Each scenario below is run as `tmp/main FILE`, with the default seed.

### Bug: after a swap, the fleet drops its newest plan and goes back to an older one
    robots a b c
    link * -> *
    at 5s cut * <-> a
    at 2m cut * <-> b
    at 2m replace c
    at 2m link a <-> c
    at 2m10s link * -> *

**The right answer.** README.md says that each robot follows the newest plan that it hears of, and
never goes back to an older plan. So once a and c follow the plan that a issues just after 2:00,
they shouldn't give it up for the one that b issued at 0:17. With `restart c` in place of
`replace c`, they don't: terms 2, 3 and 4 are won in that order, and b ends up leading by a new plan.

**What it did.** Term 1 is won nearly two minutes after term 2, with a vote that the spare cast after
the swap. When b is back, a and c return to the plan of 0:17 for the rest of the run. Neither was
restarted or replaced in between, and the report gives no warning.

    Terms won
      term  leader  plan issued
         2  b          0:17.040
         1  a          2:05.405

    Stable periods
      term  leader      from        to    length
         2  b       0:17.540      2:00  1:42.460
         1  a       2:05.905  2:11.540  0:05.635
         2  b       2:11.540     10:00  7:48.460

No term is won twice, and no claim is broken, since the claims compare plans by term alone. The
ticket does ask for a spare with no vote, so the owner may want a say in this, along with the open
question in NOTES.md.

### For the owner to decide
1. **A spare can bring back a plan that a majority had given up.** Here b leads in term 2 from 1:13
   to 5:00, and then a leads to the end by its plan of term 1, with no new election. With
   `restart c`, a has to win term 3. This does follow the ticket, since a spare begins with no plan.

       robots a b c
       link * -> *
       at 1m cut * <-> a
       at 5m crash b
       at 5m replace c
       at 5m link a <-> c

   In 20,000 random runs with spares, 175 had a stable period in a lower term than an earlier one,
   by this or by the bug. With `restart` in place of each `replace`, none did.
2. **One winner in a term needs the pledges to be handed to a real spare.** This is the open question
   in NOTES.md. The simulation always hands them over, so no run can show what happens otherwise.
3. **By default, one dead receiver leaves the fleet with no leader for good.** With three linked
   robots and `at 1m cut * -> c`, there's none from 1:09 to the end of an hour, even with a margin.
   Should `accuse-self` be the default?
4. **By default, a leader that goes deaf still counts as stable.** With `at 1m cut * -> a` instead,
   the ten-minute report says 98.6% stable and "a leads in term 1", though a has heard nobody for
   nine minutes. Only the `hears` column says so. With `accuse-self`, b takes over.
5. **A margin doesn't bound the wait after many swaps or many mistakes.** Take three robots with a
   margin of 10, whose leader crashes at 11h. If the other two were each replaced every five minutes
   for ten hours, a new leader takes 8:07. If instead all links were cut for three minutes in every
   five, it takes 3:07, as timeouts have no upper limit.

### What was tried
- 20,000 random scenarios of 1 to 7 robots, with swaps, restarts, crashes, cuts, loss and long
  delays, with and without a margin and `accuse-self`, that end with a majority in a one-way ring.
  None had a panic, a term won twice, a stable plan that hadn't been won or a wrong `restarts`
  column, and each settled on a leader.
- The same scenarios with `restart` for `replace` gave exactly the reports of the build before the
  ticket. The 15 given cases match, and so do the README's two sample reports.
- Malformed `replace` lines, odd times, shares and seeds, times of a million days, CRLF, a file
  that's cut short or given twice, and the report piped back in. Each was run or plainly refused.
- `--svg` to a link, a folder, a missing folder, a device and standard output.
- 100,000 swaps over 70 days took 9 s, and 300 fully linked robots 18 s. 2,000 robots used 535 MB.

## 2027-01-09, a second look at the same code (5b4bb7e)
No new kind of bug was found, but the one above is wider than that review says. Each scenario below
is run as `tmp/main FILE`, with the default seed.

### Bug: the fleet also goes back to an older plan when no robot is replaced
    robots a b c
    link * -> *
    at 4s restart a
    at 6s cut * -> a
    at 10s cut * <-> b
    at 2m crash a
    at 2m link b <-> c

**The right answer.** README.md says that each robot follows the newest plan that it hears of. So
once c follows a plan issued at 0:15, it shouldn't give that up for one issued at 0:11. Any plan that
b leads by after 2:00 should be a later one. README.md does say that the proofs leave this gap.

**What it did.** a wins term 1 after b has won term 2, nine seconds after its own receiver failed.
c follows a until 2:00, and then takes b's earlier plan, by which b leads to the end with no new
election. c was never restarted, and the report gives no warning.

    Terms won
      term  leader  plan issued
         2  b          0:11.040
         1  a          0:15.405

    Stable periods
      term  leader      from     to    length
         1  a       0:15.905   2:00  1:44.095
         2  b       3:05.648  10:00  6:54.352

The build before the `replace` ticket (21278e5) gives the same report, so **a cure that only changes
spares won't be enough**. No term is won twice, and no claim is broken. It needs faults during an
election, and is rare: 25 of seeds 1 to 100 show it here, but of 200,000 random runs with no spare,
84 had terms won out of order, and none had stable periods that went back to an earlier plan.

### For the owner to decide
These go on from the list above. The first two follow README.md and NOTES.md, and a margin of 10
cuts each to under two minutes.

6. **With `accuse-self` and no margin, a blackout makes a dead robot the favorite.** Here a is never
   launched. The links are back at 1:10:00, but b and c then prefer a, and have no leader until
   1:59:53. Without the `when-cut-off` line, b leads again at 1:10:01. So if `accuse-self` becomes
   the default (question 3), should it need a margin?

       robots a b c
       duration 3h
       when-cut-off accuse-self
       link * -> *
       crash a
       at 10m cut * -> *
       at 70m link * -> *

7. **With no margin, a total blackout can be charted as stable leadership.** Here nobody hears anybody
   for the last half hour. The report shows one unbroken stable period to 2:00:00, "99.8%" and "a
   leads in term 1", and only the `hears` column shows that the links are gone. Unlike question 4,
   `accuse-self` doesn't help. Should a stable leader have to be heard?

       robots a b c
       duration 2h
       link * -> *
       at 1m crash b
       at 31m restart b
       at 32m crash c
       at 62m restart c
       at 90m cut * -> *

8. **A third dot in a delay is taken as a decimal point.** `delay 300ms...9s` runs with no warning as
   300 to 900 ms, where the writer most likely meant up to nine seconds. Should it be refused?

### What was tried
- 10,000 random scenarios against a replay in Python, with fixed delays, tied events, and heartbeats
  down to 1 ms. The tables, the stable share, the longest gap, the accusation bars, and the picture's
  lanes, tooltips and lines all matched. The replay was written after reading the code, so it could
  share a wrong rule. The picture was checked as XML, and not by eye.
- 3,000 maps of one-way links with up to 70% loss, in which a majority can reach each other. Each
  was stable for at least 84% of its sixth hour.
- 3,000 leader crashes with a margin, after hours of random faults. Half were replaced within 16 s.
  The slowest took 9:47, after links that lost 95%, which looks like question 5.
- The README's table of margins, which is exact, and is typical of 100 seeds. Loss rates from 1% to
  90%, odd ways to write a time, robots named `at` or `link`, and 5,000 events at 20 shared times.
- Options in any order, extreme seeds, named pipes, closed streams and file names that aren't UTF-8.
  An `--svg` write that fails halfway leaves the old picture whole.
- A million link changes took 1 s, 250,000 terms 4 s, ten robots for 30 days 12 s, and a ring of 300
  robots 11 s. 125,000 swaps that each began a term took 13 s, four times as long as half as many.
