# Reviews

## 2027-01-09, after `replace` was added (4b80887)
One bug was found. Each scenario below is run as `tmp/main FILE`, with the default seed.

### Bug: after a swap, the fleet drops its newest plan and goes back to an older one
    robots a b c
    link * -> *
    at 5s cut * <-> a
    at 2m cut * <-> b
    at 2m replace c
    at 2m link a <-> c
    at 2m10s link * -> *

**The right answer.** README.md says that each robot follows the newest plan that it hears of, and
never goes back to an older plan. So once a and c follow the plan that a issues just after 2:00,
they shouldn't give it up for the one that b issued at 0:17. With `restart c` in place of
`replace c`, they don't: terms 2, 3 and 4 are won in that order, and b ends up leading by a new plan.

**What it did.** Term 1 is won nearly two minutes after term 2, with a vote that the spare cast after
the swap. When b is back, a and c return to the plan of 0:17 for the rest of the run. Neither was
restarted or replaced in between, and the report gives no warning.

    Terms won
      term  leader  plan issued
         2  b          0:17.040
         1  a          2:05.405

    Stable periods
      term  leader      from        to    length
         2  b       0:17.540      2:00  1:42.460
         1  a       2:05.905  2:11.540  0:05.635
         2  b       2:11.540     10:00  7:48.460

No term is won twice, and no claim is broken, since the claims compare plans by term alone. The
ticket does ask for a spare with no vote, so the owner may want a say in this, along with the open
question in NOTES.md.

### For the owner to decide
1. **A spare can bring back a plan that a majority had given up.** Here b leads in term 2 from 1:13
   to 5:00, and then a leads to the end by its plan of term 1, with no new election. With
   `restart c`, a has to win term 3. This does follow the ticket, since a spare begins with no plan.

       robots a b c
       link * -> *
       at 1m cut * <-> a
       at 5m crash b
       at 5m replace c
       at 5m link a <-> c

   In 20,000 random runs with spares, 175 had a stable period in a lower term than an earlier one,
   by this or by the bug. With `restart` in place of each `replace`, none did.
2. **One winner in a term needs the pledges to be handed to a real spare.** This is the open question
   in NOTES.md. The simulation always hands them over, so no run can show what happens otherwise.
3. **By default, one dead receiver leaves the fleet with no leader for good.** With three linked
   robots and `at 1m cut * -> c`, there's none from 1:09 to the end of an hour, even with a margin.
   Should `accuse-self` be the default?
4. **By default, a leader that goes deaf still counts as stable.** With `at 1m cut * -> a` instead,
   the ten-minute report says 98.6% stable and "a leads in term 1", though a has heard nobody for
   nine minutes. Only the `hears` column says so. With `accuse-self`, b takes over.
5. **A margin doesn't bound the wait after many swaps or many mistakes.** Take three robots with a
   margin of 10, whose leader crashes at 11h. If the other two were each replaced every five minutes
   for ten hours, a new leader takes 8:07. If instead all links were cut for three minutes in every
   five, it takes 3:07, as timeouts have no upper limit.

### What was tried
- 20,000 random scenarios of 1 to 7 robots, with swaps, restarts, crashes, cuts, loss and long
  delays, with and without a margin and `accuse-self`, that end with a majority in a one-way ring.
  None had a panic, a term won twice, a stable plan that hadn't been won or a wrong `restarts`
  column, and each settled on a leader.
- The same scenarios with `restart` for `replace` gave exactly the reports of the build before the
  ticket. The 15 given cases match, and so do the README's two sample reports.
- Malformed `replace` lines, odd times, shares and seeds, times of a million days, CRLF, a file
  that's cut short or given twice, and the report piped back in. Each was run or plainly refused.
- `--svg` to a link, a folder, a missing folder, a device and standard output.
- 100,000 swaps over 70 days took 9 s, and 300 fully linked robots 18 s. 2,000 robots used 535 MB.
