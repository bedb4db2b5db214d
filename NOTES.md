# Notes

## Open questions
None.

## Rules that must always hold
1. At most one robot wins a majority in any numbered term, whatever is lost, repeated, delayed,
   restarted or replaced. A spare is another robot, so it doesn't win a term again either.
2. No robot follows a plan unless a majority of the whole fleet voted for its leader in its term,
   and a spare follows none until it hears of one or wins a term.
3. A robot prefers the lowest accusation count it knows, breaking ties by name.
4. One accusation counts once, however many routes carry it.
5. A robot accuses another only for a missed deadline or, with both a margin and `accuse-self`, at
   most once for a heartbeat that says its author is cut off. It waits longer after each mistake,
   even if the deadline was excused.
6. Every restart or replacement counts exactly once against that name, even above the ceiling, and
   takes no accusation away.
7. Except by restarting, a robot never raises a count above its ceiling, and it never excuses an
   accusation that fits. Without a margin there's no ceiling, so every accusation fits.
8. The charts show stable leadership only while a running majority is behind one running leader.
9. The fleet never goes back. A name never takes up a plan in a lower term than one that it has
   followed, even across a swap. No stable period has a lower term, or a plan that was issued
   earlier, than a stable period before it.
10. Sitting out never stalls the fleet: once all robots are running and linked to each other, they
    all come to follow one leader's plan.

## Other rules
These are the ones that neither SPEC.md nor README.md gives. A restart here includes a replacement.

### Deadlines
- Every robot is a candidate, and is watched by every other, even one that it has never heard.
- A heartbeat that arrives right at its deadline is on time.
- No heartbeat is too old to count. So a robot that comes back after a long absence takes the
  relayed last words of one that died meanwhile as a sign of life, for one timeout.
- An accusation was a mistake if the next new heartbeat shows no restart since the previous one. A
  restart that came no later than the accuser's own latest start doesn't count as one. That's the
  only time that robots compare clocks.
- A timeout has no upper limit.
- Deadlines have no timers. A robot counts missed ones when it next hears or sends a packet, crashes
  or restarts, which may be up to a heartbeat period late. Its preference, the charts and the
  `hears` column lag by as much, and deadlines in that last stretch of the run aren't counted.
- Nobody is overdue to a robot that has just started or restarted. So for its first timeout it isn't
  cut off, and it's in touch with a leader that it hasn't heard, unless it's overdue to that leader.

### Being cut off, and the ceiling
- Under `accuse-self`, a robot decides whom to blame before it counts its deadlines, so those that
  cut it off still go against the others. Whether its heartbeat says it's cut off is decided after.
- A cut-off heartbeat has one chance with each robot, in the first packet that brings it as new. If
  the robot hears no majority after that packet, it's neither accused nor excused, then or later.
- A robot works out one ceiling for all the deadlines that it counts at once, before it takes in any
  packet that prompted it, and one more for all of that packet's cut-off heartbeats. Each rests on
  what that robot knows, so several that accuse at once may take the real count higher. So may one
  that's deaf, or has restarted and heard nothing yet.

### Elections
- A robot's own bid binds nobody until it wins. Until then it's no pledge, and doesn't raise the
  floor.
- Of the plans that are news in one packet, a robot only considers the newest.
- A leader issues one plan in a term. A plan is just its term and its leader, with no waypoints.
- A leader whose plan is still the newest it knows only campaigns again while the latest heartbeat
  that it has of some robot announces a floor above that plan. If that robot is replaced first, the
  leader leaves its new bid unfinished. A restart or a spell out of favor doesn't make it stand
  again, and the same goes for a spare that has taken up its name's plan. So one term can have
  several stable periods.
- Votes and plans only change hands with heartbeats, so each hop can take a heartbeat period.

### Scenarios
- Events at the same time happen in the order of their lines, before any robot acts. Those at or
  after the end don't happen, and the report says how many there were.
- A packet that's already in the water still arrives if its link is cut or its sender crashes. One
  that reaches a robot that's down is lost. Crashing a robot that's down does nothing.
- Times are whole milliseconds. Names are compared byte by byte, so `r10` comes before `r2`.
- A scenario is refused if the number of robots, times the timeouts that fit in its duration, is
  over 10^16, since a count could overflow.

### The report and the picture
- The report's `excused` includes what a robot excused of itself, and before a restart.
- Of two equally long times with no stable leader, the report gives the earlier. The start and the
  end of the run count.
- If a run ends with a majority behind a plan that its leader's spare hasn't heard of yet, or has
  refused for its floor, there's no stable leader, and the report's last line says which.
- The picture draws a lone span to scale, so a gap that's much less than a pixel wide can't be seen.
  The text chart marks it, and the table of stable periods has its times.
- The text charts have letters for 52 robots, and show any others as `#`.
