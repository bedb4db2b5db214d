# Notes

## Open questions
None.

## Rules that must always hold
1. At most one robot wins a majority in any numbered term, whatever is lost, repeated, delayed,
   restarted or replaced. A spare is another robot, so it doesn't win a term again either.
2. No robot follows a plan unless a majority of the whole fleet voted for its leader in its term.
3. A robot prefers the lowest accusation count it knows, breaking ties by name.
4. One accusation counts once, however many routes carry it.
5. A robot accuses another only for a missed deadline or, with both a margin and `accuse-self`, for
   a heartbeat that says its author is cut off. It waits longer after each mistake, even if the
   deadline was excused.
6. Every restart or replacement counts exactly once against that name, even above the ceiling, and
   takes no accusation away.
7. The charts show stable leadership only while a running majority is behind one running leader.
8. Except by restarting, a robot never raises a count above its ceiling, and it never excuses an
   accusation that fits. Its ceiling is the lowest count that it knows, plus the margin.
9. A robot accuses at most once for one cut-off heartbeat, however often that reaches it.
10. Without a margin there's no ceiling, nothing is excused, and no heartbeat says it's cut off.
11. A spare follows no plan until it hears of one or wins a term.
12. A name never takes up a plan in a lower term than one that it has followed, even across a swap.
13. No stable period has a lower term, or a plan that was issued earlier, than a stable period
    before it.
14. Sitting out never stalls the fleet: once all robots are running and linked to each other, they
    all come to follow one leader's plan.

## Other rules
- A replacement is a restart wherever these notes speak of one, except that the spare has no vote,
  no plan, and the scenario's first timeout for every other robot, and hasn't sat out any term.
- A name's pledges are its votes for others, whether or not they won, and the terms that it won. A
  bid of its own that hadn't won when it was replaced isn't one, since nobody is left to win by it.
- A spare may repeat its name's vote for another, unless that's below its floor. It casts no other
  vote in a pledged term, even for itself.
- A robot's own bid doesn't raise its floor until it wins.
- Of the plans that are news in one packet, a robot only considers the newest. It takes that up, or
  sits out if it's below its floor.
- Every robot is a candidate, and is watched by every other, even one that it has never heard.
- A heartbeat that arrives right at its deadline is on time. Only a newer heartbeat meets one.
- An accusation was a mistake if the next new heartbeat shows no restart since the previous one. A
  restart that came no later than the accuser's own latest start doesn't count as one.
- Robots compare clocks only to order two restarts, as above.
- No heartbeat is too old to count. So a robot that comes back after a long absence takes the
  relayed last words of one that died meanwhile as a sign of life, for one timeout.
- Accusations never fade, since the fleet would forget who is best heard.
- Deadlines have no timers. A robot counts missed ones when it next hears or sends a packet, crashes
  or restarts, which may be up to a heartbeat period late. Under `accuse-self`, whether it's cut off
  is judged before it counts them, so the deadlines that cut it off still go against the others.
- A robot's preference, the charts and the report's `hears` column lag by as much, and deadlines in
  that last stretch of the run aren't counted.
- A robot works out its ceiling once before it counts its deadlines, and so before it takes in the
  packet that prompted it. It works out one more for all of that packet's cut-off heartbeats.
- A ceiling rests on what one robot knows. Several that accuse at once may take the real count
  higher, and so may one that's deaf, or has restarted and heard nothing yet.
- A heartbeat says that its author is cut off if half or more of the whole fleet are overdue to it,
  once it has counted its deadlines for that beat. After the author starts or restarts, nobody is
  overdue to it until a deadline passes.
- A cut-off heartbeat has one chance with each robot, in the first packet that brings it as news. If
  the robot hears no majority after that packet, it's neither accused nor excused, then or later.
- A timeout has no upper limit, and only a replacement shortens it.
- A restart keeps a robot's own accusations, vote, plan, floor and timeouts, what it says of sitting
  out, and the number of the newest heartbeat that it has heard from each robot. It forgets what the
  others said, so it may prefer the wrong robot until it hears a packet.
- A leader issues one plan in a term. A plan is just its term and its leader, with no waypoints.
- A leader only campaigns again while the latest heartbeat that it has of some robot sits out above
  its plan. If that robot is replaced first, the leader leaves its new bid unfinished.
- Otherwise a leader whose plan is still the newest it knows doesn't stand again, even after a
  restart or a spell out of favor, and nor does a spare that has taken up that plan. So one term can
  have several stable periods.
- Votes and plans only change hands with heartbeats, so each hop can take a heartbeat period.
- A leader that's running but unheard counts as stable until the majority stops preferring it.
- Nobody is overdue to a robot that has just started or restarted. So for its first timeout, it's in
  touch with a leader that it hasn't heard, unless it's overdue to that leader.
- The charts show the accusations that were really made, which may be more than any robot knows of.
- The report's `excused` includes what a robot excused of itself, and before a restart.
- Of two equally long times with no stable leader, the report gives the earlier. The start and the
  end of the run count.
- If a run ends with a majority behind a plan that its leader's spare hasn't heard of yet, or has
  refused for its floor, there's no stable leader, and the report's last line says which.
- Events at the same time happen in the order of their lines, before any robot acts. Those at or
  after the end don't happen, and the report says how many there were.
- A packet that's already in the water still arrives if its link is cut or its sender crashes. One
  that reaches a robot that's down is lost. Crashing a robot that's down does nothing.
- Times are whole milliseconds. Names are compared byte by byte, so `r10` comes before `r2`.
- A scenario is refused if the number of robots, times the timeouts that fit in its duration, is
  over 10^16, since a count could overflow.
- The picture draws a lone span to scale, so a gap that's much less than a pixel wide can't be seen.
  The text chart marks it, and the table of stable periods has its times.
- The text charts have letters for 52 robots, and show any others as `#`.
