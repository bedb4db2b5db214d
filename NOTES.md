# Notes

## Open questions
- **What should happen when the best-heard robot can't hear?** A robot with a dead receiver is heard
  by all, is never accused, and accuses everyone else. By the spec's rules the whole fleet comes to
  prefer it, and since no vote reaches it, nobody issues a new plan. By default the program follows
  the spec, and its report names the cause (examples/deaf.txt). The scenario line
  `when-cut-off accuse-self` mends it: a robot that can't hear a majority accuses itself in place of
  the others. That departs from the spec's words, so it's off. Should it be the default? Even with
  it, that example loses its leader for a moment with 43 of the first 50 seeds, and gets a different
  one with 8.
- **Should old accusations fade?** The spec doesn't say so, and they don't. So a leader that falls
  silent stays preferred until its count passes the next lowest, which takes longer the further
  ahead it was. In a fleet of three, if the other two have each been down for an hour, the leader's
  crash leaves them with none for another hour.
- **May robots compare their clocks?** They do in one place. A heartbeat says when its author last
  restarted, so that a robot which has just restarted can tell whether the other did so before it or
  after. The simulated clocks agree. If real ones differ, two restarts that are closer together than
  that difference may be taken in the wrong order, which adds or misses one step of one timeout.
- **Should a heartbeat be too old to count?** None is, if it's newer than any that the robot has
  heard. So a robot that comes back after a long absence takes the relayed last words of one that
  died meanwhile as a sign of life, for one timeout. Refusing those needs clocks that agree, and an
  age limit that a slow route could never reach.
- **Should a robot have a timer for each deadline?** It has none, so it may notice a missed deadline
  up to a heartbeat period late. Its preference, the charts and the report's `hears` column lag by
  as much, and deadlines in that last stretch of the run aren't counted. Timers would end the lag,
  and change most runs' times.

## Rules that must always hold
1. At most one robot wins a majority in any numbered term, whatever is lost, repeated, delayed or
   restarted.
2. No robot follows a plan unless a majority of the whole fleet voted for its leader in its term.
3. A robot prefers the lowest accusation count it knows, breaking ties by name.
4. One accusation counts once, however many routes carry it.
5. A robot accuses another only for a missed deadline, and waits longer after each mistake.
6. Every restart counts against the robot that restarted.
7. The charts show stable leadership only while a running majority is behind one running leader.

## Other rules
- Every robot is a candidate, and is watched by every other, even one that it has never heard.
- A heartbeat that arrives right at its deadline is on time. Only a newer heartbeat meets one.
- An accusation was a mistake if the next new heartbeat shows no restart since the previous one. A
  restart that came no later than the accuser's own latest start doesn't count as one.
- A robot counts missed deadlines when it next hears or sends a packet, crashes or restarts. Under
  `accuse-self`, whether it's cut off is judged before it counts them, so the deadlines that cut it
  off still go against the others.
- A timeout never shrinks, and has no upper limit.
- A restart keeps a robot's own accusations, vote, plan and timeouts, and the number of the
  newest heartbeat that it has heard from each robot. It forgets what the others said, so it may
  prefer the wrong robot until it hears a packet.
- A leader issues one plan in a term. A plan is just its term and its leader, with no waypoints.
- A leader whose plan is still the newest it knows doesn't stand again, even after a restart or a
  spell out of favor. So one term can have several stable periods.
- Votes and plans only change hands with heartbeats, so each hop can take a heartbeat period.
- A leader that's running but unheard counts as stable until the majority stops preferring it.
- The charts show the accusations that were really made, which may be more than any robot knows of.
- Events at the same time happen in the order of their lines, before any robot acts. Those at or
  after the end don't happen, and the report says how many there were.
- A packet that's already in the water still arrives if its link is cut or its sender crashes. One
  that reaches a robot that's down is lost. Crashing a robot that's down does nothing.
- Times are whole milliseconds. Names are compared byte by byte, so `r10` comes before `r2`.
- A scenario is refused if the number of robots, times the timeouts that fit in its duration, is
  over 10^16, since a count could overflow.
- The picture draws a lone span to scale, so a gap that's much less than a pixel wide can't be seen.
  The text chart marks it, and the table of stable periods has its times.
- The text charts have letters for 52 robots, and show any others as `#`.
