# Leader Over One-Way Links

This program simulates underwater robots that elect a survey leader over acoustic links, which are
uneven and often work in only one direction. You describe the robots, their links and what goes
wrong. It then shows whom each robot prefers, who is accused of falling silent, and when the fleet
has a stable leader. The robots try to elect whichever of them is heard most dependably.

## A first run
In examples/ring.txt, three robots are linked in a ring, and ada crashes after two minutes. Only the
link between bo and cy works in both directions.

```
robots ada bo cy
duration 6m
link ada -> bo
link bo <-> cy
link cy -> ada
at 2m crash ada
```

Build the program, and run it on that scenario:

    stet build
    tmp/main examples/ring.txt

It prints this report:

```
3 robots for 6:00, with seed 1

Stable leader (· none, ~ changed)
         ·~AAAAAAAAAAAAAAAAAAAAAA··~BBBBBBBBBBBBBBBBBBBBBBBBBBBBBBBBBBBBBBBBBBBBB
Whom each robot prefers (· it's down, ~ changed)
  A ada  AAAAAAAAAAAAAAAAAAAAAAAA················································
  B bo   AAAAAAAAAAAAAAAAAAAAAAAAA~BBBBBBBBBBBBBBBBBBBBBBBBBBBBBBBBBBBBBBBBBBBBBB
  C cy   AAAAAAAAAAAAAAAAAAAAAAAAA~BBBBBBBBBBBBBBBBBBBBBBBBBBBBBBBBBBBBBBBBBBBBBB
New accusations against each robot (· none, █ 2)
  A ada  ·························▄▄█·█▄▄█▄▄█·█▄▄█▄▄█·█▄▄█▄▄█·█▄▄█▄▄█·█▄▄█▄▄█·█▄▄
  B bo   ········································································
  C cy   ········································································
         |0:00             |1:30             |3:00             |4:30             |6:00

Terms won
  term  leader  plan issued
     1  ada        0:09.405
     2  bo         2:13.040

Stable periods
  term  leader      from    to    length
     1  ada     0:09.905  2:00  1:50.095
     2  bo      2:13.540  6:00  3:46.460

At the end
  robot  accusations  restarts  hears  prefers  follows
  ada             58         0      -  (down)   -
  bo               0         0      2  bo       term 2
  cy               0         0      2  bo       term 2

Leadership was stable for 93.4% of the run.
The longest time with no stable leader was 0:13.540, from 2:00.
At the end, bo leads in term 2.
```

ada leads until it crashes. The other two then accuse it of missing its deadlines, come to prefer
bo, and have a new leader 13.5 seconds after the crash.

- **The charts** run from left to right, and each letter stands for a robot. A `~` means that
  something changed during that column. A taller bar means more new accusations.
- **Terms won** lists the numbered elections that someone won. Each winner issues a *plan*, which
  the others then follow.
- **Stable periods** lists the times when leadership was *stable*. That means that a plan's leader,
  and a majority of the whole fleet that includes it, are running, prefer it and follow that plan.
- **At the end** has a row for each robot. Like the charts, `accusations` counts all that were
  really made against it, which may be more than any robot knows of. `hears` is how many robots it's
  hearing on time, directly or by relay, counting itself. `prefers` is its choice of leader, and
  `follows` is the term of its plan.
- **The last lines** sum up the run, and say who leads at the end, or else why nobody does.

You can also choose another seed, draw the charts as a picture, or pipe a scenario in:

    tmp/main examples/survey.txt --seed 7 --svg tmp/survey.svg
    printf 'robots a b c\nlink * -> *\nat 5m crash a\n' | tmp/main -

The same scenario and seed always give the same run. The exit code is 0 whether or not a leader
emerges, 2 for a bad scenario or command line, and 3 if output couldn't be written, except that a
closed pipe ends it quietly with 141. With every robot linked to every other, ten minutes take about
a second for 100 robots, and 20 seconds for 300. Memory grows with the square of the fleet, and is
about 535 MB for 2,000 robots.

## What each robot does
- **It relays.** Once a period it broadcasts its own heartbeat, along with the latest that it has of
  each other robot. A heartbeat holds its author's accusation totals, vote and plan, and says how
  often and when it last restarted.
- **It accuses.** It accuses a robot once for each timeout that passes with no new heartbeat from
  it. From the first missed deadline until a new heartbeat comes, that robot is *overdue* to it. If
  that robot turns out to have been running all along, the accusation was a mistake, and its timeout
  grows by a step. A robot that restarts accuses itself once.
- **It prefers** the robot with the lowest count that it knows, and of those the first by name.
- **It votes.** If it prefers itself and hears a majority, it stands in a new term. The others vote
  for it if they prefer it too. With the votes of a majority of the whole fleet, it issues a plan,
  and each robot follows the newest plan that it hears of.
- **It never goes back.** A name's *floor* is the latest term in which it has voted for another
  robot, won, or followed a plan. A robot casts no vote, and takes up no plan, in a term below its
  floor, but it keeps any plan that it already follows. It *sits out* that term, and its later
  heartbeats announce the floor that it then had. A candidate stands again above that. So does a
  leader whose plan is below it, and its old plan stays in force meanwhile.

"Newer" means a higher term, and not a later time. Late votes can still win a lower term after a
higher one, and a minority may follow that plan, but it's never stable. These rules are in
src/election.stet, src/robot.stet and src/robot/.

A leader that's deaf or unheard is still stable until the majority stops preferring it. It's
*in touch* with itself, and with each running robot while neither is overdue to the other. It's
*out of touch* while those are no majority of the whole fleet. If there was any stable time like
that, the report and the picture add it up:

    Leadership was stable for 99.8% of the run.
    The leader was out of touch for 29:50.852 of that time.

A robot isn't overdue until it has missed a deadline, so that figure leaves out about the first
timeout of each blackout.

## Scenarios
Each line is one of these, and `#` begins a comment. Only `robots` is required.

| Line | Meaning |
|-|-|
| `robots ada bo cy` | The fleet. Names are in lower case. This comes before any line that uses one. |
| `duration 10m` | How long to simulate. The default is `10m`. |
| `heartbeat 2s` | How often each robot broadcasts. The default is `2s`. |
| `timeout 8s` | The first timeout. The default is four heartbeats. |
| `timeout-step 2s` | What a mistake adds to it. The default is one heartbeat. |
| `seed 1` | The seed for losses, delays and when each robot beats. The default is 1. |
| `when-cut-off accuse-self` | See below. The default is `accuse-others`. |
| `accusation-margin 10` | From 1 to 1000000. See "Long missions". By default there's no margin. |
| `link ada -> bo delay 300ms..1s loss 20% echo 5%` | Makes or replaces a link. By default its delay is `500ms`, and it loses and repeats nothing. |
| `cut ada -> bo` | Removes a link. There are none at first. |
| `crash ada` | Stops a robot. |
| `restart ada` | Restarts a robot, whether it's down or running. |
| `replace ada` | Swaps in a spare under that name, whether the robot is down or running. |

The last five happen at the start, or later with a prefix such as `at 2m30s`. In `link` and `cut`,
`<->` means both directions, and `*` means every robot. A delay with three dots in a row is refused,
so write `300ms..0.9s`, and not `300ms...9s`.

A robot with a dead receiver is never accused, so it becomes everyone's favorite, but no vote can
reach it and the fleet is left with no leader. examples/deaf.txt shows this. With
`when-cut-off accuse-self`, a robot that can't hear a majority accuses itself in place of the
others, so they can have a leader. It blames them until it finds that it's cut off, so there's
usually a short gap first, and the leader may change.

## Restarts and spares
A restart keeps a robot's own accusations, vote, plan, floor, pledges and timeouts, and the floor
that it announces. It also keeps the number of the newest heartbeat that it has had from each robot,
itself included. It forgets what the others said, so it may prefer the wrong robot until it hears a
packet.

A spare begins with no plan and no vote, it announces no floor, and its timeouts are the scenario's
first timeout again. Otherwise `replace` is a restart, and is counted under `restarts`. The links,
the accusations, the floor and the numbering of heartbeats go with the name. A spare that hears of a
plan issued under its own name follows it, and may lead by it, unless it's below the floor.

So that no term is won twice, a name's *pledges* go with it too. These are its votes for others,
whether or not they won, and the terms that it won. A spare may repeat such a vote if it isn't below
the floor. It casts no other vote in a pledged term, even for itself, and sits that term out. The
candidate then stands again in a later term, which takes a few more beats.

## Long missions
Accusations never fade, so a dead leader stays preferred until its count climbs past another's. If
all the others have been away, that takes about as long as they were gone. `accusation-margin N`
limits how far behind a robot can fall. A robot's *ceiling* is the lowest count that it knows, plus
N. It makes the accusations that keep a count at or below that, and *excuses* the rest for good. An
excused deadline is still missed, and a restart always counts.

A deaf robot never learns that the others' counts have risen, so its ceiling would stop it from
accusing itself enough. So with both a margin and `accuse-self`, and only then, its heartbeats say
that it's cut off while half or more of the whole fleet are overdue to it. Each robot that hears a
majority accuses it once for each of those heartbeats, up to that robot's own ceiling.

examples/mission.txt is a twelve-hour survey with these lines:

    accusation-margin 10
    when-cut-off accuse-self

Four robots each surface for half an hour, eve's receiver fails after nine hours, and the leader
crashes after ten. The report ends like this, where `excused` is the accusations against that robot
that anyone excused:

```
At the end
  robot  accusations  excused  restarts  hears  prefers  follows
  ada             25     2673         0      -  (down)   -
  bo              13      889         1      4  bo       term 2
  cy              13      889         1      4  bo       term 2
  di              13      889         1      4  bo       term 2
  eve             23    24137         1      1  ada      term 1

Leadership was stable for 99.8% of the run.
The longest time with no stable leader was 0:47.600, from 10:00:00.
At the end, bo leads in term 2.
```

| Margin | 1 | 10 | 30 | 100 | None |
|-|-|-|-|-|-|
| Time to replace the leader | 0:23.817 | 0:47.600 | 1:37.931 | 4:39.740 | 40:19.809 |

A **smaller margin** replaces a lost leader sooner, but the fleet remembers less of who is best
heard. A few missed deadlines can then unseat a good leader, so on noisy links the lead changes more
often, and may go to a robot that's heard worse. A **larger margin** lets a leader ride out a longer
silence, and the fleet waits that much longer when it's really gone. As a guide, the wait is the
margin, divided by the number of robots accusing, in timeouts, and two or three timeouts more.
Restarts aren't limited, so it's longer if all the others have restarted many times.

## What's proved, and what's tested
**The three rules in SPEC.md are proved:**
1. **A robot prefers the lowest accusation count that it knows,** and a tie goes to the first name.
2. **One accusation counts once, however many routes carry it.** A count is the sum of each
   accuser's latest known total, and is never more than the accusations that were really made.
3. **At most one robot wins a majority in any numbered term.** Not even a spare wins a term again.

**That the fleet elects a leader at all, and a well-heard one, is only tested.**

The proofs hold for a fleet of any size, however packets are lost, repeated, delayed or reordered,
and whenever robots restart or are replaced. They assume that robots follow the rules, that packets
aren't corrupted, and that a restart or a spare keeps what "Restarts and spares" says.

### Also proved of votes and plans
- A robot only votes for the robot that it prefers, and never for two candidates in one term. If its
  name has already voted for another robot in a term, a spare can only repeat that vote.
- A robot only follows a plan whose leader had the votes of a majority in that term.
- A name never takes up a plan in a lower term than one that it has followed, even across a swap.
- A robot casts no vote, and takes up no plan, in a term below its floor. When it hears news of a
  plan newer than its own, it takes up the newest, or else that's below its floor and it sits out.
- A spare begins with no vote, and follows no plan until it hears of one or wins a term.

### Also proved of deadlines and accusations
- Each missed deadline is accused or excused exactly once, when the robot next hears or sends a
  packet. It goes against the robot that missed it, except that under `accuse-self`, a robot that
  can't hear a majority blames itself.
- Only a *new* heartbeat meets a deadline. That's one which is newer than any that the robot has
  heard from its author, even before a restart.
- A heartbeat says that its author is cut off exactly when "Long missions" says so. A robot accuses
  or excuses such a heartbeat once, when it's new, and only if the robot hears a majority after that
  packet.
- A restart or a replacement is exactly one accusation against that name, and takes none away.
- Nothing causes an accusation but a missed deadline, a cut-off heartbeat, a restart or a
  replacement.
- Except by restarting, a robot never raises a count above its ceiling, and it never excuses an
  accusation that fits. Without a margin it excuses none.
- No margin shields a silent favorite. If the robot that it prefers misses a deadline, a robot
  raises that one's count, unless it's blaming itself.
- A timeout grows by one step when a late heartbeat shows a mistake, as NOTES.md defines one.
  Nothing else changes it but a replacement. A spare's first deadlines are the first timeout after
  the swap.

### Also proved of a simulation
- No stable period has a lower term, or a plan that was issued earlier, than one before it.
  src/never_going_back.stet outlines why.
- A robot is down from its crash until it's restarted or replaced, and meanwhile it doesn't hear,
  accuse, vote or beat.
- When a running robot crashes, restarts or is replaced, it first makes the accusations that are due
  and fit.
- The record that the charts are drawn from ends with each running robot's real preference, and with
  a stable plan exactly when one fits the definition above. Recording a change leaves the time
  before it alone.

### Only tested
Tests check each of these, but none is proved.
- A leader is elected. On random maps of links that lose nothing, one settles in whenever a majority
  can all reach each other. By default that also needs each robot that they hear to hear them. After
  random crashes, restarts, replacements and cuts, the least accused leads once every robot is
  running and linked to every other, and they all follow its plan. So sitting out doesn't stall the
  fleet.
- A robot only sits out for its floor or a pledge. It announces its floor when it withholds a vote,
  and a candidate or a leader then stands again.
- The best-heard robot ends up leading.
- With a margin, a crashed leader is replaced in a time that doesn't depend on how long the
  others were away, even if one of them is deaf and `accuse-self` is on.
- The simulation takes the right steps at the right times, delivers the packets, and records
  the right times, wins and counts. Random scenarios are compared at every millisecond with a plain
  replay, which uses the same robots and links. It also checks their deadlines, timeouts,
  accusations and excuses against a separate model, with and without a margin or spares.
- The time that a leader was out of touch is right. The replay works it out for every millisecond.
- The report and the charts show what was recorded. The tables and the text charts of leaders
  and preferences, the longest time with no leader, and the reason that's given for having none,
  are tested on random scenarios, and the rest on examples. test/reports has whole reports.
- No count overflows in a scenario that's accepted, and `--svg` never overwrites the file
  that the scenario is read from.
- Scenarios are read, and links behave, as "Scenarios" says.

Indexes and arithmetic that aren't proved safe are checked at run time, and so is that changes are
recorded in order of time. A failed check stops the program, and the proofs don't rule that out.
