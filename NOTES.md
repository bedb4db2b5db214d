# Notes

## Open questions
- **What should happen when the best-heard robot can't hear?** A robot with a dead receiver is heard
  by all, is never accused, and accuses everyone else. By the spec's rules the whole fleet comes to
  prefer it, and since no vote reaches it, nobody issues a new plan. By default the program follows
  the spec, and its report names the cause (examples/deaf.txt). The scenario line
  `when-cut-off accuse-self` mends it: a robot that can't hear a majority accuses itself in place of
  the others. That departs from the spec's words, so it's off. Should it be the default?

## Rules that must always hold
1. At most one robot wins a majority in any numbered term, whatever is lost, repeated, delayed or
   restarted.
2. No robot follows a plan unless a majority of the whole fleet voted for its leader in its term.
3. A robot prefers the lowest accusation count it knows, breaking ties by name.
4. One accusation counts once, however many routes carry it.
5. A robot accuses another only for a missed deadline, and waits longer after each mistake.
6. Every restart counts against the robot that restarted.
7. The charts show stable leadership only while a running majority is behind one running leader.
