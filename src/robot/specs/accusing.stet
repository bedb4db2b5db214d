// The terms in which the claims speak of accusations. Each group builds on those above it.
part of robot

// A robot's counts.

pub spec fn known_count(robot: Robot, accused: Int) -> Int {
  robot.tally.counts.get(accused) else 0
}

pub spec fn made_by(robot: Robot, accused: Int) -> Int {
  robot.own().accusations.get(accused) else 0
}

pub spec fn excused_by(robot: Robot, accused: Int) -> Int { robot.excused.get(accused) else 0 }

spec fn counts_follow(before: Robot, after: Robot) -> Bool {
  every accused in 0..before.watches.size {
    known_count(after, accused) - known_count(before, accused)
      == made_by(after, accused) - made_by(before, accused)
  }
}

// Nothing has changed but its own accusations, and its counts have risen by just those.
spec fn only_accused(before: Robot, after: Robot) -> Bool {
  knows_the_same_of_others(before, after)
    and after.watches == before.watches
    and after.own() == Heartbeat { ..before.own(), accusations: after.own().accusations }
    and counts_follow(before, after)
}

// The margin.

// This is the spec of `Robot.ceiling`.
pub spec fn ceiling_of(robot: Robot) -> Int? {
  (try robot.tally.counts.min()) + (try robot.settings.margin)
}

pub spec fn that_fit(due: Int, count: Int, ceiling: Int?) -> Int {
  highest = ceiling else return due
  if count + due <= highest { due } else if count < highest { highest - count } else { 0 }
}

// Of the accusations that were due against one robot, those that fit were made, and the rest
// excused.
pub spec fn is_settled(before: Robot, after: Robot, accused: Int, due: Int, ceiling: Int?) -> Bool {
  made = that_fit(due, known_count(before, accused), ceiling)
  made_by(after, accused) == made_by(before, accused) + made
    and excused_by(after, accused) == excused_by(before, accused) + due - made
}

// Accusations for missed deadlines.

pub spec fn takes_the_blame(robot: Robot) -> Bool {
  robot.settings.when_cut_off is :accuse_self and not hears_enough(robot)
}

// Each is against the robot that missed it, unless this one is cut off and set to accuse itself.
pub spec fn accusations_due(robot: Robot, accused: Int, now: Duration) -> Int {
  if not takes_the_blame(robot) {
    missed_by(robot, accused, now)
  } else if accused == robot.id {
    missed_by_first(robot, robot.watches.size, now)
  } else {
    0
  }
}

// How many accusations against one robot its deadlines call for, and its ceiling has room for.
pub spec fn accusations_allowed(robot: Robot, accused: Int, now: Duration) -> Int {
  that_fit(accusations_due(robot, accused, now), known_count(robot, accused), ceiling_of(robot))
}

// The robot has made or excused exactly one accusation for each deadline that had passed, and no
// others. All were held to the ceiling that it had beforehand.
pub spec fn accused_the_late(before: Robot, after: Robot, now: Duration) -> Bool {
  every accused in 0..before.watches.size {
    is_settled(before, after, accused, accusations_due(before, accused, now), ceiling_of(before))
  }
}

// Accusations for cut-off heartbeats.

// This is the spec of `Settings.reports_cut_off`.
pub spec fn has_margin_and_accuses_self(robot: Robot) -> Bool {
  robot.settings.margin is not none and robot.settings.when_cut_off is :accuse_self
}

pub spec fn made_beyond_deadlines(before: Robot, after: Robot, accused: Int, now: Duration) -> Int {
  made_by(after, accused) - made_by(before, accused) - accusations_allowed(before, accused, now)
}

// A count as the robot knew it once it had taken in a packet, and before it accused the cut-off.
pub spec fn count_after_packet(before: Robot, after: Robot, accused: Int, now: Duration) -> Int {
  known_count(after, accused) - made_beyond_deadlines(before, after, accused, now)
}

// One more accusation wouldn't take this count more than the margin above any other.
pub spec fn fits_after_packet(before: Robot, after: Robot, accused: Int, now: Duration) -> Bool {
  every other in 0..before.watches.size {
    count_after_packet(before, after, accused, now)
      < count_after_packet(before, after, other, now) + (before.settings.margin else 0)
  }
}

// Beyond what its deadlines called for, it has made or excused one accusation for each new cut-off
// heartbeat, and no others. Each was made if it fit, by the counts that it had after the packet.
pub spec fn accused_on_hearing(
  before: Robot,
  after: Robot,
  packet: [Frozen<Heartbeat>],
  now: Duration,
) -> Bool {
  every accused, heard in packet {
    due = Int(
      has_margin_and_accuses_self(before)
        and heard.is_cut_off
        and is_sign_of_life(before, accused, heard.value)
        and hears_enough(after)
    )
    made = made_beyond_deadlines(before, after, accused, now)
    made == (if fits_after_packet(before, after, accused, now) { due } else { 0 })
      and made_by(after, accused) + excused_by(after, accused)
        == made_by(before, accused)
          + excused_by(before, accused)
          + accusations_due(before, accused, now)
          + due
  }
}
