// Lemmas for the robot's claims.
part of robot

// `accused_on_hearing` has to work back to the counts that a robot had between taking in a packet
// and accusing the cut-off. This shows that it arrives at those of `informed`, the robot just then.
proof fn counts_work_back(before: Robot, informed: Robot, after: Robot, now: Duration) {
  require informed.watches.size == before.watches.size, informed.settings == before.settings
  require accused_the_late(before, informed, now), counts_follow(informed, after)

  claim every each in 0..before.watches.size {
    made_beyond_deadlines(before, after, each, now)
      == made_by(after, each) - made_by(informed, each)
  }

  claim every each in 0..before.watches.size {
    count_after_packet(before, after, each, now) == known_count(informed, each)
  }

  claim every each in 0..before.watches.size {
    fits_after_packet(before, after, each, now)
      == (known_count(informed, each)
        < (informed.tally.counts.min() else 0) + (before.settings.margin else 0))
  }
}
