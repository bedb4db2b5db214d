// The terms in which the claims speak of heartbeats and deadlines.
part of robot

// The heartbeat is newer than the one that the robot holds, so it takes in what it says. A restart
// forgets the heartbeats that were held, which makes them news again.
pub spec fn is_news(robot: Robot, author: Int, heard: Heartbeat) -> Bool {
  author != robot.id
    and robot.tally.heartbeats.get(author) is some(held)
    and heard.sequence > held.sequence
}

// The heartbeat is newer than any that the robot's name has ever heard from its author, so it meets
// a deadline. Every sign of life is news, but what's only news because of a restart isn't one.
pub spec fn is_sign_of_life(robot: Robot, author: Int, heard: Heartbeat) -> Bool {
  author != robot.id
    and robot.watches.get(author) is some(watch)
    and heard.sequence > watch.sequence
}

pub spec fn newer(held: Frozen<Heartbeat>, heard: Frozen<Heartbeat>) -> Frozen<Heartbeat> {
  if heard.sequence > held.sequence { heard } else { held }
}

// It has the newer of each robot's two heartbeats, so hearing one twice changes nothing.
pub spec fn holds_the_newer(before: Robot, after: Robot, packet: [Frozen<Heartbeat>]) -> Bool {
  every author, heard in packet {
    author == before.id
      or after.tally.heartbeats[author] == newer(before.tally.heartbeats[author], heard)
  }
}

pub spec fn knows_the_same_of_others(before: Robot, after: Robot) -> Bool {
  every author, held in before.tally.heartbeats {
    author == before.id or after.tally.heartbeats.get(author) == held
  }
}

// The wait has just begun, and nothing has been heard yet.
pub spec fn is_fresh(watch: Watch, timeout: Duration, now: Duration) -> Bool {
  watch.timeout == timeout and watch.deadline == now + timeout and watch.state is :unheard
}

// A new heartbeat starts a new timeout, which is a step longer if it shows up a mistake.
pub spec fn is_renewed(
  before: Robot,
  author: Int,
  heard: Heartbeat,
  after: Watch,
  now: Duration,
) -> Bool {
  watch = before.watches.get(author) else return false
  held = before.tally.heartbeats.get(author) else return false
  was_late = watch.state is :overdue or now > watch.deadline
  ran_all_along = heard.restarts <= held.restarts or heard.started_at <= before.own().started_at
  after.state is :on_time
    and after.sequence == heard.sequence
    and after.deadline == now + after.timeout
    and after.timeout
      == if was_late and ran_all_along {
        watch.timeout + before.settings.timeout_step
      } else {
        watch.timeout
      }
}

pub spec fn moved_past_deadlines(before: Robot, after: Robot, now: Duration) -> Bool {
  every other, watch in before.watches {
    after.watches.get(other) is some(moved)
      and if other == before.id { moved == watch } else { is_expired(watch, moved, now) }
  }
}

// Each sign of life has met a deadline, and nothing else has.
pub spec fn met_deadlines(
  before: Robot,
  after: Robot,
  packet: [Frozen<Heartbeat>],
  now: Duration,
) -> Bool {
  every author, heard in packet {
    if is_sign_of_life(before, author, heard.value) {
      is_renewed(before, author, heard.value, after.watches[author], now)
    } else {
      author == before.id or is_expired(before.watches[author], after.watches[author], now)
    }
  }
}

// Every robot whose deadline has passed is already overdue to it.
spec fn has_noticed_the_late(robot: Robot, now: Duration) -> Bool {
  every other, watch in robot.watches {
    other == robot.id or watch.state is :overdue or now <= watch.deadline
  }
}

// How many of this robot's deadlines the other has missed, and hasn't yet been accused for.
pub spec fn missed_by(robot: Robot, other: Int, now: Duration) -> Int {
  watch = robot.watches.get(other) else return 0
  if other == robot.id { 0 } else { deadlines_missed(watch, now) }
}

// The same, added up over the first `count` robots.
pub spec fn missed_by_first(robot: Robot, count: Int, now: Duration) -> Int {
  claim result >= 0

  if count <= 0 {
    0
  } else {
    missed_by_first(robot, count - 1, now) + missed_by(robot, count - 1, now)
  }
}

// It hears a majority of the fleet, counting itself. This is the spec of `Robot.hears_majority`.
pub spec fn hears_enough(robot: Robot) -> Bool {
  2 * (1 + robot.watches.count(watch => watch.state is :on_time)) > robot.watches.size
}

// It has taken in the first `done` heartbeats of a packet, and done nothing else.
spec fn has_taken_in(
  before: Robot,
  after: Robot,
  packet: [Frozen<Heartbeat>],
  done: Int,
  now: Duration,
) -> Bool {
  after.own() == before.own()
    and (every author, held in before.tally.heartbeats {
      author == before.id
        or after.tally.heartbeats[author]
          == if author < done { newer(held, packet[author]) } else { held }
    })
    and every author, watch in before.watches {
      if author < done and is_sign_of_life(before, author, packet[author].value) {
        is_renewed(before, author, packet[author].value, after.watches[author], now)
      } else {
        after.watches[author] == watch
      }
    }
}

// This is just what the first `done` heartbeats of a packet leave the robot to act on.
spec fn is_news_from(robot: Robot, packet: [Frozen<Heartbeat>], done: Int, news: News) -> Bool {
  (news.newest_plan is none or any heard in packet { news.newest_plan == heard.plan })
    and (every each in news.cut_off {
      each < done and news.cut_off.count(other => other == each) == 1
    })
    and every author in 0..done {
      heard = packet[author].value
      news.cut_off.has(author) == (heard.is_cut_off and is_sign_of_life(robot, author, heard))
        and if is_news(robot, author, heard) { term_of(heard.plan) <= term_of(news.newest_plan) }
    }
}
