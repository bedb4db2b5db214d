// Whom a robot is hearing on time.
part of robot

// How many robots it's hearing on time, directly or not, counting itself.
pub fn Robot.robots_heard(self) -> Int { 1 + @watches.count(watch => watch.state is :on_time) }

pub fn Robot.hears_majority(self) -> Bool {
  claim result == hears_enough(self)

  election.is_majority(@robots_heard(), @watches.size)
}

// This isn't the same as hearing no majority, which is true of every robot that has just started.
fn Robot.is_half_overdue(self) -> Bool {
  2 * @watches.count(watch => watch.state is :overdue) >= @watches.size
}

// Whether this heartbeat's author restarted while the robot was waiting for it. A robot forgets the
// others' restarts when it restarts itself, so their number alone would make an old one look new.
fn Robot.is_news_of_restart(self, author: RobotId, heard: Heartbeat) -> Bool {
  heard.restarts > @tally.heartbeats[author].restarts and heard.started_at > @own().started_at
}
