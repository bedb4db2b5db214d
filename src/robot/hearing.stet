// How a robot takes in a packet, and whom it's hearing on time as a result.
part of robot

// What a robot still has to act on, once it has taken in a packet.
data News {
  newest_plan: Candidacy? = none,
  cut_off: List<RobotId> = [],  // The robots whose signs of life say that they're cut off.
}

// Keeps each heartbeat that's news, and starts a new deadline for each that's a sign of life.
fn Robot.take_in(edit self, packet: [Frozen<Heartbeat>], now: Duration) -> News {
  require packet.size == @watches.size
  proved require has_noticed_the_late(self, now)

  claim has_taken_in(old self, self, packet, packet.size, now)
  claim is_news_from(old self, packet, packet.size, result)

  var news = News {}
  for author, heard in packet {
    invariant has_taken_in(old self, self, packet, author, now)
    invariant is_news_from(old self, packet, author, news)  // The claims, for the packet so far.

    if author == @id or heard.sequence <= @tally.heartbeats[author].sequence { continue }

    // After a restart it needs the counts in heartbeats that it had before, but they're not new.
    if heard.sequence > @watches[author].sequence {
      // A restart only matters to a late heartbeat, and asking of each one slows a large run by 5%.
      has_restarted =
        @watches[author].state is :overdue and @is_news_of_restart(author, heard.value)
      @watches[author].renew(heard.sequence, now, has_restarted, @settings.timeout_step)
      if heard.is_cut_off { news.cut_off.push(author) }
    }

    @tally.put(author, heard)
    if term_of(heard.plan) > term_of(news.newest_plan) { news.newest_plan = heard.plan }
  }

  news
}

// Whether this heartbeat's author restarted while the robot was waiting for it. A robot forgets the
// others' restarts when it restarts itself, so their number alone would make an old one look new.
fn Robot.is_news_of_restart(self, author: RobotId, heard: Heartbeat) -> Bool {
  heard.restarts > @tally.heartbeats[author].restarts and heard.started_at > @own().started_at
}

// How many robots it's hearing on time, directly or not, counting itself.
pub fn Robot.robots_heard(self) -> Int { 1 + @watches.count(watch => watch.state is :on_time) }

pub fn Robot.hears_majority(self) -> Bool {
  claim result == hears_enough(self)

  election.is_majority(@robots_heard(), @watches.size)
}

// This isn't the same as hearing no majority, which is true of every robot that has just started.
fn Robot.is_half_overdue(self) -> Bool {
  2 * @watches.count(watch => watch.state is :overdue) >= @watches.size
}
