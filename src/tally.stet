// What one robot knows of the fleet's accusations, and whom it prefers as a result.
import ./heartbeat { Heartbeat, RobotId }

pub type Tally {
  pub readonly heartbeats: List<Frozen<Heartbeat>>,  // One for each author, by id.
  pub readonly counts: List<Int>,                    // The accusations against each robot, by id.
}
  claim @heartbeats.size >= 1 and @counts.size == @heartbeats.size
  claim every heartbeat in @heartbeats { heartbeat.accusations.size == @counts.size }
  // A count has each accuser's own total in it once, however that total arrived.
  claim every accused, count in @counts { count == total_against(@heartbeats, accused) }

pub spec fn total_against(heartbeats: [Frozen<Heartbeat>], accused: Int) -> Int {
  heartbeats.sum(heartbeat => heartbeat.accusations.get(accused) else 0)
}

pub fn Tally.new(fleet_size: Size) -> Tally {
  require fleet_size >= 1

  claim result.heartbeats.size == fleet_size
  claim every each in result.heartbeats { each.value == heartbeat.blank(fleet_size) }

  Tally {
    heartbeats: List.filled(fleet_size, Frozen.of(heartbeat.blank(fleet_size))),
    counts: List.filled(fleet_size, 0),
  }
}

// Replaces the heartbeat that's held for this author.
pub fn Tally.put(edit self, author: RobotId, take latest: Frozen<Heartbeat>) {
  require author < @heartbeats.size, latest.accusations.size == @counts.size

  claim @heartbeats == (old @heartbeats).with_item_at(author, old latest)

  for accused in 0..@counts.size {
    @counts[accused] += latest.accusations[accused] - @heartbeats[author].accusations[accused]
  }

  @heartbeats[author] = latest
}

pub fn Tally.least_accused(self) -> RobotId {
  claim result < @counts.size
  claim every other, count in @counts {
    @counts[result] < count or (@counts[result] == count and result <= other)
  }

  @counts.find_min_by(count => count) else panic("a fleet has at least one robot")
}
