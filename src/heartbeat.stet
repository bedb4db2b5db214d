// The only message that robots send.

// A robot's position in the fleet's list of names. That list is sorted, so of two robots, the one
// with the lower id has the earlier name.
pub type RobotId = Size

// One robot's bid to lead in one numbered term. A vote names one, and so does a plan.
pub data Candidacy { term: Size, candidate: RobotId }

// Terms are numbered from 1, so any term is later than none.
pub fn term_of(candidacy: Candidacy?) -> Size { candidacy?.term else 0 }

// All that one robot has to say. It holds running totals and not news, so a later heartbeat makes
// up for any that were lost, and a second copy adds nothing.
pub data Heartbeat {
  sequence: Size = 0,  // How many heartbeats its author has sent. This outlasts a restart.
  restarts: Size = 0,
  started_at: Duration = 0s,  // The time of its author's latest restart, if there's been one.
  accusations: List<Size>,    // How often its author has accused each robot, by id.
  vote: Candidacy? = none,    // Its author's latest vote. A robot stands by voting for itself.
  // The plan that its author follows, which is the newest it has heard of and could take up.
  plan: Candidacy? = none,
  is_cut_off: Bool = false,  // Its author asks to be accused, since it hears too few of the fleet.
  // The floor that its author had when it last sat out a term, or 0 if it never has.
  announced_floor: Size = 0,
}

// One broadcast: the sender's own heartbeat, and the latest that it has of every other robot, by
// id. Sending them all each time is how they're relayed to robots with no direct link.
pub type Packet = List<Frozen<Heartbeat>>

// Stands in for the heartbeat of a robot that hasn't been heard yet.
pub fn blank(fleet_size: Size) -> Heartbeat {
  Heartbeat { accusations: List.filled(fleet_size, 0) }
}
