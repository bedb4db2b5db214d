// How a robot's votes and plans meet its name's floor and pledges.
part of robot

fn Robot.follow_or_sit_out(edit self, plan: Candidacy) {
  if plan.term < @floor {
    @publish(Heartbeat { ..@own(), announced_floor: @floor })
  } else {
    @publish(Heartbeat { ..@own(), plan })
    @floor = plan.term
  }
}

fn Robot.pledge(edit self, bid: Candidacy) {
  @pledges[bid.term] = bid.candidate
  @floor = bid.term
}

// Whether its name has backed another candidate in this term, or has already won it. Only a spare
// meets this, since any other robot's latest vote keeps it out of those terms.
fn Robot.breaks_pledge(self, vote: Candidacy) -> Bool {
  @pledges.get(vote.term) is some(backed) and (backed != vote.candidate or backed == @id)
}
