// The terms in which the claims speak of votes, pledges and the floor.
part of robot

// This robot's name has voted for the bid, and is pledged to it.
pub spec fn backs(robot: Robot, bid: Candidacy) -> Bool {
  robot.pledges.get(bid.term) == bid.candidate
}

pub spec fn keeps_pledges(before: Robot, after: Robot) -> Bool {
  every term, candidate in before.pledges { after.pledges.get(term) == candidate }
}

// Its floor hasn't fallen, and it has cast no vote and taken up no plan below it.
pub spec fn keeps_to_floor(before: Robot, after: Robot) -> Bool {
  after.floor >= before.floor
    and (if after.own().vote is some(vote) {
      before.own().vote == vote or vote.term >= before.floor
    })
    and (if after.own().plan is some(plan) {
      before.own().plan == plan or plan.term >= before.floor
    })
}

// It never goes back to an older plan, and its floor rises to any that it takes up. It only passes
// over a newer one that's below its floor, and then it says so.
pub spec fn followed_the_newest(before: Robot, after: Robot, packet: [Frozen<Heartbeat>]) -> Bool {
  plan = after.own().plan
  is_same = plan == before.own().plan
  (is_same or any heard in packet { plan == heard.plan })
    and term_of(plan) >= term_of(before.own().plan)
    and after.floor == (if is_same { before.floor } else { term_of(plan) })
    and every author, heard in packet {
      if is_news(before, author, heard.value) and term_of(heard.plan) > term_of(plan) {
        term_of(heard.plan) < before.floor and after.own().announced_floor == before.floor
      }
    }
}

// A vote for another is pledged. A bid that the robot could still win is in an unpledged term, and
// isn't below its floor.
pub spec fn is_vote_in_order(robot: Robot) -> Bool {
  vote = robot.own().vote else return true
  if vote.candidate != robot.id {
    backs(robot, vote)
  } else {
    vote.term <= term_of(robot.own().plan)
      or (not robot.pledges.has(vote.term) and vote.term >= robot.floor)
  }
}
