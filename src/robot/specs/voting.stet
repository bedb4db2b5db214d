// The terms in which the claims speak of votes, pledges and the floor.
part of robot

// This robot's name has voted for the bid, and is pledged to it.
pub spec fn backs(robot: Robot, bid: Candidacy) -> Bool {
  robot.commitments.pledges.get(bid.term) == bid.candidate
}

pub spec fn keeps_pledges(before: Robot, after: Robot) -> Bool {
  every term, candidate in before.commitments.pledges {
    after.commitments.pledges.get(term) == candidate
  }
}

// Its floor hasn't fallen, and it has cast no vote and taken up no plan below it.
pub spec fn keeps_to_floor(before: Robot, after: Robot) -> Bool {
  after.commitments.floor >= before.commitments.floor
    and (if after.own().vote is some(vote) {
      before.own().vote == vote or vote.term >= before.commitments.floor
    })
    and (if after.own().plan is some(plan) {
      before.own().plan == plan or plan.term >= before.commitments.floor
    })
}

// It never goes back to an older plan, and its floor rises to any that it takes up. It only passes
// over a newer one that's below its floor, and then it says so.
pub spec fn followed_the_newest(before: Robot, after: Robot, packet: [Frozen<Heartbeat>]) -> Bool {
  plan = after.own().plan
  is_same = plan == before.own().plan
  (is_same or any heard in packet { plan == heard.plan })
    and term_of(plan) >= term_of(before.own().plan)
    and after.commitments.floor == (if is_same { before.commitments.floor } else { term_of(plan) })
    and every author, heard in packet {
      if is_news(before, author, heard.value) and term_of(heard.plan) > term_of(plan) {
        term_of(heard.plan) < before.commitments.floor
          and after.own().announced_floor == before.commitments.floor
      }
    }
}

// A vote for another is pledged. A bid that the robot could still win is in an unpledged term, and
// isn't below its floor, so winning it breaks no pledge and doesn't lower the floor.
spec fn vote_fits(id: RobotId, own: Heartbeat, commitments: Commitments) -> Bool {
  vote = own.vote else return true
  if vote.candidate != id {
    commitments.pledges.get(vote.term) == vote.candidate
  } else {
    vote.term <= term_of(own.plan)
      or (not commitments.pledges.has(vote.term) and vote.term >= commitments.floor)
  }
}

// What a move has to meet, so that the floor doesn't fall and the robot's vote still fits.
spec fn is_allowed(robot: Robot, move: Move) -> Bool {
  floor = robot.commitments.floor
  match move {
    :wait | :sit_out => true
    :vote(bid) => bid.term >= floor
      and (bid.candidate != robot.id or not robot.commitments.pledges.has(bid.term))
    :issue_plan(plan) => plan.term >= floor and robot.own().vote == plan
    :follow(plan) => plan.term >= floor and plan.term > term_of(robot.own().plan)
  }
}
