// The terms in which the claims speak of votes, plans, pledges and the floor.
part of robot

// What holds at every step.

// This robot's name has voted for the bid, and is pledged to it.
pub spec fn backs(robot: Robot, bid: Candidacy) -> Bool {
  robot.commitments.pledges.get(bid.term) == bid.candidate
}

pub spec fn keeps_pledges(before: Robot, after: Robot) -> Bool {
  every term, candidate in before.commitments.pledges {
    after.commitments.pledges.get(term) == candidate
  }
}

// Its floor hasn't fallen, and it has cast no vote and taken up no plan below it.
pub spec fn keeps_to_floor(before: Robot, after: Robot) -> Bool {
  floor = before.commitments.floor
  after.commitments.floor >= floor
    and (if after.own().vote is some(vote) { before.own().vote == vote or vote.term >= floor })
    and (if after.own().plan is some(plan) { before.own().plan == plan or plan.term >= floor })
}

// A vote for another is pledged. A bid that the robot could still win is in an unpledged term, and
// isn't below its floor, so winning it breaks no pledge and doesn't lower the floor.
spec fn vote_fits(id: RobotId, own: Heartbeat, commitments: Commitments) -> Bool {
  vote = own.vote else return true
  if vote.candidate != id {
    commitments.pledges.get(vote.term) == vote.candidate
  } else {
    vote.term <= term_of(own.plan)
      or (not commitments.pledges.has(vote.term) and vote.term >= commitments.floor)
  }
}

// What a move has to meet, so that the floor doesn't fall and the robot's vote still fits.
spec fn is_allowed(robot: Robot, move: Move) -> Bool {
  floor = robot.commitments.floor
  match move {
    :wait | :sit_out => true
    :vote(bid) => bid.term >= floor
      and (bid.candidate != robot.id or not robot.commitments.pledges.has(bid.term))
    :issue_plan(plan) => plan.term >= floor and robot.own().vote == plan
    :follow(plan) => plan.term >= floor and plan.term > term_of(robot.own().plan)
  }
}

// What a packet does.

// It never goes back to an older plan, and its floor rises to any that it takes up. It only passes
// over a newer one that's below its floor, and then it says so.
pub spec fn followed_the_newest(before: Robot, after: Robot, packet: [Frozen<Heartbeat>]) -> Bool {
  plan = after.own().plan
  is_same = plan == before.own().plan
  (is_same or any heard in packet { plan == heard.plan })
    and term_of(plan) >= term_of(before.own().plan)
    and after.commitments.floor == (if is_same { before.commitments.floor } else { term_of(plan) })
    and every author, heard in packet {
      if is_news(before, author, heard.value) and term_of(heard.plan) > term_of(plan) {
        term_of(heard.plan) < before.commitments.floor
          and after.own().announced_floor == before.commitments.floor
      }
    }
}

// What a beat does.

// Any new vote is for the robot that it prefers, and is in a later term than its last.
pub spec fn voted_for_its_favorite(before: Robot, after: Robot) -> Bool {
  vote = after.own().vote
  vote == before.own().vote
    or (term_of(vote) > term_of(before.own().vote) and vote?.candidate == after.preferred())
}

// Any new plan is its own and is newer than its last, and it had heard a majority vote for it.
pub spec fn won_by_a_majority(before: Robot, after: Robot) -> Bool {
  after.own().plan == before.own().plan
    or (after.own().plan is some(plan)
      and plan.candidate == after.id
      and after.preferred() == after.id
      and plan.term > term_of(before.own().plan)
      and 2 * before.tally.heartbeats.count(each => each.vote == plan) > after.watches.size)
}

// Its floor rises to the term of a win, or of a vote for another, and for nothing else.
pub spec fn raised_floor_by_backing(before: Robot, after: Robot) -> Bool {
  own = after.own()
  after.commitments.floor
    == if own.plan != before.own().plan {
      term_of(own.plan)
    } else if own.vote != before.own().vote and own.vote?.candidate != after.id {
      term_of(own.vote)
    } else {
      before.commitments.floor
    }
}

// It votes against no pledge, and makes none without a vote. It doesn't win a term that was pledged
// already, and it pledges any that it does win.
pub spec fn pledged_by_voting(before: Robot, after: Robot) -> Bool {
  own = after.own()
  pledged = before.commitments.pledges
  (if own.vote is some(vote) and own.vote != before.own().vote {
    not pledged.has(vote.term) or backs(before, vote)
  })
    and (every term, candidate in after.commitments.pledges {
      pledged.get(term) == candidate or own.vote == Candidacy { term, candidate }
    })
    and if own.plan is some(plan) and own.plan != before.own().plan {
      backs(after, plan) and not pledged.has(plan.term)
    }
}
