fn bid(term: Size, candidate: RobotId) -> Candidacy { Candidacy { term, candidate } }

// The heartbeats of robots that have cast these votes, and all follow one plan.
fn voted(votes: [Candidacy?], plan: Candidacy? = none) -> List<Frozen<Heartbeat>> {
  votes.map(vote => Frozen.of(Heartbeat { ..heartbeat.blank(votes.size), vote, plan }))
}

// The move of a robot whose name has no floor and no pledges.
fn unbound_move(
  id: RobotId,
  preferred: RobotId,
  hears_majority: Bool,
  known: [Frozen<Heartbeat>],
) -> Move {
  next_move(id, preferred, hears_majority, known, Commitments {})
}

test "a robot that prefers itself stands above every term it knows, if it hears a majority" {
  expect unbound_move(0, 0, true, voted([none, none, none])) == :vote(bid(1, 0))
  expect unbound_move(0, 0, true, voted([bid(2, 1), bid(7, 2), none])) == :vote(bid(8, 0))
  expect unbound_move(0, 0, true, voted([bid(2, 0), none, none], bid(4, 1))) == :vote(bid(5, 0))
  expect unbound_move(0, 0, false, voted([none, none, none])) == :wait
}

test "a robot votes once in a term, for the one it prefers, if that one is standing" {
  expect unbound_move(2, 0, true, voted([bid(1, 0), bid(2, 1), none])) == :vote(bid(1, 0))
  expect unbound_move(2, 0, true, voted([bid(1, 0), bid(1, 1), bid(1, 1)])) == :wait
  expect unbound_move(2, 0, true, voted([bid(1, 1), bid(1, 1), none])) == :wait
}

test "half of the votes aren't enough" {
  mine = bid(1, 0)
  expect unbound_move(0, 0, true, voted([mine, mine, none, none])) == :wait
  expect unbound_move(0, 0, true, voted([mine, mine, mine, none])) == :issue_plan(mine)
}

test "votes from an earlier term don't count" {
  expect unbound_move(0, 0, true, voted([bid(2, 0), bid(1, 0), bid(1, 0)])) == :wait
}

test "a split vote is settled in a new term" {
  expect unbound_move(0, 0, true, voted([bid(1, 0), bid(1, 1), bid(1, 1)])) == :vote(bid(2, 0))
}

test "a leader doesn't stand again because of a bid that hasn't won" {
  mine = bid(1, 0)
  expect unbound_move(0, 0, true, voted([mine, mine, bid(9, 2)], plan: mine)) == :wait
}

test "a robot that no longer prefers itself doesn't use its majority" {
  mine = bid(1, 0)
  expect unbound_move(0, 1, true, voted([mine, mine, mine])) == :wait
}

test "a candidate stands again once a voter has gone on to a later term" {
  expect unbound_move(0, 0, true, voted([bid(1, 0), bid(3, 1), none])) == :vote(bid(4, 0))
}

test "a candidate stands again above the terms that a robot sits out, unless it has won" {
  mine = bid(2, 0)
  sitter = Frozen.of(Heartbeat { ..heartbeat.blank(3), announced_floor: 5 })
  expect unbound_move(0, 0, true, voted([mine, none, none])[..2] + [sitter]) == :vote(bid(6, 0))
  expect unbound_move(0, 0, true, voted([mine, mine, none])[..2] + [sitter]) == :issue_plan(mine)
  expect unbound_move(0, 0, true, voted([bid(6, 0), none, none])[..2] + [sitter]) == :wait
}

test "a leader campaigns again once any robot, even itself, sits out above its plan's term" {
  mine = bid(2, 0)
  sitter = each(0, 2)
  for (votes, announced_floor, hears_majority, move) in [
    ([mine, mine], 2, true, Move.wait),
    ([mine, mine], 3, true, Move.vote(bid(4, 0))),
    ([mine, mine], 3, false, Move.wait),
    ([bid(4, 0), mine], 3, true, Move.wait),
    ([bid(4, 0), bid(4, 0)], 3, true, Move.issue_plan(bid(4, 0))),
  ] {
    var known = voted([votes[0], votes[1], none], plan: mine)
    known[sitter] = Frozen.of(Heartbeat { ..known[sitter].value, announced_floor })
    expect unbound_move(0, 0, hears_majority, known) == move
  }
}

test "a robot sits out a vote that's below its floor, or that would break a pledge" {
  standing = voted([bid(2, 0), none, none])
  expect next_move(2, 0, true, standing, Commitments { floor: 2 }) == :vote(bid(2, 0))
  expect next_move(2, 0, true, standing, Commitments { floor: 3 }) == :sit_out

  for (backed, move) in [(0, Move.vote(bid(2, 0))), (1, Move.sit_out), (2, Move.sit_out)] {
    var commitments = Commitments {}
    commitments.pledge(bid(2, backed))
    expect next_move(2, 0, true, standing, commitments) == move
  }
}

test "a robot follows a plan that's newer than its own, or sits out if that's below its floor" {
  commitments = Commitments { floor: 3 }
  expect move_on_hearing(none, bid(1, 0), commitments) == :wait
  expect move_on_hearing(bid(1, 0), bid(1, 0), commitments) == :wait
  expect move_on_hearing(bid(2, 1), bid(1, 0), commitments) == :sit_out
  expect move_on_hearing(bid(3, 1), bid(1, 0), commitments) == :follow(bid(3, 1))
}
