// When a robot stands, votes and issues a plan. No timer is needed, since each heartbeat repeats
// its author's vote until it casts another.
import ./heartbeat { Candidacy, Heartbeat, RobotId, term_of }

pub type Move = wait | vote(Candidacy) | issue_plan(Candidacy)

// A majority is of the whole fleet, including the robots that are down or unheard.
pub fn is_majority(robots: Int, fleet_size: Size) -> Bool {
  claim result == (2 * robots > fleet_size)

  robots > fleet_size / 2
}

// `known` has the latest heartbeat of each robot, including this one.
pub fn next_move(
  id: RobotId,
  preferred: RobotId,
  hears_majority: Bool,
  known: [Frozen<Heartbeat>],
) -> Move {
  require id < known.size, preferred < known.size

  // A robot only votes for the one it prefers, and in a later term than it last voted in.
  claim if result is :vote(vote) {
    vote.candidate == preferred and vote.term > term_of(known[id].vote)
  }

  // It only issues a plan of its own, with a majority's votes, and once in a term.
  claim if result is :issue_plan(plan) {
    plan.candidate == id and preferred == id and plan.term > term_of(known[id].plan)
  }

  claim if result is :issue_plan(plan) { known[id].vote == plan }
  claim if result is :issue_plan(plan) { 2 * known.count(each => each.vote == plan) > known.size }

  if preferred == id { campaign(id, hears_majority, known) } else { support(id, preferred, known) }
}

fn support(id: RobotId, preferred: RobotId, known: [Frozen<Heartbeat>]) -> Move {
  bid = known[preferred].vote else return :wait
  if bid.candidate == preferred and bid.term > term_of(known[id].vote) { :vote(bid) } else { :wait }
}

fn campaign(id: RobotId, hears_majority: Bool, known: [Frozen<Heartbeat>]) -> Move {
  own = known[id]

  // A leader is done, unless some robot's floor may be keeping it from the plan.
  if own.plan is some(plan) and plan.candidate == id {
    if not known.any(each => each.announced_floor > plan.term) { return :wait }
  }

  if own.vote is some(bid) and bid.candidate == id and bid.term > term_of(own.plan) {
    if is_majority(known.count(each => each.vote == bid), known.size) { return :issue_plan(bid) }
    if not known.any(each => is_committed_elsewhere(each.value, bid)) { return :wait }
  }

  // A robot that's cut off couldn't collect the votes, and one that has just restarted doesn't know
  // the counts yet. Either would only use up a term.
  if not hears_majority { return :wait }
  :vote(Candidacy { term: latest_term(known) + 1, candidate: id })
}

// Whether this heartbeat's author can no longer be expected to vote for the bid.
fn is_committed_elsewhere(voter: Heartbeat, bid: Candidacy) -> Bool {
  voter.vote != bid and term_to_exceed(voter) >= bid.term
}

// A bid has to be in a later term than this, to be sure of a chance at this voter. It won't vote
// again in the term of its latest vote. If it has sat out, it won't vote below the floor that it
// announced, and its name may be pledged in the floor's own term.
fn term_to_exceed(voter: Heartbeat) -> Size { max(term_of(voter.vote), voter.announced_floor) }

fn latest_term(known: [Frozen<Heartbeat>]) -> Size {
  claim every each in known {
    term_of(each.vote) <= result and each.announced_floor <= result and term_of(each.plan) <= result
  }

  var latest: Size = 0
  for each in known {
    latest = max(latest, max(term_to_exceed(each.value), term_of(each.plan)))
  }

  latest
}
