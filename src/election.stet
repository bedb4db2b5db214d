// The whole rule for when a robot stands, votes, issues a plan, follows one or sits out. No timer
// is needed, since each heartbeat repeats its author's vote until it casts another.
import ./heartbeat { Candidacy, Heartbeat, RobotId, term_of }

pub type Move =
  | wait
  | vote(Candidacy)
  | issue_plan(Candidacy)
  | follow(Candidacy)
  | sit_out  // It's barred from a vote or a plan, and announces its floor instead.

// What binds a name, and so outlasts both a restart and a swap.
pub type Commitments {
  // Whom the name has backed in each term, by a vote for another or by a win of its own. A spare is
  // bound by these, or it could make up a second majority in a term.
  pub readonly pledges: Map<Size, RobotId> = Map(),
  // The latest term in which the name has voted for another, won, or followed a plan. It casts no
  // vote and takes up no plan below this, so the fleet can't go back to an older one.
  pub readonly floor: Size = 0,
}
  claim every term, _ in @pledges { term <= @floor }

pub fn Commitments.new() -> Commitments { Commitments {} }

pub fn Commitments.pledge(edit self, bid: Candidacy) {
  proved require bid.term >= @floor

  @raise_floor(bid.term)
  @pledges[bid.term] = bid.candidate
}

// This can't lower the floor, since no move is made in a term below it. Each caller proves that.
pub fn Commitments.raise_floor(edit self, term: Size) {
  proved require term >= @floor

  @floor = term
}

// A majority is of the whole fleet, including the robots that are down or unheard.
pub fn is_majority(robots: Int, fleet_size: Size) -> Bool {
  claim result == (2 * robots > fleet_size)

  robots > fleet_size / 2
}

// What a robot does at a beat. `known` has the latest heartbeat of each robot, including this one.
pub fn next_move(
  id: RobotId,
  preferred: RobotId,
  hears_majority: Bool,
  known: [Frozen<Heartbeat>],
  commitments: Commitments,
) -> Move {
  require id < known.size, preferred < known.size

  // A robot only votes for the one it prefers, and in a later term than it last voted in.
  claim if result is :vote(vote) {
    vote.candidate == preferred and vote.term > term_of(known[id].vote)
  }

  // It casts no vote below its floor. In a pledged term, it can only repeat a vote for another.
  claim if result is :vote(vote) {
    vote.term >= commitments.floor
      and if commitments.pledges.get(vote.term) is some(backed) {
        backed == preferred and backed != id
      }
  }

  // It only issues a plan of its own, with a majority's votes, and once in a term.
  claim if result is :issue_plan(plan) {
    plan.candidate == id and preferred == id and plan.term > term_of(known[id].plan)
  }

  claim if result is :issue_plan(plan) { known[id].vote == plan }
  claim if result is :issue_plan(plan) { 2 * known.count(each => each.vote == plan) > known.size }

  wanted = if preferred == id {
    campaign(id, hears_majority, known)
  } else {
    support(id, preferred, known)
  }

  if wanted is :vote(vote) and is_barred(id, vote, commitments) { :sit_out } else { wanted }
}

// What a robot does about the newest plan that a packet has brought, if there is one.
pub fn move_on_hearing(
  offered: Candidacy?,
  followed: Candidacy?,
  commitments: Commitments,
) -> Move {
  plan = offered else return :wait
  if plan.term <= term_of(followed) { return :wait }
  if plan.term < commitments.floor { :sit_out } else { :follow(plan) }
}

// A robot can't vote below its floor, or in a term in which its name has backed another candidate
// or has already won. Only a spare meets such a pledge, since any other robot's latest vote keeps
// it out of those terms.
fn is_barred(id: RobotId, vote: Candidacy, commitments: Commitments) -> Bool {
  vote.term < commitments.floor
    or (commitments.pledges.get(vote.term) is some(backed)
      and (backed != vote.candidate or backed == id))
}

fn support(id: RobotId, preferred: RobotId, known: [Frozen<Heartbeat>]) -> Move {
  bid = known[preferred].vote else return :wait
  if bid.candidate == preferred and bid.term > term_of(known[id].vote) { :vote(bid) } else { :wait }
}

fn campaign(id: RobotId, hears_majority: Bool, known: [Frozen<Heartbeat>]) -> Move {
  own = known[id]

  // A leader is done, unless some robot's floor may be keeping it from the plan.
  if own.plan is some(plan) and plan.candidate == id {
    if not known.any(each => each.announced_floor > plan.term) { return :wait }
  }

  if own.vote is some(bid) and bid.candidate == id and bid.term > term_of(own.plan) {
    if is_majority(known.count(each => each.vote == bid), known.size) { return :issue_plan(bid) }
    if not known.any(each => is_committed_elsewhere(each.value, bid)) { return :wait }
  }

  // A robot that's cut off couldn't collect the votes, and one that has just restarted doesn't know
  // the counts yet. Either would only use up a term.
  if not hears_majority { return :wait }
  :vote(Candidacy { term: latest_term(known) + 1, candidate: id })
}

// Whether this heartbeat's author can no longer be expected to vote for the bid.
fn is_committed_elsewhere(voter: Heartbeat, bid: Candidacy) -> Bool {
  voter.vote != bid and term_to_exceed(voter) >= bid.term
}

// A bid has to be in a later term than this, to be sure of a chance at this voter. It won't vote
// again in the term of its latest vote. If it has sat out, it won't vote below the floor that it
// announced, and its name may be pledged in the floor's own term.
fn term_to_exceed(voter: Heartbeat) -> Size { max(term_of(voter.vote), voter.announced_floor) }

fn latest_term(known: [Frozen<Heartbeat>]) -> Size {
  claim every each in known {
    term_of(each.vote) <= result and each.announced_floor <= result and term_of(each.plan) <= result
  }

  var latest: Size = 0
  for each in known {
    latest = max(latest, max(term_to_exceed(each.value), term_of(each.plan)))
  }

  latest
}
