// All of the robots, and the packets that are in the water between them. The claims here hold
// however a driver calls it, so they hold on any network: it may deliver a packet to any robot at
// any time, any number of times or never, and restart or replace any robot.
part proofs/fleet

import ./heartbeat { Candidacy, Heartbeat, Packet, RobotId, term_of }
import ./never_going_back { backers_refuse, has_ruled, is_shut_out }
import ./robot { Robot, Settings, accusations_allowed, accused_on_hearing, accused_the_late, backs }

pub type PacketId = Size

pub type Fleet {
  pub readonly robots: List<Robot>,
  pub readonly wins: List<Candidacy> = [],  // Every plan that has been issued, in order.
  pub readonly packets: Map<PacketId, Packet> = Map(),
  next_packet: PacketId = 0,
  // Every vote that each robot has cast since it was launched, by id.
  votes_cast: ProofOnly<List<List<Candidacy>>>,
  // The highest term whose plan each name has ever followed, by id.
  highest_followed: ProofOnly<List<Int>>,
}
  // The fleet's shape.
  claim @votes_cast.size == @robots.size and @highest_followed.size == @robots.size
  claim every id, robot in @robots { robot.id == id and robot.watches.size == @robots.size }

  // Nothing is made up: whatever a robot knows or a packet carries, its author really said.
  claim every robot in @robots { is_genuine(robot.tally.heartbeats, @robots, @wins) }
  claim every _, packet in @packets { is_genuine(packet, @robots, @wins) }

  // One vote and one winner in a term.
  //
  // No robot votes for two candidates in one term, even across a restart.
  claim every id, votes in @votes_cast { is_one_per_term(votes, @robots[id].own().vote) }
  claim every id, votes in @votes_cast {
    if @robots[id].own().vote is some(vote) { votes.has(vote) }
  }
  // Each plan had the votes of a majority, and no spare has gone back on one of them.
  claim every win in @wins { has_majority(@robots, win) }
  // No plan is issued twice, even by a spare that hasn't heard of it.
  claim every win in @wins { @wins.count(each => each == win) == 1 }
  claim every win in @wins {
    win.candidate < @robots.size and backs(@robots[win.candidate], win)
  }

  // Never going back. The steps are those of the outline in never_going_back.stet.
  //
  // A name never takes up a plan in a lower term than one that it has followed, even across a swap.
  claim every id, robot in @robots {
    if robot.own().plan is some(plan) { plan.term == @highest_followed[id] }
  }
  claim every method {
    @robots.size == old @robots.size
      and every id, term in old @highest_followed { @highest_followed[id] >= term }
  }
  // Step 1: a name's floor is at or above each term that it has followed.
  claim every id, robot in @robots { robot.commitments.floor >= @highest_followed[id] }
  // Step 2: a plan that's issued after one of a higher term can never be followed by a majority.
  claim every later, win in @wins {
    every earlier in 0..later { @wins[earlier].term <= win.term or is_shut_out(@robots, win) }
  }
  // Step 4: once a plan has ruled, nothing undoes that, since no floor falls and no win is lost.
  claim every method {
    every plan: Candidacy {
      if has_ruled(old self, plan) { has_ruled(self, plan) }
    }
  }

spec fn is_one_per_term(votes: [Candidacy], latest: Candidacy?) -> Bool {
  every vote in votes {
    vote.term <= term_of(latest)
      and every other in votes { other.term != vote.term or other == vote }
  }
}

spec fn with_plan_of(highest_followed: [Int], robot: Robot) -> [Int] {
  highest = highest_followed.get(robot.id) else return highest_followed
  highest_followed.with_item_at(robot.id, max(highest, term_of(robot.own().plan)))
}

spec fn has_majority(robots: [Robot], bid: Candidacy) -> Bool {
  2 * robots.count(voter => backs(voter, bid)) > robots.size
}

spec fn is_genuine(heartbeats: [Frozen<Heartbeat>], robots: [Robot], wins: [Candidacy]) -> Bool {
  heartbeats.size == robots.size
    and every author, each in heartbeats { is_backed(each.value, robots[author], wins) }
}

// A vote for another was cast and pledged, the plan was won, and the accusations have been made.
spec fn is_backed(said: Heartbeat, author: Robot, wins: [Candidacy]) -> Bool {
  own = author.own()
  (if said.vote is some(vote) { vote.candidate == author.id or backs(author, vote) })
    and (if said.plan is some(plan) { wins.has(plan) })
    and said.accusations.size == own.accusations.size
    and every accused, count in said.accusations { count <= own.accusations[accused] }
}

pub fn Fleet.new(size: Size, settings: Settings) -> Fleet {
  claim result.robots.size == size and result.wins.is_empty()
  claim every robot in result.robots { robot.settings == settings }

  Fleet {
    robots: List.filled_by(size, id => Robot.new(id, size, settings)),
    votes_cast: proof_only(range_list(0, size).map(_ => [])),
    highest_followed: proof_only(range_list(0, size).map(_ => 0)),
  }
}

// Has a robot broadcast. Its packet can be delivered until it's discarded.
pub fn Fleet.beat(edit self, id: RobotId, now: Duration) -> PacketId {
  require id < @robots.size

  claim only_changed(old @robots, @robots, id)
  claim accused_the_late((old @robots)[id], @robots[id], now)

  spec before = self
  followed = @robots[id].own().plan
  packet = @robots[id].beat(now)
  own = @robots[id].own()
  if own.vote is some(vote) {
    @votes_cast = proof_only(@votes_cast.with_item_at(id, @votes_cast[id] + [vote]))
  }

  @highest_followed = proof_only(with_plan_of(@highest_followed, @robots[id]))
  if own.plan is some(plan) and own.plan != followed {
    proof known_votes_were_cast(before.robots[id].tally.heartbeats, @robots, plan)

    // If a higher term has been won already, those who voted for that have floors above this plan.
    prove not @wins.has(plan)
    prove every win in @wins { win.term <= plan.term or is_shut_out(@robots, plan) } by {
      if win.term > plan.term { backers_refuse(before.robots, @robots, win, plan) }
    }

    @wins.push(plan)
  }

  prove every win in @wins { has_majority(@robots, win) } by {
    majority_lasts(before.robots, @robots, win)
  }

  @packets[@next_packet] = packet
  @next_packet += 1
  @next_packet - 1
}

pub fn Fleet.deliver(edit self, packet: PacketId, receiver: RobotId, now: Duration) {
  require receiver < @robots.size, @packets.has(packet)

  claim only_changed(old @robots, @robots, receiver)
  claim accused_on_hearing((old @robots)[receiver], @robots[receiver], @packets[packet], now)

  @robots[receiver].hear(@packets[packet], now)
  @highest_followed = proof_only(with_plan_of(@highest_followed, @robots[receiver]))
}

pub fn Fleet.discard(edit self, packet: PacketId) {
  claim @robots == old @robots

  _ = @packets.swap_remove(packet)
}

// Has a robot count the deadlines that have passed, as it must before it crashes, restarts or is
// replaced.
pub fn Fleet.accuse_the_late(edit self, id: RobotId, now: Duration) {
  require id < @robots.size

  claim only_changed(old @robots, @robots, id)
  claim accused_the_late((old @robots)[id], @robots[id], now)
  claim every accused in 0..@robots.size {
    made_against(@robots, accused)
      == made_against(old @robots, accused) + accusations_allowed((old @robots)[id], accused, now)
  }

  @robots[id].accuse_the_late(now)
}

pub fn Fleet.restart(edit self, id: RobotId, now: Duration) {
  require id < @robots.size

  claim only_changed(old @robots, @robots, id)

  // It counts once against the robot that restarted, and not against any other.
  claim every accused in 0..@robots.size {
    made_against(@robots, accused) == made_against(old @robots, accused) + Int(accused == id)
  }

  @robots[id].restart(now)
}

// Launches a spare under this robot's name.
pub fn Fleet.replace(edit self, id: RobotId, now: Duration) {
  require id < @robots.size

  claim only_changed(old @robots, @robots, id)

  // It counts once against that name, and takes no accusation away from any.
  claim every accused in 0..@robots.size {
    made_against(@robots, accused) == made_against(old @robots, accused) + Int(accused == id)
  }

  @robots[id] = @robots[id].spare(now)
  @votes_cast = proof_only(@votes_cast.with_item_at(id, []))
}

// How many accusations have really been made against a robot, whoever has heard of them.
pub fn Fleet.accusations_against(self, accused: RobotId) -> Int {
  require accused < @robots.size

  claim result == made_against(@robots, accused)

  @robots.sum(accuser => accuser.own().accusations[accused])
}

// How many accusations against a robot have been excused, by anyone.
pub fn Fleet.excused_against(self, accused: RobotId) -> Int {
  require accused < @robots.size

  @robots.sum(accuser => accuser.excused[accused])
}

pub spec fn made_against(robots: [Robot], accused: Int) -> Int {
  robots.sum(accuser => accuser.own().accusations.get(accused) else 0)
}

pub spec fn only_changed(before: [Robot], after: [Robot], id: Int) -> Bool {
  after.size == before.size
    and every other, robot in before { other == id or after[other] == robot }
}

// The rules that users rely on, which follow from the claims on Fleet.

// At most one robot wins a majority in any numbered term.
pub proof fn one_winner_in_a_term(fleet: Fleet, first: Candidacy, second: Candidacy) {
  require fleet.wins.has(first), fleet.wins.has(second), first.term == second.term

  claim first.candidate == second.candidate

  // Two majorities share a name, and that name has only one pledge in the term.
  counts_overlap(fleet.robots, voter => backs(voter, first), voter => backs(voter, second))
}

// A robot only follows a plan that was issued with the votes of a majority.
pub proof fn plans_have_a_majority(fleet: Fleet, id: RobotId) {
  require id < fleet.robots.size

  claim if fleet.robots[id].own().plan is some(plan) {
    fleet.wins.has(plan) and has_majority(fleet.robots, plan)
  }
}

// No robot's count of another is above the number of accusations that were really made.
pub proof fn counts_are_never_inflated(fleet: Fleet, id: RobotId, accused: RobotId) {
  require id < fleet.robots.size, accused < fleet.robots.size

  claim fleet.robots[id].tally.counts[accused] <= made_against(fleet.robots, accused)
}
