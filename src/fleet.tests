import random
import ./election
import ./samples { SmallMargin }

// The model gives each accusation an identity, and has robots pass around sets of them.
data Accusation { accuser: RobotId, accused: RobotId, serial: Int }

type Model {
  known: List<Set<Accusation>>,  // By robot.
  packets: List<(PacketId, Set<Accusation>)> = [],
  votes: Map<(RobotId, Size), RobotId> = Map(),  // The candidate, by voter and term.
  followed: List<Size>,  // The highest term whose plan each name has followed.
  ruling: Candidacy? = none,  // The last plan that a majority followed.
}

// Nobody is left to win by the bids that a robot hadn't won when it was replaced.
fn Model.withdraw_bids(edit self, id: RobotId, wins: [Candidacy]) {
  @votes.retain((key, candidate) => {
    key.0 != id or candidate != id or wins.has(Candidacy { term: key.1, candidate })
  })
}

// Notes the accusations and the vote that a robot has just made.
fn Model.observe(edit self, actor: Robot) {
  for accused, count in actor.own().accusations {
    for serial in 0..count {
      @known[actor.id].add(Accusation { accuser: actor.id, accused, serial })
    }
  }

  if actor.own().vote is some(vote) {
    expect @votes.get_or_insert((actor.id, vote.term), vote.candidate) == vote.candidate
  }
}

fn Model.check(self, fleet: Fleet, actor: Robot) {
  size = fleet.robots.size
  counts = List.filled_by(size, id => @known[actor.id].count(each => each.accused == id))
  expect actor.tally.counts == counts
  expect actor.preferred() == List.filled_by(size, id => (counts[id], id)).sorted()[0].1

  if actor.own().plan is some(plan) {
    voters = @votes.count((key, candidate) => key.1 == plan.term and candidate == plan.candidate)
    expect 2 * voters > size
  }

  expect Set.of(fleet.wins.map(win => win.term)).size == fleet.wins.size
}

// A plan can only be stable while a majority follows it, so this asks more than the charts would.
fn Model.check_no_going_back(edit self, fleet: Fleet, actor: Robot) {
  plan = actor.own().plan else return
  expect plan.term >= @followed[actor.id]
  @followed[actor.id] = plan.term

  if 2 * fleet.robots.count(each => each.own().plan == plan) <= fleet.robots.size { return }
  if @ruling is some(earlier) {
    expect plan.term >= earlier.term
    expect fleet.wins.find(plan) is some(issued) and fleet.wins[..=issued].has(earlier)
  }

  @ruling = plan
}

fn Model.floor(self, id: RobotId) -> Size {
  var floor = @followed[id]  // This covers its wins, since a winner follows its own plan.
  for (voter, term), candidate in @votes {
    if voter == id and candidate != id { floor = max(floor, term) }
  }

  floor
}

// The robot takes up the newest plan that's news to it, or sits out if that's below its floor.
fn Model.check_hearing(self, before: Robot, after: Robot, packet: Packet) {
  var expected = copy before.own(), offered = List<Candidacy>()
  for author, heard in packet {
    is_news = author != before.id and heard.sequence > before.tally.heartbeats[author].sequence
    if is_news and heard.plan is some(plan) { offered.push(plan) }
  }

  floor = @floor(before.id)
  if offered.max_by(plan => plan.term) is some(plan) and plan.term > term_of(expected.plan) {
    if plan.term < floor { expected.announced_floor = floor } else { expected.plan = plan }
  }

  expect after.own().plan == expected.plan
    and after.own().announced_floor == expected.announced_floor
}

// The robot casts the vote that it wants to, or sits out if its floor or a pledge forbids that.
fn Model.check_voting(self, before: Robot, after: Robot) {
  id = before.id
  var expected = copy before.own()
  known = before.tally.heartbeats

  // This asks for the move of a name that nothing binds, so that the model decides what's barred.
  unbound = election.Commitments.new()
  wanted = election.next_move(id, after.preferred(), after.hears_majority(), known, unbound)
  if wanted is :vote(vote) {
    floor = @floor(id)
    breaks_pledge =
      @votes.get((id, vote.term)) is some(backed) and (backed != vote.candidate or backed == id)
    if vote.term < floor or breaks_pledge {
      expected.announced_floor = floor
    } else {
      expected.vote = vote
    }
  }

  expect after.own().vote == expected.vote
    and after.own().announced_floor == expected.announced_floor
}

// From here every packet reaches every robot, and they must all come to follow one leader's plan.
fn check_recovery(take fleet: Fleet, now: Duration) {
  for _ in 0..10 {
    for sender in 0..fleet.robots.size {
      packet = fleet.beat(sender, now)
      for receiver in 0..fleet.robots.size { fleet.deliver(packet, receiver, now) }
    }
  }

  expect fleet.robots[0].own().plan is some(plan)
    and fleet.robots.all(each => each.own().plan == plan and each.preferred() == plan.candidate)
}

type Step = restart | replace | beat | deliver_any | deliver_recent

// Each roll is 1% of the steps. Swaps take the place of half of the restarts and a few beats.
table step_for(roll: Int, has_spares: Bool) -> Step {
  0       | _     => :restart
  1       | false => :restart
  1..=5   | true  => :replace
  2..=5   | false => :beat
  6..=39  | _     => :beat
  40..=49 | _     => :deliver_any
  _       | _     => :deliver_recent
}

// Lets the robots act in a random order, while packets are lost, repeated and delivered late. Now
// and then, it checks that they could recover. Returns the number of terms that were won.
fn run_against_model(
  seed: Int,
  size: Size,
  when_cut_off: robot.Blame,
  margin: robot.Margin? = none,
  has_spares: Bool = false,
) -> Int {
  var rng = random.new(seed), now = 0s
  var fleet = Fleet.new(size, Settings { timeout: 2s, timeout_step: 100ms, when_cut_off, margin })
  var model = Model { known: List.filled(size, Set<Accusation>()), followed: List.filled(size, 0) }
  for count in 1..=2000 {
    now += rng.below(100) * 1ms
    id = rng.below(size)
    step = step_for(rng.below(100), has_spares)
    before = fleet.robots[id]
    if step is :replace {
      fleet.replace(id, now)
      model.known[id].clear()
      model.withdraw_bids(id, fleet.wins)
      expect fleet.robots[id].own().vote is none and fleet.robots[id].own().plan is none
    } else if step is :restart {
      fleet.restart(id, now)
      model.known[id].clear()
    } else if step is :beat or model.packets.is_empty() {
      packet = fleet.beat(id, now)
      model.check_voting(before, fleet.robots[id])
      model.observe(fleet.robots[id])
      model.packets.push((packet, model.known[id]))
    } else {
      sent = model.packets.size
      age = rng.below(if step is :deliver_any { sent } else { min(sent, 4) })
      (packet, carried) = model.packets[sent - 1 - age]
      fleet.deliver(packet, id, now)
      model.check_hearing(before, fleet.robots[id], fleet.packets[packet])
      model.known[id].add_all(carried)
    }

    model.observe(fleet.robots[id])
    model.check(fleet, fleet.robots[id])
    model.check_no_going_back(fleet, fleet.robots[id])
    expect fleet.robots[id].commitments.floor == model.floor(id)
    if count % 100 == 0 { check_recovery(fleet, now) }
  }

  fleet.wins.size
}

type SmallFleet = Size where 1 <= it <= 6

test "on a hostile network, counts and votes match the model" (
  seed: Int,
  size: SmallFleet,
  blame: robot.Blame,
) {
  _ = run_against_model(seed, size, blame)
}

test "on a hostile network with a margin, counts and votes match the model" (
  seed: Int,
  size: SmallFleet,
  blame: robot.Blame,
  margin: SmallMargin,
) {
  _ = run_against_model(seed, size, blame, margin)
}

test "on a hostile network with spares, counts and votes match the model, and no term is won twice" (
  seed: Int,
  size: SmallFleet,
  blame: robot.Blame,
) {
  _ = run_against_model(seed, size, blame, has_spares: true)
}

test "the runs on a hostile network have many elections in them" {
  expect List.filled_by(10, seed => run_against_model(seed, 4, :accuse_others)).sum() >= 20
  expect List
      .filled_by(10, seed => run_against_model(seed, 3, :accuse_others, has_spares: true))
      .sum()
    >= 20
}
