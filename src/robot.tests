const settings = Settings { timeout: 5s, timeout_step: 2s }

fn fleet_of(size: Size) -> List<Robot> { List.filled_by(size, id => Robot.new(id, size, settings)) }

// One robot broadcasts, and these others hear it at once.
fn send(edit robots: List<Robot>, from: RobotId, to: [RobotId], now: Duration) {
  packet = robots[from].beat(now)
  for receiver in to { robots[receiver].hear(packet, now) }
}

test "a relayed heartbeat meets a deadline, and a silent robot is accused" {
  var robots = fleet_of(4)
  send(edit robots, 0, [1], 3s)
  send(edit robots, 1, [2], 4s)
  send(edit robots, 2, [], 6s)
  expect robots[2].tally.counts == [0, 0, 0, 1]
}

test "an old heartbeat that's relayed again doesn't meet a deadline" {
  var robots = fleet_of(3)
  send(edit robots, 0, [1], 1s)
  for second in 2..=8 { send(edit robots, 1, [2], second * 1s) }
  expect robots[2].own().accusations == [1, 0, 0]
}

test "an accusation that arrives by three routes counts once" {
  var robots = fleet_of(5)
  send(edit robots, 1, [2, 3, 4], 6s)
  send(edit robots, 2, [4], 6s)
  send(edit robots, 3, [4], 6s)

  // Robots 1 to 4 have each accused robot 0 once.
  expect robots[4].tally.counts[0] == 4
  expect robots[4].preferred() == 1
}

test "a packet that was overtaken takes no accusation back" {
  var robots = fleet_of(3)
  early = robots[1].beat(1s)
  send(edit robots, 1, [2], 11s)
  robots[2].hear(early, 11s)
  expect robots[2].tally.heartbeats[1].accusations == [2, 0, 2]
}

test "a slow robot is accused until the timeout has grown to fit it" {
  var robots = fleet_of(2)
  for round in 1..=10 { send(edit robots, 0, [1], round * 8s) }
  expect robots[1].own().accusations[0] == 2
  expect robots[1].watches[0].timeout == 9s
}

test "a restart counts against a robot, even if it missed no deadline" {
  var robots = fleet_of(2)
  send(edit robots, 0, [1], 1s)
  robots[0].restart(2s)
  send(edit robots, 0, [1], 3s)
  expect robots[1].tally.counts == [1, 0]
  expect robots[0].preferred() == 1 and robots[1].preferred() == 1
}

test "accusing a robot that really was down is no mistake" {
  var robots = fleet_of(2)
  send(edit robots, 0, [1], 1s)
  robots[0].restart(8s)
  send(edit robots, 0, [1], 9s)
  expect robots[1].tally.counts[0] == 2
  expect robots[1].watches[0].timeout == 5s
}

test "a restart keeps a robot's own accusations, and it learns the others' again" {
  var robots = fleet_of(3)
  send(edit robots, 1, [2], 6s)
  expect robots[2].tally.counts[0] == 2

  robots[2].restart(7s)
  expect robots[2].tally.counts[0] == 1

  send(edit robots, 1, [2], 8s)
  expect robots[2].tally.counts[0] == 2
}

// Three robots have each beaten three times in a one-way ring.
fn elected_trio() -> List<Robot> {
  var robots = fleet_of(3)
  for second in 1..=3 {
    for id in 0..3 { send(edit robots, id, [(id + 1) % 3], second * 1s) }
  }

  robots
}

test "three robots in a one-way ring elect the first, and follow its plan" {
  expect elected_trio().all(each => each.own().plan == Candidacy { term: 1, candidate: 0 })
}

test "a restart keeps a robot's vote" {
  var robots = fleet_of(3)
  send(edit robots, 2, [0], 1s)
  send(edit robots, 0, [2], 2s)
  send(edit robots, 2, [], 3s)
  robots[2].restart(4s)
  expect robots[2].own().vote == Candidacy { term: 1, candidate: 0 }
}

test "a cut-off robot that accuses itself does so once for each missed deadline" {
  var robot = Robot.new(1, 3, Settings { ..settings, when_cut_off: :accuse_self })
  for (now, count) in [(5s, 0), (6s, 2), (6s, 2), (10s, 2), (21s, 8)] {
    _ = robot.beat(now)
    expect robot.own().accusations == [0, count, 0]
  }
}

test "a robot that's set to accuse itself accuses the others while it hears a majority" {
  var robots =
    List.filled_by(3, id => Robot.new(id, 3, Settings { ..settings, when_cut_off: :accuse_self }))
  send(edit robots, 0, [1], 4s)
  send(edit robots, 1, [], 6s)
  expect robots[1].own().accusations == [0, 0, 1]

  // It judges that before it counts the deadlines, so the one that cuts it off isn't its own fault.
  send(edit robots, 1, [], 10s)
  expect robots[1].own().accusations == [1, 0, 1]

  send(edit robots, 1, [], 15s)
  expect robots[1].own().accusations == [1, 2, 1]
}

test "a restart keeps a timeout that has grown, and starts it afresh" {
  var robots = fleet_of(2)
  send(edit robots, 0, [1], 6s)
  robots[1].restart(100s)
  expect robots[1].watches[0].timeout == 7s

  send(edit robots, 1, [], 107s)
  expect robots[1].own().accusations == [1, 1]

  send(edit robots, 1, [], 107001ms)
  expect robots[1].own().accusations == [2, 1]
}

test "a restart that's already known doesn't hide a later mistake" {
  var robots = fleet_of(2)
  robots[0].restart(1s)
  send(edit robots, 0, [1], 2s)
  send(edit robots, 0, [1], 8s)
  expect robots[1].watches[0].timeout == 7s
}

fn fleet_with_margin(
  size: Size,
  margin: Margin,
  when_cut_off: Blame = :accuse_others,
) -> List<Robot> {
  List.filled_by(size, id => Robot.new(id, size, Settings { ..settings, margin, when_cut_off }))
}

test "accusations above the ceiling are excused, and aren't made once there's room" {
  var robots = fleet_with_margin(2, 2)
  send(edit robots, 1, [], 26s)
  expect robots[1].own().accusations == [2, 0] and robots[1].excused == [3, 0]

  // These restarts raise the lowest count to 2, and so the ceiling to 4.
  for _ in 0..2 { robots[1].restart(26s) }
  send(edit robots, 1, [], 32s)
  expect robots[1].own().accusations == [3, 2] and robots[1].excused == [3, 0]
}

test "the ceiling is worked out once, though the first accusations raise the lowest count" {
  var robots = fleet_with_margin(3, 1)
  for _ in 0..3 { robots[2].restart(0s) }
  robots[1].restart(0s)
  send(edit robots, 1, [2], 1s)
  expect robots[2].tally.counts == [0, 1, 3]

  send(edit robots, 2, [], 7s)
  expect robots[2].tally.counts == [1, 1, 3] and robots[2].excused == [0, 1, 0]
}

test "the others' accusations use up the room under the ceiling" {
  var robots = fleet_with_margin(3, 1)
  send(edit robots, 2, [1], 4s)
  robots[2].restart(4s)
  send(edit robots, 1, [2], 6s)
  send(edit robots, 2, [], 10s)
  expect robots[2].tally.counts == [1, 0, 1] and robots[2].excused == [1, 0, 0]
}

test "an excused deadline is still missed, and a restart counts above the ceiling" {
  var robots = fleet_with_margin(2, 1)
  for _ in 0..3 { robots[0].restart(0s) }
  send(edit robots, 0, [1], 1s)
  send(edit robots, 1, [], 7s)
  expect robots[1].tally.counts == [3, 0] and robots[1].excused == [1, 0]
  expect robots[1].robots_heard() == 1 and robots[1].watches[0].deadline == 11s

  send(edit robots, 0, [1], 8s)
  expect robots[1].watches[0].timeout == 7s
}

test "the accusations that a cut-off robot turns on itself share one ceiling" {
  var robots = fleet_with_margin(3, 3, :accuse_self)
  send(edit robots, 1, [], 11s)
  expect robots[1].own().accusations == [0, 3, 0] and robots[1].excused == [0, 1, 0]
}

test "a heartbeat says it's cut off once half of the fleet is overdue, until a restart" {
  var robots = fleet_with_margin(4, 9, :accuse_self)
  send(edit robots, 0, [3], 1s)
  send(edit robots, 1, [3], 3s)
  for (now, is_cut_off) in [(4s, false), (6s, false), (7s, true)] {
    expect robots[3].beat(now)[3].is_cut_off == is_cut_off
  }

  robots[3].restart(7s)
  expect not robots[3].beat(8s)[3].is_cut_off
}

test "no heartbeat says it's cut off without both a margin and accuse-self" {
  given =
    each(Settings { ..settings, margin: 9 }, Settings { ..settings, when_cut_off: :accuse_self })
  var robot = Robot.new(0, 3, given)
  expect not robot.beat(1m)[0].is_cut_off
}

test "a cut-off heartbeat is accused once, whether it's repeated, relayed or heard after a restart" {
  var robots = fleet_with_margin(3, 99, :accuse_self)
  for id in 0..2 { robots[id].restart(6s) }
  send(edit robots, 2, [0, 0], 6s)
  expect robots[0].own().accusations[2] == 1 and robots[0].watches[2].state is :on_time

  send(edit robots, 0, [1], 7s)
  send(edit robots, 1, [0], 7s)
  robots[0].restart(8s)
  send(edit robots, 1, [0], 9s)
  expect robots[0].hears_majority()
  expect robots.map(each => each.own().accusations[2]) == [1, 1, 2]

  send(edit robots, 2, [0], 9s)
  expect robots[0].own().accusations[2] == 2 and robots[0].excused == [0, 0, 0]
}

test "a cut-off heartbeat is neither accused nor excused unless its packet leaves a majority heard" {
  var robots = fleet_with_margin(5, 99, :accuse_self)
  for id in 1..5 { robots[id].restart(6s) }
  send(edit robots, 0, [1], 6s)
  send(edit robots, 1, [2], 7s)
  send(edit robots, 2, [1], 7s)

  // Robot 1 only heard a majority later. Robot 2 did as soon as it had the whole packet.
  expect robots[1].hears_majority()
  expect robots[1].own().accusations[0] == 0 and robots[1].excused[0] == 0
  expect robots[2].own().accusations[0] == 1
}

test "the cut-off heartbeats in a packet share one ceiling, which goes by that packet's counts" {
  for (counts, made, excused) in [
    ([0, 1, 5], [1, 0, 0], [0, 1, 0]),  // Accusing robot 0 makes no room for robot 1.
    ([5, 5, 5], [1, 1, 0], [0, 0, 0]),  // The ceiling that it had before the packet was only 1.
  ] {
    var robot = Robot.new(2, 3, Settings { ..settings, margin: 1, when_cut_off: :accuse_self })
    cut_off = Heartbeat { ..heartbeat.blank(3), sequence: 1, is_cut_off: true }
    accusing = Heartbeat { ..cut_off, accusations: counts.map(count => Size(count)) }
    robot.hear([accusing, cut_off, heartbeat.blank(3)].map(each => Frozen.of(each)), 1s)
    expect robot.own().accusations.map(count => Int(count)) == made
    expect robot.excused.map(count => Int(count)) == excused
  }
}

test "a spare has no vote, and no plan until it hears of one, even under its own name" {
  var robots = elected_trio()
  id = each(0, 2)
  robots[id] = robots[id].spare(4s)
  send(edit robots, id, [], 5s)
  expect robots[id].own().vote is none and robots[id].own().plan is none

  send(edit robots, 1, [id], 5s)
  expect robots[id].own().plan == Candidacy { term: 1, candidate: 0 }
}

test "a spare's timeouts start again from the first, and then grow as usual" {
  var robots = fleet_of(2)
  for round in 1..=2 { send(edit robots, 0, [1], round * 8s) }
  expect robots[1].watches[0].timeout == 9s

  robots[1] = robots[1].spare(100s)
  send(edit robots, 1, [], 105s)
  expect robots[1].own().accusations == [2, 1]

  send(edit robots, 0, [1], 105001ms)
  expect robots[1].own().accusations == [3, 1] and robots[1].watches[0].timeout == 7s
}

test "a spare keeps its name's accusations and excuses, and counts once even above the ceiling" {
  var robots = fleet_with_margin(2, 1)
  send(edit robots, 1, [], 16s)
  for _ in 0..4 { robots[1] = robots[1].spare(16s) }
  expect robots[1].own().accusations == [1, 4] and robots[1].own().restarts == 4
  expect robots[1].excused == [2, 0]
}

test "a spare's first heartbeat is news, and one that its name has heard isn't" {
  var robots = fleet_of(2)
  heard = robots[0].beat(1s)
  robots[1].hear(heard, 1s)
  send(edit robots, 1, [0], 2s)
  robots[1] = robots[1].spare(3s)
  robots[1].hear(heard, 3s)
  expect robots[1].robots_heard() == 1

  send(edit robots, 1, [0], 4s)
  expect robots[0].watches[1].deadline == 9s and robots[0].tally.counts == [0, 1]
}

// Two robots that hear only each other take turns to beat.
fn talk(edit robots: List<Robot>, first: RobotId, second: RobotId, rounds: Int) {
  for _ in 0..rounds {
    send(edit robots, first, [second], 1s)
    send(edit robots, second, [first], 1s)
  }
}

// Robot 0 has won term 1 with robot 1's vote. Robot 2 has done nothing but restart this many times.
fn won_without_robot_2(restarts: Int) -> List<Robot> {
  var robots = fleet_of(3)
  talk(edit robots, 0, 1, rounds: 3)
  expect robots[0].own().plan == Candidacy { term: 1, candidate: 0 }

  for _ in 0..restarts { robots[2].restart(1s) }
  robots
}

test "a spare sits out a term that its name voted in for another, and votes in the next" {
  var robots = won_without_robot_2(restarts: 0)
  robots[1] = robots[1].spare(1s)

  // Robot 2 is the favorite once robot 0 has missed some deadlines, and it stands in term 1.
  for second in 2..=12 {
    send(edit robots, 1, [2], second * 1s)
    send(edit robots, 2, [1], second * 1s)
    expect robots[1].own().vote != Candidacy { term: 1, candidate: 2 }
  }

  expect robots[1].own().announced_floor == 1
  expect robots[1].own().plan == Candidacy { term: 2, candidate: 2 }
}

test "a spare doesn't stand in a term that its name has won, or voted in for another" {
  var robots = won_without_robot_2(restarts: 9)
  id = each(0, 1)
  for _ in 0..each(1, 2) { robots[id] = robots[id].spare(1s) }
  for second in 2..=20 {
    send(edit robots, id, [2], second * 1s)
    send(edit robots, 2, [id], second * 1s)
  }

  expect robots[2].own().plan == Candidacy { term: 2, candidate: id }
}

test "a spare may repeat its name's vote" {
  var robots = won_without_robot_2(restarts: 0)
  robots[1] = robots[1].spare(1s)
  talk(edit robots, 0, 1, rounds: 1)
  expect robots[1].own().vote == Candidacy { term: 1, candidate: 0 }
  expect robots[1].own().announced_floor == 0
}

test "a bid that hadn't won doesn't bind the spare" {
  var robots = fleet_of(3)
  send(edit robots, 2, [0], 1s)
  send(edit robots, 0, [], 1s)
  expect robots[0].own().vote == Candidacy { term: 1, candidate: 0 }

  robots[0] = robots[0].spare(1s)
  talk(edit robots, 0, 1, rounds: 3)
  expect robots[0].own().plan == Candidacy { term: 1, candidate: 1 }
}

test "a robot sits out a plan below its floor, and goes on saying so after a restart" {
  var robots = elected_trio()
  robots[0].restart(3s)
  send(edit robots, 0, [1], 3s)
  send(edit robots, 1, [2], 3s)
  send(edit robots, 2, [], 3s)
  expect robots[2].own().vote == Candidacy { term: 2, candidate: 1 }

  robots[2] = robots[2].spare(3s)
  send(edit robots, 0, [2], 3s)
  robots[2].restart(3s)
  expect robots[2].commitments.floor == 2
    and robots[2].own().plan is none
    and robots[2].own().announced_floor == 2
}

test "a spare doesn't take up its own name's plan below its floor" {
  var robots = elected_trio()
  robots[0].restart(3s)
  send(edit robots, 0, [1], 3s)
  send(edit robots, 1, [0], 3s)
  send(edit robots, 0, [], 3s)
  expect robots[0].commitments.floor == 2
    and robots[0].own().plan == Candidacy { term: 1, candidate: 0 }

  robots[0] = robots[0].spare(3s)
  send(edit robots, 2, [0], 3s)
  expect robots[0].own().plan is none and robots[0].own().announced_floor == 2
}
