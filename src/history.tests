// Compares a run's history with a plain replay, which looks at every robot in every millisecond.
// The replay also holds each robot's deadlines and accusations against stopwatches and a ledger.
import random
import ./clock_time { clock }
import ./heartbeat { Packet }
import ./ledger { Ledger }
import ./network { Network }
import ./report
import ./samples { SmallMargin, busy_scenario, run_ms }
import ./scenario { Change, Scenario }
import ./simulation
import ./stopwatch { Stopwatch }

type Job = change(Change) | beat(RobotId) | arrive(Packet, RobotId)

type Replay {
  robots: List<Robot>,
  is_up: List<Bool>,
  stopwatches: List<List<Stopwatch>>,  // By robot, and then by the one that it waits for.
  // Whose stopwatches were late when each robot last acted, which is as much as it has noticed.
  overdue: List<List<Bool>>,
  ledgers: List<Ledger>,
  network: Network,
  jobs: List<List<Job>>,  // By millisecond.
  wins: List<Win> = [],
}

fn Replay.new(scenario: Scenario) -> Replay {
  size = scenario.names.size
  var replay = Replay {
    robots: List.filled_by(size, id => Robot.new(id, size, scenario.settings)),
    is_up: List.filled(size, true),
    stopwatches: List.filled(size, List.filled(size, Stopwatch.new(scenario.settings))),
    overdue: List.filled(size, List.filled(size, false)),
    ledgers: List.filled_by(size, id => Ledger.new(id, size, scenario.settings)),
    network: Network.new(size, scenario.seed),
    jobs: List.filled(run_ms, List<Job>()),
  }

  for event in scenario.events { replay.add(event.at, :change(event.change)) }
  var rng = random.new(scenario.seed)
  for id in 0..size {
    replay.add(rng.below(scenario.heartbeat.ms()) * 1ms, :beat(id))
  }

  replay
}

fn Replay.add(edit self, at: Duration, take job: Job) {
  if at.ms() < run_ms { @jobs[at.ms()].push(job) }
}

fn Replay.run_millisecond(edit self, now: Duration, period: Duration) {
  while not @jobs[now.ms()].is_empty() {
    match @jobs[now.ms()].remove(0) {
      :change(change) => @apply(change, now)
      :arrive(packet, id) => if @is_up[id] { @hear(id, packet, now) }
      :beat(id) => {
        if @is_up[id] { @beat(id, now) }
        @add(now + period, :beat(id))
      }
    }
  }

  for id, is_up in @is_up {
    if is_up {
      for edit stopwatch in @stopwatches[id] { stopwatch.tick() }
    }
  }
}

fn Replay.apply(edit self, change: Change, now: Duration) {
  match change {
    :link(routes, quality) => for route in routes { @network.set(route, quality) }
    :cut(routes) => for route in routes { @network.set(route, none) }
    :crash(id) => {
      @shut_down(id, now)
      @check_accusations(id)
    }
    :restart(id) | :replace(id) => {
      @shut_down(id, now)
      @start_up(id, is_spare: change is :replace(_), now: now)
    }
  }
}

fn Replay.shut_down(edit self, id: RobotId, now: Duration) {
  if not @is_up[id] { return }
  @robots[id].accuse_the_late(now)
  @ledgers[id].count_deadlines(@stopwatches[id])
  @is_up[id] = false
}

fn Replay.start_up(edit self, id: RobotId, is_spare: Bool, now: Duration) {
  if is_spare {
    @robots[id] = @robots[id].spare(now)
    for edit stopwatch in @stopwatches[id] { stopwatch.replace(@robots[id].settings, now) }
  } else {
    @robots[id].restart(now)
    for edit stopwatch in @stopwatches[id] { stopwatch.restart(now) }
  }

  @is_up[id] = true
  @ledgers[id].restart()
  @finish_step(id, now)
}

fn Replay.hear(edit self, id: RobotId, packet: Packet, now: Duration) {
  @robots[id].hear(packet, now)
  before = @stopwatches[id]
  for author, heard in packet { @stopwatches[id][author].hear(heard.value) }
  @ledgers[id].hear(packet, before, @stopwatches[id])
  @finish_step(id, now)
}

fn Replay.beat(edit self, id: RobotId, now: Duration) {
  packet = @robots[id].beat(now)
  @ledgers[id].count_deadlines(@stopwatches[id])
  expect packet[id].is_cut_off == @ledgers[id].is_cut_off(@stopwatches[id])
  @finish_step(id, now)
  if packet[id].plan is some(plan) and not @wins.any(win => win.candidacy == plan) {
    @wins.push(Win { at: now, candidacy: plan })
  }

  for arrival in @network.broadcast(id) {
    @add(now + arrival.delay, :arrive(packet, arrival.receiver))
  }
}

// Is called whenever a running robot has acted.
fn Replay.finish_step(edit self, id: RobotId, now: Duration) {
  @note_overdue(id)
  @check_deadlines(id, now)
  @check_accusations(id)
}

fn Replay.note_overdue(edit self, id: RobotId) {
  for other, stopwatch in @stopwatches[id] {
    @overdue[id][other] = other != id and stopwatch.is_late
  }
}

fn Replay.check_deadlines(self, id: RobotId, now: Duration) {
  for other, watch in @robots[id].watches {
    if other == id { continue }
    stopwatch = @stopwatches[id][other]
    expect watch.timeout == stopwatch.timeout
    expect watch.deadline - now == stopwatch.timeout - stopwatch.waited
    expect (watch.state is :on_time) == stopwatch.is_heard
  }
}

fn Replay.check_accusations(self, id: RobotId) {
  own = @robots[id].own()
  expect own.accusations.map(count => Int(count)) == @ledgers[id].made
  expect @robots[id].excused.map(count => Int(count)) == @ledgers[id].excused
  if @robots[id].settings.margin is not none { return }

  // There's one for each deadline that passed while the robot was running, and one for each
  // restart.
  var due = @stopwatches[id].map(stopwatch => stopwatch.missed)
  due[id] = own.restarts
  expect own.accusations.sum() == due.sum()
  if @robots[id].settings.when_cut_off is :accuse_others {
    expect own.accusations.map(count => Int(count)) == due
  }
}

fn Replay.preference(self, id: RobotId) -> RobotId? {
  if @is_up[id] { @robots[id].preferred() } else { none }
}

fn Replay.stable_plan(self) -> Candidacy? {
  @wins.map(win => win.candidacy).first_where(plan => {
    behind =
      @robots.filter(each => @preference(each.id) == plan.candidate and each.own().plan == plan)
    behind.any(each => each.id == plan.candidate) and behind.size > @robots.size - behind.size
  })
}

fn Replay.is_out_of_touch(self, leader: RobotId) -> Bool {
  lost = @robots.count(each => {
    id = each.id
    id != leader and (not @is_up[id] or @overdue[leader][id] or @overdue[id][leader])
  })

  lost >= @robots.size - lost
}

fn check_against_replay(scenario: Scenario) {
  outcome = simulation.run(scenario)
  record = outcome.history
  periods = record.stable_periods()

  var replay = Replay.new(scenario), out_of_touch = 0s
  for ms in 0..run_ms {
    now = ms * 1ms
    replay.run_millisecond(now, scenario.heartbeat)
    expect record.leadership.span_at(now).value == replay.stable_plan()
    expect periods.first_where(period => period.from <= now < period.to)?.value
      == replay.stable_plan()
    is_out = replay.stable_plan() is some(plan) and replay.is_out_of_touch(plan.candidate)
    expect record.out_of_touch.span_at(now).value == is_out
    if is_out { out_of_touch += 1ms }

    for id in 0..scenario.names.size {
      expect record.preferences[id].span_at(now).value == replay.preference(id)
      expect record.samples[ms][id] == replay.robots.sum(each => each.own().accusations[id])
    }
  }

  expect record.wins == replay.wins
  expect outcome.fleet.robots == replay.robots

  verdict = report.verdict(scenario, outcome)
  if out_of_touch == 0s {
    expect not verdict.contains("out of touch")
  } else {
    expect verdict.lines()[1]
      == "The leader was out of touch for {clock(out_of_touch)} of that time."
  }
}

test "at every millisecond, the history shows what a plain replay does" (seed: Int) {
  check_against_replay(busy_scenario(seed))
}

test "with a margin, the history shows what a plain replay does" (seed: Int, margin: SmallMargin) {
  check_against_replay(busy_scenario(seed, margin))
}

test "with spares, the history shows what a plain replay does" (seed: Int, margin: SmallMargin) {
  scenario = busy_scenario(seed, if each(false, true) { margin } else { none }, has_spares: true)
  check_against_replay(scenario)
}

test "with a margin, the busy scenarios excuse accusations and have robots that are cut off" {
  fleets = List.filled_by(40, seed => simulation.run(busy_scenario(seed, 3)).fleet)
  expect fleets.count(each => each.excused_against(0) > 0) >= 10
  expect fleets.count(each => each.robots.any(robot => robot.own().is_cut_off)) >= 5
}

test "the busy scenarios gain and lose their leaders many times" {
  runs = List.filled_by(20, seed => simulation.run(busy_scenario(seed)).history)
  expect runs.sum(record => record.stable_periods().size) >= 40
}
