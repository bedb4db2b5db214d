// Runs a scenario in simulated time. The same scenario and seed always give the same run.
import random
import ./fleet { Fleet, PacketId, made_against }
import ./heartbeat { Heartbeat, RobotId }
import ./history { History, is_stance_of }
import ./network { Network }
import ./never_going_back { earlier_wins_are_lower, never_goes_back, ruled_in_term_order }
import ./robot { accusations_allowed, is_fresh, knows_the_same_of_others }
import ./scenario { Change, Scenario }

pub data Outcome { fleet: Fleet, history: History }

type Action =
  | change(event: Size)
  | beat(RobotId)
  | arrive(packet: PacketId, receiver: RobotId)
  | discard(PacketId)

// Steps that are due at the same time happen in the order that they were scheduled.
data Step { at: Duration, order: Size, action: Action }

fn is_earlier(a: Step, b: Step) -> Bool { (a.at, a.order) < (b.at, b.order) }

type Simulation {
  fleet: Fleet,
  network: Network,
  history: History,
  is_running: List<Bool>,
  steps: Heap<Step> = Heap(),
  scheduled: Size = 0,
}
  claim @is_running.size == @fleet.robots.size and @history.stances.size == @fleet.robots.size
  // Nothing happens to a robot without the history seeing it.
  claim every id, robot in @fleet.robots {
    is_stance_of(@history.stances[id], robot, @is_running[id])
  }
  // This is step 5 in never_going_back.stet.
  claim ruled_in_term_order(@history.leadership.spans, @fleet)

pub fn run(scenario: Scenario) -> Outcome {
  // No stable period has a lower term, or a plan that was issued earlier, than one before it.
  claim never_goes_back(result.history.leadership.spans, result.fleet.wins)

  var simulation = Simulation.new(scenario)
  while simulation.steps.pop(is_earlier) is some(step) and step.at < scenario.duration {
    simulation.history.sample(simulation.fleet, step.at)
    simulation.perform(scenario, step.action, step.at)
  }

  simulation.history.sample(simulation.fleet, scenario.duration)
  proof earlier_wins_are_lower(simulation.fleet)
  Outcome { fleet: simulation.fleet, history: simulation.history }
}

fn Simulation.new(scenario: Scenario) -> Simulation {
  size = scenario.names.size
  fleet = Fleet.new(size, scenario.settings)
  var history = History.new(size, scenario.duration)
  for id in 0..size {
    invariant history.stances.size == size and ruled_in_term_order(history.leadership.spans, fleet)
    invariant every unseen in id..size { history.stances[unseen] is none }
    invariant every seen in 0..id {
      is_stance_of(history.stances[seen], fleet.robots[seen], true)
    }

    history.observe(fleet, id, is_running: true, now: 0s)
  }

  var simulation = Simulation {
    fleet,
    network: Network.new(size, scenario.seed),
    history,
    is_running: List.filled(size, true),
  }

  for index, event in scenario.events { simulation.schedule(event.at, :change(index)) }

  // The robots don't beat in step, so each has its own moment in the heartbeat period.
  var rng = random.new(scenario.seed)
  for id in 0..size {
    simulation.schedule(rng.below(scenario.heartbeat.ms()) * 1ms, :beat(id))
  }

  simulation
}

// This is inline because a call for each step would slow a small fleet's run by about 3%.
inline fn Simulation.perform(edit self, scenario: Scenario, action: Action, now: Duration) {
  // A robot runs until it crashes, and is then down until it restarts or is replaced.
  claim @is_running == match change_in(scenario, action) {
    some(:crash(id)) => (old @is_running).with_item_at(id, false)
    some(:restart(id) | :replace(id)) => (old @is_running).with_item_at(id, true)
    else => old @is_running
  }

  // A robot that's down doesn't hear, accuse, vote or beat.
  claim every id, robot in @fleet.robots {
    (old @is_running)[id] or @is_running[id] or robot == (old @fleet).robots[id]
  }

  // As it crashes, all that it does is count its deadlines.
  claim if change_in(scenario, action) is some(:crash(id)) {
    before = (old @fleet).robots[id]
    own = @fleet.robots[id].own()
    knows_the_same_of_others(before, @fleet.robots[id])
      and own == Heartbeat { ..before.own(), accusations: own.accusations }
  }

  // No deadline is lost when a robot stops, none passes while it's down, and a restart counts once.
  claim if change_in(scenario, action) is some(:crash(id) | :restart(id) | :replace(id)) {
    every accused in 0..@fleet.robots.size {
      allowed = accusations_allowed((old @fleet).robots[id], accused, now)
      made_against(@fleet.robots, accused)
        == made_against((old @fleet).robots, accused)
          + (if (old @is_running)[id] { allowed } else { 0 })
          + Int(accused == id and @is_running[id])
    }
  }

  // A spare begins with no vote, no plan and the first timeouts.
  claim if change_in(scenario, action) is some(:replace(id)) {
    spare = @fleet.robots[id]
    spare.own().vote is none
      and spare.own().plan is none
      and every watch in spare.watches { is_fresh(watch, spare.settings.timeout, now) }
  }

  match action {
    :change(event) => @apply(scenario.events[event].change, now)
    :beat(id) => {
      if @is_running[id] { @broadcast(id, now) }
      @schedule(now + scenario.heartbeat, :beat(id))
    }
    :arrive(packet, receiver) => if @is_running[receiver] {
      @fleet.deliver(packet, receiver, now)
      @history.observe(@fleet, receiver, @is_running[receiver], now)
    }
    :discard(packet) => @fleet.discard(packet)
  }
}

spec fn change_in(scenario: Scenario, action: Action) -> Change? {
  if action is :change(event) { scenario.events.get(event)?.change } else { none }
}

fn Simulation.apply(edit self, change: Change, now: Duration) {
  match change {
    :link(routes, quality) => for route in routes { @network.set(route, quality) }
    :cut(routes) => for route in routes { @network.set(route, none) }
    :crash(id) => {
      if @is_running[id] { @fleet.accuse_the_late(id, now) }
      @is_running[id] = false
      @history.observe(@fleet, id, @is_running[id], now)
    }
    :restart(id) | :replace(id) => {
      if @is_running[id] { @fleet.accuse_the_late(id, now) }
      @is_running[id] = true
      if change is :replace(_) { @fleet.replace(id, now) } else { @fleet.restart(id, now) }
      @history.observe(@fleet, id, @is_running[id], now)
    }
  }
}

fn Simulation.broadcast(edit self, sender: RobotId, now: Duration) {
  packet = @fleet.beat(sender, now)
  @history.observe(@fleet, sender, @is_running[sender], now)

  var longest_delay = 0s
  for arrival in @network.broadcast(sender) {
    @schedule(now + arrival.delay, :arrive(packet, arrival.receiver))
    longest_delay = max(longest_delay, arrival.delay)
  }

  @schedule(now + longest_delay, :discard(packet))
}

fn Simulation.schedule(edit self, at: Duration, action: Action) {
  @steps.push(Step { at, order: @scheduled, action }, is_earlier)
  @scheduled += 1
}
