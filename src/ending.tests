import ./parser
import ./samples { busy_scenario, run_ms }
import ./scenario { Scenario }

// Every last line that would be true of a run which ends with no stable leader.
fn true_endings(outcome: Outcome) -> List<Text> {
  fleet = outcome.fleet.robots
  running = fleet.filter(robot => outcome.history.stances[robot.id] is not none)
  var endings = List<Text>()
  for robot in fleet {
    backers = running.filter(each => each.preferred() == robot.id)
    if 2 * backers.size <= fleet.size { continue }

    start = "At the end, a majority prefers r{robot.id}"
    if not running.has(robot) { return ["{start}, which is down."] }
    if robot.preferred() != robot.id {
      endings.push("{start}, which itself prefers r{robot.preferred()}.")
    }

    if 2 * robot.robots_heard() <= fleet.size {
      endings.push("{start}, which hears too few robots to collect their votes.")
    }

    plans = backers.filter_map(each => each.own().plan).filter(plan => plan.candidate == robot.id)
    if 2 * plans.size <= fleet.size {
      endings.push("{start}, but isn't yet following a plan from it.")
    }

    if plans.any(plan => plan.term < heartbeat.term_of(robot.own().plan)) {
      endings.push("{start}, but some still follow an old plan from it.")
    }

    for plan in plans.filter(plan => plan.term > heartbeat.term_of(robot.own().plan)) {
      if robot.tally.heartbeats.all(heard => heard.plan != plan) {
        endings.push("{start}, a spare that hasn't yet heard of the latest plan under its name.")
      } else if plan.term < robot.commitments.floor {
        endings.push("{start}, a spare that has refused an old plan under its name.")
      }
    }

    return endings
  }

  ["At the end, no running majority prefers the same robot."]
}

// r1 wins term 2 unheard. In the end r0 hears of that plan, but can't pass it on to its followers.
const superseded = """
  robots r0 r1 r2 r3 r4
  link * -> *
  duration 2m4s
  at 1m restart r0
  at 65s cut r1 -> *
  at 2m cut r0 -> *
  at 2m link r1 -> r0

  """

// r0 is replaced just after it wins, and its spare has only heard heartbeats from before that.
const uninformed_spare = """
  robots r0 r1 r2
  link * -> * delay 3s
  link r0 -> *
  duration 15s
  restart r1
  restart r2
  at 12s replace r0
  """

// r0 is replaced just after it votes for r1 in term 2, and the restarts make its spare the
// favorite.
const refusing_spare = """
  robots r0 r1 r2
  link * -> *
  duration 68s
  at 1m restart r0
  at 66s replace r0
  at 66s restart r1
  at 66s restart r1
  at 66s restart r2
  at 66s restart r2
  """

test "whenever a run ends with no leader, the reason that's given is true" {
  var runs: List<Scenario> = [
    parser.parse(superseded + "restart r2\nrestart r3\nrestart r4\n".repeat(2)),
    parser.parse(uninformed_spare),
    parser.parse(refusing_spare),
  ]

  // Some of these states are brief, so each run is cut short just after each possible event.
  for seed in 0..100 {
    for ms in 1..run_ms by 10 {
      runs.push(Scenario { ..busy_scenario(seed), duration: ms * 1ms })
      if seed < 30 {
        runs.push(Scenario { ..busy_scenario(seed, has_spares: true), duration: ms * 1ms })
      }
    }
  }

  var reasons = Set<Text>()
  for scenario in runs {
    outcome = simulation.run(scenario)
    if outcome.history.leadership.latest().value is not none { continue }
    reason = last_line(scenario.names, outcome)
    expect true_endings(outcome).has(reason)
    reasons.add(reason.bytes.filter(byte => not byte.is_digit()).utf8_lossy())
  }

  expect reasons.size == 8  // Each kind of reason came up.
}
