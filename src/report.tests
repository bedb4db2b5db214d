import ./runs { parse_and_run, report_for }
import ./samples { SmallMargin, busy_scenario, eventful, run_ms }

test "the report says why there's no leader at the end" {
  trio = "robots a b c\nlink * -> *\nduration 1m\n"
  expect report_for("robots a b").ends_with("no running majority prefers the same robot.\n")
  expect report_for("{trio}at 59s crash a").ends_with("prefers a, which is down.\n")
  expect report_for("{trio}cut * -> c").contains("prefers c, which hears too few robots")
  expect report_for("robots a\nduration 2s").ends_with("isn't yet following a plan from it.\n")
}

test "events that never happened are pointed out" {
  expect report_for("robots a\nat 10m crash a").contains("The run ends before 1 of")
}

test "the tables and the verdict of an eventful run" {
  // The periods add up to 279.947s, which is 77.76% of the run.
  expect report_for(eventful).cut_text("Terms won\n").1 == """
      term  leader  plan issued
         1  ada        0:07.405
         2  bo         1:13.040
         3  cy         3:07.148

    Stable periods
      term  leader      from        to    length
         1  ada     0:07.905      1:00  0:52.095
         2  bo      1:13.540      3:00  1:46.460
         3  cy      3:07.648  5:09.040  2:01.392

    At the end
      robot  accusations  restarts  hears  prefers  follows
      ada             29         1      3  bo       term 3
      bo               1         1      1  bo       term 3
      cy               7         0      3  bo       term 3
      di              44         0      -  (down)   -

    Leadership was stable for 77.7% of the run.
    The longest time with no stable leader was 0:50.960, from 5:09.040.
    At the end, a majority prefers bo, which hears too few robots to collect their votes.

    """
}

// The rows of one of a report's tables, with one space between their words.
fn rows_under(report: Str, title: Str) -> List<Text> {
  if report.contains("\n{title}: none\n") { return [] }
  rest = report.cut_text("\n{title}\n").1 else panic("the report has no such table")
  rest.cut_text("\n\n").0.lines()[1..].map(line => line.words().list().join(" "))
}

test "each robot's row says how that robot ended" (seed: Int, margin: SmallMargin) {
  has_margin = each(false, true)
  scenario =
    busy_scenario(seed, if has_margin { margin } else { none }, has_spares: each(false, true))
  outcome = simulation.run(scenario)
  events = scenario.events.filter(event => event.at < scenario.duration).map(event => event.change)
  fleet = outcome.fleet.robots

  expect rows_under(render(scenario, outcome), "At the end") == fleet.map(robot => {
    id = robot.id
    accusations = fleet.sum(accuser => accuser.own().accusations[id])
    excused = if has_margin { " {fleet.sum(accuser => accuser.excused[id])}" } else { "" }
    own_events = events.filter(
      change => change is :crash(named) | :restart(named) | :replace(named) and named == id
    )
    start = "r{id} {accusations}{excused} {own_events.count(change => change != :crash(id))}"
    if own_events.last() == :crash(id) { return "{start} - (down) -" }

    heard = fleet.count(other => other.id == id or robot.watches[other.id].state is :on_time)
    follows = if robot.own().plan is some(plan) { "term {plan.term}" } else { "no plan" }
    "{start} {heard} r{robot.preferred()} {follows}"
  })
}

test "the terms, periods, share and longest gap match the history, a millisecond at a time" (
  seed: Int,
) {
  scenario = busy_scenario(seed)
  outcome = simulation.run(scenario)
  report = render(scenario, outcome)
  expect rows_under(report, "Terms won") == outcome.history.wins.map(
    win => "{win.candidacy.term} r{win.candidacy.candidate} {clock(win.at)}"
  )

  plans = List.filled_by(run_ms, ms => outcome.history.leadership.span_at(ms * 1ms).value)
  var periods = List<Text>(), from = 0s, longest_gap = 0s, gap_from = 0s
  for stretch in plans.chunks_by(plan => plan) {
    length = stretch.size * 1ms
    if stretch[0] is some(plan) {
      periods.push(
        "{plan.term} r{plan.candidate} {clock(from)} {clock(from + length)} {clock(length)}"
      )
    } else if length > longest_gap {
      longest_gap = length
      gap_from = from
    }

    from += length
  }

  expect rows_under(report, "Stable periods") == periods
  expect report.contains("no stable leader was {clock(longest_gap)}, from {clock(gap_from)}.\n")

  tenths = 1000 * plans.count(plan => plan is not none) / run_ms
  expect report.contains("stable for {(F64(tenths) / 10.0).to_fixed(1)}% of the run")
  if plans[run_ms - 1] is some(plan) {
    expect report.ends_with("At the end, r{plan.candidate} leads in term {plan.term}.\n")
  } else {
    expect not report.contains(" leads ")
  }
}

test "the longest gap may begin or end the run, and a tie goes to the earliest" {
  // This is the quickest that a robot can win: it stands at 0ms, and issues its plan at 1ms.
  lone = "robots a\nheartbeat 1ms\nduration 10ms\n"
  expect report_for(lone).contains("was 0:00.001, from 0:00.\n")
  expect report_for("{lone}at 9ms crash a").contains("was 0:00.001, from 0:00.\n")
  expect report_for("{lone}at 8ms crash a").contains("was 0:00.002, from 0:00.008.\n")
  expect report_for("{lone}at 3ms crash a\nat 5ms restart a\nat 8ms crash a")
    .contains("was 0:00.002, from 0:00.003.\n")
  expect report_for("{lone}crash a").contains("was 0:00.010, from 0:00.\n")
}

test "exactly half of the fleet isn't called a majority" {
  split = "robots a b c d\nlink a <-> b\nlink c <-> d\nduration 1m"
  expect report_for(split).ends_with("no running majority prefers the same robot.\n")
}

test "the report begins with what was run, and then its charts" {
  (scenario, outcome) = parse_and_run("{eventful}\nseed 7")
  charts = text_chart.render(scenario.names, outcome.history)
  expect render(scenario, outcome)
    .starts_with("4 robots for 6:00, with seed 7\n\n{charts}\nTerms won")
}

test "a majority that still follows its leader's plan isn't said to lack one" {
  // Nobody hears that a has restarted, which makes a itself prefer b.
  report = report_for("robots a b c\nlink * -> *\nat 55s cut a -> *\nat 56s restart a\nduration 1m")
  expect rows_under(report, "At the end")
    == ["a 1 1 3 b term 1", "b 0 0 3 a term 1", "c 0 0 3 a term 1"]
  expect report.lines().last() == "At the end, a majority prefers a, which itself prefers b."
}

const mission: [u8] = embed "../examples/mission.txt"

test "each margin in the README's long mission replaces the leader in the time that it says" {
  for (line, gap) in [
    ("accusation-margin 1", "0:23.817"),
    ("accusation-margin 10", "0:47.600"),
    ("accusation-margin 30", "1:37.931"),
    ("accusation-margin 100", "4:39.740"),
    ("", "40:19.809"),
  ] {
    report = report_for(mission.utf8_lossy().replace("accusation-margin 10", line))
    expect report.ends_with("was {gap}, from 10:00:00.\nAt the end, bo leads in term 2.\n")
  }
}

const readme: Str = embed "../README.md"
const ring: Str = embed "../examples/ring.txt"

test "the README's first run shows its scenario, and the whole of that one's report" {
  expect readme.contains("```\n{ring}```")
  expect readme.contains("```\n{report_for(ring)}```")
}
