// The results of a run, as text.
import unicode
import ./ending
import ./scenario { Scenario }
import ./simulation { Outcome }
import ./text_chart
import ./clock_time { clock }

pub fn render(scenario: Scenario, outcome: Outcome) -> Text {
  [
    heading(scenario),
    text_chart.render(scenario.names, outcome.history),
    terms(scenario, outcome),
    stable_periods(scenario, outcome),
    robots(scenario, outcome),
    verdict(scenario, outcome),
  ].join("\n")
}

pub fn heading(scenario: Scenario) -> Text {
  robots_text = scenario.names.size.with_noun("robot", "robots")
  var text = "{robots_text} for {clock(scenario.duration)}, with seed {scenario.seed}\n"
  too_late = scenario.events.count(event => event.at >= scenario.duration)
  if too_late > 0 {
    text += "The run ends before {too_late} of the scenario's events.\n"
  }

  text
}

fn terms(scenario: Scenario, outcome: Outcome) -> Text {
  rows: List<List<Text>> = outcome.history.wins.map(win => {
    ["{win.candidacy.term}", scenario.names[win.candidacy.candidate], clock(win.at)]
  })

  section("Terms won", ["term", "leader", "plan issued"], [:right, :left, :right], rows)
}

fn stable_periods(scenario: Scenario, outcome: Outcome) -> Text {
  rows: List<List<Text>> = outcome.history.stable_periods().map(period => [
    "{period.value.term}",
    scenario.names[period.value.candidate],
    clock(period.from),
    clock(period.to),
    clock(period.length()),
  ])
  titles: List<Text> = ["term", "leader", "from", "to", "length"]
  section("Stable periods", titles, [:right, :left, :right, :right, :right], rows)
}

fn robots(scenario: Scenario, outcome: Outcome) -> Text {
  has_margin = scenario.settings.margin is not none
  var rows = List<List<Text>>()
  for id, robot in outcome.fleet.robots {
    var row: List<Text> = [scenario.names[id], "{outcome.fleet.accusations_against(id)}"]
    if has_margin { row.push("{outcome.fleet.excused_against(id)}") }
    row.push("{robot.own().restarts}")
    if outcome.history.stances[id] is some(stance) {
      row.push("{robot.robots_heard()}")
      row.push(scenario.names[stance.preferred])
      row.push(if stance.plan is some(plan) { "term {plan.term}" } else { "no plan" })
    } else {
      row.append(["-", "(down)", "-"])
    }

    rows.push(row)
  }

  var titles: List<Text> = ["robot", "accusations", "restarts", "hears", "prefers", "follows"]
  var alignments: List<unicode.Align> = [:left, :right, :right, :right, :left, :left]
  if has_margin {
    titles.insert(2, "excused")
    alignments.insert(2, :right)
  }

  section("At the end", titles, alignments, rows)
}

fn section(
  title: Str,
  take titles: List<Text>,
  alignments: [unicode.Align],
  take rows: List<List<Text>>,
) -> Text {
  if rows.is_empty() { return "{title}: none\n" }
  rows.insert(0, titles)
  lines = unicode.format_table(rows, alignments).lines().map(line => "  {line}\n")
  "{title}\n{lines.join("")}"
}

pub fn verdict(scenario: Scenario, outcome: Outcome) -> Text {
  // The share is rounded down, so that 100% means that there was no gap at all.
  stable_ms = outcome.history.stable_periods().sum(period => period.length().ms())
  tenths = stable_ms * 1000 / scenario.duration.ms()
  share = "Leadership was stable for {tenths / 10}.{tenths % 10}% of the run."
  out_of_touch = outcome.history.time_out_of_touch()
  warning = if out_of_touch > 0s {
    "The leader was out of touch for {clock(out_of_touch)} of that time.\n"
  } else {
    ""
  }

  gap = outcome.history.longest_gap()
  longest =
    "The longest time with no stable leader was {clock(gap.length())}, from {clock(gap.from)}."
  "{share}\n{warning}{longest}\n{ending.last_line(scenario.names, outcome)}\n"
}
