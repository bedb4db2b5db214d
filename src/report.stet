// The results of a run, as text.
import unicode
import ./ending
import ./scenario { Scenario }
import ./simulation { Outcome }
import ./text_chart
import ./clock_time { clock }
import ./heartbeat { RobotId }

pub fn render(scenario: Scenario, outcome: Outcome) -> Text {
  [
    heading(scenario),
    text_chart.render(scenario.names, outcome.history),
    terms(scenario, outcome),
    stable_periods(scenario, outcome),
    robots(scenario, outcome),
    verdict(scenario, outcome),
  ].join("\n")
}

pub fn heading(scenario: Scenario) -> Text {
  robots_text = scenario.names.size.with_noun("robot", "robots")
  var text = "{robots_text} for {clock(scenario.duration)}, with seed {scenario.seed}\n"
  too_late = scenario.events.count(event => event.at >= scenario.duration)
  if too_late > 0 {
    text += "The run ends before {too_late} of the scenario's events.\n"
  }

  text
}

fn terms(scenario: Scenario, outcome: Outcome) -> Text {
  rows: List<List<Text>> = outcome.history.wins.map(win => {
    ["{win.candidacy.term}", scenario.names[win.candidacy.candidate], clock(win.at)]
  })

  section("Terms won", ["term", "leader", "plan issued"], [:right, :left, :right], rows)
}

fn stable_periods(scenario: Scenario, outcome: Outcome) -> Text {
  rows: List<List<Text>> = outcome.history.stable_periods().map(period => [
    "{period.value.term}",
    scenario.names[period.value.candidate],
    clock(period.from),
    clock(period.to),
    clock(period.length()),
  ])
  titles: List<Text> = ["term", "leader", "from", "to", "length"]
  section("Stable periods", titles, [:right, :left, :right, :right, :right], rows)
}

// The columns of the table of robots, in order. Each one's name is its title.
table Column  | alignment: unicode.Align {
  robot       | :left
  accusations | :right
  excused     | :right
  restarts    | :right
  hears       | :right
  prefers     | :left
  follows     | :left
}

fn robots(scenario: Scenario, outcome: Outcome) -> Text {
  has_margin = scenario.settings.margin is not none
  columns = Column.all.filter(column => column != :excused or has_margin)
  titles: List<Text> = columns.map(column => copy column.name)
  rows = List.filled_by(scenario.names.size, id => {
    columns.map(column => cell(column, id, scenario.names, outcome))
  })

  section("At the end", titles, columns.map(column => column.alignment), rows)
}

fn cell(column: Column, id: RobotId, names: [Text], outcome: Outcome) -> Text {
  robot = outcome.fleet.robots[id]
  stance = outcome.history.stances[id]
  match column {
    :robot => names[id]
    :accusations => "{outcome.fleet.accusations_against(id)}"
    :excused => "{outcome.fleet.excused_against(id)}"
    :restarts => "{robot.own().restarts}"
    :hears => if stance is none { "-" } else { "{robot.robots_heard()}" }
    :prefers => if stance is some(held) { names[held.preferred] } else { "(down)" }
    :follows if stance is none => "-"
    :follows => if stance?.plan is some(plan) { "term {plan.term}" } else { "no plan" }
  }
}

fn section(
  title: Str,
  take titles: List<Text>,
  alignments: [unicode.Align],
  take rows: List<List<Text>>,
) -> Text {
  if rows.is_empty() { return "{title}: none\n" }
  rows.insert(0, titles)
  lines = unicode.format_table(rows, alignments).lines().map(line => "  {line}\n")
  "{title}\n{lines.join("")}"
}

pub fn verdict(scenario: Scenario, outcome: Outcome) -> Text {
  // The share is rounded down, so that 100% means that there was no gap at all.
  stable_ms = outcome.history.stable_periods().sum(period => period.length().ms())
  tenths = stable_ms * 1000 / scenario.duration.ms()
  share = "Leadership was stable for {tenths / 10}.{tenths % 10}% of the run."
  out_of_touch = outcome.history.time_out_of_touch()
  warning = if out_of_touch > 0s {
    "The leader was out of touch for {clock(out_of_touch)} of that time.\n"
  } else {
    ""
  }

  gap = outcome.history.longest_gap()
  longest =
    "The longest time with no stable leader was {clock(gap.length())}, from {clock(gap.from)}."
  "{share}\n{warning}{longest}\n{ending.last_line(scenario.names, outcome)}\n"
}
