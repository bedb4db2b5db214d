import ./runs { parse_and_run }
import ./samples { busy_scenario, run_ms }
import ./simulation

test "the charts show a crash, the accusations that follow, and the new leader" {
  (scenario, outcome) =
    parse_and_run("robots ada bo cy\nlink * -> *\nduration 6m\nat 2m crash ada\nat 4m restart ada")
  expect render(scenario.names, outcome.history) == """
    Stable leader (· none, ~ changed)
             ·~AAAAAAAAAAAAAAAAAAAAAA··~BBBBBBBBBBBBBBBBBBBBBBBBBBBBBBBBBBBBBBBBBBBBB
    Whom each robot prefers (· it's down, ~ changed)
      A ada  AAAAAAAAAAAAAAAAAAAAAAAA························BBBBBBBBBBBBBBBBBBBBBBBB
      B bo   AAAAAAAAAAAAAAAAAAAAAAAAA~BBBBBBBBBBBBBBBBBBBBBBBBBBBBBBBBBBBBBBBBBBBBBB
      C cy   AAAAAAAAAAAAAAAAAAAAAAAAA~BBBBBBBBBBBBBBBBBBBBBBBBBBBBBBBBBBBBBBBBBBBBBB
    New accusations against each robot (· none, █ 3)
      A ada  ·························▆·▆·▆▆·▆▆·▆·▆▆·▆▆·▆·▆▆·█·······················
      B bo   ········································································
      C cy   ········································································
             |0:00             |1:30             |3:00             |4:30             |6:00

    """
}

test "a gap that's shorter than a column still shows" {
  var values = Timeline.new(72m, "x")
  values.set(61s, "y")
  values.set(62s, "x")
  expect strip(values, value => value) == "x~{"x".repeat(70)}"
}

test "robots beyond the alphabet share a sign" {
  expect letter(0) == "A" and letter(51) == "z" and letter(52) == "#"
}

// The sign for each column of a row, given the robot that's meant in each millisecond.
fn expected_row<T: Equal + Copy>(values: Timeline<T>, robot_of: fn(T) -> RobotId?) -> Text {
  var row = ""
  for column in List.filled_by(run_ms, ms => values.span_at(ms * 1ms).value).chunks(run_ms / 72) {
    row += if column.any(value => value != column[0]) {
      "~"
    } else if robot_of(column[0]) is some(id) {
      "ABCDE"[id..id + 1]
    } else {
      "·"
    }
  }

  row
}

test "a column only shows a leader or a preference that held all through it" (seed: Int) {
  scenario = busy_scenario(seed)
  record = simulation.run(scenario).history
  chart = render(scenario.names, record)
  rows = chart.lines()
  expect rows[1].trim() == expected_row(record.leadership, plan => plan?.candidate)
  for id, preferences in record.preferences {
    expect rows[3 + id].ends_with(" r{id}  {expected_row(preferences, preferred => preferred)}")
  }
}
