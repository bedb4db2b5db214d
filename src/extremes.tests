// Runs scenarios with the shortest and longest times that can be written, from text to report.
import ./parser
import ./report
import ./simulation
import ./svg_chart

const longest_ms = (1 << 60) / 1000

test "a scenario is counted exactly and drawn, unless it has over 10^16 deadlines for each robot" {
  size = each(70, 9, 8, 2)
  duration = each(longest_ms, longest_ms / 10, 2)
  timeout = each(1, 9, longest_ms)

  // Nothing arrives in time, and each robot counts its deadlines as it crashes at the last moment.
  names = List.filled_by(size, id => "r{id}")
  text = """
    robots {names.join(" ")}
    duration {duration}ms
    heartbeat {longest_ms}ms
    timeout {timeout}ms
    when-cut-off {each("accuse-self", "accuse-others")}
    link * -> * delay {longest_ms}ms
    {names.map(name => "at {duration - 1}ms crash {name}").join("\n")}
    """

  is_too_large = size * (duration / timeout) > 10.pow(16)
  scenario = parser.parse(text) catch e {
    expect is_too_large and e.message.contains("too many deadlines")
    return
  }

  outcome = simulation.run(scenario)
  count = (size - 1) * ((duration - 2) / timeout)
  expect outcome.history.samples.last() == List.filled(size, count)
  expect report.render(scenario, outcome).contains(" {count} ")
  expect svg_chart.render(scenario.names, outcome.history, "").count("<polyline") == size
  expect not is_too_large
}

test "with a margin, the most deadlines that can be counted are each accused or excused" {
  margin = each(1, 1_000_000)
  blame = each("accuse-self", "accuse-others")
  scenario = parser.parse("""
    robots a b c d e f g h
    duration {longest_ms}ms
    heartbeat {longest_ms}ms
    timeout 1ms
    when-cut-off {blame}
    accusation-margin {margin}
    {"abcdefgh".char_list().map(name => "at {longest_ms - 1}ms crash {name}").join("\n")}
    """)
  outcome = simulation.run(scenario)
  made = if blame == "accuse-self" { margin } else { 7 * margin }
  excused = 7 * (longest_ms - 2) - made
  expect outcome.history.samples.last() == List.filled(8, made)
  expect report.render(scenario, outcome).count(" {made}  {excused} ") == 8
}
