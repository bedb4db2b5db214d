import ./parser

fn report_for(text: Str) -> Text {
  scenario = parser.parse(text)
  render(scenario, simulation.run(scenario))
}

test "the report says why there's no leader at the end" {
  trio = "robots a b c\nlink * -> *\nduration 1m\n"
  expect report_for("robots a b").ends_with("no running majority prefers the same robot.\n")
  expect report_for("{trio}at 59s crash a").ends_with("prefers a, which is down.\n")
  expect report_for("{trio}cut * -> c").contains("prefers c, which hears too few robots")
  expect report_for("robots a\nduration 2s").ends_with("isn't yet following a plan from it.\n")
}

test "events that never happened are pointed out" {
  expect report_for("robots a\nat 10m crash a").contains("The run ends before 1 of")
}
