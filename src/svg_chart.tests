import ./parser
import ./simulation

test "a bar's place and color match its times and its robot" {
  scenario = parser.parse("robots a b c\nlink * -> *\nat 1m crash c\nat 6m restart c")
  picture = render(scenario.names, simulation.run(scenario).history, "")
  expect picture.contains(
    `x="90.00" y="150" width="450.00" height="20" fill="#e4e4e4"><title>1:00 to 6:00: down<`
  )
  expect picture.contains(`width="900.00" height="20" fill="#56b4e9"><title>0:00 to 10:00: a<`)
  expect picture.count("<polyline") == 3
}

test "the count axis runs from zero to the highest count" {
  expect [0, 9, 99].map(count => height_of(count, 99)) == [0, 120, 240]
}

test "a preference that never settles doesn't make the picture grow" {
  // Two deaf robots take turns at being the least accused.
  scenario = parser.parse("robots a b c\nlink * -> c\nduration 4h")
  record = simulation.run(scenario).history
  picture = render(scenario.names, record, "")
  expect record.preferences[2].spans.size > 1000
  expect picture.count("<rect") < 30 and picture.contains(": changing<")
}
