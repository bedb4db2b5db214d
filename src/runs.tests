// Runs a scenario from its text, for the tests of any module.
import ./parser
import ./report
import ./scenario { Scenario }
import ./simulation { Outcome }

pub fn parse_and_run(text: Str) -> (Scenario, Outcome) {
  scenario = parser.parse(text)
  (scenario, simulation.run(scenario))
}

pub fn outcome_of(text: Str) -> Outcome { parse_and_run(text).1 }

pub fn report_for(text: Str) -> Text {
  (scenario, outcome) = parse_and_run(text)
  report.render(scenario, outcome)
}
