// leader SCENARIO [--seed N] [--svg FILE]
import cli
import io
import system
import ./parser
import ./report
import ./scenario { Scenario }
import ./simulation
import ./svg_chart

// Simulates robots that elect a leader over one-way links, and charts what happens.
data Options {
  scenario: cli.FileOrDash,  // the robots, links and events, or - for standard input
  seed: Int?,                // use this seed in place of the scenario's
  svg: cli.File?,            // also draw the charts in this file
}

Options is cli.Cli {
  scenario as "SCENARIO", seed as "--seed N", svg as "--svg FILE"
}

type Failure = bad_input(Text) | write_failed(Text)

fn read_scenario(source: cli.FileOrDash) -> Scenario {
  bytes = io.reader_or_stdin(source.path()).read_all() catch e { fail Failure.bad_input("{e}") }
  text = bytes.utf8() else fail Failure.bad_input("the scenario isn't UTF-8")
  parser.parse(text) catch e {
    fail Failure.bad_input(
      if e.line is some(line) { "line {line}: {e.message}" } else { e.message }
    )
  }
}

// Input and output may well be the same terminal, so only a file is protected.
fn check_output(options: Options) {
  input: Path = options.scenario.path() else "/dev/stdin"
  output = options.svg else return
  is_same = (io.is_same_file(input, output.path()) and io.stat(input)?.kind == :file) catch e {
    fail Failure.bad_input("{e}")
  }

  if is_same { fail Failure.bad_input("--svg would overwrite the scenario") }
}

fn run(options: Options) {
  check_output(options)
  var scenario = read_scenario(options.scenario)
  if options.seed is some(seed) { scenario.seed = seed }

  outcome = simulation.run(scenario)
  if options.svg is some(file) {
    caption = report.heading(scenario) + report.verdict(scenario, outcome)
    picture = svg_chart.render(scenario.names, outcome.history, caption)
    io.save_or_print(file.path(), add => add(picture)) catch e { fail Failure.write_failed("{e}") }
  }

  io.with_stdout(add => add(report.render(scenario, outcome))) catch e {
    fail Failure.write_failed("the output is incomplete: {e}")
  }
}

fn report_error(exit_code: u8, message: Str) -> u8 {
  io.report(exit_code, "leader: {system.unquoted_line(message)}")
}

fn main() -> u8 {
  options = cli.read<Options>("leader") catch e { return cli.report(e) }
  run(options) catch failure {
    return match failure {
      :bad_input(message) => report_error(2, message)
      :write_failed(message) => report_error(3, message)
    }
  }

  0
}
