// These tests run the real main on a simulated machine.
import server/scenarios { CommandResult, run_command }

const trio = "robots a b c\nlink * -> *\nduration 2m\nat 1m crash a\n"

fn with_tool(scene: fn()) {
  scenarios.run(main, autostart: false, files: [("trio", trio)], scene)
}

test "a run depends only on its scenario and its seed" with scenarios {
  with_tool(() => {
    first = run_command("trio")
    expect first.exit_code == 0 and first.stdout.ends_with("At the end, b leads in term 2.\n")
    expect run_command("-", input: trio) == first
    expect run_command("trio --seed 2") == run_command("-", input: "{trio}seed 2")
    expect run_command("trio --seed 2").stdout.lines()[1..] != first.stdout.lines()[1..]
  })
}

const ring: [u8] = embed "../test/reports/ring.txt"
const ring_report: Str = embed "../test/reports/ring_with_seed_3.report"

test "a one-way ring is read from a file, and --seed replaces its own seed" with scenarios {
  with_tool(() => {
    scenarios.write_file("ring.txt", ring)
    expect run_command("ring.txt --seed 3") == CommandResult { stdout: ring_report }
  })
}

fn refusal(message: Str) -> CommandResult {
  CommandResult { exit_code: 2, stderr: "leader: {message}\n" }
}

test "a bad scenario is refused, with its line" with scenarios {
  with_tool(() => {
    expect run_command("x") == refusal("\"x\": no such file or folder")
    expect run_command("-", input: "") == refusal("there's no `robots` line")
    expect run_command("-", input: "robots a\n\ncrash b")
      == refusal("line 3: no robot is named `b`")
    expect run_command("-", input: "robots ada bo cy\naccusation-margin 0\n")
      == refusal("line 2: expected a whole number from 1 to 1000000, not `0`")
    expect run_command("-", input: "robots ada bo cy\nlink * -> *\nat 1m replace *\n")
      == refusal("line 3: no robot is named `*`")
    expect run_command("-", input: "robots a b c\nduration 1m\nlink * -> * delay 300ms...9s\n")
      == refusal("line 3: `300ms...9s` has three dots in a row: write two, as in 0.5s..9s")
    scenarios.write_file("binary", [u8(255)])
    expect run_command("binary") == refusal("the scenario isn't UTF-8")
  })
}

test "--svg saves a picture, and never over the scenario" with scenarios {
  with_tool(() => {
    expect run_command("trio --svg out.svg") == run_command("trio")
    expect scenarios.read_file("out.svg") is some(svg) and svg.contains("b leads in term 2")
    expect scenarios.read_file("out.svg") is some(svg)
      and svg.contains(">The longest time with no stable leader was 0:13.540, from 1:00.<")
    expect run_command("- --svg out.svg", input: trio) == run_command("trio")
    expect run_command("trio --svg ./trio") == refusal("--svg would overwrite the scenario")
    expect run_command("trio --svg missing/out.svg").exit_code == 3
  })
}

test "the picture's caption says how long the leader was out of touch" with scenarios {
  with_tool(() => {
    line = "The leader was out of touch for 8:50.595 of that time."
    result = run_command("- --svg out.svg", input: "robots a b c\nlink * -> *\nat 1m cut * -> a")
    expect result.stdout.contains("% of the run.\n{line}\n")
    expect scenarios.read_file("out.svg") is some(svg) and svg.contains(">{line}<")
  })
}
