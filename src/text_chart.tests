import ./parser
import ./simulation

test "the charts show a crash, the accusations that follow, and the new leader" {
  scenario =
    parser.parse("robots ada bo cy\nlink * -> *\nduration 6m\nat 2m crash ada\nat 4m restart ada")
  expect render(scenario.names, simulation.run(scenario).history) == """
    Stable leader (· none, ~ changed)
             ·~AAAAAAAAAAAAAAAAAAAAAA··~BBBBBBBBBBBBBBBBBBBBBBBBBBBBBBBBBBBBBBBBBBBBB
    Whom each robot prefers (· it's down, ~ changed)
      A ada  AAAAAAAAAAAAAAAAAAAAAAAA························BBBBBBBBBBBBBBBBBBBBBBBB
      B bo   AAAAAAAAAAAAAAAAAAAAAAAAA~BBBBBBBBBBBBBBBBBBBBBBBBBBBBBBBBBBBBBBBBBBBBBB
      C cy   AAAAAAAAAAAAAAAAAAAAAAAAA~BBBBBBBBBBBBBBBBBBBBBBBBBBBBBBBBBBBBBBBBBBBBBB
    New accusations against each robot (· none, █ 3)
      A ada  ·························▆·▆·▆▆·▆▆·▆·▆▆·▆▆·▆·▆▆·█·······················
      B bo   ········································································
      C cy   ········································································
             |0:00             |1:30             |3:00             |4:30             |6:00

    """
}

test "a gap that's shorter than a column still shows" {
  var values = Timeline.new(72m, "x")
  values.set(61s, "y")
  values.set(62s, "x")
  expect strip(values, value => value) == "x~{"x".repeat(70)}"
}

test "robots beyond the alphabet share a sign" {
  expect letter(0) == "A" and letter(51) == "z" and letter(52) == "#"
}
