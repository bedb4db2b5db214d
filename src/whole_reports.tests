// Scenarios that the owner gave, each with the whole of its report.
import ./parser
import ./report
import ./simulation

fn report_for(text: Str) -> Text {
  scenario = parser.parse(text)
  report.render(scenario, simulation.run(scenario))
}

test "without a margin, a dead leader's count has to climb past the others'" {
  text = """
    robots ada bo cy
    duration 10m
    link * -> *
    at 30s crash bo
    at 2m30s restart bo
    at 3m crash cy
    at 5m restart cy
    at 6m crash ada
    """
  expect report_for(text) == """
    3 robots for 10:00, with seed 1

    Stable leader (· none, ~ changed)
             ~AAAAAAAAAAAAAAAAAAAAAAAAAAAAAAAAAAAAAAAAAA~···············~BBBBBBBBBBBB
    Whom each robot prefers (· it's down, ~ changed)
      A ada  AAAAAAAAAAAAAAAAAAAAAAAAAAAAAAAAAAAAAAAAAAA~····························
      B bo   AAA~··············AAAAAAAAAAAAAAAAAAAAAAAAAAAAAAAAAAAAAAAA~BBBBBBBBBBBBB
      C cy   AAAAAAAAAAAAAAAAAAAAA~··············AAAAAAAAAAAAAAAAAAAAAA~BBBBBBBBBBBBB
    New accusations against each robot (· none, █ 4)
      A ada  ············································▄▄▄▄▄▄▄█▄▄▄▄▄▄▄▄▄▄▄▄▄▄▄▄▄▄▄▄
      B bo   ····▄▄▄▄▄▄▄▄▄▄▄▄▆▆▂·····················································
      C cy   ······················▄▄▄▄▄▄▄▄▄▄▄▄▄▆▄···································
             |0:00             |2:30             |5:00             |7:30             |10:00

    Terms won
      term  leader  plan issued
         1  ada        0:07.405
         2  bo         8:15.040

    Stable periods
      term  leader      from     to    length
         1  ada     0:07.905   6:00  5:52.095
         2  bo      8:15.540  10:00  1:44.460

    At the end
      robot  accusations  restarts  hears  prefers  follows
      ada             58         0      -  (down)   -
      bo              31         1      2  bo       term 2
      cy              31         1      2  bo       term 2

    Leadership was stable for 76.0% of the run.
    The longest time with no stable leader was 2:15.540, from 6:00.
    At the end, bo leads in term 2.

    """
}

test "with a margin, the same leader is replaced in half a minute" {
  text = """
    robots ada bo cy
    duration 10m
    link * -> *
    at 30s crash bo
    at 2m30s restart bo
    at 3m crash cy
    at 5m restart cy
    at 6m crash ada
    accusation-margin 4
    """
  expect report_for(text) == """
    3 robots for 10:00, with seed 1

    Stable leader (· none, ~ changed)
             ~AAAAAAAAAAAAAAAAAAAAAAAAAAAAAAAAAAAAAAAAAA~··~BBBBBBBBBBBBBBBBBBBBBBBBB
    Whom each robot prefers (· it's down, ~ changed)
      A ada  AAAAAAAAAAAAAAAAAAAAAAAAAAAAAAAAAAAAAAAAAAA~····························
      B bo   AAA~··············AAAAAAAAAAAAAAAAAAAAAAAAAAAA~BBBBBBBBBBBBBBBBBBBBBBBBB
      C cy   AAAAAAAAAAAAAAAAAAAAA~··············AAAAAAAAAA~BBBBBBBBBBBBBBBBBBBBBBBBB
    New accusations against each robot (· none, █ 2)
      A ada  ············································█████·······················
      B bo   ····██············▄·····················································
      C cy   ······················██············▄···································
             |0:00             |2:30             |5:00             |7:30             |10:00

    Terms won
      term  leader  plan issued
         1  ada        0:07.405
         2  bo         6:31.040

    Stable periods
      term  leader      from     to    length
         1  ada     0:07.905   6:00  5:52.095
         2  bo      6:31.540  10:00  3:28.460

    At the end
      robot  accusations  excused  restarts  hears  prefers  follows
      ada             10       48         0      -  (down)   -
      bo               5       26         1      2  bo       term 2
      cy               5       26         1      2  bo       term 2

    Leadership was stable for 93.4% of the run.
    The longest time with no stable leader was 0:31.540, from 6:00.
    At the end, bo leads in term 2.

    """
}

test "restarts count above the ceiling" {
  text = """
    robots ada bo cy
    duration 2m
    accusation-margin 1
    link * -> *
    at 20s crash cy
    at 1m restart cy
    at 1m10s restart cy
    at 1m20s restart cy
    """
  expect report_for(text) == """
    3 robots for 2:00, with seed 1

    Stable leader (· none, ~ changed)
             ····~AAAAAAAAAAAAAAAAAAAAAAAAAAAAAAAAAAAAAAAAAAAAAAAAAAAAAAAAAAAAAAAAAAA
    Whom each robot prefers (· it's down, ~ changed)
      A ada  AAAAAAAAAAAAAAAAAAAAAAAAAAAAAAAAAAAAAAAAAAAAAAAAAAAAAAAAAAAAAAAAAAAAAAAA
      B bo   AAAAAAAAAAAAAAAAAAAAAAAAAAAAAAAAAAAAAAAAAAAAAAAAAAAAAAAAAAAAAAAAAAAAAAAA
      C cy   AAAAAAAAAAAA························AAAAAAAAAAAAAAAAAAAAAAAAAAAAAAAAAAAA
    New accusations against each robot (· none, █ 1)
      A ada  ········································································
      B bo   ········································································
      C cy   ················██··················█·····█·····█·······················
             |0:00             |0:30             |1:00             |1:30             |2:00

    Terms won
      term  leader  plan issued
         1  ada        0:07.405

    Stable periods
      term  leader      from    to    length
         1  ada     0:07.905  2:00  1:52.095

    At the end
      robot  accusations  excused  restarts  hears  prefers  follows
      ada              0        0         0      3  ada      term 1
      bo               0        0         0      3  ada      term 1
      cy               5        8         3      3  ada      term 1

    Leadership was stable for 93.4% of the run.
    The longest time with no stable leader was 0:07.905, from 0:00.
    At the end, ada leads in term 1.

    """
}

test "of many deadlines that are counted at once, only those that fit are accused" {
  text = """
    robots ada bo
    duration 12s
    timeout 300ms
    accusation-margin 2
    """
  expect report_for(text) == """
    2 robots for 0:12, with seed 1

    Stable leader (· none, ~ changed)
             ········································································
    Whom each robot prefers (· it's down, ~ changed)
      A ada  AAAAAAAAAAAAAAAAAAAAAAAAAAAAAAAAAAAAAAAAAAAAAAAAAAAAAAAAAAAAAAAAAAAAAAAA
      B bo   AAAAAA~BBBBBBBBBBBBBBBBBBBBBBBBBBBBBBBBBBBBBBBBBBBBBBBBBBBBBBBBBBBBBBBBB
    New accusations against each robot (· none, █ 2)
      A ada  ······█·································································
      B bo   ········█·······························································
             |0:00             |0:03             |0:06             |0:09             |0:12

    Terms won: none

    Stable periods: none

    At the end
      robot  accusations  excused  restarts  hears  prefers  follows
      ada              2       34         0      1  ada      no plan
      bo               2       36         0      1  bo       no plan

    Leadership was stable for 0.0% of the run.
    The longest time with no stable leader was 0:12, from 0:00.
    At the end, no running majority prefers the same robot.

    """
}

test "an excused deadline still lengthens the timeout" {
  text = """
    robots ada bo cy
    duration 3m
    timeout-step 20s
    accusation-margin 1
    link * -> *
    at 10s restart cy
    at 30s cut cy -> *
    at 45s link cy -> *
    at 1m cut cy -> *
    at 1m20s link cy -> *
    """
  expect report_for(text) == """
    3 robots for 3:00, with seed 1

    Stable leader (· none, ~ changed)
             ···~AAAAAAAAAAAAAAAAAAAAAAAAAAAAAAAAAAAAAAAAAAAAAAAAAAAAAAAAAAAAAAAAAAAA
    Whom each robot prefers (· it's down, ~ changed)
      A ada  AAAAAAAAAAAAAAAAAAAAAAAAAAAAAAAAAAAAAAAAAAAAAAAAAAAAAAAAAAAAAAAAAAAAAAAA
      B bo   AAAAAAAAAAAAAAAAAAAAAAAAAAAAAAAAAAAAAAAAAAAAAAAAAAAAAAAAAAAAAAAAAAAAAAAA
      C cy   AAAAAAAAAAAAAAAAAAAAAAAAAAAAAAAAAAAAAAAAAAAAAAAAAAAAAAAAAAAAAAAAAAAAAAAA
    New accusations against each robot (· none, █ 1)
      A ada  ········································································
      B bo   ········································································
      C cy   ····█···································································
             |0:00             |0:45             |1:30             |2:15             |3:00

    Terms won
      term  leader  plan issued
         1  ada        0:07.405

    Stable periods
      term  leader      from    to    length
         1  ada     0:07.905  3:00  2:52.095

    At the end
      robot  accusations  excused  restarts  hears  prefers  follows
      ada              0        0         0      3  ada      term 1
      bo               0        0         0      3  ada      term 1
      cy               1        2         1      3  ada      term 1

    Leadership was stable for 95.6% of the run.
    The longest time with no stable leader was 0:07.905, from 0:00.
    At the end, ada leads in term 1.

    """
}
