// Scenarios that the owner gave, each with the whole of its report.
import ./parser
import ./report
import ./simulation

fn report_for(text: Str) -> Text {
  scenario = parser.parse(text)
  report.render(scenario, simulation.run(scenario))
}

test "without a margin, a dead leader's count has to climb past the others'" {
  text = """
    robots ada bo cy
    duration 10m
    link * -> *
    at 30s crash bo
    at 2m30s restart bo
    at 3m crash cy
    at 5m restart cy
    at 6m crash ada
    """
  expect report_for(text) == """
    3 robots for 10:00, with seed 1

    Stable leader (· none, ~ changed)
             ~AAAAAAAAAAAAAAAAAAAAAAAAAAAAAAAAAAAAAAAAAA~···············~BBBBBBBBBBBB
    Whom each robot prefers (· it's down, ~ changed)
      A ada  AAAAAAAAAAAAAAAAAAAAAAAAAAAAAAAAAAAAAAAAAAA~····························
      B bo   AAA~··············AAAAAAAAAAAAAAAAAAAAAAAAAAAAAAAAAAAAAAAA~BBBBBBBBBBBBB
      C cy   AAAAAAAAAAAAAAAAAAAAA~··············AAAAAAAAAAAAAAAAAAAAAA~BBBBBBBBBBBBB
    New accusations against each robot (· none, █ 4)
      A ada  ············································▄▄▄▄▄▄▄█▄▄▄▄▄▄▄▄▄▄▄▄▄▄▄▄▄▄▄▄
      B bo   ····▄▄▄▄▄▄▄▄▄▄▄▄▆▆▂·····················································
      C cy   ······················▄▄▄▄▄▄▄▄▄▄▄▄▄▆▄···································
             |0:00             |2:30             |5:00             |7:30             |10:00

    Terms won
      term  leader  plan issued
         1  ada        0:07.405
         2  bo         8:15.040

    Stable periods
      term  leader      from     to    length
         1  ada     0:07.905   6:00  5:52.095
         2  bo      8:15.540  10:00  1:44.460

    At the end
      robot  accusations  restarts  hears  prefers  follows
      ada             58         0      -  (down)   -
      bo              31         1      2  bo       term 2
      cy              31         1      2  bo       term 2

    Leadership was stable for 76.0% of the run.
    The longest time with no stable leader was 2:15.540, from 6:00.
    At the end, bo leads in term 2.

    """
}

test "with a margin, the same leader is replaced in half a minute" {
  text = """
    robots ada bo cy
    duration 10m
    link * -> *
    at 30s crash bo
    at 2m30s restart bo
    at 3m crash cy
    at 5m restart cy
    at 6m crash ada
    accusation-margin 4
    """
  expect report_for(text) == """
    3 robots for 10:00, with seed 1

    Stable leader (· none, ~ changed)
             ~AAAAAAAAAAAAAAAAAAAAAAAAAAAAAAAAAAAAAAAAAA~··~BBBBBBBBBBBBBBBBBBBBBBBBB
    Whom each robot prefers (· it's down, ~ changed)
      A ada  AAAAAAAAAAAAAAAAAAAAAAAAAAAAAAAAAAAAAAAAAAA~····························
      B bo   AAA~··············AAAAAAAAAAAAAAAAAAAAAAAAAAAA~BBBBBBBBBBBBBBBBBBBBBBBBB
      C cy   AAAAAAAAAAAAAAAAAAAAA~··············AAAAAAAAAA~BBBBBBBBBBBBBBBBBBBBBBBBB
    New accusations against each robot (· none, █ 2)
      A ada  ············································█████·······················
      B bo   ····██············▄·····················································
      C cy   ······················██············▄···································
             |0:00             |2:30             |5:00             |7:30             |10:00

    Terms won
      term  leader  plan issued
         1  ada        0:07.405
         2  bo         6:31.040

    Stable periods
      term  leader      from     to    length
         1  ada     0:07.905   6:00  5:52.095
         2  bo      6:31.540  10:00  3:28.460

    At the end
      robot  accusations  excused  restarts  hears  prefers  follows
      ada             10       48         0      -  (down)   -
      bo               5       26         1      2  bo       term 2
      cy               5       26         1      2  bo       term 2

    Leadership was stable for 93.4% of the run.
    The longest time with no stable leader was 0:31.540, from 6:00.
    At the end, bo leads in term 2.

    """
}

test "restarts count above the ceiling" {
  text = """
    robots ada bo cy
    duration 2m
    accusation-margin 1
    link * -> *
    at 20s crash cy
    at 1m restart cy
    at 1m10s restart cy
    at 1m20s restart cy
    """
  expect report_for(text) == """
    3 robots for 2:00, with seed 1

    Stable leader (· none, ~ changed)
             ····~AAAAAAAAAAAAAAAAAAAAAAAAAAAAAAAAAAAAAAAAAAAAAAAAAAAAAAAAAAAAAAAAAAA
    Whom each robot prefers (· it's down, ~ changed)
      A ada  AAAAAAAAAAAAAAAAAAAAAAAAAAAAAAAAAAAAAAAAAAAAAAAAAAAAAAAAAAAAAAAAAAAAAAAA
      B bo   AAAAAAAAAAAAAAAAAAAAAAAAAAAAAAAAAAAAAAAAAAAAAAAAAAAAAAAAAAAAAAAAAAAAAAAA
      C cy   AAAAAAAAAAAA························AAAAAAAAAAAAAAAAAAAAAAAAAAAAAAAAAAAA
    New accusations against each robot (· none, █ 1)
      A ada  ········································································
      B bo   ········································································
      C cy   ················██··················█·····█·····█·······················
             |0:00             |0:30             |1:00             |1:30             |2:00

    Terms won
      term  leader  plan issued
         1  ada        0:07.405

    Stable periods
      term  leader      from    to    length
         1  ada     0:07.905  2:00  1:52.095

    At the end
      robot  accusations  excused  restarts  hears  prefers  follows
      ada              0        0         0      3  ada      term 1
      bo               0        0         0      3  ada      term 1
      cy               5        8         3      3  ada      term 1

    Leadership was stable for 93.4% of the run.
    The longest time with no stable leader was 0:07.905, from 0:00.
    At the end, ada leads in term 1.

    """
}

test "of many deadlines that are counted at once, only those that fit are accused" {
  text = """
    robots ada bo
    duration 12s
    timeout 300ms
    accusation-margin 2
    """
  expect report_for(text) == """
    2 robots for 0:12, with seed 1

    Stable leader (· none, ~ changed)
             ········································································
    Whom each robot prefers (· it's down, ~ changed)
      A ada  AAAAAAAAAAAAAAAAAAAAAAAAAAAAAAAAAAAAAAAAAAAAAAAAAAAAAAAAAAAAAAAAAAAAAAAA
      B bo   AAAAAA~BBBBBBBBBBBBBBBBBBBBBBBBBBBBBBBBBBBBBBBBBBBBBBBBBBBBBBBBBBBBBBBBB
    New accusations against each robot (· none, █ 2)
      A ada  ······█·································································
      B bo   ········█·······························································
             |0:00             |0:03             |0:06             |0:09             |0:12

    Terms won: none

    Stable periods: none

    At the end
      robot  accusations  excused  restarts  hears  prefers  follows
      ada              2       34         0      1  ada      no plan
      bo               2       36         0      1  bo       no plan

    Leadership was stable for 0.0% of the run.
    The longest time with no stable leader was 0:12, from 0:00.
    At the end, no running majority prefers the same robot.

    """
}

test "an excused deadline still lengthens the timeout" {
  text = """
    robots ada bo cy
    duration 3m
    timeout-step 20s
    accusation-margin 1
    link * -> *
    at 10s restart cy
    at 30s cut cy -> *
    at 45s link cy -> *
    at 1m cut cy -> *
    at 1m20s link cy -> *
    """
  expect report_for(text) == """
    3 robots for 3:00, with seed 1

    Stable leader (· none, ~ changed)
             ···~AAAAAAAAAAAAAAAAAAAAAAAAAAAAAAAAAAAAAAAAAAAAAAAAAAAAAAAAAAAAAAAAAAAA
    Whom each robot prefers (· it's down, ~ changed)
      A ada  AAAAAAAAAAAAAAAAAAAAAAAAAAAAAAAAAAAAAAAAAAAAAAAAAAAAAAAAAAAAAAAAAAAAAAAA
      B bo   AAAAAAAAAAAAAAAAAAAAAAAAAAAAAAAAAAAAAAAAAAAAAAAAAAAAAAAAAAAAAAAAAAAAAAAA
      C cy   AAAAAAAAAAAAAAAAAAAAAAAAAAAAAAAAAAAAAAAAAAAAAAAAAAAAAAAAAAAAAAAAAAAAAAAA
    New accusations against each robot (· none, █ 1)
      A ada  ········································································
      B bo   ········································································
      C cy   ····█···································································
             |0:00             |0:45             |1:30             |2:15             |3:00

    Terms won
      term  leader  plan issued
         1  ada        0:07.405

    Stable periods
      term  leader      from    to    length
         1  ada     0:07.905  3:00  2:52.095

    At the end
      robot  accusations  excused  restarts  hears  prefers  follows
      ada              0        0         0      3  ada      term 1
      bo               0        0         0      3  ada      term 1
      cy               1        2         1      3  ada      term 1

    Leadership was stable for 95.6% of the run.
    The longest time with no stable leader was 0:07.905, from 0:00.
    At the end, ada leads in term 1.

    """
}

test "a deaf robot stays out of favor while the others' counts rise" {
  text = """
    robots ada bo cy di eve
    duration 20m
    when-cut-off accuse-self
    accusation-margin 3
    link * -> * echo 100%
    at 30s cut * -> eve
    at 1m crash ada
    at 2m restart ada
    at 3m crash bo
    at 4m restart bo
    at 5m crash cy
    at 6m restart cy
    at 7m crash di
    at 8m restart di
    at 9m crash ada
    at 10m restart ada
    at 11m crash bo
    at 12m restart bo
    at 13m crash cy
    at 14m restart cy
    at 15m crash ada
    at 16m restart ada
    at 17m crash bo
    """
  expect report_for(text) == """
    5 robots for 20:00, with seed 1

    Stable leader (· none, ~ changed)
             ~AA~~BBBBB~~CCCCCC~DDDDDD~~AAAAA~~BBBBB~~CCCCC~·~AAAAA~BBBBBB~~DDDDDDDDD
    Whom each robot prefers (· it's down, ~ changed)
      A ada  AAA~···~BBB~CCCCCC~DDDDDDD~AAAAA~···BBBB~CCCCCC~AAAAAA···~BBB~DDDDDDDDDD
      B bo   AAAA~BBBBB~···~CCC~DDDDDDD~AAAAA~BBBBBB~···~CCC~AAAAAA~BBBBBB~··········
      C cy   AAAA~BBBBBB~CCCCCC···~DDDD~AAAAA~BBBBBBB~CCCCC~···~AAA~BBBBBB~DDDDDDDDDD
      D di   AAAA~BBBBBB~CCCCCC~DDDDDD~··~AAA~BBBBBBB~CCCCCC~AAAAAA~BBBBBB~DDDDDDDDDD
      E eve  AA~AAAAAAAAAAAAAAAAAAAAAAAAAAAAAAAAAAAAAAAAAAAAAAAAAAAAAAAAAAAAAAAAAAAAA
    New accusations against each robot (· none, █ 11)
      A ada  ··▁·▃··▁························▃···▁·················▃··▁··············
      B bo   ··▁········▃··▁·························▃··▁·················▃▃·········
      C cy   ··▁···············▃··▁·························▅▃·▁·····················
      D di   ··▁······················▃▅·▁···········································
      E eve  ··█············································▃························
             |0:00             |5:00             |10:00            |15:00            |20:00

    Terms won
      term  leader  plan issued
         1  ada        0:07.405
         2  bo         1:13.040
         3  cy         3:13.148
         4  di         5:12.782
         5  ada        7:19.405
         6  bo         9:13.040
         7  cy        11:13.148
         8  ada       13:21.405
         9  bo        15:13.040
        10  di        17:14.782

    Stable periods
      term  leader       from     to    length
         1  ada      0:07.905   1:00  0:52.095
         2  bo       1:13.540   3:00  1:46.460
         3  cy       3:13.648   5:00  1:46.352
         4  di       5:13.282   7:00  1:46.718
         5  ada      7:19.905   9:00  1:40.095
         6  bo       9:13.540  11:00  1:46.460
         7  cy      11:13.648  13:00  1:46.352
         8  ada     13:21.905  15:00  1:38.095
         9  bo      15:13.540  17:00  1:46.460
        10  di      17:15.282  20:00  2:44.718

    At the end
      robot  accusations  excused  restarts  hears  prefers  follows
      ada             13       54         3      4  di       term 10
      bo              15       96         2      -  (down)   -
      cy              15       30         2      4  di       term 10
      di              11       12         1      4  di       term 10
      eve             14     2568         0      1  ada      term 1

    Leadership was stable for 87.8% of the run.
    The longest time with no stable leader was 0:21.905, from 13:00.
    At the end, di leads in term 10.

    """
}

test "each cut-off heartbeat is accused once by each robot, despite echoes and a restart" {
  text = """
    robots ada bo cy
    duration 3m
    when-cut-off accuse-self
    accusation-margin 1000000
    link * -> * echo 100%
    at 1m cut * -> cy
    at 2m restart bo
    """
  expect report_for(text) == """
    3 robots for 3:00, with seed 1

    Stable leader (· none, ~ changed)
             ···~AAAAAAAAAAAAAAAAAAAAAAAAAAAAAAAAAAAAAAAAAAAAAAAAAAAAAAAAAAAAAAAAAAAA
    Whom each robot prefers (· it's down, ~ changed)
      A ada  AAAAAAAAAAAAAAAAAAAAAAAAAAAAAAAAAAAAAAAAAAAAAAAAAAAAAAAAAAAAAAAAAAAAAAAA
      B bo   AAAAAAAAAAAAAAAAAAAAAAAAAAAAAAAAAAAAAAAAAAAAAAAAAAAAAAAAAAAAAAAAAAAAAAAA
      C cy   AAAAAAAAAAAAAAAAAAAAAAAAAAA~CC~AAAAAAAAAAAAAAAAAAAAAAAAAAAAAAAAAAAAAAAAA
    New accusations against each robot (· none, █ 6)
      A ada  ···························▂············································
      B bo   ···························▂····················▂·······················
      C cy   ···························▃▃▃▆▆▃▃▆▆▃▆▃▆▆▃▃█▃▃▆▆▃▃▆▆▃▆▃▆▆▃▃█▃▃▆▆▃▃▆▆▃▆▃▆
             |0:00             |0:45             |1:30             |2:15             |3:00

    Terms won
      term  leader  plan issued
         1  ada        0:07.405

    Stable periods
      term  leader      from    to    length
         1  ada     0:07.905  3:00  2:52.095

    At the end
      robot  accusations  excused  restarts  hears  prefers  follows
      ada              1        0         0      3  ada      term 1
      bo               2        0         1      3  ada      term 1
      cy             138        0         0      1  ada      term 1

    Leadership was stable for 95.6% of the run.
    The longest time with no stable leader was 0:07.905, from 0:00.
    At the end, ada leads in term 1.

    """
}

test "a spare is launched for a robot that's down, and counts as a restart" {
  text = """
    robots ada bo cy
    duration 4m
    link * -> *
    at 1m crash cy
    at 2m replace cy
    """
  expect report_for(text) == """
    3 robots for 4:00, with seed 1

    Stable leader (· none, ~ changed)
             ··~AAAAAAAAAAAAAAAAAAAAAAAAAAAAAAAAAAAAAAAAAAAAAAAAAAAAAAAAAAAAAAAAAAAAA
    Whom each robot prefers (· it's down, ~ changed)
      A ada  AAAAAAAAAAAAAAAAAAAAAAAAAAAAAAAAAAAAAAAAAAAAAAAAAAAAAAAAAAAAAAAAAAAAAAAA
      B bo   AAAAAAAAAAAAAAAAAAAAAAAAAAAAAAAAAAAAAAAAAAAAAAAAAAAAAAAAAAAAAAAAAAAAAAAA
      C cy   AAAAAAAAAAAAAAAAAA··················AAAAAAAAAAAAAAAAAAAAAAAAAAAAAAAAAAAA
    New accusations against each robot (· none, █ 2)
      A ada  ········································································
      B bo   ········································································
      C cy   ····················█·▄▄·█·▄▄▄▄·█·▄▄▄···································
             |0:00             |1:00             |2:00             |3:00             |4:00

    Terms won
      term  leader  plan issued
         1  ada        0:07.405

    Stable periods
      term  leader      from    to    length
         1  ada     0:07.905  4:00  3:52.095

    At the end
      robot  accusations  restarts  hears  prefers  follows
      ada              0         0      3  ada      term 1
      bo               0         0      3  ada      term 1
      cy              15         1      3  ada      term 1

    Leadership was stable for 96.7% of the run.
    The longest time with no stable leader was 0:07.905, from 0:00.
    At the end, ada leads in term 1.

    """
}

test "a spare that hears nobody follows no plan" {
  text = """
    robots ada bo cy
    duration 2m
    when-cut-off accuse-self
    link * -> *
    at 1m cut * -> cy
    at 1m5s replace cy
    """
  expect report_for(text) == """
    3 robots for 2:00, with seed 1

    Stable leader (· none, ~ changed)
             ····~AAAAAAAAAAAAAAAAAAAAAAAAAAAAAAAAAAAAAAAAAAAAAAAAAAAAAAAAAAAAAAAAAAA
    Whom each robot prefers (· it's down, ~ changed)
      A ada  AAAAAAAAAAAAAAAAAAAAAAAAAAAAAAAAAAAAAAAAAAAAAAAAAAAAAAAAAAAAAAAAAAAAAAAA
      B bo   AAAAAAAAAAAAAAAAAAAAAAAAAAAAAAAAAAAAAAAAAAAAAAAAAAAAAAAAAAAAAAAAAAAAAAAA
      C cy   AAAAAAAAAAAAAAAAAAAAAAAAAAAAAAAAAAAAAAAAAAAAAAAAAAAAAAAAAAAAAAAAAAAAAAAA
    New accusations against each robot (· none, █ 2)
      A ada  ········································································
      B bo   ········································································
      C cy   ·······································▄···█····█····█····█····█···█····
             |0:00             |0:30             |1:00             |1:30             |2:00

    Terms won
      term  leader  plan issued
         1  ada        0:07.405

    Stable periods
      term  leader      from    to    length
         1  ada     0:07.905  2:00  1:52.095

    At the end
      robot  accusations  restarts  hears  prefers  follows
      ada              0         0      3  ada      term 1
      bo               0         0      3  ada      term 1
      cy              13         1      1  ada      no plan

    Leadership was stable for 93.4% of the run.
    The longest time with no stable leader was 0:07.905, from 0:00.
    At the end, ada leads in term 1.

    """
}

test "a spare's timeouts start again, so a lost leader is replaced as quickly as at first" {
  text = """
    robots ada bo cy
    duration 6m
    timeout-step 1m
    link * -> *
    at 10s restart bo
    at 14s restart bo
    at 18s restart bo
    at 22s restart cy
    at 26s restart cy
    at 30s restart cy
    at 1m cut ada -> *
    at 1m10s link ada -> *
    at 2m replace cy
    at 3m crash ada
    """
  expect report_for(text) == """
    3 robots for 6:00, with seed 1

    Stable leader (· none, ~ changed)
             ·~AAAAAAAAAAAAAAAAAAAAAAAAAAAAAAAAAA····~BBBBBBBBBBBBBBBBBBBBBBBBBBBBBBB
    Whom each robot prefers (· it's down, ~ changed)
      A ada  AAAAAAAAAAAAAAAAAAAAAAAAAAAAAAAAAAAA····································
      B bo   AAAAAAAAAAAAAAAAAAAAAAAAAAAAAAAAAAAAAAA~BBBBBBBBBBBBBBBBBBBBBBBBBBBBBBBB
      C cy   AAAAAAAAAAAAAAAAAAAAAAAA~AAAAAAAAAAAAAA~BBBBBBBBBBBBBBBBBBBBBBBBBBBBBBBB
    New accusations against each robot (· none, █ 2)
      A ada  ·············█·······················▄·▄·▄▄·▄▄·▄·█▄·▄▄·▄·▄▄·▄▄·█·▄▄·▄▄·▄
      B bo   ··█▄····································································
      C cy   ····▄▄▄·················▄···············································
             |0:00             |1:30             |3:00             |4:30             |6:00

    Terms won
      term  leader  plan issued
         1  ada        0:07.405
         2  bo         3:23.040

    Stable periods
      term  leader      from    to    length
         1  ada     0:07.905  3:00  2:52.095
         2  bo      3:23.540  6:00  2:36.460

    At the end
      robot  accusations  restarts  hears  prefers  follows
      ada             26         0      -  (down)   -
      bo               3         3      2  bo       term 2
      cy               4         4      2  bo       term 2

    Leadership was stable for 91.2% of the run.
    The leader was out of touch for 0:02.757 of that time.
    The longest time with no stable leader was 0:23.540, from 3:00.
    At the end, bo leads in term 2.

    """
}

test "replacing the leader counts against it, so another takes over" {
  text = """
    robots ada bo cy
    duration 2m
    link * -> *
    at 1m replace ada
    """
  expect report_for(text) == """
    3 robots for 2:00, with seed 1

    Stable leader (· none, ~ changed)
             ····~AAAAAAAAAAAAAAAAAAAAAAAAAAAAAAA····~BBBBBBBBBBBBBBBBBBBBBBBBBBBBBBB
    Whom each robot prefers (· it's down, ~ changed)
      A ada  AAAAAAAAAAAAAAAAAAAAAAAAAAAAAAAAAAAABBBBBBBBBBBBBBBBBBBBBBBBBBBBBBBBBBBB
      B bo   AAAAAAAAAAAAAAAAAAAAAAAAAAAAAAAAAAAAA~BBBBBBBBBBBBBBBBBBBBBBBBBBBBBBBBBB
      C cy   AAAAAAAAAAAAAAAAAAAAAAAAAAAAAAAAAAAAA~BBBBBBBBBBBBBBBBBBBBBBBBBBBBBBBBBB
    New accusations against each robot (· none, █ 1)
      A ada  ····································█···································
      B bo   ········································································
      C cy   ········································································
             |0:00             |0:30             |1:00             |1:30             |2:00

    Terms won
      term  leader  plan issued
         1  ada        0:07.405
         2  bo         1:07.040

    Stable periods
      term  leader      from    to    length
         1  ada     0:07.905  1:00  0:52.095
         2  bo      1:07.540  2:00  0:52.460

    At the end
      robot  accusations  restarts  hears  prefers  follows
      ada              1         1      3  bo       term 2
      bo               0         0      3  bo       term 2
      cy               0         0      3  bo       term 2

    Leadership was stable for 87.1% of the run.
    The longest time with no stable leader was 0:07.905, from 0:00.
    At the end, bo leads in term 2.

    """
}

test "a spare leads by the plan that was issued under its name" {
  text = """
    robots ada bo cy
    duration 4m
    link * -> *
    at 20s crash bo
    at 50s restart bo
    at 1m10s crash cy
    at 1m40s restart cy
    at 3m replace ada
    """
  expect report_for(text) == """
    3 robots for 4:00, with seed 1

    Stable leader (· none, ~ changed)
             ··~AAAAAAAAAAAAAAAAAAAAAAAAAAAAAAAAAAAAAAAAAAAAAAAAAAA~AAAAAAAAAAAAAAAAA
    Whom each robot prefers (· it's down, ~ changed)
      A ada  AAAAAAAAAAAAAAAAAAAAAAAAAAAAAAAAAAAAAAAAAAAAAAAAAAAAAAAAAAAAAAAAAAAAAAAA
      B bo   AAAAAA·········AAAAAAAAAAAAAAAAAAAAAAAAAAAAAAAAAAAAAAAAAAAAAAAAAAAAAAAAA
      C cy   AAAAAAAAAAAAAAAAAAAAA·········AAAAAAAAAAAAAAAAAAAAAAAAAAAAAAAAAAAAAAAAAA
    New accusations against each robot (· none, █ 2)
      A ada  ······················································▄·················
      B bo   ········█·█··█·▄························································
      C cy   ·······················█·▄▄·█·▄·········································
             |0:00             |1:00             |2:00             |3:00             |4:00

    Terms won
      term  leader  plan issued
         1  ada        0:07.405

    Stable periods
      term  leader      from    to    length
         1  ada     0:07.905  3:00  2:52.095
         1  ada     3:01.540  4:00  0:58.460

    At the end
      robot  accusations  restarts  hears  prefers  follows
      ada              1         1      3  ada      term 1
      bo               7         1      3  ada      term 1
      cy               7         1      3  ada      term 1

    Leadership was stable for 96.0% of the run.
    The longest time with no stable leader was 0:07.905, from 0:00.
    At the end, ada leads in term 1.

    """
}

test "each replacement counts once, even at the start, twice at once or above the ceiling" {
  text = """
    robots ada bo cy
    duration 3m
    accusation-margin 1
    link * -> *
    replace bo
    at 20s crash cy
    at 1m replace cy
    at 1m30s replace bo
    at 1m30s replace bo
    at 3m replace ada
    """
  expect report_for(text) == """
    3 robots for 3:00, with seed 1
    The run ends before 1 of the scenario's events.

    Stable leader (· none, ~ changed)
             ···~AAAAAAAAAAAAAAAAAAAAAAAAAAAAAAAAAAAAAAAAAAAAAAAAAAAAAAAAAAAAAAAAAAAA
    Whom each robot prefers (· it's down, ~ changed)
      A ada  AAAAAAAAAAAAAAAAAAAAAAAAAAAAAAAAAAAAAAAAAAAAAAAAAAAAAAAAAAAAAAAAAAAAAAAA
      B bo   AAAAAAAAAAAAAAAAAAAAAAAAAAAAAAAAAAAAAAAAAAAAAAAAAAAAAAAAAAAAAAAAAAAAAAAA
      C cy   AAAAAAAA················AAAAAAAAAAAAAAAAAAAAAAAAAAAAAAAAAAAAAAAAAAAAAAAA
    New accusations against each robot (· none, █ 2)
      A ada  ········································································
      B bo   ▄···································█···································
      C cy   ···········█············▄···············································
             |0:00             |0:45             |1:30             |2:15             |3:00

    Terms won
      term  leader  plan issued
         1  ada        0:07.405

    Stable periods
      term  leader      from    to    length
         1  ada     0:07.905  3:00  2:52.095

    At the end
      robot  accusations  excused  restarts  hears  prefers  follows
      ada              0        0         0      3  ada      term 1
      bo               3        0         3      3  ada      term 1
      cy               3        8         1      3  ada      term 1

    Leadership was stable for 95.6% of the run.
    The longest time with no stable leader was 0:07.905, from 0:00.
    At the end, ada leads in term 1.

    """
}

test "a swap doesn't bring back a plan that the fleet had given up" {
  text = """
    robots a b c
    link * -> *
    at 1m cut * <-> a
    at 5m crash b
    at 5m replace c
    at 5m link a <-> c
    """
  expect report_for(text) == """
    3 robots for 10:00, with seed 1

    Stable leader (· none, ~ changed)
           ~AAAAAAA~BBBBBBBBBBBBBBBBBBBBBBBBBBB·~AAAAAAAAAAAAAAAAAAAAAAAAAAAAAAAAAA
    Whom each robot prefers (· it's down, ~ changed)
      A a  AAAAAAAAAAAAAAAAAAAAAAAAAAAAAAAAAAAAAAAAAAAAAAAAAAAAAAAAAAAAAAAAAAAAAAAA
      B b  AAAAAAAA~BBBBBBBBBBBBBBBBBBBBBBBBBBB····································
      C c  AAAAAAAA~BBBBBBBBBBBBBBBBBBBBBBBBBBB~AAAAAAAAAAAAAAAAAAAAAAAAAAAAAAAAAAA
    New accusations against each robot (· none, █ 4)
      A a  ········▄▄▄▄▄▄▄█▄▄▄▄▄▄▄▄▄▄▄▄▄▄▄▄▄▄▄▄▄···································
      B b  ········▂▂▂▂▂▂▂▂▄▂▂▂▂▂▂▂▂▂▂▂▂▂▂▂▂▂▂▂▄▄▄▆▄▄▄▄▄▄▄▄▄▄▄▄▄▄▄▄▄▄▆▄▄▄▄▆▄▄▄▄▄▄▄▄
      C c  ········▂▂▂▂▂▂▂▂▄▂▂▂▂▂▂▂▂▂▂▂▂▂▂▂▂▂▂▂▄···································
           |0:00             |2:30             |5:00             |7:30             |10:00

    Terms won
      term  leader  plan issued
         1  a          0:07.405
         2  b          1:13.040
         3  a          5:09.405

    Stable periods
      term  leader      from        to    length
         1  a       0:07.905  1:09.148  1:01.243
         2  b       1:13.540      5:00  3:46.460
         3  a       5:09.905     10:00  4:50.095

    At the end
      robot  accusations  restarts  hears  prefers  follows
      a               60         0      2  a        term 3
      b              104         0      -  (down)   -
      c               31         1      2  a        term 3

    Leadership was stable for 96.2% of the run.
    The longest time with no stable leader was 0:09.905, from 5:00.
    At the end, a leads in term 3.

    """
}

test "a spare doesn't take up a plan below one that its name only followed" {
  text = """
    robots a b c d e
    duration 3m
    link * -> *
    at 30s cut * <-> a
    at 30s cut * <-> e
    at 2m link b -> e
    at 2m2s cut b -> e
    at 2m2s replace e
    at 2m2s link a <-> e
    """
  expect report_for(text) == """
    5 robots for 3:00, with seed 1

    Stable leader (· none, ~ changed)
           ···~AAAAAAAAAAA~·~BBBBBBBBBBBBBBBBBBBBBBBBBBBBBBBBBBBBBBBBBBBBBBBBBBBBBB
    Whom each robot prefers (· it's down, ~ changed)
      A a  AAAAAAAAAAAAAAAAAAAAAAAAAAAAAAAAAAAAAAAAAAAAAAAAAAAAAAAAAAAAAAAAAAAAAAAA
      B b  AAAAAAAAAAAAAAA~BBBBBBBBBBBBBBBBBBBBBBBBBBBBBBBBBBBBBBBBBBBBBBBBBBBBBBBB
      C c  AAAAAAAAAAAAAAA~BBBBBBBBBBBBBBBBBBBBBBBBBBBBBBBBBBBBBBBBBBBBBBBBBBBBBBBB
      D d  AAAAAAAAAAAAAAA~BBBBBBBBBBBBBBBBBBBBBBBBBBBBBBBBBBBBBBBBBBBBBBBBBBBBBBBB
      E e  AAAAAAAAAAAAAAA~EEEEEEEEEEEEEEEEEEEEEEEEEEEEEEEE~~AAAAAAAAAAAAAAAAAAAAAA
    New accusations against each robot (· none, █ 4)
      A a  ···············█··█··▂▆··█··█··█··█··▂▆··█··█··█··▆··▂▄··▆··▆··▆··▆··▂▄·
      B b  ···············▄··▄···▄··▄··▄··▄··▄···▄··▄··▄··▄··▂·▂▂·▂▂·▂▂··▂▂·▂▂·▂▂·▂
      C c  ···············▄··▄···▄··▄··▄··▄··▄···▄··▄··▄··▄··▂·▂▂·▂▂·▂▂··▂▂·▂▂·▂▂·▂
      D d  ··············▄···▄··▄··▄··▄··▄···▄··▄··▄··▄··▄···▂·▂▂·▂▂·▂▂··▄··▂▂·▂▂·▂
      E e  ···············█··█··▂▆··█··█··█··█··▂▆··█··█··█▂·▆··▂▄··▆··▆··▆··▆··▂▄·
           |0:00             |0:45             |1:30             |2:15             |3:00

    Terms won
      term  leader  plan issued
         1  a          0:07.405
         2  b          0:43.040

    Stable periods
      term  leader      from        to    length
         1  a       0:07.905  0:39.148  0:31.243
         2  b       0:43.540      3:00  2:16.460

    At the end
      robot  accusations  restarts  hears  prefers  follows
      a               65         0      2  a        term 1
      b               36         0      3  b        term 2
      c               36         0      3  b        term 2
      d               36         0      3  b        term 2
      e               66         1      2  a        no plan

    Leadership was stable for 93.1% of the run.
    The longest time with no stable leader was 0:07.905, from 0:00.
    At the end, b leads in term 2.

    """
}

test "a spare doesn't help to win a term below one that its name has voted in" {
  text = """
    robots a b c
    link * -> *
    at 5s cut * <-> a
    at 2m cut * <-> b
    at 2m replace c
    at 2m link a <-> c
    at 2m10s link * -> *
    """
  expect report_for(text) == """
    3 robots for 10:00, with seed 1

    Stable leader (· none, ~ changed)
           ··~BBBBBBBBBBB~~~BBBBBBBBBBBBBBBBBBBBBBBBBBBBBBBBBBBBBBBBBBBBBBBBBBBBBBB
    Whom each robot prefers (· it's down, ~ changed)
      A a  AAAAAAAAAAAAAAA~BBBBBBBBBBBBBBBBBBBBBBBBBBBBBBBBBBBBBBBBBBBBBBBBBBBBBBBB
      B b  A~BBBBBBBBBBBBBBBBBBBBBBBBBBBBBBBBBBBBBBBBBBBBBBBBBBBBBBBBBBBBBBBBBBBBBB
      C c  A~BBBBBBBBBBBB~~BBBBBBBBBBBBBBBBBBBBBBBBBBBBBBBBBBBBBBBBBBBBBBBBBBBBBBBB
    New accusations against each robot (· none, █ 2)
      A a  ·██████████████▄························································
      B b  ·▄▄▄▄▄▄▄▄▄▄▄▄▄█▄························································
      C c  ·▄▄▄▄▄▄▄▄▄▄▄▄▄█▄························································
           |0:00             |2:30             |5:00             |7:30             |10:00

    Terms won
      term  leader  plan issued
         2  b          0:17.040
         3  a          2:09.405
         4  b          2:17.040

    Stable periods
      term  leader      from        to    length
         2  b       0:17.540      2:00  1:42.460
         3  a       2:09.905  2:11.540  0:01.635
         4  b       2:17.540     10:00  7:42.460

    At the end
      robot  accusations  restarts  hears  prefers  follows
      a               29         0      3  b        term 4
      b               16         0      3  b        term 4
      c               16         1      3  b        term 4

    Leadership was stable for 94.4% of the run.
    The longest time with no stable leader was 0:17.540, from 0:00.
    At the end, b leads in term 4.

    """
}

test "a term that's won after a higher one is never stable" {
  text = """
    robots a b c
    link * -> *
    at 4s restart a
    at 6s cut * -> a
    at 10s cut * <-> b
    at 2m crash a
    at 2m link b <-> c
    """
  expect report_for(text) == """
    3 robots for 10:00, with seed 1

    Stable leader (· none, ~ changed)
           ······················~BBBBBBBBBBBBBBBBBBBBBBBBBBBBBBBBBBBBBBBBBBBBBBBBB
    Whom each robot prefers (· it's down, ~ changed)
      A a  ~~AAAAAAAAAAAA~·························································
      B b  ~BBBBBBBBBBBBB~AAAAAAA~BBBBBBBBBBBBBBBBBBBBBBBBBBBBBBBBBBBBBBBBBBBBBBBBB
      C c  ~~AAAAAAAAAAAAAAAAAAAA~BBBBBBBBBBBBBBBBBBBBBBBBBBBBBBBBBBBBBBBBBBBBBBBBB
    New accusations against each robot (· none, █ 3)
      A a  ▃·▃▃▃▃▃▃▃▆▃▃▃▃·▆▃▆▆▆▆▆▃▆▆▆▆█▃▆▆▆▆▆▃▆▆▆▆▆▃▆▆▆▆▆▃▆▆▆▆█▃▆▆▆▆▆▃▆▆▆▆▆▃▆▆▆▆▆▃▆
      B b  ·▃▆▆▆█▆▆▆▆▆▆▆▆▃·························································
      C c  ·▃▆▆▆▆▆▆▆█▆▆▆▆▃·························································
           |0:00             |2:30             |5:00             |7:30             |10:00

    Terms won
      term  leader  plan issued
         2  b          0:11.040
         1  a          0:15.405

    Stable periods
      term  leader      from     to    length
         2  b       3:05.648  10:00  6:54.352

    At the end
      robot  accusations  restarts  hears  prefers  follows
      a              120         1      -  (down)   -
      b               27         0      2  b        term 2
      c               27         0      2  b        term 2

    Leadership was stable for 69.0% of the run.
    The longest time with no stable leader was 3:05.648, from 0:00.
    At the end, b leads in term 2.

    """
}

test "the report says how long a leader was stable through a blackout" {
  text = """
    robots a b c
    duration 2h
    link * -> *
    at 1m crash b
    at 31m restart b
    at 32m crash c
    at 62m restart c
    at 90m cut * -> *
    """
  expect report_for(text) == """
    3 robots for 2:00:00, with seed 1

    Stable leader (· none, ~ changed)
           ~AAAAAAAAAAAAAAAAAAAAAAAAAAAAAAAAAAAAAAAAAAAAAAAAAAAAAAAAAAAAAAAAAAAAAAA
    Whom each robot prefers (· it's down, ~ changed)
      A a  AAAAAAAAAAAAAAAAAAAAAAAAAAAAAAAAAAAAAAAAAAAAAAAAAAAAAAAAAAAAAAAAAAAAAAAA
      B b  ~·················~AAAAAAAAAAAAAAAAAAAAAAAAAAAAAAAAAAAAAAAAAAAAAAAAAAAAA
      C c  AAAAAAAAAAAAAAAAAAA~·················~AAAAAAAAAAAAAAAAAAAAAAAAAAAAAAAAAA
    New accusations against each robot (· none, █ 26)
      A a  ······················································██████████████████
      B b  ▄█████████████████▆···································██████████████████
      C c  ···················▆█████████████████▃················██████████████████
           |0:00             |30:00            |1:00:00          |1:30:00          |2:00:00

    Terms won
      term  leader  plan issued
         1  a          0:07.405

    Stable periods
      term  leader      from       to       length
         1  a       0:07.905  2:00:00  1:59:52.095

    At the end
      robot  accusations  restarts  hears  prefers  follows
      a              448         0      1  a        term 1
      b              899         1      1  a        term 1
      c              899         1      1  a        term 1

    Leadership was stable for 99.8% of the run.
    The leader was out of touch for 29:50.852 of that time.
    The longest time with no stable leader was 0:07.905, from 0:00.
    At the end, a leads in term 1.

    """
}

test "a leader that's deaf, and then one that's unheard, is out of touch" {
  text = """
    robots a b c
    link * -> *
    at 1m cut * -> a
    at 4m link * -> a
    at 6m cut a -> *
    """
  expect report_for(text) == """
    3 robots for 10:00, with seed 1

    Stable leader (· none, ~ changed)
           ~AAAAAAAAAAAAAAAAAAAAAAAAAAAAAAAAAAAAAAAAAAAAAAAAAAAAA~~BBBBBBBBBBBBBBBB
    Whom each robot prefers (· it's down, ~ changed)
      A a  AAAAAAAAAAAAAAAAAAAAAAAAAAAAAAAAAAAAAAAAAAAAAAAAAAAAAA~BBBBBBBBBBBBBBBBB
      B b  AAAAAAAAAAAAAAAAAAAAAAAAAAAAAAAAAAAAAAAAAAAAAAAAAAAAAA~BBBBBBBBBBBBBBBBB
      C c  AAAAAAAAAAAAAAAAAAAAAAAAAAAAAAAAAAAAAAAAAAAAAAAAAAAAAA~BBBBBBBBBBBBBBBBB
    New accusations against each robot (· none, █ 4)
      A a  ············································▄▄▄▄▄▄▄█▄▄▄▄▄▄▄▄▄▄▄▄▄▄▄▄▄▄▄▄
      B b  ········▂▂▂▂▂▂▂▂▄▂▂▂▂▂▂▂▂▂▂▂▂···········································
      C c  ········▂▂▂▂▂▂▂▂▄▂▂▂▂▂▂▂▂▂▂▂▂···········································
           |0:00             |2:30             |5:00             |7:30             |10:00

    Terms won
      term  leader  plan issued
         1  a          0:07.405
         2  b          7:41.040

    Stable periods
      term  leader      from        to    length
         1  a       0:07.905  7:37.148  7:29.243
         2  b       7:41.540     10:00  2:18.460

    At the end
      robot  accusations  restarts  hears  prefers  follows
      a               58         0      3  b        term 2
      b               22         0      2  b        term 2
      c               22         0      2  b        term 2

    Leadership was stable for 97.9% of the run.
    The leader was out of touch for 4:20.135 of that time.
    The longest time with no stable leader was 0:07.905, from 0:00.
    At the end, b leads in term 2.

    """
}

test "a delay may begin with a decimal point" {
  text = """
    robots a b c
    duration 1m
    link * -> * delay .5s..0.5s
    """
  expect report_for(text) == """
    3 robots for 1:00, with seed 1

    Stable leader (· none, ~ changed)
           ·········~AAAAAAAAAAAAAAAAAAAAAAAAAAAAAAAAAAAAAAAAAAAAAAAAAAAAAAAAAAAAAA
    Whom each robot prefers (· it's down, ~ changed)
      A a  AAAAAAAAAAAAAAAAAAAAAAAAAAAAAAAAAAAAAAAAAAAAAAAAAAAAAAAAAAAAAAAAAAAAAAAA
      B b  AAAAAAAAAAAAAAAAAAAAAAAAAAAAAAAAAAAAAAAAAAAAAAAAAAAAAAAAAAAAAAAAAAAAAAAA
      C c  AAAAAAAAAAAAAAAAAAAAAAAAAAAAAAAAAAAAAAAAAAAAAAAAAAAAAAAAAAAAAAAAAAAAAAAA
    New accusations against each robot (· none)
      A a  ········································································
      B b  ········································································
      C c  ········································································
           |0:00             |0:15             |0:30             |0:45             |1:00

    Terms won
      term  leader  plan issued
         1  a          0:07.405

    Stable periods
      term  leader      from    to    length
         1  a       0:07.905  1:00  0:52.095

    At the end
      robot  accusations  restarts  hears  prefers  follows
      a                0         0      3  a        term 1
      b                0         0      3  a        term 1
      c                0         0      3  a        term 1

    Leadership was stable for 86.8% of the run.
    The longest time with no stable leader was 0:07.905, from 0:00.
    At the end, a leads in term 1.

    """
}
