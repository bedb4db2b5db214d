// Scenarios that the owner gave, each checked against the whole of its report. In test/reports,
// NAME.txt is a scenario, and NAME.report is what it has to print.
import ./runs { report_for }

const files = embed "../test/reports/"

fn given(name: Str) -> Text {
  (_, contents) = files.first_where(file => file.0 == name) else panic("there's no such file")
  contents.utf8_lossy()
}

fn check_report(name: Str) {
  expect report_for(given("{name}.txt")) == given("{name}.report")
}

test "without a margin, a dead leader's count has to climb past the others'" {
  check_report("no_margin")
}

test "with a margin, the same leader is replaced in half a minute" { check_report("margin") }

test "restarts count above the ceiling" { check_report("restarts_above_ceiling") }

test "of many deadlines that are counted at once, only those that fit are accused" {
  check_report("many_deadlines_at_once")
}

test "an excused deadline still lengthens the timeout" { check_report("excused_deadline") }

test "a deaf robot stays out of favor while the others' counts rise" { check_report("deaf_robot") }

test "each cut-off heartbeat is accused once by each robot, despite echoes and a restart" {
  check_report("cut_off_echoes")
}

test "a spare is launched for a robot that's down, and counts as a restart" {
  check_report("spare_for_crashed")
}

test "a spare that hears nobody follows no plan" { check_report("spare_hears_nobody") }

test "a spare's timeouts start again, so a lost leader is replaced as quickly as at first" {
  check_report("spare_timeouts")
}

test "replacing the leader counts against it, so another takes over" {
  check_report("leader_replaced")
}

test "a spare leads by the plan that was issued under its name" { check_report("spare_leads") }

test "each replacement counts once, even at the start, twice at once or above the ceiling" {
  check_report("spares_counted")
}

test "a swap doesn't bring back a plan that the fleet had given up" {
  check_report("given_up_plan")
}

test "a spare doesn't take up a plan below one that its name only followed" {
  check_report("followed_plan")
}

test "a spare doesn't help to win a term below one that its name has voted in" {
  check_report("voted_term")
}

test "a term that's won after a higher one is never stable" { check_report("late_win") }

test "the report says how long a leader was stable through a blackout" { check_report("blackout") }

test "a leader that's deaf, and then one that's unheard, is out of touch" {
  check_report("deaf_then_unheard")
}

test "a delay may begin with a decimal point" { check_report("decimal_delay") }

test "a run may end with a favorite that hears too few robots" { check_report("deaf_favorite") }

test "a run may end with a favorite that's down" { check_report("favorite_down") }

test "a run may end with a favorite that itself prefers another" {
  check_report("favorite_prefers_another")
}

test "a run may end with a spare that has refused its name's plan" {
  check_report("refusing_spare")
}

test "a run may end with a spare that hasn't heard of its name's plan" {
  check_report("uninformed_spare")
}

test "a leader that's in touch with exactly half of the fleet is out of touch" {
  check_report("half_in_touch")
}

test "a seed always gives the same luck on lossy links" { check_report("lossy_links") }
