// Lemmas for the steps that never_going_back.stet outlines.
part of never_going_back

// Step 2: if each robot that backed a win refuses a plan, then at least that many refuse it.
pub proof fn backers_refuse(before: [Robot], after: [Robot], win: Candidacy, plan: Candidacy) {
  require before.size == after.size
  require every id, voter in before { not backs(voter, win) or refuses(after[id], plan) }

  claim before.count(voter => backs(voter, win)) <= after.count(robot => refuses(robot, plan))

  if before.size > 0 { backers_refuse(before[1..], after[1..], win, plan) }
}

// Steps 3 and 4: a plan that a majority follows has ruled, and none of a higher term has.
proof fn a_majority_rules(fleet: Fleet, plan: Candidacy) {
  require 2 * fleet.robots.count(robot => robot.own().plan == plan) > fleet.robots.size

  claim has_ruled(fleet, plan)
  claim every earlier: Candidacy {
    if has_ruled(fleet, earlier) { earlier.term <= plan.term }
  }

  counts_overlap(fleet.robots, robot => robot.own().plan == plan, robot => refuses(robot, plan))
  prove not is_shut_out(fleet.robots, plan)
}

// Step 5: the same is true of a stable plan.
pub proof fn a_stable_plan_rules(stances: [Stance?], fleet: Fleet, plan: Candidacy) {
  require is_stable(stances, plan)

  claim if has_real_plans(stances, fleet.robots) {
    has_ruled(fleet, plan) and every earlier: Candidacy {
      if has_ruled(fleet, earlier) { earlier.term <= plan.term }
    }
  }

  if has_real_plans(stances, fleet.robots) {
    backers_follow(stances, fleet.robots, plan)
    a_majority_rules(fleet, plan)
  }
}

proof fn backers_follow(stances: [Stance?], robots: [Robot], plan: Candidacy) {
  require has_real_plans(stances, robots)

  claim stances.count(stance => stance == Stance { preferred: plan.candidate, plan })
    <= robots.count(robot => robot.own().plan == plan)

  if stances.size > 0 { backers_follow(stances[1..], robots[1..], plan) }
}

// Step 6: whatever was issued before a plan that has ruled is in a lower term.
pub proof fn earlier_wins_are_lower(fleet: Fleet) {
  claim every first: Candidacy {
    every second: Candidacy {
      if has_ruled(fleet, second) and is_issued_before(fleet.wins, first, second) {
        first.term < second.term
      }
    }
  }
}
