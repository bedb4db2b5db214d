// Lemmas that tie the recorded stances to the robots.
part of history

proof fn a_stable_plan_rules(stances: [Stance?], fleet: Fleet, plan: Candidacy) {
  require is_stable(stances, plan)

  claim if has_real_plans(stances, fleet.robots) {
    has_ruled(fleet, plan) and every earlier: Candidacy {
      if has_ruled(fleet, earlier) { earlier.term <= plan.term }
    }
  }

  if has_real_plans(stances, fleet.robots) {
    backers_follow(stances, fleet.robots, plan)
    a_majority_rules(fleet, plan)
  }
}

proof fn backers_follow(stances: [Stance?], robots: [Robot], plan: Candidacy) {
  require has_real_plans(stances, robots)

  claim stances.count(stance => stance == Stance { preferred: plan.candidate, plan })
    <= robots.count(robot => robot.own().plan == plan)

  if stances.size > 0 { backers_follow(stances[1..], robots[1..], plan) }
}
