// What counts as stable leadership. This is an observer's view, which no one robot has.
import ./election
import ./heartbeat { Candidacy, RobotId }
import ./robot { Robot }

// Where a running robot stands. A robot that's down has no stance.
pub data Stance { preferred: RobotId, plan: Candidacy? }

// The plan's leader, and a majority of the fleet, are running, prefer that leader and follow it.
pub spec fn is_stable(stances: [Stance?], plan: Candidacy) -> Bool {
  behind = Stance { preferred: plan.candidate, plan }
  plan.candidate < stances.size
    and stances[plan.candidate] == behind
    and 2 * stances.count(stance => stance == behind) > stances.size
}

pub fn stable_plan(stances: [Stance?]) -> Candidacy? {
  claim if result is some(plan) { is_stable(stances, plan) }
  claim if result is none {
    every plan: Candidacy { not is_stable(stances, plan) }
  }

  for id, stance in stances {
    own = stance else continue
    plan = own.plan else continue
    if own.preferred != id or plan.candidate != id { continue }
    if election.is_majority(stances.count(other => other == own), stances.size) { return plan }
  }

  none
}

// A leader is in touch with itself, and with each running robot while neither is overdue to the
// other.
pub fn is_in_touch(robots: [Robot], stances: [Stance?], leader: RobotId, id: RobotId) -> Bool {
  id == leader
    or (stances[id] is not none
      and robots[leader].watches[id].state is not :overdue
      and robots[id].watches[leader].state is not :overdue)
}

pub fn is_out_of_touch(robots: [Robot], stances: [Stance?], leader: RobotId) -> Bool {
  in_touch = robots.count(robot => is_in_touch(robots, stances, leader, robot.id))
  not election.is_majority(in_touch, robots.size)
}

pub proof fn one_stable_plan_at_a_time(stances: [Stance?], first: Candidacy, second: Candidacy) {
  require is_stable(stances, first), is_stable(stances, second)

  claim first == second
}
