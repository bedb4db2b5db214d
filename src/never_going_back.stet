// Why no stable period has a lower term, or a plan that was issued earlier, than one before it.
// This module has the terms of that argument, and no code. Its lemmas are in proofs/.
//
// 1. A name's floor is at or above each term that it has followed (a claim on Fleet) or is pledged
//    in (on Commitments). It never falls, and no plan below it is taken up (`keeps_to_floor`). So a
//    robot that `refuses` a plan always will. A plan that a majority refuses `is_shut_out`, and no
//    majority can follow it, since two majorities share a robot.
// 2. Late votes can win a term after a higher one. But the majority that won the higher term have
//    floors above the late plan, so it's shut out from the start (a claim on Fleet).
// 3. A plan that a majority follows isn't shut out, so by step 2 no higher term was won before it.
//    Their floors also shut out every lower term. Such a plan `has_ruled` (`a_majority_rules`).
// 4. A plan that has ruled always has (a claim on Fleet). So no plan of a lower term rules later.
// 5. A majority follows each stable plan (`a_stable_plan_rules`). So the stable plans have
//    `ruled_in_term_order`, which History.observe keeps true, and Simulation claims throughout.
// 6. A plan that was issued before one that has ruled is in a lower term, so by step 5 it can't be
//    stable later (`earlier_wins_are_lower`). That gives `never_goes_back`, which simulation.run
//    claims.
part proofs/never_going_back

import ./fleet { Fleet }
import ./heartbeat { Candidacy, term_of }
import ./robot { Robot, backs }
import ./stability { Stance, is_stable }
import ./timeline { Span }

pub spec fn never_goes_back(leadership: [Span<Candidacy?>], wins: [Candidacy]) -> Bool {
  every later in 0..leadership.size {
    every earlier in 0..later {
      if leadership[earlier].value is some(given_up) and leadership[later].value is some(plan) {
        plan.term >= given_up.term and not is_issued_before(wins, plan, given_up)
      }
    }
  }
}

pub spec fn is_issued_before(wins: [Candidacy], first: Candidacy, second: Candidacy) -> Bool {
  any later in 0..wins.size {
    any earlier in 0..later { wins[earlier] == first and wins[later] == second }
  }
}

// The robot doesn't follow this plan, and its floor will always keep it from it.
pub spec fn refuses(robot: Robot, plan: Candidacy) -> Bool {
  robot.commitments.floor > plan.term and robot.own().plan != plan
}

pub spec fn is_shut_out(robots: [Robot], plan: Candidacy) -> Bool {
  2 * robots.count(robot => refuses(robot, plan)) > robots.size
}

// What stays true for good once a majority has followed a plan: no higher term was won before it,
// and every plan of a lower term is shut out.
pub spec fn has_ruled(fleet: Fleet, plan: Candidacy) -> Bool {
  is_won_before_higher_terms(fleet.wins, plan)
    and every older: Candidacy { older.term >= plan.term or is_shut_out(fleet.robots, older) }
}

spec fn is_won_before_higher_terms(wins: [Candidacy], plan: Candidacy) -> Bool {
  any issued, win in wins {
    win == plan and every earlier in 0..issued { wins[earlier].term <= plan.term }
  }
}

// Each stable plan so far has ruled this fleet, and their terms never fall.
pub spec fn ruled_in_term_order(leadership: [Span<Candidacy?>], fleet: Fleet) -> Bool {
  every later, span in leadership {
    if span.value is some(plan) {
      has_ruled(fleet, plan)
        and every earlier in 0..later { term_of(leadership[earlier].value) <= plan.term }
    }
  }
}

// Each recorded stance has the plan that its robot really follows.
pub spec fn has_real_plans(stances: [Stance?], robots: [Robot]) -> Bool {
  stances.size == robots.size and every id, stance in stances {
    if stance is some(held) { held.plan == robots[id].own().plan }
  }
}
