// The report's last line, which says who leads at the end of a run, or else why nobody does.
import ./election
import ./heartbeat { RobotId, term_of }
import ./robot { Robot }
import ./simulation { Outcome }
import ./stability { Stance }

// What keeps the robot that a majority prefers from being the stable leader.
type Obstacle =
  | is_down
  | prefers(RobotId)
  | hears_too_few
  | has_too_few_followers
  | has_outdated_followers
  | spare_refused_plan
  | spare_is_unaware_of_plan

pub fn last_line(names: [Text], outcome: Outcome) -> Text {
  if outcome.history.leadership.latest().value is some(plan) {
    return "At the end, {names[plan.candidate]} leads in term {plan.term}."
  }

  stances = outcome.history.stances
  id = favorite_of(stances) else return "At the end, no running majority prefers the same robot."
  reason = describe(first_obstacle(outcome.fleet.robots[id], stances), names)
  "At the end, a majority prefers {names[id]}, {reason}."
}

fn describe(obstacle: Obstacle, names: [Text]) -> Text {
  match obstacle {
    :is_down => "which is down"
    :prefers(other) => "which itself prefers {names[other]}"
    :hears_too_few => "which hears too few robots to collect their votes"
    :has_too_few_followers => "but isn't yet following a plan from it"
    :has_outdated_followers => "but some still follow an old plan from it"
    :spare_refused_plan => "a spare that has refused an old plan under its name"
    :spare_is_unaware_of_plan => "a spare that hasn't yet heard of the latest plan under its name"
  }
}

// The robot that a majority of the fleet prefers.
fn favorite_of(stances: [Stance?]) -> RobotId? {
  for id in 0..stances.size {
    if election.is_majority(stances.count(stance => stance?.preferred == id), stances.size) {
      return id
    }
  }

  none
}

// Goes through what a favorite needs in order to lead, in the order that it needs them.
fn first_obstacle(favorite: Robot, stances: [Stance?]) -> Obstacle {
  id = favorite.id
  own = stances[id] else return :is_down
  if own.preferred != id { return :prefers(own.preferred) }
  if not favorite.hears_majority() { return :hears_too_few }

  followers = stances.filter(stance => stance?.preferred == id and stance?.plan?.candidate == id)
  if not election.is_majority(followers.size, stances.size) { return :has_too_few_followers }

  // A majority follows plans of its own, and yet none is stable. So they don't all have its plan.
  newest_followed = followers.map(stance => term_of(stance?.plan)).max() else 0
  if newest_followed <= term_of(own.plan) { return :has_outdated_followers }

  // Some follow a plan under its name that's newer than its own. A robot takes up each plan that it
  // issues and never goes back, even after a restart. So it's the spare of the one that issued it.
  //
  // A robot that hears of a newer plan takes it up at once, unless it's below its floor. So if this
  // one holds a heartbeat with that plan, and is still behind it, then it has refused it.
  has_heard = favorite.tally.heartbeats.any(heard => term_of(heard.plan) == newest_followed)
  if has_heard { :spare_refused_plan } else { :spare_is_unaware_of_plan }
}
