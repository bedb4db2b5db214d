// What the charts need to know about a run.
import ./fleet { Fleet }
import ./heartbeat { Candidacy, RobotId }
import ./never_going_back { a_stable_plan_rules, has_real_plans, ruled_in_term_order }
import ./robot { Robot }
import ./stability { Stance, is_stable }
import ./timeline { Span, Timeline, changed_at }

// The counts are sampled at the end of each of this many equal parts of the run.
pub const sample_count = 360

pub data Win { at: Duration, candidacy: Candidacy }

pub type History {
  duration: Duration,
  pub readonly stances: List<Stance?>,                 // The latest, by robot.
  pub readonly preferences: List<Timeline<RobotId?>>,  // By robot, and none while it's down.
  pub readonly leadership: Timeline<Candidacy?>,       // The stable plan, if there is one.
  // True while there's a stable leader, and it's out of touch.
  pub readonly out_of_touch: Timeline<Bool>,
  pub readonly wins: List<Win> = [],
  pub readonly samples: List<List<Int>> = [],  // The accusations so far against each robot.
  next_sample_at: Duration,  // This is kept so that no step of the run has to work it out.
}
  claim @preferences.size == @stances.size
  // The charts always end with the way that things stand.
  claim every id, stance in @stances { @preferences[id].latest().value == stance?.preferred }
  claim if @leadership.latest().value is some(plan) {
    is_stable(@stances, plan)
  } else {
    every plan: Candidacy { not is_stable(@stances, plan) }
  }

// The robot's real preference and plan, or none if it's down.
pub spec fn is_stance_of(stance: Stance?, robot: Robot, is_running: Bool) -> Bool {
  if stance is some(held) {
    is_running and held.preferred == robot.preferred() and held.plan == robot.own().plan
  } else {
    not is_running
  }
}

pub fn History.new(fleet_size: Size, duration: Duration) -> History {
  History {
    duration,
    stances: List.filled(fleet_size, none),
    preferences: List.filled(fleet_size, Timeline<RobotId?>.new(duration, none)),
    leadership: Timeline<Candidacy?>.new(duration, none),
    out_of_touch: Timeline<Bool>.new(duration, false),
    next_sample_at: part_of(duration, 1, sample_count),
  }
}

// Is called after anything happens to a robot.
pub fn History.observe(edit self, fleet: Fleet, id: RobotId, is_running: Bool, now: Duration) {
  claim @stances == (old @stances).with_item_at(id, @stances[id])
  claim is_stance_of(@stances[id], fleet.robots[id], is_running)

  // A change is charted from the time that it happens.
  claim @leadership == old @leadership or changed_at(old @leadership, @leadership, now)
  claim every other, before in old @preferences {
    @preferences[other] == before or changed_at(before, @preferences[other], now)
  }

  // This is step 5 in never_going_back.stet.
  claim if ruled_in_term_order(old @leadership.spans, fleet)
      and has_real_plans(@stances, fleet.robots) {
    ruled_in_term_order(@leadership.spans, fleet)
  }

  @record_wins(fleet, now)
  stance = stance_of(fleet.robots[id], is_running)
  is_new_stance = stance != @stances[id]
  if is_new_stance { @record_stance(fleet, id, stance, now) }
  if is_new_stance or @could_change_touch(fleet, id) { @record_touch(fleet, now) }
}

fn stance_of(robot: Robot, is_running: Bool) -> Stance? {
  if is_running {
    Stance { preferred: robot.preferred(), plan: robot.own().plan }
  } else {
    none
  }
}

fn History.record_wins(edit self, fleet: Fleet, now: Duration) {
  for candidacy in fleet.wins[@wins.size..] { @wins.push(Win { at: now, candidacy }) }
}

// The preferences and the stable plan follow from the stances, so they only change here.
fn History.record_stance(edit self, fleet: Fleet, id: RobotId, stance: Stance?, now: Duration) {
  @stances[id] = stance
  @preferences[id].set(now, stance?.preferred)
  @leadership.set(now, stability.stable_plan(@stances))
  if @leadership.latest().value is some(plan) {
    proof a_stable_plan_rules(@stances, fleet, plan)
  }
}

fn History.record_touch(edit self, fleet: Fleet, now: Duration) {
  is_out_of_touch = @leadership.latest().value is some(plan)
    and stability.is_out_of_touch(fleet.robots, @stances, plan.candidate)
  @out_of_touch.set(now, is_out_of_touch)
}

// Whether a step that left this robot's stance alone could have put the leader in or out of touch.
// This is only for speed, since counting after every packet would slow a large run by 70%.
fn History.could_change_touch(self, fleet: Fleet, id: RobotId) -> Bool {
  leader = @leadership.latest().value?.candidate else return false
  if id == leader { return true }

  // A follower's step only changes whether that one follower is in touch. So it has to be in touch
  // to give the leader back its majority, and out of touch to take it away.
  is_follower_in_touch = stability.is_in_touch(fleet.robots, @stances, leader, id)
  was_leader_out_of_touch = @out_of_touch.latest().value
  if was_leader_out_of_touch { is_follower_in_touch } else { not is_follower_in_touch }
}

// Takes the samples that are due by `now`. It's called before anything happens at that time.
pub fn History.sample(edit self, fleet: Fleet, now: Duration) {
  while @next_sample_at <= now and @samples.size < sample_count {
    @samples.push(List.filled_by(fleet.robots.size, id => fleet.accusations_against(id)))
    @next_sample_at = part_of(@duration, @samples.size + 1, sample_count)
  }
}

pub fn History.stable_periods(self) -> List<Span<Candidacy>> {
  @leadership.spans.filter_map(span => Span { from: span.from, to: span.to, value: try span.value })
}

pub fn History.time_out_of_touch(self) -> Duration {
  @out_of_touch.spans.filter(span => span.value).sum(span => span.length())
}

// The longest time with no stable leader, and of those the earliest.
pub fn History.longest_gap(self) -> Span<Candidacy?> {
  claim result.value is none and @leadership.spans.has(result)
  claim every span in @leadership.spans {
    span.value is not none or span.length() <= result.length()
  }

  gaps = @leadership.spans.filter(span => span.value is none)
  gaps.max_by(gap => gap.length())
    else panic("a run begins with no leader, since winning takes two beats")
}

// The time at which `done` of a run's equal `parts` are over.
pub fn part_of(duration: Duration, done: Int, parts: Int) -> Duration {
  Int(i128(duration.micros()) * done / parts) * 1us
}
