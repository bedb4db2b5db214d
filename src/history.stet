// What the charts need to know about a run.
import ./fleet { Fleet }
import ./heartbeat { Candidacy, RobotId }
import ./stability { Stance }
import ./timeline { Span, Timeline }

// The counts are sampled at the end of each of this many equal parts of the run.
pub const sample_count = 360

pub data Win { at: Duration, candidacy: Candidacy }

pub type History {
  duration: Duration,
  pub readonly stances: List<Stance?>,                 // The latest, by robot.
  pub readonly preferences: List<Timeline<RobotId?>>,  // By robot, and none while it's down.
  pub readonly leadership: Timeline<Candidacy?>,       // The stable plan, if there is one.
  pub readonly wins: List<Win> = [],
  pub readonly samples: List<List<Int>> = [],  // The accusations so far against each robot.
}

pub fn History.new(fleet_size: Size, duration: Duration) -> History {
  History {
    duration,
    stances: List.filled(fleet_size, none),
    preferences: List.filled(fleet_size, Timeline<RobotId?>.new(duration, none)),
    leadership: Timeline<Candidacy?>.new(duration, none),
  }
}

// Is called after anything happens to a robot.
pub fn History.observe(edit self, fleet: Fleet, id: RobotId, is_running: Bool, now: Duration) {
  for candidacy in fleet.wins[@wins.size..] { @wins.push(Win { at: now, candidacy }) }

  robot = fleet.robots[id]
  stance: Stance? = if is_running {
    Stance { preferred: robot.preferred(), plan: robot.own().plan }
  } else {
    none
  }

  if stance == @stances[id] { return }
  @stances[id] = stance
  @preferences[id].set(now, stance?.preferred)
  @leadership.set(now, stability.stable_plan(@stances))
}

// Takes the samples that are due by `now`. It's called before anything happens at that time.
pub fn History.sample(edit self, fleet: Fleet, now: Duration) {
  while @samples.size < sample_count
      and part_of(@duration, @samples.size + 1, sample_count) <= now {
    @samples.push(List.filled_by(fleet.robots.size, id => fleet.accusations_against(id)))
  }
}

pub fn History.stable_periods(self) -> List<Span<Candidacy>> {
  @leadership.spans.filter_map(span => Span { from: span.from, to: span.to, value: try span.value })
}

// The time at which `done` of a run's equal `parts` are over.
pub fn part_of(duration: Duration, done: Int, parts: Int) -> Duration {
  Int(i128(duration.micros()) * done / parts) * 1us
}
