// One robot's deadline for another's next heartbeat. Times count from the start of the run.

pub type Interval = Duration where it > 0s, "must be more than zero"

pub type Watch {
  pub readonly timeout: Interval,
  pub readonly deadline: Duration,
  pub readonly state: State = :unheard,
  pub readonly sequence: Size = 0,  // Of the newest heartbeat so far. This outlasts a restart.
}

pub type State =
  | unheard  // Nothing has come since the watch began, and nothing was due yet.
  | on_time
  | overdue  // A deadline has passed since the last heartbeat.

pub fn Watch.new(timeout: Interval, now: Duration) -> Watch {
  Watch { timeout, deadline: now + timeout }
}

// Begins again after the watcher has restarted.
pub fn Watch.restart(edit self, now: Duration) {
  @deadline = now + @timeout
  @state = :unheard
}

// A spare's watch starts from the first timeout, but an old heartbeat is no news to it either.
pub fn Watch.for_spare(self, timeout: Interval, now: Duration) -> Watch {
  Watch { ..Watch.new(timeout, now), sequence: @sequence }
}

// How many of the deadline, and those that follow it a timeout apart, are before `now`.
pub spec fn deadlines_missed(watch: Watch, now: Duration) -> Int {
  claim result >= 0 and (result > 0) == (now > watch.deadline)

  late_by = now.micros() - watch.deadline.micros()
  if late_by <= 0 { 0 } else { 1 + (late_by - 1) / watch.timeout.micros() }
}

// The watch has moved on past the deadlines that were missed, with the same timeout.
pub spec fn is_expired(before: Watch, after: Watch, now: Duration) -> Bool {
  after.timeout == before.timeout
    and after.sequence == before.sequence
    and after.deadline == before.deadline + before.timeout * deadlines_missed(before, now)
    and after.state == if now > before.deadline { State.overdue } else { before.state }
}

// Returns how many deadlines have passed since the last call. Each one starts another timeout, so
// a robot that stays silent goes on missing them. A heartbeat right at its deadline is on time.
pub fn Watch.expire(edit self, now: Duration) -> Size {
  claim result == deadlines_missed(old self, now)
  claim is_expired(old self, self, now)

  // No deadline is left to be counted a second time.
  claim if old @deadline >= 0s { deadlines_missed(self, now) == 0 }

  if now <= @deadline { return 0 }
  missed = (now.micros() - @deadline.micros()).ceil_div(@timeout.micros())
  @deadline += @timeout * missed
  @state = :overdue
  missed
}

// Notes a new heartbeat. If it's late, and its author hasn't restarted, then the author was running
// all along, so the accusation was a mistake and the timeout grows by `step`.
pub fn Watch.renew(edit self, sequence: Size, now: Duration, has_restarted: Bool, step: Interval) {
  require sequence > @sequence

  claim @timeout
    == if old @state is :overdue and not has_restarted { old @timeout + step } else { old @timeout }
  claim @deadline == now + @timeout and @state is :on_time and @sequence == sequence

  if @state is :overdue and not has_restarted { @timeout += step }
  @deadline = now + @timeout
  @state = :on_time
  @sequence = sequence
}
