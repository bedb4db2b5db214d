// One robot's deadline for another's next heartbeat. Times count from the start of the run.

pub type Interval = Duration where it > 0s, "must be more than zero"

pub type Watch {
  pub readonly timeout: Interval,
  pub readonly deadline: Duration,
  pub readonly state: State = :unheard,
}

pub type State =
  | unheard  // Nothing has come since the watch began, and nothing was due yet.
  | on_time
  | overdue  // A deadline has passed since the last heartbeat.

pub fn Watch.new(timeout: Interval, now: Duration) -> Watch {
  Watch { timeout, deadline: now + timeout }
}

// Returns how many deadlines have passed since the last call. Each one starts another timeout, so
// a robot that stays silent goes on missing them. A heartbeat right at its deadline is on time.
pub fn Watch.expire(edit self, now: Duration) -> Size {
  claim (result > 0) == (now > old @deadline)
  claim @timeout == old @timeout
  claim @state == if result > 0 { State.overdue } else { old @state }

  if now <= @deadline { return 0 }
  missed = (now - @deadline).micros().ceil_div(@timeout.micros())
  @deadline += @timeout * missed
  @state = :overdue
  missed
}

// Notes a new heartbeat. If it's late, and its author hasn't restarted, then the author was running
// all along, so the accusation was a mistake and the timeout grows by `step`.
pub fn Watch.renew(edit self, now: Duration, has_restarted: Bool, step: Interval) {
  claim @timeout
    == if old @state is :overdue and not has_restarted { old @timeout + step } else { old @timeout }
  claim @deadline == now + @timeout and @state is :on_time

  if @state is :overdue and not has_restarted { @timeout += step }
  @deadline = now + @timeout
  @state = :on_time
}
