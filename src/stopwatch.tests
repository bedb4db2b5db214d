// A model of one robot's wait for another, which is written from the rules and not from the robots'
// code. It looks at the time in every millisecond, and remembers every heartbeat that it has seen.
import ./heartbeat { Heartbeat }
import ./robot { Settings }

pub data Stopwatch {
  timeout: Duration,
  step: Duration,
  waited: Duration = 0s,  // Since the latest heartbeat, deadline or restart.
  started_at: Duration = 0s,
  is_heard: Bool = false,
  is_late: Bool = false,
  missed: Int = 0,
  seen: List<Heartbeat> = [],
}

pub fn Stopwatch.new(settings: Settings) -> Stopwatch {
  Stopwatch { timeout: settings.timeout, step: settings.timeout_step }
}

// A millisecond ends, in which the robot was running.
pub fn Stopwatch.tick(edit self) {
  if @waited == @timeout {
    @missed += 1
    @waited = 0s
    @is_heard = false
    @is_late = true
  }

  @waited += 1ms
}

pub fn Stopwatch.hear(edit self, heard: Heartbeat) {
  if heard.sequence == 0 or @seen.any(each => each.sequence >= heard.sequence) { return }

  has_restarted =
    heard.started_at > @started_at and @seen.all(each => each.restarts < heard.restarts)
  if @is_late and not has_restarted { @timeout += @step }
  @seen.push(heard)
  @waited = 0s
  @is_heard = true
  @is_late = false
}

pub fn Stopwatch.restart(edit self, now: Duration) {
  self = Stopwatch { timeout: @timeout, step: @step, started_at: now, missed: @missed, seen: @seen }
}

pub fn Stopwatch.replace(edit self, settings: Settings, now: Duration) {
  self = Stopwatch { ..Stopwatch.new(settings), started_at: now, missed: @missed, seen: @seen }
}
