// What to simulate: the robots, their settings, and what happens to them and their links.
import ./heartbeat { RobotId }
import ./robot { Settings }
import ./watch { Interval }

pub data Scenario {
  names: List<Text>,  // Sorted, so that a name's position is its robot's id.
  duration: Interval,
  heartbeat: Interval,
  settings: Settings,
  seed: Int,
  events: List<Event>,  // In order of time, and then of their lines.
} where is_countable(names.size, duration, settings.timeout)

// A robot makes at most one accusation of each other in a timeout. This limit leaves room in a Size
// for all of them to be against itself, along with its restarts and cut-off heartbeats, which each
// take a step of the simulation.
pub fn is_countable(fleet_size: Size, duration: Interval, timeout: Interval) -> Bool {
  i128(fleet_size) * (duration / timeout) <= 10_000_000_000_000_000
}

pub data Event { at: Duration, change: Change }

pub type Change =
  | link(routes: List<Route>, quality: Quality)
  | cut(routes: List<Route>)
  | crash(RobotId)
  | restart(RobotId)
  | replace(RobotId)

// One direction between two robots.
pub data Route { from: RobotId, to: RobotId }

pub data Quality {
  min_delay: Duration = 500ms,
  max_delay: Duration = 500ms,
  loss: Probability = 0.0,
  echo: Probability = 0.0,  // The chance that a packet which arrives does so twice.
} where 0s <= min_delay <= max_delay

pub type Probability = F64 where 0.0 <= it <= 1.0
