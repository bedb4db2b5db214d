// Scenarios that several modules' tests share.
import random
import ./parser
import ./robot { Margin }
import ./scenario { Scenario }

// Three robots lead in turn. By the end, one is down and the favorite is deaf.
pub const eventful = """
  robots ada bo cy di
  link * -> *
  duration 6m
  at 1m crash ada
  at 2m restart ada
  at 3m restart bo
  at 4m crash di
  at 5m cut * -> bo
  """

pub const run_ms = 360  // So there's one sample for each millisecond.

// The busy scenarios make enough accusations to reach a margin this small.
pub type SmallMargin = Int where 1 <= it <= 6

// Everything happens within a few milliseconds of everything else, so ties are common.
pub fn busy_scenario(seed: Int, margin: Margin? = none, has_spares: Bool = false) -> Scenario {
  var rng = random.new(seed)
  size = rng.between(2, 5)
  var text = """
    robots {List.filled_by(size, id => "r{id}").join(" ")}
    duration {run_ms}ms
    heartbeat {rng.between(1, 4)}ms
    timeout {rng.between(1, 12)}ms
    when-cut-off {if rng.chance(0.5) { "accuse-self" } else { "accuse-others" }}
    seed {seed}
    link * -> * delay 0ms..4ms loss 20% echo 20%

    """
  if margin is some(given) { text += "accusation-margin {given}\n" }
  for _ in 0..rng.below(20) {
    id = rng.below(size)
    change = match rng.below(7) {
      0 => "crash r{id}"
      1 | 2 => if has_spares and rng.chance(0.7) { "replace r{id}" } else { "restart r{id}" }
      3 => "cut r{id} -> *"
      4 => "cut * -> r{id}"
      else => "link r{id} <-> * delay 1ms..{rng.between(1, 15)}ms"
    }

    text += "at {rng.below(38) * 10}ms {change}\n"
  }

  parser.parse(text)
}
