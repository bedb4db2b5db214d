// The simulated water: a separate link, or none, in each direction between each pair of robots.
import random { Rng }
import ./heartbeat { RobotId }
import ./scenario { Quality, Route }

pub type Network { links: List<List<Link>> }  // By sender, and then by receiver.

// Each link draws its own random numbers, so changing one doesn't change the luck of the others.
type Link { quality: Quality? = none, rng: Rng }

pub data Arrival { receiver: RobotId, delay: Duration }

// There are no links at first.
pub fn Network.new(size: Size, seed: Int) -> Network {
  Network {
    links: List.filled_by(size, from => {
      List.filled_by(size, to => Link { rng: random.stream(seed, from * size + to) })
    }),
  }
}

// A quality of none cuts the link.
pub fn Network.set(edit self, route: Route, quality: Quality?) {
  @links[route.from][route.to].quality = quality
}

// Decides who hears one broadcast, and when.
pub fn Network.broadcast(edit self, sender: RobotId) -> List<Arrival> {
  var arrivals = List<Arrival>()
  for receiver, edit link in @links[sender] {
    quality = link.quality else continue
    if link.rng.chance(quality.loss) { continue }
    copies = if link.rng.chance(quality.echo) { 2 } else { 1 }
    for _ in 0..copies {
      delay = link.rng.between(quality.min_delay.ms(), quality.max_delay.ms()) * 1ms
      arrivals.push(Arrival { receiver, delay })
    }
  }

  arrivals
}
