const forward = Route { from: 0, to: 1 }

fn thousand_broadcasts(quality: Quality) -> List<Arrival> {
  var network = Network.new(2, 1), arrivals = List<Arrival>()
  network.set(forward, quality)
  for _ in 0..1000 { arrivals.append(network.broadcast(0)) }
  arrivals
}

test "a link works in one direction, until it's cut" {
  var network = Network.new(3, 1)
  network.set(forward, Quality {})
  expect network.broadcast(0) == [Arrival { receiver: 1, delay: 500ms }]
  expect network.broadcast(1).is_empty()

  network.set(forward, none)
  expect network.broadcast(0).is_empty()
}

test "packets are lost and echoed at the link's rates" {
  expect thousand_broadcasts(Quality {}).size == 1000
  expect thousand_broadcasts(Quality { loss: 1.0, echo: 1.0 }).size == 0
  expect thousand_broadcasts(Quality { echo: 1.0 }).size == 2000
  expect 650 <= thousand_broadcasts(Quality { loss: 0.3 }).size <= 750
}

test "delays cover the link's range, and stay inside it" {
  delays = thousand_broadcasts(Quality { min_delay: 5ms, max_delay: 7ms }).map(each => each.delay)
  expect Set.of(delays) == Set.of([5ms, 6ms, 7ms])
}

test "an echo is as likely as the link says, among the packets that aren't lost" {
  expect 1450 <= thousand_broadcasts(Quality { echo: 0.5 }).size <= 1550
  expect 680 <= thousand_broadcasts(Quality { loss: 0.5, echo: 0.5 }).size <= 820
}

// The delays of twenty packets on one route, when these routes are linked.
fn delays_on(route: Route, linked: [Route], seed: Int) -> List<Duration> {
  var network = Network.new(3, seed), delays = List<Duration>()
  for each in linked { network.set(each, Quality { max_delay: 1m }) }
  for _ in 0..20 {
    for arrival in network.broadcast(route.from) {
      if arrival.receiver == route.to { delays.push(arrival.delay) }
    }
  }

  delays
}

test "each link has its own luck, which the seed changes and other links don't" {
  routes = [forward, Route { from: 0, to: 2 }, Route { from: 2, to: 1 }, Route { from: 1, to: 0 }]
  expect Set.of(routes.map(route => delays_on(route, routes, 1))).size == 4
  expect delays_on(forward, routes, 2) != delays_on(forward, routes, 1)
  expect routes.all(route => delays_on(route, [route], 1) == delays_on(route, routes, 1))
}
