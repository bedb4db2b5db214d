const forward = Route { from: 0, to: 1 }

fn thousand_broadcasts(quality: Quality) -> List<Arrival> {
  var network = Network.new(2, 1), arrivals = List<Arrival>()
  network.set(forward, quality)
  for _ in 0..1000 { arrivals.append(network.broadcast(0)) }
  arrivals
}

test "a link works in one direction, until it's cut" {
  var network = Network.new(3, 1)
  network.set(forward, Quality {})
  expect network.broadcast(0) == [Arrival { receiver: 1, delay: 500ms }]
  expect network.broadcast(1).is_empty()

  network.set(forward, none)
  expect network.broadcast(0).is_empty()
}

test "packets are lost and echoed at the link's rates" {
  expect thousand_broadcasts(Quality {}).size == 1000
  expect thousand_broadcasts(Quality { loss: 1.0, echo: 1.0 }).size == 0
  expect thousand_broadcasts(Quality { echo: 1.0 }).size == 2000
  expect 650 <= thousand_broadcasts(Quality { loss: 0.3 }).size <= 750
}

test "delays cover the link's range, and stay inside it" {
  delays = thousand_broadcasts(Quality { min_delay: 5ms, max_delay: 7ms }).map(each => each.delay)
  expect Set.of(delays) == Set.of([5ms, 6ms, 7ms])
}
