test "a heartbeat right at its deadline is on time" {
  var watch = Watch.new(5s, 0s)
  expect watch.expire(5s) == 0
  expect watch.expire(5001ms) == 1
}

test "each timeout of silence is one missed deadline, however often it's checked" (gaps: List<u8>) {
  var watch = Watch.new(5s, 0s), seconds = 0, missed = 0, next_deadline = 5
  for gap in gaps {
    seconds += gap
    missed += watch.expire(seconds * 1s)
    while next_deadline < seconds { next_deadline += 5 }
    expect missed == next_deadline / 5 - 1
  }
}

test "only a mistake lengthens the timeout" {
  var watch = Watch.new(5s, 0s)
  watch.renew(1, 4s, has_restarted: false, step: 2s)
  expect watch.timeout == 5s and watch.deadline == 9s

  expect watch.expire(20s) == 3
  watch.renew(2, 20s, has_restarted: false, step: 2s)
  expect watch.timeout == 7s and watch.deadline == 27s

  expect watch.expire(30s) == 1
  watch.renew(3, 30s, has_restarted: true, step: 2s)
  expect watch.timeout == 7s and watch.deadline == 37s
}
