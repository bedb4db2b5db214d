fn accusing(take accusations: List<Size>) -> Frozen<Heartbeat> {
  Frozen.of(Heartbeat { accusations })
}

test "a count adds up what each accuser last said" {
  var tally = Tally.new(3)
  tally.put(1, accusing([2, 0, 1]))
  tally.put(2, accusing([1, 4, 0]))
  expect tally.counts == [3, 4, 1]

  tally.put(1, accusing([2, 0, 1]))
  expect tally.counts == [3, 4, 1]

  tally.put(1, accusing([3, 0, 1]))
  expect tally.counts == [4, 4, 1]
}

test "the lowest count is preferred, and a tie goes to the earlier name" {
  var tally = Tally.new(3)
  expect tally.least_accused() == 0

  tally.put(2, accusing([1, 0, 0]))
  expect tally.least_accused() == 1

  tally.put(0, accusing([0, 1, 0]))
  expect tally.least_accused() == 2
}
