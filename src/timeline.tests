test "a timeline has the value that was set last at each moment" (changes: List<(Bool, Bool)>) {
  seconds = changes.size + 1
  var timeline = Timeline.new(seconds * 1s, false), model = List.filled(seconds, false), now = 0
  for (is_later, value) in changes {
    now += Int(is_later)
    timeline.set(now * 1s, value)
    for second in now..seconds { model[second] = value }
  }

  expect timeline.spans.flat_map(span => List.filled(span.length().seconds(), span.value)) == model
  expect timeline.spans.size == model.chunks_by(value => value).size
}
