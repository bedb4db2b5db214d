// A value that changes over the course of a run.

pub data Span<T> { from: Duration, to: Duration, value: T }

pub fn Span.length(self) -> Duration { @to - @from }

// The spans cover the whole run in order. None is empty, and neighbors have different values.
pub type Timeline<T> { pub readonly spans: List<Span<T>> }
  claim @spans.size >= 1 and @spans[0].from == 0s
  claim every span in @spans { span.from < span.to }
  claim every index in 1..@spans.size { @spans[index - 1].to == @spans[index].from }

pub fn Timeline.new<T>(duration: Duration, take value: T) -> Timeline<T> {
  require duration > 0s

  Timeline { spans: [Span { from: 0s, to: duration, value }] }
}

// Gives it this value from `now` to the end. Calls have to come in order of time.
pub fn Timeline.set<T: Equal + Copy>(edit self, now: Duration, take value: T) {
  claim @latest().value == old value
  claim changed_at(old self, self, now)
  claim every index in 0..@spans.size - 1 {
    index < old @spans.size and @spans[index].value == (old @spans)[index].value
  }

  last = @spans.pop() else panic("a timeline has at least one span")
  if not (last.from <= now < last.to) { panic("a change is out of order, or after the end") }

  if last.from < now { @spans.push(Span { ..last, to: now }) }
  if edit @spans.last() is some(previous) and previous.value == value {
    previous.to = last.to
  } else {
    @spans.push(Span { from: now, to: last.to, value })
  }
}

// Whatever came before `now` is as it was, and one value runs from there to the same end.
pub spec fn changed_at<T: Equal + Copy>(
  before: Timeline<T>,
  after: Timeline<T>,
  now: Duration,
) -> Bool {
  after.duration() == before.duration()
    and after.latest().from <= now
    and every index, span in before.spans {
      span.from >= now
        or (after.spans.get(index) is some(kept)
          and kept.from == span.from
          and kept.to >= min(span.to, now)
          and kept.value == span.value)
    }
}

pub fn Timeline.latest<T>(self) -> read Span<T> { @spans[@spans.size - 1] }

pub fn Timeline.duration(self) -> Duration { @latest().to }

pub fn Timeline.span_at<T>(self, time: Duration) -> read Span<T> {
  @spans[@spans.partition_point(span => span.to <= time)]
}
