// A value that changes over the course of a run.

pub data Span<T> { from: Duration, to: Duration, value: T }

pub fn Span.length(self) -> Duration { @to - @from }

// The spans cover the whole run in order. None is empty, and neighbors have different values.
pub type Timeline<T> { pub readonly spans: List<Span<T>> }

pub fn Timeline.new<T>(duration: Duration, take value: T) -> Timeline<T> {
  Timeline { spans: [Span { from: 0s, to: duration, value }] }
}

// Gives it this value from `now` to the end. Calls have to come in order of time.
pub fn Timeline.set<T: Equal + Copy>(edit self, now: Duration, take value: T) {
  last = @spans.pop() else panic("a timeline has at least one span")
  if not (last.from <= now < last.to) { panic("a change is out of order, or after the end") }

  if last.from < now { @spans.push(Span { ..last, to: now }) }
  if edit @spans.last() is some(previous) and previous.value == value {
    previous.to = last.to
  } else {
    @spans.push(Span { from: now, to: last.to, value })
  }
}

pub fn Timeline.duration(self) -> Duration { @spans[@spans.size - 1].to }

pub fn Timeline.span_at<T>(self, time: Duration) -> read Span<T> {
  @spans[@spans.partition_point(span => span.to <= time)]
}
