// How the reports and charts write a time.

// As in 0:07.250, 12:30 or 1:05:00.
pub fn clock(time: Duration) -> Text {
  seconds = time.seconds()
  whole = if time < 1h {
    "{seconds / 60}:{(seconds % 60).zero_pad(2)}"
  } else {
    "{seconds / 3600}:{(seconds / 60 % 60).zero_pad(2)}:{(seconds % 60).zero_pad(2)}"
  }

  ms = time.ms() % 1000
  if ms == 0 { whole } else { "{whole}.{ms.zero_pad(3)}" }
}

test "times read as on a clock" {
  expect [0s, 7250ms, 750s, 65m].map(clock) == ["0:00", "0:07.250", "12:30", "1:05:00"]
  expect [59m + 59s, 1h, 26h + 59m + 59s + 5ms].map(clock) == ["59:59", "1:00:00", "26:59:59.005"]
}
