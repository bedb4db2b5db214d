test "names are sorted, and the timeouts follow the heartbeat unless they're given" {
  expect parse("robots cy ada bo\nheartbeat 5s") == Scenario {
    names: ["ada", "bo", "cy"],
    duration: 10m,
    heartbeat: 5s,
    settings: Settings { timeout: 20s, timeout_step: 5s },
    seed: 1,
    events: [],
  }

  given = parse("# A comment\r\n\r\nseed -7 # another\ntimeout 1.5s\ntimeout-step 1m\nrobots a")
  expect given.seed == -7 and given.settings == Settings { timeout: 1500ms, timeout_step: 1m }
}

test "names are compared byte by byte" {
  expect parse("robots r2 r_ r10 r r-").names == ["r", "r-", "r10", "r2", "r_"]
}

test "by default a cut-off robot accuses the others, and one time is a fixed delay" {
  expect parse("robots a\nwhen-cut-off accuse-others") == parse("\u{feff}robots a")
  expect parse("robots a b\nlink a -> b delay 2s") == parse("robots a b\nlink a -> b delay 2s..2s")
}

test "events are in order of time, and then of their lines" {
  events = parse("""
    robots a b c
    at 1m restart b
    at 1m crash b
    at 30s cut a <-> c
    link * -> b echo 50% delay 1s..2.5s loss 25%
    """).events
  quality = Quality { min_delay: 1s, max_delay: 2500ms, loss: 0.25, echo: 0.5 }
  expect events == [
    Event { at: 0s, change: :link([Route { from: 0, to: 1 }, Route { from: 2, to: 1 }], quality) },
    Event { at: 30s, change: :cut([Route { from: 0, to: 2 }, Route { from: 2, to: 0 }]) },
    Event { at: 1m, change: :restart(1) },
    Event { at: 1m, change: :crash(1) },
  ]
}

fn complaint(text: Str) -> Text {
  _ = parse(text) catch e { return "{e.line else 0}: {e.message}" }
  "accepted"
}

test "mistakes in the list of robots" {
  expect complaint("") == "0: there's no `robots` line"
  expect complaint("robots") == "1: `robots` needs at least one name"
  expect complaint("robots a b a") == "1: two robots are named `a`"
  expect complaint("robots a\nrobots b") == "2: `robots` is given twice"
  expect complaint("robots {each("*", "Ada", "9", "a<b")}").contains("isn't a name")
  expect complaint("crash a\nrobots a") == "1: the `robots` line has to come before this one"
}

test "mistakes in other lines" {
  for (line, message) in [
    ("speed 3", "no line begins with `speed`"),
    ("duration", "`duration` takes one value"),
    ("heartbeat 0s", "this time has to be more than zero"),
    ("timeout 5us", "expected whole milliseconds"),
    ("at -1s crash a", "expected whole milliseconds"),
    ("at 1s", "expected `link A -> B`"),
    ("when-cut-off sulk", "expected accuse-others or accuse-self, not `sulk`"),
    ("seed x", "expected a whole number, not `x`"),
    ("crash c", "no robot is named `c`"),
    ("link a => b", "expected -> or <->, not `=>`"),
    ("link a -> a", "a link needs two different robots"),
    ("link a -> b loss", "expected `delay TIME`, `loss N%` or `echo N%`, not `loss`"),
    ("link a -> b loss 101%", "expected 0% to 100%, not `101%`"),
    ("link a -> b loss nan%", "expected 0% to 100%, not `nan%`"),
    ("link a -> b echo 0.5", "expected 0% to 100%, not `0.5`"),
    ("link a -> b loss 1% loss 2%", "`loss` is given twice"),
    ("link a -> b delay 2s..1s", "`2s..1s` ends before it begins"),
  ] {
    expect complaint("robots a b\n{line}").starts_with("2: {message}")
  }
}

test "a damaged scenario is read or refused, without a panic" (position: u16, byte: u8) {
  var text = concat(["robots a b\nseed 3\nat 1m link a <-> * delay 1s..2s loss 5%\ncrash b"])
  text[Int(position) % text.size] = byte
  _ = complaint(text.utf8_lossy())
}

test "a scenario with more deadlines than can be counted is refused" {
  names = List.filled_by(70, id => "r{id}").join(" ")
  expect complaint("""
    robots {names}
    duration 36000y
    heartbeat 3000y
    timeout 1ms
    when-cut-off accuse-self
    """)
    == "0: there are too many deadlines to count: shorten the duration or lengthen the timeout"
}

test "a margin is one whole number from 1 to 1000000, and is given once at most" {
  expect parse("robots a").settings.margin is none
  expect parse("robots a\naccusation-margin 1").settings.margin == 1
  expect parse("accusation-margin 1000000\nrobots a").settings.margin == 1_000_000

  for word in ["0", "-1", "1000001", "99999999999999999999", "2.0", "1e3", "1_000", "4s", "none"] {
    expect complaint("robots a\naccusation-margin {word}")
      == "2: expected a whole number from 1 to 1000000, not `{word}`"
  }

  expect complaint("robots a\naccusation-margin{each("", " 1 2")}")
    == "2: `accusation-margin` takes one value"
  expect complaint("robots a\naccusation-margin 3\naccusation-margin 3")
    == "3: `accusation-margin` is given twice"
  expect complaint("robots a\nat 1m accusation-margin 3").starts_with("2: expected `link A -> B`")
}

test "`replace` names one robot, at the start or later" {
  expect parse("robots a b\nat 2m replace a\nreplace b").events
    == [Event { at: 0s, change: :replace(1) }, Event { at: 2m, change: :replace(0) }]

  start = "robots a b\n{each("", "at 1m ")}replace"
  expect complaint("{start} c") == "2: no robot is named `c`"
  expect complaint("{start} *") == "2: no robot is named `*`"
  expect complaint("{start}{each("", " a b")}").starts_with("2: expected `link A -> B`")
}

type Milliseconds = Int where 0 <= it <= 20_000

// One time, as in 500ms, 0.500s or .500s.
fn spelled(ms: Milliseconds) -> Text {
  seconds = "{ms / 1000}.{(ms % 1000).zero_pad(3)}s"
  each("{ms}ms", seconds, copy seconds.trim_prefix("0"))
}

test "a delay runs as it was meant, or is refused if its dots could be read in two ways" (
  first: Milliseconds,
  second: Milliseconds,
) {
  (low, high) = (min(first, second), max(first, second))
  dots = each(2..=5)
  ending = spelled(high)
  text = "robots a b\nlink a -> b delay {spelled(low)}{".".repeat(dots)}{ending}"
  if dots == 2 and not ending.starts_with(".") {
    expect parse(text).events[0].change is :link(_, quality)
      and quality == Quality { min_delay: low * 1ms, max_delay: high * 1ms }
  } else {
    expect complaint(text).starts_with("2: ")
  }
}
