// Reads a scenario file. README.md describes the format.
import time
import ./heartbeat { RobotId }
import ./robot { Blame, Margin, Settings }
import ./scenario { Change, Event, Probability, Quality, Route, Scenario, is_countable }
import ./watch { Interval }

pub data Error { line: Int?, message: Text }

// A mistake on the line that's being read.
data Mistake { message: Text }

type Draft {
  names: List<Text> = [],
  given: Set<Text> = Set(),  // The settings that have had their line.
  duration: Interval = 10m,
  heartbeat: Interval = 2s,
  timeout: Interval? = none,
  timeout_step: Interval? = none,
  when_cut_off: Blame = :accuse_others,
  margin: Margin? = none,
  seed: Int = 1,
  events: List<Event> = [],
}
  claim @names.is_sorted()

pub fn parse(text: Str) -> Scenario {
  // Robots break ties by id, so this is what makes that a tie-break by name.
  claim if succeeds { result.names.size >= 1 and result.names.is_sorted() }

  var draft = Draft {}
  for index, line in text.trim_prefix("\u{feff}").lines() {
    words = line.cut('#').0.words().list()
    if words.is_empty() { continue }
    draft.read_line(words) catch e { fail Error { line: index + 1, message: e.message } }
  }

  if draft.names.is_empty() {
    fail Error { line: none, message: "there's no `robots` line" }
  }

  timeout = draft.timeout else (draft.heartbeat * 4)
  if not is_countable(draft.names.size, draft.duration, timeout) {
    fail Error {
      line: none,
      message: "there are too many deadlines to count: shorten the duration or lengthen the timeout",
    }
  }

  Scenario {
    names: draft.names,
    duration: draft.duration,
    heartbeat: draft.heartbeat,
    settings: Settings {
      timeout,
      timeout_step: draft.timeout_step else draft.heartbeat,
      when_cut_off: draft.when_cut_off,
      margin: draft.margin,
    },
    seed: draft.seed,
    events: draft.events.sorted_by(event => event.at),
  }
}

fn Draft.read_line(edit self, words: [Str]) {
  match words {
    ["at", moment, ..] => @events.push(Event { at: read_time(moment), change: @change(words[2..]) })
    ["at" | "link" | "cut" | "crash" | "restart" | "replace", ..] => {
      @events.push(Event { at: 0s, change: @change(words) })
    }
    else => @read_setting(words[0], words[1..])
  }
}

fn Draft.read_setting(edit self, name: Str, values: [Str]) {
  if @given.has(name) { fail Mistake { message: "`{name}` is given twice" } }
  @given.add(name)
  match name {
    "robots" => @names = read_names(values)
    "duration" => @duration = read_interval(only_value(name, values))
    "heartbeat" => @heartbeat = read_interval(only_value(name, values))
    "timeout" => @timeout = read_interval(only_value(name, values))
    "timeout-step" => @timeout_step = read_interval(only_value(name, values))
    "when-cut-off" => @when_cut_off = read_blame(only_value(name, values))
    "accusation-margin" => @margin = read_margin(only_value(name, values))
    "seed" => @seed = read_seed(only_value(name, values))
    else => fail Mistake { message: "no line begins with `{name}`" }
  }
}

fn only_value(setting: Str, values: [Str]) -> Text {
  [value] = values else fail Mistake { message: "`{setting}` takes one value" }
  value
}

fn read_names(words: [Str]) -> List<Text> {
  claim if succeeds { result.is_sorted() }

  if words.is_empty() { fail Mistake { message: "`robots` needs at least one name" } }
  var names = List<Text>()
  for word in words {
    if not is_name(word) {
      fail Mistake { message: "`{word}` isn't a name: use a to z, then a to z, 0 to 9, - or _" }
    }

    if names.has(word) { fail Mistake { message: "two robots are named `{word}`" } }
    names.push(word)
  }

  names.sorted()
}

// Names are in lower case, so that there's no doubt about their order.
fn is_name(word: Str) -> Bool {
  word.bytes.first() is some('a'..='z')
    and word.bytes.all(byte => byte is 'a'..='z' | '0'..='9' | '-' | '_')
}

fn Draft.change(self, words: [Str]) -> Change {
  if @names.is_empty() {
    fail Mistake { message: "the `robots` line has to come before this one" }
  }

  match words {
    ["link", left, arrow, right, ..] => :link(@routes(left, arrow, right), read_quality(words[4..]))
    ["cut", left, arrow, right] => :cut(@routes(left, arrow, right))
    ["crash", name] => :crash(@robot(name))
    ["restart", name] => :restart(@robot(name))
    ["replace", name] => :replace(@robot(name))
    else => fail Mistake {
      message: "expected `link A -> B`, `cut A -> B`, `crash A`, `restart A` or `replace A`, after any `at TIME`",
    }
  }
}

fn Draft.routes(self, left: Str, arrow: Str, right: Str) -> List<Route> {
  if arrow is not "->" | "<->" {
    fail Mistake { message: "expected -> or <->, not `{arrow}`" }
  }

  if left == right and left != "*" {
    fail Mistake { message: "a link needs two different robots" }
  }

  receivers = @robots(right)
  var routes = List<Route>()
  for from in @robots(left) {
    for to in receivers {
      if from == to { continue }
      routes.push(Route { from, to })
      if arrow == "<->" { routes.push(Route { from: to, to: from }) }
    }
  }

  routes
}

fn Draft.robots(self, word: Str) -> List<RobotId> {
  if word == "*" { List.filled_by(@names.size, id => id) } else { [@robot(word)] }
}

fn Draft.robot(self, name: Str) -> RobotId {
  @names.find(name) else fail Mistake { message: "no robot is named `{name}`" }
}

fn read_quality(words: [Str]) -> Quality {
  var quality = Quality {}, given = Set<Text>()
  for pair in words.chunks(2) {
    match pair {
      ["delay", range] => quality = with_delay(quality, range)
      ["loss", share] => quality.loss = read_percent(share)
      ["echo", share] => quality.echo = read_percent(share)
      else => fail Mistake {
        message: "expected `delay TIME`, `loss N%` or `echo N%`, not `{pair.join(" ")}`",
      }
    }

    if given.has(pair[0]) { fail Mistake { message: "`{pair[0]}` is given twice" } }
    given.add(pair[0])
  }

  quality
}

fn with_delay(quality: Quality, range: Str) -> Quality {
  // The third dot could be a slip or a decimal point, and the two readings are far apart.
  if range.contains("...") {
    fail Mistake { message: "`{range}` has three dots in a row: write two, as in 0.5s..9s" }
  }

  (low, high) = range.cut_text("..")
  min_delay = read_time(low)
  max_delay = read_time(high else low)
  if min_delay > max_delay { fail Mistake { message: "`{range}` ends before it begins" } }
  Quality { ..quality, min_delay, max_delay }
}

fn read_percent(word: Str) -> Probability {
  if word.strip_suffix("%")?.to_float() is some(percent)
      and Probability.of(percent / 100.0) is some(share) {
    return share
  }

  fail Mistake { message: "expected 0% to 100%, not `{word}`" }
}

fn read_time(word: Str) -> Duration {
  if time.parse_duration(word) is some(length) and length >= 0s and length.micros() % 1000 == 0 {
    return length
  }

  fail Mistake {
    message: "expected whole milliseconds, such as 250ms, 1.5s or 2m30s, not `{word}`",
  }
}

fn read_interval(word: Str) -> Interval {
  Interval.of(read_time(word)) else fail Mistake { message: "this time has to be more than zero" }
}

fn read_blame(word: Str) -> Blame {
  match word {
    "accuse-others" => :accuse_others
    "accuse-self" => :accuse_self
    else => fail Mistake { message: "expected accuse-others or accuse-self, not `{word}`" }
  }
}

fn read_margin(word: Str) -> Margin {
  if word.to_int() is some(number) and Margin.of(number) is some(margin) { return margin }
  fail Mistake { message: "expected a whole number from 1 to 1000000, not `{word}`" }
}

fn read_seed(word: Str) -> Int {
  word.to_int() else fail Mistake { message: "expected a whole number, not `{word}`" }
}
