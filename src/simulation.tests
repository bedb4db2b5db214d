import ./parser
import ./runs { outcome_of }
import ./samples { SmallMargin, busy_scenario, run_ms }
import ./timeline

// The leader of each stable period, in order.
fn Outcome.leaders(self) -> List<RobotId> {
  @history.stable_periods().map(period => period.value.candidate)
}

fn Outcome.final_leader(self) -> RobotId? { @history.leadership.spans.last()?.value?.candidate }

fn Outcome.final_preferences(self) -> List<RobotId?> {
  @history.stances.map(stance => stance?.preferred)
}

test "on good links the first name leads, and nobody is accused" (seed: Int) {
  outcome = outcome_of("robots c b a\nlink * -> * echo 50%\nduration 1m\nseed {seed}")
  expect outcome.leaders() == [0]
  expect outcome.history.stable_periods()[0].from < 10s
  expect outcome.history.samples.size == 360 and outcome.history.samples[359] == [0, 0, 0]
}

test "a lone robot is its own majority" { expect outcome_of("robots a").leaders() == [0] }

test "robots with no links elect nobody" { expect outcome_of("robots a b").fleet.wins.is_empty() }

test "a ring of one-way links elects a leader" (seed: Int) {
  outcome = outcome_of("""
    robots a b c d
    link a -> b
    link b -> c
    link c -> d
    link d -> a
    duration 2m
    seed {seed}
    """)
  expect outcome.final_leader() is some(leader)
    and outcome.final_preferences().all(id => id == leader)
}

test "the robot that's heard most dependably ends up leading" (seed: Int) {
  outcome = outcome_of("robots a b c\nlink * -> * loss 85%\nlink c -> *\nseed {seed}")
  expect outcome.final_leader() == 2
}

test "a crashed leader is replaced at once, and doesn't take over when it's back" (seed: Int) {
  outcome = outcome_of("robots a b c\nlink * -> *\nat 1m crash a\nat 2m restart a\nseed {seed}")
  expect outcome.leaders() == [0, 1]

  periods = outcome.history.stable_periods()
  expect periods[0].to == 1m and periods[1].from < 80s
  expect outcome.history.preferences[0].spans[1] == timeline.Span { from: 1m, to: 2m, value: none }
  expect outcome.final_preferences() == [1, 1, 1]
}

test "a robot that keeps restarting loses the lead, though it misses no deadline" {
  outcome = outcome_of("robots a b c\nlink * -> *\nat 1m restart a\nat 2m restart a")
  expect outcome.leaders() == [0, 1]
  expect outcome.history.samples.last() == [2, 0, 0]
}

test "only the larger side of a split elects a leader" (seed: Int) {
  outcome = outcome_of("""
    robots a b c d e
    link * -> *
    at 1m cut * -> *
    at 1m link a <-> b
    at 1m link c <-> d
    at 1m link d <-> e
    at 3m link * -> *
    duration 4m
    seed {seed}
    """)
  later_wins = outcome.history.wins.filter(win => win.at > 1m)
  expect not later_wins.is_empty() and later_wins.all(win => win.candidacy.candidate >= 2)
  expect outcome.final_leader() is some(leader)
    and outcome.final_preferences().all(id => id == leader)
}

test "a robot that all hear, but that hears nobody, is preferred and never wins" {
  outcome = outcome_of("robots a b c\nlink * -> *\ncut * -> c")
  expect outcome.final_preferences() == [2, 2, 2]
  expect outcome.final_leader() is none
  expect outcome.fleet.wins.all(win => win.candidate != 2)
}

// No gap between heartbeats can be over 32s here: the period, and the longest delay.
const uneven_pair = "robots a b\nlink * -> * delay 0s..30s\ntimeout 1s\nduration 6h"

test "a timeout grows, but not more than a step past the longest gap" {
  expect 10s < outcome_of(uneven_pair).fleet.robots[0].watches[1].timeout <= 34s
}

test "accusations stop once the timeouts have grown past the longest gap" {
  samples = outcome_of("{uneven_pair}\ntimeout-step 31s").history.samples
  expect samples[0][0] > 0 and samples[0] == samples[359]
}

test "a deaf robot that accuses itself leaves the others with a leader" (seed: Int) {
  outcome = outcome_of("""
    robots a b c
    link * -> *
    at 1m cut * -> {each("a", "c")}
    when-cut-off accuse-self
    duration 3m
    seed {seed}
    """)
  expect outcome.final_leader() is some(leader) and outcome.fleet.robots[leader].hears_majority()
  expect outcome.history.stable_periods().last() is some(period) and period.from < 90s
}

// Whether each robot has a route to each other, by sender and then receiver.
fn routes_over(links: [List<Bool>]) -> List<List<Bool>> {
  size = links.size
  var reaches = List.filled_by(size, a => List.filled_by(size, b => a == b or links[a][b]))
  for via in 0..size {
    for a in 0..size {
      for b in 0..size {
        reaches[a][b] = reaches[a][b] or (reaches[a][via] and reaches[via][b])
      }
    }
  }

  reaches
}

// A robot can only win if it has routes both to and from a majority.
test "on any map of sound links, a leader settles in if one can" (
  seed: Int,
  blames_itself: Bool,
  margin: SmallMargin,
) {
  var rng = random.new(seed)
  size = rng.between(2, 6)
  links = List.filled_by(size, a => List.filled_by(size, b => a != b and rng.chance(0.45)))
  ids = List.filled_by(size, id => id)

  var text =
    "robots {ids.map(id => "r{id}").join(" ")}\nseed {seed}\nduration 5m\ntimeout-step 10s\n"
  if blames_itself { text += "when-cut-off accuse-self\n" }
  if each(false, true) { text += "accusation-margin {margin}\n" }
  for a in ids {
    for b in ids.filter(b => links[a][b]) { text += "link r{a} -> r{b} delay 100ms..1s echo 10%\n" }
  }

  outcome = outcome_of(text)
  reaches = routes_over(links)
  able = ids.filter(a => 2 * ids.count(b => reaches[a][b] and reaches[b][a]) > size)
  expect outcome.fleet.wins.all(win => able.has(win.candidate))

  // By the spec's rules alone, a robot that's heard by those robots but can't hear them spoils it.
  is_spoiled = able.any(a => ids.any(b => reaches[b][a] and not reaches[a][b]))
  if not able.is_empty() and (blames_itself or not is_spoiled) {
    expect outcome.final_leader() is some(leader) and able.has(leader)
    expect outcome.history.stable_periods().last() is some(period) and period.from < 2m
  }
}

// The claims would allow robots that never vote again, so this checks that no past leaves them
// stuck.
test "after any trouble, the least accused leads once all are running and linked" (
  seed: Int,
  margin: SmallMargin,
) {
  has_spares = each(false, true)
  busy = busy_scenario(seed, if each(false, true) { margin } else { none }, has_spares)
  ids = List.filled_by(busy.names.size, id => id)

  // A restart has a robot forget who sat out, so this also tries leaving the running ones alone.
  stances = run(busy).history.stances
  restarted = if each(true, false) { ids } else { ids.filter(id => stances[id] is none) }
  repairs = parser.parse("""
    robots {busy.names.join(" ")}
    at {run_ms}ms link * -> * delay 1ms
    {restarted.map(id => "at {run_ms}ms restart r{id}").join("\n")}
    """)
  events = busy.events.filter(event => event.at < busy.duration) + repairs.events
  outcome = run(Scenario { ..busy, duration: busy.duration + 100ms, events })

  least_accused = ids.map(id => (outcome.fleet.accusations_against(id), id)).sorted()[0].1
  expect outcome.final_leader() == least_accused
  expect outcome.final_preferences().all(id => id == least_accused)
  expect outcome.fleet.robots.all(
    each => each.own().plan == outcome.history.leadership.latest().value
  )
}

// b restarts at 1m, and doesn't hear a until 1m20s.
fn silence_after_restart(more_lines: Str) -> Outcome {
  outcome_of("""
    robots a b
    link * -> *
    at 58s cut a -> b
    at 1m restart b
    at 1m20s link a -> b
    at 2m cut a -> b
    {more_lines}
    """)
}

test "a restarted robot waits longer after a mistake, whenever the other restarted before it" {
  expect silence_after_restart("").fleet.accusations_against(0) == 49

  outcome = silence_after_restart(
    each("restart a", "at 59s restart a", "at 30s crash b\nat 40s restart a", "at 1m restart a")
  )
  expect outcome.fleet.robots[1].watches[0].timeout == 10s
  expect outcome.fleet.accusations_against(0) == 50
}

test "a restarted robot made no mistake if the other restarted during the silence" {
  outcome = silence_after_restart(each("at 1m1ms restart a", "at 50s crash a\nat 1m15s restart a"))
  expect outcome.fleet.robots[1].watches[0].timeout == 8s
}

test "a restart at the very start doesn't hide a later mistake" {
  outcome = outcome_of("robots a b\nrestart a\nat 20s link a -> b\nduration 1m")
  expect outcome.fleet.robots[1].watches[0].timeout == 10s
}

test "a robot that's down hears nothing and accuses nobody" {
  outcome = outcome_of("robots a b c\nlink b -> a\ncrash a\nduration 1m")
  expect outcome.fleet.robots[0] == outcome_of("robots a b c\ncrash a").fleet.robots[0]
  expect outcome.fleet.robots[0].own() == heartbeat.blank(3)
  expect outcome.fleet.robots[0].tally.counts == [0, 0, 0]
}

// The robots beat at every millisecond from 0, and a's packets take 10 of them to reach b.
fn last_heard_by_b(lines: Str) -> Size {
  outcome = outcome_of("robots a b\nheartbeat 1ms\nduration 50ms\nlink a -> b delay 10ms\n{lines}")
  outcome.fleet.robots[1].tally.heartbeats[0].sequence
}

test "a packet in the water outlasts its link and its sender, but not its receiver" {
  expect last_heard_by_b("") == 40
  expect last_heard_by_b("at 20ms cut a -> b") == 20
  expect last_heard_by_b("at 20ms crash a") == 20
  expect last_heard_by_b("at 20ms crash b") == 10
}

test "a packet that reaches a robot while it's down isn't kept for it" {
  lines = "at 1ms cut a -> b\nat 5ms crash b"
  expect last_heard_by_b("{lines}\nat 10ms restart b") == 1
  expect last_heard_by_b("{lines}\nat 11ms restart b") == 0
}

test "events at the same time happen in the order of their lines, and none at the end" {
  expect last_heard_by_b("at 20ms crash a\nat 20ms restart a") == 40
  expect last_heard_by_b("at 20ms restart a\nat 20ms crash a") == 20
  expect last_heard_by_b("at 20ms crash a\nat 30ms crash a") == 20
  expect last_heard_by_b("at 50ms restart b") == 40
}

test "packets that have arrived are let go, so a long run doesn't fill memory" {
  expect outcome_of("robots a b c\nlink * -> *\ncut c -> *").fleet.packets.size <= 2
}

test "a heartbeat that a robot had before it restarted doesn't bring a dead robot back" {
  dead = "robots a b c d e\nlink * -> *\nat 1m crash a\nat 1m crash d\nat 1m crash e"
  expect outcome_of("{dead}\nat 595s restart b").fleet.robots[1].robots_heard() == 2

  // Here c relays a's last heartbeat only after b has accused a, which was no mistake.
  outcome = outcome_of("{dead}\nat 119s cut c -> b\nat 2m restart b\nat 3m link c -> b")
  expect outcome.fleet.robots[1].watches[0].timeout == 8s
}

test "deadlines that pass just before a robot crashes, restarts or is replaced are still accused" {
  // b hears nothing, and doesn't beat before the end. a misses deadlines at 10s, 20s and 30s.
  slow = "robots a b\nheartbeat 1h\ntimeout 10s\nduration 36s"
  outcome = outcome_of("{slow}\nat 35s {each("crash", "restart", "replace")} b")
  expect outcome.fleet.robots[1].own().sequence == 0
  expect outcome.fleet.accusations_against(0) == 3
}

type Minutes = Int where 1 <= it <= 30

test "with a margin, the time to replace a leader doesn't depend on how long the others were away" (
  seed: Int,
  margin: SmallMargin,
  away: Minutes,
  has_deaf_robot: Bool,
) {
  var text = "robots a b c d e\nlink * -> *\naccusation-margin {margin}\nseed {seed}\n"
  for index, name in ["b", "c", "d", "e"] {
    from = 1 + index * (away + 1)
    text += "at {from}m crash {name}\nat {from + away}m restart {name}\n"
  }

  crash = 4 * away + 7
  if has_deaf_robot {
    text += "when-cut-off accuse-self\nat {crash - 2}m cut * -> e\n"
  }

  outcome = outcome_of("{text}at {crash}m crash a\nduration {crash + 3}m")
  expect outcome.final_leader() is some(1..=3)

  // The others lead a by at most the margin, 3 from being accused by four at once, and a restart.
  // Three or more accuse a in each 8s timeout, and an election then takes five beats at most.
  gap = outcome.history.leadership.span_at(crash * 1m)
  expect gap.value is none and gap.to <= crash * 1m + (margin + 5).ceil_div(3) * 8s + 10s
}

// a wins term 1 with b's vote, while c has no links. From 1m, c and one spare are on their own.
// The links are cut a little earlier, so that no packet in the water tells the spare of a's plan.
fn spare_meets_outsider(name: Str, more_lines: Str) -> Outcome {
  outcome_of("""
    robots a b c
    link a <-> b
    at 59s cut * -> *
    at 1m replace {name}
    at 1m link {name} <-> c
    {more_lines}
    """)
}

test "a spare doesn't give a term a second winner, and the fleet still gets a leader" (seed: Int) {
  name = each("a", "b")
  late_start = each("", "crash c\nat 1m restart c")
  outcome = spare_meets_outsider(name, "seed {seed}\n{late_start}")
  expect outcome.fleet.wins.map(win => win.term) == [1, 2]
  expect outcome.leaders().size == 2 and outcome.final_leader() is not none
}

test "a fleet that's all replaced at once goes on from its latest term" (seed: Int) {
  outcome = outcome_of("""
    robots a b c
    link * -> *
    at 1m restart a
    at 2m restart b
    at 3m crash a
    at 3m crash b
    at 3m crash c
    at 4m replace a
    at 4m replace b
    at 4m replace c
    seed {seed}
    """)
  expect outcome.fleet.wins.map(win => (win.term, win.candidate))
    == [(1, 0), (2, 1), (3, 2), (4, 2)]
  expect outcome.history.stable_periods().last() is some(period) and 4m < period.from < 4m + 15s
}

// Random faults almost never let a term be won late. These do, for about a quarter of the seeds.
test "however a troubled election is timed, no stable period has an older plan than the last" (
  seed: Int,
) {
  outcome = outcome_of("""
    robots a b c
    link * -> *
    at 4s restart a
    at 6s cut * -> a
    at 10s cut * <-> b
    at 2m crash a
    at 2m link b <-> c
    seed {seed}
    """)
  plans = outcome.history.stable_periods().map(period => period.value)
  expect plans.map(plan => plan.term).is_sorted()
  expect plans.filter_map(plan => outcome.fleet.wins.find(plan)).is_sorted()
}
