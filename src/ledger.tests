// A model of one robot's accusations, which is written from the rules and not from the robots'
// code. It makes or excuses them one at a time, and reads its deadlines off the robot's
// stopwatches.
import ./heartbeat { Heartbeat, RobotId }
import ./robot { Settings }
import ./stopwatch { Stopwatch }

pub data Ledger {
  id: RobotId,
  settings: Settings,
  made: List<Int>,
  excused: List<Int>,
  counted: List<Int>,          // The missed deadlines that it has dealt with, by robot.
  told: List<Heartbeat>,       // The newest from each other robot, since its own latest restart.
  had_majority: Bool = false,  // When it last did anything.
}

pub fn Ledger.new(id: RobotId, size: Size, settings: Settings) -> Ledger {
  zeros = List.filled(size, 0)
  told = List.filled(size, heartbeat.blank(size))
  Ledger { id, settings, made: zeros, excused: zeros, counted: zeros, told }
}

pub fn Ledger.count_deadlines(edit self, stopwatches: [Stopwatch]) {
  blames_itself = @settings.when_cut_off is :accuse_self and not @had_majority
  var accused = List<RobotId>()
  for other in @others() {
    for _ in @counted[other]..stopwatches[other].missed {
      accused.push(if blames_itself { @id } else { other })
    }

    @counted[other] = stopwatches[other].missed
  }

  @accuse(accused)
  @note_majority(stopwatches)
}

// `before` and `after` are the stopwatches on either side of the packet.
pub fn Ledger.hear(
  edit self,
  packet: [Frozen<Heartbeat>],
  before: [Stopwatch],
  after: [Stopwatch],
) {
  @count_deadlines(before)
  for other in @others() {
    if packet[other].sequence > @told[other].sequence { @told[other] = packet[other].value }
  }

  @note_majority(after)
  if not @had_majority { return }
  @accuse(
    @others().filter(
      other => packet[other].is_cut_off and after[other].seen.size > before[other].seen.size
    )
  )
}

pub fn Ledger.restart(edit self) {
  @made[@id] += 1
  @told = List.filled(@made.size, heartbeat.blank(@made.size))
  @had_majority = false
}

pub fn Ledger.is_cut_off(self, stopwatches: [Stopwatch]) -> Bool {
  overdue = @others().count(other => stopwatches[other].is_late)
  @settings.margin is not none
    and @settings.when_cut_off is :accuse_self
    and overdue >= @made.size - overdue
}

fn Ledger.others(self) -> List<RobotId> {
  List.filled_by(@made.size, id => RobotId(id)).filter(id => id != @id)
}

fn Ledger.note_majority(edit self, stopwatches: [Stopwatch]) {
  unheard = @others().count(other => not stopwatches[other].is_heard)
  @had_majority = @made.size - unheard > unheard
}

fn Ledger.count(self, accused: RobotId) -> Int {
  @made[accused] + @told.sum(each => Int(each.accusations[accused]))
}

// These all share one ceiling.
fn Ledger.accuse(edit self, accused: [RobotId]) {
  lowest = List.filled_by(@made.size, id => @count(id)).sorted()[0]
  for id in accused {
    if @settings.margin is some(margin) and @count(id) + 1 > lowest + margin {
      @excused[id] += 1
    } else {
      @made[id] += 1
    }
  }
}
