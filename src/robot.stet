// The rules that each robot follows. A robot knows nothing of the links, and uses no port: its
// driver passes in the time, and broadcasts what `beat` returns.
//
// This file has a robot's state and its two steps, `hear` and `beat`. The parts in robot/ do the
// work, and those in robot/specs/ define the terms that the claims use. A spec may look like a copy
// of the code that it checks, but if they were merged, one slip would change both.
part robot/hearing, robot/accusing, robot/voting, robot/restarting
part robot/specs/hearing, robot/specs/accusing, robot/specs/voting
part proofs/robot

import ./election { Commitments, Move }
import ./heartbeat { Candidacy, Heartbeat, Packet, RobotId, term_of }
import ./tally { Tally }
import ./watch { Interval, Watch, deadlines_missed, is_expired }

pub data Settings {
  timeout: Interval,       // How long a robot waits for another's heartbeat at first.
  timeout_step: Interval,  // How much longer it waits after each mistake.
  when_cut_off: Blame = :accuse_others,
  margin: Margin? = none,
}

// A deaf robot never learns that the others' counts have risen, so its ceiling stops it from
// blaming itself enough to stay out of favor. It says that it's cut off, and the others accuse it.
fn Settings.reports_cut_off(self) -> Bool { @when_cut_off is :accuse_self and @margin is not none }

// How far above the lowest count a robot will raise another. A dead leader's count then has only
// that far to climb, however long the others were away.
pub type Margin = Int where 1 <= it <= 1_000_000

// Whom a robot that can't hear a majority accuses when a deadline passes. By accusing the others, a
// robot with a dead receiver makes itself the fleet's favorite, though no vote can reach it.
pub type Blame = accuse_others | accuse_self

pub type Robot {
  pub readonly id: RobotId,
  pub readonly settings: Settings,
  pub readonly tally: Tally,
  pub readonly watches: List<Watch>,  // By id. Its own is never used.
  // The accusations that it has excused, by id. These are for the report, so no restart loses them.
  pub readonly excused: List<Size>,
  pub readonly commitments: Commitments,
}
  claim @id < @watches.size and @tally.heartbeats.size == @watches.size
  claim @excused.size == @watches.size
  claim @watches[@id].state is :unheard  // So it doesn't count itself twice among those it hears.
  claim every other, watch in @watches {
    other == @id or watch.sequence >= @tally.heartbeats[other].sequence
  }
  claim vote_fits(@id, @tally.heartbeats[@id].value, @commitments)
  claim every method { @id == old @id and @settings == old @settings }
  // No timeout ever shrinks, and no heartbeat that it has heard can ever look new again.
  claim every method {
    @watches.size == old @watches.size and every other, watch in old @watches {
      @watches[other].timeout >= watch.timeout and @watches[other].sequence >= watch.sequence
    }
  }

pub fn Robot.new(id: RobotId, fleet_size: Size, settings: Settings) -> Robot {
  require id < fleet_size

  claim result.id == id and result.watches.size == fleet_size and result.settings == settings
  claim every watch in result.watches {
    is_fresh(watch, settings.timeout, 0s) and watch.sequence == 0
  }

  claim every each in result.tally.heartbeats { each.value == heartbeat.blank(fleet_size) }
  claim every count in result.excused { count == 0 }
  claim result.commitments.pledges.is_empty() and result.commitments.floor == 0

  Robot {
    id,
    settings,
    tally: Tally.new(fleet_size),
    watches: List.filled(fleet_size, Watch.new(settings.timeout, 0s)),
    excused: List.filled(fleet_size, 0),
    commitments: Commitments.new(),
  }
}

// What this robot has to say for itself. It's saved before it's sent.
pub fn Robot.own(self) -> read Heartbeat { @tally.heartbeats[@id].value }

pub fn Robot.preferred(self) -> RobotId {
  claim result < @watches.size
  claim every other, count in @tally.counts {
    @tally.counts[result] < count or (@tally.counts[result] == count and result <= other)
  }

  @tally.least_accused()
}

// Takes in the heartbeats that are newer than the ones it has, and follows the newest plan if it
// may. Then it accuses the robots that it has just learned are cut off.
pub fn Robot.hear(edit self, packet: [Frozen<Heartbeat>], now: Duration) {
  require packet.size == @watches.size

  claim holds_the_newer(old self, self, packet)
  claim met_deadlines(old self, self, packet, now)
  claim accused_on_hearing(old self, self, packet, now)
  claim followed_the_newest(old self, self, packet) and keeps_to_floor(old self, self)
  claim @own().restarts == old @own().restarts and @own().started_at == old @own().started_at
  claim @own().vote == old @own().vote and identical(@commitments.pledges, old @commitments.pledges)

  // None of these heartbeats is new any more, so none can be accused a second time.
  claim every author, heard in packet { not is_sign_of_life(self, author, heard.value) }

  @accuse_the_late(now)
  news = @take_in(packet, now)
  @make_move(election.move_on_hearing(news.newest_plan, @own().plan, @commitments))
  spec informed = self
  @accuse_the_cut_off(news.cut_off)
  proof counts_work_back(old self, informed, self, now)
}

// Is called once in each heartbeat period. It makes its move in the election, and returns the
// packet to broadcast.
pub fn Robot.beat(edit self, now: Duration) -> Packet {
  claim result == @tally.heartbeats
  claim @own().sequence == old @own().sequence + 1  // So the others take it as news.
  claim @own().restarts == old @own().restarts and @own().started_at == old @own().started_at
  claim moved_past_deadlines(old self, self, now)
  claim knows_the_same_of_others(old self, self)
  claim accused_the_late(old self, self, now)
  claim @own().is_cut_off
    == (has_margin_and_accuses_self(self)
      and 2 * @watches.count(watch => watch.state is :overdue) >= @watches.size)
  claim voted_for_its_favorite(old self, self) and won_by_a_majority(old self, self)
  claim keeps_to_floor(old self, self) and raised_floor_by_backing(old self, self)
  claim keeps_pledges(old self, self) and pledged_by_voting(old self, self)

  @accuse_the_late(now)
  spec counts = @tally.counts
  @make_move(
    election.next_move(@id, @preferred(), @hears_majority(), @tally.heartbeats, @commitments)
  )

  var own = copy @own()
  own.sequence += 1
  own.is_cut_off = @settings.reports_cut_off() and @is_half_overdue()
  @publish(own)

  // Neither the move nor the new heartbeat has changed a count. This keeps the search short.
  prove @tally.counts == counts
  @tally.heartbeats
}

fn Robot.publish(edit self, take own: Heartbeat) {
  proved require vote_fits(@id, own, @commitments)

  @tally.put(@id, Frozen.of(own))
}
