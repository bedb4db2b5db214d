// The rules that each robot follows. A robot knows nothing of the links, and uses no port: its
// driver passes in the time, and broadcasts what `beat` returns.
import ./election
import ./heartbeat { Candidacy, Heartbeat, Packet, RobotId, term_of }
import ./tally { Tally }
import ./watch { Interval, Watch, deadlines_missed, is_expired }

pub data Settings {
  timeout: Interval,       // How long a robot waits for another's heartbeat at first.
  timeout_step: Interval,  // How much longer it waits after each mistake.
  when_cut_off: Blame = :accuse_others,
  margin: Margin? = none,
}

// A deaf robot never learns that the others' counts have risen, so its ceiling stops it from
// blaming itself enough to stay out of favor. It says that it's cut off, and the others accuse it.
fn Settings.reports_cut_off(self) -> Bool { @when_cut_off is :accuse_self and @margin is not none }

// How far above the lowest count a robot will raise another. A dead leader's count then has only
// that far to climb, however long the others were away.
pub type Margin = Int where 1 <= it <= 1_000_000

// Whom a robot that can't hear a majority accuses when a deadline passes. By accusing the others, a
// robot with a dead receiver makes itself the fleet's favorite, though no vote can reach it.
pub type Blame = accuse_others | accuse_self

pub type Robot {
  pub readonly id: RobotId,
  pub readonly settings: Settings,
  pub readonly tally: Tally,
  pub readonly watches: List<Watch>,  // By id. Its own is never used.
  // The accusations that it has excused, by id. These are for the report, so no restart loses them.
  pub readonly excused: List<Size>,
  // Whom its name has backed in each term, by a vote for another or by a win of its own. A spare is
  // bound by these, or it could make up a second majority in a term.
  pub readonly pledges: Map<Size, RobotId> = Map(),
  // The latest term in which its name has voted for another, won, or followed a plan. It casts no
  // vote and takes up no plan below this, so the fleet can't go back to an older one.
  pub readonly floor: Size = 0,
}
  claim @id < @watches.size and @tally.heartbeats.size == @watches.size
  claim @excused.size == @watches.size
  claim @watches[@id].state is :unheard  // So it doesn't count itself twice among those it hears.
  claim every other, watch in @watches {
    other == @id or watch.sequence >= @tally.heartbeats[other].sequence
  }
  claim every method { @id == old @id and @settings == old @settings }
  // No timeout ever shrinks, and no heartbeat that it has heard can ever look new again.
  claim every method {
    @watches.size == old @watches.size and every other, watch in old @watches {
      @watches[other].timeout >= watch.timeout and @watches[other].sequence >= watch.sequence
    }
  }

pub fn Robot.new(id: RobotId, fleet_size: Size, settings: Settings) -> Robot {
  require id < fleet_size

  claim result.id == id and result.watches.size == fleet_size and result.settings == settings
  claim every watch in result.watches {
    is_fresh(watch, settings.timeout, 0s) and watch.sequence == 0
  }

  claim every each in result.tally.heartbeats { each.value == heartbeat.blank(fleet_size) }
  claim every count in result.excused { count == 0 }
  claim result.pledges.is_empty() and result.floor == 0

  Robot {
    id,
    settings,
    tally: Tally.new(fleet_size),
    watches: List.filled(fleet_size, Watch.new(settings.timeout, 0s)),
    excused: List.filled(fleet_size, 0),
  }
}

// What this robot has to say for itself. It's saved before it's sent.
pub fn Robot.own(self) -> read Heartbeat { @tally.heartbeats[@id].value }

pub fn Robot.preferred(self) -> RobotId {
  claim result < @watches.size
  claim every other, count in @tally.counts {
    @tally.counts[result] < count or (@tally.counts[result] == count and result <= other)
  }

  @tally.least_accused()
}

// How many robots it's hearing on time, directly or not, counting itself.
pub fn Robot.robots_heard(self) -> Int { 1 + @watches.count(watch => watch.state is :on_time) }

pub fn Robot.hears_majority(self) -> Bool { election.is_majority(@robots_heard(), @watches.size) }

// Takes in the heartbeats that are newer than the ones it has, and follows the newest plan if it
// may. Then it accuses the robots that it has just learned are cut off.
pub fn Robot.hear(edit self, packet: [Frozen<Heartbeat>], now: Duration) {
  require packet.size == @watches.size

  // It ends up with the newer of each robot's two heartbeats, so hearing one twice changes nothing.
  claim every author, heard in packet {
    author == @id or @tally.heartbeats[author] == newer((old @tally).heartbeats[author], heard)
  }

  // A heartbeat only meets a deadline if it's newer than any before it, even across a restart.
  claim every author, heard in packet {
    if is_sign_of_life(old self, author, heard.value) {
      is_renewed(old self, author, heard.value, @watches[author], now)
    } else {
      author == @id or is_expired((old @watches)[author], @watches[author], now)
    }
  }

  claim accused_on_hearing(old self, self, packet, now)

  // None of these heartbeats is new any more, so none can be accused a second time.
  claim every author, heard in packet { not is_sign_of_life(self, author, heard.value) }

  claim @own().restarts == old @own().restarts and @own().started_at == old @own().started_at
  claim @own().vote == old @own().vote
  claim @own().plan == old @own().plan or any heard in packet { @own().plan == heard.plan }

  // It never goes back to an older plan. It only passes over a newer one that's below its floor,
  // and then it says so.
  claim term_of(@own().plan) >= term_of(old @own().plan)
  claim every author, heard in packet {
    if is_news(old self, author, heard.value) and term_of(heard.plan) > term_of(@own().plan) {
      term_of(heard.plan) < old @floor and @own().sits_out == old @floor
    }
  }

  claim keeps_to_floor(old self, self)
  claim @floor == if @own().plan == old @own().plan { old @floor } else { term_of(@own().plan) }

  @accuse_the_late(now)
  spec start = self
  var cut_off = List<RobotId>(), newest = @own().plan
  for author, heard in packet {
    invariant every other, held in start.tally.heartbeats {
      other == @id
        or @tally.heartbeats[other]
          == if other < author { newer(held, packet[other]) } else { held }
    }

    invariant @own() == start.own()
    invariant term_of(newest) >= term_of(@own().plan)
    invariant newest == @own().plan or any each in packet { newest == each.plan }
    invariant every other in 0..author {
      if is_news(old self, other, packet[other].value) {
        term_of(packet[other].plan) <= term_of(newest)
      }
    }

    invariant every other, watch in start.watches {
      if other < author and is_sign_of_life(old self, other, packet[other].value) {
        is_renewed(old self, other, packet[other].value, @watches[other], now)
      } else {
        @watches[other] == watch
      }
    }

    invariant @excused == start.excused
    invariant every each in cut_off { each < author and cut_off.count(other => other == each) == 1 }
    invariant every other in 0..author {
      cut_off.has(other)
        == (packet[other].is_cut_off and is_sign_of_life(old self, other, packet[other].value))
    }

    if author == @id or heard.sequence <= @tally.heartbeats[author].sequence { continue }

    // After a restart it needs the counts in heartbeats that it had before, but they're not new.
    if heard.sequence > @watches[author].sequence {
      // A restart only matters to a late heartbeat, and asking of each one slows a large run by 5%.
      has_restarted =
        @watches[author].state is :overdue and @is_news_of_restart(author, heard.value)
      @watches[author].renew(heard.sequence, now, has_restarted, @settings.timeout_step)
      if heard.is_cut_off { cut_off.push(author) }

      // This step keeps the search for the third invariant short.
      prove is_renewed(old self, author, heard.value, @watches[author], now)
    }

    @tally.put(author, heard)
    if term_of(heard.plan) > term_of(newest) { newest = heard.plan }
  }

  if newest is some(plan) and plan.term > term_of(@own().plan) { @follow_or_sit_out(plan) }

  spec informed = self
  @accuse_the_cut_off(cut_off)

  // These steps show that the counts which the claim works back to are the ones it had just above.
  prove every each in 0..packet.size {
    made_beyond_deadlines(old self, self, each, now)
      == made_by(self, each) - made_by(informed, each)
  }

  prove every each in 0..packet.size {
    count_after_packet(old self, self, each, now) == known_count(informed, each)
  }

  prove every each in 0..packet.size {
    fits_after_packet(old self, self, each, now)
      == (known_count(informed, each)
        < (informed.tally.counts.min() else 0) + (@settings.margin else 0))
  }
}

// Is called once in each heartbeat period, and returns the packet to broadcast.
pub fn Robot.beat(edit self, now: Duration) -> Packet {
  claim result == @tally.heartbeats
  claim @own().sequence == old @own().sequence + 1  // So the others take it as news.
  claim @own().restarts == old @own().restarts and @own().started_at == old @own().started_at
  claim moved_past_deadlines(old self, self, now)
  claim knows_the_same_of_others(old self, self)
  claim accused_the_late(old self, self, now)
  claim @own().is_cut_off
    == (has_margin_and_accuses_self(self)
      and 2 * @watches.count(watch => watch.state is :overdue) >= @watches.size)
  claim @own().vote == old @own().vote
    or (term_of(@own().vote) > term_of(old @own().vote) and @own().vote?.candidate == @preferred())
  claim @own().plan == old @own().plan
    or (@own().plan is some(plan)
      and plan.candidate == @id
      and @preferred() == @id
      and plan.term > term_of(old @own().plan)
      and 2 * (old @tally).heartbeats.count(each => each.vote == plan) > @watches.size)

  // Its floor rises to the term of a vote for another, or of a win, and it does neither below it.
  claim if is_vote_in_order(old self) { keeps_to_floor(old self, self) }
  claim @floor
    == if @own().plan != old @own().plan {
      term_of(@own().plan)
    } else if @own().vote != old @own().vote and @own().vote?.candidate != @id {
      term_of(@own().vote)
    } else {
      old @floor
    }

  // It breaks no pledge, makes none without a vote, and doesn't win a term that's pledged already.
  claim if is_vote_in_order(old self) { is_vote_in_order(self) and keeps_pledges(old self, self) }
  claim if @own().vote is some(vote) and @own().vote != old @own().vote {
    not (old @pledges).has(vote.term) or backs(old self, vote)
  }

  claim every term, candidate in @pledges {
    (old @pledges).get(term) == candidate or @own().vote == Candidacy { term, candidate }
  }

  claim if @own().plan is some(plan) and @own().plan != old @own().plan {
    backs(self, plan) and if is_vote_in_order(old self) { not (old @pledges).has(plan.term) }
  }

  @accuse_the_late(now)

  var own = copy @own()
  own.sequence += 1
  own.is_cut_off = @settings.reports_cut_off() and @is_half_overdue()
  match election.next_move(@id, @preferred(), @hears_majority(), @tally.heartbeats) {
    :wait => {}
    :vote(candidacy) if candidacy.term < @floor or @breaks_pledge(candidacy) => {
      own.sits_out = @floor
    }
    :vote(candidacy) => {
      own.vote = candidacy
      if candidacy.candidate != @id { @pledge(candidacy) }
    }
    :issue_plan(candidacy) => {
      own.plan = candidacy
      @pledge(candidacy)
    }
  }

  @publish(own)
  @tally.heartbeats
}

// Starts again from what it saved: its own heartbeat, pledges, floor and timeouts, and the number
// of each robot's newest heartbeat. It accuses itself, so the restart counts even if nobody missed
// one.
pub fn Robot.restart(edit self, now: Duration) {
  claim @own().vote == old @own().vote and @own().plan == old @own().plan
  claim @own().accusations
    == (old @own().accusations).with_item_at(@id, old @own().accusations[@id] + 1)
  claim every author, each in @tally.heartbeats {
    author == @id or each.value == heartbeat.blank(@watches.size)
  }

  claim @excused == old @excused and @floor == old @floor
  claim @own().sequence == old @own().sequence
  claim @own().restarts == old @own().restarts + 1 and @own().started_at == now

  // It keeps its timeouts, and blames nobody for the time that it was down.
  claim every other, watch in old @watches {
    is_fresh(@watches[other], watch.timeout, now) and @watches[other].sequence == watch.sequence
  }

  var own = copy @own()
  own.restarts += 1
  own.started_at = now
  own.accusations[@id] += 1
  @tally = Tally.new(@watches.size)
  @publish(own)
  for edit watch in @watches { watch.restart(now) }
}

// The robot that's launched under this one's name. It's as if this one had restarted, except that
// it wasn't there for the earlier elections, or for the mistakes that lengthened the timeouts.
pub fn Robot.spare(self, now: Duration) -> Robot {
  claim result.id == @id and result.settings == @settings and result.watches.size == @watches.size
  claim result.own().vote is none and result.own().plan is none and result.own().sits_out == 0
  claim every other, watch in @watches {
    is_fresh(result.watches[other], @settings.timeout, now)
      and result.watches[other].sequence == watch.sequence
  }

  claim every author, each in result.tally.heartbeats {
    author == @id or each.value == heartbeat.blank(@watches.size)
  }

  // The rest goes with the name.
  claim result.own().accusations
    == @own().accusations.with_item_at(@id, @own().accusations[@id] + 1)
  claim result.excused == @excused and identical(result.pledges, @pledges)
  claim result.floor == @floor
  claim result.own().sequence == @own().sequence
  claim result.own().restarts == @own().restarts + 1 and result.own().started_at == now

  var spare = copy self
  spare.restart(now)
  spare.publish(Heartbeat { ..spare.own(), vote: none, plan: none, sits_out: 0 })
  spare.watches = @watches.map(watch => watch.for_spare(@settings.timeout, now))
  spare
}

fn Robot.follow_or_sit_out(edit self, plan: Candidacy) {
  if plan.term < @floor {
    @publish(Heartbeat { ..@own(), sits_out: @floor })
  } else {
    @publish(Heartbeat { ..@own(), plan })
    @floor = plan.term
  }
}

fn Robot.pledge(edit self, bid: Candidacy) {
  @pledges[bid.term] = bid.candidate
  @floor = bid.term
}

// Whether its name has backed another candidate in this term, or has already won it. Only a spare
// meets this, since any other robot's latest vote keeps it out of those terms.
fn Robot.breaks_pledge(self, vote: Candidacy) -> Bool {
  @pledges.get(vote.term) is some(backed) and (backed != vote.candidate or backed == @id)
}

// This isn't the same as hearing no majority, which is true of every robot that has just started.
fn Robot.is_half_overdue(self) -> Bool {
  2 * @watches.count(watch => watch.state is :overdue) >= @watches.size
}

// Whether this heartbeat's author restarted while the robot was waiting for it. A robot forgets the
// others' restarts when it restarts itself, so their number alone would make an old one look new.
fn Robot.is_news_of_restart(self, author: RobotId, heard: Heartbeat) -> Bool {
  heard.restarts > @tally.heartbeats[author].restarts and heard.started_at > @own().started_at
}

// Accusations only leave with a heartbeat, so it's enough to do this before hearing or sending one.
// But a restart begins new deadlines, so a driver also has to call this whenever the robot stops.
pub fn Robot.accuse_the_late(edit self, now: Duration) {
  claim knows_the_same_of_others(old self, self)
  claim accused_the_late(old self, self, now)
  claim moved_past_deadlines(old self, self, now)
  claim @own() == Heartbeat { ..old @own(), accusations: @own().accusations }

  // It raises no count more than the margin above any other, and excuses nothing short of that.
  claim every accused, count in @tally.counts {
    if @settings.margin is some(margin) {
      known = (old @tally).counts
      (count == known[accused] or every other in known { count <= other + margin })
        and (@excused[accused] == (old @excused)[accused]
          or any other in known { count >= other + margin })
    } else {
      @excused[accused] == (old @excused)[accused]
    }
  }

  // No margin shields the favorite: if it falls silent, its count rises.
  claim every favorite in 0..@watches.size {
    if favorite == (old self).preferred()
        and not takes_the_blame(old self)
        and missed_by(old self, favorite, now) > 0 {
      @tally.counts[favorite] > (old @tally).counts[favorite]
    }
  }

  spec start = self
  blames_itself = @settings.when_cut_off is :accuse_self and not @hears_majority()
  ceiling = @ceiling()
  for other in 0..@watches.size {
    invariant counts_follow(start, self)
    invariant @own() == Heartbeat { ..start.own(), accusations: @own().accusations }
    invariant every each in other..@watches.size { @watches[each] == start.watches[each] }
    invariant every each in 0..@watches.size {
      if blames_itself and each == @id {
        is_settled(start, self, each, missed_by_first(start, other, now), ceiling)
      } else if not blames_itself and each < other {
        is_settled(start, self, each, missed_by(start, each, now), ceiling)
      } else {
        is_settled(start, self, each, 0, ceiling)
      }
    }

    if other == @id { continue }
    missed = @watches[other].expire(now)
    if missed > 0 {
      @accuse(if blames_itself { @id } else { other }, missed, ceiling)
    }
  }
}

fn Robot.accuse_the_cut_off(edit self, authors: [RobotId]) {
  proved require every author in authors {
    author < @watches.size and authors.count(each => each == author) == 1
  }

  claim only_accused(old self, self)
  claim every each in 0..@watches.size {
    due = Int(authors.has(each) and has_margin_and_accuses_self(self) and hears_enough(self))
    is_settled(old self, self, each, due, ceiling_of(old self))
  }

  if authors.is_empty() or not @settings.reports_cut_off() or not @hears_majority() { return }

  ceiling = @ceiling()
  for done, author in authors {
    invariant only_accused(old self, self)
    invariant every each in 0..@watches.size {
      is_settled(old self, self, each, Int(authors[..done].has(each)), ceiling)
    }

    @accuse(author, 1, ceiling)
  }
}

// The highest that it may now raise a count, if there's a margin.
fn Robot.ceiling(self) -> Int? {
  claim result == ceiling_of(self)

  margin = try @settings.margin
  @tally.counts[@preferred()] + margin
}

// Makes as many of these accusations as fit under the ceiling, and excuses the rest for good.
fn Robot.accuse(edit self, accused: RobotId, times: Size, ceiling: Int?) {
  claim only_accused(old self, self)
  claim every each in 0..@watches.size {
    is_settled(old self, self, each, if each == accused { times } else { 0 }, ceiling)
  }

  made = if ceiling is some(highest) {
    (highest - @tally.counts[accused]).clamp(0, times)
  } else {
    times
  }

  @excused[accused] += times - made
  if made == 0 { return }

  var own = copy @own()
  own.accusations[accused] += made
  @publish(own)
}

fn Robot.publish(edit self, take own: Heartbeat) { @tally.put(@id, Frozen.of(own)) }

pub spec fn newer(held: Frozen<Heartbeat>, heard: Frozen<Heartbeat>) -> Frozen<Heartbeat> {
  if heard.sequence > held.sequence { heard } else { held }
}

// This robot's name has voted for the bid, and is pledged to it.
pub spec fn backs(robot: Robot, bid: Candidacy) -> Bool {
  robot.pledges.get(bid.term) == bid.candidate
}

pub spec fn keeps_pledges(before: Robot, after: Robot) -> Bool {
  every term, candidate in before.pledges { after.pledges.get(term) == candidate }
}

// Its floor hasn't fallen, and it has cast no vote and taken up no plan below it.
pub spec fn keeps_to_floor(before: Robot, after: Robot) -> Bool {
  after.floor >= before.floor
    and (if after.own().vote is some(vote) {
      before.own().vote == vote or vote.term >= before.floor
    })
    and (if after.own().plan is some(plan) {
      before.own().plan == plan or plan.term >= before.floor
    })
}

// A vote for another is pledged. A bid that the robot could still win is in an unpledged term, and
// isn't below its floor.
pub spec fn is_vote_in_order(robot: Robot) -> Bool {
  vote = robot.own().vote else return true
  if vote.candidate != robot.id {
    backs(robot, vote)
  } else {
    vote.term <= term_of(robot.own().plan)
      or (not robot.pledges.has(vote.term) and vote.term >= robot.floor)
  }
}

pub spec fn knows_the_same_of_others(before: Robot, after: Robot) -> Bool {
  every author, held in before.tally.heartbeats {
    author == before.id or after.tally.heartbeats.get(author) == held
  }
}

// Nothing has changed but its own accusations, and its counts have risen by just those.
spec fn only_accused(before: Robot, after: Robot) -> Bool {
  knows_the_same_of_others(before, after)
    and after.watches == before.watches
    and after.own() == Heartbeat { ..before.own(), accusations: after.own().accusations }
    and counts_follow(before, after)
}

spec fn counts_follow(before: Robot, after: Robot) -> Bool {
  every accused in 0..before.watches.size {
    known_count(after, accused) - known_count(before, accused)
      == made_by(after, accused) - made_by(before, accused)
  }
}

pub spec fn is_fresh(watch: Watch, timeout: Duration, now: Duration) -> Bool {
  watch.timeout == timeout and watch.deadline == now + timeout and watch.state is :unheard
}

pub spec fn moved_past_deadlines(before: Robot, after: Robot, now: Duration) -> Bool {
  every other, watch in before.watches {
    after.watches.get(other) is some(moved)
      and if other == before.id { moved == watch } else { is_expired(watch, moved, now) }
  }
}

pub spec fn is_news(robot: Robot, author: Int, heard: Heartbeat) -> Bool {
  author != robot.id
    and robot.tally.heartbeats.get(author) is some(held)
    and heard.sequence > held.sequence
}

pub spec fn is_sign_of_life(robot: Robot, author: Int, heard: Heartbeat) -> Bool {
  author != robot.id
    and robot.watches.get(author) is some(watch)
    and heard.sequence > watch.sequence
}

// A new heartbeat starts a new timeout, which is a step longer if it shows up a mistake.
pub spec fn is_renewed(
  before: Robot,
  author: Int,
  heard: Heartbeat,
  after: Watch,
  now: Duration,
) -> Bool {
  watch = before.watches.get(author) else return false
  held = before.tally.heartbeats.get(author) else return false
  was_late = watch.state is :overdue or now > watch.deadline
  ran_all_along = heard.restarts <= held.restarts or heard.started_at <= before.own().started_at
  after.state is :on_time
    and after.sequence == heard.sequence
    and after.deadline == now + after.timeout
    and after.timeout
      == if was_late and ran_all_along {
        watch.timeout + before.settings.timeout_step
      } else {
        watch.timeout
      }
}

// The robot has made or excused exactly one accusation for each deadline that had passed, and no
// others. All were held to the ceiling that it had beforehand.
pub spec fn accused_the_late(before: Robot, after: Robot, now: Duration) -> Bool {
  every accused in 0..before.watches.size {
    is_settled(before, after, accused, accusations_due(before, accused, now), ceiling_of(before))
  }
}

// Beyond what its deadlines called for, it has made or excused one accusation for each new cut-off
// heartbeat, and no others. Each was made if it fit, by the counts that it had after the packet.
pub spec fn accused_on_hearing(
  before: Robot,
  after: Robot,
  packet: [Frozen<Heartbeat>],
  now: Duration,
) -> Bool {
  every accused, heard in packet {
    due = Int(
      has_margin_and_accuses_self(before)
        and heard.is_cut_off
        and is_sign_of_life(before, accused, heard.value)
        and hears_enough(after)
    )
    made = made_beyond_deadlines(before, after, accused, now)
    made == (if fits_after_packet(before, after, accused, now) { due } else { 0 })
      and made_by(after, accused) + excused_by(after, accused)
        == made_by(before, accused)
          + excused_by(before, accused)
          + accusations_due(before, accused, now)
          + due
  }
}

pub spec fn made_beyond_deadlines(before: Robot, after: Robot, accused: Int, now: Duration) -> Int {
  made_by(after, accused) - made_by(before, accused) - accusations_allowed(before, accused, now)
}

// One more accusation wouldn't take this count more than the margin above any other.
pub spec fn fits_after_packet(before: Robot, after: Robot, accused: Int, now: Duration) -> Bool {
  every other in 0..before.watches.size {
    count_after_packet(before, after, accused, now)
      < count_after_packet(before, after, other, now) + (before.settings.margin else 0)
  }
}

// A count as the robot knew it once it had taken in a packet, and before it accused the cut-off.
pub spec fn count_after_packet(before: Robot, after: Robot, accused: Int, now: Duration) -> Int {
  known_count(after, accused) - made_beyond_deadlines(before, after, accused, now)
}

pub spec fn has_margin_and_accuses_self(robot: Robot) -> Bool {
  robot.settings.margin is not none and robot.settings.when_cut_off is :accuse_self
}

// Of the accusations that were due against one robot, those that fit were made, and the rest
// excused.
pub spec fn is_settled(before: Robot, after: Robot, accused: Int, due: Int, ceiling: Int?) -> Bool {
  made = that_fit(due, known_count(before, accused), ceiling)
  made_by(after, accused) == made_by(before, accused) + made
    and excused_by(after, accused) == excused_by(before, accused) + due - made
}

pub spec fn that_fit(due: Int, count: Int, ceiling: Int?) -> Int {
  highest = ceiling else return due
  if count + due <= highest { due } else if count < highest { highest - count } else { 0 }
}

pub spec fn ceiling_of(robot: Robot) -> Int? {
  (try robot.tally.counts.min()) + (try robot.settings.margin)
}

pub spec fn known_count(robot: Robot, accused: Int) -> Int {
  robot.tally.counts.get(accused) else 0
}

pub spec fn made_by(robot: Robot, accused: Int) -> Int {
  robot.own().accusations.get(accused) else 0
}

pub spec fn excused_by(robot: Robot, accused: Int) -> Int { robot.excused.get(accused) else 0 }

// How many accusations against one robot its deadlines call for, and its ceiling has room for.
pub spec fn accusations_allowed(robot: Robot, accused: Int, now: Duration) -> Int {
  that_fit(accusations_due(robot, accused, now), known_count(robot, accused), ceiling_of(robot))
}

// Each is against the robot that missed it, unless this one is cut off and set to accuse itself.
pub spec fn accusations_due(robot: Robot, accused: Int, now: Duration) -> Int {
  if not takes_the_blame(robot) {
    missed_by(robot, accused, now)
  } else if accused == robot.id {
    missed_by_first(robot, robot.watches.size, now)
  } else {
    0
  }
}

pub spec fn takes_the_blame(robot: Robot) -> Bool {
  robot.settings.when_cut_off is :accuse_self and not hears_enough(robot)
}

// It hears a majority of the fleet, counting itself.
pub spec fn hears_enough(robot: Robot) -> Bool {
  2 * (1 + robot.watches.count(watch => watch.state is :on_time)) > robot.watches.size
}

// How many of this robot's deadlines the other has missed, and hasn't yet been accused for.
pub spec fn missed_by(robot: Robot, other: Int, now: Duration) -> Int {
  watch = robot.watches.get(other) else return 0
  if other == robot.id { 0 } else { deadlines_missed(watch, now) }
}

// The same, added up over the first `count` robots.
pub spec fn missed_by_first(robot: Robot, count: Int, now: Duration) -> Int {
  claim result >= 0

  if count <= 0 {
    0
  } else {
    missed_by_first(robot, count - 1, now) + missed_by(robot, count - 1, now)
  }
}
