// What a robot keeps when it restarts, and what a spare is handed.
part of robot

// Starts again from what it saved: its own heartbeat, pledges, floor and timeouts, and the number
// of each robot's newest heartbeat. It accuses itself, so the restart counts even if nobody missed
// one.
pub fn Robot.restart(edit self, now: Duration) {
  claim @own().vote == old @own().vote and @own().plan == old @own().plan
  claim @own().accusations
    == (old @own().accusations).with_item_at(@id, old @own().accusations[@id] + 1)
  claim every author, each in @tally.heartbeats {
    author == @id or each.value == heartbeat.blank(@watches.size)
  }

  claim @excused == old @excused and @commitments.floor == old @commitments.floor
  claim @own().sequence == old @own().sequence
  claim @own().restarts == old @own().restarts + 1 and @own().started_at == now

  // It keeps its timeouts, and blames nobody for the time that it was down.
  claim every other, watch in old @watches {
    is_fresh(@watches[other], watch.timeout, now) and @watches[other].sequence == watch.sequence
  }

  var own = copy @own()
  own.restarts += 1
  own.started_at = now
  own.accusations[@id] += 1
  @tally = Tally.new(@watches.size)
  @publish(own)
  for edit watch in @watches { watch.restart(now) }
}

// The robot that's launched under this one's name. It's as if this one had restarted, except that
// it wasn't there for the earlier elections, or for the mistakes that lengthened the timeouts.
pub fn Robot.spare(self, now: Duration) -> Robot {
  claim result.id == @id and result.settings == @settings and result.watches.size == @watches.size
  claim result.own().vote is none
    and result.own().plan is none
    and result.own().announced_floor == 0
  claim every other, watch in @watches {
    is_fresh(result.watches[other], @settings.timeout, now)
      and result.watches[other].sequence == watch.sequence
  }

  claim every author, each in result.tally.heartbeats {
    author == @id or each.value == heartbeat.blank(@watches.size)
  }

  // The rest goes with the name.
  claim result.own().accusations
    == @own().accusations.with_item_at(@id, @own().accusations[@id] + 1)
  claim result.excused == @excused and identical(result.commitments, @commitments)
  claim result.own().sequence == @own().sequence
  claim result.own().restarts == @own().restarts + 1 and result.own().started_at == now

  var spare = copy self
  spare.restart(now)
  spare.publish(Heartbeat { ..spare.own(), vote: none, plan: none, announced_floor: 0 })
  spare.watches = @watches.map(watch => watch.for_spare(@settings.timeout, now))
  spare
}
