// When a robot accuses, and how the margin limits that.
part of robot

// Accusations only leave with a heartbeat, so it's enough to do this before hearing or sending one.
// But a restart begins new deadlines, so a driver also has to call this whenever the robot stops.
pub fn Robot.accuse_the_late(edit self, now: Duration) {
  claim knows_the_same_of_others(old self, self)
  claim accused_the_late(old self, self, now)
  claim moved_past_deadlines(old self, self, now)
  claim @own() == Heartbeat { ..old @own(), accusations: @own().accusations }

  // It raises no count more than the margin above any other, and excuses nothing short of that.
  claim every accused, count in @tally.counts {
    if @settings.margin is some(margin) {
      known = (old @tally).counts
      (count == known[accused] or every other in known { count <= other + margin })
        and (@excused[accused] == (old @excused)[accused]
          or any other in known { count >= other + margin })
    } else {
      @excused[accused] == (old @excused)[accused]
    }
  }

  // No margin shields the favorite: if it falls silent, its count rises.
  claim every favorite in 0..@watches.size {
    if favorite == (old self).preferred()
        and not takes_the_blame(old self)
        and missed_by(old self, favorite, now) > 0 {
      @tally.counts[favorite] > (old @tally).counts[favorite]
    }
  }

  spec start = self
  blames_itself = @settings.when_cut_off is :accuse_self and not @hears_majority()
  ceiling = @ceiling()
  for other in 0..@watches.size {
    invariant counts_follow(start, self)
    invariant @own() == Heartbeat { ..start.own(), accusations: @own().accusations }
    invariant every each in other..@watches.size { @watches[each] == start.watches[each] }
    invariant every each in 0..@watches.size {
      if blames_itself and each == @id {
        is_settled(start, self, each, missed_by_first(start, other, now), ceiling)
      } else if not blames_itself and each < other {
        is_settled(start, self, each, missed_by(start, each, now), ceiling)
      } else {
        is_settled(start, self, each, 0, ceiling)
      }
    }

    if other == @id { continue }
    missed = @watches[other].expire(now)
    if missed > 0 {
      @accuse(if blames_itself { @id } else { other }, missed, ceiling)
    }
  }
}

fn Robot.accuse_the_cut_off(edit self, authors: [RobotId]) {
  proved require every author in authors {
    author < @watches.size and authors.count(each => each == author) == 1
  }

  claim only_accused(old self, self)
  claim every each in 0..@watches.size {
    due = Int(authors.has(each) and has_margin_and_accuses_self(self) and hears_enough(self))
    is_settled(old self, self, each, due, ceiling_of(old self))
  }

  if authors.is_empty() or not @settings.reports_cut_off() or not @hears_majority() { return }

  ceiling = @ceiling()
  for done, author in authors {
    invariant only_accused(old self, self)
    invariant every each in 0..@watches.size {
      is_settled(old self, self, each, Int(authors[..done].has(each)), ceiling)
    }

    @accuse(author, 1, ceiling)
  }
}

// The highest that it may now raise a count, if there's a margin.
fn Robot.ceiling(self) -> Int? {
  claim result == ceiling_of(self)

  margin = try @settings.margin
  @tally.counts[@preferred()] + margin
}

// Makes as many of these accusations as fit under the ceiling, and excuses the rest for good.
fn Robot.accuse(edit self, accused: RobotId, times: Size, ceiling: Int?) {
  claim only_accused(old self, self)
  claim every each in 0..@watches.size {
    is_settled(old self, self, each, if each == accused { times } else { 0 }, ceiling)
  }

  made = if ceiling is some(highest) {
    (highest - @tally.counts[accused]).clamp(0, times)
  } else {
    times
  }

  @excused[accused] += times - made
  if made == 0 { return }

  var own = copy @own()
  own.accusations[accused] += made
  @publish(own)
}
