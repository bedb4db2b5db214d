// How a robot makes the moves that election.stet chooses.
part of robot

fn Robot.make_move(edit self, move: Move) {
  proved require is_allowed(self, move)

  claim @tally.counts == old @tally.counts

  if move is :wait { return }  // Most steps wait, and this saves copying the heartbeat.

  var own = copy @own()
  match move {
    :wait => {}
    :sit_out => own.announced_floor = @commitments.floor
    :vote(bid) => {
      own.vote = bid
      if bid.candidate != @id { @commitments.pledge(bid) }
    }
    :issue_plan(plan) => {
      own.plan = plan
      @commitments.pledge(plan)
    }
    :follow(plan) => {
      own.plan = plan
      @commitments.raise_floor(plan.term)
    }
  }

  @tally.put(@id, Frozen.of(own))
}
