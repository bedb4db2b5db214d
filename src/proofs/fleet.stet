// Lemmas for the fleet's claims. Most compare two lists robot by robot.
part of fleet

proof fn known_votes_were_cast(known: [Frozen<Heartbeat>], robots: [Robot], bid: Candidacy) {
  require known.size == robots.size
  require every voter, each in known { each.vote != bid or backs(robots[voter], bid) }

  claim known.count(each => each.vote == bid) <= robots.count(voter => backs(voter, bid))

  if known.size > 0 { known_votes_were_cast(known[1..], robots[1..], bid) }
}

proof fn majority_lasts(before: [Robot], after: [Robot], bid: Candidacy) {
  require before.size == after.size
  require every id, voter in before { not backs(voter, bid) or backs(after[id], bid) }

  claim before.count(voter => backs(voter, bid)) <= after.count(voter => backs(voter, bid))

  if before.size > 0 { majority_lasts(before[1..], after[1..], bid) }
}
