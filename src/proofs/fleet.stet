// Lemmas that compare two lists robot by robot.
part of fleet

proof fn known_votes_were_cast(
  known: [Frozen<Heartbeat>],
  cast: [List<Candidacy>],
  bid: Candidacy,
) {
  require known.size == cast.size
  require every voter, each in known { each.vote != bid or cast[voter].has(bid) }

  claim known.count(each => each.vote == bid) <= cast.count(votes => votes.has(bid))

  if known.size > 0 { known_votes_were_cast(known[1..], cast[1..], bid) }
}

proof fn majority_lasts(before: [List<Candidacy>], after: [List<Candidacy>], bid: Candidacy) {
  require before.size == after.size
  require every voter, votes in before { not votes.has(bid) or after[voter].has(bid) }

  claim before.count(votes => votes.has(bid)) <= after.count(votes => votes.has(bid))

  if before.size > 0 { majority_lasts(before[1..], after[1..], bid) }
}
