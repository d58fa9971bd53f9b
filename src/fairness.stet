// The harms that the ranking is there to prevent, stated from the audience's side.
part of ranking

// Once a faction's members have each had `had` answers, it comes behind any question whose backers
// have had none, unless it's at least `had + 1` times their number. That goes question by question,
// so it does little for unserved people who don't back each other's.
pub proof fn a_faction_waits_its_turn(ballots: [Ballot], faction: Size, others: Size, had: Size) {
  spec places = rank(ballots).places

  require faction < places.size and others < places.size
  require every person in places[faction].ballot.backers { answers_for(ballots, person) >= had }
  require every person in places[others].ballot.backers { answers_for(ballots, person) == 0 }
  require places[faction].ballot.backers.size < places[others].ballot.backers.size * (had + 1)

  claim others < faction

  whole = rank(ballots).scale.whole.value()
  served_weigh_less(ballots, places[faction].ballot.backers, whole, had)
  unserved_weigh_in_full(ballots, places[others].ballot.backers, whole)
}

// Every weight is just what it would be if a question that was set aside had never been asked.
pub proof fn setting_aside_is_free(
  older: [Ballot],
  aside: Ballot,
  newer: [Ballot],
  other: Ballot,
  whole: Int,
) {
  require aside.status is :set_aside
  claim weight_of(older + [aside] + newer, other.backers, whole)
    == weight_of(older + newer, other.backers, whole)
}

proof fn served_weigh_less(ballots: [Ballot], backers: [Text], whole: Int, had: Size) {
  require whole > 0 and every person in backers { answers_for(ballots, person) >= had }
  claim weight_of(ballots, backers, whole) * (had + 1) <= backers.size * whole

  if backers.size > 0 { served_weigh_less(ballots, backers[1..], whole, had) }
}

proof fn unserved_weigh_in_full(ballots: [Ballot], backers: [Text], whole: Int) {
  require every person in backers { answers_for(ballots, person) == 0 }
  claim weight_of(ballots, backers, whole) == backers.size * whole

  if backers.size > 0 { unserved_weigh_in_full(ballots, backers[1..], whole) }
}
