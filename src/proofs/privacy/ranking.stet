// Lemmas for privacy.stet: the ranking goes by how many answers each backer has had, and never by
// who they are.
part of ranking

// Two people who exchange all of their picks. If they're the same person, nothing changes.
pub data Trade { one: Text, other: Text }

// Who has this person's picks after the trade.
pub spec fn traded(person: Text, trade: Trade) -> Text {
  if person == trade.one { trade.other } else if person == trade.other { trade.one } else { person }
}

pub spec fn are_traded(a: [Ballot], b: [Ballot], trade: Trade) -> Bool {
  a.size == b.size and a.all_distinct(it => it.oldest) and every i in 0..a.size {
    a[i].id == b[i].id
      and a[i].oldest == b[i].oldest
      and a[i].status == b[i].status
      and have_traded(a[i].backers, b[i].backers, trade)
  }
}

pub spec fn have_traded(a: [Text], b: [Text], trade: Trade) -> Bool {
  a.all_distinct(it => it)
    and b.all_distinct(it => it)
    and every person in a { b.has(traded(person, trade)) }
    and every person in b { a.has(traded(person, trade)) }
}

// All that other modules can read of each place.
spec fn Queue.standings(self) -> [(Text, Integer, Int, Text)] {
  @places.map(it => (it.ballot.id, it.weight, it.unserved_backers, it.ballot.oldest))
}

pub spec fn Queue.looks_like(self, other: Queue) -> Bool {
  identical(@scale, other.scale) and @places.size == other.places.size and every i, it in @places {
    it.ballot.id == other.places[i].ballot.id
      and identical(it.weight, other.places[i].weight)
      and it.unserved_backers == other.places[i].unserved_backers
  }
}

pub proof fn a_trade_keeps_the_queue(
  a: [Ballot],
  b: [Ballot],
  trade: Trade,
  ours: Queue,
  theirs: Queue,
) {
  require are_traded(a, b, trade) and identical(ours, rank(a)) and identical(theirs, rank(b))
  claim ours.looks_like(theirs)

  prove are_traded(b, a, trade)

  a_trade_keeps_the_scale(a, b, trade, ours, theirs)
  a_trade_keeps_each_standing(a, b, trade, ours, theirs)
  a_trade_keeps_each_standing(b, a, trade, theirs, ours)
  standings_are_sorted(a, ours)
  standings_are_sorted(b, theirs)
  same_members_sorted(ours.standings(), theirs.standings(), stands_before)
  prove every i, it in ours.standings() { identical(it, theirs.standings()[i]) }
}

spec fn stands_before(a: (Text, Integer, Int, Text), b: (Text, Integer, Int, Text)) -> Bool {
  a.1.value() > b.1.value() or (a.1.value() == b.1.value() and a.3 < b.3)
}

proof fn standings_are_sorted(ballots: [Ballot], queue: Queue) {
  require ballots.all_distinct(it => it.oldest) and identical(queue, rank(ballots))
  claim queue.standings().strictly_sorted(stands_before)

  waiting = ballots.filter(it => it.status is :waiting)
  prove waiting.all_distinct(it => it.oldest)
  permutation_distinct(queue.places.map(it => it.ballot), waiting, it => it.oldest)
  prove queue.places.all_distinct(it => it.ballot.oldest)
}

proof fn a_trade_keeps_the_scale(
  a: [Ballot],
  b: [Ballot],
  trade: Trade,
  ours: Queue,
  theirs: Queue,
) {
  require are_traded(a, b, trade) and identical(ours, rank(a)) and identical(theirs, rank(b))
  claim identical(ours.scale, theirs.scale)

  a_trade_moves_answers(a, b, trade)
  a_trade_moves_answers(b, a, trade)
  prove every person: Text { answers_for(a, person) < theirs.scale.shares.size }
  prove every person: Text { answers_for(b, person) < ours.scale.shares.size }
  prove ours.scale.shares.size == theirs.scale.shares.size
}

proof fn a_trade_keeps_each_standing(
  a: [Ballot],
  b: [Ballot],
  trade: Trade,
  ours: Queue,
  theirs: Queue,
) {
  require are_traded(a, b, trade) and identical(ours, rank(a)) and identical(theirs, rank(b))
  require identical(ours.scale, theirs.scale)
  claim every it in ours.standings() { theirs.standings().has(it) }

  a_trade_moves_answers(a, b, trade)
  prove every place in ours.places {
    theirs.standings()
      .has((place.ballot.id, place.weight, place.unserved_backers, place.ballot.oldest))
  } by {
    prove a.has(place.ballot) and place.ballot.status is :waiting
    if a.find(place.ballot) is some(i) {
      a_trade_keeps_the_weight(a, b, a[i].backers, b[i].backers, trade, ours.scale)
      prove theirs.places.map(it => it.ballot).has(b[i])
      prove theirs.places.any(it => it.ballot == b[i])
      if theirs.places.find_where(it => it.ballot == b[i]) is some(j) {
        place.weight.equals_by_value(theirs.places[j].weight)
        prove theirs.standings()[j]
          == (place.ballot.id, place.weight, place.unserved_backers, place.ballot.oldest)
      }
    }
  }
}

proof fn a_trade_keeps_the_weight(
  a: [Ballot],
  b: [Ballot],
  ours: [Text],
  theirs: [Text],
  trade: Trade,
  scale: Scale,
) {
  spec whole = scale.whole.value()

  require have_traded(ours, theirs, trade)
  require every person: Text {
    answers_for(a, person) == answers_for(b, traded(person, trade))
  }

  claim weight_of(a, ours, whole) == weight_of(b, theirs, whole)
  claim ours.count(person => answers_for(a, person) == 0)
    == theirs.count(person => answers_for(b, person) == 0)

  a_trade_permutes(ours, theirs, trade)
  moved = ours.map(it => traded(it, trade))
  prove weight_of(a, ours, whole) == weight_of(b, moved, whole)
  prove ours.count(person => answers_for(a, person) == 0)
    == moved.count(person => answers_for(b, person) == 0)
}

pub proof fn a_trade_moves_answers(a: [Ballot], b: [Ballot], trade: Trade) {
  require are_traded(a, b, trade)
  claim every person: Text {
    answers_for(a, person) == answers_for(b, traded(person, trade))
  } by {
    if a.size > 0 {
      last = a.size - 1
      a_trade_moves_answers(a[..last], b[..last], trade)
      counts_once(a[last].backers, person)
      counts_once(b[last].backers, traded(person, trade))
      prove a[last].backers.has(person) == b[last].backers.has(traded(person, trade))
    }
  }
}

pub proof fn a_trade_permutes(a: [Text], b: [Text], trade: Trade) {
  require have_traded(a, b, trade)
  claim is_permutation(a.map(it => traded(it, trade)), b)

  moved = a.map(it => traded(it, trade))
  prove moved.all_distinct(it => it)
  prove every person: Text { moved.has(person) == b.has(person) }
  prove every person: Text { moved.count_of(person) == b.count_of(person) } by {
    counts_once(moved, person)
    counts_once(b, person)
  }
}

pub proof fn a_trade_keeps_the_reach(
  a: [Ballot],
  b: [Ballot],
  trade: Trade,
  ours: Reach,
  theirs: Reach,
) {
  require are_traded(a, b, trade) and ours == reach(a) and theirs == reach(b)
  claim ours == theirs

  prove every our_room: List<Text> {
    every their_room: List<Text> {
      if is_room(a, our_room)
          and ours.counts(a, our_room)
          and is_room(b, their_room)
          and theirs.counts(b, their_room) {
        ours == theirs
      }
    }
  } by {
    a_trade_keeps_the_counts(a, b, trade, our_room, their_room, ours)
  }
}

proof fn a_trade_keeps_the_counts(
  a: [Ballot],
  b: [Ballot],
  trade: Trade,
  ours: [Text],
  theirs: [Text],
  counted: Reach,
) {
  require are_traded(a, b, trade) and is_room(a, ours) and is_room(b, theirs)
  require counted.counts(a, ours)
  claim counted.counts(b, theirs)

  a_trade_moves_answers(a, b, trade)
  prove every person: Text {
    a.any(it => it.backers.has(person)) == b.any(it => it.backers.has(traded(person, trade)))
      and is_still_hoping(a, person) == is_still_hoping(b, traded(person, trade))
  } by {
    a_trade_moves_picks(a, b, trade, person)
  }

  prove every person: Text { ours.has(person) == theirs.has(traded(person, trade)) }
  a_trade_permutes(ours, theirs, trade)
  prove counted.counts(b, ours.map(it => traded(it, trade)))
}

proof fn a_trade_moves_picks(a: [Ballot], b: [Ballot], trade: Trade, person: Text) {
  spec other = traded(person, trade)

  require are_traded(a, b, trade)

  claim a.any(it => it.backers.has(person)) == b.any(it => it.backers.has(other))
  claim is_still_hoping(a, person) == is_still_hoping(b, other)

  prove every i in 0..a.size {
    a[i].status == b[i].status and a[i].backers.has(person) == b[i].backers.has(other)
  }
}
