// Lemmas that carry what's proved about ballots over to the saved rows.
part of state

pub proof fn rows_are_listed(db: State, code: Str) {
  claim db.rows_of(code).strictly_sorted((a, b) => a.0 < b.0)
  claim every (id, it) in db.rows_of(code) {
    db.questions.row(id) == it and it.talk == code and it.lead is none
  }

  claim every id: Text {
    if db.status_in(code, id) is not none { db.rows_of(code).any(row => row.0 == id) }
  }
}

proof fn backers_are_counted(db: State, id: Text) {
  spec rows = db.backings.all().under(id).plan.rows

  require db.repeats_of(id).is_empty()

  claim rows.size() == db.question_backers(id).size

  repeats_are_listed(db, id)
  people_are_listed(db, id)
  prove every key in rows.keys() { key.0 == id and db.backs_wording(key.1, id) }
  prove every person in db.question_backers(id) { rows.keys().has((id, person)) }
  pigeonhole(rows.keys(), key => key.1, db.question_backers(id))
  pigeonhole(db.question_backers(id), person => (id, person), rows.keys())
}

proof fn people_count_once(db: State, id: Text, person: Text) {
  claim db.question_backers(id).count(p => p == person) == Int(db.backs_question(person, id))

  people_are_listed(db, id)
  ranking.counts_once(db.question_backers(id), person)
}

proof fn answers_match(db: State, rows: [(Text, Question)], ballots: [Ballot], person: Text) {
  require ballots.size == rows.size
  require every i, ballot in ballots {
    ballot.id == rows[i].0
      and ballot.status == rows[i].1.status
      and ballot.people() == db.question_backers(ballot.id)
  }

  claim ranking.answers_for(ballots, person)
    == rows.count(row => row.1.status is :answered and db.backs_question(person, row.0))

  if rows.size > 0 {
    last = rows.size - 1
    people_count_once(db, ballots[last].id, person)
    answers_match(db, rows[..last], ballots[..last], person)
  }
}

pub proof fn ballots_match_rows(db: State, code: Str, ballots: [Ballot], whole: Int) {
  require db.has_ballots(code, ballots)
  claim every person: Text {
    ranking.answers_for(ballots, person) == db.answers_had(code, person)
  }

  claim every it in ballots {
    ranking.weight_of(ballots, it.people(), whole) == db.weight(code, it.id, whole)
  }

  claim every it in ballots { db.status_in(code, it.id) == it.status }
  claim every it in ballots { (it.status is :waiting) == db.is_waiting(code, it.id) }
  claim every id: Text {
    if db.is_waiting(code, id) { ballots.any(it => it.id == id) }
  }

  rows_are_listed(db, code)
  prove every person: Text {
    ranking.answers_for(ballots, person) == db.answers_had(code, person)
  } by {
    answers_match(db, db.rows_of(code), ballots, person)
  }
}

// No two questions share a wording, so a tie always has a winner.
proof fn ages_differ(db: State, code: Str, ballots: [Ballot]) {
  require db.has_ballots(code, ballots)
  claim ballots.all_distinct(it => it.oldest)

  rows_are_listed(db, code)
  prove ballots.all_distinct(it => it.id)
  prove every it in ballots { db.merged_into(it.id) is none }
  prove every it in ballots { db.lead_of(it.oldest) == it.id } by { no_wording_is_older(db, it.id) }
}

pub proof fn queue_matches_rows(db: State, code: Str, ballots: [Ballot], queue: Queue) {
  require db.has_ballots(code, ballots) and identical(queue, ranking.rank(ballots))
  claim db.has_queue(code, queue)

  whole = queue.scale.whole.value()
  ballots_match_rows(db, code, ballots, whole)
  ages_differ(db, code, ballots)
  prove ballots.filter(it => it.status is :waiting).all_distinct(it => it.oldest)
  permutation_distinct(
    queue.places.map(it => it.ballot),
    ballots.filter(it => it.status is :waiting),
    it => it.oldest,
  )
  prove queue.places.all_distinct(it => it.ballot.oldest)
  prove db.is_exact(code, whole)
  prove every it in queue.places { ballots.has(it.ballot) and it.ballot.status is :waiting }
  prove every it in queue.places { it.ballot.people() == db.question_backers(it.ballot.id) }
  prove every it in queue.places {
    it.unserved_backers == db.unserved_backers(code, it.ballot.id)
  }

  prove every it in queue.places {
    db.is_waiting(code, it.ballot.id) and it.weight.value() == db.weight(code, it.ballot.id, whole)
  }

  prove every id: Text {
    if db.is_waiting(code, id) { queue.places.any(it => it.ballot.id == id) }
  }
}

pub proof fn first_is_next(db: State, code: Str, queue: Queue) {
  require db.has_queue(code, queue)
  claim every id: Text {
    (queue.places.first()?.ballot.id == id) == db.is_next(code, id)
  }

  whole = queue.scale.whole.value()
  if queue.places.first() is some(first) {
    prove db.comes_first(code, first.ballot.id, whole)
    prove db.is_next(code, first.ballot.id)
    prove every id: Text {
      every scale: Integer {
        if db.is_waiting(code, id)
            and db.is_exact(code, scale.value())
            and db.comes_first(code, id, scale.value()) {
          id == first.ballot.id
        }
      }
    } by {
      only_one_comes_first(db, code, first.ballot.id, whole, id, scale.value())
    }
  }
}

// The same question comes first on every exact scale.
proof fn only_one_comes_first(db: State, code: Str, a: Text, a_whole: Int, b: Text, b_whole: Int) {
  require db.is_waiting(code, a) and db.is_exact(code, a_whole) and db.comes_first(code, a, a_whole)
  require db.is_waiting(code, b) and db.is_exact(code, b_whole) and db.comes_first(code, b, b_whole)
  claim a == b

  scales_agree(db, code, db.question_backers(a), a_whole, b_whole)
  scales_agree(db, code, db.question_backers(b), a_whole, b_whole)
  scaling_keeps_order(db.weight(code, b, a_whole), db.weight(code, a, a_whole), b_whole)
  scaling_keeps_order(db.weight(code, a, b_whole), db.weight(code, b, b_whole), a_whole)
}

proof fn scales_agree(db: State, code: Str, people: [Text], a: Int, b: Int) {
  require db.is_exact(code, a) and db.is_exact(code, b)
  claim people.sum(person => a / (db.answers_had(code, person) + 1)) * b
    == people.sum(person => b / (db.answers_had(code, person) + 1)) * a

  if people.size > 0 {
    shares_agree(db.answers_had(code, people[0]) + 1, a, b)
    scales_agree(db, code, people[1..], a, b)
  }
}

proof fn shares_agree(parts: Int, a: Int, b: Int) {
  require parts > 0 and a > 0 and b > 0 and a % parts == 0 and b % parts == 0
  claim (a / parts) * b == (b / parts) * a

  prove a == (a / parts) * parts and b == (b / parts) * parts
}

pub proof fn reach_matches_rows(db: State, code: Str, ballots: [Ballot], reach: Reach) {
  require db.has_ballots(code, ballots)
  claim every room: List<Text> {
    if ranking.is_room(ballots, room) and reach.counts(ballots, room) {
      db.has_room(code, room) and db.has_reach(code, room, reach)
    }
  }

  ballots_match_rows(db, code, ballots, 1)
  prove every person: Text {
    ballots.any(it => it.people().has(person)) == db.takes_part(code, person)
      and ranking.is_still_hoping(ballots, person) == db.is_still_hoping(code, person)
  } by {
    picks_match_rows(db, code, ballots, person)
  }
}

proof fn picks_match_rows(db: State, code: Str, ballots: [Ballot], person: Text) {
  require db.has_ballots(code, ballots)
  claim ballots.any(it => it.people().has(person)) == db.takes_part(code, person)
  claim ranking.is_still_hoping(ballots, person) == db.is_still_hoping(code, person)

  rows_are_listed(db, code)
  prove every it in ballots { db.status_in(code, it.id) == it.status }

  prove every id: Text {
    if db.status_in(code, id) is not none { ballots.any(it => it.id == id) }
  }

  prove every it in ballots { it.people().has(person) == db.backs_question(person, it.id) } by {
    people_are_listed(db, it.id)
  }
}

// Two States that have the same questions in a talk list them in the same order.
pub proof fn rows_line_up(a: State, b: State, code: Str) {
  require every id: Text {
    (a.status_in(code, id) is none) == (b.status_in(code, id) is none)
  }

  claim a.rows_of(code).size == b.rows_of(code).size
  claim every i, row in a.rows_of(code) { row.0 == b.rows_of(code)[i].0 }

  ids_are_listed(a, code)
  ids_are_listed(b, code)
  same_members_sorted(a.ids_in(code), b.ids_in(code), (x, y) => x < y)
}

spec fn State.ids_in(self, code: Str) -> [Text] { @rows_of(code).map(row => row.0) }

proof fn ids_are_listed(db: State, code: Str) {
  claim db.ids_in(code).strictly_sorted((x, y) => x < y)
  claim every id: Text {
    db.ids_in(code).has(id) == (db.status_in(code, id) is not none)
  }

  rows_are_listed(db, code)
}

proof fn a_newcomer_has_none(db: State, person: Text, code: Text) {
  spec is_newcomer = every id: Text { not db.has_asked(person, code, id) }
  claim if is_newcomer {
    db.count_where(it => it.talk == code and it.asker_id == person) == 0
  }

  theirs = db.questions.contents().filter((_, it) => it.talk == code and it.asker_id == person)
  if theirs.size() > 0 { prove db.has_asked(person, code, theirs.keys()[0]) }
}
