// Lemmas about merged questions.
part of state

proof fn repeats_are_listed(db: State, id: Text) {
  claim db.repeats_of(id).strictly_sorted((a, b) => a < b)
  claim every other: Text {
    db.repeats_of(id).has(other) == (db.merged_into(other) == id)
  }
}

pub proof fn no_wording_is_older(db: State, id: Text) {
  claim db.is_wording_of(db.oldest_wording(id), id)
  claim every other: Text {
    if db.is_wording_of(other, id) { db.oldest_wording(id) <= other }
  }

  repeats_are_listed(db, id)
}

// Everyone who backs any of a question's wordings is among its backers, and only once.
pub proof fn people_are_listed(db: State, id: Text) {
  claim db.question_backers(id).strictly_sorted((a, b) => a < b)
  claim every person: Text {
    db.question_backers(id).has(person) == db.backs_question(person, id)
  }
}

pub proof fn repeats_line_up(a: State, b: State, id: Text) {
  require every other: Text { a.merged_into(other) == b.merged_into(other) }
  claim a.repeats_of(id) == b.repeats_of(id) and a.oldest_wording(id) == b.oldest_wording(id)

  repeats_are_listed(a, id)
  repeats_are_listed(b, id)
  same_members_sorted(a.repeats_of(id), b.repeats_of(id), (x, y) => x < y)
}

proof fn people_line_up(a: State, b: State, id: Text) {
  require identical(a.backings, b.backings)
  require every other: Text { a.merged_into(other) == b.merged_into(other) }
  claim a.question_backers(id) == b.question_backers(id)

  people_are_listed(a, id)
  people_are_listed(b, id)
  prove every person: Text { a.backs_question(person, id) == b.backs_question(person, id) }
  same_members_sorted(a.question_backers(id), b.question_backers(id), (x, y) => x < y)
}

// Every wording's question has the same status in both, and an answered one has the same lead too.
spec fn State.is_regrouped_as(self, other: State, code: Str) -> Bool {
  identical(@backings, other.backings) and every id: Text {
    @status_in(code, @lead_of(id)) == other.status_in(code, other.lead_of(id))
      and (@status_in(code, @lead_of(id)) != :answered or @lead_of(id) == other.lead_of(id))
  }
}

proof fn regrouping_is_free(a: State, b: State) {
  require every code: Text { a.is_regrouped_as(b, code) }
  claim every code: Text {
    every person: Text {
      a.answers_had(code, person) == b.answers_had(code, person)
        and a.takes_part(code, person) == b.takes_part(code, person)
    }
  } by {
    picks_remain(a, b, code, person)
    picks_remain(b, a, code, person)
    answers_are_listed(a, code, person)
    answers_are_listed(b, code, person)
    prove every id: Text {
      a.answered_picks(code, person).has(id) == b.answered_picks(code, person).has(id)
    }

    same_members_sorted(
      a.answered_picks(code, person),
      b.answered_picks(code, person),
      (x, y) => x < y,
    )
  }
}

proof fn picks_remain(a: State, b: State, code: Str, person: Text) {
  require a.is_regrouped_as(b, code)
  claim if a.takes_part(code, person) { b.takes_part(code, person) }
  claim every id: Text {
    if a.status_in(code, id) == :answered and a.backs_question(person, id) {
      b.status_in(code, id) == :answered and b.backs_question(person, id)
    }
  }

  prove every id: Text {
    if a.backs_wording(person, id) { b.backs_question(person, b.lead_of(id)) }
  }
}

spec fn State.answered_picks(self, code: Str, person: Text) -> [Text] {
  @rows_of(code)
    .filter(row => row.1.status is :answered and @backs_question(person, row.0))
    .map(row => row.0)
}

proof fn answers_are_listed(db: State, code: Str, person: Text) {
  spec picks = db.answered_picks(code, person)

  claim picks.size == db.answers_had(code, person) and picks.strictly_sorted((x, y) => x < y)
  claim every id: Text {
    picks.has(id) == (db.status_in(code, id) == :answered and db.backs_question(person, id))
  }

  rows_are_listed(db, code)
}
