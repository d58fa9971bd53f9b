// Lemmas for the claims in stage.stet.
part of state

proof fn the_stage_is_empty(db: State, code: Str) {
  require db.count_where(it => it.holds_the_stage(code)) == 0
  claim every id: Text { not db.is_on_stage(code, id) }

  staged = db.questions.contents().filter((_, it) => it.holds_the_stage(code))
  prove every id: Text { not db.is_on_stage(code, id) } by { prove not staged.has(id) }
}

proof fn the_stage_gains_one(before: State, after: State, code: Str, id: Text) {
  require before.count_where(it => it.holds_the_stage(code)) == 0
  require every other: Text {
    other == id or not after.is_on_stage(code, other) or before.is_on_stage(code, other)
  }

  claim after.count_where(it => it.holds_the_stage(code)) <= 1

  the_stage_is_empty(before, code)
  now = after.questions.contents().filter((_, it) => it.holds_the_stage(code))
  prove every other in now.keys() { other == id }
  pigeonhole(now.keys(), it => it, [id])
}

pub proof fn forecast_matches_rows(
  db: State,
  later: State,
  code: Str,
  ballots: [Ballot],
  forecast: [Ballot],
) {
  require db.has_ballots(code, ballots) and later.is_after_the_answer(db, code)
  require forecast.size == ballots.size
    and every i, it in forecast { it == ballots[i].after_the_answer() }
  claim later.has_ballots(code, forecast)

  rows_line_up(db, later, code)
  rows_are_listed(db, code)
  rows_are_listed(later, code)
  prove every i, row in db.rows_of(code) { db.status_in(code, row.0) == ballots[i].status }
  prove every row in later.rows_of(code) { later.status_in(code, row.0) == row.1.status }
  prove every it in ballots {
    later.oldest_wording(it.id) == db.oldest_wording(it.id)
      and later.question_backers(it.id) == db.question_backers(it.id)
  } by {
    repeats_line_up(db, later, it.id)
    people_line_up(db, later, it.id)
  }
}

pub proof fn forecast_finds_the_next(
  db: State,
  code: Str,
  ballots: [Ballot],
  forecast: [Ballot],
  ranked: Queue,
) {
  require db.has_ballots(code, ballots) and identical(ranked, ranking.rank(forecast))
  require forecast.size == ballots.size
    and every i, it in forecast { it == ballots[i].after_the_answer() }
  claim every later: State {
    if later.is_after_the_answer(db, code) {
      every id: Text {
        later.is_next(code, id) == (ranked.places.first()?.ballot.id == id)
      }
    }
  } by {
    forecast_matches_rows(db, later, code, ballots, forecast)
    queue_matches_rows(later, code, forecast, ranked)
    first_is_next(later, code, ranked)
  }
}

// Going on stage charges nobody, so the question that was next still comes before all that wait.
proof fn starting_is_free(before: State, after: State, code: Str, id: Text) {
  require before.is_next(code, id) and identical(before.backings, after.backings)
  require every other: Text {
    before.merged_into(other) == after.merged_into(other)
      and after.status_in(code, other)
        == if other == id { some(Status.on_stage) } else { before.status_in(code, other) }
  }

  claim any whole: Integer {
    after.is_exact(code, whole.value()) and after.comes_first(code, id, whole.value())
  }

  prove every person: Text {
    before.answers_had(code, person) == after.answers_had(code, person)
  } by {
    answers_are_listed(before, code, person)
    answers_are_listed(after, code, person)
    prove every other: Text {
      before.answered_picks(code, person).has(other)
        == after.answered_picks(code, person).has(other)
    }

    same_members_sorted(
      before.answered_picks(code, person),
      after.answered_picks(code, person),
      (x, y) => x < y,
    )
  }

  prove every other: Text {
    before.oldest_wording(other) == after.oldest_wording(other)
      and before.question_backers(other) == after.question_backers(other)
  } by {
    repeats_line_up(before, after, other)
    people_line_up(before, after, other)
  }

  prove every other: Text {
    every whole: Int {
      before.weight(code, other, whole) == after.weight(code, other, whole)
    }
  }

  prove every other: Text {
    if after.is_waiting(code, other) { before.is_waiting(code, other) }
  } by {
    prove (after.status_in(code, other) == :waiting) == after.is_waiting(code, other)
  }

  prove every whole: Integer {
    if before.is_exact(code, whole.value()) and before.comes_first(code, id, whole.value()) {
      after.is_exact(code, whole.value()) and after.comes_first(code, id, whole.value())
    }
  }
}
