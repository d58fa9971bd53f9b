// Lemmas for the claims in board.stet.
part of board

proof fn shown_queue_matches_rows(
  db: State,
  code: Str,
  ranked: ranking.Queue,
  questions: [ShownQuestion],
  queue: [Queued],
) {
  require db.has_queue(code, ranked) and every it in questions { db.shows(code, it) }
  require queue.size == ranked.places.size and describes(queue, ranked, questions)
  claim is_queue_of(db, code, queue, ranked.scale.whole.value())
  claim every id: Text { (queue.first()?.question.id == id) == db.is_next(code, id) }

  state.first_is_next(db, code, ranked)
}

proof fn no_answer_changes_nothing(
  db: State,
  code: Str,
  ballots: [Ballot],
  ranked: ranking.Queue,
  queue: [Queued],
) {
  require db.has_ballots(code, ballots) and identical(ranked, ranking.rank(ballots))
  require every id: Text { db.status_in(code, id) != :on_stage }
  require queue.first()?.question.id == ranked.places.first()?.ballot.id
  claim is_forecast_of(db, code, none, queue)

  state.ballots_match_rows(db, code, ballots, 1)
  state.forecast_finds_the_next(db, code, ballots, ballots, ranked)
}

proof fn forecast_comes_true(
  db: State,
  code: Str,
  ballots: [Ballot],
  queue: [Queued],
  whole: Int,
  overtaker: ShownQuestion?,
) {
  require db.has_ballots(code, ballots) and is_queue_of(db, code, queue, whole)
  require find_overtaker(ballots, queue) returns _
  require identical(overtaker, find_overtaker(ballots, queue))
  claim is_forecast_of(db, code, overtaker, queue)
  claim if overtaker is some(it) {
    db.shows(code, it) and it.status is :waiting and queue.first()?.question.id != it.id
  }

  forecast = after_the_answer(ballots)
  ranked = ranking.rank(forecast)
  state.ballots_match_rows(db, code, ballots, 1)
  state.forecast_finds_the_next(db, code, ballots, forecast, ranked)
  prove every it in ranked.places { db.is_waiting(code, it.ballot.id) }
  if queue.first() is some(first) {
    prove db.is_waiting(code, first.question.id)
    prove ballots.any(it => it.status is :waiting)
    prove forecast.any(it => it.status is :waiting)
    prove forecast.filter(it => it.status is :waiting).size > 0
    prove ranked.places.size > 0
    prove every j in 1..queue.size {
      db.comes_before(code, queue[0].question.id, queue[j].question.id, whole)
    }

    prove every it in queue { (it.position > 1) == (it.question.id != first.question.id) }
  }

  prove tipped(overtaker, queue) == ranked.places.first()?.ballot.id
}

proof fn descriptions_look_alike(
  a: ranking.Queue,
  b: ranking.Queue,
  questions: [ShownQuestion],
  ours: [Queued],
  theirs: [Queued],
) {
  require a.looks_like(b) and questions.all_distinct(it => it.id)
  require ours.size == a.places.size and describes(ours, a, questions)
  require theirs.size == b.places.size and describes(theirs, b, questions)
  claim identical(ours, theirs)

  prove every x in questions {
    every y in questions { x.id != y.id or identical(x, y) }
  }

  prove every i in 0..ours.size { identical(ours[i].question, theirs[i].question) }
  prove every i in 0..ours.size { identical(ours[i], theirs[i]) }
}

// This is code, though nothing runs it, so that its proof knows that each call returns.
pub fn a_trade_keeps_the_board(
  a: [Ballot],
  b: [Ballot],
  trade: ranking.Trade,
  questions: [ShownQuestion],
) {
  proved require ranking.are_traded(a, b, trade) and questions.all_distinct(it => it.id)
  claim identical(describe(ranking.rank(a), questions), describe(ranking.rank(b), questions))
  claim ranking.next_after_the_answer(a) == ranking.next_after_the_answer(b)

  (ours, theirs) = (ranking.rank(a), ranking.rank(b))
  (our_queue, their_queue) = (describe(ours, questions), describe(theirs, questions))
  proof ranking.a_trade_keeps_the_queue(a, b, trade, ours, theirs)
  proof descriptions_look_alike(ours, theirs, questions, our_queue, their_queue)

  (a_later, b_later) = (after_the_answer(a), after_the_answer(b))
  (ours_later, theirs_later) = (ranking.rank(a_later), ranking.rank(b_later))
  proof ranking.a_trade_keeps_the_queue(a_later, b_later, trade, ours_later, theirs_later)
}
