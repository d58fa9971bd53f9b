// Lemmas for the claims in board.stet.
part of board

proof fn shown_queue_matches_rows(
  db: State,
  code: Str,
  ranked: ranking.Queue,
  questions: [ShownQuestion],
  queue: [Queued],
) {
  require db.has_queue(code, ranked) and every it in questions { db.shows(code, it) }
  require queue.size == ranked.places.size and describes(queue, ranked, questions)
  claim is_queue_of(db, code, queue, ranked.scale.whole.value())
  claim every id: Text { (queue.first()?.question.id == id) == db.is_next(code, id) }

  state.first_is_next(db, code, ranked)
}

proof fn no_answer_changes_nothing(
  db: State,
  code: Str,
  ballots: [Ballot],
  ranked: ranking.Queue,
  queue: [Queued],
) {
  require db.has_ballots(code, ballots) and identical(ranked, ranking.rank(ballots))
  require every id: Text { db.status_in(code, id) != :on_stage }
  require queue.first()?.question.id == ranked.places.first()?.ballot.id
  claim is_forecast_of(db, code, none, queue)

  state.ballots_match_rows(db, code, ballots, 1)
  state.forecast_finds_the_next(db, code, ballots, ballots, ranked)
}

proof fn forecast_comes_true(
  db: State,
  code: Str,
  ballots: [Ballot],
  queue: [Queued],
  whole: Int,
  overtaker: ShownQuestion?,
) {
  require db.has_ballots(code, ballots) and is_queue_of(db, code, queue, whole)
  require find_overtaker(ballots, queue) returns _
  require identical(overtaker, find_overtaker(ballots, queue))
  claim is_forecast_of(db, code, overtaker, queue)
  claim if overtaker is some(it) {
    db.shows(code, it) and it.status is :waiting and queue.first()?.question.id != it.id
  }

  forecast = after_the_answer(ballots)
  ranked = ranking.rank(forecast)
  state.ballots_match_rows(db, code, ballots, 1)
  state.forecast_finds_the_next(db, code, ballots, forecast, ranked)
  prove every it in ranked.places { db.is_waiting(code, it.ballot.id) }
  if queue.first() is some(first) {
    prove db.is_waiting(code, first.question.id)
    prove ballots.any(it => it.status is :waiting)
    prove forecast.any(it => it.status is :waiting)
    prove forecast.filter(it => it.status is :waiting).size > 0
    prove ranked.places.size > 0
    prove every j in 1..queue.size {
      db.comes_before(code, queue[0].question.id, queue[j].question.id, whole)
    }

    prove every it in queue { (it.position > 1) == (it.question.id != first.question.id) }
  }

  prove tipped(overtaker, queue) == ranked.places.first()?.ballot.id
}
