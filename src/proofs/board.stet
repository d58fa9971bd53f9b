// Lemmas for the claims in board.stet.
part of board

proof fn shown_queue_matches_rows(
  db: State,
  code: Str,
  ranked: ranking.Queue,
  questions: [ShownQuestion],
  queue: [Queued],
) {
  require db.has_queue(code, ranked) and every it in questions { db.shows(code, it) }
  require queue.size == ranked.places.size and describes(queue, ranked, questions)
  claim is_queue_of(db, code, queue, ranked.scale.whole.value())
  claim every id: Text { (queue.first()?.question.id == id) == db.is_next(code, id) }

  state.first_is_next(db, code, ranked)
}
