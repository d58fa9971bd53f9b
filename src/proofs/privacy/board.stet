// Lemmas for privacy.stet: the queue and the forecast look the same if two people trade picks.
part of board

proof fn descriptions_look_alike(
  a: ranking.Queue,
  b: ranking.Queue,
  questions: [ShownQuestion],
  ours: [Queued],
  theirs: [Queued],
) {
  require a.looks_like(b) and questions.all_distinct(it => it.id)
  require ours.size == a.places.size and describes(ours, a, questions)
  require theirs.size == b.places.size and describes(theirs, b, questions)
  claim identical(ours, theirs)

  prove every x in questions {
    every y in questions { x.id != y.id or identical(x, y) }
  }

  prove every i in 0..ours.size { identical(ours[i].question, theirs[i].question) }
  prove every i in 0..ours.size { identical(ours[i], theirs[i]) }
}

// This is code, though nothing runs it, so that its proof knows that each call returns.
pub fn a_trade_keeps_the_board(
  a: [Ballot],
  b: [Ballot],
  trade: ranking.Trade,
  questions: [ShownQuestion],
) {
  proved require ranking.are_traded(a, b, trade) and questions.all_distinct(it => it.id)
  claim identical(describe(ranking.rank(a), questions), describe(ranking.rank(b), questions))
  claim ranking.next_after_the_answer(a) == ranking.next_after_the_answer(b)

  (ours, theirs) = (ranking.rank(a), ranking.rank(b))
  (our_queue, their_queue) = (describe(ours, questions), describe(theirs, questions))
  proof ranking.a_trade_keeps_the_queue(a, b, trade, ours, theirs)
  proof descriptions_look_alike(ours, theirs, questions, our_queue, their_queue)

  (a_later, b_later) = (after_the_answer(a), after_the_answer(b))
  (ours_later, theirs_later) = (ranking.rank(a_later), ranking.rank(b_later))
  proof ranking.a_trade_keeps_the_queue(a_later, b_later, trade, ours_later, theirs_later)
}
