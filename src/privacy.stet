// Proves that a reply doesn't say who backs a question, or who asked an unsigned one. Each function
// calls an export on two States that differ only in that, and claims that both calls end the same
// way. Nothing runs this code. Add a function here for each new export that reads those rows.
import server/backend { User }
import ./audience
import ./board
import ./hosting
import ./ranking
import ./state { State }

// A refusal could give a secret away too.
type Outcome<T, E> = replied(T) | refused(E)

fn outcome<T, E>(call: fn() -> T fails E) -> Outcome<T, E> {
  :replied(call() catch refusal { return :refused(refusal) })
}

pub fn the_board_keeps_secrets(
  a: State,
  b: State,
  ann: Text,
  bo: Text,
  code: Text,
) -> ProofOnly<Bool> fails nothing {
  proved require a.differs_in_secret(b, none, ann, bo)
  claim result

  (ours, theirs) = (a.ballots(code), b.ballots(code))
  (questions, their_questions) = (a.public_questions(code), b.public_questions(code))
  proof state.statuses_are_the_same(a, b, none, ann, bo, code)
  proof state.lists_look_alike(
    a,
    b,
    none,
    ann,
    bo,
    questions,
    their_questions,
    id => a.status_in(code, id) is some(:waiting | :on_stage | :answered),
  )
  proof state.ballots_are_traded(a, b, none, ann, bo, code, ours, theirs)
  board.a_trade_keeps_the_board(ours, theirs, ann, bo, questions)

  (first, second) = (outcome(() => board.show(a, code)), outcome(() => board.show(b, code)))
  proof_only(identical(first, second))
}

pub fn the_desk_keeps_secrets(
  a: State,
  b: State,
  user: User,
  ann: Text,
  bo: Text,
  code: Text,
) -> ProofOnly<Bool> fails nothing {
  proved require a.differs_in_secret(b, user.id, ann, bo)
  claim result

  (ours, theirs) = (a.ballots(code), b.ballots(code))
  (our_reach, their_reach) = (ranking.reach(ours), ranking.reach(theirs))
  if (
    outcome(() => a.set_aside_questions(user, code)),
    outcome(() => b.set_aside_questions(user, code)),
  ) is (:replied(x), :replied(y)) {
    proof state.statuses_are_the_same(a, b, user.id, ann, bo, code)
    proof state.lists_look_alike(
      a,
      b,
      user.id,
      ann,
      bo,
      x,
      y,
      id => a.status_in(code, id) == :set_aside,
    )
  }

  proof state.ballots_are_traded(a, b, user.id, ann, bo, code, ours, theirs)
  proof ranking.a_trade_keeps_the_reach(ours, theirs, ann, bo, our_reach, their_reach)
  (first, second) =
    (outcome(() => hosting.desk(user, a, code)), outcome(() => hosting.desk(user, b, code)))
  proof_only(identical(first, second))
}

pub fn a_seat_keeps_secrets(
  a: State,
  b: State,
  user: User,
  ann: Text,
  bo: Text,
  code: Text,
) -> ProofOnly<Bool> fails nothing {
  proved require a.differs_in_secret(b, user.id, ann, bo)
  claim result

  asked = (a.asked_by(user, code), b.asked_by(user, code))
  backed = (a.backed_by(user, code), b.backed_by(user, code))
  proof state.own_part_is_the_same(a, b, user.id, ann, bo, code)
  proof state.lists_look_alike(
    a,
    b,
    user.id,
    ann,
    bo,
    asked.0,
    asked.1,
    id => a.has_asked(user.id, code, id),
  )
  proof state.lists_look_alike(
    a,
    b,
    user.id,
    ann,
    bo,
    backed.0,
    backed.1,
    id => a.has_backed(user.id, code, id),
  )

  (first, second) =
    (outcome(() => audience.seat(user, a, code)), outcome(() => audience.seat(user, b, code)))
  proof_only(identical(first, second))
}
