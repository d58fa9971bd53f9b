// Proves that a reply doesn't say who backs a question, or who asked an unsigned one. Each function
// calls an export on two States that differ only in that, and claims that both calls end the same
// way. Nothing runs this code. Add a function here for each new export that reads those rows.
//
// The lemmas are in proofs/privacy/, with a file for each module whose private fields they read.
import calls { Seen }
import time
import server/backend { Tx, User }
import ./audience
import ./board
import ./hosting
import ./ranking { Status }
import ./state { AskedText, Secret, State }

// A refusal could give a secret away too.
type Outcome<T, E> = replied(T) | refused(E)

fn outcome<T, E>(call: fn() -> T fails E) -> Outcome<T, E> {
  :replied(call() catch refusal { return :refused(refusal) })
}

pub fn the_board_keeps_secrets(a: State, b: State, secret: Secret, code: Text) -> ProofOnly<Bool>
    fails nothing {
  proved require a.differs_in_secret(b, secret)
  claim result

  (ours, theirs) = (a.ballots(code), b.ballots(code))
  (questions, their_questions) = (a.public_questions(code), b.public_questions(code))
  proof state.statuses_are_the_same(a, b, secret, code)
  proof state.lists_look_alike(
    a,
    b,
    secret,
    questions,
    their_questions,
    id => a.is_public(code, id),
  )
  proof state.ballots_are_traded(a, b, secret, code, ours, theirs)
  board.a_trade_keeps_the_board(ours, theirs, secret.trade, questions)

  (first, second) = (outcome(() => board.show(a, code)), outcome(() => board.show(b, code)))
  proof_only(identical(first, second))
}

pub fn the_desk_keeps_secrets(
  a: State,
  b: State,
  user: User,
  secret: Secret,
  code: Text,
) -> ProofOnly<Bool> fails nothing {
  proved require a.differs_in_secret(b, secret) and secret.viewer == user.id
  claim result

  (ours, theirs) = (a.ballots(code), b.ballots(code))
  (our_reach, their_reach) = (ranking.reach(ours), ranking.reach(theirs))
  if (
    outcome(() => a.set_aside_questions(user, code)),
    outcome(() => b.set_aside_questions(user, code)),
  ) is (:replied(x), :replied(y)) {
    proof state.statuses_are_the_same(a, b, secret, code)
    proof state.lists_look_alike(a, b, secret, x, y, id => a.status_in(code, id) == :set_aside)
  }

  proof state.ballots_are_traded(a, b, secret, code, ours, theirs)
  proof ranking.a_trade_keeps_the_reach(ours, theirs, secret.trade, our_reach, their_reach)
  (first, second) =
    (outcome(() => hosting.desk(user, a, code)), outcome(() => hosting.desk(user, b, code)))
  proof_only(identical(first, second))
}

pub fn a_seat_keeps_secrets(
  a: State,
  b: State,
  user: User,
  secret: Secret,
  code: Text,
) -> ProofOnly<Bool> fails nothing {
  proved require a.differs_in_secret(b, secret) and secret.viewer == user.id
  claim result

  asked = (a.asked_ids(user, code), b.asked_ids(user, code))
  backed = (a.backed_ids(user, code), b.backed_ids(user, code))
  aside = (a.own_set_aside(user, code), b.own_set_aside(user, code))
  proof state.own_part_is_the_same(a, b, secret, user.id, code)
  proof same_members_sorted(asked.0, asked.1, (x, y) => x < y)
  proof same_members_sorted(backed.0, backed.1, (x, y) => x < y)
  proof state.lists_look_alike(
    a,
    b,
    secret,
    aside.0,
    aside.1,
    id => a.status_of(id) == :set_aside and a.has_part_in(user.id, code, id),
  )

  (first, second) =
    (outcome(() => audience.seat(user, a, code)), outcome(() => audience.seat(user, b, code)))
  proof_only(identical(first, second))
}

// ## Mutations

// Each call needs a State and a Tx of its own to edit.
pub fn asking_keeps_secrets(
  edit a: State,
  edit b: State,
  edit a_tx: Tx,
  edit b_tx: Tx,
  secret: Secret,
  code: Text,
  text: AskedText,
  is_signed: Bool,
) -> ProofOnly<Bool> fails nothing {
  proved require a.differs_in_secret(b, secret)
    and secret.viewer == a_tx.user_id
    and a_tx.user_id == b_tx.user_id
    and a_tx.now == b_tx.now
  claim result

  proof state.counts_are_the_same(a, b, secret, a_tx.user_id, code)
  proof state.daily_counts_are_the_same(a, b, secret, a_tx.user_id, time.date(a_tx.now))

  // The new ids are random, so they're left out.
  first = outcome(() => { _ = audience.ask(edit a, edit a_tx, code, text, is_signed) })
  second = outcome(() => { _ = audience.ask(edit b, edit b_tx, code, text, is_signed) })
  proof_only(identical(first, second))
}

pub fn backing_keeps_secrets(
  edit a: State,
  edit b: State,
  edit a_tx: Tx,
  edit b_tx: Tx,
  secret: Secret,
  id: Text,
  is_backing: Bool,
) -> ProofOnly<Bool> fails nothing {
  proved require a.differs_in_secret(b, secret)
    and secret.viewer == a_tx.user_id
    and a_tx.user_id == b_tx.user_id
  claim result

  first = outcome(() => audience.set_backing(edit a, edit a_tx, id, is_backing))
  second = outcome(() => audience.set_backing(edit b, edit b_tx, id, is_backing))
  proof_only(identical(first, second))
}

pub fn taking_back_keeps_secrets(
  edit a: State,
  edit b: State,
  edit a_tx: Tx,
  edit b_tx: Tx,
  secret: Secret,
  id: Text,
) -> ProofOnly<Bool> fails nothing {
  proved require a.differs_in_secret(b, secret)
    and secret.viewer == a_tx.user_id
    and a_tx.user_id == b_tx.user_id
  claim result

  proof state.other_backers_remain(a, b, secret, a_tx.user_id, id)
  proof state.repeats_line_up(a, b, id)
  first = outcome(() => audience.take_back(edit a, edit a_tx, id))
  second = outcome(() => audience.take_back(edit b, edit b_tx, id))
  proof_only(identical(first, second))
}

pub fn moving_keeps_secrets(
  edit a: State,
  edit b: State,
  edit a_tx: Tx,
  edit b_tx: Tx,
  secret: Secret,
  id: Text,
  from: Seen<Status>,
  to: Status,
) -> ProofOnly<Bool> fails nothing {
  proved require a.differs_in_secret(b, secret)
    and secret.viewer == a_tx.user_id
    and a_tx.user_id == b_tx.user_id
  claim result

  state.turns_are_the_same(a, b, secret, a_tx.user_id, id)
  first = outcome(() => hosting.move(edit a, edit a_tx, id, from, to))
  second = outcome(() => hosting.move(edit b, edit b_tx, id, from, to))
  proof_only(identical(first, second))
}

pub fn pressing_keeps_secrets(
  edit a: State,
  edit b: State,
  edit a_tx: Tx,
  edit b_tx: Tx,
  secret: Secret,
  id: Text,
  next_id: Text,
) -> ProofOnly<Bool> fails nothing {
  proved require a.differs_in_secret(b, secret)
    and secret.viewer == a_tx.user_id
    and a_tx.user_id == b_tx.user_id
  claim result

  state.forecasts_are_the_same(a, b, secret, id)
  first = outcome(() => hosting.answer_and_start(edit a, edit a_tx, id, next_id))
  second = outcome(() => hosting.answer_and_start(edit b, edit b_tx, id, next_id))
  proof_only(identical(first, second))
}

pub fn merging_keeps_secrets(
  edit a: State,
  edit b: State,
  edit a_tx: Tx,
  edit b_tx: Tx,
  secret: Secret,
  id: Text,
  lead_id: Text,
) -> ProofOnly<Bool> fails nothing {
  proved require a.differs_in_secret(b, secret)
    and secret.viewer == a_tx.user_id
    and a_tx.user_id == b_tx.user_id
  claim result

  first = outcome(() => hosting.merge(edit a, edit a_tx, id, lead_id))
  second = outcome(() => hosting.merge(edit b, edit b_tx, id, lead_id))
  proof_only(identical(first, second))
}

pub fn splitting_keeps_secrets(
  edit a: State,
  edit b: State,
  edit a_tx: Tx,
  edit b_tx: Tx,
  secret: Secret,
  id: Text,
) -> ProofOnly<Bool> fails nothing {
  proved require a.differs_in_secret(b, secret)
    and secret.viewer == a_tx.user_id
    and a_tx.user_id == b_tx.user_id
  claim result

  first = outcome(() => hosting.split(edit a, edit a_tx, id))
  second = outcome(() => hosting.split(edit b, edit b_tx, id))
  proof_only(identical(first, second))
}
