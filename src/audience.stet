// What someone in the audience does, and what only they are shown.
import server/backend { Tx, User }
import ./state { QuestionText, ShownQuestion, State }

// One person's part in a talk. It's apart from the board, which is the same for the whole room, so
// that a change ranks the queue once, and not once for each phone.
pub data Seat {
  answers: Int,  // How many of their picks have been answered.
  backed_ids: List<Text>,
  asked_ids: List<Text>,
  set_aside: List<ShownQuestion>,  // Those that they asked or backed, oldest first.
}

export query seat(user: User, db: State, code: Text) -> Seat {
  claim succeeds and is_seat_of(db, user.id, code, result)

  seat_with(db.asked_by(user, code), db.backed_by(user, code))
}

fn seat_with(asked: List<ShownQuestion>, backed: List<ShownQuestion>) -> Seat {
  theirs = backed + asked.filter(it => not backed.has(it))
  Seat {
    answers: backed.count(it => it.status is :answered),
    backed_ids: backed.map(it => it.id),
    asked_ids: asked.map(it => it.id),
    set_aside: theirs.filter(it => it.status is :set_aside).sorted_by(it => it.id[..]),
  }
}

spec fn is_seat_of(db: State, person: Text, code: Text, theirs: Seat) -> Bool {
  every id: Text { theirs.backed_ids.has(id) == db.has_backed(person, code, id) }
    and every id: Text { theirs.asked_ids.has(id) == db.has_asked(person, code, id) }
    and theirs.backed_ids.strictly_sorted((a, b) => a < b)
    and theirs.answers == theirs.backed_ids.count(id => db.status_of(id) == :answered)
    and every it in theirs.set_aside {
      db.has_backed(person, code, it.id) or db.has_asked(person, code, it.id)
    }
}

export mutation ask(
  edit db: State,
  edit tx: Tx,
  code: Text,
  text: QuestionText,
  is_signed: Bool,
) -> Text {
  claim if succeeds { db.has_question(result, code, text, is_signed) }
  claim if (old db).owes_first_question(old tx.user_id, code, old tx.now) { succeeds }

  db.ask(edit tx, code, text, is_signed)
}

export mutation set_backing(edit db: State, edit tx: Tx, question_id: Text, is_backing: Bool) {
  claim if succeeds { db.backs(tx.user_id, question_id) == is_backing }

  db.set_backing(tx, question_id, is_backing)
}

export mutation take_back(edit db: State, edit tx: Tx, question_id: Text) {
  claim if succeeds { db.status_of(question_id) is none }

  db.take_back(tx, question_id)
}
