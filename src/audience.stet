// What someone in the audience does, and what only they are shown.
import server/backend { Tx, User }
import ./state { QuestionText, ShownQuestion, State }

// One person's part in a talk. It's apart from the board, which is the same for the whole room, so
// that a change ranks the queue once, and not once for each phone.
pub data Seat {
  answers: Int,  // How many of their picks have been answered.
  backed_ids: List<Text>,
  asked_ids: List<Text>,
  set_aside: List<ShownQuestion>,  // Those that they asked or backed, oldest first.
}

export query seat(user: User, db: State, code: Text) -> Seat {
  (asked, backed) = (db.asked_by(user, code), db.backed_by(user, code))
  theirs = backed + asked.filter(it => not backed.has(it))
  Seat {
    answers: backed.count(it => it.status is :answered),
    backed_ids: backed.map(it => it.id),
    asked_ids: asked.map(it => it.id),
    set_aside: theirs.filter(it => it.status is :set_aside).sorted_by(it => it.id[..]),
  }
}

export mutation ask(
  edit db: State,
  edit tx: Tx,
  code: Text,
  text: QuestionText,
  is_signed: Bool,
) -> Text {
  db.ask(edit tx, code, text, is_signed)
}

export mutation set_backing(edit db: State, edit tx: Tx, question_id: Text, is_backing: Bool) {
  db.set_backing(tx, question_id, is_backing)
}

export mutation take_back(edit db: State, edit tx: Tx, question_id: Text) {
  db.take_back(tx, question_id)
}
