// What someone in the audience does, and what only they are shown.
import server/backend { Tx, User }
import ./state { AskedText, ShownQuestion, State }

// One person's part in a talk. It's apart from the board, which is the same for the whole room, so
// that a change ranks the queue once, and not once for each phone. Its ids are those of wordings.
pub data Seat {
  answers: Int,  // How many of their picks have been answered.
  backed_ids: List<Text>,
  asked_ids: List<Text>,
  set_aside: List<ShownQuestion>,  // Those with a wording that they asked or back, oldest first.
}

export query seat(user: User, db: State, code: Text) -> Seat {
  claim succeeds and is_seat_of(db, user.id, code, result)

  backed_ids = db.backed_ids(user, code)
  Seat {
    answers: db.count_answered(backed_ids),
    backed_ids,
    asked_ids: db.asked_ids(user, code),
    set_aside: db.own_set_aside(user, code),
  }
}

spec fn is_seat_of(db: State, person: Text, code: Text, theirs: Seat) -> Bool {
  every id: Text {
    theirs.backed_ids.has(id) == db.backs_wording_in(person, code, id)
  }
    and every id: Text { theirs.asked_ids.has(id) == db.has_asked(person, code, id) }
    and theirs.backed_ids.strictly_sorted((a, b) => a < b)
    and theirs.answers == db.answered_among(theirs.backed_ids)
    and db.lists(
      theirs.set_aside,
      id => db.status_of(id) == :set_aside and db.has_part_in(person, code, id),
    )
}

export mutation ask(
  edit db: State,
  edit tx: Tx,
  code: Text,
  text: AskedText,
  is_signed: Bool,
) -> Text {
  claim if succeeds { db.has_question(result, code, text, is_signed) }
  claim if (old db).owes_first_question(old tx.user_id, code, old tx.now) { succeeds }

  db.ask(edit tx, code, text, is_signed)
}

export mutation set_backing(edit db: State, edit tx: Tx, question_id: Text, is_backing: Bool) {
  claim if succeeds {
    db.backs_question(tx.user_id, db.lead_of(question_id)) == is_backing
  }

  db.set_backing(tx, question_id, is_backing)
}

export mutation take_back(edit db: State, edit tx: Tx, question_id: Text) {
  claim if succeeds { db.status_of(question_id) is none }

  db.take_back(tx, question_id)
}
