// What a host does with a talk's questions, and what only they are shown.
import calls { Seen }
import server/backend { Tx, User }
import ./ranking { Reach, Status }
import ./state { ShownQuestion, State }

pub data Desk { reach: Reach, set_aside: List<ShownQuestion> }

export query desk(user: User, db: State, code: Text) -> Desk {
  claim succeeds == (db.talks.row(code)?.host_id == user.id)
  claim if succeeds {
    any room: List<Text> {
      db.has_room(code, room) and db.has_reach(code, room, result.reach)
    }
  }

  _ = db.hosted_talk(user.id, code)
  ballots = db.ballots(code)
  reach = ranking.reach(ballots)
  proof state.reach_matches_rows(db, code, ballots, reach)
  Desk { reach, set_aside: db.set_aside_questions(user, code) }
}

// A question's words never change, and only the host merges it, so only its status is compared.
export mutation move(
  edit db: State,
  edit tx: Tx,
  question_id: Text,
  from: Seen<Status>,
  to: Status,
) {
  claim if succeeds { db.status_of(question_id) == to }

  db.move_question(tx, question_id, from, to)
}

// This is one change, so no screen and no crash can find the stage empty in between.
export mutation answer_and_start(edit db: State, edit tx: Tx, question_id: Text, next_id: Text) {
  claim if succeeds { db.has_moved_on(old db, question_id, next_id) }

  db.answer_and_start(tx, question_id, next_id)
}

export mutation merge(edit db: State, edit tx: Tx, question_id: Text, lead_id: Text) {
  claim if succeeds { db.merged_into(question_id) == lead_id }

  db.merge(tx, question_id, lead_id)
}

export mutation split(edit db: State, edit tx: Tx, question_id: Text) {
  claim if succeeds { db.merged_into(question_id) is none }

  db.split(tx, question_id)
}
