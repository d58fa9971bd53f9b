// What a host does with a talk's questions, and what only they are shown.
import calls { Seen }
import server/backend { Tx, User }
import ./ranking { Reach, Status }
import ./state { ShownQuestion, State }

pub data Desk { reach: Reach, set_aside: List<ShownQuestion> }

export query desk(user: User, db: State, code: Text) -> Desk {
  _ = db.hosted_talk(user.id, code)
  Desk { reach: ranking.reach(db.ballots(code)), set_aside: db.set_aside_questions(user, code) }
}

// A question's words never change, so its status is all that the host's screen can be behind on.
export mutation move(
  edit db: State,
  edit tx: Tx,
  question_id: Text,
  from: Seen<Status>,
  to: Status,
) {
  db.move_question(tx, question_id, from, to)
}
