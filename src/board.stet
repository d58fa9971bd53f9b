// What the whole room sees of a talk.
import ./ranking
import ./state { State }
import ./talks { ShownTalk }

pub type ShownQuestion = state.ShownQuestion

// `position` counts from 1. A question `is_tied` if it has exactly the weight of the one before it.
pub data Queued {
  question: ShownQuestion,
  position: Int,
  weight: F64,
  unserved_backers: Int,
  is_tied: Bool,
}

// `answered` is in the order that they were heard. `overtaker` is the question that will take the
// lead if the one on stage is answered, unless it has the lead already.
pub data Board {
  talk: ShownTalk,
  on_stage: ShownQuestion?,
  queue: List<Queued>,
  overtaker: ShownQuestion?,
  answered: List<ShownQuestion>,
}

export query show(db: State, code: Text) -> Board by anyone {
  questions = db.public_questions(code)
  ballots = db.ballots(code)
  queue = describe(ranking.rank(ballots), questions)
  on_stage = questions.first_where(it => it.status is :on_stage)
  Board {
    talk: talks.shown(code, db.talk(code)),
    overtaker: if on_stage is none { none } else { overtaker(ballots, queue) },
    on_stage,
    queue,
    answered: questions.filter(it => it.status is :answered).sorted_by(it => it.status_since),
  }
}

fn overtaker(ballots: [ranking.Ballot], queue: [Queued]) -> ShownQuestion? {
  later = ranking.rank(ballots.map(it => it.after_the_answer()))
  leader = try later.places.first()
  queue.first_where(it => it.position > 1 and it.question.id == leader.ballot.id)?.question
}

fn describe(queue: ranking.Queue, questions: [ShownQuestion]) -> List<Queued> {
  by_id = Map.of(questions, it => (it.id, it))
  var described = List<Queued>()
  for i, place in queue.places {
    described.push(Queued {
      question: by_id.get(place.ballot.id) else panic("a waiting question is public"),
      position: i + 1,
      weight: queue.scale.to_float(place.weight),
      unserved_backers: place.unserved_backers,
      is_tied: i > 0 and queue.places[i - 1].weight == place.weight,
    })
  }

  described
}
