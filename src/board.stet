// What the whole room sees of a talk.
part proofs/board
part proofs/privacy/board

import ./ranking { Ballot, after_the_answer }
import ./shares { Scale }
import ./state { State }
import ./talks { ShownTalk }

pub type ShownQuestion = state.ShownQuestion
pub type Wording = state.Wording

// `position` counts from 1. A question `is_tied` if it has exactly the weight of the one before it.
pub data Queued {
  question: ShownQuestion,
  position: Int,
  weight: F64,
  unserved_backers: Int,
  is_tied: Bool,
}

// `answered` is in the order that they were heard. `overtaker` is the question that will be next
// once the one on stage is answered, unless it's first in the queue already.
pub data Board {
  talk: ShownTalk,
  on_stage: ShownQuestion?,
  queue: List<Queued>,
  overtaker: ShownQuestion?,
  answered: List<ShownQuestion>,
}

export query show(db: State, code: Text) -> Board by anyone {
  claim succeeds == (db.talks.row(code) is not none)
  claim if succeeds {
    any scale: Scale { is_queue_of(db, code, result.queue, scale.whole.value()) }
  }

  claim if succeeds {
    every id: Text {
      (result.queue.first()?.question.id == id) == db.is_next(code, id)
    }
  }

  claim if succeeds {
    match result.on_stage {
      some(it) => db.shows(code, it) and it.status is :on_stage
      none => every id: Text { db.status_in(code, id) != :on_stage }
    }
  }

  claim if succeeds {
    every it in result.answered { db.shows(code, it) and it.status is :answered }
      and every id: Text {
        if db.status_in(code, id) == :answered { result.answered.any(it => it.id == id) }
      }
  }

  claim if succeeds {
    every i in 1..result.answered.size {
      result.answered[i - 1].status_since <= result.answered[i].status_since
    }
  }

  // The forecast comes true, unless something else changes first.
  claim if succeeds { is_forecast_of(db, code, result.overtaker, result.queue) }
  claim if succeeds and result.overtaker is some(it) {
    db.shows(code, it) and it.status is :waiting and not db.is_next(code, it.id)
  }

  questions = db.public_questions(code)
  ballots = db.ballots(code)
  ranked = ranking.rank(ballots)
  queue = describe(ranked, questions)
  proof state.queue_matches_rows(db, code, ballots, ranked)
  proof shown_queue_matches_rows(db, code, ranked, questions, queue)
  on_stage = copy questions.first_where(it => it.status is :on_stage)
  overtaker = if on_stage is none { none } else { find_overtaker(ballots, queue) }
  proof if on_stage is none {
    no_answer_changes_nothing(db, code, ballots, ranked, queue)
  } else {
    forecast_comes_true(db, code, ballots, queue, ranked.scale.whole.value(), overtaker)
  }

  Board {
    talk: talks.shown(code, db.talk(code)),
    overtaker,
    on_stage,
    queue,
    answered: questions.filter(it => it.status is :answered).sorted_by(it => it.status_since),
  }
}

fn find_overtaker(ballots: [Ballot], queue: [Queued]) -> ShownQuestion? {
  next_id = try ranking.next_after_the_answer(ballots)
  queue.first_where(it => it.position > 1 and it.question.id == next_id)?.question
}

fn describe(queue: ranking.Queue, questions: [ShownQuestion]) -> List<Queued> {
  claim result.size == queue.places.size and describes(result, queue, questions)

  by_id = Map.of(questions, it => (it.id, it))
  var described = List<Queued>()
  for i, place in queue.places {
    invariant described.size == i and describes(described, queue, questions)

    proof if i > 0 { queue.places[i - 1].weight.equals_by_value(place.weight) }
    described.push(Queued {
      question: by_id.get(place.ballot.id) else panic("a waiting question is public"),
      position: i + 1,
      weight: queue.scale.to_float(place.weight),
      unserved_backers: place.unserved_backers,
      is_tied: i > 0 and queue.places[i - 1].weight == place.weight,
    })
  }

  described
}

// ## What the claims say

// The queue has just the waiting questions, in order, and all that it says of each is true.
pub spec fn is_queue_of(db: State, code: Str, queue: [Queued], whole: Int) -> Bool {
  db.is_exact(code, whole)
    and every id: Text {
      if db.is_waiting(code, id) { queue.any(it => it.question.id == id) }
    }
    and every i, it in queue {
      db.is_waiting(code, it.question.id)
        and db.shows(code, it.question)
        and it.position == i + 1
        and it.unserved_backers == db.unserved_backers(code, it.question.id)
        and it.is_tied
          == (i > 0
            and db.weight(code, queue[i - 1].question.id, whole)
              == db.weight(code, it.question.id, whole))
    }
    and every i in 0..queue.size {
      every j in i + 1..queue.size {
        db.comes_before(code, queue[i].question.id, queue[j].question.id, whole)
      }
    }
}

// Once the question on stage is answered, the next one is the overtaker, or else the queue's first.
pub spec fn is_forecast_of(
  db: State,
  code: Str,
  overtaker: ShownQuestion?,
  queue: [Queued],
) -> Bool {
  every later: State {
    if later.is_after_the_answer(db, code) {
      every id: Text { later.is_next(code, id) == (tipped(overtaker, queue) == id) }
    }
  }
}

spec fn tipped(overtaker: ShownQuestion?, queue: [Queued]) -> Text? {
  if overtaker is some(it) { it.id } else { queue.first()?.question.id }
}

spec fn describes(described: [Queued], queue: ranking.Queue, questions: [ShownQuestion]) -> Bool {
  described.size <= queue.places.size and every i, it in described {
    questions.has(it.question)
      and it.question.id == queue.places[i].ballot.id
      and it.position == i + 1
      and identical(it.weight, queue.scale.to_float(queue.places[i].weight))
      and it.unserved_backers == queue.places[i].unserved_backers
      and it.is_tied
        == (i > 0 and queue.places[i - 1].weight.value() == queue.places[i].weight.value())
  }
}
