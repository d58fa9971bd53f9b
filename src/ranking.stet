// The order of a talk's queue. Nothing here is saved: it's all worked out from who backs what.
part fairness
part reach
part proofs/ranking
part proofs/privacy/ranking

import big { Integer }
import ./shares { Scale }

pub type Status = waiting | on_stage | answered | set_aside

// A question and the people who back it, each once. `oldest` is the id of its oldest wording, and
// an older wording has a smaller id. Other modules can hold a Ballot, but can't read its backers.
pub type Ballot {
  pub readonly id: Text,
  pub readonly oldest: Text,
  pub readonly status: Status,
  backers: List<Text>,
}

pub fn Ballot.new(
  id: Str,
  status: Status,
  take backers: List<Text>,
  oldest: Str? = none,
) -> Ballot {
  Ballot { id, oldest: oldest else id, status, backers }
}

// Only a claim can call this, so it gives no backer away.
pub spec fn Ballot.people(self) -> [Text] { @backers }

// What this will be once the speaker has finished.
pub fn Ballot.after_the_answer(self) -> Ballot {
  claim result.id == @id and result.oldest == @oldest and result.people() == @people()
  claim (result.status is :answered) == (@status is :on_stage | :answered)
  claim result.status is :answered or result.status == @status

  Ballot { ..self, status: if @status is :on_stage { :answered } else { @status } }
}

pub fn after_the_answer(ballots: [Ballot]) -> List<Ballot> {
  ballots.map(it => it.after_the_answer())
}

// ## The rule, as the spec gives it

pub spec fn answers_for(ballots: [Ballot], person: Str) -> Int {
  ballots.sum(it => if it.status is :answered { it.backers.count(p => p == person) } else { 0 })
}

// A question's weight, on a scale where full backing counts for `whole`.
pub spec fn weight_of(ballots: [Ballot], backers: [Text], whole: Int) -> Int {
  backers.sum(person => whole / (answers_for(ballots, person) + 1))
}

// ## Working it out

// How many of each person's picks have been answered. `most` is the highest of those counts.
type Answers { by_person: Map<Text, Size> = Map(), most: Size = 0 }
  claim every _, count in @by_person { count <= @most }
  claim @most == 0 or any person: Text { @by_person.get(person) == @most }

fn Answers.of(self, person: Str) -> Size { @by_person.get(person) else 0 }

fn count_answers(ballots: [Ballot]) -> Answers {
  claim every person: Text { result.of(person) == answers_for(ballots, person) }

  var answers = Answers {}
  for ballot in ballots {
    if ballot.status is :answered { answers.charge(ballot.backers) }
  }

  answers
}

fn Answers.charge(edit self, backers: [Text]) {
  claim every person: Text {
    @of(person) == old @of(person) + backers.count(p => p == person)
  }

  for backer in backers {
    count: Size = @of(backer) + 1
    @most = max(@most, count)
    @by_person[backer] = count
  }
}

pub data Place { ballot: Ballot, weight: Integer, unserved_backers: Int }

// The waiting questions, with the next one first.
pub data Queue { scale: Scale, places: List<Place> }

pub fn rank(ballots: [Ballot]) -> Queue {
  spec whole = result.scale.whole.value()

  // Every waiting question has one place, and no other has any.
  claim is_permutation(
    result.places.map(place => place.ballot),
    ballots.filter(it => it.status is :waiting),
  )

  // Each weight is the spec's, and no share in it was rounded.
  claim every place in result.places {
    place.weight.value() == weight_of(ballots, place.ballot.backers, whole)
  }

  claim every person: Text { whole % (answers_for(ballots, person) + 1) == 0 }

  claim every place in result.places {
    place.unserved_backers
      == place.ballot.backers.count(person => answers_for(ballots, person) == 0)
  }

  // The scale depends only on the most answers that anyone has had.
  spec most = result.scale.shares.size - 1
  claim most >= 0 and identical(result.scale, Scale.up_to(most))
  claim every person: Text { answers_for(ballots, person) <= most }
  claim most == 0 or any person: Text { answers_for(ballots, person) == most }

  // The heavier of any two comes first, and the older wins a tie.
  claim every i, first in result.places {
    every later in result.places[i + 1..] {
      first.weight.value() > later.weight.value()
        or (first.weight.value() == later.weight.value()
          and first.ballot.oldest <= later.ballot.oldest)
    }
  }

  answers = count_answers(ballots)
  scale = Scale.up_to(answers.most)
  prove every person: Text {
    scale.whole.value() % (answers_for(ballots, person) + 1) == 0
  } by {
    shares.divides_evenly(scale, answers_for(ballots, person))
  }

  var places = ballots.filter(it => it.status is :waiting).map(ballot => Place {
    ballot,
    weight: weigh(ballot, answers, scale),
    unserved_backers: ballot.backers.count(backer => answers.of(backer) == 0),
  })

  places.sort_with(comes_before)
  Queue { scale, places }
}

// The id of the question that will be first once the one on stage is answered. The board's forecast
// and the host's press both go by this.
pub fn next_after_the_answer(ballots: [Ballot]) -> Text? {
  rank(after_the_answer(ballots)).places.first()?.ballot.id
}

fn weigh(ballot: Ballot, answers: Answers, scale: Scale) -> Integer {
  require answers.most < scale.shares.size
  claim result.value() == ballot.backers.sum(p => scale.whole.value() / (answers.of(p) + 1))

  var weight = Integer.from_int(0)
  for backer in ballot.backers { weight = weight.add(scale.shares[answers.of(backer)]) }

  weight
}

fn comes_before(a: Place, b: Place) -> Bool {
  order = a.weight.compare(b.weight)
  order > 0 or (order == 0 and a.ballot.oldest < b.ballot.oldest)
}
