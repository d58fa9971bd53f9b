// How far a talk's answers have spread through the room.
part of ranking

// Everyone who backs a question is in one of the first three counts. `nothing_waiting` counts the
// unserved whose picks have all been set aside.
pub data Reach { unserved: Int, served_once: Int, served_more: Int, nothing_waiting: Int }

pub fn reach(ballots: [Ballot]) -> Reach {
  answers = count_answers(ballots)
  unserved = unserved_people(ballots)
  still_hoping = backers_of(ballots.filter(it => it.status is :waiting | :on_stage))
  Reach {
    unserved: unserved.size,
    served_once: answers.by_person.count((_, count) => count == 1),
    served_more: answers.by_person.count((_, count) => count > 1),
    nothing_waiting: unserved.count(person => not still_hoping.has(person)),
  }
}

fn unserved_people(ballots: [Ballot]) -> Set<Text> {
  claim every person: Text {
    result.has(person)
      == (ballots.any(it => it.backers.has(person)) and answers_for(ballots, person) == 0)
  }

  answers = count_answers(ballots)
  var unserved = Set<Text>()
  for person in backers_of(ballots) {
    if answers.of(person) == 0 { unserved.add(person) }
  }

  unserved
}

fn backers_of(ballots: [Ballot]) -> Set<Text> {
  claim every person: Text {
    result.has(person) == ballots.any(it => it.backers.has(person))
  }

  Set.of(ballots.flat_map(it => it.backers))
}
