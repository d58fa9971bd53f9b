// How far a talk's answers have spread through the room.
part of ranking

// Everyone who backs a question is in one of the first three counts. `nothing_waiting` counts the
// unserved whose picks have all been set aside.
pub data Reach { unserved: Int, served_once: Int, served_more: Int, nothing_waiting: Int }

// `room` has each person who backs a question, once.
pub spec fn is_room(ballots: [Ballot], room: [Text]) -> Bool {
  room.all_distinct(it => it) and every person: Text {
    room.has(person) == ballots.any(it => it.backers.has(person))
  }
}

pub spec fn is_still_hoping(ballots: [Ballot], person: Text) -> Bool {
  ballots.any(it => it.status is :waiting | :on_stage and it.backers.has(person))
}

pub spec fn Reach.counts(self, ballots: [Ballot], room: [Text]) -> Bool {
  @unserved == room.count(person => answers_for(ballots, person) == 0)
    and @served_once == room.count(person => answers_for(ballots, person) == 1)
    and @served_more == room.count(person => answers_for(ballots, person) >= 2)
    and @nothing_waiting == room.count(
      person => answers_for(ballots, person) == 0 and not is_still_hoping(ballots, person)
    )
}

pub fn reach(ballots: [Ballot]) -> Reach {
  claim any people: List<Text> { is_room(ballots, people) and result.counts(ballots, people) }

  answers = count_answers(ballots)
  room = backers_of(ballots).into_list()
  still_hoping = backers_of(ballots.filter(it => it.status is :waiting | :on_stage))
  counted = Reach {
    unserved: room.count(person => answers.of(person) == 0),
    served_once: room.count(person => answers.of(person) == 1),
    served_more: room.count(person => answers.of(person) > 1),
    nothing_waiting: room.count(person => answers.of(person) == 0 and not still_hoping.has(person)),
  }

  prove every person: Text { still_hoping.has(person) == is_still_hoping(ballots, person) }
  prove is_room(ballots, room) and counted.counts(ballots, room)
  counted
}

fn backers_of(ballots: [Ballot]) -> Set<Text> {
  claim every person: Text {
    result.has(person) == ballots.any(it => it.backers.has(person))
  }

  Set.of(ballots.flat_map(it => it.backers))
}
