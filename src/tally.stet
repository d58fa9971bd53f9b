// Counting a talk's questions, and gathering them for the ranking. The rules and the mutations both
// call these functions, so their claims go by the rows alone, and never by an index.
part of state

// ## Counts

const largest_count = 1 << 50  // The store counts no higher.

spec fn State.count_where(self, matches: pure fn(Question) -> Bool) -> Int {
  min(@questions.contents().filter((_, it) => matches(it)).size(), largest_count)
}

pub fn State.count_questions(self, code: Str) -> Int {
  claim result == @count_where(it => it.talk == code)

  @questions.count_by(it => it.talk, code)
}

fn State.count_waiting(self, code: Text, asker_id: Text) -> Int {
  claim result
    == @count_where(it => it.talk == code and it.asker_id == asker_id and it.status is :waiting)

  @questions.count_by(it => it.waiting, (code, asker_id))
}

fn State.count_asked_in(self, code: Text, asker_id: Text) -> Int {
  claim result == @count_where(it => it.talk == code and it.asker_id == asker_id)

  @questions.count_by(it => it.asker, (code, asker_id))
}

fn State.count_asked_on(self, asker_id: Text, day: time.Date) -> Int {
  claim result == @count_where(it => it.asker_id == asker_id and time.date(it.asked_at) == day)

  @questions.count_by(it => it.asker_and_day, (asker_id, day))
}

pub fn State.count_started_on(self, host_id: Text, day: time.Date) -> Int {
  spec started =
    @talks.contents().filter((_, it) => it.host_id == host_id and time.date(it.created_at) == day)
  claim result == min(started.size(), largest_count)

  @talks.count_by(it => it.host_and_day, (host_id, day))
}

fn State.count_backers(self, id: Text) -> Int {
  claim result == min(@question_backers(id).size, largest_count)

  if not @repeat_ids(id).is_empty() { return min(@backers_of(id).size, largest_count) }

  proof backers_are_counted(self, id)
  @backings.all().under(id).count()
}

// ## The spec's rule, in terms of the saved rows

// A talk's questions with their ids, in order. From here on, a repeat is only a part of its lead.
pub spec fn State.rows_of(self, code: Str) -> [(Text, Question)] {
  @questions.entries().filter(row => row.1.talk == code and row.1.lead is none)
}

pub spec fn State.status_of(self, id: Text) -> Status? { @questions.row(id)?.status }

// This is none unless the question is in that talk, and isn't a repeat.
pub spec fn State.status_in(self, code: Str, id: Text) -> Status? {
  if @questions.row(id) is some(it) and it.talk == code and it.lead is none {
    it.status
  } else {
    none
  }
}

pub spec fn State.is_waiting(self, code: Str, id: Text) -> Bool {
  @questions.row(id) is some(it) and it.talk == code and it.lead is none and it.status is :waiting
}

pub spec fn State.answers_had(self, code: Str, person: Text) -> Int {
  @rows_of(code).count(row => row.1.status is :answered and @backs_question(person, row.0))
}

pub spec fn State.unserved_backers(self, code: Str, id: Text) -> Int {
  @question_backers(id).count(person => @answers_had(code, person) == 0)
}

// A question's weight, on a scale where full backing counts for `whole`.
pub spec fn State.weight(self, code: Str, id: Text, whole: Int) -> Int {
  @question_backers(id).sum(person => whole / (@answers_had(code, person) + 1))
}

// Whether no share is rounded on that scale.
pub spec fn State.is_exact(self, code: Str, whole: Int) -> Bool {
  whole > 0 and every person: Text { whole % (@answers_had(code, person) + 1) == 0 }
}

pub spec fn State.comes_before(self, code: Str, a: Text, b: Text, whole: Int) -> Bool {
  @weight(code, a, whole) > @weight(code, b, whole)
    or (@weight(code, a, whole) == @weight(code, b, whole)
      and @oldest_wording(a) < @oldest_wording(b))
}

// No waiting question is heavier than this one, or as heavy and older.
pub spec fn State.comes_first(self, code: Str, id: Text, whole: Int) -> Bool {
  every other: Text {
    if @is_waiting(code, other) { other == id or @comes_before(code, id, other, whole) }
  }
}

pub spec fn State.is_next(self, code: Str, id: Text) -> Bool {
  @is_waiting(code, id) and any whole: Integer {
    @is_exact(code, whole.value()) and @comes_first(code, id, whole.value())
  }
}

pub spec fn State.takes_part(self, code: Str, person: Text) -> Bool {
  any id: Text {
    @status_in(code, id) is not none and @backs_question(person, id)
  }
}

pub spec fn State.is_still_hoping(self, code: Str, person: Text) -> Bool {
  any id: Text {
    @status_in(code, id) is some(:waiting | :on_stage) and @backs_question(person, id)
  }
}

// `room` has each person who backs one of the talk's questions, once.
pub spec fn State.has_room(self, code: Str, room: [Text]) -> Bool {
  room.all_distinct(it => it)
    and every person: Text { room.has(person) == @takes_part(code, person) }
}

pub spec fn State.has_reach(self, code: Str, room: [Text], reach: Reach) -> Bool {
  reach.unserved == room.count(person => @answers_had(code, person) == 0)
    and reach.served_once == room.count(person => @answers_had(code, person) == 1)
    and reach.served_more == room.count(person => @answers_had(code, person) >= 2)
    and reach.nothing_waiting == room.count(
      person => @answers_had(code, person) == 0 and not @is_still_hoping(code, person)
    )
}

// ## Working it out

fn State.next_question(self, code: Str) -> Text? {
  claim every id: Text { (result == id) == @is_next(code, id) }
  claim if result is none {
    every id: Text { not @is_waiting(code, id) }
  }

  ballots = @ballots(code)
  queue = ranking.rank(ballots)
  proof queue_matches_rows(self, code, ballots, queue)
  proof first_is_next(self, code, queue)
  queue.places.first()?.ballot.id
}

// The queue has just the waiting questions, with their exact weights, and in order.
pub spec fn State.has_queue(self, code: Str, queue: Queue) -> Bool {
  (places, whole) = (queue.places, queue.scale.whole.value())
  @is_exact(code, whole)
    and every id: Text {
      if @is_waiting(code, id) { places.any(it => it.ballot.id == id) }
    }
    and every it in places {
      @is_waiting(code, it.ballot.id)
        and it.ballot.oldest == @oldest_wording(it.ballot.id)
        and it.weight.value() == @weight(code, it.ballot.id, whole)
        and it.unserved_backers == @unserved_backers(code, it.ballot.id)
    }
    and every i in 0..places.size {
      every j in i + 1..places.size {
        places[i].weight.value() > places[j].weight.value()
          or (places[i].weight.value() == places[j].weight.value()
            and places[i].ballot.oldest < places[j].ballot.oldest)
      }
    }
}

// There's one ballot for each of the talk's questions, with its status and all of its backers.
pub spec fn State.has_ballots(self, code: Str, ballots: [Ballot]) -> Bool {
  rows = @rows_of(code)
  ballots.size == rows.size and every i, ballot in ballots {
    ballot.id == rows[i].0
      and ballot.oldest == @oldest_wording(ballot.id)
      and ballot.status == rows[i].1.status
      and ballot.people() == @question_backers(ballot.id)
  }
}

pub fn State.ballots(self, code: Str) -> List<Ballot> {
  claim @has_ballots(code, result)

  @questions_in(code)
    .map(((id, question)) => Ballot(id, question.status, @backers_of(id), oldest: @oldest_id(id)))
}

fn State.questions_in(self, code: Str) -> List<(Text, Question)> {
  claim identical(result, @rows_of(code))

  rows =
    @questions.all_with_key(it => it.talk, code).to_list().into_filtered(it => it.1.lead is none)
  proof rows_are_listed(self, code)
  proof same_members_sorted(rows, @rows_of(code), (a, b) => a.0 < b.0)
  rows
}
