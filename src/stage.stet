// The stage: what's on it, what will be next once that's answered, and the host's moves. As in
// changes.stet, the claims say just when a move is accepted, and what it does.
part of state

// ## What's on stage

spec fn State.is_on_stage(self, code: Str, id: Text) -> Bool { @status_in(code, id) == :on_stage }

// The same test, of a row. A repeat goes on stage with its lead, and takes no place of its own.
spec fn Question.holds_the_stage(self, code: Str) -> Bool {
  @talk == code and @status is :on_stage and @lead is none
}

fn State.count_on_stage(self, code: Str) -> Int {
  claim result == @count_where(it => it.holds_the_stage(code))

  @questions.count_by(it => it.stage, code)
}

pub fn State.check_stage_is_empty(self, code: Str) {
  if @count_on_stage(code) > 0 { fail calls.invalid("Finish the question on stage first.") }
}

// ## The forecast

// This is `earlier`, once the host has marked the question on stage as answered.
pub spec fn State.is_after_the_answer(self, earlier: State, code: Str) -> Bool {
  identical(@backings, earlier.backings)
    and every id: Text { @merged_into(id) == earlier.merged_into(id) }
    and every id: Text {
      @status_in(code, id)
        == if earlier.status_in(code, id) == :on_stage {
          some(Status.answered)
        } else {
          earlier.status_in(code, id)
        }
    }
}

// The question that will be next once the one on stage is answered, and its backers count for less.
fn State.next_after_the_answer(self, code: Str) -> Text? {
  claim every later: State {
    if later.is_after_the_answer(self, code) {
      every id: Text { (result == id) == later.is_next(code, id) }
    }
  }

  ballots = @ballots(code)
  next = ranking.next_after_the_answer(ballots)
  spec forecast = ranking.after_the_answer(ballots)
  proof forecast_finds_the_next(self, code, ballots, forecast, ranking.rank(forecast))
  next
}

// ## The host's moves

pub fn State.move_question(edit self, tx: Tx, id: Text, from: Seen<Status>, to: Status) {
  claim succeeds
    == (old @allows_move(tx.user_id, id, to) and old @questions.row(id)?.status == from.value)
  claim if succeeds {
    @questions.row(id)?.status == to and identical(@backings, old @backings) and every other: Text {
      if (old self).is_wording_of(other, id) {
        @status_of(other) == to and @merged_into(other) == (old self).merged_into(other)
      } else {
        @questions.row(other) == (old self).questions.row(other)
      }
    }
  }

  question = @hosted_question(tx.user_id, id)
  if question.lead is not none {
    fail calls.invalid("That question has been merged into another, and only moves with it.")
  }

  from.check_unchanged(question.status)
  if not may_move(question.status, to) { fail calls.invalid(why_not_moved(question.status, to)) }

  if to is :on_stage {
    @check_stage_is_empty(question.talk)
    if @next_question(question.talk) != id { fail calls.invalid("Another question is next now.") }
  }

  spec earlier = self
  @set_status(id, question, to, tx.now)
  proof if to is :on_stage { the_stage_gains_one(earlier, self, question.talk, id) }
}

// `id` is the question that the host's card showed on stage, and `next_id` is the one that it
// named.
pub fn State.answer_and_start(edit self, tx: Tx, id: Text, next_id: Text) {
  spec code = old @talk_of(id)
  spec may_answer = old @allows_move(tx.user_id, id, :answered)

  claim every later: State {
    if later.is_after_the_answer(old self, code) {
      succeeds == (may_answer and later.is_next(code, next_id))
    }
  }

  claim if fails {
    identical(self, old self)
  } else {
    may_answer and @has_moved_on(old self, id, next_id)
  }

  // Nobody gets a turn on weight that they've just spent: by the weights that the press leaves, no
  // waiting question comes before the one that it started.
  claim if succeeds {
    any whole: Integer {
      @is_exact(code, whole.value()) and @comes_first(code, next_id, whole.value())
    }
  }

  question = @hosted_question(tx.user_id, id)
  if question.status is not :on_stage or question.lead is not none {
    fail calls.invalid("That question is no longer on stage, so nothing was changed.")
  }

  next = @next_after_the_answer(question.talk)
    else fail calls.invalid("No question is waiting now, so nothing was changed.")
  if next != next_id {
    fail calls.invalid("Another question is next now, so nothing was changed.")
  }

  spec earlier = self
  @set_status(id, question, :answered, tx.now)
  if @count_on_stage(question.talk) > 0 { panic("one question is on stage at a time") }

  spec between = self
  proof the_stage_is_empty(between, question.talk)
  prove between.is_after_the_answer(earlier, question.talk)
  prove between.is_next(question.talk, next_id)
  prove earlier.is_waiting(question.talk, next_id)
  @set_status(next_id, @saved_question(next_id), :on_stage, tx.now)
  proof the_stage_gains_one(between, self, question.talk, next_id)
  proof starting_is_free(between, self, question.talk, next_id)
}

spec fn State.talk_of(self, id: Text) -> Text { @questions.row(id)?.talk else "" }

// All of one question is now answered, all of the other is on stage, and nothing else has moved.
pub spec fn State.has_moved_on(self, earlier: State, answered: Text, started: Text) -> Bool {
  code = earlier.talk_of(answered)
  earlier.is_on_stage(code, answered)
    and earlier.is_waiting(code, started)
    and identical(@backings, earlier.backings)
    and every id: Text {
      if earlier.is_wording_of(id, answered) {
        @has_moved(earlier, id, code, :answered)
      } else if earlier.is_wording_of(id, started) {
        @has_moved(earlier, id, code, :on_stage)
      } else {
        @questions.row(id) == earlier.questions.row(id)
      }
    }
}

spec fn State.has_moved(self, earlier: State, id: Text, code: Text, to: Status) -> Bool {
  @questions.row(id) is some(it)
    and (it.talk, it.status, it.lead) == (code, to, earlier.merged_into(id))
}

// Moves every wording of a question.
fn State.set_status(edit self, id: Text, question: Question, to: Status, now: Moment) {
  status_since = if to is :answered { @time_of_answer(question.talk, now) } else { now }
  wordings = @wordings_with(id, question)
  @change_each(wordings, it => Question { ..it, status: to, status_since })
}

spec fn State.allows_move(self, user_id: Text, id: Text, to: Status) -> Bool {
  it = @questions.row(id) else return false
  @talks.row(it.talk)?.host_id == user_id
    and not @has_ended(it.talk)
    and it.lead is none
    and may_move(it.status, to)
    and (to is not :on_stage or (@count_on_stage(it.talk) == 0 and @is_next(it.talk, id)))
}

// Answers are listed by this time, so it's after the last one's even if the clock has gone back.
fn State.time_of_answer(self, code: Str, now: Moment) -> Moment {
  questions = @questions.all_with_key(it => it.talk, code).values()
  last = questions.filter(it => it.status is :answered).map(it => it.status_since).max()
  if last is some(time) { max(now, time + 1ms) } else { now }
}

table why_not_moved(from: Status, to: Status) -> Str {
  :answered  | _         => "An answered question stays answered."
  _          | :answered => "Only the question on stage can be marked answered."
  :set_aside | :on_stage => "Put that question back in the queue first."
  _          | _         => "That question is already there."
}
