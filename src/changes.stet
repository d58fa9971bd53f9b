// Every change to questions and backing, apart from those in merging.stet. Each acts for
// `tx.user_id`, and says why if it refuses.
//
// A server that refused everything would keep `State.rules`, so the claims here say just when each
// change is accepted, and what it does.
part of state

// These keep one person from flooding the queue, and bound the work of ranking it.
const max_waiting_per_asker = 5
const max_questions_per_talk = 1_200

// From here on, a talk only takes first questions, so that a faction can't shut the others out.
const nearly_full = 1_000

// This keeps one account from filling the server with questions in many talks.
const max_asked_per_day = 500

// Returns the new question's id.
pub fn State.ask(edit self, edit tx: Tx, code: Text, text: QuestionText, is_signed: Bool) -> Text {
  claim succeeds
    == (old @talks.row(code)?.phase == :open
      and old @count_questions(code) < 1_200
      and (old @count_questions(code) < 1_000 or old @count_asked_in(code, tx.user_id) == 0)
      and old @count_waiting(code, tx.user_id) < 5
      and old @count_asked_on(tx.user_id, time.date(tx.now)) < 500)
  claim if (old self).owes_first_question(old tx.user_id, code, old tx.now) { succeeds }
  claim if succeeds {
    @has_question(result, code, text, is_signed)
      and @backs_wording(old tx.user_id, result)
      and @questions.differs_only_at(old @questions, result)
      and @backings.differs_only_at(old @backings, (result, old tx.user_id))
  }

  proof a_newcomer_has_none(self, tx.user_id, code)
  @check_may_ask(tx.user_id, code, time.date(tx.now))
  id = tx.new_id()
  question = Question {
    talk: code,
    text,
    asker_id: tx.user_id,
    is_signed,
    asked_at: tx.now,
    status_since: tx.now,
  }

  @questions.insert(id, question)
  @backings.put((id, tx.user_id), Backing { talk: code })
  id
}

pub spec fn State.has_question(self, id: Text, code: Text, text: Text, is_signed: Bool) -> Bool {
  @questions.row(id) is some(it)
    and it.talk == code
    and it.text == text
    and it.is_signed == is_signed
}

// Until an open talk holds 1,200, only a person's own daily limit can stop their first question.
pub spec fn State.owes_first_question(self, person: Text, code: Text, now: Moment) -> Bool {
  @talks.row(code)?.phase == :open
    and @count_where(it => it.talk == code) < 1_200
    and every id: Text { not @has_asked(person, code, id) }
    and @count_asked_on(person, time.date(now)) < 500
}

fn State.check_may_ask(self, asker_id: Text, code: Text, today: time.Date) {
  match @talk(code).phase {
    :open => {}
    :backing_only => fail calls.invalid("The host has closed this talk to new questions.")
    :ended => fail calls.invalid("This talk has ended.")
  }

  held = @count_questions(code)
  if held >= max_questions_per_talk {
    fail calls.invalid("This talk has no room left for questions. You can still back one.")
  }

  if held >= nearly_full and @count_asked_in(code, asker_id) > 0 {
    fail calls.invalid(
      "This talk is nearly full, so the remaining room is kept for first questions. You can still back one."
    )
  }

  if @count_waiting(code, asker_id) >= max_waiting_per_asker {
    fail calls.invalid(
      "You have {max_waiting_per_asker} questions waiting. You can ask again when one leaves the queue."
    )
  }

  if @count_asked_on(asker_id, today) >= max_asked_per_day {
    fail calls.invalid(
      "You've asked {max_asked_per_day} questions today. You can still back one, and ask more tomorrow."
    )
  }
}

// `id` may be a repeat's, from a page that's behind.
pub fn State.set_backing(edit self, tx: Tx, id: Text, is_backing: Bool) {
  spec lead = old @lead_of(id)
  spec is_new_backer = is_backing and not (old self).backs_question(tx.user_id, lead)

  claim succeeds == old @is_open_to_backing(id)
  claim if succeeds { @backs_question(tx.user_id, @lead_of(id)) == is_backing }
  claim if succeeds and is_new_backer {
    @backs_wording(tx.user_id, id) and @backings.differs_only_at(old @backings, (id, tx.user_id))
  }

  claim if succeeds and is_backing and not is_new_backer { identical(@backings, old @backings) }
  claim if succeeds {
    every wording: Text {
      every person: Text {
        (person == tx.user_id and @is_wording_of(wording, lead))
          or @backings.row((wording, person)) == (old self).backings.row((wording, person))
      }
    }
  }

  question = @live_question(id)
  if why_fixed(question.status) is some(reason) { fail calls.invalid(reason) }

  wordings = @wordings_with(id, question)
  if not is_backing {
    for wording in wordings { @backings.remove((wording, tx.user_id)) }
  } else if not wordings.any(it => @backings.has((it, tx.user_id))) {
    @backings.put((id, tx.user_id), Backing { talk: question.talk })
  }
}

spec fn State.is_open_to_backing(self, id: Text) -> Bool {
  @questions.row(id) is some(it) and it.status is :waiting and not @has_ended(it.talk)
}

spec fn State.has_other_backers(self, user_id: Text, id: Text) -> Bool {
  any person: Text { person != user_id and @backs_wording(person, id) }
}

pub fn State.take_back(edit self, tx: Tx, id: Text) {
  claim succeeds
    == (old @is_open_to_backing(id)
      and old @questions.row(id)?.asker_id == tx.user_id
      and not (old self).is_merged(id)
      and not (old self).has_other_backers(tx.user_id, id))
  claim if succeeds {
    @questions.row(id) is none
      and @questions.differs_only_at(old @questions, id)
      and @backings.differs_only_at(old @backings, (id, tx.user_id))
  }

  question = @live_question(id)
  if question.asker_id != tx.user_id {
    fail calls.forbidden("Only the person who asked a question can take it back.")
  }

  if why_fixed(question.status) is some(reason) { fail calls.invalid(reason) }
  if question.lead is not none or not @repeat_ids(id).is_empty() {
    fail calls.invalid("The host has merged that question with another, so it stays in the queue.")
  }

  @backings.remove((id, tx.user_id))
  if @backings.count_under(id) > 0 {
    fail calls.invalid("Someone else is backing that question, so it stays in the queue.")
  }

  @questions.remove(id)
}

table why_fixed(status: Status) -> Str? {
  :waiting   => none
  :on_stage  => "That question is being answered, so its backing can't change."
  :answered  => "That question has been answered, so its backing can't change."
  :set_aside => "The host has set that question aside. It costs its backers nothing."
}

pub fn State.move_question(edit self, tx: Tx, id: Text, from: Seen<Status>, to: Status) {
  claim succeeds
    == (old @allows_move(tx.user_id, id, to) and old @questions.row(id)?.status == from.value)
  claim if succeeds {
    @questions.row(id)?.status == to and identical(@backings, old @backings) and every other: Text {
      if (old self).is_wording_of(other, id) {
        @status_of(other) == to and @merged_into(other) == (old self).merged_into(other)
      } else {
        @questions.row(other) == (old self).questions.row(other)
      }
    }
  }

  question = @live_question(id)
  _ = @hosted_talk(tx.user_id, question.talk)
  if question.lead is not none {
    fail calls.invalid("That question has been merged into another, and only moves with it.")
  }

  from.check_unchanged(question.status)
  if not may_move(question.status, to) { fail calls.invalid(why_not_moved(question.status, to)) }

  if to is :on_stage {
    @check_stage_is_empty(question.talk)
    if @next_question(question.talk) != id { fail calls.invalid("Another question is next now.") }
  }

  spec earlier = self
  @set_status(id, question, to, tx.now)
  proof if to is :on_stage { the_stage_gains_one(earlier, self, question.talk, id) }
}

// `id` is the question that the host's card showed on stage, and `next_id` is the one that it
// named.
pub fn State.answer_and_start(edit self, tx: Tx, id: Text, next_id: Text) {
  spec code = old @talk_of(id)
  spec may_answer = old @allows_move(tx.user_id, id, :answered)

  claim every later: State {
    if later.is_after_the_answer(old self, code) {
      succeeds == (may_answer and later.is_next(code, next_id))
    }
  }

  claim if fails {
    identical(self, old self)
  } else {
    may_answer and @has_moved_on(old self, id, next_id)
  }

  // Nobody gets a turn on weight that they've just spent: by the weights that the press leaves, no
  // waiting question comes before the one that it started.
  claim if succeeds {
    any whole: Integer {
      @is_exact(code, whole.value()) and @comes_first(code, next_id, whole.value())
    }
  }

  question = @live_question(id)
  _ = @hosted_talk(tx.user_id, question.talk)
  if question.status is not :on_stage or question.lead is not none {
    fail calls.invalid("That question is no longer on stage, so nothing was changed.")
  }

  next = @next_after_the_answer(question.talk)
    else fail calls.invalid("No question is waiting now, so nothing was changed.")
  if next != next_id {
    fail calls.invalid("Another question is next now, so nothing was changed.")
  }

  spec earlier = self
  @set_status(id, question, :answered, tx.now)
  if @count_on_stage(question.talk) > 0 { panic("one question is on stage at a time") }

  spec between = self
  proof the_stage_is_empty(between, question.talk)
  prove between.is_after_the_answer(earlier, question.talk)
  prove between.is_next(question.talk, next_id)
  prove earlier.is_waiting(question.talk, next_id)
  @set_status(next_id, @saved_question(next_id), :on_stage, tx.now)
  proof the_stage_gains_one(between, self, question.talk, next_id)
  proof starting_is_free(between, self, question.talk, next_id)
}

spec fn State.talk_of(self, id: Text) -> Text { @questions.row(id)?.talk else "" }

// All of one question is now answered, all of the other is on stage, and nothing else has moved.
pub spec fn State.has_moved_on(self, earlier: State, answered: Text, started: Text) -> Bool {
  code = earlier.talk_of(answered)
  earlier.is_on_stage(code, answered)
    and earlier.is_waiting(code, started)
    and identical(@backings, earlier.backings)
    and every id: Text {
      if earlier.is_wording_of(id, answered) {
        @has_moved(earlier, id, code, :answered)
      } else if earlier.is_wording_of(id, started) {
        @has_moved(earlier, id, code, :on_stage)
      } else {
        @questions.row(id) == earlier.questions.row(id)
      }
    }
}

spec fn State.has_moved(self, earlier: State, id: Text, code: Text, to: Status) -> Bool {
  @questions.row(id) is some(it)
    and (it.talk, it.status, it.lead) == (code, to, earlier.merged_into(id))
}

// Moves every wording of a question.
fn State.set_status(edit self, id: Text, question: Question, to: Status, now: Moment) {
  status_since = if to is :answered { @time_of_answer(question.talk, now) } else { now }
  wordings = @wordings_with(id, question)
  @change_each(wordings, it => Question { ..it, status: to, status_since })
}

spec fn State.allows_move(self, user_id: Text, id: Text, to: Status) -> Bool {
  it = @questions.row(id) else return false
  @talks.row(it.talk)?.host_id == user_id
    and not @has_ended(it.talk)
    and it.lead is none
    and may_move(it.status, to)
    and (to is not :on_stage or (@count_on_stage(it.talk) == 0 and @is_next(it.talk, id)))
}

// Answers are listed by this time, so it's after the last one's even if the clock has gone back.
fn State.time_of_answer(self, code: Str, now: Moment) -> Moment {
  questions = @questions.all_with_key(it => it.talk, code).values()
  last = questions.filter(it => it.status is :answered).map(it => it.status_since).max()
  if last is some(time) { max(now, time + 1ms) } else { now }
}

table why_not_moved(from: Status, to: Status) -> Str {
  :answered  | _         => "An answered question stays answered."
  _          | :answered => "Only the question on stage can be marked answered."
  :set_aside | :on_stage => "Put that question back in the queue first."
  _          | _         => "That question is already there."
}

pub fn State.check_stage_is_empty(self, code: Str) {
  if @count_on_stage(code) > 0 { fail calls.invalid("Finish the question on stage first.") }
}
