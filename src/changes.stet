// The audience's changes to questions and backing. The host's are in stage.stet and merging.stet.
// Each acts for `tx.user_id`, and says why if it refuses.
//
// A server that refused everything would keep `State.rules`, so the claims here say just when each
// change is accepted, and what it does.
part of state

// These keep one person from flooding the queue, and bound the work of ranking it.
const max_waiting_per_asker = 5
const max_questions_per_talk = 1_200

// From here on, a talk only takes first questions, so that a faction can't shut the others out.
const nearly_full = 1_000

// This keeps one account from filling the server with questions in many talks.
const max_asked_per_day = 500

// Returns the new question's id.
pub fn State.ask(edit self, edit tx: Tx, code: Text, text: QuestionText, is_signed: Bool) -> Text {
  claim succeeds
    == (old @talks.row(code)?.phase == :open
      and old @count_questions(code) < 1_200
      and (old @count_questions(code) < 1_000 or old @count_asked_in(code, tx.user_id) == 0)
      and old @count_waiting(code, tx.user_id) < 5
      and old @count_asked_on(tx.user_id, time.date(tx.now)) < 500)
  claim if (old self).owes_first_question(old tx.user_id, code, old tx.now) { succeeds }
  claim if succeeds {
    @has_question(result, code, text, is_signed)
      and @backs_wording(old tx.user_id, result)
      and @questions.differs_only_at(old @questions, result)
      and @backings.differs_only_at(old @backings, (result, old tx.user_id))
  }

  proof a_newcomer_has_none(self, tx.user_id, code)
  @check_may_ask(tx.user_id, code, time.date(tx.now))
  id = tx.new_id()
  question = Question {
    talk: code,
    text,
    asker_id: tx.user_id,
    is_signed,
    asked_at: tx.now,
    status_since: tx.now,
  }

  @questions.insert(id, question)
  @backings.put((id, tx.user_id), Backing { talk: code })
  id
}

pub spec fn State.has_question(self, id: Text, code: Text, text: Text, is_signed: Bool) -> Bool {
  @questions.row(id) is some(it)
    and it.talk == code
    and it.text == text
    and it.is_signed == is_signed
}

// Until an open talk holds 1,200, only a person's own daily limit can stop their first question.
pub spec fn State.owes_first_question(self, person: Text, code: Text, now: Moment) -> Bool {
  @talks.row(code)?.phase == :open
    and @count_where(it => it.talk == code) < 1_200
    and every id: Text { not @has_asked(person, code, id) }
    and @count_asked_on(person, time.date(now)) < 500
}

fn State.check_may_ask(self, asker_id: Text, code: Text, today: time.Date) {
  match @talk(code).phase {
    :open => {}
    :backing_only => fail calls.invalid("The host has closed this talk to new questions.")
    :ended => fail calls.invalid("This talk has ended.")
  }

  held = @count_questions(code)
  if held >= max_questions_per_talk {
    fail calls.invalid("This talk has no room left for questions. You can still back one.")
  }

  if held >= nearly_full and @count_asked_in(code, asker_id) > 0 {
    fail calls.invalid(
      "This talk is nearly full, so the remaining room is kept for first questions. You can still back one."
    )
  }

  if @count_waiting(code, asker_id) >= max_waiting_per_asker {
    fail calls.invalid(
      "You have {max_waiting_per_asker} questions waiting. You can ask again when one leaves the queue."
    )
  }

  if @count_asked_on(asker_id, today) >= max_asked_per_day {
    fail calls.invalid(
      "You've asked {max_asked_per_day} questions today. You can still back one, and ask more tomorrow."
    )
  }
}

// `id` may be a repeat's, from a page that's behind.
pub fn State.set_backing(edit self, tx: Tx, id: Text, is_backing: Bool) {
  spec lead = old @lead_of(id)
  spec is_new_backer = is_backing and not (old self).backs_question(tx.user_id, lead)

  claim succeeds == old @is_open_to_backing(id)
  claim if succeeds { @backs_question(tx.user_id, @lead_of(id)) == is_backing }
  claim if succeeds and is_new_backer {
    @backs_wording(tx.user_id, id) and @backings.differs_only_at(old @backings, (id, tx.user_id))
  }

  claim if succeeds and is_backing and not is_new_backer { identical(@backings, old @backings) }
  claim if succeeds {
    every wording: Text {
      every person: Text {
        (person == tx.user_id and @is_wording_of(wording, lead))
          or @backings.row((wording, person)) == (old self).backings.row((wording, person))
      }
    }
  }

  question = @live_question(id)
  if why_fixed(question.status) is some(reason) { fail calls.invalid(reason) }

  wordings = @wordings_with(id, question)
  if not is_backing {
    for wording in wordings { @backings.remove((wording, tx.user_id)) }
  } else if not wordings.any(it => @backings.has((it, tx.user_id))) {
    @backings.put((id, tx.user_id), Backing { talk: question.talk })
  }
}

spec fn State.is_open_to_backing(self, id: Text) -> Bool {
  @questions.row(id) is some(it) and it.status is :waiting and not @has_ended(it.talk)
}

spec fn State.has_other_backers(self, user_id: Text, id: Text) -> Bool {
  any person: Text { person != user_id and @backs_wording(person, id) }
}

pub fn State.take_back(edit self, tx: Tx, id: Text) {
  claim succeeds
    == (old @is_open_to_backing(id)
      and old @questions.row(id)?.asker_id == tx.user_id
      and not (old self).is_merged(id)
      and not (old self).has_other_backers(tx.user_id, id))
  claim if succeeds {
    @questions.row(id) is none
      and @questions.differs_only_at(old @questions, id)
      and @backings.differs_only_at(old @backings, (id, tx.user_id))
  }

  question = @live_question(id)
  if question.asker_id != tx.user_id {
    fail calls.forbidden("Only the person who asked a question can take it back.")
  }

  if why_fixed(question.status) is some(reason) { fail calls.invalid(reason) }
  if question.lead is not none or not @repeat_ids(id).is_empty() {
    fail calls.invalid("The host has merged that question with another, so it stays in the queue.")
  }

  @backings.remove((id, tx.user_id))
  if @backings.count_under(id) > 0 {
    fail calls.invalid("Someone else is backing that question, so it stays in the queue.")
  }

  @questions.remove(id)
}

table why_fixed(status: Status) -> Str? {
  :waiting   => none
  :on_stage  => "That question is being answered, so its backing can't change."
  :answered  => "That question has been answered, so its backing can't change."
  :set_aside => "The host has set that question aside. It costs its backers nothing."
}
