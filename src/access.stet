// Who may see and do what. The tables of questions and backing are private, so queries and
// mutations get their rows from these functions, and don't test the user themselves.
part of state

// ## Talks

// Anyone who has a talk's code may see it.
pub fn State.talk(self, code: Str) -> Talk {
  @talks.get(code) else fail calls.not_found("There's no talk with that code.")
}

pub fn State.hosted_talk(self, user_id: Str, code: Str) -> Talk {
  claim succeeds == (@talks.get(code)?.host_id == user_id)

  talk = @talk(code)
  if talk.host_id != user_id { fail calls.forbidden("That's only for this talk's host.") }
  talk
}

// The talks that someone hosts, with their codes.
pub fn State.hosted_talks(self, user: User) -> List<(Text, Talk)> {
  @talks.all_with_key(it => it.host, user.id).to_list()
}

// The talks where someone backs a question, apart from their own.
pub fn State.attended_talks(self, user: User) -> List<(Text, Talk)> {
  backings = @backings.all_by(it => it.backer_and_talk).under(user.id).values()
  var attended = List<(Text, Talk)>()
  for code in Set.of(backings.map(it => it.talk)) {
    talk = @talk(code)
    if talk.host_id != user.id { attended.push((code, talk)) }
  }

  attended
}

// ## Questions

// All that leaves this module of a question. `asker` is a name, or none if it's unsigned.
pub data ShownQuestion {
  key id: Text,
  text: Text,
  asker: Text?,
  asked_at: Moment,
  status: Status,
  status_since: Moment,
  backers: Int,
}

// This is one of the talk's questions, as it's saved, and it has a name only if it's signed.
pub spec fn State.shows(self, code: Str, it: ShownQuestion) -> Bool {
  @questions.row(it.id) is some(row)
    and (row.talk, row.text, row.status) == (code, it.text, it.status)
    and it.asker == if row.is_signed { @names.row(row.asker_id) } else { none }
    and it.backers == min(@people_behind(it.id).size, largest_count)
}

fn State.shown(self, id: Text, question: Question) -> ShownQuestion {
  claim result.id == id
    and (result.asked_at, result.status_since) == (question.asked_at, question.status_since)
  claim if @questions.row(id) == question { @shows(question.talk, result) }

  ShownQuestion {
    id,
    text: question.text,
    asker: if question.is_signed { @names.get(question.asker_id) } else { none },
    asked_at: question.asked_at,
    status: question.status,
    status_since: question.status_since,
    backers: @count_backers(id),
  }
}

fn State.all_questions(self, code: Str) -> List<ShownQuestion> {
  claim every it in result { @shows(code, it) }
  claim every id: Text {
    if @status_in(code, id) is not none { result.any(it => it.id == id) }
  }

  proof rows_are_listed(self, code)
  @questions_in(code).map(((id, question)) => @shown(id, question))
}

// A question may have been set aside because it's abusive, so the public doesn't see those.
pub fn State.public_questions(self, code: Str) -> List<ShownQuestion> {
  claim every it in result { @shows(code, it) and it.status is not :set_aside }
  claim every id: Text {
    if @status_in(code, id) is some(:waiting | :on_stage | :answered) {
      result.any(it => it.id == id)
    }
  }

  @all_questions(code).filter(it => it.status is not :set_aside)
}

pub fn State.set_aside_questions(self, user: User, code: Str) -> List<ShownQuestion> {
  _ = @hosted_talk(user.id, code)
  @all_questions(code).filter(it => it.status is :set_aside)
}

pub fn State.asked_by(self, user: User, code: Text) -> List<ShownQuestion> {
  @questions
    .all_with_key(it => it.asker, (code, user.id))
    .map(row => @shown(row.key(), row.value()))
}

pub fn State.backed_by(self, user: User, code: Text) -> List<ShownQuestion> {
  @backings.all_with_key(it => it.backer_and_talk, (user.id, code)).keys().map(((id, _)) => {
    @shown(id, @questions.get(id) else panic("a backed question exists"))
  })
}

// Returns a question that's about to be changed, unless its talk has ended.
fn State.live_question(self, id: Str) -> Question {
  question = @questions.get(id) else fail calls.not_found("That question has been taken back.")
  if @has_ended(question.talk) { fail calls.invalid("This talk has ended.") }
  question
}
