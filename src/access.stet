// Who may see and do what. The tables of questions and backing are private, so queries and
// mutations get their rows from these functions, and don't test the user themselves.
part of state

// ## Talks

// Anyone who has a talk's code may see it.
pub fn State.talk(self, code: Str) -> Talk {
  @talks.get(code) else fail calls.not_found("There's no talk with that code.")
}

pub fn State.hosted_talk(self, user_id: Str, code: Str) -> Talk {
  claim succeeds == (@talks.get(code)?.host_id == user_id)

  talk = @talk(code)
  if talk.host_id != user_id { fail calls.forbidden("That's only for this talk's host.") }
  talk
}

// The talks that someone hosts, with their codes.
pub fn State.hosted_talks(self, user: User) -> List<(Text, Talk)> {
  @talks.all_with_key(it => it.host, user.id).to_list()
}

// The talks where someone backs a question, apart from their own.
pub fn State.attended_talks(self, user: User) -> List<(Text, Talk)> {
  backings = @backings.all_by(it => it.backer_and_talk).under(user.id).values()
  var attended = List<(Text, Talk)>()
  for code in Set.of(backings.map(it => it.talk)) {
    talk = @talk(code)
    if talk.host_id != user.id { attended.push((code, talk)) }
  }

  attended
}

// ## Questions

// `asker` is a name, or none if it's unsigned. There's no number of backers, since that would
// preview a split.
pub data Wording { key id: Text, text: Text, asker: Text?, asked_at: Moment }

// All that leaves this module of a question. It begins with its lead's wording, and its `repeats`
// are oldest first.
pub data ShownQuestion {
  key id: Text,
  text: Text,
  asker: Text?,
  asked_at: Moment,
  status: Status,
  status_since: Moment,
  backers: Int,
  repeats: List<Wording>,
}

// This is a question as it's saved, and it has a name only if it's signed.
spec fn State.is_shown_as(self, it: ShownQuestion) -> Bool {
  @questions.row(it.id) is some(row)
    and (row.text, row.asked_at, row.status, row.status_since)
      == (it.text, it.asked_at, it.status, it.status_since)
    and it.asker == if row.is_signed { @names.row(row.asker_id) } else { none }
    and it.backers == min(@question_backers(it.id).size, largest_count)
    and it.repeats.map(repeat => repeat.id) == @repeats_of(it.id)
    and every repeat in it.repeats { @is_worded_as(repeat) }
}

spec fn State.is_worded_as(self, it: Wording) -> Bool {
  @questions.row(it.id) is some(row)
    and (row.text, row.asked_at) == (it.text, it.asked_at)
    and it.asker == if row.is_signed { @names.row(row.asker_id) } else { none }
}

pub spec fn State.shows(self, code: Str, it: ShownQuestion) -> Bool {
  @is_shown_as(it) and @status_in(code, it.id) == it.status
}

// The list has just the questions whose ids are wanted, oldest first.
pub spec fn State.lists(self, list: [ShownQuestion], is_wanted: pure fn(Text) -> Bool) -> Bool {
  list.strictly_sorted((a, b) => a.id < b.id)
    and every it in list { @is_shown_as(it) and is_wanted(it.id) }
    and every id: Text {
      if is_wanted(id) { list.any(it => it.id == id) }
    }
}

fn State.shown(self, id: Text, question: Question) -> ShownQuestion {
  claim result.id == id and if @questions.row(id) == question { @is_shown_as(result) }

  ShownQuestion {
    id,
    text: question.text,
    asker: @signature(question),
    asked_at: question.asked_at,
    status: question.status,
    status_since: question.status_since,
    backers: @count_backers(id),
    repeats: @repeat_ids(id).map(it => @wording(it)),
  }
}

fn State.wording(self, id: Text) -> Wording {
  claim result.id == id and @is_worded_as(result)

  question = @saved_question(id)
  Wording { id, text: question.text, asker: @signature(question), asked_at: question.asked_at }
}

fn State.signature(self, question: Question) -> Text? {
  if question.is_signed { @names.get(question.asker_id) } else { none }
}

// This is for an id that came from the store, and not from a caller.
fn State.saved_question(self, id: Text) -> Question {
  claim @questions.row(id) == result

  @questions.get(id) else panic("a question that a row refers to exists")
}

fn State.all_questions(self, code: Str) -> List<ShownQuestion> {
  claim @lists(result, id => @status_in(code, id) is not none)

  proof rows_are_listed(self, code)
  @questions_in(code).map(((id, question)) => @shown(id, question))
}

// A question may have been set aside because it's abusive, so the public doesn't see those.
pub spec fn State.is_public(self, code: Str, id: Text) -> Bool {
  @status_in(code, id) is some(status) and status is not :set_aside
}

pub fn State.public_questions(self, code: Str) -> List<ShownQuestion> {
  claim @lists(result, id => @is_public(code, id))
  claim every it in result { @shows(code, it) }

  @all_questions(code).filter(it => it.status is not :set_aside)
}

pub fn State.set_aside_questions(self, user: User, code: Str) -> List<ShownQuestion> {
  claim succeeds == (@talks.row(code)?.host_id == user.id)
  claim if succeeds { @lists(result, id => @status_in(code, id) == :set_aside) }

  _ = @hosted_talk(user.id, code)
  @all_questions(code).filter(it => it.status is :set_aside)
}

pub spec fn State.has_asked(self, person: Text, code: Str, id: Text) -> Bool {
  @questions.row(id) is some(it) and it.talk == code and it.asker_id == person
}

// The wordings that someone asked.
pub fn State.asked_ids(self, user: User, code: Text) -> List<Text> {
  claim result.strictly_sorted((a, b) => a < b)
  claim every id: Text { result.has(id) == @has_asked(user.id, code, id) }

  @questions.all_with_key(it => it.asker, (code, user.id)).keys()
}

pub spec fn State.backs_wording_in(self, person: Text, code: Str, wording: Text) -> Bool {
  @backings.row((wording, person))?.talk == code
}

// The wordings that someone backs.
pub fn State.backed_ids(self, user: User, code: Text) -> List<Text> {
  claim result.strictly_sorted((a, b) => a < b)
  claim every id: Text { result.has(id) == @backs_wording_in(user.id, code, id) }

  keys = @backings.all_with_key(it => it.backer_and_talk, (user.id, code)).keys()
  prove every key in keys {
    key.1 == user.id and @backings.row((key.0, user.id))?.talk == code
  }

  prove keys.strictly_sorted((a, b) => a < b)
  prove keys.strictly_sorted((a, b) => a.0 < b.0)
  prove every id: Text {
    if @backings.row((id, user.id))?.talk == code { keys.any(it => it.0 == id) }
  }

  keys.map(key => key.0)
}

// How many answered questions those wordings belong to.
pub fn State.count_answered(self, wordings: [Text]) -> Int {
  claim result == @answered_among(wordings)

  @lead_ids(wordings.filter(id => @questions.get(id)?.status == :answered)).size
}

pub spec fn State.answered_among(self, wordings: [Text]) -> Int {
  once_each(wordings.filter(id => @status_of(id) == :answered).map(id => @lead_of(id))).size
}

// They asked or back one of its wordings.
pub spec fn State.has_part_in(self, person: Text, code: Str, id: Text) -> Bool {
  any wording: Text {
    @lead_of(wording) == id
      and (@has_asked(person, code, wording) or @backs_wording_in(person, code, wording))
  }
}

pub fn State.own_set_aside(self, user: User, code: Text) -> List<ShownQuestion> {
  claim @lists(result, id => @status_of(id) == :set_aside and @has_part_in(user.id, code, id))

  theirs = @lead_ids(@asked_ids(user, code) + @backed_ids(user, code))
  prove every id: Text { theirs.has(id) == @has_part_in(user.id, code, id) }
  aside = theirs.filter(id => @questions.get(id)?.status == :set_aside)
  @all_shown(aside)
}

fn State.all_shown(self, ids: [Text]) -> List<ShownQuestion> {
  proved require ids.strictly_sorted((a, b) => a < b)
  claim @lists(result, id => ids.has(id))

  ids.map(id => @shown(id, @saved_question(id)))
}

// Returns a question that's about to be changed, unless its talk has ended.
fn State.live_question(self, id: Str) -> Question {
  question = @questions.get(id) else fail calls.not_found("That question has been taken back.")
  if @has_ended(question.talk) { fail calls.invalid("This talk has ended.") }
  question
}

// The same, for a change that only the talk's host may make.
fn State.hosted_question(self, user_id: Str, id: Str) -> Question {
  question = @live_question(id)
  _ = @hosted_talk(user_id, question.talk)
  question
}

// ## Secrets

// What's kept from `viewer`, who is none for a visitor. privacy.stet has the proofs.
pub data Secret { viewer: Text?, trade: ranking.Trade }

// Whether `other` differs from this only in what the viewer mustn't learn: two other people have
// traded their picks, and any unsigned question by someone else may have another asker.
pub spec fn State.differs_in_secret(self, other: State, secret: Secret) -> Bool {
  Secret { viewer, trade } = secret
  viewer != trade.one
    and viewer != trade.other
    and identical(@names, other.names)
    and identical(@talks, other.talks)
    and every id: Text {
      differ_in_hidden_asker(@questions.row(id), other.questions.row(id), viewer)
    }
    and every id: Text {
      every person: Text {
        @backings.row((id, person)) == other.backings.row((id, ranking.traded(person, trade)))
      }
    }
}

spec fn differ_in_hidden_asker(ours: Question?, theirs: Question?, viewer: Text?) -> Bool {
  (some(a), some(b)) = (ours, theirs) else return ours == theirs
  b == Question { ..a, asker_id: b.asker_id }
    and (a.asker_id == b.asker_id
      or (not a.is_signed and viewer != a.asker_id and viewer != b.asker_id))
}
