// The tests behind `State.rules` for questions and backing. Each compares the State before a change
// with the State after it.
part of state

// The only ways that a question's status can change.
pub table may_move(from: Status, to: Status) -> Bool {
  :waiting   | :on_stage or :set_aside             => true
  :on_stage  | :answered or :set_aside or :waiting => true
  :set_aside | :waiting                            => true
  _          | _                                   => false
}

// The rules and the code both use that table, so only these claims would notice a slip in it.
claim every to: Status { not may_move(:answered, to) }
claim every from: Status { may_move(from, :answered) == (from is :on_stage) }

fn askers_are_respected(before: State, after: State, user_id: Str) -> Bool {
  after.questions.all_changes(before.questions, (_, was, now) => match (was, now) {
    (some(a), some(b)) => b
      == Question { ..a, status: b.status, status_since: b.status_since, lead: b.lead }
    (none, some(it)) | (some(it), none) => it.asker_id == user_id and it.status is :waiting
    (none, none) => true
  })
}

// A question with no talk at all is refused by `State.invariants`.
fn asked_while_open(before: State, after: State) -> Bool {
  after.questions.all_changes(before.questions, (_, was, now) => {
    (none, some(asked)) = (was, now) else return true
    before.talks.get(asked.talk)?.phase is none | some(:open)
  })
}

// An earlier release may have saved a blank one, which can still be moved and merged.
fn asked_visibly(before: State, after: State) -> Bool {
  after.questions.all_changes(before.questions, (_, was, now) => {
    (none, some(asked)) = (was, now) else return true
    not is_invisible(asked.text)
  })
}

// The numbers are from NOTES.md, and not the code's constants, so that a slip in those is noticed.
// Only asking is limited: a host may put back a question whose asker has five others waiting.
fn asked_within_limits(before: State, after: State) -> Bool {
  after.questions.all_changes(before.questions, (_, was, now) => {
    (none, some(asked)) = (was, now) else return true
    is_their_first = after.count_asked_in(asked.talk, asked.asker_id) <= 1
    after.count_questions(asked.talk) <= (if is_their_first { 1_200 } else { 1_000 })
      and after.count_waiting(asked.talk, asked.asker_id) <= 5
  })
}

// All rows are held in memory, so without this, one account could leave no room for anyone else's.
fn added_within_daily_limits(before: State, after: State, at: Moment) -> Bool {
  after.talks.all_changes(before.talks, (_, was, now) => {
    (none, some(talk)) = (was, now) else return true
    talk.created_at == at and after.count_started_on(talk.host_id, time.date(at)) <= 500
  })
    and after.questions.all_changes(before.questions, (_, was, now) => {
      (none, some(asked)) = (was, now) else return true
      asked.asked_at == at and after.count_asked_on(asked.asker_id, time.date(at)) <= 500
    })
}

fn asking_is_backing(before: State, after: State) -> Bool {
  after.questions.all_changes(before.questions, (id, was, now) => {
    (none, some(asked)) = (was, now) else return true
    after.backings.has((id, asked.asker_id))
  })
}

fn ids_follow_age(before: State, after: State) -> Bool {
  after.questions.all_changes(before.questions, (id, was, now) => {
    (none, some(asked)) = (was, now) else return true
    before.questions.all_with_key(it => it.talk, asked.talk).from(id).count() == 0
  })
}

fn only_the_host_moves(before: State, after: State, user_id: Str) -> Bool {
  after.questions.all_changes(before.questions, (_, was, now) => {
    (some(from), some(to)) = (was, now) else return true
    if (from.status, from.status_since) == (to.status, to.status_since) { return true }
    before.talks.get(from.talk)?.host_id == user_id and may_move(from.status, to.status)
  })
}

// A lead that's taken back is refused by `State.invariants`.
fn only_the_host_merges(before: State, after: State, user_id: Str) -> Bool {
  after.questions.all_changes(before.questions, (_, was, now) => {
    if was?.lead == now?.lead { return true }
    (some(from), some(to)) = (was, now) else return false
    before.talks.get(from.talk)?.host_id == user_id
      and from.status is :waiting
      and to.status is :waiting
  })
}

// A repeat goes where its lead does, by `State.invariants`.
fn only_the_next_is_staged(before: State, after: State) -> Bool {
  after.questions.all_changes(before.questions, (id, _, now) => {
    question = now else return true
    question.status is not :on_stage
      or question.lead is not none
      or next_in_turn(before, after, question.talk) == id
  })
}

// An answer that's saved by the same change counts, or its backers could have two turns in full.
fn next_in_turn(before: State, after: State, code: Str) -> Text? {
  spec is_answered = any id: Text {
    before.is_on_stage(code, id) and after.status_of(id) == :answered
  }

  claim result
    == if is_answered { before.next_after_the_answer(code) } else { before.next_question(code) }

  staged = before.questions.all_with_key(it => it.stage, code).keys()
  if staged.any(id => after.questions.get(id)?.status == :answered) {
    before.next_after_the_answer(code)
  } else {
    before.next_question(code)
  }
}

fn one_is_on_stage(before: State, after: State) -> Bool {
  after.questions.all_changes(before.questions, (_, _, now) => {
    question = now else return true
    question.status is not :on_stage or after.count_on_stage(question.talk) <= 1
  })
}

// A question isn't there before it's asked, or after it's taken back.
fn backers_are_fixed(before: State, after: State) -> Bool {
  after.backings.all_changes(before.backings, ((id, _), _, _) => {
    before.questions.get(id)?.status is none | some(:waiting)
      and after.questions.get(id)?.status is none | some(:waiting)
  })
}

fn ended_talks_are_still(before: State, after: State) -> Bool {
  after.questions.all_changes(before.questions, (_, was, now) => {
    not before.is_in_ended_talk(was) and not before.is_in_ended_talk(now)
  })
    and after.backings.all_changes(before.backings, ((id, _), _, _) => {
      not before.is_in_ended_talk(before.questions.get(id))
    })
}

fn ended_with_empty_stage(before: State, after: State) -> Bool {
  after.talks.all_changes(before.talks, (code, _, _) => {
    before.has_ended(code) or not after.has_ended(code) or after.count_on_stage(code) == 0
  })
}

// That can be broken by a change to a repeat, or by one to its lead.
fn merged_questions_are_whole(before: State, after: State) -> Bool {
  after.questions.all_changes(before.questions, (id, _, _) => after.follows_its_lead(id))
    and after.questions.all_changes(before.questions, (id, was, _) => {
      question = was else return true
      question.lead is not none or after.repeat_ids(id).all(it => after.follows_its_lead(it))
    })
}

fn State.follows_its_lead(self, id: Text) -> Bool {
  repeat = @questions.get(id) else return true
  lead = @questions.get(repeat.lead else return true) else return false
  lead.lead is none and lead.talk == repeat.talk and lead.status == repeat.status
}

fn State.is_in_ended_talk(self, question: Question?) -> Bool {
  question is some(it) and @has_ended(it.talk)
}

fn State.has_ended(self, code: Str) -> Bool {
  // The rules and the code both call this too.
  claim result == (@talks.get(code) is some(talk) and talk.phase is :ended)

  @talks.get(code)?.phase == :ended
}
