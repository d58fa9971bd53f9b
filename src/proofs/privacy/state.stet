// Lemmas for privacy.stet: the same things leave state.stet from two States that differ in secret.
part of state

proof fn backers_are_traded(a: State, b: State, secret: Secret, id: Text) {
  require a.differs_in_secret(b, secret)
  claim ranking.have_traded(a.question_backers(id), b.question_backers(id), secret.trade)
  claim a.question_backers(id).size == b.question_backers(id).size

  people_are_listed(a, id)
  people_are_listed(b, id)
  prove every person: Text {
    a.backs_question(person, id) == b.backs_question(ranking.traded(person, secret.trade), id)
  }

  ranking.a_trade_permutes(a.question_backers(id), b.question_backers(id), secret.trade)
}

pub proof fn ballots_are_traded(
  a: State,
  b: State,
  secret: Secret,
  code: Str,
  ours: [Ballot],
  theirs: [Ballot],
) {
  require a.differs_in_secret(b, secret)
  require a.has_ballots(code, ours) and b.has_ballots(code, theirs)
  claim ranking.are_traded(ours, theirs, secret.trade)

  statuses_are_the_same(a, b, secret, code)
  rows_line_up(a, b, code)
  ages_differ(a, code, ours)
  ballots_match_rows(a, code, ours, 1)
  ballots_match_rows(b, code, theirs, 1)
  prove every i in 0..ours.size {
    ours[i].id == theirs[i].id and ours[i].status == theirs[i].status
  }

  prove every i in 0..ours.size {
    ours[i].oldest == theirs[i].oldest
      and ranking.have_traded(ours[i].people(), theirs[i].people(), secret.trade)
  } by {
    repeats_line_up(a, b, ours[i].id)
    backers_are_traded(a, b, secret, ours[i].id)
  }
}

pub proof fn lists_look_alike(
  a: State,
  b: State,
  secret: Secret,
  ours: [ShownQuestion],
  theirs: [ShownQuestion],
  is_wanted: pure fn(Text) -> Bool,
) {
  require a.differs_in_secret(b, secret)
  require a.lists(ours, is_wanted) and b.lists(theirs, is_wanted)
  claim identical(ours, theirs)

  prove every it in ours { b.is_shown_as(it) } by {
    backers_are_traded(a, b, secret, it.id)
    repeats_line_up(a, b, it.id)
  }

  only_one_list(b, ours, theirs, is_wanted)
}

proof fn only_one_list(
  db: State,
  ours: [ShownQuestion],
  theirs: [ShownQuestion],
  is_wanted: pure fn(Text) -> Bool,
) {
  require db.lists(ours, is_wanted) and db.lists(theirs, is_wanted)
  claim identical(ours, theirs)

  (our_ids, their_ids) = (ours.map(it => it.id), theirs.map(it => it.id))
  prove every id: Text { our_ids.has(id) == is_wanted(id) }
  prove every id: Text { their_ids.has(id) == is_wanted(id) }
  same_members_sorted(our_ids, their_ids, (x, y) => x < y)
  prove ours.size == theirs.size
  prove every i in 0..ours.size { identical(ours[i], theirs[i]) } by {
    prove our_ids[i] == their_ids[i]
    only_one_showing(db, ours[i], theirs[i])
  }
}

proof fn only_one_showing(db: State, ours: ShownQuestion, theirs: ShownQuestion) {
  require db.is_shown_as(ours) and db.is_shown_as(theirs) and ours.id == theirs.id
  claim identical(ours, theirs)

  (our_ids, their_ids) = (ours.repeats.map(it => it.id), theirs.repeats.map(it => it.id))
  prove ours.repeats.size == theirs.repeats.size
  prove every i in 0..ours.repeats.size {
    our_ids[i] == their_ids[i] and identical(ours.repeats[i], theirs.repeats[i])
  }
}

pub proof fn own_part_is_the_same(a: State, b: State, secret: Secret, viewer: Text, code: Str) {
  require a.differs_in_secret(b, secret) and secret.viewer == viewer
  claim every id: Text {
    a.has_asked(viewer, code, id) == b.has_asked(viewer, code, id)
  }

  claim every id: Text {
    a.backs_wording_in(viewer, code, id) == b.backs_wording_in(viewer, code, id)
  }

  claim every id: Text {
    a.lead_of(id) == b.lead_of(id) and a.status_of(id) == b.status_of(id)
  }

  claim every id: Text {
    a.has_part_in(viewer, code, id) == b.has_part_in(viewer, code, id)
  }
}

pub proof fn statuses_are_the_same(a: State, b: State, secret: Secret, code: Str) {
  require a.differs_in_secret(b, secret)
  claim every id: Text { a.status_in(code, id) == b.status_in(code, id) }
}

pub proof fn other_backers_remain(a: State, b: State, secret: Secret, viewer: Text, id: Text) {
  require a.differs_in_secret(b, secret) and secret.viewer == viewer
  claim a.has_other_backers(viewer, id) == b.has_other_backers(viewer, id)

  prove every person: Text {
    a.backs_wording(person, id) == b.backs_wording(ranking.traded(person, secret.trade), id)
  }

  prove every person: Text {
    b.backs_wording(person, id) == a.backs_wording(ranking.traded(person, secret.trade), id)
  }
}

pub proof fn counts_are_the_same(a: State, b: State, secret: Secret, viewer: Text, code: Text) {
  require a.differs_in_secret(b, secret) and secret.viewer == viewer
  claim a.count_questions(code) == b.count_questions(code)
  claim a.count_on_stage(code) == b.count_on_stage(code)
  claim a.count_waiting(code, viewer) == b.count_waiting(code, viewer)
  claim a.count_asked_in(code, viewer) == b.count_asked_in(code, viewer)

  counts_agree(a, b, it => it.talk == code)
  counts_agree(a, b, it => it.holds_the_stage(code))
  counts_agree(a, b, it => it.talk == code and it.asker_id == viewer and it.status is :waiting)
  counts_agree(a, b, it => it.talk == code and it.asker_id == viewer)
}

pub proof fn daily_counts_are_the_same(
  a: State,
  b: State,
  secret: Secret,
  viewer: Text,
  day: time.Date,
) {
  require a.differs_in_secret(b, secret) and secret.viewer == viewer
  claim a.count_asked_on(viewer, day) == b.count_asked_on(viewer, day)

  counts_agree(a, b, it => it.asker_id == viewer and time.date(it.asked_at) == day)
}

proof fn counts_agree(a: State, b: State, matches: pure fn(Question) -> Bool) {
  require every id: Text {
    (a.questions.row(id) is some(x) and matches(x))
      == (b.questions.row(id) is some(y) and matches(y))
  }

  claim a.count_where(matches) == b.count_where(matches)

  ours = a.questions.contents().filter((_, it) => matches(it))
  theirs = b.questions.contents().filter((_, it) => matches(it))
  prove every id: Text {
    ours.has(id) == (a.questions.row(id) is some(x) and matches(x))
  }

  prove every id: Text {
    theirs.has(id) == (b.questions.row(id) is some(y) and matches(y))
  }

  pigeonhole(ours.keys(), id => id, theirs.keys())
  pigeonhole(theirs.keys(), id => id, ours.keys())
}

// This is code, though nothing runs it, so that its proof knows that each call returns.
pub fn turns_are_the_same(a: State, b: State, secret: Secret, viewer: Text, id: Text) {
  proved require a.differs_in_secret(b, secret) and secret.viewer == viewer
  claim if a.questions.row(id) is some(it) {
    a.count_on_stage(it.talk) == b.count_on_stage(it.talk)
      and a.is_next(it.talk, id) == b.is_next(it.talk, id)
  }

  code = a.questions.get(id)?.talk else return
  (ours, theirs) = (a.ballots(code), b.ballots(code))
  (our_queue, their_queue) = (ranking.rank(ours), ranking.rank(theirs))
  proof counts_are_the_same(a, b, secret, viewer, code)
  proof ballots_are_traded(a, b, secret, code, ours, theirs)
  proof ranking.a_trade_keeps_the_queue(ours, theirs, secret.trade, our_queue, their_queue)
  proof queue_matches_rows(a, code, ours, our_queue)
  proof queue_matches_rows(b, code, theirs, their_queue)
  proof first_is_next(a, code, our_queue)
  proof first_is_next(b, code, their_queue)
  prove our_queue.places.first()?.ballot.id == their_queue.places.first()?.ballot.id
}

// This is code for the same reason.
pub fn forecasts_are_the_same(a: State, b: State, secret: Secret, id: Text) {
  proved require a.differs_in_secret(b, secret)
  claim if a.questions.row(id) is some(it) {
    a.next_after_the_answer(it.talk) == b.next_after_the_answer(it.talk)
  }

  code = a.questions.get(id)?.talk else return
  (ours, theirs) = (a.ballots(code), b.ballots(code))
  (ours_later, theirs_later) = (ranking.after_the_answer(ours), ranking.after_the_answer(theirs))
  (our_queue, their_queue) = (ranking.rank(ours_later), ranking.rank(theirs_later))
  proof ballots_are_traded(a, b, secret, code, ours, theirs)
  proof ranking.a_trade_keeps_the_queue(
    ours_later, theirs_later, secret.trade, our_queue, their_queue,
  )
  prove our_queue.places.first()?.ballot.id == their_queue.places.first()?.ballot.id
}
