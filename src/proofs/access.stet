// Lemmas for privacy.stet, about what leaves this module from two States that differ in secret.
part of state

proof fn backers_are_traded(a: State, b: State, viewer: Text?, ann: Text, bo: Text, id: Text) {
  require a.differs_in_secret(b, viewer, ann, bo)
  claim ranking.have_traded(a.people_behind(id), b.people_behind(id), ann, bo)
  claim a.people_behind(id).size == b.people_behind(id).size

  people_are_listed(a, id)
  people_are_listed(b, id)
  prove every person: Text {
    a.backs(person, id) == b.backs(ranking.traded(person, ann, bo), id)
  }

  ranking.a_trade_permutes(a.people_behind(id), b.people_behind(id), ann, bo)
}

pub proof fn ballots_are_traded(
  a: State,
  b: State,
  viewer: Text?,
  ann: Text,
  bo: Text,
  code: Str,
  ours: [Ballot],
  theirs: [Ballot],
) {
  require a.differs_in_secret(b, viewer, ann, bo)
  require a.has_ballots(code, ours) and b.has_ballots(code, theirs)
  claim ranking.are_traded(ours, theirs, ann, bo)

  statuses_are_the_same(a, b, viewer, ann, bo, code)
  rows_line_up(a, b, code)
  rows_are_listed(a, code)
  prove ours.all_distinct(it => it.id)
  ballots_match_rows(a, code, ours, 1)
  ballots_match_rows(b, code, theirs, 1)
  prove every i in 0..ours.size {
    ours[i].id == theirs[i].id and ours[i].status == theirs[i].status
  }

  prove every i in 0..ours.size {
    ranking.have_traded(ours[i].people(), theirs[i].people(), ann, bo)
  } by {
    backers_are_traded(a, b, viewer, ann, bo, ours[i].id)
  }
}

proof fn questions_look_alike(
  a: State,
  b: State,
  viewer: Text?,
  ann: Text,
  bo: Text,
  ours: ShownQuestion,
  theirs: ShownQuestion,
) {
  require a.differs_in_secret(b, viewer, ann, bo)
  require a.is_shown_as(ours) and b.is_shown_as(theirs) and ours.id == theirs.id
  claim identical(ours, theirs)

  backers_are_traded(a, b, viewer, ann, bo, ours.id)
}

pub proof fn lists_look_alike(
  a: State,
  b: State,
  viewer: Text?,
  ann: Text,
  bo: Text,
  ours: [ShownQuestion],
  theirs: [ShownQuestion],
  is_wanted: pure fn(Text) -> Bool,
) {
  require a.differs_in_secret(b, viewer, ann, bo)
  require a.lists(ours, is_wanted) and b.lists(theirs, is_wanted)
  claim identical(ours, theirs)

  prove every x in ours {
    every y in theirs {
      if x.id == y.id { identical(x, y) }
    }
  } by {
    questions_look_alike(a, b, viewer, ann, bo, x, y)
  }

  prove every x in ours { theirs.any(y => y.id == x.id) }
  prove every y in theirs { ours.any(x => x.id == y.id) }

  same_ids_make_one_list(ours, theirs)
}

proof fn same_ids_make_one_list(ours: [ShownQuestion], theirs: [ShownQuestion]) {
  require ours.strictly_sorted((x, y) => x.id < y.id)
  require theirs.strictly_sorted((x, y) => x.id < y.id)
  require every x in ours { theirs.any(y => y.id == x.id) }
  require every y in theirs { ours.any(x => x.id == y.id) }
  require every x in ours {
    every y in theirs {
      if x.id == y.id { identical(x, y) }
    }
  }

  claim identical(ours, theirs)

  (our_ids, their_ids) = (ours.map(it => it.id), theirs.map(it => it.id))
  same_members_sorted(our_ids, their_ids, (x, y) => x < y)
  prove ours.size == theirs.size
  prove every i in 0..ours.size { our_ids[i] == their_ids[i] and identical(ours[i], theirs[i]) }
}

pub proof fn own_part_is_the_same(
  a: State,
  b: State,
  viewer: Text,
  ann: Text,
  bo: Text,
  code: Str,
) {
  require a.differs_in_secret(b, viewer, ann, bo)
  claim every id: Text {
    a.has_asked(viewer, code, id) == b.has_asked(viewer, code, id)
  }

  claim every id: Text {
    a.has_backed(viewer, code, id) == b.has_backed(viewer, code, id)
  }
}

pub proof fn statuses_are_the_same(
  a: State,
  b: State,
  viewer: Text?,
  ann: Text,
  bo: Text,
  code: Str,
) {
  require a.differs_in_secret(b, viewer, ann, bo)
  claim every id: Text { a.status_in(code, id) == b.status_in(code, id) }
}
