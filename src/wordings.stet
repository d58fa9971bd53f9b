// How rows make up a merged question. Each wording has a row and backing of its own, and a repeat's
// row names its lead. A question goes by its lead's id, and one that isn't merged is its own lead.
part of state

// ## In terms of the saved rows

pub spec fn State.merged_into(self, id: Text) -> Text? { @questions.row(id)?.lead }

pub spec fn State.lead_of(self, id: Text) -> Text { @merged_into(id) else id }

pub spec fn State.is_wording_of(self, wording: Text, id: Text) -> Bool {
  wording == id or @merged_into(wording) == id
}

spec fn State.is_merged(self, id: Text) -> Bool {
  @merged_into(id) is not none or any other: Text { @merged_into(other) == id }
}

// Their ids, oldest first.
pub spec fn State.repeats_of(self, id: Text) -> [Text] {
  @questions.entries().filter(row => row.1.lead == id).map(row => row.0)
}

pub spec fn State.oldest_wording(self, id: Text) -> Text {
  if @repeats_of(id).first() is some(repeat) and repeat < id { repeat } else { id }
}

pub spec fn State.backs_wording(self, person: Text, wording: Text) -> Bool {
  @backings.row((wording, person)) is not none
}

pub spec fn State.backs_question(self, person: Text, id: Text) -> Bool {
  any wording: Text {
    @is_wording_of(wording, id) and @backs_wording(person, wording)
  }
}

pub spec fn State.question_backers(self, id: Text) -> [Text] {
  once_each(@backings.entries().filter(row => @is_wording_of(row.0.0, id)).map(row => row.0.1))
}

// The same ids in order, with none of them twice.
pub spec fn once_each(ids: [Text]) -> [Text] {
  claim result.strictly_sorted((a, b) => a < b)
  claim every id: Text { result.has(id) == ids.has(id) }

  last = ids.last() else return []
  rest = once_each(ids[..ids.size - 1])
  rest.filter(it => it < last) + [last] + rest.filter(it => it > last)
}

// ## Working it out

fn State.repeat_ids(self, id: Text) -> List<Text> {
  claim result == @repeats_of(id)

  ids = @questions.all_with_key(it => it.lead, id).keys()
  proof repeats_are_listed(self, id)
  proof same_members_sorted(ids, @repeats_of(id), (a, b) => a < b)
  ids
}

// This wording and all that are merged with it. A proof starts from any rows at all, so this tests
// what `State.invariants` says of them.
fn State.wordings_with(self, id: Text, question: Question) -> List<Text> {
  claim every other: Text {
    result.has(other) == @is_wording_of(other, question.lead else id)
  }

  claim every other in result {
    @questions.row(other) is some(it) and it.talk == question.talk and it.status == question.status
  }

  lead = question.lead else id
  wordings = @repeat_ids(lead) + [lead]
  are_together = wordings.all(other => {
    @questions.get(other) is some(it) and it.talk == question.talk and it.status == question.status
  })

  if not are_together { panic("a merged question has one talk and one status") }
  wordings
}

fn State.change_each(edit self, ids: [Text], change: pure fn(Question) -> Question) {
  claim @has_changed(old self, ids, change)

  spec earlier = self
  changed = ids.map(id => change(@saved_question(id)))
  for done, id in ids {
    invariant @has_changed(earlier, ids[..done], change)

    @questions.put(id, changed[done])
  }
}

spec fn State.has_changed(
  self,
  earlier: State,
  ids: [Text],
  change: pure fn(Question) -> Question,
) -> Bool {
  every id: Text {
    if ids.has(id) {
      earlier.questions.row(id) is some(was) and @questions.row(id) == change(was)
    } else {
      @questions.row(id) == earlier.questions.row(id)
    }
  }
}

fn State.lead_ids(self, wordings: [Text]) -> List<Text> {
  claim result == once_each(wordings.map(id => @lead_of(id)))

  sorted_set(wordings.map(id => @questions.get(id)?.lead else id))
}

fn State.oldest_id(self, id: Text) -> Text {
  claim result == @oldest_wording(id)

  if @repeat_ids(id).first() is some(repeat) { min(repeat, id) } else { id }
}

fn State.backers_of(self, id: Text) -> List<Text> {
  claim result == @question_backers(id)

  (own, repeats) = (@backers_of_wording(id), @repeat_ids(id))
  people = if repeats.is_empty() { own } else { sorted_set(own + @backers_of_any(repeats)) }
  proof repeats_are_listed(self, id)
  proof people_are_listed(self, id)
  prove every person: Text { people.has(person) == @backs_question(person, id) }
  proof same_members_sorted(people, @question_backers(id), (a, b) => a < b)
  people
}

fn State.backers_of_any(self, wordings: [Text]) -> List<Text> {
  claim every person: Text {
    result.has(person) == wordings.any(it => @backs_wording(person, it))
  }

  wordings.flat_map(it => @backers_of_wording(it))
}

fn State.backers_of_wording(self, id: Text) -> List<Text> {
  claim result.strictly_sorted((a, b) => a < b)
  claim every person: Text { result.has(person) == @backs_wording(person, id) }

  keys = @backings.all().under(id).keys()
  people = keys.map(key => key.1)
  prove every key in keys { key.0 == id and @backs_wording(key.1, id) }
  prove keys.strictly_sorted((a, b) => a < b)
  prove every person: Text {
    if @backs_wording(person, id) { people.has(person) }
  }

  prove every person in people { @backs_wording(person, id) }
  people
}

fn sorted_set(ids: [Text]) -> List<Text> {
  claim result == once_each(ids)

  var sorted = Set.of(ids).into_list()
  spec distinct = sorted
  sorted.sort()
  proof permutation_distinct(sorted, distinct, it => it)
  prove sorted.strictly_sorted((a, b) => a < b)
  proof same_members_sorted(sorted, once_each(ids), (a, b) => a < b)
  sorted
}
