// How rows make up a merged question. Each wording has a row and backing of its own, and a repeat's
// row names its lead. A question goes by its lead's id, and one that isn't merged is its own lead.
part of state

// ## In terms of the saved rows

pub spec fn State.merged_into(self, id: Text) -> Text? { @questions.row(id)?.lead }

pub spec fn State.lead_of(self, id: Text) -> Text { @merged_into(id) else id }

pub spec fn State.is_wording_of(self, wording: Text, id: Text) -> Bool {
  wording == id or @merged_into(wording) == id
}

spec fn State.is_merged(self, id: Text) -> Bool {
  @merged_into(id) is not none or any other: Text { @merged_into(other) == id }
}

// Their ids, oldest first.
pub spec fn State.repeats_of(self, id: Text) -> [Text] {
  @questions.entries().filter(row => row.1.lead == id).map(row => row.0)
}

pub spec fn State.oldest_wording(self, id: Text) -> Text {
  if @repeats_of(id).first() is some(repeat) and repeat < id { repeat } else { id }
}

// This is about one wording, and `is_behind` is about the whole question.
pub spec fn State.backs(self, person: Text, id: Text) -> Bool {
  @backings.row((id, person)) is not none
}

pub spec fn State.is_behind(self, person: Text, id: Text) -> Bool {
  any wording: Text { @is_wording_of(wording, id) and @backs(person, wording) }
}

pub spec fn State.people_behind(self, id: Text) -> [Text] {
  once_each(@backings.entries().filter(row => @is_wording_of(row.0.0, id)).map(row => row.0.1))
}

// The same ids in order, with none of them twice.
pub spec fn once_each(ids: [Text]) -> [Text] {
  claim result.strictly_sorted((a, b) => a < b)
  claim every id: Text { result.has(id) == ids.has(id) }

  last = ids.last() else return []
  rest = once_each(ids[..ids.size - 1])
  rest.filter(it => it < last) + [last] + rest.filter(it => it > last)
}

// ## Working it out

fn State.repeat_ids(self, id: Text) -> List<Text> {
  claim result == @repeats_of(id)

  @questions.all_with_key(it => it.lead, id).keys()
}

// This wording and all that are merged with it. A proof starts from any rows at all, so this tests
// what `State.invariants` says of them.
fn State.wordings_with(self, id: Text, question: Question) -> List<Text> {
  claim every other: Text {
    result.has(other) == @is_wording_of(other, question.lead else id)
  }

  claim every other in result {
    @questions.row(other) is some(it) and it.talk == question.talk and it.status == question.status
  }

  lead = question.lead else id
  wordings = @repeat_ids(lead) + [lead]
  are_together = wordings.all(other => {
    @questions.get(other) is some(it) and it.talk == question.talk and it.status == question.status
  })

  if not are_together { panic("a merged question has one talk and one status") }
  wordings
}

fn State.lead_ids(self, wordings: [Text]) -> List<Text> {
  claim result == once_each(wordings.map(id => @lead_of(id)))

  sorted_set(wordings.map(id => @questions.get(id)?.lead else id))
}

fn State.oldest_id(self, id: Text) -> Text {
  claim result == @oldest_wording(id)

  if @repeat_ids(id).first() is some(repeat) { min(repeat, id) } else { id }
}

fn State.backers_of(self, id: Text) -> List<Text> {
  claim result == @people_behind(id)

  (own, repeats) = (@backers_of_wording(id), @repeat_ids(id))
  if repeats.is_empty() { return own }
  sorted_set(own + repeats.flat_map(it => @backers_of_wording(it)))
}

fn State.backers_of_wording(self, id: Text) -> List<Text> {
  claim result.strictly_sorted((a, b) => a < b)
  claim every person: Text { result.has(person) == @backs(person, id) }

  keys = @backings.all().under(id).keys()
  people = keys.map(key => key.1)
  prove every key in keys { key.0 == id and @backs(key.1, id) }
  prove keys.strictly_sorted((a, b) => a < b)
  prove every person: Text {
    if @backs(person, id) { people.has(person) }
  }

  prove every person in people { @backs(person, id) }
  people
}

fn sorted_set(ids: [Text]) -> List<Text> {
  claim result == once_each(ids)

  Set.of(ids).into_list().sorted()
}
