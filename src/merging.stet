// The host's merges and splits. Each only changes which lead a wording has. As in changes.stet, the
// claims say just when it's accepted, and what it does.
part of state

pub fn State.merge(edit self, tx: Tx, id: Text, lead_id: Text) {
  claim succeeds == old @allows_merge(tx.user_id, id, lead_id)
  claim if fails { identical(self, old self) } else { @keeps_standings(old self) }
  claim if succeeds {
    every other: Text {
      @has_row_from(
        old self,
        other,
        if (old self).is_wording_of(other, id) {
          some(lead_id)
        } else {
          (old self).merged_into(other)
        },
      )
    }
  }

  question = @hosted_question(tx.user_id, id)
  if id == lead_id {
    fail calls.invalid("A question can't be merged into itself.")
  }

  lead =
    @questions.get(lead_id) else fail calls.not_found("The other question has been taken back.")
  if lead.talk != question.talk {
    fail calls.invalid("Those questions are in different talks.")
  }

  if question.lead is not none or lead.lead is not none {
    fail calls.invalid("One of those questions has already been merged into another.")
  }

  if question.status is not :waiting or lead.status is not :waiting {
    fail calls.invalid("Questions can only be merged while both are waiting.")
  }

  spec earlier = self
  wordings = @wordings_with(id, question)
  @change_each(wordings, it => Question { ..it, lead: lead_id })
  proof regrouping_is_free(earlier, self)
}

spec fn State.allows_merge(self, user_id: Text, id: Text, lead_id: Text) -> Bool {
  it = @questions.row(id) else return false
  @talks.row(it.talk)?.host_id == user_id
    and not @has_ended(it.talk)
    and id != lead_id
    and @is_waiting(it.talk, id)
    and @is_waiting(it.talk, lead_id)
}

pub fn State.split(edit self, tx: Tx, id: Text) {
  claim succeeds == old @allows_split(tx.user_id, id)
  claim if fails { identical(self, old self) } else { @keeps_standings(old self) }
  claim if succeeds {
    @has_row_from(old self, id, none) and @questions.differs_only_at(old @questions, id)
  }

  question = @hosted_question(tx.user_id, id)
  if question.lead is none {
    fail calls.invalid("That question isn't a repeat, so it can't be split off.")
  }

  if question.status is not :waiting {
    fail calls.invalid("A repeat can only be split off while its question is waiting.")
  }

  if not @follows_its_lead(id) or not @repeat_ids(id).is_empty() {
    panic("a repeat has its lead's talk and status, and no repeats of its own")
  }

  spec earlier = self
  @questions.put(id, Question { ..question, lead: none })
  proof regrouping_is_free(earlier, self)
}

spec fn State.allows_split(self, user_id: Text, id: Text) -> Bool {
  it = @questions.row(id) else return false
  @talks.row(it.talk)?.host_id == user_id
    and not @has_ended(it.talk)
    and it.lead is not none
    and it.status is :waiting
}

// The row is as it was in `earlier`, apart from having that lead.
spec fn State.has_row_from(self, earlier: State, id: Text, lead: Text?) -> Bool {
  was = earlier.questions.row(id) else return @questions.row(id) is none
  @questions.row(id) == Question { ..was, lead }
}

// Everyone backs the same wordings, counts for as much, and is unserved just if they were before.
spec fn State.keeps_standings(self, earlier: State) -> Bool {
  identical(@backings, earlier.backings) and every code: Text {
    every person: Text {
      @answers_had(code, person) == earlier.answers_had(code, person)
        and @takes_part(code, person) == earlier.takes_part(code, person)
    }
  }
}
