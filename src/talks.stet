// Starting a talk, finding one, and the host's changes to it.
import calls { Edit, Seen }
import time
import server/backend { After, Tx, User }
import ../share/talk_code
import ./state { Speaker, State, Talk, Title }

pub type Phase = state.Phase

// What a host types about a talk.
pub data Details { title: Title, speaker: Speaker = "" }

pub data ShownTalk { key code: Text, details: Details, phase: Phase, created_at: Moment }

pub fn shown(code: Str, talk: Talk) -> ShownTalk {
  details = Details { title: talk.title, speaker: talk.speaker }
  ShownTalk { code, details, phase: talk.phase, created_at: talk.created_at }
}

fn newest_first(found: [(Text, Talk)]) -> List<ShownTalk> {
  found.map(((code, talk)) => shown(code, talk)).sorted_by(talk => talk.created_at).reversed()
}

export query hosted(user: User, db: State) -> List<ShownTalk> {
  newest_first(db.hosted_talks(user))
}

export query attended(user: User, db: State) -> List<ShownTalk> {
  newest_first(db.attended_talks(user))
}

// Turns a code as someone typed it into the talk's own.
export query find(db: State, code: Text) -> Text by anyone {
  wanted = talk_code.normalized(code)
  if wanted.size != talk_code.length or not db.talks.has(wanted) {
    fail calls.invalid("There's no talk with that code.", field: "code")
  }

  wanted
}

// Returns the new talk's code. It's random, since anyone who has it can see the talk.
export mutation create(_user: User, details: Details) -> After<NewTalk, Text> {
  After(NewTalk { code: random_code(), details })
}

fn random_code() -> Text {
  var code = ""
  for _ in 0..talk_code.length {
    code.push(talk_code.alphabet[Random.below(talk_code.alphabet.size)])
  }

  code
}

// This keeps one account from filling the server, and still leaves room for a large conference.
const max_started_per_day = 500

data NewTalk { code: Text, details: Details }

NewTalk is backend.Change {
  fn save(self, _user: User, edit db: State, edit tx: Tx) -> Text {
    if db.count_started_on(tx.user_id, time.date(tx.now)) >= max_started_per_day {
      fail calls.invalid(
        "You've started {max_started_per_day} talks today. You can start more tomorrow."
      )
    }

    if db.talks.has(@code) {
      fail calls.invalid("The code that we drew for your talk was taken. Please try again.")
    }

    Details { title, speaker } = @details
    db.talks.insert(@code, Talk { host_id: tx.user_id, title, speaker, created_at: tx.now })
    @code
  }
}

export mutation update(edit db: State, edit tx: Tx, code: Text, change: Edit<Details>) -> Details {
  talk = db.hosted_talk(tx.user_id, code)
  details = change.over(shown(code, talk).details)
  db.talks.put(code, Talk { ..talk, title: details.title, speaker: details.speaker })
  details
}

export mutation set_phase(edit db: State, edit tx: Tx, code: Text, from: Seen<Phase>, to: Phase) {
  talk = db.hosted_talk(tx.user_id, code)
  from.check_unchanged(talk.phase)
  if to is :ended { db.check_stage_is_empty(code) }
  db.talks.put(code, Talk { ..talk, phase: to })
}

// This is for a talk that was started by mistake.
export mutation delete(edit db: State, edit tx: Tx, seen: Seen<ShownTalk>) {
  code = seen.value.code
  seen.check_unchanged(shown(code, db.hosted_talk(tx.user_id, code)))
  if db.count_questions(code) > 0 {
    fail calls.invalid("This talk has questions, so it can be ended, but not deleted.")
  }

  db.talks.remove(code)
}
