// Starting a talk, finding one, and the host's changes to it.
import calls
import server/backend { After, Tx, User }
import ../share/talk_code
import ./state { Phase, Speaker, State, Talk, Title }

// What a host types about a talk.
pub data Details { title: Title, speaker: Speaker = "" }

pub data ShownTalk { key code: Text, details: Details, phase: Phase, created_at: Moment }

pub fn shown(code: Str, talk: Talk) -> ShownTalk {
  details = Details { title: talk.title, speaker: talk.speaker }
  ShownTalk { code, details, phase: talk.phase, created_at: talk.created_at }
}

fn newest_first(found: [(Text, Talk)]) -> List<ShownTalk> {
  found.map(((code, talk)) => shown(code, talk)).sorted_by(talk => talk.created_at).reversed()
}

export query hosted(user: User, db: State) -> List<ShownTalk> {
  newest_first(db.hosted_talks(user))
}

// Returns the new talk's code. It's random, since anyone who has it can see the talk.
export mutation create(_user: User, details: Details) -> After<NewTalk, Text> {
  After(NewTalk { code: random_code(), details })
}

fn random_code() -> Text {
  var code = ""
  for _ in 0..talk_code.length {
    code.push(talk_code.alphabet[Random.below(talk_code.alphabet.size)])
  }

  code
}

data NewTalk { code: Text, details: Details }

NewTalk is backend.Change {
  fn save(self, _user: User, edit db: State, edit tx: Tx) -> Text {
    if db.talks.has(@code) {
      fail calls.invalid("The code that we drew for your talk was taken. Please try again.")
    }

    Details { title, speaker } = @details
    db.talks.insert(@code, Talk { host_id: tx.user_id, title, speaker, created_at: tx.now })
    @code
  }
}
