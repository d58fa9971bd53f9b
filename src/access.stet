// Who may see and do what. Queries and mutations get their rows from these functions, and don't
// test the user themselves.
import ./state { State, Talk }

// ## Talks

// The talks that someone hosts, with their codes.
pub fn hosted_talks(db: State, user_id: Str) -> List<(Text, Talk)> {
  db.talks.all_with_key(it => it.host, user_id).to_list()
}
