// These tests break each rule in `State.rules` on purpose. The mutations never do, so nothing else
// would notice if a rule were weakened or removed.

fn talk_by(host_id: Str) -> Talk {
  Talk { host_id, title: "Trams", speaker: "", created_at: Moment.epoch() }
}

// Hana hosts the talk T.
fn sample_state() -> State {
  var sample = State {}
  sample.talks.insert("T", talk_by("hana"))
  sample
}

// Returns the name of the rule that `user_id` breaks by making this edit, if any.
fn broken_by(user_id: Str, before: State = sample_state(), make_edit: fn(edit State)) -> Text? {
  var after = copy before, tx = saved_state.fake_tx(user_id, Moment.epoch())
  make_edit(edit after)
  saved_state.run_rules(before, after, edit tx)
  tx.broken_rule.map(rule => "{rule.text()}")
}

test "only staff can set someone else's name" {
  expect broken_by("ann", db => db.names.put("ann", "Ann")) is none
  expect broken_by("bo", db => db.names.put("ann", "Ann"))
    == "only staff can set someone else's name"

  var after = State {}, as_staff = saved_state.fake_tx("bo", Moment.epoch(), Role.staff.rank())
  after.names.put("ann", "Ann")
  saved_state.run_rules(State {}, after, edit as_staff)
  expect as_staff.broken_rule is none
}

test "only its host can change a talk" {
  rule = "only its host can change a talk"
  expect broken_by("ann", db => db.talks.put("U", talk_by("ann"))) is none
  expect broken_by("ann", db => db.talks.put("U", talk_by("hana"))) == rule
  expect broken_by("ann", db => db.talks.put("T", talk_by("ann"))) == rule
  expect broken_by("ann", db => db.talks.remove("T")) == rule
}
