// These tests break each rule in `State.rules` on purpose. The mutations never do, so nothing else
// would notice if a rule were weakened or removed.

fn talk_by(host_id: Str) -> Talk {
  Talk { host_id, title: "Trams", speaker: "", created_at: Moment.epoch() }
}

fn question_by(asker_id: Str, status: Status = :waiting) -> Question {
  at = Moment.epoch()
  Question {
    talk: "T",
    text: "Why?",
    asker_id,
    is_signed: false,
    asked_at: at,
    status,
    status_since: at,
  }
}

// Hana hosts the talk T, where Ann has asked two questions. Bo backs the newer one, so that's next,
// unless it's given another `status`.
fn sample_state(status: Status = :waiting, phase: Phase = :open) -> State {
  var sample = State {}
  sample.talks.insert("T", Talk { ..talk_by("hana"), phase })
  sample.questions.insert("1", question_by("ann"))
  sample.questions.insert("2", question_by("ann", status))
  force_backing(edit sample, "2", "bo")
  sample
}

fn force_backing(edit db: State, id: Text, backer: Text) {
  db.backings.put((id, backer), Backing { talk: "T" })
}

fn force_status(edit db: State, id: Str, status: Status) {
  db.questions.put(id, question_by("ann", status))
}

fn force_asking(edit db: State, id: Text, talk: Text = "T") {
  db.questions.put(id, Question { ..question_by("ann"), talk })
  db.backings.put((id, "ann"), Backing { talk })
}

// Returns the name of the rule that `user_id` breaks by making this edit, if any.
fn broken_by(user_id: Str, before: State = sample_state(), make_edit: fn(edit State)) -> Text? {
  var after = copy before, tx = saved_state.fake_tx(user_id, Moment.epoch())
  make_edit(edit after)
  saved_state.run_rules(before, after, edit tx)
  tx.broken_rule.map(rule => "{rule.text()}")
}

test "only staff can set someone else's name" {
  expect broken_by("ann", db => db.names.put("ann", "Ann")) is none
  expect broken_by("bo", db => db.names.put("ann", "Ann"))
    == "only staff can set someone else's name"

  var after = State {}, as_staff = saved_state.fake_tx("bo", Moment.epoch(), Role.staff.rank())
  after.names.put("ann", "Ann")
  saved_state.run_rules(State {}, after, edit as_staff)
  expect as_staff.broken_rule is none
}

test "only its host can change a talk" {
  rule = "only its host can change a talk"
  expect broken_by("ann", db => db.talks.put("U", talk_by("ann"))) is none
  expect broken_by("ann", db => db.talks.put("U", talk_by("hana"))) == rule
  expect broken_by("ann", db => db.talks.put("T", talk_by("ann"))) == rule
  expect broken_by("ann", db => db.talks.remove("T")) == rule
}

test "a question is never reworded, and only its asker adds or removes it" {
  rule = "a question is never reworded, and only its asker adds or removes it, as a waiting one"
  expect broken_by("ann", db => force_asking(edit db, "3")) is none
  expect broken_by("ann", db => db.questions.remove("1")) is none
  expect broken_by("ann", db => force_status(edit db, "3", :answered)) == rule
  expect broken_by("hana", db => force_status(edit db, "3", :waiting)) == rule
  expect broken_by("hana", db => db.questions.remove("1")) == rule
  expect broken_by("ann", before: sample_state(:answered), db => db.questions.remove("2")) == rule

  reworded = Question { ..question_by("ann", :set_aside), text: "Why not?" }
  expect broken_by(each("ann", "hana"), db => db.questions.put("1", reworded)) == rule
}

test "a new question has something to see, but a blank one that's already saved can still move" {
  blank = Question { ..question_by("ann"), text: "\u{0}\u{2800}\u{3164}" }
  expect broken_by("ann", db => {
    force_asking(edit db, "3")
    db.questions.put("3", blank)
  }) == "a new question has something to see"

  var before = sample_state()
  before.questions.put("1", blank)
  set_aside = Question { ..blank, status: :set_aside }
  expect broken_by("hana", before: before, db => db.questions.put("1", set_aside)) is none
}

test "only the host moves a question, and an answered one stays answered" {
  rule = "only the host moves a question, and an answered one stays answered"
  expect broken_by("hana", db => force_status(edit db, "2", :set_aside)) is none
  expect broken_by("ann", db => force_status(edit db, "2", :set_aside)) == rule
  expect broken_by("hana", db => force_status(edit db, "2", :answered)) == rule

  to = each(Status.waiting, Status.on_stage, Status.set_aside)
  expect broken_by("hana", before: sample_state(:answered), db => force_status(edit db, "2", to))
    == rule
}

test "only the next question goes on stage, and one at a time" {
  expect broken_by("hana", db => force_status(edit db, "2", :on_stage)) is none
  expect broken_by("hana", db => force_status(edit db, "1", :on_stage))
    == "only the next question goes on stage"
  expect broken_by(
    "hana",
    before: sample_state(:on_stage),
    db => force_status(edit db, "1", :on_stage),
  ) == "one question is on stage at a time"
}

test "a change that empties the stage and fills it counts an answer first, and only an answer" {
  // Bo backs the one on stage and Ann's first. Her third is newer, but Cy has had no answer.
  var before = sample_state(:on_stage)
  force_backing(edit before, "1", "bo")
  force_status(edit before, "3", :waiting)
  force_backing(edit before, "3", "cy")

  (leaves_as, next) = each((Status.answered, "3"), (Status.set_aside, "1"), (Status.waiting, "1"))
  started = each("1", "3")
  broken = broken_by("hana", before: before, db => {
    force_status(edit db, "2", leaves_as)
    force_status(edit db, started, :on_stage)
  })

  expect broken == if started == next { none } else { some("only the next question goes on stage") }
}

test "nobody changes another person's backing" {
  rule = "nobody changes another person's backing"
  expect broken_by("cy", db => force_backing(edit db, "2", "cy")) is none
  expect broken_by("bo", db => db.backings.remove(("2", "bo"))) is none
  expect broken_by("hana", db => force_backing(edit db, "2", "cy")) == rule
  expect broken_by("hana", db => db.backings.remove(("2", "bo"))) == rule
}

test "backing changes only while its question waits" {
  rule = "backing changes only while its question waits"
  before = sample_state(each(Status.on_stage, Status.answered, Status.set_aside))
  expect broken_by("bo", before: before, db => db.backings.remove(("2", "bo"))) == rule
  expect broken_by("cy", before: before, db => force_backing(edit db, "2", "cy")) == rule
}

test "nothing changes in an ended talk" {
  (rule, ended) = ("nothing changes in an ended talk", sample_state(phase: :ended))
  expect broken_by("ann", before: ended, db => force_status(edit db, "3", :waiting)) == rule
  expect broken_by("hana", before: ended, db => force_status(edit db, "2", :on_stage)) == rule
  expect broken_by("cy", before: ended, db => force_backing(edit db, "2", "cy")) == rule
  expect broken_by("bo", before: ended, db => db.backings.remove(("2", "bo"))) == rule
}

test "only an open talk takes questions" {
  closed = sample_state(phase: :backing_only)
  expect broken_by("cy", before: closed, db => force_backing(edit db, "2", "cy")) is none
  expect broken_by("ann", before: closed, db => force_asking(edit db, "3"))
    == "only an open talk takes questions"
}

test "nobody asks with 5 waiting, or again in a talk of 1,000, or at all in one of 1,200" {
  (limit, earlier) = each((5, question_by("ann")), (1_000, question_by("bo", :set_aside)))
  var before = sample_state()
  for id in 3..limit { before.questions.put("{id}", earlier) }
  expect broken_by("ann", before: before, db => force_asking(edit db, "last")) is none

  before.questions.put("last", earlier)
  expect broken_by("ann", before: before, db => force_asking(edit db, "one more"))
    == "nobody asks with 5 waiting, or again in a talk of 1,000, or at all in one of 1,200"
}

test "the rules let a first question into a talk until it holds 1,200" {
  expect broken_by(
    "ann",
    before: crowded_state(each(1_000, 1_199)),
    db => force_asking(edit db, "last"),
  ) is none
  expect broken_by("ann", before: crowded_state(1_200), db => force_asking(edit db, "last"))
    == "nobody asks with 5 waiting, or again in a talk of 1,000, or at all in one of 1,200"
}

test "nobody adds over 500 talks or 500 questions in a day" {
  rule = "nobody adds over 500 talks or 500 questions in a day"
  var before = State {}
  for id in 1..500 {
    before.talks.put("{id}", talk_by("ann"))
    force_asking(edit before, "{id}", talk: "{id}")
  }

  expect broken_by("ann", before: before, db => db.talks.put("T", talk_by("ann"))) is none
  before.talks.put("T", talk_by("ann"))
  expect broken_by("ann", before: before, db => db.talks.put("U", talk_by("ann"))) == rule

  expect broken_by("ann", before: before, db => force_asking(edit db, "last")) is none
  force_asking(edit before, "last")
  expect broken_by("ann", before: before, db => force_asking(edit db, "one more")) == rule

  postdated = Talk { ..talk_by("ann"), created_at: Moment.epoch() + 24h }
  expect broken_by("ann", db => db.talks.put("U", postdated)) == rule
}

test "the host can put back a question whose asker has five others waiting" {
  var before = sample_state(:set_aside)
  for id in 3..=6 { force_asking(edit before, "{id}") }
  expect broken_by("hana", before: before, db => force_status(edit db, "2", :waiting)) is none
}

test "asking a question backs it" {
  expect broken_by("ann", db => force_status(edit db, "3", :waiting))
    == "asking a question backs it"
}

test "a newer question has a larger id" {
  before = sample_state(each(Status.waiting, Status.set_aside))
  expect broken_by("ann", before: before, db => force_asking(edit db, "21")) is none
  id: Text = each("0", "11")
  expect broken_by("ann", before: before, db => force_asking(edit db, id))
    == "a newer question has a larger id"
}

test "a talk ends with an empty stage" {
  ended = Talk { ..talk_by("hana"), phase: :ended }
  expect broken_by("hana", db => db.talks.put("T", ended)) is none
  expect broken_by("hana", before: sample_state(:on_stage), db => db.talks.put("T", ended))
    == "a talk ends with an empty stage"
}

test "no question is left without its talk, or backing without its question" {
  expect broken_by("ann", db => force_asking(edit db, "3", talk: "U")) == "a question's talk exists"
  expect broken_by("hana", db => db.talks.remove("T")) == "a question's talk exists"
  expect broken_by("bo", db => force_backing(edit db, "3", "bo")) == "a backed question exists"
  expect broken_by("ann", db => db.questions.remove("2")) == "a backed question exists"
}

// ## Merged questions

fn force_lead(edit db: State, id: Str, lead: Text?) {
  _ = db.questions.update(id, it => { it.lead = lead })
}

// As `sample_state`, but Ann has asked a third question, and her first is a repeat of her second.
fn merged_state(status: Status = :waiting, phase: Phase = :open) -> State {
  var merged = sample_state(status, phase: phase)
  force_asking(edit merged, "3")
  force_status(edit merged, "1", status)
  force_lead(edit merged, "1", "2")
  merged
}

test "a merged question is shown and ranked once, and counts each backer once" {
  var db = merged_state()
  for backer in ["bo", "cy"] { force_backing(edit db, "1", backer) }

  shown = db.public_questions("T")
  expect shown.map(it => (it.id, it.backers, it.repeats.size)) == [("2", 2, 1), ("3", 1, 0)]
  places = ranking.rank(db.ballots("T")).places
  expect places.map(it => (it.ballot.id, it.ballot.oldest, it.weight.decimal()))
    == [("2", "1", "2"), ("3", "3", "1")]
}

test "a repeat doesn't move without its lead, or a lead without its repeat" {
  id = each("1", "2")
  expect broken_by("hana", before: merged_state(), db => {
    _ = db.questions.update(id, it => { it.status = :set_aside })
  }) == "a repeat has its lead's talk and status, and that lead isn't a repeat"
}

test "a lead exists, is in its repeat's talk, and isn't a repeat itself" {
  rule = "a repeat has its lead's talk and status, and that lead isn't a repeat"
  var before = merged_state()
  before.talks.put("U", talk_by("hana"))
  force_asking(edit before, "4", talk: "U")
  (id, lead) = each(("3", "3"), ("3", "1"), ("2", "3"), ("2", "1"), ("3", "4"), ("3", "5"))
  expect broken_by("hana", before: before, db => force_lead(edit db, id, lead)) == rule

  before.backings.remove(("2", "bo"))
  expect broken_by("ann", before: before, db => db.questions.remove("2")) == rule
}

test "only the host merges or splits, while the question waits, and nothing merged is taken back" {
  rule =
    "only the host merges or splits, while the question waits, and nothing merged is taken back"
  expect broken_by("hana", db => force_lead(edit db, "1", "2")) is none
  expect broken_by("ann", db => force_lead(edit db, "1", "2")) == rule
  expect broken_by("hana", before: merged_state(), db => force_lead(edit db, "1", none)) is none
  expect broken_by("ann", before: merged_state(), db => force_lead(edit db, "1", none)) == rule
  expect broken_by("ann", before: merged_state(), db => db.questions.remove("1")) == rule

  moved = merged_state(each(Status.on_stage, Status.answered, Status.set_aside))
  expect broken_by("hana", before: moved, db => force_lead(edit db, "1", none)) == rule
  expect broken_by(
    "hana",
    before: merged_state(phase: :ended),
    db => force_lead(edit db, "1", none),
  ) == "nothing changes in an ended talk"
}

fn tx_of(user_id: Str) -> saved_state.Tx { saved_state.fake_tx(user_id, Moment.epoch()) }

test "a merged question moves as a whole, and takes one place on the stage" {
  var db = merged_state()
  expect move_as_host(edit db, "1", :waiting, :set_aside) fails _
  move_as_host(edit db, "2", :waiting, :on_stage)
  expect db.questions.all().values().map(it => it.status) == [:on_stage, :on_stage, :waiting]
  expect db.count_on_stage("T") == 1 and db.count_waiting("T", "ann") == 1
  expect broken_by("hana", before: merged_state(), after => { after = copy db }) is none
}

test "only a new backer's backing is saved, and withdrawing from any wording withdraws from all" {
  var db = merged_state()
  id: Text = each("1", "2")
  for backer in ["bo", "cy"] { db.set_backing(tx_of(backer), id, true) }
  expect db.backings.size() == 3 and db.backings.has(("2", "bo")) and db.backings.has((id, "cy"))

  force_backing(edit db, "1", "bo")
  db.set_backing(tx_of("bo"), id, false)
  expect db.backers_of("2") == ["cy"]
}

// ## A full talk

const kept_for_first_questions = "This talk is nearly full, so the remaining room is kept for first questions. You can still back one."
const no_room_left = "This talk has no room left for questions. You can still back one."

// In Hana's talk, 200 people have asked five questions each, and any others one each.
fn crowded_state(questions: Int) -> State {
  var crowded = State {}
  crowded.talks.insert("T", talk_by("hana"))
  for n in 0..questions {
    asker: Text = if n < 1_000 { "guest {n / 5}" } else { "latecomer {n}" }
    crowded.questions.insert(n.zero_pad(4), question_by(asker))
  }

  crowded
}

fn ask_as(edit db: State, asker_id: Str) -> Text {
  var tx = saved_state.fake_tx(asker_id, Moment.epoch())
  db.ask(edit tx, "T", "Why?", false)
}

fn move_as_host(edit db: State, id: Str, from: Status, to: Status) {
  db.move_question(saved_state.fake_tx("hana", Moment.epoch()), id, Seen.of(from), to)
}

test "a talk with 1,000 questions takes one only from someone who has none in it" {
  var db = crowded_state(1_000)
  first = ask_as(edit db, "bo")
  expect db.count_questions("T") == 1_001
  expect ask_as(edit db, "bo") fails e and e.message == kept_for_first_questions

  db.take_back(saved_state.fake_tx("bo", Moment.epoch()), first)
  another = ask_as(edit db, "bo")
  move_as_host(edit db, another, :waiting, :set_aside)
  expect ask_as(edit db, "bo") fails e and e.message == kept_for_first_questions

  move_as_host(edit db, "0000", :waiting, :on_stage)
  move_as_host(edit db, "0000", :on_stage, :answered)
  expect db.count_waiting("T", "guest 0") == 4
  expect ask_as(edit db, "guest 0") fails e and e.message == kept_for_first_questions
}

test "someone with a question of any status can ask a talk's 1,000th, but not its 1,001st" {
  (others, status) =
    (each(998, 999), each(Status.waiting, Status.on_stage, Status.answered, Status.set_aside))
  var db = crowded_state(others)
  force_status(edit db, "hers", status)
  if others == 998 { _ = ask_as(edit db, "ann") }
  expect ask_as(edit db, "ann") fails e and e.message == kept_for_first_questions
}

test "questions in other talks stop a first question only by the daily limit" {
  var db = crowded_state(1_000)
  for n in 0..500 { force_asking(edit db, "other {n}", talk: "{n}") }
  expect ask_as(edit db, "ann") fails e and e.message.contains("500 questions today")
  db.questions.remove("other 0")
  _ = ask_as(edit db, "ann")
}

test "a talk takes 1,200 questions and no more, and can still be backed" {
  var db = crowded_state(1_199)
  eds = ask_as(edit db, "ed")
  expect ask_as(edit db, each("flo", "ed", "guest 0")) fails e and e.message == no_room_left
  db.set_backing(saved_state.fake_tx("flo", Moment.epoch()), eds, true)
  expect db.count_backers(eds) == 2
}
