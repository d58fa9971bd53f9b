// What the server saves, and the rules that it follows. Rows are held in memory, and each change is
// synced to a log on disk before the reply is sent.
part access
part changes
part merging
part question_rules
part stage
part tally
part wordings
part proofs/stage
part proofs/tally
part proofs/wordings
part proofs/privacy/state

import big { Integer }
import calls { Seen }
import time
import server/backend { Tx, User }
import server/members
import server/saved_state
import server/store
import ../share/blanks { is_invisible }
import ../share/limits { max_question_chars }
import ./ranking { Ballot, Queue, Reach, Status }
import ./roles { Role }

// A form shows the message that follows each `where`.
pub type UserName = Text
  where not it.is_blank() and it.char_count() <= 100, "Enter a name of up to 100 characters."

pub type Title = Text
  where not it.is_blank() and it.char_count() <= 120, "Enter a title of up to 120 characters."

pub type Speaker = Text where it.char_count() <= 100, "Keep the speaker's name to 100 characters."

// What a saved question may say. If this were made stricter, an older talk might not open.
pub type QuestionText = Text
  where not it.is_blank() and it.char_count() <= max_question_chars,
    "Enter a question of up to 280 characters."

// What may be asked now.
pub type AskedText = QuestionText
  where not is_invisible(it), "Enter a question of up to 280 characters."

// While a talk is `backing_only`, it takes no new questions, but everything else goes on.
pub type Phase = open | backing_only | ended

pub data Talk {
  host_id: Text,
  title: Title,
  speaker: Speaker,
  created_at: Moment,
  phase: Phase = :open,
}

pub data TalkIndexes { host: store.Index<Text>, host_and_day: store.Index<(Text, time.Date)> }

pub TalkIndexes is store.Indexes<Text, Talk> {
  fn add_keys(edit self, _code: Text, talk: Talk) {
    @host.add(talk.host_id)
    @host_and_day.add((talk.host_id, time.date(talk.created_at)))
  }
}

// `is_signed` says whether the asker's name may be shown. A repeat has the id of its `lead`, and
// shares its status.
pub data Question {
  talk: Text,
  text: QuestionText,
  asker_id: Text,
  is_signed: Bool,
  asked_at: Moment,
  status: Status = :waiting,
  status_since: Moment,
  lead: Text? = none,
}

// The first two are by the talk's code, and the next two are by that and the asker.
pub data QuestionIndexes {
  talk: store.Index<Text>,
  stage: store.Index<Text>,
  asker: store.Index<(Text, Text)>,
  waiting: store.Index<(Text, Text)>,
  asker_and_day: store.Index<(Text, time.Date)>,
  lead: store.Index<Text>,
}

pub QuestionIndexes is store.Indexes<Text, Question> {
  fn add_keys(edit self, _id: Text, question: Question) {
    @talk.add(question.talk)
    if question.status is :on_stage and question.lead is none { @stage.add(question.talk) }
    @asker.add((question.talk, question.asker_id))
    if question.status is :waiting { @waiting.add((question.talk, question.asker_id)) }
    @asker_and_day.add((question.asker_id, time.date(question.asked_at)))
    if question.lead is some(lead) { @lead.add(lead) }
  }
}

// Its key is the question's id and the backer's, so nobody can back a question twice.
pub data Backing { talk: Text }

pub data BackingIndexes { backer_and_talk: store.Index<(Text, Text)> }

pub BackingIndexes is store.Indexes<(Text, Text), Backing> {
  fn add_keys(edit self, key: (Text, Text), backing: Backing) {
    @backer_and_talk.add((key.1, backing.talk))
  }
}

pub type State {
  // By user id. Show these to others, and not email addresses.
  pub names: store.Table<Text, UserName> = store.Table(),
  pub talks: store.Table<Text, Talk, store.InMemory, TalkIndexes> = store.Table(),  // by code

  // These say who asked and who backs what, so they're private to this module and its parts.
  questions: store.Table<Text, Question, store.InMemory, QuestionIndexes> = store.Table(),
  backings: store.Table<(Text, Text), Backing, store.InMemory, BackingIndexes> = store.Table(),
}

pub State is store.Tables

pub const database = saved_state.Database<State>.new()

// Users sign in with an email address that they've shown is theirs. Their session is in a cookie.
pub const store_options: saved_state.Options = saved_state.Options {
  members: members.Options {
    token_transport: :cookie,
    names: :confirmed_emails,
    // So that an admin who leaves can be removed by another. Any admin can then demote or disable
    // the rest.
    top_role: Role.admin.rank(),
  },
}

pub State is saved_state.Stored {
  keeps_members = true
  keeps_jobs = true
  staff_role = Role.staff.rank()  // The lowest rank for an export that takes `Staff`.

  // This runs after every change, whichever mutation, job or sign-up made it. If a rule is broken,
  // nothing is saved. To add a rule, copy one of these, and test it in state.tests.
  fn rules(before: State, after: State, edit tx: saved_state.Tx) {
    // A new table won't compile until it's listed here. Give it a rule, or write `name: _`.
    State { names, talks, questions: _, backings } = after

    only_own_name = names.all_changes(before.names, (member_id, _, _) => member_id == tx.user_id)
    tx.guard_rule(
      "only staff can set someone else's name",
      only_own_name or tx.role >= Role.staff.rank(),
    )

    only_host = talks.all_old_rows(before.talks, talk => talk.host_id == tx.user_id)
      and talks.all_new_values(before.talks, talk => talk.host_id, id => id == tx.user_id)
    kept_only_host = tx.keeps_rule("only its host can change a talk", only_host)
    proved require kept_only_host

    kept_askers = tx.keeps_rule(
      "a question is never reworded, and only its asker adds or removes it, as a waiting one",
      askers_are_respected(before, after, tx.user_id),
    )
    proved require kept_askers

    kept_moves = tx.keeps_rule(
      "only the host moves a question, and an answered one stays answered",
      only_the_host_moves(before, after, tx.user_id),
    )
    proved require kept_moves

    kept_merges = tx.keeps_rule(
      "only the host merges or splits, while the question waits, and nothing merged is taken back",
      only_the_host_merges(before, after, tx.user_id),
    )
    proved require kept_merges

    kept_turns =
      tx.keeps_rule("only the next question goes on stage", only_the_next_is_staged(before, after))
    proved require kept_turns

    kept_stage = tx.keeps_rule("one question is on stage at a time", one_is_on_stage(before, after))
    proved require kept_stage

    only_own = backings.all_changes(before.backings, ((_, backer), _, _) => backer == tx.user_id)
    kept_own = tx.keeps_rule("nobody changes another person's backing", only_own)
    proved require kept_own

    kept_backers = tx.keeps_rule(
      "backing changes only while its question waits",
      backers_are_fixed(before, after),
    )
    proved require kept_backers

    kept_still =
      tx.keeps_rule("nothing changes in an ended talk", ended_talks_are_still(before, after))
    proved require kept_still

    kept_open = tx.keeps_rule("only an open talk takes questions", asked_while_open(before, after))
    proved require kept_open

    kept_visible =
      tx.keeps_rule("a new question has something to see", asked_visibly(before, after))
    proved require kept_visible

    kept_limits = tx.keeps_rule(
      "nobody asks with 5 waiting, or again in a talk of 1,000, or at all in one of 1,200",
      asked_within_limits(before, after),
    )
    proved require kept_limits

    kept_share = tx.keeps_rule(
      "nobody adds over 500 talks or 500 questions in a day",
      added_within_daily_limits(before, after, tx.now),
    )
    proved require kept_share

    kept_backed = tx.keeps_rule("asking a question backs it", asking_is_backing(before, after))
    proved require kept_backed

    // The ranking gives a tie to the smaller id. `tx.new_id` says that its ids are in order, but
    // has no claim to that effect, so this can only be checked as each question is saved.
    tx.guard_rule("a newer question has a larger id", ids_follow_age(before, after))

    kept_empty =
      tx.keeps_rule("a talk ends with an empty stage", ended_with_empty_stage(before, after))
    proved require kept_empty
  }

  fn invariants(before: State, after: State, edit checks: saved_state.Checks) {
    State { talks, questions, backings, .. } = after

    have_talks = questions.all_new_values(before.questions, it => it.talk, code => talks.has(code))
      and talks.all_changes(before.talks, (code, _, talk) => {
        talk is not none or after.count_questions(code) == 0
      })

    kept_talks = checks.keeps_rule("a question's talk exists", have_talks)
    proved require kept_talks

    have_questions = backings.all_changes(before.backings, ((id, _), _, backing) => {
      backing is none or questions.get(id)?.talk == backing?.talk
    })

    none_are_left = questions.all_changes(before.questions, (id, _, question) => {
      question is not none or backings.count_under(id) == 0
    })

    kept_questions = checks.keeps_rule("a backed question exists", have_questions and none_are_left)
    proved require kept_questions

    kept_whole = checks.keeps_rule(
      "a repeat has its lead's talk and status, and that lead isn't a repeat",
      merged_questions_are_whole(before, after),
    )
    proved require kept_whole
  }
}
