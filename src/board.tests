// Plays random talks on the real server and on a slow, plain model, and compares them at each step.
import random
import server/scenarios { TestClient }
import ./account { joined }
import ./audience
import ./hosting
import ./main { play }
import ./ranking { Reach, Status }
import ./scene { answer, ask_with, board_of, moving, refusal, start_talk }

data ModelQuestion { id: Text, asker: Int, status: Status = :waiting, backers: List<Int> }

// The questions are in the order that they were asked, and people are numbered from 0.
data Model { questions: List<ModelQuestion> = [], heard: List<Text> = [] }

const room_size = 5
const most_questions = 15
const full_share = 720_720  // Every number up to 16 divides this.

fn Model.answers(self, person: Int) -> Int {
  @questions.count(it => it.status is :answered and it.backers.has(person))
}

fn Model.weight(self, question: ModelQuestion) -> Int {
  question.backers.sum(person => full_share / (@answers(person) + 1))
}

// The sort is stable, so the oldest wins a tie.
fn Model.queue(self) -> List<ModelQuestion> {
  @questions.filter(it => it.status is :waiting).sorted_by(it => -@weight(it))
}

fn Model.is_unserved(self, person: Int) -> Bool {
  @answers(person) == 0 and @questions.any(it => it.backers.has(person))
}

fn Model.allows(self, question: ModelQuestion, to: Status) -> Bool {
  if question.status is :answered or question.status == to { return false }
  match to {
    :on_stage => @queue().first()?.id == question.id and @questions.all(it => it.status != to)
    :answered => question.status is :on_stage
    else => true
  }
}

fn Model.try_move(edit self, host: TestClient, at: Int, to: Status) {
  question = @questions[at]
  is_allowed = @allows(question, to)
  expect (refusal(host, moving(question.id, question.status, to)) is none) == is_allowed
  if is_allowed { @questions[at].status = to }
  if is_allowed and to is :answered { @heard.push(question.id) }
}

fn ModelQuestion.try_backing(edit self, room: [TestClient], person: Int, is_backing: Bool) {
  is_accepted = refusal(room[person], Server.audience.set_backing(@id, is_backing)) is none
  expect is_accepted == (@status is :waiting)
  if is_accepted { @backers.retain(it => it != person) }
  if is_accepted and is_backing { @backers.push(person) }
}

fn Model.ids_with(self, status: Status) -> List<Text> {
  @questions.filter(it => it.status == status).map(it => it.id)
}

fn Model.overtaker(self) -> Text? {
  var later = copy self
  for edit question in later.questions {
    if question.status is :on_stage { question.status = :answered }
  }

  leader = copy later.queue().first()?.id
  if leader == @queue().first()?.id { none } else { leader }
}

fn Model.compare_board(self, code: Str) {
  screen = board_of(code)
  expect screen.on_stage?.id == @ids_with(:on_stage).first()
  expect screen.overtaker?.id == @overtaker()
  expect screen.answered.map(it => it.id) == @heard

  (shown, queue) = (screen.queue, @queue())
  expect shown.map(it => it.question.id) == queue.map(it => it.id)
  for i, question in queue {
    expect shown[i].weight == F64(@weight(question)) / F64(full_share)
    expect shown[i].question.backers == question.backers.size
    expect shown[i].unserved_backers == question.backers.count(it => @is_unserved(it))
    expect shown[i].is_tied == (i > 0 and @weight(queue[i - 1]) == @weight(question))
  }
}

fn Model.compare_desk(self, host: TestClient, code: Str) {
  everyone = List.filled_by(room_size, person => person)
  not_aside = @questions.filter(it => it.status is not :set_aside).flat_map(it => it.backers)
  desk = host.send(Server.hosting.desk(code))
  expect desk.set_aside.map(it => it.id) == @ids_with(:set_aside)
  expect desk.reach == Reach {
    unserved: everyone.count(it => @is_unserved(it)),
    served_once: everyone.count(it => @answers(it) == 1),
    served_more: everyone.count(it => @answers(it) > 1),
    nothing_waiting: everyone.count(it => @is_unserved(it) and not not_aside.has(it)),
  }
}

fn Model.compare_seat(self, room: [TestClient], person: Int, code: Str) {
  seat = room[person].send(Server.audience.seat(code))
  theirs = @questions.filter(it => it.asker == person or it.backers.has(person))
  expect seat.answers == @answers(person)
  expect seat.backed_ids == theirs.filter(it => it.backers.has(person)).map(it => it.id)
  expect seat.asked_ids == theirs.filter(it => it.asker == person).map(it => it.id)
  expect seat.set_aside.map(it => it.id)
    == theirs.filter(it => it.status is :set_aside).map(it => it.id)
}

test "a random talk goes as the model says" with scenarios {
  set_time_limit(120s)
  var rng = random.new(u64(each(1..=6)))
  play(() => {
    (hana, room) = (joined("hana"), List.filled_by(room_size, i => joined("guest{i}")))

    // Neither this other talk's answer nor its stage may count in the one that's played.
    other = start_talk(hana)
    answer(hana, ask_with(room, other, "Elsewhere?"))
    hana.send(moving(ask_with(room, other, "And here?"), :waiting, :on_stage))

    code = start_talk(hana)
    var model = Model {}
    for asked in 0..most_questions {
      asker = asked % room_size
      model.questions.push(ModelQuestion {
        id: ask_with([room[asker]], code, "Why?"),
        asker,
        backers: [asker],
      })

      for step in 0..12 {
        at = rng.below(model.questions.size)
        match rng.below(8) {
          0 => model.try_move(hana, at, Status.all[rng.below(Status.all.size)])
          1 => model.carry_on(hana)
          else => model.questions[at].try_backing(room, rng.below(room_size), rng.below(4) > 0)
        }

        model.compare_board(code)
        model.compare_desk(hana, code)
        model.compare_seat(room, step % room_size, code)
      }
    }

    expect model.questions.count(it => it.status is :answered) >= 3
  })
}

// Does what a host usually would, which random moves seldom hit upon.
fn Model.carry_on(edit self, host: TestClient) {
  next_id = copy @queue().first()?.id
  if @questions.find_where(it => it.status is :on_stage) is some(staged) {
    @try_move(host, staged, :answered)
  } else if @questions.find_where(it => it.id == next_id) is some(next) {
    @try_move(host, next, :on_stage)
  }
}
