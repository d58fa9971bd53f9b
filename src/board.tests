// Plays random talks on the real server and on a slow, plain model, and compares them at each step.
import random
import server/scenarios { TestClient }
import ./account { joined }
import ./audience
import ./hosting
import ./main { play }
import ./ranking { Status }
import ./scene { ask_with, board_of, moving, refusal, start_talk }

data ModelQuestion { id: Text, status: Status = :waiting, backers: List<Int> }

// The questions are in the order that they were asked, and people are numbered from 0.
data Model { questions: List<ModelQuestion> = [] }

const room_size = 5
const most_questions = 15
const full_share = 720_720  // Every number up to 16 divides this.

fn Model.answers(self, person: Int) -> Int {
  @questions.count(it => it.status is :answered and it.backers.has(person))
}

fn Model.weight(self, question: ModelQuestion) -> Int {
  question.backers.sum(person => full_share / (@answers(person) + 1))
}

// The sort is stable, so the oldest wins a tie.
fn Model.queue(self) -> List<ModelQuestion> {
  @questions.filter(it => it.status is :waiting).sorted_by(it => -@weight(it))
}

fn Model.is_unserved(self, person: Int) -> Bool {
  @answers(person) == 0 and @questions.any(it => it.backers.has(person))
}

fn Model.allows(self, question: ModelQuestion, to: Status) -> Bool {
  if question.status is :answered or question.status == to { return false }
  match to {
    :on_stage => @queue().first()?.id == question.id and @questions.all(it => it.status != to)
    :answered => question.status is :on_stage
    else => true
  }
}

fn Model.try_move(edit self, host: TestClient, at: Int, to: Status) {
  question = @questions[at]
  is_allowed = @allows(question, to)
  expect (refusal(host, moving(question.id, question.status, to)) is none) == is_allowed
  if is_allowed { @questions[at].status = to }
}

fn ModelQuestion.try_backing(edit self, room: [TestClient], person: Int, is_backing: Bool) {
  is_accepted = refusal(room[person], Server.audience.set_backing(@id, is_backing)) is none
  expect is_accepted == (@status is :waiting)
  if is_accepted { @backers.retain(it => it != person) }
  if is_accepted and is_backing { @backers.push(person) }
}

fn Model.compare(self, host: TestClient, code: Str) {
  shown = board_of(code).queue
  expect shown.map(it => it.question.id) == @queue().map(it => it.id)
  for i, question in @queue() {
    expect shown[i].weight == F64(@weight(question)) / F64(full_share)
    expect shown[i].question.backers == question.backers.size
    expect shown[i].unserved_backers == question.backers.count(it => @is_unserved(it))
  }

  everyone = List.filled_by(room_size, person => person)
  expect host.send(Server.hosting.desk(code)).reach.unserved
    == everyone.count(it => @is_unserved(it))
}

test "a random talk goes as the model says" with scenarios {
  set_time_limit(120s)
  var rng = random.new(u64(each(1..=6)))
  play(() => {
    (hana, room) = (joined("hana"), List.filled_by(room_size, i => joined("guest{i}")))
    code = start_talk(hana)
    var model = Model {}
    for asked in 0..most_questions {
      asker = asked % room_size
      model.questions.push(ModelQuestion {
        id: ask_with([room[asker]], code, "Why?"),
        backers: [asker],
      })

      for _ in 0..12 {
        at = rng.below(model.questions.size)
        match rng.below(8) {
          0 => model.try_move(hana, at, Status.all[rng.below(Status.all.size)])
          1 => model.carry_on(hana)
          else => model.questions[at].try_backing(room, rng.below(room_size), rng.below(4) > 0)
        }

        model.compare(hana, code)
      }
    }

    expect model.questions.count(it => it.status is :answered) >= 3
  })
}

// Does what a host usually would, which random moves seldom hit upon.
fn Model.carry_on(edit self, host: TestClient) {
  next_id = copy @queue().first()?.id
  if @questions.find_where(it => it.status is :on_stage) is some(staged) {
    @try_move(host, staged, :answered)
  } else if @questions.find_where(it => it.id == next_id) is some(next) {
    @try_move(host, next, :on_stage)
  }
}
