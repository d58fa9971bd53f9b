// Plays random talks on the real server and on a slow, plain model, and compares them at each step.
import random
import server/scenarios { TestClient }
import ./account { joined }
import ./audience
import ./hosting
import ./main { play }
import ./ranking { Reach, Status }
import ./scene {
  answer, ask_with, board_of, merging, moving, pressing, refusal, splitting, start_talk,
}

// People are numbered from 0, and so are wordings, in the order that they were asked.
data ModelWording { number: Int, id: Text, asker: Int, backers: List<Int> }

// `id` is the lead's, and the wordings are oldest first.
data ModelQuestion { id: Text, status: Status = :waiting, wordings: List<ModelWording> }

data Model { questions: List<ModelQuestion> = [], heard: List<Text> = [] }

const room_size = 5
const most_questions = 15
const full_share = 720_720  // Every number up to 16 divides this.

fn ModelQuestion.backers(self) -> List<Int> {
  List
    .filled_by(room_size, person => person)
    .filter(person => @wordings.any(it => it.backers.has(person)))
}

fn Model.wordings(self) -> List<ModelWording> {
  @questions.flat_map(it => it.wordings).sorted_by(it => it.number)
}

// The position of the question that has this wording.
fn Model.find(self, id: Str) -> Int {
  @questions.find_where(question => question.wordings.any(it => it.id == id))
    else panic("it was asked")
}

fn Model.answers(self, person: Int) -> Int {
  @questions.count(it => it.status is :answered and it.backers().has(person))
}

fn Model.weight(self, question: ModelQuestion) -> Int {
  question.backers().sum(person => full_share / (@answers(person) + 1))
}

fn Model.queue(self) -> List<ModelQuestion> {
  @questions
    .filter(it => it.status is :waiting)
    .sorted_by(it => (-@weight(it), it.wordings[0].number))
}

fn Model.is_unserved(self, person: Int) -> Bool {
  @answers(person) == 0 and @questions.any(it => it.backers().has(person))
}

fn Model.allows(self, question: ModelQuestion, to: Status) -> Bool {
  if question.status is :answered or question.status == to { return false }
  match to {
    :on_stage => @queue().first()?.id == question.id and @questions.all(it => it.status != to)
    :answered => question.status is :on_stage
    else => true
  }
}

// People ask in turn. Returns the new question's id.
fn Model.ask(edit self, room: [TestClient], code: Str) -> Text {
  number = @wordings().size
  asker = number % room_size
  id = ask_with([room[asker]], code, "Why?")
  @questions.push(ModelQuestion {
    id,
    wordings: [ModelWording { number, id, asker, backers: [asker] }],
  })

  id
}

fn Model.try_move(edit self, host: TestClient, id: Str, to: Status) {
  at = @find(id)
  question = @questions[at]
  is_allowed = question.id == id and @allows(question, to)
  expect (refusal(host, moving(id, question.status, to)) is none) == is_allowed
  if is_allowed { @questions[at].status = to }
  if is_allowed and to is :answered { @heard.push(question.id) }
}

// A press is a "Mark answered" and then a "Start answering", if both would be allowed.
fn Model.try_press(edit self, host: TestClient, id: Str, next_id: Str) {
  (at, next_at) = (@find(id), @find(next_id))
  var later = copy self
  later.questions[at].status = :answered
  is_allowed = (@questions[at].id, @questions[next_at].id) == (id, next_id)
    and @allows(@questions[at], :answered)
    and later.allows(later.questions[next_at], :on_stage)
  expect (refusal(host, pressing(id, next_id)) is none) == is_allowed
  if not is_allowed { return }
  @questions[at].status = :answered
  @questions[next_at].status = :on_stage
  @heard.push(id)
}

fn Model.try_backing(edit self, room: [TestClient], person: Int, id: Str, is_backing: Bool) {
  at = @find(id)
  is_accepted = refusal(room[person], Server.audience.set_backing(id, is_backing)) is none
  expect is_accepted == (@questions[at].status is :waiting)
  if not is_accepted or @questions[at].backers().has(person) == is_backing { return }
  for edit wording in @questions[at].wordings {
    wording.backers.retain(it => it != person)
    if is_backing and wording.id == id { wording.backers.push(person) }
  }
}

fn Model.try_merge(edit self, host: TestClient, id: Str, lead: Str) {
  waiting = @ids_with(:waiting)
  is_allowed = id != lead and waiting.has(id) and waiting.has(lead)
  expect (refusal(host, merging(id, lead)) is none) == is_allowed
  if not is_allowed { return }
  repeats = @questions.remove(@find(id)).wordings
  at = @find(lead)
  @questions[at].wordings = (@questions[at].wordings + repeats).sorted_by(it => it.number)
}

fn Model.try_split(edit self, host: TestClient, id: Str) {
  at = @find(id)
  is_allowed = @questions[at].id != id and @questions[at].status is :waiting
  expect (refusal(host, splitting(id)) is none) == is_allowed
  if not is_allowed { return }
  @questions.push(ModelQuestion { id, wordings: @wordings().filter(it => it.id == id) })
  @questions[at].wordings.retain(it => it.id != id)
}

fn Model.ids_with(self, status: Status) -> List<Text> {
  @questions.filter(it => it.status == status).map(it => it.id).sorted()
}

fn Model.overtaker(self) -> Text? {
  var later = copy self
  for edit question in later.questions {
    if question.status is :on_stage { question.status = :answered }
  }

  next = copy later.queue().first()?.id
  if next == @queue().first()?.id { none } else { next }
}

fn Model.compare_board(self, code: Str) {
  screen = board_of(code)
  expect screen.on_stage?.id == @ids_with(:on_stage).first()
  expect screen.overtaker?.id == @overtaker()
  expect screen.answered.map(it => it.id) == @heard

  (shown, queue) = (screen.queue, @queue())
  expect shown.map(it => it.question.id) == queue.map(it => it.id)
  for i, question in queue {
    expect shown[i].weight == F64(@weight(question)) / F64(full_share)
    expect shown[i].question.backers == question.backers().size
    expect shown[i].question.repeats.map(it => it.id)
      == question.wordings.map(it => it.id).filter(id => id != question.id)
    expect shown[i].unserved_backers == question.backers().count(it => @is_unserved(it))
    expect shown[i].is_tied == (i > 0 and @weight(queue[i - 1]) == @weight(question))
  }
}

fn Model.compare_desk(self, host: TestClient, code: Str) {
  everyone = List.filled_by(room_size, person => person)
  not_aside = @questions.filter(it => it.status is not :set_aside).flat_map(it => it.backers())
  desk = host.send(Server.hosting.desk(code))
  expect desk.set_aside.map(it => it.id) == @ids_with(:set_aside)
  expect desk.reach == Reach {
    unserved: everyone.count(it => @is_unserved(it)),
    served_once: everyone.count(it => @answers(it) == 1),
    served_more: everyone.count(it => @answers(it) > 1),
    nothing_waiting: everyone.count(it => @is_unserved(it) and not not_aside.has(it)),
  }
}

fn Model.compare_seat(self, room: [TestClient], person: Int, code: Str) {
  seat = room[person].send(Server.audience.seat(code))
  theirs = @wordings().filter(it => it.asker == person or it.backers.has(person))
  expect seat.answers == @answers(person)
  expect seat.backed_ids == theirs.filter(it => it.backers.has(person)).map(it => it.id)
  expect seat.asked_ids == theirs.filter(it => it.asker == person).map(it => it.id)
  expect seat.set_aside.map(it => it.id)
    == @ids_with(:set_aside).filter(id => theirs.any(it => @find(it.id) == @find(id)))
}

test "a random talk goes as the model says" with scenarios {
  set_time_limit(120s)
  var rng = random.new(u64(each(1..=6)))
  host_merges = each(false, true)
  play(() => {
    (hana, room) = (joined("hana"), List.filled_by(room_size, i => joined("guest{i}")))

    // Neither this other talk's answer nor its stage may count in the one that's played.
    other = start_talk(hana)
    answer(hana, ask_with(room, other, "Elsewhere?"))
    hana.send(moving(ask_with(room, other, "And here?"), :waiting, :on_stage))

    code = start_talk(hana)
    var model = Model {}
    var ids = List<Text>()
    for _ in 0..most_questions {
      ids.push(model.ask(room, code))
      for step in 0..12 {
        id = ids[rng.below(ids.size)]
        match rng.below(if host_merges { 12 } else { 8 }) {
          0 => model.try_move(hana, id, Status.all[rng.below(Status.all.size)])
          1 => model.carry_on(hana)
          8 => model.try_split(hana, id)
          9 => model.try_merge(hana, id, ids[rng.below(ids.size)])
          10 | 11 => {
            waiting = model.ids_with(:waiting)  // Two random wordings are seldom both waiting.
            if not waiting.is_empty() {
              model.try_merge(
                hana,
                waiting[rng.below(waiting.size)],
                waiting[rng.below(waiting.size)],
              )
            }
          }
          else => model.try_backing(room, rng.below(room_size), id, rng.below(4) > 0)
        }

        model.compare_board(code)
        model.compare_desk(hana, code)
        model.compare_seat(room, step % room_size, code)
      }
    }

    expect model.questions.count(it => it.status is :answered) >= 3
    expect model.questions.any(it => it.wordings.size > 1) == host_merges
  })
}

// Does what a host usually would, which random moves seldom hit upon.
fn Model.carry_on(edit self, host: TestClient) {
  next_id = copy @queue().first()?.id
  if @questions.find_where(it => it.status is :on_stage) is some(staged) {
    @try_move(host, copy @questions[staged].id, :answered)
  } else if next_id is some(next) {
    @try_move(host, next, :on_stage)
  }
}

// The talks above keep the queue so short that an answer seldom changes its lead.
test "a long random queue is pressed through as the model says" with scenarios {
  var rng = random.new(u64(each(1..=6)))
  play(() => {
    (hana, room) = (joined("hana"), List.filled_by(room_size, i => joined("guest{i}")))
    code = start_talk(hana)
    var model = Model {}
    ids = List.filled_by(most_questions, _ => model.ask(room, code))
    for id in ids { model.try_backing(room, rng.below(room_size), id, true) }
    for _ in 0..3 {
      model.try_merge(hana, ids[rng.below(ids.size)], ids[rng.below(ids.size)])
    }

    model.carry_on(hana)
    var overtakes = 0
    while not model.queue().is_empty() {
      (staged, head) = (copy model.ids_with(:on_stage)[0], copy model.queue()[0].id)
      (tipped, any_id) = (model.overtaker() else head, ids[rng.below(ids.size)])
      if tipped != head { overtakes += 1 }
      for (id, next_id) in [(any_id, tipped), (staged, any_id), (staged, head), (staged, tipped)] {
        model.try_press(hana, id, next_id)
        model.compare_board(code)
      }

      expect model.ids_with(:on_stage) == [tipped]
      model.compare_desk(hana, code)
      model.compare_seat(room, rng.below(room_size), code)
    }

    expect overtakes >= 2
  })
}
