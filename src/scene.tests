// Steps that many scenes share.
import calls { ExportCall, Seen }
import random { Rng }
import test_tabs { BrowserTab, css }
import server/scenarios { TestClient, anonymous }
import ./audience
import ./board { Board }
import ./hosting
import ./ranking { Status }
import ./state { Phase, AskedText, Title }
import ./talks { Details }

// A scene in Chromium takes seconds, so one that's drawn at random has only this many runs.
pub type Seed = Int where 0 <= it < 16

pub fn any_of<T: Copy>(edit rng: Rng, items: [T]) -> T {
  rng.choice(items) else panic("there's something to choose")
}

// Returns the talk's code.
pub fn start_talk(host: TestClient, title: Title = "Trams") -> Text {
  host.send(Server.talks.create(Details { title, speaker: "Dr. Okafor" }))
}

pub fn setting_phase(code: Str, from: Phase, to: Phase) -> ExportCall<()> {
  Server.talks.set_phase(code, Seen.of(from), to)
}

// Has the first of these people ask a question, and the rest back it. Returns its id.
pub fn ask_with(backers: [TestClient], code: Str, text: AskedText, is_signed: Bool = true) -> Text {
  id = backers[0].send(Server.audience.ask(code, text, is_signed))
  for backer in backers[1..] { backer.send(Server.audience.set_backing(id, true)) }

  id
}

pub fn moving(id: Str, from: Status, to: Status) -> ExportCall<()> {
  Server.hosting.move(id, Seen.of(from), to)
}

pub fn pressing(answered: Str, started: Str) -> ExportCall<()> {
  Server.hosting.answer_and_start(answered, started)
}

pub fn merging(id: Str, into: Str) -> ExportCall<()> { Server.hosting.merge(id, into) }

pub fn splitting(id: Str) -> ExportCall<()> { Server.hosting.split(id) }

pub fn answer(host: TestClient, id: Str) {
  host.send(moving(id, :waiting, :on_stage))
  host.send(moving(id, :on_stage, :answered))
}

pub fn board_of(code: Str) -> Board { anonymous().send(Server.board.show(code)) }

// Each waiting question and its weight, in order.
pub fn queue_of(code: Str) -> List<Text> {
  board_of(code).queue.map(it => "{it.question.text} {it.weight.to_fixed(2)}")
}

// What someone is told when their call is refused, or none if it's accepted.
pub fn refusal<T: Owned>(caller: TestClient, call: ExportCall<T>) -> Text? {
  _ = caller.send(call) catch error { return error.message }
  none
}

// ## The host's stage card

pub const press = "Answered, start the next"

// Two reasons that a press is refused.
pub const left_the_stage = "That question is no longer on stage, so nothing was changed."
pub const overtaken = "Another question is next now, so nothing was changed."

// What the stage card says is being answered, and what it names.
pub fn card(tab: BrowserTab) -> List<Text> { tab.texts(css(".stage .headline, .one-press p")) }
