// The talk about trams that most scenes start from, at several points in its life.
import server/scenarios { TestClient }
import ./account { joined }
import ./audience
import ./scene { ask_with, board_of, merging, moving, pressing, queue_of, start_talk }
import ./state { AskedText }

pub const park = "Where will residents park?"
pub const ramp = "Will every stop have a ramp?"
pub const night = "How loud will it be at night?"
pub const wake = "Will trams wake us up?"
pub const spaces = "What happens to our parking spaces?"

// Hana is the host. `room` has the seven others, in this order, and `ids` is by a question's words.
pub data SampleTalk {
  code: Text,
  hana: TestClient,
  ann: TestClient,
  bo: TestClient,
  cy: TestClient,
  di: TestClient,
  ed: TestClient,
  flo: TestClient,
  gus: TestClient,
  room: List<TestClient>,
  ids: Map<Text, Text> = Map(),
}

fn nothing_asked() -> SampleTalk {
  (hana, room) = (joined("hana"), ["ann", "bo", "cy", "di", "ed", "flo", "gus"].map(joined))
  [ann, bo, cy, di, ed, flo, gus] = room else panic("there are seven")
  SampleTalk { code: start_talk(hana), hana, ann, bo, cy, di, ed, flo, gus, room }
}

fn SampleTalk.add(edit self, text: AskedText, backers: [TestClient], is_signed: Bool = true) {
  @ids[text] = ask_with(backers, @code, text, is_signed: is_signed)
}

// ## Where a scene can start

// The questions about parking, ramps, the night and waking are waiting, and weigh 3, 2, 1 and 1.
pub fn four_waiting(first: AskedText = park, is_signed: Bool = true) -> SampleTalk {
  var talk = nothing_asked()
  talk.add(first, [talk.ann, talk.bo, talk.cy], is_signed: is_signed)
  talk.add(ramp, [talk.di, talk.ed], is_signed: is_signed)
  talk.add(night, [talk.flo], is_signed: is_signed)
  talk.add(wake, [talk.gus], is_signed: is_signed)
  talk
}

// Hana is answering the question about parking, and the other three are waiting.
pub fn first_answer() -> SampleTalk {
  talk = four_waiting()
  talk.hana.send(moving(talk.id(park), :waiting, :on_stage))
  talk
}

// She has pressed once, and is answering the question about ramps.
pub fn second_answer() -> SampleTalk {
  talk = first_answer()
  talk.hana.send(pressing(talk.id(park), talk.id(ramp)))
  talk
}

// Hana has merged Ann's signed question into Cy's unsigned one, and Bo backs both. It ties with the
// only other, which is newer than its repeat and older than its lead.
pub fn parking_merged() -> SampleTalk {
  var talk = nothing_asked()
  talk.add(park, [talk.ann, talk.bo])
  talk.add(ramp, [talk.di, talk.ed, talk.flo])
  talk.add(spaces, [talk.cy, talk.bo], is_signed: false)
  expect queue_of(talk.code) == ["{ramp} 3.00", "{park} 2.00", "{spaces} 2.00"]
  talk.hana.send(merging(talk.id(park), talk.id(spaces)))
  talk
}

// ## Reading it back

pub fn SampleTalk.id(self, text: Str) -> Text {
  @ids.get(text) else panic("the talk started with that question")
}

// The words of the answered questions, in order, and of the one on stage.
pub fn SampleTalk.progress(self) -> (List<Text>, Text?) {
  shown = board_of(@code)
  (shown.answered.map(it => it.text), shown.on_stage?.text)
}

// How many answers each person in the room has had.
pub fn SampleTalk.answers(self) -> List<Int> {
  @room.map(it => it.send(Server.audience.seat(@code)).answers)
}
