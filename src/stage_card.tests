// Nothing that the audience does moves the buttons on the host's stage card.
import random
import test_tabs { BoundingBox, BrowserTab, css }
import server/scenarios { wait }
import ./audience
import ./main { play }
import ./sample_talk { SampleTalk, first_answer, park, ramp }
import ./scene { Seed, any_of, ask_with, board_of, press, queue_of, refusal }
import ./state { AskedText }

with scenarios, test_tabs

const buttons: List<Text> = ["Mark answered", "Set aside", "Return to the queue", press]

fn places(tab: BrowserTab) -> List<BoundingBox> { buttons.map(it => tab.bounding_box(it)) }

test "the stage card's buttons stay put as a forecast comes and goes, so a tap lands as aimed" {
  play(() => {
    talk = first_answer()
    tab = talk.hana.open_tab("/host/{talk.code}")
    tab.resize(each(390, 1280), 844)
    at_first = places(tab)
    vans = ask_with([talk.ann], talk.code, "Vans?")
    steps = [(1, true, false), (2, true, true), (2, false, false)]
    for (person, is_backing, is_forecast) in steps {
      talk.room[person].send(Server.audience.set_backing(vans, is_backing))
      wait(1s)
      expect tab.is_visible(css(".forecast q", text: ramp)) == is_forecast
      expect places(tab) == at_first
    }

    aimed = at_first[2]
    tab.finger_down(css("html"), aimed.x + aimed.width / 2.0, aimed.y + aimed.height / 2.0)
    tab.finger_up()
    expect talk.progress() == ([], none) and queue_of(talk.code)[0] == "{park} 3.00"
  })
}

// These take one line or many, or can't be wrapped, or need a font that's taller than the page's.
table Words | text: Str                     | times: Int {
  short     | "Vans?"                       | 1
  long      | "Where will residents park? " | 10
  unbroken  | "W"                           | 280
  emoji     | "🚲?"                         | 1
  arabic    | "أين سيركن السكان؟ "          | 6
  sideways  | "\u{489}"                     | 280
}

type Change =
  | ask(person: Int, words: Words)
  | back(pick: Int)
  | withdraw(person: Int, pick: Int)
  | clear_the_queue

// `back` is by all who back the question on stage, so that its answer will change the order.
fn Change.make(self, talk: SampleTalk) {
  waiting = board_of(talk.code).queue.map(it => it.question.id)
  match self {
    :ask(person, words) => {
      text = AskedText.of(words.text.repeat(words.times)) else panic("it's short enough")
      _ = refusal(talk.room[person], Server.audience.ask(talk.code, text, true))
    }
    :back(_) | :withdraw(_, _) if waiting.is_empty() => {}
    :back(pick) => for person in talk.room[..3] {
      person.send(Server.audience.set_backing(waiting[pick % waiting.size], true))
    }
    :withdraw(person, pick) =>
      talk.room[person].send(Server.audience.set_backing(waiting[pick % waiting.size], false))
    :clear_the_queue => for id in waiting {
      for person in talk.room { person.send(Server.audience.set_backing(id, false)) }
      for person in talk.room { _ = refusal(person, Server.audience.take_back(id)) }
    }
  }
}

fn expect_nothing_to_move(size: (Int, Int), scrolled: F64, changes: [Change]) {
  talk = first_answer()
  tab = talk.hana.open_tab("/host/{talk.code}")
  tab.resize(size.0, size.1)
  tab.scroll_by(css("html"), 0.0, scrolled)
  at_first = places(tab)
  for change in changes {
    change.make(talk)
    wait(1s)
    expect not tab.overflows_horizontally(css("html"))
    shown = board_of(talk.code)
    expect tab.texts(css(".forecast q")).size == if shown.overtaker is none { 0 } else { 1 }
    if shown.queue.is_empty() {
      expect buttons[..3].map(it => tab.bounding_box(it)) == at_first[..3]
      expect not tab.bounding_boxes(css("main :is(a, button)")).any(it => it.overlaps(at_first[3]))
    } else {
      expect places(tab) == at_first
    }
  }
}

const windows: List<(Int, Int)> = [(390, 844), (1280, 900), (1280, 600), (700, 1000)]

test "whatever the audience does, each button on the stage card keeps its place" (seed: Seed) {
  set_time_limit(120s)
  var rng = random.new(seed)
  changes = List.filled_by(12, _ => {
    (person, pick) = (rng.below(7), rng.below(100))
    asking = Change.ask(person, any_of(edit rng, Words.all))
    any_of(edit rng, [asking, asking, :back(pick), :withdraw(person, pick), :clear_the_queue])
  })

  scrolled = rng.float() * 255.0
  play(() => expect_nothing_to_move(windows[seed % windows.size], scrolled, changes))
}

test "the stage card's buttons stay put as the queue empties and fills, scrolled or not" {
  set_time_limit(120s)
  changes: List<Change> =
    [:clear_the_queue] + Words.all.flat_map(words => [Change.ask(0, words), Change.clear_the_queue])
  play(() => expect_nothing_to_move(windows[each(0, 2)], each(0.0, 230.0), changes))
}
