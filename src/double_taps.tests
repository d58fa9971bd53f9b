// A double tap is one press, whatever the first tap has put under the finger.
import random
import test_tabs { BoundingBox, BrowserTab, css }
import server/scenarios { TestClient, wait }
import ./account { joined }
import ./audience { Seat }
import ./board { Board }
import ./main { play }
import ./sample_talk { SampleTalk, four_waiting, night, park, ramp, second_answer, wake }
import ./scene {
  Seed, any_of, ask_with, board_of, card, left_the_stage, merging, moving, overtaken, press,
  queue_of,
}
import ./state { AskedText }

with scenarios, test_tabs

// The default size is a phone's. Asking for a box moves a test to Chromium, where a tap has a spot.
fn open_window(person: TestClient, address: Str, size: (Int, Int) = (390, 844)) -> BrowserTab {
  tab = person.open_tab(address)
  tab.resize(size.0, size.1)
  tab.set_frame_rate(10)
  expect tab.bounding_box(css("html")).width > 0.0
  tab
}

// A step has to name something that no dialog covers.
fn top_layer(tab: BrowserTab) -> Text {
  dialogs: List<Text> = ["dialog.confirm", "dialog"]
  dialogs.first_where(it => tab.is_visible(css(it))) else "html"
}

type Pointer = finger | mouse

// Taps whatever is at this point of the window.
fn tap_at(tab: BrowserTab, x: F64, y: F64, pointer: Pointer = :finger) {
  layer = css(top_layer(tab))
  box = tab.bounding_box(layer)
  match pointer {
    :finger => {
      tab.finger_down(layer, x - box.x, y - box.y)
      tab.finger_up()
    }
    :mouse => {
      tab.point_at(layer, x - box.x, y - box.y)
      tab.pointer_down()
      tab.pointer_up()
    }
  }
}

// A step takes some time itself, so a wait after it would put two taps too far apart.
fn wait_until(time: Moment) { wait(max(time - Clock.now(), 0s)) }

// `down` is how far down the target the taps land, from 0 to 1. Unless it's told how far
// `apart` the taps are, this tries two gaps.
fn tap_twice(
  tab: BrowserTab,
  target: Str,
  down: F64 = 0.5,
  apart: Duration? = none,
  pointer: Pointer = :finger,
) {
  tab.hover(target)  // This scrolls to it.
  box = tab.bounding_box(target)
  (x, y) = (box.x + box.width / 2.0, box.y + box.height * down)
  again_at = Clock.now() + (apart else each(600ms, 900ms))
  tap_at(tab, x, y, pointer: pointer)
  wait_until(again_at)
  tap_at(tab, x, y, pointer: pointer)
  wait(2s)
}

// ## The host

test "two taps on Start answering don't mark the question answered" {
  play(() => {
    talk = four_waiting()
    tab = open_window(talk.hana, "/host/{talk.code}")
    tap_twice(tab, "Start answering")
    expect talk.progress() == ([], park) and tab.is_visible("7 of 7 people")
    tab.tap("Mark answered")
    expect talk.progress() == ([park], none)
  })
}

test "two taps on Set aside take one question" {
  play(() => {
    talk = four_waiting()
    tap_twice(open_window(talk.hana, "/host/{talk.code}"), "Set aside")
    expect queue_of(talk.code) == ["{ramp} 2.00", "{night} 1.00", "{wake} 1.00"]
  })
}

test "two taps on Merge them set nothing aside" {
  play(() => {
    talk = four_waiting()
    tab = open_window(talk.hana, "/host/{talk.code}")
    for target in ["Merge {wake}", css("[role=option]", text: night)] {
      tab.tap(target)
      wait(2s)
    }

    tap_twice(tab, "Merge them")
    expect queue_of(talk.code) == ["{park} 3.00", "{ramp} 2.00", "{night} 2.00"]
    expect tab.is_visible("Set aside (0)")
  })
}

test "two clicks on Put back return one question" {
  play(() => {
    talk = four_waiting()
    for id in [talk.id(night), talk.id(wake)] { talk.hana.send(moving(id, :waiting, :set_aside)) }
    tab = open_window(talk.hana, "/host/{talk.code}", size: (1280, 900))
    tab.click("Set aside (2)")
    (first, second) = (tab.texts(css(".text"))[0], tab.texts(css(".text"))[1])
    tap_twice(tab, "Put back {first}", pointer: :mouse)
    expect tab.texts(css(".text")) == [second] and tab.is_visible("Queue (3)")
  })
}

test "two taps on a button that asks first leave its dialog open" {
  play(() => {
    talk = four_waiting()
    (person, screen, button) =
      each((talk.hana, "host", "Merge {wake}"), (talk.flo, "t", "Take back {night}"))
    tab = open_window(person, "/{screen}/{talk.code}")
    tab.scroll_by(css("html"), 0.0, 1000.0)
    tap_twice(tab, button)
    expect tab.count(css("dialog[open]")) == 1 and queue_of(talk.code).size == 4
  })
}

test "two taps on a lead don't confirm the merge" {
  play(() => {
    talk = four_waiting()
    tab = open_window(talk.hana, "/host/{talk.code}")
    for target in ["Merge {wake}", css("[role=option]", text: night)] {
      tab.tap(target)
      wait(2s)
    }

    confirm = tab.bounding_box("Merge them")
    tab.press("escape")
    expect tab.bounding_boxes(css("[role=option]")).any(it => it.overlaps(confirm))
    for _ in 0..2 {
      tap_at(tab, confirm.x + 20.0, confirm.y + 10.0)
      wait(700ms)
    }

    expect tab.is_visible("Merge them") and queue_of(talk.code).size == 4
  })
}

test "the second tap doesn't hide the first one's refusal" {
  play(() => {
    (talk, hal) = (four_waiting(), joined("hal"))
    tab = open_window(talk.hana, "/host/{talk.code}")
    box = tab.bounding_box("Start answering")
    tab.set_network(:late_request(200ms))
    tab.tap("Start answering")
    for person in [hal, talk.gus] {
      person.send(Server.audience.set_backing(talk.id(ramp), true))
    }

    wait(800ms)
    expect tab.is_visible("Another question is next now.")
    tap_at(tab, box.x + box.width / 2.0, box.y + box.height / 2.0)
    wait(2s)
    expect talk.progress() == ([], none) and tab.is_visible("Another question is next now.")
  })
}

// ## "Answered, start the next"

const long_question = "Where will residents park while the line is being built, given that the council has already sold the car park behind the library, and that the permits for the side streets were all taken up last year? And will there be any help for people who have to drive for their work?"

test "two taps on a tall card's Answered, start the next leave the talk open" {
  play(() => {
    talk = four_waiting(first: long_question)
    for at, length in [60, 80, 100] {
      text = AskedText.of(long_question[..length]) else panic("it's short enough")
      talk.hana.send(merging(ask_with([talk.room[at]], talk.code, text), talk.id(long_question)))
    }

    talk.hana.send(moving(talk.id(long_question), :waiting, :on_stage))
    tab = open_window(talk.hana, "/host/{talk.code}")
    tab.tap("Asked 4 times")
    tap_twice(tab, press, down: each(0.05, 0.5))
    expect talk.progress() == ([long_question], ramp) and board_of(talk.code).talk.phase is :open
  })
}

test "two clicks in the same spot are one press, even if the first has been saved" {
  set_time_limit(120s)
  play(() => {
    (talk, apart) = (second_answer(), each(300ms, 800ms))
    tab = open_window(talk.hana, "/host/{talk.code}", size: (each(390, 1280), 844))
    tap_twice(tab, press, apart: apart, pointer: :mouse)
    wait(1m)
    expect talk.progress() == ([park, ramp], night) and queue_of(talk.code) == ["{wake} 1.00"]
    tap_twice(tab, press, apart: apart, pointer: :mouse)
    wait(1m)
    expect talk.progress() == ([park, ramp, night], wake)
  })
}

test "the stage card's buttons are off for a second after a press, and then work" {
  play(() => {
    talk = second_answer()
    tab = talk.hana.open_tab("/host/{talk.code}")
    buttons: List<Text> = [press, "Mark answered", "Set aside", "Return to the queue"]
    tab.click(press)
    wait(850ms)
    expect card(tab) == [night, "Then: {wake}"] and buttons.all(it => tab.is_disabled(it))
    wait(150ms)
    expect buttons.all(it => tab.is_enabled(it))
    tab.click("Mark answered")
    expect talk.progress() == ([park, ramp, night], none) and tab.is_enabled("Start answering")
  })
}

test "after a refusal, the second click can't land on the card that takes the stage's place" {
  play(() => {
    talk = second_answer()
    tab = talk.hana.open_tab("/host/{talk.code}")
    tab.set_network(:late_request(200ms))
    tab.click(press)
    talk.hana.send(moving(talk.id(ramp), :on_stage, :waiting))
    wait(600ms)
    expect tab.is_visible(left_the_stage)
    expect tab.is_disabled("Start answering") and tab.is_disabled("Set aside")
    wait(400ms)
    tab.click("Start answering")
    expect talk.progress() == ([park], ramp)
  })
}

test "the second click neither hides a refusal nor starts the question that the card names by then" {
  play(() => {
    (talk, hal) = (second_answer(), joined("hal"))
    tab = open_window(talk.hana, "/host/{talk.code}", size: (1280, 900))
    tab.set_network(:late_request(100ms))
    tab.click(press)
    hal.send(Server.audience.set_backing(talk.id(wake), true))
    wait(each(300ms, 800ms))
    expect card(tab) == [ramp, "Then: {wake}"]
    tab.pointer_down()
    tab.pointer_up()
    wait(2s)
    expect talk.progress() == ([park], ramp) and tab.is_visible(overtaken)
  })
}

// ## The audience

test "two taps on Ask back nothing else" {
  play(() => {
    (talk, bike) = (four_waiting(), "Can I bring a bike?")
    tab = open_window(joined("hal"), "/t/{talk.code}")
    tab.type("Your question", bike)
    tap_twice(tab, "Ask", down: each(0.5, 0.95))
    expect queue_of(talk.code)
      == ["{park} 3.00", "{ramp} 2.00", "{night} 1.00", "{wake} 1.00", "{bike} 1.00"]
  })
}

test "two taps on Take it back back nothing" {
  play(() => {
    talk = four_waiting()
    tab = open_window(talk.flo, "/t/{talk.code}")
    tab.tap("Take back {night}")
    wait(2s)
    tap_twice(tab, "Take it back", down: each(0.02, 0.5))
    expect queue_of(talk.code) == ["{park} 3.00", "{ramp} 2.00", "{wake} 1.00"]
  })
}

test "two taps on Back this don't back the question that takes its place" {
  play(() => {
    talk = four_waiting()
    tap_twice(open_window(joined("hal"), "/t/{talk.code}"), "Back {wake}")
    expect queue_of(talk.code) == ["{park} 3.00", "{ramp} 2.00", "{wake} 2.00", "{night} 1.00"]
  })
}

test "two taps on Back this don't withdraw the backing again" {
  play(() => {
    talk = four_waiting()
    tap_twice(open_window(joined("hal"), "/t/{talk.code}"), "Back {park}")
    expect queue_of(talk.code) == ["{park} 4.00", "{ramp} 2.00", "{night} 1.00", "{wake} 1.00"]
  })
}

// ## What still counts

test "a tap on another question's button counts at once" {
  play(() => {
    talk = four_waiting()
    tab = open_window(joined("hal"), "/t/{talk.code}")
    tab.tap("Back {park}")
    wait(each(0ms, 600ms, 900ms))
    tab.tap("Back {ramp}")
    wait(2s)
    expect queue_of(talk.code) == ["{park} 4.00", "{ramp} 3.00", "{night} 1.00", "{wake} 1.00"]
  })
}

test "the host's tap on another button counts at once, and one in the same spot after a second" {
  play(() => {
    talk = four_waiting()
    tab = open_window(talk.hana, "/host/{talk.code}", size: (1280, 900))
    tab.tap("Set aside {wake}")
    wait(200ms)
    tab.tap("Set aside")
    for _ in 0..2 {
      wait(520ms)
      tab.tap("Set aside")
    }

    expect queue_of(talk.code) == ["{night} 1.00"]
  })
}

test "a tap elsewhere doesn't end the first spot's second, and a key isn't a tap" {
  play(() => {
    talk = four_waiting()
    tab = open_window(joined("hal"), "/t/{talk.code}")
    for text in [park, ramp, park] {
      tab.tap("Back {text}")
      wait(300ms)
    }

    tab.press_in("Back {ramp}", "enter")
    wait(2s)
    expect queue_of(talk.code) == ["{park} 4.00", "{ramp} 2.00", "{night} 1.00", "{wake} 1.00"]
  })
}

test "what only opens, closes or ticks takes both taps" {
  play(() => {
    talk = four_waiting()
    talk.hana.send(merging(talk.id(wake), talk.id(park)))
    tab = open_window(joined("hal"), "/t/{talk.code}")
    tab.type("Your question", "Bikes?")
    for target in ["Asked twice", "Show my name"] {
      for _ in 0..2 {
        tab.tap(target)
        wait(600ms)
      }
    }

    expect tab.attribute("Asked twice", "aria-expanded") == "false"
    expect not tab.is_checked("Show my name")
  })
}

// ## Any button

// The buttons are found on the page, so this covers those that are added later.
fn buttons_in_reach(tab: BrowserTab) -> List<BoundingBox> {
  boxes = tab.bounding_boxes(css("{top_layer(tab)} :is(button, [role=option])"))
  boxes.filter(it => 60.0 < it.y < 830.0 - it.height)  // "Sign out" is above that.
}

fn saved_state(talk: SampleTalk) -> (Board, List<Seat>) {
  (board_of(talk.code), talk.room.map(it => it.send(Server.audience.seat(talk.code))))
}

test "on any button, the second tap saves nothing, and does nothing if the first saved" (
  seed: Seed,
) {
  set_time_limit(120s)
  play(() => {
    var rng = random.new(seed)
    (talk, is_host) = (four_waiting(), seed % 2 == 0)
    talk.hana.send(merging(ask_with([talk.ann], talk.code, "Cars?"), talk.id(park)))
    tab = if is_host {
      open_window(talk.hana, "/host/{talk.code}")
    } else {
      open_window(talk.flo, "/t/{talk.code}")
    }

    tab.scroll_by(css("html"), 0.0, rng.float() * 750.0)
    for _ in 0..8 {
      // An earlier toast would go by itself, perhaps just as the second tap lands.
      if tab.is_visible(css(".toast")) { tab.press_in(css(".toast button"), "enter") }
      if top_layer(tab) == "html" and not is_host { tab.type("Your question", "Bikes?") }

      box = any_of(edit rng, buttons_in_reach(tab))
      (x, y) = (box.x + box.width * rng.float(), box.y + box.height * rng.float())
      at_first = saved_state(talk)
      again_at = Clock.now() + any_of(edit rng, [100ms, 450ms, 600ms, 800ms, 950ms])
      tap_at(tab, x, y)
      in_between = saved_state(talk)
      wait_until(again_at)
      shown = tab.screen()
      tap_at(tab, x + F64(rng.between(-8, 8)), y + F64(rng.between(-8, 8)))
      if in_between != at_first { expect tab.screen() == shown }
      wait(2s)
      expect saved_state(talk) == in_between
    }
  })
}
