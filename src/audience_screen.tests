// The audience's screen.
import test_tabs { BrowserTab, css, open_tab }
import server/scenarios { anonymous, becomes_true, checkpoint, wait }
import ./account { join_by_form, joined, mailed_code, signed_in }
import ./main { play }
import ./sample_talk { four_waiting, night, park, ramp, wake }
import ./scene { answer, ask_with, merging, moving, queue_of, setting_phase, start_talk }
import ./people
import ./ranking { Status }
import ./reset
import ./state { AskedText, Title }
import ./audience

with scenarios, test_tabs

test "a newcomer follows a link, joins, asks with and without their name, and takes one back" {
  play(() => {
    tab = open_tab("/t/{start_talk(joined("hana")).lower_ascii()}")
    join_by_form(tab, "ann")
    expect tab.is_visible("No questions are waiting.")
    tab.type("Your question", "?".repeat(281))
    tab.click("Ask")
    expect tab.is_visible("Enter a question of up to 280 characters.")
    for text in ["Fares?", "Noise?"] {
      tab.type("Your question", text)
      wait(1s)
      tab.click("Ask")
      tab.click("Show my name")
    }

    expect tab.texts(css(".asker")) == ["Unsigned", "ann"] and tab.value("Your question") == ""
    tab.click("Take back Fares?")
    tab.click("Take it back")
    expect tab.texts(css(".question .text")) == ["Noise?"]
  })
}

test "the weights, the bars and a person's share follow the host's answer" {
  play(() => {
    (hana, ann, bo, cy) = (joined("hana"), joined("ann"), joined("bo"), joined("cy"))
    code = start_talk(hana)
    cars = ask_with([ann, bo], code, "Cars?")
    _ = (ask_with([ann, bo], code, "Vans?"), ask_with([cy], code, "Ramps?"))
    _ = ask_with([cy, bo], code, "Lifts?")
    tab = ann.open_tab("/t/{code}")
    expect tab.is_visible("Your backing counts in full")

    hana.send(moving(cars, :waiting, :on_stage))
    expect becomes_true(2s, () => tab.texts(css(".stage .headline")) == ["Cars?"])
    expect tab.has_text(css(".stage"), "your backing will count for ½.")
    hana.send(moving(cars, :on_stage, :answered))
    expect becomes_true(2s, () => tab.is_visible("Your backing counts for ½"))
    expect tab.attribute(css(".dial .left"), "stroke-dasharray") == "1 1"
    expect tab.texts(css(".question .text")) == ["Lifts?", "Vans?", "Ramps?"]
    expect tab.texts(css(".position")) == ["Next", "2", "3"]
    expect tab.texts(css(".weight p")) == ["Weight 1.5", "Weight 1", "Weight 1, tied"]
    expect tab.texts(css(".backers")) == ["2 backers", "2 backers", "1 backer"]
    expect tab.attribute(css(".question:first-child .unserved"), "style") == "width: 67%;"
    expect tab.attribute(css(".question:first-child .all"), "style") == "width: 100%;"
  })
}

test "after four answers, someone's backing counts for 1/5" {
  play(() => {
    talk = four_waiting(is_signed: false)
    for text in [ramp, night, wake] {
      talk.ann.send(Server.audience.set_backing(talk.id(text), true))
    }

    for text in [park, ramp, night, wake] { answer(talk.hana, talk.id(text)) }
    _ = ask_with([talk.ann, talk.bo], talk.code, "Vans?", is_signed: false)
    tab = talk.ann.open_tab("/t/{talk.code}")
    expect tab.is_visible("Your backing counts for 1/5")
    expect tab.texts(css(".text, .weight p")) == ["Vans?", "Weight 0.7"]
  })
}

test "each tab lists the right questions" {
  play(() => {
    (hana, ann, bo) = (joined("hana"), joined("ann"), joined("bo"))
    code = start_talk(hana)
    answer(hana, ask_with([bo], code, "Cars?"))
    answer(hana, ask_with([bo, ann], code, "Vans?"))
    hana.send(moving(ask_with([ann], code, "Lunch?"), :waiting, :set_aside))
    _ = (ask_with([bo], code, "Fares?"), ask_with([ann, bo], code, "Noise?"))
    _ = ask_with([bo], code, "Ramps?")

    tab = ann.open_tab("/t/{code}")
    expect tab.texts(css(".text")) == ["Noise?", "Fares?", "Ramps?"]
    expect not tab.is_visible("Take back Noise?") and not tab.is_visible("Take back Fares?")
    tab.click("Newest")
    expect tab.texts(css(".text")) == ["Ramps?", "Noise?", "Fares?"]
    tab.click("Mine")
    expect tab.texts(css(".text")) == ["Noise?", "Vans?", "Lunch?"]
    expect tab.texts(css(".question .badge")) == ["Your pick", "Set aside, at no cost to you"]
    tab.click("Answered")
    expect tab.texts(css(".text")) == ["Cars?", "Vans?"]
  })
}

test "backing is counted once whatever the network does, and can be withdrawn" {
  play(() => {
    hana = joined("hana")
    code = start_talk(hana)
    _ = ask_with([hana], code, "Fares?")
    tab = joined("ann").open_tab("/t/{code}")
    tab.set_network(each(:lost_request(1), :lost_reply(1), :repeat(5s)))
    tab.click("Back Fares?")
    expect tab.attribute("Back Fares?", "aria-pressed") == "true"
    wait(45s)
    expect queue_of(code) == ["Fares? 2.00"]
    tab.click("Back Fares?")
    wait(45s)
    expect queue_of(code) == ["Fares? 1.00"]
  })
}

test "someone whose withdrawal arrives too late is told why" {
  play(() => {
    (hana, ann) = (joined("hana"), joined("ann"))
    code = start_talk(hana)
    id = ask_with([ann], code, "Fares?")
    tab = ann.open_tab("/t/{code}")
    tab.set_network(:late_request(2s))
    tab.click("Back Fares?")
    answer(hana, id)
    expect becomes_true(
      10s,
      () => tab.is_visible("That question has been answered, so its backing can't change."),
    )
    expect tab.is_visible("Your backing counts for ½")
  })
}

test "the form goes when questions close, and the buttons when the talk ends" {
  play(() => {
    hana = joined("hana")
    code = start_talk(hana)
    _ = ask_with([hana], code, "Fares?")
    tab = joined("ann").open_tab("/t/{code}")
    hana.send(setting_phase(code, :open, :backing_only))
    expect becomes_true(2s, () => not tab.is_visible("Ask")) and tab.is_visible("Back Fares?")
    hana.send(setting_phase(code, :backing_only, :ended))
    expect becomes_true(2s, () => not tab.is_visible("Back Fares?"))
    expect tab.is_visible("This talk has ended, with 0 of your picks answered.")
  })
}

test "a question that's being typed as the form goes is quoted, until that's dismissed" {
  play(() => {
    hana = joined("hana")
    code = start_talk(hana)
    tab = joined("ann").open_tab("/t/{code}")
    tab.type("Your question", "Why")
    hana.send(setting_phase(code, :open, :backing_only))
    expect becomes_true(2s, () => tab.texts(css(".unsent q")) == ["Why"])
    tab.click("Dismiss")
    expect tab.count(css(".unsent")) == 0
  })
}

test "a notice that quotes nothing is still shown" {
  play(() => {
    tab = joined("ann").open_tab("/t/{start_talk(joined("hana"))}")
    tab.type("Your question", "Why?")
    tab.set_network(:offline)
    tab.click("Ask")
    wait(6s)
    expect tab.has_text(css("#notices"), "Waiting") and not tab.is_visible(css(".unsent"))
  })
}

test "a half-typed question and its length outlast a reload" {
  play(() => {
    tab = joined("ann").open_tab("/t/{start_talk(joined("hana"))}")
    tab.type("Your question", "Why")
    wait(2s)
    tab.reload()
    expect tab.value("Your question") == "Why" and tab.is_visible("3/280")
  })
}

test "a half-typed question outlasts a reload while the queue is changing" {
  play(() => {
    hana = joined("hana")
    code = start_talk(hana)
    tab = joined("ann").open_tab("/t/{code}")
    tab.type("Your question", "Why")
    _ = ask_with([hana], code, "Fares?")
    wait(2s)
    tab.reload()
    expect tab.value("Your question") == "Why"
  })
}

test "a question of nothing but wide spaces is refused" {
  play(() => {
    tab = joined("ann").open_tab("/t/{start_talk(joined("hana"))}")
    tab.type("Your question", "\u{3000}\u{a0}")
    tab.click("Ask")
    expect tab.is_visible("Enter a question of up to 280 characters.")
  })
}

test "a question of invisible characters is refused at the field, and any visible one is accepted" {
  play(() => {
    code = start_talk(joined("hana"))
    tab = joined("hal").open_tab("/t/{code}")
    for blank in ["\u{0}", "\u{2800}", "\u{3164}", " \u{0} \u{2800} \u{3164} "] {
      tab.paste("Your question", blank)
      tab.click("Ask")
      expect tab.texts(css(".field-error")) == ["Enter a question of up to 280 characters."]
      expect queue_of(code).is_empty()
      tab.type("Your question", "")
      wait(1s)
    }

    asked: List<Text> = ["?", "🚲?", "Tàu điện có ồn không?", "Hi Z" + "\u{301}".repeat(270)]
    for text in asked {
      tab.paste("Your question", text)
      tab.click("Ask")
      wait(1s)
    }

    expect queue_of(code) == asked.map(it => "{it} 1.00")
  })
}

test "a question stays someone's own after they stop backing it, but is no longer their pick" {
  play(() => {
    (hana, ann) = (joined("hana"), joined("ann"))
    code = start_talk(hana)
    id = ask_with([ann], code, "Fares?")
    tab = ann.open_tab("/t/{code}")
    tab.click("Back Fares?")
    tab.click("Mine")
    wait(2s)
    expect tab.is_visible("Weight 0") and tab.is_visible("Take back Fares?")

    hana.send(moving(id, :waiting, :on_stage))
    wait(2s)
    expect tab.is_visible("Now answering") and not tab.has_text(css(".stage"), "your picks")
    hana.send(moving(id, :on_stage, :set_aside))
    expect becomes_true(2s, () => tab.is_visible("Set aside, at no cost to you"))
  })
}

test "a name that's written from right to left keeps its place before the number of backers" {
  play(() => {
    since = checkpoint()
    signed_in("admin").send(Server.people.invite("דנה", "dana@example.com", :member))
    anonymous().send(Server.reset.set_password(mailed_code("dana", since), "a-password"))
    dana = signed_in("dana")
    code = start_talk(dana)
    _ = ask_with([dana], code, "Fares?")
    tab = dana.open_tab("/t/{code}")
    name = tab.bounding_box(css(".asker"))
    expect name.x + name.width <= tab.bounding_box(css(".backers")).x
  })
}

// ## The warning about unsigned questions

const unsigned_warning =
  "Your name is hidden unless you show it, but the weights can give away what you ask and back."

test "someone who has had no answer is warned before they send an unsigned question" {
  play(() => {
    tab = joined("ann").open_tab("/t/{start_talk(joined("hana"))}")
    tab.type("Your question", "W")
    expect not tab.is_checked("Show my name") and tab.is_visible(unsigned_warning)
  })
}

type AskerStep = write | erase | tick | send | reload | get_an_answer | use_a_phone

test "whenever an unsigned question could be sent, the warning shows" (steps: [AskerStep; 6]) {
  set_time_limit(120s)
  play(() => {
    (hana, ann) = (joined("hana"), joined("ann"))
    code = start_talk(hana)
    tab = ann.open_tab("/t/{code}")
    for step in steps {
      match step {
        :write => tab.type("Your question", "Fares?")
        :erase => tab.type("Your question", "")
        :tick => if tab.is_visible("Show my name") { tab.click("Show my name") }
        :send => if tab.value("Your question") != "" { tab.click("Ask") }
        :reload => tab.reload()
        :get_an_answer => answer(hana, ask_with([hana, ann], code, "Noise?"))
        :use_a_phone => tab.resize(390, 844)
      }

      wait(2s)
      if tab.value("Your question") != "" { expect tab.is_visible("Ask") }
      if tab.is_visible("Ask") and not tab.is_checked("Show my name") {
        expect tab.is_visible(unsigned_warning)
      }
    }
  })
}

// ## A phone's first screenful

fn expect_in_first_screenful(tab: BrowserTab, target: Str) {
  box = tab.bounding_box(target)
  expect 0.0 <= box.y and box.y + box.height <= 844.0
  expect 0.0 <= box.x and box.x + box.width <= 390.0
}

test "a phone shows the next question, its button and the way to ask without scrolling" {
  play(() => {
    (hana, ann) = (joined("hana"), joined("ann"))
    code = start_talk(hana, title: "The new tram line: a public meeting")
    parking =
      ask_with([hana, ann], code, "Where will residents park while the high street is dug up?")
    _ = ask_with([hana], code, "Will every stop have a ramp?")
    hana.send(moving(parking, :waiting, :on_stage))
    tab = ann.open_tab("/t/{code}")
    tab.resize(390, 844)
    expect tab.texts(css(".text")) == ["Will every stop have a ramp?"]
    expect tab.has_text(css(".stage"), "This is one of your picks.")
    for target in [".stage", ".text", ".back", "textarea"] {
      expect_in_first_screenful(tab, css(target))
    }

    tab.type("Your question", "Fares?")
    tab.click("Show my name")
    tab.click("Ask")
    expect tab.texts(css(".question .asker")) == ["hana", "ann"]
  })
}

test "a phone's first screenful has the queue's head, under any title and question in ordinary words" {
  set_time_limit(120s)
  play(() => {
    (hana, ann) = (joined("hana"), joined("ann"))
    words = "Where will residents park while the high street is dug up? ".repeat(5)
    title = Title.of(words[..120]) else panic("it's short enough")
    code = start_talk(hana, title: title)
    tab = ann.open_tab("/t/{code}")
    tab.resize(390, 844)
    are_merged = each(false, true)
    next = ask_with([ann], code, "Will every stop have a ramp?")
    if are_merged { hana.send(merging(ask_with([ann], code, "Lifts?"), next)) }
    for length in [280, 110, 5] {
      asked = AskedText.of(words[..length]) else panic("it's short enough")
      id = ask_with([hana, ann], code, asked)
      if are_merged { hana.send(merging(ask_with([hana], code, asked), id)) }
      for (from, to) in [(Status.waiting, Status.on_stage), (Status.on_stage, Status.answered)] {
        hana.send(moving(id, from, to))
        expect becomes_true(2s, () => tab.is_visible(css(".stage")) == (to is :on_stage))
        for target in [".text", ".back", "textarea"] { expect_in_first_screenful(tab, css(target)) }
      }
    }
  })
}

test "a phone's first screenful has the queue's head when two merged questions have ordinary bylines" {
  set_time_limit(120s)
  play(() => {
    hana = joined("hana.whitfield")
    words = "Where will residents park while the high street is dug up? ".repeat(5)
    (some(title), some(asked)) =
      (Title.of(words[..120]), AskedText.of(words[..280])) else panic("they're short enough")
    code = start_talk(hana, title: title)
    ids = [asked, "Will every stop have a ramp?"].map(text => ask_with([hana], code, text))
    for id in ids { hana.send(merging(ask_with([hana], code, "Why?"), id)) }

    hana.send(moving(ids[0], :waiting, :on_stage))
    wait(25m)
    tab = hana.open_tab("/t/{code}")
    tab.resize(390, 844)
    for target in [".stage .opener", ".question .opener", ".back", "textarea"] {
      expect_in_first_screenful(tab, css(target))
    }
  })
}
