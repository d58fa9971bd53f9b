// The screen at the front of the room.
import test_tabs { BrowserTab, css, open_tab }
import server/scenarios { becomes_true, kill, start, wait }
import ../share/qr_code
import ./account { joined, signed_in }
import ./main { play }
import ./people { invited }
import ./sample_talk { four_waiting, night, park, ramp, wake }
import ./scene { answer, ask_with, board_of, merging, moving, setting_phase, start_talk }
import ./state { AskedText, Speaker, Title }
import ./talks { Details }

with scenarios, test_tabs

test "the public screen follows a talk from start to end, with nobody signed in" {
  play(() => {
    (hana, room) = (joined("hana"), ["ann", "bo", "cy", "di", "ed"].map(joined))
    code = start_talk(hana)
    tab = open_tab("/screen/{code}")
    expect tab.is_visible("What would you like to ask?")
    expect tab.is_visible(code) and tab.count(css(".qr path")) == 1

    lunch = ask_with(room, code, "Lunch?")
    parking = ["Cars?", "Vans?", "Trucks?"].map(text => ask_with(room[..3], code, text))
    _ = ask_with(room[3..], code, "Ramps?")
    wait(2s)
    expect tab.texts(css(".headline, .text")) == ["Lunch?", "Cars?", "Vans?", "Trucks?"]
    expect tab.is_visible("Up next") and tab.is_visible("0 answered · 5 waiting")

    hana.send(moving(lunch, :waiting, :set_aside))
    hana.send(moving(parking[0], :waiting, :on_stage))
    wait(2s)
    expect tab.is_visible("Now answering")
    expect tab.texts(css(".headline, .text")) == ["Cars?", "Vans?", "Trucks?"]
    expect tab.texts(css(".forecast q")) == ["Ramps?"] and not tab.is_visible("Next")

    hana.send(moving(parking[0], :on_stage, :answered))
    wait(2s)
    expect tab.texts(css(".headline, .text")) == ["Ramps?", "Vans?", "Trucks?"]
    expect tab.is_visible("1 answered · 3 waiting")

    hana.send(setting_phase(code, :open, :ended))
    wait(2s)
    expect tab.texts(css(".headline, .text")) == ["Thank you for your questions."]
  })
}

test "the public screen catches up after a restart, and forecasts only a change in what's next" {
  play(() => {
    hana = joined("hana")
    code = start_talk(hana)
    tab = open_tab("/screen/{code}")
    kill()
    start([])
    hana.send(moving(ask_with([hana], code, "Fares?"), :waiting, :on_stage))
    _ = ask_with([hana], code, "Noise?")
    expect becomes_true(1m, () => tab.texts(css(".headline, .text")) == ["Fares?", "Noise?"])
    expect tab.count(css(".forecast")) == 0
  })
}

test "while an answer will change what's next, no row says Next, and only phones have no forecast" {
  play(() => {
    talk = four_waiting(is_signed: false)
    talk.hana.send(moving(talk.id(park), :waiting, :on_stage))
    _ = ask_with([talk.ann, talk.bo, talk.cy], talk.code, "Vans?", is_signed: false)
    (desk, projector) = (talk.hana.open_tab("/host/{talk.code}"), open_tab("/screen/{talk.code}"))
    phone = joined("hal").open_tab("/t/{talk.code}")
    for tab in [desk, phone] {
      expect tab.texts(css(".position, .text")) == ["1", "Vans?", "2", ramp, "3", night, "4", wake]
    }

    for tab in [desk, projector] {
      expect tab.texts(css(".forecast")) == ["After this answer, the lead goes to {ramp}"]
    }

    expect not phone.has_text(css("main"), "After this answer")
  })
}

test "a wrong code on the public screen is explained" {
  play(() => {
    expect open_tab("/screen/NOSUCH").is_visible("There's no talk with that code.")
  })
}

test "the QR code holds the link that the host shares" {
  play(() => {
    hana = joined("hana")
    code = start_talk(hana)
    tab = hana.open_tab("/host/{code}")
    tab.click("Copy link")
    link = tab.copied() else panic("the link was copied")
    tab.visit(tab.attribute("Open the public screen", "href") else panic("it's a link"))
    expect tab.attribute(css(".qr path"), "d") == qr_code.encode(link)?.outline()
  })
}

test "the public screen stays up when the host's session ends in the same browser" {
  set_time_limit(120s)
  play(() => {
    hana = joined("hana")
    code = start_talk(hana)
    (desk, screen) = (hana.open_tab("/host/{code}"), hana.open_tab("/screen/{code}"))
    signed_in("hana").send(Server.account.change_password("a-password", "another-password"))
    expect becomes_true(1m, () => desk.is_visible("Your session has ended."))
    _ = ask_with([joined("ann")], code, "Fares?")
    wait(5s)
    expect screen.is_visible("Fares?") and not screen.is_visible("Your session has ended.")
  })
}

test "however a session ends, just the screens that need an account are hidden" {
  set_time_limit(120s)
  play(() => {
    (hana, id) = invited("hana", :staff)
    code = start_talk(hana)
    for_members: List<Text> = ["/", "/t/{code}", "/host/{code}", "/account", "/people"]
    for_anyone: List<Text> = ["/screen/{code}", "/forgot-password", "/reset"]
    tabs = (for_members + for_anyone).map(address => hana.open_tab(address))
    if each(true, false) {
      signed_in("hana").send(Server.account.change_password("a-password", "another-password"))
    } else {
      signed_in("admin").send(Server.people.set_disabled(id, true))
    }

    expect becomes_true(1m, () => tabs[0].is_visible("Your session has ended."))
    wait(5s)
    expect tabs.filter(it => it.is_visible("Your session has ended.")).map(it => it.address())
      == for_members
    expect tabs.filter(it => it.is_visible(css("main"))).map(it => it.address()) == for_anyone
  })
}

test "a long title and a long question leave the queue on the projector" {
  play(() => {
    hana = joined("hana")
    code = start_talk(
      hana,
      title: "Trams, buses and bicycles: what the next ten years hold for getting around our city",
    )
    asked = AskedText.of("WHERE WILL RESIDENTS PARK? ".repeat(10)) else panic("it's short enough")
    for _ in 0..2 { _ = ask_with([hana], code, asked) }
    tab = open_tab("/screen/{code}")
    tab.resize(1280, 720)
    hana.send(moving(board_of(code).queue[0].question.id, :waiting, :on_stage))
    _ = ask_with([joined("ann")], code, asked)
    wait(2s)
    expect tab.bounding_box(css(".projector")).height == 720.0
  })
}

test "whatever people type, a projector shows the start of the question, the next one, the key and the code" {
  set_time_limit(120s)
  play(() => {
    (hana, ann) = (joined("w".repeat(60)), joined("ann"))
    (some(title), some(speaker)) =
      (Title.of("W".repeat(120)), Speaker.of("W".repeat(100))) else panic("they're short enough")
    asked = AskedText.of("W".repeat(each(1, 110, 280))) else panic("it's short enough")
    code = hana.send(Server.talks.create(Details { title, speaker }))
    ids = [copy hana, copy hana, copy hana, ann].map(asker => ask_with([asker], code, asked))
    if each(false, true) {
      for (asker, id) in [(hana, ids[0]), (hana, ids[1]), (ann, ids[3])] {
        hana.send(merging(ask_with([asker], code, asked), id))
      }
    }

    tab = open_tab("/screen/{code}")
    expect_to_fit(tab)
    hana.send(moving(ids[0], :waiting, :on_stage))
    expect becomes_true(2s, () => tab.is_visible(css(".forecast")))
    expect_to_fit(tab)
  })
}

fn expect_to_fit(tab: BrowserTab) {
  for (width, height) in [(1024, 768), (1280, 720), (2560, 1080)] {
    tab.resize(width, height)
    for target in [".feature h2", ".question:first-child", ".key", ".qr", ".code", ".tally"] {
      box = tab.bounding_box(css(target))
      expect 0.0 <= box.y and box.y + box.height <= F64(height)
      expect 0.0 <= box.x and box.x + box.width <= F64(width)
    }
  }
}

test "a key says which of a bar's colors is from people with no answer yet, and costs no row" {
  play(() => {
    (hana, ann) = (joined("hana"), joined("ann"))
    code = start_talk(hana)
    answer(hana, ask_with([hana], code, "Fares?"))
    _ = ask_with(
      [ann, hana],
      code,
      "Where will residents and their visitors park while the high street is being dug up for the new line?",
    )
    for _ in 0..3 {
      _ = ask_with([ann, hana], code, "Will every stop have a ramp?")
    }

    tab = open_tab("/screen/{code}")
    tab.resize(1280, 720)
    unserved = tab.bounding_box(css(".question:first-child .unserved"))
    expect 0.0 < unserved.width < tab.bounding_box(css(".question:first-child .all")).width
    expect tab.texts(css(".key span:has(.unserved)")) == ["From people with no answer yet"]
    expect tab.texts(css(".key span:has(.all)")) == ["From people who've had one"]

    (legend, rows) = (tab.bounding_box(css(".key")), tab.bounding_boxes(css(".question")))
    expect rows.size == 3 and legend.y + legend.height <= 720.0
    for row in rows { expect row.x == legend.x and row.y + row.height <= legend.y }
  })
}

test "each screen has a key just when it has a bar" {
  play(() => {
    hana = joined("hana")
    code = start_talk(hana)
    tabs = ["screen", "t", "host"].map(screen => hana.open_tab("/{screen}/{code}"))
    first = ask_with([hana], code, "Fares?")
    expect_keys_with_bars(tabs)
    _ = ask_with([hana], code, "Noise?")
    expect_keys_with_bars(tabs)
    for call in [
      moving(first, :waiting, :on_stage),
      moving(first, :on_stage, :answered),
      setting_phase(code, :open, :ended),
    ] {
      hana.send(call)
      expect_keys_with_bars(tabs)
    }
  })
}

fn expect_keys_with_bars(tabs: [BrowserTab]) {
  wait(2s)
  for tab in tabs {
    expect tab.is_visible(css(".key")) == (tab.count(css(".weight")) > 0)
  }
}
