// The host's desk.
import csv
import test_tabs { BrowserTab, css }
import server/scenarios { becomes_true, wait }
import ./account { joined }
import ./audience
import ./main { play }
import ./sample_talk { four_waiting, night, park, ramp, wake }
import ./scene { answer, ask_with, board_of, merging, moving, start_talk }

with scenarios, test_tabs

test "a host works through the queue, and sees how many people remain unserved" {
  play(() => {
    (hana, room) = (joined("hana"), ["ann", "bo", "cy", "di", "ed", "flo"].map(joined))
    code = start_talk(hana)
    tab = hana.open_tab("/host/{code}")
    expect tab.is_visible("Nobody has backed a question yet.")

    _ = (ask_with(room[..3], code, "Cars?"), ask_with(room[..3], code, "Vans?"))
    _ = (ask_with(room[3..5], code, "Ramps?"), ask_with(room[5..], code, "Lunch?"))
    wait(2s)
    expect tab.is_visible("6 of 6 people") and tab.is_visible("A first answer for 3 people")
    for (text, unserved) in [("Cars?", 3), ("Ramps?", 1), ("Vans?", 1)] {
      expect tab.texts(css(".up-next .headline")) == [text]
      expect tab.has_text(css(".up-next"), "A first answer") == (text != "Vans?")
      tab.click("Start answering")
      wait(1s)
      expect tab.texts(css(".stage .headline")) == [text]
      tab.click("Mark answered")
      wait(1s)
      expect tab.is_visible("{unserved} of 6 people")
    }

    expect tab.texts(css(".reach li"))
      == ["No pick answered yet 1", "One answered 2", "Two or more 3"]
    expect ["unserved", "once", "more"].map(group => tab.count(css(".dots .{group}"))) == [1, 2, 3]
    tab.click("Answered (3)")
    expect tab.texts(css(".text")) == ["Cars?", "Ramps?", "Vans?"]
  })
}

test "a host sets a question aside, and puts it back" {
  play(() => {
    hana = joined("hana")
    code = start_talk(hana)
    _ = (ask_with([joined("ann")], code, "Lunch?"), ask_with([joined("bo")], code, "Fares?"))
    tab = hana.open_tab("/host/{code}")
    tab.click(each("Set aside", "Set aside Lunch?"))
    expect tab.texts(css(".headline")) == ["Fares?"] and tab.is_visible("2 of 2 people")
    expect tab.is_visible("1 of the unserved had all their picks set aside.")
    tab.click("Set aside (1)")
    wait(1s)
    tab.click("Put back Lunch?")
    expect tab.texts(css(".headline")) == ["Lunch?"] and tab.is_visible("Queue (2)")
  })
}

test "a row has Merge only while another question is waiting" {
  play(() => {
    talk = four_waiting(is_signed: false)
    for text in [ramp, night, wake] { talk.hana.send(moving(talk.id(text), :waiting, :set_aside)) }
    tab = talk.hana.open_tab("/host/{talk.code}")
    expect tab.texts(css(".question button")) == ["Set aside"]

    talk.hana.send(moving(talk.id(wake), :set_aside, :waiting))
    wait(2s)
    expect tab.texts(css(".text, .question button"))
      == [park, "Merge…", "Set aside", wake, "Merge…", "Set aside"]
  })
}

test "a host is told if another question overtakes the one that they pressed" {
  play(() => {
    (hana, ann, bo) = (joined("hana"), joined("ann"), joined("bo"))
    code = start_talk(hana)
    (_, noise) = (ask_with([ann], code, "Fares?"), ask_with([ann], code, "Noise?"))
    tab = hana.open_tab("/host/{code}")
    tab.set_network(:late_request(2s))
    tab.click("Start answering")
    bo.send(Server.audience.set_backing(noise, true))
    expect becomes_true(10s, () => tab.is_visible("Another question is next now."))
    expect tab.texts(css(".up-next .headline")) == ["Noise?"]
  })
}

test "an answer whose reply is lost is counted once" {
  play(() => {
    hana = joined("hana")
    code = start_talk(hana)
    hana.send(moving(ask_with([hana], code, "Fares?"), :waiting, :on_stage))
    _ = ask_with([hana], code, "Noise?")
    tab = hana.open_tab("/host/{code}")
    tab.set_network(:lost_reply(1))
    tab.click("Mark answered")
    wait(45s)
    expect board_of(code).answered.size == 1 and tab.texts(css(".weight p")) == ["Weight 0.5"]
  })
}

test "nobody but the host can open the desk" {
  play(() => {
    code = start_talk(joined("hana"))
    expect joined("ann").open_tab("/host/{code}").is_visible("That's only for this talk's host.")
  })
}

test "a host copies the link, renames the talk, closes it, ends it and deletes it" {
  play(() => {
    hana = joined("hana")
    code = start_talk(hana)
    tab = hana.open_tab("/host/{code}")
    tab.click("Copy link")
    expect tab.copied() is some(link) and link.starts_with("http") and link.ends_with("/t/{code}")

    tab.click("More")
    tab.click("Edit the title or speaker")
    tab.type("Title", "Buses")
    tab.click("Save")
    expect tab.texts(css("h1")) == ["Buses"] and tab.is_visible("Dr. Okafor")

    steps = [
      ("Close to new questions", "Closed to new questions"),
      ("Take questions again", "Open for questions"),
      ("End the talk", "Ended"),
      ("Reopen the talk", "Open for questions"),
    ]
    for (button, badge) in steps {
      wait(1s)
      tab.click(button)
      expect tab.texts(css("hgroup .badge")) == [badge]
    }

    tab.click("More")
    tab.click("Delete this talk")
    tab.click("Delete")
    expect tab.address() == "/" and not tab.is_visible("Buses")
  })
}

test "a host who renames a talk in two windows is shown the other title, and chooses" {
  play(() => {
    hana = joined("hana")
    address = "/host/{start_talk(hana)}"
    (tab, other) = (hana.open_tab(address), hana.open_tab(address, browser: "phone"))
    for (window, title) in [(tab, "Buses"), (other, "The “new” cars")] {
      window.click("More")
      window.click("Edit the title or speaker")
      window.type("Title", title)
    }

    other.click("Save")
    tab.click("Save")
    expect tab.texts(css("dialog q")) == ["The “new” cars"]
    tab.click("Keep mine")
    wait(1s)
    tab.click("Save")
    expect tab.texts(css("h1")) == ["Buses"]
  })
}

// The rows of the desk's download, with a bar between cells.
fn downloaded(desk: BrowserTab) -> List<Text> {
  desk.click("More")
  desk.click("Download the questions")
  csv.rows(desk.downloads()[0].body.utf8_lossy(), ',').map(row => row.join("|"))
}

test "a host downloads every question, without the name on an unsigned one" {
  play(() => {
    (hana, ann) = (joined("hana"), joined("ann"))
    code = start_talk(hana)
    hana.send(moving(ask_with([ann], code, "Lunch?"), :waiting, :set_aside))
    _ = ann.send(Server.audience.ask(code, "=1+1", false))
    answer(hana, ask_with([ann, hana], code, "Fares?"))
    tab = hana.open_tab("/host/{code}")
    tab.click("End the talk")
    expect tab.is_visible("This talk has ended, with 1 question answered and 1 still waiting.")
    expect downloaded(tab) == [
      "Question|Asked by|Status|Backers|Merged into",
      "Fares?|ann|answered|2|",
      "'=1+1||waiting|1|",
      "Lunch?|ann|set aside|1|",
    ]
  })
}

test "the download goes from the answered to the one on stage, the queue and those set aside" {
  play(() => {
    talk = four_waiting(is_signed: false)
    answer(talk.hana, talk.id(park))
    talk.hana.send(merging(talk.id(wake), talk.id(night)))
    talk.hana.send(moving(talk.id(ramp), :waiting, :on_stage))
    vans = ask_with([joined("hal")], talk.code, "Vans?", is_signed: false)
    talk.hana.send(moving(vans, :waiting, :set_aside))
    expect downloaded(talk.hana.open_tab("/host/{talk.code}")) == [
      "Question|Asked by|Status|Backers|Merged into",
      "{park}||answered|3|",
      "{ramp}||on stage|2|",
      "{night}||waiting|2|",
      "{wake}||waiting||{night}",
      "Vans?||set aside|1|",
    ]
  })
}

test "a room that's too large for dots is drawn as a bar" {
  set_time_limit(120s)
  play(() => {
    (hana, room) = (joined("hana"), List.filled_by(151, i => joined("guest{i}")))
    code = start_talk(hana)
    answer(hana, ask_with(room[..100], code, "Cars?"))
    _ = ask_with(room[90..], code, "Ramps?")
    tab = hana.open_tab("/host/{code}")
    expect tab.is_visible("51 of 151 people") and tab.is_visible("A first answer for 51 people")
    expect tab.attribute(css(".crowd .unserved"), "style") == "flex-grow: 51;"
    expect tab.attribute(css(".crowd .once"), "style") == "flex-grow: 100;"
  })
}

test "a host returns the question on stage to the queue, and nobody has been served by it" {
  play(() => {
    hana = joined("hana")
    code = start_talk(hana)
    hana.send(moving(ask_with([joined("ann")], code, "Fares?"), :waiting, :on_stage))
    tab = hana.open_tab("/host/{code}")
    expect tab.is_visible("1 of 1 person") and not tab.has_text(css(".reach"), "set aside")
    tab.click("Return to the queue")
    expect tab.texts(css(".up-next .headline")) == ["Fares?"] and tab.is_visible("Weight 1")
  })
}
