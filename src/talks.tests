import test_tabs { css, open_tab }
import server/scenarios { anonymous, kill, move_clock, start, wait }
import ./account { join_by_form, joined }
import ./audience
import ./main { play }
import ./scene { answer, ask_with, board_of, moving, refusal, setting_phase, start_talk }

with scenarios

test "a talk is started once, even if that's sent again after a restart" {
  play(() => {
    hana = joined("hana")
    creating = Server.talks.create(Details { title: "Trams" })
    same_call = hana.with_header("idempotency-key", "k1")
    code = same_call.send(creating)
    kill()
    start([])
    expect same_call.send(creating) == code and code.size == 6
    expect hana.send(Server.talks.hosted()).map(talk => talk.code) == [code]
    expect anonymous().send(creating) fails e and e.kind is :signed_out
  })
}

test "a talk that's closed to new questions goes on, and an ended one stops until it's reopened" {
  play(() => {
    (hana, ann, bo) = (joined("hana"), joined("ann"), joined("bo"))
    code = start_talk(hana)
    (id, asking) = (ask_with([ann], code, "Fares?"), Server.audience.ask(code, "Late?", true))
    hana.send(setting_phase(code, :open, :backing_only))
    expect refusal(bo, asking) == "The host has closed this talk to new questions."
    bo.send(Server.audience.set_backing(id, true))

    hana.send(setting_phase(code, :backing_only, :ended))
    expect refusal(bo, asking) == "This talk has ended."
    expect refusal(bo, Server.audience.set_backing(id, false)) == "This talk has ended."
    expect refusal(ann, Server.audience.take_back(id)) == "This talk has ended."
    expect refusal(hana, moving(id, :waiting, :on_stage)) == "This talk has ended."
    expect hana.send(setting_phase(code, :backing_only, :open)) fails e
      and e.code == "changed_elsewhere"

    hana.send(setting_phase(code, :ended, :open))
    hana.send(moving(id, :waiting, :on_stage))
    expect refusal(hana, setting_phase(code, :open, :ended))
      == "Finish the question on stage first."
  })
}

test "only its host can change or delete a talk, and one with questions can't be deleted" {
  play(() => {
    (hana, ann) = (joined("hana"), joined("ann"))
    code = start_talk(hana)
    talk = board_of(code).talk
    deleting = Server.talks.delete(Seen.of(talk))
    renaming = Server.talks.update(code, Edit.of(talk.details, Details { title: "Mine" }))
    expect refusal(ann, deleting) == "That's only for this talk's host."
    expect refusal(ann, renaming) == "That's only for this talk's host."
    expect refusal(ann, setting_phase(code, :open, :ended)) == "That's only for this talk's host."

    id = ask_with([ann], code, "Fares?")
    expect refusal(hana, deleting)
      == "This talk has questions, so it can be ended, but not deleted."
    ann.send(Server.audience.take_back(id))
    hana.send(deleting)
    expect refusal(ann, Server.talks.find(code)) == "There's no talk with that code."
  })
}

test "someone has attended each talk where they back a question, unless it's their own" {
  play(() => {
    (hana, ann) = (joined("hana"), joined("ann"))
    (code, _) = (start_talk(hana), start_talk(hana))
    answer(hana, ask_with([hana, ann], code, "Fares?"))
    _ = ask_with([ann], code, "Noise?")
    expect ann.send(Server.talks.attended()).map(talk => talk.code) == [code]
    expect hana.send(Server.talks.attended()).is_empty()
  })
}

test "someone can start 500 talks in a day, as for a large conference, and no more" {
  set_time_limit(120s)
  play(() => {
    hana = joined("hana")
    for _ in 0..500 { _ = start_talk(hana) }
    expect refusal(hana, Server.talks.create(Details { title: "One more" }))
      == "You've started 500 talks today. You can start more tomorrow."
    _ = start_talk(joined("ivo"))
    move_clock(24h)
    _ = start_talk(hana)
  })
}

// ## Through the page

test "someone joins and starts a talk, which needs a title" with test_tabs {
  play(() => {
    tab = open_tab("/")
    join_by_form(tab, "hana")
    tab.type("Title", " ")
    tab.click("Start a talk")
    expect tab.is_visible("Enter a title of up to 120 characters.")
    tab.type("Title", "Trams")
    wait(1s)
    tab.click("Start a talk")
    expect tab.is_visible("Trams")
  })
}

test "a half-typed title outlasts a reload after the list of talks has changed" with test_tabs {
  play(() => {
    hana = joined("hana")
    tab = hana.open_tab("/")
    tab.type("Title", "Bus")
    _ = start_talk(hana)
    wait(2s)
    tab.reload()
    expect tab.value("Title") == "Bus"
  })
}

test "the first screen lists a host's own talks, newest first" with test_tabs {
  play(() => {
    (hana, ivo) = (joined("hana"), joined("ivo"))
    for title in ["Ferries", "Trams", "Buses"] {
      _ = hana.send(Server.talks.create(Details { title }))
      wait(1m)
    }

    _ = ivo.send(Server.talks.create(Details { title: "Bicycles" }))
    expect hana.open_tab("/").texts(css(".hosted li a")) == ["Buses", "Trams", "Ferries"]
  })
}

test "someone joins by a code, however they type it, and finds the talk again later"
    with test_tabs {
  play(() => {
    code = start_talk(joined("hana"))
    tab = joined("ann").open_tab("/")
    expect tab.is_visible("Enter the six characters on the screen at the front of the room.")
    tab.type("Talk code", "NOSUCH")
    tab.click("Go in")
    expect tab.is_visible("There's no talk with that code.")
    tab.type("Talk code", "{code[..3]} {code[3..].lower_ascii()}")
    tab.click("Go in")
    expect tab.address() == "/t/{code}"

    tab.type("Your question", "Fares?")
    tab.click("Ask")
    tab.click("Whole Room")
    expect tab.texts(css(".attended a")) == ["Trams"] and tab.count(css(".hosted a")) == 0
  })
}

test "a projector is set up with just the code" with test_tabs {
  play(() => {
    (code, tab) = (start_talk(joined("hana")), open_tab("/"))
    tab.click("Setting up the projector?")
    tab.type("Talk code", code)
    tab.click("Show it")
    expect tab.address() == "/screen/{code}" and tab.is_visible("Trams")
  })
}

test "a code that's pasted from a slide finds its talk" {
  play(() => {
    code = start_talk(joined("hana"))
    expect anonymous().send(Server.talks.find("{code[..3]}\u{a0}{code[3..]}")) == code
  })
}

test "each of a talk's addresses takes its code in lower case" with test_tabs {
  play(() => {
    hana = joined("hana")
    code = start_talk(hana).lower_ascii()
    for screen in ["t", "screen", "host"] {
      expect hana.open_tab("/{screen}/{code}").texts(css("h1")) == ["Trams"]
    }
  })
}
