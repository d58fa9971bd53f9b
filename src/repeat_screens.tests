// Merged questions, on each screen.
import csv
import test_tabs { css, open_tab }
import server/scenarios { becomes_true, wait }
import ./account { joined }
import ./audience
import ./main { play }
import ./sample_talk { four_waiting, night, park, parking_merged, ramp, spaces, wake }
import ./scene {
  answer, ask_with, merging, moving, queue_of, refusal, setting_phase, splitting, start_talk,
}

with scenarios, test_tabs

test "the host and the audience open a merged question, and a name stays by its own words" {
  play(() => {
    talk = parking_merged()
    tab = talk.hana.open_tab("/{each("t", "host")}/{talk.code}")
    expect tab.texts(css(".text")) == [spaces, ramp] and not tab.is_visible(park)
    expect tab.texts(css(".weight p")) == ["Weight 3", "Weight 3, tied"]
    expect tab.texts(css(".question .backers")) == ["3 backers", "3 backers"]
    tab.click(css(".question button", text: "Asked twice"))
    expect tab.texts(css(".question .asker")) == ["Unsigned", "di"]
    expect tab.texts(css(".repeat-text, .repeats bdi")) == [park, "ann"]
  })
}

test "the public screen counts a merged question once, and says how often it was asked" {
  play(() => {
    talk = parking_merged()
    talk.hana.send(merging(ask_with([talk.di], talk.code, "Lifts?"), talk.id(ramp)))
    talk.hana.send(merging(ask_with([talk.di], talk.code, "Steps?"), talk.id(ramp)))
    tab = open_tab("/screen/{talk.code}")
    expect tab.texts(css(".headline, .text, .times-asked"))
      == ["Asked twice", spaces, ramp, "Asked 3 times"]
    expect tab.is_visible("Asked 3 times") and tab.is_visible("0 answered · 2 waiting")

    talk.hana.send(moving(talk.id(spaces), :waiting, :on_stage))
    _ = ask_with([talk.ann, talk.bo, talk.cy, talk.di], talk.code, "Vans?")
    expect becomes_true(2s, () => tab.texts(css(".forecast q")) == [ramp])
    expect tab.has_text(css(".forecast"), "a question asked 3 times")
    talk.hana.send(moving(talk.id(spaces), :on_stage, :answered))
    expect becomes_true(2s, () => tab.is_visible("1 answered · 2 waiting"))
  })
}

test "Newest places a merged question by its lead, and not by its oldest or newest wording" {
  play(() => {
    talk = four_waiting(is_signed: false)
    talk.hana.send(merging(talk.id(wake), talk.id(park)))
    tab = joined("hal").open_tab("/t/{talk.code}")
    tab.click("Newest")
    expect tab.texts(css(".text")) == [night, ramp, park]

    talk.hana.send(splitting(talk.id(wake)))
    talk.hana.send(merging(talk.id(park), talk.id(wake)))
    wait(2s)
    expect tab.texts(css(".text")) == [wake, night, ramp]
  })
}

test "Mine tells whoever asked or backed a repeat what it was merged into, and they can withdraw" {
  play(() => {
    talk = parking_merged()
    is_asker = each(true, false)
    tab = (if is_asker { talk.ann } else { talk.bo }).open_tab("/t/{talk.code}")
    tab.click("Mine")
    expect tab.texts(css(".text, .merged-note"))
      == [spaces, "{park} was merged into this question."]
    expect tab.attribute("Back {spaces}", "aria-pressed") == "true"
    tab.click("Back {spaces}")
    wait(2s)
    expect queue_of(talk.code) == ["{ramp} 3.00", "{spaces} 2.00"]
    expect tab.is_visible(spaces) == is_asker
  })
}

test "a repeat's backer still has it as their pick on stage, set aside and answered" {
  play(() => {
    talk = parking_merged()
    tab = talk.ann.open_tab("/t/{talk.code}")
    tab.click("Mine")
    talk.hana.send(moving(talk.id(spaces), :waiting, :on_stage))
    wait(2s)
    tab.click("Asked twice")
    expect tab.has_text(css(".stage"), park) and tab.has_text(css(".stage"), "one of your picks")

    talk.hana.send(moving(talk.id(spaces), :on_stage, :set_aside))
    expect becomes_true(2s, () => tab.is_visible("Set aside, at no cost to you"))
    expect tab.texts(css(".text, .merged-note q")) == [spaces, park]

    talk.hana.send(moving(talk.id(spaces), :set_aside, :waiting))
    answer(talk.hana, talk.id(spaces))
    expect becomes_true(2s, () => tab.is_visible("Your pick"))
    expect tab.is_visible("Your backing counts for ½")
  })
}

test "a merged question has no button to take it back" {
  play(() => {
    hana = joined("hana")
    code = start_talk(hana)
    ids = ["Cars?", "Vans?", "Fares?"].map(text => ask_with([hana], code, text))
    hana.send(merging(ids[1], ids[0]))
    tab = hana.open_tab("/t/{code}")
    expect tab.is_visible("Take back Fares?") and not tab.is_visible("Take back Cars?")
  })
}

// ## The host's controls

test "the host is offered the likeliest lead first, merges into it, and splits the repeat off again" {
  play(() => {
    (hana, ann) = (joined("hana"), joined("ann"))
    code = start_talk(hana)
    (cost, needed) = ("What will parking permits cost?", "Is a permit needed for parking?")
    _ = (ask_with([hana, ann], code, "Is a ticket needed for a dog?"), ask_with([hana], code, cost))
    _ = ask_with([ann], code, needed)
    (tab, screen) = (hana.open_tab("/host/{code}"), ann.open_tab("/t/{code}"))
    tab.click("Merge {needed}")
    expect tab.texts(css("[role=option]")) == [cost, "Is a ticket needed for a dog?"]
    tab.type("Search the waiting questions", "cost")
    tab.click(css("[role=option]"))
    tab.set_network(each(:ok, :lost_reply(1)))
    tab.click("Merge them")
    wait(45s)
    expect tab.count(css("dialog")) == 0 and tab.is_visible("Queue (2)")
    expect screen.is_visible("Asked twice") and not screen.is_visible(needed)

    tab.click(css(".question .opener"))
    tab.click("Split off {needed}")
    expect tab.is_visible("Queue (3)") and becomes_true(2s, () => screen.is_visible(needed))
  })
}

test "among 1,200 questions the one match is at the top, and merging it makes no room" {
  set_time_limit(5m)
  play(() => {
    (hana, room) = (joined("hana"), List.filled_by(400, i => joined("guest{i}")))
    code = start_talk(hana)
    (cost, needed) = ("What will parking permits cost?", "Is a permit needed for parking?")
    for n in 0..1_198 {
      asker = room[if n < 1_000 { n / 5 } else { n - 800 }]
      _ = ask_with([asker], code, "Is a ticket needed for a dog?")
    }

    _ = (ask_with([room[398]], code, cost), ask_with([room[399]], code, needed))
    tab = hana.open_tab("/host/{code}")
    tab.click("Merge {needed}")
    expect tab.texts(css("[role=option]"))[0] == cost
    tab.type("Search the waiting questions", "cost")
    tab.click(css("[role=option]"))
    tab.click("Merge them")
    expect becomes_true(2s, () => tab.is_visible("Queue (1199)"))
    expect refusal(hana, Server.audience.ask(code, "Why?", false))
      == "This talk has no room left for questions. You can still back one."
  })
}

test "a search finds a merged question by a repeat, and a merge that's too late is explained" {
  play(() => {
    talk = parking_merged()
    _ = ask_with([talk.di], talk.code, "Fares?")
    tab = talk.hana.open_tab("/host/{talk.code}")
    tab.click("Merge Fares?")
    tab.type("Search the waiting questions", "residents")
    expect tab.texts(css("[role=option] :is(.offer, q)")) == [spaces, park]
    tab.press("enter")
    talk.hana.send(moving(talk.id(spaces), :waiting, :on_stage))
    wait(2s)
    tab.click("Merge them")
    expect tab.has_text(css("dialog"), "Questions can only be merged while both are waiting.")
    tab.click("Cancel")
    expect tab.texts(css(".text")) == [ramp, "Fares?"]
  })
}

test "the host is shown both questions before a merge, and can think better of it" {
  play(() => {
    talk = parking_merged()
    tab = talk.hana.open_tab("/host/{talk.code}")
    tab.click("Merge {ramp}")
    tab.press("enter")
    expect tab.texts(css(".confirm q")) == [ramp, spaces]
      and tab.is_focused(css(".confirm [autofocus]"))
    tab.press(each("enter", "escape"))
    wait(2s)
    expect tab.count(css("dialog")) == 1 and queue_of(talk.code).size == 2
  })
}

test "the audience has no buttons to merge or split, and nor has the host once the talk has ended" {
  play(() => {
    talk = parking_merged()
    screen = each("t", "host")
    if screen == "host" { talk.hana.send(setting_phase(talk.code, :open, :ended)) }
    tab = talk.hana.open_tab("/{screen}/{talk.code}")
    tab.click("Asked twice")
    expect tab.is_visible(park)
    expect not tab.is_visible("Split off {park}") and not tab.is_visible("Merge {ramp}")
  })
}

test "the download has a row for each wording, with the repeats just after their lead" {
  play(() => {
    talk = parking_merged()
    _ = ask_with([talk.bo, talk.ann], talk.code, "Energy?")
    _ = ask_with([talk.gus], talk.code, "Fares?")
    answer(talk.hana, talk.id(spaces))
    tab = talk.hana.open_tab("/host/{talk.code}")
    expect tab.is_visible("4 of 7 people") and tab.is_visible("Answered (1)")
    tab.click("More")
    tab.click("Download the questions")
    expect csv.rows(tab.downloads()[0].body.utf8_lossy(), ',').map(row => row.join("|")) == [
      "Question|Asked by|Status|Backers|Merged into",
      "{spaces}||answered|3|",
      "{park}|ann|answered||{spaces}",
      "{ramp}|di|waiting|3|",
      "Energy?|bo|waiting|2|",
      "Fares?|gus|waiting|1|",
    ]
  })
}
