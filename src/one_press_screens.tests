// "Answered, start the next", on the host's card and the screens that follow it.
import test_tabs { BrowserTab, css, open_tab }
import server/scenarios { becomes_true, wait }
import ./account { joined }
import ./audience
import ./main { play }
import ./sample_talk { first_answer, night, park, ramp, second_answer, wake }
import ./scene {
  ask_with, card, left_the_stage, merging, moving, overtaken, press, queue_of, setting_phase,
}

with scenarios, test_tabs

test "one press finishes an answer and starts the next, for as long as a question is waiting" {
  play(() => {
    talk = first_answer()
    tab = talk.hana.open_tab("/host/{talk.code}")
    expect card(tab) == [park, "Then: {ramp}"]
    tab.click(press)
    expect card(tab) == [ramp, "Then: {night}"] and tab.is_visible("4 of 7 people")
    expect tab.texts(css(".text, .weight p")) == [night, "Weight 1", wake, "Weight 1, tied"]

    for _ in 0..2 {
      wait(1m)
      tab.click(press)
    }

    expect talk.progress() == ([park, ramp, night], wake) and tab.is_visible("1 of 7 people")
    expect card(tab) == [wake] and not tab.is_visible(press) and tab.is_visible("Mark answered")

    _ = ask_with([joined("hal")], talk.code, "Fares?")
    wait(2s)
    expect card(tab) == [wake, "Then: Fares?"] and tab.is_enabled(press)
  })
}

test "every screen goes straight from one answer to the next, without a reload" {
  play(() => {
    talk = first_answer()
    desk = talk.hana.open_tab("/host/{talk.code}")
    (seat, screen) = (talk.ann.open_tab("/t/{talk.code}"), open_tab("/screen/{talk.code}"))
    desk.set_network(:late_request(200ms))
    desk.click(press)
    for _ in 0..40 {
      expect [desk, seat, screen].all(tab => tab.is_visible("Now answering"))
      wait(25ms)
    }

    for tab in [desk, seat, screen] { expect tab.texts(css(".headline")) == [ramp] }
    expect screen.is_visible("1 answered · 2 waiting")
    expect seat.is_visible("Your backing counts for ½") and not seat.is_visible(press)
  })
}

test "the card names the question that the answer will put first, and a press starts that one" {
  play(() => {
    talk = first_answer()
    _ = ask_with(talk.room[..3], talk.code, "Vans?")
    tab = talk.hana.open_tab("/host/{talk.code}")
    expect tab.texts(css(".text"))[0] == "Vans?" and card(tab) == [park, "Then: {ramp}"]
    tab.click(press)
    expect card(tab) == [ramp, "Then: Vans?"]
  })
}

test "a host whose card names a question that's no longer next is told, and can press again" {
  play(() => {
    talk = second_answer()
    (person, change) = each(
      (joined("hal"), Server.audience.set_backing(talk.id(wake), true)),
      (talk.flo, Server.audience.take_back(talk.id(night))),
    )
    tab = talk.hana.open_tab("/host/{talk.code}")
    tab.set_network(:late_request(2s))
    tab.click(press)
    person.send(change)
    expect becomes_true(10s, () => tab.is_visible(overtaken))
    expect card(tab) == [ramp, "Then: {wake}"] and talk.answers() == [1, 1, 1, 0, 0, 0, 0]
    tab.click(press)
    expect talk.progress() == ([park, ramp], wake) and not tab.is_visible(overtaken)
  })
}

test "backing that leaves the same question to start doesn't stop a press" {
  play(() => {
    (talk, hal) = (second_answer(), joined("hal"))
    tab = talk.hana.open_tab("/host/{talk.code}")
    tab.set_network(:late_request(2s))
    tab.click(press)
    hal.send(Server.audience.set_backing(talk.id(night), true))
    expect becomes_true(10s, () => card(tab) == [night, "Then: {wake}"])
  })
}

test "a change that the card has already shown doesn't stop a press" {
  play(() => {
    (talk, hal) = (second_answer(), joined("hal"))
    tab = talk.hana.open_tab("/host/{talk.code}")
    hal.send(Server.audience.set_backing(talk.id(wake), true))
    wait(2s)
    expect card(tab) == [ramp, "Then: {wake}"]
    tab.click(press)
    expect talk.progress() == ([park, ramp], wake)
  })
}

test "a host whose card shows a question that has left the stage is told" {
  play(() => {
    talk = second_answer()
    address = "/host/{talk.code}"
    (behind, other) = (talk.hana.open_tab(address), talk.hana.open_tab(address, browser: "phone"))
    behind.set_network(:late_request(2s))
    behind.click(press)
    other.click("Return to the queue")
    expect becomes_true(10s, () => behind.is_visible(left_the_stage))
    expect talk.progress() == ([park], none) and behind.texts(css(".up-next .headline")) == [ramp]
    expect queue_of(talk.code) == ["{ramp} 2.00", "{night} 1.00", "{wake} 1.00"]
  })
}

test "the card names a merged question by its lead's words, in a talk that's closed" {
  play(() => {
    talk = second_answer()
    talk.hana.send(merging(talk.id(night), talk.id(wake)))
    talk.hana.send(setting_phase(talk.code, :open, :backing_only))
    tab = talk.hana.open_tab("/host/{talk.code}")
    expect card(tab) == [ramp, "Then: {wake}"]
    tab.click(press)
    expect talk.progress() == ([park, ramp], wake) and card(tab) == [wake]
    expect tab.texts(css(".stage .backers, .stage .times-asked")) == ["2 backers", "Asked twice"]
    expect tab.is_visible("No questions are waiting.")
    expect talk.flo.send(Server.audience.set_backing(talk.id(night), false)) fails _
  })
}

test "a press whose reply is lost is counted once" {
  play(() => {
    talk = second_answer()
    tab = talk.hana.open_tab("/host/{talk.code}")
    tab.set_network(:lost_reply(1))
    tab.click(press)
    wait(45s)
    expect talk.progress() == ([park, ramp], night) and talk.answers() == [1, 1, 1, 1, 1, 0, 0]
    expect card(tab) == [night, "Then: {wake}"] and not tab.is_visible(left_the_stage)
  })
}
