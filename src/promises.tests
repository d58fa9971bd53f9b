// What the pages tell people to expect. ranking.tests shows what the rule really gives.
import test_tabs { css, open_tab }
import server/scenarios
import ./account { joined }
import ./main { play }
import ./scene { answer, ask_with, queue_of, setting_phase, start_talk }
import ./state { Phase }
import ./talks

with scenarios, test_tabs

const advice =
  "Backing other people's questions, and not only your own, is how a smaller group gets its turn."

test "a newcomer isn't told that a group can't fill the hour, but how a smaller one is heard" {
  play(() => {
    expect not open_tab("/").screen().contains("fill the hour")
    expect joined("ann").open_tab("/t/{start_talk(joined("hana"))}").is_visible(advice)
  })
}

// The rule only says what a person counts for. It guarantees nobody an answer or any of the time.
const guarantees: [Str] = [
  "the hour", "can't fill", "biggest group", "take turns", "guarantee", "everyone gets",
]

test "at every stage of a talk, no screen makes a guarantee, and anyone who can back has the advice" {
  play(() => {
    (hana, ann) = (joined("hana"), joined("ann"))
    (code, phase) = (start_talk(hana), each(Phase.open, Phase.backing_only, Phase.ended))
    answer(hana, ask_with([hana], code, "Fares?"))
    _ = ask_with([ann], code, "Noise?")
    if phase is not :open { hana.send(setting_phase(code, :open, phase)) }

    seats = [hana, ann].map(person => person.open_tab("/t/{code}"))
    for tab in seats { expect tab.is_visible(advice) == (phase is not :ended) }

    others: List<Text> = ["/", "/host/{code}", "/screen/{code}"]
    for tab in [open_tab("/")] + seats + others.map(address => hana.open_tab(address)) {
      shown = tab.screen().lower_ascii()
      expect guarantees.filter(words => shown.contains(words)).is_empty()
    }
  })
}

const public_notice =
  "Anyone who has or guesses the talk's code can read its questions, even after it ends."

test "a host is told that a talk is public before they start it" {
  play(() => {
    expect joined("hana").open_tab("/").is_visible(public_notice)
  })
}

test "each talk is started from a form with the notice, on any device, and the notice is true" {
  play(() => {
    hana = joined("hana")
    tab = hana.open_tab("/")
    tab.resize(each(390, 1280), 844)
    for _ in 0..2 {
      expect tab.has_text(css("form.card"), public_notice)
      tab.type("Title", "Trams")
      tab.click("Start a talk")
      code = copy hana.send(Server.talks.hosted())[0].code
      _ = ask_with([hana], code, "Fares?")
      hana.send(setting_phase(code, :open, :ended))
      expect queue_of(code) == ["Fares? 1.00"]  // It's read by a visitor.
      tab.visit("/")
    }
  })
}
