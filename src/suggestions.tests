// What the ask form offers to someone who's typing a question that's already waiting.
import test_tabs { BrowserTab, css }
import server/scenarios { wait }
import ./account { joined }
import ./main { play }
import ./one_press { four_waiting, park, ramp }
import ./scene { ask_with, merging }

with scenarios, test_tabs

fn offered(tab: BrowserTab, typed: Str) -> List<Text> {
  tab.type("Your question", typed)
  tab.texts(css(".similar [dir]"))
}

test "a question that's typed word for word is offered, however few its telling words" {
  play(() => {
    (talk, cost, noise) = (four_waiting(), "What will it cost?", "电车晚上会很吵吗？")
    cost_id = ask_with(talk.room[..1], talk.code, cost)
    _ = ask_with(talk.room[1..2], talk.code, noise)
    tab = joined("hal").open_tab("/t/{talk.code}")
    expect offered(tab, "what will it cost") == [cost]
    expect offered(tab, noise) == [noise]

    talk.hana.send(merging(cost_id, talk.ramp))
    wait(2s)
    expect offered(tab, cost) == [ramp]
    expect offered(tab, "").is_empty()
  })
}

test "it's offered ahead of heavier ones that only resemble it, which keep their order" {
  play(() => {
    talk = four_waiting()
    (free, late, vans) =
      ("Can residents park free?", "Can residents park at night?", "Can residents park vans?")
    for text in [free, late, vans] { _ = ask_with(talk.room[6..], talk.code, text) }
    tab = joined("hal").open_tab("/t/{talk.code}")
    expect offered(tab, "Can residents park") == [park, free, late]
    expect offered(tab, vans) == [vans, park, free]
  })
}
