import test_tabs { css, open_tab }
import server/scenarios { anonymous, kill, start, wait }
import ./account { join_by_form, joined }
import ./main { play }

with scenarios

test "a talk is started once, even if that's sent again after a restart" {
  play(() => {
    hana = joined("hana")
    creating = Server.talks.create(Details { title: "Trams" })
    same_call = hana.with_header("idempotency-key", "k1")
    code = same_call.send(creating)
    kill()
    start([])
    expect same_call.send(creating) == code and code.size == 6
    expect hana.send(Server.talks.hosted()).map(talk => talk.code) == [code]
    expect anonymous().send(creating) fails e and e.kind is :signed_out
  })
}

// ## Through the page

test "someone joins and starts a talk, which needs a title" with test_tabs {
  play(() => {
    tab = open_tab("/")
    join_by_form(tab, "hana")
    tab.type("Title", " ")
    tab.click("Start a talk")
    expect tab.is_visible("Enter a title of up to 120 characters.")
    tab.type("Title", "Trams")
    tab.click("Start a talk")
    expect tab.is_visible("Trams")
  })
}

test "the first screen lists a host's own talks, newest first" with test_tabs {
  play(() => {
    (hana, ivo) = (joined("hana"), joined("ivo"))
    for title in ["Ferries", "Trams", "Buses"] {
      _ = hana.send(Server.talks.create(Details { title }))
      wait(1m)
    }

    _ = ivo.send(Server.talks.create(Details { title: "Bicycles" }))
    expect hana.open_tab("/").texts(css(".hosted li a")) == ["Buses", "Trams", "Ferries"]
  })
}
