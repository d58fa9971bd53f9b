// The example under "Running a talk" in README.md. If this has to change, so does that.
import test_tabs { css, open_tab }
import server/scenarios { wait }
import ./account { join_by_form }
import ./main { play }
import ./sample_talk { park, ramp }

test "README.md's example runs from signing up to an answer that halves Ann's backing"
    with scenarios, test_tabs {
  play(() => {
    (hana, ann) = (open_tab("/"), open_tab("/", browser: "private"))
    join_by_form(hana, "Hana")
    hana.type("Title", "Trams")
    hana.click("Start a talk")

    join_by_form(ann, "Ann")
    ann.type("Talk code", hana.texts(css(".code"))[0])
    ann.click("Go in")
    for text in [park, ramp] {
      ann.type("Your question", text)
      ann.click("Ask")
      wait(2s)
    }

    expect ann.texts(css(".text, .weight p")) == [park, "Weight 1", ramp, "Weight 1, tied"]
    for button in ["Start answering", "Mark answered"] {
      hana.click(button)
      wait(1s)
    }

    expect ann.is_visible("Your backing counts for ½")
    expect ann.texts(css(".text, .weight p")) == [ramp, "Weight 0.5"]
  })
}
