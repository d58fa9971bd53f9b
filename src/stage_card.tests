// Nothing that the audience does moves the buttons on the host's stage card.
import test_tabs { BoundingBox, BrowserTab, css }
import server/scenarios { wait }
import ./audience
import ./main { play }
import ./one_press { first_answer, park, ramp }
import ./scene { ask_with, queue_of }

with scenarios, test_tabs

const buttons: List<Text> = [
  "Mark answered",
  "Set aside",
  "Return to the queue",
  "Answered, start the next",
]

fn places(tab: BrowserTab) -> List<BoundingBox> { buttons.map(it => tab.bounding_box(it)) }

test "the buttons stay put as a forecast comes and goes, so a tap lands where it was aimed" {
  play(() => {
    talk = first_answer()
    tab = talk.hana.open_tab("/host/{talk.code}")
    tab.resize(each(390, 1280), 844)
    at_first = places(tab)
    vans = ask_with(talk.room[..1], talk.code, "Vans?")
    steps = [(1, true, false), (2, true, true), (2, false, false)]
    for (person, is_backing, is_forecast) in steps {
      talk.room[person].send(Server.audience.set_backing(vans, is_backing))
      wait(1s)
      expect tab.is_visible(css(".forecast q", text: ramp)) == is_forecast
      expect places(tab) == at_first
    }

    aimed = at_first[2]
    tab.finger_down(css("html"), aimed.x + aimed.width / 2.0, aimed.y + aimed.height / 2.0)
    tab.finger_up()
    expect talk.progress() == ([], none) and queue_of(talk.code)[0] == "{park} 3.00"
  })
}
