// What the pages tell people to expect. ranking.tests shows what the rule really gives.
import test_tabs { open_tab }
import server/scenarios
import ./account { joined }
import ./main { play }
import ./scene { start_talk }

with scenarios, test_tabs

const advice =
  "Backing other people's questions, and not only your own, is how a smaller group gets its turn."

test "a newcomer isn't told that a group can't fill the hour, but how a smaller one is heard" {
  play(() => {
    expect not open_tab("/").screen().contains("fill the hour")
    expect joined("ann").open_tab("/t/{start_talk(joined("hana"))}").is_visible(advice)
  })
}
