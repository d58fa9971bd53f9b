// What the ask form offers to someone who's typing a question that's already waiting.
import random { Rng }
import test_tabs { BrowserTab, css }
import unicode
import server/scenarios { wait }
import ./account { joined }
import ./main { play }
import ./sample_talk { four_waiting, park, parking_merged, ramp, spaces }
import ./scene { Seed, any_of, ask_with, board_of, merging, queue_of, start_talk }
import ./state { AskedText }

with scenarios, test_tabs

fn offered(tab: BrowserTab, typed: Str) -> List<Text> {
  tab.type("Your question", typed)
  tab.texts(css(".similar p[dir]"))
}

test "someone who is typing a repeat is offered the question that's already there" {
  play(() => {
    hana = joined("hana")
    code = start_talk(hana)
    _ = (ask_with([hana], code, "Noise?"), ask_with([hana], code, "Parking permits?"))
    tab = joined("ann").open_tab("/t/{code}")
    tab.type("Your question", "A permit for parking")
    expect tab.texts(css(".similar li div")) == ["Parking permits?"] and tab.is_visible("20/280")
    tab.click(css(".similar button"))
    wait(1s)
    expect queue_of(code) == ["Parking permits? 2.00", "Noise? 1.00"]
  })
}

test "someone who types any wording of a merged question is offered it once" {
  play(() => {
    talk = parking_merged()
    tab = talk.di.open_tab("/t/{talk.code}")
    tab.type(
      "Your question",
      each("residents park", "parking spaces", "residents park in parking spaces"),
    )
    expect tab.count(css(".similar li")) == 1
    expect tab.has_text(css(".similar li"), spaces)
      and tab.has_text(css(".similar li"), "Asked twice")
  })
}

test "a question that's typed word for word is offered, however few its telling words" {
  play(() => {
    (talk, cost, noise) = (four_waiting(), "What will it cost?", "电车晚上会很吵吗？")
    cost_id = ask_with([talk.ann], talk.code, cost)
    _ = ask_with([talk.bo], talk.code, noise)
    tab = joined("hal").open_tab("/t/{talk.code}")
    expect offered(tab, "what will it cost") == [cost]
    expect offered(tab, noise) == [noise]

    talk.hana.send(merging(cost_id, talk.id(ramp)))
    wait(2s)
    expect offered(tab, cost) == [ramp]
    expect offered(tab, "").is_empty()
  })
}

test "a question typed word for word comes before heavier look-alikes, which keep their order" {
  play(() => {
    talk = four_waiting()
    (free, late, vans) =
      ("Can residents park free?", "Can residents park at night?", "Can residents park vans?")
    for text in [free, late, vans] { _ = ask_with([talk.gus], talk.code, text) }
    tab = joined("hal").open_tab("/t/{talk.code}")
    expect offered(tab, "Can residents park") == [park, free, late]
    expect offered(tab, vans) == [vans, park, free]
  })
}

test "four questions with the very words are all offered, and leave no place for a look-alike" {
  play(() => {
    (talk, vans) = (four_waiting(is_signed: false), "Can residents park vans?")
    for asker in [talk.bo, talk.cy, talk.di, talk.ed] {
      _ = ask_with([asker], talk.code, vans, is_signed: false)
    }

    tab = joined("hal").open_tab("/t/{talk.code}")
    expect offered(tab, "can residents park vans") == [vans, vans, vans, vans]
  })
}

// ## Any wording

table Word | text: Str {
  it       | "it"
  what     | "What"
  parking  | "parking"
  permits  | "permits"
  greek    | "οδός"
  german   | "Straße"
  turkish  | "kapı"
  chinese  | "电车"
  emoji    | "🚲"
}

table Ending | text: Str {
  bare       | ""
  latin      | "?"
  french     | "\u{a0}?"
  wide       | "？"
  arabic     | "؟"
}

table Margin | text: Str {
  tight      | ""
  plain      | "  "
  wide       | "\u{3000}\n"
}

// One way to write some words. With no words, it's just a question mark.
data Style { is_upper: Bool, margin: Margin, ending: Ending }

fn written(words: [Word], style: Style) -> AskedText {
  joined_up = words.map(it => it.text).join(" ")
  cased = if style.is_upper { unicode.upper(joined_up) } else { joined_up }
  ending = if words.is_empty() { "?" } else { style.ending.text }
  AskedText.of("{style.margin.text}{cased}{ending}{style.margin.text}") else panic("it's short")
}

fn any_style(edit rng: Rng) -> Style {
  Style {
    is_upper: rng.chance(0.5),
    margin: any_of(edit rng, Margin.all),
    ending: any_of(edit rng, Ending.all),
  }
}

test "typing any wording in any style offers every question that has it, once, before any other" (
  seed: Seed,
) {
  set_time_limit(120s)
  play(() => {
    var rng = random.new(seed)
    phrases = List.filled_by(1 + seed % 6, _ => rng.sample(Word.all, rng.below(4)))
    asked = List.filled_by(10, _ => any_of(edit rng, phrases))
    (hana, room) = (joined("hana"), [joined("ann"), joined("bo")])
    code = start_talk(hana)

    // Each question's id, and the words of each of its wordings.
    var questions: List<(Text, List<List<Word>>)> = []
    for at, words in asked {
      id = ask_with([room[at % 2]], code, written(words, any_style(edit rng)))
      if at > 0 and rng.chance(0.3) {
        edit last = questions[questions.size - 1]
        hana.send(merging(id, last.0))
        last.1.push(words)
      } else {
        questions.push((id, [words]))
      }
    }

    tab = hana.open_tab("/t/{code}")
    (queue, shown) = (board_of(code).queue, tab.texts(css(".question .text")))
    for words in asked {
      ids = questions.filter(it => it.1.has(words)).map(it => it.0)
      wanted = queue.filter(it => ids.has(it.question.id)).map(it => shown[it.position - 1])
      got = offered(tab, written(words, any_style(edit rng)))
      expect wanted.size <= got.size <= max(3, wanted.size) and got[..wanted.size] == wanted
    }

    expect Margin.all.all(it => offered(tab, it.text).is_empty())
  })
}
