#!/usr/bin/env python3
"""Checks how the words that people type are drawn, by measuring them in Chromium."""
import re

from chromium import chromium
from crowd import Person, built_server, turn

PHONE, PROJECTOR = (390, 844), (1280, 720)
FIRMS = "למה Siemens קיבלה את החוזה ולא Alstom בסוף?"
PARKING = (
    "איפה יחנו התושבים בזמן בניית הקו, אחרי שהעירייה כבר מכרה את החניון שמאחורי הספרייה, "
    "וכל תווי החניה ברחובות הצדדיים נלקחו בשנה שעברה?")
ENGLISH = "Where will residents park?"

# For each place that shows the text, gives the box of each of its words, and whether it's in sight.
MEASURE_WORDS = """(text, spans) => {
  const places = [], walk = document.createTreeWalker(document.body, NodeFilter.SHOW_TEXT)
  for (let node; node = walk.nextNode();) {
    const at = node.data.indexOf(text), element = node.parentElement
    if (at < 0 || !element.checkVisibility()) continue
    const frames = []
    for (let it = element; it; it = it.parentElement) {
      if (getComputedStyle(it).overflowX == 'hidden') frames.push(it.getBoundingClientRect())
    }
    places.push({name: element.cloneNode().outerHTML, words: spans.map(([start, end]) => {
      const range = new Range()
      range.setStart(node, at + start)
      range.setEnd(node, at + end)
      const box = range.getClientRects()[0], x = box.x + box.width / 2, y = box.y + box.height / 2
      const is_shown = frames.every(it => it.left < x && x < it.right && it.top < y && y < it.bottom)
      return {x, y, height: box.height, is_shown}
    })})
  }
  return places
}"""


def expect_in_order(tab, text, from_the_right=True):
    """Wherever the text is shown, its words and marks read as typed, and only its end is cut off.

    Returns how many of them are cut off in each place.
    """
    spans = [it.span() for it in re.finditer(r"\w+|\?", text)]
    cut_off = []
    for place in tab.run(MEASURE_WORDS, text, spans):
        words = place["words"]
        for word, following in zip(words, words[1:]):
            is_lower = following["y"] - word["y"] > word["height"] / 2
            assert is_lower or (following["x"] < word["x"]) == from_the_right, (
                f"{place['name']} has its words out of order")
            assert word["is_shown"] or not following["is_shown"], (
                f"{place['name']} has lost words before its end")
        cut_off.append(sum(not word["is_shown"] for word in words))
    return cut_off


def ask(person, code, text):
    return person.call("audience/ask", code=code, text=text, is_signed=True)


def move(host, question, was, to):
    host.call("hosting/move", question_id=question, **{"from": was, "to": to})


def check_hebrew_beside_english(tab, host, guest):
    code = host.call("talks/create", details={"title": "Trams"})
    english = ask(host, code, ENGLISH)
    move(host, english, "waiting", "on_stage")
    firms, _ = ask(guest, code, FIRMS), ask(guest, code, PARKING)
    screens = [("screen", PROJECTOR), ("host", PROJECTOR), ("host", PHONE), ("t", PHONE)]
    for screen, size in screens:
        tab.open(host, f"/{screen}/{code}", size)
        assert expect_in_order(tab, ENGLISH, from_the_right=False) == [0]
        assert set(expect_in_order(tab, FIRMS)) == {0}
        [cut_off] = expect_in_order(tab, PARKING)
        assert 0 < cut_off < 20 if screen == "screen" else cut_off == 0

    host.call("hosting/answer_and_start", question_id=english, next_id=firms)
    for screen, size in screens:
        tab.open(host, f"/{screen}/{code}", size)
        assert expect_in_order(tab, FIRMS) == [0]


with turn(), built_server(), chromium() as tab:
    host, guest = Person("host"), Person("guest")
    check_hebrew_beside_english(tab, host, guest)
