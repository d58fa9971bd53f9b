#!/usr/bin/env python3
"""Checks how the words that people type are drawn, by measuring them in Chromium."""
import re

from chromium import chromium
from server import Person, built_server
from turns import turn

PHONE, PROJECTOR = (390, 844), (1280, 720)
FIRMS = "למה Siemens קיבלה את החוזה ולא Alstom בסוף?"
PARKING = (
    "איפה יחנו התושבים בזמן בניית הקו, אחרי שהעירייה כבר מכרה את החניון שמאחורי הספרייה, "
    "וכל תווי החניה ברחובות הצדדיים נלקחו בשנה שעברה?")
ENGLISH = "Where will residents park?"

# For each place that shows the text, gives the box of each of its words, and whether it's in sight.
MEASURE_WORDS = """(text, spans) => {
  const places = [], walk = document.createTreeWalker(document.body, NodeFilter.SHOW_TEXT)
  for (let node; node = walk.nextNode();) {
    const at = node.data.indexOf(text), element = node.parentElement
    if (at < 0 || !element.checkVisibility()) continue
    const frames = []
    for (let it = element; it; it = it.parentElement) {
      if (/hidden|clip/.test(getComputedStyle(it).overflowX)) frames.push(it.getBoundingClientRect())
    }
    places.push({name: element.cloneNode().outerHTML, words: spans.map(([start, end]) => {
      const range = new Range()
      range.setStart(node, at + start)
      range.setEnd(node, at + end)
      const box = range.getClientRects()[0], x = box.x + box.width / 2, y = box.y + box.height / 2
      const is_shown = frames.every(it => it.left < x && x < it.right && it.top < y && y < it.bottom)
      return {x, y, height: box.height, is_shown}
    })})
  }
  return places
}"""


def expect_in_order(tab, text, from_the_right=True):
    """Wherever the text is shown, its words and marks read as typed, and only its end is cut off.

    Returns how many of them are cut off in each place.
    """
    spans = [it.span() for it in re.finditer(r"\w+|\?", text)]
    cut_off = []
    for place in tab.run(MEASURE_WORDS, text, spans):
        words = place["words"]
        for word, following in zip(words, words[1:]):
            is_lower = following["y"] - word["y"] > word["height"] / 2
            assert is_lower or (following["x"] < word["x"]) == from_the_right, (
                f"{place['name']} has its words out of order")
            assert word["is_shown"] or not following["is_shown"], (
                f"{place['name']} has lost words before its end")
        cut_off.append(sum(not word["is_shown"] for word in words))
    return cut_off


# Cuts each stack of marks down to two, which keeps its letter's font and width. Gives the boxes of
# the paragraphs that had one, and of the buttons in front that have none.
STRIP_MARKS = r"""() => {
  const stack = /(\p{M}{2})\p{M}+/gu
  const walk = document.createTreeWalker(document.body, NodeFilter.SHOW_TEXT), homes = []
  const layer = [...document.querySelectorAll('dialog, .unsent')].pop() ?? document.body
  const stripped = []
  for (let node; node = walk.nextNode();) {
    if (!node.data.match(stack)) continue
    let home = node.parentElement
    while (getComputedStyle(home).display == 'inline') home = home.parentElement
    homes.push(home)
    stripped.push([node, node.data])
  }
  const buttons = [...layer.querySelectorAll('button')].filter(it => !it.textContent.match(stack))
  const boxes = [homes, buttons].map(group => group.map(it => (
    {...it.getBoundingClientRect().toJSON(), em: parseFloat(getComputedStyle(it).fontSize)})))
  for (const [node, text] of stripped) node.data = text.replace(stack, '$1')
  window.undo = () => stripped.forEach(([node, text]) => node.data = text)
  return boxes
}"""

# Lets each element that shows just this text draw outside itself.
UNCLIP = """text => {
  const holders = [...document.querySelectorAll('body *')].filter(it => it.textContent.endsWith(text))
  const freed = holders.filter(it => it.matches('p, q, h1, a, bdi'))
  for (const it of freed) Object.assign(it.style, {clipPath: 'none', overflow: 'visible'})
  window.undo = () => freed.forEach(it => it.removeAttribute('style'))
}"""

DIFFERING_PIXELS = """async (...pictures) => {
  const [a, b] = await Promise.all(pictures.map(async it => {
    const image = await createImageBitmap(new Blob([Uint8Array.from(atob(it), c => c.charCodeAt())]))
    const pen = new OffscreenCanvas(image.width, image.height).getContext('2d')
    pen.drawImage(image, 0, 0)
    return pen.getImageData(0, 0, image.width, image.height)
  }))
  const found = [], [ours, theirs] = [a.data, b.data]
  const differs = at => Math.abs(ours[at] - theirs[at]) > 16
  for (let at = 0; at < ours.length; at += 4) {
    if (differs(at) || differs(at + 1) || differs(at + 2)) {
      found.push([at / 4 % a.width + 0.5, Math.floor(at / 4 / a.width) + 0.5])
    }
  }
  return found
}"""


def is_within(pixel, box, margin=0):
    (x, y) = pixel
    return (box["left"] - margin < x < box["right"] + margin
            and box["top"] - margin < y < box["bottom"] + margin)


def differing_pixels(tab, a, b):
    return [] if a == b else tab.run(DIFFERING_PIXELS, a, b)


def pixels_changed_by(tab, change, *arguments):
    """Makes a change to the page and undoes it. Also returns what the change did."""
    for _ in range(10):
        tab.keep_still()
        before = tab.picture()
        result = tab.run(change, *arguments)
        after = tab.picture()
        tab.run("() => undo()")

        # Something else may have changed meanwhile, such as "now" or a scroll bar.
        if not differing_pixels(tab, before, tab.picture()):
            return differing_pixels(tab, before, after), result
    raise AssertionError("the page never kept still")


def expect_marks_to_stay_home(tab):
    """They ink no button, and nothing beyond the very edge of their own paragraph."""
    inked, (homes, buttons) = pixels_changed_by(tab, STRIP_MARKS)
    for pixel in inked:
        assert any(is_within(pixel, it, it["em"] / 3) for it in homes), f"{pixel} is inked"
        assert not any(is_within(pixel, it) for it in buttons), f"a button is inked at {pixel}"
    return len(inked)


def ask(person, code, text):
    return person.call("audience/ask", code=code, text=text, is_signed=True)


def check_hebrew_beside_english(tab, host, guest):
    code = host.call("talks/create", details={"title": "Trams"})
    english = ask(host, code, ENGLISH)
    host.move(english, "waiting", "on_stage")
    firms, _ = ask(guest, code, FIRMS), ask(guest, code, PARKING)
    screens = [("screen", PROJECTOR), ("host", PROJECTOR), ("host", PHONE), ("t", PHONE)]
    for screen, size in screens:
        tab.open(host, f"/{screen}/{code}", size)
        assert expect_in_order(tab, ENGLISH, from_the_right=False) == [0]
        assert set(expect_in_order(tab, FIRMS)) == {0}
        [cut_off] = expect_in_order(tab, PARKING)
        assert 0 < cut_off < 20 if screen == "screen" else cut_off == 0

    host.call("hosting/answer_and_start", question_id=english, next_id=firms)
    for screen, size in screens:
        tab.open(host, f"/{screen}/{code}", size)
        assert expect_in_order(tab, FIRMS) == [0]


def check_a_stack_of_accents(tab, host, guest):
    code = host.call("talks/create", details={"title": "Trams"})
    for text in (ENGLISH, "Hi Z" + "\u0301" * 270):
        ask(guest, code, text)
    for screen, size in [("screen", PROJECTOR), ("host", PROJECTOR), ("t", PHONE)]:
        tab.open(host, f"/{screen}/{code}", size)
        assert expect_marks_to_stay_home(tab) > 0


def tour(tab, host, guest, text, size):
    """Gives a talk's title and all its questions this text, and stops at each view that shows it."""
    code = host.call("talks/create", details={"title": text[:120]})
    answered, aside = ask(host, code, text), ask(guest, code, text)
    host.call("audience/set_backing", question_id=answered, is_backing=False)
    host.move(aside, "waiting", "set_aside")
    host.move(answered, "waiting", "on_stage")
    host.move(answered, "on_stage", "answered")

    # The first answer will put the guest's merged question ahead of the host's second.
    ids = [ask(person, code, text) for person in [host] * 3 + [guest] * 3]
    for lead in (0, 3):
        host.call("hosting/merge", question_id=ids[lead + 1], lead_id=ids[lead])

    tab.open(host, "/", size)
    tab.type("[name=title]", text)
    yield "the first screen"

    for moment in ("up next", "on stage"):
        if moment == "on stage":
            host.move(ids[0], "waiting", "on_stage")
        tab.open(host, f"/screen/{code}", PROJECTOR)
        yield f"the projector, with a question {moment}"
        tab.open(host, f"/host/{code}", size)
        tab.click(".lectern .opener", until=".lectern .repeats")
        yield f"the desk, with a question {moment}"

    for n in (2, 3, 1):
        tab.click(f"[role=tab]:nth-child({n})", until=f"[aria-selected=true]:nth-child({n})")
        yield f"the desk's tab {n}"
    tab.click("[aria-label^=Merge]", until="dialog")
    tab.type("dialog input", text)
    yield "the choice of a lead"
    tab.click("[role=option]", until=".confirm")
    yield "the confirmation of a merge"

    tab.open(guest, f"/t/{code}", size)
    tab.click("[role=tab]:nth-child(3)", until=".merged-note")
    tab.type("textarea", text)
    yield "the audience's screen"
    tab.click("[aria-label^=Take]", until=".confirm")
    yield "the confirmation of taking back"
    tab.click(".confirm button", until="body:not(:has(.confirm))")
    host.call("talks/set_phase", code=code, **{"from": "open", "to": "backing_only"})
    tab.wait_for("body:not(:has(textarea))")
    yield "the notice that quotes an unsent question"

    tab.open(host, f"/host/{code}", size)
    tab.click("[aria-label=More]", until="button[role=menuitem]")
    tab.click("button[role=menuitem]", until="dialog")
    yield "the title's editor"
    tab.type("dialog input", "Buses")
    host.call("talks/update", code=code, change={
        "was": {"title": text[:120]}, "now": {"title": text[:119] + "!"}})
    tab.click("dialog .primary", until="dialog [role=alert] button")
    yield "the notice that quotes another window's title"


def check_hebrew_everywhere(tab, host, guest, size):
    # It's too long for a row on the projector, and for the two lines of a forecast on a phone.
    text = f"{FIRMS} {PARKING}"[:110].strip()
    for stop in tour(tab, host, guest, text, size):
        print(f"At {stop}, {size}")
        assert expect_in_order(tab, text)
        assert "ltr" not in tab.run(
            """text => [...document.querySelectorAll('input, textarea')]
                .filter(it => it.value == text).map(it => getComputedStyle(it).direction)""", text)

        # A window's title has no markup, so only these marks can set the talk's apart.
        title = tab.run("() => document.title")
        assert title.find(text) <= 0 or f"\u2068{text}" in title


def check_accents_everywhere(tab, size):
    marks = "Z" + "\u0301" * 40 + " Z" + "\u0323" * 40  # One stack goes up, and the other down.
    host, guest = (Person(f"{name}{size[0]}", surname=marks) for name in ("hana", "gus"))
    for stop in tour(tab, host, guest, f"Hi {marks}", size):
        print(f"At {stop}, {size}")
        assert expect_marks_to_stay_home(tab) > 0


def check_vietnamese_everywhere(tab, host, guest):
    text = "Ồ, Ẵ, Ậ. Tàu điện có ồn không?"
    for stop in tour(tab, host, guest, text, (1280, 1200)):
        cut, _ = pixels_changed_by(tab, UNCLIP, text)
        assert not cut, f"{cut} are cut off at {stop}"


with turn(), built_server(), chromium() as tab:
    host, guest = Person("host"), Person("guest")
    check_hebrew_beside_english(tab, host, guest)
    check_a_stack_of_accents(tab, host, guest)
    for size in (PHONE, PROJECTOR):
        check_hebrew_everywhere(tab, host, guest, size)

    # These windows are tall, so that a picture has the whole page.
    for size in ((390, 2000), (1280, 1200)):
        check_accents_everywhere(tab, size)
    check_vietnamese_everywhere(tab, host, guest)
