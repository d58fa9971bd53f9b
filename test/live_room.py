#!/usr/bin/env python3
"""Checks that the built server keeps a full room's open pages up to date, in the largest talk.

Every page is on one network address, as on a hall's Wi-Fi. There's one for each of 410 people, the
host's desk, and 150 public screens with no account, which a server can only count by that address.

So many browsers wouldn't fit in a test. Each Page sends what Chromium was seen to send during
`Server.follow_changes`, so a new version of Stet may need that class changed.
"""
import concurrent.futures
import gzip
import http.client
import json
import os
import threading
import time
import urllib.parse

from full_talk import fill_talk, join_room
from server import Person, built_server
from turns import turn

VISITORS = 150
OPENING_SECONDS = 4  # If they all open in the same instant, Stet turns a few away to ask again.
HELD_SECONDS = 25  # How long a page asks the server to hold its request, if nothing changes.
LATE_SECONDS = 20  # Less than that, so that news which waits for the next request counts as late.


class Page(threading.Thread):
    """An open page. It never tries again, so one refusal or dropped connection fails the test."""

    def __init__(self, person, code, exports):
        super().__init__(daemon=True)
        self.person, self.exports, self.arguments = person, exports, json.dumps({"code": code})
        self.shown, self.digests, self.stamp = {}, {}, "none"
        self.requests, self.failure = 0, None
        self.connection = http.client.HTTPConnection("127.0.0.1", os.environ["PORT"], timeout=60)
        self.start()

    def run(self):
        try:
            for export in self.exports:
                self.load(export)
            while True:
                self.follow_changes()
                time.sleep(0.25)
        except Exception as failure:
            self.failure = failure

    def load(self, export):
        headers = {"content-type": "application/json", "stet-digest": "none"}
        reply, self.shown[export] = self.post(export, headers, self.arguments)
        self.digests[export] = reply.getheader("stet-digest")

    def follow_changes(self):
        queries = ",".join(
            f"{quoted('/_calls/' + export)} {quoted(self.arguments)} {self.digests[export]}"
            for export in self.exports)
        _, body = self.post("live", {
            "prefer": f"wait={0 if self.stamp == 'none' else HELD_SECONDS}",
            "stet-queries": queries,
            "stet-stamp": self.stamp,
            "stet-unattended": "1",
        })

        self.stamp, *results = body.split("\x1e")
        for export, result in zip(self.exports, results, strict=True):
            if result == "":  # In a rush, the server leaves some for the page to fetch later.
                time.sleep(2)
                self.load(export)
            elif result != "204":
                assert result.startswith("200 "), results
                _, self.digests[export], text = result.split(" ", 2)
                self.shown[export] = patched(self.shown[export], text)

    def post(self, path, headers, body=""):
        cookies = {it.name: it.value for it in self.person.cookies} if self.person else {}
        headers = {
            **headers,
            "accept-encoding": "gzip",
            "cookie": "; ".join(f"{name}={value}" for name, value in cookies.items()),
            "stet-owner": cookies.get("stet-who", ""),
        }

        self.requests += 1
        self.connection.request("POST", f"/_calls/{path}", body, headers)
        reply = self.connection.getresponse()
        content = reply.read()
        assert reply.status == 200, (reply.status, content)
        if reply.getheader("content-encoding") == "gzip":
            content = gzip.decompress(content)
        return reply, content.decode()


def quoted(text):
    return urllib.parse.quote(text, safe="")


def patched(old, text):
    """A long result may come as new pieces, with ranges of the old one between them."""
    if not text.startswith("\x1f"):
        return text
    pieces = text.split("\x1f")[2:]
    for at in range(1, len(pieces), 2):
        start, end = pieces[at].split("-")
        pieces[at] = old[int(start):int(end)]
    return "".join(pieces)


def expect_up_to_date(what, pages, host, code):
    """Waits until each page shows just what a reload would."""
    started = time.monotonic()
    board, board_text = host.call("board/show", code=code), None
    for page in pages:
        own = {export: page.person.call(export, code=code) for export in page.exports[1:]}
        while True:
            assert page.failure is None, f"{what}, a page failed with {page.failure!r}"
            shown = dict(page.shown)
            text = shown.get("board/show", "null")
            if (text == board_text or json.loads(text) == board) and all(
                    json.loads(shown.get(export, "null")) == own[export] for export in own):
                board_text = text  # It's long, so it's only parsed until one page has it.
                break
            assert time.monotonic() - started < LATE_SECONDS, f"{what}, a page stayed out of date"
            time.sleep(0.05)
    print(f"{what}, all {len(pages)} pages were up to date in {time.monotonic() - started:.1f} s.")
    return board


def run_talk():
    host = Person("host")
    code = host.call("talks/create", details={"title": "A full house"})
    room = join_room()
    fill_talk(code, room)
    viewers = [(None, ["board/show"])] * VISITORS
    viewers += [(person, ["board/show", "audience/seat"]) for person in room]
    viewers += [(host, ["board/show", "hosting/desk"])]
    pages, started = [], time.monotonic()
    for person, exports in viewers:
        time.sleep(max(0, started + OPENING_SECONDS * len(pages) / len(viewers) - time.monotonic()))
        pages.append(Page(person, code, exports))
    print(f"{len(pages)} pages opened in {time.monotonic() - started:.1f} s.")
    board = expect_up_to_date("Once opened", pages, host, code)

    repeat, last = (queued["question"]["id"] for queued in board["queue"][-2:])
    host.call("hosting/merge", question_id=repeat, lead_id=last)
    assert len(expect_up_to_date("After a merge", pages, host, code)["queue"]) == 1199

    with concurrent.futures.ThreadPoolExecutor(len(room)) as pool:
        list(pool.map(
            lambda it: it.call("audience/set_backing", question_id=last, is_backing=True), room))
    board = expect_up_to_date("After everyone backed a question at once", pages, host, code)
    assert board["queue"][0]["question"]["backers"] == len(room)

    for was, to in [("waiting", "on_stage"), ("on_stage", "answered")]:
        host.move(last, was, to)
        board = expect_up_to_date(f"After its move to {to}", pages, host, code)
    assert [question["id"] for question in board["answered"]] == [last]

    # A server that had no room to hold their requests would have the pages asking over and over.
    before = [page.requests for page in pages]
    time.sleep(5)
    for page, earlier in zip(pages, before):
        assert page.requests - earlier <= 2, "a page kept asking while nothing changed"

    host.call("talks/set_phase", code=code, **{"from": "open", "to": "ended"})
    assert expect_up_to_date("After the talk ended", pages, host, code)["talk"]["phase"] == "ended"


with turn(), built_server():
    run_talk()
