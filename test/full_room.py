#!/usr/bin/env python3
"""Runs the largest talk through the built server: 200 people and 1,000 questions of full length.

The host answers 60 of them, and before each, the whole queue is compared with one that's worked
out here in exact fractions.
"""
import collections
import concurrent.futures
import fractions
import json
import os
import pathlib
import random
import re
import subprocess
import time
import urllib.request
import uuid

PEOPLE, QUESTIONS_EACH, PICKS_EACH, ANSWERS = 200, 5, 30, 60
LOG = pathlib.Path("server.log")


def wait_for_log(pattern):
    deadline = time.monotonic() + 60
    while not (found := re.search(pattern, LOG.read_text(), re.DOTALL)):
        assert time.monotonic() < deadline, f"the server never logged {pattern}"
        time.sleep(0.02)
    return found


class Person:
    def __init__(self, name):
        self.browser = urllib.request.build_opener(
            urllib.request.ProxyHandler({}), urllib.request.HTTPCookieProcessor())
        details = dict(name=name, email=f"{name}@example.com", password="a-password")
        self.call("account/join", code=None, **details)
        code = wait_for_log(rf"{name}@example\.com.*?\b(\w{{4}}-\w{{4}}-\w{{4}})\b")[1]
        self.call("account/join", code=code, **details)

    def call(self, export, **arguments):
        request = urllib.request.Request(
            f"{os.environ['URL']}/_calls/{export}",
            json.dumps(arguments).encode(),
            {"content-type": "application/json", "idempotency-key": uuid.uuid4().hex})
        with self.browser.open(request, timeout=60) as reply:
            return json.load(reply)


def fill_talk(code):
    """Returns each question's backers, by its id, with the oldest question first."""
    with concurrent.futures.ThreadPoolExecutor(8) as pool:
        room = list(pool.map(Person, [f"guest{n}" for n in range(PEOPLE)]))
        backers = {
            person.call("audience/ask", code=code, text="?" * 280, is_signed=True): {person}
            for person in room * QUESTIONS_EACH}

        def back(person, picks):
            for pick in picks:
                person.call("audience/set_backing", question_id=pick, is_backing=True)
                backers[pick].add(person)

        # Half of the room is a faction, whose members all back the same questions.
        chance, ids = random.Random(1), list(backers)
        picks = [ids[:PICKS_EACH] if n % 2 else chance.sample(ids, PICKS_EACH) for n in range(PEOPLE)]
        list(pool.map(back, room, picks))
    return backers


def run_talk():
    host = Person("host")
    code = host.call("talks/create", details={"title": "A full house"})
    waiting, answers = fill_talk(code), collections.Counter()

    def weight(question):
        return sum(fractions.Fraction(1, answers[person] + 1) for person in waiting[question])

    slowest = 0
    for _ in range(ANSWERS):
        expected = sorted(waiting, key=lambda question: -weight(question))
        started = time.monotonic()
        board = host.call("board/show", code=code)
        slowest = max(slowest, time.monotonic() - started)
        assert [queued["question"]["id"] for queued in board["queue"]] == expected
        assert host.call("hosting/desk", code=code)["reach"]["unserved"] == PEOPLE - len(answers)

        for step in ({"from": "waiting", "to": "on_stage"}, {"from": "on_stage", "to": "answered"}):
            host.call("hosting/move", question_id=expected[0], **step)
        answers.update(waiting.pop(expected[0]))
    print(f"The slowest board took {slowest * 1000:.0f} ms.")


with LOG.open("w") as log:
    server = subprocess.Popen(
        [os.environ["PROGRAM"]], env={**os.environ, "SMTP": "log"}, stdout=log, stderr=log)
try:
    wait_for_log(r"ready \d+")
    run_talk()
finally:
    server.terminate()
    server.wait()
