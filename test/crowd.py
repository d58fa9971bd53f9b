"""What the scripts share: the built server, and a talk that's as large as one can be."""
import concurrent.futures
import contextlib
import fcntl
import http.cookiejar
import json
import os
import pathlib
import random
import re
import subprocess
import time
import urllib.error
import urllib.request
import uuid

EARLY_PEOPLE, QUESTIONS_EACH, PICKS_EACH = 200, 5, 30
LATECOMERS = 210  # They race for the 200 places that are kept for first questions.
LOG = pathlib.Path("server.log")


def wait_for_log(pattern):
    deadline = time.monotonic() + 60
    while not (found := re.search(pattern, LOG.read_text(), re.DOTALL)):
        assert time.monotonic() < deadline, f"the server never logged {pattern}"
        time.sleep(0.02)
    return found


class Person:
    def __init__(self, name, surname=""):
        self.cookies = http.cookiejar.CookieJar()
        self.browser = urllib.request.build_opener(
            urllib.request.ProxyHandler({}), urllib.request.HTTPCookieProcessor(self.cookies))
        details = dict(name=name + surname, email=f"{name}@example.com", password="a-password")
        self.call("account/join", code=None, **details)
        code = wait_for_log(rf"{name}@example\.com.*?\b(\w{{4}}-\w{{4}}-\w{{4}})\b")[1]
        self.call("account/join", code=code, **details)

    def call(self, export, **arguments):
        request = urllib.request.Request(
            f"{os.environ['URL']}/_calls/{export}",
            json.dumps(arguments).encode(),
            {"content-type": "application/json", "idempotency-key": uuid.uuid4().hex})
        with self.browser.open(request, timeout=60) as reply:
            return json.load(reply)


def longest_text():
    """It's random, so that compression can't make a board smaller than a real one."""
    return "".join(random.choices("etaoinshr ", k=279)) + "?"


def ask(person, code, or_hear=None):
    """Returns the question's id, or None if it's refused with the words in `or_hear`."""
    try:
        return person.call("audience/ask", code=code, text=longest_text(), is_signed=True)
    except urllib.error.HTTPError as refusal:
        if or_hear and or_hear in json.load(refusal)["message"]:
            return None
        raise


def join_room():
    with concurrent.futures.ThreadPoolExecutor(8) as pool:
        return list(pool.map(Person, [f"guest{n}" for n in range(EARLY_PEOPLE + LATECOMERS)]))


def fill_talk(code, room):
    """Returns each question's backers by its id, with the oldest question first."""
    with concurrent.futures.ThreadPoolExecutor(8) as pool:
        early, late = room[:EARLY_PEOPLE], room[EARLY_PEOPLE:]
        backers = {ask(person, code): {person} for person in early * QUESTIONS_EACH}

        firsts = pool.map(lambda person: ask(person, code, or_hear="no room left"), late)
        for question, person in sorted(it for it in zip(firsts, late) if it[0]):
            backers[question] = {person}
        assert len(backers) == 1200

        def back(person, picks):
            for pick in picks:
                person.call("audience/set_backing", question_id=pick, is_backing=True)
                backers[pick].add(person)

        # Half of the room is a faction, whose members all back the same questions.
        chance, ids = random.Random(1), list(backers)
        picks = [
            ids[:PICKS_EACH] if n % 2 else chance.sample(ids, PICKS_EACH) for n in range(len(room))]
        list(pool.map(back, room, picks))
    return backers


@contextlib.contextmanager
def turn():
    """These scripts each load every core, so they take turns, with each other and with play.sh."""
    with pathlib.Path(__file__).with_name("play.sh").open() as lock:
        fcntl.flock(lock, fcntl.LOCK_EX)
        yield


@contextlib.contextmanager
def built_server(**settings):
    with LOG.open("w") as log:
        server = subprocess.Popen(
            [os.environ["PROGRAM"]], env={**os.environ, "SMTP": "log", **settings},
            stdout=log, stderr=log)
    try:
        wait_for_log(r"ready \d+")
        yield
    finally:
        server.terminate()
        server.wait()
