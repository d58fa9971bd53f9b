"""The built server, and the people who call it."""
import contextlib
import http.cookiejar
import json
import os
import pathlib
import re
import subprocess
import time
import urllib.request
import uuid

LOG = pathlib.Path("server.log")


def wait_for_log(pattern):
    deadline = time.monotonic() + 60
    while not (found := re.search(pattern, LOG.read_text(), re.DOTALL)):
        assert time.monotonic() < deadline, f"the server never logged {pattern}"
        time.sleep(0.02)
    return found


@contextlib.contextmanager
def built_server(**settings):
    with LOG.open("w") as log:
        server = subprocess.Popen(
            [os.environ["PROGRAM"]], env={**os.environ, "SMTP": "log", **settings},
            stdout=log, stderr=log)
    try:
        wait_for_log(r"ready \d+")
        yield
    finally:
        server.terminate()
        server.wait()


class Person:
    def __init__(self, name, surname=""):
        self.cookies = http.cookiejar.CookieJar()
        self.browser = urllib.request.build_opener(
            urllib.request.ProxyHandler({}), urllib.request.HTTPCookieProcessor(self.cookies))
        details = dict(name=name + surname, email=f"{name}@example.com", password="a-password")
        self.call("account/join", code=None, **details)
        code = wait_for_log(rf"{name}@example\.com.*?\b(\w{{4}}-\w{{4}}-\w{{4}})\b")[1]
        self.call("account/join", code=code, **details)

    def call(self, export, **arguments):
        request = urllib.request.Request(
            f"{os.environ['URL']}/_calls/{export}",
            json.dumps(arguments).encode(),
            {"content-type": "application/json", "idempotency-key": uuid.uuid4().hex})
        with self.browser.open(request, timeout=60) as reply:
            return json.load(reply)

    def move(self, question, was, to):
        self.call("hosting/move", question_id=question, **{"from": was, "to": to})
