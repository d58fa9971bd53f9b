#!/usr/bin/env python3
"""Runs the largest talk through the built server: 410 people and 1,200 questions of full length.

The host answers 60 of them, and before each, the whole queue is compared with one that's worked
out here in exact fractions. They answer 10 more with one press each.
"""
import collections
import fractions
import time

from full_talk import fill_talk, join_room
from server import Person, built_server
from turns import turn

ANSWERS, PRESSES = 60, 10


def run_talk(host, room):
    code = host.call("talks/create", details={"title": "A full house"})
    waiting, answers = fill_talk(code, room), collections.Counter()

    def weight(question):
        return sum(fractions.Fraction(1, answers[person] + 1) for person in waiting[question])

    slowest = 0
    for _ in range(ANSWERS):
        expected = sorted(waiting, key=lambda question: -weight(question))
        started = time.monotonic()
        board = host.call("board/show", code=code)
        slowest = max(slowest, time.monotonic() - started)
        assert [queued["question"]["id"] for queued in board["queue"]] == expected
        assert host.call("hosting/desk", code=code)["reach"]["unserved"] == len(room) - len(answers)

        host.move(expected[0], "waiting", "on_stage")
        host.move(expected[0], "on_stage", "answered")
        answers.update(waiting.pop(expected[0]))
    print(f"The slowest board took {slowest * 1000:.0f} ms.")

    staged, slowest = max(waiting, key=weight), 0
    host.move(staged, "waiting", "on_stage")
    for _ in range(PRESSES):
        answers.update(waiting.pop(staged))
        following = max(waiting, key=weight)
        started = time.monotonic()
        host.call("hosting/answer_and_start", question_id=staged, next_id=following)
        slowest = max(slowest, time.monotonic() - started)
        board = host.call("board/show", code=code)
        assert (board["answered"][-1]["id"], board["on_stage"]["id"]) == (staged, following)
        staged = following
    print(f"The slowest press took {slowest * 1000:.0f} ms.")


with turn(), built_server():
    run_talk(Person("host"), join_room())
