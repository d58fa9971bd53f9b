#!/usr/bin/env python3
"""Merges all 1,200 questions of the largest talk into one, and takes that through every change."""
import contextlib
import time

from full_talk import ask, fill_talk, join_room
from server import Person, built_server
from turns import turn

slowest = {}


@contextlib.contextmanager
def timed(export):
    started = time.monotonic()
    yield
    slowest[export] = max(slowest.get(export, 0), time.monotonic() - started)


def call(person, export, **arguments):
    with timed(export):
        return person.call(export, **arguments)


def run_talk(host, room):
    code = host.call("talks/create", details={"title": "A full house"})
    backers = fill_talk(code, room)
    wordings = {question: [question] for question in backers}

    def expect_queue():
        counts = {
            lead: len(set().union(*(backers[it] for it in ids))) for lead, ids in wordings.items()}
        order = sorted(wordings, key=lambda lead: (-counts[lead], min(wordings[lead])))
        queue = call(host, "board/show", code=code)["queue"]
        assert [(it["question"]["id"], it["weight"]) for it in queue] == [
            (lead, counts[lead]) for lead in order]

    # Each round merges them in pairs, so the last one moves hundreds of wordings at once.
    while len(leads := list(wordings)) > 1:
        for repeat, lead in zip(leads[::2], leads[1::2]):
            call(host, "hosting/merge", question_id=repeat, lead_id=lead)
            wordings[lead] += wordings.pop(repeat)
        expect_queue()
    assert ask(host, code, or_hear="no room left") is None

    lead, oldest = leads[0], min(backers)
    call(room[1], "audience/set_backing", question_id=oldest, is_backing=False)
    for people in backers.values():
        people.discard(room[1])
    call(host, "hosting/split", question_id=oldest)
    wordings[lead].remove(oldest)
    wordings[oldest] = [oldest]
    expect_queue()

    call(host, "hosting/merge", question_id=oldest, lead_id=lead)
    call(room[1], "audience/set_backing", question_id=lead, is_backing=True)
    path = ["waiting", "set_aside", "waiting", "on_stage", "answered"]
    for before, after in zip(path, path[1:]):
        with timed("hosting/move"):
            host.move(lead, before, after)
        seat = call(room[3], "audience/seat", code=code)
        assert seat["answers"] == (after == "answered")
        assert [len(it["repeats"]) for it in seat["set_aside"]] == [1199] * (after == "set_aside")
    assert call(host, "hosting/desk", code=code)["reach"]["served_once"] == len(room)

    for export, seconds in slowest.items():
        print(f"The slowest {export} took {seconds * 1000:.0f} ms.")


with turn(), built_server():
    run_talk(Person("host"), join_room())
