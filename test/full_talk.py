"""A talk that's as large as one can be."""
import concurrent.futures
import json
import random
import urllib.error

from server import Person

EARLY_PEOPLE, QUESTIONS_EACH, PICKS_EACH = 200, 5, 30
LATECOMERS = 210  # They race for the 200 places that are kept for first questions.


def longest_text():
    """It's random, so that compression can't make a board smaller than a real one."""
    return "".join(random.choices("etaoinshr ", k=279)) + "?"


def ask(person, code, or_hear=None):
    """Returns the question's id, or None if it's refused with the words in `or_hear`."""
    try:
        return person.call("audience/ask", code=code, text=longest_text(), is_signed=True)
    except urllib.error.HTTPError as refusal:
        if or_hear and or_hear in json.load(refusal)["message"]:
            return None
        raise


def join_room():
    with concurrent.futures.ThreadPoolExecutor(8) as pool:
        return list(pool.map(Person, [f"guest{n}" for n in range(EARLY_PEOPLE + LATECOMERS)]))


def fill_talk(code, room):
    """Returns each question's backers by its id, with the oldest question first."""
    with concurrent.futures.ThreadPoolExecutor(8) as pool:
        early, late = room[:EARLY_PEOPLE], room[EARLY_PEOPLE:]
        backers = {ask(person, code): {person} for person in early * QUESTIONS_EACH}

        firsts = pool.map(lambda person: ask(person, code, or_hear="no room left"), late)
        for question, person in sorted(it for it in zip(firsts, late) if it[0]):
            backers[question] = {person}
        assert len(backers) == 1200

        def back(person, picks):
            for pick in picks:
                person.call("audience/set_backing", question_id=pick, is_backing=True)
                backers[pick].add(person)

        # Half of the room is a faction, whose members all back the same questions.
        chance, ids = random.Random(1), list(backers)
        picks = [
            ids[:PICKS_EACH] if n % 2 else chance.sample(ids, PICKS_EACH) for n in range(len(room))]
        list(pool.map(back, room, picks))
    return backers
