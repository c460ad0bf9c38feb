"""Builds courses through the server's routes. ENTRIES and SENTENCES set `build_course`'s size."""
import os
import random

from .server import at_once, call

ENTRIES = int(os.environ.get("ENTRIES", 500))
SENTENCES = int(os.environ.get("SENTENCES", 1500))


def add_entry(volunteer, headword, meaning, **more):
    body = {"headword": headword, "meaning": meaning, **more}
    return call(volunteer, "POST", "/entries", body)["id"]


def add_sentence(volunteer, text, translation, entries):
    links = [{"entry_id": entry, "usage": "respectful"} for entry in entries]
    body = {"text": text, "translation": translation, "links": links}
    return call(volunteer, "POST", "/sentences", body)["id"]


def approve(reviewer, sentence):
    call(reviewer, "POST", f"/sentences/{sentence}/approve", {"revision": 1})


def choose(reviewer, entry, explanation):
    return call(reviewer, "PUT", f"/entries/{entry}/starter", {"explanation": explanation})


def learn(learner, entry):
    meaning = call(learner, "GET", f"/entries/{entry}")["meaning"]
    question = call(learner, "POST", "/questions", {"entry_id": entry})
    answer = {"choice": question["choices"].index(meaning)}
    assert call(learner, "POST", f"/questions/{question['id']}/answer", answer)["is_right"]


def word(number):
    """Neighboring numbers give words that differ only by a mark."""
    syllables = [c + v for c in "flmnpstv" for v in "aeiou"]
    text, number = ["a", "ā", "ʻa", "ʻā"][number % 4], number // 4
    while number:
        text, number = text + syllables[number % 40], number // 40
    return text


def build_course(volunteer, reviewer):
    """Returns the entries' ids, and the set of entries in each approved sentence."""
    rng = random.Random(1)
    ids = at_once(lambda n: add_entry(volunteer, word(n), f"meaning {n}"), range(ENTRIES))
    weights = [1 / (n + 1) for n in range(ENTRIES)]
    drafts = [rng.choices(range(ENTRIES), weights, k=rng.randint(1, 12)) for _ in range(SENTENCES)]

    def contribute(at):
        entries = [ids[n] for n in drafts[at]]
        sentence = add_sentence(volunteer, " ".join(map(word, drafts[at])), f"No. {at}", entries)
        if at % 10 == 0:
            return None
        approve(reviewer, sentence)
        return sentence, set(entries)

    return ids, dict(filter(None, at_once(contribute, range(SENTENCES))))
