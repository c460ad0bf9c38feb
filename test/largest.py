#!/usr/bin/env python3
"""Sends the largest requests that the limits allow, to a server that has course.py's course.

A page of the longest sentences is added to that. Each trial leaves the course as it found it, so any
can be run alone, by its name in TRIALS. For a larger course, set ENTRIES and SENTENCES.
"""
import collections
import contextlib
import os
import sys
import urllib.parse

sys.dont_write_bytecode = True  # Or the imports would leave a cache in test/helpers/.
from helpers.courses import add_entry, add_sentence, approve, build_course, choose, learn
from helpers.server import at_once, call, join, with_server

LETTERS = [chr(0x20000 + n) for n in range(500)]  # Each takes four bytes.
TEXT = " ".join(LETTERS) + "."

Page = collections.namedtuple("Page", "entries sentences")


def remove(reviewer, kind, ids):
    at_once(lambda id: call(reviewer, "DELETE", f"/{kind}/{id}"), ids)


def fill_page(volunteer, reviewer, page):
    """Gives it 100 approved sentences of 500 words, in place of any that it had."""
    remove(reviewer, "sentences", page.sentences)
    page.sentences[:] = [add_sentence(volunteer, TEXT, c * 2000, page.entries) for c in LETTERS[:100]]
    for sentence in page.sentences:
        approve(reviewer, sentence)


@contextlib.contextmanager
def all_but_one_explained(reviewer, page):
    at_once(lambda n: choose(reviewer, page.entries[n], LETTERS[n] * 2000), range(499))
    yield
    at_once(lambda id: call(reviewer, "DELETE", f"/entries/{id}/starter"), page.entries[:499])


def count_gaps(volunteer):
    return call(volunteer, "GET", "/gaps")["total"]


def try_sentences(volunteer, reviewer, page):
    assert len(call(volunteer, "GET", f"/sentences?entry_id={page.entries[0]}")["items"]) == 100
    assert call(volunteer, "GET", "/entries?in_text=" + urllib.parse.quote(TEXT))["items"]

    extra = add_sentence(volunteer, TEXT, LETTERS[101] * 2000, page.entries)
    links = [{"entry_id": entry, "usage": "everyday"} for entry in page.entries]
    body = {"revision": 1, "text": TEXT, "translation": LETTERS[100] * 2000, "links": links}
    call(volunteer, "PUT", f"/sentences/{extra}", body)
    call(volunteer, "DELETE", f"/sentences/{extra}")


def try_gaps(volunteer, reviewer, page):
    total = count_gaps(volunteer)
    last = call(volunteer, "GET", f"/gaps?offset={total - 100}")["items"]
    assert [len(gap["nearest"]["blockers"]) for gap in last] == [499] * 100
    assert len(call(volunteer, "GET", "/starters/suggested")["items"]) == 20

    with all_but_one_explained(reviewer, page):
        starters = call(volunteer, "GET", "/starters")["items"]
        assert [each["explanation"] for each in starters] == [c * 2000 for c in LETTERS[:100]]
        assert count_gaps(volunteer) == total - 500


def try_reading(volunteer, reviewer, page):
    with all_but_one_explained(reviewer, page):
        learner = join("patient", "learner")
        for entry in page.entries[1:]:
            learn(learner, entry)
        assert call(learner, "GET", "/lesson")["lesson"]
        learn(learner, page.entries[0])
        assert len(call(learner, "GET", "/reading")["items"]) == 100


def try_headwords(volunteer, reviewer, page):
    word = add_entry(volunteer, "".join(LETTERS[:100]), "".join(LETTERS[:200]))
    phrase = add_entry(reviewer, " ".join(LETTERS[:50]), "a long phrase", return_approved=True)
    returned = call(volunteer, "GET", "/sentences?status=returned")["items"]
    assert [sentence["id"] for sentence in returned] == page.sentences
    remove(reviewer, "entries", [word, phrase])
    fill_page(volunteer, reviewer, page)


def try_objections(volunteer, reviewer, page):
    notes = [letter * 2000 for letter in LETTERS[:3]]
    for sentence in page.sentences:
        for note in notes:
            call(reviewer, "POST", f"/sentences/{sentence}/return", {"revision": 1, "note": note})
    returned = call(volunteer, "GET", "/sentences?status=returned")["items"]
    assert [[each["note"] for each in one["objections"]] for one in returned] == [notes] * 100
    fill_page(volunteer, reviewer, page)


def try_senses(volunteer, reviewer, page):
    """A spelling with many senses, each of which has as many words as fit."""
    senses = [add_entry(volunteer, "upu", " ".join(LETTERS[n : n + 100])) for n in range(100)]
    call(reviewer, "PUT", f"/entries/{senses[0]}/meaning", {"meaning": " ".join(LETTERS[400:])})
    question = call(join("curious", "learner"), "POST", "/questions", {"entry_id": senses[0]})
    assert len(question["choices"]) == 4
    remove(reviewer, "entries", senses)


TRIALS = {
    "sentences": try_sentences,
    "gaps": try_gaps,
    "reading": try_reading,
    "headwords": try_headwords,
    "objections": try_objections,
    "senses": try_senses,
}


def outline(volunteer):
    """What a trial could leave behind."""
    lists = [call(volunteer, "GET", path) for path in ["/starters", "/sentences?status=returned"]]
    return count_gaps(volunteer), lists


def run_trials(volunteer, reviewer):
    build_course(volunteer, reviewer)
    page = Page([add_entry(volunteer, letter, letter * 200) for letter in LETTERS], sentences=[])
    fill_page(volunteer, reviewer, page)
    before = outline(volunteer)
    for name in os.environ.get("TRIALS", "").split() or TRIALS:
        TRIALS[name](volunteer, reviewer, page)
        assert outline(volunteer) == before, f"the trial of {name} left something behind"


with_server(run_trials)
