#!/usr/bin/env python3
"""Sends each route that deals with the course, about the entries that every sentence uses, to a
course of very long sentences. README.md says how to run it.

For very many short ones, set SENTENCES=300000 and WORDS=3.
"""
import os
import pathlib
import sys

sys.dont_write_bytecode = True  # Or the imports would leave a cache in test/helpers/.
sys.path.insert(0, str(pathlib.Path(__file__).parent.parent / "test"))
from helpers.courses import add_sentence, approve, choose, learn
from helpers.server import call, join, send, with_server
from helpers.stored import AGREED, PHRASE, statuses, store_course

SENTENCES = int(os.environ.get("SENTENCES", 40_000))
WORDS = int(os.environ.get("WORDS", 120))  # That about fills a sentence's 1,000 characters.


def refusal(token, method, path, body=None):
    status, reply = send(token, method, path, body)
    return status, reply.get("code", reply)


def send_each(volunteer, reviewer):
    store_course(SENTENCES, split=SENTENCES, fewest_words=WORDS, most_words=WORDS)
    learner = join("lea", "learner")
    assert refusal(volunteer, "POST", "/entries", AGREED) == (403, "needs_reviewer")
    assert refusal(reviewer, "POST", "/entries", PHRASE) == (409, "splits_approved")
    assert refusal(reviewer, "DELETE", "/entries/1") == (409, "in_use")
    call(reviewer, "PUT", "/entries/1/meaning", {"meaning": "this is"})
    for entry in [1, 2]:
        assert choose(reviewer, entry, "A little word.")["uses"] == SENTENCES
        learn(learner, entry)
    for path in ["/lesson", "/reading", "/known", "/starters", "/entries"]:
        call(learner, "GET", path)
    for path in ["/gaps", "/reachable", "/starters/suggested", "/sentences?entry_id=1"]:
        call(volunteer, "GET", path)
    call(reviewer, "DELETE", "/entries/1/starter")

    sentence = add_sentence(volunteer, "ʻO le!", "It is the!", [1, 2])
    approve(reviewer, sentence)
    call(reviewer, "POST", f"/sentences/{sentence}/return", {"revision": 1, "note": "Odd"})
    links = [{"entry_id": 1, "usage": "everyday"}]
    body = {"revision": 1, "text": "ʻO!", "translation": "It is!", "links": links}
    call(volunteer, "PUT", f"/sentences/{sentence}", body)
    call(volunteer, "DELETE", f"/sentences/{sentence}")

    call(reviewer, "POST", "/entries", AGREED)
    assert statuses() == [f"returned|{SENTENCES}|1|{SENTENCES}"]


with_server(send_each)
