#!/usr/bin/env python3
"""Sends the largest requests that the limits allow, to a server that has course.py's course.

For a larger course, set ENTRIES and SENTENCES.
"""
import sys
import urllib.parse

sys.dont_write_bytecode = True  # Or the imports would leave a cache in test/helpers/.
from helpers.courses import add_entry, add_sentence, approve, build_course, choose, learn
from helpers.server import at_once, call, join, with_server


def send_largest(volunteer, reviewer):
    """Fills a page with sentences of 500 words, whose entries have the longest meanings."""
    build_course(volunteer, reviewer)
    letters = [chr(0x20000 + n) for n in range(500)]  # Each takes four bytes.
    ids = [add_entry(volunteer, letter, letter * 200) for letter in letters]
    text = " ".join(letters) + "."
    for letter in letters[:100]:
        approve(reviewer, add_sentence(volunteer, text, letter * 2000, ids))

    assert len(call(volunteer, "GET", f"/sentences?entry_id={ids[0]}")["items"]) == 100
    links = [{"entry_id": entry, "usage": "everyday"} for entry in ids]
    body = {"revision": 1, "text": text, "translation": letters[100] * 2000, "links": links}
    extra = add_sentence(volunteer, text, letters[101] * 2000, ids)
    call(volunteer, "PUT", f"/sentences/{extra}", body)
    call(volunteer, "DELETE", f"/sentences/{extra}")
    assert call(volunteer, "GET", "/entries?in_text=" + urllib.parse.quote(text))["items"]
    total = call(volunteer, "GET", "/gaps")["total"]
    last = call(volunteer, "GET", f"/gaps?offset={total - 100}")["items"]
    assert [len(gap["nearest"]["blockers"]) for gap in last] == [499] * 100

    assert len(call(volunteer, "GET", "/starters/suggested")["items"]) == 20
    at_once(lambda n: choose(reviewer, ids[n], letters[n] * 2000), range(499))
    starters = call(volunteer, "GET", "/starters")["items"]
    assert [each["explanation"] for each in starters] == [c * 2000 for c in letters[:100]]
    assert call(volunteer, "GET", "/gaps")["total"] == total - 500

    learner = join("patient", "learner")
    for entry in ids[1:]:
        learn(learner, entry)
    assert call(learner, "GET", "/lesson")["lesson"]
    learn(learner, ids[0])
    assert len(call(learner, "GET", "/reading")["items"]) == 100

    add_entry(volunteer, "".join(letters[:100]), "".join(letters[:200]))
    add_entry(reviewer, " ".join(letters[:50]), "a long phrase", return_approved=True)
    returned = call(volunteer, "GET", "/sentences?status=returned")["items"]
    assert len(returned) == 100

    for sentence in returned:
        for letter in letters[:3]:
            body = {"revision": 1, "note": letter * 2000}
            call(reviewer, "POST", f"/sentences/{sentence['id']}/return", body)
    for sentence in call(volunteer, "GET", "/sentences?status=returned")["items"]:
        assert [each["note"] for each in sentence["objections"]] == [c * 2000 for c in letters[:3]]

    # A spelling with many senses, each of which has as many words as fit.
    wordy = [add_entry(volunteer, "upu", " ".join(letters[n : n + 100])) for n in range(100)]
    call(reviewer, "PUT", f"/entries/{wordy[0]}/meaning", {"meaning": " ".join(letters[400:])})
    assert len(call(learner, "POST", "/questions", {"entry_id": wordy[0]})["choices"]) == 4


with_server(send_largest)
