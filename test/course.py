#!/usr/bin/env python3
"""Builds a course through the real server, with several callers at once, and checks its lessons,
gaps and suggestions against a plain model.

For a larger course, set ENTRIES and SENTENCES.
"""
import collections
import random
import sys
import urllib.parse

sys.dont_write_bytecode = True  # Or the imports would leave a cache in test/helpers/.
from helpers.courses import (
    ENTRIES, add_entry, add_sentence, approve, build_course, choose, learn, word
)
from helpers.server import at_once, call, join, with_server


def teachable(approved, known):
    return {min(entries - known) for entries in approved.values() if len(entries - known) == 1}


def take_lessons(learner, approved):
    known = set()
    for _ in range(10):
        lesson = call(learner, "GET", "/lesson")["lesson"]
        entry = lesson["entry"]["id"]
        assert lesson["sentences"]
        for sentence in lesson["sentences"]:
            assert {link["entry_id"] for link in sentence["links"]} == approved[sentence["id"]]
            assert approved[sentence["id"]] - known == {entry}

        near = [entries - known for entries in approved.values() if len(entries - known) <= 2]
        opens = collections.Counter(each for new in near for each in new)
        assert lesson["opens"] == opens[entry] == max(opens[e] for e in teachable(approved, known))
        learn(learner, entry)
        known.add(entry)

    reading = [sentence["id"] for sentence in call(learner, "GET", "/reading")["items"]]
    assert reading == sorted(id for id, entries in approved.items() if entries <= known)[:100]


def put_off_lessons(learner, approved):
    """Puts off each lesson in turn, in lists that are as long as the limits allow."""
    near = [entries for entries in approved.values() if len(entries) <= 2]
    opens = collections.Counter(each for entries in near for each in entries)
    order = sorted(teachable(approved, set()), key=lambda entry: (-opens[entry], entry))
    for count in range(min(len(order), 100) + 1):
        ids = order[:count] + [10**18 - 1 - n for n in range(100 - count)]
        skip = urllib.parse.quote(",".join(f"{id:018}" for id in ids))
        lesson = call(learner, "GET", f"/lesson?skip={skip}")["lesson"]
        entry = order[count] if count < len(order) else order[0]
        assert (lesson["entry"]["id"], lesson["opens"]) == (entry, opens[entry])
        assert lesson["sentences"]
        assert all(approved[sentence["id"]] == {entry} for sentence in lesson["sentences"])


def taught_from(approved, known):
    while more := teachable(approved, known):
        known = known | more
    return known


def check_gaps(volunteer, ids, reached):
    listed = []
    while page := call(volunteer, "GET", f"/gaps?offset={len(listed)}")["items"]:
        listed += [gap["entry"]["id"] for gap in page]
    assert listed and sorted(listed) == sorted(set(ids) - reached)
    assert call(volunteer, "GET", "/reachable")["total"] == len(reached)


def take_suggestions(reviewer, approved, reached):
    """Returns the new starters, and what a beginner then reaches."""
    uses = collections.Counter(entry for entries in approved.values() for entry in entries)
    starters = []
    for item in call(reviewer, "GET", "/starters/suggested")["items"]:
        entry = min(set(uses) - reached, key=lambda each: (-uses[each], each))
        before, reached = reached, taught_from(approved, reached | {entry})
        assert (item["entry"]["id"], item["reaches"]) == (entry, len(reached - before))
        assert item["uses"] == uses[entry] == choose(reviewer, entry, "A little word.")["uses"]
        starters.append(entry)

    assert starters and (len(starters) == 20 or set(uses) <= reached)
    return starters, reached


def take_introductions(approved, known, starters, reached):
    """Goes on from where the sentences alone run out, until there's no lesson."""
    learner = join("keen", "learner")
    for entry in known:
        learn(learner, entry)
    while lesson := call(learner, "GET", "/lesson")["lesson"]:
        entry = lesson["entry"]["id"]
        assert entry not in known and ("explanation" in lesson) == (entry in starters)
        assert bool(lesson["sentences"]) == bool(teachable(approved, known))
        learn(learner, entry)
        known = known | {entry}
    assert known == reached


def add_stuck_part(volunteer, reviewer):
    """Like build_course, but no sentence can teach these entries, since none is said alone."""
    rng = random.Random(2)
    ids = {n: add_entry(volunteer, word(n), f"meaning {n}") for n in range(ENTRIES, ENTRIES + 100)}
    approved = {}
    for at in range(60):
        draft = rng.sample(sorted(ids), rng.randint(2, 4))
        entries = [ids[n] for n in draft]
        sentence = add_sentence(volunteer, " ".join(map(word, draft)), f"No. {at}", entries)
        approve(reviewer, sentence)
        approved[sentence] = set(entries)
    return list(ids.values()), approved


def check_starters(volunteer, reviewer, ids, approved, without):
    more_ids, stuck = add_stuck_part(volunteer, reviewer)
    ids, approved = ids + more_ids, approved | stuck
    starters, reached = take_suggestions(reviewer, approved, without)
    check_gaps(volunteer, ids, reached)
    take_introductions(approved, without, starters, reached)
    at_once(lambda entry: call(reviewer, "DELETE", f"/entries/{entry}/starter"), starters)
    check_gaps(volunteer, ids, without)


def check_course(volunteer, reviewer):
    ids, approved = build_course(volunteer, reviewer)
    at_once(lambda n: take_lessons(join(f"learner {n}", "learner"), approved), range(4))
    put_off_lessons(join("choosy", "learner"), approved)
    reached = taught_from(approved, set())
    check_gaps(volunteer, ids, reached)
    check_starters(volunteer, reviewer, ids, approved, reached)


with_server(check_course)
