#!/usr/bin/env python3
"""Records a phrase that 40,000 sentences of up to 100 words split. README.md says how to run it."""
import pathlib
import sys

sys.dont_write_bytecode = True  # Or the imports would leave a cache in test/helpers/.
sys.path.insert(0, str(pathlib.Path(__file__).parent.parent / "test"))
from helpers.server import call, send, with_server
from helpers.stored import AGREED, PHRASE, is_recorded, statuses, store_course


def check_long_sentences(volunteer, reviewer):
    store_course(sentences=40_000, split=40_000, fewest_words=50, most_words=100)
    for _ in range(30):
        status, reply = send(reviewer, "POST", "/entries", PHRASE)
        assert (status, reply.get("code")) == (409, "splits_approved"), reply
        assert " 40000 " in reply["error"]

    assert not is_recorded(volunteer) and statuses() == ["approved|40000|1|40000"]
    call(reviewer, "POST", "/entries", AGREED)
    assert is_recorded(volunteer) and statuses() == ["returned|40000|1|40000"]


with_server(check_long_sentences)
