#!/usr/bin/env python3
"""Records a common phrase in a large course, while other people use it."""
import os
import shutil
import sys
import threading
import time
from concurrent.futures import ThreadPoolExecutor

sys.dont_write_bytecode = True  # Or the imports would leave a cache in test/helpers/.
from helpers.courses import add_sentence, learn
from helpers.server import ADMIN, call, join, send, with_server
from helpers.stored import AGREED, REVIEWER, is_recorded, sql, statuses, store_course, unchecked


def work_beside_phrase(volunteer, reviewer):
    """A volunteer and a learner each write every second, for as long as the phrase takes."""
    learner, done = join("lea", "learner"), threading.Event()

    def every_second(action):
        count = 0
        while not done.is_set():
            action(count)
            count += 1
            done.wait(1)
        return count

    with ThreadPoolExecutor(2) as pool:
        sent = pool.submit(every_second, lambda n: add_sentence(volunteer, "Upu3!", f"New {n}", [3]))
        answered = pool.submit(every_second, lambda n: learn(learner, n + 1))
        try:
            time.sleep(0.5)
            call(reviewer, "POST", "/entries", AGREED)
        finally:
            done.set()

    assert statuses() == [
        "approved|20000|30001|50000",
        f"pending|{sent.result()}|50001|{50000 + sent.result()}",
        "returned|30000|1|30000",
    ]
    assert sql("select count(*) from known") == [str(answered.result())]


def shut_out_during_phrase(volunteer, loss):
    account = call(ADMIN, "POST", "/accounts", {"name": f"loses a {loss}", "role": "reviewer"})
    with ThreadPoolExecutor(1) as pool:
        phrase = pool.submit(send, account["token"], "POST", "/entries", AGREED)
        time.sleep(0.3)
        if loss == "token":
            call(ADMIN, "POST", f"/accounts/{account['id']}/token")
        else:
            call(ADMIN, "PUT", f"/accounts/{account['id']}/role", {"role": "learner"})
        was_recorded = is_recorded(volunteer)

    assert is_recorded(volunteer) == was_recorded
    if was_recorded:
        assert phrase.result()[0] == 201
        assert statuses() == ["approved|20000|30001|50000", "returned|30000|1|30000"]
    else:
        assert phrase.result()[0] == {"token": 401, "role": 403}[loss]
        assert statuses() == ["approved|50000|1|50000"]


def undo_phrase():
    sql("delete from sentence where id > 50000; delete from entry where id > 10000")
    unchecked(f"""
        update sentence set status = 'approved', reviewer_id = {REVIEWER}, note = null
        where status = 'returned'""")


def check_phrase(volunteer, reviewer):
    store_course(sentences=50_000, split=30_000, fewest_words=3, most_words=20)
    work_beside_phrase(volunteer, reviewer)
    for loss in ["token", "role"]:
        undo_phrase()
        shut_out_during_phrase(volunteer, loss)


if shutil.which("psql"):
    with_server(check_phrase)
else:
    with open(os.environ["SKIP_FILE"], "w") as reason:
        reason.write("It needs psql, to store its course.")
