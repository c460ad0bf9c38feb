#!/usr/bin/env python3
"""Records a common phrase in a large course, while other people use it."""
import os
import shutil
import subprocess
import sys
import threading
import time
from concurrent.futures import ThreadPoolExecutor

sys.dont_write_bytecode = True  # Or the import would leave a cache in test/.
from course import ADMIN, add_sentence, call, join, learn, send, with_server

PHRASE = {"headword": "ʻo le", "meaning": "it is the"}
AGREED = {**PHRASE, "return_approved": True}


def sql(statements):
    command = ["psql", os.environ["DATABASE_URL"], "-qAtX", "-v", "ON_ERROR_STOP=1", "-c", statements]
    return subprocess.run(command, check=True, stdout=subprocess.PIPE, text=True).stdout.split()


def unchecked(statements):
    """Runs them without the rules about sentences and links, which would take minutes."""
    sql(f"""
        alter table sentence disable trigger user;
        alter table link disable trigger user,
          drop constraint link_sentence_id_fkey, drop constraint link_entry_id_fkey;
        {statements};
        alter table sentence enable trigger user;
        alter table link enable trigger user,
          add foreign key (sentence_id) references sentence on delete cascade,
          add foreign key (entry_id) references entry""")


def store_course(sentences, split, fewest_words, most_words):
    """Stores 10,000 entries and the approved sentences, of which the first `split` begin "ʻO le"."""
    sql("""
        insert into entry (headword, spelling, meaning)
        select word, word, 'meaning ' || n from generate_series(1, 10000) n,
          lateral (select case n when 1 then 'ʻo' when 2 then 'le' else 'upu' || n end as word) _
        order by n""")
    unchecked(f"""
        create temporary table draft on commit drop as
        select n, position, case
            when n <= {split} and position < 2 then position + 1
            else 3 + (n * 31 + position * 97) % 9998 end as entry_id
        from generate_series(1, {sentences}) n,
          generate_series(0, {fewest_words - 1} + n % {most_words - fewest_words + 1}) position;
        analyze entry, draft;
        insert into sentence (author_id, text, spelling, translation, status, reviewer_id)
        select 2, regexp_replace(words, '^ʻo', 'ʻO') || '.', words, 'No. ' || n, 'approved', 3
        from (
          select n, string_agg(headword, ' ' order by position) as words
          from draft join entry on entry.id = entry_id group by n) _
        order by n;
        insert into link
        select n, position, entry_id, headword, 'everyday'
        from draft join entry on entry.id = entry_id order by n, position""")
    sql("analyze entry, sentence, link")


def statuses():
    """Each status, with how many sentences have it and the least and the greatest of their ids."""
    return sql("select status, count(*), min(id), max(id) from sentence group by 1 order by 1")


def is_recorded(volunteer):
    return bool(call(volunteer, "GET", "/entries?spelled=%CA%BBo%20le")["items"])


def work_beside_phrase(volunteer, reviewer):
    """A volunteer and a learner each write every second, for as long as the phrase takes."""
    learner, done = join("lea", "learner"), threading.Event()

    def every_second(action):
        count = 0
        while not done.is_set():
            action(count)
            count += 1
            done.wait(1)
        return count

    with ThreadPoolExecutor(2) as pool:
        sent = pool.submit(every_second, lambda n: add_sentence(volunteer, "Upu3!", f"New {n}", [3]))
        answered = pool.submit(every_second, lambda n: learn(learner, n + 1))
        try:
            time.sleep(0.5)
            call(reviewer, "POST", "/entries", AGREED)
        finally:
            done.set()

    assert statuses() == [
        "approved|20000|30001|50000",
        f"pending|{sent.result()}|50001|{50000 + sent.result()}",
        "returned|30000|1|30000",
    ]
    assert sql("select count(*) from known") == [str(answered.result())]


def shut_out_during_phrase(volunteer, loss):
    account = call(ADMIN, "POST", "/accounts", {"name": f"loses a {loss}", "role": "reviewer"})
    with ThreadPoolExecutor(1) as pool:
        phrase = pool.submit(send, account["token"], "POST", "/entries", AGREED)
        time.sleep(0.3)
        if loss == "token":
            call(ADMIN, "POST", f"/accounts/{account['id']}/token")
        else:
            call(ADMIN, "PUT", f"/accounts/{account['id']}/role", {"role": "learner"})
        was_recorded = is_recorded(volunteer)

    assert is_recorded(volunteer) == was_recorded
    if was_recorded:
        assert phrase.result()[0] == 201
        assert statuses() == ["approved|20000|30001|50000", "returned|30000|1|30000"]
    else:
        assert phrase.result()[0] == {"token": 401, "role": 403}[loss]
        assert statuses() == ["approved|50000|1|50000"]


def undo_phrase():
    sql("delete from sentence where id > 50000; delete from entry where id > 10000")
    unchecked("""
        update sentence set status = 'approved', reviewer_id = 3, note = null
        where status = 'returned'""")


def check_phrase(volunteer, reviewer):
    store_course(sentences=50_000, split=30_000, fewest_words=3, most_words=20)
    work_beside_phrase(volunteer, reviewer)
    for loss in ["token", "role"]:
        undo_phrase()
        shut_out_during_phrase(volunteer, loss)


if __name__ == "__main__":
    if shutil.which("psql"):
        with_server(check_phrase)
    else:
        with open(os.environ["SKIP_FILE"], "w") as reason:
            reason.write("It needs psql, to store its course.")
