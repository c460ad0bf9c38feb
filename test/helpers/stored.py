"""Stores a large course with psql, in which many sentences split the phrase "ʻo le"."""
import os
import subprocess

from .server import call

PHRASE = {"headword": "ʻo le", "meaning": "it is the"}
AGREED = {**PHRASE, "return_approved": True}

# The ids of the accounts that `with_server` adds.
VOLUNTEER = "(select id from account where name = 'vai')"
REVIEWER = "(select id from account where name = 'rosa')"


def sql(statements):
    command = ["psql", os.environ["DATABASE_URL"], "-qAtX", "-v", "ON_ERROR_STOP=1", "-c", statements]
    return subprocess.run(command, check=True, stdout=subprocess.PIPE, text=True).stdout.split()


def unchecked(statements):
    """Runs them without the rules about sentences and links, which would take minutes."""
    sql(f"""
        alter table sentence disable trigger user;
        alter table link disable trigger user,
          drop constraint link_sentence_id_fkey, drop constraint link_entry_id_fkey;
        {statements};
        alter table sentence enable trigger user;
        alter table link enable trigger user,
          add foreign key (sentence_id) references sentence on delete cascade,
          add foreign key (entry_id) references entry""")


def store_course(sentences, split, fewest_words, most_words):
    """Stores 10,000 entries and the approved sentences, of which the first `split` begin "ʻO le"."""
    sql("""
        insert into entry (headword, spelling, meaning)
        select word, word, 'meaning ' || n from generate_series(1, 10000) n,
          lateral (select case n when 1 then 'ʻo' when 2 then 'le' else 'upu' || n end as word) _
        order by n""")
    unchecked(f"""
        create temporary table draft on commit drop as
        select n, position, case
            when n <= {split} and position < 2 then position + 1
            else 3 + (n * 31 + position * 97) % 9998 end as entry_id
        from generate_series(1, {sentences}) n,
          generate_series(0, {fewest_words - 1} + n % {most_words - fewest_words + 1}) position;
        analyze entry, draft;
        insert into sentence (author_id, text, spelling, translation, status, reviewer_id)
        select {VOLUNTEER}, regexp_replace(words, '^ʻo', 'ʻO') || '.', words, 'No. ' || n,
          'approved', {REVIEWER}
        from (
          select n, string_agg(headword, ' ' order by position) as words
          from draft join entry on entry.id = entry_id group by n) _
        order by n;
        insert into link
        select n, position, entry_id, headword, 'everyday'
        from draft join entry on entry.id = entry_id order by n, position""")
    sql("analyze entry, sentence, link")


def statuses():
    """Each status, with how many sentences have it and the least and the greatest of their ids."""
    return sql("select status, count(*), min(id), max(id) from sentence group by 1 order by 1")


def is_recorded(volunteer):
    return bool(call(volunteer, "GET", "/entries?spelled=%CA%BBo%20le")["items"])
