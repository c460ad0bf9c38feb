// The tables, and the rules that the database keeps whichever route writes to them. This comment
// says what the steps below add up to today, and a test checks its columns and its rules' names.
//
// ## Tables
//
//     account: id, name, role, token_hash
//     entry: id, headword, spelling, first_word, meaning, meaning_revision
//     starter: entry_id, explanation
//     sentence: id, author_id, text, spelling, translation, status, revision, reviewer_id, note
//     link: sentence_id, position, entry_id, text, usage
//     objection: id, sentence_id, revision, reviewer_id, note
//     question: id, learner_id, entry_id, choices, right_choice, is_answered, choice, meaning_revision
//     known: learner_id, entry_id
//
// A `spelling` is the `spelling.key` of a headword or a text. Accounts differ by name, entries by
// spelling or meaning, and a learner has one question about an entry. Removing a sentence removes
// its links and objections. An entry can't be removed while it has a link, and takes its starter,
// its questions and its rows of `known` with it.
//
// ## Rules
//
// Entries
// - headword_is_spelled: its spelling is its headword's.
// - headword_is_final: neither of those changes.
//
// Sentences and links
// - text_is_spelled: its spelling is its text's.
// - links_spell_sentence: its links' entries spell all of it.
// - sentence_is_new: no two that are pending or approved have the same spelling and translation. A
//   returned one is left out, which `create_sentence` below didn't do.
// - changed_sentence_is_pending: a new text or translation makes a new revision, which is pending.
// - new_link_is_pending, link_is_final: links are only added to a pending one, and never updated.
// - phrase_is_whole: no approved one splits a recorded phrase.
//
// Reviews
// - approved_by_someone, approved_by_reviewer: an approval names an account that's a reviewer's.
// - objection_stands: a returned sentence stays returned until it's revised.
// - return_is_recorded: a reviewer's return has its objection.
// - objection_is_new: a reviewer gives one note on one revision once.
// - objection_is_final, objection_is_kept: an objection never changes, and goes with its sentence.
//
// Learning
// - new_question_is_open, question_is_answered_once: a question is answered once, as it was asked.
// - question_is_current: it's only answered at the `meaning_revision` that it was asked at.
// - answer_decides: an answer leaves its entry known just when it's right.
// - learned_by_answer, forgotten_by_answer, known_is_final: only an answer changes what's known,
//   or the entry's removal.
import server/db
import server/db_rules

pub type Migrations {}

// At startup the server runs any of these that it hasn't run before. To change a table, add a step
// at the end, bring the comment above up to date, and never edit a step that has run.
//
// `.ignorable()` marks a step that an older build works correctly without knowing of, so that a
// deploy may be rolled back past it. Nothing checks that, and this build runs the step either way.
pub Migrations is db.Schema {
  steps = [
    db.app_id("94c1d0a3b00b9562"),
    db.step(
      "create_account",
      """
        create table account (
          id bigserial primary key,
          name text not null unique,
          role text not null check (role in ('learner', 'volunteer', 'reviewer', 'admin')),
          token_hash bytea unique);
        insert into account (name, role) values ('admin', 'admin')
        """,
    ),
    db.step(
      "create_entry",
      """
        create table entry (
          id bigserial primary key,
          headword text not null,
          spelling text not null,
          first_word text not null generated always as (split_part(spelling, ' ', 1)) stored,
          meaning text not null,
          unique (spelling, meaning));
        create index entry_by_first_word on entry (first_word)
        """,
    ),
    db_rules.on_update(
      "headword_is_final",
      "entry",
      "new.headword = old.headword and new.spelling = old.spelling",
    ),
    db.step(
      "create_sentence",
      """
        create table sentence (
          id bigserial primary key,
          author_id bigint not null references account,
          text text not null,
          spelling text not null,
          translation text not null);
        create unique index sentence_is_new on sentence (md5(spelling), md5(translation));
        create table link (
          sentence_id bigint not null references sentence on delete cascade,
          position bigint not null,
          entry_id bigint not null references entry,
          text text not null,
          usage text not null check (usage in ('everyday', 'respectful')),
          primary key (sentence_id, position));
        create index link_by_entry on link (entry_id)
        """,
    ),
    // Apart from its pauses, a sentence is spelled just as its entries are.
    db_rules.always(
      "links_spell_sentence",
      "sentence",
      """
        replace(spelling, ' , ', ' ') = (
          select string_agg(replace(entry.spelling, ' , ', ' '), ' ' order by link.position)
          from link join entry on entry.id = link.entry_id
          where link.sentence_id = sentence.id)
        """,
    ),
    db.step(
      "add_review",
      """
        alter table sentence
          add status text not null default 'pending'
            check (status in ('pending', 'approved', 'returned')),
          add revision bigint not null default 1,
          add reviewer_id bigint references account,
          add note text,
          add constraint approved_by_someone check (status <> 'approved' or reviewer_id is not null);
        create index sentence_by_status on sentence (status, id)
        """,
    ),
    // What a reviewer approved can't change, unless the sentence goes back for review.
    db_rules.on_update(
      "changed_sentence_is_pending",
      "sentence",
      """
        (new.text = old.text and new.translation = old.translation and new.revision = old.revision)
          or (new.status = 'pending' and new.revision > old.revision)
        """,
    ),
    db_rules.on_insert(
      "new_link_is_pending",
      "link",
      "exists (select 1 from sentence where id = new.sentence_id and status = 'pending')",
    ),
    db_rules.on_update("link_is_final", "link", "false"),
    db.step(
      "create_question",
      """
        create table question (
          id bigserial primary key,
          learner_id bigint not null references account,
          entry_id bigint not null references entry on delete cascade,
          choices text[] not null,
          right_choice bigint not null,
          is_answered boolean not null default false,
          choice bigint,
          unique (learner_id, entry_id));
        create index question_by_entry on question (entry_id);
        create table known (
          learner_id bigint not null references account,
          entry_id bigint not null references entry on delete cascade,
          primary key (learner_id, entry_id));
        create index known_by_entry on known (entry_id)
        """,
    ),
    // `key_of` is a second statement of `spelling.key`. Postgres may know an older Unicode than the
    // server does, and so decompose a newer character differently. So `is_spelled` compares Latin
    // letters and their marks exactly, and of anything past U+036F, only where it stands.
    db.step(
      "create_is_spelled",
      """
        create function key_of(wording text) returns text immutable return translate(
          normalize(
            btrim(
              regexp_replace(
                regexp_replace(
                  translate(wording, '.;:!?…-–—/"“”«»()[]', repeat(',', 19)),
                  '[\\t-\\r \\u0085\\u00a0\\u1680\\u2000-\\u200a\\u2028\\u2029\\u202f\\u205f\\u3000]+',
                  ' ', 'g'),
                ' ?,[ ,]*', ' , ', 'g'),
              ' ,'),
            nfd),
          'ABCDEFGHIJKLMNOPQRSTUVWXYZʼ''‘’`´',
          'abcdefghijklmnopqrstuvwxyzʻʻʻʻʻʻ');
        create function latin_part(key text) returns text immutable return
          regexp_replace(key, '[\\u0300-\\u036f]*[^\\u0001-\\u036f][^\\u0001-\\u02ff]*', '?', 'g');
        create function is_spelled(wording text, key text) returns boolean immutable return
          latin_part(key_of(wording)) = latin_part(key)
        """,
    ).ignorable(),
    // The rules about links go by these keys, and learners read the words.
    db.step(
      "add_headword_is_spelled",
      "alter table entry add constraint headword_is_spelled check (is_spelled(headword, spelling))",
    ).ignorable(),
    db.step(
      "add_text_is_spelled",
      "alter table sentence add constraint text_is_spelled check (is_spelled(text, spelling))",
    ).ignorable(),
    // A second statement of `linking.splits`. It counts in words, so `words_of` joins each pause to
    // the word before it. `ends` has the number of each link's last word.
    db.step(
      "create_splits",
      """
        create function words_of(key text) returns text[] immutable return
          string_to_array(replace(key, ' , ', ', '), ' ');
        create function splits(linked_id bigint, key text, phrase text) returns boolean
        language plpgsql stable as $$
        declare
          words text[] := words_of(key);
          size int := cardinality(words_of(phrase));
          ends int[] := array(
            select sum(cardinality(words_of(entry.spelling))) over (order by link.position)
            from link join entry on entry.id = link.entry_id
            where link.sentence_id = linked_id order by link.position);
        begin
          return exists (
            select 1 from unnest(0 || ends) with ordinality as opening (skipped, number)
            where skipped + size = any(ends[number + 1:])
              and rtrim(array_to_string(words[skipped + 1:skipped + size], ' '), ',')
                = array_to_string(words_of(phrase), ' '));
        end $$
        """,
    ).ignorable(),
    // No approved sentence splits a recorded phrase. Only an approval or a new phrase could change
    // that, since the rules above fix the links and the spellings. It's a plain trigger, so when an
    // approval races a phrase, it relies on their taking turns, or on both being serializable.
    db.step(
      "add_phrase_is_whole",
      """
        create function check_phrase_is_whole() returns trigger
        language plpgsql set enable_seqscan = off set jit = off as $$
        declare
          is_split boolean;
        begin
          if tg_table_name = 'sentence' then
            is_split := exists (
              select 1 from sentence, entry phrase
              where sentence.id = new.id and sentence.status = 'approved'
                and phrase.first_word = any(string_to_array(new.spelling, ' '))
                and phrase.spelling <> phrase.first_word
                and strpos(new.spelling, phrase.spelling) > 0
                and splits(sentence.id, sentence.spelling, phrase.spelling));
          else
            is_split := exists (
              select 1 from sentence
              where status = 'approved'
                and strpos(' ' || spelling || ' ', ' ' || new.spelling || ' ') > 0
                and splits(id, spelling, new.spelling));
          end if;
          if is_split then
            raise check_violation using constraint = 'phrase_is_whole',
              message = 'an approved sentence would split a recorded phrase';
          end if;
          return null;
        end $$;
        create constraint trigger phrase_is_whole after insert or update on sentence
          initially deferred for each row when (new.status = 'approved')
          execute function check_phrase_is_whole();
        create constraint trigger phrase_is_whole after insert on entry
          initially deferred for each row when (new.spelling <> new.first_word)
          execute function check_phrase_is_whole()
        """,
    ).ignorable(),
    // A learner has one question about an entry, so an answer to it is their latest. A new question
    // drops that answer and leaves `known` alone, so these are rules about changes.
    db_rules.on_insert("new_question_is_open", "question", "not new.is_answered").ignorable(),
    db_rules.on_update(
      "question_is_answered_once",
      "question",
      """
        new.is_answered and not old.is_answered
          and new.learner_id = old.learner_id and new.entry_id = old.entry_id
          and new.choices = old.choices and new.right_choice = old.right_choice
        """,
    ).ignorable(),
    db_rules.on_update(
      "answer_decides",
      "question",
      """
        (new.choice is not distinct from new.right_choice) = exists (
          select 1 from known where learner_id = new.learner_id and entry_id = new.entry_id)
        """,
    ).ignorable(),
    db_rules.on_insert(
      "learned_by_answer",
      "known",
      """
        exists (
          select 1 from question where learner_id = new.learner_id and entry_id = new.entry_id
            and is_answered and choice = right_choice)
        """,
    ).ignorable(),
    db_rules.on_delete(
      "forgotten_by_answer",
      "known",
      """
        not exists (select 1 from entry where id = old.entry_id) or exists (
          select 1 from question where learner_id = old.learner_id and entry_id = old.entry_id
            and is_answered and choice is distinct from right_choice)
        """,
    ).ignorable(),
    db_rules.on_update("known_is_final", "known", "false").ignorable(),
    // Volunteers' routes can write to `status` too.
    db_rules.on_update(
      "approved_by_reviewer",
      "sentence",
      """
        new.status <> 'approved'
          or (old.status = 'approved' and new.reviewer_id = old.reviewer_id)
          or exists (select 1 from account where id = new.reviewer_id and role = 'reviewer')
        """,
      message: "only a reviewer may approve a sentence",
    ).ignorable(),
    db_rules.on_update(
      "objection_stands",
      "sentence",
      "old.status <> 'returned' or new.status = 'returned' or new.revision > old.revision",
    ).ignorable(),
    // An entry's `meaning_revision` goes up when it comes to mean something else. A question has
    // the one that it was asked at, and can't be answered at any other.
    db.step(
      "add_entry_meaning_revision",
      "alter table entry add meaning_revision bigint not null default 1",
    ),
    db.step(
      "add_question_meaning_revision",
      "alter table question add meaning_revision bigint not null default 1",
    ),
    db_rules.on_update(
      "question_is_current",
      "question",
      "old.meaning_revision = (select meaning_revision from entry where id = old.entry_id)",
    ),
    // A note can be too long for an index, so that has its hash.
    db.step(
      "create_objection",
      """
        create table objection (
          id bigserial primary key,
          sentence_id bigint not null references sentence on delete cascade,
          revision bigint not null,
          reviewer_id bigint not null references account,
          note text not null);
        create unique index objection_is_new on objection (sentence_id, revision, reviewer_id, md5(note))
        """,
    ),
    db_rules.on_update("objection_is_final", "objection", "false"),
    db_rules.on_delete(
      "objection_is_kept",
      "objection",
      "not exists (select 1 from sentence where id = old.sentence_id)",
    ),
    // A sentence that a phrase returned has a note, but no reviewer.
    db_rules.on_update(
      "return_is_recorded",
      "sentence",
      """
        new.status <> 'returned' or new.reviewer_id is null or exists (
          select 1 from objection where sentence_id = new.id and revision = new.revision
            and reviewer_id = new.reviewer_id and note = new.note)
        """,
    ),
    // This follows the rule, so that it can't miss a note from an older build that's still serving.
    db.step(
      "fill_objection",
      """
        insert into objection (sentence_id, revision, reviewer_id, note)
        select id, revision, reviewer_id, note from sentence
        where reviewer_id is not null and note is not null
        on conflict do nothing
        """,
    ),
    db.step(
      "create_starter",
      """
        create table starter (
          entry_id bigint primary key references entry on delete cascade,
          explanation text not null)
        """,
    ),
    // A returned sentence may be sent again with other links.
    db.step(
      "let_returned_sentence_repeat",
      """
        drop index sentence_is_new;
        create unique index sentence_is_new on sentence (md5(spelling), md5(translation))
          where status <> 'returned';
        create index sentence_by_spelling on sentence (md5(spelling))
        """,
    ).ignorable(),
  ]
}
