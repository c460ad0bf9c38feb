# Sentences With One New Word

An HTTP service for a Samoan course, on Postgres 14 or later, with a database in UTF-8. Volunteers write sentences and link them to a dictionary, and fluent reviewers approve them. Each learner is given sentences with exactly one entry that they don't know, and volunteers are told which entries no lesson reaches yet. Reviewers explain the little words that no sentence can teach. NOTES.md has the open questions and the finer rules.

## Running it

    stet build
    export ADMIN_TOKEN=$(openssl rand -hex 16)
    kit/bin/with-database tmp/main &

That serves http://127.0.0.1:8080 on a development database. To use your own, set `DATABASE_URL` and run tmp/main itself. `HOST` and `PORT` say where it listens, and `HOSTS` lists the names that it answers to. Several copies can share a database. Their writes take turns by the locks in src/turns.stet, so stop any build that lacks those before you start this one.

Once it's up, this builds a course of one sentence, and takes its lesson:

    call() { curl -s "127.0.0.1:8080$2" -H "Authorization: Bearer $1" ${3:+--json "$3"}; echo; }
    join() { call $ADMIN_TOKEN /accounts "{\"name\": \"$1\", \"role\": \"$2\"}" | sed 's/.*"token":"\([^"]*\)".*/\1/'; }
    vai=$(join Vai volunteer); rosa=$(join Rosa reviewer); lea=$(join Lea learner)

    call $vai /entries '{"headword": "tālofa lava", "meaning": "hello"}'
    call $vai /entries '{"headword": "maota", "meaning": "house"}'
    call $vai /sentences '{"text": "Tālofa lava!", "translation": "Hello!", "links": [{"entry_id": 1, "usage": "everyday"}]}'
    call $rosa /sentences/1/approve '{"revision": 1}'
    call $lea /lesson
    call $lea /questions '{"entry_id": 1}'
    call $lea /questions/1/answer '{"choice": 0}'
    call $vai /gaps

## Routes
Send a token as `Authorization: Bearer …`. A reviewer may do all that a volunteer may, and anyone with an account may learn.

| Who | Route | What it does |
|-|-|-|
| Anyone with an account | `GET /lesson` | The next `entry`, how many sentences it `opens`, and up to five `sentences` that teach it, or none if it's an introduction (below). A starter's lesson has its `explanation`. `lesson` is null if there's none. `?skip=1,7` puts entries off (below) |
| | `POST /questions` `{entry_id}` | Asks what an entry means, with `choices` |
| | `POST /questions/:id/answer` `{choice}` | Marks the answer. `choice` counts from 0, and null is "I don't know". If the meaning has been corrected since the question, it's refused as `outdated` |
| | `GET /known`, `GET /reading` | The entries that you know, and the sentences that you can read in full |
| | `GET /entries`, `GET /entries/:id` | The dictionary. `?spelled=` finds a headword, and `?in_text=` the entries that a sentence could be linked to |
| | `GET /starters` | The starters, oldest entry first, each as `{entry, explanation, uses}` |
| Volunteer | `POST /entries` `{headword, meaning}` | Records a word or a phrase, and returns the sentences that split it. If any is approved, that takes a reviewer, who is refused with `splits_approved` unless they add `"return_approved": true` |
| | `POST /sentences` `{text, translation, links}` | Contributes a sentence. `links` has an `{entry_id, usage}` for each word or phrase, in order, and `usage` is `everyday` or `respectful`. If it's refused as a `duplicate`, the `error` has the other sentence's id |
| | `GET /sentences`, `GET /sentences/:id` | All sentences. `?status=` is `pending`, `approved` or `returned`, and `?entry_id=` finds an entry's |
| | `PUT /sentences/:id` `{revision, text, translation, links}`, `DELETE /sentences/:id` | Revises or removes your own. A reviewer may change anyone's |
| | `GET /gaps` | The entries that a beginner can't reach (below) |
| | `GET /reachable` | The entries that they can, including the starters in use, to build new sentences from |
| | `GET /starters/suggested` | Up to 20 gaps that would make good starters (below) |
| Reviewer | `POST /sentences/:id/approve` `{revision}` | Approves the revision that you read |
| | `POST /sentences/:id/return` `{revision, note}` | Sends it back to its author, even if it was approved, and adds to its `objections` |
| | `PUT /entries/:id/meaning` `{meaning}`, `DELETE /entries/:id` | Corrects an entry, or removes one that no sentence uses |
| | `PUT /entries/:id/starter` `{explanation}`, `DELETE /entries/:id/starter` | Makes an entry a starter or replaces its explanation, or makes it ordinary again |
| Admin | `GET /accounts`, `POST /accounts` `{name, role}` | Lists accounts, or adds one and shows its `token`. A role is `learner`, `volunteer`, `reviewer` or `admin` |
| | `PUT /accounts/:id/role` `{role}`, `POST /accounts/:id/token` | Changes a role, or replaces a token |
| No token | `GET /healthz` | Says that the server is up |

Wherever a sentence is shown with its `status`, it has `objections`: a `{revision, reviewer_id, note}` for each that a reviewer has made, oldest first.

Little words such as le and ʻua are never said alone, so no sentence can teach the first of them. A reviewer can explain one, which makes it a *starter*. It's *in use* while its `uses`, the approved sentences that are linked to it, are above 0. When no sentence can teach a learner anything, they're introduced to a starter in use that they don't know.

A learner who can't get a word can put it off. `?skip=` takes up to 100 entry ids of 1 to 18 digits, separated by commas, and the lesson is picked from the other entries in the usual order. Nothing is stored, so send the list each time. An id that no entry has, or whose entry is known, is ignored. If the list has every entry that a sentence could teach, the lesson is the one that it would have been without `skip`. So it is if no sentence can teach, and the list has every starter that could be introduced.

Each gap has its `entry`, how many approved sentences it `opens` (most first), and a `need`. That's `review` if a pending sentence would teach it now, or put it in use as a starter. It's `other_reviews` if it's reached once pending sentences that teach other entries, or put other starters in use, are approved, and `sentence` if it stays a gap whatever is approved. If a sentence already uses it, `nearest` names the closest one, and the other unreached entries that block it.

Each suggestion has an `entry`, its `uses`, and how many gaps it `reaches` if it's made a starter, itself included. The first is the gap with the most uses, and each later one is picked and counted as if those before it were starters. So take them in order.

A wrong choice is never near any meaning of the spelling that's asked about. Two meanings are near if every word of one is among the words of the other, as with "house" and "a house". Words end where a sentence's do, and are compared as meanings are, and a meaning with no word is near none. That rule doesn't find other synonyms, so "house" can still be offered beside "home" or "houses", and "a house" beside "the house".

A list has up to 100 `items`, or `?limit=`. For more, pass its `next` as `?after=`, except that /gaps and /reachable have a `total` and take `?offset=`, and the suggestions come all at once. A refusal has an `error`, and often a `code` or a `field`.

## What's proved, and what's tested
The numbers are those of the rules in NOTES.md.

**Proved,** for any course and any learner:
- **Lessons (1, 6).** Each sentence in a lesson is approved, and has exactly one distinct entry that the learner doesn't know. If there is such a sentence, they get a lesson with sentences. Of the entries that a sentence could teach, it's about one that opens the most reading, leaving aside any that are put off (below).
- **Introductions (6, 12).** A lesson only has no sentence when none can teach the learner anything. It's then about a starter in use that they don't know: the one that opens the most, then the most used, then the oldest. While there is such a starter, there's a lesson.
- **Putting off (6).** Both kinds of lesson are picked from the entries that aren't put off. If all that could be picked for that kind are put off, the learner still gets one of them. Putting entries off never changes whether there's a lesson, whether it has sentences, or how much an entry opens.
- **Links (3).** When links are accepted, each word of the sentence is in exactly one of them, and is spelled as its entry has it. Headwords that spell the sentence in order are always matched to it. A phrase counts as split just when several links together spell it.
- **Marks (4).** Splitting a text into words loses no letter, long vowel mark or glottal stop. Two texts count as spelled the same just when they have the same words, mark for mark, with punctuation between the same words. The case of A to Z doesn't matter, and nor does how a mark is typed.
- **Reachable entries (7, 13).** They're just what a beginner ends up knowing by learning each lesson's entry until no lesson is left, whatever they put off. That assumes that the course stays as it is, and that they learn nothing outside their lessons.
- **Gaps (7).** They're the rest of the dictionary, and those that open the most come first. A gap's `need` is `review` just when approving one waiting sentence would teach it from the reachable entries, or put it in use as a starter. It's `sentence` just when approving everything that waits wouldn't reach it.
- **Nearest sentences.** A gap has a `nearest` just when an approved or waiting sentence uses it. It's one with the fewest blockers, and those are listed exactly. If the gap needs a `review`, it's a sentence whose approval would do.
- **Suggestions (14).** Each is the gap with the most uses, or the oldest of several, once those before it are starters. Making starters of the first few adds exactly as many reachable entries as their `reaches` add up to, and loses none. There are 20, unless no gap that's left has any uses.
- **Choices.** A question's wrong choices are meanings from the dictionary. None is the same as another, and none is the same as or near a meaning of the spelling that's asked about. There are three, unless no other meaning would do.

The proofs cover the functions that make those decisions. The SQL that feeds them, such as finding the phrases that a sentence might split, is only tested, and so are the replies that are made from their answers. So are the things that they take as given:
- Which characters are spaces, punctuation or apostrophes, though the letters A to Z and Samoan's marks are proved never to end a word.
- How Unicode takes a letter such as ā apart into a and its mark. That this never turns a word into nothing, a space or a comma is also checked on every call.
- When two meanings are the same, and what a meaning's words are.

**Checked by the database at every commit,** whichever route writes:
- **Approval (2).** Only an account that's a reviewer's is recorded as approving a sentence, and a returned one stays returned until it's revised. A sentence's text, translation and links only change while it goes back to pending.
- **Links (3).** A sentence has links, and they spell all of it. No approved sentence splits a recorded phrase. If an approval races a new phrase, that relies on their taking turns, which is only tested.
- **Keys (3, 4).** Each sentence and headword is stored with a *key*, the form in which spellings are compared, and that key matches its text. This is exact for characters up to U+036F once decomposed, which covers Samoan's letters and marks. Of other scripts it only checks where they stand, since Postgres may know an older Unicode.
- **Duplicates (17).** No two sentences that are pending or approved have the same key and a translation that's typed just the same.
- **Answers (5).** An entry only becomes known by that learner's right answer about it, and is only forgotten by their wrong one or by its removal. An answer isn't saved without its effect, and a question is answered once.
- **Objections (9).** A sentence is only recorded as returned by a reviewer if it has that objection. An objection never changes, and only goes when its sentence does.
- **Corrections (11).** No answer is saved once the server has counted a correction of its entry since the question.

The rules about approvals, phrases and answers check changes, and didn't look at the rows that were stored before them.

**Only tested:**
- That the account which is recorded for an answer or an approval is the caller's, and who may do what, including after losing a token or a role (8).
- That an approval is of the revision which the reviewer read, and that new links make a new revision.
- That each correction to another meaning is counted, and that a question which was outdated before they were counted is refused too (11).
- That objections are shown, in order, and not to learners, and that stored notes became objections (9).
- That a phrase only returns approved sentences when a reviewer agrees (10), that it returns all that split it (16), and that other writes aren't refused meanwhile.
- Which sentences block a new one or a revision, including when two translations are the same though they're typed differently (17).
- That starters are saved, listed and removed with their entries, that their lessons have their explanations, and the `uses` that's shown with a starter, which SQL counts.
- That `skip` is read rightly or refused, that it changes nothing that's known and no other lesson (15), and that an entry has the same sentences with it as without.
- That blank texts are refused, and others come back as they were typed, including the words that each link shows.
- That a pending sentence splits no phrase, and that the routes accept every valid request.
- That a question offers the entry's own meaning, and counts that choice as the right one.
- The reading list, how ties are broken outside introductions and suggestions, paging, and requests that race.
- That no reply tells anyone else how a learner answered, or tells a learner of a sentence that's waiting.

src/model.tests runs generated actions on the server, and compares its lessons (with and without `skip`), reading lists, known entries, gaps, starters, suggestions and objections with a plain model's. src/database.tests breaks each of the database's rules on purpose, and checks that its keys and split phrases agree with the server's. src/turns.tests holds each kind of write up in the database while its sender is shut out, and sends each during a slow phrase.

test/course.py checks the built server's lessons, gaps and suggestions on a larger course, and test/largest.py sends the largest requests. With 10,000 entries and 50,000 sentences, no request took over 0.8 s. Each lesson, each page of gaps and each list of suggestions reads the whole course, each question the whole dictionary, and each new sentence or revision every translation of its words, so their time grows with those. A question took 0.4 s when 10,000 of the longest meanings were all near its own, and so did a sentence whose words had 5,000 of the longest translations.

test/phrase.py records a phrase that 30,000 of 50,000 sentences split, beside other writes and as its sender is shut out. That took about 3 s. There's no largest course, but a phrase's time grows with the sentences that have its words, and has to be under 10 minutes. With 40,000 sentences of 50 to 100 words it took 12 s, or about 1 s to be refused. With 40,000 of 120 words it took 18 s, and with 300,000 of three words 21 s. Those are the largest courses that we've tried, and no other request took over 2 s on them.

The scripts for those are in slow/, and take a minute or more each. Like test/phrase.py they need psql, and an empty database:

    stet build
    for script in slow/*.py; do
      DATA=$(mktemp -d) PROGRAM=tmp/main PORT=8090 kit/bin/with-database $script
    done
