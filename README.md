# Sentences With One New Word

This is an HTTP service for a Samoan course. It gives each learner sentences that they can read except for one word, and it tells the volunteers who write the course which words no learner can get to yet.

## How a course works

An **entry** is one meaning of a word or a phrase in the course's dictionary, such as *sau*, "come". Its Samoan is its **headword**. Long vowels and glottal stops are kept, so *tama* and *tamā* are different words.

A volunteer writes a sentence and **links** each of its words or phrases to an entry. The sentence is then pending, until a fluent reviewer approves it or returns it with a note, which is kept as an **objection**. Learners only see approved sentences.

A learner **knows** an entry if they got their latest answer about it right. A **lesson** is about one entry, and has up to five sentences in which that's the only entry that the learner doesn't know. An entry **opens** a sentence if learning it would leave that sentence with at most one unknown entry. Of the entries that could be taught, the lesson is about the one that opens the most sentences.

Little words such as *le* and *ʻua* are never said alone, so no sentence can teach the first of them. A reviewer can write an explanation of any entry, which makes it a **starter**. An entry's **uses** are the approved sentences that are linked to it, and a starter is **in use** while it has any. When no sentence can teach a learner anything, their lesson is an **introduction** to a starter in use, which has its explanation and no sentences.

An entry is **reachable** if a beginner would come to know it by taking lessons until none is left. So a course has to begin with starters, or with sentences of one entry, such as "Tālofa!". An entry that isn't reachable is a **gap**, and the gaps are the volunteers' list of what to work on.

## Running it

You need Stet, and Postgres 14 or later with a database in UTF-8.

    stet build
    export ADMIN_TOKEN=$(openssl rand -hex 16)
    kit/bin/with-database tmp/main &

That serves http://127.0.0.1:8080 on a development database. To use your own, set `DATABASE_URL` and run tmp/main itself. `HOST` and `PORT` say where it listens, and `HOSTS` lists the names that it answers to.

Several copies can share a database. Their writes take turns by the locks in src/turns.stet, so **stop any older copy that lacks those before you start this one.**

## A first course

Once the server is up on an empty database, run these in the same shell. They need curl and jq, and the lines that begin with `#` are what they print. First the admin makes an account for a volunteer, a reviewer and a learner.

```sh
call() { curl -s "127.0.0.1:${PORT:-8080}$2" -H "Authorization: Bearer $1" ${3:+--json} ${3:+"$3"}; echo; }
join() { call $ADMIN_TOKEN /accounts "{\"name\": \"$1\", \"role\": \"$2\"}" | jq -r .token; }
vai=$(join Vai volunteer); rosa=$(join Rosa reviewer); lea=$(join Lea learner)
```

Vai records three entries and writes two sentences, which Rosa approves.

```sh
call $vai /entries '{"headword": "sau", "meaning": "come"}'
# {"id":1,"headword":"sau","meaning":"come"}
call $vai /entries '{"headword": "tamā", "meaning": "father"}'
# {"id":2,"headword":"tamā","meaning":"father"}
call $vai /entries '{"headword": "fale", "meaning": "house"}'
# {"id":3,"headword":"fale","meaning":"house"}
call $vai /sentences '{"text": "Sau!", "translation": "Come!",
  "links": [{"entry_id": 1, "usage": "everyday"}]}' | jq -c '{id, status, revision}'
# {"id":1,"status":"pending","revision":1}
call $vai /sentences '{"text": "Sau, tamā!", "translation": "Come, father!",
  "links": [{"entry_id": 1, "usage": "everyday"}, {"entry_id": 2, "usage": "everyday"}]}' |
  jq -c '{id, status, revision}'
# {"id":2,"status":"pending","revision":1}
for id in 1 2; do call $rosa /sentences/$id/approve '{"revision": 1}' | jq -c '{id, status}'; done
# {"id":1,"status":"approved"}
# {"id":2,"status":"approved"}
```

Lea knows nothing yet, so only the sentence of one word can teach her. Learning *sau* opens both sentences.

```sh
call $lea /lesson | jq -c '.lesson | .entry, {opens}, (.sentences[] | {text, translation})'
# {"id":1,"headword":"sau","meaning":"come"}
# {"opens":2}
# {"text":"Sau!","translation":"Come!"}
```

She asks for a question about it. Its choices come in a random order, so she looks for the meaning that the lesson gave, and answers with its position.

```sh
question=$(call $lea /questions '{"entry_id": 1}')
echo "$question" | jq -c '.choices |= sort'
# {"id":1,"entry_id":1,"headword":"sau","choices":["come","father","house"]}
answer=$(echo "$question" | jq '{choice: (.choices | index("come"))}')
call $lea /questions/1/answer "$answer" | jq -c '{is_right}'
# {"is_right":true}
```

Her next lesson has the word that she knows beside a new one.

```sh
call $lea /lesson | jq -c '.lesson | .entry, (.sentences[] | {text, translation}, .links[])'
# {"id":2,"headword":"tamā","meaning":"father"}
# {"text":"Sau, tamā!","translation":"Come, father!"}
# {"text":"Sau","usage":"everyday","entry_id":1,"headword":"sau","meaning":"come"}
# {"text":"tamā","usage":"everyday","entry_id":2,"headword":"tamā","meaning":"father"}
```

No sentence teaches *fale*, so Vai is told to write one.

```sh
call $vai /gaps
# {"total":1,"items":[{"entry":{"id":3,"headword":"fale","meaning":"house"},"opens":0,"need":"sentence"}]}
```

## Routes

Send your account's token as `Authorization: Bearer …`. Only `GET /healthz`, which says that the server is up, needs none. A refusal has an `error`, and often a `code` or a `field`. NOTES.md has the finer rules.

A list has up to 100 `items`, or as many as `?limit=` says. For more, pass its `next` as `?after=`. The lists at /gaps and /reachable have a `total` and take `?offset=` instead, and the suggested starters come all at once.

### For anyone with an account

| Route | Body | What it's for |
|-|-|-|
| `GET /lesson` | | Your next lesson |
| `POST /questions` | `entry_id` | A question about an entry's meaning |
| `POST /questions/:id/answer` | `choice` | Answering it |
| `GET /known` | | The entries that you know |
| `GET /reading` | | The sentences that you can read in full |
| `GET /entries`, `GET /entries/:id` | | The dictionary |
| `GET /starters` | | Each starter's `entry`, `explanation` and `uses`, oldest entry first |

A lesson has its `entry`, how many sentences that `opens`, the `sentences` that teach it, and an `explanation` if it's a starter. `lesson` is null if there's nothing to teach. A learner who can't get a word can **put it off**, by sending entries' ids as in `?skip=1,7`. Nothing is stored, so send the list each time.

An answer's `choice` counts from 0, and null means "I don't know". The reply has `is_right` and the `right_choice`.

In the dictionary, `?spelled=` finds a headword, and `?in_text=` finds the entries that a sentence could be linked to.

### For volunteers and reviewers

| Route | Body | What it's for |
|-|-|-|
| `POST /entries` | `headword`, `meaning` | Recording a word or a phrase |
| `POST /sentences` | `text`, `translation`, `links` | Contributing a sentence |
| `GET /sentences`, `GET /sentences/:id` | | All sentences, with their `status` and `objections` |
| `PUT /sentences/:id` | `revision`, `text`, `translation`, `links` | Revising a sentence |
| `DELETE /sentences/:id` | | Removing one |
| `GET /gaps` | | The gaps |
| `GET /reachable` | | The reachable entries, to build new sentences from |
| `GET /starters/suggested` | | Up to 20 gaps that would make good starters |

`links` has an `entry_id` and a `usage` for each word or phrase, in order, and a usage is `everyday` or `respectful`. A volunteer may revise or remove their own sentences, and a reviewer anyone's. `revision` is the number of the revision that you read. To filter the list, send `?entry_id=`, or a `?status=` of `pending`, `approved` or `returned`.

A sentence **splits** a phrase if it links that phrase's words to several entries. Recording a phrase returns such sentences to their authors. If any of them is approved, a reviewer has to record it, and has to add `"return_approved": true`.

Each gap has its `entry`, its `need`, and how many sentences it `opens` for someone who knows the reachable entries. Those that open the most come first. There are three needs:
- `review` means that approving one pending sentence would teach it, or would put it in use as a starter.
- `other_reviews` means that it's reached once pending sentences for other entries are approved.
- `sentence` means that it stays a gap whatever is approved.

If an approved or pending sentence uses the entry, `nearest` names the one with the fewest other gaps, and lists those as its `blockers`.

Each suggested starter has its `entry`, its `uses`, and how many gaps it `reaches` as a starter, counting itself. Each is picked and counted as if those before it were starters, so take them in order.

### For reviewers

| Route | Body | What it's for |
|-|-|-|
| `POST /sentences/:id/approve` | `revision` | Approving the revision that you read |
| `POST /sentences/:id/return` | `revision`, `note` | Returning it, even if it was approved |
| `PUT /entries/:id/meaning` | `meaning` | Correcting an entry |
| `DELETE /entries/:id` | | Removing an entry that no sentence is linked to |
| `PUT /entries/:id/starter` | `explanation` | Making a starter, or replacing its explanation |
| `DELETE /entries/:id/starter` | | Making it an ordinary entry again |

### For admins

| Route | Body | What it's for |
|-|-|-|
| `GET /accounts` | | The accounts |
| `POST /accounts` | `name`, `role` | Adding an account, and getting its `token` |
| `PUT /accounts/:id/role` | `role` | Changing its role |
| `POST /accounts/:id/token` | | Replacing its token |

A role is `learner`, `volunteer`, `reviewer` or `admin`.

## What's proved, and what's only tested

The numbers are those of the rules in NOTES.md.

### Proved for any course and any learner

- **Lessons (1, 6).** Each sentence in a lesson is approved, and has exactly one distinct entry that the learner doesn't know. If there is such a sentence, they get a lesson with sentences. Of the entries that a sentence could teach, it's about one that opens the most, leaving aside any that are put off.
- **Introductions (12).** A lesson only has no sentence when none can teach the learner anything. It's then about a starter in use that they don't know: the one that opens the most, then the most used, then the oldest. While there is such a starter, there's a lesson.
- **Putting off (15).** Both kinds of lesson are picked from the entries that aren't put off. If all that could be picked for that kind are put off, the learner still gets one of them. Putting entries off never changes whether there's a lesson, whether it has sentences, or how much an entry opens.
- **Links (3).** When links are accepted, each word of the sentence is in exactly one of them, and is spelled as its entry has it. Headwords that spell the sentence in order are always matched to it. A phrase counts as split just when several links together spell it.
- **Marks (4).** Splitting a text into words loses no letter, long vowel mark or glottal stop. Two texts count as spelled the same just when they have the same words, mark for mark, with punctuation between the same words. The case of A to Z doesn't matter, and nor does how a mark is typed.
- **Reachable entries (7, 13).** They're just what a beginner ends up knowing by learning each lesson's entry until no lesson is left, whatever they put off.
- **Gaps (7).** They're the rest of the dictionary, and those that open the most come first. A gap's `need` is `review` just when approving one pending sentence would teach it from the reachable entries, or put it in use as a starter. It's `sentence` just when approving all that are pending wouldn't reach it.
- **Nearest sentences.** A gap has a `nearest` just when an approved or pending sentence uses it. It's one with the fewest blockers, and those are listed exactly. If the gap needs a `review`, it's a sentence whose approval would do.
- **Suggestions (14).** Each is the gap with the most uses, or the oldest of several, once those before it are starters. Making starters of the first few adds exactly as many reachable entries as their `reaches` add up to, and loses none. There are 20, unless no gap that's left has any uses.
- **Choices.** A question's wrong choices are meanings from the dictionary, and none is the same as another. None is the same as a meaning of the spelling that's asked about, or near one, as "a house" is near "house". There are three, unless no other meaning would do.

### What the proofs assume

The proofs cover the functions that make those decisions. The SQL that feeds them, such as finding the phrases that a sentence might split, is only tested, and so are the replies that are made from their answers. What's reachable assumes that the course stays as it is, and that a beginner learns nothing outside their lessons.

The proofs take these as given, and they're only tested:
- Which characters are spaces, punctuation or apostrophes. But the letters A to Z and Samoan's marks are proved never to end a word.
- How Unicode takes a letter such as ā apart into a and its mark. That this never turns a word into nothing, a space or a comma is also checked on every call.
- When two meanings are the same, and what a meaning's words are.

### Checked by the database at every commit

These hold whichever route writes. Those about approvals, phrases and answers check changes, and didn't look at the rows that were stored before them.

- **Approval (2).** Only a reviewer's account is recorded as approving a sentence, and a returned sentence stays returned until it's revised. A sentence's text, translation and links only change while it goes back to pending.
- **Links (3).** A sentence has links, and they spell all of it. No approved sentence splits a recorded phrase. If an approval races a new phrase, that relies on their taking turns, which is only tested.
- **Spelling (3, 4).** Each sentence and headword is stored beside the form in which spellings are compared, and the two match. This is exact for characters up to U+036F once decomposed, which covers Samoan's letters and marks. Of other scripts it only checks where they stand, since Postgres may know an older Unicode.
- **Answers (5).** An entry only becomes known by that learner's right answer about it, and is only forgotten by their wrong one or by its removal. An answer isn't saved without its effect, and a question is answered once.
- **Objections (9).** A sentence is only recorded as returned by a reviewer if it has that objection. An objection never changes, and only goes when its sentence does.
- **Corrections (11).** No answer is saved once the server has counted a correction of its entry since the question.
- **Duplicates (16).** No two sentences that are pending or approved are spelled the same and have a translation that's typed just the same.

### Only tested

- The account that's recorded for an answer or an approval is the caller's. Each role may do just what it should, including after a token or a role is lost (8).
- An approval is of the revision that the reviewer read, and new links make a new revision.
- Objections are shown in order, and not to learners, and stored notes became objections (9).
- A phrase returns all the sentences that split it, and only returns approved ones when a reviewer agrees (10). Other writes aren't refused meanwhile, and no pending sentence splits a phrase.
- Each correction to another meaning is counted, and a question that was outdated before they were counted is refused too (11).
- `skip` is read rightly or refused, and changes nothing that's known and no other lesson (15). An entry has the same sentences with it as without.
- The right sentences block a new one or a revision, even if their translations are typed differently (16).
- Starters are saved, listed with their `uses`, and removed with their entries, and their lessons have their explanations.
- Blank texts are refused, and others come back as they were typed, including the words that each link shows. The routes accept every valid request.
- A question offers the entry's own meaning, and counts that choice as the right one.
- No reply tells anyone else how a learner answered, or tells a learner of a pending sentence.
- The reading list, paging, requests that race, and ties outside introductions and suggestions all come out as they should.

To run all of these checks, use `stet prove --thorough` and then `stet test --thorough --scripts`. The tests include generated runs of the whole server against a plain model, and the example above.

## How large a course can be

There's no largest course, but some requests slow down as it grows. Lessons, gaps, reachable entries and suggestions read the whole course. A question reads the whole dictionary, and a new sentence or a revision reads every translation of its words. Recording a phrase reads the sentences that have its words, and has to finish within 10 minutes.

These are the sizes that have been tried, each with 10,000 entries. The times vary from run to run.

| Sentences | Recording a common phrase | The slowest other request | Script |
|-|-|-|-|
| 50,000 of up to 12 words | not timed | 0.8 s | test/course.py and test/largest.py, with `ENTRIES=10000 SENTENCES=50000` |
| 50,000 of up to 20 words | 3 s | not timed | test/phrase.py |
| 40,000 of 50 to 100 words | 12 s | not timed | slow/long_sentences.py |
| 40,000 of 120 words | 18 s | 1.5 to 2.8 s, for /gaps | slow/every_route.py |
| 300,000 of 3 words | 21 s | under 2 s | slow/every_route.py, with `SENTENCES=300000 WORDS=3` |

A question among 10,000 of the longest meanings took 0.4 s, and so did a sentence whose words had 5,000 of the longest translations.

The scripts in slow/ take about a minute each, and need psql:

    stet build
    for script in slow/*.py; do
      DATA=$(mktemp -d) PROGRAM=tmp/main PORT=8090 kit/bin/with-database $script
    done
