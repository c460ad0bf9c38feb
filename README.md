# Sentences With One New Word

An HTTP service for a Samoan course, on Postgres 14 or later. Volunteers write sentences and link them to a dictionary, and fluent reviewers approve them. Each learner is given sentences with exactly one entry that they don't know, and volunteers are told which entries no sentence reaches yet. NOTES.md has the open questions and the finer rules.

## Running it

    stet build
    export ADMIN_TOKEN=$(openssl rand -hex 16)
    kit/bin/with-database tmp/main &

That serves http://127.0.0.1:8080 on a development database. To use your own, set `DATABASE_URL` and run tmp/main itself. `HOST` and `PORT` say where it listens, and `HOSTS` lists the names that it answers to.

Once it's up, this builds a course of one sentence, and takes its lesson:

    call() { curl -s "127.0.0.1:8080$2" -H "Authorization: Bearer $1" ${3:+--json "$3"}; echo; }
    join() { call $ADMIN_TOKEN /accounts "{\"name\": \"$1\", \"role\": \"$2\"}" | sed 's/.*"token":"\([^"]*\)".*/\1/'; }
    vai=$(join Vai volunteer); rosa=$(join Rosa reviewer); lea=$(join Lea learner)

    call $vai /entries '{"headword": "tālofa lava", "meaning": "hello"}'
    call $vai /entries '{"headword": "maota", "meaning": "house"}'
    call $vai /sentences '{"text": "Tālofa lava!", "translation": "Hello!", "links": [{"entry_id": 1, "usage": "everyday"}]}'
    call $rosa /sentences/1/approve '{"revision": 1}'
    call $lea /lesson
    call $lea /questions '{"entry_id": 1}'
    call $lea /questions/1/answer '{"choice": 0}'
    call $vai /gaps

## Routes
Send a token as `Authorization: Bearer …`. A reviewer may do all that a volunteer may, and anyone with an account may learn.

| Who | Route | What it does |
|-|-|-|
| Anyone with an account | `GET /lesson` | The next `entry`, how many sentences it `opens`, and up to five `sentences` that teach it. `lesson` is null if there's none |
| | `POST /questions` `{entry_id}` | Asks what an entry means, with `choices` |
| | `POST /questions/:id/answer` `{choice}` | Marks the answer. `choice` counts from 0, and null is "I don't know" |
| | `GET /known`, `GET /reading` | The entries that you know, and the sentences that you can read in full |
| | `GET /entries`, `GET /entries/:id` | The dictionary. `?spelled=` finds a headword, and `?in_text=` the entries that a sentence could be linked to |
| Volunteer | `POST /entries` `{headword, meaning}` | Records a word or a phrase |
| | `POST /sentences` `{text, translation, links}` | Contributes a sentence. `links` has an `{entry_id, usage}` for each word or phrase, in order, and `usage` is `everyday` or `respectful` |
| | `GET /sentences`, `GET /sentences/:id` | All sentences. `?status=` is `pending`, `approved` or `returned`, and `?entry_id=` finds an entry's |
| | `PUT /sentences/:id` `{revision, text, translation, links}`, `DELETE /sentences/:id` | Revises or removes your own. A reviewer may change anyone's |
| | `GET /gaps` | The entries that a beginner can't reach (below) |
| | `GET /reachable` | The entries that they can, to build new sentences from |
| Reviewer | `POST /sentences/:id/approve` `{revision}` | Approves the revision that you read |
| | `POST /sentences/:id/return` `{revision, note}` | Sends it back to its author, even if it was approved |
| | `PUT /entries/:id/meaning` `{meaning}`, `DELETE /entries/:id` | Corrects an entry, or removes one that no sentence uses |
| Admin | `GET /accounts`, `POST /accounts` `{name, role}` | Lists accounts, or adds one and shows its `token`. A role is `learner`, `volunteer`, `reviewer` or `admin` |
| | `PUT /accounts/:id/role` `{role}`, `POST /accounts/:id/token` | Changes a role, or replaces a token |
| No token | `GET /healthz` | Says that the server is up |

Each gap has its `entry`, how many approved sentences it `opens` (most first), and a `need`. That's `review` if a pending sentence would teach it, and `sentence` if one has to be written from reachable entries. If a sentence already uses it, `nearest` names the closest one, and the other unreached entries that block it.

A list has up to 100 `items`, or `?limit=`. For more, pass its `next` as `?after=`, except that /gaps and /reachable have a `total` and take `?offset=`. A refusal has an `error`, and often a `code` or a `field`.

## What's proved, and what's tested
**Proved,** for any sentences and any set of known entries:
- Each sentence that's picked for a lesson is approved, and has exactly one distinct entry that the learner doesn't know. If there is such a sentence, a lesson is picked, and no entry that could be taught instead opens more reading.
- The reachable entries are just those that a beginner ends up knowing by taking lessons until none is left, and the gaps are the rest of the dictionary.
- When links are accepted, each word of the sentence is in exactly one of them, and has the same key as that word of its entry. The check for a split phrase finds just the places where several links together spell it.
- Evening out a word's case and apostrophes never drops, adds or moves a long vowel mark or a glottal stop, and neither is taken for punctuation.

**Checked by the database at every commit:** a sentence's links spell all of it, and its text, translation and links only change while it goes back to pending.

**Only tested:** the SQL that feeds the proved functions, and the replies that are made from their answers. That includes finding which phrases and sentences to check against each other. Also only tested are splitting text into words, Unicode decomposition, that right links are accepted, marking answers, the reading list, the order of the gaps and their details, who may do what, and requests that race.

test/course.py checks the built server's lessons and gaps against a plain model, and sends the largest requests. With 10,000 entries and 50,000 sentences, no request took over 0.4 s. Each lesson and each page of gaps reads the whole course, so their time grows with it.
