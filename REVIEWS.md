# Reviews

## 2027-01-07, of 9126a77
Two bugs: one in a narrow race, and one harmless. I found no wrong lesson, wrong gap or panic.

### Bugs, worst first
**1. A request that's already running is saved after its sender has been shut out.**
- Input: a course of 50,000 approved sentences, of which 25,650 link "a" and "ā" one after the other. A reviewer sends `POST /entries` with `{"headword": "a ā", "meaning": "p", "return_approved": true}`. The admin, 0.3 s later, replaces that reviewer's token and lowers their role to `learner`.
- Right answer: once the admin has been answered, the reviewer changes nothing more. Rule 8 in NOTES.md says "I can't use it, even in a request that I'd begun to send". So the phrase is either refused, or saved before the admin is answered.
- What it did: the admin got 201 and 204 at 0.31 s. The old token then got 401, the phrase wasn't in the dictionary, and no sentence was returned. At 3.3 s the reviewer's request got 201, and those sentences were returned. Removing the phrase doesn't bring them back, so each has to be sent and approved again.
- Lowering the role alone did the same, with a phrase that 1,197 sentences split: 204 at 0.06 s, and the phrase's 201 at 0.26 s. It seems to take a slow write, since 100 races of a new sentence with a new token never showed it.

**2. An empty `skip` can be given twice.** This hurts nobody.
- Input: `GET /lesson?skip=&skip=`.
- Right answer: 400, since NOTES.md says "A request that gives `skip` twice is refused", as `?skip=&skip=1` is.
- What it did: 200, with the usual lesson.

### For the owner to decide
NOTES.md gives each of these as a rule or an open question. I tried them, and they could hurt a user.
- **A learner can't put off their only teachable word,** which is the ticket's own complaint. With the ticket's course, ʻo and le as starters, and sau known, `?skip=1` still teaches tālofa, though both starters are waiting. A beginner's `?skip=1,7` does too. Likewise, once only those starters are left, `?skip=2,3` introduces le. The ticket says that the lesson is "picked from the other entries".
- **An author can shed an objection.** A volunteer removed a returned sentence and sent it again unchanged. It was pending with no objections, so the next reviewer isn't warned.
- **One volunteer can take an entry out of learners' reach,** with no warning, by removing their own approved sentence.
- **A volunteer's meaning reaches learners unreviewed,** as soon as it's recorded.
- **A phrase that's recorded by mistake can't be undone.** After it's removed, its sentences stay returned, and approving one gets 409.
- **A true meaning can be marked wrong.** If one of an open question's wrong choices is recorded as another sense of that spelling, choosing it still counts as wrong.
- **A phrase matches where it isn't meant.** Once "fale-fale" is recorded, "Fale. Fale!" can't be linked word by word. But "fale‒fale", with U+2012, gets a second entry with the same meaning.

Nothing says whether a translation may look blank. One that's only a zero-width space is accepted, though such a meaning or explanation is refused.

### What I tried
All of it went through the running server, on Postgres 15.
- **Rules.** 60 random courses of 120 steps each, against a model of my own. They had overlapping phrases, shared spellings, marks typed in several ways, revisions, starters, forgetting and `skip`. Every lesson, gap list, reading list, known list and status agreed.
- **Odd input.** About 30 forms of `skip`, ids and paging out of range, NUL, half a surrogate pair, text that looks like a Postgres array, and characters that decompose to punctuation or to many marks.
- **Strangers.** 21 routes with no token, a wrong one, a learner's, another volunteer's and the admin's.
- **Callers at once.** 30 learners answering, 16 copies of one entry or sentence, and four answers to one question. Also an approval against a revision or a phrase, an answer against a correction, and an entry's removal against its uses.
- **Size.** With 10,000 entries and 50,000 sentences, each read that I timed took under 0.7 s, and 30 lessons at once took 2.9 s in all.
- **A restart,** which kept lessons, known entries, starters, gaps and an open question.

## 2027-01-07, a second review, of 4189922
The code is as it was above, so I looked elsewhere, and didn't try those two bugs again. Two more, both in recording a common phrase in a large course. Neither loses data, and I found no wrong answer.

### Bugs, worst first
**1. A common phrase can't be recorded while one volunteer keeps sending sentences.**
- Input: 10,000 entries and 50,000 approved sentences of up to 20 words, of which 30,000 begin "ʻO le", linked word by word. README.md gives timings for that size. One volunteer sends a new sentence every 3 s, with neither of those words. A reviewer sends `POST /entries` with `{"headword": "ʻo le", "meaning": "it is the", "return_approved": true}`.
- Right answer: 201 within seconds, with those sentences returned. The request is valid, the server is nearly idle, and README.md says that it "took about 3 s".
- What it did: 503, "it can't be done now", after 27 to 31 s, ten times running. The phrase was never recorded, though all 98 of the volunteer's sentences were. With a sentence every second, it also failed ten times of ten.
- The same request got 201 in 5.5 s with nobody else there, or with 10 s between sentences. Beside one learner who answered a question every second, it took 14 s.

**2. A very common phrase sometimes gets 500, even on an idle server.**
- Input: 70,000 approved sentences, of which 49,960 begin "ʻO le", linked word by word. A reviewer sends that request, with or without `return_approved`.
- Right answer: 409 `splits_approved` with their number, or 201 if the reviewer has agreed. NOTES.md sets no limit on a course's size.
- What it did: 500, "this needs more CPU time than a request's limit of 250 ms: it may have been done, so check before you try again". It hadn't been done, and trying again can work.
- Under `stet run` that was 7 tries of 9, and it first happened with 39,959 such sentences. tmp/main did it in 1 try of 29. With 79,960 it did in 2 of 30, and in 3 of 10 beside six other callers.

### For the owner to decide
These follow from README.md and NOTES.md, and aren't in the list above. I tried each.
- **The everyday and the respectful word can be each other's wrong choice.** With fale as "house (everyday)" and maota as "house (respectful)", a question about fale offered both, and "home" too. Only one counts as right.
- **One volunteer can return everyone's pending sentences, with no warning.** Recording "ʻo le" returned 50 of another volunteer's, and the 201 didn't say so. The volunteer who did it can't remove the phrase.
- **A gap can ask for a sentence that's then refused.** Once the only "Tālofa!" is returned, tālofa needs a `sentence`, and has no `nearest`. Another volunteer who sends it, with the same translation and its usage mended, gets 409 `duplicate`, which doesn't name it. They can't revise it either.
- **A corrected entry stays known, in a sense that was never learned.** After tama went from "father" to "boy", the learner's /known had "boy". Their /reading still had "Tama!" as "Father!", with a link that means "boy".
- **Some glottal stops make a second word.** ʻai was recorded again, with the same meaning, by typing U+A78C, U+02BD or U+201B for its mark. So a learner would have to learn it twice.

Two more texts may look blank, like the translation above: a reviewer's note of a zero-width space, and a meaning of U+2800, which was then offered as a choice. Accounts' names may look blank or alike too, as "Rosa" and "Rosa " do.

### What I tried
All of it went through the running server, on Postgres 15.
- **Crashes while busy.** Two copies shared a database and 12 callers, through 15 `kill -9`s and 12 cuts of every database connection. No acknowledged answer, sentence or objection was lost. Each lesson's sentences had one new entry, and no pending or approved sentence was left splitting a phrase.
- **Two copies.** Starting both on an empty schema, paging from one to the other, two admins lowering each other at once, and one meaning or translation sent to both in different case.
- **A backup.** After `pg_dump` and `pg_restore`, sentences, entries, gaps, lessons and known entries were the same, and writes worked.
- **Mixed load.** 40 learners and 8 writers for a minute on 50,000 sentences, with 95 rarer phrases recorded, got no 500 or 503.
- **Size.** 100,000 sentences, a learner who knows 6,000 entries, and 6,000 sentences of 200 words, where each read that I timed took at most 2 s. Also correcting an entry that 30,000 sentences use, and new senses of a phrase that 6,000 use.
- **Odd input.** Malformed answers, unknown fields, empty filters, SQL wildcards, the longest `in_text`, and changing the first admin. Over 800 questions, the right choice fell evenly in each place.
