# Reviews

## 2027-01-07, of 9126a77
Two bugs: one in a narrow race, and one harmless. I found no wrong lesson, wrong gap or panic.

### Bugs, worst first
**1. A request that's already running is saved after its sender has been shut out.**
- Input: a course of 50,000 approved sentences, of which 25,650 link "a" and "ā" one after the other. A reviewer sends `POST /entries` with `{"headword": "a ā", "meaning": "p", "return_approved": true}`. The admin, 0.3 s later, replaces that reviewer's token and lowers their role to `learner`.
- Right answer: once the admin has been answered, the reviewer changes nothing more. Rule 8 in NOTES.md says "I can't use it, even in a request that I'd begun to send". So the phrase is either refused, or saved before the admin is answered.
- What it did: the admin got 201 and 204 at 0.31 s. The old token then got 401, the phrase wasn't in the dictionary, and no sentence was returned. At 3.3 s the reviewer's request got 201, and those sentences were returned. Removing the phrase doesn't bring them back, so each has to be sent and approved again.
- Lowering the role alone did the same, with a phrase that 1,197 sentences split: 204 at 0.06 s, and the phrase's 201 at 0.26 s. It seems to take a slow write, since 100 races of a new sentence with a new token never showed it.

**2. An empty `skip` can be given twice.** This hurts nobody.
- Input: `GET /lesson?skip=&skip=`.
- Right answer: 400, since NOTES.md says "A request that gives `skip` twice is refused", as `?skip=&skip=1` is.
- What it did: 200, with the usual lesson.

### For the owner to decide
NOTES.md gives each of these as a rule or an open question. I tried them, and they could hurt a user.
- **A learner can't put off their only teachable word,** which is the ticket's own complaint. With the ticket's course, ʻo and le as starters, and sau known, `?skip=1` still teaches tālofa, though both starters are waiting. A beginner's `?skip=1,7` does too. Likewise, once only those starters are left, `?skip=2,3` introduces le. The ticket says that the lesson is "picked from the other entries".
- **An author can shed an objection.** A volunteer removed a returned sentence and sent it again unchanged. It was pending with no objections, so the next reviewer isn't warned.
- **One volunteer can take an entry out of learners' reach,** with no warning, by removing their own approved sentence.
- **A volunteer's meaning reaches learners unreviewed,** as soon as it's recorded.
- **A phrase that's recorded by mistake can't be undone.** After it's removed, its sentences stay returned, and approving one gets 409.
- **A true meaning can be marked wrong.** If one of an open question's wrong choices is recorded as another sense of that spelling, choosing it still counts as wrong.
- **A phrase matches where it isn't meant.** Once "fale-fale" is recorded, "Fale. Fale!" can't be linked word by word. But "fale‒fale", with U+2012, gets a second entry with the same meaning.

Nothing says whether a translation may look blank. One that's only a zero-width space is accepted, though such a meaning or explanation is refused.

### What I tried
All of it went through the running server, on Postgres 15.
- **Rules.** 60 random courses of 120 steps each, against a model of my own. They had overlapping phrases, shared spellings, marks typed in several ways, revisions, starters, forgetting and `skip`. Every lesson, gap list, reading list, known list and status agreed.
- **Odd input.** About 30 forms of `skip`, ids and paging out of range, NUL, half a surrogate pair, text that looks like a Postgres array, and characters that decompose to punctuation or to many marks.
- **Strangers.** 21 routes with no token, a wrong one, a learner's, another volunteer's and the admin's.
- **Callers at once.** 30 learners answering, 16 copies of one entry or sentence, and four answers to one question. Also an approval against a revision or a phrase, an answer against a correction, and an entry's removal against its uses.
- **Size.** With 10,000 entries and 50,000 sentences, each read that I timed took under 0.7 s, and 30 lessons at once took 2.9 s in all.
- **A restart,** which kept lessons, known entries, starters, gaps and an open question.
