# Notes

## Open questions about the spec
None.

## Rules that must always hold
1. A sentence that I'm taught with has exactly one entry that I don't know, however often that appears in it. If there is such a sentence, I get one.
2. I'm only shown sentences that a reviewer approved, just as the reviewer saw them.
3. Every word of a sentence is linked to an entry, and a recorded phrase counts as one entry.
4. Long vowel marks and glottal stops come back as I typed them, and words that differ by them are never taken for the same word.
5. Only my own answers change what I know, and each question counts once.
6. Of the entries that a sentence could teach me next, I'm taught the one that opens the most reading. If there's none, that goes for the starters that I could be introduced to. Either way, those that I've put off are left out, unless I've put off them all.
7. The volunteers' list has every entry that a beginner can't reach, and no other. It only asks for a sentence where approving those that wait wouldn't do.
8. Once my token is replaced or my role lowered, I can't use it, even in a request that I'd begun to send. Once the admin has been told so, nothing more is saved by it.
9. A reviewer's objection is kept for as long as its sentence is.
10. Recording a phrase takes no approved sentence from learners unless a reviewer has agreed to that.
11. What I know never changes by a question whose right choice is no longer the entry's meaning.
12. I only get a lesson without a sentence when no sentence can teach me anything, and only about a starter in use that I don't know.
13. A beginner who takes lessons until none is left knows exactly the entries in /reachable.
14. Making starters of the first few suggestions takes exactly as many entries off the gaps as their `reaches` add up to.
15. Putting a word off changes nothing that I know, and no lesson but the one that I asked for.
16. Recording a phrase returns every sentence that splits it, even one that's sent at the same time, or else changes nothing.
17. A sentence never becomes pending while another pending or approved one has the same words, pauses and translation.

## Other rules
**Spelling**
- The case of the letters A to Z doesn't matter, with or without a mark, and nor does whether ā is typed as one character or two.
- ʻ ʼ ' ‘ ’ ` and ´ are all the glottal stop, wherever they stand. So quote speech with double quotes.
- A word ends at a space or at common punctuation, including a keyboard's hyphen. Anything else, such as a digit, is part of it. Control characters are refused, and so are those that Unicode calls ignorable, such as a zero-width space.
- A headword or a sentence's text can't be sent with U+2010 or U+2011, which look like a keyboard's hyphen, or with U+2800, which looks like nothing. Stored text that has one can still be read, looked up and approved, but no new sentence or revision can be linked to such an entry.
- No other look-alike is refused. Dashes such as U+2012, U+2212 and U+FF0D count as letters, so a word that's pasted with one can get a second entry.
- A phrase only spans punctuation where its headword has some, so "faʻa-Sāmoa" can be recorded as one entry.
- All punctuation is one kind of pause. So once "fale-fale" is recorded, "Fale. Fale!" has to be linked to it.

**Entries**
- An entry needs no approval, so its meaning is shown and offered as a choice as soon as it's recorded.
- One spelling may have several entries, with different meanings, and each is learned by itself.
- A recorded phrase is always one entry, even where its words are meant literally. A literal sense can be a second entry with the same spelling.
- Meanings are the same if they differ only in case, spacing, invisible characters, or how a mark or an apostrophe is typed. Near meanings may be recorded.
- A link's words are spelled as its entry's headword is. So a plural form, a name or a number needs an entry of its own.
- A headword can't be changed. Removing an entry also removes it from what learners know.
- Correcting a meaning leaves its sentences approved, and what learners know as it is. Unless it's the same meaning, it ends the entry's unanswered questions for good, even if it's corrected back. Any answer to one gets 409 `outdated`.
- A question that's answered, or that's about another entry, keeps its choices through a correction.
- An open question stays open if one of its wrong choices becomes a meaning of its spelling, by a new sense or by a correction of another.

**Sentences**
- A sentence is sent with all of its links. One with the same words and pauses as another is refused as a `duplicate` if its translation is the same too, compared as meanings are. But a returned sentence only blocks one that's also linked just the same, entry for entry and usage for usage. That goes for a revision as well, and the `error` has the id of the oldest sentence that blocks it.
- Duplicates that were already stored stay, but one can't be revised in a way that its twin blocks.
- Links that split a recorded phrase are refused. Where two phrases overlap, either may be linked.
- Recording a phrase returns the sentences that split it. If any of those is approved, a volunteer gets 403, and a reviewer gets 409 `splits_approved` with their number, unless the request has `"return_approved": true`. A duplicate is refused as a duplicate first.
- Removing a phrase doesn't restore the sentences that it returned. Each has to be sent and approved again.
- Any revision makes a sentence pending again. A returned one has to be sent again before it can be approved.
- A volunteer may withdraw their own approved sentence, by revising or removing it, even if learners then can't reach an entry.
- Reviewers may approve their own sentences. An approval outlasts its reviewer's role. An admin neither writes nor approves sentences.

**Objections**
- Each return by a reviewer adds an objection, unless that reviewer has already given that note, typed just the same, on that revision. A return that a phrase causes adds none.
- Objections outlast revision and approval, and block neither. Volunteers and reviewers see them, oldest first, and learners never do.
- An author may remove a sentence that has objections, and they go with it. If the same words are then sent as a new sentence, it has none. Nor has one that mends a returned sentence's links.
- A sentence's `note` is only that of its latest return, and a revision clears it. A reviewer's note that was stored before objections were kept is its sentence's first objection.

**Learning**
- A question asks for an entry's meaning, with up to four choices, and the latest answer decides. So a lucky guess counts, until the learner is asked again.
- Seeing a lesson changes nothing. A right answer makes an entry known, and any other makes it unknown, whichever usage it was met in.
- A learner may be asked about any entry, so someone who has some Samoan can skip ahead. Nothing stops them from looking the answer up.
- The wrong choices are other entries' meanings, but never the same as one of that spelling's or near it (README.md), nor one twice. They may be near each other. There are only fewer than four choices if the dictionary has no more to offer.
- A new question about an entry replaces that learner's last. Sending the same answer again changes nothing, and a different one is refused.
- Ids count up, so a question's id shows how many have been asked in all, though not of whom or about what.
- An entry opens the approved sentences that it makes fully readable, and those that it leaves with one new entry. Each counts once, and we look no further ahead.
- Of entries that open equally much, the oldest is taught first. Its sentences with the fewest links come first.
- An entry that's put off is still new to the learner. So a sentence that has it teaches no other entry, and each entry opens as much as it would anyway.
- A learner who puts off every entry that a sentence could teach gets their usual lesson, even if a starter waits. If no sentence can teach them and they put off every starter that's left, they get their usual introduction.
- An id in `skip` is written with the digits 0 to 9, and may begin with zeros, which count toward its 18. A request that gives `skip` twice is refused, unless both are empty.
- The volunteers' list is about a beginner who knows nothing, and goes on for as long as there's a lesson. So a course has to begin with starters, or with sentences of one entry, such as "Tālofa!".

**Starters**
- A reviewer may make any entry a starter, and each sense of a spelling is chosen by itself. Choosing or dropping one changes no sentence, no question and nothing that anyone knows.
- Correcting an entry's meaning keeps its starter and its explanation, and removing the entry removes them.
- An entry's `uses` are the approved sentences that are linked to it, each counted once. A starter is in use while it has any.
- Of starters that open equally much, the one with the most uses is introduced first, and then the oldest entry.
- Any lesson about a starter has its explanation, even if a sentence teaches it. A starter is asked about, learned and forgotten like any entry.
- A starter that isn't in use is a gap. It needs a `review` if a pending sentence is linked to it, and otherwise a `sentence`.
- Each suggestion is the gap with the most uses, or the oldest of several, once those before it are starters. There are at most 20, and none without uses.

**Blank text**
- A translation, a note, a meaning, an explanation or an account's name is blank if it has only spaces, invisible characters and U+2800, and then gets 400 for its field. The invisible ones are control characters and those that Unicode calls ignorable. Any other text comes back as typed, including the spaces around it.
- Blank text that's already stored can still be read, approved, corrected and removed.

**Waiting**
- Changes to the course and to accounts are made one at a time. So volunteers, reviewers and admins wait for a phrase that's being recorded, even an admin who is shutting its sender out. Learners' questions and answers don't, and nor do reads, unless the waiting writes have taken all of a server's connections to the database (14 by default).
- A write may take 10 minutes, counting its wait, and a read 30 seconds.

**Sizes**
- In characters, a name or a headword has up to 100, a meaning 200, a sentence 1,000, and a translation, a note or an explanation 2,000. A request's body has up to 64 KiB.
- A course has no largest size. A phrase only has to be recorded within a write's 10 minutes, and README.md says how long that takes.
- There are no quotas, since an admin hands out every account.
