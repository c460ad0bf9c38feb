# Notes

## Open questions about the spec
None.

## Rules that must always hold
1. A sentence that I'm taught with has exactly one entry that I don't know, however often that appears in it. If there is such a sentence, I get one.
2. I'm only shown sentences that a reviewer approved, just as the reviewer saw them.
3. Every word of a sentence is linked to an entry, and a recorded phrase counts as one entry.
4. Long vowel marks and glottal stops come back as I typed them, and words that differ by them are never taken for the same word.
5. Only my own answers change what I know, and each question counts once.
6. Of the entries that a sentence could teach me next, I'm taught the one that opens the most reading.
7. The volunteers' list has every entry that a beginner can't reach, and no other. It only asks for a sentence where approving those that wait wouldn't do.
8. Once my token is replaced or my role lowered, I can't use it, even in a request that I'd begun to send. Once the admin has been told so, nothing more is saved by it.
9. A reviewer's objection is kept for as long as its sentence is.
10. Recording a phrase returns every sentence that splits it, even one that's sent at the same time, or else changes nothing. It takes no approved sentence from learners unless a reviewer has agreed to that.
11. What I know never changes by a question whose right choice is no longer the entry's meaning.
12. I only get a lesson without a sentence when no sentence can teach me anything. It's about the starter that opens the most reading, of those in use that I don't know.
13. A beginner who takes lessons until none is left knows exactly the entries in /reachable.
14. Making starters of the first few suggestions takes exactly as many entries off the gaps as their `reaches` add up to.
15. Entries that I put off are left out of the pick in rule 6 or 12, unless I've put off all that it could pick, and then I get my usual lesson. Putting them off changes nothing that I know, and no lesson but the one that I asked for.
16. A sentence never becomes pending while another pending or approved one has the same words, pauses and translation.

## Other rules
**Spelling**
- ʻ ʼ ' ‘ ’ ` and ´ are all the glottal stop, wherever they stand. So quote speech with double quotes. A long vowel may be typed as one character or two, and in either case.
- A word ends at a space or at common punctuation, including a keyboard's hyphen. Anything else is part of it, such as a digit or the dashes U+2012, U+2212 and U+FF0D. So a word that's pasted with one of those can get a second entry.
- All punctuation is one kind of pause, and a phrase only spans a pause where its headword has one. So "faʻa-Sāmoa" can be one entry, and once "fale-fale" is recorded, "Fale. Fale!" has to be linked to it.

**Accepted text**
- In characters, a name or a headword has up to 100, a meaning 200, a sentence 1,000, and a translation, a note or an explanation 2,000. A request's body has up to 64 KiB. There are no quotas, since an admin hands out every account.
- A headword or a sentence needs a word, and can't have an invisible character, which is a control character or one that Unicode calls ignorable. Nor can it be sent with U+2010 or U+2011, which look like a keyboard's hyphen, or with U+2800, which looks like nothing.
- A translation, a note, a meaning, an explanation or an account's name is blank if it has only spaces, invisible characters and U+2800, and then gets 400 for its field. Any other comes back as typed, including the spaces around it.
- Stored text that's blank or has a look-alike can still be read, looked up, approved, corrected and removed. But no new sentence or revision can be linked to a headword that has a look-alike.
- Two meanings, or two translations, are the same if they differ only in case, spacing, invisible characters, or how a mark or an apostrophe is typed.

**Entries**
- An entry needs no approval, so its meaning is shown and offered as a choice as soon as it's recorded.
- One spelling may have several entries, so long as no two meanings are the same. Each is learned, and made a starter, by itself.
- A link's words are spelled as its entry's headword is. So a plural form, a name or a number needs an entry of its own.
- A headword can't be changed. Removing an entry also removes its starter, and removes it from what learners know.
- Correcting a meaning leaves its sentences approved, its starter in place and what learners know as it is. Unless it's the same meaning, it ends the entry's unanswered questions for good, even if it's corrected back, and any answer to one gets 409 `outdated`.

**Phrases**
- Links that split a recorded phrase are refused, even where its words are meant literally. A literal sense can be a second entry with the same spelling. Where two phrases overlap, either may be linked.
- If an approved sentence splits a new phrase, a volunteer gets 403, and a reviewer who hasn't agreed gets 409 `splits_approved` with the number of such sentences. A duplicate entry is refused as a duplicate first.
- A return that a phrase causes adds no objection, and removing the phrase doesn't undo it.

**Sentences**
- A new sentence or a revision is refused as a `duplicate` if another has the same words, pauses and translation, and the `error` has the id of the oldest. A returned sentence only blocks one that's also linked just the same, entry for entry and usage for usage. Duplicates that were already stored stay, but one can't be revised in a way that its twin blocks.
- Any revision makes a sentence pending again. A returned one has to be sent again before it can be approved.
- A volunteer may withdraw their own approved sentence, by revising or removing it, even if learners then can't reach an entry.
- Reviewers may approve their own sentences. An approval outlasts its reviewer's role. An admin neither writes nor approves sentences.

**Objections**
- Each return by a reviewer adds an objection, unless that reviewer has already given that note, typed just the same, on that revision.
- Objections outlast revision and approval, and block neither. Wherever a sentence is shown with its `status`, it has a `{revision, reviewer_id, note}` for each, oldest first.
- An author may remove a sentence that has objections. A new sentence never has any, even if it repeats a removed one or mends a returned one's links.
- A sentence's `note` is only that of its latest return, and a revision clears it. A reviewer's note that was stored before objections were kept is its sentence's first objection.

**Questions**
- A learner may be asked about any entry, so someone who has some Samoan needn't start from nothing. A lucky guess or an answer that's looked up counts, until they're asked again. Knowing an entry doesn't depend on the usage that it was met in.
- Two meanings are near if every word of one is among the words of the other. Words end where a sentence's do, and are compared as meanings are, and a meaning with no word is near none. Wrong choices may be near each other, and "house" can be offered beside "home" or "houses", or "a house" beside "the house".
- A question keeps the choices that it was asked with. It stays open if a wrong choice's entry is corrected, or if a wrong choice becomes a meaning of its spelling.
- A new question about an entry replaces that learner's last. Sending the same answer again changes nothing, and a different one is refused.
- Ids count up, so a question's id shows how many have been asked in all, though not of whom or about what.

**Lessons**
- Seeing a lesson changes nothing.
- Only approved sentences count toward what an entry opens. A sentence counts once toward that or toward `uses`, however often it has the entry.
- Of entries that sentences could teach and that open equally much, the oldest comes first. Its sentences with the fewest links come first.
- A starter is asked about, learned and forgotten like any entry. Choosing or dropping one changes no sentence, no question and nothing that anyone knows.
- An entry that's put off is still new to the learner, so a sentence that has it teaches no other entry. Putting off all that sentences could teach brings no introduction, even if a starter waits.
- `skip` takes up to 100 ids, separated by commas. Each has 1 to 18 of the digits 0 to 9, counting any zeros at its start. An id that no entry has, or whose entry is known, is ignored. A request that gives `skip` twice is refused, unless both are empty.

**Waiting**
- Changes to the course and to accounts are made one at a time. So volunteers, reviewers and admins wait for a phrase that's being recorded, even an admin who is shutting its sender out. Learners' questions and answers don't, and nor do reads, unless the waiting writes have taken all of a server's connections to the database (14 by default).
- A write may take 10 minutes, counting its wait, and a read 30 seconds.
