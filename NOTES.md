# Notes

## Open questions about the spec
- **May an author remove a sentence that has objections?** We say yes, and its objections go with it. So if they then send the same words as a new sentence, its reviewer sees none. We could leave that removal to reviewers.
- **Should other look-alikes be refused?** Only U+2010, U+2011 and U+2800 are. Dashes such as U+2012, U+2212 and U+FF0D still count as letters, so a word that's pasted with one can get a second entry.
- **May a stored duplicate be sent again as it stands?** We say no, since a revision is checked like a new sentence. So if one is returned, its translation has to change, or its twin has to go.
- **Should a question end when one of its wrong choices becomes right?** That can happen if its spelling gains a sense, or another of its senses is corrected, while it's open. We say no, since only a correction of its own entry ends it.

## Rules that must always hold
1. A sentence that I'm taught with has exactly one entry that I don't know, however often that appears in it. If there is such a sentence, I get one.
2. I'm only shown sentences that a reviewer approved, just as the reviewer saw them.
3. Every word of a sentence is linked to an entry, and a recorded phrase counts as one entry.
4. Long vowel marks and glottal stops come back as I typed them, and words that differ by them are never taken for the same word.
5. Only my own answers change what I know, and each question counts once.
6. Of the entries that I could learn next, I'm taught the one that opens the most reading.
7. The volunteers' list has every entry that a beginner can't reach, and no other. It only asks for a sentence where approving those that wait wouldn't do.
8. Once my token is replaced or my role lowered, I can't use it, even in a request that I'd begun to send.
9. A reviewer's objection is kept for as long as its sentence is.
10. Recording a phrase takes no approved sentence from learners unless a reviewer has agreed to that.
11. What I know never changes by a question whose right choice is no longer the entry's meaning.

## Other rules
**Spelling**
- The case of the letters A to Z doesn't matter, with or without a mark, and nor does whether ā is typed as one character or two.
- ʻ ʼ ' ‘ ’ ` and ´ are all the glottal stop, wherever they stand. So quote speech with double quotes.
- A word ends at a space or at common punctuation, including a keyboard's hyphen. Anything else, such as a digit, is part of it. Control characters are refused, and so are those that Unicode calls ignorable, such as a zero-width space.
- A headword or a sentence's text can't be sent with U+2010 or U+2011, which look like a keyboard's hyphen, or with U+2800, which looks like nothing. Stored text that has one can still be read, looked up and approved, but no new sentence or revision can be linked to such an entry.
- A phrase only spans punctuation where its headword has some, so "faʻa-Sāmoa" can be recorded as one entry.
- All punctuation is one kind of pause. So once "fale-fale" is recorded, "Fale. Fale!" has to be linked to it.

**Entries**
- An entry needs no approval, so its meaning is shown and offered as a choice as soon as it's recorded.
- One spelling may have several entries, with different meanings, and each is learned by itself.
- A recorded phrase is always one entry, even where its words are meant literally. A literal sense can be a second entry with the same spelling.
- Meanings are the same if they differ only in case, spacing, invisible characters, or how a mark or an apostrophe is typed. Near meanings may be recorded.
- A link's words are spelled as its entry's headword is. So a plural form, a name or a number needs an entry of its own.
- A headword can't be changed. Removing an entry also removes it from what learners know.
- Correcting a meaning leaves its sentences approved, and what learners know as it is. Unless it's the same meaning, it ends the entry's unanswered questions for good, even if it's corrected back. Any answer to one gets 409 `outdated`.
- A question that's answered, or that's about another entry, keeps its choices through a correction.

**Sentences**
- A sentence is sent with all of its links. One with the same words and pauses as another is refused if its translation is the same too, compared as meanings are. That goes for a revision as well. Duplicates that were already stored stay.
- Links that split a recorded phrase are refused. Where two phrases overlap, either may be linked.
- Recording a phrase returns the sentences that split it. If any of those is approved, a volunteer gets 403, and a reviewer gets 409 `splits_approved` with their number, unless the request has `"return_approved": true`. A duplicate is refused as a duplicate first.
- Removing a phrase doesn't restore the sentences that it returned. Each has to be sent and approved again.
- Any revision makes a sentence pending again. A returned one has to be sent again before it can be approved.
- A volunteer may withdraw their own approved sentence, by revising or removing it, even if learners then can't reach an entry.
- Reviewers may approve their own sentences. An approval outlasts its reviewer's role. An admin neither writes nor approves sentences.

**Objections**
- Each return by a reviewer adds an objection, unless that reviewer has already given that note, typed just the same, on that revision. A return that a phrase causes adds none.
- Objections outlast revision and approval, and block neither. Volunteers and reviewers see them, oldest first, and learners never do.
- A sentence's `note` is only that of its latest return, and a revision clears it. A reviewer's note that was stored before objections were kept is its sentence's first objection.

**Learning**
- A question asks for an entry's meaning, with up to four choices, and the latest answer decides. So a lucky guess counts, until the learner is asked again.
- Seeing a lesson changes nothing. A right answer makes an entry known, and any other makes it unknown, whichever usage it was met in.
- A learner may be asked about any entry, so someone who has some Samoan can skip ahead. Nothing stops them from looking the answer up.
- The wrong choices are other entries' meanings, but never the same as one of that spelling's or near it (README.md), nor one twice. They may be near each other. There are only fewer than four choices if the dictionary has no more to offer.
- A new question about an entry replaces that learner's last. Sending the same answer again changes nothing, and a different one is refused.
- Ids count up, so a question's id shows how many have been asked in all, though not of whom or about what.
- An entry opens the approved sentences that it makes fully readable, and those that it leaves with one new entry. Each counts once, and we look no further ahead.
- Of entries that open equally much, the oldest is taught first. Its sentences with the fewest links come first.
- The volunteers' list is about a beginner who knows nothing, and goes on for as long as a sentence teaches something. So a course has to begin with sentences of one entry, such as "Tālofa!".

**Sizes**
- In characters, a name or a headword has up to 100, a meaning 200, a sentence 1,000, and a translation or a note 2,000. A request's body has up to 64 KiB.
- There are no quotas, since an admin hands out every account.
