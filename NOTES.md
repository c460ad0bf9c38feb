# Notes

## Open questions about the spec
- **Which learners is the volunteers' list about?** We take a beginner who knows nothing, and who goes on for as long as a sentence teaches something. Whatever a beginner can reach, every learner can. So a course has to begin with sentences of one entry, such as "Tālofa!".
- **What is "the most further reading"?** We look one step ahead. An entry opens the approved sentences that it makes fully readable, and those that it leaves with one new entry. Each counts once.
- **What is an answer?** We ask for an entry's meaning, with up to four choices, and the latest answer decides. So a lucky guess counts, until the learner is asked again.
- **Is a recorded phrase always one entry, even where its words are meant literally?** We say yes. A literal sense can be recorded as a second entry with the same spelling.
- **May reviewers approve their own sentences?** We say yes, since a small course may have one fluent speaker.
- **Should a sentence keep every objection?** It keeps only the latest note. A second reviewer's replaces the first's, and a revision clears it, even one whose author never saw it. We could keep them all.
- **May a volunteer withdraw their own approved sentence?** We say yes, by revising or removing it, though learners may then be unable to reach an entry. We could leave that to reviewers.
- **Should removing a phrase restore the sentences that it returned?** We say no. So after a reviewer records a phrase by mistake, each of them has to be sent and approved again.
- **Should correcting a meaning end the open questions about it?** We say no, so picking the old meaning still makes the entry known.
- **Can a wrong choice be a synonym of the right one?** It can, as "a house" is of "house", and the meanings that volunteers record are offered without review. A reviewer could be asked to approve entries too.
- **Should a hyphen be told from other punctuation?** All of it is one kind of pause. So once "fale-fale" is recorded, "Fale. Fale!" has to be linked to it. Yet Unicode's own hyphens, U+2010 and U+2011, count as letters, so words that they join can't be linked apart. Changing either would need a migration of the stored keys.

## Rules that must always hold
1. A sentence that I'm taught with has exactly one entry that I don't know, however often that appears in it. If there is such a sentence, I get one.
2. I'm only shown sentences that a reviewer approved, just as the reviewer saw them.
3. Every word of a sentence is linked to an entry, and a recorded phrase counts as one entry.
4. Long vowel marks and glottal stops come back as I typed them, and words that differ by them are never taken for the same word.
5. Only my own answers change what I know, and each question counts once.
6. Of the entries that I could learn next, I'm taught the one that opens the most reading.
7. The volunteers' list has every entry that a beginner can't reach, and no other. It only asks for a sentence where approving those that wait wouldn't do.
8. Once my token is replaced or my role lowered, I can't use it, even in a request that I'd begun to send.

## Other rules
**Spelling**
- The case of the letters A to Z doesn't matter, with or without a mark, and nor does whether ā is typed as one character or two.
- ʻ ʼ ' ‘ ’ ` and ´ are all the glottal stop, wherever they stand. So quote speech with double quotes.
- A word ends at a space or at common punctuation, including a keyboard's hyphen. Anything else, such as a digit, is part of it. Control characters are refused, and so are those that Unicode calls ignorable, such as a zero-width space.
- A phrase only spans punctuation where its headword has some, so "faʻa-Sāmoa" can be recorded as one entry.

**Entries**
- One spelling may have several entries, with different meanings, and each is learned by itself.
- Meanings are the same if they differ only in case, spacing, invisible characters, or how a mark or an apostrophe is typed.
- A link's words are spelled as its entry's headword is. So a plural form, a name or a number needs an entry of its own.
- A headword can't be changed. Removing an entry also removes it from what learners know.
- Correcting a meaning leaves its sentences approved. A question that was already asked keeps its choices.

**Sentences**
- A sentence is sent with all of its links. One with the same words and pauses as another is refused if its translation is typed just the same.
- Links that split a recorded phrase are refused. Where two phrases overlap, either may be linked.
- Recording a phrase returns the sentences that split it. If one of those is approved, only a reviewer may record it.
- Any revision makes a sentence pending again. A returned one has to be sent again before it can be approved.
- An approval outlasts its reviewer's role. An admin neither writes nor approves sentences.

**Learning**
- Seeing a lesson changes nothing. A right answer makes an entry known, and any other makes it unknown, whichever usage it was met in.
- A learner may be asked about any entry, so someone who has some Samoan can skip ahead. Nothing stops them from looking the answer up.
- The wrong choices are other entries' meanings, but never one of the same spelling's, nor one twice. A very small dictionary gives fewer than four choices.
- A new question about an entry replaces that learner's last. Sending the same answer again changes nothing, and a different one is refused.
- Ids count up, so a question's id shows how many have been asked in all, though not of whom or about what.
- Of entries that open equally much, the oldest is taught first. Its sentences with the fewest links come first.

**Sizes**
- In characters, a name or a headword has up to 100, a meaning 200, a sentence 1,000, and a translation or a note 2,000. A request's body has up to 64 KiB.
- There are no quotas, since an admin hands out every account.
