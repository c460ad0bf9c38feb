# Notes

## Open questions about the spec
- **Which learners is the volunteers' list about?** We take a beginner who knows nothing, and who goes on for as long as a sentence teaches something. Whatever a beginner can reach, every learner can. So a course has to begin with sentences of one entry, such as "Tālofa!".
- **What is "the most further reading"?** We look one step ahead. An entry opens the approved sentences that it makes fully readable, and those that it leaves with one new entry. Each counts once.
- **What is an answer?** We ask for an entry's meaning, with up to four choices, and the latest answer decides. So a lucky guess counts, until the learner is asked again.
- **Is a recorded phrase always one entry, even where its words are meant literally?** We say yes. A literal sense can be recorded as a second entry with the same spelling.
- **May reviewers approve their own sentences?** We say yes, since a small course may have one fluent speaker.

## Rules that must always hold
1. A sentence that I'm taught with has exactly one entry that I don't know, however often that appears in it. If there is such a sentence, I get one.
2. I'm only shown sentences that a reviewer approved, just as the reviewer saw them.
3. Every word of a sentence is linked to an entry, and a recorded phrase counts as one entry.
4. Long vowel marks and glottal stops come back as I typed them, and words that differ by them are never taken for the same word.
5. Only my own answers change what I know, and each question counts once.
6. Of the entries that I could learn next, I'm taught the one that opens the most reading.
7. The volunteers' list has every entry that a beginner can't reach, and no other.
