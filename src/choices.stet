// Picks a question's wrong choices, so that a learner who knows the word isn't offered two answers.
import ./english

const wrong_choices = 3

// `inner` has a word, and each of its words is among those of `outer`.
spec fn is_within(inner: Str, outer: Str) -> Bool {
  not english.words(inner).is_empty()
    and every word in english.words(inner) { english.words(outer).has(word) }
}

// It's neither the same as any of the senses, nor near one.
spec fn is_wrong(choice: Str, senses: [Text]) -> Bool {
  every sense in senses {
    not english.is_same(choice, sense)
      and not is_within(choice, sense)
      and not is_within(sense, choice)
  }
}

spec fn are_different(choices: [Text]) -> Bool {
  every i in 0..choices.size {
    every j in 0..i { not english.is_same(choices[i], choices[j]) }
  }
}

// No other candidate could be added.
spec fn offers_all(choices: [Text], candidates: [Text], senses: [Text]) -> Bool {
  every candidate in candidates {
    not is_wrong(candidate, senses) or choices.any(choice => english.is_same(choice, candidate))
  }
}

// Returns the first three different `candidates` that are wrong for all of a spelling's `senses`.
pub fn pick_wrong(senses: [Text], candidates: [Text]) -> List<Text> {
  claim every choice in result { candidates.has(choice) and is_wrong(choice, senses) }
  claim are_different(result)
  claim result.size == 3 or (result.size < 3 and offers_all(result, candidates, senses))

  right = senses.map(sense => Reading(sense))
  var chosen = List<Text>()
  for at, candidate in candidates {
    invariant every choice in chosen { candidates.has(choice) and is_wrong(choice, senses) }
    invariant are_different(chosen) and offers_all(chosen, candidates[..at], senses)

    reading = Reading(candidate)
    if right.any(sense => sense.is_like(reading)) { continue }
    if chosen.any(choice => english.key(choice) == reading.key) { continue }
    chosen.push(candidate)
    if chosen.size == wrong_choices { break }
  }

  chosen
}

// A meaning as it's compared, which is worked out once for each.
type Reading { key: Text, words: Set<Text> }

fn Reading.new(meaning: Str) -> Reading {
  Reading { key: english.key(meaning), words: english.words(meaning) }
}

fn Reading.is_like(self, other: Reading) -> Bool {
  @key == other.key or @is_within(other) or other.is_within(self)
}

fn Reading.is_within(self, other: Reading) -> Bool {
  not @words.is_empty() and other.words.has_all(@words)
}
