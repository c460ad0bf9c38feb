// Works out which entries a beginner can reach, by taking lessons until there are none left.
import ./teaching { Outline, teaches }

// No sentence teaches anything to a learner who knows just these entries.
pub spec fn is_dead_end(sentences: [Outline], known: Set<Int>) -> Bool {
  every sentence in sentences {
    every entry: Int { not teaches(sentence, known, entry) }
  }
}

// Returns the entries in an order that they could be learned in.
pub fn reachable(sentences: [Outline]) -> Set<Int> {
  // None is missed.
  claim is_dead_end(sentences, result)

  // None is extra: whoever runs out of lessons knows all of these, whichever they took first.
  claim every known: Set<Int> {
    if is_dead_end(sentences, known) {
      every entry in result { known.has(entry) }
    }
  }

  users = index_by_entry(sentences)
  var reached = Set<Int>()

  // A sentence only has to be looked at again when one of its entries is reached. Going over all of
  // them each time would be quadratic for a course that's one long chain.
  var waiting = List.filled_by(sentences.size, i => i)
  while waiting.pop() is some(next) {
    invariant every at, sentence in sentences {
      every entry: Int { waiting.has(at) or not teaches(sentence, reached, entry) }
    }

    entry = sentences[next].taught(reached) else continue
    _ = reached.add(entry)
    if users.get(entry) is some(positions) { waiting.extend(positions) }
  }

  reached
}

// The positions of the sentences that use each entry.
fn index_by_entry(sentences: [Outline]) -> Map<Int, List<Int>> {
  claim every at, sentence in sentences {
    every entry in sentence.entries { result.get(entry) is some(positions) and positions.has(at) }
  }

  var users = Map<Int, List<Int>>()
  for at, sentence in sentences {
    for entry in sentence.entries { users.get_or_insert(entry, []).push(at) }
  }

  users
}

pub data Gap { entry: Int, opens: Int }

// The entries that a beginner can't reach. Those that would open the most reading come first.
pub fn gaps(dictionary: [Int], sentences: [Outline], reached: Set<Int>) -> List<Gap> {
  claim every entry in dictionary { reached.has(entry) or result.any(gap => gap.entry == entry) }
  claim every gap in result { dictionary.has(gap.entry) and not reached.has(gap.entry) }

  counts = teaching.count_opened(sentences, reached)
  dictionary
    .filter(entry => not reached.has(entry))
    .map(entry => Gap { entry, opens: counts.get(entry) else 0 })
    .sorted_by(gap => (-gap.opens, gap.entry))
}

// A sentence that uses an entry, and the other unreached entries that keep it from teaching that
// one.
pub data Nearest { sentence: Int, is_approved: Bool, blockers: List<Int> }

// For each of `wanted` that some sentence uses, the one with the fewest blockers.
pub fn nearest(wanted: Set<Int>, sentences: [Outline], reached: Set<Int>) -> Map<Int, Nearest> {
  var found = Map<Int, Nearest>()
  for sentence in sentences {
    if not sentence.entries.any(entry => wanted.has(entry)) { continue }

    unreached = Set.of(sentence.entries.filter(entry => not reached.has(entry))).keys()
    for entry in unreached {
      if not wanted.has(entry) { continue }
      if found.get(entry) is some(best) and best.blockers.size < unreached.size { continue }

      blockers = unreached.filter(other => other != entry)
      found[entry] = Nearest { sentence: sentence.id, is_approved: sentence.is_approved, blockers }
    }
  }

  found
}
