// Works out what to tell volunteers about the gaps, which are the entries that a beginner can't
// reach: which matter most, and what would close each.
import ./reach { are_unavoidable, is_dead_end, reachable }
import ./teaching { Outline, reading_opened, teaches }

pub data Gap { entry: Int, opens: Int }

// The entries that a beginner can't reach. Those that would open the most reading come first.
pub fn gaps(dictionary: [Int], sentences: [Outline], reached: Set<Int>) -> List<Gap> {
  claim every entry in dictionary { reached.has(entry) or result.any(gap => gap.entry == entry) }
  claim every gap in result { dictionary.has(gap.entry) and not reached.has(gap.entry) }

  // They come in order of what they really open, and none is repeated.
  claim every gap in result { gap.opens == reading_opened(sentences, reached, gap.entry) }
  claim every i in 1..result.size { result[i - 1].opens >= result[i].opens }
  claim every entry: Int {
    result.count(gap => gap.entry == entry) <= dictionary.count_of(entry)
  }

  counts = teaching.count_opened(sentences, reached)
  dictionary
    .filter(entry => not reached.has(entry))
    .map(entry => Gap { entry, opens: counts.get(entry) else 0 })
    .sorted_by(gap => (-gap.opens, gap.entry))
}

// A sentence that uses an entry, and the other unreached entries that keep it from teaching that
// one.
pub data Nearest { sentence: Int, is_approved: Bool, blockers: List<Int> }

// The distinct entries of a sentence that aren't reached.
fn unreached_in(sentence: Outline, reached: Set<Int>) -> List<Int> {
  claim every entry: Int {
    result.has(entry) == (sentence.entries.has(entry) and not reached.has(entry))
  }

  claim every entry in result { result.count_of(entry) == 1 }

  Set.of(sentence.entries.filter(entry => not reached.has(entry))).keys()
}

// `near` stands for this sentence, and names each of its blockers once.
spec fn describes(near: Nearest, sentence: Outline, reached: Set<Int>, entry: Int) -> Bool {
  near.sentence == sentence.id
    and near.is_approved == sentence.is_approved
    and sentence.entries.has(entry)
    and (every other in sentence.entries {
      other == entry or reached.has(other) or near.blockers.has(other)
    })
    and every other in near.blockers {
      other != entry
        and sentence.entries.has(other)
        and not reached.has(other)
        and near.blockers.count_of(other) == 1
    }
}

// For each of `wanted` that some sentence uses, the one with the fewest blockers.
fn nearest(wanted: Set<Int>, sentences: [Outline], reached: Set<Int>) -> Map<Int, Nearest> {
  claim every entry, near in result {
    any sentence in sentences { describes(near, sentence, reached, entry) }
  }

  claim every sentence in sentences {
    every entry in sentence.entries {
      if wanted.has(entry) and not reached.has(entry) {
        result.get(entry) is some(near)
          and near.blockers.size < unreached_in(sentence, reached).size
      }
    }
  }

  var found = Map<Int, Nearest>()
  for at, sentence in sentences {
    invariant every earlier in sentences[..at] {
      every entry in earlier.entries {
        if wanted.has(entry) and not reached.has(entry) {
          found.get(entry) is some(near)
            and near.blockers.size < unreached_in(earlier, reached).size
        }
      }
    }

    if not sentence.entries.any(entry => wanted.has(entry)) { continue }

    spec before = found
    unreached = unreached_in(sentence, reached)
    for done, entry in unreached {
      invariant every other, best in before {
        found.get(other) is some(near) and near.blockers.size <= best.blockers.size
      }

      invariant every other in unreached[..done] {
        if wanted.has(other) {
          found.get(other) is some(near) and near.blockers.size < unreached.size
        }
      }

      if not wanted.has(entry) { continue }
      if found.get(entry) is some(best) and best.blockers.size < unreached.size { continue }

      blockers = unreached.filter(other => other != entry)
      prove blockers.size < unreached.size
      found[entry] = Nearest { sentence: sentence.id, is_approved: sentence.is_approved, blockers }
    }
  }

  found
}

// What it would take to reach an entry: approving one sentence that's waiting, approving those that
// reach its blockers first, or writing one.
pub type Need = review | other_reviews | sentence

pub data Advice { gap: Gap, need: Need, nearest: Nearest? }

// The sentence is waiting for review, and once it's approved it will teach `entry` or put it in
// use.
spec fn awaits_review(sentence: Outline, starters: [Int], reached: Set<Int>, entry: Int) -> Bool {
  not sentence.is_approved
    and sentence.entries.has(entry)
    and (starters.has(entry)
      or every other in sentence.entries { other == entry or reached.has(other) })
}

spec fn is_dead_end_after_reviews(sentences: [Outline], starters: [Int], known: Set<Int>) -> Bool {
  every sentence in sentences {
    (every entry: Int {
      not teaches(Outline { ..sentence, is_approved: true }, known, entry)
    }) and every entry in sentence.entries { known.has(entry) or not starters.has(entry) }
  }
}

// Even with every waiting sentence approved, a learner could run out of lessons without `entry`.
spec fn outlasts_reviews(sentences: [Outline], starters: [Int], entry: Int) -> Bool {
  any known: Set<Int> {
    is_dead_end_after_reviews(sentences, starters, known) and not known.has(entry)
  }
}

proof fn one_review_reaches(sentences: [Outline], starters: [Int], reached: Set<Int>) {
  require are_unavoidable(sentences, starters, reached)

  claim every sentence in sentences {
    every entry: Int {
      if awaits_review(sentence, starters, reached, entry) {
        not outlasts_reviews(sentences, starters, entry)
      }
    }
  }

  // Approvals only add lessons, so a dead end after them is one now.
  prove every known: Set<Int> {
    if is_dead_end_after_reviews(sentences, starters, known) {
      is_dead_end(sentences, starters, known)
    }
  }
}

// What a beginner could reach if every waiting sentence were approved.
fn reachable_after_reviews(sentences: [Outline], starters: [Int]) -> Set<Int> {
  claim every entry: Int {
    result.has(entry) == not outlasts_reviews(sentences, starters, entry)
  }

  reachable(sentences.map(sentence => Outline { ..sentence, is_approved: true }), starters)
}

// Approving the gap's nearest sentence would close it, since nothing else blocks that sentence, or
// the entry is a starter that it would put in use.
fn one_review_would_do(entry: Int, found: Map<Int, Nearest>, starters: [Int]) -> Bool {
  found.get(entry) is some(near) and (near.blockers.is_empty() or starters.has(entry))
}

// Says what would close each of these gaps. `sentences` has those that are approved or waiting.
pub fn advise(
  shown: [Gap],
  sentences: [Outline],
  starters: [Int],
  reached: Set<Int>,
) -> List<Advice> {
  proved require is_dead_end(sentences, starters, reached),
    are_unavoidable(sentences, starters, reached)
  proved require every gap in shown { not reached.has(gap.entry) }

  claim result.size == shown.size and every i, advice in result { advice.gap == shown[i] }

  // Nobody writes a sentence when those that are waiting would do, or waits when they wouldn't.
  claim every advice in result {
    (advice.need == :sentence) == outlasts_reviews(sentences, starters, advice.gap.entry)
  }

  // It needs a review just when one approval would make it teachable, or put its starter in use.
  claim every advice in result {
    (advice.need == :review)
      == any sentence in sentences { awaits_review(sentence, starters, reached, advice.gap.entry) }
  }

  // A gap that needs a review names the sentence to approve.
  claim every advice in result {
    if advice.need == :review {
      advice.nearest is some(near) and any sentence in sentences {
        sentence.id == near.sentence
          and awaits_review(sentence, starters, reached, advice.gap.entry)
      }
    }
  }

  // The nearest sentence uses the entry, and its blockers are listed exactly.
  claim every advice in result {
    if advice.nearest is some(near) {
      any sentence in sentences { describes(near, sentence, reached, advice.gap.entry) }
    }
  }

  // If any sentence uses the entry there's a nearest, and none has fewer blockers.
  claim every advice in result {
    every sentence in sentences {
      if sentence.entries.has(advice.gap.entry) {
        advice.nearest is some(near) and near.blockers.size < unreached_in(sentence, reached).size
      }
    }
  }

  found = nearest(Set.of(shown.map(gap => gap.entry)), sentences, reached)
  after_reviews = reachable_after_reviews(sentences, starters)

  // The claims speak of every sentence, but `need` is read off the nearest one alone. These steps
  // show the prover that this is enough, and none of them runs.
  //
  // A starter is only a gap while no approved sentence uses it, so its nearest is waiting.
  prove every gap in shown {
    every sentence in sentences {
      if starters.has(gap.entry) and sentence.entries.has(gap.entry) { not sentence.is_approved }
    }
  }

  // So if approving any one sentence would do, approving the nearest would.
  prove every gap in shown {
    one_review_would_do(gap.entry, found, starters)
      == any sentence in sentences { awaits_review(sentence, starters, reached, gap.entry) }
  }

  // The nearest is then a sentence to approve.
  prove every gap in shown {
    if one_review_would_do(gap.entry, found, starters) {
      any sentence in sentences {
        sentence.id == found[gap.entry].sentence
          and awaits_review(sentence, starters, reached, gap.entry)
      }
    }
  }

  // What one approval reaches, all of them do, so testing for a review first hides no need for a
  // sentence.
  proof one_review_reaches(sentences, starters, reached)
  prove every gap in shown {
    if one_review_would_do(gap.entry, found, starters) { after_reviews.has(gap.entry) }
  }

  shown.map(gap => {
    need: Need = if one_review_would_do(gap.entry, found, starters) {
      :review
    } else if after_reviews.has(gap.entry) {
      :other_reviews
    } else {
      :sentence
    }

    Advice { gap, need, nearest: found.get(gap.entry) }
  })
}
