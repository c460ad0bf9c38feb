// Works out which entries a beginner can reach, by taking lessons until there are none left.
import ./teaching { Outline, can_introduce, reading_opened, teach_nothing, teaches }

// There's no lesson for a learner who knows just these entries.
pub spec fn is_dead_end(sentences: [Outline], starters: [Int], known: Set<Int>) -> Bool {
  teach_nothing(sentences, known)
    and every entry in starters { not can_introduce(sentences, starters, known, entry) }
}

// Whoever runs out of lessons knows all of these entries, whichever they took first.
spec fn are_unavoidable(sentences: [Outline], starters: [Int], entries: Set<Int>) -> Bool {
  every known: Set<Int> {
    if is_dead_end(sentences, starters, known) {
      every entry in entries { known.has(entry) }
    }
  }
}

// A beginner ends up knowing just these entries.
pub spec fn are_reachable(sentences: [Outline], starters: [Int], entries: Set<Int>) -> Bool {
  is_dead_end(sentences, starters, entries) and are_unavoidable(sentences, starters, entries)
}

// The starters that are in use, and then all that sentences teach from there.
pub fn reachable(sentences: [Outline], starters: [Int]) -> Set<Int> {
  // None is missed, and none is extra.
  claim is_dead_end(sentences, starters, result)
  claim are_unavoidable(sentences, starters, result)

  uses = teaching.count_uses(sentences)
  var reached = Set.of(starters.filter(entry => uses.has(entry)))
  everything = List.filled_by(sentences.size, i => i)
  follow_sentences(edit reached, sentences, index_by_entry(sentences), everything)
  reached
}

// Adds all that sentences go on to teach. `waiting` has the positions of any that can teach now.
pub fn follow_sentences(
  edit reached: Set<Int>,
  sentences: [Outline],
  users: Map<Int, List<Int>>,
  take waiting: List<Int>,
) {
  proved require is_index(users, sentences)
  proved require every at, sentence in sentences {
    every entry: Int { waiting.has(at) or not teaches(sentence, reached, entry) }
  }

  claim reached.has_all(old reached) and teach_nothing(sentences, reached)
  claim every known: Set<Int> {
    if known.has_all(old reached) and teach_nothing(sentences, known) { known.has_all(reached) }
  }

  // A sentence only has to be looked at again when one of its entries is reached. Going over all of
  // them each time would be quadratic for a course that's one long chain.
  while waiting.pop() is some(next) {
    invariant every at, sentence in sentences {
      every entry: Int { waiting.has(at) or not teaches(sentence, reached, entry) }
    }

    entry = sentences[next].taught(reached) else continue
    _ = reached.add(entry)
    if users.get(entry) is some(positions) { waiting.extend(positions) }
  }
}

// A beginner never leaves the reachable entries, and has them all once the lessons run out,
// whatever they put off.
pub proof fn lessons_lead_to_reachable(
  sentences: [Outline],
  starters: [Int],
  known: Set<Int>,
  put_off: Set<Int>,
) {
  claim if reachable(sentences, starters) returns reached {
    if teaching.plan_lesson(sentences, starters, known, put_off) returns lesson {
      if reached.has_all(known) {
        match lesson {
          some(plan) => reached.has(plan.entry) and not known.has(plan.entry)
          none => known == reached
        }
      }
    }
  }

  prove every reached: Set<Int> {
    if teach_nothing(sentences, reached) and reached.has_all(known) {
      every sentence in sentences {
        every entry: Int { reached.has(entry) or not teaches(sentence, known, entry) }
      }
    }
  }

  prove if teaching.plan_lesson(sentences, starters, known, put_off) returns lesson {
    if lesson is some(plan) and not plan.sentences.is_empty() {
      sentences.has(plan.sentences[0]) and teaches(plan.sentences[0], known, plan.entry)
    }
  }
}

pub spec fn is_index(users: Map<Int, List<Int>>, sentences: [Outline]) -> Bool {
  every at, sentence in sentences {
    every entry in sentence.entries { users.get(entry) is some(positions) and positions.has(at) }
  }
}

// The positions of the sentences that use each entry.
pub fn index_by_entry(sentences: [Outline]) -> Map<Int, List<Int>> {
  claim is_index(result, sentences)

  var users = Map<Int, List<Int>>()
  for at, sentence in sentences {
    for entry in sentence.entries { users.get_or_insert(entry, []).push(at) }
  }

  users
}

pub data Gap { entry: Int, opens: Int }

// The entries that a beginner can't reach. Those that would open the most reading come first.
pub fn gaps(dictionary: [Int], sentences: [Outline], reached: Set<Int>) -> List<Gap> {
  claim every entry in dictionary { reached.has(entry) or result.any(gap => gap.entry == entry) }
  claim every gap in result { dictionary.has(gap.entry) and not reached.has(gap.entry) }

  // They come in order of what they really open, and none is repeated.
  claim every gap in result { gap.opens == reading_opened(sentences, reached, gap.entry) }
  claim every i in 1..result.size { result[i - 1].opens >= result[i].opens }
  claim every entry: Int {
    result.count(gap => gap.entry == entry) <= dictionary.count_of(entry)
  }

  counts = teaching.count_opened(sentences, reached)
  dictionary
    .filter(entry => not reached.has(entry))
    .map(entry => Gap { entry, opens: counts.get(entry) else 0 })
    .sorted_by(gap => (-gap.opens, gap.entry))
}

// A sentence that uses an entry, and the other unreached entries that keep it from teaching that
// one.
pub data Nearest { sentence: Int, is_approved: Bool, blockers: List<Int> }

// The distinct entries of a sentence that aren't reached.
fn unreached_in(sentence: Outline, reached: Set<Int>) -> List<Int> {
  claim every entry: Int {
    result.has(entry) == (sentence.entries.has(entry) and not reached.has(entry))
  }

  claim every entry in result { result.count_of(entry) == 1 }

  Set.of(sentence.entries.filter(entry => not reached.has(entry))).keys()
}

// `near` stands for this sentence, and names each of its blockers once.
spec fn describes(near: Nearest, sentence: Outline, reached: Set<Int>, entry: Int) -> Bool {
  near.sentence == sentence.id
    and near.is_approved == sentence.is_approved
    and sentence.entries.has(entry)
    and (every other in sentence.entries {
      other == entry or reached.has(other) or near.blockers.has(other)
    })
    and every other in near.blockers {
      other != entry
        and sentence.entries.has(other)
        and not reached.has(other)
        and near.blockers.count_of(other) == 1
    }
}

// For each of `wanted` that some sentence uses, the one with the fewest blockers.
fn nearest(wanted: Set<Int>, sentences: [Outline], reached: Set<Int>) -> Map<Int, Nearest> {
  claim every entry, near in result {
    any sentence in sentences { describes(near, sentence, reached, entry) }
  }

  claim every sentence in sentences {
    every entry in sentence.entries {
      if wanted.has(entry) and not reached.has(entry) {
        result.get(entry) is some(near)
          and near.blockers.size < unreached_in(sentence, reached).size
      }
    }
  }

  var found = Map<Int, Nearest>()
  for at, sentence in sentences {
    invariant every earlier in sentences[..at] {
      every entry in earlier.entries {
        if wanted.has(entry) and not reached.has(entry) {
          found.get(entry) is some(near)
            and near.blockers.size < unreached_in(earlier, reached).size
        }
      }
    }

    if not sentence.entries.any(entry => wanted.has(entry)) { continue }

    spec before = found
    unreached = unreached_in(sentence, reached)
    for done, entry in unreached {
      invariant every other, best in before {
        found.get(other) is some(near) and near.blockers.size <= best.blockers.size
      }

      invariant every other in unreached[..done] {
        if wanted.has(other) {
          found.get(other) is some(near) and near.blockers.size < unreached.size
        }
      }

      if not wanted.has(entry) { continue }
      if found.get(entry) is some(best) and best.blockers.size < unreached.size { continue }

      blockers = unreached.filter(other => other != entry)
      prove blockers.size < unreached.size
      found[entry] = Nearest { sentence: sentence.id, is_approved: sentence.is_approved, blockers }
    }
  }

  found
}

// What it would take to reach an entry: approving one sentence that's waiting, approving those that
// reach its blockers first, or writing one.
pub type Need = review | other_reviews | sentence

pub data Advice { gap: Gap, need: Need, nearest: Nearest? }

// The sentence is waiting for review, and once it's approved it will teach `entry` or put it in
// use.
spec fn awaits_review(sentence: Outline, starters: [Int], reached: Set<Int>, entry: Int) -> Bool {
  not sentence.is_approved
    and sentence.entries.has(entry)
    and (starters.has(entry)
      or every other in sentence.entries { other == entry or reached.has(other) })
}

spec fn is_dead_end_after_reviews(sentences: [Outline], starters: [Int], known: Set<Int>) -> Bool {
  every sentence in sentences {
    (every entry: Int {
      not teaches(Outline { ..sentence, is_approved: true }, known, entry)
    }) and every entry in sentence.entries { known.has(entry) or not starters.has(entry) }
  }
}

// Even with every waiting sentence approved, a learner could run out of lessons without `entry`.
spec fn outlasts_reviews(sentences: [Outline], starters: [Int], entry: Int) -> Bool {
  any known: Set<Int> {
    is_dead_end_after_reviews(sentences, starters, known) and not known.has(entry)
  }
}

proof fn one_review_reaches(sentences: [Outline], starters: [Int], reached: Set<Int>) {
  require are_unavoidable(sentences, starters, reached)

  claim every sentence in sentences {
    every entry: Int {
      if awaits_review(sentence, starters, reached, entry) {
        not outlasts_reviews(sentences, starters, entry)
      }
    }
  }

  // Approvals only add lessons, so a dead end after them is one now.
  prove every known: Set<Int> {
    if is_dead_end_after_reviews(sentences, starters, known) {
      is_dead_end(sentences, starters, known)
    }
  }
}

// What a beginner could reach if every waiting sentence were approved.
fn reachable_after_reviews(sentences: [Outline], starters: [Int]) -> Set<Int> {
  claim every entry: Int {
    result.has(entry) == not outlasts_reviews(sentences, starters, entry)
  }

  reachable(sentences.map(sentence => Outline { ..sentence, is_approved: true }), starters)
}

// Says what would close each of these gaps. `sentences` has those that are approved or waiting.
pub fn advise(
  shown: [Gap],
  sentences: [Outline],
  starters: [Int],
  reached: Set<Int>,
) -> List<Advice> {
  proved require is_dead_end(sentences, starters, reached),
    are_unavoidable(sentences, starters, reached)
  proved require every gap in shown { not reached.has(gap.entry) }

  claim result.size == shown.size and every i, advice in result { advice.gap == shown[i] }

  // Nobody writes a sentence when those that are waiting would do, or waits when they wouldn't.
  claim every advice in result {
    (advice.need == :sentence) == outlasts_reviews(sentences, starters, advice.gap.entry)
  }

  // It needs a review just when one approval would make it teachable, or put its starter in use.
  claim every advice in result {
    (advice.need == :review)
      == any sentence in sentences { awaits_review(sentence, starters, reached, advice.gap.entry) }
  }

  // A gap that needs a review names the sentence to approve.
  claim every advice in result {
    if advice.need == :review {
      advice.nearest is some(near) and any sentence in sentences {
        sentence.id == near.sentence
          and awaits_review(sentence, starters, reached, advice.gap.entry)
      }
    }
  }

  // The nearest sentence uses the entry, and its blockers are listed exactly.
  claim every advice in result {
    if advice.nearest is some(near) {
      any sentence in sentences { describes(near, sentence, reached, advice.gap.entry) }
    }
  }

  // If any sentence uses the entry there's a nearest, and none has fewer blockers.
  claim every advice in result {
    every sentence in sentences {
      if sentence.entries.has(advice.gap.entry) {
        advice.nearest is some(near) and near.blockers.size < unreached_in(sentence, reached).size
      }
    }
  }

  found = nearest(Set.of(shown.map(gap => gap.entry)), sentences, reached)
  after_reviews = reachable_after_reviews(sentences, starters)

  // A starter is only a gap while no approved sentence uses it, so its nearest is waiting.
  prove every gap in shown {
    every sentence in sentences {
      if starters.has(gap.entry) and sentence.entries.has(gap.entry) { not sentence.is_approved }
    }
  }

  prove every gap in shown {
    (found.get(gap.entry) is some(near) and (near.blockers.is_empty() or starters.has(gap.entry)))
      == any sentence in sentences { awaits_review(sentence, starters, reached, gap.entry) }
  }

  prove every gap in shown {
    if found.get(gap.entry) is some(near)
        and (near.blockers.is_empty() or starters.has(gap.entry)) {
      any sentence in sentences {
        sentence.id == near.sentence and awaits_review(sentence, starters, reached, gap.entry)
      }
    }
  }

  proof one_review_reaches(sentences, starters, reached)
  prove every gap in shown {
    if found.get(gap.entry) is some(near)
        and (near.blockers.is_empty() or starters.has(gap.entry)) {
      after_reviews.has(gap.entry)
    }
  }

  shown.map(gap => {
    need: Need = if found.get(gap.entry) is some(near)
        and (near.blockers.is_empty() or starters.has(gap.entry)) {
      :review
    } else if after_reviews.has(gap.entry) {
      :other_reviews
    } else {
      :sentence
    }

    Advice { gap, need, nearest: found.get(gap.entry) }
  })
}
