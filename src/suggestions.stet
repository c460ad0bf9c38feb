// Works out which entries would be worth making starters.
import ./reach { are_reachable }
import ./teaching { Outline, leads_by_uses, uses_of }

pub data Suggestion { entry: Int, uses: Int, reaches: Int }

const most_suggestions = 20

// The starters, once these suggestions have been taken too.
spec fn taking(starters: [Int], taken: [Suggestion]) -> [Int] {
  starters + taken.map(suggestion => suggestion.entry)
}

// With these starters, it's the gap with the most uses, or the oldest of several.
spec fn is_next(sentences: [Outline], starters: [Int], next: Suggestion) -> Bool {
  next.uses == uses_of(sentences, next.entry) and next.uses > 0 and every reached: Set<Int> {
    if are_reachable(sentences, starters, reached) {
      not reached.has(next.entry) and every other: Int {
        reached.has(other) or leads_by_uses(sentences, next.entry, other)
      }
    }
  }
}

// Taking these suggestions opens no gap, and closes as many as their `reaches` add up to.
spec fn add_up(sentences: [Outline], starters: [Int], taken: [Suggestion]) -> Bool {
  every before: Set<Int> {
    every after: Set<Int> {
      if are_reachable(sentences, starters, before)
          and are_reachable(sentences, taking(starters, taken), after) {
        after.has_all(before) and after.size == before.size + taken.sum(each => each.reaches)
      }
    }
  }
}

proof fn only_one_reach(sentences: [Outline], starters: [Int], reached: Set<Int>) {
  require are_reachable(sentences, starters, reached)

  claim every other: Set<Int> {
    if are_reachable(sentences, starters, other) { other == reached and other.size == reached.size }
  }
}

// Each is picked and counted as if those before it were starters.
pub fn suggest(sentences: [Outline], starters: [Int]) -> List<Suggestion> {
  claim every i, next in result { is_next(sentences, taking(starters, result[..i]), next) }
  claim every few in 0..=result.size { add_up(sentences, starters, result[..few]) }

  // It only stops short when no gap that's left has any uses.
  claim result.size <= 20
  claim result.size == 20 or every reached: Set<Int> {
    if are_reachable(sentences, taking(starters, result), reached) {
      every entry: Int { reached.has(entry) or uses_of(sentences, entry) == 0 }
    }
  }

  uses = teaching.count_uses(sentences)
  users = reach.index_by_entry(sentences)
  var reached = reach.reachable(sentences, starters)
  spec first = reached
  proof only_one_reach(sentences, starters, first)
  var found = List<Suggestion>()
  while found.size < most_suggestions {
    invariant are_reachable(sentences, taking(starters, found), reached)
    invariant reached.has_all(first)
      and reached.size == first.size + found.sum(each => each.reaches)
    invariant every i, next in found { is_next(sentences, taking(starters, found[..i]), next) }
    invariant every few in 0..=found.size { add_up(sentences, starters, found[..few]) }

    spec earlier = found
    spec before = reached
    proof only_one_reach(sentences, taking(starters, found), reached)
    gaps = uses.keys().filter(each => not reached.has(each))
    entry = gaps.min_by(each => (-uses[each], each)) else break

    size_before = reached.size
    _ = reached.add(entry)
    reach.follow_sentences(edit reached, sentences, users, users[entry])
    found.push(Suggestion { entry, uses: uses[entry], reaches: reached.size - size_before })

    prove found[..earlier.size] == earlier
    prove is_next(sentences, taking(starters, earlier), found[earlier.size])
    prove taking(starters, found) == taking(starters, earlier) + [entry]
    prove are_reachable(sentences, taking(starters, found), reached)
    proof only_one_reach(sentences, taking(starters, found), reached)
    prove add_up(sentences, starters, found)
  }

  found
}
