import ./teaching { course }

expect reachable([]).is_empty()
expect reachable(course([[3, 2, 1], [1, 1], [2, 1]])).keys() == [1, 2, 3]

test "entries that only appear together are never reached" {
  expect reachable(course([[1], [1, 2, 3], [3, 2], [2, 4]])).keys() == [1]
}

test "an unapproved sentence reaches nothing" {
  pending = Outline { id: 9, is_approved: false, entries: [1] }
  expect reachable(course([[1, 2]]) + [pending]).is_empty()
}

test "gaps come in order of the reading that they'd open" {
  sentences = course([[1], [1, 2, 3], [3, 4], [2, 4, 5]])
  found = gaps([6, 5, 4, 3, 2, 1], sentences, reachable(sentences))
  expect found.map(gap => (gap.entry, gap.opens)) == [(3, 2), (2, 1), (4, 1), (5, 0), (6, 0)]
}

test "the nearest sentence is the first with the fewest blockers" {
  sentences = course([[2, 3, 4], [1, 2, 3, 3], [2, 4], [4, 5]])
  found = nearest(Set.of([2, 6]), sentences, Set.of([1]))
  expect found == Map.of_pairs([(2, Nearest { sentence: 1, is_approved: true, blockers: [3] })])
}

type SmallEntry = Int where 0 <= it < 8

type Drawn = (Bool, SmallEntry, SmallEntry?, SmallEntry?)

fn outlines(drawn: [Drawn]) -> List<Outline> {
  List.filled_by(drawn.size, id => {
    (is_approved, a, b, c) = drawn[id]
    Outline { id, is_approved, entries: [a, b else a, c else a] }
  })
}

test "a beginner who takes every lesson learns just what's reachable" (drawn: List<Drawn>) {
  sentences = outlines(drawn)
  var known = Set<Int>()
  while teaching.plan_lesson(sentences, [], known) is some(plan) { expect known.add(plan.entry) }
  expect known == reachable(sentences)
}

test "approving the sentence that a gap waits for closes it" (drawn: List<Drawn>) {
  sentences = outlines(drawn)
  reached = reachable(sentences)
  for advice in advise(gaps(List.filled_by(8, i => i), sentences, reached), sentences, reached) {
    if advice.need == :review and advice.nearest is some(near) {
      var reviewed = copy sentences
      reviewed[near.sentence].is_approved = true
      expect reachable(reviewed).has(advice.gap.entry)
    }
  }
}

test "a sentence is asked for just when approving all that wait leaves the gap" (
  drawn: List<Drawn>,
) {
  sentences = outlines(drawn)
  reviewed = outlines(drawn.map(((_, a, b, c)) => (true, a, b, c)))
  var known = Set<Int>()
  while teaching.plan_lesson(reviewed, [], known) is some(plan) { expect known.add(plan.entry) }

  reached = reachable(sentences)
  for advice in advise(gaps(List.filled_by(8, i => i), sentences, reached), sentences, reached) {
    expect (advice.need == :sentence) == not known.has(advice.gap.entry)
  }
}
