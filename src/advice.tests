import ./testing/outlines { Chosen, Drawn, course, drawn_course, none_or }

test "gaps come in order of the reading that they'd open" {
  sentences = course([[1], [1, 2, 3], [3, 4], [2, 4, 5]])
  found = gaps([6, 5, 4, 3, 2, 1], sentences, reachable(sentences, []))
  expect found.map(gap => (gap.entry, gap.opens)) == [(3, 2), (2, 1), (4, 1), (5, 0), (6, 0)]
}

test "the nearest sentence is the first with the fewest blockers" {
  sentences = course([[2, 3, 4], [1, 2, 3, 3], [2, 4], [4, 5]])
  found = nearest(Set.of([2, 6]), sentences, Set.of([1]))
  expect found == Map.of_pairs([(2, Nearest { sentence: 1, is_approved: true, blockers: [3] })])
}

test "approving the sentence that a gap waits for closes it" (drawn: List<Drawn>, chosen: Chosen) {
  (sentences, starters) = (drawn_course(drawn), none_or(chosen))
  reached = reachable(sentences, starters)
  for advice in advise(
    gaps(List.filled_by(8, i => i), sentences, reached),
    sentences,
    starters,
    reached,
  ) {
    if advice.need == :review and advice.nearest is some(near) {
      var reviewed = copy sentences
      reviewed[near.sentence].is_approved = true
      expect reachable(reviewed, starters).has(advice.gap.entry)
    }
  }
}

test "a sentence is asked for just when approving all that wait leaves the gap" (
  drawn: List<Drawn>,
  chosen: Chosen,
) {
  (sentences, starters) = (drawn_course(drawn), none_or(chosen))
  reviewed = drawn_course(drawn.map(((_, a, b, c)) => (true, a, b, c)))
  var known = Set<Int>()
  while teaching.plan_lesson(reviewed, starters, known, Set()) is some(plan) {
    expect known.add(plan.entry)
  }

  reached = reachable(sentences, starters)
  for advice in advise(
    gaps(List.filled_by(8, i => i), sentences, reached),
    sentences,
    starters,
    reached,
  ) {
    expect (advice.need == :sentence) == not known.has(advice.gap.entry)
  }
}
