import ./testing/outlines { Chosen, Drawn, course, drawn_course, none_or }

expect reachable([], []).is_empty()
expect reachable(course([[3, 2, 1], [1, 1], [2, 1]]), []).keys() == [1, 2, 3]

test "entries that only appear together are never reached" {
  expect reachable(course([[1], [1, 2, 3], [3, 2], [2, 4]]), []).keys() == [1]
}

test "an unapproved sentence reaches nothing" {
  pending = Outline { id: 9, is_approved: false, entries: [1] }
  expect reachable(course([[1, 2]]) + [pending], []).is_empty()
}

test "a starter is reached while an approved sentence uses it, and leads on" {
  pending = Outline { id: 9, is_approved: false, entries: [6, 7] }
  expect reachable(course([[1, 2], [2, 3], [1, 4, 5]]) + [pending], [8, 6, 1]).keys() == [1, 2, 3]
}

test "a beginner who takes every lesson learns just what's reachable" (
  drawn: List<Drawn>,
  chosen: Chosen,
  hard: Chosen,
) {
  (sentences, starters) = (drawn_course(drawn), none_or(chosen))
  put_off = Set.of(none_or(hard))
  var known = Set<Int>()
  while teaching.plan_lesson(sentences, starters, known, put_off) is some(plan) {
    expect known.add(plan.entry)
  }

  expect known == reachable(sentences, starters)
}
