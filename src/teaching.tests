// Approved sentences, numbered from 0.
pub fn course(sentences: [List<Int>]) -> List<Outline> {
  List.filled_by(sentences.size, id => Outline { id, is_approved: true, entries: sentences[id] })
}

fn planned(sentences: [Outline], known: [Int]) -> (Int, Int, List<Int>)? {
  plan = try plan_lesson(sentences, Set.of(known))
  (plan.entry, plan.opens, plan.sentences.map(sentence => sentence.id))
}

test "there's no lesson without a sentence that has exactly one new entry" {
  expect planned([], []) is none
  expect planned(course([[], [1], [2, 3], [1, 2, 3]]), [1]) is none
  expect planned([Outline { id: 0, is_approved: false, entries: [2] }], []) is none
}

test "an entry that's repeated counts once" {
  expect planned(course([[2, 1, 2, 2]]), [1]) == (2, 1, [0])
}

test "the entry that opens the most reading comes first" {
  // 1 has more sentences of its own, but 2 leads on to 3, 4 and 5.
  sentences = course([[1], [1, 1], [2], [2, 3], [4, 2], [2, 5], [1, 6, 7]])
  expect planned(sentences, []) == (2, 4, [2])
  expect planned(sentences, [2]) == (1, 2, [0, 1])
}

test "an entry that no sentence can teach isn't picked, however much it would open" {
  expect planned(course([[1], [2, 3], [2, 4], [2, 5]]), []) == (1, 1, [0])
}

test "unapproved sentences don't count as reading, and a tie goes to the oldest entry" {
  pending = Outline { id: 9, is_approved: false, entries: [2, 3] }
  expect planned(course([[2], [1]]) + [pending], []) == (1, 1, [1])
}

test "a lesson has the five shortest sentences" {
  sentences = course([[1, 2, 1], [2, 1], [1, 1, 1, 2], [2], [1, 2], [2, 2, 2]])
  expect planned(sentences, [1]) == (2, 6, [3, 1, 4, 0, 5])
}
