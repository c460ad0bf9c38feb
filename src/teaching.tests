import ./testing/outlines { course }

fn planned(
  sentences: [Outline],
  known: [Int],
  starters: [Int] = [],
  put_off: [Int] = [],
) -> (Int, Int, List<Int>)? {
  plan = try plan_lesson(sentences, starters, Set.of(known), Set.of(put_off))
  (plan.entry, plan.opens, plan.sentences.map(sentence => sentence.id))
}

test "there's no lesson without a sentence that has exactly one new entry" {
  expect planned([], []) is none
  expect planned(course([[], [1], [2, 3], [1, 2, 3]]), [1]) is none
  expect planned([Outline { id: 0, is_approved: false, entries: [2] }], []) is none
}

test "an entry that's repeated counts once" {
  expect planned(course([[2, 1, 2, 2]]), [1]) == (2, 1, [0])
}

test "the entry that opens the most reading comes first" {
  // 1 has more sentences of its own, but 2 leads on to 3, 4 and 5.
  sentences = course([[1], [1, 1], [2], [2, 3], [4, 2], [2, 5], [1, 6, 7]])
  expect planned(sentences, []) == (2, 4, [2])
  expect planned(sentences, [2]) == (1, 2, [0, 1])
}

test "an entry that no sentence can teach isn't picked, however much it would open" {
  expect planned(course([[1], [2, 3], [2, 4], [2, 5]]), []) == (1, 1, [0])
}

test "unapproved sentences don't count as reading, and a tie goes to the oldest entry" {
  pending = Outline { id: 9, is_approved: false, entries: [2, 3] }
  expect planned(course([[2], [1]]) + [pending], []) == (1, 1, [1])
}

test "a lesson has the five shortest sentences" {
  sentences = course([[1, 2, 1], [2, 1], [1, 1, 1, 2], [2], [1, 2], [2, 2, 2]])
  expect planned(sentences, [1]) == (2, 6, [3, 1, 4, 0, 5])
}

test "a sentence comes before a starter, however much that would open" {
  sentences = course([[1], [2, 3], [2, 4], [2, 5]])
  expect planned(sentences, [], starters: [2]) == (1, 1, [0])
  expect planned(sentences, [1], starters: [2]) == (2, 3, [])
}

test "starters are introduced by what they open, then by their uses, then by age" {
  // 5 opens a sentence. 4 has two uses, and 3 has one, however often it's repeated there.
  sentences = course([[5, 9], [4, 7, 8], [4, 8, 7], [3, 3, 3, 10, 11], [2, 12, 13]])
  expect planned(sentences, [], starters: [3, 2, 4, 5]) == (5, 1, [])
  expect planned(sentences, [], starters: [3, 2, 4]) == (4, 0, [])
  expect planned(sentences, [], starters: [3, 2]) == (2, 0, [])
}

test "nobody is introduced to a starter that they know, or that no approved sentence uses" {
  pending = Outline { id: 9, is_approved: false, entries: [4, 5] }
  expect planned(course([[1, 2, 3]]) + [pending], [1], starters: [1, 4, 6]) is none
}

test "putting off an entry gives the next in the usual order, with its usual lesson" {
  // 4 opens three sentences and 3 opens two, one of which they share. 1 and 2 tie.
  sentences = course([[2], [1], [3], [4], [3, 4], [4, 5]])
  expect planned(sentences, [], put_off: [3]) == (4, 3, [3])
  expect planned(sentences, [], put_off: [4]) == (3, 2, [2])
  expect planned(sentences, [], put_off: [4, 3]) == (1, 1, [1])
  expect planned(sentences, [], put_off: [4, 3, 1]) == (2, 1, [0])
}

test "putting off a starter gives the next in the usual order" {
  sentences = course([[5, 9], [4, 7, 8], [4, 8, 7], [3, 10, 11], [2, 12, 13]])
  starters = [3, 2, 4, 5]
  expect planned(sentences, [], starters, put_off: [5]) == (4, 0, [])
  expect planned(sentences, [], starters, put_off: [5, 4]) == (2, 0, [])
}

test "putting off all that sentences can teach gives the usual lesson, even if a starter waits" {
  sentences = course([[1], [2], [2, 3], [4, 5]])
  expect planned(sentences, [], starters: [], put_off: [1, 2]) == (2, 2, [1])
  expect planned(sentences, [], starters: [4], put_off: [1, 2]) == (2, 2, [1])
}

test "putting off every starter that's left gives the usual introduction" {
  // 6 isn't in use, and 7 is known.
  sentences = course([[1, 2, 3, 7], [4, 5]])
  expect planned(sentences, [7], starters: [1, 4, 6, 7], put_off: [1, 4]) == (4, 1, [])
}
