import ./advice
import ./testing/outlines { Chosen, Drawn, course, drawn_course, none_or }

fn suggested(sentences: [Outline], starters: [Int]) -> List<(Int, Int, Int)> {
  suggest(sentences, starters).map(each => (each.entry, each.uses, each.reaches))
}

expect suggested([], []).is_empty()

test "the most used gap comes first, however little it reaches, and a tie goes to the oldest" {
  sentences = course([[1], [1, 1], [1, 7, 3, 4], [7, 6, 5], [9, 8, 8]])
  expect suggested(sentences, []) == [(7, 2, 1), (3, 1, 2), (5, 1, 2), (8, 1, 2)]
  expect suggested(sentences, [4, 9]) == [(7, 2, 2), (5, 1, 2)]
}

test "a sentence that's waiting gives no uses, and reaches nothing" {
  pending = Outline { id: 9, is_approved: false, entries: [1, 3] }
  expect suggested(course([[1, 2]]) + [pending], []) == [(1, 1, 2)]
}

test "there are at most 20 suggestions" {
  pairs = each(19, 20, 21)
  sentences = course(List.filled_by(pairs, i => [2 * i, 2 * i + 1]))
  expect suggested(sentences, []) == List.filled_by(min(pairs, 20), i => (2 * i, 1, 2))
}

test "taking the first few suggestions closes as many gaps as they reach" (
  drawn: List<Drawn>,
  chosen: Chosen,
) {
  (sentences, dictionary) = (drawn_course(drawn), List.filled_by(8, i => i))
  var starters = none_or(chosen)
  var left = advice.gaps(dictionary, sentences, reach.reachable(sentences, starters)).size
  for suggestion in suggest(sentences, starters) {
    starters.push(suggestion.entry)
    left -= suggestion.reaches
    expect advice.gaps(dictionary, sentences, reach.reachable(sentences, starters)).size == left
  }
}
