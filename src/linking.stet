// Links a sentence's words to entries. A volunteer lists the entries in order, and their headwords
// have to spell the whole sentence, since a word with no entry would be new to a learner and never
// be counted. Sentences and headwords are both given by their `spelling.keys`.
import ./spelling { has_inner_pauses, pause }

// The keys of a sentence that one link covers.
pub data Span { from: Size, to: Size } where from <= to

// `link` is a position in the list of headwords, and `at` is one in the sentence's keys.
pub type Mismatch = other_word(link: Size, at: Size) | extra_link(link: Size) | unlinked(at: Size)

// Each headword has a span that spells it, they're in order, and they leave out only pauses.
spec fn fit(spans: [Span], sentence: [Text], headwords: [List<Text>]) -> Bool {
  spans.size == headwords.size
    and (every i, span in spans {
      span.to <= sentence.size and sentence[span.from..span.to] == headwords[i]
    })
    and (every j in 0..spans.size {
      every i in 0..j { spans[i].to <= spans[j].from }
    })
    and every at, key in sentence {
      key == pause or any span in spans { span.from <= at < span.to }
    }
}

// These are shaped like the keys of a sentence and of its headwords.
spec fn are_keys(sentence: [Text], headwords: [List<Text>]) -> Bool {
  has_inner_pauses(sentence)
    and every headword in headwords { not headword.is_empty() and has_inner_pauses(headword) }
}

// Returns the span of each headword.
pub fn link(sentence: [Text], headwords: [List<Text>]) -> List<Span> {
  // A link covers just the words of its entry, mark for mark.
  claim if succeeds {
    result.size == headwords.size and every i, span in result {
      span.to <= sentence.size and sentence[span.from..span.to] == headwords[i]
    }
  }

  // Every word is linked, and none twice.
  claim if succeeds {
    every at, key in sentence {
      key == pause or any span in result { span.from <= at < span.to }
    }
  }

  claim if succeeds {
    every j in 0..result.size {
      every i in 0..j { result[i].to <= result[j].from }
    }
  }

  // Links are only refused if there's no way at all to fit them.
  claim if are_keys(sentence, headwords) {
    every right: List<Span> {
      if fit(right, sentence, headwords) { succeeds }
    }
  }

  var spans = List<Span>(), done: Size = 0
  for index, headword in headwords {
    invariant done <= sentence.size and every at in 0..done {
      sentence[at] == pause or any span in spans { span.from <= at < span.to }
    }

    // Any spans that fit have to be the ones that were found so far.
    invariant every right: List<Span> {
      if are_keys(sentence, headwords) and fit(right, sentence, headwords) {
        done == end_of(right, index)
      }
    }

    from = if done < sentence.size and sentence[done] == pause { done + 1 } else { done }
    if from == sentence.size { fail Mismatch.extra_link(index) }

    to = from + headword.size
    if to > sentence.size or sentence[from..to] != headword {
      fail Mismatch.other_word(index, from)
    }

    spans.push(Span { from, to })
    done = to
  }

  if done < sentence.size { fail Mismatch.unlinked(done) }
  spans
}

// Where the first `count` spans end.
spec fn end_of(spans: [Span], count: Int) -> Int {
  if 0 < count <= spans.size { spans[count - 1].to } else { 0 }
}

// Whether several links together spell `phrase`, which should then have been one link. A phrase
// that's inside a longer one, or that overlaps another, isn't split by a link to that other.
pub fn splits(sentence: [Text], spans: [Span], phrase: [Text]) -> Bool {
  claim result == any first in spans {
    any last in spans {
      first.to < last.to <= sentence.size and sentence[first.from..last.to] == phrase
    }
  }

  spans.any(first => {
    to = first.from + phrase.size
    first.to < to <= sentence.size
      and sentence[first.from..to] == phrase
      and spans.any(last => last.to == to)
  })
}
