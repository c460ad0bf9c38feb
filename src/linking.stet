// Links a sentence's words to entries. A volunteer lists the entries in order, and their headwords
// have to spell the whole sentence, since a word with no entry would be new to a learner and never
// be counted. Sentences and headwords are both given by their `spelling.keys`.
import ./spelling { pause }

// The keys of a sentence that one link covers.
pub data Span { from: Size, to: Size } where from <= to

// `link` is a position in the list of headwords, and `at` is one in the sentence's keys.
pub type Mismatch = other_word(link: Size, at: Size) | extra_link(link: Size) | unlinked(at: Size)

// Returns the span of each headword.
pub fn link(sentence: [Text], headwords: [List<Text>]) -> List<Span> {
  // A link covers just the words of its entry, mark for mark.
  claim if succeeds {
    result.size == headwords.size and every i, span in result {
      span.to <= sentence.size and sentence[span.from..span.to] == headwords[i]
    }
  }

  // Every word is linked, and none twice.
  claim if succeeds {
    every at, key in sentence {
      key == pause or any span in result { span.from <= at < span.to }
    }
  }

  claim if succeeds {
    every j in 0..result.size {
      every i in 0..j { result[i].to <= result[j].from }
    }
  }

  var spans = List<Span>(), done: Size = 0
  for index, headword in headwords {
    invariant done <= sentence.size and every at in 0..done {
      sentence[at] == pause or any span in spans { span.from <= at < span.to }
    }

    from = if done < sentence.size and sentence[done] == pause { done + 1 } else { done }
    if from == sentence.size { fail Mismatch.extra_link(index) }

    to = from + headword.size
    if to > sentence.size or sentence[from..to] != headword {
      fail Mismatch.other_word(index, from)
    }

    spans.push(Span { from, to })
    done = to
  }

  if done < sentence.size { fail Mismatch.unlinked(done) }
  spans
}

// Whether several links together spell `phrase`, which should then have been one link. A phrase
// that's inside a longer one, or that overlaps another, isn't split by a link to that other.
pub fn splits(sentence: [Text], spans: [Span], phrase: [Text]) -> Bool {
  claim result == any first in spans {
    any last in spans {
      first.to < last.to <= sentence.size and sentence[first.from..last.to] == phrase
    }
  }

  spans.any(first => {
    to = first.from + phrase.size
    first.to < to <= sentence.size
      and sentence[first.from..to] == phrase
      and spans.any(last => last.to == to)
  })
}
