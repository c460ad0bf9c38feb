// Splits Samoan text into words, and says when two words are spelled the same.
//
// Long vowels and glottal stops tell words apart: tama is a child and tamā a father, ai is a
// pronoun and ʻai is to eat. So a word's key keeps both marks, and only evens out how they're
// typed.
import unicode

const long_mark: Char = '\u{304}'  // the combining macron
const glottal_stop: Char = 'ʻ'

// Few keyboards have ʻ, so people type whichever of these they can.
fn is_glottal_stop(c: Char) -> Bool { c is 'ʻ' | 'ʼ' | '\'' | '‘' | '’' | '`' | '´' }

// This lists what isn't part of a word, and not what is, so that a mark which we don't recognize
// stays in its word and is never dropped.
fn is_punctuation(c: Char) -> Bool {
  claim if c == long_mark or is_glottal_stop(c) { not result }

  c is '.' | ',' | ';' | ':' | '!' | '?' | '…' | '-' | '–' | '—' | '/'
    or c is '"' | '“' | '”' | '«' | '»' | '(' | ')' | '[' | ']'
}

// Whether `c` ends a word.
fn is_break(c: Char) -> Bool {
  claim if c == long_mark or is_glottal_stop(c) { not result }
  claim if c is 'ā' | 'ē' | 'ī' | 'ō' | 'ū' | 'Ā' | 'Ē' | 'Ī' | 'Ō' | 'Ū' { not result }
  claim if c is 'a'..='z' | 'A'..='Z' { not result }

  c.is_space() or is_punctuation(c)
}

// A word in Unicode's decomposed form, where ā is a and then the long mark.
fn decomposed(word: [Char]) -> List<Char> { unicode.nfd(Text.from_chars(word)).char_list() }

// Two decomposed words have the same letters and marks in the same places, however they're typed.
spec fn is_same_word(a: [Char], b: [Char]) -> Bool {
  a.size == b.size and every i in 0..a.size {
    (a[i] == long_mark) == (b[i] == long_mark)
      and is_glottal_stop(a[i]) == is_glottal_stop(b[i])
      and (is_glottal_stop(a[i]) or a[i].lower_ascii() == b[i].lower_ascii())
  }
}

// Takes the characters of a decomposed word.
fn fold(chars: [Char]) -> List<Char> {
  // No mark is dropped, added or moved.
  claim result.size == chars.size
  claim every i in 0..chars.size { (result[i] == long_mark) == (chars[i] == long_mark) }
  claim every i in 0..chars.size { (result[i] == glottal_stop) == is_glottal_stop(chars[i]) }

  chars.map(c => if is_glottal_stop(c) { glottal_stop } else { c.lower_ascii() })
}

pub fn key_of_word(word: [Char]) -> Text {
  claim result.char_list() == fold(decomposed(word))

  Text.from_chars(fold(decomposed(word)))
}

// Words that differ by a mark never share a key, and how a mark was typed doesn't matter.
pub proof fn marks_tell_words_apart(a: [Char], b: [Char]) {
  claim (key_of_word(a) == key_of_word(b)) == is_same_word(decomposed(a), decomposed(b))
}

// The key of any punctuation between two words. No word has this key.
pub const pause: Str = ","

// A pause only ever stands between two words.
pub spec fn has_inner_pauses(found: [Text]) -> Bool {
  every at, key in found {
    if key == pause { 0 < at < found.size - 1 and found[at - 1] != pause }
  }
}

// It can be told from its neighbors once they're joined with spaces.
spec fn is_joinable(key: [u8]) -> Bool { key.size > 0 and not key.has(' ') }

// `from..to` is the whole of one word.
spec fn is_word(chars: [Char], from: Int, to: Int) -> Bool {
  0 <= from < to <= chars.size
    and (from == 0 or is_break(chars[from - 1]))
    and (to == chars.size or is_break(chars[to]))
    and every at in from..to { not is_break(chars[at]) }
}

// A word, or the pause between two. `from` and `to` count the characters of the text.
pub data Token { key: Text, from: Size, to: Size }

// Returns the words of `text`, with one pause wherever there's punctuation between two of them.
pub fn tokens(text: Str) -> List<Token> {
  // Each letter and mark is in a word, and each word is whole and has its own key.
  claim every at, c in text.char_list() {
    is_break(c) or any token in result { token.key != pause and token.from <= at < token.to }
  }

  claim every token in result {
    token.key == pause
      or (is_word(text.char_list(), token.from, token.to)
        and token.key == key_of_word(text.char_list()[token.from..token.to]))
  }

  claim every token in result {
    token.from < token.to <= text.char_list().size and is_joinable(token.key)
  }

  claim every i in 1..result.size { result[i - 1].to <= result[i].from }
  claim has_inner_pauses(result.map(token => token.key))

  // Two words have a pause between them just when there's punctuation there.
  claim every i in 1..result.size {
    if result[i - 1].key == pause or result[i].key == pause {
      result[i - 1].to == result[i].from
    } else {
      every at in result[i - 1].to..result[i].from { not is_punctuation(text.char_list()[at]) }
    }
  }

  claim every token in result {
    token.key != pause or any at in token.from..token.to { is_punctuation(text.char_list()[at]) }
  }

  chars = text.char_list()
  spans = word_spans(chars)
  var found = List<Token>()
  for done, (from, to) in spans {
    invariant every span in spans[..done] {
      any token in found {
        token.key != pause and token.from == span.0 and token.to == span.1
      }
    }

    gap_from = found.last()?.to else from
    if chars[gap_from..from].any(c => is_punctuation(c)) {
      found.push(Token { key: pause, from: gap_from, to: from })
    }

    // A proof can't see into Unicode's tables, so a test tries this on every character.
    word = key_of_word(chars[from..to])
    if word.is_empty() or word.has(' ') or word == pause {
      panic("no word decomposes to nothing, a space or a comma")
    }

    found.push(Token { key: word, from, to })
  }

  found
}

// Where each word begins and ends.
pub fn word_spans(chars: [Char]) -> List<(Size, Size)> {
  claim every span in result { is_word(chars, span.0, span.1) }
  claim every i in 1..result.size { result[i - 1].1 < result[i].0 }
  claim every at, c in chars {
    is_break(c) or any span in result { span.0 <= at < span.1 }
  }

  var spans = List<(Size, Size)>(), from: Size = 0
  for at, c in chars {
    invariant from <= at and (from == 0 or is_break(chars[from - 1]))
    invariant every i in from..at { not is_break(chars[i]) }
    invariant every span in spans { span.1 < from }
    invariant every i in 0..from {
      is_break(chars[i]) or any span in spans { span.0 <= i < span.1 }
    }

    if is_break(c) {
      if from < at { spans.push((from, at)) }
      from = at + 1
    }
  }

  if from < chars.size { spans.push((from, chars.size)) }
  spans
}

pub fn keys(text: Str) -> List<Text> {
  claim has_inner_pauses(result) and every each in result { is_joinable(each) }

  tokens(text).map(token => token.key)
}

// Two texts are spelled the same if they have the same key. It's stored, so a change to how it's
// made needs a migration, which also has to change `key_of` in database.stet.
pub fn key(text: Str) -> Text {
  // Joining loses nothing.
  claim if keys(text).is_empty() {
    result.is_empty()
  } else {
    not result.is_empty() and result.parts(' ') == keys(text)
  }

  keys(text).join(" ")
}

// The keys that `key` joined.
pub fn keys_in(joined: Str) -> List<Text> {
  claim result == joined.parts(' ')

  joined.split(' ').map(part => copy part)
}

// The word that a token stands for, decomposed.
fn Token.word_in(self, text: Str) -> List<Char> { decomposed(text.char_list()[@from..@to]) }

// Rule 4, from the texts as they're typed to the keys that are stored: two texts share a key just
// when they have the same words, mark for mark, and the same pauses.
pub fn marks_tell_texts_apart(a: Str, b: Str) -> ProofOnly<Bool> {
  claim result

  (first, second) = (tokens(a), tokens(b))
  is_same_key = key(a) == key(b)
  prove is_same_key == (keys(a) == keys(b))

  // Equal keys are equal token by token, which leaves just a pair of words to compare.
  prove is_same_key
    == (first.size == second.size and every i in 0..first.size { first[i].key == second[i].key })
  prove every i in 0..min(first.size, second.size) {
    if first[i].key != pause and second[i].key != pause {
      (first[i].key == second[i].key) == is_same_word(first[i].word_in(a), second[i].word_in(b))
    }
  } by {
    marks_tell_words_apart(
      a.char_list()[first[i].from..first[i].to],
      b.char_list()[second[i].from..second[i].to],
    )
  }

  proof_only(
    is_same_key
      == (first.size == second.size and every i in 0..first.size {
        (first[i].key == pause) == (second[i].key == pause)
          and (first[i].key == pause or is_same_word(first[i].word_in(a), second[i].word_in(b)))
      })
  )
}
