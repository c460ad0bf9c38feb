// Splits Samoan text into words, and says when two words are spelled the same.
//
// Long vowels and glottal stops tell words apart: tama is a child and tamā a father, ai is a
// pronoun and ʻai is to eat. So a word's key keeps both marks, and only evens out how they're
// typed.
import unicode

const long_mark: Char = '\u{304}'  // the combining macron
const glottal_stop: Char = 'ʻ'

// Few keyboards have ʻ, so people type whichever of these they can.
fn is_glottal_stop(c: Char) -> Bool { c is 'ʻ' | 'ʼ' | '\'' | '‘' | '’' | '`' | '´' }

// This lists what isn't part of a word, and not what is, so that a mark which we don't recognize
// stays in its word and is never dropped.
fn is_punctuation(c: Char) -> Bool {
  claim if c == long_mark or is_glottal_stop(c) { not result }

  c is '.' | ',' | ';' | ':' | '!' | '?' | '…' | '-' | '–' | '—' | '/'
    or c is '"' | '“' | '”' | '«' | '»' | '(' | ')' | '[' | ']'
}

// Takes the characters of a word in Unicode's decomposed form, where ā is a and then the long mark.
fn fold(chars: [Char]) -> List<Char> {
  // No mark is dropped, added or moved.
  claim result.size == chars.size
  claim every i in 0..chars.size { (result[i] == long_mark) == (chars[i] == long_mark) }
  claim every i in 0..chars.size { (result[i] == glottal_stop) == is_glottal_stop(chars[i]) }

  chars.map(c => if is_glottal_stop(c) { glottal_stop } else { c.lower_ascii() })
}

fn key_of_word(word: Str) -> Text {
  var key = ""
  for c in fold(unicode.nfd(word).char_list()) { key.push_char(c) }
  key
}

// The key of any punctuation between two words. No word has this key.
pub const pause: Str = ","

// A pause only ever stands between two words.
pub spec fn has_inner_pauses(found: [Text]) -> Bool {
  every at, key in found {
    if key == pause { 0 < at < found.size - 1 and found[at - 1] != pause }
  }
}

// A word, or the pause between two. `from` and `to` are its bytes in the text.
pub data Token { key: Text, from: Size, to: Size }

// Returns the words of `text`, with one pause wherever there's punctuation between two of them.
pub fn tokens(text: Str) -> List<Token> {
  var found = List<Token>()
  for (from, to) in word_spans(text) {
    gap_from = found.last()?.to else from
    if text[gap_from..from].char_list().any(c => is_punctuation(c)) {
      found.push(Token { key: pause, from: gap_from, to: from })
    }

    found.push(Token { key: key_of_word(text[from..to]), from, to })
  }

  found
}

fn word_spans(text: Str) -> List<(Size, Size)> {
  var spans = List<(Size, Size)>(), from: Size = 0
  for (at, c) in unicode.char_indices(text) {
    if c.is_space() or is_punctuation(c) {
      if from < at { spans.push((from, at)) }
      from = at + c.utf8_size()
    }
  }

  if from < text.size { spans.push((from, text.size)) }
  spans
}

pub fn keys(text: Str) -> List<Text> { tokens(text).map(token => token.key) }

// Two texts are spelled the same if they have the same key. It's stored, so a change to how it's
// made needs a migration.
pub fn key(text: Str) -> Text { keys(text).join(" ") }

// The keys that `key` joined.
pub fn keys_in(joined: Str) -> List<Text> { joined.split(' ').map(part => copy part) }

// An invisible character would make two words that look the same differ.
pub fn is_visible(text: Str) -> Bool {
  text.char_list().all(c => unicode.category(c) != :control and not unicode.is_default_ignorable(c))
}

// Whether `text` is fit to be a headword or a sentence.
pub fn is_wording(text: Str) -> Bool { is_visible(text) and not word_spans(text).is_empty() }
