// Which texts a request may have. A field of one of these types is checked before its handler runs,
// and is refused with 400 and the type's message. Text that's already stored isn't checked again.
import unicode
import ./spelling

fn is_invisible(c: Char) -> Bool {
  unicode.category(c) == :control or unicode.is_default_ignorable(c)
}

// ## Free text

// U+2800 is the braille pattern with no dots.
fn looks_blank(text: Str) -> Bool {
  text.char_list().all(c => c.is_space() or is_invisible(c) or c == '\u{2800}')
}

fn is_free_text(text: Str, most: Int) -> Bool {
  text.char_count() <= most and not looks_blank(text)
}

// An account's.
pub type Name = Text where is_free_text(it, 100), "can't be blank, or over 100 characters"

pub type Meaning = Text where is_free_text(it, 200), "can't be blank, or over 200 characters"

// A translation, a reviewer's note or a starter's explanation.
pub type Prose = Text where is_free_text(it, 2000), "can't be blank, or over 2000 characters"

// ## Samoan

// It has a word, and no invisible character, which would make two words that look the same differ.
fn is_wording(text: Str) -> Bool {
  claim if spelling.keys(text) returns found { not result or not found.is_empty() }

  chars = text.char_list()
  not chars.any(c => is_invisible(c)) and not spelling.word_spans(chars).is_empty()
}

// These two are for looking text up.
pub type Headword = Text
  where it.char_count() <= 100 and is_wording(it),
    "needs a word, at most 100 characters, and none that are invisible"

pub type Samoan = Text
  where it.char_count() <= 1000 and is_wording(it),
    "needs a word, at most 1000 characters, and none that are invisible"

// These would be part of a word, though they look like a keyboard's hyphen or like nothing.
fn has_lookalike(text: Str) -> Bool {
  text.char_list().any(c => c is '\u{2010}' | '\u{2011}' | '\u{2800}')
}

// These two are for saving it. A type's message has to be a literal, so a test keeps theirs alike.
pub type NewHeadword = Headword
  where not has_lookalike(it),
    "type a keyboard's hyphen (-) for U+2010 or U+2011, and remove any U+2800"

pub type NewSamoan = Samoan
  where not has_lookalike(it),
    "type a keyboard's hyphen (-) for U+2010 or U+2011, and remove any U+2800"
