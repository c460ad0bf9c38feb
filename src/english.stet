// Says when two meanings, or two translations, read the same. These keys aren't stored.
import unicode
import ./spelling

// Case, spacing and invisible characters make no difference, and nor does how a mark is typed.
pub fn key(text: Str) -> Text {
  shown = unicode.lower(text)
    .char_list()
    .filter(c => not unicode.is_default_ignorable(c))
    .map(c => if c.is_space() { ' ' } else { c })
  spelling.key_of_word(shown).words().list().join(" ")
}

pub fn is_same(a: Str, b: Str) -> Bool { key(a) == key(b) }

// The key of each word. They end where a Samoan sentence's do, and one that's all invisible is no
// word.
pub fn words(text: Str) -> Set<Text> {
  chars = text.char_list()
  found = spelling.word_spans(chars).map(((from, to)) => key(Text.from_chars(chars[from..to])))
  Set.of(found.filter(word => not word.is_empty()))
}
