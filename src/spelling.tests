expect keys("ʻUa sau le teine.") == ["ʻua", "sau", "le", "teine"]
expect keys(`  "Ioe," - (sau)!  `) == ["ioe", ",", "sau"]
expect keys("le\u{a0}fale") == ["le", "fale"]
expect keys("?!").is_empty()

test "words that differ by a mark have different keys" {
  words = ["tama", "tamā", "tāma", "ai", "ʻai", "aʻi", "ʻaʻi", "āi", "aiʻ", "sau", "saʻu", "saū"]
  expect Set.of(words.map(word => key(word))).size == words.size
}

test "a mark at the edge of a word stays with that word" {
  texts = ["a a", "aʻ a", "a ʻa", "a ʻ a", "aʻa", "ā a", "a \u{304}a", "a, ʻa", "aʻ, a"]
  expect Set.of(texts.map(text => key(text))).size == texts.size
  expect texts.all(text => keys_in(key(text)) == keys(text))
}

test "case, and how a mark was typed, don't matter" {
  expect key(each("TAMĀ", "Tama\u{304}", "TAMA\u{304}")) == key("tamā")
  expect key(each("'ai", "‘ai", "’Ai", "ʼai", "`ai", "´ai")) == key("ʻai")
}

test "a mark that we don't recognize still keeps a word apart" {
  expect key(each("ʽai", "′ai", "‛ai", "ꞌai", "a¯i", "âi", "ái")) != key("ai")
}

test "each long vowel decomposes to its vowel and the long mark" {
  expect Text.from_chars(decomposed("āēīōūĀĒĪŌŪ".char_list()))
    == "aeiouAEIOU".char_list().map(vowel => "{vowel}{long_mark}").join("")
}

test "no character of a word decomposes to nothing, a space or a comma" {
  set_time_limit(120s)
  for code in 0..0x11_0000 {
    c = Char.of(u32(code)) else continue
    if is_break(c) { continue }

    parts = decomposed([c])
    expect not parts.is_empty() and not parts.has(' ') and not parts.has(',')
  }
}

test "a token points at its word as it was typed" {
  text = "‘O le TAMĀ, ‘ea?"
  expect tokens(text).map(token => Text.from_chars(text.char_list()[token.from..token.to]))
    == ["‘O", "le", "TAMĀ", ", ", "‘ea"]
}

table Sound | plain: Str | other: Str {
  short_a   | "a"        | "A"
  long_a    | "ā"        | "A\u{304}"
  short_o   | "o"        | "O"
  long_o    | "ō"        | "Ō"
  glottal   | "ʻ"        | "'"
  t         | "t"        | "T"
}

test "two words have the same key just when they have the same sounds" (
  before: List<Sound>,
  one: Sound?,
  another: Sound?,
  after: List<Sound>,
) {
  first =
    before.map(s => s.plain).join("") + (one?.plain else "") + after.map(s => s.other).join("")
  second =
    before.map(s => s.other).join("") + (another?.other else "") + after.map(s => s.plain).join("")
  expect (key(first) == key(second)) == (one == another)
}

test "any text splits into words, with a pause only between two" (text: Text) {
  found = keys(text)
  expect found.all(word => not word.is_empty() and not word.has(' '))
  expect found.first() != some(pause) and found.last() != some(pause)
}
