fn linked(text: Str, headwords: [Str]) -> List<Span> {
  link(spelling.keys(text), headwords.map(headword => spelling.keys(headword)))
}

fn is_split(text: Str, headwords: [Str], phrase: Str) -> Bool {
  splits(spelling.keys(text), linked(text, headwords), spelling.keys(phrase))
}

test "a phrase is one link, and punctuation needs none" {
  expect linked("Ioe, le fale 'aiga!", ["ioe", "le", "fale ʻaiga"])
    == [Span { from: 0, to: 1 }, Span { from: 2, to: 3 }, Span { from: 3, to: 5 }]
}

expect linked("le tamā", ["le", "tama"]) fails :other_word(1, 1)
expect linked("ʻai", ["ai"]) fails :other_word(0, 0)
expect linked("le tama", ["tama", "le"]) fails :other_word(0, 0)
expect linked("le tama", ["le"]) fails :unlinked(1)
expect linked("le tama", ["le", "tama", "le"]) fails :extra_link(2)
expect linked("le fale", ["le", "fale ʻaiga"]) fails :other_word(1, 1)

test "a phrase only spans punctuation if its headword does" {
  expect linked("fale. ʻAiga", ["fale ʻaiga"]) fails :other_word(0, 0)
  expect not is_split("fale. ʻAiga", ["fale", "ʻaiga"], "fale ʻaiga")
  expect linked("faʻa-Sāmoa", ["faʻa-Sāmoa"]).size == 1
}

test "a phrase is split by links to its parts, and not by one that overlaps it" {
  expect is_split("le fale ʻaiga", ["le", "fale", "ʻaiga"], "fale ʻaiga")
  expect is_split("le fale ʻaiga", ["le", "fale ʻaiga"], "le fale ʻaiga")
  expect not is_split("le fale ʻaiga", ["le", "fale ʻaiga"], "fale ʻaiga")
  expect not is_split("le fale ʻaiga", ["le", "fale ʻaiga"], "le fale")
  expect not is_split("le fale ʻaiga", ["le fale ʻaiga"], "fale ʻaiga")
  expect not is_split("le fale ʻāiga", ["le", "fale", "ʻāiga"], "fale ʻaiga")
}

table Headword | text: Str {
  word         | "fale"
  marked       | "ʻāiga"
  phrase       | "fale ʻaiga"
  hyphenated   | "faʻa-Sāmoa"
}

test "headwords always link the sentence that they spell" (parts: List<(Headword, Bool)>) {
  text = parts.map(((headword, has_comma)) => headword.text + if has_comma { ", " } else { " " })
  expect linked(text.join(""), parts.map(part => part.0.text)).size == parts.size
}
