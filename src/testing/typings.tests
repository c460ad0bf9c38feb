// Meanings or translations, and the ways to type one that leave it the same.

// The first three differ only by a mark, and so are different.
pub table Sense | text: Str {
  plain         | "the tamas sister"
  long          | "the tamās sister"
  apostrophe    | "the tamā's sister"
  house         | "a house"
  boat          | "a boat"
}

pub type Typing = as_is | capitals | decomposed | curly | spaced | pasted

pub fn Sense.typed(self, typing: Typing) -> Text {
  match typing {
    :as_is => @text
    :capitals => @text.upper_ascii().replace("ā", "Ā")
    :decomposed => @text.replace("ā", "a\u{304}")
    :curly => @text.replace("'", "’")
    :spaced => @text.replace(" ", " \u{a0}")
    :pasted => "{@text}\u{200b}"
  }
}

pub type Typed = List<(Sense, Typing)> where 1 <= it.size <= 8
