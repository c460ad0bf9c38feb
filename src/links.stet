// The stored links from a sentence's words to the dictionary.
import error
import json { Json }
import sql { Row }
import server/db { Tx }
import ./access { Volunteer }
import ./linking { Mismatch, Span }
import ./spelling { Token }

// It's marked on each link, since one entry may be used in both ways.
pub type Usage = everyday | respectful
pub Usage is Json
pub Usage is Row

pub data NewLink is Json, Row { entry_id: Int, usage: Usage }

// `text` is the words as the sentence has them.
pub data Link is Json, Row {
  text: Text,
  usage: Usage,
  entry_id: Int,
  headword: Text,
  meaning: Text,
}

data StoredLink is Row { sentence_id: Int, position: Int, entry_id: Int, text: Text, usage: Usage }

// Makes `links` the sentence's only links, or fails with 400 if they don't fit its `text`.
pub fn save(edit tx: Tx, volunteer: Volunteer, sentence_id: Int, text: Str, links: [NewLink]) {
  tokens = spelling.tokens(text)
  sentence = tokens.map(token => token.key)
  spans = linking.link(sentence, headwords(edit tx, links)) catch Mismatch(mismatch) {
    fail explain(mismatch, tokens)
  }

  for phrase in phrases_in(edit tx, sentence) {
    if linking.splits(sentence, spans, spelling.keys_in(phrase.spelling)) {
      fail refusal("entry {phrase.id} is a phrase, so link its words to it as one", "split_phrase")
    }
  }

  chars = text.char_list()
  stored = List.filled_by(links.size, position => {
    (link, span) = (links[position], spans[position])
    words = Text.from_chars(chars[tokens[span.from].from..tokens[span.to - 1].to])
    StoredLink { sentence_id, position, entry_id: link.entry_id, text: words, usage: link.usage }
  })

  rows = access.links_to_write(volunteer)
  tx.execute("delete from {rows} where sentence_id = {sentence_id}")
  _ = tx.insert_all(rows, stored)
}

pub data Spelled is Row { id: Int, spelling: Text }

pub fn spellings(edit tx: Tx, entry_ids: [Int]) -> List<Spelled> {
  tx.all<Spelled>("select id, spelling from {access.entries()} where id = any({entry_ids})")
}

fn headwords(edit tx: Tx, links: [NewLink]) -> List<List<Text>> {
  ids = links.map(link => link.entry_id)
  found = Map.of(spellings(edit tx, ids), entry => (entry.id, entry.spelling))
  ids.map(id => {
    spelling.keys_in(found.get(id) else fail refusal("there's no entry {id}", "no_such_entry"))
  })
}

fn phrases_in(edit tx: Tx, sentence: [Text]) -> List<Spelled> {
  tx.all<Spelled>("select * from {entries_in(sentence)} where spelling <> first_word order by id")
}

// The entries whose headwords appear among the keys of a sentence.
pub fn entries_in(sentence: [Text]) -> sql.Rows<access.Entries> {
  padded = " {sentence.join(" ")} "
  access.entries()
    .where("first_word = any({sentence}) and strpos({padded}, ' ' || spelling || ' ') > 0")
}

fn explain(mismatch: Mismatch, tokens: [Token]) -> error.Error {
  match mismatch {
    :other_word(link, at) => refusal(
      "the entry of link {link + 1} isn't spelled like word {word_number(tokens, at)}",
      "other_word",
    )
    :extra_link(link) => refusal("no word is left for link {link + 1}", "extra_link")
    :unlinked(at) => refusal("word {word_number(tokens, at)} has no link", "unlinked_word")
  }
}

// Counts from 1, as a person would.
fn word_number(tokens: [Token], at: Size) -> Int {
  tokens[..at].count(token => token.key != spelling.pause) + 1
}

fn refusal(take reason: error.Sentence, code: error.Sentence) -> error.Error {
  error.with_field(error.bad_request(reason, code), "links")
}

pub fn as_sent(edit tx: Tx, sentence_id: Int) -> List<NewLink> {
  tx.all<NewLink>("""
    select entry_id, usage from {access.links()} where sentence_id = {sentence_id} order by position
    """)
}

data LinkOf is Row { sentence_id: Int, link: Link }

// Each sentence's links, in order.
pub type BySentence { links: Map<Int, List<Link>> }

pub fn load(edit tx: Tx, sentence_ids: [Int]) -> BySentence {
  rows = tx.all<LinkOf>("""
    select sentence_id, text, usage, entry_id, headword, meaning
    from {access.links()} join {access.entries()} on entry.id = link.entry_id
    where sentence_id = any({sentence_ids}) order by sentence_id, position
    """)

  var links = Map<Int, List<Link>>()
  for row in rows { links.get_or_insert(row.sentence_id, []).push(row.link) }
  BySentence { links }
}

pub fn BySentence.of(self, sentence_id: Int) -> List<Link> {
  @links.get(sentence_id) else panic("every sentence has a link, and these were loaded")
}
