// Courses for the proved functions, which only see a sentence's outline.
import ../teaching { Outline }

// Approved sentences, numbered from 0.
pub fn course(sentences: [List<Int>]) -> List<Outline> {
  List.filled_by(sentences.size, id => Outline { id, is_approved: true, entries: sentences[id] })
}

pub type SmallEntry = Int where 0 <= it < 8

// Whether a sentence is approved, and its entries.
pub type Drawn = (Bool, SmallEntry, SmallEntry?, SmallEntry?)

pub fn drawn_course(drawn: [Drawn]) -> List<Outline> {
  List.filled_by(drawn.size, id => {
    (is_approved, a, b, c) = drawn[id]
    Outline { id, is_approved, entries: [a, b else a, c else a] }
  })
}

pub type Chosen = List<SmallEntry> where it.size <= 3

// Each course is tried without its starters too, and each learner without putting any off.
pub fn none_or(chosen: Chosen) -> List<Int> {
  if each(false, true) { chosen.map(entry => entry) } else { [] }
}
