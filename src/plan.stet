// What a diagram is made of, before anything has a size or a position. The grammar module decides
// it from the words' roles, and the layout module draws it.
import ./sentence { WordId }

// Words that are written side by side, such as "has been running".
pub type Words = List<WordId>

// A level line, from left to right.
pub type Line = List<Item>

pub type Item =
  | place(Place)
  | divider(Divider)
  | fork(List<Branch>)
  | stilt(Line)  // a raised line, one of whose places has a post
  | step(Words)  // a gerund, which steps down to the rest of its line
  | ramp(Words)  // an infinitive's "to", which slants down to the rest of its line

// The conjunction, if there is one, goes between this branch and the one above.
pub data Branch { conjunction: Words, line: Line }

// A stretch of a line, with its words and whatever hangs beneath them.
pub data Place {
  words: Words = [],
  hangers: List<Hanger> = [],
  introduction: Words = [],  // on a small line overhead
  anchor: Anchor? = none,
}

// What attaches a place's whole line to another line.
pub type Anchor =
  | post        // down to the feet of a stilt
  | link(Link)  // up to the line that its clause hangs from

// The dashed lines that clauses hang by.
pub type Link = straight | slanted | stepped

// The conjunction, if there is one, ties this hanger to the one before it.
pub data Hanger { conjunction: Words = [], shape: Shape }

pub fn Hanger.is_tied(self) -> Bool { not @conjunction.is_empty() }

pub type Shape =
  | slant(Place)
  | phrase(Place, Line)        // a slant with a level line near its foot
  | bend(Line)                 // a bare slant that turns into a level line
  | clause(Link, Words, Line)  // the words go on the link, and one of the line's places is anchored

pub type Divider =
  | crossing  // before a verb
  | upright   // before an object
  | leaning   // before a complement
  | equals    // before an appositive
