// Respells generated sentences as a learner and a tutor might, for the tests of other modules. What
// each copy should show is known from how a word was put together, and not by taking it apart.
import random
import unicode
import ./samples { Mark }

// There are few enough that they're often repeated.
const spellings: List<Text> = """
  a I the The THE dog Dog becuz tHe mmm WWW dogs' 'cause o’clock x-ray -ish Mr. etc. U.S. e.g.
  .5 1,000 9:30 $20 100% #1 R&B <3 a>b &amp;c </text> jpg|q_y café cafe\u{301} ÉLÈVE niño Straße
  $3.50 gmail.com Ph.D. friend(s) (re)read (s)he(s) colo(u)r ~7 9~5
  """.words()
  .map(word => "{word}")

const contraction_endings: List<Text> = ["'m", "'s", "'re", "'ve", "'LL", "'d", "n't"]

// These stay on an ending in the diagram. A letter or a digit makes it another word.
const tails: List<Text> = [".", ".", "—", "-", "*", "'", ".'", "—'", "x", "é", "2", "-5"]

const apostrophes: List<Text> = ["'", "’", "‘"]
const openings: List<Text> = ["\"", "“", "«", "¿", "¡", "…"]
const closings: List<Text> = [",", ";", ":", "!", "?", "\"", "”", "»", "…", ",”", "?!", "!\""]
const endings: List<Text> = [".", ".", ".", "!", "?", ".\"", "”.", "...", ""]
const separators: List<Text> = [" ", "\t", "    ", "\u{a0}"]

const asides: List<Text> = [
  "",
  "  ",
  "#",
  "# Monday",
  "  # dog subject the",
  "# verb",
  "# dog subject",
  "# object of the verb",
]

pub data Written {
  text: Text,               // the tutor's file
  line_numbers: List<Int>,  // of each word in that
  shown: List<Text>,        // each word, as the finished copy should have it
  is_implied: List<Bool>,
  sentence: Text,  // as the practice copy should have it
}

type Pen { rng: random.Rng }

fn Pen.chance(edit self, percent: Int) -> Bool { @rng.below(100) < percent }

fn Pen.pick(edit self, choices: [Text]) -> Text { choices[@rng.below(choices.size)] }

fn Pen.maybe(edit self, percent: Int, choices: [Text]) -> Text {
  if @chance(percent) { @pick(choices) } else { "" }
}

// Returns a generated sentence of about `size` words, respelled.
pub fn respelled_sample(seed: u64, size: Int) -> Written {
  respell(samples.marks_in(samples.sentence(seed, size).lines), seed)
}

// Keeps the roles and owners, and which words are implied.
pub fn respell(marks: [Mark], seed: u64) -> Written {
  var pen = Pen { rng: random.new(seed) }
  is_implied = marks.map(mark => mark.word.starts_with("("))
  last = is_implied.find_last_where(it => not it) else -1
  var spelled = List<Text>(), typed = List<Text>(), shown = List<Text>(), sentence = ""
  for id in 0..marks.size {
    can_join = not sentence.is_empty() and not is_implied[id]
    is_ending = can_join and pen.chance(8)
    (ending, tail) = (pen.pick(contraction_endings), pen.maybe(60, tails))
    rejoins = is_ending
      and tail is not "x" | "é" | "2" | "-5"
      and not (ending.starts_with("'") and tail.contains("'"))
    spelling = if is_ending {
      pen.recurl(ending + tail)
    } else if marks[id].owner is not none and pen.chance(5) {
      "#"  // With no owner, its line would be a comment.
    } else {
      pen.recurl(pen.pick(spellings))
    }

    kept = if id >= last { without_final_period(spelling) } else { spelling }
    spelled.push(spelling)
    shown.push(if is_implied[id] { "({kept})" } else { kept })
    word = pen.punctuate(spelling, is_implied[id], id == last)
    is_joined = can_join and pen.chance(20)

    // A learner's own ~ would be taken as the sign, if nothing came before it.
    written = if word.starts_with("~") and not is_joined { "“{word}" } else { word }
    typed.push(if is_joined { "~{written}" } else { written })
    if can_join and not rejoins and not is_joined { sentence += " " }
    if not is_implied[id] { sentence += written }
  }

  var lines = List<Text>(), line_numbers = List<Int>()
  for id, mark in marks {
    while pen.chance(10) { lines.push(pen.pick(asides)) }
    owner = if mark.owner is some(other) { pen.name(spelled, other) } else { "" }
    lines.push([typed[id], pen.recase(mark.role), owner].join(pen.pick(separators)))
    line_numbers.push(lines.size)
  }

  Written { text: lines.join(pen.pick(["\n", "\r\n"])), line_numbers, shown, is_implied, sentence }
}

fn without_final_period(spelling: Str) -> Text {
  if spelling is "U.S." | "e.g." | "Ph.D." { spelling } else { spelling.trim_suffix(".") }
}

// A word that isn't implied may begin or end an aside in parentheses, but not both.
fn Pen.punctuate(edit self, spelling: Str, is_implied: Bool, is_last: Bool) -> Text {
  word = match @rng.below(12) {
    _ if is_implied => "({spelling})"
    0 => "({spelling}"
    1 => "{spelling})"
    else => "{spelling}"
  }

  // Nobody could tell a row of dots from the word's own period, if they touched.
  before = if word.starts_with(".") { "" } else { @maybe(5, ["...", ".."]) }
  after = if word.ends_with(".") { "" } else { @maybe(5, ["...", "...."]) }
  @maybe(15, openings)
    + before
    + word
    + if is_last { @pick(endings) } else { after + @maybe(25, closings) }
}

fn Pen.recase(edit self, text: Str) -> Text {
  match @rng.below(4) {
    0 => text.upper_ascii()
    1 => text.lower_ascii()
    else => text
  }
}

fn Pen.recurl(edit self, text: Str) -> Text { straightened(text).replace("'", @pick(apostrophes)) }

// What the third column calls that word.
fn Pen.name(edit self, spelled: [Text], id: Int) -> Text {
  key = key_of(spelled[id])
  number = spelled[..=id].count(other => key_of(other) == key)
  is_repeated = spelled.count(other => key_of(other) == key) > 1
  name = @maybe(15, ["~"]) + @recurl(@recase(spelled[id])) + @maybe(10, closings)
  if is_repeated or @chance(10) { "{name}#{number}{@maybe(10, closings)}" } else { name }
}

fn key_of(spelling: Str) -> Text {
  straightened(unicode.nfc(spelling.trim_suffix(".")).lower_ascii())
}

fn straightened(text: Str) -> Text {
  unicode.split_where(text, c => apostrophes.has("{c}")).join("'")
}
