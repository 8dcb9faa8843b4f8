// One word of the learner's sentence, and how it's shown.
import unicode

pub data Word {
  written: Text,   // as the tutor typed it, with any punctuation, but without the sign
  spelling: Text,  // without the punctuation or an implied word's parentheses
  is_implied: Bool,
  is_joined: Bool = false,  // whether it had the sign
}

// As a word's first character, this says that the learner left no space before the word.
pub const sign = "~"

pub fn without_sign(typed: Str) -> Str { typed.strip_prefix(sign) else typed }

// Apostrophes and hyphens aren't here, since they're part of a word's spelling.
fn is_punctuation(c: Char) -> Bool { "\",;:!?()“”«»¿¡…".chars.any(mark => mark == c) }

fn is_punctuation_or_period(c: Char) -> Bool { c == '.' or is_punctuation(c) }

// Counts the parentheses that close before any has opened, and those that are left open.
fn unmatched_parentheses(text: Str) -> (Int, Int) {
  var unopened = 0, unclosed = 0
  for c in text.chars {
    match c {
      '(' => unclosed += 1
      ')' if unclosed > 0 => unclosed -= 1
      ')' => unopened += 1
      else => {}
    }
  }

  (unopened, unclosed)
}

pub fn is_marked_implied(typed: Str) -> Bool {
  Word.parse(typed, false) is some(word) and word.is_implied
}

// Whether it ends in a period and one letter, as "U.S" and "Ph.D" do.
fn ends_in_initial(bare: Str) -> Bool {
  bare.cut_last('.').1 is some(tail) and tail.char_list() is [c] and unicode.is_letter(c)
}

// Returns none if there's nothing but punctuation. A lone period that touches the word stays on it,
// as in "Mr." and ".5", unless it ends the sentence. An initial, as in "U.S.", always keeps one.
pub fn Word.parse(typed: Str, ends_sentence: Bool) -> Word? {
  // Only a first ~ is the sign, and nothing else that was typed is lost.
  claim if result is some(word) {
    word.is_joined == (typed.bytes[0] == '~')
      and word.written.bytes == if word.is_joined { typed.bytes[1..] } else { typed.bytes }
  }

  // Nothing inside a word is changed, whatever is left off its ends.
  claim if result is some(word) {
    not word.spelling.is_empty()
      and any at in 0..word.written.size { word.written.bytes[at..].starts_with(word.spelling) }
  }

  written = without_sign(typed)
  (opening, rest) = unicode.split_prefix_where(written, is_punctuation_or_period)
  (bare, _) = unicode.split_suffix_where(rest, is_punctuation_or_period)
  if bare.is_empty() { return none }

  // A parenthesis that matches one inside the word, as in "friend(s)", is part of its spelling.
  var start = opening.size, end = opening.size + bare.size
  (unopened, unclosed) = unmatched_parentheses(bare)
  for _ in 0..unopened { start = written[..start].find_last('(') else break }
  for _ in 0..unclosed { end += 1 + (written[end..].find(')') else break) }

  if written[..start].ends_with(".") and not written[..start].ends_with("..") { start -= 1 }
  periods = written.skip(end, ".") - end
  if (periods == 1 and not ends_sentence) or (periods > 0 and ends_in_initial(bare)) { end += 1 }

  is_implied = written[..start].has('(') and written[end..].has(')')
  Word { written, spelling: written[start..end], is_implied, is_joined: typed.starts_with(sign) }
}

fn with_straight_apostrophes(text: Str) -> Text { text.replace("’", "'").replace("‘", "'") }

// What a word is called in another word's mark, where case, the punctuation at its ends and the
// curl of an apostrophe don't matter.
pub fn name_of(written: Str) -> Text {
  with_straight_apostrophes(unicode.name_key(unicode.trim_where(written, is_punctuation_or_period)))
}

// The text that goes on the word's line in the finished diagram.
pub fn Word.shown(self) -> Text {
  claim @is_implied or result == @spelling
  claim if @is_implied { result.bytes == ['('] + @spelling.bytes + [')'] }

  if @is_implied { "({@spelling})" } else { @spelling }
}

// A tutor marks the halves of "I'm" or "don't" as two words.
const contraction_endings: List<Text> = ["'m", "'s", "'re", "'ve", "'ll", "'d", "n't"]

// Whether it's an ending, with no letter or digit after that. One that a later apostrophe puts in
// quotes, as in "I forgot the 's'", is a word of its own.
fn is_contraction_ending(spelling: Str) -> Bool {
  plain = with_straight_apostrophes(unicode.nfc(spelling).lower_ascii())
  ending = contraction_endings.first_where(it => plain.starts_with(it)) else return false
  rest = plain[ending.size..]
  is_quoted = ending.starts_with("'") and rest.contains("'")
  not is_quoted and not rest.chars.any(c => unicode.is_letter(c) or unicode.is_digit(c))
}

// Returns the words as the learner wrote them, with their punctuation and without the implied ones.
// Those with no space between them come as one.
pub fn as_written(words: [Word]) -> List<Text> {
  var written = List<Text>()
  for word in words {
    if word.is_implied { continue }
    if (word.is_joined or is_contraction_ending(word.spelling)) and not written.is_empty() {
      written[written.size - 1].add(word.written)
    } else {
      written.push(word.written)
    }
  }

  written
}
