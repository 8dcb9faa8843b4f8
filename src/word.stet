// One word of the learner's sentence, and how it's shown.
import unicode

pub data Word {
  written: Text,   // as the tutor typed it, with any punctuation
  spelling: Text,  // without the punctuation or an implied word's parentheses
  is_implied: Bool,
}

// Apostrophes and hyphens aren't here, since they're part of a word's spelling.
fn is_punctuation(c: Char) -> Bool { "\",;:!?()“”«»¿¡…".chars.any(mark => mark == c) }

fn is_punctuation_or_period(c: Char) -> Bool { c == '.' or is_punctuation(c) }

fn is_in_parentheses(written: Str) -> Bool {
  bare = unicode.trim_where(written, c => is_punctuation_or_period(c) and c is not '(' | ')')
  bare.starts_with("(") and bare.ends_with(")")
}

// Returns none if there's nothing but punctuation. A period stays on the word, as in "Mr.", unless
// it ends the sentence.
pub fn Word.parse(written: Str, ends_sentence: Bool) -> Word? {
  bare = unicode.trim_where(written, is_punctuation_or_period)
  if bare.is_empty() { return none }

  is_implied = is_in_parentheses(written)
  has_inner_period = bare.contains(".")
  spelling = if (ends_sentence or is_implied) and not has_inner_period {
    bare
  } else {
    unicode.trim_where(written, is_punctuation)
  }

  Word { written, spelling, is_implied }
}

// What a word is called in another word's mark, where case and punctuation don't matter.
pub fn name_of(written: Str) -> Text {
  unicode.name_key(unicode.trim_where(written, is_punctuation_or_period))
}

// The text that goes on the word's line in the finished diagram.
pub fn Word.shown(self) -> Text {
  if @is_implied { "({@spelling})" } else { @spelling }
}

// A tutor marks the halves of "I'm" or "don't" as two words.
fn is_contraction_ending(spelling: Str) -> Bool {
  spelling.lower_ascii().replace("’", "'") is "'m" | "'s" | "'re" | "'ve" | "'ll" | "'d" | "n't"
}

// Returns the words as the learner wrote them, with their punctuation and without the implied ones.
pub fn as_written(words: [Word]) -> List<Text> {
  var written = List<Text>()
  for word in words {
    if word.is_implied { continue }
    if is_contraction_ending(word.spelling) and not written.is_empty() {
      written[written.size - 1].add(word.written)
    } else {
      written.push(word.written)
    }
  }

  written
}
