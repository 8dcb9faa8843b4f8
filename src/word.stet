// One word of the learner's sentence, and how it's shown.
import unicode

pub data Word {
  written: Text,   // as the tutor typed it, with any punctuation
  spelling: Text,  // without the punctuation or an implied word's parentheses
  is_implied: Bool,
}

// Apostrophes and hyphens aren't here, since they're part of a word's spelling.
fn is_punctuation(c: Char) -> Bool { "\",;:!?()“”«»¿¡…".chars.any(mark => mark == c) }

fn is_punctuation_or_period(c: Char) -> Bool { c == '.' or is_punctuation(c) }

fn is_parenthesis(c: Char) -> Bool { c is '(' | ')' }

// Parentheses inside a word, as in "friend(s)", are part of its spelling.
fn has_inner_parenthesis(written: Str) -> Bool {
  unicode.trim_where(written, is_punctuation_or_period).chars.any(is_parenthesis)
}

pub fn is_marked_implied(written: Str) -> Bool {
  bare = unicode.trim_where(written, c => is_punctuation_or_period(c) and not is_parenthesis(c))
  bare.starts_with("(") and bare.ends_with(")") and not has_inner_parenthesis(written)
}

// Returns none if there's nothing but punctuation. A period stays on the word, as in "Mr.", unless
// it ends the sentence. It stays then too if the word has another, as "U.S." does.
pub fn Word.parse(written: Str, ends_sentence: Bool) -> Word? {
  bare = unicode.trim_where(written, is_punctuation_or_period)
  if bare.is_empty() { return none }

  is_implied = is_marked_implied(written)
  keeps_parentheses = has_inner_parenthesis(written)
  drops_period = (ends_sentence or is_implied) and not bare.contains(".")
  (_, rest) = unicode.split_prefix_where(written, c => is_left_off(c, keeps_parentheses))
  (spelling, _) = unicode.split_suffix_where(
    rest,
    c => is_left_off(c, keeps_parentheses) or (drops_period and c == '.'),
  )
  Word { written, spelling, is_implied }
}

fn is_left_off(c: Char, keeps_parentheses: Bool) -> Bool {
  is_punctuation(c) and not (keeps_parentheses and is_parenthesis(c))
}

// What a word is called in another word's mark, where case and punctuation don't matter.
pub fn name_of(written: Str) -> Text {
  unicode.name_key(unicode.trim_where(written, is_punctuation_or_period))
}

// The text that goes on the word's line in the finished diagram.
pub fn Word.shown(self) -> Text {
  if @is_implied { "({@spelling})" } else { @spelling }
}

// A tutor marks the halves of "I'm" or "don't" as two words.
fn is_contraction_ending(spelling: Str) -> Bool {
  spelling.lower_ascii().replace("’", "'") is "'m" | "'s" | "'re" | "'ve" | "'ll" | "'d" | "n't"
}

// Returns the words as the learner wrote them, with their punctuation and without the implied ones.
pub fn as_written(words: [Word]) -> List<Text> {
  var written = List<Text>()
  for word in words {
    if word.is_implied { continue }
    if is_contraction_ending(word.spelling) and not written.is_empty() {
      written[written.size - 1].add(word.written)
    } else {
      written.push(word.written)
    }
  }

  written
}
