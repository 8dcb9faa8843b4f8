// Reads a marked sentence, which has a line for each word: the word, its role and its owner, which
// is the word that it belongs to.
import unicode
import ./roles { Role }
import ./word { Word, is_marked_implied, name_of, sign, without_sign }

// A word's position in its sentence, from 0.
pub type WordId = Int

// Something that the tutor has to mend.
pub data Mistake { line_number: Int, message: Text }

data Mark { line_number: Int, word: Word, role: Role, role_name: Text, owner_name: Text? }

// Every word is a root or has one owner that suits its role, and owners never form a circle.
pub type Sentence { marks: List<Mark>, owned: List<List<WordId>>, pub readonly roots: List<WordId> }

pub fn Sentence.words(self) -> List<Word> { @marks.map(mark => mark.word) }

pub fn Sentence.word(self, id: WordId) -> read Word { @marks[id].word }

pub fn Sentence.role(self, id: WordId) -> Role { @marks[id].role }

// Returns the words that belong to `id`, in the sentence's order.
pub fn Sentence.dependents(self, id: WordId) -> [WordId] { @owned[id] }

// `problem` finishes a sentence that begins with the word.
pub fn Sentence.mistake(self, id: WordId, problem: Str) -> Mistake { @marks[id].mistake(problem) }

fn Mark.mistake(self, problem: Str) -> Mistake {
  Mistake { line_number: @line_number, message: "\"{@word.shown()}\" {problem}" }
}

pub const no_words = Mistake { line_number: 1, message: "there are no words to draw" }

// Editors and pasted text bring these: a byte-order mark, a space with no width, and the marks for
// left-to-right and right-to-left.
fn is_invisible(c: Char) -> Bool { Int(c) is 0xfeff | 0x200b | 0x200e | 0x200f }

// Splits a line at its spaces. An invisible mark only counts inside a field.
fn fields_of(line: Str) -> List<Str> {
  unicode.words(line)
    .map(field => unicode.trim_where(field, is_invisible))
    .filter(field => not field.is_empty())
}

pub fn parse(text: Str) -> Sentence {
  marks = parse_marks(text.lines())
  if marks.is_empty() { fail no_words }

  var names = Map<Text, List<WordId>>()
  for id, mark in marks { names.get_or_insert(name_of(mark.word.written), []).push(id) }

  var owned = List.filled(marks.size, List<WordId>()), roots = List<WordId>()
  for id, mark in marks {
    match find_owner(mark, marks, names) {
      some(owner) => {
        if mark.role is :conjunction and owner < id {
          fail mark.mistake("is a conjunction, so it belongs to a word after it, which it joins on")
        }

        owned[owner].push(id)
      }
      none => roots.push(id)
    }
  }

  sentence = Sentence { marks, owned, roots }
  sentence.reject_circles()
  sentence
}

fn parse_marks(lines: [Str]) -> List<Mark> {
  // The sentence's period is on the last word that the learner wrote, or an implied one after it.
  last = lines.find_last_where(line => is_mark(line) and not is_marked_implied(fields_of(line)[0]))
    else 0
  var marks = List<Mark>()
  for index, line in lines {
    if not is_mark(line) { continue }
    mark = parse_mark(line, index + 1, index >= last)
    if mark.word.is_joined { require_joinable(mark, marks) }
    marks.push(mark)
  }

  marks
}

fn require_joinable(mark: Mark, earlier: [Mark]) {
  if mark.word.is_implied { fail mark.mistake("is implied, so it can't have a {sign}") }
  if earlier.all(other => other.word.is_implied) {
    fail mark.mistake("has a {sign}, but the learner wrote no word before it")
  }
}

// The other lines are blank, or comments. A # is a word if it has a role and an owner, and a word
// such as #1 never begins a comment.
pub fn is_mark(line: Str) -> Bool {
  match fields_of(line) {
    ["#", role, _] => Role.named(role.lower_ascii()) is not none
    [] | ["#", ..] => false
    else => true
  }
}

// Such a line comes between the sentences of a lesson.
pub fn is_separator(line: Str) -> Bool {
  fields_of(line) is [rule] and rule.size >= 3 and rule.bytes.all(byte => byte == '-')
}

// An SVG file can't hold these, so the word would lose its spelling.
fn is_unprintable(c: Char) -> Bool { unicode.category(c) is :control or Int(c) is 0xfffe | 0xffff }

fn parse_mark(line: Str, line_number: Int, ends_sentence: Bool) -> Mark {
  fields = fields_of(line)
  if fields.any(field => field.chars.any(is_unprintable)) {
    fail Mistake { line_number, message: "there's a character that can't be printed" }
  }

  if not 2 <= fields.size <= 3 {
    hint = if is_separator(line) { "; to draw several sentences, use --paper" } else { "" }
    fail Mistake {
      line_number,
      message: "expected a word, its role and the word it belongs to{hint}",
    }
  }

  word = Word.parse(fields[0], ends_sentence) else fail Mistake {
    line_number,
    message: if fields[0].starts_with(sign) {
      "a {sign} needs a word right after it, as in \"{sign}nt\""
    } else {
      "punctuation goes on the word beside it, as in \"dog,\""
    },
  }

  role_name = fields[1].lower_ascii()
  role = Role.named(role_name)
    else fail Mistake { line_number, message: "\"{fields[1]}\" isn't a role; --help lists them" }

  Mark { line_number, word, role, role_name, owner_name: fields.get(2) }
}

fn find_owner(mark: Mark, marks: [Mark], names: Map<Text, List<WordId>>) -> WordId? {
  rule = "is marked {mark.role_name}, so it belongs to {mark.role.possible_owners()}"
  name = mark.owner_name else {
    if mark.role.needs_owner() { fail mark.mistake("{rule}; name that word after the role") }
    return none
  }

  id = look_up(mark, name, names)
  if not mark.role.can_belong_to(marks[id].role) {
    fail mark.mistake("{rule}, but \"{name}\" is marked {marks[id].role_name}")
  }

  id
}

// Finds the word that `mark` calls `name`. The second "dog" in a sentence is dog#2.
fn look_up(mark: Mark, name: Str, names: Map<Text, List<WordId>>) -> WordId {
  // A first ~ is taken as the sign, and only as the learner's own if that finds no word.
  for key in [name_of(without_sign(name)), name_of(name)] {
    if names.get(key) is some(ids) {
      if ids.size == 1 { return ids[0] }
      fail mark.mistake(
        "belongs to \"{name}\", which is there {ids.size} times; say which, as in {name}#2"
      )
    }

    (base, suffix) = key.cut_last('#')
    if suffix?.to_int() is some(number)
        and names.get(name_of(base)) is some(ids)
        and 1 <= number <= ids.size {
      return ids[number - 1]
    }
  }

  fail mark.mistake("belongs to \"{name}\", which isn't in the sentence")
}

fn Sentence.reject_circles(self) {
  var is_reached = List.filled(@marks.size, false), pending = copy @roots
  while pending.pop() is some(id) {
    is_reached[id] = true
    pending.extend(@owned[id])
  }

  // A word that wasn't reached may just hang from a circle, so this follows its owners into that.
  var id = is_reached.find(false) else return
  var seen = Set<WordId>()
  while seen.add(id) {
    id = @owned.find_where(ids => ids.has(id)) else panic("only a root has no owner")
  }

  fail @mistake(id, "never leads to a main verb, since words belong to each other in a circle")
}
