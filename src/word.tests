fn shown(written: Str, ends_sentence: Bool = false) -> Text? {
  Word.parse(written, ends_sentence).map(word => word.shown())
}

test "the learner's spelling is kept" {
  written = each(
    "becuz",
    "tHe",
    "dogs'",
    "'cause",
    "x-ray",
    "Mr.",
    "café",
    ".5",
    "R&B",
    "<3",
    "friend(s)",
    "(re)read",
  )
  expect shown(written) == written
}

test "the sentence's punctuation is left off" {
  expect shown("“Well,") == "Well"
  expect shown("home.”", ends_sentence: true) == "home"
  expect shown("U.S.", ends_sentence: true) == "U.S."
  expect shown(".5.", ends_sentence: true) == ".5"
  expect shown("friend(s).", ends_sentence: true) == "friend(s)"
  expect shown(each("?", "...", "()")) is none
}

test "the sentence's period isn't taken for part of a price or an address" {
  spelling = each("$3.50", "gmail.com", "9.30am")
  expect shown("{spelling}.", ends_sentence: true) == spelling
}

test "a row of dots is left off, however it's typed" {
  expect shown(each("well…", "well...", "…well", "...well", "well..")) == "well"
}

test "only an implied word has parentheses" {
  expect shown("(you)") == "(you)"
  expect shown("(is).") == "(is)"
  expect shown("(maybe") == "maybe"
  expect shown("later).", ends_sentence: true) == "later"
}

test "punctuation outside a word's own period or parentheses is left off" {
  expect shown(each("U.S.).", "U.S.”."), ends_sentence: true) == "U.S."
  expect shown(each("friend(s))", "(friend(s),")) == "friend(s)"
  expect shown("((re)read") == "(re)read"
}

test "an implied word keeps its own period or parentheses" {
  spelling = each("Mr.", "U.S.", "friend(s)", "(re)read", "colo(u)r")
  written = "({spelling}){each("", ".", ",”")}"
  expect Word.parse(written, false) == Word { written, spelling, is_implied: true }
}

expect name_of("Dog,") == name_of("(dog)")

test "the sentence is put back as it was written" {
  words = ["(you)", "Well,", "do", "n’t", "'cause", "I", "'m", "here."].filter_map(
    w => Word.parse(w, false)
  )
  expect as_written(words) == ["Well,", "don’t", "'cause", "I'm", "here."]
}

// An editor curls an apostrophe at the start of a line the wrong way.
test "it doesn't matter which way an apostrophe is curled" {
  ending = each("’m", "‘m")
  expect as_written(["I", ending].filter_map(w => Word.parse(w, false))) == ["I{ending}"]
  expect name_of(ending) == name_of("'m")
}

test "only a ~ that comes first is the sign" {
  expect shown(each("~nt", "~“nt,")) == "nt"
  expect shown(each("~~5", "“~5")) == "~5"
  expect shown("9~5") == "9~5"
}

test "each word with the sign joins the last one that the learner wrote" {
  words = ["I", "(really)", "~d", "~ve", "do", "~n't", "go,", "~Al", "~~5"].filter_map(
    w => Word.parse(w, false)
  )
  expect as_written(words) == ["Idve", "don't", "go,Al~5"]
}

fn after_one_word(typed: Str) -> Text {
  as_written(["it", typed].filter_map(w => Word.parse(w, false))).join(" ")
}

test "an ending rejoins, whatever follows it but a letter or a digit" {
  typed = each("n't.", "n't.\"", "n’t.’", "n't'", "n't—", "'s.", "'LL-", "'d…*", "'m❤\u{fe0f}")
  expect after_one_word(typed) == "it{typed}"
}

test "a word that only begins like an ending stays apart" {
  typed = each("'sup", "'dé", "'re\u{301}", "'s2", "'s٢", "'d—so", "n't've", "'m.m.")
  expect after_one_word(typed) == "it {typed}"
}

test "an ending that seems to be in single quotes stays apart, unless it has the sign" {
  typed = each("'s'.", "'s.'", "‘m’", "‘d‘,", "'re,’\"")
  expect after_one_word(typed) == "it {typed}"
  expect after_one_word("~{typed}") == "it{typed}"
}
