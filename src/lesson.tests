import random
import ./helpers { mistake_in, with_new_lines }
import ./samples
import ./spellings

fn pictures_in(marks: Str) -> List<Copies> { of(with_new_lines(marks), :a4).pictures }

fn alone(marks: Str) -> Copies { page.copies(diagram.of(with_new_lines(marks))) }

test "three or more hyphens separate sentences, and nothing else does" {
  expect pictures_in("Oh interjection / {each("---", "  ----- ", "---\r")} / Ah interjection")
    == [alone("Oh interjection"), alone("Ah interjection")]
  marks = "Oh interjection / {each("# ---", "--- interjection")} / Ah interjection"
  expect pictures_in(marks) == [alone(marks)]
  expect mistake_in("Oh interjection / {each("--", "---x", "———", "- - - -")}", pictures_in)
    == "2: expected a word, its role and the word it belongs to"
}

test "a stretch with no marks is skipped, but a lesson needs a sentence" {
  nothing = each("", "\u{feff}", "# Monday", "---", "\u{feff}--- /  / # adjectve key / ---")
  expect pictures_in("{nothing} / --- / Oh interjection / --- / # the end / ---")
    == [alone("Oh interjection")]
  expect mistake_in(nothing, pictures_in) == "1: there are no words to draw"
}

test "files that were put end to end are read as they were alone" {
  file = "\u{feff}# Monday\r\nOh interjection\r\n"
  expect pictures_in("{file}---\n\u{feff}# Tuesday\n---\n{file}") == [alone(file), alone(file)]
}

test "names, repeats, the sign and the final period don't reach across" {
  marks = "I subject ran / ran. verb"
  expect pictures_in("{marks} / --- / {marks}") == [alone(marks), alone(marks)]
  expect mistake_in("{marks} / --- / Oh interjection / so adverb ran", pictures_in)
    == `5: "so" belongs to "ran", which isn't in the sentence`
  expect mistake_in("{marks} / --- / I subject ran#2 / ran. verb", pictures_in)
    == `4: "I" belongs to "ran#2", which isn't in the sentence`
  expect mistake_in("{marks} / --- / ~I subject ran / ran. verb", pictures_in)
    == `4: "I" has a ~, but the learner wrote no word before it`
}

test "the earliest sentence's mistake is reported, at whatever stage it's found" {
  expect mistake_in("--- /  / --- / # Monday / go verb / --- / go vreb", pictures_in)
    .starts_with(`5: "go" has no subject`)
}

test "each generated sentence is drawn as it is alone, or refused on the right line" (
  seed: u64,
  paper: Paper,
) {
  var marks = "Oh interjection\n---\n", pictures: List<Copies> = [alone("Oh interjection")]
  for index in 0..4 {
    written = spellings.respelled_sample(seed +% u64(index), 6)
    picture = page.copies(diagram.of(written.text))
    if paper.turn_for(size_of(picture)) is none {
      expect of(marks + written.text, paper) fails Mistake(mistake)
        and mistake.line_number == marks.count("\n") + written.line_numbers[0]
    } else {
      marks.add("{written.text}\n{"-".repeat(3 + index)}\n")
      pictures.push(picture)
    }
  }

  expect of(marks, paper).pictures == pictures
  expect of("{marks}go vreb", paper) fails Mistake(mistake)
    and mistake.line_number == marks.count("\n") + 1
}

test "a sentence that fits neither way is a mistake on its first mark's line" {
  wide = "{"n".repeat(70)} interjection"
  expect (alone(wide).finished.width, alone(wide).finished.height) == (1188, 149)
  expect mistake_in("Oh interjection / --- / # a long one /  / {wide} / --- / go vreb", pictures_in)
    == "5: this sentence takes 315 × 48 mm with its number, but a4 paper has room for 201 × 269 mm upright, or 288 × 182 mm sideways"
  expect mistake_in("go vreb / --- / {wide}", pictures_in).starts_with(`1: "vreb" isn't a role`)
}

// Adds runs of invisible marks beside spaces, tabs and the ends of lines.
fn with_invisible_marks(text: Str, seed: u64) -> Text {
  invisible = ['\u{feff}', '\u{200b}', '\u{200e}', '\u{200f}']
  var rng = random.new(seed), marked = "", previous = '\n'
  for c in "{text}\n".chars {
    while (previous.is_space() or c.is_space()) and rng.below(3) == 0 {
      marked.push_char(invisible[rng.below(invisible.size)])
    }

    marked.push_char(c)
    previous = c
  }

  marked
}

test "invisible marks between words change no picture, and no mistake" (seed: u64) {
  texts = [seed, seed +% 1].map(it => spellings.respelled_sample(it, 4).text)
  expect alone(with_invisible_marks(texts[0], seed)) == alone(texts[0])

  for text in [texts.join("\n---\n"), samples.spoiled(seed, 4, 1).join("\n")] {
    marked = with_invisible_marks(text, seed)
    expect mistake_in(marked, pictures_in) == mistake_in(text, pictures_in)
    if mistake_in(text, pictures_in) == "none" { expect pictures_in(marked) == pictures_in(text) }
  }
}
