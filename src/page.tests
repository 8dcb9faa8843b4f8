import ./attachments
import ./helpers { passes_through }
import ./samples
import ./sentence { Mistake }
import ./spellings

fn is_within(page: Page, outline: Outline) -> Bool {
  0 < outline.x.low
    and outline.x.high < page.width
    and 0 < outline.y.low
    and outline.y.high < page.height
}

fn stands_on_a_line(page: Page, label: Label) -> Bool {
  end = label.direction.step(label.start, label.steps)
  page.strokes.any(stroke => passes_through(stroke, label.start) and passes_through(stroke, end))
}

// An outline is only exact for a stroke that's level, upright or at 45 degrees.
fn has_a_true_outline(stroke: Stroke) -> Bool {
  dx = (stroke.to.x - stroke.from.x).abs()
  dy = (stroke.to.y - stroke.from.y).abs()
  dx == 0 or dy == 0 or dx == dy
}

// Making a Diagram panics if anything collides, so this only looks at the rest.
fn check_copies(lines: [Text]) {
  Copies { finished, practice } = copies(diagram.of(lines.join("\n")))
  shown =
    finished.entries.filter_map(entry => if entry.content is :text(text) { text } else { none })
  expect shown.sorted() == lines.map(line => line.cut(' ').0).sorted()
  for stroke in finished.strokes {
    expect is_within(finished, stroke.outline()) and has_a_true_outline(stroke)
  }

  for index, entry in practice.entries {
    expect is_within(practice, entry.label.outline()) and stands_on_a_line(practice, entry.label)
    expect entry.label.length() >= max(44, 16 * shown[index].size)
    expect entry.label.outline().y.high < practice.caption[0].middle.y - lettering.font_size
  }
}

test "every well-formed sentence is drawn, with each word once and nothing colliding" (seed: u64) {
  for size in [6, 20, 60] {
    check_copies(samples.sentence(seed, size).lines + ["Oh interjection"])
  }
}

test "marks that have been spoiled are drawn properly, or refused" (
  seed: u64,
  changes: List<(u8, u8, u8)>,
) {
  var lines = samples.sentence(seed, 12).lines + ["Oh interjection"]
  for (at, role, owner) in changes.first_items(3) {
    word = lines[at % lines.size].cut(' ').0
    owner_name = lines[owner % lines.size].cut(' ').0
    lines[at % lines.size] = "{word} {samples.roles[role % samples.roles.size]} {owner_name}"
  }

  check_copies(lines) catch Mistake(mistake) { expect 1 <= mistake.line_number <= lines.size }
}

test "a long sentence is wrapped, and a long word widens the page" {
  expect wrap(["aa", "bb", "cccccccc", "d"], 60) == ["aa bb", "cccccccc", "d"]
  page = copies(diagram.of("{"!".repeat(60)}Oh interjection")).practice
  expect page.width > lettering.printed_width(page.caption[0].text)
}

test "punctuation, capitals and repeats change no word's spelling or owner" (seed: u64) {
  for size in [4, 30] {
    marks = samples.marks_in(samples.sentence(seed, size).lines)
    written = spellings.respell(marks, seed)
    drawn = diagram.of(written.text)
    attachments.check(drawn.figure, marks)
    for id, word in drawn.words {
      expect (word.shown(), word.is_implied) == (written.shown[id], written.is_implied[id])
    }

    expect copies(drawn).practice.caption.map(line => line.text).join(" ") == written.sentence
  }
}

test "a line of the sentence never breaks between words that the learner ran together" {
  word = "n".repeat(30)
  marks = "I interjection\n{word} interjection\n{each("", "~")}{word} interjection"
  lines = copies(diagram.of(marks)).practice.caption.map(line => line.text)
  expect lines == if marks.has('~') { ["I", "{word}{word}"] } else { ["I {word}", word] }
}
