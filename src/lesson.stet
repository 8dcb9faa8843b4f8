// Reads a lesson, which has a line of hyphens between its sentences, and draws each as if alone.
import ./diagram
import ./page { Copies }
import ./sentence { Mistake }

// The text between two lines of hyphens, and how many of the lesson's lines are above it.
data Stretch { lines_above: Int, text: Text }

fn stretches(marks: Str) -> List<Stretch> {
  var found: List<Stretch> = [Stretch { lines_above: 0, text: "" }]
  for index, line in sentence.lines_of(marks) {
    if sentence.is_separator(line) {
      found.push(Stretch { lines_above: index + 1, text: "" })
    } else {
      found[found.size - 1].text.add("{line}\n")
    }
  }

  found
}

// Fails with the `Mistake` of the earliest sentence that has one.
pub fn draw(marks: Str) -> List<Copies> {
  var pictures = List<Copies>()
  for stretch in stretches(marks) {
    if not sentence.lines_of(stretch.text).any(sentence.is_mark) { continue }
    drawn = diagram.of(stretch.text) catch mistake {
      fail Mistake { ..mistake, line_number: stretch.lines_above + mistake.line_number }
    }

    pictures.push(page.copies(drawn))
  }

  if pictures.is_empty() { fail sentence.no_words }
  pictures
}
