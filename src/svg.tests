// These tests read the SVG back as a viewer would, and measure what it draws against the boxes that
// the collision checks saw.
import unicode
import ./diagram
import ./geometry { Outline, Span }
import ./lettering { BlankLength }
import ./paper { Extent }
import ./spellings
import ./viewer { Element, elements_in }

// Measured from DejaVu Sans at 20 pixels, and rounded up. All that are wider than 28 are here.
const advances: List<(Int, Text)> = [
  (0, "\u{301}"),
  (6, "'IJijl"),
  (7, ` ,./:;\|‘’`),
  (8, "()-[]ft"),
  (9, "!r¡"),
  (10, "\"*_`"),
  (11, "?csz“”¿"),
  (12, "FLkvxy"),
  (13, `$0123456789EPSTYabdeghnopqu{}«»éÉÈñß`),
  (14, "ABCKRVXZ"),
  (15, "NU"),
  (16, "&DGHOQ"),
  (17, "#+<=>^w~"),
  (18, "M"),
  (20, "%@Wm…—"),
  (29, "ǄǱ⋘⋙⌦⌨⌫⟵⟶⟷⟸⟹⟺⟻⟼⟽⟾⟿𐌌"),
  (31, "ﬗ"),
  (33, "ᙱᙲᙵᙶ😴"),
  (35, "‱"),
]

// These emoji begin with an ASCII character. Noto Color Emoji draws them 25 pixels wide.
const keycaps: List<Text> = "0123456789#*".char_list().map(c => "{c}\u{fe0f}\u{20e3}")

const ascent = 18.6
const descent = 4.8

// Returns where a rectangle's corners land on the page, after the element's transform.
fn Element.place(self, left: F64, top: F64, right: F64, bottom: F64) -> List<(F64, F64)> {
  transform = @attributes.get("transform") else "translate(0 0) rotate(0)"
  ["translate", x, y, "", "rotate", degrees, ""] =
    transform.split_in(ascii_set("( )")).list() else panic("can't read {transform}")
  [dx, dy, turn] = [x, y, degrees].map(it => it.to_float() else panic("can't read {transform}"))
    else panic("there are three")
  (sin, cos) = (turn.to_radians().sin(), turn.to_radians().cos())
  [(left, top), (right, top), (right, bottom), (left, bottom)].map(
    ((a, b)) => (dx + a * cos - b * sin, dy + a * sin + b * cos)
  )
}

fn advance(c: Char) -> Int {
  (advances.first_where(((_, chars)) => chars.chars.any(it => it == c)) else panic("no {c}")).0
}

fn Element.half_width(self) -> F64 {
  widths = unicode.graphemes(@text)
    .map(letter => if keycaps.has(letter) { 25 } else { letter.char_list().sum(advance) })
  F64(widths.sum()) / 2.0
}

// Returns the corners of a blank, or of the room that a text's letters take up.
fn Element.corners(self) -> List<(F64, F64)> {
  (x, y) = (@number("x"), @number("y"))
  if @name == "rect" {
    return @place(x, y, x + @number("width"), y + @number("height"))
  }

  if @get("font-size") != "20" or @get("text-anchor") != "middle" {
    panic("measure the font again")
  }

  @place(x - @half_width(), y - ascent, x + @half_width(), y + descent)
}

fn holds(span: Span, value: F64) -> Bool { F64(span.low) - 1e-6 <= value <= F64(span.high) + 1e-6 }

fn Element.is_inside(self, box: Outline) -> Bool {
  @corners().all(
    ((x, y)) => holds(box.x, x)
      and holds(box.y, y)
      and holds(box.sum, x + y)
      and holds(box.difference, x - y)
  )
}

fn widened(span: Span, by: Int) -> Span { Span { low: span.low - by, high: span.high + by } }

// Checks that a single picture either fits a page or is told to. That a browser then prints all of
// it is for test/print.py to show.
fn check_print_rule(picture: Page, elements: [Element]) {
  rules = elements.filter(element => element.name == "style").map(style => style.text)
  if picture.width <= 700 and picture.height <= 950 {
    expect rules.is_empty()
  } else {
    expect rules == ["@media print \{ svg \{ max-width: 100vw; max-height: 100vh } }"]
  }
}

// Leaves out the elements that draw nothing themselves.
fn without_groups_or_styles(elements: [Element]) -> List<Element> {
  elements.filter(element => element.name is not "g" | "style")
}

// Checks the picture's size, its rule for printing and its lines. Returns the texts and blanks that
// are left, in order.
fn lettering_of(picture: Page) -> List<Element> {
  all = elements_in(render(picture))
  check_print_rule(picture, all)
  elements = without_groups_or_styles(all)
  [root, background, ..] = elements else panic("the picture is empty")
  expect [root.get("width"), root.get("height")] == ["{picture.width}", "{picture.height}"]
  expect root.get("viewBox") == "0 0 {picture.width} {picture.height}"
  expect background.name == "rect" and background.get("fill") == "white"

  boxes = picture.entries.map(entry => entry.label.outline())
  for index, stroke in picture.strokes {
    line = elements[2 + index]
    expect line.name == "line" and line.get("stroke") != "" and line.get("transform") == ""
    expect ["x1", "y1", "x2", "y2"].map(name => line.get(name))
      == [stroke.from.x, stroke.from.y, stroke.to.x, stroke.to.y].map(number => "{number}")
    expect line.attributes.has("stroke-dasharray") == (stroke.pen is :dashed)

    // The checks take a line to have no thickness, but its ink has to miss the boxes too.
    ink = (line.number("stroke-width") / 2.0).ceil().to_int() else panic("no width")
    Outline { x, y, sum, difference } = stroke.outline()
    inked = Outline {
      x: widened(x, ink),
      y: widened(y, ink),
      sum: widened(sum, 2 * ink),
      difference: widened(difference, 2 * ink),
    }

    expect boxes.all(box => box.is_apart_from(inked))
  }

  elements[2 + picture.strokes.size..]
}

fn check_finished(picture: Page, written: spellings.Written) {
  texts = lettering_of(picture)
  expect texts.map(text => text.text).sorted() == written.shown.sorted()
  for index, entry in picture.entries {
    expect texts[index].name == "text" and texts[index].text == written.shown[entry.label.word]
    expect texts[index].is_inside(entry.label.outline())
  }
}

fn check_practice(picture: Page, written: spellings.Written) {
  var rest = lettering_of(picture).reversed()
  for entry in picture.entries {
    blank = rest.pop() else panic("a blank is missing")
    expect blank.name == "rect" and blank.is_inside(entry.label.outline())

    // These are 7 mm, and 4 mm for each letter, at 96 pixels to the inch.
    var room = blank.number("width")
    var letters = unicode.grapheme_count(written.shown[entry.label.word])
    if written.is_implied[entry.label.word] {
      (some(open), some(close)) = (rest.pop(), rest.pop()) else panic("a parenthesis is missing")
      expect (open.text, close.text) == ("(", ")")
      expect open.is_inside(entry.label.outline()) and close.is_inside(entry.label.outline())
      room = close.number("x") - close.half_width() - open.number("x") - open.half_width()
      letters -= 2
    }

    expect blank.number("height") >= 26.0 and room >= 15.2 * F64(letters)
  }

  check_sentence(picture, rest.reversed(), written.sentence)
}

// Each of its lines is on the page, and below all that came before.
fn check_sentence(picture: Page, lines: [Element], sentence: Str) {
  expect lines.map(line => line.text).join(" ") == sentence
  drawn = picture.strokes.map(it => it.outline()) + picture.entries.map(it => it.label.outline())
  var floor = F64(drawn.map(outline => outline.y.high).max() else 0)
  for line in lines {
    [(left, top), _, (right, bottom), _] = line.corners() else panic("a line has four corners")
    expect 0.0 < left
      and right < F64(picture.width)
      and floor < top
      and bottom < F64(picture.height)
    floor = bottom
  }
}

fn check_both(written: spellings.Written, blank: BlankLength? = none) {
  copies = page.copies(diagram.of(written.text, blank))
  check_finished(copies.finished, written)
  check_practice(copies.practice, written)
}

test "the SVG has each word or its blank inside its box, with the lines and the sentence" (
  seed: u64,
) {
  for size in [4, 30] { check_both(spellings.respelled_sample(seed, size)) }
}

test "a picture that's a pixel too wide or too tall for a page is told to fit one" {
  (width, height) = (each(100, 700, 701), each(100, 950, 951))
  expect lettering_of(Page { width, height, strokes: [], entries: [], caption: [] }).is_empty()
}

// Returns the blanks in the practice copy's SVG, in the order of their words.
fn blanks_of(marks: Str, blank: BlankLength?) -> List<Element> {
  practice = page.copies(diagram.of(marks, blank)).practice
  blanks = lettering_of(practice).filter(element => element.name == "rect")
  List.filled_by(blanks.size, id => {
    blanks[practice.entries.find_where(entry => entry.label.word == id) else panic("no blank")]
  })
}

test "each blank has the length that's asked for, unless its word needs more" (
  seed: u64,
  blank: BlankLength,
) {
  written = spellings.respelled_sample(seed, 20)
  check_both(written, blank)

  asked = (F64(blank) * 96.0 / 25.4).ceil()
  usual = blanks_of(written.text, none)
  for id, drawn in blanks_of(written.text, blank) {
    extra = if drawn.get("transform").ends_with("rotate(45)") { 3.0 } else { 0.0 }
    if F64(lettering.room_to_write(written.shown[id])) <= asked {
      expect asked <= drawn.number("width") <= asked + extra
    } else {
      expect drawn.number("width") == usual[id].number("width")
    }

    expect drawn.number("height") == usual[id].number("height")
  }
}

test "a long run of any one letter fits its box, level or slanted, and fits the page" {
  measured = advances[1..].flat_map(((_, chars)) => chars.char_list()).filter(c => c != ' ')
  for letter in measured.map(c => "{c}") + keycaps {
    word = "x{letter.repeat(60)}x"
    check_both(spellings.Written {
      text: "{word}a interjection\n{word}b adjective {word}a",
      line_numbers: [1, 2],
      shown: ["{word}a", "{word}b"],
      is_implied: [false, false],
      sentence: "{word}a {word}b",
    })
  }
}

// A rectangle on a sheet, in pixels.
data Area { left: F64, top: F64, right: F64, bottom: F64 }

fn Area.holds(self, inner: Area) -> Bool {
  @left <= inner.left and inner.right <= @right and @top <= inner.top and inner.bottom <= @bottom
}

fn Element.picture_corner(self) -> (F64, F64) {
  moved = @attributes.get("corner") else "translate(0 0)"
  ["translate", x, y, ""] = moved.split_in(ascii_set("( )")).list() else panic("can't read {moved}")
  (x.to_float() else panic("no x"), y.to_float() else panic("no y"))
}

// Returns the area that a line, a blank or a text puts ink on.
fn Element.ink(self) -> Area {
  var points = List<(F64, F64)>()
  if @name == "line" {
    pen = @number("stroke-width") / 2.0
    for (x, y) in [(@number("x1"), @number("y1")), (@number("x2"), @number("y2"))] {
      points.extend([(x - pen, y - pen), (x + pen, y + pen)])
    }
  } else if @attributes.has("corner") {
    points = @corners()
  } else {
    scale = @number("font-size") / 20.0
    (width, y) = (2.0 * @half_width() * scale, @number("y"))
    left = @number("x") - if @get("text-anchor") == "middle" { width / 2.0 } else { 0.0 }
    points = [(left, y - ascent * scale), (left + width, y + descent * scale)]
  }

  (dx, dy) = @picture_corner()
  var xs = points.map(it => it.0 + dx), ys = points.map(it => it.1 + dy)
  xs.sort_by(x => x)
  ys.sort_by(y => y)
  Area { left: xs[0], top: ys[0], right: xs[xs.size - 1], bottom: ys[ys.size - 1] }
}

// Checks the sheet's size and how it's to be printed, and returns the paper's size in pixels.
fn check_paper(root: Element, style: Element, paper: Paper, turn: Turn) -> (F64, F64) {
  (name, short, long) = if paper is :a4 { ("A4", 210.0, 297.0) } else { ("letter", 215.9, 279.4) }
  (way, width, height) = if turn is :upright {
    ("portrait", short, long)
  } else {
    ("landscape", long, short)
  }

  expect (root.get("width"), root.get("height")) == ("{width}mm", "{height}mm")
  expect style.name == "style" and style.text == "@page \{ size: {name} {way}; margin: 0 }"

  view = root.get("viewBox").words().map(number => number.to_float() else panic("no view"))
  expect view[..2] == [0.0, 0.0]
  expect (view[2] - width * 96.0 / 25.4).abs() < 0.001
  expect (view[3] - height * 96.0 / 25.4).abs() < 0.001
  (view[2], view[3])
}

// Reads one copy's sheets from top to bottom, and compares them with each sentence drawn alone.
// Returns the corner of each picture.
fn check_sheets(sentences: [Text], paper: Paper, version: Version) -> List<(F64, F64)> {
  whole = lesson.of(sentences.join("\n---\n"), paper)
  var corners = List<(F64, F64)>()
  for index, sheet in whole.sheets {
    elements = elements_in(render_sheet(whole, index, version)).filter(it => it.name != "g")
    [root, style, background, .., foot] = elements else panic("the sheet is empty")
    (width, height) = check_paper(root, style, paper, sheet.turn)
    expect background.name == "rect" and background.get("fill") == "white"

    edge = 96.0 / 2.54  // 10 mm
    printable = Area { left: edge, top: edge, right: width - edge, bottom: height - edge }
    expect elements[3..].all(element => printable.holds(element.ink()))

    var at = 3, floor = 0.0
    while at < elements.size - 1 {
      picture = page.copies(diagram.of(sentences[corners.size])).get(version)
      single = elements_in(render(picture))
      check_print_rule(picture, single)
      alone = without_groups_or_styles(single)[2..]
      (number, drawn) = (elements[at], elements[at + 1..at + 1 + alone.size])
      expect number.text == "{corners.size + 1}."
      expect drawn.map(it => it.look()) == alone.map(it => it.look())

      (left, top) = drawn[0].picture_corner()
      place = Area {
        left,
        top,
        right: left + F64(picture.width),
        bottom: top + F64(picture.height),
      }

      expect drawn.all(it => it.picture_corner() == (left, top) and place.holds(it.ink()))
      expect (place.left - (width - place.right)).abs() <= 1.0
      expect floor <= top - 30.0 < number.ink().top and number.ink().bottom < top
      corners.push((left, top))
      floor = place.bottom
      at += 1 + alone.size
    }

    expect at > 3
    expect foot.text == "Sheet {index + 1} of {whole.sheets.size}" and floor < foot.ink().top
  }

  expect corners.size == sentences.size
  corners
}

fn check_lesson(sentences: [Text], paper: Paper) {
  expect check_sheets(sentences, paper, :finished) == check_sheets(sentences, paper, :practice)
}

test "each sentence is on one sheet, as it is alone, and clear of all else" (
  seed: u64,
  paper: Paper,
) {
  var sentences: List<Text> = ["Oh interjection"]
  for size in 1..10 {
    text = spellings.respelled_sample(seed +% u64(size), size).text
    Page { width, height, .. } = page.copies(diagram.of(text)).finished
    if paper.turn_for(Extent { width, height }) is not none { sentences.push(text) }
  }

  check_lesson(sentences, paper)
}

// Returns a sentence whose picture is exactly as wide as the room.
fn as_wide_as(width: Int) -> Text {
  for wide_letters in 0..16 {
    rest = width - 68 - 21 * wide_letters
    if rest % 16 == 0 {
      return "{"m".repeat(wide_letters)}{"n".repeat(rest / 16)} interjection"
    }
  }

  panic("no word is that long")
}

test "a picture that fills the room stays 10 mm from the edges, and clear of the foot" {
  (paper, turn) = (each(Paper.all), each(Turn.all))
  room = paper.room(turn)
  widest = as_wide_as(room.width)
  check_lesson(List.filled(12, widest), paper)

  // The foot is below the whole room, however much of that is used.
  whole = lesson.of(widest, paper)
  expect whole.pictures[0].finished.width == room.width and whole.sheets[0].turn == turn
  foot = elements_in(render_sheet(whole, 0, :practice)).last() else panic("the sheet is empty")
  expect F64(whole.sheets[0].corners[0].y - 30 + room.height) < foot.ink().top
}
