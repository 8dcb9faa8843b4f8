// These tests find each word in the figure, and look at the strokes around it.
import random
import unicode
import ./attachments
import ./figure { Stroke }
import ./geometry { Outline, Point, Span }
import ./helpers { find_mistake, passes_through, with_new_lines }
import ./samples
import ./spellings

fn drawn(marks: Str) -> Diagram { of(with_new_lines(marks)) }

fn Diagram.label(self, shown: Str) -> Label {
  @figure.labels.first_where(label => @words[label.word].shown() == shown) else panic("no {shown}")
}

// Returns the stroke that runs under the whole of a word.
fn Diagram.line_of(self, shown: Str) -> Stroke {
  label = @label(shown)
  end = label.direction.step(label.start, label.steps)
  @figure.strokes.first_where(
    stroke => passes_through(stroke, label.start) and passes_through(stroke, end)
  ) else panic("{shown} has no line")
}

// Describes each stroke that ends on a level line between two of its words, by the signs of the way
// to its other end. So (0, -1) is straight up.
fn Diagram.dividers(self, left: Str, right: Str) -> List<(Int, Int)> {
  from = @label(left).start
  to = @label(right).start
  var found = List<(Int, Int)>()
  for stroke in @figure.strokes {
    for (near, far) in [(stroke.from, stroke.to), (stroke.to, stroke.from)] {
      if near.y == from.y and from.x + @label(left).steps < near.x < to.x {
        found.push(((far.x - near.x).sign(), (far.y - near.y).sign()))
      }
    }
  }

  found
}

// Whether a word is level on the stem of a fork of verbs: after a bar that crosses its line, and
// before the point where that line opens into the fork which has that conjunction.
fn Diagram.is_on_stem(self, shown: Str, conjunction: Str) -> Bool {
  label = @label(shown)
  line = @line_of(shown)
  dashed = @line_of(conjunction)
  strokes = @figure.strokes
  is_after_bar = strokes.any(upper => {
    passes_through(line, upper.to)
      and upper.from.x == upper.to.x < label.start.x
      and strokes.any(lower => lower.from == upper.to and lower.to.x == upper.to.x)
  })

  tips = strokes.filter(stroke => stroke.from == line.to and stroke.to.x == dashed.from.x)
  label.direction is :level
    and line.pen is :solid
    and is_after_bar
    and tips.any(tip => tip.to.y < line.to.y and tip.to.y <= dashed.from.y)
    and tips.any(tip => tip.to.y > line.to.y and tip.to.y >= dashed.to.y)
}

test "each place on the baseline has its own divider" {
  diagram = drawn("We subject call / call verb / him object call / Al object-complement call")
  expect diagram.line_of("We") == diagram.line_of("Al")
  expect diagram.dividers("We", "call") == [(0, -1), (0, 1)]
  expect diagram.dividers("call", "him") == [(0, -1)]
  expect diagram.dividers("him", "Al") == [(-1, -1)]
}

test "the word check refuses a lost word, a repeated one and a stray one" {
  ids = each(List<Int>(), [0], [0, 0], [0, 1, 1], [0, 2], [0, 1, 2])
  labels = ids.map(word => Label { word, start: figure.origin, direction: :level, steps: 1 })
  expect not has_each_word_once(labels, 2)
}

test "the room check refuses a box that's a pixel too short" {
  word = Word { written: "learner,", spelling: "learner", is_implied: false }
  steps = each(111, 112)
  expect has_room(Label { word: 0, start: figure.origin, direction: :level, steps }, word)
    == (steps == 112)
}

test "a describing word is on a slant from its owner's line" {
  diagram = drawn("The article dog / old adjective dog / dog subject sat / sat verb")
  word = each("The", "old")
  slant = diagram.line_of(word)
  expect diagram.label(word).direction == :slant
  expect passes_through(diagram.line_of("dog"), slant.from) and slant.to.y > slant.from.y
  expect slant.from.x < diagram.label("sat").start.x
}

test "a word that describes a describing word is on a hook from its slant" {
  diagram = drawn("I subject ran / ran verb / very adverb fast / fast adverb ran")
  expect diagram.label("very").direction == :slant
  expect diagram.figure.strokes.any(hook => {
    passes_through(diagram.line_of("fast"), hook.from) and hook.to == diagram.line_of("very").from
  })
}

test "a line is stretched to clear what hangs beneath it" {
  diagram = drawn("Men subject sang / in preposition Men / Wolverhampton object in / sang verb")
  expect diagram.label("in").direction == :slant
  expect diagram.label("Wolverhampton").direction == :level
  expect diagram.label("Wolverhampton").start.y > diagram.label("Men").start.y
  expect diagram.label("sang").start.x > diagram.line_of("Wolverhampton").to.x
}

test "joined words are on the branches of a fork, and their conjunction is on a dashed line" {
  diagram = drawn("Al subject ran / and conjunction Jo / Jo subject ran / ran verb")
  baseline = diagram.line_of("ran")
  dashed = diagram.line_of("and")
  expect dashed.pen == :dashed
  expect [dashed.to.y, dashed.from.y] == [diagram.label("Al").start.y, diagram.label("Jo").start.y]
  for tip in [dashed.from, dashed.to] {
    expect diagram.figure.strokes.has(Stroke { from: tip, to: baseline.from, pen: :solid })
  }
}

test "a helper that verbs share is level between the bar and the fork" {
  diagram =
    drawn("I subject read / can helper and / read verb / and conjunction write / write. verb")
  expect diagram.is_on_stem("can", "and")
  expect diagram.line_of("can") == diagram.line_of("I")
}

test "shared helpers are in order, over the describing words that the verbs share" {
  diagram = drawn(
    "We subject reading / have helper and / often adverb and / been helper and / reading, verb / copying verb / and conjunction spelling / spelling verb / it. object and"
  )
  expect diagram.is_on_stem(each("have", "been"), "and")
  expect diagram.label("have").start.x < diagram.label("been").start.x

  stem = diagram.line_of("have")
  joint = diagram.line_of("often").from
  expect passes_through(stem, joint) and joint.x > diagram.label("have").start.x
  expect diagram.line_of("it").from.y == stem.to.y
  expect diagram.line_of("it").from.x > diagram.line_of("spelling").to.x
}

test "a helper that a raised clause's verbs share is on the raised line" {
  diagram = drawn(
    "I subject know / know verb / she subject call / will helper or / call object-clause know / or conjunction write / write. object-clause know"
  )
  expect diagram.is_on_stem("will", "or")
  expect diagram.line_of("will") == diagram.line_of("she")
  expect diagram.label("will").start.y < diagram.label("know").start.y
}

fn refused_line(marks: Str) -> Int? { find_mistake(marks, drawn)?.line_number }

test "a slip on any one line is reported on that line" (seed: u64) {
  marks = samples.marks_in(samples.sentence(seed, 12).lines)
  written = spellings.respell(marks, seed)
  lines = written.text.lines()
  for id, line_number in written.line_numbers {
    fields = unicode.words(lines[line_number - 1])
    (word, role) = (fields[0], fields[1])
    var slips: List<Text> = [
      "{word}",
      "{word} {role}x",
      "{word} {role} nobody",
      "{word} {role} a b",
    ]
    if marks[id].owner is not none { slips.push("{word} {role}") }
    for slip in slips {
      var spoiled = lines.map(line => "{line}")
      spoiled[line_number - 1] = slip
      refused = refused_line(spoiled.join("\n"))
      if word == "#" and slip != "# {role} nobody" {
        // That slip makes the line a comment, which counts for no more than a blank one.
        spoiled[line_number - 1] = ""
        expect refused == refused_line(spoiled.join("\n"))
      } else {
        expect refused == line_number
      }
    }
  }
}

test "a ~ on any word changes no line or box, or is refused on that word's line" (seed: u64) {
  lines = samples.sentence(seed, 12).lines
  plain = of(lines.join("\n"))
  for index, line in lines {
    marks = (lines[..index] + ["~{line}"] + lines[index + 1..]).join("\n")
    if line.starts_with("(") or lines[..index].all(earlier => earlier.starts_with("(")) {
      expect refused_line(marks) == index + 1
    } else {
      expect of(marks).figure == plain.figure
    }
  }
}

test "a slip that makes a circle is reported on a line in that circle" (seed: u64) {
  lines = samples.sentence(seed, 12).lines
  marks = samples.marks_in(lines)
  for id, mark in marks {
    // Each word above this one is given to it in turn.
    var circle: List<Int> = [id], above = id
    loop {
      var spoiled = copy lines
      spoiled[above] = "{marks[above].word} {marks[above].role} {mark.word}"
      expect refused_line(spoiled.join("\n")) is some(number) and circle.has(number - 1)
      above = marks[above].owner else break
      circle.push(above)
    }
  }
}

test "whatever word a helper is given to, it's drawn with a verb or refused" (seed: u64, at: u8) {
  sample = samples.sentence(seed, 20)
  index = at % (sample.lines.size + 1)
  for line in sample.lines {
    [owner, role, ..] = line.words().list() else panic("a mark has a word and a role")
    marks = (sample.lines[..index] + ["can helper {owner}"] + sample.lines[index..]).join("\n")
    if sample.verb_conjunctions.has(owner) {
      expect of(marks).is_on_stem("can", owner)
    } else if not samples.is_verb(role) {
      expect refused_line(marks) == index + 1
    } else {
      diagram = of(marks)
      expect diagram.line_of("can") == diagram.line_of(owner)
      expect diagram.line_of("can").pen == :solid
    }
  }
}

test "joined describing words have a dashed line between their slants" {
  diagram =
    drawn("I subject go / go verb / slowly adverb go / but conjunction surely / surely adverb go")
  tie = diagram.line_of("but")
  expect tie.pen == :dashed and tie.from.y == tie.to.y
  expect [tie.from, tie.to] == [diagram.line_of("slowly").from, diagram.line_of("surely").from]
}

test "a noun clause stands on a stilt, above the words of its baseline" {
  diagram =
    drawn("I subject know / know verb / you subject try / try object-clause know / hard adverb try")
  raised = diagram.line_of("try")
  expect diagram.dividers("you", "try") == [(0, -1), (0, 1)]
  expect diagram.line_of("hard").to.y < diagram.label("know").outline().y.low

  post = diagram.figure.strokes.max_by(stroke => if passes_through(raised, stroke.from) {
    stroke.to.y
  } else {
    0
  }) else panic("no strokes")

  feet = diagram.figure.strokes.filter(stroke => stroke.from == post.to)
  expect post.from.x == post.to.x and feet.size == 2
  expect feet.all(foot => passes_through(diagram.line_of("know"), foot.to))
}

test "a gerund is on a step, and an infinitive's marker is on a slant" {
  diagram = drawn(
    "Reading subject-gerund helps / maps object Reading / helps verb / to marker plan / plan object-infinitive helps"
  )
  expect diagram.label("Reading").start.y < diagram.label("maps").start.y
  expect diagram.label("maps").start.y < diagram.label("helps").start.y
  expect diagram.label("to").direction == :slant
  expect passes_through(diagram.line_of("to"), diagram.line_of("plan").from)
  expect diagram.label("plan").start.y < diagram.label("helps").start.y
}

test "an infinitive's stilt begins to the right of all that's on a gerund's" {
  diagram = drawn(
    "Reading subject-gerund helps / at preposition Reading / night object at / helps verb / me indirect-object helps / to marker sleep / sleep. object-infinitive helps"
  )
  earlier = diagram.line_of(each("Reading", "at", "night"))
  later = diagram.line_of(each("to", "sleep"))
  expect earlier.to.x + 14 <= later.from.x
}

test "a raised clause begins to the right of all that's on a gerund's stilt" {
  diagram = drawn(
    "Reading subject-gerund is / to preposition Reading / my adjective kids / kids object to / is verb / what object love / I subject love / love complement-clause is / most. adverb love"
  )
  earlier = diagram.line_of(each("Reading", "to", "my", "kids"))
  later = diagram.line_of(each("love", "most"))
  expect earlier.to.x + 14 <= later.from.x
}

test "a stilt on a branch that carries the line straight on keeps apart from that line's stilts" {
  diagram = drawn(
    "Reading subject-gerund helps / in preposition Reading / bed object in / at preposition bed / home object at / encyclopedias object Reading / helps verb / to marker rest / rest object-infinitive helps / tu marker relax / relax object-infinitive helps / and conjunction nap / to marker nap / nap object-infinitive helps"
  )
  baseline = diagram.line_of("helps")
  expect diagram.figure.strokes.any(
    branch => branch.from == baseline.to and branch.to.y == baseline.to.y
  )
  expect diagram.line_of("encyclopedias").to.x + 14 <= diagram.line_of("tu").from.x
}

test "stilts on a fork's branches begin to the right of all that's on a stilt on its stem" {
  diagram = drawn(
    "Reading subject-gerund helps / newspapers object Reading / in preposition Reading / my adjective kitchen / sunny adjective kitchen / kitchen object in / helps verb / to marker rest / rest object-infinitive helps / and conjunction nap / nap. object-infinitive helps"
  )
  earlier = diagram.line_of(each("Reading", "newspapers", "in", "my", "sunny", "kitchen"))
  later = diagram.line_of(each("to", "rest", "nap"))
  expect earlier.to.x + 14 <= later.from.x
}

test "an opening conjunction begins to the right of all that's on the subject's stilt" {
  diagram = drawn(
    "But conjunction helps / reading subject-gerund helps / newspapers object reading / in preposition reading / my adjective kitchen / kitchen object in / helps. verb"
  )
  earlier = diagram.line_of(each("reading", "newspapers", "in", "my", "kitchen"))
  expect earlier.to.x + 14 <= diagram.line_of("But").from.x
}

test "a raised clause's subordinator keeps apart from the stilts on either side of it" {
  diagram = drawn(
    "I subject know / know verb / that subordinator is / reading subject-gerund is / in preposition reading / bed object in / is object-clause know / how adverb rest / grandmothers subject rest / rest. complement-clause is"
  )
  shelf = diagram.line_of("that")
  expect diagram.line_of(each("reading", "in", "bed")).to.x + 14 <= shelf.from.x
  expect shelf.to.x + 14 <= diagram.line_of("grandmothers").from.x
}

test "a describing clause hangs by a dashed line, below everything on its baseline" {
  diagram = drawn(
    "I subject ran / ran verb / because subordinator rained / it subject rained / rained adverb-clause ran / to preposition ran / my adjective car / car object to"
  )
  expect diagram.line_of("because").pen == :dashed and diagram.label("because").direction == :slant
  expect diagram.label("rained").outline().y.low > diagram.line_of("my").to.y
  expect diagram.dividers("it", "rained") == [(0, -1), (0, 1)]

  // The link leaves the baseline, and ends just above the middle of the lower verb.
  links = diagram.figure.strokes.filter(stroke => stroke.pen is :dashed)
  verb = diagram.label("rained").outline()
  expect links.any(link => passes_through(diagram.line_of("ran"), link.from))
  expect links.any(
    link => link.to.x == (verb.x.low + verb.x.high) / 2 and 0 < verb.y.low - link.to.y < 9
  )
}

test "a phrase that describes a word on a slant hangs from that slant's foot" {
  diagram =
    drawn("We subject live / live verb / far adverb live / from preposition far / home object from")
  expect diagram.line_of("from").from.y == diagram.line_of("far").to.y
  expect diagram.line_of("from").from.x > diagram.line_of("far").to.x
}

test "forks nested under slants don't double the diagram at each level" {
  var marks = "I subject o0 / o0 verb"
  for n in 1..=40 {
    marks += " / far{n} adverb o{n - 1} / p{n} preposition far{n} / o{n} object p{n} / q{n} object p{n}"
  }

  expect drawn(marks).figure.bounds().y.high < 40 * 400
}

fn check_attachments(lines: [Text], blank: BlankLength? = none) {
  attachments.check(of(lines.join("\n"), blank).figure, samples.marks_in(lines))
}

test "every word has its role's shape, and is attached to its owner" (seed: u64) {
  for size in [6, 20, 60] { check_attachments(samples.sentence(seed, size).lines) }
}

// Writes the marks out, naming each owner by its number, since words may be repeated.
fn with_numbered_owners(marks: [samples.Mark]) -> Text {
  names = marks.map(mark => mark.word.trim_chars(ascii_set("()")).lower_ascii())
  var text = ""
  for mark in marks {
    owner = mark.owner.map(at => "{names[at]}#{names[..=at].count(it => it == names[at])}")
    text.add("{mark.word} {mark.role} {owner else ""}\n")
  }

  text
}

test "each link points at the right word, whichever words are an implied that or who" (seed: u64) {
  words = ["(that)", "(That)", "(which)", "(who)", "(WHOM)", "that", "whom", "(whose)", "(it)"]
  var rng = random.new(seed)
  for size in [20, 40, 60] {
    var marks = samples.marks_in(samples.sentence(seed +% u64(size), size).lines)
    for edit mark in marks {
      if rng.below(3) > 0 { mark.word = words[rng.below(words.size)] }
    }

    attachments.check(of(with_numbered_owners(marks)).figure, marks)
  }
}

test "spoiled marks that are drawn at all are drawn as they say" (seed: u64) {
  for count in 1..=3 {
    check_attachments(samples.spoiled(seed, 12, count)) catch sentence.Mistake(_) {}
  }
}

// A spare joint would be a place where the check let strokes touch by accident.
test "strokes really meet at every joint" (seed: u64) {
  drawing = of(samples.sentence(seed, 60).lines.join("\n")).figure
  for joint in drawing.joints {
    expect drawing.strokes.count(stroke => passes_through(stroke, joint)) >= 2
  }
}

test "a raised line doesn't run into a fork's branch" {
  diagram = drawn(
    "To marker understand / understand subject-infinitive helps / it object understand / helps verb / to marker go / go infinitive helps / and conjunction pays / pays. verb"
  )
  (raised, branch) = (diagram.line_of("it"), diagram.line_of("helps"))
  corner = diagram.line_of("and").from
  expect raised.to.x + 9 <= corner.x or (raised.to.y - branch.to.y).abs() >= 9
}

test "a raised line doesn't run into the small line of an opening conjunction" {
  diagram = drawn("But conjunction helps / I subject try / try subject-clause helps / helps verb")
  expect diagram.line_of("try").to.x + 9 <= diagram.line_of("But").from.x
}

fn touch(a: Stroke, b: Stroke) -> Bool { not a.outline().is_apart_from(b.outline()) }

// Whether there are less than 9 pixels between them. That's 13 in a diagonal measure.
fn are_close(a: Outline, b: Outline) -> Bool {
  is_within(a.x, b.x, 9)
    and is_within(a.y, b.y, 9)
    and is_within(a.sum, b.sum, 13)
    and is_within(a.difference, b.difference, 13)
}

fn is_within(a: Span, b: Span, room: Int) -> Bool {
  a.low - b.high < room and b.low - a.high < room
}

fn is_equals_sign(a: Stroke, b: Stroke) -> Bool {
  a == b.moved(0, -7) and a.to == a.from.moved(12, 0)
}

fn check_spacing(strokes: [Stroke]) {
  outlines = strokes.map(stroke => stroke.outline())
  for i, a in strokes {
    for j, b in strokes[..i] {
      if not are_close(outlines[i], outlines[j]) or is_equals_sign(a, b) { continue }
      expect strokes.any(third => touch(third, a) and touch(third, b))
    }
  }
}

test "lines only come close where they're joined, directly or by a third" (seed: u64) {
  // Few sentences have two things at nearly one height, so this tries several.
  for size in 6..=30 by 3 {
    check_spacing(of(samples.sentence(seed +% u64(size), size).lines.join("\n")).figure.strokes)
  }
}

test "a clause's link doesn't run straight on into a slant that its verbs share" {
  diagram = drawn(
    "I subject left / left verb / because subordinator came / he subject came / loudly adverb and / came adverb-clause left / and conjunction sang / sang. adverb-clause left"
  )
  joint = diagram.line_of("loudly").from
  expect not diagram.figure.strokes.any(link => link.pen is :dashed and link.to == joint)
}

// Whether it's the dashed line across a fork, whose two sides run from its ends to one point.
fn is_across_fork(dashed: Stroke, strokes: [Stroke]) -> Bool {
  x = dashed.from.x
  sides = strokes
    .filter(side => side.pen is :solid and (side.from.x == x) != (side.to.x == x))
    .map(side => if side.from.x == x { (side.from, side.to) } else { (side.to, side.from) })
  sides.any(((upper, tip)) => {
    upper.y <= dashed.from.y
      and sides.any(
        ((lower, other)) => other == tip and lower.y >= dashed.from.y and lower != upper
      )
  })
}

fn top_and_bottom(stroke: Stroke) -> (Point, Point) {
  if stroke.from.y < stroke.to.y { (stroke.from, stroke.to) } else { (stroke.to, stroke.from) }
}

fn check_dashed_ends(strokes: [Stroke]) {
  levels = strokes.filter(it => it.pen is :solid and it.from.y == it.to.y)
  others = strokes.filter(it => it.from.y != it.to.y)
  for dashed in others.filter(it => it.pen is :dashed and not is_across_fork(it, strokes)) {
    (_, end) = top_and_bottom(dashed)
    line = levels.first_where(it => passes_through(it, end)) else continue
    for (joint, _) in others.map(top_and_bottom) {
      if passes_through(line, joint) { expect (joint.x - end.x).abs() >= 14 }
    }
  }
}

test "a dashed line from above meets a line clear of all that hangs from it" (seed: u64) {
  for size in [12, 30, 60] {
    check_dashed_ends(of(samples.sentence(seed, size).lines.join("\n")).figure.strokes)
  }
}

// Words of one length line things up in ways that other sentences seldom do.
test "blanks of one length keep each word's shape and owner, and the lines apart" (
  seed: u64,
  blank: BlankLength,
) {
  for size in [6, 20, 60] {
    lines = samples.sentence(seed, size).lines
    check_attachments(lines, blank)
    strokes = of(lines.join("\n"), blank).figure.strokes
    check_spacing(strokes)
    check_dashed_ends(strokes)
  }
}

test "blanks of one length are laid out as words of that length are" (seed: u64) {
  for (blank, pixels, stand_in) in [(25, 95, "mmmnn"), (60, 227, "mmmmmmmnnnnn")] {
    expect lettering.room_to_write(stand_in) == pixels
    lines = samples.sentence(seed, 30).lines
    var marks = samples.marks_in(lines)

    // A word that needs more room stays as it is.
    for edit mark in marks {
      if lettering.room_to_write(mark.word) <= pixels { mark.word = stand_in }
    }

    expect of(lines.join("\n"), blank).figure == of(with_numbered_owners(marks)).figure
  }
}
