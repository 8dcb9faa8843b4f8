// Reads a diagram as a tutor would, for the tests of other modules: the shape of each word's line
// has to fit the role in its mark, and that line has to be attached to the owner in its mark. It
// shares no code with the grammar.
import ./figure { Figure }
import ./plan { Anchor, Hanger, Item, Line, Place, Shape, Words }
import ./samples { Mark }
import ./sentence { WordId }
import ./tracing

type Reader { marks: List<Mark>, confirmed: Words = [] }

// What some words may be marked as, and belong to, given where they're drawn.
type Position { roles: List<Text>, owners: Words }

fn position(role: Str, owners: [WordId]) -> Position { Position { roles: [role], owners } }

fn Position.with_form(self, form: Str) -> Position {
  Position { roles: @roles.map(role => "{role}-{form}"), owners: @owners }
}

fn ids_of(marks: [Mark]) -> Words { List.filled_by(marks.size, id => id) }

pub fn check(drawing: Figure, marks: [Mark]) {
  var reader = Reader { marks }
  roots = ids_of(marks).filter(id => marks[id].owner is none)
  for line in tracing.trace_figure(drawing, roots).lines {
    if line.has(:divider(:crossing)) {
      verbs = reader.clause(line, position("verb", []), none)
      _ = reader.group(verb_place(line).introduction, position("conjunction", verbs[..1]))
    } else {
      _ = reader.nouns(line, Position { roles: ["interjection", "address"], owners: [] })
    }
  }

  expect reader.confirmed.sorted() == ids_of(marks)
}

// Confirms words that stand side by side, and returns those that aren't just beside their owner.
fn Reader.group(edit self, words: Words, where_drawn: Position) -> Words {
  expect words.is_sorted()
  var chiefs: Words = []
  for id in words {
    mark = @marks[id]
    if mark.role is "part" | "helper" and mark.owner is some(owner) and words.has(owner) {
      expect mark.role == "part" or samples.is_verb(@marks[owner].role)
    } else {
      expect where_drawn.roles.has(mark.role)
      expect if mark.owner is some(owner) {
        where_drawn.owners.has(owner)
      } else {
        where_drawn.owners.is_empty()
      }

      chiefs.push(id)
    }
  }

  @confirmed += words
  chiefs
}

// Confirms a place that has one chief word, with all that hangs from it, and returns that word.
fn Reader.place(edit self, place: Place, where_drawn: Position) -> WordId {
  chiefs = @group(place.words, where_drawn)
  expect chiefs.size == 1
  @hangers(place.hangers, chiefs)
  chiefs[0]
}

fn place_in(item: Item) -> Place {
  :place(place) = item else panic("expected a place, and found {item}")
  place
}

fn verb_index(line: Line) -> Int { (line.find(:divider(:crossing)) else -1) + 1 }

fn verb_place(line: Line) -> Place { place_in(line[verb_index(line)]) }

// Returns each post or link that meets the line, with its place's index.
fn anchors_in(line: Line) -> List<(Int, Anchor)> {
  var anchors = List<(Int, Anchor)>()
  for index, item in line {
    if item is :place(place) and place.anchor is some(anchor) { anchors.push((index, anchor)) }
  }

  anchors
}

// Returns the clause's verbs. `anchor` is what it hangs or stands by.
fn Reader.clause(edit self, line: Line, where_drawn: Position, anchor: Anchor?) -> Words {
  at = verb_index(line)
  verbs = @predicate(line[at..], where_drawn)
  _ = @nouns(line[..at - 1], position("subject", verbs[..1]))

  target = if anchor is some(:link(:straight)) { @opening_place(line, verbs) else at } else { at }
  expect anchors_in(line) == if anchor is some(only) { [(target, only)] } else { [] }
  verbs
}

// Returns the word, its owner, and so on up to a root.
fn Reader.lineage(self, id: WordId) -> Words {
  var line: Words = [id]
  while @marks[line[line.size - 1]].owner is some(owner) { line.push(owner) }
  line
}

fn Reader.can_be_linked(self, id: WordId) -> Bool {
  @marks[id].role is "subject" | "object" | "complement" | "object-complement"
}

// Whether the lineage starts at a word that was left out of the clause, and stands for its noun.
fn Reader.is_left_out(self, lineage: Words, verbs: Words) -> Bool {
  owners = lineage[1..].filter(id => @marks[id].role != "conjunction")
  @marks[lineage[0]].word.lower_ascii() is "(that)" | "(which)" | "(who)" | "(whom)"
    and @can_be_linked(lineage[0])
    and verbs.has(owners[0])
}

// Finds the subject, object or complement on the clause's own line whose phrase has the clause's
// first word. That's one that was left out, if any was. A conjunction that joins the whole clause
// to another isn't part of it.
fn Reader.opening_place(self, line: Line, verbs: Words) -> Int? {
  lineages = ids_of(@marks).map(id => @lineage(id)).filter(lineage => {
    lineage.any(id => verbs.has(id))
      and not lineage.any(id => @marks[id].role == "conjunction" and @marks[id].owner == verbs[0])
  })

  opening = lineages.first_where(lineage => @is_left_out(lineage, verbs)) else lineages[0]
  line.find_where(
    item => item is :place(place) and place.words.any(id => opening.has(id) and @can_be_linked(id))
  )
}

// Confirms a verb or a fork of verbs, with all that follows, and returns the verbs.
fn Reader.predicate(edit self, line: [Item], where_drawn: Position) -> Words {
  first = place_in(line[0])
  some(:fork(branches)) = line.get(1) else {
    verb = @place(first, where_drawn)
    @completions(line[1..], [verb])
    return [verb]
  }

  var verbs: Words = [], conjunctions: Words = []
  for branch in branches {
    [verb] = @predicate(branch.line, where_drawn) else panic("a branch has a fork of verbs")
    conjunctions += @group(branch.conjunction, position("conjunction", [verb]))
    verbs.push(verb)
  }

  expect verbs.is_sorted()
  _ = @group(first.words, position("helper", conjunctions))
  @hangers(first.hangers, conjunctions, verbs)
  @completions(line[2..], conjunctions)
  verbs
}

// Confirms the objects and complements after a verb. Two leaning bars come in a fixed order.
fn Reader.completions(edit self, line: [Item], owners: Words) {
  if line.is_empty() { return }
  end = 1 + (line[1..].find_where(item => item is :divider(:upright | :leaning)) else line.size - 1)
  roles: List<Text> = match line[0] {
    :divider(:upright) => ["object"]
    :divider(:leaning) if end < line.size => ["complement"]
    :divider(:leaning) => ["complement", "object-complement"]
    else => panic("expected a bar after the verb, and found {line[0]}")
  }

  _ = @nouns(line[1..end], Position { roles, owners })
  @completions(line[end..], owners)
}

// Confirms a noun or a fork of nouns, and returns the first one's chief word.
fn Reader.nouns(edit self, line: [Item], where_drawn: Position) -> WordId {
  match line {
    [:fork(branches), :place(stem)] | [:place(stem), :fork(branches)] => {
      var nouns: Words = [], conjunctions: Words = []
      for branch in branches {
        noun = @nouns(branch.line, where_drawn)
        conjunctions += @group(branch.conjunction, position("conjunction", [noun]))
        nouns.push(noun)
      }

      expect nouns.is_sorted() and stem.words.is_empty()
      @hangers(stem.hangers, conjunctions)
      nouns[0]
    }
    [:stilt(raised)] => @raised(raised, where_drawn)
    [:place(place)] => @place(place, where_drawn)
    [:place(place), :divider(:equals), ..] => {
      noun = @place(place, where_drawn)
      _ = @nouns(line[2..], position("appositive", [noun]))
      noun
    }
    else => panic("expected a noun, and found {line}")
  }
}

fn Reader.raised(edit self, line: Line, where_drawn: Position) -> WordId {
  if line.has(:divider(:crossing)) {
    verbs = @clause(line, where_drawn.with_form("clause"), :post)
    _ = @group(verb_place(line).introduction, position("subordinator", verbs))
    return verbs[0]
  }

  expect anchors_in(line) == [(1, :post)]
  match line[0] {
    :step(words) => {
      foot = place_in(line[1])
      expect foot.words.is_empty()
      @predicate(
        [Item.place(Place { ..foot, words })] + line[2..],
        where_drawn.with_form("gerund"),
      )[0]
    }
    :ramp(marker) => {
      verbs = @predicate(line[1..], where_drawn.with_form("infinitive"))
      _ = @group(marker, position("marker", verbs))
      verbs[0]
    }
    else => panic("expected a step or a ramp, and found {line[0]}")
  }
}

fn Reader.describes(self, id: WordId) -> Bool {
  @marks[id].role is "article" | "adjective" | "adverb" | "preposition" | "participle"
    | "infinitive" | "adjective-clause" | "adverb-clause"
}

// If they hang from the stem of a fork of verbs, `verbs` has those.
fn Reader.hangers(edit self, hangers: [Hanger], owners: Words, verbs: Words = []) {
  var previous: WordId? = none
  for hanger in hangers {
    chief = @hanger(hanger.shape, owners, owners + verbs)
    if hanger.is_tied() {
      expect previous is some(id) and id < chief and @describes(id)

      // It passes over nothing that describes the same word, except the rest of a clause's verbs.
      for between in (previous else chief) + 1..chief {
        if @describes(between) and @marks[between].owner is some(owner) and owners.has(owner) {
          expect @marks[between].role.ends_with("-clause")
            and not @marks.any(mark => mark.owner == between and mark.role.starts_with("subject"))
        }
      }
    }

    _ = @group(hanger.conjunction, position("conjunction", [chief]))
    previous = chief
  }
}

// Returns its chief word. A main clause may only hang from a main verb, which is among `above`.
fn Reader.hanger(edit self, shape: Shape, owners: Words, above: Words) -> WordId {
  match shape {
    :slant(place) => @place(place, Position { roles: ["adjective", "adverb", "article"], owners })
    :bend(line) => @predicate(line, position("participle", owners))[0]
    :phrase(place, line) => @phrase(place, line, owners)
    :clause(:stepped, words, line) => {
      verb = @clause(line, position("verb", []), :link(:stepped))[0]
      _ = @group(words, position("conjunction", [verb]))
      expect @marks[..verb].find_last_where(mark => mark.role == "verb") is some(id)
        and above.has(id)
      verb
    }
    :clause(link, words, line) => {
      role = if link is :straight { "adjective-clause" } else { "adverb-clause" }
      verbs = @clause(line, position(role, owners), :link(link))
      _ = @group(words, position("subordinator", verbs))
      verbs[0]
    }
  }
}

// Three roles have this shape, so the marks say which to expect.
fn Reader.phrase(edit self, slant: Place, line: Line, owners: Words) -> WordId {
  if slant.words.any(id => @marks[id].role == "preposition") {
    preposition = @place(slant, position("preposition", owners))
    _ = @nouns(line, position("object", [preposition]))
    return preposition
  }

  if line[0] is :place(first) and first.words.any(id => @marks[id].role == "infinitive") {
    verbs = @predicate(line, position("infinitive", owners))
    _ = @group(slant.words, position("marker", verbs))
    return verbs[0]
  }

  expect slant == Place {}
  @nouns(line, position("indirect-object", owners))
}
