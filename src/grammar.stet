// Decides the shape of each word's line from its role.
import ./plan { Branch, Divider, Hanger, Item, Line, Link, Place, Shape, Words }
import ./roles { Form, Role, Slot }
import ./sentence { Sentence, WordId }
import ./word { name_of }

// Returns the diagram's separate lines, from top to bottom.
pub fn arrange(marked: Sentence) -> List<Line> {
  interjections = marked.roots.filter(id => marked.role(id) is :interjection)
  var lines = interjection_lines(marked, interjections)
  verbs = marked.roots.filter(id => marked.role(id) is :verb)
  if not verbs.is_empty() {
    lines.push(main_line(marked, split_into_units(marked, verbs)))
  }

  lines
}

// Each has its own line, unless a conjunction joins some, as in "Ladies and gentlemen".
fn interjection_lines(marked: Sentence, ids: [WordId]) -> List<Line> {
  var groups = List<List<WordId>>()
  for id in ids {
    is_joined = not groups.is_empty() and not conjunctions_of(marked, id).is_empty()
    if is_joined { groups[groups.size - 1].push(id) } else { groups.push([id]) }
  }

  groups.map(group => nouns_line(marked, group, :subject))
}

// Each main clause after the first hangs from the verb of the one before, by a step that carries
// their conjunction. A conjunction that begins the sentence goes above the first verb.
fn main_line(marked: Sentence, units: [List<WordId>]) -> Line {
  var next: Hanger? = none, line: Line = []
  for index, verbs in reverse units {
    require_shareable(marked, verbs[0], _ => false)
    conjunction = conjunction_words(marked, verbs[0])
    var clause = clause_of(marked, verbs)
    if next.take() is some(hanger) { clause.predicate.verb.hangers.push(hanger) }
    if index == 0 {
      clause.predicate.verb.introduction = conjunction
      line = clause.line()
    } else {
      clause.predicate.verb.anchor = :link(:stepped)
      next = Hanger { shape: :clause(:stepped, conjunction, clause.line()) }
    }
  }

  line
}

fn with_role(marked: Sentence, owner: WordId, role: Role) -> List<WordId> {
  marked.dependents(owner).filter(id => marked.role(id) == role)
}

// Returns the word with its parts and helpers, in the sentence's order. A conjunction's helpers are
// left out, since they go with the verbs that it joins.
fn words_of(marked: Sentence, id: WordId) -> Words {
  helpers = if marked.role(id) is :conjunction { [] } else { with_role(marked, id, :helper) }
  (with_role(marked, id, :part) + helpers + [id]).sorted()
}

// Returns the conjunctions that join `id` to the word before it.
fn conjunctions_of(marked: Sentence, id: WordId) -> List<WordId> {
  with_role(marked, id, :conjunction)
}

// The first verb's conjunctions are left out, since they join its whole clause to another.
fn conjunctions_between(marked: Sentence, verbs: [WordId]) -> List<WordId> {
  verbs[1..].flat_map(verb => conjunctions_of(marked, verb))
}

// Returns the words in that role which belong to any of the owners, with their parts.
fn words_in_role(marked: Sentence, owners: [WordId], role: Role) -> Words {
  owners
    .flat_map(owner => with_role(marked, owner, role))
    .flat_map(id => words_of(marked, id))
    .sorted()
}

fn conjunction_words(marked: Sentence, id: WordId) -> Words {
  words_in_role(marked, [id], :conjunction)
}

fn require_unjoined(marked: Sentence, id: WordId) {
  if conjunctions_of(marked, id).first() is some(conjunction) {
    fail marked.mistake(
      conjunction,
      "has nothing before it to join; it belongs to the second of two words with the same role",
    )
  }
}

// Fails if something belongs to one of `id`'s conjunctions, and there's nowhere to draw it.
fn require_shareable(marked: Sentence, id: WordId, can_share: fn(Role) -> Bool) {
  for conjunction in conjunctions_of(marked, id) {
    for shared in marked.dependents(conjunction) {
      role = marked.role(shared)
      if role is :part or can_share(role) { continue }
      fail marked.mistake(
        shared,
        if role is :helper {
          "can only be shared by the verbs of one clause; give it to its verb"
        } else {
          "can't be shared by those words; give it to one of them"
        },
      )
    }
  }
}

fn place_of(marked: Sentence, id: WordId) -> Place {
  Place { words: words_of(marked, id), hangers: hangers_of(marked, [id]) }
}

// Returns what belongs to any of the owners, in the sentence's order.
fn dependents_of(marked: Sentence, owners: [WordId]) -> List<WordId> {
  owners.flat_map(owner => copy marked.dependents(owner)).sorted()
}

fn hangers_of(marked: Sentence, owners: [WordId]) -> List<Hanger> {
  hanging = dependents_of(marked, owners).filter(id => marked.role(id).hangs())
  indirect_objects = in_slot(marked, hanging, :indirect_object)
  var hangers = List<Hanger>(), after_describers = 0
  for unit in split_into_units(marked, hanging) {
    id = unit[0]
    if marked.role(id).slot() is not :indirect_object {
      if after_describers == 0 { require_unjoined(marked, id) }
      require_shareable(marked, id, _ => false)
      hanger = Hanger { conjunction: conjunction_words(marked, id), shape: shape_of(marked, unit) }

      // Describing words that are tied together stay side by side, ahead of an indirect object.
      at = if hanger.is_tied() { after_describers } else { hangers.size }
      hangers.insert(at, hanger)
      after_describers = at + 1
    } else if id == indirect_objects[0] {
      // All of a verb's indirect objects share one slant.
      line = nouns_line(marked, indirect_objects, :indirect_object)
      hangers.push(Hanger { shape: :phrase(Place {}, line) })
    }
  }

  hangers
}

fn shape_of(marked: Sentence, unit: [WordId]) -> Shape {
  id = unit[0]
  match marked.role(id) {
    :modifier => :slant(place_of(marked, id))
    :preposition => {
      object = slot_line(marked, [id], :object)
      if object.is_empty() {
        fail marked.mistake(id, "has no object; if it needs none, mark it as an adverb")
      }

      :phrase(place_of(marked, id), object)
    }
    :participle => :bend(predicate_of(marked, unit).line())
    :infinitive => {
      marker = Place { words: words_in_role(marked, unit, :marker) }
      :phrase(marker, predicate_of(marked, unit).line())
    }
    :adverb_clause => hanging_clause(marked, unit, :slanted, none)
    :adjective_clause => hanging_clause(marked, unit, :straight, opening_word(marked, unit))
    else => panic("that role has no hanger of its own")
  }
}

// The link points at `target` if that's on the clause's own line, and otherwise at its verb.
fn hanging_clause(marked: Sentence, verbs: [WordId], link: Link, target: WordId?) -> Shape {
  var clause = clause_of(marked, verbs)
  is_linked = target is some(id)
    and (link_word(edit clause.subject, id, link)
      or link_word(edit clause.predicate.rest, id, link))
  if not is_linked { clause.predicate.verb.anchor = :link(link) }
  :clause(link, words_in_role(marked, verbs, :subordinator), clause.line())
}

// Points the link at that word's place. Returns false if the word isn't on the line itself.
fn link_word(edit line: Line, id: WordId, link: Link) -> Bool {
  for edit item in line {
    if edit item is :place(place) and place.words.has(id) {
      place.anchor = :link(link)
      return true
    }
  }

  false
}

// Of the words that belong to these verbs or are shared by them, returns the one whose phrase opens
// the clause, if any does. In an adjective clause that phrase holds the "who" or "which", however
// the learner spelled it. One that the learner left out opens the clause, wherever it's marked.
fn opening_word(marked: Sentence, verbs: [WordId]) -> WordId? {
  owners = verbs + conjunctions_between(marked, verbs)
  candidates = dependents_of(marked, owners).filter(id => marked.role(id) is not :conjunction)
  if candidates.first_where(id => is_implied_relative(marked, id)) is some(id) { return id }

  opening = try candidates.min_by(id => first_word(marked, id))
  first = first_word(marked, opening)
  if owners.all(owner => first < owner) { opening } else { none }
}

fn is_implied_relative(marked: Sentence, id: WordId) -> Bool {
  marked.word(id).is_implied
    and name_of(marked.word(id).spelling) is "that" | "which" | "who" | "whom"
    and marked.role(id) is :noun(:subject | :object | :complement | :object_complement, :word)
}

fn first_word(marked: Sentence, id: WordId) -> WordId {
  var first = id
  for dependent in marked.dependents(id) { first = min(first, first_word(marked, dependent)) }
  first
}

// A unit is a word, or the verbs of one clause. A verb that has no subject of its own shares that
// of the verb before it.
fn split_into_units(marked: Sentence, ids: [WordId]) -> List<List<WordId>> {
  var units = List<List<WordId>>()
  for id in ids {
    role = marked.role(id)
    if not role.heads_clause() or not in_slot(marked, marked.dependents(id), :subject).is_empty() {
      units.push([id])
    } else if units.last() is some(unit) and marked.role(unit[0]) == role {
      units[units.size - 1].push(id)
    } else {
      fail marked.mistake(id, "has no subject; if it's implied, add it in parentheses, as (you)")
    }
  }

  units
}

// `verb` is the place of the verb, or the stem of a fork of verbs, and `rest` is what follows it.
type Predicate { verb: Place, rest: Line }

fn Predicate.line(self) -> Line { [Item.place(@verb)] + @rest }

type Clause { subject: Line, predicate: Predicate }

fn Clause.line(self) -> Line { @subject + [Item.divider(:crossing)] + @predicate.line() }

fn clause_of(marked: Sentence, verbs: [WordId]) -> Clause {
  Clause {
    subject: slot_line(marked, verbs[..1], :subject),
    predicate: predicate_of(marked, verbs),
  }
}

// Several verbs go on a fork. What they share stands on its stem, hangs from that, or follows it.
fn predicate_of(marked: Sentence, verbs: [WordId]) -> Predicate {
  if verbs is [verb] {
    return Predicate { verb: place_of(marked, verb), rest: completion_line(marked, verbs) }
  }

  var branches = List<Branch>()
  for index, verb in verbs {
    conjunction = if index == 0 { [] } else { conjunction_words(marked, verb) }
    branches.push(Branch { conjunction, line: predicate_of(marked, [verb]).line() })
  }

  conjunctions = conjunctions_between(marked, verbs)
  helpers = words_in_role(marked, conjunctions, :helper)
  stem = Place { words: helpers, hangers: hangers_of(marked, conjunctions) }
  Predicate { verb: stem, rest: [Item.fork(branches)] + completion_line(marked, conjunctions) }
}

fn completion_line(marked: Sentence, owners: [WordId]) -> Line {
  after(:upright, slot_line(marked, owners, :object))
    + after(:leaning, slot_line(marked, owners, :complement))
    + after(:leaning, slot_line(marked, owners, :object_complement))
}

// An empty slot has no divider.
fn after(divider: Divider, line: Line) -> Line {
  if line.is_empty() { [] } else { [Item.divider(divider)] + line }
}

fn in_slot(marked: Sentence, ids: [WordId], slot: Slot) -> List<WordId> {
  ids.filter(id => marked.role(id).slot() == slot)
}

// Returns an empty line if nothing of the owners' is in that slot.
fn slot_line(marked: Sentence, owners: [WordId], slot: Slot) -> Line {
  nouns = in_slot(marked, dependents_of(marked, owners), slot)
  if nouns.is_empty() { [] } else { nouns_line(marked, nouns, slot) }
}

// Several nouns go on a fork, whose stem points toward their verb or preposition.
fn nouns_line(marked: Sentence, nouns: [WordId], slot: Slot) -> Line {
  require_unjoined(marked, nouns[0])
  units = split_into_units(marked, nouns)
  if units is [only] { return noun_line(marked, only) }

  var branches = List<Branch>()
  for unit in units {
    require_shareable(marked, unit[0], role => role.describes())
    branches.push(Branch {
      conjunction: conjunction_words(marked, unit[0]),
      line: noun_line(marked, unit),
    })
  }

  conjunctions = units.flat_map(unit => conjunctions_of(marked, unit[0]))
  stem = Item.place(Place { hangers: hangers_of(marked, conjunctions) })
  if slot is :subject { [:fork(branches), stem] } else { [stem, :fork(branches)] }
}

fn noun_line(marked: Sentence, unit: [WordId]) -> Line {
  form = if marked.role(unit[0]) is :noun(_, noun_form) { noun_form } else { Form.word }
  match form {
    :word =>
      [Item.place(place_of(marked, unit[0]))] + after(:equals, slot_line(marked, unit, :appositive))
    :clause => {
      var clause = clause_of(marked, unit)
      clause.predicate.verb.anchor = :post
      clause.predicate.verb.introduction = words_in_role(marked, unit, :subordinator)
      [:stilt(clause.line())]
    }
    :gerund => {
      Predicate { verb, rest } = predicate_of(marked, unit)
      foot = Place { hangers: verb.hangers, anchor: :post }
      [:stilt([Item.step(verb.words), Item.place(foot)] + rest)]
    }
    :infinitive => {
      var predicate = predicate_of(marked, unit)
      predicate.verb.anchor = :post
      [:stilt([Item.ramp(words_in_role(marked, unit, :marker))] + predicate.line())]
    }
  }
}
