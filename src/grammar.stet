// Decides the shape of each word's line from its role.
import ./plan { Branch, Divider, Hanger, Item, Line, Place, Shape, Words }
import ./roles { Role, Slot }
import ./sentence { Sentence, WordId }

// Returns the diagram's separate lines, from top to bottom.
pub fn arrange(marked: Sentence) -> List<Line> {
  split_into_clauses(marked, marked.roots).map(verbs => clause_line(marked, verbs))
}

fn with_role(marked: Sentence, owner: WordId, role: Role) -> List<WordId> {
  marked.dependents(owner).filter(id => marked.role(id) == role)
}

// Returns the word and its parts, in the sentence's order.
fn words_of(marked: Sentence, id: WordId) -> Words {
  (with_role(marked, id, :part) + [id]).sorted()
}

// Returns the conjunctions that join `id` to the word before it.
fn conjunctions_of(marked: Sentence, id: WordId) -> List<WordId> {
  with_role(marked, id, :conjunction)
}

fn conjunction_words(marked: Sentence, id: WordId) -> Words {
  conjunctions_of(marked, id).flat_map(conjunction => words_of(marked, conjunction)).sorted()
}

fn require_unjoined(marked: Sentence, id: WordId) {
  if conjunctions_of(marked, id).first() is some(conjunction) {
    fail marked.mistake(
      conjunction,
      "has nothing before it to join; it belongs to the second of two words with the same role",
    )
  }
}

// Fails if something belongs to one of `id`'s conjunctions, and there's nowhere to draw it.
fn require_shareable(marked: Sentence, id: WordId, can_share: fn(Role) -> Bool) {
  for conjunction in conjunctions_of(marked, id) {
    for shared in marked.dependents(conjunction) {
      if marked.role(shared) is not :part and not can_share(marked.role(shared)) {
        fail marked.mistake(shared, "can't be shared by those words; give it to one of them")
      }
    }
  }
}

fn place_of(marked: Sentence, id: WordId) -> Place {
  Place { words: words_of(marked, id), hangers: hangers_of(marked, [id]) }
}

// Returns what belongs to any of the owners, in the sentence's order.
fn dependents_of(marked: Sentence, owners: [WordId]) -> List<WordId> {
  owners.flat_map(owner => copy marked.dependents(owner)).sorted()
}

fn hangers_of(marked: Sentence, owners: [WordId]) -> List<Hanger> {
  var hangers = List<Hanger>()
  siblings = dependents_of(marked, owners)
  for id in siblings {
    if shape_of(marked, siblings, id) is some(shape) {
      if hangers.is_empty() { require_unjoined(marked, id) }
      require_shareable(marked, id, _ => false)
      hangers.push(Hanger { conjunction: conjunction_words(marked, id), shape })
    }
  }

  hangers
}

// Returns none for a word that doesn't hang beneath its owner.
fn shape_of(marked: Sentence, siblings: [WordId], id: WordId) -> Shape? {
  match marked.role(id) {
    :modifier => :slant(place_of(marked, id))
    :preposition => {
      object = slot_line(marked, [id], :object)
      if object.is_empty() {
        fail marked.mistake(id, "has no object; if it needs none, mark it as an adverb")
      }

      :phrase(place_of(marked, id), object)
    }
    :noun(:indirect_object) => {
      // All of a verb's indirect objects share one slant.
      nouns = in_slot(marked, siblings, :indirect_object)
      if nouns[0] != id { return none }
      :phrase(Place {}, nouns_line(marked, nouns, :indirect_object))
    }
    :verb | :noun(_) | :conjunction | :part => none
  }
}

// A verb that has no subject of its own shares the one before it, and so is in the same clause.
fn split_into_clauses(marked: Sentence, verbs: [WordId]) -> List<List<WordId>> {
  var clauses = List<List<WordId>>()
  for verb in verbs {
    if not in_slot(marked, marked.dependents(verb), :subject).is_empty() {
      clauses.push([verb])
    } else if clauses.is_empty() {
      fail marked.mistake(verb, "has no subject; if it's implied, add it in parentheses, as (you)")
    } else {
      clauses[clauses.size - 1].push(verb)
    }
  }

  clauses
}

fn clause_line(marked: Sentence, verbs: [WordId]) -> Line {
  require_unjoined(marked, verbs[0])
  slot_line(marked, verbs[..1], :subject)
    + [Item.divider(:crossing)]
    + predicate_line(marked, verbs)
}

// Several verbs go on a fork. What they share hangs from its stem, or follows it.
fn predicate_line(marked: Sentence, verbs: [WordId]) -> Line {
  if verbs.size == 1 { return verb_line(marked, verbs[0]) }

  var branches = List<Branch>()
  for index, verb in verbs {
    conjunction = if index == 0 { [] } else { conjunction_words(marked, verb) }
    branches.push(Branch { conjunction, line: verb_line(marked, verb) })
  }

  conjunctions = verbs[1..].flat_map(verb => conjunctions_of(marked, verb))
  stem = Place { hangers: hangers_of(marked, conjunctions) }
  [Item.place(stem), Item.fork(branches)] + completion_line(marked, conjunctions)
}

// What follows a verb, in the order that it's drawn.
const completions: List<(Slot, Divider)> = [
  (:object, :upright),
  (:complement, :leaning),
  (:object_complement, :leaning),
]

fn verb_line(marked: Sentence, verb: WordId) -> Line {
  [Item.place(place_of(marked, verb))] + completion_line(marked, [verb])
}

fn completion_line(marked: Sentence, owners: [WordId]) -> Line {
  var line: Line = []
  for (slot, divider) in completions {
    filled = slot_line(marked, owners, slot)
    if not filled.is_empty() { line += [Item.divider(divider)] + filled }
  }

  line
}

fn in_slot(marked: Sentence, ids: [WordId], slot: Slot) -> List<WordId> {
  ids.filter(id => marked.role(id) == :noun(slot))
}

// Returns an empty line if nothing of the owners' is in that slot.
fn slot_line(marked: Sentence, owners: [WordId], slot: Slot) -> Line {
  nouns = in_slot(marked, dependents_of(marked, owners), slot)
  if nouns.is_empty() { [] } else { nouns_line(marked, nouns, slot) }
}

// Several nouns go on a fork, whose stem points toward their verb or preposition.
fn nouns_line(marked: Sentence, nouns: [WordId], slot: Slot) -> Line {
  require_unjoined(marked, nouns[0])
  if nouns.size == 1 { return noun_line(marked, nouns[0]) }

  var branches = List<Branch>()
  for id in nouns {
    require_shareable(marked, id, role => role is not :noun(_))
    branches.push(Branch {
      conjunction: conjunction_words(marked, id),
      line: noun_line(marked, id),
    })
  }

  conjunctions = nouns.flat_map(id => conjunctions_of(marked, id))
  stem = Item.place(Place { hangers: hangers_of(marked, conjunctions) })
  if slot is :subject { [:fork(branches), stem] } else { [stem, :fork(branches)] }
}

fn noun_line(marked: Sentence, id: WordId) -> Line { [:place(place_of(marked, id))] }
