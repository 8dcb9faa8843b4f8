// Decides the shape of each word's line from its role.
import ./plan { Divider, Hanger, Item, Line, Place, Shape, Words }
import ./roles { Role, Slot }
import ./sentence { Sentence, WordId }

// Returns the diagram's separate lines, from top to bottom.
pub fn arrange(marked: Sentence) -> List<Line> {
  marked.roots.map(verb => clause_line(marked, verb))
}

fn with_role(marked: Sentence, owner: WordId, role: Role) -> List<WordId> {
  marked.dependents(owner).filter(id => marked.role(id) == role)
}

// Returns the word and its parts, in the sentence's order.
fn words_of(marked: Sentence, id: WordId) -> Words {
  (with_role(marked, id, :part) + [id]).sorted()
}

fn place_of(marked: Sentence, id: WordId) -> Place {
  Place { words: words_of(marked, id), hangers: hangers_of(marked, id) }
}

fn hangers_of(marked: Sentence, owner: WordId) -> List<Hanger> {
  var hangers = List<Hanger>()
  for id in marked.dependents(owner) {
    if shape_of(marked, owner, id) is some(shape) { hangers.push(Hanger { shape }) }
  }

  hangers
}

// Returns none for a word that doesn't hang beneath its owner.
fn shape_of(marked: Sentence, owner: WordId, id: WordId) -> Shape? {
  match marked.role(id) {
    :modifier => :slant(place_of(marked, id))
    :preposition => {
      object = slot_line(marked, id, :object)
      if object.is_empty() {
        fail marked.mistake(id, "has no object; if it needs none, mark it as an adverb")
      }

      :phrase(place_of(marked, id), object)
    }
    :noun(:indirect_object) => {
      // All of a verb's indirect objects share one slant.
      if with_role(marked, owner, marked.role(id))[0] != id { return none }
      :phrase(Place {}, slot_line(marked, owner, :indirect_object))
    }
    :verb | :noun(_) | :part => none
  }
}

fn clause_line(marked: Sentence, verb: WordId) -> Line {
  subject = slot_line(marked, verb, :subject)
  if subject.is_empty() {
    fail marked.mistake(verb, "has no subject; if it's implied, add it in parentheses, as (you)")
  }

  subject + [Item.divider(:crossing)] + verb_line(marked, verb)
}

// What follows a verb, in the order that it's drawn.
const completions: List<(Slot, Divider)> = [
  (:object, :upright),
  (:complement, :leaning),
  (:object_complement, :leaning),
]

fn verb_line(marked: Sentence, verb: WordId) -> Line {
  [Item.place(place_of(marked, verb))] + completion_line(marked, verb)
}

fn completion_line(marked: Sentence, owner: WordId) -> Line {
  var line: Line = []
  for (slot, divider) in completions {
    filled = slot_line(marked, owner, slot)
    if not filled.is_empty() { line += [Item.divider(divider)] + filled }
  }

  line
}

// Returns an empty line if nothing of the owner's is in that slot.
fn slot_line(marked: Sentence, owner: WordId, slot: Slot) -> Line {
  with_role(marked, owner, :noun(slot)).map(id => Item.place(place_of(marked, id)))
}
