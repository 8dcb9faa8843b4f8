// A sentence's diagram, which has passed the checks that a tutor relies on.
import ./collisions
import ./figure { Figure, Label }
import ./grammar
import ./layout
import ./lettering { BlankLength }
import ./sentence
import ./word { Word }

pub type Diagram { pub readonly words: List<Word>, pub readonly figure: Figure }
  claim @figure.labels.size == @words.size
  claim every id in 0..@words.size { @figure.labels.count(label => label.word == id) == 1 }
  claim every label in @figure.labels { 0 <= label.word < @words.size }
  claim every label in @figure.labels { has_room(label, @words[label.word]) }
  claim collisions.words_are_apart(@figure.labels)
  claim collisions.words_are_off_lines(@figure.labels, @figure.strokes)
  claim collisions.lines_meet_at_joints(@figure.strokes, @figure.joints)

fn has_each_word_once(labels: [Label], word_count: Int) -> Bool {
  claim if result { labels.size == word_count }
  claim if result {
    every id in 0..word_count { labels.count(label => label.word == id) == 1 }
  }

  labels.size == word_count
    and every id in 0..word_count { labels.count(label => label.word == id) == 1 }
}

pub fn has_room(label: Label, word: Word) -> Bool {
  label.length() >= lettering.room_to_write(word.shown())
}

// Fails with a `sentence.Mistake` if the marks make no sense.
pub fn of(marks: Str, blank: BlankLength? = none) -> Diagram {
  marked = sentence.parse(marks)
  words = marked.words()
  drawing = layout.draw(words, grammar.arrange(marked), blank)
  if not has_each_word_once(drawing.labels, words.size) {
    panic("the layout lost or repeated a word")
  }

  if not drawing.labels.all(label => has_room(label, words[label.word])) {
    panic("the layout left too little room for a word")
  }

  if not collisions.is_clear(drawing) { panic("the layout has a collision") }
  Diagram { words, figure: drawing }
}
