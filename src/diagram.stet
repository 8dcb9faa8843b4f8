// A sentence's diagram, which has passed the checks that a tutor relies on.
import ./collisions
import ./figure { Figure, Label }
import ./grammar
import ./layout
import ./sentence
import ./word { Word }

pub type Diagram { pub readonly words: List<Word>, pub readonly figure: Figure }
  claim has_each_word_once(@figure.labels, @words.size)
  claim collisions.is_clear(@figure)

fn has_each_word_once(labels: [Label], word_count: Int) -> Bool {
  claim if result {
    every id in 0..word_count { labels.count(label => label.word == id) == 1 }
  }

  labels.size == word_count
    and every id in 0..word_count { labels.count(label => label.word == id) == 1 }
}

// Fails with a `sentence.Mistake` if the marks make no sense.
pub fn of(marks: Str) -> Diagram {
  marked = sentence.parse(marks)
  words = marked.words()
  drawing = layout.draw(words, grammar.arrange(marked))
  if not has_each_word_once(drawing.labels, words.size) {
    panic("the layout lost or repeated a word")
  }

  if not collisions.is_clear(drawing) { panic("the layout has a collision") }
  Diagram { words, figure: drawing }
}
