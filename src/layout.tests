// These tests trace the finished figure, and measure what they find there.
import ./grammar
import ./samples
import ./sentence
import ./tracing

// The room between two stilts on one line, with all that's on them.
type Gap { room: Int, has_branch: Bool }

// Measures from each stilt to each earlier one on its line.
fn gaps_between_stilts(marks: Str) -> List<Gap> {
  marked = sentence.parse(marks.replace(" / ", "\n"))
  stilts = tracing.trace_figure(draw(marked.words(), grammar.arrange(marked)), marked.roots).stilts
  var gaps = List<Gap>()
  for index, later in stilts {
    for earlier in stilts[..index].filter(stilt => stilt.level.start == later.level.start) {
      gaps.push(Gap {
        room: later.reach.low - earlier.reach.high,
        has_branch: earlier.level.is_branch or later.level.is_branch,
      })
    }
  }

  gaps
}

test "a stilt moves just far enough, even past a fork or to clear a hanging clause" {
  gerund = "Reading subject-gerund helps / at preposition Reading / night object at / helps verb"
  clause = "we subject know / all adjective we / of preposition all / us object of / ourselves appositive we"
  expect gaps_between_stilts(
    each(
      "{gerund} / to marker sleep / sleep object-infinitive helps",
      "{gerund} / and conjunction is / is verb / {clause} / know object-clause and",
      "{gerund} / it subject rains / rains adverb-clause Reading / {clause} / know object-clause helps",
    )
  ) == [Gap { room: 14, has_branch: false }]
}

test "things raised from one line never reach over or under each other" (seed: u64) {
  set_time_limit(120s)

  // Only some sentences have two stilts on a line, so this goes on to one that does.
  var gaps = List<Gap>(), next = seed
  while gaps.is_empty() {
    gaps = gaps_between_stilts(samples.sentence(next, 60).lines.join("\n"))
    next = next +% 1
  }

  for between in gaps { expect between.room >= 14 }
}

test "stilts keep apart where a fork's branch runs straight on from their line" (seed: u64) {
  gaps = gaps_between_stilts(samples.stilts_and_level_branch(seed, 8).join("\n"))
  expect gaps.count(between => between.has_branch) >= 2
  for between in gaps { expect between.room >= 14 }
}

test "the strokes and boxes show just what the plan says" (seed: u64) {
  for size in [10, 60] {
    marked = sentence.parse(samples.sentence(seed, size).lines.join("\n"))
    lines = grammar.arrange(marked)
    expect tracing.trace_figure(draw(marked.words(), lines), marked.roots).lines == lines
  }
}
