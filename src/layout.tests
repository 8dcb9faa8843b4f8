// These tests trace the finished figure, and measure what they find there.
import ./grammar
import ./helpers { with_new_lines }
import ./samples
import ./sentence
import ./tracing { Level, Raised }

// Where two raised things stand.
type Pairing =
  | one_line      // They're stilts on one line, or on one branch.
  | level_branch  // One is on a branch that runs straight on from the other's line.
  | other_branch  // One is on a branch that's higher or lower.
  | small_line    // One of them isn't a stilt.

// The room between two raised things, with all that's on them.
type Gap { room: Int, pairing: Pairing }

fn pairing_of(a: Raised, b: Raised) -> Pairing {
  if not a.is_stilt or not b.is_stilt { return :small_line }
  if a.level == b.level { return :one_line }
  if height_of(a.level) == height_of(b.level) { :level_branch } else { :other_branch }
}

fn height_of(level: Level) -> Int { (level.turns.last()?.branch else level.start).y }

fn are_on_different_branches(a: Level, b: Level) -> Bool {
  a.turns.any(turn => b.turns.any(other => turn.fork == other.fork and turn.branch != other.branch))
}

// Measures between each two things that are raised from one line or its forks, unless they're on
// different branches of one fork.
fn gaps_between_raised(marks: Str, blank: BlankLength? = none) -> List<Gap> {
  marked = sentence.parse(with_new_lines(marks))
  drawing = draw(marked.words(), grammar.arrange(marked), blank)
  raised = tracing.trace_figure(drawing, marked.roots).raised
  var gaps = List<Gap>()
  for index, later in raised {
    for earlier in raised[..index].filter(other => other.level.start == later.level.start) {
      if are_on_different_branches(earlier.level, later.level) { continue }
      room = later.reach.low - earlier.reach.high
      gaps.push(Gap { room, pairing: pairing_of(earlier, later) })
    }
  }

  gaps
}

test "a stilt moves just far enough, even past a fork or to clear a hanging clause" {
  gerund = "Reading subject-gerund helps / at preposition Reading / night object at / helps verb"
  clause = "we subject know / all adjective we / of preposition all / us object of / ourselves appositive we"
  expect gaps_between_raised(
    each(
      "{gerund} / to marker sleep / sleep object-infinitive helps",
      "{gerund} / and conjunction is / is verb / {clause} / know object-clause and",
      "{gerund} / it subject rains / rains adverb-clause Reading / {clause} / know object-clause helps",
    )
  ) == [Gap { room: 14, pairing: :one_line }]
}

test "a fork or a small line moves just far enough, wherever its words are centered" {
  gerund = "reading subject-gerund helps / local adjective newspapers / newspapers object reading / at preposition reading / night object at / helps verb"
  fork = "rest object-infinitive helps / and conjunction nap / nap object-infinitive helps"
  expect gaps_between_raised("{gerund} / {fork}").map(between => between.room).min() == 14

  adverbs = " / so adverb helps".repeat(each(0..4))
  expect gaps_between_raised("But conjunction helps / {gerund}{adverbs}")
    == [Gap { room: 14, pairing: :small_line }]
}

// Its verb is centered over the slants, and that's already far enough along.
test "a small line that's clear of the stilt before it doesn't move" {
  gerund = "reading subject-gerund helps / at preposition reading / night object at / helps verb"
  expect gaps_between_raised("But conjunction helps / {gerund}{" / so adverb helps".repeat(12)}")
    == [Gap { room: 288, pairing: :small_line }]
}

test "stilts on different branches of one fork still stand one above another" {
  marked = sentence.parse(
    "I subject like\nlike verb\nreading object-gerund like\nsinging object-gerund like"
  )
  [upper, lower] = tracing.trace_figure(
    draw(marked.words(), grammar.arrange(marked)),
    marked.roots,
  ).raised else panic("there are two stilts")
  expect upper.reach == lower.reach
}

test "things raised from one line or its forks never reach over or under each other" (seed: u64) {
  set_time_limit(120s)

  // Only some sentences have each pairing, so this goes on until it has met them all.
  var unmet: List<Pairing> = [:one_line, :other_branch, :small_line], next = seed
  while not unmet.is_empty() {
    for between in gaps_between_raised(samples.sentence(next, 60).lines.join("\n")) {
      expect between.room >= 14
      unmet.retain(pairing => pairing != between.pairing)
    }

    next = next +% 1
  }
}

test "stilts keep apart where a fork's branch runs straight on from their line" (seed: u64) {
  gaps = gaps_between_raised(samples.stilts_and_level_branch(seed, 8).join("\n"))
  expect gaps.count(between => between.pairing is :level_branch) >= 2
  for between in gaps { expect between.room >= 14 }
}

test "raised things keep apart among blanks of one length" (seed: u64, blank: BlankLength) {
  for lines in [samples.sentence(seed, 40).lines, samples.stilts_and_level_branch(seed, 4)] {
    for between in gaps_between_raised(lines.join("\n"), blank) { expect between.room >= 14 }
  }
}

test "the strokes and boxes show just what the plan says" (seed: u64) {
  for size in [10, 60] {
    marked = sentence.parse(samples.sentence(seed, size).lines.join("\n"))
    lines = grammar.arrange(marked)
    expect tracing.trace_figure(draw(marked.words(), lines), marked.roots).lines == lines
  }
}
