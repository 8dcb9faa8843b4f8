// Makes up marked sentences from a seed, for the tests of other modules.
import random

pub type Sample {
  rng: random.Rng,
  budget: Int,
  made: Int = 0,
  suffix: Text = "",  // tells apart the words of phrases that are otherwise alike
  pub lines: List<Text> = [],
  pub verb_conjunctions: List<Text> = [],  // those that join the verbs of one clause
}

// Returns well-formed marks for about `size` words, nested in every way that the roles allow.
pub fn sentence(seed: u64, size: Int) -> Sample {
  var sample = Sample { rng: random.new(seed), budget: size }
  if sample.chance(20) { sample.add_nouns("address", "") }
  for index in 0..sample.how_many() {
    sample.add_clause("verb", "", is_joined: index > 0 or sample.chance(10))
  }

  sample
}

// Returns a clause whose subject, object and complement are all raised. At least one of them is a
// fork whose middle branch runs straight on. `size` is for each raised phrase.
pub fn stilts_and_level_branch(seed: u64, size: Int) -> List<Text> {
  var sample = Sample { rng: random.new(seed), budget: 0, lines: ["is verb"] }
  forked = sample.rng.below(3)
  for index, slot in ["subject", "object", "complement"] {
    sample.budget = sample.made + size
    if index == forked or sample.chance(20) {
      sample.add_three_alike(slot, "is", has_form: true)
    } else {
      sample.add_noun(slot, "is", is_later: false, has_form: true)
    }
  }

  sample.lines
}

// Returns a sentence's marks after that many slips, each of which changes a role, changes an owner
// or moves a line. Many of them still make sense.
pub fn spoiled(seed: u64, size: Int, slips: Int) -> List<Text> {
  var rows = sentence(seed, size).lines.map(line => line.words().map(field => "{field}"))
  var rng = random.stream(seed, slips)
  for _ in 0..slips {
    at = rng.below(rows.size)
    match rng.below(3) {
      0 => rows[at][1] = roles[rng.below(roles.size)]
      1 => rows[at] = rows[at][..2] + [rows[rng.below(rows.size)][0]]
      else => {
        row = rows.remove(at)
        rows.insert(rng.below(rows.size + 1), row)
      }
    }
  }

  rows.map(row => row.join(" "))
}

// One line of marks. `owner` is the index of another.
pub data Mark { word: Text, role: Text, owner: Int? }

// Reads lines in which every word is different, and is named just as it's written.
pub fn marks_in(lines: [Text]) -> List<Mark> {
  rows = lines.map(line => line.words().list())
  rows.map(row => Mark {
    word: row[0],
    role: row[1],
    owner: row.get(2)
      .map(name => rows.find_where(other => other[0] == name) else panic("no {name}")),
  })
}

pub const roles: List<Text> = [
  "verb", "subject", "object", "complement", "object-complement", "indirect-object", "appositive",
  "adjective", "preposition", "participle", "infinitive", "marker", "adjective-clause",
  "adverb-clause", "conjunction", "subordinator", "part", "interjection", "subject-clause",
  "object-clause", "indirect-object-clause", "appositive-clause", "object-gerund",
  "subject-infinitive", "helper",
]

// Whether a word that's marked so is some form of a verb.
pub fn is_verb(role: Str) -> Bool {
  role.cut_last('-').1 is some("clause" | "gerund" | "infinitive")
    or role is "verb" | "participle" | "infinitive"
}

fn Sample.chance(edit self, percent: Int) -> Bool { @made < @budget and @rng.below(100) < percent }

fn Sample.how_many(edit self) -> Int {
  if @chance(25) { 2 + @rng.below(3) } else { 1 }
}

fn Sample.new_word(edit self) -> Text {
  @made += 1
  length = if @rng.below(10) == 0 { @rng.below(20) } else { @rng.below(4) }
  spelling = "w{@made}{"n".repeat(length)}{@suffix}"
  if @rng.below(10) == 0 { "({spelling})" } else { spelling }
}

fn Sample.mark(edit self, word: Str, role: Str, owner: Str) {
  @lines.push("{word} {role} {owner}")
  if role != "helper" and @chance(10) { @lines.push("{@new_word()} part {word}") }
}

fn Sample.add(edit self, role: Str, owner: Str) -> Text {
  word = @new_word()
  @mark(word, role, owner)
  word
}

fn Sample.add_clause(edit self, role: Str, owner: Str, is_joined: Bool) {
  first = @new_word()
  var conjunctions = List<Text>()
  for _ in 1..@how_many() { conjunctions.push(@new_word()) }

  if is_joined { _ = @add("conjunction", first) }
  if role != "verb" and @chance(if role == "adjective-clause" { 20 } else { 60 }) {
    _ = @add("subordinator", first)
  }

  if @chance(40) {
    @add_opening(@rng.choice([first] + conjunctions) else panic("there's a verb"))
  }

  is_inverted = @chance(10)
  if is_inverted { @mark(first, role, owner) }
  @add_nouns("subject", first)
  if not is_inverted { @mark(first, role, owner) }
  @add_rest_of_verb(first)
  for conjunction in conjunctions {
    verb = @new_word()
    @mark(conjunction, "conjunction", verb)
    @verb_conjunctions.push(conjunction)
    while @chance(30) { _ = @add("helper", conjunction) }
    @mark(verb, role, owner)
    @add_rest_of_verb(verb)
    if @chance(40) { @add_rest_of_verb(conjunction) }
  }
}

// Adds what comes before a subject, as "which" does in "which I read".
fn Sample.add_opening(edit self, verb: Str) {
  match @rng.below(5) {
    0 => @add_nouns("object", verb)
    1 => @add_nouns("complement", verb)
    2 => @add_describers(verb)
    else => @add_nouns("object-complement", verb)
  }
}

fn Sample.add_rest_of_verb(edit self, verb: Str) {
  if @chance(15) { _ = @add("helper", verb) }
  described = @lines.size
  @add_describers(verb)
  if @chance(15) {
    is_described = @lines.size > described
    @add_nouns("indirect-object", verb)
    @add_describers(verb, follows_another: is_described)
  }

  if @chance(50) { @add_nouns("object", verb) }
  if @chance(20) { @add_nouns("complement", verb) }
}

fn Sample.add_nouns(edit self, slot: Str, owner: Str) {
  can_raise = slot != "address"
  if @chance(3) {
    return @add_three_alike(slot, owner, has_form: can_raise and @chance(50))
  }

  for index in 0..@how_many() {
    @add_noun(slot, owner, is_later: index > 0, has_form: can_raise and @chance(25))
  }
}

// The branches of their fork are evenly spaced, so the middle one runs straight on from the stem.
fn Sample.add_three_alike(edit self, slot: Str, owner: Str, has_form: Bool) {
  (rng, made, suffix) = (@rng, @made, @suffix)
  for letter in ["a", "b", "c"] {
    (@rng, @made, @suffix) = (rng, made, suffix + letter)
    @add_noun(slot, owner, is_later: false, has_form)
  }

  @made += 2 * (@made - made)
  @suffix = suffix
}

fn Sample.add_noun(edit self, slot: Str, owner: Str, is_later: Bool, has_form: Bool) {
  if has_form and @chance(40) {
    return @add_clause("{slot}-clause", owner, is_joined: is_later)
  }

  noun = @new_word()
  if is_later and @chance(70) { @add_describers(@add("conjunction", noun)) }
  if @chance(20) { _ = @add("article", noun) }
  if has_form {
    @add_verb_form(noun, if @chance(50) { "{slot}-gerund" } else { "{slot}-infinitive" }, owner)
  } else {
    @mark(noun, slot, owner)
    @add_describers(noun)
    if @chance(10) { @add_nouns("appositive", noun) }
  }
}

fn Sample.add_verb_form(edit self, word: Str, role: Str, owner: Str) {
  if role.ends_with("infinitive") and @chance(80) { _ = @add("marker", word) }
  @mark(word, role, owner)
  @add_rest_of_verb(word)
}

fn Sample.add_describers(edit self, owner: Str, follows_another: Bool = false) {
  var is_first = not follows_another
  while @chance(40) {
    is_joined = not is_first and @chance(40)
    is_first = false
    kind = @rng.below(10)
    if kind < 2 {
      @add_clause(if kind == 0 { "adjective-clause" } else { "adverb-clause" }, owner, is_joined)
      continue
    }

    word = @new_word()
    if is_joined { _ = @add("conjunction", word) }
    match kind {
      2 => @add_verb_form(word, "participle", owner)
      3 => @add_verb_form(word, "infinitive", owner)
      4 | 5 => {
        @mark(word, "preposition", owner)
        if @chance(20) { @add_describers(word) }
        @add_nouns("object", word)
      }
      else => {
        @mark(word, "adjective", owner)
        if @chance(50) { @add_describers(word) }
      }
    }
  }
}
