import ./helpers { mistake_in, with_new_lines }
import ./sentence

// Returns the plan in shorthand.
fn sketch(marks: Str) -> Text {
  marked = sentence.parse(with_new_lines(marks))
  shown = marked.words().map(word => word.shown())
  arrange(marked).map(line => sketch_line(shown, line)).join("; ")
}

fn sketch_words(shown: [Text], words: Words) -> Text { words.map(id => shown[id]).join(" ") }

fn joined(shown: [Text], conjunction: Words, rest: Str) -> Text {
  if conjunction.is_empty() { rest } else { "{sketch_words(shown, conjunction)}: {rest}" }
}

fn sketch_line(shown: [Text], line: Line) -> Text {
  line.map(item => sketch_item(shown, item)).join(" ")
}

fn sketch_place(shown: [Text], place: Place) -> Text {
  hangers = place.hangers
    .map(hanger => joined(shown, hanger.conjunction, sketch_hanger(shown, hanger)))
    .join(", ")
  joined(shown, place.introduction, sketch_words(shown, place.words))
    + (if place.anchor is none { "" } else { "*" })
    + (if hangers.is_empty() { "" } else { "[{hangers}]" })
}

fn sketch_hanger(shown: [Text], hanger: Hanger) -> Text {
  match hanger.shape {
    :slant(place) => sketch_place(shown, place)
    :bend(line) => "~{sketch_line(shown, line)}"
    :clause(link, words, line) => "{link.name}({joined(shown, words, sketch_line(shown, line))})"
    :phrase(place, line) => "{sketch_place(shown, place)}_{sketch_line(shown, line)}"
  }
}

fn sketch_item(shown: [Text], item: Item) -> Text {
  match item {
    :place(place) => sketch_place(shown, place)
    :fork(branches) => {
      parts =
        branches.map(branch => joined(shown, branch.conjunction, sketch_line(shown, branch.line)))
      "<{parts.join("; ")}>"
    }
    :stilt(line) => "^({sketch_line(shown, line)})"
    :step(words) => "{sketch_words(shown, words)}~"
    :ramp(words) => "{sketch_words(shown, words)}_"
    :divider(:crossing) => "+"
    :divider(:equals) => "="
    :divider(:upright) => "|"
    :divider(:leaning) => `\`
  }
}

test "subject, verb and object go on the baseline, whatever their order" {
  expect sketch("Dogs subject chase / chase verb / cats object chase") == "Dogs + chase | cats"
  expect sketch("What object see / did helper see / you subject see / see? verb")
    == "you + did see | What"
}

test "a complement follows a leaning divider" {
  expect sketch("I subject am / am verb / tired complement am") == `I + am \ tired`
  expect sketch("(you) subject Call / Call verb / me object Call / Al object-complement Call")
    == `(you) + Call | me \ Al`
}

test "a main verb needs a subject" {
  expect mistake_in("Stop verb", sketch)
    == `1: "Stop" has no subject; if it's implied, add it in parentheses, as (you)`
}

test "describing words hang from what they describe" {
  expect sketch("A article dog / very adverb old / old adjective dog / dog subject sat / sat verb")
    == "dog[A, old[very]] + sat"
}

test "a preposition carries its object, and an indirect object has a bare slant" {
  expect sketch("I subject go / go verb / out preposition go / of part out / town object out")
    == "I + go[out of_town]"
  expect sketch("I subject gave / gave verb / Al indirect-object gave / tea object gave")
    == "I + gave[_Al] | tea"
  expect mistake_in("I subject gave / gave verb / up preposition gave", sketch)
    == `3: "up" has no object; if it needs none, mark it as an adverb`
}

test "joined nouns go on a fork, with what they share on its stem" {
  expect sketch(
    "Old adjective and / men subject sat / and conjunction women / women subject sat / sat verb"
  ) == "<men; and: women> [Old] + sat"
  expect sketch(
    "I subject eat / eat verb / either part or / ham object eat / or conjunction jam / jam object eat"
  ) == "I + eat |  <ham; either or: jam>"
}

test "verbs that share a subject go on a fork, which closes for an object that they share" {
  expect sketch(
    "I subject wash / wash verb / and conjunction dry / dry verb / cups object and / daily adverb and"
  ) == "I + [daily] <wash; and: dry> | cups"
}

test "helpers of any of a fork's conjunctions go on its stem, in the sentence's order" {
  expect sketch(
    "I subject read / may helper or / have helper and / read verb / and conjunction sung / sung verb / or conjunction slept / slept verb"
  ) == "I + may have <read; and: sung; or: slept>"
  expect sketch(
    "Men subject left / who subject read / can helper and / read adjective-clause Men / and conjunction write / write adjective-clause Men / left verb"
  ) == "Men[straight(who* + can <read; and: write>)] + left"
}

test "a conjunction keeps its part, and one verb keeps its helper" {
  expect sketch(
    "I subject walk / can helper walk / either part or / walk verb / or conjunction ride / ride. verb"
  ) == "I +  <can walk; either or: ride>"
}

test "a helper can't belong to a subordinator" {
  expect mistake_in(
    "I subject go / go verb / if subordinator pay / I subject pay / can helper if / pay adverb-clause go",
    sketch,
  )
    == `5: "can" is marked helper, so it belongs to a verb or a conjunction that joins verbs, but "if" is marked subordinator`
}

test "only the verbs of one clause can share a helper" {
  problem = `"can" can only be shared by the verbs of one clause; give it to its verb`
  expect mistake_in(
    "Al subject swim / and conjunction Jo / Jo subject swim / can helper and / swim. verb",
    sketch,
  ) == "4: {problem}"
  expect mistake_in(
    "I subject read / can helper and / read verb / and conjunction writes / she subject writes / writes. verb",
    sketch,
  ) == "2: {problem}"
}

// Tries giving each kind of word to the "and" in these marks, and returns the roles that it takes.
fn shared_roles(marks: Str) -> Text {
  ["helper", "adverb", "object", "indirect-object", "complement", "object-complement", "appositive"]
    .filter(role => not mistake_in("{marks} / it {role} and", sketch).contains(`"it"`))
    .join(" ")
}

test "each kind of fork shares what the README says" {
  expect shared_roles("I subject go / go verb / and conjunction do / do verb")
    == "helper adverb object indirect-object complement object-complement"

  start = "I subject like / like verb"
  noun = each("object", "object-gerund", "object-infinitive")
  expect shared_roles("{start} / a {noun} like / and conjunction b / b {noun} like") == "adverb"
  expect shared_roles(
    "{start} / he subject a / a object-clause like / and conjunction b / we subject b / b object-clause like"
  ) == "adverb"
  expect shared_roles("Al address / and conjunction Jo / Jo address") == "adverb"

  describer = each("adverb", "participle", "infinitive")
  expect shared_roles("{start} / a {describer} like / and conjunction b / b {describer} like") == ""
  expect shared_roles("{start} / and conjunction do / we subject do / do verb") == ""
}

test "a conjunction has to join something" {
  expect mistake_in("and conjunction Al / Al subject ran / Jo subject ran / ran verb", sketch)
    == `1: "and" has nothing before it to join; it belongs to the second of two words with the same role`
  expect mistake_in(
    "Al subject ran / and conjunction Jo / Jo subject ran / ran verb / it object and",
    sketch,
  ) == `5: "it" can't be shared by those words; give it to one of them`
}

test "joined describing words are tied together" {
  marks =
    "I subject read / read verb / slowly adverb read / but conjunction with / with preposition read"
  expect sketch("{marks} / care object with") == "I + read[slowly, but: with_care]"
  expect mistake_in("{marks} / care object with / very adverb but", sketch)
    == `7: "very" can't be shared by those words; give it to one of them`
}

test "a conjunction doesn't tie a describing word to an indirect object" {
  rest = "read verb / me indirect-object read / it, object read / but conjunction well / well. adverb read"
  expect sketch("She subject read / slowly adverb read / {rest}")
    == "She + read[slowly, but: well, _me] | it"
  expect mistake_in("She subject read / {rest}", sketch)
    == `5: "but" has nothing before it to join; it belongs to the second of two words with the same role`
}

test "a clause that fills a slot is raised on a stilt" {
  expect sketch(
    "I subject know / know verb / that subordinator can / you subject can / can object-clause know"
  ) == "I + know | ^(you + that: can*)"
  expect sketch(
    "Who subject eats / eats subject-clause pays / or conjunction drinks / drinks subject-clause pays / pays verb"
  ) == "^(Who + * <eats; or: drinks>) + pays"
  expect mistake_in("I subject know / know verb / it object know / can object-clause know", sketch)
    == `4: "can" has no subject; if it's implied, add it in parentheses, as (you)`
}

test "a gerund or an infinitive that fills a slot is raised on a stilt" {
  expect sketch("Reading subject-gerund helps / maps object Reading / helps verb")
    == "^(Reading~ * | maps) + helps"
  expect sketch("I subject want / want verb / to marker read / read object-infinitive want")
    == "I + want | ^(to_ read*)"
}

test "a participle or an infinitive that describes a word hangs from it" {
  expect sketch("Men subject left / holding participle Men / hats object holding / left verb")
    == "Men[~holding | hats] + left"
  expect sketch("I subject came / came verb / to marker learn / learn infinitive came")
    == "I + came[to_learn]"
}

test "an adverb clause hangs by its verb" {
  expect sketch(
    "I subject ran / ran verb / as subordinator rained / it subject rained / rained adverb-clause ran"
  ) == "I + ran[slanted(as: it + rained*)]"
}

test "an adjective clause hangs by the word that opens it" {
  start = "Men subject left / left verb"
  expect sketch("{start} / hoo subject ate / ate adjective-clause Men")
    == "Men[straight(hoo* + ate)] + left"
  expect sketch(
    "{start} / whose adjective dogs / dogs object fed / I subject fed / fed adjective-clause Men"
  ) == "Men[straight(I + fed | dogs*[whose])] + left"
  expect sketch(
    "{start} / to preposition spoke / whom object to / I subject spoke / spoke adjective-clause Men"
  ) == "Men[straight(I + spoke*[to_whom])] + left"
  expect sketch("{start} / said adjective-clause Men / he subject said")
    == "Men[straight(he + said*)] + left"
}

test "an adjective clause that opens on a fork's branch hangs by its verb" {
  expect sketch(
    "Men subject left / whose adjective sons / sons subject read / and conjunction daughters / daughters subject read / read adjective-clause Men / left verb"
  ) == "Men[straight(<sons[whose]; and: daughters>  + read*)] + left"
}

test "an adjective clause hangs by an opening word that its verbs share" {
  rest = "I subject read / read adjective-clause Books / and conjunction love / love adjective-clause Books / help verb"
  expect sketch("Books subject help / which object and / {rest}")
    == "Books[straight(I +  <read; and: love> | which*)] + help"
  expect sketch("Books subject help / in preposition and / which object in / {rest}")
    == "Books[straight(I + *[in_which] <read; and: love>)] + help"
}

// Returns the sketch of a clause about "book", whose marks begin with "I read".
fn clause_with(rest: Str) -> Text {
  sketch("book interjection / I subject read / read adjective-clause book / {rest}")
    .trim_prefix("book[straight(")
    .trim_suffix(")]")
}

test "an adjective clause hangs by its implied that, which, who or whom, wherever that's marked" {
  word = each("(that)", "(which)", "(who)", "(whom)", "(That)", "(WHOM)")
  expect clause_with("{word}{each("", ",", ".")} object read") == "I + read | {word}*"
  expect clause_with("{word} {each("complement", "object-complement")} read")
    == "I + read \\ {word}*"
  expect sketch("book interjection / fell adjective-clause book / {word} subject fell")
    == "book[straight({word}* + fell)]"
}

test "of two implied words, an adjective clause hangs by the first" {
  expect clause_with("(that) object read / (which) complement read")
    == `I + read | (that)* \ (which)`
  expect clause_with("(which) complement read / (that) object read")
    == `I + read | (that) \ (which)*`
}

test "an implied word that verbs share is linked, and one on a branch leaves the link to the verb" {
  verbs = "and conjunction love / love adjective-clause book"
  expect clause_with("{verbs} / (that) object and") == "I +  <read; and: love> | (that)*"
  expect clause_with("{verbs} / (that) object love") == "I + * <read; and: love | (that)>"
  expect clause_with("it object read / (that) object read") == "I + read* |  <it; (that)>"
}

test "no other word takes the link from the one that opens the clause" {
  rest = each(
    "that object read",
    "(it) object read",
    "(whose) object read",
    "(that) adverb read",
    "(whom) indirect-object read",
    "to preposition read / (whom) object to",
    "learn object-infinitive read / (that) object learn",
  )
  expect clause_with(rest).starts_with("I* + read")
}

test "main clauses are joined by a step, and an opening conjunction goes overhead" {
  expect sketch(
    "But conjunction ran / I subject ran / ran verb / and conjunction sat / he subject sat / sat verb"
  ) == "I + But: ran[stepped(and: he + sat*)]"
}

test "an appositive follows the noun that it renames" {
  expect sketch("My adjective son / son subject reads / Al appositive son / reads verb")
    == "son[My] = Al + reads"
}

test "an interjection has a line of its own" {
  expect sketch("Hello! interjection") == "Hello"
  expect sketch(
    "Oh interjection / Al address / and conjunction Jo / Jo address / (you) subject sit / sit verb"
  ) == "Oh; <Al; and: Jo> ; (you) + sit"
}
