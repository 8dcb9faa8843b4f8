import ./helpers { mistake_in }

test "each word is listed under its owner" {
  sentence = parse("\u{feff}# Monday\r\nDogs\tSubject  BARK\r\n\r\nwill helper bark\nbark. verb\n")
  expect sentence.words().map(word => word.shown()) == ["Dogs", "will", "bark"]
  expect sentence.roots == [2]
  expect sentence.dependents(2) == [0, 1]
  expect sentence.role(0) == :noun(:subject, :word)
}

test "a repeated word is named by its number" {
  expect parse("She subject had#2\nhad helper had#2\nhad verb\n#1 object had#2").dependents(2)
    == [0, 1, 3]
  expect mistake_in("She subject had / had helper had#2 / had verb", parse)
    == `1: "She" belongs to "had", which is there 2 times; say which, as in had#2`
  expect parse("(had) helper had#2,\nhad verb\nit object (HAD#2)").dependents(1) == [0, 2]
  name = each("go#0", "go#2", "go#x", "went")
  expect mistake_in("I subject {name} / go verb", parse)
    == "1: \"I\" belongs to \"{name}\", which isn't in the sentence"
}

test "a line that can't be read is named" {
  expect mistake_in("# nothing", parse) == "1: there are no words to draw"
  expect mistake_in(each("go verb / I", "go verb / New York subject go"), parse)
    == "2: expected a word, its role and the word it belongs to"
  expect mistake_in("go vreb", parse) == `1: "vreb" isn't a role; --help lists them`
  expect mistake_in("g\u{7}o verb", parse) == "1: there's a character that can't be printed"
  expect mistake_in("go verb / . part go", parse)
    == `2: punctuation goes on the word beside it, as in "dog,"`
}

test "an owner has to suit the role" {
  expect mistake_in("I subject / go verb", parse)
    == `1: "I" is marked subject, so it belongs to the verb of a clause; name that word after the role`
  expect mistake_in("I subject go / go verb I", parse)
    == `2: "go" is marked verb, so it belongs to no other word, but "I" is marked subject`
}

// Otherwise this would tie "A" to "big".
test "a conjunction belongs to a word after it" {
  expect mistake_in(
    "A article dog / big adjective dog / and conjunction big / red adjective dog / dog subject sat / sat verb",
    parse,
  ) == `3: "and" is a conjunction, so it belongs to a word after it, which it joins on`
}

test "words can't belong to each other in a circle" {
  circle = "never leads to a main verb, since words belong to each other in a circle"
  expect mistake_in("go verb / so adverb very / very adverb so", parse) == "2: \"so\" {circle}"
  expect mistake_in("go verb / so adverb so", parse) == "2: \"so\" {circle}"
  expect mistake_in("My adjective dog / dog appositive Rex / Rex appositive dog / ran verb", parse)
    == "2: \"dog\" {circle}"
}

test "the period comes off the last word that the learner wrote" {
  sentence = parse("Mr. part Li\nLi subject can\ncan. verb\n(swim) part can\n# the end")
  expect sentence.words().map(word => word.shown()) == ["Mr.", "Li", "can", "(swim)"]
  expect parse("(Mr.) subject can\ncan verb\n(swim.) part can").words().map(word => word.shown())
    == ["(Mr.)", "can", "(swim)"]
}

test "the sign doesn't matter in a name, or in counting repeats" {
  expect parse("I subject {each("m", "~m", "~M,")}\n{each("m", "~m")} verb").dependents(1) == [0]
  expect parse("I subject {each("m#2", "~m#2")}\nm helper m#2\n~m verb").dependents(2) == [0, 1]
  expect mistake_in("I subject ~m / m helper m#2 / ~m verb", parse)
    == `1: "I" belongs to "~m", which is there 2 times; say which, as in ~m#2`
}

test "a word with a ~ of its own is named with the sign or without it" {
  expect parse("Oh part {each("~5", "~~5", "~5#1")}\n~~5 interjection").dependents(1) == [0]

  sentence = parse("Oh part ~5\nah part ~~5\n~5 interjection\n~~5 interjection")
  expect sentence.dependents(2) == [0] and sentence.dependents(3) == [1]
}

test "the sign has to stand between two words that the learner wrote" {
  expect mistake_in("I subject am / {each("~(am)", "~“(am).")} verb", parse)
    == `2: "(am)" is implied, so it can't have a ~`
  expect mistake_in("{each("# Monday", "(you) subject Go")} / ~Go verb", parse)
    == `2: "Go" has a ~, but the learner wrote no word before it`
  expect mistake_in("go verb / {each("~", "~.", "~,”", "~...")} part go", parse)
    == `2: a ~ needs a word right after it, as in "~nt"`
}

test "a line that begins with a lone # is a mark just if it has a role and an owner" {
  start = "Go verb\n{each("", "  ")}#{each(" ", "\t")}"
  expect parse("{start}{each("object", "Adverb", "object-gerund")} Go").dependents(0) == [1]
  expect parse("{start}{each("", "verb", "objekt Go", "Go object", "object Go on")}").words().size
    == 1
  expect mistake_in("{start}object went", parse)
    == `2: "#" belongs to "went", which isn't in the sentence`
}

test "a line of hyphens in one sentence suggests --paper" {
  expected = "2: expected a word, its role and the word it belongs to"
  expect mistake_in("Oh interjection / {each("---", " -------\t")} / Ah interjection", parse)
    == "{expected}; to draw several sentences, use --paper"
  expect mistake_in("Oh interjection / {each("--", "---x", "———", "- - - -")}", parse) == expected
}

test "an invisible mark stays inside a word, and any other stays beside one" {
  word = each("a\u{feff}b", "a\u{200b}\u{200e}b", "a\u{200f}b", "\u{200d}a", "a\u{2060}")
  expect parse("Oh interjection\n{word} part Oh").word(1).shown() == word
}
