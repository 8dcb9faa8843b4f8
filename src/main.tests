// These tests run the real main on a simulated machine.
import server/scenarios { CommandResult, main_host, read_file, run_command }
import ./command/sentences { marks, sorry }
import ./viewer { blanks_in, elements_in, geometry_of, place_of, texts_in }

pub const old_picture = "<svg>old</svg>"

pub fn with_tool(scene: fn()) {
  scenarios.run(main, autostart: false, files: [("in", marks), ("old.svg", old_picture)], scene)
}

pub fn refusal(exit_code: u8, message: Str) -> CommandResult {
  CommandResult { exit_code, stderr: "diagram: {message}\n" }
}

pub fn saved(name: Str) -> Text { read_file(name) else panic("{name} wasn't saved") }

const expected_pictures = embed "command/expected/"

// Returns a whole picture, to catch any change that a test's own details would miss.
pub fn expected(name: Str) -> Text {
  (_, bytes) = expected_pictures.first_where(file => file.0 == name) else panic("no {name}")
  bytes.utf8() else panic("{name} isn't text")
}

pub fn files_on_disk() -> Map<Text, List<u8>> {
  var files = Map<Text, List<u8>>()
  main_host().edit_disk(disk => files = copy disk.files)
  files
}

// Expects each of a copy's sheets to have those sentences, as they're drawn alone, and no others.
pub fn check_copy(option: Str, names: [Text], sheets: [List<Text>]) {
  var number = 0
  for index, sentences in sheets {
    var rest = elements_in(saved(names[index]))
    expect rest.count(it => it.name == "g" and it.attributes.has("stroke")) == sentences.size
    for text in sentences {
      number += 1
      expect run_command("{option} alone.svg", input: text) == CommandResult {}

      // Alone, a drawing comes after the root and the background. On a sheet it comes after its
      // number, and the group that moves it into place.
      alone = elements_in(saved("alone.svg")).filter(it => it.name != "style")[2..]
      start = 2 + (rest.find_where(it => it.text == "{number}.") else panic("no number {number}"))
      expect rest[start..].first_items(alone.size).map(it => it.look())
        == alone.map(it => it.look())
      rest = rest.split_off(start + alone.size)
    }

    expect rest.map(it => it.text) == ["Sheet {index + 1} of {sheets.size}"]
  }
}

test "a diagram is printed or saved" with scenarios {
  with_tool(() => {
    printed = run_command("in").stdout
    expect printed.starts_with("<svg ") and printed.ends_with("</svg>\n")
    expect [">Dogs<", ">chace<", ">&lt;cats&gt;&amp;<"].all(text => printed.count(text) == 1)
    expect run_command("", input: marks) == CommandResult { stdout: printed }
    expect run_command("in --finished old.svg") == CommandResult {}
    expect read_file("old.svg") == printed
  })
}

test "a conjunction's part stays on the dashed line, and one verb's helper stays beside it"
    with scenarios {
  with_tool(() => {
    input = "I subject walk\ncan helper walk\neither part or\nwalk verb\nor conjunction ride\nride. verb\n"
    image = run_command("", input).stdout

    // "either or" runs down the dashed line, and "can" is only on the branch for "walk".
    either = place_of(image, "either")
    expect either.degrees == 90 and either.x == place_of(image, "or").x
    expect place_of(image, "can").y == place_of(image, "walk").y < place_of(image, "ride").y
    expect image == expected("either_or.svg")
  })
}

test "the practice copy has the same lines, with blanks and the sentence" with scenarios {
  with_tool(() => {
    expect run_command("-f a.svg -p b.svg", input: "(you) subject Sit\nSit verb\ndown! adverb Sit")
      == CommandResult {}
    finished = saved("a.svg")
    practice = saved("b.svg")
    expect texts_in(finished) == ["(you)", "down", "Sit"]
    expect texts_in(practice) == ["(", ")", "Sit down!"]
    expect geometry_of(practice) == geometry_of(finished)
    expect blanks_in(practice).size == 3
  })
}

test "the sign for a missing space isn't drawn, and takes no room" with scenarios {
  with_tool(() => {
    input = "I subject m\n~m verb\nnot adverb ~m\ntired. complement m\n"
    image = run_command("", input).stdout
    expect texts_in(image) == ["I", "not", "m", "tired"]
    expect image == run_command("", input: input.replace("~", "")).stdout
    expect image == expected("sign.svg")
  })
}

test "the practice copy joins the words that the learner ran together" with scenarios {
  with_tool(() => {
    input = "I subject swim\ncan helper swim\n~not adverb swim\nswim verb\nand conjunction care\nI subject care\ndo helper care\n~nt adverb care\ncare. verb\n"
    expect run_command("--finished finished.svg --practice practice.svg", input) == CommandResult {}
    expect texts_in(saved("practice.svg")) == ["I cannot swim and I dont care."]
  })
}

test "the sign needs a word before it that the learner wrote" with scenarios {
  with_tool(() => {
    expect run_command("", input: "(you) subject Go\n~Go verb\nhome. adverb Go\n")
      == refusal(1, `line 2: "Go" has a ~, but the learner wrote no word before it`)
  })
}

test "a helper that's given to the subject is refused" with scenarios {
  with_tool(() => {
    expect run_command("", input: "I subject read\ncan helper I\nread. verb\n") == refusal(
      1,
      `line 2: "can" is marked helper, so it belongs to a verb or a conjunction that joins verbs, but "I" is marked subject`,
    )
  })
}

test "a participle can have a helper" with scenarios {
  with_tool(() => {
    input = "Having helper eaten\neaten, participle we\nwe subject left\nleft. verb\n"
    image = run_command("", input).stdout

    // "Having" is on the participle's own line, which hangs below the subject.
    expect place_of(image, "Having").y == place_of(image, "eaten").y > place_of(image, "we").y
    expect image == expected("participle.svg")
  })
}

test "a # that has a role and an owner is drawn" with scenarios {
  with_tool(() => {
    input = "# verb\n# the phone menu\n(you) subject Press\nPress verb\nthe article key\n# adjective key\nkey. object Press\n"
    image = run_command("", input).stdout

    // The other two lines that begin with # are comments.
    expect texts_in(image) == ["(you)", "Press", "the", "#", "key"]
    expect place_of(image, "#").degrees == 45
    expect image == expected("number_sign.svg")
  })
}

test "a link points at an implied (that), though it's marked after its verb" with scenarios {
  with_tool(() => {
    input = "The article book\nbook subject is\nI subject read\nread adjective-clause book\n(that) object read\nis verb\ngood. complement is\n"
    image = run_command("", input).stdout

    // Each piece of the link is straight above the middle of "(that)".
    that = place_of(image, "(that)")
    link = elements_in(image).filter(element => element.attributes.has("stroke-dasharray"))
    expect link.map(piece => piece.get("x2")) == List.filled(3, "{that.x + that.middle}")
    expect image == expected("implied_that.svg")
  })
}

test "an ending keeps its period on the diagram" with scenarios {
  with_tool(() => {
    image = run_command("", input: sorry).stdout
    expect texts_in(image) == ["Sorry", "I", "n't.", "ca"]
    expect image == expected("ending.svg")
  })
}

test "the practice copy rejoins an ending that keeps its period" with scenarios {
  with_tool(() => {
    expect run_command("--practice work.svg", input: sorry) == CommandResult {}
    expect texts_in(saved("work.svg")) == ["I can't. Sorry."]
    expect saved("work.svg").contains("I can&#39;t. Sorry.")
  })
}

test "invisible marks beside a word don't stop it being implied, or named" with scenarios {
  with_tool(() => {
    input =
      "# Monday\n\u{feff}(you)\u{200e} subject Sign\nSign verb\nhere. adverb \u{200b}Sign\u{200f}\n"
    image = run_command("", input).stdout

    // "here" found its owner, and no mark is left on "(you)".
    expect texts_in(image) == ["(you)", "here", "Sign"]
    expect image == expected("invisible_marks.svg")
  })
}

test "a heading above a byte-order mark doesn't give the implied word away" with scenarios {
  with_tool(() => {
    input = "# Monday\n\u{feff}(you) subject Sign\nSign verb\nhere. adverb Sign\n"
    (options, name) = each(("", "work"), ("--paper a4", "work-1"))
    expect run_command("{options} --practice work", input).exit_code == 0
    texts = texts_in(saved(name))
    expect texts.has("(") and texts.has(")") and texts.has("Sign here.")
  })
}

test "a line of hyphens and a comment may each begin with a byte-order mark" with scenarios {
  with_tool(() => {
    input = "I subject ca\nca verb\nn't. adverb ca\nSorry. interjection\n\u{feff}---\n\u{feff}# Tuesday\nI subject forgot\nforgot verb\nthe article 's'\n's'. object forgot\n"
    expect run_command("--paper a4 --practice work.svg", input)
      == CommandResult { stdout: "work-1.svg: sentences 1-2\n" }
    expect texts_in(saved("work-1.svg"))
      == ["1.", "I can't. Sorry.", "2.", "I forgot the 's'.", "Sheet 1 of 1"]
    expect saved("work-1.svg").count("&#39;") == 3
  })
}
