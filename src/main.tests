// Runs the real main on a simulated machine. This file has the helpers for that, and the tests of
// the main job. The others are in command/, with a file for each topic.
import server/scenarios { CommandResult, main_host, read_file, run_command }
import ./command/sentences { marks }
import ./viewer { blanks_in, elements_in, geometry_of, texts_in }

pub const old_picture = "<svg>old</svg>"

pub fn with_tool(scene: fn()) {
  scenarios.run(main, autostart: false, files: [("in", marks), ("old.svg", old_picture)], scene)
}

pub fn refusal(exit_code: u8, message: Str) -> CommandResult {
  CommandResult { exit_code, stderr: "diagram: {message}\n" }
}

pub fn saved(name: Str) -> Text { read_file(name) else panic("{name} wasn't saved") }

const expected_pictures = embed "command/expected/"

// Returns a whole picture, to catch any change that a test's own details would miss.
pub fn expected(name: Str) -> Text {
  (_, bytes) = expected_pictures.first_where(file => file.0 == name) else panic("no {name}")
  bytes.utf8() else panic("{name} isn't text")
}

pub fn files_on_disk() -> Map<Text, List<u8>> {
  var files = Map<Text, List<u8>>()
  main_host().edit_disk(disk => files = copy disk.files)
  files
}

// Expects each of a copy's sheets to have those sentences, as they're drawn alone, and no others.
pub fn check_copy(option: Str, names: [Text], sheets: [List<Text>]) {
  var number = 0
  for index, sentences in sheets {
    var rest = elements_in(saved(names[index]))
    expect rest.count(it => it.name == "g" and it.attributes.has("stroke")) == sentences.size
    for text in sentences {
      number += 1
      expect run_command("{option} alone.svg", input: text) == CommandResult {}

      // Alone, a drawing comes after the root and the background. On a sheet it comes after its
      // number, and the group that moves it into place.
      alone = elements_in(saved("alone.svg")).filter(it => it.name != "style")[2..]
      start = 2 + (rest.find_where(it => it.text == "{number}.") else panic("no number {number}"))
      expect rest[start..].first_items(alone.size).map(it => it.look())
        == alone.map(it => it.look())
      rest = rest.split_off(start + alone.size)
    }

    expect rest.map(it => it.text) == ["Sheet {index + 1} of {sheets.size}"]
  }
}

test "a diagram is printed or saved" with scenarios {
  with_tool(() => {
    printed = run_command("in").stdout
    expect printed.starts_with("<svg ") and printed.ends_with("</svg>\n")
    expect [">Dogs<", ">chace<", ">&lt;cats&gt;&amp;<"].all(text => printed.count(text) == 1)
    expect run_command("", input: marks) == CommandResult { stdout: printed }
    expect run_command("in --finished old.svg") == CommandResult {}
    expect read_file("old.svg") == printed
  })
}

test "the practice copy has the same lines, with blanks and the sentence" with scenarios {
  with_tool(() => {
    expect run_command("-f a.svg -p b.svg", input: "(you) subject Sit\nSit verb\ndown! adverb Sit")
      == CommandResult {}
    finished = saved("a.svg")
    practice = saved("b.svg")
    expect texts_in(finished) == ["(you)", "down", "Sit"]
    expect texts_in(practice) == ["(", ")", "Sit down!"]
    expect geometry_of(practice) == geometry_of(finished)
    expect blanks_in(practice).size == 3
  })
}
