// These tests run the real main on a simulated machine.
import server/scenarios { CommandResult, check_all_or_nothing, read_file, run_command }

const marks = "Dogs subject chace\nchace verb\n<cats>&. object chace\n"

fn with_tool(scene: fn()) {
  scenarios.run(main, autostart: false, files: [("in", marks), ("old.svg", "old")], scene)
}

fn refusal(exit_code: u8, message: Str) -> CommandResult {
  CommandResult { exit_code, stderr: "diagram: {message}\n" }
}

test "a diagram is printed or saved" with scenarios {
  with_tool(() => {
    printed = run_command("in").stdout
    expect printed.starts_with("<svg ") and printed.ends_with("</svg>\n")
    expect [">Dogs<", ">chace<", ">&lt;cats&gt;&amp;<"].all(text => printed.count(text) == 1)
    expect run_command("", input: marks) == CommandResult { stdout: printed }
    expect run_command("in --finished old.svg") == CommandResult {}
    expect read_file("old.svg") == printed
  })
}

test "a run that's refused changes no file" with scenarios {
  with_tool(() => {
    expect run_command("-f old.svg", input: "go verb\nI subjekt go")
      == refusal(1, `line 2: "subjekt" isn't a role; --help lists them`)
    expect run_command("-f old.svg", input: [0xff]) == refusal(2, "the input isn't UTF-8 text")
    expect run_command("x -f old.svg") == refusal(2, `"x": no such file or folder`)
    expect run_command("in -f ./in") == refusal(2, "in and ./in are the same file")
    expect run_command("in -f no/out.svg") == refusal(3, `"no/out.svg": no such file or folder`)
    expect read_file("old.svg") == "old" and read_file("in") == marks
  })
}

test "whatever fails, a saved diagram is the old one or the new one" with scenarios {
  with_tool(() => check_all_or_nothing("in -f old.svg"))
}

test "the practice copy has the same lines, with blanks and the sentence" with scenarios {
  with_tool(() => {
    expect run_command("-f a.svg -p b.svg", input: "(you) subject Sit\nSit verb\ndown! adverb Sit")
      == CommandResult {}
    finished = read_file("a.svg") else panic("no finished copy")
    practice = read_file("b.svg") else panic("no practice copy")
    expect texts_in(finished) == ["(you)", "down", "Sit"]
    expect texts_in(practice) == ["(", ")", "Sit down!"]
    expect geometry_of(practice) == geometry_of(finished)
    expect practice.count("<rect y=") == 3
  })
}

fn texts_in(image: Str) -> List<Text> {
  var texts = List<Text>()
  for piece in image.split_text("</text>") {
    if piece.cut_last('>').1 is some(text) and not text.is_blank() { texts.push(text) }
  }

  texts
}

// Returns the first tag of each line but the sentence's, which has a size, a stroke or a word's
// place.
fn geometry_of(image: Str) -> List<Str> {
  image.lines().filter(line => not line.starts_with("<text")).map(line => line.cut('>').0)
}

test "neither copy overwrites the marks or the other copy" with scenarios {
  with_tool(() => {
    expect run_command("in -p in") == refusal(2, "in and in are the same file")
    expect run_command("in -f old.svg -p ./old.svg")
      == refusal(2, "old.svg and ./old.svg are the same file")
    expect read_file("old.svg") == "old" and read_file("in") == marks

    expect run_command("in -f new.svg -p ./new.svg")
      == refusal(2, "new.svg and ./new.svg are the same file")
    expect read_file("new.svg") == run_command("in").stdout
    expect run_command("in -p only.svg") == CommandResult {}
  })
}
