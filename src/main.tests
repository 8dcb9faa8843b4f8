// These tests run the real main on a simulated machine.
import server/scenarios { CommandResult, check_all_or_nothing, read_file, run_command }

const marks = "Dogs subject chace\nchace verb\n<cats>&. object chace\n"

fn with_tool(scene: fn()) {
  scenarios.run(main, autostart: false, files: [("in", marks), ("old.svg", "old")], scene)
}

fn refusal(exit_code: u8, message: Str) -> CommandResult {
  CommandResult { exit_code, stderr: "diagram: {message}\n" }
}

test "a diagram is printed or saved" with scenarios {
  with_tool(() => {
    printed = run_command("in").stdout
    expect printed.starts_with("<svg ") and printed.ends_with("</svg>\n")
    expect [">Dogs<", ">chace<", ">&lt;cats&gt;&amp;<"].all(text => printed.count(text) == 1)
    expect run_command("", input: marks) == CommandResult { stdout: printed }
    expect run_command("in --finished old.svg") == CommandResult {}
    expect read_file("old.svg") == printed
  })
}

test "a run that's refused changes no file" with scenarios {
  with_tool(() => {
    expect run_command("-f old.svg", input: "go verb\nI subjekt go")
      == refusal(1, `line 2: "subjekt" isn't a role; --help lists them`)
    expect run_command("-f old.svg", input: [0xff]) == refusal(2, "the input isn't UTF-8 text")
    expect run_command("x -f old.svg") == refusal(2, `"x": no such file or folder`)
    expect run_command("in -f ./in") == refusal(2, "in and ./in are the same file")
    expect run_command("in -f no/out.svg") == refusal(3, `"no/out.svg": no such file or folder`)
    expect read_file("old.svg") == "old" and read_file("in") == marks
  })
}

test "whatever fails, a saved diagram is the old one or the new one" with scenarios {
  with_tool(() => check_all_or_nothing("in -f old.svg"))
}
