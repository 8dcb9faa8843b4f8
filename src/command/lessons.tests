// Which sheets a lesson's sentences go on, with --paper.
import server/scenarios { CommandResult, run_command, write_file }
import ../main { check_copy, files_on_disk, refusal, with_tool }
import ./sentences {
  bus, daughter, dog, homework, kitchen, lesson_of, letters, maria, porch, press, tired, tutor,
  woman, wow,
}

test "a lesson is saved as the key's sheets, and then the worksheet's" with scenarios {
  with_tool(() => {
    write_file("lesson.txt", "# Monday\n" + lesson_of([daughter, bus, wow, maria, tired]))
    expect run_command("lesson.txt --paper a4 --finished key.svg --practice work.svg")
      == CommandResult {
        stdout: """
          key-1.svg: sentences 1-3
          key-2.svg: sentence 4, sideways
          key-3.svg: sentence 5
          work-1.svg: sentences 1-3
          work-2.svg: sentence 4, sideways
          work-3.svg: sentence 5

          """,
      }

    sheets: List<List<Text>> = [[daughter, bus, wow], [maria], [tired]]
    check_copy("--finished", ["key-1.svg", "key-2.svg", "key-3.svg"], sheets)
    check_copy("--practice", ["work-1.svg", "work-2.svg", "work-3.svg"], sheets)
  })
}

test "empty stretches take no number, and a small sentence joins a sideways sheet" with scenarios {
  with_tool(() => {
    sentences: List<Text> = [kitchen, tutor, press, maria]
    input = "---\n{sentences.join("\n  -----\n# nothing here\n---\n")}---\n"
    expect run_command("--paper a4 --practice week.2", input) == CommandResult {
      stdout: "week.2-1: sentences 1-2, sideways\nweek.2-2: sentence 3\nweek.2-3: sentence 4, sideways\n",
    }

    check_copy(
      "--practice",
      ["week.2-1", "week.2-2", "week.2-3"],
      [[kitchen, tutor], [press], [maria]],
    )
  })
}

test "a sheet is filled as far as it can be" with scenarios {
  with_tool(() => {
    input = lesson_of([daughter, bus, woman, bus, porch, press])
    expect run_command("--paper a4 --finished key.svg", input) == CommandResult {
      stdout: "key-1.svg: sentences 1-3\nkey-2.svg: sentences 4-5\nkey-3.svg: sentence 6\n",
    }

    check_copy(
      "--finished",
      ["key-1.svg", "key-2.svg", "key-3.svg"],
      [[daughter, bus, woman], [bus, porch], [press]],
    )
  })
}

test "a sentence may fit one paper and not the other" with scenarios {
  with_tool(() => {
    input = lesson_of([press, "# a long one\n{letters}"])
    before = files_on_disk()
    refused = run_command("--paper a4 --practice work.svg --finished key.svg", input)
    expect refused.exit_code == 1 and refused.stdout == "" and files_on_disk() == before
    expect refused.stderr.starts_with("diagram: line 8: this sentence takes ")

    expect run_command("--paper letter --practice work.svg --finished key.svg", input)
      == CommandResult {
        stdout: "key-1.svg: sentence 1\nkey-2.svg: sentence 2\nwork-1.svg: sentence 1\nwork-2.svg: sentence 2\n",
      }

    check_copy("--finished", ["key-1.svg", "key-2.svg"], [[press], [letters]])
    check_copy("--practice", ["work-1.svg", "work-2.svg"], [[press], [letters]])
  })
}

test "a sentence that's too large is refused with its size, and the paper's room" with scenarios {
  with_tool(() => {
    before = files_on_disk()
    expect run_command("--paper letter --finished key.svg", input: lesson_of([dog, homework]))
      == refusal(
        1,
        "line 4: this sentence takes 335 × 142 mm with its number, but letter paper has room for 206 × 251 mm upright, or 269 × 187 mm sideways",
      )
    expect files_on_disk() == before
  })
}
