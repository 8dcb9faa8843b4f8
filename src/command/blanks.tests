// Blanks of one length, with --blank.
import server/scenarios { CommandResult, run_command, write_file }
import ../main { check_copy, expected, files_on_disk, refusal, saved, with_tool }
import ../viewer { blanks_in, geometry_of, place_of, texts_in }
import ./sentences { bus, daughter, groceries, lesson_of, sign, tutor, visit }

test "with --blank, each word of the finished copy is in the middle of a place that long"
    with scenarios {
  with_tool(() => {
    image = run_command("--blank 30", input: groceries).stdout

    // 30 mm is 114 pixels.
    expect texts_in(image).all(word => place_of(image, word).middle == 57)
    expect image == expected("blank_30.svg")
  })
}

test "an implied word and a slanted one get the same length" with scenarios {
  with_tool(() => {
    image = run_command("--blank 25", input: sign).stdout

    // 25 mm is 95 pixels, which a slant rounds up to 96.
    expect place_of(image, "(you)").middle == 47 and place_of(image, "the").middle == 48
    expect image == expected("blank_25.svg")
  })
}

test "the shortest blank is 12 mm" with scenarios {
  with_tool(() => {
    input = "I subject go\ngo. verb\n"
    image = run_command("--blank 12", input).stdout

    // 12 mm is 46 pixels, which is 2 more than these words have without --blank.
    expect texts_in(image).all(word => place_of(image, word).middle == 23)
    expect image == expected("blank_12.svg")
  })
}

test "the longest blank is 60 mm, and both copies make room for it" with scenarios {
  with_tool(() => {
    input = "The article man\nman subject fixed\nwho subject lives\nlives adjective-clause man\nnext part door\ndoor adverb lives\nfixed verb\nmy adjective car\nold adjective car\nand conjunction rusty\nrusty adjective car\ncar. object fixed\n"
    expect run_command("--blank 60 --finished finished.svg --practice practice.svg", input)
      == CommandResult {}

    // Six of the words are on slants.
    expect blanks_in(saved("practice.svg")).sorted() == List.filled(6, 227) + List.filled(6, 230)
    finished = saved("finished.svg")
    practice = saved("practice.svg")
    expect geometry_of(practice) == geometry_of(finished)
    expect texts_in(practice) == ["The man who lives next door fixed my old and rusty car."]
    expect run_command("--blank 60", input) == CommandResult { stdout: finished }
  })
}

test "--blank takes only a whole number from 12 to 60" with scenarios {
  with_tool(() => {
    before = files_on_disk()
    for value in ["11", "61", "0", "-25", "25.5", "25mm", "2e1", "0x19", "9".repeat(30), ""] {
      refused =
        run_command("--blank {value} --practice practice.svg", input: "I subject go\ngo. verb\n")
      expect refused.exit_code == 2 and refused.stdout == "" and refused.stderr.contains("--blank")
    }

    expect files_on_disk() == before
    expect run_command("--help").stdout.contains("--blank MM")
  })
}

// Lessons

test "a lesson's sheets are filled and turned by the sizes that --blank gives" with scenarios {
  with_tool(() => {
    can_read = "I subject read\ncan helper read\nread verb\nand conjunction write\nwrite. verb\n"
    write_file("lesson.txt", lesson_of([sign, bus, groceries, tutor, can_read]))
    expect run_command("lesson.txt --blank 30 --paper a4 --finished key.svg --practice work.svg")
      == CommandResult {
        stdout: """
          key-1.svg: sentences 1-2
          key-2.svg: sentence 3
          key-3.svg: sentences 4-5, sideways
          work-1.svg: sentences 1-2
          work-2.svg: sentence 3
          work-3.svg: sentences 4-5, sideways

          """,
      }

    sheets: List<List<Text>> = [[sign, bus], [groceries], [tutor, can_read]]
    names: List<Text> = ["work-1.svg", "work-2.svg", "work-3.svg"]
    check_copy("--blank 30 --finished", ["key-1.svg", "key-2.svg", "key-3.svg"], sheets)
    check_copy("--blank 30 --practice", names, sheets)

    // Five of the words are on slants.
    expect names.flat_map(name => blanks_in(saved(name))).sorted()
      == List.filled(26, 114) + List.filled(5, 115)
  })
}

test "a sentence that --blank makes too large for the paper is refused" with scenarios {
  with_tool(() => {
    before = files_on_disk()
    refused = run_command(
      "--blank 60 --paper a4 --finished key.svg --practice work.svg",
      input: lesson_of([sign, tutor]),
    )
    expect refused.exit_code == 1 and refused.stdout == "" and files_on_disk() == before
    expect refused.stderr.starts_with("diagram: line 6: this sentence takes ")
  })
}

// Words that need more room

test "a word that needs more room keeps it, and the tutor is told what would hold it"
    with scenarios {
  with_tool(() => {
    expect run_command("--blank 25 -p work.svg", input: visit) == CommandResult {
      stderr: "diagram: \"grandmother\" needs 48 mm to be written, so not every blank is 25 mm long\n",
    }

    expect blanks_in(saved("work.svg")).sorted() == [96, 96, 181]
    expect run_command("--blank 47", input: visit).stderr.contains("needs 48 mm")
    expect run_command("--blank 48 -p work.svg", input: visit) == CommandResult {}
    expect blanks_in(saved("work.svg")).sorted() == [182, 182, 183]
  })
}

test "a word that just fills its blank isn't mentioned, and one that's over 60 mm is"
    with scenarios {
  with_tool(() => {
    expect run_command("--blank 60 -p work.svg", input: "mmmmmmmnnnnn interjection")
      == CommandResult {}
    expect blanks_in(saved("work.svg")) == [227]
    result = run_command("--blank 60 -p work.svg", input: "(responsibility) interjection")
    expect result.exit_code == 0 and result.stderr.contains(`"(responsibility)" needs 68 mm`)
    expect blanks_in(saved("work.svg")) == [256]
  })
}

test "only a lesson's longest word is mentioned, and only if the run succeeds" with scenarios {
  with_tool(() => {
    input = lesson_of([bus, visit, daughter])
    result = run_command("--blank 20 --paper a4 -f key.svg -p work.svg", input)
    expect result.exit_code == 0
    expect result.stderr
      == "diagram: \"grandmother\" needs 48 mm to be written, so not every blank is 20 mm long\n"
    expect run_command("--blank 20 -f no/out.svg", input: visit)
      == refusal(3, `"no/out.svg": no such file or folder`)
  })
}
