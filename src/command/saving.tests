// Which files the command changes, and which it leaves alone. Real links, devices and pipes are in
// test/run.sh and test/sheets.sh.
import file_details
import server/scenarios {
  CommandResult, check_all_or_nothing, main_host, read_file, run_command, write_file,
}
import ../main { check_copy, files_on_disk, old_picture, refusal, saved, with_tool }
import ../viewer { blanks_in }
import ./sentences { bus, dog, homework, lesson_of, maria, marks }

fn not_a_picture(name: Str) -> CommandResult {
  refusal(2, "{name} isn't an SVG picture; save to another file")
}

// Which files a picture may replace

test "an old picture and an empty file are replaced, here by pictures that print whole"
    with scenarios {
  with_tool(() => {
    write_file("key.svg", run_command("in").stdout)
    write_file("work.svg", "")
    expect run_command("--finished key.svg --practice work.svg", input: homework)
      == CommandResult {}
    expect read_file("key.svg") == run_command("", input: homework).stdout
    expect blanks_in(saved("work.svg")).size == 16
    picture = saved(each("key.svg", "work.svg"))
    expect picture.contains(`width="1264" height="506"`) and picture.contains("@media print")
  })
}

test "another lesson isn't saved over, and nor is the other copy saved" with scenarios {
  with_tool(() => {
    write_file("dog.txt", dog)
    write_file("monday.txt", "# Monday\nMy adjective son\nson subject reads\nreads. verb\n")
    (before, monday) = (files_on_disk(), run_command("monday.txt"))
    options = each("--finished monday.txt", "--finished key.svg --practice monday.txt")
    expect run_command("dog.txt {options}") == not_a_picture("monday.txt")
    expect files_on_disk() == before
    expect run_command("monday.txt") == monday and monday.exit_code == 0
  })
}

test "no sheet is saved if the last would go over a note" with scenarios {
  with_tool(() => {
    write_file("key-1.svg", run_command("in").stdout)
    write_file("work-1.svg", "Ask about the bus pass.\n")
    before = files_on_disk()
    input = lesson_of([dog, "I subject go\ngo. verb\n"])
    expect run_command("--paper a4 --finished key.svg --practice work.svg", input)
      == not_a_picture("work-1.svg")
    expect files_on_disk() == before
  })
}

test "a file that can't be read isn't taken for a picture" with scenarios {
  with_tool(() => {
    write_file("work-1", "Ask about the bus pass.\n")
    main_host().edit_disk(disk => {
      with Fs, Disk, FileInfo, FileControl = edit disk { file_details.chmod("work-1", 0o200) }
    })

    before = files_on_disk()
    expect run_command(each("in -f key -p work-1", "in -f key -p work --paper a4"))
      == refusal(2, "work-1 can't be read; save to another file")
    expect files_on_disk() == before
  })
}

// What's under a name before a run. The last three only come close to being pictures.
type Earlier =
  | nothing
  | empty
  | picture(List<u8>)
  | anything(List<u8>)
  | start_of_tag(u8)
  | tag_after(u8)
  | tag_in_capitals

fn Earlier.contents(self) -> List<u8>? {
  match self {
    :nothing => none
    :empty => List<u8>()
    :picture(rest) => concat(["<svg", rest])
    :anything(bytes) => bytes
    :start_of_tag(size) => concat(["<svg"[..1 + size % 3]])
    :tag_after(byte) => concat([[byte], "<svg>"])
    :tag_in_capitals => concat(["<SVG>"])
  }
}

test "whatever files are in the way, a run replaces only pictures, or changes nothing" (
  earlier: [Earlier; 4],
  is_lesson: Bool,
) with scenarios {
  with_tool(() => {
    names: List<Text> = if is_lesson {
      ["key-1", "key-2", "work-1", "work-2"]
    } else {
      ["key", "work"]
    }

    var precious = List<Text>()
    for index, name in names {
      contents = earlier[index].contents() else continue
      write_file(name, contents)
      if not contents.is_empty() and not contents.starts_with("<svg") { precious.push(name) }
    }

    before = files_on_disk()
    command = if is_lesson { "-f key -p work --paper a4" } else { "-f key -p work" }
    input = if is_lesson { lesson_of([bus, maria]) } else { "{bus}" }
    expect run_command(command, "{input}go vreb").exit_code == 1 and files_on_disk() == before

    result = run_command(command, input)
    if precious.first() is some(name) {
      expect files_on_disk() == before
      expect result
        == if read_file(name) == input {
          refusal(2, "{name} holds the marks; save to another file")
        } else {
          not_a_picture(name)
        }
    } else {
      expect result.exit_code == 0
      expect names.all(
        name => read_file(name) is some(image) and image.contains(">I<") == name.starts_with("key")
      )
    }
  })
}

test "one sheet is numbered too, and other files are left alone" with scenarios {
  with_tool(() => {
    write_file("/week/key.svg", marks)
    write_file("/week/key-1.svg", old_picture)
    write_file("/week/key-2.svg", old_picture)
    expect run_command("/week/key.svg --paper a4 -f /week/key.svg")
      == CommandResult { stdout: "/week/key-1.svg: sentence 1\n" }
    expect read_file("/week/key.svg") == marks and read_file("/week/key-2.svg") == old_picture
    check_copy("--finished", ["/week/key-1.svg"], [[marks]])
  })
}

// The marks, and two names for one file

test "however the marks are given, neither copy is saved over them" with scenarios {
  with_tool(() => {
    text = each("", "\u{feff}", "# Monday\r\n", "<svg interjection\n") + marks
    write_file("in", text)
    source = each("in", "./in", "")
    target = each("in", "./in")
    options = each("-f {target}", "-p {target}", "-f old.svg -p {target}", "-f {target} -p old.svg")
    expect run_command("{source} {options}", input: if source == "" { text } else { "" }).exit_code
      == 2
    expect read_file("in") == text and read_file("old.svg") == old_picture
  })
}

test "a picture that's only as long as the marks is saved over" with scenarios {
  with_tool(() => {
    write_file("old.svg", old_picture.pad_end(marks.size))
    expect run_command("-f old.svg", input: marks) == CommandResult {}
    expect read_file("old.svg") == run_command("in").stdout
  })
}

test "neither copy overwrites the marks or the other copy" with scenarios {
  with_tool(() => {
    expect run_command("in -p in") == refusal(2, "in holds the marks; save to another file")
    expect run_command("in -f old.svg -p ./old.svg")
      == refusal(2, "old.svg and ./old.svg are the same file")
    expect read_file("old.svg") == old_picture and read_file("in") == marks

    expect run_command("in -f new.svg -p ./new.svg")
      == refusal(2, "new.svg and ./new.svg are the same file")
    expect read_file("new.svg") == run_command("in").stdout
    expect run_command("in -p only.svg") == CommandResult {}
  })
}

test "two names for an old picture are refused before the marks are read, but not for a lesson"
    with scenarios {
  with_tool(() => {
    write_file("old-1.svg", old_picture)
    (before, input) = (files_on_disk(), "Dogs subject bark\nbark. vreb\n")
    expect run_command("--finished old.svg --practice ./old.svg", input)
      == refusal(2, "old.svg and ./old.svg are the same file")
    expect run_command("--paper a4 --finished old.svg --practice ./old.svg", input)
      == refusal(1, `line 2: "vreb" isn't a role; --help lists them`)
    expect files_on_disk() == before
  })
}

test "two copies with one name are refused before either is saved" with scenarios {
  with_tool(() => {
    if each(false, true) { write_file("key-1.svg", old_picture) }
    before = files_on_disk()
    other = each("key", "./key")
    expect run_command("in --paper a4 -f key.svg -p {other}.svg")
      == refusal(2, "key-1.svg and {other}-1.svg are the same file")
    expect files_on_disk() == before
  })
}

test "on a disk that ignores case, the worksheet doesn't go over the key" with scenarios {
  with_tool(() => {
    main_host().edit_disk(disk => disk.ignores_case = true)
    result = run_command("in --paper a4 -f key.svg -p KEY.svg")
    expect result.exit_code == 2
    expect result.stderr == "diagram: key-1.svg and KEY-1.svg are the same file\n"
    check_copy("--finished", ["key-1.svg"], [[marks]])
  })
}

// Runs that are refused

test "a run that's refused changes no file" with scenarios {
  with_tool(() => {
    expect run_command("-f old.svg", input: "go verb\nI subjekt go")
      == refusal(1, `line 2: "subjekt" isn't a role; --help lists them`)
    expect run_command("-f old.svg", input: [0xff]) == refusal(2, "the input isn't UTF-8 text")
    expect run_command("x -f old.svg") == refusal(2, `"x": no such file or folder`)
    expect run_command("in -f ./in") == refusal(2, "./in holds the marks; save to another file")
    expect run_command("in -f no/out.svg") == refusal(3, `"no/out.svg": no such file or folder`)
    expect read_file("old.svg") == old_picture and read_file("in") == marks
  })
}

test "a mistake that's found at any stage saves neither copy" with scenarios {
  with_tool(() => {
    input = each("go verb\nI subjekt go", "go verb\nI subject went", "Oh interjection\ngo verb")
    refused = run_command(each("-f old.svg -p new.svg", "-f new.svg -p old.svg"), input)
    expect refused.exit_code == 1 and refused.stderr.starts_with("diagram: line 2: ")
    expect read_file("old.svg") == old_picture and read_file("new.svg") is none
  })
}

test "a lesson that's refused changes no file" with scenarios {
  with_tool(() => {
    write_file("work-2.svg", lesson_of([bus, maria]))
    before = files_on_disk()
    input = "Dogs subject bark\nbark. verb\n---\nCats subject purr\npurr verb\nloudly. adverb bark\n---\n~I subject ran\nran. verb\n"
    expect run_command("--paper letter --finished key.svg", input)
      == refusal(1, `line 6: "loudly" belongs to "bark", which isn't in the sentence`)
    expect run_command("work-2.svg --paper a4 --finished key.svg --practice work.svg")
      == refusal(2, "work-2.svg holds the marks; save to another file")
    expect run_command("--paper a4 -f key.svg -p work.svg", input: lesson_of([bus, maria]))
      == refusal(2, "work-2.svg holds the marks; save to another file")
    expect run_command(
      "--finished key.svg",
      input: "Dogs subject bark\nbark. verb\n---\nCats subject purr\npurr. verb\n",
    )
      == refusal(
        1,
        "line 3: expected a word, its role and the word it belongs to; to draw several sentences, use --paper",
      )
    for command in ["in --paper a4", "in --paper a5 -f key.svg", "in -f key.svg --paper"] {
      refused = run_command(command)
      expect refused.exit_code == 2 and refused.stdout == "" and refused.stderr.contains("--paper")
    }

    expect files_on_disk() == before
  })
}

// Files that can't be saved

test "the exit code says whether it's the marks or a picture that's out of reach" with scenarios {
  with_tool(() => {
    write_file("new.svg", "<svg>new</svg>")
    name = each("in", "old.svg", "new.svg")
    main_host().edit_disk(disk => disk.denied.push(name))
    expect run_command("in -f old.svg -p new.svg").exit_code == if name == "in" { 2 } else { 3 }
  })
}

test "whatever fails, a saved diagram is the old one or the new one" with scenarios {
  with_tool(() => check_all_or_nothing("in -f old.svg"))
}

test "whatever fails, a saved sheet is the old one or the new one" with scenarios {
  with_tool(() => {
    write_file("key-1.svg", old_picture)
    check_all_or_nothing("in --paper a4 -f key.svg")
  })
}

test "a sheet that can't be saved stops the run, and the earlier ones stay" with scenarios {
  with_tool(() => {
    if each(false, true) {
      write_file("key-2.svg/inside", old_picture)
    } else {
      write_file("key-2.svg", old_picture)
      main_host().edit_disk(disk => disk.denied.push("key-2.svg"))
    }

    result = run_command("--paper a4 -f key.svg -p work.svg", input: lesson_of([bus, maria]))
    expect result.exit_code == 3 and result.stdout == "key-1.svg: sentence 1\n"
    expect result.stderr.contains("key-2.svg")
    expect read_file("key-1.svg") is not none and read_file("work-1.svg") is none
  })
}

test "the key's sheets stay if the worksheet's folder is missing" with scenarios {
  with_tool(() => {
    expect run_command("--paper letter --finished key.svg --practice missing/work.svg", input: dog)
      == CommandResult {
        ..refusal(3, `"missing/work-1.svg": no such file or folder`),
        stdout: "key-1.svg: sentence 1\n",
      }

    check_copy("--finished", ["key-1.svg"], [[dog]])
  })
}
