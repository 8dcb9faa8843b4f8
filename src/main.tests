// These tests run the real main on a simulated machine.
import server/scenarios {
  main_host, CommandResult, check_all_or_nothing, read_file, run_command, write_file,
}

const marks = "Dogs subject chace\nchace verb\n<cats>&. object chace\n"

fn with_tool(scene: fn()) {
  scenarios.run(main, autostart: false, files: [("in", marks), ("old.svg", "old")], scene)
}

fn refusal(exit_code: u8, message: Str) -> CommandResult {
  CommandResult { exit_code, stderr: "diagram: {message}\n" }
}

test "a diagram is printed or saved" with scenarios {
  with_tool(() => {
    printed = run_command("in").stdout
    expect printed.starts_with("<svg ") and printed.ends_with("</svg>\n")
    expect [">Dogs<", ">chace<", ">&lt;cats&gt;&amp;<"].all(text => printed.count(text) == 1)
    expect run_command("", input: marks) == CommandResult { stdout: printed }
    expect run_command("in --finished old.svg") == CommandResult {}
    expect read_file("old.svg") == printed
  })
}

test "a conjunction's part stays on the dashed line, and one verb's helper stays beside it"
    with scenarios {
  with_tool(() => {
    input = "I subject walk\ncan helper walk\neither part or\nwalk verb\nor conjunction ride\nride. verb\n"
    expect run_command("", input).stdout == """
      <svg xmlns="http://www.w3.org/2000/svg" width="408" height="315" viewBox="0 0 408 315">
      <rect width="408" height="315" fill="white"/>
      <g stroke="#33415c" stroke-width="2" stroke-linecap="round">
      <line x1="92" y1="126" x2="92" y2="156"/>
      <line x1="92" y1="156" x2="92" y2="171"/>
      <line x1="241" y1="73" x2="384" y2="73"/>
      <line x1="207" y1="73" x2="241" y2="73"/>
      <line x1="241" y1="239" x2="325" y2="239"/>
      <line x1="207" y1="239" x2="241" y2="239"/>
      <line x1="207" y1="73" x2="207" y2="239" stroke-dasharray="3 6"/>
      <line x1="124" y1="156" x2="207" y2="73"/>
      <line x1="124" y1="156" x2="207" y2="239"/>
      <line x1="24" y1="156" x2="124" y2="156"/>
      </g>
      <g font-family="Verdana, 'DejaVu Sans', sans-serif" font-size="20" text-anchor="middle">
      <g transform="translate(34 156) rotate(0)"><text x="22" y="-9">I</text></g>
      <g transform="translate(251 73) rotate(0)"><text x="24" y="-9">can</text></g>
      <g transform="translate(305 73) rotate(0)"><text x="34" y="-9">walk</text></g>
      <g transform="translate(251 239) rotate(0)"><text x="32" y="-9">ride</text></g>
      <g transform="translate(207 83) rotate(90)"><text x="48" y="-9">either</text></g>
      <g transform="translate(207 185) rotate(90)"><text x="22" y="-9">or</text></g>
      </g>
      </svg>

      """
  })
}

test "a run that's refused changes no file" with scenarios {
  with_tool(() => {
    expect run_command("-f old.svg", input: "go verb\nI subjekt go")
      == refusal(1, `line 2: "subjekt" isn't a role; --help lists them`)
    expect run_command("-f old.svg", input: [0xff]) == refusal(2, "the input isn't UTF-8 text")
    expect run_command("x -f old.svg") == refusal(2, `"x": no such file or folder`)
    expect run_command("in -f ./in") == refusal(2, "./in holds the marks; save to another file")
    expect run_command("in -f no/out.svg") == refusal(3, `"no/out.svg": no such file or folder`)
    expect read_file("old.svg") == "old" and read_file("in") == marks
  })
}

test "a mistake that's found at any stage saves neither copy" with scenarios {
  with_tool(() => {
    input = each("go verb\nI subjekt go", "go verb\nI subject went", "Oh interjection\ngo verb")
    refused = run_command(each("-f old.svg -p new.svg", "-f new.svg -p old.svg"), input)
    expect refused.exit_code == 1 and refused.stderr.starts_with("diagram: line 2: ")
    expect read_file("old.svg") == "old" and read_file("new.svg") is none
  })
}

test "whatever fails, a saved diagram is the old one or the new one" with scenarios {
  with_tool(() => check_all_or_nothing("in -f old.svg"))
}

test "the practice copy has the same lines, with blanks and the sentence" with scenarios {
  with_tool(() => {
    expect run_command("-f a.svg -p b.svg", input: "(you) subject Sit\nSit verb\ndown! adverb Sit")
      == CommandResult {}
    finished = read_file("a.svg") else panic("no finished copy")
    practice = read_file("b.svg") else panic("no practice copy")
    expect texts_in(finished) == ["(you)", "down", "Sit"]
    expect texts_in(practice) == ["(", ")", "Sit down!"]
    expect geometry_of(practice) == geometry_of(finished)
    expect practice.count("<rect y=") == 3
  })
}

fn texts_in(image: Str) -> List<Text> {
  var texts = List<Text>()
  for piece in image.split_text("</text>") {
    if piece.cut_last('>').1 is some(text) and not text.is_blank() { texts.push(text) }
  }

  texts
}

// Returns the first tag of each line but the sentence's, which has a size, a stroke or a word's
// place.
fn geometry_of(image: Str) -> List<Str> {
  image.lines().filter(line => not line.starts_with("<text")).map(line => line.cut('>').0)
}

test "neither copy overwrites the marks or the other copy" with scenarios {
  with_tool(() => {
    expect run_command("in -p in") == refusal(2, "in holds the marks; save to another file")
    expect run_command("in -f old.svg -p ./old.svg")
      == refusal(2, "old.svg and ./old.svg are the same file")
    expect read_file("old.svg") == "old" and read_file("in") == marks

    expect run_command("in -f new.svg -p ./new.svg")
      == refusal(2, "new.svg and ./new.svg are the same file")
    expect read_file("new.svg") == run_command("in").stdout
    expect run_command("in -p only.svg") == CommandResult {}
  })
}

test "however the marks are given, neither copy is saved over them" with scenarios {
  with_tool(() => {
    text = each("", "\u{feff}", "# Monday\r\n") + marks
    write_file("in", text)
    source = each("in", "./in", "")
    target = each("in", "./in")
    options = each("-f {target}", "-p {target}", "-f old.svg -p {target}", "-f {target} -p old.svg")
    expect run_command("{source} {options}", input: if source == "" { text } else { "" }).exit_code
      == 2
    expect read_file("in") == text and read_file("old.svg") == "old"
  })
}

test "a file that's only as long as the marks is saved over" with scenarios {
  with_tool(() => {
    write_file("old.svg", "x".repeat(marks.size))
    expect run_command("-f old.svg", input: marks) == CommandResult {}
    expect read_file("old.svg") == run_command("in").stdout
  })
}

test "the exit code says whether it's the marks or a picture that's out of reach" with scenarios {
  with_tool(() => {
    write_file("new.svg", "new")
    name = each("in", "old.svg", "new.svg")
    main_host().edit_disk(disk => disk.denied.push(name))
    expect run_command("in -f old.svg -p new.svg").exit_code == if name == "in" { 2 } else { 3 }
  })
}

test "the sign for a missing space isn't drawn, and takes no room" with scenarios {
  with_tool(() => {
    input = "I subject m\n~m verb\nnot adverb ~m\ntired. complement m\n"
    expect run_command("", input).stdout == """
      <svg xmlns="http://www.w3.org/2000/svg" width="318" height="215" viewBox="0 0 318 215">
      <rect width="318" height="215" fill="white"/>
      <g stroke="#33415c" stroke-width="2" stroke-linecap="round">
      <line x1="92" y1="44" x2="92" y2="74"/>
      <line x1="92" y1="74" x2="92" y2="89"/>
      <line x1="112" y1="74" x2="177" y2="139"/>
      <line x1="163" y1="44" x2="193" y2="74"/>
      <line x1="24" y1="74" x2="294" y2="74"/>
      </g>
      <g font-family="Verdana, 'DejaVu Sans', sans-serif" font-size="20" text-anchor="middle">
      <g transform="translate(34 74) rotate(0)"><text x="22" y="-9">I</text></g>
      <g transform="translate(137 99) rotate(45)"><text x="24" y="-9">not</text></g>
      <g transform="translate(106 74) rotate(0)"><text x="22" y="-9">m</text></g>
      <g transform="translate(204 74) rotate(0)"><text x="40" y="-9">tired</text></g>
      </g>
      </svg>

      """
  })
}

test "the practice copy joins the words that the learner ran together" with scenarios {
  with_tool(() => {
    input = "I subject swim\ncan helper swim\n~not adverb swim\nswim verb\nand conjunction care\nI subject care\ndo helper care\n~nt adverb care\ncare. verb\n"
    expect run_command("--finished finished.svg --practice practice.svg", input) == CommandResult {}
    expect texts_in(read_file("practice.svg") else panic("no practice copy"))
      == ["I cannot swim and I dont care."]
  })
}

test "the sign needs a word before it that the learner wrote" with scenarios {
  with_tool(() => {
    expect run_command("", input: "(you) subject Go\n~Go verb\nhome. adverb Go\n")
      == refusal(1, `line 2: "Go" has a ~, but the learner wrote no word before it`)
  })
}

test "a helper that's given to the subject is refused" with scenarios {
  with_tool(() => {
    expect run_command("", input: "I subject read\ncan helper I\nread. verb\n") == refusal(
      1,
      `line 2: "can" is marked helper, so it belongs to a verb or a conjunction that joins verbs, but "I" is marked subject`,
    )
  })
}

test "a participle can have a helper" with scenarios {
  with_tool(() => {
    input = "Having helper eaten\neaten, participle we\nwe subject left\nleft. verb\n"
    expect run_command("", input).stdout == """
      <svg xmlns="http://www.w3.org/2000/svg" width="418" height="191" viewBox="0 0 418 191">
      <rect width="418" height="191" fill="white"/>
      <g stroke="#33415c" stroke-width="2" stroke-linecap="round">
      <line x1="40" y1="74" x2="81" y2="115"/>
      <line x1="95" y1="115" x2="302" y2="115"/>
      <line x1="81" y1="115" x2="95" y2="115"/>
      <line x1="306" y1="44" x2="306" y2="74"/>
      <line x1="306" y1="74" x2="306" y2="89"/>
      <line x1="24" y1="74" x2="394" y2="74"/>
      </g>
      <g font-family="Verdana, 'DejaVu Sans', sans-serif" font-size="20" text-anchor="middle">
      <g transform="translate(105 115) rotate(0)"><text x="50" y="-9">Having</text></g>
      <g transform="translate(212 115) rotate(0)"><text x="40" y="-9">eaten</text></g>
      <g transform="translate(34 74) rotate(0)"><text x="22" y="-9">we</text></g>
      <g transform="translate(320 74) rotate(0)"><text x="32" y="-9">left</text></g>
      </g>
      </svg>

      """
  })
}

test "a # that has a role and an owner is drawn" with scenarios {
  with_tool(() => {
    input = "# verb\n# the phone menu\n(you) subject Press\nPress verb\nthe article key\n# adjective key\nkey. object Press\n"
    expect run_command("", input).stdout == """
      <svg xmlns="http://www.w3.org/2000/svg" width="419" height="215" viewBox="0 0 419 215">
      <rect width="419" height="215" fill="white"/>
      <g stroke="#33415c" stroke-width="2" stroke-linecap="round">
      <line x1="128" y1="44" x2="128" y2="74"/>
      <line x1="128" y1="74" x2="128" y2="89"/>
      <line x1="241" y1="44" x2="241" y2="74"/>
      <line x1="261" y1="74" x2="326" y2="139"/>
      <line x1="317" y1="74" x2="379" y2="136"/>
      <line x1="24" y1="74" x2="395" y2="74"/>
      </g>
      <g font-family="Verdana, 'DejaVu Sans', sans-serif" font-size="20" text-anchor="middle">
      <g transform="translate(34 74) rotate(0)"><text x="40" y="-9">(you)</text></g>
      <g transform="translate(142 74) rotate(0)"><text x="42" y="-9">Press</text></g>
      <g transform="translate(286 99) rotate(45)"><text x="24" y="-9">the</text></g>
      <g transform="translate(342 99) rotate(45)"><text x="22" y="-9">#</text></g>
      <g transform="translate(265 74) rotate(0)"><text x="24" y="-9">key</text></g>
      </g>
      </svg>

      """
  })
}
