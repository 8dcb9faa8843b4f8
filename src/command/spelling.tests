// How what the tutor typed is spelled, on the diagram and in the practice copy's sentence.
import server/scenarios { CommandResult, run_command }
import ../main { expected, refusal, saved, with_tool }
import ../viewer { place_of, texts_in }
import ./sentences { sorry }

// The sign ~

test "the sign for a missing space isn't drawn, and takes no room" with scenarios {
  with_tool(() => {
    input = "I subject m\n~m verb\nnot adverb ~m\ntired. complement m\n"
    image = run_command("", input).stdout
    expect texts_in(image) == ["I", "not", "m", "tired"]
    expect image == run_command("", input: input.replace("~", "")).stdout
    expect image == expected("sign.svg")
  })
}

test "the practice copy joins the words that the learner ran together" with scenarios {
  with_tool(() => {
    input = "I subject swim\ncan helper swim\n~not adverb swim\nswim verb\nand conjunction care\nI subject care\ndo helper care\n~nt adverb care\ncare. verb\n"
    expect run_command("--finished finished.svg --practice practice.svg", input) == CommandResult {}
    expect texts_in(saved("practice.svg")) == ["I cannot swim and I dont care."]
  })
}

test "the sign needs a word before it that the learner wrote" with scenarios {
  with_tool(() => {
    expect run_command("", input: "(you) subject Go\n~Go verb\nhome. adverb Go\n")
      == refusal(1, `line 2: "Go" has a ~, but the learner wrote no word before it`)
  })
}

// Endings

test "an ending keeps its period on the diagram" with scenarios {
  with_tool(() => {
    image = run_command("", input: sorry).stdout
    expect texts_in(image) == ["Sorry", "I", "n't.", "ca"]
    expect image == expected("ending.svg")
  })
}

test "the practice copy rejoins an ending that keeps its period" with scenarios {
  with_tool(() => {
    expect run_command("--practice work.svg", input: sorry) == CommandResult {}
    expect texts_in(saved("work.svg")) == ["I can't. Sorry."]
    expect saved("work.svg").contains("I can&#39;t. Sorry.")
  })
}

// Comments and invisible marks

test "a # that has a role and an owner is drawn" with scenarios {
  with_tool(() => {
    input = "# verb\n# the phone menu\n(you) subject Press\nPress verb\nthe article key\n# adjective key\nkey. object Press\n"
    image = run_command("", input).stdout

    // The other two lines that begin with # are comments.
    expect texts_in(image) == ["(you)", "Press", "the", "#", "key"]
    expect place_of(image, "#").degrees == 45
    expect image == expected("number_sign.svg")
  })
}

test "invisible marks beside a word don't stop it being implied, or named" with scenarios {
  with_tool(() => {
    input =
      "# Monday\n\u{feff}(you)\u{200e} subject Sign\nSign verb\nhere. adverb \u{200b}Sign\u{200f}\n"
    image = run_command("", input).stdout

    // "here" found its owner, and no mark is left on "(you)".
    expect texts_in(image) == ["(you)", "here", "Sign"]
    expect image == expected("invisible_marks.svg")
  })
}

test "a heading above a byte-order mark doesn't give the implied word away" with scenarios {
  with_tool(() => {
    input = "# Monday\n\u{feff}(you) subject Sign\nSign verb\nhere. adverb Sign\n"
    (options, name) = each(("", "work"), ("--paper a4", "work-1"))
    expect run_command("{options} --practice work", input).exit_code == 0
    texts = texts_in(saved(name))
    expect texts.has("(") and texts.has(")") and texts.has("Sign here.")
  })
}

test "a line of hyphens and a comment may each begin with a byte-order mark" with scenarios {
  with_tool(() => {
    input = "I subject ca\nca verb\nn't. adverb ca\nSorry. interjection\n\u{feff}---\n\u{feff}# Tuesday\nI subject forgot\nforgot verb\nthe article 's'\n's'. object forgot\n"
    expect run_command("--paper a4 --practice work.svg", input)
      == CommandResult { stdout: "work-1.svg: sentences 1-2\n" }
    expect texts_in(saved("work-1.svg"))
      == ["1.", "I can't. Sorry.", "2.", "I forgot the 's'.", "Sheet 1 of 1"]
    expect saved("work-1.svg").count("&#39;") == 3
  })
}
