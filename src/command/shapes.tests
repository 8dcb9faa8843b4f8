// Where the command draws a word, given its role.
import server/scenarios { run_command }
import ../main { expected, refusal, with_tool }
import ../viewer { elements_in, place_of }

test "a conjunction's part stays on the dashed line, and one verb's helper stays beside it"
    with scenarios {
  with_tool(() => {
    input = "I subject walk\ncan helper walk\neither part or\nwalk verb\nor conjunction ride\nride. verb\n"
    image = run_command("", input).stdout

    // "either or" runs down the dashed line, and "can" is only on the branch for "walk".
    either = place_of(image, "either")
    expect either.degrees == 90 and either.x == place_of(image, "or").x
    expect place_of(image, "can").y == place_of(image, "walk").y < place_of(image, "ride").y
    expect image == expected("either_or.svg")
  })
}

test "a participle can have a helper" with scenarios {
  with_tool(() => {
    input = "Having helper eaten\neaten, participle we\nwe subject left\nleft. verb\n"
    image = run_command("", input).stdout

    // "Having" is on the participle's own line, which hangs below the subject.
    expect place_of(image, "Having").y == place_of(image, "eaten").y > place_of(image, "we").y
    expect image == expected("participle.svg")
  })
}

test "a helper that's given to the subject is refused" with scenarios {
  with_tool(() => {
    expect run_command("", input: "I subject read\ncan helper I\nread. verb\n") == refusal(
      1,
      `line 2: "can" is marked helper, so it belongs to a verb or a conjunction that joins verbs, but "I" is marked subject`,
    )
  })
}

test "a link points at an implied (that), though it's marked after its verb" with scenarios {
  with_tool(() => {
    input = "The article book\nbook subject is\nI subject read\nread adjective-clause book\n(that) object read\nis verb\ngood. complement is\n"
    image = run_command("", input).stdout

    // Each piece of the link is straight above the middle of "(that)".
    that = place_of(image, "(that)")
    link = elements_in(image).filter(element => element.attributes.has("stroke-dasharray"))
    expect link.map(piece => piece.get("x2")) == List.filled(3, "{that.x + that.middle}")
    expect image == expected("implied_that.svg")
  })
}

test "an opening conjunction stands between two stilts, one of which has tied slants"
    with scenarios {
  with_tool(() => {
    input = "But conjunction helps\nreading subject-gerund helps\nvery adverb slowly\nslowly adverb reading\nand conjunction aloud\naloud adverb reading\nhelps verb\nme indirect-object helps\nto marker spell\nspell. object-infinitive helps\n"
    image = run_command("", input).stdout
    expect ["reading", "aloud", "But", "to"].map(word => place_of(image, word).x).is_sorted()
    expect ["slowly", "and", "aloud"].map(word => place_of(image, word).degrees) == [45, 0, 45]
    expect image == expected("stilts.svg")
  })
}

test "a fork of verbs closes for their objects, and two clauses hang from its stem" with scenarios {
  with_tool(() => {
    input = "My adjective son\nson, subject washes\nAl, appositive son\nwashes verb\nand conjunction dries\ndries verb\ncups object and#1\nand conjunction plates\nplates object and#1\nwhen subordinator work\nI subject work\nwork, adverb-clause and#1\nso conjunction rest\nwe subject rest\nrest. verb\n"
    image = run_command("", input).stdout
    expect place_of(image, "washes").y == place_of(image, "cups").y < place_of(image, "son").y
    expect ["dries", "work", "so", "rest"].map(word => place_of(image, word).y).is_sorted()
    expect image == expected("forks.svg")
  })
}
