// Where the command draws a word, given its role.
import server/scenarios { run_command }
import ../main { expected, refusal, with_tool }
import ../viewer { elements_in, place_of }

test "a conjunction's part stays on the dashed line, and one verb's helper stays beside it"
    with scenarios {
  with_tool(() => {
    input = "I subject walk\ncan helper walk\neither part or\nwalk verb\nor conjunction ride\nride. verb\n"
    image = run_command("", input).stdout

    // "either or" runs down the dashed line, and "can" is only on the branch for "walk".
    either = place_of(image, "either")
    expect either.degrees == 90 and either.x == place_of(image, "or").x
    expect place_of(image, "can").y == place_of(image, "walk").y < place_of(image, "ride").y
    expect image == expected("either_or.svg")
  })
}

test "a participle can have a helper" with scenarios {
  with_tool(() => {
    input = "Having helper eaten\neaten, participle we\nwe subject left\nleft. verb\n"
    image = run_command("", input).stdout

    // "Having" is on the participle's own line, which hangs below the subject.
    expect place_of(image, "Having").y == place_of(image, "eaten").y > place_of(image, "we").y
    expect image == expected("participle.svg")
  })
}

test "a helper that's given to the subject is refused" with scenarios {
  with_tool(() => {
    expect run_command("", input: "I subject read\ncan helper I\nread. verb\n") == refusal(
      1,
      `line 2: "can" is marked helper, so it belongs to a verb or a conjunction that joins verbs, but "I" is marked subject`,
    )
  })
}

test "a link points at an implied (that), though it's marked after its verb" with scenarios {
  with_tool(() => {
    input = "The article book\nbook subject is\nI subject read\nread adjective-clause book\n(that) object read\nis verb\ngood. complement is\n"
    image = run_command("", input).stdout

    // Each piece of the link is straight above the middle of "(that)".
    that = place_of(image, "(that)")
    link = elements_in(image).filter(element => element.attributes.has("stroke-dasharray"))
    expect link.map(piece => piece.get("x2")) == List.filled(3, "{that.x + that.middle}")
    expect image == expected("implied_that.svg")
  })
}
