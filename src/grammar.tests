import ./sentence

// Takes marks with a slash between the lines, and returns the plan in shorthand, or the mistake.
fn sketch(marks: Str) -> Text {
  {
    marked = sentence.parse(marks.replace(" / ", "\n"))
    shown = marked.words().map(word => word.shown())
    arrange(marked).map(line => sketch_line(shown, line)).join("; ")
  } catch e {
    "{e.line_number}: {e.message}"
  }
}

fn sketch_words(shown: [Text], words: Words) -> Text { words.map(id => shown[id]).join(" ") }

fn sketch_line(shown: [Text], line: Line) -> Text {
  line.map(item => sketch_item(shown, item)).join(" ")
}

fn sketch_item(shown: [Text], item: Item) -> Text {
  match item {
    :place(place) => sketch_words(shown, place.words)
    :divider(:crossing) => "+"
    :divider(:upright) => "|"
    :divider(:leaning) => `\`
  }
}

test "subject, verb and object go on the baseline, whatever their order" {
  expect sketch("Dogs subject chase / chase verb / cats object chase") == "Dogs + chase | cats"
  expect sketch("What object see / did helper see / you subject see / see? verb")
    == "you + did see | What"
}

test "a complement follows a leaning divider" {
  expect sketch("I subject am / am verb / tired complement am") == `I + am \ tired`
  expect sketch("(you) subject Call / Call verb / me object Call / Al object-complement Call")
    == `(you) + Call | me \ Al`
}

test "a main verb needs a subject" {
  expect sketch("Stop verb")
    == `1: "Stop" has no subject; if it's implied, add it in parentheses, as (you)`
}
