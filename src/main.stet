// The command: reads a marked sentence or a lesson, and prints or saves its diagrams.
import cli
import io
import system
import ./diagram
import ./lesson
import ./lettering { BlankLength }
import ./page { Copies }
import ./paper { Paper }
import ./saving { Refusal }
import ./sentence { Mistake }
import ./target { Target, targets_for }

// Draws a sentence diagram as SVG, and prints it unless --finished or --practice is given.
//
// FILE has a line for each word: the word, its role, and the word that it belongs to.
//
//   Dogs   subject  chase
//   chase  verb
//   cats.  object   chase
//
// Put an implied word in parentheses, as (you). Call the second "dog" dog#2.
// Begin a word with ~ if the learner left no space before it, so that "dont" is do and ~nt.
//
// Roles: verb, helper, subject, object, indirect-object, complement, object-complement, appositive,
// article, adjective, adverb, preposition, conjunction, part, interjection, address, participle,
// infinitive, marker, subordinator, adjective-clause and adverb-clause.
//
// A noun's role may have -clause, -gerund or -infinitive after it, as in object-clause.
// Give a clause's role to its verb.
//
// With --paper, FILE is a lesson, with a line of --- between its sentences. Each copy is saved as
// numbered sheets, so that --finished key.svg saves key-1.svg, key-2.svg and so on.
//
// A copy or a sheet only replaces a file that's empty, or is an SVG picture.
//
// With --blank, a blank's length doesn't give its word away. But a word that needs more room than
// that to be written, at a little over 4 mm a letter, keeps its longer blank, and you're told.
data Options {
  file: cli.File?,      // the marked sentence, if it isn't on standard input
  finished: cli.File?,  // save the finished diagram here
  practice: cli.File?,  // save the practice copy here
  paper: Paper?,        // put a whole lesson on sheets of this size
  blank: BlankLength?,  // make every blank this many millimeters long
}
  where paper is none or finished is not none or practice is not none,
    "--paper needs --finished or --practice"

Options is cli.Cli {
  file as "FILE",
  finished as "-f --finished",
  practice as "-p --practice",
  paper as "--paper",
  blank as "--blank MM"
}

// No file changes until the marks have become a diagram, which has passed its checks.
claim before io.save_or_print(_, _) { diagram.of returned _ }
claim never uses files except [files.read, io.save_or_print]
claim never uses io.save_or_print except [saving.save, saving.print]

fn run(options: Options) {
  claim if fails Mistake(_) { io.save_or_print never called }
  claim before saving.save(file, _, _) { saving.require_replaceable(target: file) returned _ }

  targets = targets_for(options.finished, options.practice)
  match options.paper {
    some(paper) => draw_lesson(options, paper, targets)
    none => draw_sentence(options, targets)
  }
}

fn draw_sentence(options: Options, targets: [Target]) {
  saving.require_different(targets)
  marks = read_marks(options.file)
  copies = page.copies(diagram.of(marks, options.blank))
  if targets.is_empty() {
    saving.print(copies.finished)
  } else {
    saving.save_copies(copies, targets, marks)
  }

  mention_longer_blanks([copies], options.blank)
}

fn draw_lesson(options: Options, paper: Paper, targets: [Target]) {
  claim before io.save_or_print(_, _) {
    lesson.of returned _ and saving.require_sheets_free returned _
  }

  marks = read_marks(options.file)
  drawn = lesson.of(marks, paper, options.blank)
  saving.save_sheets(drawn, targets, marks)
  mention_longer_blanks(drawn.pictures, options.blank)
}

// Why the marks couldn't be read.
type Unreadable { message: Text }

fn read_marks(file: cli.File?) -> Text {
  bytes = io.reader_or_stdin(file?.path()).read_all() catch e { fail Unreadable { message: "{e}" } }
  bytes.into_text() else fail Unreadable { message: "the input isn't UTF-8 text" }
}

// A blank that's longer than the rest is a hint, which the tutor may not want in a quiz.
fn mention_longer_blanks(pictures: [Copies], blank: BlankLength?) {
  asked = blank else return
  answers = pictures.flat_map(picture => picture.answers())
  longest = answers.max_by(lettering.room_to_write) else panic("a picture has a word")
  needed = lettering.millimeters_to_write(longest)
  if needed > asked {
    note = "\"{longest}\" needs {needed} mm to be written, so not every blank is {asked} mm long"
    Log.line("diagram: {system.unquoted_line(note)}")
  }
}

fn report(exit_code: u8, message: Str) -> u8 {
  io.report(exit_code, "diagram: {system.unquoted_line(message)}")
}

fn main() -> u8 {
  options = cli.read<Options>("diagram") catch e { return cli.report(e) }
  run(options) catch e {
    return match e {
      Mistake(mistake) => report(1, "line {mistake.line_number}: {mistake.message}")
      Unreadable(input) => report(2, input.message)
      Refusal(refusal) => report(2, refusal.message)
      io.Error(error) => report(3, "{error}")  // It's about a picture's file, or standard output.
    }
  }

  0
}
