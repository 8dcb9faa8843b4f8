// The command: reads a marked sentence, and prints or saves its diagram.
import cli
import io
import system
import ./diagram
import ./page
import ./sentence { Mistake }
import ./svg

// Draws a sentence diagram as SVG, and prints it unless --finished or --practice is given.
//
// FILE has a line for each word: the word, its role, and the word that it belongs to.
//
//   Dogs   subject  chase
//   chase  verb
//   cats.  object   chase
//
// Put an implied word in parentheses, as (you). Call the second "dog" dog#2.
// Begin a word with ~ if the learner left no space before it, so that "dont" is do and ~nt.
//
// Roles: verb, helper, subject, object, indirect-object, complement, object-complement, appositive,
// article, adjective, adverb, preposition, conjunction, part, interjection, address, participle,
// infinitive, marker, subordinator, adjective-clause and adverb-clause.
//
// A noun's role may have -clause, -gerund or -infinitive after it, as in object-clause.
// Give a clause's role to its verb.
data Options {
  file: cli.File?,      // the marked sentence, if it isn't on standard input
  finished: cli.File?,  // save the finished diagram here
  practice: cli.File?,  // save the practice copy here
}

Options is cli.Cli {
  file as "FILE", finished as "-f --finished", practice as "-p --practice"
}

// No file changes until the marks have become a diagram, which has passed its checks.
claim before io.save_or_print(_, _) { diagram.of returned _ }
claim never uses files except [files.read, io.is_same_file, io.save_or_print]

// Why a run stopped, with the exit code that says so.
type Failure { exit_code: u8, message: Text }

fn read_marks(file: cli.File?) -> Text {
  bytes = io.reader_or_stdin(file?.path()).read_all() catch e {
    fail Failure { exit_code: 2, message: "{e}" }
  }

  bytes.into_text() else fail Failure { exit_code: 2, message: "the input isn't UTF-8 text" }
}

fn require_different(first: cli.File?, second: cli.File?) {
  if first is some(a) and second is some(b) and io.is_same_file(a.path(), b.path()) {
    fail Failure { exit_code: 2, message: "{a.text()} and {b.text()} are the same file" }
  }
}

// Goes by what the file holds, since marks that come on standard input have no name to compare.
fn require_not_marks(target: cli.File?, marks: Str) {
  file = target else return
  stat = io.stat(file.path()) else return
  if stat.kind is :file and stat.size == marks.size and io.read(file.path()) == marks.bytes {
    fail Failure { exit_code: 2, message: "{file.text()} holds the marks; save to another file" }
  }
}

fn write(file: cli.File?, sheet: page.Page) {
  image = svg.render(sheet)
  io.save_or_print(file?.path(), add => add(image))
}

fn run(options: Options) {
  claim if fails Mistake(_) { io.save_or_print never called }
  claim before write(saved, _) { require_not_marks(target: saved) returned _ }

  Options { file, finished, practice } = options
  require_different(finished, practice)

  marks = read_marks(file)
  copies = page.copies(diagram.of(marks))
  require_not_marks(finished, marks)
  require_not_marks(practice, marks)
  if finished is not none or practice is none { write(finished, copies.finished) }
  if practice is not none {
    // Two names for a new file can only be compared once it exists.
    require_different(finished, practice)
    write(practice, copies.practice)
  }
}

fn report(exit_code: u8, message: Str) -> u8 {
  io.report(exit_code, "diagram: {system.unquoted_line(message)}")
}

fn main() -> u8 {
  options = cli.read<Options>("diagram") catch e { return cli.report(e) }
  run(options) catch e {
    return match e {
      Mistake(mistake) => report(1, "line {mistake.line_number}: {mistake.message}")
      Failure(failure) => report(failure.exit_code, failure.message)
      io.Error(error) => report(3, "{error}")  // It's about a picture's file.
    }
  }

  0
}
