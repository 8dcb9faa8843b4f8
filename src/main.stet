// The command: reads a marked sentence or a lesson, and prints or saves its diagrams.
import cli
import io
import system
import ./diagram
import ./lesson
import ./lettering { BlankLength }
import ./page { Copies, Version }
import ./paper { Paper, Sheet }
import ./sentence { Mistake }
import ./svg

// Draws a sentence diagram as SVG, and prints it unless --finished or --practice is given.
//
// FILE has a line for each word: the word, its role, and the word that it belongs to.
//
//   Dogs   subject  chase
//   chase  verb
//   cats.  object   chase
//
// Put an implied word in parentheses, as (you). Call the second "dog" dog#2.
// Begin a word with ~ if the learner left no space before it, so that "dont" is do and ~nt.
//
// Roles: verb, helper, subject, object, indirect-object, complement, object-complement, appositive,
// article, adjective, adverb, preposition, conjunction, part, interjection, address, participle,
// infinitive, marker, subordinator, adjective-clause and adverb-clause.
//
// A noun's role may have -clause, -gerund or -infinitive after it, as in object-clause.
// Give a clause's role to its verb.
//
// With --paper, FILE is a lesson, with a line of --- between its sentences. Each copy is saved as
// numbered sheets, so that --finished key.svg saves key-1.svg, key-2.svg and so on.
//
// A copy or a sheet only replaces a file that's empty, or is an SVG picture.
//
// With --blank, a blank's length doesn't give its word away. But a word that needs more room than
// that to be written, at a little over 4 mm a letter, keeps its longer blank, and you're told.
data Options {
  file: cli.File?,      // the marked sentence, if it isn't on standard input
  finished: cli.File?,  // save the finished diagram here
  practice: cli.File?,  // save the practice copy here
  paper: Paper?,        // put a whole lesson on sheets of this size
  blank: BlankLength?,  // make every blank this many millimeters long
}
  where paper is none or finished is not none or practice is not none,
    "--paper needs --finished or --practice"

Options is cli.Cli {
  file as "FILE",
  finished as "-f --finished",
  practice as "-p --practice",
  paper as "--paper",
  blank as "--blank MM"
}

// No file changes until the marks have become a diagram, which has passed its checks.
claim before io.save_or_print(_, _) { diagram.of returned _ }
claim never uses files except [files.read, io.is_same_file, io.save_or_print]
claim never uses io.save_or_print except [write]

// Why a run stopped, with the exit code that says so.
type Failure { exit_code: u8, message: Text }

fn read_marks(file: cli.File?) -> Text {
  bytes = io.reader_or_stdin(file?.path()).read_all() catch e {
    fail Failure { exit_code: 2, message: "{e}" }
  }

  bytes.into_text() else fail Failure { exit_code: 2, message: "the input isn't UTF-8 text" }
}

fn same_file(first: Str, second: Str) -> Failure {
  Failure { exit_code: 2, message: "{first} and {second} are the same file" }
}

fn require_different(first: cli.File?, second: cli.File?) {
  if first is some(a) and second is some(b) and io.is_same_file(a.path(), b.path()) {
    fail same_file(a.text(), b.text())
  }
}

// A file to save a picture in, and what the tutor calls it.
type Target { path: Path, name: Text }

fn Target.of(file: cli.File) -> Target { Target { path: file.path(), name: file.text() } }

// A picture may only go over another, or over an empty file. Devices and pipes hold nothing to
// lose.
fn require_replaceable(target: Target?, marks: Str) {
  file = target else return
  stat = io.stat(file.path) else return
  if stat.kind is not :file or stat.size == 0 { return }

  problem = reason_to_keep(file, stat.size, marks) catch _ { "can't be read" }
  if problem is some(reason) {
    fail Failure { exit_code: 2, message: "{file.name} {reason}; save to another file" }
  }
}

fn reason_to_keep(file: Target, size: Int, marks: Str) -> Text? {
  // Even marks may begin with <svg, and those on standard input have no name to compare.
  if size == marks.size and io.read(file.path) == marks.bytes { return "holds the marks" }

  // These lead to whatever file the stream was sent to, but only add to it.
  if file.name is "/dev/stdout" | "/dev/stderr" | "/dev/fd/1" | "/dev/fd/2" { return none }

  start = io.open(file.path).read_exact(0, 4)
  if start is some(bytes) and bytes == "<svg".bytes { none } else { "isn't an SVG picture" }
}

fn write(target: Target?, image: Str) { io.save_or_print(target?.path, add => add(image)) }

fn run(options: Options) {
  claim if fails Mistake(_) { io.save_or_print never called }
  claim before write(saved, _) { require_replaceable(target: saved) returned _ }

  match options.paper {
    some(paper) => draw_lesson(options, paper)
    none => draw_sentence(options)
  }
}

fn draw_sentence(options: Options) {
  Options { file, finished, practice, blank, .. } = options
  require_different(finished, practice)

  marks = read_marks(file)
  copies = page.copies(diagram.of(marks, blank))
  (key, worksheet) = (finished.map(Target.of), practice.map(Target.of))
  require_replaceable(key, marks)
  require_replaceable(worksheet, marks)
  if finished is not none or practice is none { write(key, svg.render(copies.finished)) }
  if practice is not none {
    // Two names for a new file can only be compared once it exists.
    require_different(finished, practice)
    write(worksheet, svg.render(copies.practice))
  }

  mention_longer_blanks([copies], blank)
}

// A blank that's longer than the rest is a hint, which the tutor may not want in a quiz.
fn mention_longer_blanks(pictures: [Copies], blank: BlankLength?) {
  asked = blank else return
  answers = pictures.flat_map(picture => picture.answers())
  longest = answers.max_by(lettering.room_to_write) else panic("a picture has a word")
  needed = lettering.millimeters_to_write(longest)
  if needed > asked {
    note = "\"{longest}\" needs {needed} mm to be written, so not every blank is {asked} mm long"
    Log.line("diagram: {system.unquoted_line(note)}")
  }
}

// One sheet of one copy, and where it goes.
type Output { version: Version, index: Int, target: Target }

fn outputs_for(file: cli.File?, version: Version, sheet_count: Int) -> List<Output> {
  named = file else return []
  List.filled_by(sheet_count, index => {
    // Only the number doesn't come from the command line, so the marks can't choose the file.
    name = sheet_name(named.text(), index + 1)
    Output { version, index, target: Target { path: system.any_path(name), name } }
  })
}

fn sheet_name(name: Str, number: Int) -> Text {
  if name.strip_suffix(".svg") is some(stem) { "{stem}-{number}.svg" } else { "{name}-{number}" }
}

fn describe(sheet: Sheet) -> Text {
  (first, last) = (sheet.first + 1, sheet.end())
  held = if first == last { "sentence {first}" } else { "sentences {first}-{last}" }
  if sheet.turn is :sideways { "{held}, sideways" } else { held }
}

// A file's device and inode, which are the same by whatever name it's reached.
type FileId = (Int, Int)

fn Target.id(self) -> FileId? { io.stat(@path).map(stat => (stat.device, stat.inode)) }

// `taken` has the names of the other sheets' files.
fn require_free(target: Target, marks: Str, taken: Map<FileId, Text>) {
  require_replaceable(target, marks)
  if target.id() is some(id) and taken.get(id) is some(other) { fail same_file(other, target.name) }
}

// Looks for a sheet that would go over another, or over a file to keep, before any file changes. A
// name that can't be looked up is passed over, since it stops the run when its turn comes.
fn require_all_free(key: [Output], worksheet: [Output], marks: Str) {
  if key.first()?.target is some(a) and worksheet.first()?.target is some(b) {
    // Unlike an id, this also compares files that don't exist yet.
    is_same = (io.is_within(a.path, b.path) and io.is_within(b.path, a.path)) catch _ { false }
    if is_same { fail same_file(a.name, b.name) }
  }

  var taken = Map<FileId, Text>()
  for Output { target, .. } in key + worksheet {
    id = (target.id() catch _ { none }) else continue
    require_free(target, marks, taken)
    taken[id] = target.name
  }
}

fn draw_lesson(options: Options, paper: Paper) {
  claim before io.save_or_print(_, _) { diagram.of returned _ }
  claim before io.save_or_print(_, _) { lesson.of returned _ and require_all_free returned _ }

  marks = read_marks(options.file)
  drawn = lesson.of(marks, paper, options.blank)
  key = outputs_for(options.finished, :finished, drawn.sheets.size)
  worksheet = outputs_for(options.practice, :practice, drawn.sheets.size)
  require_all_free(key, worksheet, marks)

  var saved = Map<FileId, Text>()
  for Output { version, index, target } in key + worksheet {
    // Some names only prove to be one file once it exists, as on a disk that ignores case.
    require_free(target, marks, saved)
    write(target, svg.render_sheet(drawn, index, version))
    io.write_stdout("{target.name}: {describe(drawn.sheets[index])}\n")
    if target.id() is some(id) { saved[id] = target.name }
  }

  mention_longer_blanks(drawn.pictures, options.blank)
}

fn report(exit_code: u8, message: Str) -> u8 {
  io.report(exit_code, "diagram: {system.unquoted_line(message)}")
}

fn main() -> u8 {
  options = cli.read<Options>("diagram") catch e { return cli.report(e) }
  run(options) catch e {
    return match e {
      Mistake(mistake) => report(1, "line {mistake.line_number}: {mistake.message}")
      Failure(failure) => report(failure.exit_code, failure.message)
      io.Error(error) => report(3, "{error}")  // It's about a picture's file, or standard output.
    }
  }

  0
}
