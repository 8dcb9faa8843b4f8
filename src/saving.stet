// Saves pictures, and has all the rules for which files they may go over. There are two:
//
// - A picture only replaces another picture, or an empty file (`require_replaceable`).
// - No two of a run's pictures go to the same file (`Taken`).
//
// A sentence's copies and a lesson's sheets are both checked against them before any file changes,
// and then go through `save` one at a time. Where the two differ, a comment says why.
import io
import ./lesson { Lesson }
import ./page { Copies, Page }
import ./svg
import ./target { Target }

// Why a file mustn't be saved over. One that just can't be saved is an `io.Error`.
pub data Refusal { message: Text }

// The copies' names are known from the command line, so this can refuse them before the marks are
// read. A sheet's name has to wait until the lesson has been drawn.
pub fn require_different(targets: [Target]) {
  [key, worksheet] = targets else return
  id = id_of(key) else return
  if id_of(worksheet) == id { fail same_file(key.name, worksheet.name) }
}

pub fn save_copies(copies: Copies, targets: [Target], marks: Str) {
  // Two names for one new file aren't looked for. `save` refuses the second, and what stays is a
  // whole finished copy.
  for target in targets { require_replaceable(target, marks) }

  var saved = Taken {}
  for target in targets {
    save(target, svg.render(copies.get(target.version)), edit saved)
  }
}

// Prints a line for each sheet, once that's saved.
pub fn save_sheets(drawn: Lesson, targets: [Target], marks: Str) {
  require_sheets_free(targets, drawn.sheets.size, marks)

  var saved = Taken {}
  for named in targets {
    for index, sheet in drawn.sheets {
      // Unlike a copy, a sheet may have been passed over by the first check.
      target = named.for_sheet(index)
      require_replaceable(target, marks)
      save(target, svg.render_sheet(drawn, index, target.version), edit saved)
      io.write_stdout("{target.name}: {sheet.describe()}\n")
    }
  }
}

fn require_sheets_free(targets: [Target], sheet_count: Int, marks: Str) {
  // One name for both copies would otherwise only be found after all the key's sheets were saved.
  if targets.map(named => named.for_sheet(0)) is [key, worksheet]
      and have_one_path(key, worksheet) {
    fail same_file(key.name, worksheet.name)
  }

  var taken = Taken {}
  for named in targets {
    for index in 0..sheet_count {
      // A name that can't be looked up stops a sentence's run at once. But a lesson's goes on as
      // far as that sheet, as it does for any other that can't be saved.
      target = named.for_sheet(index)
      id = (id_of(target) catch _ { none }) else continue
      require_replaceable(target, marks)
      taken.require_free(target)
      taken.names[id] = target.name
    }
  }
}

// Some names only prove to be one file once it exists, as on a disk that ignores case. So each is
// compared with the files that have been `saved` so far.
fn save(target: Target, image: Str, edit saved: Taken) {
  saved.require_free(target)
  io.save_or_print(target.path, add => add(image))
  if id_of(target) is some(id) { saved.names[id] = target.name }
}

// Standard output is only added to, so it needs no check.
pub fn print(picture: Page) {
  claim before io.save_or_print(path, _) { path is none }

  image = svg.render(picture)
  io.save_or_print(none, add => add(image))
}

// Devices and pipes hold nothing to lose, and nor does an empty file.
fn require_replaceable(target: Target, marks: Str) {
  stat = io.stat(target.path) else return
  if stat.kind is not :file or stat.size == 0 { return }

  problem = reason_to_keep(target, stat.size, marks) catch _ { "can't be read" }
  if problem is some(reason) {
    fail Refusal { message: "{target.name} {reason}; save to another file" }
  }
}

fn reason_to_keep(target: Target, size: Int, marks: Str) -> Text? {
  // Even marks may begin with <svg, and those on standard input have no name to compare.
  if size == marks.size and io.read(target.path) == marks.bytes { return "holds the marks" }

  // These lead to whatever file the stream was sent to, but only add to it.
  if target.name is "/dev/stdout" | "/dev/stderr" | "/dev/fd/1" | "/dev/fd/2" { return none }

  start = io.open(target.path).read_exact(0, 4)
  if start is some(bytes) and bytes == "<svg".bytes { none } else { "isn't an SVG picture" }
}

// A file's device and inode. Two names are the same file if they have the same id.
type FileId = (Int, Int)

// Returns none if the file doesn't exist yet.
fn id_of(target: Target) -> FileId? { io.stat(target.path).map(stat => (stat.device, stat.inode)) }

// Files that don't exist yet have no ids, so this compares their full paths, with links resolved.
fn have_one_path(a: Target, b: Target) -> Bool {
  (io.is_within(a.path, b.path) and io.is_within(b.path, a.path)) catch _ { false }
}

// The files that belong to a run's earlier pictures, with the name that each was given.
type Taken { names: Map<FileId, Text> = Map() }

fn Taken.require_free(self, target: Target) {
  if id_of(target) is some(id) and @names.get(id) is some(other) {
    fail same_file(other, target.name)
  }
}

fn same_file(first: Str, second: Str) -> Refusal {
  Refusal { message: "{first} and {second} are the same file" }
}
