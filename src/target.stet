// Names the files that a run saves its pictures in.
import cli
import system
import ./page { Version }

// A file for one of the copies, and what the tutor calls it.
pub type Target { pub readonly version: Version, pub readonly path: Path, pub readonly name: Text }

// Returns the files that the command line names, with the finished copy's first.
pub fn targets_for(finished: cli.File?, practice: cli.File?) -> List<Target> {
  var targets = List<Target>()
  for (version, named) in [(Version.finished, finished), (Version.practice, practice)] {
    if named is some(file) {
      targets.push(Target { version, path: file.path(), name: file.text() })
    }
  }

  targets
}

// Returns the file for this copy's sheet at `index`.
pub fn Target.for_sheet(self, index: Int) -> Target {
  // Only the number doesn't come from the command line, so the marks can't choose the file.
  name = sheet_name(@name, index + 1)
  Target { version: @version, path: system.any_path(name), name }
}

fn sheet_name(name: Str, number: Int) -> Text {
  if name.strip_suffix(".svg") is some(stem) { "{stem}-{number}.svg" } else { "{name}-{number}" }
}

test sheet_name {
  "key.svg", 1            => "key-1.svg"
  "a.svg/key.svg.svg", 12 => "a.svg/key.svg-12.svg"
  "a.svg/key", 2          => "a.svg/key-2"
  "KEY.SVG", 2            => "KEY.SVG-2"
  "week/.svg", 3          => "week/-3.svg"
}
