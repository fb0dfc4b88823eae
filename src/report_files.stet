// Saves and opens reports in the working folder, or below it.
import io
import system { FileKind }
import ./dialog { Dialog }
import ./entries { Entries, Field }
import ./refusal { Refusal }
import ./report

pub fn save(entries: Entries, name: Str, edit user: Dialog) {
  // A save is never reported unless the file was written.
  claim if succeeds { io.save_new returned _ or io.save returned _ }

  // What's written is the report of these entries, under the name that was given.
  claim before io.save_new(to, data, _) {
    identical(to, path_of(name)) and data == report.render(entries).bytes
  }

  claim before io.save(to, data, _) {
    identical(to, path_of(name)) and data == report.render(entries).bytes
  }

  // An unfinished worksheet isn't saved.
  claim if succeeds {
    every field: Field { field.is_diversity() or entries.units(field) is not none }
  }

  // The question that allows an overwrite names that file, and is only asked if the name is taken.
  claim before Dialog.confirm(_, question) {
    question == "{name} exists. Overwrite it?" and last save_if_new returned false
  }

  // It's only asked about an ordinary file, since nothing else would be overwritten after a yes.
  claim before Dialog.confirm(_, _) {
    last io.stat_no_follow(looked_at) returned found
      and identical(looked_at, path_of(name))
      and if found is some(stat) { stat.kind is :file }
  }

  entries.check_finished()
  path = path_of(name)
  text = report.render(entries)

  // Trying the name, and not looking first, also protects a file that has only just appeared.
  if save_if_new(path, name, text) { return }
  found = io.stat_no_follow(path) catch e { fail cannot("save", name, "{e.reason}") }
  if found is some(stat) and stat.kind is not :file {
    fail cannot("save", name, "it's {describe(stat.kind)}")
  }

  if not user.confirm("{name} exists. Overwrite it?") {
    fail Refusal { message: "nothing was saved, and {name} is as it was", is_declined: true }
  }

  io.save(path, text) catch e { fail cannot("save", name, "{e.reason}") }
}

fn save_if_new(path: Path, name: Str, text: Str) -> Bool {
  io.save_new(path, text) catch e {
    if e.reason is :exists { return false }
    fail cannot("save", name, "{e.reason}")
  }

  true
}

table describe(kind: FileKind) -> Str {
  :folder => "a folder"
  :link   => "a symbolic link"
  :pipe   => "a named pipe"
  else    => "not an ordinary file"
}

pub fn open(name: Str) -> Entries {
  path = path_of(name)
  text = read_start(path) catch e { fail cannot("open", name, "{e.reason}") }
  report.parse(text) catch Refusal { message, .. } { fail cannot("open", name, message) }
}

// A report's entries are in its first kilobyte, and a file that's named by mistake may be huge.
fn read_start(path: Path) -> Text {
  var start = List.filled(64 * 1024, u8(0))
  size = io.open(path).read_at(0, edit start)
  start[..size].utf8_lossy()
}

fn path_of(name: Str) -> Path {
  folder: Path = "."
  folder.inside(name.trim_prefix("./"))
    else fail Refusal { message: "name a file in the working folder or below it, not {name}" }
}

fn cannot(action: Str, name: Str, reason: Str) -> Refusal {
  Refusal { message: "can't {action} {name}: {reason}" }
}
