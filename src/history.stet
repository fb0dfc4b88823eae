// Keeps every entry that is made, as the line that would make it again, for later sessions.
import io
import settings
import extra/prompt
import ./commands { Refusal }
import ./entries { Entries, Field }

// `earlier` is what other sessions had entered when this one began, oldest first. `file` is none
// once the history has failed: the worksheet warns of that once, and works without it.
pub type History { file: Path?, pub readonly earlier: List<Text> }

pub fn History.load() -> History {
  read_file() catch e {
    warn("{e}")
    History { file: none, earlier: [] }
  }
}

fn read_file() -> History {
  folder = settings.path("XDG_STATE_HOME/hop")
    else settings.path("LOCALAPPDATA/hop")
    else settings.path("HOME/.local/state/hop")
    else fail settings.invalid("HOME", "it isn't set")
  io.make_private_folders(folder)

  file: Path = "{folder}/history"
  contents = io.read(file) catch io.Error { reason: :missing, .. } { [] }
  var earlier = prompt.parse_history(contents, Int.max_value())
  earlier.retain(line => entry_in(line) is not none)
  History { file, earlier }
}

// Keeps the present values of these fields.
pub fn History.record(edit self, entries: Entries, fields: [Field]) {
  file = @file else return
  lines = fields.filter_map(field => line_for(entries, field))
  io.append_lines(file, lines.flat_map(line => prompt.encode_history_entry(line))) catch e {
    warn("{e}")
    @file = none
  }
}

// Returns the entries with each blank filled by the last value that an earlier session gave it.
pub fn History.recall(self, entries: Entries) -> Entries {
  claim if succeeds { result.keeps_all_of(entries) }

  var filled = entries
  for field in entries.blanks() {
    invariant filled.keeps_all_of(entries)

    line = @earlier.last_where(line => line.cut(' ').0 == field.word) else continue
    (_, value) = entry_in(line) else panic("only whole entries are loaded")
    filled = commands.enter(filled, field, value)
  }

  filled
}

fn line_for(entries: Entries, field: Field) -> Text? { "{field.word} {try entries.number(field)}" }

// Accepts only what `line_for` writes. That has every decimal place, so a line that a crash cut
// short is never taken for a smaller number.
fn entry_in(line: Str) -> (Field, Text)? {
  command = commands.parse(line, none) catch Refusal { .. } { return none }
  :enter(field, value) = command else return none
  entered = try Entries {}.with_entry(field, value)
  if line_for(entered, field) == line { (field, value) } else { none }
}

fn warn(reason: Str) {
  io.print_error("hop: entries aren't being kept for later sessions: {reason}")
}

// The line that is kept for an entry gives a later session the same value.
pub proof fn kept_line_reads_back(entries: Entries, field: Field) {
  claim if line_for(entries, field) is some(line) {
    entry_in(line) is some((found, value))
      and found == field
      and field.units_in(value) == entries.units(field)
  }
}
