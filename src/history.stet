// Keeps every change that is made, with the worksheet as it then stood, for later sessions.
import file_details
import io
import settings
import ./commands
import ./entries { Entries, Field, diversity_fields, needed_fields }
import ./recall { Past }
import ./refusal { Refusal }

// This is what other sessions had done when this one began. `earlier` has the lines that would make
// their entries again, oldest first. `file` is none once the history has failed: the worksheet
// warns of that once, and works without it.
pub type History {
  file: Path?,
  pub readonly earlier: List<Text> = [],
  pub readonly past: Past = Past {},
}

pub type Change = entry(Field) | open | recall

pub fn History.load() -> History {
  read_file() catch e {
    warn("{e}")
    History { file: none }
  }
}

fn read_file() -> History {
  folder = settings.path("XDG_STATE_HOME/hop")
    else settings.path("LOCALAPPDATA/hop")
    else settings.path("HOME/.local/state/hop")
    else fail settings.invalid("HOME", "it isn't set")
  io.make_private_folders(folder)

  file: Path = "{folder}/history"
  contents = read_regular_file(file) catch io.Error { reason: :missing, .. } { [] }

  // The last line counts even without its newline, since the next record to be added supplies one.
  History.of(file, contents.split('\n').filter_map(line => line.utf8()?.trim_suffix("\r")))
}

// A plain read would wait for ever on a named pipe.
fn read_regular_file(path: Path) -> List<u8> { file_details.open_regular_file(path).read_all() }

fn History.of(take file: Path?, records: [Str]) -> History {
  earlier = lines_in(records)
  var last_values = Entries {}
  for field in needed_fields {
    line = earlier.last_where(line => line.cut(' ').0 == field.word) else continue
    last_values = with_lines(last_values, line, [field]) else panic("only whole lines are loaded")
  }

  for text in reverse records {
    record = read_record(text) else continue
    last_worksheet = if record.needed is none {
      record.diversity.filled_from(last_values)
    } else {
      record.worksheet() else continue
    }

    return History { file, earlier, past: Past { last_worksheet, last_values } }
  }

  History { file, earlier, past: Past { last_values } }
}

// Leaves out a line that only repeats the one before it, with the same diversity.
fn lines_in(records: [Str]) -> List<Text> {
  var lines = List<Text>(), diversity = Entries {}
  for text in records {
    record = read_record(text) else continue
    for line in take record.lines() {
      if lines.last() != line or record.diversity != diversity { lines.push(line) }
      diversity = record.diversity
    }
  }

  lines
}

// `entries` is the worksheet as the change has left it.
pub fn History.record(edit self, entries: Entries, change: Change) {
  // What this session recalls stays as it was read.
  claim @past == old @past

  file = @file else return
  io.append_lines(file, "{record_for(entries, change)}\n") catch e {
    warn("{e}")
    @file = none
  }
}

// A record is the worksheet's needed entries, any diversity entries that were on, and the change:
//
//     (power 35.00, rain 42.00) [spacing 12.00, div-gain 36.00] power 35.00
//
// They share a line, so that neither a crash nor another session can part them. And the change
// comes last, so that a record which was cut short is never taken for a smaller worksheet.
fn record_for(entries: Entries, change: Change) -> Text {
  needed = lines_for(entries, needed_fields).join(", ")
  on = lines_for(entries, diversity_fields).join(", ")
  line = match change {
    :entry(field) => line_for(entries, field) else off_line(field)
    :open => "open"
    :recall => "recall"
  }

  if on.is_empty() { "({needed}) {line}" } else { "({needed}) [{on}] {line}" }
}

// `needed` is only read when it's wanted, since a history may be long. Earlier versions didn't keep
// it, and their worksheet is the last value of each entry.
data Record { needed: Str?, diversity: Entries, change: Str }

// Returns none if the record isn't whole.
fn read_record(text: Str) -> Record? {
  (needed, rest) = cut_list(text, "(", ") ")
  (on, change) = cut_list(rest, "[", "] ")
  is_whole = needed is not none and change is "open" | "recall"
    or entry_in(change) is not none
    or diversity_fields.any(field => off_line(field) == change)
  if not is_whole { return none }

  diversity = try with_lines(Entries {}, on, diversity_fields)
  Record { needed, diversity, change }
}

// Returns what is between these brackets, if the text begins with them, and the rest.
fn cut_list(text: Str, opening: Str, closing: Str) -> (Str?, Str) {
  if text.strip_prefix(opening) is some(inside) and inside.cut_text(closing) is (list, some(rest)) {
    return (list, rest)
  }

  (none, text)
}

// Returns none if the needed entries are damaged.
fn Record.worksheet(self) -> Entries? {
  with_lines(@diversity, if @needed == "" { none } else { @needed }, needed_fields)
}

// The lines that would make the change again. A recall enters nothing new, so it has none.
fn Record.lines(self) -> List<Text> {
  match @change {
    "recall" => []
    "open" => lines_for(@worksheet() else return [], Field.all)
    else => [@change]
  }
}

// Returns the entries with those in a list such as `power 35.00, rain 42.00` set. Returns none if
// the list is damaged, or has an entry that isn't one of `fields`.
fn with_lines(entries: Entries, list: Str?, fields: [Field]) -> Entries? {
  var changed = entries
  for line in (list else return entries).split_text(", ") {
    (field, value) = try entry_in(line)
    if not fields.has(field) { return none }
    changed = try changed.with_entry(field, value)
  }

  changed
}

fn lines_for(entries: Entries, fields: [Field]) -> List<Text> {
  fields.filter_map(field => line_for(entries, field))
}

fn off_line(field: Field) -> Text { "{field.word} off" }

fn line_for(entries: Entries, field: Field) -> Text? { "{field.word} {try entries.number(field)}" }

// Accepts only what `line_for` writes. That has every decimal place, so a line that a crash cut
// short is never taken for a smaller number.
fn entry_in(line: Str) -> (Field, Text)? {
  command = commands.parse(line, none) catch Refusal { .. } { return none }
  :enter(field, value) = command else return none
  entered = try Entries {}.with_entry(field, value)
  if line_for(entered, field) == line { (field, value) } else { none }
}

fn warn(reason: Str) {
  io.print_error("hop: entries aren't being kept for later sessions: {reason}")
}

// The line that is kept for an entry gives a later session the same value.
pub proof fn kept_line_reads_back(entries: Entries, field: Field) {
  claim if line_for(entries, field) is some(line) {
    entry_in(line) is some((found, value))
      and found == field
      and field.units_in(value) == entries.units(field)
  }
}
