// Keeps every entry that is made, as the line that would make it again, for later sessions.
import io
import settings
import extra/prompt
import ./commands { Refusal }
import ./entries { Entries, Field, diversity_fields, needed_fields }

// `earlier` is what other sessions had entered when this one began, oldest first, and `diversity`
// has the diversity entries of the worksheet where the last of those was entered. `file` is none
// once the history has failed: the worksheet warns of that once, and works without it.
pub type History {
  file: Path?,
  pub readonly earlier: List<Text>,
  diversity: Entries = Entries {},
  pub readonly has_recorded: Bool = false,
}

pub fn History.load() -> History {
  read_file() catch e {
    warn("{e}")
    History { file: none, earlier: [] }
  }
}

fn read_file() -> History {
  folder = settings.path("XDG_STATE_HOME/hop")
    else settings.path("LOCALAPPDATA/hop")
    else settings.path("HOME/.local/state/hop")
    else fail settings.invalid("HOME", "it isn't set")
  io.make_private_folders(folder)

  file: Path = "{folder}/history"
  contents = io.read(file) catch io.Error { reason: :missing, .. } { [] }
  History.of(file, prompt.parse_history(contents, Int.max_value()))
}

fn History.of(take file: Path?, take records: List<Text>) -> History {
  records.retain(record => read_record(record) is not none)
  newest = records.last() else return History { file, earlier: [] }
  (diversity, _) = read_record(newest) else panic("only whole records are left")
  for edit record in records {
    if split_record(record) is (some(_), line) { record = copy line }
  }

  History { file, earlier: records, diversity }
}

// Keeps the present values of these fields, or that they are off.
pub fn History.record(edit self, entries: Entries, fields: [Field]) {
  file = @file else return
  @has_recorded = true
  records = fields.flat_map(field => prompt.encode_history_entry(record_for(entries, field)))
  io.append_lines(file, records) catch e {
    warn("{e}")
    @file = none
  }
}

pub fn History.can_recall(self) -> Bool {
  @diversity != Entries {} or needed_fields.any(field => @newest_line(field) is not none)
}

// Returns the entries with each blank filled by the last value that an earlier session gave it.
// Only an empty worksheet also gets the earlier diversity, since any other may be a different hop.
pub fn History.recall(self, entries: Entries) -> Entries {
  claim if succeeds { result.keeps_all_of(entries) }

  claim if succeeds {
    result.has_diversity_of(if entries == Entries {} { @diversity } else { entries })
  }

  start = if entries == Entries {} { @diversity } else { entries }
  var filled = start
  for field in entries.blanks() {
    invariant filled.has_diversity_of(start)

    prove not field.is_diversity() and entries.units(field) is none

    line = @newest_line(field) else continue
    (_, value) = entry_in(line) else panic("only whole entries are loaded")
    filled = commands.enter(filled, field, value)
  }

  filled
}

fn History.newest_line(self, field: Field) -> read Text? {
  @earlier.last_where(line => line.cut(' ').0 == field.word)
}

// A record is an entry's line, after any diversity entries that were on at the time, as in
// `[spacing 12.00, div-gain 36.00] power 35.00`. They share a line, so that neither a crash nor
// another session can part an entry from its diversity. And they come first, so that a record which
// was cut short is never taken for one without them.
fn record_for(entries: Entries, field: Field) -> Text {
  line = line_for(entries, field) else off_line(field)
  on = diversity_fields.filter_map(other => line_for(entries, other))
  if on.is_empty() { line } else { "[{on.join(", ")}] {line}" }
}

// Returns what is between the record's brackets, if it has any, and its entry's line.
fn split_record(record: Str) -> (Str?, Str) {
  if record.strip_prefix("[") is some(rest) and rest.cut_text("] ") is (on, some(line)) {
    return (on, line)
  }

  (none, record)
}

// Returns a record's diversity entries and its line, or none if it isn't whole.
fn read_record(record: Str) -> (Entries, Str)? {
  (on, line) = split_record(record)
  if entry_in(line) is none and not diversity_fields.any(field => off_line(field) == line) {
    return none
  }

  var diversity = Entries {}
  for part in (on else return (diversity, line)).split_text(", ") {
    (field, value) = try entry_in(part)
    if not field.is_diversity() { return none }
    diversity = try diversity.with_entry(field, value)
  }

  (diversity, line)
}

fn off_line(field: Field) -> Text { "{field.word} off" }

fn line_for(entries: Entries, field: Field) -> Text? { "{field.word} {try entries.number(field)}" }

// Accepts only what `line_for` writes. That has every decimal place, so a line that a crash cut
// short is never taken for a smaller number.
fn entry_in(line: Str) -> (Field, Text)? {
  command = commands.parse(line, none) catch Refusal { .. } { return none }
  :enter(field, value) = command else return none
  entered = try Entries {}.with_entry(field, value)
  if line_for(entered, field) == line { (field, value) } else { none }
}

fn warn(reason: Str) {
  io.print_error("hop: entries aren't being kept for later sessions: {reason}")
}

// The line that is kept for an entry gives a later session the same value.
pub proof fn kept_line_reads_back(entries: Entries, field: Field) {
  claim if line_for(entries, field) is some(line) {
    entry_in(line) is some((found, value))
      and found == field
      and field.units_in(value) == entries.units(field)
  }
}
