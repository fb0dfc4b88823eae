// Keeps every change that is made, with the worksheet as it then stood, for later sessions.
import file_details
import io
import settings
import ./entries { Entries, Field }
import ./old_record_format
import ./recall { Past }
import ./record_format { Change, Ending }

// This is what other sessions had done when this one began. `earlier_lines` would make their
// entries again, oldest first, and are for Up and Ctrl-R. `file` is none once the history has
// failed: the worksheet warns of that once, and works without it.
pub type History {
  file: Path?,
  pub readonly earlier_lines: List<Text> = [],
  pub readonly past: Past = Past {},
}

pub fn History.load() -> History {
  read_file() catch e {
    warn("{e}")
    History { file: none }
  }
}

fn read_file() -> History {
  folder = settings.path("XDG_STATE_HOME/hop")
    else settings.path("LOCALAPPDATA/hop")
    else settings.path("HOME/.local/state/hop")
    else fail settings.invalid("HOME", "it isn't set")
  io.make_private_folders(folder)

  file: Path = "{folder}/history"
  contents = read_regular_file(file) catch io.Error { reason: :missing, .. } { [] }

  // The last line counts even without its newline, since the next record to be added supplies one.
  History.of(file, contents.split('\n').filter_map(line => line.utf8()?.trim_suffix("\r")))
}

// A plain read would wait for ever on a named pipe.
fn read_regular_file(path: Path) -> List<u8> { file_details.open_regular_file(path).read_all() }

fn History.of(take file: Path?, records: [Str]) -> History {
  var replay = Replay {}
  for record in records { replay.add_record(record) }

  Replay { lines, last_values, .. } = take replay
  last_worksheet = last_worksheet_in(records, last_values) else Entries {}
  History { file, earlier_lines: lines, past: Past { last_worksheet, last_values } }
}

fn last_worksheet_in(records: [Str], last_values: Entries) -> Entries? {
  for record in reverse records {
    return record_format.worksheet_of(record)
      else old_record_format.worksheet_of(record, last_values)
      else continue
  }

  none
}

// What was entered in the records so far. `previous` is the last of `lines`, with its diversity.
data Replay { lines: List<Text> = [], last_values: Entries = Entries {}, previous: Ending? = none }

// A damaged record enters nothing.
fn Replay.add_record(edit self, record: Str) {
  ending = record_format.ending_of(record) else old_record_format.ending_of(record) else return
  match ending.change {
    :set(_, _) | :turn_off(_) => @enter(ending)
    :open => {
      opened = record_format.worksheet_of(record) else return
      for change in take record_format.changes_to_fill(opened, Field.all) {
        @enter(Ending { diversity: ending.diversity, change })
      }
    }
    :recall => {}  // It only brings back what had been entered before.
  }
}

fn Replay.enter(edit self, take entered: Ending) {
  // Up needn't offer a repeat. But with other diversity, the same line was a change to another hop.
  if @previous == entered { return }

  @lines.push(entered.change.text())
  if entered.change is :set(field, number) and not field.is_diversity() {
    @last_values = @last_values.with_entry(field, number) else panic("it has been read as a value")
  }

  @previous = entered
}

// `entries` is the worksheet as the change has left it.
pub fn History.record(edit self, entries: Entries, change: Change) {
  // What this session recalls stays as it was read.
  claim @past == old @past

  file = @file else return
  io.append_lines(file, "{record_format.write(entries, change)}\n") catch e {
    warn("{e}")
    @file = none
  }
}

fn warn(reason: Str) {
  io.print_error("hop: entries aren't being kept for later sessions: {reason}")
}
