// One sitting at the worksheet: it asks, carries out each line and reprints the results.
import io
import printf
import ./commands { Command }
import ./dialog { Dialog, Line }
import ./entries { Entries, Field }
import ./help
import ./history { History }
import ./record_format { Change }
import ./refusal { Refusal }
import ./report_files
import ./results

// `editing` is an entry that the user named without a value, which is asked for next. `stored` is
// what this session last saved or opened.
pub type Session {
  dialog: Dialog,
  history: History,
  entries: Entries = Entries {},
  editing: Field? = none,
  stored: Stored? = none,
  pub readonly has_refused: Bool = false,
}

// A report's name, and the entries that it held at the time.
data Stored { name: Text, entries: Entries }

pub fn Session.new() -> Session {
  kept = History.load()
  Session { dialog: Dialog.new(kept.earlier_lines), history: kept }
}

pub fn Session.run(edit self) {
  // A script's later answers count on each line being taken, so none follows a refused one.
  claim before Session.take_line(_, _, _) {
    not (old @dialog.is_script and Session.take_line returned :refused)
  }

  Console.print("Hop budget worksheet. Answer each question, or type help.")
  if @history.past.can_recall(@entries) {
    Console.print("Type recall to go on where you left off.")
  }

  loop {
    asked = @editing else @entries.blanks().first()
    draft = if @editing is some(field) { @entries.number(field) } else { none }
    line = @dialog.ask(asked.map(field => question(field)), draft else "") else return
    match @take_line(line, asked) {
      :quit => return
      :refused if @dialog.is_script => {
        io.print_error("hop: stopped at line {line.number}")
        return
      }
      :done | :declined | :refused => {}
    }
  }
}

type Outcome = done | declined | refused | quit

fn Session.take_line(edit self, line: Line, asked: Field?) -> Outcome {
  // A line changes only the entries that it's about.
  claim if commands.parse(line.text, asked, line.follows_blank) returns command {
    may_change(command, old @entries, @entries)
  } else {
    fails or result is :refused
  }

  // A value in range is always taken, and the entry then holds exactly that value.
  claim if commands.parse(line.text, asked, line.follows_blank) returns command {
    if command is :enter(field, value) {
      match field.units_in(field.without_unit(value)) {
        some(units) => succeeds and result is :done and @entries.units(field) == units
        none => succeeds and result is :refused
      }
    }
  }

  // A diversity entry can always be turned off.
  claim if commands.parse(line.text, asked, line.follows_blank) returns command {
    if command is :turn_off(field) {
      succeeds and result is :done and @entries.units(field) is none
    }
  }

  // A line that isn't carried out changes no entry, and nothing that later sessions would recall.
  claim if fails or result is :declined | :refused {
    @entries == old @entries and @editing == old @editing and History.record never called
  }

  // The rest of a paste was written in the belief that this line would be taken, so none of it is.
  claim if succeeds and result is :declined | :refused { not @dialog.has_pasted_lines() }

  // A refusal is never passed off as the user's own no, which a script would go on from.
  claim if succeeds and result is :declined { last Dialog.confirm returned false }

  claim if succeeds {
    @has_refused == (old @has_refused or result is :declined | :refused)
  }

  @dialog.remember(commands.spell_out(line.text, if line.follows_blank { none } else { asked }))
  @carry_out(commands.parse(line.text, asked, line.follows_blank)) catch Refusal(refusal) {
    io.print_error("hop: {printf.replace_control_chars(refusal.message)}")
    if @dialog.drop_paste() { io.print_error("hop: the rest of the paste was skipped") }
    @has_refused = true
    if refusal.is_declined { :declined } else { :refused }
  }
}

spec fn may_change(command: Command, before: Entries, after: Entries) -> Bool {
  match command {
    :enter(field, _) | :turn_off(field) => after.differs_only_in(field, before)
    :recall => after.keeps_all_of(before) and (before.is_empty() or after.has_diversity_of(before))
    :open(_) => true
    :nothing | :start_editing(_) | :show | :solve | :save(_) | :help | :quit => after == before
  }
}

fn question(field: Field) -> Text {
  unit = field.quantity.unit
  if unit.is_empty() { field.label } else { "{field.label} ({unit})" }
}

// The claims are about every command first, and then about each in the order of the match.
fn Session.carry_out(edit self, command: Command) -> Outcome {
  // A line that's refused changes no entry, and only counts as declined if the user said no.
  claim if fails { @entries == old @entries }
  claim if fails Refusal { is_declined: true, .. } { last Dialog.confirm returned false }

  // After every change, the history is given the worksheet as it then stands.
  claim if succeeds and command is :enter(_, _) | :turn_off(_) | :recall | :open(_) {
    last History.record(_, kept, _) returned _ and kept == @entries
  }

  // Entries only count as stored once they really have been saved or opened.
  claim if succeeds and command is :save(name) | :open(name) {
    @stored is some(stored) and stored.name == name and stored.entries == @entries
  } else {
    @stored == old @stored
  }

  // `solve` leaves all that this session or a later one would recall.
  claim if command is :solve {
    identical(@history, old @history) and History.record never called
  }

  // `recall` gives just what the history has, and is only refused if that would change nothing.
  claim if command is :recall {
    @entries == (old @history).past.recall(old @entries) and succeeds == (@entries != old @entries)
  }

  // Only `save` writes a report, of the entries as they stand, and it fails unless it has.
  claim if succeeds and command is :save(_) { report_files.save returned _ }
  claim before report_files.save(saved, name, _) {
    command is :save(typed) and name == typed and saved == old @entries
  }

  // `open` leaves nothing of the hop before it.
  claim if succeeds and command is :open(typed) {
    any report_files.open(name) returned opened { name == typed and @entries == opened }
  }

  // At a terminal, it only replaces entries that are saved, or after a yes.
  claim if succeeds and command is :open(_) and not old @dialog.is_script {
    was_found_saved(old @entries, old @stored)
      or last Dialog.confirm(_, shown) returned true and shown == "Replace the unsaved entries?"
  }

  // It asks at no other time, and only about a report that it could read.
  claim before Dialog.confirm(_, _) {
    if command is :open(typed) {
      any report_files.open(name) returned _ { name == typed }
        and not old @dialog.is_script
        and was_found_unsaved(old @entries, old @stored)
    }
  }

  match command {
    :nothing | :start_editing(_) => {}
    :enter(field, value) => @set_entry(field, @entries.enter(field, value))
    :turn_off(field) => @set_entry(field, @entries.without(field))
    :show => @show()
    :solve => @solve()
    :recall => @recall()
    :save(name) => @save(name)
    :open(name) => @open(name)
    :help => Console.print(help.text())
    :quit => return :quit
  }

  // This comes last, so that a refused answer is asked for again.
  @editing = if command is :start_editing(field) { field } else { none }
  :done
}

// `changed` is the entries with this field set or turned off.
fn Session.set_entry(edit self, field: Field, changed: Entries) {
  before = @entries.number(field)
  @entries = changed
  @history.record(@entries, Change.of_entry(@entries, field))

  now = @entries.number(field).map(number => field.quantity.with_unit(number)) else "off"
  was = if before is some(earlier) { " (was {earlier})" } else { "" }
  Console.print("{field.label}: {now}{was}")
  @print_results()
}

fn Session.recall(edit self) {
  filled = @history.past.recall(@entries)
  if filled == @entries {
    fail Refusal { message: "no blank entry has a value to recall" }
  }

  @entries = filled
  @history.record(@entries, :recall)
  @show()
  if @history.past.can_recall(@entries) {
    Console.print("Type recall again to fill the blanks from earlier hops.")
  }
}

fn Session.save(edit self, name: Str) {
  report_files.save(@entries, name, edit @dialog)
  @stored = Stored { name, entries: @entries }
  Console.print("Saved {printf.replace_control_chars(name)}.")
}

fn Session.open(edit self, name: Str) {
  opened = report_files.open(name)
  if not @dialog.is_script
      and @is_unsaved()
      and not @dialog.confirm("Replace the unsaved entries?") {
    fail Refusal {
      message: "nothing was opened, and the entries are as they were",
      is_declined: true,
    }
  }

  @entries = opened
  @stored = Stored { name, entries: opened }
  @history.record(@entries, :open)
  @show()
}

// The report is read again, since another window or program may have changed it.
fn Session.is_unsaved(self) -> Bool {
  if @entries.is_empty() { return false }
  stored = @stored else return true
  if stored.entries != @entries { return true }

  held = report_files.open(stored.name) catch Refusal { .. } { return true }
  held != @entries
}

// Replacing these entries would lose nothing: there are none, or they are those that were last
// stored, and that report has just been seen to hold them still.
spec fn was_found_saved(entries: Entries, last_stored: Stored?) -> Bool {
  entries.is_empty()
    or last_stored is some(stored)
      and stored.entries == entries
      and last report_files.open(name) returned held
      and name == stored.name
      and held == entries
}

// There are entries, and if they are those that were last stored, that report has just been seen to
// be unreadable or to hold others. This is more than `not was_found_saved`, which would also be
// true if nothing had looked at the report.
spec fn was_found_unsaved(entries: Entries, last_stored: Stored?) -> Bool {
  not entries.is_empty()
    and if last_stored is some(stored) and stored.entries == entries {
      report_files.open(name: stored.name) failed Refusal
        or last report_files.open(name) returned held and name == stored.name and held != entries
    }
}

fn Session.show(self) {
  Console.print(@entries.render())
  @print_results()
}

fn Session.solve(self) {
  claim succeeds == every field: Field { field.is_diversity() or @entries.units(field) is not none }

  @entries.check_finished()
  Console.print(results.render_solution(@entries).trim_end())
}

fn Session.print_results(self) {
  text = results.render(@entries)
  if not text.is_empty() { Console.print(text) }
}
