// How the history keeps a change. A record has the worksheet's needed entries, any diversity
// entries that were on, and the change that left them so:
//
//     (power 35.00, rain 42.00) [spacing 12.00, div-gain 36.00] power 35.00
//
// They share a line, so that neither a crash nor another session can part them. And the change
// comes last, so that a record which was cut short is never taken for a smaller worksheet.
import ./entries { Entries, Field, diversity_fields, needed_fields }

pub type Change = set(Field, number: Text) | turn_off(Field) | open | recall

// The change that leaves this entry as it is in `entries`.
pub fn Change.of_entry(entries: Entries, field: Field) -> Change {
  if entries.number(field) is some(number) { :set(field, number) } else { :turn_off(field) }
}

// The changes that would give these fields their values, on an empty worksheet.
pub fn changes_to_fill(entries: Entries, fields: [Field]) -> List<Change> {
  fields.filter_map(field => Change.set(field, try entries.number(field)))
}

// A change to an entry is spelled as it would be typed.
pub fn Change.text(self) -> Text {
  match self {
    :set(field, number) => "{field.word} {number}"
    :turn_off(field) => "{field.word} off"
    :open => "open"
    :recall => "recall"
  }
}

// Accepts only what `Change.text` writes.
fn Change.read(text: Str) -> Change? {
  if text == "open" { return :open }
  if text == "recall" { return :recall }

  (field, value) = try cut_entry(text)
  if field.is_diversity() and value == "off" { return :turn_off(field) }
  if with_kept_number(Entries {}, field, value) is none { none } else { :set(field, value) }
}

// Returns the entry that the text names, and what follows its name.
fn cut_entry(text: Str) -> (Field, Str)? {
  (word, value) = text.cut(' ')
  (try Field.named(word), try value)
}

// Returns none unless the number is spelled as it's kept. That has every decimal place, so a number
// that a crash cut short is never taken for a smaller one.
fn with_kept_number(entries: Entries, field: Field, number: Str) -> Entries? {
  changed = try entries.with_entry(field, number)
  if changed.number(field) == number { changed } else { none }
}

// The text that is kept for an entry gives a later session the same value.
pub proof fn kept_line_reads_back(entries: Entries, field: Field) {
  claim if entries.number(field) is not none {
    Change.read(Change.of_entry(entries, field).text()) is some(:set(found, number))
      and found == field
      and field.units_in(number) == entries.units(field)
  }
}

// `entries` is the worksheet as the change has left it.
pub fn write(entries: Entries, change: Change) -> Text {
  needed = write_list(entries, needed_fields)
  diversity = write_list(entries, diversity_fields)
  if diversity.is_empty() { return "({needed}) {change.text()}" }
  "({needed}) [{diversity}] {change.text()}"
}

fn write_list(entries: Entries, fields: [Field]) -> Text {
  changes_to_fill(entries, fields).map(change => change.text()).join(", ")
}

// All of a record but its needed entries. Those take much longer to read, so they are passed over
// in most records of a long history.
pub data Ending { diversity: Entries, change: Change }

// Returns none if the record isn't in this form, or if its ending is damaged or cut short.
pub fn ending_of(record: Str) -> Ending? {
  (_, rest) = try cut_list(record, "(", ") ")
  Ending.read(rest)
}

// Returns none if the record isn't in this form, or if any of it is damaged or cut short.
pub fn worksheet_of(record: Str) -> Entries? {
  (needed, rest) = try cut_list(record, "(", ") ")
  diversity = (try Ending.read(rest)).diversity
  if needed.is_empty() { return diversity }
  diversity.filled_from(try read_list(needed, needed_fields))
}

pub fn Ending.read(text: Str) -> Ending? {
  (list, change) = cut_list(text, "[", "] ")
    else return Ending { diversity: Entries {}, change: try Change.read(text) }
  Ending { diversity: try read_list(list, diversity_fields), change: try Change.read(change) }
}

// If the text begins with a list in these brackets, returns that list and the rest.
fn cut_list(text: Str, opening: Str, closing: Str) -> (Str, Str)? {
  (list, rest) = (try text.strip_prefix(opening)).cut_text(closing)
  (list, try rest)
}

// Reads a list such as `power 35.00, rain 42.00`. Returns none if it's empty or damaged, or has an
// entry that isn't one of `fields`.
fn read_list(list: Str, fields: [Field]) -> Entries? {
  var listed = Entries {}
  for item in list.split_text(", ") {
    (field, number) = try cut_entry(item)
    if not fields.has(field) { return none }
    listed = try with_kept_number(listed, field, number)
  }

  listed
}
