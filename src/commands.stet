// What a line that's typed at the worksheet means.
import ./entries { Field, is_trimmed }
import ./refusal { Refusal }

pub type Command =
  | nothing
  | enter(Field, value: Text)
  | turn_off(Field)
  | start_editing(Field)
  | show
  | solve
  | recall
  | save(name: Text)
  | open(name: Text)
  | help
  | quit

// `asked` is the entry that a value by itself answers, if the worksheet is asking for one.
// `follows_blank` is true if the line before this one, in a script or a paste, was blank.
pub fn parse(line: Str, asked: Field?, follows_blank: Bool = false) -> Command {
  // A line only sets the entry that it names, or the one that is being asked for.
  claim if succeeds and result is :enter(field, _) {
    if is_bare_number(line.trim()) { asked == field } else { begins_with(line, field.word) }
  }

  // The same goes for turning one off, and only a diversity entry can be.
  claim if succeeds and result is :turn_off(field) {
    field is :spacing | :div_gain | :separation
      and if says_off(line.trim().bytes) { asked == field } else { begins_with(line, field.word) }
  }

  // The blank line may stand for an answer, so nobody can tell which entry this value is for.
  claim if follows_blank and is_bare_number(line.trim()) { fails }
  claim if follows_blank and succeeds and result is :turn_off(field) {
    begins_with(line, field.word)
  }

  // An entry's name, a space and a value always set that entry to that value, or turn it off.
  claim every field: Field {
    if value_after(field.word, line) is some(typed) {
      if field is :spacing | :div_gain | :separation and says_off(typed) {
        succeeds and result is :turn_off(named) and named == field
      } else {
        succeeds and result is :enter(named, value) and named == field and value.bytes == typed
      }
    }
  }

  // The commands that set several entries have to be named too.
  claim if succeeds and result is :recall { begins_with(line, "recall") }
  claim if succeeds and result is :open(_) { begins_with(line, "open") }

  typed = line.trim()
  if typed.is_empty() { return :nothing }
  if is_answer(typed, asked) {
    if follows_blank {
      fail Refusal {
        message: "\"{typed}\" comes straight after a blank line, so it needs its entry's name",
      }
    }

    field = asked else fail Refusal { message: "say which entry to change, as in: power 23" }
    return give(field, typed)
  }

  word_end = typed.find_in(spaces) else typed.size
  word = typed[..word_end].lower_ascii()
  rest = typed[word_end..].trim()
  if Field.named(word) is some(field) {
    return if rest.is_empty() { :start_editing(field) } else { give(field, rest) }
  }

  match (word[..], rest) {
    ("show", "") => :show
    ("solve", "") => :solve
    ("recall", "") => :recall
    ("save" | "open", "") => fail Refusal { message: "name a file, as in: {word} ridge.txt" }
    ("save", name) => :save(name)
    ("open", name) => :open(name)
    ("help" | "?", "") => :help
    ("quit" | "exit", "") => :quit
    else => fail Refusal {
      message: "\"{typed}\" isn't an entry or a command. Type help for a list",
    }
  }
}

fn give(field: Field, value: Str) -> Command {
  if turns_off(field, value) { :turn_off(field) } else { :enter(field, value) }
}

fn turns_off(field: Field, value: Str) -> Bool {
  field.is_diversity() and value.lower_ascii() == "off"
}

spec fn says_off(value: [u8]) -> Bool { value.lower_ascii() == "off".bytes }

spec fn begins_with(line: Str, word: Str) -> Bool {
  typed = line.trim()
  word.size <= typed.size and typed.bytes[..word.size].lower_ascii() == word.bytes
}

spec fn value_after(word: Str, line: Str) -> [u8]? {
  if line.size <= word.size or line.bytes[..word.size] != word.bytes { return none }

  value = line.bytes[word.size + 1..]
  if line[word.size] == ' ' and is_trimmed(value) { value } else { none }
}

// Returns the line in a form that means the same whatever is being asked.
pub fn spell_out(line: Str, asked: Field?) -> Text {
  typed = line.trim()
  if is_answer(typed, asked) and asked is some(field) { "{field.word} {typed}" } else { typed }
}

// Whether this is a value without an entry's name.
fn is_answer(typed: Str, asked: Field?) -> Bool {
  is_bare_number(typed) or asked is some(field) and turns_off(field, typed)
}

fn is_bare_number(typed: Str) -> Bool { typed.get(0) is some('0'..='9' | '+' | '-' | '.') }

const spaces = ascii_set(" \t")
