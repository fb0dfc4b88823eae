// Asks the user questions, and reads the answers a line at a time.
import io
import printf

// `waiting` holds lines that have been read but not yet used.
pub type Dialog { input: io.Reader, waiting: Deque<Text> = Deque() }

pub fn Dialog.new() -> Dialog { Dialog { input: io.stdin() } }

// Returns the next line, or none at the end of the input.
pub fn Dialog.ask(edit self, question: Str?) -> Text? {
  if @waiting.pop_front() is some(line) { return line }
  if question is some(text) { Console.print("{text}?") }
  @read_line()
}

// Only a yes is a yes.
pub fn Dialog.confirm(edit self, question: Str) -> Bool {
  Console.print("{printf.replace_control_chars(question)} [y/N]")
  line = @read_line() else return false
  answer = line.trim().lower_ascii()
  if answer is "y" | "yes" { return true }

  // A script that didn't expect this question mustn't lose its next line to it.
  if answer is not "n" | "no" | "" { @waiting.push_back(line) }
  false
}

fn Dialog.read_line(edit self) -> Text? { (try @input.read_line()).utf8_lossy() }
