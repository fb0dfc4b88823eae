// Asks the user questions, and reads the answers a line at a time.
import io

pub type Dialog { input: io.Reader }

pub fn Dialog.new() -> Dialog { Dialog { input: io.stdin() } }

// Returns the next line, or none at the end of the input.
pub fn Dialog.ask(edit self, question: Str?) -> Text? {
  if question is some(text) { Console.print("{text}?") }
  (try @input.read_line()).utf8_lossy()
}
