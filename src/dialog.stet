// Asks the user questions. At a terminal that is done in a line editor with history, and anywhere
// else by printing and reading plain lines.
import io
import printf
import screen_io
import system
import terminal
import unix { Terminal }
import extra/prompt

// A line, and its place in the script or the paste that it's from. One that was typed stands alone.
pub data Line { text: Text, number: Int = 1, follows_blank: Bool = false }

fn line_after(previous: Line?, text: Str) -> Line {
  before = previous else return Line { text }
  Line { text, number: before.number + 1, follows_blank: before.text.is_blank() }
}

// A script is any input that isn't a terminal. `earlier_lines` are what Up and Ctrl-R go through.
// `pasted` is the rest of a paste, which only the editor can have. Without the editor, `put_back`
// is a line that followed a question from `save` or `open`, and wasn't a yes or a no.
pub type Dialog {
  pub readonly is_script: Bool,
  has_editor: Bool,
  earlier_lines: List<Text>,
  input: io.Reader,
  last_of_script: Line? = none,
  pasted: Deque<Line> = Deque(),
  put_back: Line? = none,
}

pub fn Dialog.new(take earlier_lines: List<Text>) -> Dialog {
  is_script = not Terminal.is_terminal(:input)

  // The editor's raw mode would garble the results, if another program printed them, as tee does.
  has_editor = not is_script and Terminal.is_terminal(:output)
  Dialog { is_script, has_editor, earlier_lines, input: io.stdin() }
}

pub fn Dialog.remember(edit self, line: Str) {
  if @has_editor and not line.is_blank() and @earlier_lines.last() != line {
    @earlier_lines.push(line)
  }
}

// Returns the next line, or none at the end of the input. In the editor, the line starts as
// `draft`.
pub fn Dialog.ask(edit self, question: Str?, draft: Str) -> Line? {
  if @pasted.pop_front() is some(line) { return line }
  if @put_back.take() is some(line) { return line }
  if @has_editor {
    return @edit_line(question else "hop", draft) catch terminal.NoTerminal {} {
      @has_editor = false
      @ask_plainly(question)
    }
  }

  @ask_plainly(question)
}

fn Dialog.edit_line(edit self, label: Str, draft: Str) -> Line? {
  // The editor is made anew, since its own history would keep a bare number without its name.
  var editor = prompt.Input.new("{label}> ", copy @earlier_lines)
  editor.set_text(draft)
  match terminal.prompt(screen => with screen_io.ScreenIo = screen { editor.read() }) {
    :text(typed) => {
      // A paste may hold several lines.
      for text in typed.lines() { @pasted.push_back(line_after(@pasted.last(), text)) }
      @pasted.pop_front() else Line { text: "" }
    }
    :interrupted => Line { text: "" }
    :eof => none
  }
}

pub spec fn Dialog.has_pasted_lines(self) -> Bool { not @pasted.is_empty() }

// Drops the lines of a paste that haven't been used yet. Returns false if they were all blank.
pub fn Dialog.drop_paste(edit self) -> Bool {
  claim not @has_pasted_lines()

  had_text = @pasted.any(line => not line.text.is_blank())
  @pasted = Deque()
  had_text
}

fn Dialog.ask_plainly(edit self, question: Str?) -> Line? {
  if question is some(text) { Console.print("{text}?") }

  // The line may name a file, so bytes that aren't UTF-8 have to survive.
  line = line_after(@last_of_script, system.decode_file_name(try @input.read_line()))
  if @is_script { @last_of_script = line }
  line
}

spec fn is_yes(line: Str) -> Bool {
  word = line.trim().lower_ascii()
  word == "y" or word == "yes"
}

// Only a yes is a yes.
pub fn Dialog.confirm(edit self, question: Str) -> Bool {
  claim if succeeds and result {
    last prompt.confirm(_, default) returned true and default == false
      or last Dialog.ask_plainly returned answer and answer is some(line) and is_yes(line.text)
  }

  // The answer is to this question.
  claim before prompt.confirm(shown, _) { shown == question }
  claim before Dialog.ask_plainly(_, _) {
    Console.print("{printf.replace_control_chars(question)} [y/N]") called
  }

  if @has_editor {
    return terminal.prompt(screen => with screen_io.ScreenIo = screen {
      prompt.confirm(question, false) catch screen_io.Interrupted {} { false }
    })
  }

  Console.print("{printf.replace_control_chars(question)} [y/N]")
  line = @ask_plainly(none) else return false
  answer = line.text.trim().lower_ascii()
  if answer is "y" | "yes" { return true }

  // A script that didn't expect this question mustn't lose its next line to it.
  if answer is not "n" | "no" | "" { @put_back = line }
  false
}
