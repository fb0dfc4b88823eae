// Drives a session at a terminal, either in the line editor or without it.
import extra/tui
import server/scenarios { CommandResult, HostProcess, becomes_true, start_command, wait, wait_for }

// The output is piped on, as in `hop | tee log`, so there is no editor.
pub fn start_without_editor() -> HostProcess {
  app = start_command("", has_piped_output: true, has_terminal: true)
  wait_for(1s, () => app.stdout().contains("(dBm)?"))
  app
}

// Runs a whole session. Only standard error reaches the terminal, since the output is piped on.
pub fn type_without_editor(lines: Str) -> CommandResult {
  app = start_without_editor()
  app.type_text(lines + "quit\n")
  exit_code = app.wait_for_exit(1m) else panic("it has been told to quit")
  CommandResult { exit_code, stdout: app.stdout(), stderr: app.terminal_output().replace("\r", "") }
}

// Types the lines, and gives the session time to carry them out.
pub fn type_into(app: HostProcess, lines: Str) {
  app.type_text(lines)
  wait(1s)
}

pub fn start_in_editor() -> HostProcess {
  app = start_command("", has_terminal: true)
  press(app, "", "Transmit power (dBm)>")
  app
}

// Types the keys, and waits for the screen to end with the text.
pub fn press(app: HostProcess, keys: Str, expected: Str) {
  app.type_text(keys)
  _ = becomes_true(1s, () => screen(app).trim().ends_with(expected))
  expect screen(app).trim().ends_with(expected)
}

pub fn screen(app: HostProcess) -> Text {
  var pane = tui.Pane.new(80, 24, 0)
  _ = pane.push(app.terminal_output().bytes)
  pane.frame(0).text()
}

pub const up = "\u{1b}[A"
pub const backspace = "\u{7f}"
pub const control_c = "\u{3}"
pub const control_d = "\u{4}"
pub const control_r = "\u{12}"
pub const alt_enter = "\u{1b}\r"

// The keys that paste these lines and then press Enter.
pub fn paste(lines: Str) -> Text { "\u{1b}[200~{lines}\u{1b}[201~\r" }
