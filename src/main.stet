import cli
import io
import unix { Terminal }
import ./dialog
import ./history
import ./report_files
import ./session { Session }

// A file is only overwritten in a save that has asked, and been told yes.
claim before io.save(_, _, _) inside report_files.save { last dialog.Dialog.confirm returned true }

claim never uses files except [
  files.read,
  io.save,
  io.save_new,
  io.append_lines,
  io.make_private_folders,
]

claim never uses io.append_lines except [history.History.record]

// A worksheet for the link budget and yearly outage of a microwave hop. Type help at its prompt.
data Options {}

Options is cli.Cli

fn main() -> u8 {
  _ = cli.read<Options>("hop") catch e { return cli.report(e) }
  var sitting = Session.new()
  sitting.run() catch e { return io.report(2, "hop: {e}") }

  // A person has seen each refusal and dealt with it, but a script has to be told.
  if sitting.has_refused and not Terminal.is_terminal(:input) { 1 } else { 0 }
}
