// Runs the real main on a simulated machine, for the tests in this folder.
import server/scenarios { CommandResult, run_command }
import ../entries { Entries }
import ../main
import ../results

// The entries of `example_hop` and of `long_hop`, in the order that they are asked for.
pub const answers = "20\n38.5\n42\n0.5\n0.75\n1.5\n18\n10\n-75\n32\n1\n99.995\n"
pub const long_answers = "30\n39\n39\n2\n2\n3\n6.175\n50\n-70\n42\n4\n99.999\n"

pub const history_file = "state/hop/history"

// Runs the scene on a new machine, which has no history yet.
pub fn with_tool(scene: fn()) { with_environment(["XDG_STATE_HOME=state"], scene) }

pub fn with_environment(variables: [Str], scene: fn()) {
  scenarios.run(main.main, autostart: false, settings: variables, scene)
}

// Runs a whole session, with these lines piped in.
pub fn type_lines(lines: Str) -> CommandResult { run_command("", input: lines) }

// What `show` prints for these entries, as `open` and `recall` do too.
pub fn shown(entries: Entries) -> Text { "{entries.render()}\n{results.render(entries)}\n" }
