// The ways to get help and to leave. The other tests of the whole program are in end_to_end/.
import server/scenarios { run_command }
import ./end_to_end/harness { type_lines, with_tool }

test "help and quit" with scenarios {
  with_tool(() => {
    expect run_command("--help").stdout.contains("usage")
    expect run_command("ridge.txt").exit_code == 2
    expect type_lines("help\n").stdout.contains("from 1 to 300 GHz")
    expect type_lines("{each("quit", "exit")}\nnonsense\n").exit_code == 0
  })
}

test "a question mark prints just what help does" with scenarios {
  with_tool(() => { expect type_lines("?\n") == type_lines("help\n") })
}
