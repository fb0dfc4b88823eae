// These tests run the real main on a simulated machine.
import server/scenarios { CommandResult, run_command }
import ./entries { Entries }
import ./examples { example_hop }
import ./results

// The example hop's entries, in the order that they are asked for.
const answers = "20\n38.5\n42\n0.5\n0.75\n1.5\n18\n10\n-75\n32\n1\n99.995\n"

fn with_tool(scene: fn()) { scenarios.run(main, autostart: false, scene) }

fn type_lines(lines: Str) -> CommandResult { run_command("", input: lines) }

test "the worksheet asks for each entry, and then has the results" with scenarios {
  with_tool(() => {
    run = type_lines(answers)
    expect run.exit_code == 0 and run.stderr == ""
    expect run.stdout.contains(
      "Transmit power (dBm)?\nTransmit power: 20.00 dBm\nTransmit antenna gain (dBi)?\n"
    )
    expect run.stdout.ends_with("Availability target: 99.99500 %\n{results.render(example_hop)}\n")
  })
}

test "changing an earlier entry reprints the results" with scenarios {
  with_tool(() => {
    run = type_lines(answers + each("power 23.25\n", "power\n23.25\n"))
    expected = results.render(Entries { ..example_hop, power: 23.25 })
    expect run.stdout.ends_with("Transmit power: 23.25 dBm (was 20.00)\n{expected}\n")
    expect run.stdout.contains("Fade margin          38.45  dB")
  })
}

test "an entry can be changed in the middle of the questions" with scenarios {
  with_tool(() => {
    expect type_lines("20\npower 21\n").stdout
      .ends_with("Transmit power: 21.00 dBm (was 20.00)\nTransmit antenna gain (dBi)?\n")
  })
}

test "a refused line changes nothing, and a script is told of it" with scenarios {
  with_tool(() => {
    run = type_lines(answers + "power 2o\n25\nshow\n")
    expect run.exit_code == 1
    expect run.stderr == """
      hop: power takes a number from -200 to 200 dBm, in steps of 0.01, not "2o"
      hop: say which entry to change, as in: power 23

      """
    expect run.stdout.ends_with("{example_hop.render()}\n{results.render(example_hop)}\n")
  })
}

test "a refused answer is asked for again, and a blank one keeps the entry" with scenarios {
  with_tool(() => {
    expect type_lines(answers + "length\n0\n12\n").stdout.contains("12.000 km (was 10.000)")
    expect type_lines(answers + "length\n\n12\n").exit_code == 1
  })
}

test "help and quit" with scenarios {
  with_tool(() => {
    expect run_command("--help").stdout.contains("usage")
    expect type_lines("help\n").stdout.contains("from 1 to 300 GHz")
    expect type_lines("quit\nnonsense\n").exit_code == 0
  })
}
