// Answering the questions, and changing an entry.
import server/scenarios
import ../entries { Entries }
import ../examples { example_hop, long_hop }
import ../results
import ./harness { answers, long_answers, shown, type_lines, with_tool }
import ./terminals { type_without_editor }

test "the worksheet asks for each entry, and then has the results" with scenarios {
  with_tool(() => {
    run = type_lines(answers)
    expect run.exit_code == 0 and run.stderr == ""
    expect run.stdout.contains(
      "Transmit power (dBm)?\nTransmit power: 20.00 dBm\nTransmit antenna gain (dBi)?\n"
    )
    expect run.stdout.ends_with("Availability target: 99.99500 %\n{results.render(example_hop)}\n")
  })
}

test "a hop whose margin the air takes misses its target" with scenarios {
  with_tool(() => {
    run = type_lines("10 38 38 0 0 0 60 2 -70 5 1 99.99".replace(" ", "\n"))
    expect not run.stdout.contains("MEETS")
    expect run.stdout.ends_with("""
      Free-space loss       134.03  dB
      Air absorption         30.17  dB
      Path loss             164.20  dB
      Received level        -78.20  dBm
      Fade margin            -8.20  dB
      Rain outage       31,536,000  s a year  (365.0 days)
      Multipath outage  31,536,000  s a year  (365.0 days)
      Combined outage   31,536,000  s a year  (365.0 days)
      Allowed outage         3,153  s a year  (52.5 minutes)
      Availability         0.00000  %
      MISSES the 99.99 % target, by 31,532,847 s a year.
      Note: the hop has no fade margin, so it counts as down all year.


      """)
  })
}

test "changing an earlier entry reprints the results" with scenarios {
  with_tool(() => {
    run = type_lines(answers + each("power 23.25\n", "power\n23.25\n"))
    expected = results.render(Entries { ..example_hop, power: 23.25 })
    expect run.stdout.ends_with("Transmit power: 23.25 dBm (was 20.00)\n{expected}\n")
    expect run.stdout.contains("Fade margin          37.86  dB")
  })
}

test "a spacing can come before the twelve answers, and is never asked for" with scenarios {
  with_tool(() => {
    run = type_lines("spacing 12\n" + long_answers)
    expect run.exit_code == 0 and not run.stdout.contains("(m)?")
    expect run.stdout.ends_with("{results.render(Entries { ..long_hop, spacing: 12 })}\n")
  })
}

test "an entry can be changed in the middle of the questions" with scenarios {
  with_tool(() => {
    expect type_lines("20\npower 21\n").stdout
      .ends_with("Transmit power: 21.00 dBm (was 20.00)\nTransmit antenna gain (dBi)?\n")
  })
}

test "turning an entry off reprints the results, even if it was off already" with scenarios {
  with_tool(() => {
    (lines, was) = each(
      ("spacing off\n", ""),
      ("spacing 12\nspacing off\n", " (was 12.00)"),
      ("spacing 12\nspacing\noff\n", " (was 12.00)"),
    )
    run = type_lines(long_answers + lines)
    expect run.exit_code == 0
    expect run.stdout.ends_with("Diversity antenna spacing: off{was}\n{results.render(long_hop)}\n")
  })
}

test "a refused line changes nothing, and a script is told of it" with scenarios {
  with_tool(() => {
    lines = answers + "power 2o\n25\nshow\n"
    expect type_lines(lines).exit_code == 1

    run = type_without_editor(lines)
    expect run.stderr == """
      hop: power takes a number from -200 to 200 dBm, in steps of 0.01, not "2o"
      hop: say which entry to change, as in: power 23

      """
    expect run.stdout.ends_with(shown(example_hop))
  })
}

test "a diversity entry is refused as any other is, and no other can be turned off" with scenarios {
  with_tool(() => {
    line = each("spacing 0", "spacing 30.01", "spacing 12 ft", "separation 0.3 GHz", "power off")
    lines = long_answers + "spacing 10\n{line}\nshow\n"
    piped = type_lines(lines)
    expect piped.exit_code == 1 and piped.stderr.ends_with("\"\nhop: stopped at line 14\n")

    hop = Entries { ..long_hop, spacing: 10 }
    expect type_without_editor(lines).stdout.ends_with(shown(hop))
  })
}

test "a refused answer is asked for again, and a blank one keeps the entry" with scenarios {
  with_tool(() => {
    expect type_without_editor(answers + "length\n0\n12\n").stdout
      .contains("12.000 km (was 10.000)")
    expect type_lines(answers + "length\n\n12\n").exit_code == 1
    expect type_without_editor(answers + "length\n\n12\n").stderr.contains("say which entry")
  })
}

test "a refused line can't send escape codes to the terminal" with scenarios {
  with_tool(() => {
    expect type_lines("\u{1b}[31mred\n").stderr.starts_with("hop: \"\u{fffd}[31mred\" isn't")
  })
}
