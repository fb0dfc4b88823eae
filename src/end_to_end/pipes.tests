// Input that isn't from a terminal, which stops at the first line that is refused.
import server/scenarios { read_file, set_disk_fault, start_command, wait_for, write_file }
import ../entries { Entries }
import ../examples { example_hop }
import ../report
import ./harness { answers, type_lines, with_tool }

test "a script stops at a refused answer, or at one that follows a blank line" with scenarios {
  with_tool(() => {
    (second, refusal, line_number) = each(
      ("38,5", "tx-gain takes a number from -200 to 200 dBi, in steps of 0.01, not \"38,5\"", 2),
      ("", "\"42\" comes straight after a blank line, so it needs its entry's name", 3),
    )
    run = type_lines("20\n{second}\n42\n0.5\n")
    expect type_lines("recall\n").stdout.contains(Entries { power: 20 }.render())
    expect run.stderr == "hop: {refusal}\nhop: stopped at line {line_number}\n"
    expect run.exit_code == 1
  })
}

test "a blank line before a named entry or a command is harmless" with scenarios {
  with_tool(() => {
    run = type_lines("power 20\n\ntx-gain 38.5\n42\n\nshow\n\n")
    expect run.exit_code == 0 and run.stderr == ""
    expect run.stdout.contains(Entries { power: 20, tx_gain: 38.5, rx_gain: 42 }.render())
  })
}

test "a script goes on after a declined overwrite" with scenarios {
  with_tool(() => {
    write_file("a.txt", "precious")
    expect type_lines(answers + "save a.txt\nn\nsave b.txt\n").exit_code == 1
    expect read_file("a.txt") == "precious" and read_file("b.txt") == report.render(example_hop)
  })
}

test "a script's lines are counted around an overwrite question" with scenarios {
  with_tool(() => {
    write_file("a.txt", "precious")
    (lines, ending) = each(
      ("save a.txt\ny\nx\n", "for a list\nhop: stopped at line 15\n"),
      ("save a.txt\nn\nx\n", "for a list\nhop: stopped at line 15\n"),
      ("save a.txt\nx\nshow\n", "for a list\nhop: stopped at line 14\n"),
      ("power\nsave a.txt\n\n25\n", "needs its entry's name\nhop: stopped at line 16\n"),
    )
    expect type_lines(answers + lines).stderr.ends_with(ending)
  })
}

test "an overwrite that fails stops a script at its save, and not at the yes" with scenarios {
  with_tool(() => {
    write_file("a.txt", "precious")
    app = start_command("")
    app.type_text(answers + "save a.txt\n")
    wait_for(1s, () => app.stdout().contains("[y/N]"))

    set_disk_fault(:full)
    app.type_text("y\n")
    expect app.wait_for_exit(1s) == 1
    expect app.stderr().starts_with("hop: can't save a.txt: ")
    expect app.stderr().ends_with("\nhop: stopped at line 13\n")
  })
}
