// These tests run the real main on a simulated machine.
import server/scenarios { power_loss, read_file, run_command, set_disk_fault, start_command }
import server/scenarios { wait_for, write_file }
import ./entries { Entries, Field, needed_fields }
import ./examples { example_hop, long_hop }
import ./report
import ./end_to_end/harness { answers, history_file, long_answers, shown, type_lines }
import ./end_to_end/harness { with_environment, with_tool }
import ./end_to_end/terminals { backspace, control_c, control_d, paste, press, screen }
import ./end_to_end/terminals { start_in_editor, start_without_editor, type_into, up }

test "help and quit" with scenarios {
  with_tool(() => {
    expect run_command("--help").stdout.contains("usage")
    expect run_command("ridge.txt").exit_code == 2
    expect type_lines("help\n").stdout.contains("from 1 to 300 GHz")
    expect type_lines("{each("quit", "exit")}\nnonsense\n").exit_code == 0
  })
}

test "an earlier session's entries can be recalled and edited" with scenarios {
  with_tool(() => {
    expect type_lines("recall\n").stderr
      == "hop: no blank entry has a value to recall\nhop: stopped at line 1\n"
    _ = type_lines(answers + "rain 42\nrain 4000\n")
    expect type_lines("power 25\nrecall\nlength 12\nsave a.txt\n").exit_code == 0
    expect read_file("a.txt")
      == report.render(Entries { ..example_hop, power: 25, rain: 42, length: 12 })
  })
}

test "recall goes on from an opened report, and not from the hop before it" with scenarios {
  with_tool(() => {
    _ = type_lines(answers + "save a.txt\nlength 30\nopen a.txt\npower 25\n")
    _ = type_lines("recall\nsave b.txt\n")
    expect read_file("b.txt") == report.render(Entries { ..example_hop, power: 25 })
  })
}

test "recall brings diversity back only to an empty worksheet, as it last stood" with scenarios {
  with_tool(() => {
    diverse = Entries { ..long_hop, spacing: 12 }
    _ = type_lines(long_answers + "spacing 12\n")
    expect type_lines("recall\npower 35\n").stdout.contains(shown(diverse))
    expect type_lines("recall\n").stdout.ends_with(shown(Entries { ..diverse, power: 35 }))
    expect type_lines("power 30\nrecall\nspacing 10\n").stdout.contains(shown(long_hop))
    _ = type_lines(answers)
    expect type_lines("recall\n").stdout.ends_with(shown(example_hop))
  })
}

test "after two windows, recall goes on from the one that was changed last" with scenarios {
  with_tool(() => {
    wet_hop = Entries { ..example_hop, rain: 42 }
    (last_lines, next_lines, recalled, verdict) = each(
      ("rain 42\n", "", Entries { ..wet_hop, spacing: 12 }, "with 546 s a year to spare"),
      ("rain 42\n", "power 21\n", Entries { ..wet_hop, power: 21 }, "MEETS"),
      ("", "", Entries { ..long_hop, power: 35 }, "MISSES the 99.999 % target, by 6,472 s"),
    )
    first = start_without_editor()
    type_into(first, answers + "spacing 12\n")
    _ = type_lines(long_answers + "power 35\n")
    type_into(first, last_lines + "quit\n")

    printed = type_lines(next_lines + "recall\n").stdout
    expect printed.ends_with(shown(recalled)) and printed.contains(verdict)
  })
}

const recall_again = "Type recall again to fill the blanks from earlier hops.\n"

test "recall leaves the last worksheet's blanks, and a second one fills them" with scenarios {
  with_tool(() => {
    _ = type_lines(long_answers + "power 35\n")
    _ = type_lines("spacing 12\n")
    printed = type_lines("recall\nrecall\n").stdout
    expect printed.ends_with(
      "{Entries { spacing: 12 }.render()}\n{recall_again}Transmit power (dBm)?\n"
        + shown(Entries { ..long_hop, power: 35, spacing: 12 })
    )
    expect printed.contains("MEETS the 99.999 % target, with 165 s a year to spare.")
  })
}

test "a recall is a change, and an empty last worksheet gives the last values" with scenarios {
  with_tool(() => {
    _ = type_lines(long_answers + "spacing 12\n")
    for lines in ["power 33\nrecall\n", "spacing off\n"] {
      _ = type_lines(lines)
      expect type_lines("recall\n").stdout.ends_with(shown(Entries { ..long_hop, power: 33 }))
    }
  })
}

test "a history from before worksheets were kept whole recalls what it did" with scenarios {
  with_tool(() => {
    write_file(history_file, """
      power 30.00
      tx-gain 39.00
      rx-gain 39.00
      tx-feeder 2.00
      rx-feeder 2.00
      branching 3.00
      frequency 6.175
      length 50.000
      threshold -70.00
      rain 42.00
      roughness 4.00
      target 99.99900
      [spacing 12.00] spacing 12.00
      [spacing 12.00] power 35.00

      """)
    hop = Entries { ..long_hop, spacing: 12, power: 35 }
    expect type_lines("recall\npower 45\n").stdout.contains("{shown(hop)}Transmit power: 45.00")

    printed = type_lines("recall\n").stdout
    expect printed.ends_with(shown(Entries { ..hop, power: 45 }))
    expect printed.words().list().join(" ").contains("Diversity improvement 200.00")
  })
}

test "recall finds the diversity that was last turned off or opened" with scenarios {
  with_tool(() => {
    _ = type_lines(long_answers + "save plain\nspacing 12\nsave div\nseparation 30\n")
    (lines, left) = each(
      ("recall\nspacing off\n", Entries { ..long_hop, separation: 30 }),
      ("div-gain off\n", long_hop),
      ("div-gain off\nrecall\n", Entries { ..long_hop, spacing: 12, separation: 30 }),
      ("div-gain 36\nrecall\n", Entries { ..long_hop, div_gain: 36 }),
      ("open plain\n", long_hop),
      ("open div\n", Entries { ..long_hop, spacing: 12 }),
      ("spacing 0\n", Entries { ..long_hop, spacing: 12, separation: 30 }),
    )
    _ = type_lines(lines)
    expect type_lines("recall\n").stdout.ends_with(shown(left))
  })
}

test "of sessions that run at once, the last to make a change has its worksheet recalled"
    with scenarios {
  with_tool(() => {
    (first, second) = (start_command(""), start_command(""))
    first.type_text(long_answers + "spacing 12\n")
    wait_for(1s, () => first.stdout().contains("14.53"))
    second.type_text("separation 30\n")
    wait_for(1s, () => second.stdout().contains("30.00 MHz"))
    expect type_lines("recall\nrecall\n").stdout
      .ends_with(shown(Entries { ..long_hop, separation: 30 }))

    first.type_text("power 35\nquit\n")
    expect first.wait_for_exit(1s) == 0
    second.type_text("quit\n")
    expect second.wait_for_exit(1s) == 0
    expect type_lines("recall\n").stdout
      .ends_with(shown(Entries { ..long_hop, spacing: 12, power: 35 }))
  })
}

test "a session recalls the hop from when it began, which is then the last worksheet"
    with scenarios {
  with_tool(() => {
    _ = type_lines(long_answers + "spacing 12\n")
    app = start_command("")
    wait_for(1s, () => app.stdout().contains("Type recall"))
    _ = type_lines(answers)

    app.type_text("recall\nquit\n")
    expect app.wait_for_exit(1s) == 0 and app.stdout().contains("14.53")
    expect type_lines("recall\n").stdout.ends_with(shown(Entries { ..long_hop, spacing: 12 }))
  })
}

test "whatever fails, a recalled entry comes with the diversity that it had" with scenarios {
  with_tool(() => {
    _ = type_lines("spacing 12\npower 20\n")
    _ = simulate(() => type_lines("power 25\nseparation 30\npower 30\n"))
    recalled = type_lines("recall\n").stdout

    moments = [
      Entries { power: 20, spacing: 12 },
      Entries { power: 25 },
      Entries { power: 25, separation: 30 },
      Entries { power: 30, separation: 30 },
    ]
    expect moments.any(entries => recalled.contains("{entries.render()}\n"))
  })
}

test "a history from before diversity is recalled without any" with scenarios {
  with_tool(() => {
    write_file(history_file, "power 20.00\nrain 42.00\n")
    expect type_lines("recall\n").stdout.contains("{Entries { power: 20, rain: 42 }.render()}\n")
  })
}

test "a history that an editor gave CR LF endings is still recalled" with scenarios {
  with_tool(() => {
    write_file(history_file, "power 20.00\r\nrain 42.00" + each("\r\n", "\r"))
    expect type_lines("recall\n").stdout.contains(Entries { power: 20, rain: 42 }.render())
  })
}

test "a history line that was cut short isn't recalled, and spoils no other" with scenarios {
  with_tool(() => {
    write_file(history_file, "power 20.00\npower 2")
    _ = type_lines("rain 42\n")
    expect type_lines("recall\nrecall\n").stdout.contains(Entries { power: 20, rain: 42 }.render())
  })
}

test "an entry that lost only its newline is recalled alike by every later session" with scenarios {
  with_tool(() => {
    _ = type_lines(answers + "power 35\n")
    whole = read_file(history_file) else panic("the entries have been kept")
    cut = whole[..whole.size - 1]

    write_file(history_file, cut)
    first = type_lines("recall\nrain 30\n").stdout
    hop = [example_hop, Entries { ..example_hop, power: 35 }].filter(
      hop => first.contains(shown(hop))
    )
    expect hop.size == 1

    expected = shown(Entries { ..hop[0], rain: 30 })
    expect type_lines("recall\n").stdout.ends_with(expected)

    write_file(history_file, cut)
    _ = type_lines("rain 30\n")
    expect type_lines("recall\nrecall\n").stdout.ends_with(expected)
  })
}

// What sessions recall from this history, both at once and after each kind of later change.
fn recalled_from(contents: Str) -> List<Text> {
  ["", "rain 30\n", "spacing off\n", "recall\n"].map(lines => {
    write_file(history_file, contents)
    _ = type_lines(lines)
    type_lines("recall\nrecall\n").stdout
  })
}

test "wherever a change is cut short, it counts for every later session or for none" (lost: u8)
    with scenarios {
  with_tool(() => {
    write_file("a.txt", report.render(Entries { ..long_hop, separation: 30 }))
    _ = type_lines("length 10\nspacing 12\npower 20\n")
    _ = type_lines(each("power 35\n", "div-gain 3\n", "spacing off\n", "open a.txt\n", "recall\n"))

    whole = read_file(history_file) else panic("the changes have been kept")
    start = whole.trim_end().find_last('\n') else panic("there are several changes")
    (before, change) = (whole[..start + 1], whole[start + 1..])
    recalled = recalled_from(before + change[..change.size - 1 - Int(lost) % change.size])
    expect recalled == recalled_from(before) or recalled == recalled_from(whole)
  })
}

test "sessions that run at once all have their entries kept" with scenarios {
  with_tool(() => {
    first = start_command("", piped_input: copy "power 1\nrain 2\n".bytes)
    second = start_command("", piped_input: copy "length 3\ntarget 4\n".bytes)
    expect first.wait_for_exit(1m) == 0 and second.wait_for_exit(1m) == 0
    expect type_lines("recall\nrecall\n").stdout
      .contains(Entries { power: 1, rain: 2, length: 3, target: 4 }.render())
  })
}

test "with nowhere to keep a history, the worksheet warns once and still works" with scenarios {
  with_tool(() => {
    write_file("state", "This isn't a folder.")
    run = type_lines(answers + "save a.txt\n")
    expect run.exit_code == 0 and run.stderr.lines().size == 1
    expect run.stderr.starts_with("hop: entries aren't being kept for later sessions: ")
    expect read_file("a.txt") == report.render(example_hop)
  })
}

test "if the history fails during a session, the worksheet warns once and goes on" with scenarios {
  with_tool(() => {
    app = start_command("")
    app.type_text("power 1\n")
    wait_for(1s, () => app.stdout().contains("1.00 dBm"))

    set_disk_fault(:full)
    app.type_text("power 2\npower 3\nquit\n")
    expect app.wait_for_exit(1s) == 0
    expect app.stdout().contains("3.00 dBm (was 2.00)")
    expect app.stderr().lines().size == 1
    expect app.stderr().starts_with("hop: entries aren't being kept for later sessions: ")

    set_disk_fault(:ok)
    expect type_lines("recall\n").stdout.contains(Entries { power: 1 }.render())
  })
}

test "whatever fails, recall gives only values that were entered" with scenarios {
  with_tool(() => {
    _ = type_lines("power 20\nlength 10\nrain 32\n")
    _ = simulate(() => type_lines("power 123.45\nlength 678.901\n"))
    recalled = type_lines("recall\nrecall\n").stdout

    before = Entries { power: 20, length: 10, rain: 32 }
    between = Entries { ..before, power: 123.45 }
    after = Entries { ..between, length: 678.901 }
    expect [before, between, after].any(entries => recalled.contains(entries.render()))
  })
}

// This is apart from the simulation, which can also keep the warning from being printed.
test "an entry outlasts a power cut, unless the worksheet warned that it wasn't kept"
    with scenarios {
  with_tool(() => {
    _ = type_lines("power 20\n")
    set_disk_fault(:error_after(each(0..12)), optional: true)
    run = type_lines("power 123.45\n")
    set_disk_fault(:ok)
    power_loss()

    expect run.exit_code == 0
    if run.stderr == "" {
      expect type_lines("recall\n").stdout.contains(Entries { power: 123.45 }.render())
    } else {
      expect run.stderr.starts_with("hop: entries aren't being kept for later sessions: ")
    }
  })
}

test "without XDG_STATE_HOME, the history is kept under the home folder" with scenarios {
  with_environment(["HOME=home"], () => {
    _ = type_lines("power 20\n")
    expect read_file("home/.local/state/hop/history") == "(power 20.00) power 20.00\n"
  })
}

test "LOCALAPPDATA decides where the history is, unless XDG_STATE_HOME does" with scenarios {
  (state_setting, folder) = each(("XDG_STATE_HOME=", "local"), ("XDG_STATE_HOME=state", "state"))
  with_environment([state_setting, "LOCALAPPDATA=local", "HOME=home"], () => {
    _ = type_lines("power 20\n")
    expect read_file("{folder}/hop/history") == "(power 20.00) power 20.00\n"
  })
}

test "Up recalls an answer under its entry's name, in this session or a later one" with scenarios {
  with_tool(() => {
    first = start_in_editor()
    press(first, "20\r", "Transmit antenna gain (dBi)>")
    press(first, up, "(dBi)> power 20")
    first.signal(:kill)

    second = start_in_editor()
    press(second, up, "(dBm)> power 20.00")
    press(second, "{backspace}5\r", "Transmit power: 20.05 dBm\nTransmit antenna gain (dBi)>")
    second.type_text(control_d)
    expect second.wait_for_exit(1s) == 0
  })
}

test "an entry's name brings up its value to edit, and Ctrl-C leaves it alone" with scenarios {
  with_tool(() => {
    app = start_in_editor()
    press(app, "20\r", "(dBi)>")
    press(app, "power\r", "Transmit power (dBm)> 20.00")
    press(app, "{backspace}7{control_c}", "(dBi)>")
    press(app, "power\r", "Transmit power (dBm)> 20.00")
    press(app, "{backspace}5\r", "20.05 dBm (was 20.00)\nTransmit antenna gain (dBi)>")
  })
}

test "at a terminal, pasted answers are taken in turn, and overwriting needs a yes" with scenarios {
  with_tool(() => {
    write_file("a.txt", "precious")
    app = start_in_editor()
    press(app, paste(answers), "to spare.\n\nhop>")
    for refusal in ["\r", "n\r", control_c] {
      press(app, "save a.txt\r", "a.txt exists. Overwrite it? [y/N]")
      press(app, refusal, "a.txt is as it was\nhop>")
      expect read_file("a.txt") == "precious"
    }

    press(app, "save a.txt\r", "[y/N]")
    press(app, "y\r", "Saved a.txt.\nhop>")
    expect read_file("a.txt") == report.render(example_hop)
    app.type_text("quit\r")
    expect app.wait_for_exit(1s) == 0
  })
}

test "a refused answer in a paste doesn't move the later ones into other entries" with scenarios {
  with_tool(() => {
    app = start_in_editor()
    press(app, paste(answers.replace("38.5", "38,5")), "Transmit antenna gain (dBi)>")
    expect screen(app).contains("\"38,5\"\nhop: the rest of the paste was skipped\n")
    app.type_text(control_d)
    expect app.wait_for_exit(1s) == 0
    expect type_lines("recall\n").stdout.contains(Entries { power: 20 }.render())
  })
}

test "a blank line in a paste doesn't move the later answers into other entries" with scenarios {
  with_tool(() => {
    app = start_in_editor()
    press(app, paste("20\n\n42\n0.5\n"), "Transmit antenna gain (dBi)>")
    expect screen(app).contains("hop: \"42\" comes straight after a blank line")

    // Up doesn't offer the refused value under a name that it wasn't meant for.
    press(app, up, "(dBi)> 42")
    app.type_text(control_c + control_d)
    expect app.wait_for_exit(1s) == 0
    expect type_lines("recall\n").stdout.contains(Entries { power: 20 }.render())
  })
}

test "at a terminal, a blank line only counts within its own paste" with scenarios {
  with_tool(() => {
    app = start_in_editor()
    keys = each(
      "20\r\r42\r",
      "20\r\r" + paste("42\n"),
      paste("20\n\n") + "42\r",
      paste("20\n\n") + paste("42\n"),
      paste("20\n\ntx-gain 42\n"),
    )
    press(app, keys, "Transmit antenna gain: 42.00 dBi\nReceive antenna gain (dBi)>")
    app.type_text(control_d)
    expect app.wait_for_exit(1s) == 0
  })
}

// The history's lines, without the worksheet that each begins with.
fn kept_changes() -> Text {
  records = read_file(history_file) else ""
  records.lines().map(record => "{record.cut_text(") ").1 else record}\n").join("")
}

test "whichever line of a paste is refused, and why, only those before it are taken"
    with scenarios {
  with_tool(() => {
    taken = each(0..=12)
    var lines = answers.lines().map(line => "{line}\n")
    lines.insert(taken, each("1,5\n", "n/a\n", "open missing.txt\n", "recall\n"))

    app = start_in_editor()
    app.type_text(paste(lines.join("") + "power 25\nsave a.txt\n") + control_d)
    expect app.wait_for_exit(1s) == 0
    expect read_file("a.txt") is none

    var kept = ""
    for field in Field.all[..taken] {
      kept.add("{field.word} {example_hop.number(field) else panic("the example is finished")}\n")
    }

    expect kept_changes() == kept
  })
}

// What may stand in a column of answers, in place of one of them.
table Flaw       | line: Str {
  empty          | ""
  spaces         | " \t"
  no_break_space | "\u{a0}"
  comma          | "1,5"
  out_of_range   | "1001"
  words          | "n/a"
  wrong_unit     | "power 1 W"
  missing_file   | "open missing.txt"
  early_save     | "save a.txt"
}

test "whatever is wrong with a column of answers, each lands in its own entry or in none" (
  flaws: Map<Field, Flaw>,
  is_pasted: Bool,
  has_carriage_returns: Bool,
) with scenarios {
  var column = "", kept = "", is_sound = true
  for field in needed_fields {
    number = example_hop.number(field) else panic("the example is finished")
    column.add(flaws.get(field)?.line else number)
    column.add(if has_carriage_returns { "\r\n" } else { "\n" })
    is_sound = is_sound and not flaws.has(field)
    if is_sound { kept.add("{field.word} {number}\n") }
  }

  with_tool(() => {
    if is_pasted {
      app = start_in_editor()
      app.type_text(paste(column) + control_d)
      expect app.wait_for_exit(1s) == 0
    } else {
      _ = type_lines(column)
    }

    expect kept_changes() == kept
  })
}

test "at a terminal, a line that was meant for the worksheet isn't taken for a yes" with scenarios {
  with_tool(() => {
    write_file("a.txt", "precious")
    app = start_in_editor()

    // This y was pasted before the question was asked.
    press(app, paste(answers + "save a.txt\ny\n"), "Overwrite it? [y/N]")
    press(app, "save yard.txt\r", "Type y or n.")
    press(app, control_c, "hop>")
    expect read_file("a.txt") == "precious"

    // A person has seen the refusals, so they don't change the exit code.
    app.type_text(control_d)
    expect app.wait_for_exit(1s) == 0
  })
}

test "a terminal that can't run the editor gets plain lines" with scenarios {
  with_environment(["XDG_STATE_HOME=state", "TERM=dumb"], () => {
    app = start_command("", has_terminal: true)
    app.type_text("20\rquit\r")
    expect app.wait_for_exit(1s) == 0
    expect app.stdout().contains("Transmit power: 20.00 dBm")
  })
}

// The editor holds the terminal in raw mode, where the lines that tee prints come out as stairs.
test "at a terminal, output that is piped on gets plain lines, questions and all" with scenarios {
  with_tool(() => {
    app = start_without_editor()
    app.type_text("20\rquit\r")
    expect app.wait_for_exit(1s) == 0
    expect not app.terminal_output().has('\u{1b}')
    expect app.stdout()
      .ends_with("Transmit power (dBm)?\nTransmit power: 20.00 dBm\nTransmit antenna gain (dBi)?\n")
  })
}
