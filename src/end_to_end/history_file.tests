// Where the history is kept, and what becomes of one that is old, damaged or can't be written.
import server/scenarios { power_loss, read_file, set_disk_fault, start_command, wait_for }
import server/scenarios { write_file }
import ../entries { Entries }
import ../examples { example_hop, long_hop }
import ../report
import ./harness { answers, history_file, shown, type_lines, with_environment, with_tool }

test "without XDG_STATE_HOME, the history is kept under the home folder" with scenarios {
  with_environment(["HOME=home"], () => {
    _ = type_lines("power 20\n")
    expect read_file("home/.local/state/hop/history") == "(power 20.00) power 20.00\n"
  })
}

test "LOCALAPPDATA decides where the history is, unless XDG_STATE_HOME does" with scenarios {
  (state_setting, folder) = each(("XDG_STATE_HOME=", "local"), ("XDG_STATE_HOME=state", "state"))
  with_environment([state_setting, "LOCALAPPDATA=local", "HOME=home"], () => {
    _ = type_lines("power 20\n")
    expect read_file("{folder}/hop/history") == "(power 20.00) power 20.00\n"
  })
}

test "a history from before worksheets were kept whole recalls what it did" with scenarios {
  with_tool(() => {
    write_file(history_file, """
      power 30.00
      tx-gain 39.00
      rx-gain 39.00
      tx-feeder 2.00
      rx-feeder 2.00
      branching 3.00
      frequency 6.175
      length 50.000
      threshold -70.00
      rain 42.00
      roughness 4.00
      target 99.99900
      [spacing 12.00] spacing 12.00
      [spacing 12.00] power 35.00

      """)
    hop = Entries { ..long_hop, spacing: 12, power: 35 }
    expect type_lines("recall\npower 45\n").stdout.contains("{shown(hop)}Transmit power: 45.00")

    printed = type_lines("recall\n").stdout
    expect printed.ends_with(shown(Entries { ..hop, power: 45 }))
    expect printed.words().list().join(" ").contains("Diversity improvement 200.00")
  })
}

test "a history from before diversity is recalled without any" with scenarios {
  with_tool(() => {
    write_file(history_file, "power 20.00\nrain 42.00\n")
    expect type_lines("recall\n").stdout.contains("{Entries { power: 20, rain: 42 }.render()}\n")
  })
}

test "a history that an editor gave CR LF endings is still recalled" with scenarios {
  with_tool(() => {
    write_file(history_file, "power 20.00\r\nrain 42.00" + each("\r\n", "\r"))
    expect type_lines("recall\n").stdout.contains(Entries { power: 20, rain: 42 }.render())
  })
}

test "a history line that was cut short isn't recalled, and spoils no other" with scenarios {
  with_tool(() => {
    write_file(history_file, "power 20.00\npower 2")
    _ = type_lines("rain 42\n")
    expect type_lines("recall\nrecall\n").stdout.contains(Entries { power: 20, rain: 42 }.render())
  })
}

test "an entry that lost only its newline is recalled alike by every later session" with scenarios {
  with_tool(() => {
    _ = type_lines(answers + "power 35\n")
    whole = read_file(history_file) else panic("the entries have been kept")
    cut = whole[..whole.size - 1]

    write_file(history_file, cut)
    first = type_lines("recall\nrain 30\n").stdout
    hop = [example_hop, Entries { ..example_hop, power: 35 }].filter(
      hop => first.contains(shown(hop))
    )
    expect hop.size == 1

    expected = shown(Entries { ..hop[0], rain: 30 })
    expect type_lines("recall\n").stdout.ends_with(expected)

    write_file(history_file, cut)
    _ = type_lines("rain 30\n")
    expect type_lines("recall\nrecall\n").stdout.ends_with(expected)
  })
}

// What sessions recall from this history, both at once and after each kind of later change.
fn recalled_from(contents: Str) -> List<Text> {
  ["", "rain 30\n", "spacing off\n", "recall\n"].map(lines => {
    write_file(history_file, contents)
    _ = type_lines(lines)
    type_lines("recall\nrecall\n").stdout
  })
}

test "wherever a change is cut short, it counts for every later session or for none" (lost: u8)
    with scenarios {
  with_tool(() => {
    write_file("a.txt", report.render(Entries { ..long_hop, separation: 30 }))
    _ = type_lines("length 10\nspacing 12\npower 20\n")
    _ = type_lines(each("power 35\n", "div-gain 3\n", "spacing off\n", "open a.txt\n", "recall\n"))

    whole = read_file(history_file) else panic("the changes have been kept")
    start = whole.trim_end().find_last('\n') else panic("there are several changes")
    (before, change) = (whole[..start + 1], whole[start + 1..])
    recalled = recalled_from(before + change[..change.size - 1 - Int(lost) % change.size])
    expect recalled == recalled_from(before) or recalled == recalled_from(whole)
  })
}

test "with nowhere to keep a history, the worksheet warns once and still works" with scenarios {
  with_tool(() => {
    write_file("state", "This isn't a folder.")
    run = type_lines(answers + "save a.txt\n")
    expect run.exit_code == 0 and run.stderr.lines().size == 1
    expect run.stderr.starts_with("hop: entries aren't being kept for later sessions: ")
    expect read_file("a.txt") == report.render(example_hop)
  })
}

test "if the history fails during a session, the worksheet warns once and goes on" with scenarios {
  with_tool(() => {
    app = start_command("")
    app.type_text("power 1\n")
    wait_for(1s, () => app.stdout().contains("1.00 dBm"))

    set_disk_fault(:full)
    app.type_text("power 2\npower 3\nquit\n")
    expect app.wait_for_exit(1s) == 0
    expect app.stdout().contains("3.00 dBm (was 2.00)")
    expect app.stderr().lines().size == 1
    expect app.stderr().starts_with("hop: entries aren't being kept for later sessions: ")

    set_disk_fault(:ok)
    expect type_lines("recall\n").stdout.contains(Entries { power: 1 }.render())
  })
}

test "whatever fails, recall gives only values that were entered" with scenarios {
  with_tool(() => {
    _ = type_lines("power 20\nlength 10\nrain 32\n")
    _ = simulate(() => type_lines("power 123.45\nlength 678.901\n"))
    recalled = type_lines("recall\nrecall\n").stdout

    before = Entries { power: 20, length: 10, rain: 32 }
    between = Entries { ..before, power: 123.45 }
    after = Entries { ..between, length: 678.901 }
    expect [before, between, after].any(entries => recalled.contains(entries.render()))
  })
}

test "whatever fails, a recalled entry comes with the diversity that it had" with scenarios {
  with_tool(() => {
    _ = type_lines("spacing 12\npower 20\n")
    _ = simulate(() => type_lines("power 25\nseparation 30\npower 30\n"))
    recalled = type_lines("recall\n").stdout

    moments = [
      Entries { power: 20, spacing: 12 },
      Entries { power: 25 },
      Entries { power: 25, separation: 30 },
      Entries { power: 30, separation: 30 },
    ]
    expect moments.any(entries => recalled.contains("{entries.render()}\n"))
  })
}

// This is apart from the simulation, which can also keep the warning from being printed.
test "an entry outlasts a power cut, unless the worksheet warned that it wasn't kept"
    with scenarios {
  with_tool(() => {
    _ = type_lines("power 20\n")
    set_disk_fault(:error_after(each(0..12)), optional: true)
    run = type_lines("power 123.45\n")
    set_disk_fault(:ok)
    power_loss()

    expect run.exit_code == 0
    if run.stderr == "" {
      expect type_lines("recall\n").stdout.contains(Entries { power: 123.45 }.render())
    } else {
      expect run.stderr.starts_with("hop: entries aren't being kept for later sessions: ")
    }
  })
}
