// Saving a report, and opening it again.
import system
import server/scenarios { check_all_or_nothing, read_file, set_disk_fault, start_command, wait_for }
import server/scenarios { write_file }
import ../entries { Entries }
import ../examples { example_hop }
import ../report
import ./harness { answers, history_file, long_answers, type_lines, with_tool }
import ./terminals { start_without_editor, type_without_editor }

test "a saved report can be opened and edited in a later session" with scenarios {
  with_tool(() => {
    expect type_lines(answers + "save Ridge Hop.txt\n").stdout.ends_with("Saved Ridge Hop.txt.\n")
    expect read_file("Ridge Hop.txt") == report.render(example_hop)
    expect type_lines("open ./Ridge Hop.txt\nlength 12\nsave b.txt\n").exit_code == 0
    expect read_file("b.txt") == report.render(Entries { ..example_hop, length: 12 })
  })
}

test "a saved report's results count the hop's second channel" with scenarios {
  with_tool(() => {
    expect type_lines(long_answers + "separation 296.5\nsave a.txt\n").exit_code == 0
    saved = read_file("a.txt") else panic("it has been saved")
    expect saved.contains("""
      Unprotected multipath    21,454  s a year  (6.0 hours)
      Diversity improvement      8.47  times
      Multipath outage          2,533  s a year  (42.2 minutes)
      Combined outage           2,537  s a year  (42.3 minutes)

      """)
    expect saved.contains("\nMISSES the 99.999 % target, by 2,222 s a year.\n")
  })
}

test "a report opens whatever has been added after its results" with scenarios {
  with_tool(() => {
    notes = concat(["Site notes\n".repeat(10_000), [u8(0xb0)]])
    write_file("a.txt", concat([report.render(example_hop), notes]))
    expect type_lines("open a.txt\nsave b.txt\n").exit_code == 0
    expect read_file("b.txt") == report.render(example_hop)
  })
}

// A script in Latin-1 spells Höhe and Hühe with these bytes.
test "a file's name that isn't UTF-8 still names just that file" with scenarios {
  with_tool(() => {
    first = concat(["H", [u8(0xf6)], "he"])
    second = concat(["H", [u8(0xfc)], "he"])
    script = concat([
      concat([answers, "save ", first, "\n"]),
      concat(["length 12\nsave ", second, "\n"]),
      concat(["open ", first, "\nsave copy\n"]),
    ])

    expect start_command("", piped_input: script).wait_for_exit(1m) == 0
    expect read_file(system.decode_file_name(first)) == report.render(example_hop)
    expect read_file(system.decode_file_name(second))
      == report.render(Entries { ..example_hop, length: 12 })
    expect read_file("copy") == report.render(example_hop)
  })
}

test "a file's name can't send escape codes to the terminal" with scenarios {
  with_tool(() => {
    expect type_lines(answers + "save \u{1b}c\nsave \u{1b}c\ny\n").stdout
      .ends_with("Saved \u{fffd}c.\n\u{fffd}c exists. Overwrite it? [y/N]\nSaved \u{fffd}c.\n")
  })
}

test "an unfinished worksheet isn't saved" with scenarios {
  with_tool(() => {
    expect type_lines(answers.trim_suffix("1\n99.995\n") + "save a.txt\n").stderr
      == "hop: the worksheet isn't finished. It still needs roughness, target\n"
        + "hop: stopped at line 11\n"
    expect read_file("a.txt") is none
  })
}

test "a file is overwritten after a yes, and only then" with scenarios {
  with_tool(() => {
    write_file("a.txt", "precious")
    for answer in ["n\n", "\n", "yesterday\n", "quit\n", ""] {
      expect type_lines(answers + "save a.txt\n" + answer).exit_code == 1
      expect read_file("a.txt") == "precious"
    }

    expect type_lines(answers + "save a.txt\n" + each("y\n", " YES\n")).exit_code == 0
    expect read_file("a.txt") == report.render(example_hop)
  })
}

test "a folder's name is refused with no question" with scenarios {
  with_tool(() => {
    write_file("d/a.txt", "precious")
    run = type_lines(answers + "save d\ny\n")
    expect run.stderr == "hop: can't save d: it's a folder\nhop: stopped at line 13\n"
    expect run.exit_code == 1 and not run.stdout.contains("[y/N]")
    expect read_file("d/a.txt") == "precious"
  })
}

test "a no to the overwrite question isn't also taken as a command" with scenarios {
  with_tool(() => {
    write_file("a.txt", "precious")
    expect type_lines(answers + "save a.txt\n" + each("n\n", " No\n")).stderr
      == "hop: nothing was saved, and a.txt is as it was\n"
  })
}

test "a line that doesn't answer the overwrite question is still carried out" with scenarios {
  with_tool(() => {
    write_file("a.txt", "precious")
    _ = type_lines(answers + "save a.txt\npower 25\nsave b.txt\n")
    expect read_file("b.txt") == report.render(Entries { ..example_hop, power: 25 })
  })
}

test "a file that can't be opened or saved leaves the worksheet as it was" with scenarios {
  with_tool(() => {
    write_file("list.txt", "milk")
    run = type_without_editor(answers + "open x\nopen list.txt\nsave no/a\nsave ../a\nsave a.txt\n")
    expect run.stderr == """
      hop: can't open x: no such file or folder
      hop: can't open list.txt: it isn't a hop budget report
      hop: can't save no/a: no such file or folder
      hop: name a file in the working folder or below it, not ../a

      """
    expect read_file("a.txt") == report.render(example_hop)
  })
}

test "a save that the disk has no room for is refused, and can be tried again" with scenarios {
  with_tool(() => {
    write_file("old.txt", "precious")
    app = start_without_editor()
    app.type_text(answers)
    wait_for(1s, () => app.stdout().contains("MEETS"))

    set_disk_fault(:full)
    app.type_text("save new.txt\nsave old.txt\ny\n")
    wait_for(1s, () => app.terminal_output().lines().size == 2)
    expect app.terminal_output().starts_with("hop: can't save new.txt: ")
    expect app.terminal_output().contains("\nhop: can't save old.txt: ")
    expect not app.stdout().contains("Saved")
    expect read_file("new.txt") is none and read_file("old.txt") == "precious"

    set_disk_fault(:ok)
    app.type_text("save new.txt\nquit\n")
    expect app.wait_for_exit(1s) == 0
    expect read_file("new.txt") == report.render(example_hop)
  })
}

test "whatever fails, an overwritten report is the old one or the new one" with scenarios {
  with_tool(() => {
    write_file("a.txt", "precious")
    check_all_or_nothing("", input: answers + "save a.txt\ny\n", ignored_files: [history_file])
  })
}

test "of two sessions that save a new name at once, one has to ask" with scenarios {
  with_tool(() => {
    first = start_command("", piped_input: copy (answers + "save a.txt\n").bytes)
    second = start_command("", piped_input: copy (answers + "power 25\nsave a.txt\n").bytes)
    codes = (first.wait_for_exit(1m), second.wait_for_exit(1m))
    expect codes is (some(0), some(1)) | (some(1), some(0))
    winner = if codes.0 == 0 { example_hop } else { Entries { ..example_hop, power: 25 } }
    expect read_file("a.txt") == report.render(winner)
  })
}
