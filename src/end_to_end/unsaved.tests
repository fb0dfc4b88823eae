// When open asks before it replaces the entries.
import server/scenarios { read_file, remove_file, start_command, write_file }
import ../entries { Entries }
import ../examples { example_hop, long_hop }
import ../report
import ../results
import ./harness { answers, history_file, long_answers, shown, type_lines, with_tool }
import ./terminals { control_c, paste, press, start_in_editor, start_without_editor, type_into }
import ./terminals { type_without_editor }

const replace_question = "Replace the unsaved entries? [y/N]"

test "at a terminal, open replaces unsaved entries only after a yes" with scenarios {
  with_tool(() => {
    app = start_in_editor()
    press(app, paste(answers + "save a.txt\npower 23\n"), "hop>")
    press(app, "open missing.txt\r", "no such file or folder\nhop>")

    (answer, power) =
      each(("n\r", "23.00"), ("\r", "23.00"), (control_c, "23.00"), ("y\r", "20.00"))
    press(app, "open a.txt\r", replace_question)
    press(app, answer, "hop>")
    press(app, "power\r", "Transmit power (dBm)> {power}")
    expect type_lines("recall\n").stdout.contains(" {power}  dBm\nTransmit antenna gain")
  })
}

test "open asks just when the entries aren't those last saved or opened" with scenarios {
  with_tool(() => {
    _ = type_lines(answers + "save old.txt\n")
    (lines, is_asked) = each(
      ("", false),
      ("20\n", true),
      ("div-gain 36\n", true),
      ("open old.txt\nseparation 30\n", true),
      ("recall\n", true),
      ("open old.txt\n", false),
      ("open old.txt\npower 23\n", true),
      (answers + "save a.txt\npower 23\npower 20\n", false),
      (answers + "save a.txt\npower 23\nsave b.txt\npower 20\n", true),
      (long_answers + "solve\n", true),
      (long_answers + "save a.txt\nsolve\n", false),
      (answers + "save old.txt\nn\n", true),
      (answers + "save no/a.txt\n", true),
      ("20\nopen old.txt\nn\n", true),
    )
    printed = type_without_editor(lines + "open old.txt\n").stdout
    expect printed.ends_with("{replace_question}\n") == is_asked
  })
}

test "open asks once another window has overwritten the only copy of a hop" with scenarios {
  with_tool(() => {
    app = start_in_editor()
    press(app, paste(answers + "power 33\nsave m.txt\n"), "Saved m.txt.\nhop>")
    _ = type_lines(long_answers + "save m.txt\ny\n")

    (answer, left) = each(("n\r", Entries { ..example_hop, power: 33 }), ("y\r", long_hop))
    press(app, "open m.txt\r", replace_question)
    press(app, answer, "hop>")
    press(app, "save left.txt\r", "Saved left.txt.\nhop>")
    expect read_file("left.txt") == report.render(left)
  })
}

test "open asks unless the report that was last saved still holds the entries" with scenarios {
  with_tool(() => {
    window = start_without_editor()
    type_into(window, answers + "save a.txt\nsave b.txt\n")

    whole = report.render(example_hop)
    (contents, is_asked) = each<(Text?, Bool)>(
      (none, true),
      (some(copy whole[..500]), true),
      (some(report.render(Entries { ..example_hop, div_gain: 36 })), true),
      (some(whole + "Site notes\n"), false),
      (some(whole), false),
    )
    if contents is some(text) { write_file("b.txt", text) } else { remove_file("b.txt") }

    type_into(window, "open a.txt\n")
    expect window.stdout()
      .ends_with(if is_asked { "{replace_question}\n" } else { shown(example_hop) })
  })
}

test "diversity counts as unsaved, and open replaces it with the report's" with scenarios {
  with_tool(() => {
    app = start_in_editor()
    press(app, paste(long_answers + "save plain.txt\nspacing 12\n"), "hop>")
    press(app, "open plain.txt\r", replace_question)
    press(app, "n\r", "hop>")
    press(app, "save div.txt\r", "Saved div.txt.\nhop>")
    press(app, "open plain.txt\r", "{results.render(long_hop)}\nhop>")
    press(app, "spacing\r", "Diversity antenna spacing (m)>")
    press(app, "open div.txt\r", "{results.render(Entries { ..long_hop, spacing: 12 })}\nhop>")
    press(app, "spacing\r", "Diversity antenna spacing (m)> 12.00")
    expect read_file("plain.txt") == report.render(long_hop)
  })
}

test "a paste can't answer open's question, and only goes on after a yes" with scenarios {
  with_tool(() => {
    write_file("a.txt", report.render(example_hop))
    app = start_in_editor()
    press(app, paste("23\nopen a.txt\ny\nlength 12\n"), replace_question)
    press(app, "n\r", "hop: the rest of the paste was skipped\nTransmit antenna gain (dBi)>")
    expect read_file(history_file) == "(power 23.00) power 23.00\n"

    press(app, paste("open a.txt\nlength 12\nsave b.txt\n"), replace_question)
    press(app, "y\r", "Saved b.txt.\nhop>")
    expect read_file("b.txt") == report.render(Entries { ..example_hop, length: 12 })
  })
}

test "a script isn't asked before its entries are replaced" with scenarios {
  with_tool(() => {
    run = type_lines(answers + "save c.txt\npower 23\nopen c.txt\n")
    expect run.exit_code == 0 and not run.stdout.contains("[y/N]")
    expect run.stdout.ends_with(shown(example_hop))
  })
}

test "a script isn't asked even if its report is gone" with scenarios {
  with_tool(() => {
    app = start_command("")
    type_into(app, answers + "save a.txt\nsave b.txt\n")
    remove_file("b.txt")
    app.type_text("open a.txt\nquit\n")
    expect app.wait_for_exit(1s) == 0 and not app.stdout().contains("[y/N]")
  })
}
