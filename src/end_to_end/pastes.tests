// Lines that are pasted into the editor.
import server/scenarios { read_file, write_file }
import ../entries { Entries, Field, needed_fields }
import ../examples { example_hop }
import ../report
import ./harness { answers, history_file, type_lines, with_tool }
import ./terminals { alt_enter, control_c, control_d, paste, press, screen, start_in_editor, up }

// The history's lines, without the worksheet that each begins with.
fn kept_changes() -> Text {
  records = read_file(history_file) else ""
  records.lines().map(record => "{record.cut_text(") ").1 else record}\n").join("")
}

test "at a terminal, pasted answers are taken in turn, and overwriting needs a yes" with scenarios {
  with_tool(() => {
    write_file("a.txt", "precious")
    app = start_in_editor()
    press(app, paste(answers), "to spare.\n\nhop>")
    for refusal in ["\r", "n\r", control_c] {
      press(app, "save a.txt\r", "a.txt exists. Overwrite it? [y/N]")
      press(app, refusal, "a.txt is as it was\nhop>")
      expect read_file("a.txt") == "precious"
    }

    press(app, "save a.txt\r", "[y/N]")
    press(app, "y\r", "Saved a.txt.\nhop>")
    expect read_file("a.txt") == report.render(example_hop)
    app.type_text("quit\r")
    expect app.wait_for_exit(1s) == 0
  })
}

test "at a terminal, a line that was meant for the worksheet isn't taken for a yes" with scenarios {
  with_tool(() => {
    write_file("a.txt", "precious")
    app = start_in_editor()

    // This y was pasted before the question was asked.
    press(app, paste(answers + "save a.txt\ny\n"), "Overwrite it? [y/N]")
    press(app, "save yard.txt\r", "Type y or n.")
    press(app, control_c, "hop>")
    expect read_file("a.txt") == "precious"

    // A person has seen the refusals, so they don't change the exit code.
    app.type_text(control_d)
    expect app.wait_for_exit(1s) == 0
  })
}

test "a refused answer in a paste doesn't move the later ones into other entries" with scenarios {
  with_tool(() => {
    app = start_in_editor()
    press(app, paste(answers.replace("38.5", "38,5")), "Transmit antenna gain (dBi)>")
    expect screen(app).contains("\"38,5\"\nhop: the rest of the paste was skipped\n")
    app.type_text(control_d)
    expect app.wait_for_exit(1s) == 0
    expect type_lines("recall\n").stdout.contains(Entries { power: 20 }.render())
  })
}

test "lines that are joined with Alt-Enter count as a paste" with scenarios {
  with_tool(() => {
    app = start_in_editor()
    press(
      app,
      "20{alt_enter}38,5{alt_enter}42\r",
      """
        Transmit power: 20.00 dBm
        hop: tx-gain takes a number from -200 to 200 dBi, in steps of 0.01, not "38,5"
        hop: the rest of the paste was skipped
        Transmit antenna gain (dBi)>
        """,
    )
    expect kept_changes() == "power 20.00\n"
  })
}

test "a blank line in a paste doesn't move the later answers into other entries" with scenarios {
  with_tool(() => {
    app = start_in_editor()
    press(app, paste("20\n\n42\n0.5\n"), "Transmit antenna gain (dBi)>")
    expect screen(app).contains("hop: \"42\" comes straight after a blank line")

    // Up doesn't offer the refused value under a name that it wasn't meant for.
    press(app, up, "(dBi)> 42")
    app.type_text(control_c + control_d)
    expect app.wait_for_exit(1s) == 0
    expect type_lines("recall\n").stdout.contains(Entries { power: 20 }.render())
  })
}

test "at a terminal, a blank line only counts within its own paste" with scenarios {
  with_tool(() => {
    app = start_in_editor()
    keys = each(
      "20\r\r42\r",
      "20\r\r" + paste("42\n"),
      paste("20\n\n") + "42\r",
      paste("20\n\n") + paste("42\n"),
      paste("20\n\ntx-gain 42\n"),
    )
    press(app, keys, "Transmit antenna gain: 42.00 dBi\nReceive antenna gain (dBi)>")
    app.type_text(control_d)
    expect app.wait_for_exit(1s) == 0
  })
}

test "whichever line of a paste is refused, and why, only those before it are taken"
    with scenarios {
  with_tool(() => {
    taken = each(0..=12)
    var lines = answers.lines().map(line => "{line}\n")
    lines.insert(taken, each("1,5\n", "n/a\n", "open missing.txt\n", "recall\n"))

    app = start_in_editor()
    app.type_text(paste(lines.join("") + "power 25\nsave a.txt\n") + control_d)
    expect app.wait_for_exit(1s) == 0
    expect read_file("a.txt") is none

    var kept = ""
    for field in Field.all[..taken] {
      kept.add("{field.word} {example_hop.number(field) else panic("the example is finished")}\n")
    }

    expect kept_changes() == kept
  })
}

// What may stand in a column of answers, in place of one of them.
table Flaw       | line: Str {
  empty          | ""
  spaces         | " \t"
  no_break_space | "\u{a0}"
  comma          | "1,5"
  out_of_range   | "1001"
  words          | "n/a"
  wrong_unit     | "power 1 W"
  missing_file   | "open missing.txt"
  early_save     | "save a.txt"
}

test "whatever is wrong with a column of answers, each lands in its own entry or in none" (
  flaws: Map<Field, Flaw>,
  is_pasted: Bool,
  has_carriage_returns: Bool,
) with scenarios {
  var column = "", kept = "", is_sound = true
  for field in needed_fields {
    number = example_hop.number(field) else panic("the example is finished")
    column.add(flaws.get(field)?.line else number)
    column.add(if has_carriage_returns { "\r\n" } else { "\n" })
    is_sound = is_sound and not flaws.has(field)
    if is_sound { kept.add("{field.word} {number}\n") }
  }

  with_tool(() => {
    if is_pasted {
      app = start_in_editor()
      app.type_text(paste(column) + control_d)
      expect app.wait_for_exit(1s) == 0
    } else {
      _ = type_lines(column)
    }

    expect kept_changes() == kept
  })
}
