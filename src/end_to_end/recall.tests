// What recall brings back from earlier sessions.
import server/scenarios { read_file, start_command, wait_for }
import ../entries { Entries }
import ../examples { example_hop, long_hop }
import ../report
import ./harness { answers, long_answers, shown, type_lines, with_tool }
import ./terminals { start_without_editor, type_into }

const recall_again = "Type recall again to fill the blanks from earlier hops.\n"

test "an earlier session's entries can be recalled and edited" with scenarios {
  with_tool(() => {
    expect type_lines("recall\n").stderr
      == "hop: no blank entry has a value to recall\nhop: stopped at line 1\n"
    _ = type_lines(answers + "rain 42\nrain 4000\n")
    expect type_lines("power 25\nrecall\nlength 12\nsave a.txt\n").exit_code == 0
    expect read_file("a.txt")
      == report.render(Entries { ..example_hop, power: 25, rain: 42, length: 12 })
  })
}

test "recall goes on from an opened report, and not from the hop before it" with scenarios {
  with_tool(() => {
    _ = type_lines(answers + "save a.txt\nlength 30\nopen a.txt\npower 25\n")
    _ = type_lines("recall\nsave b.txt\n")
    expect read_file("b.txt") == report.render(Entries { ..example_hop, power: 25 })
  })
}

test "recall brings diversity back only to an empty worksheet, as it last stood" with scenarios {
  with_tool(() => {
    diverse = Entries { ..long_hop, spacing: 12 }
    _ = type_lines(long_answers + "spacing 12\n")
    expect type_lines("recall\npower 35\n").stdout.contains(shown(diverse))
    expect type_lines("recall\n").stdout.ends_with(shown(Entries { ..diverse, power: 35 }))
    expect type_lines("power 30\nrecall\nspacing 10\n").stdout.contains(shown(long_hop))
    _ = type_lines(answers)
    expect type_lines("recall\n").stdout.ends_with(shown(example_hop))
  })
}

test "recall leaves the last worksheet's blanks, and a second one fills them" with scenarios {
  with_tool(() => {
    _ = type_lines(long_answers + "power 35\n")
    _ = type_lines("spacing 12\n")
    printed = type_lines("recall\nrecall\n").stdout
    expect printed.ends_with(
      "{Entries { spacing: 12 }.render()}\n{recall_again}Transmit power (dBm)?\n"
        + shown(Entries { ..long_hop, power: 35, spacing: 12 })
    )
    expect printed.contains("MEETS the 99.999 % target, with 165 s a year to spare.")
  })
}

test "a recall is a change, and an empty last worksheet gives the last values" with scenarios {
  with_tool(() => {
    _ = type_lines(long_answers + "spacing 12\n")
    for lines in ["power 33\nrecall\n", "spacing off\n"] {
      _ = type_lines(lines)
      expect type_lines("recall\n").stdout.ends_with(shown(Entries { ..long_hop, power: 33 }))
    }
  })
}

test "recall finds the diversity that was last turned off or opened" with scenarios {
  with_tool(() => {
    _ = type_lines(long_answers + "save plain\nspacing 12\nsave div\nseparation 30\n")
    (lines, left) = each(
      ("recall\nspacing off\n", Entries { ..long_hop, separation: 30 }),
      ("div-gain off\n", long_hop),
      ("div-gain off\nrecall\n", Entries { ..long_hop, spacing: 12, separation: 30 }),
      ("div-gain 36\nrecall\n", Entries { ..long_hop, div_gain: 36 }),
      ("open plain\n", long_hop),
      ("open div\n", Entries { ..long_hop, spacing: 12 }),
      ("spacing 0\n", Entries { ..long_hop, spacing: 12, separation: 30 }),
    )
    _ = type_lines(lines)
    expect type_lines("recall\n").stdout.ends_with(shown(left))
  })
}

test "after two windows, recall goes on from the one that was changed last" with scenarios {
  with_tool(() => {
    wet_hop = Entries { ..example_hop, rain: 42 }
    (last_lines, next_lines, recalled, verdict) = each(
      ("rain 42\n", "", Entries { ..wet_hop, spacing: 12 }, "with 546 s a year to spare"),
      ("rain 42\n", "power 21\n", Entries { ..wet_hop, power: 21 }, "MEETS"),
      ("", "", Entries { ..long_hop, power: 35 }, "MISSES the 99.999 % target, by 6,472 s"),
    )
    first = start_without_editor()
    type_into(first, answers + "spacing 12\n")
    _ = type_lines(long_answers + "power 35\n")
    type_into(first, last_lines + "quit\n")

    printed = type_lines(next_lines + "recall\n").stdout
    expect printed.ends_with(shown(recalled)) and printed.contains(verdict)
  })
}

test "of sessions that run at once, the last to make a change has its worksheet recalled"
    with scenarios {
  with_tool(() => {
    (first, second) = (start_command(""), start_command(""))
    first.type_text(long_answers + "spacing 12\n")
    wait_for(1s, () => first.stdout().contains("14.53"))
    second.type_text("separation 30\n")
    wait_for(1s, () => second.stdout().contains("30.00 MHz"))
    expect type_lines("recall\nrecall\n").stdout
      .ends_with(shown(Entries { ..long_hop, separation: 30 }))

    first.type_text("power 35\nquit\n")
    expect first.wait_for_exit(1s) == 0
    second.type_text("quit\n")
    expect second.wait_for_exit(1s) == 0
    expect type_lines("recall\n").stdout
      .ends_with(shown(Entries { ..long_hop, spacing: 12, power: 35 }))
  })
}

test "a session recalls the hop from when it began, which is then the last worksheet"
    with scenarios {
  with_tool(() => {
    _ = type_lines(long_answers + "spacing 12\n")
    app = start_command("")
    wait_for(1s, () => app.stdout().contains("Type recall"))
    _ = type_lines(answers)

    app.type_text("recall\nquit\n")
    expect app.wait_for_exit(1s) == 0 and app.stdout().contains("14.53")
    expect type_lines("recall\n").stdout.ends_with(shown(Entries { ..long_hop, spacing: 12 }))
  })
}

test "sessions that run at once all have their entries kept" with scenarios {
  with_tool(() => {
    first = start_command("", piped_input: copy "power 1\nrain 2\n".bytes)
    second = start_command("", piped_input: copy "length 3\ntarget 4\n".bytes)
    expect first.wait_for_exit(1m) == 0 and second.wait_for_exit(1m) == 0
    expect type_lines("recall\nrecall\n").stdout
      .contains(Entries { power: 1, rain: 2, length: 3, target: 4 }.render())
  })
}
