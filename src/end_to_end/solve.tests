// The solve command.
import server/scenarios { read_file, start_command, wait_for }
import ../examples { long_hop }
import ../report
import ../results
import ./harness { answers, history_file, long_answers, shown, type_lines, with_tool }
import ./terminals { paste, press, start_in_editor }

const long_solution = """
  The hop would meet the 99.999 % target at 48.50 dBm.
  Note: the rain outage is extrapolated, since its model stops at 315 s a year.

  """

test "solve prints its answer and the notes, whatever power is entered" with scenarios {
  with_tool(() => {
    lines = long_answers + each("", "power 60\n", "power -200\n")
    before = type_lines(lines).stdout
    run = type_lines(lines + "solve\n")
    expect run.exit_code == 0 and run.stderr == ""
    expect run.stdout.replace("Type recall to go on where you left off.\n", "")
      == before + long_solution
  })
}

test "solve changes no entry, for this session or the next" with scenarios {
  with_tool(() => {
    app = start_command("")
    app.type_text(long_answers)
    wait_for(1s, () => app.stdout().contains("MISSES"))
    kept = read_file(history_file)

    app.type_text("solve\nshow\nquit\n")
    expect app.wait_for_exit(1s) == 0
    expect app.stdout().ends_with(long_solution + shown(long_hop))
    expect read_file(history_file) == kept
    expect type_lines("recall\n").stdout.ends_with(shown(long_hop))
  })
}

test "solve never says that a hop would meet a target that it then misses" with scenarios {
  with_tool(() => {
    // This hop needs 48.10 dBm, so the nearest half decibel is too little.
    run = type_lines(long_answers + "threshold -70.25\npower 48\nsolve\npower 48.5\n")
    expect run.stdout.contains("MISSES the 99.999 % target, by 7 s a year.\n")
    expect run.stdout.contains(long_solution)
    expect run.stdout.contains("MEETS the 99.999 % target, with 27 s a year to spare.\n")
  })
}

test "solve counts a second channel, and the half decibel below its answer misses" with scenarios {
  with_tool(() => {
    lines = long_answers + "separation 60\nsolve\n"
    expect type_lines(lines).stdout.ends_with("""
      The hop would meet the 99.999 % target at 38.50 dBm.
      Note: the rain outage is extrapolated, since its model stops at 315 s a year.

      """)

    (power, verdict) = each(
      ("38.5", "MEETS the 99.999 % target, with 63 s a year to spare."),
      ("38", "MISSES the 99.999 % target, by 2 s a year."),
    )
    printed = type_lines(lines + "power {power}\n").stdout
    expect printed.lines().last_where(line => line.contains("% target")) == verdict
  })
}

test "a script goes on after solve finds that no power will do" with scenarios {
  with_tool(() => {
    (lines, target) = each(("target 100\n", "100"), ("frequency 60\nlength 20\n", "99.995"))
    run = type_lines(answers + lines + "solve\npower 21\n")
    expect run.exit_code == 0 and run.stderr == ""
    expect run.stdout.contains(
      "\n\nNo power up to 200 dBm would meet the {target} % target.\nTransmit power: 21.00 dBm"
    )
  })
}

test "solve is refused on an unfinished worksheet, or with anything after it" with scenarios {
  with_tool(() => {
    (lines, refusal, line_number) = each(
      (
        answers.trim_suffix("1\n99.995\n") + "solve\n",
        "the worksheet isn't finished. It still needs roughness, target",
        11,
      ),
      (
        "tx-gain 38.5\nrx-gain 42\ntx-feeder 0.5\nrx-feeder 0.75\nbranching 1.5\nfrequency 18\n"
          + "length 10\nthreshold -75\nrain 32\nroughness 1\ntarget 99.995\nsolve\n",
        "the worksheet isn't finished. It still needs power",
        12,
      ),
      (answers + "solve 3\n", "\"solve 3\" isn't an entry or a command. Type help for a list", 13),
    )
    run = type_lines(lines + "power 21\n")
    expect run.stderr == "hop: {refusal}\nhop: stopped at line {line_number}\n"
    expect run.exit_code == 1 and not run.stdout.contains("would meet")
  })
}

test "solve leaves a saved worksheet saved, and isn't in its report" with scenarios {
  with_tool(() => {
    app = start_in_editor()
    press(app, paste(long_answers + "save a.txt\n"), "Saved a.txt.\nhop>")
    press(app, "solve\r", "{long_solution}hop>")
    press(app, "open a.txt\r", "{results.render(long_hop)}\nhop>")
    press(app, "solve\rsave b.txt\r", "Saved b.txt.\nhop>")
    expect read_file(each("a.txt", "b.txt")) == report.render(long_hop)
  })
}
