// The line editor, and terminals that can't have it.
import server/scenarios { start_command }
import ./harness { answers, long_answers, type_lines, with_environment, with_tool }
import ./terminals { backspace, control_c, control_d, control_r, press, screen, start_in_editor }
import ./terminals { start_without_editor, type_into, up }

test "Up recalls an answer under its entry's name, in this session or a later one" with scenarios {
  with_tool(() => {
    first = start_in_editor()
    press(first, "20\r", "Transmit antenna gain (dBi)>")
    press(first, up, "(dBi)> power 20")
    first.signal(:kill)

    second = start_in_editor()
    press(second, up, "(dBm)> power 20.00")
    press(second, "{backspace}5\r", "Transmit power: 20.05 dBm\nTransmit antenna gain (dBi)>")
    second.type_text(control_d)
    expect second.wait_for_exit(1s) == 0
  })
}

test "Up skips a repeated line, unless its diversity was different" with scenarios {
  with_tool(() => {
    (sessions, offered) = each<(List<Text>, List<Text>)>(
      (["rain 42\npower 35\npower 35\n"], ["power 35.00", "rain 42.00"]),
      (
        ["rain 42\nspacing 12\npower 35\n", "power 35\n"],
        ["power 35.00", "power 35.00", "spacing 12.00", "rain 42.00"],
      ),
    )
    for lines in sessions { _ = type_lines(lines) }

    app = start_in_editor()
    for line in offered {
      // A line may be on the screen already, so this can't just wait until it shows.
      type_into(app, up)
      expect screen(app).trim().ends_with("(dBm)> {line}")
    }
  })
}

test "Ctrl-R searches back through the entries of earlier sessions" with scenarios {
  with_tool(() => {
    _ = type_lines(answers)
    _ = type_lines(long_answers)

    app = start_in_editor()
    search_line = "(search) leng".pad_start(35)
    press(app, "{control_r}leng", "> length 50.000\n{search_line}")
    press(app, control_r, "> length 10.000\n{search_line}")
    press(app, "\r", "Path length: 10.000 km\nTransmit power (dBm)>")
  })
}

test "an entry's name brings up its value to edit, and Ctrl-C leaves it alone" with scenarios {
  with_tool(() => {
    app = start_in_editor()
    press(app, "20\r", "(dBi)>")
    press(app, "power\r", "Transmit power (dBm)> 20.00")
    press(app, "{backspace}7{control_c}", "(dBi)>")
    press(app, "power\r", "Transmit power (dBm)> 20.00")
    press(app, "{backspace}5\r", "20.05 dBm (was 20.00)\nTransmit antenna gain (dBi)>")
  })
}

test "a terminal that can't run the editor gets plain lines" with scenarios {
  with_environment(["XDG_STATE_HOME=state", "TERM=dumb"], () => {
    app = start_command("", has_terminal: true)
    app.type_text("20\rquit\r")
    expect app.wait_for_exit(1s) == 0
    expect app.stdout().contains("Transmit power: 20.00 dBm")
  })
}

// The editor holds the terminal in raw mode, where the lines that tee prints come out as stairs.
test "at a terminal, output that is piped on gets plain lines, questions and all" with scenarios {
  with_tool(() => {
    app = start_without_editor()
    app.type_text("20\rquit\r")
    expect app.wait_for_exit(1s) == 0
    expect not app.terminal_output().has('\u{1b}')
    expect app.stdout()
      .ends_with("Transmit power (dBm)?\nTransmit power: 20.00 dBm\nTransmit antenna gain (dBi)?\n")
  })
}
