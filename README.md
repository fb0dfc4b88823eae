# Hop Budget Worksheet

`hop` is a line-by-line worksheet for a point-to-point microwave hop. After each change it reprints the received level, the fade margin, and the yearly outage from rain and from multipath, set against the route's availability target.

## Running it
Build it with `stet build`, and run `tmp/main`. It asks for twelve entries in turn, and prints each figure as soon as it has the entries for it.

| Type | To |
|-|-|
| `23` or `23 dBm` | answer the question |
| `power 23` | set or change any entry, at any time |
| `power` | edit an entry's present value |
| Up, Ctrl-R | step or search through earlier entries, from any session |
| `recall` | fill the blank entries with the values last used in earlier sessions |
| `show` | print the entries and the results |
| `save ridge.txt` | save the finished worksheet as a plain report, in the working folder or below it. It asks before overwriting |
| `open ridge.txt` | replace the entries with those of a saved report |
| `help` | list the entries, with their units and ranges |
| `quit`, Ctrl-D | leave |

It also reads from a pipe. This is a 10 km hop at 18 GHz:

    printf '%s\n' 20 38.5 42 0.5 0.75 1.5 18 10 -75 32 1 99.995 'save ridge.txt' | tmp/main

Its last results are:

    Path loss           137.55  dB
    Received level      -39.80  dBm
    Fade margin          35.20  dB
    Rain outage            379  s a year  (6.3 minutes)
    Multipath outage        26  s a year
    Combined outage        405  s a year  (6.8 minutes)
    Allowed outage       1,576  s a year  (26.3 minutes)
    Availability      99.99871  %
    MEETS the 99.995 % target, with 1,171 s a year to spare.

Path loss is the free-space loss. Rain follows ITU-R P.838-3 and P.530-17, and multipath follows Barnett-Vigants. NOTES.md lists what those assume. Entries are kept for later sessions in `hop/history`, under `$XDG_STATE_HOME` or else `~/.local/state`.

## What is proved, and what is tested
Proved, for all entries:
- The received level is the transmit power plus the gains, minus the losses and the path loss, in exact hundredths of a decibel.
- Changing the transmit power changes the fade margin by exactly as much.
- The combined outage is at least the larger part, at most the sum of the parts, and at most a year. More of either part never lowers it.
- A hop meets its target just when its combined outage leaves it up for that share of the year. A hop with no fade margin meets no target above 0 %.
- Setting one entry changes no other, and a refused command changes none.
- A file is overwritten only after the overwrite question has come back as yes, and a save succeeds only if a file was written.

Only tested:
- The formulas for path loss, rain and multipath, against worked values, and that more power never adds outage.
- Reading what is typed, including that yes, and printing the figures.
- That reports and the history give back the values that were entered, even if the file was cut short, and that a crash during a save leaves the old report or the new one.
- The line editor.

Checked at run time: each entry's range, and that each formula's answer is a number in its range.
