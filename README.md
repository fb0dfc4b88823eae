# Hop Budget Worksheet

`hop` is a line-by-line worksheet for a point-to-point microwave hop. After each change it reprints the received level, the fade margin, and the yearly outage from rain and from multipath, set against the route's availability target.

## Running it
Build it with `stet build`, and run `tmp/main`. It asks for twelve entries in turn, and prints each figure as soon as it has the entries for it.

| Type | To |
|-|-|
| `23` or `23 dBm` | answer the question |
| `power 23` | set or change any entry, at any time |
| `power` | edit an entry's present value |
| `spacing 12`, `spacing off` | set a diversity entry, or turn it off |
| Up, Ctrl-R | step or search through earlier entries, from any session |
| `recall` | on a worksheet with no entries, bring back the last worksheet. On any other, fill the blanks from earlier hops |
| `show` | print the entries and the results |
| `solve` | find the lowest power at which the hop meets its target, rounded up to a half decibel, and print the notes that it would have there. It changes no entry |
| `save ridge.txt` | save the finished worksheet as a plain report, in the working folder or below it. It asks before overwriting |
| `open ridge.txt` | replace the entries with those of a saved report. At a terminal, it asks before replacing any, unless the report that you last saved or opened still holds them |
| `help` | list the entries, with their units and ranges |
| `quit`, Ctrl-D | leave |

It also reads from a pipe, where it stops at the first line that it refuses. There, and in a paste, a value that comes straight after a blank line needs its entry's name. This is a 10 km hop at 18 GHz:

    printf '%s\n' 20 38.5 42 0.5 0.75 1.5 18 10 -75 32 1 99.995 'save ridge.txt' | tmp/main

Its last results are:

    Free-space loss     137.55  dB
    Air absorption        0.59  dB
    Path loss           138.14  dB
    Received level      -40.39  dBm
    Fade margin          34.61  dB
    Rain outage            408  s a year  (6.8 minutes)
    Multipath outage        30  s a year
    Combined outage        438  s a year  (7.3 minutes)
    Allowed outage       1,576  s a year  (26.3 minutes)
    Availability      99.99861  %
    MEETS the 99.995 % target, with 1,138 s a year to spare.

Three more entries describe diversity. They are never asked for, and each is off until you set it:

| Entry | Is |
|-|-|
| `spacing` | the distance to a second receive antenna, from 0.5 to 30 m |
| `div-gain` | that antenna's gain, which otherwise counts as equal to `rx-gain` |
| `separation` | the distance to a second channel, from 1 to 500 MHz |

With a spacing or a separation, the results also show the unprotected multipath outage, and the improvement that it is divided by. Diversity doesn't help against rain.

`solve` asks what power the hop needs, with every other entry as it stands. For the hop above with `length 5`, it prints:

    The hop would meet the 99.995 % target at -5.00 dBm.

That hop needs -5.22 dBm. The answer is always rounded up, since the hop would miss its target at the half decibel below, even where that is nearer.

The last worksheet is the one that was last changed in an earlier session, as it then stood. `recall` brings it back exactly, with its diversity and with its blanks still blank. If your worksheet already has an entry, or the last one had none, `recall` fills the blanks among the twelve and leaves the diversity alone. Each blank takes its value from the last worksheet, or else the last value entered, so the result may mix hops.

The guard against misplaced answers has two limits:
- Only the line editor can tell a paste from typing, and only if the terminal marks it as one. So with `hop | tee log`, at a dumb terminal, or with `tmux paste-buffer` and no `-p`, pasted lines count as typed: a refused or blank one still shifts the later answers, and a declined `open` doesn't skip them.
- A blank line holds back only the next line. Piping in `20`, a blank line, `rx-gain 42` and `0.5` takes 0.5 as the transmit gain, which is still being asked for.

Path loss is the free-space loss plus the air absorption. The absorption is an approximation for sea level, 15 °C and 7.5 g/m³ of water vapor. Rain follows ITU-R P.838-3 and P.530-17, multipath follows Barnett-Vigants, and diversity follows Vigants. NOTES.md lists what those assume. **The constants haven't been compared with the recommendations,** and nor have the tests' reference values. Compare them before a real route depends on them.

Worksheets are kept for later sessions in `hop/history`, under `$XDG_STATE_HOME`. If that is unset or empty, it's under `$LOCALAPPDATA`, on any system and not just Windows. If that is unset or empty too, it's under `~/.local/state`. A session only recalls from the place that its own variables choose.

## What is proved, and what is tested
These rules are proved for all entries, apart from what is marked as only tested.

The radio formulas themselves are only tested: the free-space loss, the air absorption, the rain and multipath outages, and the diversity improvement. So is the rule that more power never adds outage. The tests use worked values and a separate plain model, which shares the assumptions that NOTES.md lists.

**The budget**
- The path loss is exactly the free-space loss plus the air absorption. The received level is the transmit power plus the gains, minus the losses and that whole path loss, in exact hundredths of a decibel. Changing the transmit power changes the fade margin by exactly as much.
- The combined outage is at least the larger part, at most the sum of the parts, and at most a year. More of either part never lowers it.
- A hop meets its target just when its combined outage leaves it up for that share of the year. The allowed outage is the most that meets the target, and the seconds to spare or missed by are counted from it. The availability is rounded down.
- A hop with no fade margin is down all year from each cause, and meets no target above 0 %.

**Diversity**
- It never changes the received level, the fade margin or the rain outage. It never adds to the multipath or the combined outage, and never divides the multipath outage by more than 200.
- The unprotected multipath outage is that of the same hop without diversity. With a spacing or a separation, the multipath outage is that divided by the improvement, rounded up. With no fade margin, the improvement is 1.00.
- Less unprotected outage, or a larger improvement, never adds multipath outage.

**The power that a hop needs**
- The power that `solve` finds is a whole number of half decibels, and the hop meets its target at it. It doesn't depend on the power that is entered.
- `solve` checks each half decibel from -200 to 200 dBm, and gives the lowest that passes, if any does. That its check never turns down a power that meets the target is only tested.
- `solve` changes no entry, nothing that `recall` brings back, and nothing about whether the entries are unsaved. It answers just when the worksheet has its twelve needed entries.
- Only tested: reading the word `solve`, printing the power and its notes, and that wherever some power would do, the answer is less than half a decibel above the lowest.

**The results**
- Each figure is in the row that has its label, and the verdict's line says MEETS or MISSES as the verdict does.
- Each note applies just where NOTES.md says that it does. A hop that would receive more power than it sent always has the note that its path is too short, ahead of any other.
- Only tested: laying out those rows, the order of the other notes, the rest of the wording, and printing the results after each change.

**A typed line**
- A line that sets an entry or turns it off changes only the entry that it names. A value with no name changes only the entry that is being asked for.
- `recall` changes no entry that has been made, and changes the diversity only on a worksheet with no entries. `open` replaces all the entries with those that it read. No other command changes any.
- A line such as `power 23` is taken just when its number is in range and needs no rounding, and the entry then has exactly that value. A line such as `spacing off` always turns a diversity entry off, and no other entry can be turned off that way.
- A refused line changes no entry, and adds nothing to the history file. If it was part of a paste, the rest of that paste is dropped. If the input isn't a terminal, no later line is carried out, unless it was a save that you declined.
- In a pipe or a paste, a number with no name is refused straight after a blank line, and `off` by itself turns nothing off there. Noticing the blank line is only tested.
- Only tested: choosing the next question, the line editor, telling a terminal from other input and a paste from typing, counting lines, taking the unit off a value, and reading a value that has no name, or has capitals or extra spaces. Whole sessions are compared with a plain model.

**Saving and recalling**
- A file is overwritten only after a question that names it has been answered y or yes. At a terminal, that relies on the prompt library's answer.
- That question is never asked about a name that has just been seen to be a folder, a link, a pipe or anything else but an ordinary file. The wording of the refusal is only tested.
- At a terminal, `open` replaces unsaved entries only after a yes. Entries that aren't all blank are unsaved unless they equal those last saved or opened in this session, and `open` has just read them from that report again. It asks at no other time, and never about a report that it can't read. If you decline, no entry changes and nothing is added to the history file.
- A save succeeds only if the worksheet has its twelve needed entries and a file was written. The report is made from the present entries, but that it shows them and their results correctly is only tested.
- On a worksheet with no entries, `recall` gives exactly the last worksheet that was read from the history, if that had any entry. Otherwise each blank among the twelve takes its value from that worksheet, or else the last value that was read.
- After every change, the whole worksheet is handed to the history as it then stands.
- The number that is shown for an entry, and the line that the history keeps for it, read back as the same value.
- Only tested:
  - A valid save succeeds, and goes to the file that was named.
  - A report opens with the values and the diversity that were saved.
  - Each worksheet is written to the history, and a later session reads the last one and the last values from it, even with two windows open. `recall` says when to type it again.
  - A report or a history that was cut short gives no wrong value, and a change that was cut short counts for every later session or for none.
  - A crash or a failing disk leaves the old report or the new one.

**Checked at run time:** that each formula's answer is a number in its range. The program stops if it isn't, and the proofs don't rule that out. Tests try the corners of the entries' ranges.
