# Hop Budget Worksheet

`hop` helps a radio engineer to plan a point-to-point microwave hop. You enter the radios, the antennas, the path and the climate, and it tells you whether the hop meets its availability target. After each change it reprints the received level, the fade margin, and the yearly outage from rain and from multipath, so you can try options and watch the budget respond.

> **The formulas' constants haven't been compared with the published recommendations,** and nor have the tests' reference values. Compare them before a real route depends on them.

## Working out a hop
Build the program with `stet build`, and run `tmp/main`. It asks for twelve entries in turn, and prints each figure as soon as it has the entries for it. You can also pipe the answers in. Run these two lines in the project's folder to work out a 10 km hop at 18 GHz:

    stet build
    printf '%s\n' 20 38.5 42 0.5 0.75 1.5 18 10 -75 32 1 99.995 | tmp/main

Its output ends with these results:

    Free-space loss     137.55  dB
    Air absorption        0.59  dB
    Path loss           138.14  dB
    Received level      -40.39  dBm
    Fade margin          34.61  dB
    Rain outage            408  s a year  (6.8 minutes)
    Multipath outage        30  s a year
    Combined outage        438  s a year  (7.3 minutes)
    Allowed outage       1,576  s a year  (26.3 minutes)
    Availability      99.99861  %
    MEETS the 99.995 % target, with 1,138 s a year to spare.

The twelve answers in that example are these, in order:

| Entry | Meaning | In the example |
|-|-|-|
| `power` | transmit power | 20 dBm |
| `tx-gain`, `rx-gain` | transmit and receive antenna gains | 38.5 and 42 dBi |
| `tx-feeder`, `rx-feeder` | transmit and receive feeder losses | 0.5 and 0.75 dB |
| `branching` | branching loss at both ends together | 1.5 dB |
| `frequency` | frequency | 18 GHz |
| `length` | path length | 10 km |
| `threshold` | receiver threshold | -75 dBm |
| `rain` | the climate's rain rate | 32 mm/h |
| `roughness` | terrain roughness factor | 1 |
| `target` | availability target | 99.995 % |

The path loss is the free-space loss plus the air absorption, which is an approximation for sea level, 15 °C and 7.5 g/m³ of water vapor. Rain follows ITU-R P.838-3 and P.530-17, multipath follows Barnett-Vigants, and diversity follows Vigants. NOTES.md lists what those assume.

## Trying options
You can type any of these at the worksheet.

| Type | To |
|-|-|
| `23` or `23 dBm` | answer the question |
| `power 23` | set or change any entry, at any time |
| `power` | edit an entry's present value |
| `spacing 12`, `spacing off` | set a diversity entry, or turn it off |
| `show` | print the entries and the results |
| `solve` | find the lowest power at which the hop meets its target |
| `save ridge.txt` | save the finished worksheet as a plain report |
| `open ridge.txt` | replace the entries with those of a saved report |
| `recall` | bring back the last worksheet, or fill the blanks from earlier hops |
| Up, Ctrl-R | step or search through earlier entries, from any session |
| `help`, `?` | list the entries, with their units and ranges |
| `quit`, Ctrl-D | leave |

**Diversity** cuts the multipath outage, but doesn't help against rain. Its three entries are never asked for, and each is off until you set it. `spacing` is the distance to a second receive antenna, from 0.5 to 30 m. `div-gain` is that antenna's gain, which otherwise counts as equal to `rx-gain`. `separation` is the distance to a second channel, from 1 to 500 MHz. With a spacing or a separation, the results also show the unprotected multipath outage, and the improvement that it is divided by.

**`solve`** finds the power that the hop needs, with every other entry as it stands, and changes no entry. This asks it about the hop above, shortened to 5 km:

    printf '%s\n' 20 38.5 42 0.5 0.75 1.5 18 10 -75 32 1 99.995 'length 5' solve | tmp/main

Its output ends with the answer. Any notes that the results would have at that power would follow it.

    The hop would meet the 99.995 % target at -5.00 dBm.

That hop needs -5.22 dBm. The answer is always rounded up to a half decibel, since the hop would miss its target at the one below, even where that is nearer.

**Reports** go in the working folder or below it, and `save` asks before it overwrites one. At a terminal, `open` asks before it replaces your entries, unless the report that you last saved or opened still holds them.

## The fine print
### Pipes and pastes
A pipe stops at the first line that is refused. In a pipe or a paste, a value that comes straight after a blank line needs its entry's name. Those rules keep an answer from landing in the wrong entry, but they have two limits:
- Only the line editor can tell a paste from typing, and only if the terminal marks it as one. So with `hop | tee log`, at a dumb terminal, or with `tmux paste-buffer` and no `-p`, pasted lines count as typed. A refused or blank one then still shifts the later answers, and a declined `open` doesn't skip them.
- A blank line holds back only the next line. Piping in `20`, a blank line, `rx-gain 42` and `0.5` takes 0.5 as the transmit gain, which is still being asked for.

### What `recall` brings back
The last worksheet is the one that was last changed in an earlier session, as it then stood. On a worksheet with no entries, `recall` brings it back exactly, with its diversity and with its blanks still blank. If your worksheet already has an entry, or the last one had none, `recall` fills the blanks among the twelve and leaves the diversity alone. Each blank takes its value from the last worksheet, or else the last value entered, so the result may mix hops.

### Where the history is kept
Worksheets are kept for later sessions in `hop/history`, under `$XDG_STATE_HOME`. If that is unset or empty, it's under `$LOCALAPPDATA`, on any system and not just Windows. If that is unset or empty too, it's under `~/.local/state`. A relative path counts from the working folder. A session only recalls from the place that its own variables choose.

## What is proved
The compiler proves these rules for all entries. They take the radio formulas' answers as given. That each of those is a number in its range is checked as the program runs, and it stops if one isn't. The proofs don't rule that out.

**The budget**
- The path loss is exactly the free-space loss plus the air absorption. The received level is the transmit power plus the gains, minus the losses and that whole path loss, in exact hundredths of a decibel. Changing the transmit power changes the fade margin by exactly as much.
- The combined outage is at least the larger part, at most the sum of the parts, and at most a year. More of either part never lowers it.
- A hop meets its target just when its combined outage leaves it up for that share of the year. The allowed outage is the most that meets the target, and the seconds to spare or missed by are counted from it. The availability is rounded down.
- A hop with no fade margin is down all year from each cause, and meets no target above 0 %.
- Each figure is in the row that has its label, and the verdict's line says MEETS or MISSES as the verdict does.
- Each note applies just where NOTES.md says that it does. A hop that would receive more power than it sent always has the note that its path is too short, ahead of any other.

**Diversity**
- Diversity never changes the received level, the fade margin or the rain outage. It never adds to the multipath or the combined outage, and never divides the multipath outage by more than 200.
- The unprotected multipath outage is that of the same hop without diversity. With a spacing or a separation, the multipath outage is that divided by the improvement, rounded up. With no fade margin, the improvement is 1.00.
- Less unprotected outage, or a larger improvement, never adds multipath outage.

**The power that a hop needs**
- The power that `solve` finds is a whole number of half decibels, and the hop meets its target at it. It doesn't depend on the power that is entered.
- `solve` checks each half decibel from -200 to 200 dBm, and gives the lowest that passes its check, if any does.
- `solve` changes no entry, nothing that `recall` brings back, and nothing about whether the entries are unsaved. It answers just when the worksheet has its twelve needed entries.

**A typed line**
- A line that sets an entry or turns it off changes only the entry that it names. A value with no name changes only the entry that is being asked for.
- `recall` changes no entry that has been made, and changes the diversity only on a worksheet with no entries. `open` replaces all the entries with those that it read. No other command changes any.
- A line such as `power 23` is taken just when its number is in range and needs no rounding, and the entry then has exactly that value. A line such as `spacing off` always turns a diversity entry off, and no other entry can be turned off that way.
- A refused line changes no entry, and adds nothing to the history file. If it was part of a paste, the rest of that paste is dropped. If the input isn't a terminal, no later line is carried out, unless it was a save that you declined.
- Once a blank line has been noticed in a pipe or a paste, a number with no name is refused straight after it, and `off` by itself turns nothing off there.

**Saving and recalling**
- A file is overwritten only after a question that names it has been answered y or yes. At a terminal, that relies on the prompt library's answer. The question is never asked about a name that has just been seen to be a folder, a link, a pipe or anything else but an ordinary file.
- At a terminal, `open` replaces unsaved entries only after a yes. Entries that aren't all blank are unsaved unless they equal those last saved or opened in this session, and `open` has just read them from that report again. It asks at no other time, and never about a report that it can't read. If you decline, no entry changes and nothing is added to the history file.
- A save succeeds only if the worksheet has its twelve needed entries and a file was written. The report is made from the present entries.
- On a worksheet with no entries, `recall` gives exactly the last worksheet that was read from the history, if that had any entry. Otherwise each blank among the twelve takes its value from that worksheet, or else the last value that was read.
- After every change, the whole worksheet is handed to the history as it then stands.
- The number that is shown for an entry, and the words that the history keeps for it, read back as the same value.

## What is only tested
- **The radio formulas are only tested.** Those are the free-space loss, the air absorption, the rain and multipath outages, and the diversity improvement. So is the rule that more power never adds outage. The tests use worked values, the corners of the entries' ranges, and a separate plain model, which shares the assumptions that NOTES.md lists.
- **Part of `solve` is only tested.** Tests check that it never turns down a power that meets the target, and that wherever some power would do, its answer is less than half a decibel above the lowest.
- **Printing is mostly only tested.** Tests check that the results are printed after each change, and that `solve` prints its power and its notes. They also check the layout of the rows, the order of the notes after the first, and the wording of the results and the refusals.
- **Reading your input is partly only tested.** Tests cover the line editor and the choice of the next question. They check that the program tells a terminal from other input and a paste from typing, notices a blank line, and counts lines. They also check how it reads the word `solve`, and a value that has a unit, no name, capitals or extra spaces. Whole sessions are compared with a plain model.
- **A report's contents are only tested.** Tests check that a valid save succeeds and goes to the file that was named, that the report shows the entries and their results correctly, and that it opens with the values and the diversity that were saved.
- **Writing and reading the history are only tested.** Tests check that each worksheet is written, and that a later session reads the last one and the last values, even with two windows open. They also check what Up and Ctrl-R offer, and that `recall` says when to type it again.
- **Surviving a crash is only tested.** Tests check that a crash or a failing disk leaves the old report or the new one, and that a report or a history that was cut short gives no wrong value. A change that was cut short has to count for every later session or for none.

`stet prove --thorough` runs the proofs, and `stet test --thorough --scripts` runs the tests. Each module's tests are beside it in src/, those of whole sessions are in src/end_to_end/, and the scripts in test/ try the built program.
