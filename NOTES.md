# Notes

## Rules that must always hold
1. The path loss is exactly the sum of the two rows above it. The received level is the transmit power plus the gains, minus the losses and all of that path loss, to the hundredth of a decibel.
2. Raising the transmit power by some amount raises the fade margin by exactly that amount, and never adds outage, with or without diversity.
3. No second of outage is counted twice or lost. With or without diversity, the combined outage is never less than the larger of the printed rain and multipath outages, never more than their sum, and never more than a year.
4. A hop is never said to meet a target that its outage misses.
5. Diversity never adds outage, never divides the multipath outage by more than 200, and never changes the received level, the fade margin or the rain outage.
6. The answer of `solve` doesn't depend on the power that is entered at the time. `solve` changes no entry, nothing that `recall` brings back, and nothing about whether the entries are unsaved.
7. Changing one entry changes no other, and a refused line changes nothing.
8. A piped or pasted answer never lands in another entry because the line before it was refused or blank.
9. A saved file is never overwritten unless I said yes.
10. At a terminal, `open` replaces my entries without a yes only if the report that I last saved or opened still holds them.
11. An entry that I recall, or open from a report, has exactly the value that I entered, and a hop that I open has exactly the diversity that it had when I saved it.
12. On an empty worksheet, `recall` brings back the last worksheet, if that had any entry, with nothing from another hop.

## Other rules

### Entries
- No entry has a default.
- A value with too many decimal places, outside the range that `help` gives, or in another unit is refused, and never rounded or converted.
- `show` and the report list the diversity entries that are on after the twelve, in the order `spacing`, `div-gain`, `separation`.
- Turning a diversity entry off reprints the results, even if it was off already. While one is being edited, `off` by itself does the same.
- When an entry is being edited, Ctrl-C or a blank line leaves it as it was.

### Figures
- The free-space loss and the air absorption are each rounded to the nearest hundredth of a decibel, and nothing else in the budget of decibels is rounded.
- The air absorption is the length in km times the sum of oxygen and water, where f is in GHz:
  - Oxygen, up to and including 57: `(0.00719 + 6.09/(f²+0.227) + 4.81/((f-57)²+1.5)) × f²/1000`
  - Oxygen, above 57 and below 63: `14.9`
  - Oxygen, from 63: `(0.000000379×f + 0.265/((f-63)²+1.59) + 0.028/((f-118)²+1.47)) × (f+198)²/1000`
  - Water: `(0.06575 + 3.6/((f-22.2)²+8.5) + 10.6/((f-183.3)²+9) + 8.9/((f-325.4)²+26.3)) × f² × 0.00075`
- The rain rate is the one that is exceeded for 0.01 % of the year. Polarization is horizontal, which rain fades more, and P.530's C0 takes (log10(f/10))^0.8.
- Below 0.001 % of the year, where P.530's rain curve ends, the rain outage follows the curve's tangent. That errs toward more outage.
- The roughness is Barnett-Vigants' terrain factor: 4 for water or very smooth ground, 1 for average ground and 0.25 for mountains. Its climate factor is 0.25, for a temperate inland path.
- The diversity improvement is the sum of these parts, kept between 1 and 200 and rounded to the nearest hundredth, with a tie going up. Here f is in GHz, d is in km and M is the fade margin.
  - With a spacing: `0.0012 × f × spacing² × 10^((M + div-gain - rx-gain)/10) / d`
  - With a separation: `0.08 × separation × 10^(M/10) / (f² × d)`
- With a spacing or a separation, "Unprotected multipath" and "Diversity improvement" come just above the multipath outage. The report's Method then says that diversity is by Vigants and doesn't help against rain.
- Rain and multipath are independent: the combined outage is their sum, less the time in which both would happen at once.
- A year is 365 days. Outages are rounded up to whole seconds.
- A hop has no fade margin if its margin is zero or less.

### Notes after the results
- When the two antenna gains add up to more than the printed free-space loss, the first note says that the path is too short. It waits only for those gains and that loss.
- A note also follows the results when the margin is under 15 dB, and when the rain outage is beyond its model: over 100 GHz, over 60 km, or outside 0.001 % to 1 % of the year. Each waits for the figure that it is about, and only one of the rain model's limits is named. A rain rate of 0 gets no note about rain, and a hop with no margin gets a note that says so in place of those about its outages.
- The notes about diversity come last. With its two rows and a fade margin above zero, one says that the improvement is extrapolated over 11 GHz, or else over a spacing of 15 m. Whenever `div-gain` is on and `spacing` is off, one says that it has no effect.
- The notes that `solve` prints have no blank line after them. If no power from -200 to 200 dBm will do, it prints one line with no notes, and that isn't a refusal.

### Terminals, pastes and pipes
- The line editor needs a terminal for both input and output. Otherwise, as in `hop | tee log`, the questions are plain lines of the output, and Ctrl-C ends the program.
- Without the line editor, the line after a question from `save` or `open` answers it. A line that isn't yes or no counts as no, and is then carried out as usual.
- At a terminal, the lines of a paste are carried out in turn. If one is refused, the rest are skipped, and the worksheet says so. Lines that are joined with Alt-Enter count as a paste.
- Input that isn't from a terminal counts as a pipe. When a refused line ends such a run, standard error says `hop: stopped at line N`. Every line counts, from 1, even a blank one or the answer to a question. If an overwrite fails after a yes, N is the line of the `save`. A declined overwrite doesn't end the run.
- A line with only spaces is blank. A blank line that answered an overwrite question holds back the next value as any other does.
- The exit code is 1 if input that isn't from a terminal had a line refused or a save declined, 2 for a wrong argument or input that can't be read, 101 for output that can't be written, 141 for an output pipe that was closed, and otherwise 0.

### Reports
- A file's name is the rest of the line, with any spaces or quotes in it. A symbolic link is only opened if it stays inside the working folder.
- `save` only overwrites an ordinary file. It refuses anything else at once, with no question, and says if it is a folder, a symbolic link or a named pipe.
- Opening a report reads its entries, which have to be in its first 64 KB, and works the results out again. A diversity entry that it lacks is turned off. Its entries count as entered, for `recall`, Up and Ctrl-R.
- A diversity entry counts toward being unsaved as any other does, and recalled entries are unsaved too. Anything but yes to `open`'s question declines it, and skips the rest of a paste.
- Quitting doesn't ask about unsaved entries.

### The history
- Setting or turning off an entry, `open`, and a `recall` that isn't refused all count as changes to the worksheet, even if an entry was off already. A recall enters no value, so it leaves the last values entered, and what Up and Ctrl-R offer, as they were.
- A `recall` that would fill nothing is refused. After one that leaves blanks which a second would fill, the results are followed by `Type recall again to fill the blanks from earlier hops.`
- Up and Ctrl-R skip a line from an earlier session that repeats the one before it, unless the two were entered with different diversity.
- Sessions that run at once share the history, and each recalls it as it was when that session began.
- In a history from a version that didn't keep whole worksheets, the last worksheet is the last value of each of the twelve entries, with the diversity that was on at the last entry. Before there was diversity, it is off.
- A change that the history holds all of but its newline counts. One that was cut any shorter never does.
- If the history isn't an ordinary file, or can't be read or written, the worksheet warns once and works without it.
