# Notes

## Open questions
None.

## Rules that must always hold
1. The path loss is exactly the sum of the two rows above it. The received level is the transmit power plus the gains, minus the losses and all of that path loss, to the hundredth of a decibel.
2. Raising the transmit power by some amount raises the fade margin by exactly that amount.
3. No second of outage is counted twice or lost: the combined outage is never less than the larger part, never more than the sum of the parts, and never more than a year.
4. A hop is never said to meet a target that its outage misses.
5. Changing one entry changes no other, and a refused line changes nothing.
6. A saved file is never overwritten unless I said yes.
7. An entry that I recall, or open from a report, has exactly the value that I entered.
8. A piped or pasted answer never lands in another entry because the line before it was refused or blank.
9. At a terminal, `open` replaces my entries without a yes only if the report that I last saved or opened still holds them.
10. Diversity never adds outage, never divides the multipath outage by more than 200, and never changes the received level, the fade margin or the rain outage.
11. With or without diversity, more transmit power never adds outage, and rule 3 holds of the printed rain and multipath outages.
12. A hop that I open has exactly the diversity that it had when I saved it. On an empty worksheet, `recall` brings back the last worksheet, if that had any entry, with nothing from another hop.
13. `solve` changes no entry, nothing that `recall` brings back, and nothing about whether the entries are unsaved.
14. The answer of `solve` doesn't depend on the power that is entered at the time.

## Other rules
- No entry has a default, and a worksheet can't be saved or solved until it has the twelve that are asked for, even the power.
- The three diversity entries are `spacing`, `div-gain` and `separation`. Each is off until it is set, and `show` and the report list those that are on, in that order, after the twelve. Only these three take `off`, which reprints the results even if the entry was off already. While one is being edited, `off` by itself does the same.
- A value with too many decimal places, outside the range that `help` gives, or in another unit is refused, and never rounded or converted.
- The free-space loss and the air absorption are each rounded to the nearest hundredth of a decibel, and nothing else in the budget of decibels is rounded.
- The air absorption is the length in km times the sum of oxygen and water, where f is in GHz:
  - Oxygen, up to and including 57: `(0.00719 + 6.09/(f²+0.227) + 4.81/((f-57)²+1.5)) × f²/1000`
  - Oxygen, above 57 and below 63: `14.9`
  - Oxygen, from 63: `(0.000000379×f + 0.265/((f-63)²+1.59) + 0.028/((f-118)²+1.47)) × (f+198)²/1000`
  - Water: `(0.06575 + 3.6/((f-22.2)²+8.5) + 10.6/((f-183.3)²+9) + 8.9/((f-325.4)²+26.3)) × f² × 0.00075`
- The rain rate is the one that is exceeded for 0.01 % of the year. Polarization is horizontal, which rain fades more, and P.530's C0 takes (log10(f/10))^0.8.
- The roughness is Barnett-Vigants' terrain factor: 4 for water or very smooth ground, 1 for average ground and 0.25 for mountains. Its climate factor is 0.25, for a temperate inland path.
- The diversity improvement is the sum of these parts, kept between 1 and 200 and rounded to the nearest hundredth, with a tie going up. Here f is in GHz, d is in km and M is the fade margin. With no fade margin it is 1.00.
  - With a spacing: `0.0012 × f × spacing² × 10^((M + div-gain - rx-gain)/10) / d`. While `div-gain` is off, it counts as equal to `rx-gain`.
  - With a separation: `0.08 × separation × 10^(M/10) / (f² × d)`
- With a spacing or a separation, "Unprotected multipath" and "Diversity improvement" come just above the multipath outage, which is the first divided by the second, rounded up. The report's Method then says that diversity is by Vigants and doesn't help against rain.
- Rain and multipath are independent: the combined outage is their sum, less the time in which both would happen at once.
- A year is 365 days. Outages are rounded up to whole seconds, and the allowed outage and the availability are rounded down.
- A hop whose fade margin is zero or less counts as down all year, from each cause.
- Below 0.001 % of the year, where P.530's rain curve ends, the rain outage follows the curve's tangent. That errs toward more outage.
- When the two antenna gains add up to more than the printed free-space loss, the first note says that the path is too short. It waits only for those gains and that loss, and changes no figure.
- A note also follows the results when the margin is under 15 dB, and when the rain outage is beyond its model: over 100 GHz, over 60 km, or outside 0.001 % to 1 % of the year. Each waits for the figure that it is about, and only one of the rain model's limits is named. A rain rate of 0 gets no note about rain, and a hop with no margin gets a note that says so in place of those about its outages.
- The notes about diversity come last. With its two rows and a fade margin above zero, one says that the improvement is extrapolated over 11 GHz, or else over a spacing of 15 m. Whenever `div-gain` is on and `spacing` is off, one says that it has no effect.
- `solve` gives the lowest half decibel, from -200 to 200 dBm, at which the hop meets its target, even where the one below is nearer to what it needs. The notes that the results would have at that power follow, with no blank line after them. If no power will do, it prints one line with no notes, and that isn't a refusal.
- A file's name is the rest of the line, with any spaces or quotes in it. A symbolic link is only opened if it stays inside the working folder.
- `save` only overwrites an ordinary file. It refuses anything else at once, with no question, and says if it is a folder, a symbolic link or a named pipe.
- When an entry is being edited, Ctrl-C or a blank line leaves it as it was.
- At a terminal, the lines of a paste are carried out in turn. If one is refused, the rest are skipped, and the worksheet says so. Lines that are joined with Alt-Enter count as a paste.
- Where the input isn't a terminal, the first refused line ends the run, and standard error then says `hop: stopped at line N`. Every line counts, from 1, even a blank one or the answer to a question. If an overwrite fails after a yes, N is the line of the `save`. A declined overwrite doesn't end the run.
- In such input, or within one paste, a value without an entry's name is refused straight after a blank line, even one that answered an overwrite question. A line with only spaces is blank.
- Opening a report reads its entries, which have to be in its first 64 KB, and works the results out again. A diversity entry that it lacks is turned off. Its entries count as entered, for `recall`, Up and Ctrl-R.
- Entries are unsaved unless all fifteen equal those last saved or opened in this session, and that report can still be read and still holds them. So recalled ones are unsaved too. `open` asks about them only if the input is a terminal and the report is good. Anything but yes leaves the entries and the history as they were, and skips the rest of a paste.
- Setting or turning off an entry, `open`, and a `recall` that isn't refused all count as changes to the worksheet, even if an entry was off already. A recall enters no value, so it leaves the last values entered, and what Up and Ctrl-R offer, as they were.
- A `recall` that would fill nothing is refused. After one that leaves blanks which a second would fill, the results are followed by `Type recall again to fill the blanks from earlier hops.`
- In a history from a version that didn't keep whole worksheets, the last worksheet is the last value of each of the twelve entries, with the diversity that was on at the last entry. Before there was diversity, it is off.
- Quitting doesn't ask about unsaved entries. Sessions that run at once share the history, and each recalls it as it was when that session began.
- A change that the history holds all of but its newline counts. One that was cut any shorter never does.
- If the history isn't an ordinary file, or can't be read or written, the worksheet warns once and works without it.
- The line editor needs a terminal for both input and output. Otherwise, as in `hop | tee log`, the questions are plain lines of the output, and Ctrl-C ends the program.
- Without the line editor, the line after a question from `save` or `open` answers it. A line that isn't yes or no counts as no, and is then carried out as usual.
- The exit code is 1 if input that isn't from a terminal had a line refused or a save declined, 2 for a wrong argument or input that can't be read, 101 for output that can't be written, 141 for an output pipe that was closed, and otherwise 0.
