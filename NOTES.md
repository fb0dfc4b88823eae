# Notes

## Open questions
SPEC.md names no propagation model, so these are choices that a radio engineer should confirm.
- **Which rain model?** ITU-R P.838-3 and P.530-17, with the rain rate that is exceeded for 0.01 % of the year. Polarization isn't an entry, so it is horizontal, which rain fades more. The constants and the tests' reference values were written without the recommendations at hand, so compare them before a real route depends on them.
- **Which multipath model, and what is the roughness factor?** Barnett-Vigants, whose terrain factor is 4 for water or very smooth ground, 1 for average ground and 0.25 for mountains. Its climate factor isn't an entry, so it is 0.25, for a temperate inland path.
- **Does path loss include absorption by the air?** No, it is the free-space loss.
- **How do the two outages overlap?** As independent events: the combined outage is their sum, less the time in which both would happen at once.

## Rules that must always hold
1. The received level is the transmit power plus the gains, minus the losses and the path loss, to the hundredth of a decibel.
2. Raising the transmit power by some amount raises the fade margin by exactly that amount.
3. No second of outage is counted twice or lost: the combined outage is never less than the larger part, never more than the sum of the parts, and never more than a year.
4. A hop is never said to meet a target that its outage misses.
5. Changing one entry changes no other, and a refused line changes nothing.
6. A saved file is never overwritten unless I said yes.
7. An entry that I recall, or open from a report, has exactly the value that I entered.

## Other rules
- No entry has a default, and an unfinished worksheet can't be saved.
- A value with too many decimal places, outside the range that `help` gives, or in another unit is refused, and never rounded or converted.
- The path loss is rounded to the nearest hundredth of a decibel, and nothing else in the budget of decibels is rounded.
- A year is 365 days. Outages are rounded up to whole seconds, and the allowed outage and the availability are rounded down.
- A hop whose fade margin is zero or less counts as down all year, from each cause.
- Below 0.001 % of the year, where P.530's rain curve ends, the rain outage follows the curve's tangent. That errs toward more outage.
- A note follows the results from 20 GHz, where the air's absorption matters, when the margin is under 15 dB, and when the rain outage is beyond its model: over 100 GHz, over 60 km, or outside 0.001 % to 1 % of the year. A rain rate of 0 gets no note about rain, and a hop with no margin gets a note that says so in place of those about its outages.
- When an entry is being edited, Ctrl-C or a blank line leaves it as it was.
- At a terminal, the lines of a paste are carried out in turn. If one is refused, the rest are skipped, and the worksheet says so.
- Opening a report reads its entries, which have to be in its first 64 KB, and works the results out again. Those entries go into the history, so that `recall` goes on from them.
- Quitting doesn't ask about unsaved entries, since `recall` brings them back. Sessions that run at once share the history, and the last value entered wins.
- If the history can't be read or written, the worksheet warns once and works without it.
- The line editor needs a terminal for both input and output. Otherwise, as in `hop | tee log`, the questions are plain lines of the output, and Ctrl-C ends the program.
- Without the line editor, the line after an overwrite question answers it. A line that isn't yes or no keeps the file, and is then carried out as usual.
- The exit code is 1 if input that isn't from a terminal had a line refused or a save declined, 2 for a wrong argument or input that can't be read, and otherwise 0.
