# Notes

## Open questions
SPEC.md names no propagation model, so these are choices that a radio engineer should confirm.
- **Which rain model?** ITU-R P.838-3 and P.530-17, with the rain rate that is exceeded for 0.01 % of the year. Polarization isn't an entry, so it is horizontal, which rain fades more. The constants and the tests' reference values were written without the recommendations at hand, so compare them before a real route depends on them.
- **Which multipath model, and what is the roughness factor?** Barnett-Vigants, whose terrain factor is 4 for water or very smooth ground, 1 for average ground and 0.25 for mountains. Its climate factor isn't an entry, so it is 0.25, for a temperate inland path.
- **Does path loss include absorption by the air?** No, it is the free-space loss.
- **How do the two outages overlap?** As independent events: the combined outage is their sum, less the time in which both would happen at once.

## Rules that must always hold
1. The received level is the transmit power plus the gains, minus the losses and the path loss, to the hundredth of a decibel.
2. Raising the transmit power by some amount raises the fade margin by exactly that amount.
3. No second of outage is counted twice or lost: the combined outage is never less than the larger part, never more than the sum of the parts, and never more than a year.
4. A hop is never said to meet a target that its outage misses.
5. Changing one entry changes no other, and a refused line changes nothing.
6. A saved file is never overwritten unless I said yes.
7. An entry that I recall, or open from a report, has exactly the value that I entered.
