# Reviews

## 2027-01-07, at bf4dcc3: no bug found
"The usual hop" is `20 38.5 42 0.5 0.75 1.5 18 10 -75 32 1 99.995`, and "the long hop" is `30 39 39 2 2 3 6.175 50 -70 42 4 99.999`, with one answer on each line.

**Tried, in the built program**
- 1,500 random hops, with and without diversity, and with entries at the ends of their ranges. The margins added up, the combined outages kept their bounds, and the rain outages were within a second of a separate calculation. Each power from `solve` met the target with the same notes, and the half decibel below missed it. Where `solve` found none, 200 dBm missed.
- Odd numbers and units, such as `1,5`, `1e1`, `20.001`, `12mm` and numbers that would overflow.
- Reports cut at every byte, doubled, with CRLF or a byte order mark, and replaced during a session. Saving and opening through links, and with folders, pipes and odd names. Twenty sessions at once, which all saved to one name.
- A history that was cut short or behind a link, and the history, a report and the output fed back in as input.
- At a terminal: editing an entry, both questions, Ctrl-C and Ctrl-D, pastes with blank, refused and control characters in them, a paste of 2,000 lines, and `hop | tee log`.

**For the owner to decide**
1. **`solve` departs from its ticket,** as NOTES.md says. The long hop with `threshold -70.25` gets 48.50 dBm, where the ticket's nearest half decibel is 48.00. At 48.00 it misses by 7 s a year, so rounding up is the safe side.
2. **The constants still haven't been compared with the recommendations,** and this review had no copy of them. Every outage and every answer of `solve` rests on them.
3. **A paste that the terminal doesn't mark counts as typed, even in the line editor.** With `tmux paste-buffer` and no `-p`, the lines `20`, `38,5`, `42`, `0.5` give a transmit gain of 42 and a receive gain of 0.5, against rule 8. A blank line in place of `38,5` does the same with no complaint. You accepted this for `hop | tee log` and dumb terminals, but README.md didn't name this case. Its other limit is as it says: piping in `20`, a blank line, `rx-gain 42` and `0.5` gives a transmit gain of 0.5.
4. **`open` doesn't ask when the only saved copy has since been replaced.** At a terminal, enter the usual hop with `power 33`, and `save m.txt`. Overwrite m.txt with the long hop from another session. Then `open m.txt` in the first replaces the entries with no question, as NOTES.md allows. That hop is now in no report, and `recall` gives the long hop.
5. **A script goes on after an overwrite question that it didn't expect.** With the usual hop in a.txt, pipe in the long hop, `save a.txt` and `open a.txt`. The last line counts as no and is carried out, so the long hop is neither saved nor recalled. The run does say that nothing was saved, and exits with 1.

**What is called proved.** In a scratch copy, all 107 claims still proved with two slips put in: `solve` passing over any power with 100 s or less to spare, and a saved report's results ignoring the spacing. The program has neither slip, but README.md read as if the proofs ruled them out.
