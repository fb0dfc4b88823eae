# Reviews

## 2027-01-07, at bf4dcc3: no bug found
"The usual hop" is `20 38.5 42 0.5 0.75 1.5 18 10 -75 32 1 99.995`, and "the long hop" is `30 39 39 2 2 3 6.175 50 -70 42 4 99.999`, with one answer on each line.

**Tried, in the built program**
- 1,500 random hops, with and without diversity, and with entries at the ends of their ranges. The margins added up, the combined outages kept their bounds, and the rain outages were within a second of a separate calculation. Each power from `solve` met the target with the same notes, and the half decibel below missed it. Where `solve` found none, 200 dBm missed.
- Odd numbers and units, such as `1,5`, `1e1`, `20.001`, `12mm` and numbers that would overflow.
- Reports cut at every byte, doubled, with CRLF or a byte order mark, and replaced during a session. Saving and opening through links, and with folders, pipes and odd names. Twenty sessions at once, which all saved to one name.
- A history that was cut short or behind a link, and the history, a report and the output fed back in as input.
- At a terminal: editing an entry, both questions, Ctrl-C and Ctrl-D, pastes with blank, refused and control characters in them, a paste of 2,000 lines, and `hop | tee log`.

**For the owner to decide**
1. **`solve` departs from its ticket,** as NOTES.md says. The long hop with `threshold -70.25` gets 48.50 dBm, where the ticket's nearest half decibel is 48.00. At 48.00 it misses by 7 s a year, so rounding up is the safe side.
2. **The constants still haven't been compared with the recommendations,** and this review had no copy of them. Every outage and every answer of `solve` rests on them.
3. **A paste that the terminal doesn't mark counts as typed, even in the line editor.** With `tmux paste-buffer` and no `-p`, the lines `20`, `38,5`, `42`, `0.5` give a transmit gain of 42 and a receive gain of 0.5, against rule 8. A blank line in place of `38,5` does the same with no complaint. You accepted this for `hop | tee log` and dumb terminals, but README.md didn't name this case. Its other limit is as it says: piping in `20`, a blank line, `rx-gain 42` and `0.5` gives a transmit gain of 0.5.
4. **`open` doesn't ask when the only saved copy has since been replaced.** At a terminal, enter the usual hop with `power 33`, and `save m.txt`. Overwrite m.txt with the long hop from another session. Then `open m.txt` in the first replaces the entries with no question, as NOTES.md allows. That hop is now in no report, and `recall` gives the long hop.
5. **A script goes on after an overwrite question that it didn't expect.** With the usual hop in a.txt, pipe in the long hop, `save a.txt` and `open a.txt`. The last line counts as no and is carried out, so the long hop is neither saved nor recalled. The run does say that nothing was saved, and exits with 1.

**What is called proved.** In a scratch copy, all 107 claims still proved with two slips put in: `solve` passing over any power with 100 s or less to spare, and a saved report's results ignoring the spacing. The program has neither slip, but README.md read as if the proofs ruled them out.

## 2027-01-07, at 57f3d0f: no bug found
The two hops are as above. This review looked where that one didn't, and its five questions are still open.

**Tried, in the built program**
- 400 random runs of eight sessions each, which set, turned off, recalled, saved, opened and solved, against a separate model. Every worksheet matched. On the 2,032 that were finished, so did the margin, the multipath outage and the improvement, worked in decimals.
- Every hundredth of a decibel from -200 to 200 dBm on eight hops, four of them with diversity. More power never added outage, and `solve` was always under half a decibel above the lowest power that met the target. Nor did more rain or a longer path lower the outage, in about 25,000 results that had no note.
- Reports and histories from the programs before the air absorption, diversity and `solve`. All opened and recalled, and today's report of the long hop is byte for byte that of the last two.
- Lines of one control character or Unicode space among piped answers, and pastes with CRLF or a blank first line. None shifted an answer.
- An empty, relative, linked or missing history folder, a deleted working folder, closed and full outputs, a save that hit a file size limit, and a name of 255 bytes.
- At a terminal: Ctrl-Z, Ctrl-R, a window of 12 by 4, standard error in a file, and typing ahead, pasting or hanging up at the overwrite question.
- A million lines of history in the line editor, 5,000 `solve`s and a line of 50 MB. None took over about two seconds.

**For the owner to decide**
1. **`recall` can put one hop's second antenna on another, and turn MISSES into MEETS.** In one window, enter the usual hop and `spacing 12`. In a second, enter the long hop and `power 35`, which MISSES by 6,472 s, and quit. In the first, type `rain 42` and quit. `recall` in a new session gives the long hop's twelve entries with a spacing of 12.00, which MEETS with 165 s to spare. It also happens in one window, if a session after the long hop types only `spacing 12` and quits. The spacing is listed, but nothing says that it came from another hop. That is just how the diversity ticket and NOTES.md define `recall`, so it isn't counted as a bug. But it goes against rule 12, and the ticket's "Yesterday's second antenna must not turn up on a hop that I entered without one". With two windows, the usual hop can't be recalled either, though quitting doesn't ask because `recall` should bring it back.
2. **A history that lacks only its last newline changes its answer a session later.** Enter the usual hop and `power 35`, and cut one byte off the history, as a crash or an editor might. `recall` gives a power of 20.00. Type `rain 30` and quit, and the next `recall` gives 35.00, with no warning. Both were once entered, but the worksheet was left at 20.
3. **The history isn't always where README.md says.** If `LOCALAPPDATA` is set and `XDG_STATE_HOME` isn't, it goes under `$LOCALAPPDATA`, even on Linux, and a session without that variable recalls nothing of it. And a relative `XDG_STATE_HOME`, which the XDG convention says to ignore, puts the history under the working folder.
