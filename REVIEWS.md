# Reviews

## 2027-01-07, of commit 2cb6cb1
Two small bugs, both with a peak above 165°, where a diffractometer hardly measures. Nothing was found in `TOLERANCE`, and nothing panicked.

### Bugs
Each is step 1 of a new run, at 25 °C.

1. **Five exact lines get no cell when the last is near 180°.**
   - Input: `RUN r P 1.74 1.540598 0.001`, with the peaks 53.12138, 78.44879, 101.51559, 126.835 and 178. They're the lowest five lines of a cell of 1.7227033 Å, which is 1% from the declared one.
   - Right: `CELL 1.722703 0.000000 5`, by rule 8 in NOTES.md. Neither exception applies, since the tolerance isn't under 0.001° and the followed cell hits nothing. A tolerance of 0.01 gets that answer.
   - Seen: `NOCELL 0`. The same happens at 0.01 with 53.13008, 78.46301, 101.53691, 126.86981 and 179.9.
2. **Of cells that tie, the nearest isn't always taken.**
   - Input: `RUN r P 23.75 0.41 0.05`, with the peaks 0.98, 1.694, 1.959, 2.166, 2.4, 2.769, 3.239 and 167.349.
   - Right: a cell no further off than 24.036531, since NOTES.md gives a tie in hits and reported error to the one nearest the last. A run that's declared at 24.036531 shows that it's refined, with 8 hits and an error of 0.000190. The step is well within the search's limit.
   - Seen: `CELL 24.040956 0.000190 8`, also with 8 hits.

### For the owner to decide
These gaps were each tried, and could hurt a user. The rules allow them, or they come from the server's libraries.

1. **A wide tolerance can give a wrong cell with every peak assigned.** `I 12 0.41 0.4`, sent the lowest 40 exact lines of 11.844 Å, gives `CELL 11.927118 0.013014 40`. At 0.1° it gives 11.844000. This is rule 8's exception, but README.md's "usual sign" of a wrong cell is missing. Should a cell with as many hits and a far smaller error be taken?
2. **Strays after a jump can give a wrong cell and a false transition.** `I 12 1.540598 0.2`, sent 40 lines of 12.18 Å and 15 random strays, gave `CELL 12.020499 0.005176 17` and `TRANSITION`.
3. **A real transition can go unflagged.** Tetragonal lead titanate (3.904 and 4.152 Å, up to 60°), declared as `P 3.97 1.540598 0.4`, gives `CELL 3.944997 0.011137 5`, seven unassigned peaks and no flag. And a holder line at 2.0 Å with a window of 0.1° takes barium titanate's split peak at 45.364, which hides its flag.
4. **A peak that's found twice can be flagged as a transition.** Silicon with both 28.44200 and 28.44201 is flagged, and so is a Kα2 peak. Should a split have a least width?
5. **A slip in `TOLERANCE` can't be undone.** After `TOLERANCE r 1 4`, sending 0.4 gets `ERR conflict`, even before the step begins. And if the request is refused, as `0,4` is, an `END` that's sent without waiting still ends the step at the old tolerance, for good. See the open questions in NOTES.md.
6. **A journal that's cut short after a crash still opens.** After 100 confirmed steps and a kill, cutting journal.0 to 12,000 bytes left 54 steps. The log only said that 24 bytes were removed. NOTES.md warns of the very last sync, but this loses any number, as an unfinished copy of the folder might. After a clean stop, it's refused.
7. **Surplus watchers can delay the acquisition's connecting,** in spite of rule 7. One that gets `ERR busy` and doesn't close keeps its connection for 2 s. Behind 1,000 watchers the acquisition waited 10 s, and behind 1,500, 20 s. With 600 idle connections that never watch, it isn't served at all.

### What else was tried
All on the built server, with no other fault found.
- 22,000 drawn steps against a separate model in Python, with planned tolerances, known lines, shifts, strays, splits, repeats, moved cells and kills. 28,000 exact patterns against rule 8. README.md's two examples.
- The ends of the ranges, odd numbers and text, the longest line, an HTTP request, and the server's own replies as requests.
- Three clients sending the same 3,000 steps through 25 kills and stops. 500 watchers that stop reading and then vanish. Many searches sent at once.
- Full memory and a restart, from 16 to 64 MB, filled with peaks, empty steps, runs and tolerances.
- A journal that's emptied, damaged, removed, linked, replaced while in use, or opened twice. That the log keeps all of 200,000 peaks.
