# Reviews

## 2027-01-07, second review, of commit 394462e
This one looked where the review below didn't. The code is the same, so that one's bugs and gaps still stand. One more small bug was found, which takes a crowd of misbehaving watchers and a low memory limit. Nothing that was confirmed was lost, and nothing panicked.

### Bug
1. **Watchers that also send requests can get the acquisition refused.**
   - Input: start with `STET_MEMORY=64M`, and send `RUN r F 5.4116 1.540598 0.1` and one step of six peaks. Each of 500 connections sends `WATCH r 1` and then 20,000 lines of `STATUS r`, reads every reply, and stays open. The acquisition then sends `STEP r 2 25`.
   - Right: `OK STEP r 2`. By rule 7 in NOTES.md, a watcher can't hold up the acquisition, and NOTES.md says that all 500 take about 5 MB. They've added nothing to any run, and are owed nothing.
   - Seen: `ERR full`, with 40 MB in use, and the same after 70 idle seconds. The step was accepted once they had closed. If they don't read, they take over 90 MB, and the step is refused at `128M` too. With 100 lines each, they take 5 MB and nothing is refused.

### For the owner to decide
These gaps were each tried, and could hurt a user. The rules allow them, or they come from the server's libraries.

1. **Steps of noise can lose the cell for the rest of the run.** `I 12 1.540598 0.4` was sent its lowest 20 exact lines, then 50 steps of ten random peaks from 10° to 90°, as a molten sample might give, and then the exact lines ten more times. Nearly every step of noise got a `CELL`, and the next carried on from it. Of 100 such runs, 39 never came back to 12 Å, and one ended at `CELL 12.605376 0.020426 10`. At 0.2° one was lost, and at 0.1° none. A real jump of over 2% is lost too: after 4.0 Å, six steps of 4.09 Å each gave `NOCELL 0` at 0.1°. Only a new run helps, which cuts the series in two. Should a request be able to set the cell?
2. **A step that's measured again can end as a mix of two scans.** In `F 5.4116 1.540598 0.3`, step 1 began at 25 °C with 28.546, 33.08 and 47.482. It was then sent whole, without waiting, at 300 °C with 28.447, 32.965, 47.311, 56.133, 58.868 and 69.144. `STEP` and three peaks got `ERR conflict`, but the other three and `END` were accepted. The report, which stands for good and gives watchers no warning, is `CELL 5.425524 0.003523 6` at 25 °C, where the two scans have 5.4116 and 5.43. Should an open step be discardable?
3. **A standard that takes the sample's peak spoils the shift, and so the cell.** README.md only warns that the peak is taken. Ceria's lowest nine lines (5.4116 Å), with silicon's lowest three declared as standards at a window of 0.3° but absent, gave `SHIFT 0.17972 3` and `CELL 5.420530 0.001680 6`, though nothing was displaced. One standard line that's declared under two numbers does the like: 3.1355 Å at 0.2° took both 28.443 and ceria's 28.546, and gave `SHIFT 0.05324 2`. Neither can be withdrawn.
4. **After a crash, a full disk stops even `STATUS`.** With every write failing for lack of space, a server that had been killed started, and answered `ERR down` to `STATUS` and to each step. After a clean stop it answers `STATUS`, and says `ERR full`. The journal's library needs room for a copy of the whole journal after a crash. The log says so, but README.md doesn't.
5. **A slow watcher is dropped while it's still reading.** With 20,000 reports of 1.5 KB to catch up on, one that read a report a second was reset within 150 s, and one that read two a second got them all. NOTES.md only speaks of one that takes nothing for a minute. It can resume, but has to know to.
6. **With few file descriptors, watchers keep the acquisition out.** Under a hard limit of 256, it wasn't answered behind 300 watchers until they closed. A soft limit is raised by the server itself.

### What else was tried
All on the built server, with no other fault found.
- The search, against a separate program that tries every edge within 2%, on 10,846 steps with peaks below 160°. They had missing lines, strays, splits, hits at just half the tolerance, moves of just 2%, and tolerances from 0.00001° to 5°. Every cell agreed, and 4,204 of them were moved ones.
- Upgrades from the builds of a329f41, 49f37f8, e96689c and 30bbb98, after a kill and after a stop, with 200 drawn runs each and names of every length. No report changed. Going back exits with 4 and leaves the runs intact. The last two builds answer new runs just as today's does (rule 14).
- Writes and syncs that fail, briefly or for good, with no space, an I/O error or a read-only disk, and a limit on the file's size. Every confirmed step was there after a restart.
- Times. The slowest `END` took 0.19 s, and a restart with 200,000 peaks under 1 s. Behind 500 watchers reading steps of 500 split lines, a request took 30 ms on average, and 1 s at worst.
- A log that's unread, closed or full, SIGHUP and SIGINT, odd options and folders, IPv6, slow watchers that have shut their side down, the largest step number, and ties in rounding.

## 2027-01-07, of commit 2cb6cb1
Two small bugs, both with a peak above 165°, where a diffractometer hardly measures. Nothing was found in `TOLERANCE`, and nothing panicked.

### Bugs
Each is step 1 of a new run, at 25 °C.

1. **Five exact lines get no cell when the last is near 180°.**
   - Input: `RUN r P 1.74 1.540598 0.001`, with the peaks 53.12138, 78.44879, 101.51559, 126.835 and 178. They're the lowest five lines of a cell of 1.7227033 Å, which is 1% from the declared one.
   - Right: `CELL 1.722703 0.000000 5`, by rule 8 in NOTES.md. Neither exception applies, since the tolerance isn't under 0.001° and the followed cell hits nothing. A tolerance of 0.01 gets that answer.
   - Seen: `NOCELL 0`. The same happens at 0.01 with 53.13008, 78.46301, 101.53691, 126.86981 and 179.9.
2. **Of cells that tie, the nearest isn't always taken.**
   - Input: `RUN r P 23.75 0.41 0.05`, with the peaks 0.98, 1.694, 1.959, 2.166, 2.4, 2.769, 3.239 and 167.349.
   - Right: a cell no further off than 24.036531, since NOTES.md gives a tie in hits and reported error to the one nearest the last. A run that's declared at 24.036531 shows that it's refined, with 8 hits and an error of 0.000190. The step is well within the search's limit.
   - Seen: `CELL 24.040956 0.000190 8`, also with 8 hits.

### For the owner to decide
These gaps were each tried, and could hurt a user. The rules allow them, or they come from the server's libraries.

1. **A wide tolerance can give a wrong cell with every peak assigned.** `I 12 0.41 0.4`, sent the lowest 40 exact lines of 11.844 Å, gives `CELL 11.927118 0.013014 40`. At 0.1° it gives 11.844000. This is rule 8's exception, but README.md's "usual sign" of a wrong cell is missing. Should a cell with as many hits and a far smaller error be taken?
2. **Strays after a jump can give a wrong cell and a false transition.** `I 12 1.540598 0.2`, sent 40 lines of 12.18 Å and 15 random strays, gave `CELL 12.020499 0.005176 17` and `TRANSITION`.
3. **A real transition can go unflagged.** Tetragonal lead titanate (3.904 and 4.152 Å, up to 60°), declared as `P 3.97 1.540598 0.4`, gives `CELL 3.944997 0.011137 5`, seven unassigned peaks and no flag. And a holder line at 2.0 Å with a window of 0.1° takes barium titanate's split peak at 45.364, which hides its flag.
4. **A peak that's found twice can be flagged as a transition.** Silicon with both 28.44200 and 28.44201 is flagged, and so is a Kα2 peak. Should a split have a least width?
5. **A slip in `TOLERANCE` can't be undone.** After `TOLERANCE r 1 4`, sending 0.4 gets `ERR conflict`, even before the step begins. And if the request is refused, as `0,4` is, an `END` that's sent without waiting still ends the step at the old tolerance, for good. See the open questions in NOTES.md.
6. **A journal that's cut short after a crash still opens.** After 100 confirmed steps and a kill, cutting journal.0 to 12,000 bytes left 54 steps. The log only said that 24 bytes were removed. NOTES.md warns of the very last sync, but this loses any number, as an unfinished copy of the folder might. After a clean stop, it's refused.
7. **Surplus watchers can delay the acquisition's connecting,** in spite of rule 7. One that gets `ERR busy` and doesn't close keeps its connection for 2 s. Behind 1,000 watchers the acquisition waited 10 s, and behind 1,500, 20 s. With 600 idle connections that never watch, it isn't served at all.

### What else was tried
All on the built server, with no other fault found.
- 22,000 drawn steps against a separate model in Python, with planned tolerances, known lines, shifts, strays, splits, repeats, moved cells and kills. 28,000 exact patterns against rule 8. README.md's two examples.
- The ends of the ranges, odd numbers and text, the longest line, an HTTP request, and the server's own replies as requests.
- Three clients sending the same 3,000 steps through 25 kills and stops. 500 watchers that stop reading and then vanish. Many searches sent at once.
- Full memory and a restart, from 16 to 64 MB, filled with peaks, empty steps, runs and tolerances.
- A journal that's emptied, damaged, removed, linked, replaced while in use, or opened twice. That the log keeps all of 200,000 peaks.
