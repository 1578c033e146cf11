# Notes

## Rules that must always hold
1. Each peak is assigned to at most one reflection. The centering that I declared allows it, and its predicted position is within its own step's tolerance of the peak, as both are reported.
2. No two peaks of one step share a reflection, unless I'm told that the line is split.
3. I'm given a cell only when at least three peaks were assigned.
4. A transition is flagged only at a step with a split line, and at every such step.
5. Nothing that the server has confirmed or reported is lost or changed, even by a crash, a power failure or an upgrade, or by a known line or a tolerance that's sent later. That goes for a wrong report too.
6. Sending something again never counts it twice, and a step never ends with a peak missing.
7. A watcher gets every step that it asked for, once and in order, and can't hold up the acquisition or keep it out. That holds for up to 1,500 clients that ask to watch, and while the memory has 45 MB to spare.
8. If my peaks, less those that known lines took and once corrected, are the phase's lowest five or more lines, exactly placed and none above 165°, and its cell is within 2% of the last, I get that cell and no transition. The exceptions are a step's tolerance under 0.001°, and one so wide that the followed cell hits as many lines.
9. A step never gives up the followed cell for one that hits no more lines. README.md defines both words.
10. A known line takes at most one peak, within its window, and that peak is then neither another line's nor the sample's. A step's cell, splits and transition are just what its other peaks, once corrected, would give alone.
11. A step's tolerance is the one that was set for the highest step number at or below its own, or else the one in `RUN`.
12. A connection that's been told that its scan disagrees with the open step can't add to that step or end it, until it repeats the saved `STEP`.

## Other rules that a user would notice

### Matching and fitting
- Angles and windows are rounded to 5 places, lengths and spacings to 6, and temperatures to 2. A peak's angle is between 0° and 180°, exclusive.
- A peak that's exactly halfway between two lines goes to the lower, and one at exactly the tolerance is assigned.
- A line is named by its reflection with the largest h, so 221 is reported as 300.
- A position that's repeated within a step is the same peak found twice, so the repeat is left unassigned, and no known line takes it. If a correction rounds two positions to one, the second counts as a repeat.
- The fit weighs every peak's 2θ equally, and refines no zero offset or sample displacement. The peaks of a split line count toward the cell, which is then an average, with a larger error.
- Another cell counts as refined when the peaks that it assigns are fitted by that very cell, to six places. A move of exactly 2% is allowed, and so is a hit at exactly half the tolerance. The 2% and the range of 1 to 100 Å apply to the refined edge, so the rounding of peaks can cost a cell that's at the very end of either. Of two cells that tie and are just as near the last, the smaller is taken.
- The temperature may hold or fall, and a step may have no peaks.

### Known lines
- A known line can't be changed or withdrawn. One that would be at exactly 180° is out of the wavelength's reach.
- Known lines take peaks by their angles as sent, so a window has to cover the shift, even a holder's.
- The limits of -1 and 1 apply to the rounded shift, which is also the one that corrects the peaks. With a correction added back, a predicted position can be outside 0° to 180°.

### Connections
- An `END` with too small a count gets `ERR conflict`, but doesn't stop its connection from carrying on. Once a `STEP` or `PEAK` has stopped it, even a peak or an `END` that would be out of order gets `ERR conflict`.
- A client that shuts its side down is sent its replies and the watched reports so far, and is then closed. A last line with no newline is ignored, and so are blank lines.
- 600 clients are served at once, and more wait their turn. Only 500 of them can be watchers, and a connection counts as one from its first `WATCH`, even of a run that isn't declared yet. An idle one is kept, but one that takes none of its output for a minute is dropped.
- A connection that the server is closing, as after `ERR busy`, is kept for up to 2 s, but isn't one of the 600. There's room for 2,000 connections in all, or fewer if the hard limit on open files is lower. Past that, each 1,500 surplus watchers that don't close cost a new connection about 2 s more. Clients that ask to watch at nearly the same time may get their places in any order.
- Anyone who can reach the port may add to any run and watch it. They can also fill the memory with runs, or keep the acquisition out with 600 connections that never ask to watch.

### Watchers
- A connection watches one run at a time, and a second `WATCH` replaces the first, unless it's refused. Its requests wait until it has caught up with that run. If it also sends that run's `END`, it gets the report twice, as the reply and as a watcher.
- Watchers take turns, so each gets its reports and its replies more slowly when there are many, and one that's cut off may have only part of a report. So send peaks on a connection that doesn't watch.
- All 500 watchers take at most about 40 MB of memory, and 5 MB if they only watch. The rest is requests that are waiting, up to 64 KB each, and is freed as those are answered. It counts toward full memory, so with under 45 MB to spare, a flood of requests gets the acquisition `ERR full` until it's been answered. On top of that, a watcher keeps what any client would: up to 400 KB of replies that it left unread before its first `WATCH`, and about 100 bytes for each run whose open step it has disagreed with.

### The journal, memory and the log
- The journal holds what was sent, and any other cell that a step took. Reports aren't saved, and a restart works them out again without searching. So the search may change, but to keep rule 5, any other change to the analysis may only apply to new steps, and the journal would have to say where it begins.
- Once a step has taken another cell, a build from before the search won't start on that journal, and exits with 4. Nor will a build from before known lines, once one has been declared, or one from before `TOLERANCE`, once that has been accepted.
- After a crash, damage to the entries of the very last sync looks like an unfinished write. They're then dropped and logged, even if they were confirmed, and `STATUS` asks for them again.
- A run is never removed. To start afresh, use a new data folder. Two million peaks take about 110 MB of memory and 80 MB of disk, and a restart with them takes a few seconds. A run's peaks take half as much memory again once it has known lines.
- Memory counts as full at 70% of its limit, which is `STET_MEMORY`, or else the container's or the machine's. Even an `END` is then refused, but repeats, `STATUS` and `WATCH` are still answered.
- A step is logged when it ends, before it's synced, so a power failure can lose a step that was logged but never confirmed. If standard error isn't read, lines are left out of the log, which then says how many.
- The exit code is 2 for a bad option, 3 if another server has the journal, 4 if it's damaged, and 1 for any other failure.
