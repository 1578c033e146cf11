# Notes

## Open questions about the spec
- **Should the server find a cell that has moved far?** It doesn't, and can then be wrong without saying so. A garnet declared as `I 12.01` with a tolerance of 0.2°, whose exact pattern to 120° is for 12.070, gets `CELL 11.994550 0.001766` from 35 of its 86 peaks, and later steps stay wrong. At 1% off, some cubic patterns are flagged as transitions. Rules 1 to 4 still hold, and README.md says how far a cell may move. The alternative is to fit the lowest lines first and work upward, which a stray low peak could mislead, and which could only apply to new steps.
- **Which cell predicts a line's position?** The spec doesn't say. A step starts from the run's latest refined cell (at first, the declared one), and is matched again from its own refined cell until that settles.
- **How near are "two nearby peaks"?** Both have to be within the run's tolerance of one line. A distortion that throws one of them further out leaves it unassigned, and isn't flagged. Barium titanate's tetragonal pattern is flagged at a tolerance of 0.15°, but not at 0.1°. The alternative is a second, wider window for splits, which would also take more stray peaks for transitions.
- **Are Kα2 peaks removed before they're sent?** They have to be, since a Kα1/Kα2 doublet within the tolerance counts as a split line. The alternative is to declare both wavelengths.
- **Is only the first split step a transition?** Every step with a split line is flagged, so a client that joins late still hears of it. The first flag is the onset.
- **Do the peaks of a split line count toward the cell?** They do, so the cell is then an average, and its error grows.
- **Who may connect?** The spec has no sign-in, so anyone who can reach the port may add to any run and watch it. They can also fill the memory with runs, or keep the acquisition out with 600 connections that never ask to watch.
- **Should reports be saved, as well as peaks?** They aren't, so rule 5 depends on every later build analyzing old steps in the same way, which only the runs in src/golden/ check. Saving them would allow a better analysis at any time, but would need a new form of journal.

## Rules that must always hold
1. Each peak is assigned to at most one reflection. The centering that I declared allows it, and its predicted position is within my tolerance of the peak.
2. No two peaks of one step share a reflection, unless I'm told that the line is split.
3. I'm given a cell only when at least three peaks were assigned.
4. A transition is flagged only at a step with a split line, and at every such step.
5. Nothing that the server has confirmed or reported is lost or changed, even by a crash or a power failure.
6. Sending something again never counts it twice, and a step never ends with a peak missing.
7. A watcher gets every step that it asked for, once and in order, and can't hold up the acquisition.

## Other rules that a user would notice
- A peak that's in reach of two lines goes to the nearer, and to the lower one if it's exactly halfway. A peak at exactly the tolerance is assigned.
- A line is named by its reflection with the largest h, so 221 is reported as 300.
- A position that's repeated within a step is the same peak found twice, so the repeat is left unassigned.
- Angles are rounded to 5 places, lengths to 6 and temperatures to 2. A peak's angle is between 0° and 180°, exclusive.
- The fit weighs every peak's 2θ equally, and refines no zero offset or sample displacement.
- A fit outside 1 to 100 Å is reported as `NOCELL`. After a step with no cell, the next is matched from the last cell that there was.
- The temperature may hold or fall, and a step may have no peaks.
- The journal holds what was sent, and a restart works the reports out again. So to keep rule 5, a new way of analyzing may only apply to new steps, and the journal would have to say where it begins.
- A run is never removed. To start afresh, use a new data folder. Two million peaks take about 110 MB of memory and 80 MB of disk, and a restart with them takes a few seconds.
- Memory counts as full at 70% of its limit, which is `STET_MEMORY`, or else the container's or the machine's. Even an `END` is then refused, but repeats, `STATUS` and `WATCH` are still answered.
- A step is logged when it ends, before it's synced, so a power failure can lose a step that was logged but never confirmed. If standard error isn't read, lines are left out of the log, which then says how many.
- A connection watches one run at a time, and a second `WATCH` replaces the first. Its requests wait until it has caught up with that run. If it also sends that run's `END`, it gets the report twice, as the reply and as a watcher.
- Watchers take turns, so each gets a report more slowly when there are many, and one that's cut off may have only part of a report. All 500 take about 5 MB of memory.
- A client that shuts its side down is sent its replies and the watched reports so far, and is then closed. A last line with no newline is ignored, and so are blank lines.
- 600 clients can be connected, and more wait their turn. Only 500 of them can be watchers, and a connection counts as one from its first `WATCH`, even of a run that isn't declared yet. An idle one is kept, but one that takes none of its output for a minute is dropped.
- After a crash, damage to the entries of the very last sync looks like an unfinished write. They're then dropped and logged, even if they were confirmed, and `STATUS` asks for them again.
- The exit code is 2 for a bad option, 3 if another server has the journal, 4 if it's damaged, and 1 for any other failure.
