# Notes

## Open questions about the spec
- **Which cell predicts a line's position?** The spec doesn't say. A step starts from the run's latest refined cell (at first, the declared one), and is matched again from its own refined cell until that settles.
- **How near are "two nearby peaks"?** Both have to be within the run's tolerance of one line. A distortion that throws one of them further out leaves it unassigned, and isn't flagged.
- **Is only the first split step a transition?** Every step with a split line is flagged, so a client that joins late still hears of it. The first flag is the onset.
- **Do the peaks of a split line count toward the cell?** They do, so the cell is then an average, and its error grows.
- **Who may connect?** The spec has no sign-in, so anyone who can reach the port may add to any run and watch it.

## Rules that must always hold
1. Each peak is assigned to at most one reflection. The centering that I declared allows it, and its predicted position is within my tolerance of the peak.
2. No two peaks of one step share a reflection, unless I'm told that the line is split.
3. I'm given a cell only when at least three peaks were assigned.
4. A transition is flagged only at a step with a split line, and at every such step.
5. Nothing that the server has confirmed or reported is lost or changed, even by a crash or a power failure.
6. Sending something again never counts it twice, and a step never ends with a peak missing.
7. A watcher gets every step that it asked for, once and in order, and can't hold up the acquisition.
