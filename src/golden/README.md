# A journal to keep reading
The build of commit a329f41 was sent requests.txt, and was then stopped. data/ is its data folder, and replies.txt is what it answered to `WATCH name 1` and `STATUS name` for each run. src/scenarios/saved_journals.tests expects every later build to answer the same from that folder.

Don't change these files. To cover something new, save another journal beside this one.

| Run | What it pins down |
|-|-|
| si | Matching again from the refined cell, carrying a cell past steps with none, a repeated position, and a step that's left open |
| BaTiO3_cooling-2.b | A primitive lattice, lines split in two and three, and a split with no cell |
| w | A body-centered lattice, at another wavelength |
| drift | A step that's still moving when it reaches the limit on rematches |
| lost | A step that would have no cell if it were matched from its own refined one |
| limits | Peaks at the tolerance, and just past it |
| halfway | A peak that's exactly between two lines |
| huge | A fit that's over 100 Å |
| empty | A run with no steps |

garnet/ has the same three things, from the build of commit 49f37f8. Its run has a step that was reported with a wrong cell, and a second step with the same peaks, which is left open.

moved/ has them from the build of commit 424be13, which saves the cell that a step has moved to. Its runs take such a cell past strays, with a split line, and in place of a wrong one.

known/ has them from the build of commit 5f20419, which saves known lines. Its runs have lines that came late, a tie, a repeat, a shift, both reasons for no shift, and a cell that was found from corrected peaks.

ramp/ has them from the build of commit 23b174b, which saves changes of tolerance. Its run has some that were planned out of order, one that was set inside its step and one after it, a cell that was found by a wider one, and one for the step that comes next.

tied/ has them from the build of commit 8ec388f. Of many cells that tied, its one step took one that wasn't the nearest.
