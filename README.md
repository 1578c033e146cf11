# Heating run cell tracker

This is a TCP server for a lab that heats a powder sample on a diffractometer, and wants to watch its cubic cell expand and catch the moment that it distorts. Your acquisition software sends the peak positions that it found at each temperature. The server matches each peak to a reflection, refines the cell edge by least squares, and sends back the cell and its error. When a line splits, it flags a likely transition. It can also set a holder's peaks aside, and correct the rest by a standard.

Other clients can watch a run as it goes. Everything is saved in a journal, so a restarted server rebuilds its runs, and clients resume where they left off.

## A first run
Build the server, and start it with a folder for its journal:

    stet build
    tmp/main --listen 127.0.0.1:7000 --data data

There's no sign-in, so listen only on this machine or a network that you trust.

Then run this in bash, in another terminal. It declares a run of barium titanate, with a primitive cell of 4.009 Å, copper's wavelength and a tolerance of 0.4°, and sends one step of three peaks at 100 °C.

    exec 3<>/dev/tcp/127.0.0.1/7000
    printf '%s\n' 'RUN bto P 4.009 1.540598 0.4' 'STEP bto 1 100' \
      'PEAK bto 1 1 38.885' 'PEAK bto 1 2 44.990' 'PEAK bto 1 3 45.320' 'END bto 1 3' >&3
    sed '/^DONE/q' <&3

It prints a reply to each request, and then the step's report:

    OK RUN bto
    OK STEP bto 1
    OK PEAK bto 1 1
    OK PEAK bto 1 2
    OK PEAK bto 1 3
    OK END bto 1
    REPORT bto 1 100.00 4.011502
    ASSIGNED 1 38.88500 1 1 1 38.85246
    ASSIGNED 2 44.99000 2 0 0 45.16895
    ASSIGNED 3 45.32000 2 0 0 45.16895
    CELL 4.011502 0.008533 3
    SPLIT 2 0 0 2 3
    TRANSITION 100.00
    DONE bto 1

The cell is 4.0115 ± 0.0085 Å. Peaks 2 and 3 both belong to the 200 line, so that line has split, and a transition is flagged. The server also logs each step's changed tolerance, assignments, taken peaks, shift, cell and transition to standard error.

For your own sample, **choose a tolerance that's wider than the splitting you expect,** since a line counts as split when two or more peaks are within the tolerance of it. **Send at least five lines in each step** if you can, so that a cell that jumps can be found again. Read [what can go wrong](#what-can-go-wrong) before you rely on a result.

## Requests
A request is a line of words, and gets one `OK …` or `ERR …` line, in order. You needn't wait for it before you send the next. Lengths are in Å, angles in degrees of 2θ, and temperatures in °C. A run's steps and known lines, and a step's peaks, are numbered from 1.

| Request | What it does |
|-|-|
| `RUN name centering cell wavelength tolerance` | Declares a run. The centering is `P`, `I` or `F`, the cell 1 to 100, the wavelength 0.1 to 20, and the tolerance up to 5. A name has up to 64 letters, digits, `-`, `_` and `.` |
| `STEP name step temperature` | Begins the next step, at -273.15 to 10,000 °C |
| `PEAK name step number angle` | Adds the step's next peak, of up to 1,000 |
| `END name step count` | Ends the step, which has to have that many peaks. Its report follows the `OK` |
| `LINE name number kind spacing expansion window` | Adds the run's next [known line](#known-lines), of up to 200 |
| `TOLERANCE name step tolerance` | [Changes the run's tolerance](#changing-the-tolerance) from that step on |
| `STATUS name` | Says where to resume: `OK STATUS name next STEP 3`, or `OK STATUS name next PEAK 3 5` inside a step |
| `WATCH name step` | Sends the reports from that step on, and each new one as its step ends |

## Reports
A report has these lines, in this order. Every step with a split line is flagged, so a transition's onset is the first flag.

| A report's line | What it says |
|-|-|
| `REPORT name step temperature reference` | `reference` is the cell that predicted the positions. It's normally the refined one |
| `TOLERANCE t` | Only if the step's tolerance differs from the one in `RUN` |
| `ASSIGNED number angle h k l predicted`, `KNOWN number angle line position` or `UNASSIGNED number angle` | One for each peak, with its angle as it was sent |
| `SHIFT s count` or `NOSHIFT count` | Only if the run has a `standard` line. `count` is how many peaks those took |
| `CELL edge error assigned` or `NOCELL assigned` | The error is one standard deviation. There's no cell with under three peaks assigned, or if the fit is outside 1 to 100 Å |
| `SPLIT h k l number number …` | One for each split line, with its peaks |
| `TRANSITION temperature` | Only if a line is split |
| `DONE name step` | The report is complete |

## Errors and resuming
An `OK` means that the request is on disk. Anything may be sent again, and gets the same reply. So after a lost connection, either ask `STATUS` or send the whole step again. A watcher resumes from the step after its last `DONE`.

| `ERR` | Why |
|-|-|
| `invalid FIELD` | That field is malformed or out of range |
| `unknown-run` | The run hasn't been declared |
| `out-of-order` | Something that comes before it is missing |
| `conflict` | It disagrees with what the run already has, or [its scan did](#measuring-a-step-again) |
| `full` | The disk or the memory is full, and nothing was saved |
| `down` | The disk failed. What wasn't confirmed may or may not be saved, so reconnect and resume |
| `busy` | 500 clients are watching already. The connection is closed, so watch on one that isn't sending peaks |
| `syntax`, `too-long` | The line isn't a request, or is over 512 bytes. The connection is closed |

## Known lines
Declare the lines that aren't your sample's. Here ceria is in a corundum holder, with platinum as a standard, on a stage that has risen:

    exec 3<>/dev/tcp/127.0.0.1/7000
    printf '%s\n' 'RUN ceria F 5.4116 1.540598 0.2' 'LINE ceria 1 holder 1.2392 8 0.15' \
      'LINE ceria 2 standard 2.2653 9 0.15' 'LINE ceria 3 standard 1.9618 9 0.15' \
      'STEP ceria 1 25' 'PEAK ceria 1 1 28.643' 'PEAK ceria 1 2 39.853' 'PEAK ceria 1 3 46.331' \
      'PEAK ceria 1 4 47.574' 'PEAK ceria 1 5 76.777' 'PEAK ceria 1 6 76.947' 'END ceria 1 6' >&3
    sed '/^DONE/q' <&3

After the `OK` lines, it prints:

    REPORT ceria 1 25.00 5.411608
    ASSIGNED 1 28.64300 1 1 1 28.64314
    KNOWN 2 39.85300 2 39.75897
    KNOWN 3 46.33100 3 46.23887
    ASSIGNED 4 47.57400 2 2 0 47.57374
    ASSIGNED 5 76.77700 3 3 1 76.77711
    KNOWN 6 76.94700 1 76.86759
    SHIFT 0.10011 2
    CELL 5.411608 0.000011 3
    DONE ceria 1

`kind` is `holder` or `standard`. `spacing` is d at 25 °C, from 0.1 to 100 Å. `expansion` is in millionths per kelvin, from -100 to 100, and is rounded to two places. `window` is above 0° and up to 1°. A line may be sent at any time, even inside a step, and applies to every step that ends afterward.

**Known lines choose their peaks before the sample does.** At temperature T, a line's spacing is `spacing × (1 + expansion × (T − 25) / 1,000,000)`, and Bragg's law gives its position. One that the wavelength can't reach takes nothing. Pairs of a line and a peak within its window, the edge included, are settled closest first, skipping any whose line or peak is already used. Ties go to the lower line number, and then the lower angle.

**A known line whose own peak is missing can take one of the sample's,** if that's within its window. So keep windows as narrow as the shift allows.

**Standard lines measure the shift.** Over the peaks that they took, with θ as half the angle that was sent, `s = Σ (angle − position) cos θ / Σ cos² θ`. With at least two such peaks, and s from -1 to 1, each peak that wasn't taken is corrected to `angle − s cos θ`, and is unassigned if that's out of range. Otherwise the report says `NOSHIFT`, and nothing is corrected. A shift never carries over to another step.

**The sample's analysis sees only the peaks that weren't taken, at their corrected angles.** That includes the search for a moved cell, and its count of peaks. In `ASSIGNED`, the predicted position has the peak's correction added back, so it's still within the tolerance of the angle beside it.

## Changing the tolerance
To follow a run at 0.05°, and use 0.4° for steps 30 to 39, near its transition:

    RUN ramp P 4.009 1.540598 0.05
    TOLERANCE ramp 30 0.4
    TOLERANCE ramp 40 0.05

Each is answered `OK TOLERANCE name step`, and has the range and rounding of `RUN`'s tolerance. A step's tolerance is the one that was set for the highest step number at or below its own, or else the one in `RUN`. It's used in matching, in splits and in the search for a moved cell. The last cell carries over as usual, and known lines keep their own windows. A repeat of `RUN` still has to give the tolerance that was first declared.

You may give the steps in any order, and at any time until a step's `END`. Two things get `ERR conflict`, and change nothing:
- **Another tolerance for a step that has ended,** since its report has been given. Set it from the next step instead.
- **A second, different tolerance for the same step number,** even if that step hasn't begun. A mistyped one can only be put right from the step after it.

`STATUS` doesn't show tolerances, so after a lost connection, send again any that weren't confirmed, before you end their steps.

## Measuring a step again
An open step can't be discarded. Once a connection has had `ERR conflict` for a `STEP` or `PEAK` of a run's open step, its `END` and its further peaks for that step get `ERR conflict` too, and change nothing. That lasts until it repeats that `STEP` with the saved temperature, or the step has ended. Repeats of what's saved still get `OK`, and other connections aren't affected.

**To go on, end the first scan as it stands, and send the second as the next step.** If step 1 began at 25 °C, and `STATUS r` says `next PEAK 1 4`:

    STEP r 1 25
    END r 1 3
    STEP r 2 300

If you no longer know the saved temperature, send that `END` on a new connection.

**A scan that agrees with all that's saved can't be told from a resend,** so its further peaks are added to the step. So are those of a second scan that's resumed on a new connection from where `STATUS` says.

## How the cell is found
**The cell may move by up to 2% in a step,** or be that far from the declared one, if you send at least five of its lines. The run's *last cell* is that of the latest step that had one, or else the declared one. A step first *follows* that cell, by matching the peaks from it, refining it, and matching again until it settles. The step then searches for a better one. A cell *hits* a line when one of the peaks that it assigns to that line is within half the tolerance. Another refined cell within 2% of the last is taken if it hits:
- at least five lines,
- at least three lines for every four peaks, not counting repeated positions, and
- more lines than the followed cell does.

Of several, the one with the most hits is taken, then the one with the smaller reported error, and then the one nearest the last cell. The report judges the peaks by it, with the whole tolerance, and the next step carries on from it.

**Your phase's lowest five or more lines give its cell, if they're exactly placed and none is above 165°.** That takes a tolerance of at least 0.001°, and one that isn't so wide that the followed cell hits as many lines. Nearer 180°, rounding a cell to six places can move a line by more than half the tolerance, and the step may get `NOCELL`.

**The search has a limit.** It uses your peaks from the lowest upward, for as long as their h² + k² + l², by the last cell, add up to at most 2 million. That covers the lowest 1,000 lines of any centering, and within it every cell is tried. Past it, only the eight cells that best fit those lower peaks, and hit five lines among them, are tried on the whole step. So with very high lines alone, the followed cell may stand. The longest search takes about 0.2 s, and other clients wait for it.

**If no cell passes, the followed one stands, and can be wrong.** That can happen when over a quarter of the peaks are strays, the second peaks of split lines, or further off than half the tolerance. Following needs a tolerance that covers how far the three lowest lines move, and a move of under 1 part in 5N, where N is the highest line's h² + k² + l². The usual sign of a wrong cell is that many peaks are unassigned.

**A cell can also win by chance hits on strays,** where lines are about as close together as the tolerance. Declaring the strays as known lines keeps them out of the search.

## What can go wrong
A report can keep every rule and still mislead you:
- **A wide tolerance can give a wrong cell with every peak assigned.** A 12 Å cell that shrank to 11.844 Å, measured at a wavelength of 0.41 Å, was reported as 11.927 Å at a tolerance of 0.4°, and rightly at 0.1°.
- **Steps of noise, or a jump of over 2%, can lose the cell for the rest of the run.** Noise, as from a molten sample, can give a cell by chance, and the next step carries on from it. No request sets the cell, so declare a new run.
- **A peak that's found twice, at slightly different angles, is flagged as a split.** So is a Kα2 peak within the tolerance. Remove both kinds before you send them.
- **A distortion that throws a peak outside the tolerance isn't flagged,** and leaves that peak unassigned. Barium titanate's tetragonal pattern is flagged at 0.15°, but not at 0.1°.
- **A standard that's absent, or declared twice, can spoil the shift and the cell,** by taking the sample's peaks.
- **A holder's line can take a split peak, and hide the flag.**

The server has these limits of its own:
- **After a crash on a full disk, even `STATUS` gets `ERR down`,** until there's room for a copy of the journal.
- **A very slow watcher can be dropped while it's still reading,** and has to resume.
- **A low hard limit on open files lets watchers keep the acquisition out.** The server raises a soft limit itself.

NOTES.md has the finer rules, such as rounding, memory and exit codes.

## What's proved
The rules that a report has to keep are proved for every input. Each peak gets at most one reflection, which is allowed and within the tolerance. A cell needs three assigned peaks, and a transition is flagged exactly when a line is split. It's also proved that sending something again doesn't change a run, that no later request changes a step that has ended, and that nothing is confirmed until the journal says that it's on disk.

That the numbers are right is only tested. That covers Bragg's law, the fit, the shift, and the search for a moved cell. So are the text of requests and replies, getting the same reports after a restart, and how watchers are served. The rest of this section and the next give the details.

### In detail
Of the sample's peaks, in every report that the server makes (src/report.stet):
- Each peak has at most one reflection. Its h, k and l are allowed by the declared centering, and its predicted position is within the tolerance.
- If either of the allowed lines beside a peak is within the tolerance, the peak gets the nearer, unless its position is a repeat. A repeat is never assigned.
- A line is reported as split exactly when two or more peaks are assigned to it, and a transition is flagged exactly when a line is split.
- There's a cell only if at least three peaks are assigned, and it's the fit of just those peaks. With three or more, there's none only if the fit's edge is outside 1 to 100 Å, or its edge or error is too large to write or isn't a number.

Of known lines (src/known.stet, src/shift.stet, src/screening.stet, src/findings.stet):
- A line takes at most one peak, within its window and never a repeat, and no peak is taken twice. The closest pairs are settled first, as described above.
- The sample's peaks are just those that weren't taken, aren't repeats and stay in range, in their order and corrected. A step's cell, splits and transition are what those would give alone, and the search is given the same peaks. With no known lines, the sample has every peak that was sent.
- A step gets `SHIFT` or `NOSHIFT` exactly when the run has a standard line, and its count is of the peaks that standards took. Nothing is corrected unless they took two or more and s is from -1 to 1. That there's then always a shift is only tested.
- With its correction added back, a predicted position is within the tolerance of the angle that was sent.

Of the runs in memory (src/run.stet, src/runs.stet, src/moved.stet):
- The runs accept just these: a new run; a run's next step, peak, end or known line; the first tolerance that's set for a step, unless that step has ended with another; and a repeat. Neither a repeat nor a refusal changes anything. That the server never answers `ERR full` or `ERR down` without cause is only tested.
- The runs hold all that was accepted, and nothing else. A step ends with the very temperature and peaks that were accepted for it, and as many as its sender counted.
- A request leaves the other runs alone, and never changes a step that has ended, even if it's a known line or a tolerance. A step is judged by the known lines that the run had when it ended.
- A step is judged by the tolerance that was set for the highest step at or below it, or else the declared one, and the search is given the same. Every assigned peak is within that tolerance of its predicted position.
- A run that's never sent `TOLERANCE` is judged by the tolerance in `RUN`.
- A step is first matched from the run's last cell, or else the declared one, and then again from its refined cell until that settles or a limit is reached. That the limit is seven times is only tested. A step with no cell is matched from the last cell.
- A step only takes another cell if it's refined, is within 2% of the last, and has the hits that are listed above. So it never gives up the followed cell for one that hits no more lines.

Of a step that's measured again (src/disputes.stet, src/session.stet):
- A request that gives the open step another temperature, or another angle for a saved peak, is refused. That connection then can't add a peak to the step or end it, until it repeats the saved `STEP`. The rule refuses nothing else, and never a repeat of what's saved. That the refusal reads `ERR conflict`, and that each connection keeps its own record from one request to the next, are only tested.

Of saving (src/journal.stet, src/server.stet):
- A request changes a run only once the journal has taken it. One that's refused or repeated changes neither.
- A restart never searches for a moved cell. It only reads one from the journal.
- No reply or report is sent until the journal has confirmed that all it has taken is on disk, apart from `ERR down`.

Of watchers (src/server.stet):
- A watcher's place is only freed once its connection has closed. That every watcher is given a place, and that there are only 500, is only tested.

### Where the proofs stop
- **Floating point.** Bragg's law, which predicts a position and says which lines are beside a peak, is only tested. So are the least-squares sums, a known line's position, and the arithmetic of the shift and its correction.
- **Finding a moved cell.** The proofs say which cells a step may take, and not that it gets the right one. That the search starts from the last cell, that it finds the best, and that the step then takes it, before or after a restart, are only tested. A followed cell [can be wrong](#how-the-cell-is-found) and still keep every rule above.
- **Text.** The proofs begin after a request has been read, and end before a reply is worded. The peak numbers in a `SPLIT` line are part of the wording.
- **Restarts.** A record that's read from the journal is never skipped, but that a restart gives the same runs and reports is only tested. Keeping the records is up to `server/wal` and the disk. After a crash, a journal that has lost its end still opens, without the steps that were there.
- **Panics.** The proofs cover calls that return. That taking and correcting peaks, the analysis and the search for a cell always do is only tested, though finding h, k and l is tried on every line that a run can reach. A panic would stop the server.

## What's only tested
The tests, and no proof, cover the following:
- Bragg's law, the choice of line, and the cell and its error, which are compared with plain searches.
- That a cell that moves by under 1 part in 5N is followed, on exact patterns up to 140°.
- That the search finds the best cell, compared with trying every edge on small steps, and with judging every refined cell where many tie. That it finds a cell within 2% from its lowest 5 to 1,000 lines, right up to 165°, and from a noisy pattern with strays and missing lines.
- Known lines' positions, the shift and the corrections, which are compared with plain formulas. On drawn steps, a report's text is compared with that of a run that has no known lines, and is sent just the corrected peaks.
- That on a drawn ramp of tolerances, with restarts, each report's text is that of a run that was declared with the step's tolerance, apart from its `TOLERANCE` line.
- Reading requests, and the wording of replies and the log. On drawn steps, a report's text is read back, checked against the rules, and compared with the report.
- That what was confirmed or reported survives a crash, a power failure or a failing disk, in simulation, and that a journal that was damaged after a clean stop is refused.
- That a record reads back as it was saved, and that the journals of earlier builds still give the same reports, on the sixteen runs in src/golden/. A change to the analysis, other than to the search, that none of those notices could still alter other past reports.
- That a step is the scan of whoever ended it, on drawn scans that are sent whole, and that two clients' drawn requests are answered as a plain model says.
- Resuming after a connection is cut at any byte, and clients that send at the same time.
- That watchers get each step once and in order, compared with a model, and that one that stops reading holds nobody up. That a crowd of them can't keep the acquisition from connecting, or 1,500 of them delay that by 2 s, and that it's owed little text at a time, whatever else it asks for.
- That a full disk or full memory refuses new entries and loses nothing.
- The built program, through a noisy 200-step run, the largest steps, the longest searches, a rising stage, 200 known lines on a full step, 100,000 planned tolerances, 500 watchers and a kill (test/run.py), with its memory full (test/memory.py), beside 500 watchers that ask for the largest reports and don't read (test/watchers.py), behind 1,500 that don't close (test/surplus.py), and beside watchers that flood it with requests (test/chatter.py). These need Python.

The ranges of names and numbers are checked at run time, as a request or a journal's record is read.

## Where things are
The program is in src/.
- **lattice**, **matching**, **refine** and **report** analyze a step, in the quantities that **units** defines.
- Before that, **screening** picks out the sample's peaks, by what **known** takes and **shift** corrects, and **findings** joins the two for the report.
- **moved** has the rule for taking another cell, which **search** and **sweep** look for.
- **run** and **runs** hold the state, and **journal** saves it.
- **session** is one client's conversation. **inbox** splits its bytes into lines, **protocol** reads those as requests, and **disputes** keeps a second scan out of the open step. **wording** words the replies and reports, and **step_log** the log.
- **server** is the event loop, and **main** starts it.

A module's tests are beside it, and share the powder patterns in patterns.tests and the reader of reports in reading.tests. src/scenarios/ tests the whole server on a simulated network and disk, with a file for each subject and one set of helpers. The scripts in test/ run the built server, through test/harness.py. To check everything, run `stet prove --thorough` and `stet test --thorough --scripts`.
