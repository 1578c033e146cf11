# Heating run cell tracker

A TCP server for in-situ powder diffraction. Acquisition software streams the peak positions that it found at each temperature. The server matches each peak to a reflection of the cubic phase, refines the cell edge by least squares, and sends back the cell and its error. When a line splits, it flags a likely transition. Everything is journaled, so a restarted server rebuilds its runs and clients resume where they left off.

    stet build
    tmp/main --listen 127.0.0.1:7000 --data data

There's no sign-in, so listen only on this machine or a network that you trust. Each step's assignments, cell and transition are logged to standard error.

## An example
Barium titanate, with its 200 line split. Run this in bash:

    exec 3<>/dev/tcp/127.0.0.1/7000
    printf '%s\n' 'RUN bto P 4.009 1.540598 0.4' 'STEP bto 1 100' \
      'PEAK bto 1 1 38.885' 'PEAK bto 1 2 44.990' 'PEAK bto 1 3 45.320' 'END bto 1 3' >&3
    sed '/^DONE/q' <&3

After an `OK` for each request, it prints:

    REPORT bto 1 100.00 4.011502
    ASSIGNED 1 38.88500 1 1 1 38.85246
    ASSIGNED 2 44.99000 2 0 0 45.16895
    ASSIGNED 3 45.32000 2 0 0 45.16895
    CELL 4.011502 0.008533 3
    SPLIT 2 0 0 2 3
    TRANSITION 100.00
    DONE bto 1

## The protocol
A request is a line of words, and gets one `OK …` or `ERR …` line, in order. You needn't wait for it before you send the next. Lengths are in Å, angles in degrees of 2θ, and temperatures in °C. A run's steps, and a step's peaks, are numbered from 1.

| Request | What it does |
|-|-|
| `RUN name centering cell wavelength tolerance` | Declares a run. The centering is `P`, `I` or `F`, the cell 1 to 100, the wavelength 0.1 to 20, and the tolerance up to 5. A name has up to 64 letters, digits, `-`, `_` and `.` |
| `STEP name step temperature` | Begins the next step, at -273.15 to 10,000 °C |
| `PEAK name step number angle` | Adds the step's next peak, of up to 1,000 |
| `END name step count` | Ends the step, which has to have that many peaks. Its report follows the `OK` |
| `STATUS name` | Says where to resume: `OK STATUS name next STEP 3`, or `OK STATUS name next PEAK 3 5` inside a step |
| `WATCH name step` | Sends the reports from that step on, and each new one as its step ends |

**Choose a tolerance that's wider than the splitting you expect,** since a line counts as split when two or more peaks are within the tolerance of it. It also has to cover how far the three lowest lines move in one step.

| A report's line | What it says |
|-|-|
| `REPORT name step temperature reference` | `reference` is the cell that predicted the positions. It's normally the refined one |
| `ASSIGNED number angle h k l predicted` or `UNASSIGNED number angle` | One for each peak |
| `CELL edge error assigned` or `NOCELL assigned` | The error is one standard deviation |
| `SPLIT h k l number number …` | One for each split line, with its peaks |
| `TRANSITION temperature` | Only if a line is split |
| `DONE name step` | The report is complete |

An `OK` means that the request is on disk. Anything may be sent again, and gets the same reply. So after a lost connection, either ask `STATUS` or send the whole step again. A watcher resumes from the step after its last `DONE`.

| `ERR` | Why |
|-|-|
| `invalid FIELD` | That field is malformed or out of range |
| `unknown-run` | The run hasn't been declared |
| `out-of-order` | Something that comes before it is missing |
| `conflict` | It disagrees with what the run already has |
| `full` | The disk or the memory is full, and nothing was saved |
| `down` | The disk failed. What wasn't confirmed may or may not be saved, so reconnect and resume |
| `syntax`, `too-long` | The line isn't a request, or is over 512 bytes. The connection is closed |

## What's proved
Of every report that the server makes (src/report.stet):
- Each peak has at most one reflection. Its h, k and l are allowed by the declared centering, and its predicted position is within the tolerance. The prediction itself, by Bragg's law, is only tested.
- A line is reported as split exactly when two or more peaks are assigned to it, and a position that's sent twice isn't assigned twice.
- There's a cell only if at least three peaks are assigned.
- A transition is flagged exactly when a line is split.

Of each change to a run in memory (src/run.stet):
- A step that has ended never changes, and a refused change changes nothing.
- An accepted peak is in the place that its sender numbered, and sending it again changes nothing.
- A step ends with just as many peaks as its sender counted.

## What's only tested
- That a peak in reach of a line does get the nearest one, and that the cell and its error are right. Both are compared with plain searches.
- Reading requests, and the wording of replies, reports and the log.
- That what was confirmed or reported survives a crash, a power failure or a failing disk, in simulation.
- Resuming after a connection is cut at any byte, and that watchers get each step once without holding anyone up.
- The built program, through a noisy 200-step run, the largest steps, 499 watchers and a kill (test/run.py, which needs Python).

## Where things are
In src/, **lattice**, **matching**, **refine** and **report** analyze a step. **run** and **runs** hold the state, and **journal** saves it. **protocol** and **session** handle one client's lines, and **server** is the event loop.
