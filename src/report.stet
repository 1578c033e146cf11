// What one step's peaks say about the sample. Only this module can make a Report, and none can
// break the rules that are claimed below its type.
import ./lattice
import ./matching { Assignment, Setup }
import ./refine { Cell, Observation }
import ./units { Angle, Edge, Temperature }

const max_rematches = 7

// What was measured at one step.
pub data Scan { temperature: Temperature, peaks: List<Angle> = [] }

pub type Report {
  pub readonly setup: Setup,
  pub readonly scan: Scan,
  pub readonly reference: Edge,                 // The cell that predicted the positions.
  pub readonly assignments: List<Assignment?>,  // One for each peak.
  pub readonly cell: Cell?,
  pub readonly split_lines: List<Int>,  // The h² + k² + l² of each line that has split.
}
  // A peak has at most one reflection, which is allowed and within the tolerance.
  claim @assignments.size == @scan.peaks.size and every i, each in @assignments {
    if each is some(assignment) {
      matching.is_sound(@setup, @reference, @scan.peaks[i], assignment)
    }
  }
  // A peak that isn't a repeat gets the nearer of the lines beside it, if one is within the
  // tolerance.
  claim every i, each in @assignments {
    @scan.peaks[..i].has(@scan.peaks[i])
      or matching.is_nearest(@setup, @reference, @scan.peaks[i], each)
  }
  // There's a cell only if at least three peaks were assigned.
  claim @cell is none or @assignments.count(each => each is not none) >= 3
  // The cell is the fit of this report's own assigned peaks.
  claim @cell == refine.fit(@setup.wavelength, observations(@scan.peaks, @assignments))
  // Two peaks share a line only if it's reported as split.
  claim every line: Int {
    if has_two_peaks(@assignments, line) { @split_lines.has(line) }
  }
  // A line that's reported as split has two peaks.
  claim every line in @split_lines { has_two_peaks(@assignments, line) }
  // One peak that was found twice can't pass for two.
  claim every j, each in @assignments {
    if each is not none { not @scan.peaks[..j].has(@scan.peaks[j]) }
  }

spec fn has_two_peaks(assignments: [Assignment?], line: Int) -> Bool {
  assignments.count(each => line_of(each) == line) >= 2
}

fn line_of(assignment: Assignment?) -> Int? {
  // Both the code and the claims tell peaks' lines apart by this, so a slip here would fool both.
  claim match assignment {
    some(found) => result is some(line) and lattice.is_on(found.reflection, line)
    none => result is none
  }

  (try assignment).reflection.line()
}

// The edge that's refined from a scan's peaks, when they're matched to the lines of `reference`.
fn refined_edge(setup: Setup, reference: Edge, scan: Scan) -> Edge? {
  match_and_fit(setup, reference, scan).cell?.edge
}

// The cell that a scan is judged by, when the run comes to it with the cell `expected`.
pub spec fn reference_for(setup: Setup, expected: Edge, scan: Scan) -> Edge {
  rematched(setup, expected, scan, max_rematches)
}

spec fn rematched(setup: Setup, from: Edge, scan: Scan, times: Int) -> Edge {
  edge = refined_edge(setup, from, scan) else return from
  if times <= 0 or edge == from or refined_edge(setup, edge, scan) is none { return from }
  rematched(setup, edge, scan, times - 1)
}

// `expected` is the cell before this step. As the lattice expands, the high-angle lines are the
// first to move out of its reach, so the peaks are matched again from the refined cell until it
// settles. It usually does at once, and the limit is for a peak that keeps going in and out.
pub fn analyze(setup: Setup, expected: Edge, scan: Scan) -> Report {
  claim result.setup == setup and result.scan == scan
  claim result.reference == reference_for(setup, expected, scan)

  // Matching again never costs a step its cell, and a step with no cell never moves the reference.
  claim (result.cell is none) == (refined_edge(setup, expected, scan) is none)
  claim if result.cell is none { result.reference == expected }

  var report = match_and_fit(setup, expected, scan)
  for done in 0..max_rematches {
    invariant report.cell?.edge == refined_edge(setup, report.reference, scan)
    invariant rematched(setup, report.reference, scan, max_rematches - done)
      == reference_for(setup, expected, scan)

    edge = report.cell?.edge else break
    if edge == report.reference { break }
    next = match_and_fit(setup, edge, scan)
    if next.cell is none { break }
    report = next
  }

  report
}

fn match_and_fit(setup: Setup, reference: Edge, scan: Scan) -> Report {
  claim result.setup == setup and result.scan == scan and result.reference == reference

  assignments = matching.assign(setup, reference, scan.peaks)
  cell = refine.fit(setup.wavelength, observations(scan.peaks, assignments))
  Report { setup, scan, reference, assignments, cell, split_lines: shared_lines(assignments) }
}

fn observations(peaks: [Angle], assignments: [Assignment?]) -> List<Observation> {
  require peaks.size == assignments.size
  claim result.size == assignments.count(each => each is not none)

  // Each assigned peak is there with its own line, after those that were assigned before it.
  claim every i, each in assignments {
    if each is some(assignment) {
      result[assignments[..i].count(other => other is not none)]
        == Observation { angle: peaks[i], line: assignment.reflection.line() }
    }
  }

  var found = List<Observation>()
  for i, each in assignments {
    if each is some(assignment) {
      found.push(Observation { angle: peaks[i], line: assignment.reflection.line() })
    }
  }

  found
}

// The lines that more than one peak is assigned to, from the lowest.
fn shared_lines(assignments: [Assignment?]) -> List<Int> {
  claim every line: Int { result.has(line) == has_two_peaks(assignments, line) }

  var seen = Set<Int>(), shared = List<Int>()
  for at, each in assignments {
    invariant every line: Int {
      seen.has(line) == (assignments[..at].count(other => line_of(other) == line) >= 1)
    }

    invariant every line: Int { shared.has(line) == has_two_peaks(assignments[..at], line) }

    line = line_of(each) else continue
    if not seen.add(line) { shared.push_unique(line) }
  }

  shared.sorted()
}

pub fn Report.is_transition(self) -> Bool {
  // A transition is flagged exactly when some line has two peaks.
  claim result == any line: Int { has_two_peaks(@assignments, line) }

  not @split_lines.is_empty()
}

// The positions in the scan of the peaks that are assigned to a line.
pub fn Report.peaks_on(self, line: Int) -> List<Int> {
  List.filled_by(@assignments.size, i => i).filter(i => line_of(@assignments[i]) == line)
}

pub fn Report.assigned_count(self) -> Size { @assignments.count(each => each is not none) }
