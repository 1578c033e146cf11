// What one step's peaks say about the sample. Only this module can make a Report, and none can
// break the rules that are claimed below its type.
import ./matching { Assignment, Setup }
import ./refine { Cell, Observation }
import ./units { Angle, Edge, Temperature }

const max_rematches = 7

// What was measured at one step.
pub data Scan { temperature: Temperature, peaks: List<Angle> = [] }

pub type Report {
  pub readonly setup: Setup,
  pub readonly scan: Scan,
  pub readonly reference: Edge,                 // The cell that predicted the positions.
  pub readonly assignments: List<Assignment?>,  // One for each peak.
  pub readonly cell: Cell?,
}
  // A peak has at most one reflection, which is allowed and within the tolerance.
  claim @assignments.size == @scan.peaks.size and every i, each in @assignments {
    if each is some(assignment) {
      matching.is_sound(@setup, @reference, @scan.peaks[i], assignment)
    }
  }
  // There's a cell only if at least three peaks were assigned.
  claim @cell is none or @assignments.count(each => each is not none) >= 3

// `expected` is the cell before this step. As the lattice expands, the high-angle lines are the
// first to move out of its reach, so the peaks are matched again from the refined cell until it
// settles. It usually does at once, and the limit is for a peak that keeps going in and out.
pub fn analyze(setup: Setup, expected: Edge, scan: Scan) -> Report {
  claim result.setup == setup and result.scan == scan

  var report = match_and_fit(setup, expected, scan)
  for _ in 0..max_rematches {
    edge = report.cell?.edge else break
    if edge == report.reference { break }
    next = match_and_fit(setup, edge, scan)
    if next.cell is none { break }
    report = next
  }

  report
}

fn match_and_fit(setup: Setup, reference: Edge, scan: Scan) -> Report {
  claim result.setup == setup and result.scan == scan

  assignments = matching.assign(setup, reference, scan.peaks)
  cell = refine.fit(setup.wavelength, observations(scan.peaks, assignments))
  Report { setup, scan, reference, assignments, cell }
}

fn observations(peaks: [Angle], assignments: [Assignment?]) -> List<Observation> {
  require peaks.size == assignments.size
  claim result.size == assignments.count(each => each is not none)

  var found = List<Observation>()
  for i, each in assignments {
    if each is some(assignment) {
      found.push(Observation { angle: peaks[i], line: assignment.reflection.line() })
    }
  }

  found
}

pub fn Report.assigned_count(self) -> Size { @assignments.count(each => each is not none) }
