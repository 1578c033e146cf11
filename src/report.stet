// What one step's peaks say about the sample. Only this module can make a Report, and none can
// break the rules that are claimed below its type.
import ./matching { Assignment, Setup }
import ./units { Angle, Edge, Temperature }

// What was measured at one step.
pub data Scan { temperature: Temperature, peaks: List<Angle> = [] }

pub type Report {
  pub readonly setup: Setup,
  pub readonly scan: Scan,
  pub readonly reference: Edge,                 // The cell that predicted the positions.
  pub readonly assignments: List<Assignment?>,  // One for each peak.
}
  // A peak has at most one reflection, which is allowed and within the tolerance.
  claim @assignments.size == @scan.peaks.size and every i, each in @assignments {
    if each is some(assignment) {
      matching.is_sound(@setup, @reference, @scan.peaks[i], assignment)
    }
  }

pub fn analyze(setup: Setup, reference: Edge, scan: Scan) -> Report {
  claim result.setup == setup and result.scan == scan

  Report { setup, scan, reference, assignments: matching.assign(setup, reference, scan.peaks) }
}
