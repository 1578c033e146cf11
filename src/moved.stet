// When a step takes another cell in place of the one that's followed from the run's last.
import ./matching { Setup }
import ./report { Report, Scan }
import ./units { Angstroms, Edge }

pub const min_hits = 5
const max_move_percent = 2

// The lines that have one of their peaks within half the tolerance.
pub fn hit_lines(judged: Report) -> Set<Int> {
  claim every line: Int {
    result.has(line) == any i, each in judged.assignments {
      each is some(assignment)
        and assignment.reflection.line() == line
        and 2 * (judged.scan.peaks[i] - assignment.predicted).abs() <= judged.setup.tolerance
    }
  }

  var lines = Set<Int>()
  for i, each in judged.assignments {
    assignment = each else continue
    if (judged.scan.peaks[i] - assignment.predicted).abs() * 2 <= judged.setup.tolerance {
      lines.add(assignment.reflection.line())
    }
  }

  lines
}

// Whether `other` may be given in place of `followed`, in a run whose last cell is `last`.
pub spec fn may_replace(other: Report, followed: Report, last: Edge) -> Bool {
  hits = hit_lines(other).size
  other.cell?.edge == other.reference  // It's refined, and the peaks are judged by that very cell.
    and 50 * (other.reference.units - last.units).abs() <= last.units
    and hits >= 5
    and 4 * hits >= 3 * Set.of(followed.scan.peaks).size
    and hits > hit_lines(followed).size
}

// The fewest lines that another cell has to hit.
pub fn hits_needed(followed: Report) -> Int {
  positions = Set.of(followed.scan.peaks).size
  max(max(min_hits, (3 * positions).ceil_div(4)), hit_lines(followed).size + 1)
}

// The furthest that a cell is looked for from the run's last, either way.
pub fn max_move(last: Edge) -> Angstroms { Angstroms.units(last.units * max_move_percent / 100) }

pub fn replaces(other: Report, followed: Report, last: Edge) -> Bool {
  claim result == may_replace(other, followed, last)

  other.cell?.edge == other.reference
    and (other.reference - last).abs() <= max_move(last)
    and hit_lines(other).size >= hits_needed(followed)
}

// Whether a report is matched from the run's last cell, or else may replace the one that is.
pub spec fn is_judged_from(given: Report, last: Edge) -> Bool {
  given.reference == report.reference_for(given.setup, last, given.scan)
    or may_replace(given, report.analyze(given.setup, last, given.scan), last)
}

// A step's report. `moved_to` is the cell that a search found, which is only taken by the rule.
pub fn conclude(setup: Setup, last: Edge, scan: Scan, moved_to: Edge?) -> Report {
  claim result.setup == setup and result.scan == scan and is_judged_from(result, last)
  claim result == report.analyze(setup, last, scan)
    or (moved_to is not none and may_replace(result, report.analyze(setup, last, scan), last))

  claim if moved_to is some(edge)
      and may_replace(report.analyze(setup, edge, scan), report.analyze(setup, last, scan), last) {
    result == report.analyze(setup, edge, scan)
  }

  followed = report.analyze(setup, last, scan)
  other = report.analyze(setup, moved_to else return followed, scan)
  if replaces(other, followed, last) { other } else { followed }
}
