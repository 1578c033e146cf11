import ./matching { Setup }
import ./patterns { as_angle, two_theta }
import ./reading { PrintedReport, read_report }
import ./run { Declaration }
import ./units { Angle, Angstroms, Celsius, Degrees, Edge, Temperature, Tolerance, Wavelength }

// The whole text of a report, which the server only ever words a line at a time.
pub fn report_lines(name: Name, run: Run, step: StepNumber) -> Text {
  var cursor = ReportCursor(name, step), text = ""
  while not cursor.is_finished() { text.add(cursor.next_line(run)) }
  text
}

// ## What a client reads
// The rules are proved of a Report, but a client only has its text.

fn sum_of_squares(hkl: Reflection) -> Int { hkl.h.pow(2) + hkl.k.pow(2) + hkl.l.pow(2) }

// Checks rules 1 to 4 of NOTES.md, from nothing but what was declared and what was printed.
fn check_rules(setup: Setup, printed: PrintedReport) {
  var numbers_by_line = Map<Int, List<Int>>()
  for i, peak in printed.peaks {
    :assigned(hkl, predicted) = peak.verdict else continue
    expect match setup.centering {
      :primitive => true
      :body => (hkl.h + hkl.k + hkl.l) % 2 == 0
      :face => hkl.h % 2 == hkl.k % 2 and hkl.k % 2 == hkl.l % 2
    }

    line = sum_of_squares(hkl)
    by_bragg = two_theta(setup.wavelength, F64(printed.reference), line)
    expect (by_bragg - F64(predicted)).abs() <= 1e-5
    expect (peak.angle - predicted).abs() <= setup.tolerance
    numbers_by_line.get_or_insert(line, []).push(i + 1)
  }

  shared =
    numbers_by_line.entry_list().filter(each => each.value.size > 1).sorted_by(each => each.key)
  expect printed.splits.map(((hkl, numbers)) => (sum_of_squares(hkl), copy numbers))
    == shared.map(each => (each.key, copy each.value))
  for (hkl, numbers) in printed.splits {
    expect numbers.all(
      number => printed.peaks[number - 1].verdict is :assigned(own, _) and own == hkl
    )
  }

  expect printed.assigned_count == printed.peaks.count(peak => peak.verdict is :assigned(_, _))
  if printed.cell is not none { expect printed.assigned_count >= 3 }
  if shared.is_empty() {
    expect printed.transition is none
  } else {
    expect printed.transition == printed.temperature
  }
}

// Each assigned peak gives an edge by itself, and any fair fit is somewhere among those.
fn check_cell(wavelength: Wavelength, printed: PrintedReport) {
  edges = printed.peaks.filter_map(peak => {
    :assigned(hkl, _) = peak.verdict else return none
    sine = (F64(peak.angle) / 2.0).to_radians().sin()
    F64(wavelength) * F64(sum_of_squares(hkl)).sqrt() / (2.0 * sine)
  })

  if printed.cell is some((edge, _)) {
    expect edges.any(own => own <= F64(edge) + 1e-6) and edges.any(own => own >= F64(edge) - 1e-6)
  } else {
    expect edges.size < 3 or edges.any(own => own < 1.0 or own > 100.0)
  }
}

fn check_says_the_same(printed: PrintedReport, report: Report) {
  expect printed.temperature == report.scan.temperature and printed.reference == report.reference
  expect printed.peaks.size == report.scan.peaks.size
  for i, peak in printed.peaks {
    expect peak.angle == report.scan.peaks[i]
    match report.assignments[i] {
      some(found) => expect peak.verdict == :assigned(found.reflection, found.predicted)
      none => expect peak.verdict is :unassigned
    }
  }

  expect printed.shift is none
  expect printed.cell == report.cell.map(cell => (Angstroms(cell.edge), cell.error))
  expect printed.splits.map(((hkl, _)) => sum_of_squares(hkl)) == report.split_lines
  expect (printed.transition is not none) == report.is_transition()
}

// Angles that are drawn freely seldom land on a line, so most are aimed at one of a few.
type FewLines = Int where 1 <= it <= 12
type Miss = Int where -12 <= it <= 12  // In tenths of the tolerance.
type DrawnPeak = near(FewLines, Miss) | stray(Angle)

fn place(peak: DrawnPeak, setup: Setup, cell: Edge) -> Angle? {
  match peak {
    :near(line, miss) => as_angle(
      two_theta(setup.wavelength, F64(cell), line) + F64(miss) * F64(setup.tolerance) / 10.0
    )
    :stray(angle) => angle
  }
}

test "the lines that are sent keep the rules, and say what the report says" (
  setup: Setup,
  cell: Edge,
  temperature: Temperature,
  drawn: List<DrawnPeak>,
  other_tolerance: Tolerance?,
) {
  peaks = drawn.filter_map(peak => place(peak, setup, cell))
  scan = report.Scan { temperature, peaks }
  declared = Setup { ..setup, tolerance: other_tolerance else setup.tolerance }
  var si = Run.new(Declaration { setup: declared, cell })
  if other_tolerance is not none { si.add(:tolerance(7, setup.tolerance)) }
  for step in 1..=7 {
    sent = if step == 7 { peaks[..] } else { [] }
    si.add(:begin(step, temperature))
    for i, angle in sent { si.add(:peak(step, i + 1, angle)) }
    si.add(:end(step, sent.size))
  }

  printed = read_report(report_lines("si", si, 7), "si", 7)
  if declared == setup {
    expect printed.tolerance is none
  } else {
    expect printed.tolerance == Degrees(setup.tolerance)
  }

  check_rules(setup, printed)
  check_cell(setup.wavelength, printed)
  check_says_the_same(printed, report.analyze(setup, cell, scan))
}
