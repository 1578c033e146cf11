import ./matching { Setup }
import ./patterns { as_angle, two_theta }
import ./run { Declaration }
import ./units { Angle, Angstroms, Celsius, Degrees, Edge, Temperature, Tolerance, Wavelength }

// The whole text of a report, which the server only ever words a line at a time.
pub fn report_lines(name: Name, run: Run, step: StepNumber) -> Text {
  var cursor = ReportCursor(name, step), text = ""
  while not cursor.is_finished() { text.add(cursor.next_line(run)) }
  text
}

// ## What a client reads
// The rules are proved of a Report, but a client only has its text.

data PrintedPeak { angle: Degrees, assignment: (Reflection, Degrees)? }

data PrintedReport {
  temperature: Celsius,
  reference: Angstroms,
  tolerance: Degrees? = none,
  peaks: List<PrintedPeak> = [],
  cell: (Angstroms, Angstroms)? = none,
  assigned_count: Int = 0,
  splits: List<(Reflection, List<Int>)> = [],  // With the numbers of each line's peaks.
  transition: Celsius? = none,
}

// Reads the report of step 7 of the run "si" as README.md describes it, and refuses anything else.
fn read_report(text: Str) -> PrintedReport {
  lines = text.lines().map(line => line.split(' ').list())
  ["REPORT", "si", "7", temperature, reference] = lines[0] else panic("it has no heading")
  var printed = PrintedReport {
    temperature: exact<Celsius>(temperature),
    reference: exact<Angstroms>(reference),
  }

  var at = 1
  if lines[at] is ["TOLERANCE", tolerance] {
    printed.tolerance = exact<Degrees>(tolerance)
    at += 1
  }

  while lines[at][0] is "ASSIGNED" | "UNASSIGNED" {
    expect lines[at][1] == "{printed.peaks.size + 1}"
    printed.peaks.push(read_peak(lines[at]))
    at += 1
  }

  match lines[at] {
    ["CELL", edge, error, count] => {
      printed.cell = (exact<Angstroms>(edge), exact<Angstroms>(error))
      printed.assigned_count = integer(count)
    }
    ["NOCELL", count] => printed.assigned_count = integer(count)
    else => panic("it says nothing of the cell")
  }

  at += 1
  while lines[at] is ["SPLIT", h, k, l, ..] {
    printed.splits.push((read_indices(h, k, l), lines[at][4..].map(integer)))
    at += 1
  }

  if lines[at] is ["TRANSITION", flagged] {
    printed.transition = exact<Celsius>(flagged)
    at += 1
  }

  expect at == lines.size - 1 and text.ends_with("\nDONE si 7\n")
  printed
}

fn read_peak(words: [Str]) -> PrintedPeak {
  assignment: (Reflection, Degrees)? = match words {
    ["ASSIGNED", _, _, h, k, l, predicted] => (read_indices(h, k, l), exact<Degrees>(predicted))
    ["UNASSIGNED", _, _] => none
    else => panic("that isn't a peak")
  }

  PrintedPeak { angle: exact<Degrees>(words[2]), assignment }
}

fn read_indices(h: Str, k: Str, l: Str) -> Reflection {
  Reflection { h: integer(h), k: integer(k), l: integer(l) }
}

fn integer(word: Str) -> Int { word.to_int() else panic("{word} isn't an integer") }

fn exact<D: Decimal>(word: Str) -> D { D.read(word) else panic("{word} isn't a decimal") }

fn sum_of_squares(hkl: Reflection) -> Int { hkl.h.pow(2) + hkl.k.pow(2) + hkl.l.pow(2) }

// Checks rules 1 to 4 of NOTES.md, from nothing but what was declared and what was printed.
fn check_rules(setup: Setup, printed: PrintedReport) {
  var numbers_by_line = Map<Int, List<Int>>()
  for i, peak in printed.peaks {
    (hkl, predicted) = peak.assignment else continue
    expect match setup.centering {
      :primitive => true
      :body => (hkl.h + hkl.k + hkl.l) % 2 == 0
      :face => hkl.h % 2 == hkl.k % 2 and hkl.k % 2 == hkl.l % 2
    }

    line = sum_of_squares(hkl)
    by_bragg = two_theta(setup.wavelength, F64(printed.reference), line)
    expect (by_bragg - F64(predicted)).abs() <= 1e-5
    expect (peak.angle - predicted).abs() <= setup.tolerance
    numbers_by_line.get_or_insert(line, []).push(i + 1)
  }

  shared =
    numbers_by_line.entry_list().filter(each => each.value.size > 1).sorted_by(each => each.key)
  expect printed.splits.map(((hkl, numbers)) => (sum_of_squares(hkl), copy numbers))
    == shared.map(each => (each.key, copy each.value))
  for (hkl, numbers) in printed.splits {
    expect numbers.all(
      number => printed.peaks[number - 1].assignment is some((own, _)) and own == hkl
    )
  }

  expect printed.assigned_count == printed.peaks.count(peak => peak.assignment is not none)
  if printed.cell is not none { expect printed.assigned_count >= 3 }
  if shared.is_empty() {
    expect printed.transition is none
  } else {
    expect printed.transition == printed.temperature
  }
}

// Each assigned peak gives an edge by itself, and any fair fit is somewhere among those.
fn check_cell(wavelength: Wavelength, printed: PrintedReport) {
  edges = printed.peaks.filter_map(peak => {
    (hkl, _) = try peak.assignment
    sine = (F64(peak.angle) / 2.0).to_radians().sin()
    F64(wavelength) * F64(sum_of_squares(hkl)).sqrt() / (2.0 * sine)
  })

  if printed.cell is some((edge, _)) {
    expect edges.any(own => own <= F64(edge) + 1e-6) and edges.any(own => own >= F64(edge) - 1e-6)
  } else {
    expect edges.size < 3 or edges.any(own => own < 1.0 or own > 100.0)
  }
}

fn check_says_the_same(printed: PrintedReport, report: Report) {
  expect printed.temperature == report.scan.temperature and printed.reference == report.reference
  expect printed.peaks.size == report.scan.peaks.size
  for i, peak in printed.peaks {
    expect peak.angle == report.scan.peaks[i]
    expect peak.assignment
      == report.assignments[i].map(found => (found.reflection, Degrees(found.predicted)))
  }

  expect printed.cell == report.cell.map(cell => (Angstroms(cell.edge), cell.error))
  expect printed.splits.map(((hkl, _)) => sum_of_squares(hkl)) == report.split_lines
  expect (printed.transition is not none) == report.is_transition()
}

// Angles that are drawn freely seldom land on a line, so most are aimed at one of a few.
type FewLines = Int where 1 <= it <= 12
type Miss = Int where -12 <= it <= 12  // In tenths of the tolerance.
type DrawnPeak = near(FewLines, Miss) | stray(Angle)

fn place(peak: DrawnPeak, setup: Setup, cell: Edge) -> Angle? {
  match peak {
    :near(line, miss) => as_angle(
      two_theta(setup.wavelength, F64(cell), line) + F64(miss) * F64(setup.tolerance) / 10.0
    )
    :stray(angle) => angle
  }
}

test "the lines that are sent keep the rules, and say what the report says" (
  setup: Setup,
  cell: Edge,
  temperature: Temperature,
  drawn: List<DrawnPeak>,
  other_tolerance: Tolerance?,
) {
  peaks = drawn.filter_map(peak => place(peak, setup, cell))
  scan = report.Scan { temperature, peaks }
  declared = Setup { ..setup, tolerance: other_tolerance else setup.tolerance }
  var si = Run.new(Declaration { setup: declared, cell })
  if other_tolerance is not none { si.add(:tolerance(7, setup.tolerance)) }
  for step in 1..=7 {
    sent = if step == 7 { peaks[..] } else { [] }
    si.add(:begin(step, temperature))
    for i, angle in sent { si.add(:peak(step, i + 1, angle)) }
    si.add(:end(step, sent.size))
  }

  printed = read_report(report_lines("si", si, 7))
  if declared == setup {
    expect printed.tolerance is none
  } else {
    expect printed.tolerance == Degrees(setup.tolerance)
  }

  check_rules(setup, printed)
  check_cell(setup.wavelength, printed)
  check_says_the_same(printed, report.analyze(setup, cell, scan))
}
