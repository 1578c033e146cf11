import ./lattice { Centering }
import ./patterns { copper }
import ./units { Angstroms, Tolerance }

const face = Setup { centering: :face, wavelength: copper, tolerance: 0.1 }

fn analyze_silicon(peaks: [Angle]) -> Report {
  analyze(face, 5.431, Scan { temperature: 25, peaks: copy peaks })
}

test "lines that have moved out of reach are found from the refined cell" {
  // These are for an edge of 5.438, which moves the last two by 0.2° and 0.4°.
  report = analyze_silicon([28.40468, 47.23764, 56.04312, 106.50884, 136.51831])
  expect report.assigned_count() == 5 and report.reference == 5.438
  expect report.cell == Cell { edge: 5.438, error: 0 }
}

test "an impurity's peaks don't move the cell" {
  pure: List<Angle> = [28.44, 47.31, 56.12]
  expect analyze_silicon(pure).cell is not none
  expect analyze_silicon(pure + [26.64, 50.14]).cell == analyze_silicon(pure).cell
}

test "a peak that's found twice doesn't make up the three" {
  expect analyze_silicon([28.44, 47.3, 28.44]).cell is none
}

// Barium titanate, whose cubic cell distorts as it's cooled through 130 °C and again through 5 °C.
fn analyze_titanate(peaks: [Angle]) -> Report {
  setup = Setup { centering: :primitive, wavelength: copper, tolerance: 0.4 }
  analyze(setup, 4.009, Scan { temperature: 25, peaks: copy peaks })
}

test "a cubic pattern isn't a transition, even beside a stray peak or with a peak found twice" {
  report = analyze_titanate([22.156, 31.534, 38.878, 45.199, 45.199, 45.9])
  expect report.assigned_count() == 4 and not report.is_transition()
}

test "each line that splits is reported once, whatever the order of the peaks" {
  peaks: List<Angle> = [22.01, 22.24, 31.48, 31.65, 38.89, 44.88, 45.2, 45.38]
  report = analyze_titanate(each(peaks, peaks.reversed()))
  expect report.split_lines == [1, 2, 4] and report.is_transition()
  expect report.peaks_on(4).size == 3 and report.assigned_count() == 8
}

test "a split is flagged even when there are too few peaks for a cell" {
  report = analyze_titanate([44.88, 45.38])
  expect report.is_transition() and report.cell is none
}

test "two lines that are closer than the tolerance aren't taken for a split" {
  setup = Setup { centering: :primitive, wavelength: 1, tolerance: 1 }
  report = analyze(setup, 10, Scan { temperature: 25, peaks: [59.66865, 60] })
  expect report.assigned_count() == 2 and not report.is_transition()
}

test "any scan can be analyzed" (setup: Setup, expected: Edge, scan: Scan) {
  report = analyze(setup, expected, scan)
  expect report.split_lines.all(line => report.peaks_on(line).size >= 2)
}

type LabCell = Angstroms where 3 <= it <= 25
type Strain = Int where -100 <= it <= 100  // In hundredths of the most that can be followed.

// A dense pattern that moves further than this can be matched to the wrong lines.
test "a whole pattern is followed if the cell moves by under 1 part in 5 times its highest line" (
  centering: Centering,
  tolerance: Tolerance,
  expected: LabCell,
  strain: Strain,
) {
  setup = Setup { centering, wavelength: copper, tolerance }
  highest = (2.0 * F64(expected) * 70.0.to_radians().sin() / F64(copper)).powi(2).floor()
  moved = F64(expected) * (1.0 + F64(strain) / 100.0 / (5.0 * highest))
  edge = Edge.of(Angstroms.from_float(moved, :half_even) else panic("it's finite"))
    else panic("it's in range")

  lines = List
    .filled_by(highest.to_int() else panic("it's finite"), i => i + 1)
    .filter(line => centering.reflection_on(line) is not none)
  peaks = lines.map(line => predicted(edge, line))
  lowest = lines.first_items(3)
  if lowest.all(line => (predicted(edge, line) - predicted(expected, line)).abs() <= tolerance) {
    report = analyze(setup, expected, Scan { temperature: 25, peaks })
    expect report.assignments.map(each => line_of(each) else 0) == lines
    expect report.cell is some(cell) and (cell.edge - edge).abs() <= 0.000001
    expect not report.is_transition()
  }
}

fn predicted(edge: Edge, line: Int) -> Angle {
  matching.predicted_angle(copper, edge, line) else panic("the pattern ends near 140°")
}
