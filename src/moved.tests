import ./patterns { copper }
import ./units { Angle }

const face = Setup { centering: :face, wavelength: copper, tolerance: 0.1 }

fn scan_of(peaks: [Angle]) -> Scan { Scan { temperature: 25, peaks: copy peaks } }

// With the cell equal to the wavelength, 100 is at exactly 60°, and 110 at 90°.
fn unit_hits(peaks: [Angle]) -> List<Int> {
  setup = Setup { centering: :primitive, wavelength: 2, tolerance: 0.1 }
  hit_lines(report.analyze(setup, 2, scan_of(peaks))).keys()
}

expect unit_hits([59.95, 90.05]) == [1, 2]
expect unit_hits([59.94999, 90.05001]).is_empty()
expect unit_hits([59.99, 60.01]) == [1]

// Whether a pattern of `edge` is judged by that cell, when it's offered to a run that's at `last`.
fn is_taken(last: Edge, edge: Edge, lines: Int, strays: [Angle] = []) -> Bool {
  peaks = patterns.lowest_peaks(:face, face.wavelength, F64(edge), lines) + strays
  concluded = conclude(face, last, scan_of(peaks), edge)
  expect concluded.reference == edge or concluded == report.analyze(face, last, scan_of(peaks))
  concluded.reference == edge
}

test "a cell is taken up to 2% from the last, either way" {
  expect is_taken(5, each(4.9, 5.1), 10)
  expect not is_taken(5, each(4.899999, 5.100001), 10)
}

test "a cell has to hit five lines, and three for every four positions" {
  expect is_taken(5, 5.05, 5) and not is_taken(5, 5.05, 4)
  expect is_taken(5, 5.05, 9, [10, 11, 12, 12]) and not is_taken(5, 5.05, 9, [10, 11, 12, 13])
}

test "a cell that hits no more lines than the followed one isn't taken" {
  // The last two are at lines 99 and 100 of a 10 Å cell, and at 100 and 101 of one that's larger.
  setup = Setup { centering: :primitive, wavelength: 1, tolerance: 1 }
  scan = scan_of(patterns.lowest_peaks(:primitive, 1, 10.0, 4) + [59.66865, 60])
  followed = report.analyze(setup, 10, scan)
  other = report.analyze(setup, 10.05, scan)
  expect other.reference > 10.04 and hit_lines(other).size == 6
  expect conclude(setup, 10, scan, other.reference) == followed
}
