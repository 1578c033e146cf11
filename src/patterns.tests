// Powder patterns for tests, and slow ways to judge them. The patterns are worked out without the
// code that they test.
import random
import ./lattice { Centering }
import ./matching { Setup }
import ./refine { Observation }
import ./report { Report }
import ./units { Angle, Angstroms, Degrees, Edge, Wavelength }

pub const copper: Wavelength = 1.540598

// These keep clear of the very ends of the ranges, which rounding can take a fit across.
pub type TrueEdge = Angstroms where 1.03 <= it <= 98
pub type Strain = Int where -1990 <= it <= 1990  // In parts per 100,000.

pub type UsableTolerance = Degrees where 0.001 <= it <= 5

// Legendre's rule for sums of three squares, and what each centering leaves of them.
pub fn is_line(centering: Centering, line: Int) -> Bool {
  var rest = line
  while rest % 4 == 0 { rest /= 4 }
  rest % 8 != 7 and match centering {
    :primitive => true
    :body => line % 2 == 0
    :face => line % 4 == 0 or line % 8 == 3
  }
}

// Bragg's law, as 2θ in degrees. It isn't a number if the wavelength can't reach the line.
pub fn two_theta(wavelength: Wavelength, edge: F64, line: Int) -> F64 {
  spacing = edge / F64(line).sqrt()
  (F64(wavelength) / (2.0 * spacing)).asin().to_degrees() * 2.0
}

// Rounds to five places, and returns none if that isn't an angle in the pattern.
pub fn as_angle(degrees: F64) -> Angle? { Angle.of(try Degrees.from_float(degrees, :half_even)) }

// Where a line's peak is, or none if the wavelength can't reach it.
pub fn position(wavelength: Wavelength, edge: F64, line: Int) -> Angle? {
  as_angle(two_theta(wavelength, edge, line))
}

// There are fewer than `count` if the wavelength doesn't reach so many lines.
pub fn lowest_peaks(
  centering: Centering,
  wavelength: Wavelength,
  edge: F64,
  count: Int,
) -> List<Angle> {
  var peaks = List<Angle>(), line = 1
  while peaks.size < count and position(wavelength, edge, line) is some(angle) {
    if is_line(centering, line) { peaks.push(angle) }
    line += 1
  }

  peaks
}

pub fn any_angle(edit rng: random.Rng) -> Angle { Angle(Degrees.units(1 + rng.below(17_999_999))) }

pub fn nearest_edge(length: F64) -> Edge {
  Edge.of(Angstroms.from_float(length, :half_even) else panic("it's finite"))
    else panic("it's in range")
}

// How many lines have one of their peaks within half the tolerance.
pub fn count_hits(report: Report) -> Int {
  var lines = List<Int>()
  for i, each in report.assignments {
    found = each else continue
    if (report.scan.peaks[i] - found.predicted).abs() * 2 <= report.setup.tolerance {
      lines.push_unique(found.reflection.line())
    }
  }

  lines.size
}

// Whether the peaks that a cell assigns are fitted by that same cell.
pub fn is_settled(setup: Setup, edge: Edge, peaks: [Angle]) -> Bool {
  var observations = List<Observation>()
  for i, each in matching.assign(setup, edge, peaks) {
    found = each else continue
    observations.push(Observation { angle: peaks[i], line: found.reflection.line() })
  }

  refine.fit(setup.wavelength, observations)?.edge == edge
}
