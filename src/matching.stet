// Matches the peaks of a pattern to the reflections of a cubic cell.
import ./lattice { Centering, Reflection }
import ./units { Angle, Degrees, Edge, Tolerance, Wavelength }

// What stays the same throughout a run.
pub data Setup { centering: Centering, wavelength: Wavelength, tolerance: Tolerance }

pub data Assignment { reflection: Reflection, predicted: Angle }

// Whether a peak at `angle` may be given this assignment, in a pattern of this cell.
pub spec fn is_sound(setup: Setup, cell: Edge, angle: Angle, assignment: Assignment) -> Bool {
  Assignment { reflection, predicted } = assignment
  lattice.is_allowed(setup.centering, reflection)
    and predicted_angle(setup.wavelength, cell, reflection) == predicted
    and predicted - setup.tolerance <= angle <= predicted + setup.tolerance
}

// Bragg's law. Returns none for a reflection that this wavelength can't reach.
pub fn predicted_angle(wavelength: Wavelength, cell: Edge, reflection: Reflection) -> Angle? {
  sine = F64(wavelength) * F64(reflection.line()).sqrt() / (2.0 * F64(cell))
  if sine >= 1.0 { return none }
  Angle.of(try Degrees.from_float(2.0 * sine.asin().to_degrees(), :half_even))
}

// The Bragg angle θ in radians, which is half of a position in the pattern.
pub fn theta(angle: Angle) -> F64 { F64(angle).to_radians() / 2.0 }

// Gives each peak its nearest allowed reflection, if that's within the tolerance. A position that
// the step has had already is the same peak found twice, and isn't assigned again.
pub fn assign(setup: Setup, cell: Edge, peaks: [Angle]) -> List<Assignment?> {
  claim result.size == peaks.size
  claim every i, each in result {
    if each is some(assignment) {
      is_sound(setup, cell, peaks[i], assignment) and not peaks[..i].has(peaks[i])
    }
  }

  List.filled_by(peaks.size, i => if peaks[..i].has(peaks[i]) {
    none
  } else {
    assign_peak(setup, cell, peaks[i])
  })
}

fn assign_peak(setup: Setup, cell: Edge, angle: Angle) -> Assignment? {
  claim if result is some(assignment) { is_sound(setup, cell, angle, assignment) }

  // Bragg's law, read backward, puts the peak between two whole values of h² + k² + l².
  root = 2.0 * F64(cell) * theta(angle).sin() / F64(setup.wavelength)
  floor = (root * root).floor().to_int() else panic("the cell and the wavelength are bounded")
  below = first_in_reach(setup, cell, angle, floor, -1)
  above = first_in_reach(setup, cell, angle, floor + 1, 1)

  // A peak that's exactly halfway goes to the lower line.
  lower = below else return above
  upper = above else return below
  if distance(angle, lower.predicted) <= distance(angle, upper.predicted) { lower } else { upper }
}

// Walks from a line to the first one that's allowed, and returns it if it's within the tolerance.
fn first_in_reach(setup: Setup, cell: Edge, angle: Angle, from: Int, step: Int) -> Assignment? {
  claim if result is some(assignment) { is_sound(setup, cell, angle, assignment) }

  var line = from
  while line >= 1 {
    if setup.centering.reflection_on(line) is some(reflection) {
      predicted = try predicted_angle(setup.wavelength, cell, reflection)
      if distance(angle, predicted) > setup.tolerance { return none }
      return Assignment { reflection, predicted }
    }

    line += step
  }

  none
}

fn distance(a: Angle, b: Angle) -> Degrees { max(a - b, b - a) }
