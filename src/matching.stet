// Matches the peaks of a pattern to the reflections of a cubic cell.
import ./lattice { Centering, Reflection }
import ./units { Angle, Degrees, Edge, Tolerance, Wavelength }

// What a step is judged by. Only the tolerance can change during a run.
pub data Setup { centering: Centering, wavelength: Wavelength, tolerance: Tolerance }

pub data Assignment { reflection: Reflection, predicted: Angle }

// Whether a peak at `angle` may be given this assignment, in a pattern of this cell.
pub spec fn is_sound(setup: Setup, cell: Edge, angle: Angle, assignment: Assignment) -> Bool {
  Assignment { reflection, predicted } = assignment
  lattice.is_allowed(setup.centering, reflection)
    and predicted_angle(setup.wavelength, cell, reflection.line()) == predicted
    and predicted - setup.tolerance <= angle <= predicted + setup.tolerance
}

// Whether a peak got the best that it could. Of the allowed lines on either side of it, it has the
// nearer that's within the tolerance, or the lower of two that are as near.
pub spec fn is_nearest(setup: Setup, cell: Edge, angle: Angle, choice: Assignment?) -> Bool {
  floor = line_below(setup.wavelength, cell, angle)
  every line: Int {
    if is_next_to(setup.centering, floor, line) and reach(setup, cell, angle, line) is some(rival) {
      choice is some(chosen)
        and ((angle - chosen.predicted).abs() < rival
          or ((angle - chosen.predicted).abs() == rival and chosen.reflection.line() <= line))
    }
  }
}

// How far a peak is from a line, if that line is allowed and within the tolerance.
spec fn reach(setup: Setup, cell: Edge, angle: Angle, line: Int) -> Degrees? {
  if not lattice.has_line(setup.centering, line) { return none }
  gap = (angle - (try predicted_angle(setup.wavelength, cell, line))).abs()
  if gap <= setup.tolerance { gap } else { none }
}

// Whether no allowed line comes between `line` and a peak that's between `floor` and `floor + 1`.
spec fn is_next_to(centering: Centering, floor: Int, line: Int) -> Bool {
  every other: Int {
    if line < other <= floor or floor < other < line { not lattice.has_line(centering, other) }
  }
}

// Bragg's law. Returns none for a line that this wavelength can't reach.
pub fn predicted_angle(wavelength: Wavelength, cell: Edge, line: Int) -> Angle? {
  angle_of_sine(F64(wavelength) * F64(line).sqrt() / (2.0 * F64(cell)))
}

// The position that has this sin θ, if there is one.
pub fn angle_of_sine(sine: F64) -> Angle? {
  if sine >= 1.0 { return none }
  Angle.of(try Degrees.from_float(2.0 * sine.asin().to_degrees(), :half_even))
}

// Bragg's law, read backward, puts a peak between this value of h² + k² + l² and the next.
pub fn line_below(wavelength: Wavelength, cell: Edge, angle: Angle) -> Int {
  claim result >= 0

  root = 2.0 * F64(cell) * theta(angle).sin() / F64(wavelength)
  (root * root).floor().to_int() else panic("the cell and the wavelength are bounded")
}

// The Bragg angle θ in radians, which is half of a position in the pattern.
pub fn theta(angle: Angle) -> F64 { F64(angle).to_radians() / 2.0 }

// Gives each peak its nearest allowed reflection, if that's within the tolerance. A position that
// the step has had already is the same peak found twice, and isn't assigned again.
pub fn assign(setup: Setup, cell: Edge, peaks: [Angle]) -> List<Assignment?> {
  claim result.size == peaks.size
  claim every i, each in result {
    if each is some(assignment) {
      is_sound(setup, cell, peaks[i], assignment) and not peaks[..i].has(peaks[i])
    }
  }

  claim every i, each in result {
    peaks[..i].has(peaks[i]) or is_nearest(setup, cell, peaks[i], each)
  }

  List.filled_by(peaks.size, i => if peaks[..i].has(peaks[i]) {
    none
  } else {
    assign_peak(setup, cell, peaks[i])
  })
}

fn assign_peak(setup: Setup, cell: Edge, angle: Angle) -> Assignment? {
  claim if result is some(assignment) { is_sound(setup, cell, angle, assignment) }
  claim is_nearest(setup, cell, angle, result)

  floor = line_below(setup.wavelength, cell, angle)
  below = first_in_reach(setup, cell, angle, floor, -1)
  above = first_in_reach(setup, cell, angle, floor + 1, 1)

  // A peak that's exactly halfway goes to the lower line.
  lower = below else return above
  upper = above else return below
  if distance(angle, lower.predicted) <= distance(angle, upper.predicted) { lower } else { upper }
}

// Walks from a line to the first one that's allowed, and returns it if it's within the tolerance.
fn first_in_reach(setup: Setup, cell: Edge, angle: Angle, from: Int, step: Int) -> Assignment? {
  require step is -1 | 1
  claim if result is some(assignment) { is_sound(setup, cell, angle, assignment) }
  claim if result is some(found) {
    is_first(setup.centering, from, step, found.reflection.line())
  }

  claim every line: Int {
    if from >= 1
        and is_first(setup.centering, from, step, line)
        and reach(setup, cell, angle, line) is not none {
      result is some(found) and found.reflection.line() == line
    }
  }

  var line = from
  while line >= 1 {
    invariant is_first(setup.centering, from, step, line)

    if setup.centering.reflection_on(line) is some(reflection) {
      predicted = try predicted_angle(setup.wavelength, cell, line)
      if distance(angle, predicted) > setup.tolerance { return none }
      return Assignment { reflection, predicted }
    }

    line += step
  }

  none
}

// Whether a walk from the line `from` gets to `line` without passing one that's allowed.
spec fn is_first(centering: Centering, from: Int, step: Int, line: Int) -> Bool {
  if step == 1 {
    line >= from and is_next_to(centering, from - 1, line)
  } else {
    line <= from and is_next_to(centering, from, line)
  }
}

fn distance(a: Angle, b: Angle) -> Degrees { max(a - b, b - a) }
