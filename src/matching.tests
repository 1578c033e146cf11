import ./units { Angstroms }

const face = Setup { centering: :face, wavelength: 1.540593, tolerance: 0.1 }
const silicon: Edge = 5.431195

fn lines(setup: Setup, cell: Edge, peaks: [Angle]) -> List<Int?> {
  assign(setup, cell, peaks).map(each => each.map(assignment => assignment.reflection.line()))
}

test "silicon's peaks are indexed, and predicted to their last digit" {
  peaks: List<Angle> = [28.441, 47.300, 56.119, 69.126, 76.372, 88.025, 94.946, 106.701, 136.879]
  expect lines(face, silicon, peaks) == [3, 8, 11, 16, 19, 24, 27, 32, 43]
  expect lines(Setup { ..face, tolerance: 0.001 }, silicon, peaks) == lines(face, silicon, peaks)
}

test "a peak at a forbidden reflection isn't assigned" {
  at_110: Angle = 23.142
  expect lines(face, silicon, [at_110]) == [none]
  expect lines(Setup { ..face, centering: :body }, silicon, [at_110]) == [2]
}

// With the cell equal to the wavelength, 100 is at exactly 60°, 110 at 90°, and 200 out of reach.
const unit = Setup { centering: :primitive, wavelength: 2, tolerance: 0.1 }

expect lines(unit, 2, [59.89999, 59.9, 60.1, 60.10001]) == [none, 1, 1, none]
expect lines(unit, 2, [0.00001, 179.99999]) == [none, none]
expect lines(unit, 2, [90, 60, 90]) == [2, 1, none]

test "a peak that's in reach of two lines goes to the nearer" {
  // Lines 99 and 100 are at 59.66865° and 60°.
  setup = Setup { centering: :primitive, wavelength: 1, tolerance: 1 }
  expect lines(setup, 10, [59.83, 59.84]) == [99, 100]
}

type SmallCell = Angstroms where 2 <= it <= 12
type LabWavelength = Angstroms where 0.7 <= it <= 2.3

test "a peak gets the line that a search of every hkl gives it" (
  centering: Centering,
  wavelength: LabWavelength,
  tolerance: Tolerance,
  cell: SmallCell,
  angle: Angle,
) {
  var nearest = F64.infinity()
  for h in 1..=35 {
    for k in 0..=h {
      for l in 0..=k {
        if centering is :body and (h + k + l) % 2 == 1 { continue }
        if centering is :face and not (h % 2 == k % 2 and k % 2 == l % 2) { continue }
        spacing = F64(cell) / F64(h * h + k * k + l * l).sqrt()
        if F64(wavelength) >= 2.0 * spacing { continue }
        position = (F64(wavelength) / (2.0 * spacing)).asin().to_degrees() * 2.0
        nearest = min(nearest, (position - F64(angle)).abs())
      }
    }
  }

  // Positions are rounded to five places.
  match assign_peak(Setup { centering, wavelength, tolerance }, cell, angle) {
    some(found) => expect (F64(distance(angle, found.predicted)) - nearest).abs() <= 1e-5
    none => expect nearest > F64(tolerance) - 1e-5
  }
}

// The claims take these two functions on trust, so they're tried over the whole of their ranges.
test "a peak is between the lines that Bragg's law puts on either side of it" (
  wavelength: Wavelength,
  cell: Edge,
  angle: Angle,
) {
  floor = line_below(wavelength, cell, angle)
  if predicted_angle(wavelength, cell, floor + 1) is some(above) { expect above >= angle }
  if floor >= 1 {
    below = predicted_angle(wavelength, cell, floor) else panic("a line below a peak is in range")
    expect below <= angle

    // λ = 2d sin θ, to within the rounding of 2θ.
    spacing = F64(cell) / F64(floor).sqrt()
    sine = (F64(below) / 2.0).to_radians().sin()
    expect (sine - F64(wavelength) / (2.0 * spacing)).abs() <= 5e-8
  }
}
