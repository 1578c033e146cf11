import ./patterns { copper }

const corundum = KnownLine { kind: :holder, spacing: 1.2392, expansion: 8, window: 0.05 }

expect corundum.position(copper, 25) == 76.86759
expect corundum.position(copper, 1025) == 76.14768
expect KnownLine { ..corundum, spacing: 0.770299 }.position(copper, 25) is none

// The spacing grows from its value at 25 °C as README.md says under "Known lines". It's the edge of
// a cell whose first line is this one.
fn plain_position(line: KnownLine, wavelength: Wavelength, temperature: Temperature) -> Angle? {
  growth = F64(line.expansion) * F64(temperature - 25) / 1_000_000.0
  patterns.position(wavelength, F64(line.spacing) + F64(line.spacing) * growth, 1)
}

test "a line is where Bragg's law puts it, at any temperature" (
  line: KnownLine,
  wavelength: Wavelength,
  temperature: Temperature,
) {
  expect line.position(wavelength, temperature) == plain_position(line, wavelength, temperature)
}

// The number of the line that takes each peak, or 0.
fn numbers(lines: [KnownLine], peaks: [Angle]) -> List<Int> {
  take_peaks(copper, lines, Scan { temperature: 25, peaks: copy peaks })
    .map(each => each?.number else 0)
}

test "a window includes its edges" {
  expect numbers([corundum], [each(76.81759, 76.91759)]) == [1]
  expect numbers([corundum], [each(76.81758, 76.9176)]) == [0]
}

test "ties go to the lower line number, and then to the lower angle" {
  expect numbers([corundum, corundum], [76.869]) == [1]
  expect numbers([corundum], [76.88759, 76.84759]) == [0, 1]
  expect numbers([corundum, corundum], [76.88759, 76.84759]) == [2, 1]
}

test "a line that's left over doesn't take a repeated position" {
  expect numbers([corundum, corundum], [76.869, 76.869]) == [1, 0]
}

// The rule as it's worded: settle the best pair that's left, until there's none.
fn take_slowly(lines: [KnownLine], peaks: [Angle]) -> List<Int> {
  var taken = List.filled(peaks.size, 0)
  loop {
    var left = List<(Int, Int, Int, Int)>()
    for i, line in lines {
      position = plain_position(line, copper, 25) else continue
      for at, angle in peaks {
        gap = (angle.units - position.units).abs()
        is_free = taken[at] == 0 and not taken.has(i + 1) and peaks.find(angle) == at
        if is_free and gap <= line.window.units { left.push((gap, i + 1, angle.units, at)) }
      }
    }

    (_, number, _, at) = left.min() else return taken
    taken[at] = number
  }
}

// These lines are about 0.00007° apart, so that ties, edges and repeats are common.
type Nudge = Int where -6 <= it <= 6
type Width = Int where 1 <= it <= 30
type Offset = Int where -25 <= it <= 25

test "crowded lines take the peaks that the rule gives them, one pair at a time" (
  drawn_lines: List<(Nudge, Width)>,
  offsets: List<Offset>,
) {
  lines = drawn_lines.first_items(200).map(((nudge, width)) => KnownLine {
    ..corundum,
    spacing: corundum.spacing + Angstroms.units(nudge),
    window: Degrees.units(width),
  })

  peaks = offsets.map(offset => Angle(Degrees.units(7_686_759 + offset)))
  expect numbers(lines, peaks) == take_slowly(lines, peaks)
}
