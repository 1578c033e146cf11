const standard = KnownLine { kind: :standard, spacing: 2, expansion: 0, window: 1 }

// Each peak has been taken by a standard line at the position that's beside it.
fn shift_of(pairs: [(Angle, Angle)]) -> Degrees? {
  takers = List<Taker?>.filled_by(pairs.size, i => Taker { number: i + 1, position: pairs[i].1 })
  found = measure(List.filled(pairs.size, standard), pairs.map(pair => pair.0), takers)
    else panic("there's a standard")
  expect found.peak_count == pairs.size
  found.degrees
}

// At 120°, cos θ is a half.
test "a shift may be up to a degree either way" {
  expect shift_of([(120, 119.5), (120.00001, 119.50001)]) == 1
  expect shift_of([(120, 120.5), (120.00001, 120.50001)]) == -1
  expect shift_of([(120, 119.5), (120.00001, 119.5)]) is none
  expect shift_of([(120, 120.5), (120.00001, 120.50002)]) is none
}

expect shift_of([(120, 119.9)]) is none

// These have almost no weight, so s is in the millions.
expect shift_of([(179.99999, 179), (179.99998, 179)]) is none

fn by(degrees: Degrees) -> Shift { Shift { degrees, peak_count: 2 } }

expect correct(120, by(0.2)) == 119.9 and correct(120, by(-0.2)) == 120.1
expect correct(0.5, by(0.49999)) == 0.00001 and correct(0.5, by(0.5)) is none
expect correct(179.99999, by(-1)) == 179.99999
