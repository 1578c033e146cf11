const face = Setup { centering: :face, wavelength: 1.540598, tolerance: 0.1 }

fn analyze_silicon(peaks: [Angle]) -> Report {
  analyze(face, 5.431, Scan { temperature: 25, peaks: copy peaks })
}

test "lines that have moved out of reach are found from the refined cell" {
  // These are for an edge of 5.438, which moves the last two by 0.2° and 0.4°.
  report = analyze_silicon([28.40468, 47.23764, 56.04312, 106.50884, 136.51831])
  expect report.assigned_count() == 5 and report.reference == 5.438
  expect report.cell == Cell { edge: 5.438, error: 0 }
}

test "an impurity's peaks don't move the cell" {
  pure: List<Angle> = [28.44, 47.31, 56.12]
  expect analyze_silicon(pure).cell is not none
  expect analyze_silicon(pure + [26.64, 50.14]).cell == analyze_silicon(pure).cell
}

test "a peak that's found twice doesn't make up the three" {
  expect analyze_silicon([28.44, 47.3, 28.44]).cell is none
}
