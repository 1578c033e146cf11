fn lines_up_to(centering: Centering, last: Int) -> List<Int> {
  List.filled_by(last + 1, line => line).filter(line => centering.reflection_on(line) is not none)
}

// These are the sequences in any textbook.
expect lines_up_to(:primitive, 17) == [1, 2, 3, 4, 5, 6, 8, 9, 10, 11, 12, 13, 14, 16, 17]
expect lines_up_to(:body, 32) == [2, 4, 6, 8, 10, 12, 14, 16, 18, 20, 22, 24, 26, 30, 32]
expect lines_up_to(:face, 36) == [3, 4, 8, 11, 12, 16, 19, 20, 24, 27, 32, 35, 36]

expect Centering.face.reflection_on(27) == Reflection { h: 5, k: 1, l: 1 }
expect Centering.primitive.reflection_on(3 << 20) == Reflection { h: 1024, k: 1024, l: 1024 }

test "the lines are just those that trying every hkl finds" {
  centering = each(Centering.all)
  var lines = Set<Int>()
  for h in 0..=50 {
    for k in 0..=h {
      for l in 0..=k {
        is_present = match centering {
          :primitive => true
          :body => (h + k + l) % 2 == 0
          :face => h % 2 == k % 2 and k % 2 == l % 2
        }

        if is_present { lines.add(h * h + k * k + l * l) }
      }
    }
  }

  expect lines_up_to(centering, 2500) == lines.keys().filter(line => 1 <= line <= 2500).sorted()
}

type Line = Int where 1 <= it <= 4_100_000  // The largest cell and shortest wavelength reach this.

test "the indices are in the usual order" (line: Line) {
  if Centering.primitive.reflection_on(line) is some(found) { expect found.h >= found.k >= found.l }
}

// The search panics if it finds nothing. A step is journaled before it's analyzed, so such a panic
// would come again at every restart.
test "the search ends without a panic on every line that a run can reach" {
  set_time_limit(120s)
  for line in 1..=4_100_000 {
    if three_squares(line) is some(found) { expect found.line() == line }
  }
}
