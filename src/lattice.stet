// The reflections of a cubic lattice.

pub table Centering | letter: Str {
  primitive         | "P"
  body              | "I"
  face              | "F"
}

// Stands for all the reflections that fall on its line, such as 300 for 221 too.
pub data Reflection { h: Size, k: Size, l: Size }

// The number of its line, which is h² + k² + l².
pub fn Reflection.line(self) -> Int { @h * @h + @k * @k + @l * @l }

// The reflection conditions, as the International Tables give them.
pub spec fn is_allowed(centering: Centering, reflection: Reflection) -> Bool {
  Reflection { h, k, l } = reflection
  h + k + l > 0 and match centering {
    :primitive => true
    :body => (h + k + l) % 2 == 0
    :face => (h + k) % 2 == 0 and (h + l) % 2 == 0 and (k + l) % 2 == 0
  }
}

// Returns a reflection on the line h² + k² + l² = `line`, or none if the lattice has no such line.
pub fn Centering.reflection_on(self, line: Int) -> Reflection? {
  claim if result is some(found) { is_allowed(self, found) and found.line() == line }

  // The sum fixes how many of the indices are odd, so any reflection on a line speaks for all.
  if line < 1 { return none }
  found = try three_squares(line)
  odd_count = found.h % 2 + found.k % 2 + found.l % 2
  is_present = match self {
    :primitive => true
    :body => odd_count is 0 | 2
    :face => odd_count is 0 | 3
  }

  if is_present { found } else { none }
}

// Writes a number as h² + k² + l², with h ≥ k ≥ l and h as large as it can be.
fn three_squares(sum: Int) -> Reflection? {
  require sum >= 1
  claim if result is some(found) { found.line() == sum }

  // Only even squares add up to a multiple of 4, and none add up to 8n + 7. With those two cases
  // out of the way, the search ends within a few values of h.
  var rest = sum, scale = 1
  while rest % 4 == 0 {
    invariant rest >= 1 and scale >= 1 and rest * scale * scale == sum

    rest /= 4
    scale *= 2
  }

  if rest % 8 == 7 { return none }
  for h in reverse 0..=rest.isqrt() {
    pair = rest - h * h
    for k in reverse (pair / 2).isqrt()..=pair.isqrt() {
      l = (pair - k * k).isqrt()
      if k * k + l * l == pair {
        return Reflection { h: h * scale, k: k * scale, l: l * scale }
      }
    }
  }

  panic("by Legendre's theorem, any other number is a sum of three squares")
}
