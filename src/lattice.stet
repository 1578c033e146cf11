// The reflections of a cubic lattice.

pub table Centering | letter: Str {
  primitive         | "P"
  body              | "I"
  face              | "F"
}

// Stands for all the reflections that fall on its line, such as 300 for 221 too.
pub data Reflection { h: Size, k: Size, l: Size }

// The number of its line, which is h² + k² + l².
pub fn Reflection.line(self) -> Int { @h * @h + @k * @k + @l * @l }

// The reflection conditions, as the International Tables give them.
pub spec fn is_allowed(centering: Centering, reflection: Reflection) -> Bool {
  Reflection { h, k, l } = reflection
  h + k + l > 0 and match centering {
    :primitive => true
    :body => (h + k + l) % 2 == 0
    :face => (h + k) % 2 == 0 and (h + l) % 2 == 0 and (k + l) % 2 == 0
  }
}

// Whether some allowed reflection has h² + k² + l² = `line`.
pub spec fn has_line(centering: Centering, line: Int) -> Bool {
  any reflection: Reflection {
    is_allowed(centering, reflection) and is_on(reflection, line)
  }
}

pub spec fn is_on(reflection: Reflection, line: Int) -> Bool {
  Reflection { h, k, l } = reflection
  h * h + k * k + l * l == line
}

// Returns a reflection on the line h² + k² + l² = `line`, or none if the lattice has no such line.
pub fn Centering.reflection_on(self, line: Int) -> Reflection? {
  claim if result is some(found) { is_allowed(self, found) and found.line() == line }
  claim (result is not none) == has_line(self, line)

  // The sum fixes how many of the indices are odd, so any reflection on a line speaks for all.
  if line < 1 { return none }
  found = try three_squares(line)
  odd_count = found.h % 2 + found.k % 2 + found.l % 2
  prove every other: Reflection {
    if is_on(other, line) { other.h % 2 + other.k % 2 + other.l % 2 == odd_count }
  } by {
    odd_indices(other, line)
    odd_indices(found, line)
  }

  is_present = match self {
    :primitive => true
    :body => odd_count is 0 | 2
    :face => odd_count is 0 | 3
  }

  if is_present { found } else { none }
}

// Writes a number as h² + k² + l², with h ≥ k ≥ l and h as large as it can be.
fn three_squares(sum: Int) -> Reflection? {
  require sum >= 1
  claim if result is some(found) { found.line() == sum }
  claim if result is none { not is_three_squares(sum) }

  // Only even squares add up to a multiple of 4, and none add up to 8n + 7. With those two cases
  // out of the way, the search ends within a few values of h.
  var rest = sum, scale = 1
  while rest % 4 == 0 {
    invariant rest >= 1 and scale >= 1 and rest * scale * scale == sum
    invariant if is_three_squares(sum) { is_three_squares(rest) }

    proof quarter_is_three_squares(rest)
    rest /= 4
    scale *= 2
  }

  proof seven_is_not_three_squares(rest)
  if rest % 8 == 7 { return none }
  for h in reverse 0..=rest.isqrt() {
    pair = rest - h * h
    for k in reverse (pair / 2).isqrt()..=pair.isqrt() {
      l = (pair - k * k).isqrt()
      if k * k + l * l == pair {
        return Reflection { h: h * scale, k: k * scale, l: l * scale }
      }
    }
  }

  panic("by Legendre's theorem, any other number is a sum of three squares")
}

// ## Why no line is missed

spec fn is_three_squares(sum: Int) -> Bool {
  any indices: Reflection { is_on(indices, sum) }
}

proof fn square_remainders(n: Int) {
  require n >= 0
  claim n * n % 4 == n % 2
  claim n * n % 8 is 0 | 1 | 4
}

proof fn odd_indices(reflection: Reflection, line: Int) {
  require is_on(reflection, line)
  claim reflection.h % 2 + reflection.k % 2 + reflection.l % 2 == line % 4
  claim line % 8 != 7

  square_remainders(reflection.h)
  square_remainders(reflection.k)
  square_remainders(reflection.l)
}

proof fn seven_is_not_three_squares(sum: Int) {
  claim if is_three_squares(sum) { sum % 8 != 7 }

  prove every indices: Reflection {
    if is_on(indices, sum) { sum % 8 != 7 }
  } by {
    odd_indices(indices, sum)
  }
}

proof fn quarter_is_three_squares(sum: Int) {
  require sum % 4 == 0
  claim if is_three_squares(sum) { is_three_squares(sum / 4) }

  prove every indices: Reflection {
    if is_on(indices, sum) { is_three_squares(sum / 4) }
  } by {
    odd_indices(indices, sum)
    prove is_on(Reflection { h: indices.h / 2, k: indices.k / 2, l: indices.l / 2 }, sum / 4)
  }
}
