// The reflections of a cubic lattice.

pub table Centering | letter: Str {
  primitive         | "P"
  body              | "I"
  face              | "F"
}
