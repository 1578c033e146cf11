// Reads a report's text as a client would, from README.md's description and not from the code that
// words it.
import ./lattice { Reflection }
import ./units { Angstroms, Celsius, Degrees }

pub type PrintedVerdict =
  | assigned(Reflection, predicted: Degrees)
  | known(line: Int, position: Degrees)
  | unassigned

pub data PrintedPeak { angle: Degrees, verdict: PrintedVerdict }

// `degrees` is none for NOSHIFT.
pub data PrintedShift { degrees: Degrees?, peak_count: Int }

pub data PrintedReport {
  temperature: Celsius,
  reference: Angstroms,
  tolerance: Degrees? = none,
  peaks: List<PrintedPeak> = [],
  shift: PrintedShift? = none,
  cell: (Angstroms, Angstroms)? = none,
  assigned_count: Int = 0,
  splits: List<(Reflection, List<Int>)> = [],  // With the numbers of each line's peaks.
  transition: Celsius? = none,
}

// Refuses anything but the whole report of that step, with each number written in full.
pub fn read_report(text: Str, name: Str, step: Int) -> PrintedReport {
  lines = text.lines().map(line => line.split(' ').list())
  ["REPORT", its_name, its_step, temperature, reference] = lines[0] else panic("it has no heading")
  expect its_name == name and integer(its_step) == step
  var printed = PrintedReport {
    temperature: decimal<Celsius>(temperature),
    reference: decimal<Angstroms>(reference),
  }

  var at = 1
  if lines[at] is ["TOLERANCE", tolerance] {
    printed.tolerance = decimal<Degrees>(tolerance)
    at += 1
  }

  while read_verdict(lines[at]) is some(verdict) {
    expect integer(lines[at][1]) == printed.peaks.size + 1
    printed.peaks.push(PrintedPeak { angle: decimal<Degrees>(lines[at][2]), verdict })
    at += 1
  }

  printed.shift = read_shift(lines[at])
  if printed.shift is not none { at += 1 }

  match lines[at] {
    ["CELL", edge, error, count] => {
      printed.cell = (decimal<Angstroms>(edge), decimal<Angstroms>(error))
      printed.assigned_count = integer(count)
    }
    ["NOCELL", count] => printed.assigned_count = integer(count)
    else => panic("it says nothing of the cell")
  }

  at += 1
  while lines[at] is ["SPLIT", h, k, l, ..] {
    printed.splits.push((read_indices(h, k, l), lines[at][4..].map(integer)))
    at += 1
  }

  if lines[at] is ["TRANSITION", flagged] {
    printed.transition = decimal<Celsius>(flagged)
    at += 1
  }

  expect at == lines.size - 1 and text.ends_with("\nDONE {name} {step}\n")
  printed
}

fn read_verdict(words: [Str]) -> PrintedVerdict? {
  match words {
    ["ASSIGNED", _, _, h, k, l, predicted] =>
      :assigned(read_indices(h, k, l), decimal<Degrees>(predicted))
    ["KNOWN", _, _, line, position] => :known(integer(line), decimal<Degrees>(position))
    ["UNASSIGNED", _, _] => :unassigned
    else => none
  }
}

fn read_shift(words: [Str]) -> PrintedShift? {
  match words {
    ["SHIFT", s, count] => PrintedShift { degrees: decimal<Degrees>(s), peak_count: integer(count) }
    ["NOSHIFT", count] => PrintedShift { degrees: none, peak_count: integer(count) }
    else => none
  }
}

fn read_indices(h: Str, k: Str, l: Str) -> Reflection {
  Reflection { h: integer(h), k: integer(k), l: integer(l) }
}

fn integer(word: Str) -> Int {
  value = word.to_int() else panic("{word} isn't an integer")
  expect "{value}" == word
  value
}

fn decimal<D: Decimal + Shown>(word: Str) -> D {
  value = D.read(word) else panic("{word} isn't a decimal")
  expect "{value}" == word
  value
}
