// These tests check a step that has known lines by the text of its report. Its peaks are corrected
// here, and sent to a run that has no known lines, which has to say the same of them.
import random
import ./lattice { Centering }
import ./patterns { copper }
import ./run { Declaration, Run }
import ./units { Angle, Angstroms, Temperature, Tolerance }
import ./wording

// The words of each line of a run's first report, with the search that the server makes.
fn report_words(declaration: Declaration, lines: [KnownLine], scan: Scan) -> List<List<Text>> {
  var only = Run.new(declaration)
  only.add(:begin(1, scan.temperature))
  for i, angle in scan.peaks { only.add(:peak(1, i + 1, angle)) }
  for i, line in lines { only.add(:line(i + 1, line)) }
  only.add(:end(1, scan.peaks.size), only.find_moved_cell())
  wording.report_lines("r", only, 1).lines().map(line => line.words().map(w => Text(w)))
}

fn degrees(word: Str) -> Degrees { Degrees.read(word) else panic("{word} isn't an angle") }

fn integer(word: Str) -> Int { word.to_int() else panic("{word} isn't an integer") }

fn rounded(value: F64) -> Degrees {
  Degrees.from_float(value, :half_even) else panic("it's finite")
}

fn cos_theta(angle: Degrees) -> F64 { (F64(angle) / 2.0).to_radians().cos() }

// Checks each KNOWN line, and returns the angle and the position of those that are a standard's.
fn check_taken(
  lines: [KnownLine],
  scan: Scan,
  peak_lines: [List<Text>],
) -> List<(Degrees, Degrees)> {
  var used = Set<Int>(), standards = List<(Degrees, Degrees)>()
  for i, words in peak_lines {
    angle = scan.peaks[i]
    expect words[1] == "{i + 1}" and degrees(words[2]) == angle
    if words[0] != "KNOWN" { continue }
    line = lines[integer(words[3]) - 1]
    position = degrees(words[4])
    expect used.add(integer(words[3])) and scan.peaks.find(angle) == i
    expect line.position(copper, scan.temperature) is some(own) and own == position
    expect (angle - position).abs() <= line.window
    if line.kind is :standard { standards.push((angle, position)) }
  }

  standards
}

fn plain_shift(standards: [(Degrees, Degrees)]) -> Degrees? {
  if standards.size < 2 { return none }
  var above = 0.0, below = 0.0
  for (angle, position) in standards {
    above += F64(angle - position) * cos_theta(angle)
    below += cos_theta(angle) * cos_theta(angle)
  }

  s = rounded(above / below)
  if -1 <= s <= 1 { s } else { none }
}

fn check_step(declaration: Declaration, lines: [KnownLine], scan: Scan) {
  var given = report_words(declaration, lines, scan)
  standards = check_taken(lines, scan, given[1..scan.peaks.size + 1])
  s = plain_shift(standards)
  if lines.any(line => line.kind is :standard) {
    said = if s is some(value) { "SHIFT {value}" } else { "NOSHIFT" }
    expect given.remove(scan.peaks.size + 1).join(" ") == "{said} {standards.size}"
  }

  var rest = Scan { temperature: scan.temperature }, numbers = List<Int>()
  for i, angle in scan.peaks {
    if given[i + 1][0] == "KNOWN" { continue }
    corrected = Angle.of(rounded(F64(angle) - F64(s else 0) * cos_theta(angle)))
    if scan.peaks.find(angle) == i and corrected is some(kept) {
      rest.peaks.push(kept)
      numbers.push(i + 1)
    } else {
      expect given[i + 1][0] == "UNASSIGNED"
    }
  }

  var alone = report_words(declaration, [], rest)
  for i, number in numbers {
    edit words = alone[i + 1]
    angle = scan.peaks[number - 1]
    words[1] = "{number}"
    words[2] = "{angle}"
    if words[0] == "ASSIGNED" {
      words[6] = "{degrees(words[6]) + (angle - rest.peaks[i])}"
      expect (degrees(words[6]) - angle).abs() <= declaration.setup.tolerance
    }

    expect given[number] == words
  }

  for edit words in alone {
    if words[0] != "SPLIT" { continue }
    for at in 4..words.size { words[at] = "{numbers[integer(words[at]) - 1]}" }
  }

  expect given[0] == alone[0] and given[scan.peaks.size + 1..] == alone[numbers.size + 1..]
}

type Height = Int where -120 <= it <= 120  // The true shift, in hundredths of a degree.

// A line that's near `angle` at this temperature.
fn line_near(edit rng: random.Rng, angle: Angle, temperature: Temperature) -> KnownLine {
  expansion = known.Expansion(known.Millionths.units(rng.below(2001) - 1000))
  growth = 1.0 + F64(expansion) * F64(temperature - 25) / 1e6
  spacing = F64(copper) / (2.0 * (F64(angle) / 2.0).to_radians().sin()) / growth
  KnownLine {
    kind: if rng.below(3) == 0 { :holder } else { :standard },
    spacing: Angstroms.from_float(spacing, :half_even) else panic("it's finite"),
    expansion,
    window: Degrees.units(100_000 >> rng.below(4)),
  }
}

// Some known lines lie on the sample's, and any line may be missing, split or found twice.
test "a step says what its other peaks, once corrected, would say alone" (
  centering: Centering,
  temperature: Temperature,
  strain: patterns.Strain,
  height: Height,
  seed: u64,
) {
  var rng = random.new(seed)
  var positions = patterns.lowest_peaks(centering, copper, 6.0 * (1.0 + F64(strain) / 1e5), 14)
  var lines = List<KnownLine>()
  for _ in 0..rng.below(7) {
    if rng.below(3) > 0 {
      positions.push(Degrees.units(1_000_000 + rng.below(16_000_000)))
    }

    lines.push(line_near(edit rng, positions[positions.size - 1 - rng.below(2)], temperature))
  }

  var peaks: List<Angle> = [Degrees.units(1 + rng.below(100_000))]
  for position in positions {
    peak = position + rounded(F64(height) / 100.0 * cos_theta(position))
    if rng.below(8) > 0 { peaks.push(peak) }
    if rng.below(8) == 0 { peaks.push(peak) }
    if rng.below(12) == 0 { peaks.push(peak + Degrees.units(1 << rng.below(14))) }
  }

  rng.shuffle(edit peaks)
  tolerance = Tolerance(Degrees.units(2000 << rng.below(5)))
  setup = Setup { centering, wavelength: copper, tolerance }
  check_step(Declaration { setup, cell: 6 }, lines, Scan { temperature, peaks })
}

test "any lines and any peaks keep those rules" (
  centering: Centering,
  tolerance: Tolerance,
  cell: Edge,
  lines: List<KnownLine>,
  scan: Scan,
) {
  setup = Setup { centering, wavelength: copper, tolerance }
  peaks = scan.peaks.first_items(1000)
  check_step(Declaration { setup, cell }, lines.first_items(200), Scan {
    ..scan,
    peaks: copy peaks,
  })
}

test "two positions that a correction rounds to one aren't a split" {
  setup = Setup { centering: :primitive, wavelength: 2, tolerance: 5 }
  line = KnownLine { kind: :standard, spacing: 2, expansion: 0, window: 1 }
  peaks = List.filled_by(300, i => Angle(Degrees.units(9_000_000 + i)))
  found =
    conclude(setup, [line, line], 2, Scan { temperature: 25, peaks: peaks + [59.2, 59.3] }, none)
  corrected = found.sample.scan.peaks
  expect corrected.size == 300 and Set.of(corrected).size < 300
  expect found.sample.assigned_count() == Set.of(corrected).size
}
