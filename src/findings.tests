// These tests check a step that has known lines by the text of its report. Its peaks are corrected
// here, and sent to a run that has no known lines, which has to say the same of them.
import random
import ./lattice { Centering }
import ./patterns { copper }
import ./reading { PrintedPeak, PrintedReport, PrintedShift, read_report }
import ./run { Declaration, Run }
import ./units { Angle, Angstroms, Temperature, Tolerance }
import ./wording

// A run's first report, with the search that the server makes.
fn first_report(declaration: Declaration, lines: [KnownLine], scan: Scan) -> PrintedReport {
  var only = Run.new(declaration)
  only.add(:begin(1, scan.temperature))
  for i, angle in scan.peaks { only.add(:peak(1, i + 1, angle)) }
  for i, line in lines { only.add(:line(i + 1, line)) }
  only.add(:end(1, scan.peaks.size), only.find_moved_cell())
  read_report(wording.report_lines("r", only, 1), "r", 1)
}

fn rounded(value: F64) -> Degrees {
  Degrees.from_float(value, :half_even) else panic("it's finite")
}

fn cos_theta(angle: Degrees) -> F64 { (F64(angle) / 2.0).to_radians().cos() }

// Checks each KNOWN line, and returns the angle and the position of those that are a standard's.
fn check_taken(lines: [KnownLine], scan: Scan, peaks: [PrintedPeak]) -> List<(Degrees, Degrees)> {
  var used = Set<Int>(), standards = List<(Degrees, Degrees)>()
  for i, angle in scan.peaks {
    :known(number, position) = peaks[i].verdict else continue
    line = lines[number - 1]
    expect used.add(number) and scan.peaks.find(angle) == i
    expect line.position(copper, scan.temperature) is some(own) and own == position
    expect (angle - position).abs() <= line.window
    if line.kind is :standard { standards.push((angle, position)) }
  }

  standards
}

fn plain_shift(standards: [(Degrees, Degrees)]) -> Degrees? {
  if standards.size < 2 { return none }
  var above = 0.0, below = 0.0
  for (angle, position) in standards {
    above += F64(angle - position) * cos_theta(angle)
    below += cos_theta(angle) * cos_theta(angle)
  }

  s = rounded(above / below)
  if -1 <= s <= 1 { s } else { none }
}

fn check_step(declaration: Declaration, lines: [KnownLine], scan: Scan) {
  given = first_report(declaration, lines, scan)
  expect given.peaks.map(peak => peak.angle) == scan.peaks.map(angle => Degrees(angle))
  standards = check_taken(lines, scan, given.peaks)
  s = plain_shift(standards)
  if lines.any(line => line.kind is :standard) {
    expect given.shift == PrintedShift { degrees: s, peak_count: standards.size }
  } else {
    expect given.shift is none
  }

  // These are the sample's peaks, and the numbers that they were sent with.
  var rest = Scan { temperature: scan.temperature }, numbers = List<Int>()
  for i, angle in scan.peaks {
    if given.peaks[i].verdict is :known(_, _) { continue }
    corrected = Angle.of(rounded(F64(angle) - F64(s else 0) * cos_theta(angle)))
    if scan.peaks.find(angle) == i and corrected is some(kept) {
      rest.peaks.push(kept)
      numbers.push(i + 1)
    } else {
      expect given.peaks[i].verdict is :unassigned
    }
  }

  alone = first_report(declaration, [], rest)
  expect alone.peaks.size == numbers.size and alone.shift is none
  for i, number in numbers {
    PrintedPeak { angle, verdict } = given.peaks[number - 1]
    if alone.peaks[i].verdict is :assigned(hkl, predicted) {
      uncorrected = predicted + (angle - rest.peaks[i])
      expect verdict == :assigned(hkl, uncorrected)
      expect (uncorrected - angle).abs() <= declaration.setup.tolerance
    } else {
      expect verdict == alone.peaks[i].verdict
    }
  }

  // The peaks and the shift have been checked, and all the rest has to be the same.
  splits = alone.splits.map(((hkl, own)) => (hkl, own.map(number => numbers[number - 1])))
  expect given == PrintedReport { ..alone, peaks: given.peaks, shift: given.shift, splits }
}

type Height = Int where -120 <= it <= 120  // The true shift, in hundredths of a degree.

// A line that's near `angle` at this temperature.
fn line_near(edit rng: random.Rng, angle: Angle, temperature: Temperature) -> KnownLine {
  expansion = known.Expansion(known.Millionths.units(rng.below(2001) - 1000))
  growth = 1.0 + F64(expansion) * F64(temperature - 25) / 1e6
  spacing = F64(copper) / (2.0 * (F64(angle) / 2.0).to_radians().sin()) / growth
  KnownLine {
    kind: if rng.below(3) == 0 { :holder } else { :standard },
    spacing: Angstroms.from_float(spacing, :half_even) else panic("it's finite"),
    expansion,
    window: Degrees.units(100_000 >> rng.below(4)),
  }
}

// Some known lines lie on the sample's, and any line may be missing, split or found twice.
test "a step says what its other peaks, once corrected, would say alone" (
  centering: Centering,
  temperature: Temperature,
  strain: patterns.Strain,
  height: Height,
  seed: u64,
) {
  var rng = random.new(seed)
  var positions = patterns.lowest_peaks(centering, copper, 6.0 * (1.0 + F64(strain) / 1e5), 14)
  var lines = List<KnownLine>()
  for _ in 0..rng.below(7) {
    if rng.below(3) > 0 {
      positions.push(Degrees.units(1_000_000 + rng.below(16_000_000)))
    }

    lines.push(line_near(edit rng, positions[positions.size - 1 - rng.below(2)], temperature))
  }

  var peaks: List<Angle> = [Degrees.units(1 + rng.below(100_000))]
  for position in positions {
    peak = position + rounded(F64(height) / 100.0 * cos_theta(position))
    if rng.below(8) > 0 { peaks.push(peak) }
    if rng.below(8) == 0 { peaks.push(peak) }
    if rng.below(12) == 0 { peaks.push(peak + Degrees.units(1 << rng.below(14))) }
  }

  rng.shuffle(edit peaks)
  tolerance = Tolerance(Degrees.units(2000 << rng.below(5)))
  setup = Setup { centering, wavelength: copper, tolerance }
  check_step(Declaration { setup, cell: 6 }, lines, Scan { temperature, peaks })
}

test "any lines and any peaks keep those rules" (
  centering: Centering,
  tolerance: Tolerance,
  cell: Edge,
  lines: List<KnownLine>,
  scan: Scan,
) {
  setup = Setup { centering, wavelength: copper, tolerance }
  peaks = scan.peaks.first_items(1000)
  check_step(Declaration { setup, cell }, lines.first_items(200), Scan {
    ..scan,
    peaks: copy peaks,
  })
}

test "two positions that a correction rounds to one aren't a split" {
  setup = Setup { centering: :primitive, wavelength: 2, tolerance: 5 }
  line = KnownLine { kind: :standard, spacing: 2, expansion: 0, window: 1 }
  peaks = List.filled_by(300, i => Angle(Degrees.units(9_000_000 + i)))
  found =
    conclude(setup, [line, line], 2, Scan { temperature: 25, peaks: peaks + [59.2, 59.3] }, none)
  corrected = found.sample.scan.peaks
  expect corrected.size == 300 and Set.of(corrected).size < 300
  expect found.sample.assigned_count() == Set.of(corrected).size
}
