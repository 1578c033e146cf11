import random
import ./lattice { Centering }
import ./patterns { copper }
import ./units { Angle, Angstroms, Degrees, Tolerance, Wavelength }

fn conclude(setup: Setup, last: Edge, peaks: [Angle]) -> Report {
  scan = Scan { temperature: 25, peaks: copy peaks }
  moved.conclude(setup, last, scan, find_moved_cell(setup, last, scan))
}

// README.md's rule, by trying every edge within 2% of a last cell that's near 1 Å.
fn conclude_slowly(setup: Setup, last: Edge, peaks: [Angle]) -> Report {
  var settled = List<Edge>()
  for units in 1_000_000..=1_100_000 {
    if (units - last.units).abs() * 100 > last.units * 2 { continue }
    edge = Edge(Angstroms.units(units))
    if patterns.is_settled(setup, edge, peaks) { settled.push(edge) }
  }

  conclude_from(settled, setup, last, peaks)
}

// Judges every one of these settled cells in full.
fn conclude_from(settled: [Edge], setup: Setup, last: Edge, peaks: [Angle]) -> Report {
  scan = Scan { temperature: 25, peaks: copy peaks }
  followed = report.analyze(setup, last, scan)
  var rivals = List<Report>()
  for edge in settled {
    rival = report.analyze(setup, edge, scan)
    hits = patterns.count_hits(rival)
    if hits >= 5 and hits * 4 >= Set.of(peaks).size * 3 and hits > patterns.count_hits(followed) {
      rivals.push(rival)
    }
  }

  rivals.min_by(each => {
    (-patterns.count_hits(each), each.cell?.error.units else 0, (each.reference - last).abs().units)
  }) else followed
}

type Strain = Int where -2500 <= it <= 2500  // In parts per 100,000.

// Seven of the lines in reach, each moved by up to 0.6 of the tolerance, and a stray or two.
test "a step gets the cell that trying every edge gives it" (
  centering: Centering,
  strain: Strain,
  seed: u64,
) {
  set_time_limit(120s)
  var rng = random.new(seed)
  setup = Setup {
    centering,
    wavelength: 0.15,
    tolerance: Tolerance(Degrees.units(1000 << rng.below(9))),
  }

  lines = patterns.lowest_peaks(centering, 0.15, 1.03 * (1.0 + F64(strain) / 100_000.0), 1000)
  noise = setup.tolerance.units * 6 / 10
  var peaks = List<Angle>()
  for _ in 0..7 {
    position = lines[rng.below(lines.size)] + Degrees.units(rng.below(2 * noise + 1) - noise)
    if Angle.of(position) is some(angle) { peaks.push(angle) }
  }

  for _ in 0..rng.below(3) { peaks.push(patterns.any_angle(edit rng)) }
  expect conclude(setup, 1.03, peaks) == conclude_slowly(setup, 1.03, peaks)
}

// A few low lines, and one peak from 160° to 179.999°. That outweighs them, so the lines that it
// could be give up to hundreds of cells with the same hits, and errors that round alike.
test "however many cells tie, a step gets the one that judging them all gives it" (
  centering: Centering,
  seed: u64,
) {
  var rng = random.new(seed)
  last = Edge(Angstroms.units(15_000_000 + rng.below(80_000_000)))
  setup = Setup {
    centering,
    wavelength: Wavelength(Angstroms.units(last.units / (20 + rng.below(40)))),
    tolerance: Tolerance(Degrees.units(1000 << rng.below(4))),
  }

  edge = F64(last) * (0.98 + 0.04 * rng.float())
  noise = setup.tolerance.units >> (1 + rng.below(8))
  var peaks = patterns.lowest_peaks(centering, setup.wavelength, edge, 5 + rng.below(4))
    .map(angle => Angle(angle + Degrees.units(rng.below(2 * noise + 1) - noise)))
  peaks.push(Angle(180 - Degrees.units((100 + rng.below(100)) * 10.pow(rng.below(5)))))

  var settled = List<Edge>()
  reach = Angstroms.units(last.units / 50)
  sweep.each_settled_cell(setup, Edge(last - reach), Edge(last + reach), peaks, found => {
    settled.push(found.edge)
  })

  expect conclude(setup, last, peaks) == conclude_from(settled, setup, last, peaks)
}

type LineCount = Int where 5 <= it <= 1000

test "the lowest lines of a cell within 2% give that cell, up to the largest step" (
  centering: Centering,
  wavelength: Wavelength,
  tolerance: patterns.UsableTolerance,
  edge: patterns.TrueEdge,
  strain: patterns.Strain,
  count: LineCount,
) {
  setup = Setup { centering, wavelength, tolerance }
  last = patterns.nearest_edge(F64(edge) / (1.0 + F64(strain) / 100_000.0))
  peaks = patterns.lowest_peaks(centering, wavelength, F64(edge), count)
  found = conclude(setup, last, peaks)
  if peaks.size < 5 { return }
  expect patterns.count_hits(found) == peaks.size and not found.is_transition()
  if found != report.analyze(setup, last, found.scan) {
    expect F64((found.reference - edge).abs())
      <= 1e-6 + F64(edge) * 5e-6 / F64(peaks[peaks.size - 1])
  }
}

type ShortOfLimit = Degrees where 0 <= it <= 15

// A cell is rounded to six places, which moves a line the most when the line is high and the cell
// is small. So the last line is put at 165° or just under, by a cell that has no last place.
test "the lowest lines give their cell right up to 165°" (
  centering: Centering,
  short: ShortOfLimit,
  seed: u64,
) {
  var rng = random.new(seed)
  top = Angle(165 - short)
  count = 5 + rng.below(1 << rng.below(8))
  var highest = 0
  for _ in 0..count {
    highest += 1
    while not patterns.is_line(centering, highest) { highest += 1 }
  }

  edge_per_wavelength = F64(highest).sqrt() / (2.0 * (F64(top) / 2.0).to_radians().sin())
  rough_edge = 1.0001 + rng.float().powi(8) * 9.0
  wavelength =
    Angstroms.from_float(rough_edge / edge_per_wavelength, :half_even) else panic("it's finite")
  setup = Setup {
    centering,
    wavelength: Wavelength(max(wavelength, 0.1)),
    tolerance: Tolerance(Degrees.units(100 + rng.below(1 << rng.below(12)))),
  }

  edge = F64(setup.wavelength) * edge_per_wavelength
  last = patterns.nearest_edge(max(edge * (0.9805 + 0.0398 * rng.float()), 1.0))
  peaks = patterns.lowest_peaks(centering, setup.wavelength, edge, count)
  expect peaks.last() == top

  found = conclude(setup, last, peaks)
  expect patterns.count_hits(found) == count and not found.is_transition()
  expect found.cell is some(cell) and (F64(cell.edge) - edge).abs() <= 1e-6
}

test "the lowest 1,000 lines are all swept" {
  centering = each(Centering.all)
  setup = Setup { centering, wavelength: copper, tolerance: 0.01 }
  peaks = patterns.lowest_peaks(centering, copper, 49.0, 1000)
  expect peaks_to_sweep(setup, 50, peaks).size == 1000
    and conclude(setup, 50, peaks).reference == 49
}

// A third of the lines are missing, and a fifth of the peaks are strays, at any angle. At the
// shorter wavelength, those reach lines that are too close for any peak to miss.
test "strays and missing lines don't stop a noisy pattern being found" (
  centering: Centering,
  strain: patterns.Strain,
  seed: u64,
) {
  var rng = random.new(seed)
  setup = Setup { centering, wavelength: each(copper, 0.1), tolerance: 0.02 }
  edge = 12.0 * (1.0 + F64(strain) * 0.9 / 100_000.0)
  var lines = patterns.lowest_peaks(centering, setup.wavelength, edge, 48)
  rng.shuffle(edit lines)
  peaks = lines[..32].map(angle => Angle(angle + Degrees.units(rng.below(401) - 200)))
  found = conclude(setup, 12, peaks + List.filled_by(8, _ => patterns.any_angle(edit rng)))

  // Where lines are close, a cell beside the true one can win by hitting more of the strays.
  truth = report.analyze(setup, patterns.nearest_edge(edge), found.scan)
  expect found.cell is not none and found.assignments[..32].all(each => each is not none)
  expect patterns.count_hits(found) >= patterns.count_hits(truth)
}

// In a cell of 100 Å at the shortest wavelength, these are near lines 2.3 to 3.9 million.
const very_high: List<Angle> = [100, 115, 130, 145, 160]

test "very high lines alone are too many to try, but don't stop the low ones finding the cell" {
  setup = Setup { centering: :face, wavelength: 0.1, tolerance: 0.001 }
  expect peaks_to_sweep(setup, 100, very_high).is_empty()

  peaks = patterns.lowest_peaks(:face, 0.1, 98.5, 200)
  expect (conclude(setup, 100, very_high + peaks).reference - 98.5).abs() <= 0.0002
}

test "a cell isn't picked from the first few of many very high lines" {
  var rng = random.new(each(1, 2, 3, 4))
  setup = Setup { centering: :primitive, wavelength: 0.1, tolerance: 0.00004 }
  peaks = List.filled_by(200, i => Angle(Degrees.units(4_700_000 + 40_000 * i + rng.below(1000))))
  expect peaks_to_sweep(setup, 98, peaks).size == 3
  expect find_moved_cell(setup, 98, Scan { temperature: 25, peaks }) is none
}

test "any scan can be searched" (setup: Setup, last: Edge, drawn: List<Angle>, seed: u64) {
  var rng = random.new(seed)
  peaks = drawn + List.filled_by(5, _ => patterns.any_angle(edit rng))
  followed = report.analyze(setup, last, Scan { temperature: 25, peaks })
  found = conclude(setup, last, peaks)
  expect found == followed or patterns.count_hits(found) > patterns.count_hits(followed)
}
