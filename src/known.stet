// Lines that aren't the sample's, such as its holder's, and the peaks that they take.
import ./matching
import ./report { Scan }
import ./units { Angle, Angstroms, Degrees, Temperature, Wavelength }

const max_lines_per_run = 200

pub type LineNumber = Int where 1 <= it <= max_lines_per_run
pub type Spacing = Angstroms where 0.1 <= it <= 100
pub type Window = Degrees where 0 < it <= 1

pub type Millionths = Decimal(2)
pub type Expansion = Millionths where -100 <= it <= 100  // For each kelvin.

pub type Kind = holder | standard

// The spacing is d at 25 °C.
pub data KnownLine { kind: Kind, spacing: Spacing, expansion: Expansion, window: Window }

// Bragg's law. Returns none if the wavelength can't reach the line.
pub fn KnownLine.position(self, wavelength: Wavelength, temperature: Temperature) -> Angle? {
  spacing = F64(@spacing) * (1.0 + F64(@expansion) * (F64(temperature) - 25.0) / 1e6)
  matching.angle_of_sine(F64(wavelength) / (2.0 * spacing))
}

// The line that has taken a peak, and where that line is at the step's temperature.
pub data Taker { number: LineNumber, position: Angle }

// A line, and the place in the scan of a peak that's within its window.
data Pair { taker: Taker, peak: Size }

// Whether a peak is within a line's window, and isn't a repeat.
spec fn is_in_reach(wavelength: Wavelength, lines: [KnownLine], scan: Scan, pair: Pair) -> Bool {
  Pair { taker, peak } = pair
  peak < scan.peaks.size
    and taker.number <= lines.size
    and lines[taker.number - 1].position(wavelength, scan.temperature) == taker.position
    and gap(scan.peaks[peak], taker) <= lines[taker.number - 1].window.units
    and not scan.peaks[..peak].has(scan.peaks[peak])
}

spec fn gap(angle: Angle, taker: Taker) -> Int { (angle.units - taker.position.units).abs() }

// Whether a pair is taken, or else its line or its peak has gone to a pair that comes before it.
spec fn is_settled(peaks: [Angle], takers: [Taker?], pair: Pair) -> Bool {
  any peak, each in takers {
    each is some(taker)
      and (peak == pair.peak or taker.number == pair.taker.number)
      and is_no_later(peaks[peak], taker, peaks[pair.peak], pair.taker)
  }
}

spec fn is_no_later(angle: Angle, taker: Taker, other_angle: Angle, other: Taker) -> Bool {
  if gap(angle, taker) != gap(other_angle, other) {
    return gap(angle, taker) < gap(other_angle, other)
  }

  if taker.number != other.number { taker.number < other.number } else { angle <= other_angle }
}

spec fn takes_one_each(takers: [Taker?]) -> Bool {
  every i, first in takers {
    every j, second in takers {
      if i != j and first is some(a) and second is some(b) { a.number != b.number }
    }
  }
}

// Gives each peak the line that takes it, if one does.
pub fn take_peaks(wavelength: Wavelength, lines: [KnownLine], scan: Scan) -> List<Taker?> {
  // A line takes at most one peak, within its window, and a peak has at most one taker.
  claim result.size == scan.peaks.size and takes_one_each(result)
  claim every peak, each in result {
    if each is some(taker) { is_in_reach(wavelength, lines, scan, Pair { taker, peak }) }
  }

  // The closest pairs are settled first, and none is passed over for any other reason.
  claim every pair: Pair {
    if is_in_reach(wavelength, lines, scan, pair) { is_settled(scan.peaks, result, pair) }
  }

  var takers = List<Taker?>.filled(scan.peaks.size, none), used = List.filled(lines.size, false)
  pairs = pairs_in_reach(wavelength, lines, scan)
    .sorted_by(each => rank(each.taker, scan.peaks[each.peak]))
  for done, pair in pairs {
    invariant every peak, each in takers {
      if each is some(taker) {
        pairs[..done].has(Pair { taker, peak }) and used[taker.number - 1]
      }
    }

    invariant every i, is_used in used {
      if is_used {
        any each in takers { each is some(taker) and taker.number == i + 1 }
      }
    }

    invariant every earlier in pairs[..done] { is_settled(scan.peaks, takers, earlier) }

    if takers[pair.peak] is none and not used[pair.taker.number - 1] {
      takers[pair.peak] = pair.taker
      used[pair.taker.number - 1] = true
    }
  }

  takers
}

// The closest pair comes first, then the lower line number, and then the lower angle.
fn rank(taker: Taker, angle: Angle) -> (Int, Int, Int) {
  ((angle - taker.position).abs().units, taker.number, angle.units)
}

// A repeated position is the same peak found twice, so it's in no pair.
fn pairs_in_reach(wavelength: Wavelength, lines: [KnownLine], scan: Scan) -> List<Pair> {
  claim every pair: Pair {
    result.has(pair) == is_in_reach(wavelength, lines, scan, pair)
  }

  positions = lines.map(line => line.position(wavelength, scan.temperature))
  var pairs = List<Pair>()
  for peak, angle in scan.peaks {
    if scan.peaks[..peak].has(angle) { continue }
    for i, line in lines {
      invariant every pair: Pair {
        pairs.has(pair)
          == (is_in_reach(wavelength, lines, scan, pair)
            and (pair.peak < peak or (pair.peak == peak and pair.taker.number <= i)))
      }

      if positions[i] is some(position) and (angle - position).abs() <= line.window {
        pairs.push(Pair { taker: Taker { number: i + 1, position }, peak })
      }
    }
  }

  pairs
}
