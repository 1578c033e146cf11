// Lines that aren't the sample's, such as its holder's, and the peaks that they take.
import ./matching
import ./report { Scan }
import ./units { Angle, Angstroms, Degrees, Temperature, Wavelength }

const max_lines_per_run = 200

pub type LineNumber = Int where 1 <= it <= max_lines_per_run
pub type Spacing = Angstroms where 0.1 <= it <= 100
pub type Window = Degrees where 0 < it <= 1

pub type Millionths = Decimal(2)
pub type Expansion = Millionths where -100 <= it <= 100  // For each kelvin.

pub type Kind = holder | standard

// The spacing is d at 25 °C.
pub data KnownLine { kind: Kind, spacing: Spacing, expansion: Expansion, window: Window }

// Bragg's law. Returns none if the wavelength can't reach the line.
pub fn KnownLine.position(self, wavelength: Wavelength, temperature: Temperature) -> Angle? {
  spacing = F64(@spacing) * (1.0 + F64(@expansion) * (F64(temperature) - 25.0) / 1e6)
  matching.angle_of_sine(F64(wavelength) / (2.0 * spacing))
}

// The line that has taken a peak, and where that line is at the step's temperature.
pub data Taker { number: LineNumber, position: Angle }

// A line, and the place in the scan of a peak that's within its window.
data Pair { taker: Taker, peak: Size }

// Gives each peak the line that takes it, if one does.
pub fn take_peaks(wavelength: Wavelength, lines: [KnownLine], scan: Scan) -> List<Taker?> {
  var takers = List<Taker?>.filled(scan.peaks.size, none), used = List.filled(lines.size, false)
  pairs = pairs_in_reach(wavelength, lines, scan)
  for pair in pairs.sorted_by(each => rank(each.taker, scan.peaks[each.peak])) {
    if takers[pair.peak] is none and not used[pair.taker.number - 1] {
      takers[pair.peak] = pair.taker
      used[pair.taker.number - 1] = true
    }
  }

  takers
}

// The closest pair comes first, then the lower line number, and then the lower angle.
fn rank(taker: Taker, angle: Angle) -> (Int, Int, Int) {
  ((angle - taker.position).abs().units, taker.number, angle.units)
}

// A repeated position is the same peak found twice, so it's in no pair.
fn pairs_in_reach(wavelength: Wavelength, lines: [KnownLine], scan: Scan) -> List<Pair> {
  positions = lines.map(line => line.position(wavelength, scan.temperature))
  var pairs = List<Pair>()
  for peak, angle in scan.peaks {
    if scan.peaks[..peak].has(angle) { continue }
    for i, line in lines {
      if positions[i] is some(position) and (angle - position).abs() <= line.window {
        pairs.push(Pair { taker: Taker { number: i + 1, position }, peak })
      }
    }
  }

  pairs
}
