// A sample that's off the diffractometer's axis has each peak displaced by s cos θ. The peaks that
// standard lines took say what s is.
import ./known { KnownLine, Taker }
import ./matching
import ./units { Angle, Degrees }

// `degrees` is none if there were too few peaks, or if it's too large to trust.
pub data Shift { degrees: Degrees?, peak_count: Size }

// A standard's peak, and where it should have been.
data Sighting { angle: Angle, position: Angle }

spec fn is_standard(lines: [KnownLine], taker: Taker?) -> Bool {
  taker is some(found) and lines.get(found.number - 1)?.kind == :standard
}

// Returns none if none of the lines is a standard.
pub fn measure(lines: [KnownLine], peaks: [Angle], takers: [Taker?]) -> Shift? {
  require takers.size == peaks.size
  claim (result is none) == every line in lines { line.kind is :holder }

  // Just the standards' peaks count, and a shift needs two of them and is at most a degree.
  claim if result is some(found) {
    found.peak_count == takers.count(each => is_standard(lines, each))
      and if found.degrees is some(degrees) { found.peak_count >= 2 and -1 <= degrees <= 1 }
  }

  if not lines.any(line => line.kind is :standard) { return none }
  var sightings = List<Sighting>()
  for i, each in takers {
    if each is some(taker) and lines[taker.number - 1].kind is :standard {
      sightings.push(Sighting { angle: peaks[i], position: taker.position })
    }
  }

  Shift { degrees: fit(sightings), peak_count: sightings.size }
}

fn fit(sightings: [Sighting]) -> Degrees? {
  if sightings.size < 2 { return none }
  degrees = least_squares(sightings)
  if degrees.abs() <= 1 { degrees } else { none }
}

fn least_squares(sightings: [Sighting]) -> Degrees {
  moment = sightings.sum(each => F64(each.angle - each.position) * cosine(each.angle))
  weight = sightings.sum(each => cosine(each.angle).powi(2))
  Degrees.from_float(moment / weight, :half_even) else panic("an angle is under 180°")
}

// Returns none if the correction puts the angle out of range.
pub fn correct(angle: Angle, shift: Shift?) -> Angle? {
  claim if shift is none or (shift is some(found) and found.degrees is none) { result == angle }

  degrees = (shift else return angle).degrees else return angle
  corrected = Degrees.from_float(F64(angle) - F64(degrees) * cosine(angle), :half_even)
  Angle.of(corrected else panic("the shift is bounded"))
}

fn cosine(angle: Angle) -> F64 { matching.theta(angle).cos() }
