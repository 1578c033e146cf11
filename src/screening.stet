// Parts a step's peaks into those that known lines take, and those that are left to the sample,
// which are corrected by the standards' shift.
import ./known { KnownLine, Taker }
import ./report { Scan }
import ./shift { Shift }
import ./units { Angle, Wavelength }

pub type Role =
  | taken(Taker)
  | sample(place: Size, corrected: Angle)  // With its place among the sample's peaks.
  | unusable                               // It's a repeat, or is out of range once corrected.

pub type Screening {
  pub readonly sent: Scan,
  pub readonly roles: List<Role>,  // One for each peak that was sent.
  pub readonly shift: Shift?,
}

pub fn screen(wavelength: Wavelength, lines: [KnownLine], sent: Scan) -> Screening {
  takers = known.take_peaks(wavelength, lines, sent)
  measured = shift.measure(lines, sent.peaks, takers)
  var roles = List<Role>(), sample_size = 0
  for i, angle in sent.peaks {
    if takers[i] is some(taker) {
      roles.push(:taken(taker))
    } else if not sent.peaks[..i].has(angle) and shift.correct(angle, measured) is some(corrected) {
      roles.push(:sample(sample_size, corrected))
      sample_size += 1
    } else {
      // The analysis couldn't tell a repeat from a new peak, if the first had been taken.
      roles.push(:unusable)
    }
  }

  Screening { sent, roles, shift: measured }
}

// All that the analysis gets to see.
pub fn Screening.sample_scan(self) -> Scan {
  Scan { temperature: @sent.temperature, peaks: @roles.filter_map(sample_angle) }
}

fn sample_angle(role: Role) -> Angle? {
  if role is :sample(_, angle) { angle } else { none }
}
