// Parts a step's peaks into those that known lines take, and those that are left to the sample,
// which are corrected by the standards' shift.
import ./known { KnownLine, Taker }
import ./report { Scan }
import ./shift { Shift }
import ./units { Angle, Wavelength }

pub type Role =
  | taken(Taker)
  | sample(place: Size, corrected: Angle)  // With its place among the sample's peaks.
  | unusable                               // It's a repeat, or is out of range once corrected.

pub type Screening {
  pub readonly sent: Scan,
  pub readonly roles: List<Role>,  // One for each peak that was sent.
  pub readonly shift: Shift?,
}
  claim @roles.size == @sent.peaks.size
  claim every i, role in @roles {
    if role is :sample(place, _) { place == sample_count(@roles[..i]) }
  }

spec fn sample_count(roles: [Role]) -> Int { roles.count(role => role is :sample(_, _)) }

pub fn screen(wavelength: Wavelength, lines: [KnownLine], sent: Scan) -> Screening {
  claim result.sent == sent
  claim result.shift == shift.measure(lines, sent.peaks, known.take_peaks(wavelength, lines, sent))

  // A taken peak is never the sample's. Any other is, unless it's a repeat or goes out of range.
  claim every i, role in result.roles {
    taker = known.take_peaks(wavelength, lines, sent)[i]
    is_repeat = sent.peaks[..i].has(sent.peaks[i])
    corrected = shift.correct(sent.peaks[i], result.shift)
    match role {
      :taken(own) => taker == own
      :sample(_, angle) => taker is none and not is_repeat and corrected == angle
      :unusable => taker is none and (is_repeat or corrected is none)
    }
  }

  takers = known.take_peaks(wavelength, lines, sent)
  measured = shift.measure(lines, sent.peaks, takers)
  var roles = List<Role>(), sample_size = 0
  for i, angle in sent.peaks {
    if takers[i] is some(taker) {
      roles.push(:taken(taker))
    } else if not sent.peaks[..i].has(angle) and shift.correct(angle, measured) is some(corrected) {
      roles.push(:sample(sample_size, corrected))
      sample_size += 1
    } else {
      // The analysis couldn't tell a repeat from a new peak, if the first had been taken.
      roles.push(:unusable)
    }
  }

  Screening { sent, roles, shift: measured }
}

// All that the analysis gets to see.
pub fn Screening.sample_scan(self) -> Scan {
  // It has each of the sample's peaks in its place, corrected, and nothing else.
  claim result.temperature == @sent.temperature and result.peaks.size == sample_count(@roles)
  claim every role in @roles {
    if role is :sample(place, corrected) { result.peaks.get(place) == corrected }
  }

  Scan { temperature: @sent.temperature, peaks: @roles.filter_map(sample_angle) }
}

fn sample_angle(role: Role) -> Angle? {
  if role is :sample(_, angle) { angle } else { none }
}
