// All that's reported of a step: the analysis of the sample's peaks, and what became of the others.
import ./known { KnownLine, Taker }
import ./lattice { Reflection }
import ./matching { Setup }
import ./moved
import ./report { Report, Scan }
import ./screening { Role, Screening }
import ./shift { Shift }
import ./units { Degrees, Edge }

pub type Findings {
  pub readonly sample: Report,
  screened: Screening?,  // With no known lines there's none, so the peaks are only held once.
}
  claim if @screened is some(screened) { @sample.scan == screened.sample_scan() }

// The peaks that a step's sample is judged by.
pub fn sample_scan(setup: Setup, lines: [KnownLine], sent: Scan) -> Scan {
  if lines.is_empty() {
    sent
  } else {
    screening.screen(setup.wavelength, lines, sent).sample_scan()
  }
}

// `last` is the run's last cell, and `moved_to` is the one that a search found.
pub fn conclude(
  setup: Setup,
  lines: [KnownLine],
  last: Edge,
  sent: Scan,
  moved_to: Edge?,
) -> Findings {
  claim result.sent() == sent
  claim if lines.is_empty() {
    result.screened is none and result.sample.scan == sent
  } else {
    result.screened == screening.screen(setup.wavelength, lines, sent)
  }

  // The shift that's reported is this step's own.
  claim if lines.is_empty() {
    result.shift() is none
  } else {
    result.shift() == screening.screen(setup.wavelength, lines, sent).shift
  }

  // The cell, the splits and the transition are what the sample's peaks would give alone.
  claim result.sample == moved.conclude(setup, last, sample_scan(setup, lines, sent), moved_to)
  claim result.sample.setup == setup and moved.is_judged_from(result.sample, last)

  if lines.is_empty() {
    return Findings { sample: moved.conclude(setup, last, sent, moved_to), screened: none }
  }

  screened = screening.screen(setup.wavelength, lines, sent)
  Findings { sample: moved.conclude(setup, last, screened.sample_scan(), moved_to), screened }
}

pub fn Findings.sent(self) -> read Scan {
  if @screened is some(screened) { screened.sent } else { @sample.scan }
}

// There's none if the step had no standard line.
pub fn Findings.shift(self) -> Shift? { (try @screened).shift }

fn Findings.role(self, peak: Size) -> Role {
  screened = @screened else return :sample(peak, @sample.scan.peaks[peak])
  screened.roles[peak]
}

// `predicted` has the peak's correction added back, so it can be compared with the angle as sent.
pub type Verdict = known(Taker) | assigned(Reflection, predicted: Degrees) | unassigned

// What became of the peak that's at this place among those that were sent.
pub fn Findings.verdict(self, peak: Size) -> Verdict {
  require peak < @sent().peaks.size

  // Whatever the correction was, the predicted position is within the tolerance of what was sent.
  claim if result is :assigned(reflection, predicted) {
    lattice.is_allowed(@sample.setup.centering, reflection)
      and (predicted - @sent().peaks[peak]).abs() <= @sample.setup.tolerance
  }

  // A peak is reported as known exactly when it was taken, and as assigned when the analysis says.
  claim match result {
    :known(taker) => @role(peak) == :taken(taker)
    :assigned(reflection, _) =>
      @role(peak) is :sample(place, _) and @sample.assignments[place]?.reflection == reflection
    :unassigned => @role(peak) is :unusable
      or (@role(peak) is :sample(place, _) and @sample.assignments[place] is none)
  }

  match @role(peak) {
    :taken(taker) => :known(taker)
    :sample(place, corrected) => {
      found = @sample.assignments[place] else return :unassigned
      :assigned(found.reflection, found.predicted + (@sent().peaks[peak] - corrected))
    }
    :unusable => :unassigned
  }
}

// The number that one of the sample's peaks was sent with.
pub fn Findings.peak_number(self, place: Size) -> Int {
  screened = @screened else return place + 1
  peak = screened.roles.find_where(role => role is :sample(own, _) and own == place)
  1 + (peak else panic("each of the sample's peaks was sent"))
}
