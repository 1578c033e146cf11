// One heating run, and the rules for adding to it. Steps and their peaks are numbered from 1, so
// that whatever is sent twice is recognized, and whatever is skipped is noticed.
import ./matching { Setup }
import ./report { Report, Scan }
import ./units { Angle, Edge, Temperature }

const max_peaks_per_step = 1000

pub type StepNumber = Int where 1 <= it
pub type PeakNumber = Int where 1 <= it <= max_peaks_per_step
pub type PeakCount = Int where 0 <= it <= max_peaks_per_step

pub data Declaration { setup: Setup, cell: Edge }

pub type Change =
  | begin(step: StepNumber, temperature: Temperature)
  | peak(step: StepNumber, number: PeakNumber, angle: Angle)
  | end(step: StepNumber, count: PeakCount)

pub table Refusal | word: Str {
  unknown_run     | "unknown-run"
  out_of_order    | "out-of-order"  // Something that comes before it is missing.
  conflict        | "conflict"      // It disagrees with what the run already has.
}

pub type Run {
  pub readonly declaration: Declaration,
  pub readonly ended: List<Report> = [],
  pub readonly open: Scan? = none,  // The step after those that have ended, if it has begun.
  latest_edge: Edge,                // From the last step that had a cell, or else as declared.
}
  // Every step was judged by the centering, wavelength and tolerance that were declared.
  claim every each in @ended { each.setup == @declaration.setup }

pub fn Run.new(declaration: Declaration) -> Run {
  Run { declaration, latest_edge: declaration.cell }
}

pub fn Run.scan(self, step: StepNumber) -> read Scan? {
  if step == @ended.size + 1 { @open } else { @ended.get(step - 1)?.scan }
}

// Returns true if the change is the next one, and false if the run already has it.
pub fn Run.is_new(self, change: Change) -> Bool fails Refusal {
  match change {
    :begin(step, temperature) => {
      if @scan(step) is some(scan) {
        if scan.temperature != temperature { fail :conflict }
        return false
      }

      if step != @ended.size + 1 { fail :out_of_order }
      true
    }
    :peak(step, number, angle) => {
      scan = @scan(step) else fail :out_of_order
      if scan.peaks.get(number - 1) is some(known) {
        if known != angle { fail :conflict }
        return false
      }

      if step <= @ended.size { fail :conflict }
      if number != scan.peaks.size + 1 { fail :out_of_order }
      true
    }
    :end(step, count) => {
      scan = @scan(step) else fail :out_of_order
      is_open = step > @ended.size
      if is_open and count > scan.peaks.size { fail :out_of_order }
      if count != scan.peaks.size { fail :conflict }
      is_open
    }
  }
}

// Makes a change, unless the run already has it.
pub fn Run.add(edit self, change: Change) {
  // The declaration and the steps that have ended never change, and a refusal changes nothing.
  claim @declaration == old @declaration
  claim @ended.size >= old @ended.size and @ended[..old @ended.size] == old @ended
  claim if fails { self == old self }

  // A peak that's accepted is in the place that its sender gave, and so can't be counted twice.
  claim if succeeds and change is :peak(step, number, angle) {
    @scan(step) is some(scan) and scan.peaks.get(number - 1) == angle
  }

  claim if succeeds and change is :peak(step, number, _) and (old self).scan(step) is some(before) {
    if number <= before.peaks.size { self == old self }
  }

  // A step ends with just as many peaks as its sender counted.
  claim if succeeds and change is :end(step, count) {
    step <= @ended.size and @ended[step - 1].scan.peaks.size == count
  }

  if not @is_new(change) { return }
  match change {
    :begin(_, temperature) => @open = Scan { temperature }
    :peak(_, _, angle) => {
      edit scan = @open else panic("a new peak belongs to the open step")
      scan.peaks.push(angle)
    }
    :end(_, _) => {
      scan = @open.take() else panic("only the open step can end")
      findings = report.analyze(@declaration.setup, @latest_edge, scan)
      if findings.cell is some(cell) { @latest_edge = cell.edge }
      @ended.push(findings)
    }
  }
}
