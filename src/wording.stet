// Words the replies and the reports that clients are sent. README.md describes them.
import ./findings { Findings }
import ./lattice { Reflection }
import ./report { Report }
import ./run { Run, StepNumber }
import ./runs { Entry, Name }
import ./shift { Shift }

// ## Replies

// The reply to an entry that its run now has. For a step's end, the report follows.
pub fn confirmation(entry: Entry) -> Text {
  match entry {
    :declare(name, _) => "OK RUN {name}\n"
    :change(name, :begin(step, _)) => "OK STEP {name} {step}\n"
    :change(name, :peak(step, number, _)) => "OK PEAK {name} {step} {number}\n"
    :change(name, :end(step, _)) => "OK END {name} {step}\n"
    :change(name, :line(number, _)) => "OK LINE {name} {number}\n"
    :change(name, :tolerance(from, _)) => "OK TOLERANCE {name} {from}\n"
  }
}

// Says what the run needs next, so that a client can resume there.
pub fn status(name: Name, run: Run) -> Text {
  step = run.ended.size + 1
  scan = run.open else return "OK STATUS {name} next STEP {step}\n"
  "OK STATUS {name} next PEAK {step} {scan.peaks.size + 1}\n"
}

// ## Reports

// A report has a heading, perhaps a tolerance, its peaks, perhaps a shift, its cell, its split
// lines, perhaps a transition, and an end.
pub fn line_count(run: Run, step: StepNumber) -> Int {
  report = run.ended[step - 1].sample
  lines_before_cell(run, step)
    + report.split_lines.size
    + if report.is_transition() { 3 } else { 2 }
}

fn lines_before_peaks(run: Run, step: StepNumber) -> Int {
  if run.changed_tolerance(step) is none { 1 } else { 2 }
}

fn lines_before_cell(run: Run, step: StepNumber) -> Int {
  found = run.ended[step - 1]
  lines_before_peaks(run, step)
    + found.sent().peaks.size
    + if found.shift() is none { 0 } else { 1 }
}

// One line of a report, counted from 0, so that a long one can be sent a little at a time.
pub fn report_line(name: Name, run: Run, step: StepNumber, at: Int) -> Text {
  require 0 <= at < line_count(run, step)

  found = run.ended[step - 1]
  report = found.sample
  peaks_at = lines_before_peaks(run, step)
  cell_at = lines_before_cell(run, step)
  if at == 0 {
    "REPORT {name} {step} {report.scan.temperature} {report.reference}\n"
  } else if at < peaks_at {
    "TOLERANCE {report.setup.tolerance}\n"
  } else if at < peaks_at + found.sent().peaks.size {
    peak_line(found, at - peaks_at + 1)
  } else if at < cell_at and found.shift() is some(measured) {
    shift_line(measured)
  } else if at == cell_at {
    cell_line(report)
  } else if report.split_lines.get(at - cell_at - 1) is some(line) {
    "SPLIT {describe_split(found, line)}\n"
  } else if at < line_count(run, step) - 1 {
    "TRANSITION {report.scan.temperature}\n"
  } else {
    "DONE {name} {step}\n"
  }
}

fn peak_line(found: Findings, number: Int) -> Text {
  angle = found.sent().peaks[number - 1]
  match found.verdict(number - 1) {
    :known(taker) => "KNOWN {number} {angle} {taker.number} {taker.position}\n"
    :assigned(hkl, predicted) => "ASSIGNED {number} {angle} {indices(hkl)} {predicted}\n"
    :unassigned => "UNASSIGNED {number} {angle}\n"
  }
}

fn shift_line(measured: Shift) -> Text {
  match measured.degrees {
    some(degrees) => "SHIFT {degrees} {measured.peak_count}\n"
    none => "NOSHIFT {measured.peak_count}\n"
  }
}

fn cell_line(report: Report) -> Text {
  match report.cell {
    some(cell) => "CELL {cell.edge} {cell.error} {report.assigned_count()}\n"
    none => "NOCELL {report.assigned_count()}\n"
  }
}

// The line's indices, and then the numbers of its peaks.
fn describe_split(found: Findings, line: Int) -> Text {
  peaks = found.sample.peaks_on(line)
  first = found.sample.assignments[peaks[0]] else panic("a peak on a line is assigned")
  "{indices(first.reflection)} {peaks.map(i => "{found.peak_number(i)}").join(" ")}"
}

fn indices(reflection: Reflection) -> Text { "{reflection.h} {reflection.k} {reflection.l}" }
