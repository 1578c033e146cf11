// Words the replies and the reports that clients are sent. README.md describes them.
import ./findings { Findings }
import ./lattice { Reflection }
import ./report { Report }
import ./run { Run, StepNumber }
import ./runs { Entry, Name }
import ./shift { Shift }

// ## Replies

// The reply to an entry that its run now has. For a step's end, the report follows.
pub fn confirmation(entry: Entry) -> Text {
  match entry {
    :declare(name, _) => "OK RUN {name}\n"
    :change(name, :begin(step, _)) => "OK STEP {name} {step}\n"
    :change(name, :peak(step, number, _)) => "OK PEAK {name} {step} {number}\n"
    :change(name, :end(step, _)) => "OK END {name} {step}\n"
    :change(name, :line(number, _)) => "OK LINE {name} {number}\n"
    :change(name, :tolerance(from, _)) => "OK TOLERANCE {name} {from}\n"
  }
}

// Says what the run needs next, so that a client can resume there.
pub fn status(name: Name, run: Run) -> Text {
  step = run.current_step()
  scan = run.open else return "OK STATUS {name} next STEP {step}\n"
  "OK STATUS {name} next PEAK {step} {scan.peaks.size + 1}\n"
}

pub fn watching(name: Name, step: StepNumber) -> Text { "OK WATCH {name} {step}\n" }

// ## Reports

// The kinds of line in a report, in the order that they're sent.
type LineKind = heading | tolerance | peak | shift | cell | split | transition | done

// How many lines of this kind an ended step's report has.
fn LineKind.count(self, run: Run, step: StepNumber) -> Size {
  found = run.ended[step - 1]
  match self {
    :heading | :cell | :done => 1
    :tolerance => if run.changed_tolerance(step) is none { 0 } else { 1 }
    :peak => found.sent().peaks.size
    :shift => if found.shift() is none { 0 } else { 1 }
    :split => found.sample.split_lines.size
    :transition => if found.sample.is_transition() { 1 } else { 0 }
  }
}

// A place in one step's report, so that a long one can be sent a little at a time.
pub type ReportCursor {
  pub readonly name: Name,
  pub readonly step: StepNumber,
  kind: LineKind? = LineKind.all[0],  // That of the next line, or none after the last.
  index: Size = 0,                    // Which of the lines of that kind is next.
}

pub fn ReportCursor.new(name: Name, step: StepNumber) -> ReportCursor {
  ReportCursor { name, step }
}

pub fn ReportCursor.is_finished(self) -> Bool { @kind is none }

// Words the next line, and moves past it. `run` is the named run, in which the step has ended.
pub fn ReportCursor.next_line(edit self, run: Run) -> Text {
  line = @word_line(run.ended[@step - 1])
  @index += 1
  while @kind is some(kind) and @index == kind.count(run, @step) {
    @kind = LineKind.all.get(Int(kind) + 1)
    @index = 0
  }

  line
}

fn ReportCursor.word_line(self, found: Findings) -> Text {
  report = found.sample
  match @kind else panic("a finished report has no next line") {
    :heading => "REPORT {@name} {@step} {report.scan.temperature} {report.reference}\n"
    :tolerance => "TOLERANCE {report.setup.tolerance}\n"
    :peak => peak_line(found, @index + 1)
    :shift => shift_line(found.shift() else panic("it has been counted"))
    :cell => cell_line(report)
    :split => "SPLIT {describe_split(found, report.split_lines[@index])}\n"
    :transition => "TRANSITION {report.scan.temperature}\n"
    :done => "DONE {@name} {@step}\n"
  }
}

fn peak_line(found: Findings, number: Int) -> Text {
  angle = found.sent().peaks[number - 1]
  match found.verdict(number - 1) {
    :known(taker) => "KNOWN {number} {angle} {taker.number} {taker.position}\n"
    :assigned(hkl, predicted) => "ASSIGNED {number} {angle} {indices(hkl)} {predicted}\n"
    :unassigned => "UNASSIGNED {number} {angle}\n"
  }
}

fn shift_line(measured: Shift) -> Text {
  match measured.degrees {
    some(degrees) => "SHIFT {degrees} {measured.peak_count}\n"
    none => "NOSHIFT {measured.peak_count}\n"
  }
}

fn cell_line(report: Report) -> Text {
  match report.cell {
    some(cell) => "CELL {cell.edge} {cell.error} {report.assigned_count()}\n"
    none => "NOCELL {report.assigned_count()}\n"
  }
}

// The line's indices, and then the numbers of its peaks.
fn describe_split(found: Findings, line: Int) -> Text {
  peaks = found.sample.peaks_on(line)
  first = found.sample.assignments[peaks[0]] else panic("a peak on a line is assigned")
  "{indices(first.reflection)} {peaks.map(i => "{found.peak_number(i)}").join(" ")}"
}

fn indices(reflection: Reflection) -> Text { "{reflection.h} {reflection.k} {reflection.l}" }
