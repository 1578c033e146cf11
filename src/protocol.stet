// Reads requests and words their replies. README.md describes the protocol.
import ./findings { Findings }
import ./known { Expansion, Kind, KnownLine, LineNumber, Millionths, Spacing, Window }
import ./lattice { Centering, Reflection }
import ./matching { Setup }
import ./report { Report }
import ./run { Change, Declaration, PeakCount, PeakNumber, Run, StepNumber }
import ./runs { Entry, Name }
import ./shift { Shift }
import ./units { Angle, Angstroms, Celsius, Degrees, Edge, Temperature, Tolerance, Wavelength }

// ## Requests

pub type Request = add(Entry) | status(Name) | watch(Name, StepNumber)

pub type ParseError = not_a_request | invalid(field: Text)

pub fn parse(line: [u8]) -> Request fails ParseError {
  text = line.utf8() else fail :not_a_request
  match text.words().list() {
    ["RUN", name, centering, cell, wavelength, tolerance] => {
      :add(:declare(parse_name(name), parse_declaration(centering, cell, wavelength, tolerance)))
    }
    ["STEP", name, step, temperature] => change(name, parse_begin(step, temperature))
    ["PEAK", name, step, number, angle] => change(name, parse_peak(step, number, angle))
    ["END", name, step, count] => change(name, parse_end(step, count))
    ["LINE", name, number, kind, spacing, expansion, window] => {
      change(name, parse_line(number, kind, spacing, expansion, window))
    }
    ["TOLERANCE", name, step, tolerance] => {
      change(name, :tolerance(parse_step(step), parse_tolerance(tolerance)))
    }
    ["STATUS", name] => :status(parse_name(name))
    ["WATCH", name, step] => :watch(parse_name(name), parse_step(step))
    else => fail :not_a_request
  }
}

fn change(name: Str, to_make: Change) -> Request { :add(:change(parse_name(name), to_make)) }

fn parse_name(word: Str) -> Name { valid(Name.of(word), "name") }

fn parse_step(word: Str) -> StepNumber { valid(StepNumber.of(whole(word, "step")), "step") }

fn parse_tolerance(word: Str) -> Tolerance {
  valid(Tolerance.of(decimal<Degrees>(word, "tolerance")), "tolerance")
}

fn parse_declaration(centering: Str, cell: Str, wavelength: Str, tolerance: Str) -> Declaration {
  setup = Setup {
    centering: valid(Centering.all.first_where(each => each.letter == centering), "centering"),
    wavelength: valid(Wavelength.of(decimal<Angstroms>(wavelength, "wavelength")), "wavelength"),
    tolerance: parse_tolerance(tolerance),
  }

  Declaration { setup, cell: valid(Edge.of(decimal<Angstroms>(cell, "cell")), "cell") }
}

fn parse_begin(step: Str, temperature: Str) -> Change {
  :begin(
    parse_step(step),
    valid(Temperature.of(decimal<Celsius>(temperature, "temperature")), "temperature"),
  )
}

fn parse_peak(step: Str, number: Str, angle: Str) -> Change {
  :peak(
    parse_step(step),
    valid(PeakNumber.of(whole(number, "peak")), "peak"),
    valid(Angle.of(decimal<Degrees>(angle, "angle")), "angle"),
  )
}

fn parse_end(step: Str, count: Str) -> Change {
  :end(parse_step(step), valid(PeakCount.of(whole(count, "count")), "count"))
}

fn parse_line(number: Str, kind: Str, spacing: Str, expansion: Str, window: Str) -> Change {
  :line(valid(LineNumber.of(whole(number, "number")), "number"), KnownLine {
    kind: valid(Kind.from_name(kind), "kind"),
    spacing: valid(Spacing.of(decimal<Angstroms>(spacing, "spacing")), "spacing"),
    expansion: valid(Expansion.of(decimal<Millionths>(expansion, "expansion")), "expansion"),
    window: valid(Window.of(decimal<Degrees>(window, "window")), "window"),
  })
}

fn whole(word: Str, field: Str) -> Int { valid(word.to_int(), field) }

// Acquisition software tends to print every digit of a float, so extra places are rounded off.
fn decimal<D: Decimal>(word: Str, field: Str) -> D {
  valid(D.from_float(valid(word.to_float(), field), :half_even), field)
}

fn valid<T>(take value: T?, field: Str) -> T { value else fail ParseError.invalid(field) }

// ## Replies

// The reply to an entry that its run now has. For a step's end, the report follows.
pub fn confirmation(entry: Entry) -> Text {
  match entry {
    :declare(name, _) => "OK RUN {name}\n"
    :change(name, :begin(step, _)) => "OK STEP {name} {step}\n"
    :change(name, :peak(step, number, _)) => "OK PEAK {name} {step} {number}\n"
    :change(name, :end(step, _)) => "OK END {name} {step}\n"
    :change(name, :line(number, _)) => "OK LINE {name} {number}\n"
    :change(name, :tolerance(from, _)) => "OK TOLERANCE {name} {from}\n"
  }
}

// Says what the run needs next, so that a client can resume there.
pub fn status(name: Name, run: Run) -> Text {
  step = run.ended.size + 1
  scan = run.open else return "OK STATUS {name} next STEP {step}\n"
  "OK STATUS {name} next PEAK {step} {scan.peaks.size + 1}\n"
}

// A report has a heading, perhaps a tolerance, its peaks, perhaps a shift, its cell, its split
// lines, perhaps a transition, and an end.
pub fn line_count(run: Run, step: StepNumber) -> Int {
  report = run.ended[step - 1].sample
  lines_before_cell(run, step)
    + report.split_lines.size
    + if report.is_transition() { 3 } else { 2 }
}

fn lines_before_peaks(run: Run, step: StepNumber) -> Int {
  if run.changed_tolerance(step) is none { 1 } else { 2 }
}

fn lines_before_cell(run: Run, step: StepNumber) -> Int {
  found = run.ended[step - 1]
  lines_before_peaks(run, step)
    + found.sent().peaks.size
    + if found.shift() is none { 0 } else { 1 }
}

// One line of a report, counted from 0, so that a long one can be sent a little at a time.
pub fn report_line(name: Name, run: Run, step: StepNumber, at: Int) -> Text {
  require 0 <= at < line_count(run, step)

  found = run.ended[step - 1]
  report = found.sample
  peaks_at = lines_before_peaks(run, step)
  cell_at = lines_before_cell(run, step)
  if at == 0 {
    "REPORT {name} {step} {report.scan.temperature} {report.reference}\n"
  } else if at < peaks_at {
    "TOLERANCE {report.setup.tolerance}\n"
  } else if at < peaks_at + found.sent().peaks.size {
    peak_line(found, at - peaks_at + 1)
  } else if at < cell_at and found.shift() is some(measured) {
    shift_line(measured)
  } else if at == cell_at {
    cell_line(report)
  } else if report.split_lines.get(at - cell_at - 1) is some(line) {
    "SPLIT {describe_split(found, line)}\n"
  } else if at < line_count(run, step) - 1 {
    "TRANSITION {report.scan.temperature}\n"
  } else {
    "DONE {name} {step}\n"
  }
}

fn peak_line(found: Findings, number: Int) -> Text {
  angle = found.sent().peaks[number - 1]
  match found.verdict(number - 1) {
    :known(taker) => "KNOWN {number} {angle} {taker.number} {taker.position}\n"
    :assigned(hkl, predicted) => "ASSIGNED {number} {angle} {indices(hkl)} {predicted}\n"
    :unassigned => "UNASSIGNED {number} {angle}\n"
  }
}

fn shift_line(measured: Shift) -> Text {
  match measured.degrees {
    some(degrees) => "SHIFT {degrees} {measured.peak_count}\n"
    none => "NOSHIFT {measured.peak_count}\n"
  }
}

fn cell_line(report: Report) -> Text {
  match report.cell {
    some(cell) => "CELL {cell.edge} {cell.error} {report.assigned_count()}\n"
    none => "NOCELL {report.assigned_count()}\n"
  }
}

// The line's indices, and then the numbers of its peaks.
fn describe_split(found: Findings, line: Int) -> Text {
  peaks = found.sample.peaks_on(line)
  first = found.sample.assignments[peaks[0]] else panic("a peak on a line is assigned")
  "{indices(first.reflection)} {peaks.map(i => "{found.peak_number(i)}").join(" ")}"
}

fn indices(reflection: Reflection) -> Text { "{reflection.h} {reflection.k} {reflection.l}" }
