// Reads requests and words their replies. README.md describes the protocol.
import ./lattice { Centering, Reflection }
import ./matching { Setup }
import ./report { Report }
import ./run { Change, Declaration, PeakCount, PeakNumber, Run, StepNumber }
import ./runs { Entry, Name }
import ./units { Angle, Angstroms, Celsius, Degrees, Edge, Temperature, Tolerance, Wavelength }

// ## Requests

pub type Request = add(Entry) | status(Name) | watch(Name, StepNumber)

pub type ParseError = not_a_request | invalid(field: Text)

pub fn parse(line: [u8]) -> Request fails ParseError {
  text = line.utf8() else fail :not_a_request
  match text.words().list() {
    ["RUN", name, centering, cell, wavelength, tolerance] => {
      :add(:declare(parse_name(name), parse_declaration(centering, cell, wavelength, tolerance)))
    }
    ["STEP", name, step, temperature] => change(name, parse_begin(step, temperature))
    ["PEAK", name, step, number, angle] => change(name, parse_peak(step, number, angle))
    ["END", name, step, count] => change(name, parse_end(step, count))
    ["STATUS", name] => :status(parse_name(name))
    ["WATCH", name, step] => :watch(parse_name(name), parse_step(step))
    else => fail :not_a_request
  }
}

fn change(name: Str, to_make: Change) -> Request { :add(:change(parse_name(name), to_make)) }

fn parse_name(word: Str) -> Name { valid(Name.of(word), "name") }

fn parse_step(word: Str) -> StepNumber { valid(StepNumber.of(whole(word, "step")), "step") }

fn parse_declaration(centering: Str, cell: Str, wavelength: Str, tolerance: Str) -> Declaration {
  setup = Setup {
    centering: valid(Centering.all.first_where(each => each.letter == centering), "centering"),
    wavelength: valid(Wavelength.of(decimal<Angstroms>(wavelength, "wavelength")), "wavelength"),
    tolerance: valid(Tolerance.of(decimal<Degrees>(tolerance, "tolerance")), "tolerance"),
  }

  Declaration { setup, cell: valid(Edge.of(decimal<Angstroms>(cell, "cell")), "cell") }
}

fn parse_begin(step: Str, temperature: Str) -> Change {
  :begin(
    parse_step(step),
    valid(Temperature.of(decimal<Celsius>(temperature, "temperature")), "temperature"),
  )
}

fn parse_peak(step: Str, number: Str, angle: Str) -> Change {
  :peak(
    parse_step(step),
    valid(PeakNumber.of(whole(number, "peak")), "peak"),
    valid(Angle.of(decimal<Degrees>(angle, "angle")), "angle"),
  )
}

fn parse_end(step: Str, count: Str) -> Change {
  :end(parse_step(step), valid(PeakCount.of(whole(count, "count")), "count"))
}

fn whole(word: Str, field: Str) -> Int { valid(word.to_int(), field) }

// Acquisition software tends to print every digit of a float, so extra places are rounded off.
fn decimal<D: Decimal>(word: Str, field: Str) -> D {
  valid(D.from_float(valid(word.to_float(), field), :half_even), field)
}

fn valid<T>(take value: T?, field: Str) -> T { value else fail ParseError.invalid(field) }

// ## Replies

// The reply to an entry that `run` now has.
pub fn confirmation(entry: Entry, run: Run) -> Text {
  match entry {
    :declare(name, _) => "OK RUN {name}\n"
    :change(name, :begin(step, _)) => "OK STEP {name} {step}\n"
    :change(name, :peak(step, number, _)) => "OK PEAK {name} {step} {number}\n"
    :change(name, :end(step, _)) =>
      "OK END {name} {step}\n{report_lines(name, step, run.ended[step - 1])}"
  }
}

// Says what the run needs next, so that a client can resume there.
pub fn status(name: Name, run: Run) -> Text {
  step = run.ended.size + 1
  scan = run.open else return "OK STATUS {name} next STEP {step}\n"
  "OK STATUS {name} next PEAK {step} {scan.peaks.size + 1}\n"
}

pub fn report_lines(name: Name, step: Int, report: Report) -> Text {
  var text = "REPORT {name} {step} {report.scan.temperature} {report.reference}\n"
  for i, angle in report.scan.peaks {
    text.add(match report.assignments[i] {
      some(found) => "ASSIGNED {i + 1} {angle} {indices(found.reflection)} {found.predicted}\n"
      none => "UNASSIGNED {i + 1} {angle}\n"
    })
  }

  text.add(match report.cell {
    some(cell) => "CELL {cell.edge} {cell.error} {report.assigned_count()}\n"
    none => "NOCELL {report.assigned_count()}\n"
  })

  for line in report.split_lines { text.add("SPLIT {describe_split(report, line)}\n") }
  if report.is_transition() { text.add("TRANSITION {report.scan.temperature}\n") }
  text + "DONE {name} {step}\n"
}

// The line's indices, and then the numbers of its peaks.
fn describe_split(report: Report, line: Int) -> Text {
  peaks = report.peaks_on(line)
  first = report.assignments[peaks[0]] else panic("a peak on a line is assigned")
  "{indices(first.reflection)} {peaks.map(i => "{i + 1}").join(" ")}"
}

fn indices(reflection: Reflection) -> Text { "{reflection.h} {reflection.k} {reflection.l}" }
