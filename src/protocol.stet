// Reads requests. README.md describes the protocol.
import ./known { Expansion, Kind, KnownLine, LineNumber, Millionths, Spacing, Window }
import ./lattice { Centering }
import ./matching { Setup }
import ./run { Change, Declaration, PeakCount, PeakNumber, StepNumber }
import ./runs { Entry, Name }
import ./units { Angle, Angstroms, Celsius, Degrees, Edge, Temperature, Tolerance, Wavelength }

pub type Request = add(Entry) | status(Name) | watch(Name, StepNumber)

pub type ParseError = not_a_request | invalid(field: Text)

pub fn parse(line: [u8]) -> Request fails ParseError {
  text = line.utf8() else fail :not_a_request
  match text.words().list() {
    ["RUN", name, centering, cell, wavelength, tolerance] => {
      :add(:declare(parse_name(name), parse_declaration(centering, cell, wavelength, tolerance)))
    }
    ["STEP", name, step, temperature] => change(name, parse_begin(step, temperature))
    ["PEAK", name, step, number, angle] => change(name, parse_peak(step, number, angle))
    ["END", name, step, count] => change(name, parse_end(step, count))
    ["LINE", name, number, kind, spacing, expansion, window] => {
      change(name, parse_line(number, kind, spacing, expansion, window))
    }
    ["TOLERANCE", name, step, tolerance] => {
      change(name, :tolerance(parse_step(step), parse_tolerance(tolerance)))
    }
    ["STATUS", name] => :status(parse_name(name))
    ["WATCH", name, step] => :watch(parse_name(name), parse_step(step))
    else => fail :not_a_request
  }
}

fn change(name: Str, to_make: Change) -> Request { :add(:change(parse_name(name), to_make)) }

fn parse_name(word: Str) -> Name { valid(Name.of(word), "name") }

fn parse_step(word: Str) -> StepNumber { valid(StepNumber.of(whole(word, "step")), "step") }

fn parse_tolerance(word: Str) -> Tolerance {
  valid(Tolerance.of(decimal<Degrees>(word, "tolerance")), "tolerance")
}

fn parse_declaration(centering: Str, cell: Str, wavelength: Str, tolerance: Str) -> Declaration {
  setup = Setup {
    centering: valid(Centering.all.first_where(each => each.letter == centering), "centering"),
    wavelength: valid(Wavelength.of(decimal<Angstroms>(wavelength, "wavelength")), "wavelength"),
    tolerance: parse_tolerance(tolerance),
  }

  Declaration { setup, cell: valid(Edge.of(decimal<Angstroms>(cell, "cell")), "cell") }
}

fn parse_begin(step: Str, temperature: Str) -> Change {
  :begin(
    parse_step(step),
    valid(Temperature.of(decimal<Celsius>(temperature, "temperature")), "temperature"),
  )
}

fn parse_peak(step: Str, number: Str, angle: Str) -> Change {
  :peak(
    parse_step(step),
    valid(PeakNumber.of(whole(number, "peak")), "peak"),
    valid(Angle.of(decimal<Degrees>(angle, "angle")), "angle"),
  )
}

fn parse_end(step: Str, count: Str) -> Change {
  :end(parse_step(step), valid(PeakCount.of(whole(count, "count")), "count"))
}

fn parse_line(number: Str, kind: Str, spacing: Str, expansion: Str, window: Str) -> Change {
  :line(valid(LineNumber.of(whole(number, "number")), "number"), KnownLine {
    kind: valid(Kind.from_name(kind), "kind"),
    spacing: valid(Spacing.of(decimal<Angstroms>(spacing, "spacing")), "spacing"),
    expansion: valid(Expansion.of(decimal<Millionths>(expansion, "expansion")), "expansion"),
    window: valid(Window.of(decimal<Degrees>(window, "window")), "window"),
  })
}

fn whole(word: Str, field: Str) -> Int { valid(word.to_int(), field) }

// Acquisition software tends to print every digit of a float, so extra places are rounded off.
fn decimal<D: Decimal>(word: Str, field: Str) -> D {
  valid(D.from_float(valid(word.to_float(), field), :half_even), field)
}

fn valid<T>(take value: T?, field: Str) -> T { value else fail ParseError.invalid(field) }
