// Reads a line as a request. README.md describes the protocol.
import ./lattice { Centering }
import ./matching { Setup }
import ./runs { Declaration, Name }
import ./units { Angstroms, Degrees, Edge, Tolerance, Wavelength }

pub type Request = declare(Name, Declaration)

pub type ParseError = not_a_request | invalid(field: Text)

pub fn parse(line: [u8]) -> Request fails ParseError {
  text = line.utf8() else fail :not_a_request
  match text.words().list() {
    ["RUN", name, centering, cell, wavelength, tolerance] => {
      setup = Setup {
        centering: parse_centering(centering),
        wavelength: Wavelength.of(decimal<Angstroms>(wavelength, "wavelength"))
          else fail :invalid("wavelength"),
        tolerance: Tolerance.of(decimal<Degrees>(tolerance, "tolerance"))
          else fail :invalid("tolerance"),
      }

      edge = Edge.of(decimal<Angstroms>(cell, "cell")) else fail :invalid("cell")
      :declare(parse_name(name), Declaration { setup, cell: edge })
    }
    else => fail :not_a_request
  }
}

fn parse_name(word: Str) -> Name fails ParseError { Name.of(word) else fail :invalid("name") }

fn parse_centering(word: Str) -> Centering fails ParseError {
  Centering.all.first_where(centering => centering.letter == word) else fail :invalid("centering")
}

// Acquisition software tends to print every digit of a float, so extra places are rounded off.
fn decimal<D: Decimal>(word: Str, field: Str) -> D fails ParseError {
  number = word.to_float() else fail :invalid(field)
  D.from_float(number, :half_even) else fail :invalid(field)
}
