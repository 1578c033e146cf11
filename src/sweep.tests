import random
import ./patterns
import ./report { Scan }
import ./units { Tolerance }

// Returns the settled cells in the range, each with the number of lines that it hits.
fn try_every_edge(setup: Setup, low: Edge, high: Edge, peaks: [Angle]) -> List<(Edge, Int)> {
  var settled = List<(Edge, Int)>()
  for units in low.units..=high.units {
    edge = Edge(Angstroms.units(units))
    if patterns.is_settled(setup, edge, peaks) {
      judged = report.analyze(setup, edge, Scan { temperature: 25, peaks: copy peaks })
      settled.push((edge, patterns.count_hits(judged)))
    }
  }

  settled
}

fn check_sweep(setup: Setup, peaks: [Angle]) {
  var found = List<(Edge, Int)>()
  each_settled_cell(setup, 1, 1.01, peaks, each => found.push((each.edge, each.hits)))
  expect found == try_every_edge(setup, 1, 1.01, peaks)
}

// A cell of 1 Å has the fewest edges to try, and these give it from 16 to 400 lines.
type ShortWavelength = Angstroms where 0.1 <= it <= 0.5
type FewAngles = List<Angle> where it.size <= 3

// Drawn angles lean toward the ends of their range, so others are spread evenly.
test "the sweep finds the cells that trying every edge does" (
  centering: Centering,
  wavelength: ShortWavelength,
  tolerance: Tolerance,
  drawn: FewAngles,
  seed: u64,
) {
  check_sweep(Setup { centering, wavelength, tolerance }, Set.of(drawn + spread(seed)).keys())
}

fn spread(seed: u64) -> List<Angle> {
  var rng = random.new(seed)
  List.filled_by(6, _ => patterns.any_angle(edit rng))
}

test "a cell is found though one of its peaks is all but halfway between two lines" {
  setup = Setup { centering: :primitive, wavelength: 0.100084, tolerance: 0.69456 }
  check_sweep(setup, spread(17) + [106.35259])
}

// At an edge of 1.007793, line 324 is at exactly 180°.
test "a line at 180° isn't in the pattern yet" {
  setup = Setup { centering: :face, wavelength: 0.111977, tolerance: 0.12558 }
  check_sweep(setup, [74.98603, 134.59933, 179.95471])
}
