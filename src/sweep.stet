// Finds the cells that a scan's peaks could settle on, by sweeping the edge upward through a range.
// A peak's assignment only changes at a few edges for each line that passes it, and between two
// changes there's just one fit. A cell is settled if that fit is itself between the two.
import ./lattice { Centering }
import ./matching { Setup }
import ./refine { Observation, RunningFit }
import ./units { Angle, Angstroms, Degrees, Edge }

// Every centering allows at least one of any eight lines in a row.
const max_line_gap = 8

// A predicted position is rounded by up to this many degrees.
const rounding = 0.5e-5

pub data Candidate { edge: Edge, hits: Int, error: F64 }

// As the edge grows, a line comes down toward a peak, and passes through these stages in turn.
table Stage | assigned: Int | hits: Int {
  in_reach  | 1             | 0
  hit       | 0             | 1
  missed    | 0             | -1
  gone      | -1            | 0
}

// A line that's passing a peak. Edges are counted in millionths of an ångström.
data Passage {
  angle: Angle,
  line: Int,
  next_line: Int,
  nearest_from: Int,   // At this edge, it becomes the peak's nearest line.
  nearest_until: Int,  // At this one, the next line does.
}

// The next thing that will happen to a peak.
data Event { edge: Int, stage: Stage, passage: Passage }

// Calls `visit` with each settled cell from `low` to `high`. The peaks have to be distinct. It
// takes time in proportion to the number of lines that pass them.
pub fn each_settled_cell(
  setup: Setup,
  low: Edge,
  high: Edge,
  peaks: [Angle],
  visit: fn(Candidate),
) {
  var events = Heap.of(peaks.map(angle => first_event(setup, low, angle)), is_earlier)
  var fit = RunningFit.new(), hits_by_line = Map<Int, Int>()
  var from = low.units
  while from <= high.units and events.peek() is some(event) {
    if event.edge > from {
      if fit.solve() is some(solution)
          and Angstroms.from_float(solution.edge, :half_even) is some(edge)
          and from <= edge.units < event.edge
          and edge <= high {
        visit(Candidate { edge, hits: hits_by_line.size, error: solution.error })
      }

      from = event.edge
    }

    Passage { angle, line, .. } = event.passage
    if event.stage.assigned != 0 {
      fit.add(setup.wavelength, Observation { angle, line }, event.stage.assigned)
    } else {
      edit hits = hits_by_line.get_or_insert(line, 0)
      hits += event.stage.hits
      if hits == 0 { _ = hits_by_line.swap_remove(line) }
    }

    events.replace_first(next_event(setup, event), is_earlier)
  }
}

fn is_earlier(a: Event, b: Event) -> Bool { a.edge < b.edge }

// Starts from a line that has already come down to the peak at `low`, or else from the first line.
fn first_event(setup: Setup, low: Edge, angle: Angle) -> Event {
  floor = matching.line_below(setup.wavelength, low, angle)
  line = line_after(setup.centering, max(floor - max_line_gap, 0))
  event_at(setup, passage_of(setup, angle, line, 0), :in_reach)
}

fn next_event(setup: Setup, event: Event) -> Event {
  passage = event.passage
  match event.stage {
    :in_reach => event_at(setup, passage, :hit)
    :hit => event_at(setup, passage, :missed)
    :missed => event_at(setup, passage, :gone)
    :gone => {
      event_at(
        setup,
        passage_of(setup, passage.angle, passage.next_line, passage.nearest_until),
        :in_reach,
      )
    }
  }
}

fn passage_of(setup: Setup, angle: Angle, line: Int, nearest_from: Int) -> Passage {
  next_line = line_after(setup.centering, line)
  Passage {
    angle,
    line,
    next_line,
    nearest_from,
    nearest_until: halfway_edge(setup, angle, line, next_line),
  }
}

fn line_after(centering: Centering, line: Int) -> Int {
  var next = line + 1
  while centering.reflection_on(next) is none { next += 1 }
  next
}

fn event_at(setup: Setup, passage: Passage, stage: Stage) -> Event {
  half = F64(setup.tolerance.div(2, :floor)) + rounding
  whole = F64(setup.tolerance) + rounding
  offset = match stage {
    :in_reach => whole
    :hit => half
    :missed => -half
    :gone => -whole
  }

  edge = edge_at(setup, passage.line, F64(passage.angle) + offset)
  Event { edge: min(max(edge, passage.nearest_from), passage.nearest_until), stage, passage }
}

// The first edge that brings a line below a position, by Bragg's law. A line first appears just
// under 180°, and never gets to 0°.
fn edge_at(setup: Setup, line: Int, degrees: F64) -> Int {
  if degrees <= 0.0 { return Int.max_value() }
  sine = (min(degrees, 180.0 - rounding) / 2.0).to_radians().sin()
  length = F64(setup.wavelength) * F64(line).sqrt() / (2.0 * sine)
  1 + ((length * 1e6).to_int() else panic("the wavelength and the angles are bounded"))
}

// The first edge at which a peak is nearer to the upper of two lines.
fn halfway_edge(setup: Setup, angle: Angle, lower: Int, upper: Int) -> Int {
  // Their Bragg angles add up to the peak's 2θ, and their sines are as their roots. So the law of
  // tangents says how far each is from the peak.
  ratio = (F64(upper).sqrt() - F64(lower).sqrt()) / (F64(upper).sqrt() + F64(lower).sqrt())
  exact_gap = 2.0 * (ratio * matching.theta(angle).tan()).atan().to_degrees()
  gap = Degrees.from_float(exact_gap, :half_even) else panic("it's under 180°")

  // A tie goes to the lower line, until either's rounded position has moved on.
  min(
    edge_at(setup, lower, F64(angle - gap) - rounding),
    edge_at(setup, upper, F64(angle + gap) - rounding),
  )
}
