import ./patterns { as_angle, copper, two_theta }
import ./units { Degrees }

const lines: List<Int> = [3, 4, 8, 11, 12, 16, 19]

// The line's peak in a cell of this edge, found some degrees from where it should be.
fn observe(edge: F64, line: Int, off_by: F64 = 0.0) -> Observation {
  degrees = two_theta(copper, edge, line) + off_by
  Observation { angle: as_angle(degrees) else panic("it's in the pattern"), line }
}

test "three peaks give a cell, and two don't" {
  observations = lines.map(line => observe(4.04958, line))
  expect fit(copper, observations[..each(0..3)]) is none
  expect fit(copper, observations[..each(3..=7)]) is some(cell)
    and (cell.edge - 4.04958).abs() <= 0.000001
    and cell.error <= 0.000001
}

test "a fit that leaves the range of cells isn't a cell" {
  expect fit(copper, lines.map(line => observe(100.5, line))) is none
}

type Noise = Int where -300 <= it <= 300  // In ten-thousandths of a degree.
type Offset = Int where 0 <= it <= 6000   // In thousandths of an ångström.

test "the fit is the edge that a plain search finds, with the textbook's error" (
  offset: Offset,
  noise: [Noise; 7],
) {
  true_edge = 3.6 + F64(offset) / 1000.0
  observations = List.filled_by(7, i => observe(true_edge, lines[i], F64(noise[i]) / 10_000.0))

  var low = true_edge - 0.1, high = true_edge + 0.1
  for _ in 0..60 {
    third = (high - low) / 3.0
    if misfit(observations, low + third) < misfit(observations, high - third) {
      high -= third
    } else {
      low += third
    }
  }

  slopes = lines.sum(
    line => ((two_theta(copper, low + 1e-6, line) - two_theta(copper, low, line)) / 1e-6).powi(2)
  )
  error = (misfit(observations, low) / 6.0 / slopes).sqrt()

  // The fit is linearized, which is worth under a hundredth of its error.
  cell = fit(copper, observations) else panic("there are seven peaks")
  expect (F64(cell.edge) - low).abs() <= 1e-6 + error / 100.0
  expect (F64(cell.error) - error).abs() <= 1e-6 + error / 100.0
}

// The sum of the squared differences in 2θ.
fn misfit(observations: [Observation], edge: F64) -> F64 {
  observations.sum(each => (F64(each.angle) - two_theta(copper, edge, each.line)).powi(2))
}

test "a running fit is the fit of the peaks that are left in it" (
  noise: [Noise; 7],
  passing: List<Angle>,
) {
  observations = List.filled_by(7, i => observe(4.05, lines[i], F64(noise[i]) / 10_000.0))
  others = (passing + [179.99999]).map(angle => Observation { angle, line: 27 })
  var running = RunningFit.new()
  for each in others + observations { running.add(copper, each, 1) }
  for each in others { running.add(copper, each, -1) }

  expected = solve(copper, observations)
  expect running.solve() is some(found)
    and (found.edge - expected.edge).abs() <= 1e-9
    and (found.error - expected.error).abs() <= 1e-7
}

type ShortOf180 = Degrees where 0.00001 <= it <= 20

// The search tells ties by the error's sixth place, so this has to be far closer than that.
test "a running fit keeps the error of a large cell that one peak all but decides" (
  noise: [Noise; 7],
  gap: ShortOf180,
) {
  high = Angle(180 - gap)
  edge = F64(copper) * 126.0 / (2.0 * matching.theta(high).sin())
  observations = [Observation { angle: high, line: 126 * 126 }]
    + List.filled_by(7, i => observe(edge, lines[i], F64(noise[i]) / 1e6))
  var running = RunningFit.new()
  for each in observations { running.add(copper, each, 1) }
  expect running.solve() is some(found)
    and (found.error - solve(copper, observations).error).abs() <= 1e-12
}
