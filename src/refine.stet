// Refines a cubic cell's edge by least squares.
import ./matching
import ./units { Angle, Angstroms, Edge, Wavelength }

// A peak, and the h² + k² + l² of the reflection that it was assigned to.
pub data Observation { angle: Angle, line: Int }

// The error is one standard deviation, judged by the scatter of the peaks about the fit.
pub data Cell { edge: Edge, error: Angstroms }

// A cell, before it's rounded.
pub data Solution { edge: F64, error: F64 }

// One peak's equation, y = x / edge.
data Equation { x: F64, y: F64 }

// Bragg's law is linear in 1 / edge: sin θ = (λ √line / 2) / edge. Dividing both sides by cos θ
// makes a residual an angle, so that every peak's position counts as equally uncertain.
fn equation(wavelength: Wavelength, observation: Observation) -> Equation {
  theta = matching.theta(observation.angle)
  x = F64(wavelength) * F64(observation.line).sqrt() / 2.0
  Equation { x: x / theta.cos(), y: theta.tan() }
}

// Returns none for fewer than three peaks, or for a fit that's outside the range of an Edge.
pub fn fit(wavelength: Wavelength, observations: [Observation]) -> Cell? {
  claim if result is not none { observations.size >= 3 }

  // Three peaks are enough, and the cell is then their least-squares solution.
  claim if observations.size >= 3 { is_rounded_from(result, solve(wavelength, observations)) }

  if observations.size < 3 { return none }
  solution = solve(wavelength, observations)
  Cell {
    edge: try Edge.of(try Angstroms.from_float(solution.edge, :half_even)),
    error: try Angstroms.from_float(solution.error, :half_even),
  }
}

// A solution gives no cell only if it's outside 1 to 100 Å, or can't be written as decimals.
spec fn is_rounded_from(cell: Cell?, solution: Solution) -> Bool {
  edge = Angstroms.from_float(solution.edge, :half_even) else return cell is none
  error = Angstroms.from_float(solution.error, :half_even) else return cell is none
  match cell {
    some(given) => given.edge == edge and given.error == error
    none => edge < 1 or edge > 100
  }
}

fn solve(wavelength: Wavelength, observations: [Observation]) -> Solution {
  equations = observations.map(observation => equation(wavelength, observation))
  xx = equations.sum(each => each.x * each.x)
  edge = xx / equations.sum(each => each.x * each.y)
  variance = equations.sum(each => (each.y - each.x / edge).powi(2)) / F64(equations.size - 1)

  // The error of 1 / edge is √(variance / xx).
  Solution { edge, error: edge * edge * (variance / xx).sqrt() }
}

// ## A fit that peaks join and leave

// Gives what `solve` would, to far more places than are reported, without going over all the peaks.
pub type RunningFit { count: Int = 0, xx: Sum = Sum {}, xy: Sum = Sum {}, yy: Sum = Sum {} }

pub fn RunningFit.new() -> RunningFit { RunningFit {} }

// `times` is 1 to add an observation, or -1 to take it out again.
pub fn RunningFit.add(edit self, wavelength: Wavelength, observation: Observation, times: Int) {
  Equation { x, y } = equation(wavelength, observation)
  @count += times
  @xx.add_product(F64(times) * x, x)
  @xy.add_product(F64(times) * x, y)
  @yy.add_product(F64(times) * y, y)
}

pub fn RunningFit.solve(self) -> Solution? {
  if @count < 3 { return none }
  edge = @xx.total() / @xy.total()

  // This is Σ (y - slope x)², whose terms all but cancel. Rounding can take it below zero.
  slope = 1.0 / edge
  misfit = @yy.minus(slope, @xy) - slope * @xy.minus(slope, @xx)
  variance = max(misfit, 0.0) / F64(@count - 1)
  Solution { edge, error: edge * edge * (variance / @xx.total()).sqrt() }
}

// Neumaier's compensated sum. A peak near 180° can outweigh the rest by 10^14, and would leave
// nothing of them in a plain sum when it was taken out.
data Sum { rounded: F64 = 0.0, lost: F64 = 0.0 }

fn Sum.add(edit self, term: F64) {
  next = @rounded + term
  @lost += if @rounded.abs() >= term.abs() {
    @rounded - next + term
  } else {
    term - next + @rounded
  }

  @rounded = next
}

// What rounding takes from the product is kept too.
fn Sum.add_product(edit self, a: F64, b: F64) {
  product = a * b
  @add(product)
  @lost += a.mul_add(b, -product)
}

// Takes away a multiple of another sum, before either is rounded.
fn Sum.minus(self, factor: F64, other: Sum) -> F64 {
  var rest = self
  rest.add_product(-factor, other.rounded)
  rest.add_product(-factor, other.lost)
  rest.total()
}

fn Sum.total(self) -> F64 { @rounded + @lost }
