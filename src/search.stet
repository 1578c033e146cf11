// Looks for a cell that has moved too far to be followed. What it finds is journaled, so a change
// here can't alter a report that has been given.
import ./matching { Setup }
import ./moved
import ./report { Report, Scan }
import ./sweep { Candidate }
import ./units { Angle, Edge }

// The lines that pass a peak are in proportion to its own h² + k² + l², so a limit on the sum of
// those bounds the time. The lowest 1,000 lines of any centering come to less than this.
const max_line_sum = 2_000_000

// The sweep's errors are rough and it may leave peaks out, so its best few cells are judged in
// full.
const max_judged = 8

// Returns the best of the cells that may replace the one that's followed from `last`.
pub fn find_moved_cell(setup: Setup, last: Edge, scan: Scan) -> Edge? {
  followed = report.analyze(setup, last, scan)
  positions = Set.of(scan.peaks).keys()
  spare_peaks = positions.size - moved.hits_needed(followed)
  if spare_peaks < 0 { return none }

  rivals = best_candidates(setup, last, peaks_to_sweep(setup, last, positions), spare_peaks)
    .map(each => report.analyze(setup, each.edge, scan))
    .filter(rival => moved.replaces(rival, followed, last))
  rivals.min_by(rival => rank(rival, last))?.reference
}

// As many of the lowest peaks as the limit allows.
fn peaks_to_sweep(setup: Setup, last: Edge, peaks: [Angle]) -> List<Angle> {
  var swept = List<Angle>(), line_sum = 0
  for angle in peaks.sorted() {
    line_sum += matching.line_below(setup.wavelength, last, angle)
    if line_sum > max_line_sum { break }
    swept.push(angle)
  }

  swept
}

// Up to `spare_peaks` of these peaks may add no hit. The fewest hits have to be among them too, as
// the unswept ones are on lines so close that they hit by chance.
fn best_candidates(setup: Setup, last: Edge, peaks: [Angle], spare_peaks: Int) -> List<Candidate> {
  low = Edge.of(last - moved.max_move(last)) else 1
  high = Edge.of(last + moved.max_move(last)) else 100
  var best = List<Candidate>()
  sweep.each_settled_cell(setup, low, high, peaks, found => {
    if found.hits < max(peaks.size - spare_peaks, moved.min_hits) { return }
    best.insert(
      best.partition_point(each => (-each.hits, each.error) <= (-found.hits, found.error)),
      found,
    )
    best.truncate(max_judged)
  })

  best
}

// The most lines come first, then the smallest error, and then the shortest move.
fn rank(rival: Report, last: Edge) -> (Int, Int, Int) {
  cell = rival.cell else panic("only a refined cell can replace another")
  (-moved.hit_lines(rival).size, cell.error.units, (cell.edge - last).abs().units)
}
