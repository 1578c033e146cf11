// Looks for a cell that has moved too far to be followed. What it finds is journaled, so a change
// here can't alter a report that has been given.
import ./matching { Setup }
import ./moved
import ./report { Report, Scan }
import ./sweep { Candidate }
import ./units { Angle, Angstroms, Edge }

// The lines that pass a peak are in proportion to its own h² + k² + l², so a limit on the sum of
// those bounds the time. The lowest 1,000 lines of any centering come to less than this.
const max_line_sum = 2_000_000

// The sweep may leave peaks out, so its best few cells are judged in full.
const max_judged = 8

// Returns the best of the cells that may replace the one that's followed from `last`.
pub fn find_moved_cell(setup: Setup, last: Edge, scan: Scan) -> Edge? {
  followed = report.analyze(setup, last, scan)
  positions = Set.of(scan.peaks).keys()
  spare_peaks = positions.size - moved.hits_needed(followed)
  if spare_peaks < 0 { return none }

  rivals = best_candidates(setup, last, positions, spare_peaks)
    .map(each => report.analyze(setup, each.edge, scan))
    .filter(rival => moved.replaces(rival, followed, last))
  rivals.min_by(rival => rank(judged(rival), last))?.reference
}

// As many of the lowest peaks as the limit allows.
fn peaks_to_sweep(setup: Setup, last: Edge, peaks: [Angle]) -> List<Angle> {
  var swept = List<Angle>(), line_sum = 0
  for angle in peaks.sorted() {
    line_sum += matching.line_below(setup.wavelength, last, angle)
    if line_sum > max_line_sum { break }
    swept.push(angle)
  }

  swept
}

// Up to `spare_peaks` of the swept peaks may add no hit. The fewest hits have to be among them too,
// as the unswept ones are on lines so close that they hit by chance.
fn best_candidates(setup: Setup, last: Edge, peaks: [Angle], spare_peaks: Int) -> List<Candidate> {
  low = Edge.of(last - moved.max_move(last)) else 1
  high = Edge.of(last + moved.max_move(last)) else 100
  swept = peaks_to_sweep(setup, last, peaks)
  var best = List<Candidate>()
  sweep.each_settled_cell(setup, low, high, swept, found => {
    if found.hits < max(swept.size - spare_peaks, moved.min_hits) { return }

    // With every peak swept, this is the error that would be reported, and so has to tie as that
    // would. Otherwise all of its places help to tell the cells apart.
    error = if swept.size == peaks.size { as_reported(found.error) } else { found.error }
    candidate = Candidate { ..found, error }
    best.insert(best.partition_point(each => rank(each, last) <= rank(candidate, last)), candidate)
    best.truncate(max_judged)
  })

  best
}

fn as_reported(error: F64) -> F64 {
  F64(Angstroms.from_float(error, :half_even) else panic("a settled cell's error is finite"))
}

fn judged(rival: Report) -> Candidate {
  cell = rival.cell else panic("only a refined cell can replace another")
  Candidate { edge: cell.edge, hits: moved.hit_lines(rival).size, error: F64(cell.error) }
}

// The most lines come first, then the smallest error, and then the shortest move.
fn rank(cell: Candidate, last: Edge) -> (Int, F64, Int) {
  (-cell.hits, cell.error, (cell.edge - last).abs().units)
}
