// One heating run, and the rules for adding to it. Steps, their peaks and known lines are numbered
// from 1, so that whatever is sent twice is recognized, and whatever is skipped is noticed.
import ./findings { Findings }
import ./known { KnownLine, LineNumber }
import ./matching { Setup }
import ./moved
import ./report { Scan }
import ./search
import ./units { Angle, Edge, Temperature, Tolerance }

const max_peaks_per_step = 1000

pub type StepNumber = Int where 1 <= it
pub type PeakNumber = Int where 1 <= it <= max_peaks_per_step
pub type PeakCount = Int where 0 <= it <= max_peaks_per_step

pub data Declaration { setup: Setup, cell: Edge }

pub type Change =
  | begin(step: StepNumber, temperature: Temperature)
  | peak(step: StepNumber, number: PeakNumber, angle: Angle)
  | end(step: StepNumber, count: PeakCount)
  | line(number: LineNumber, line: KnownLine)
  | tolerance(from: StepNumber, tolerance: Tolerance)

pub table Refusal | word: Str {
  unknown_run     | "unknown-run"
  out_of_order    | "out-of-order"  // Something that comes before it is missing.
  conflict        | "conflict"      // It disagrees with what the run already has.
}

pub type Run {
  pub readonly declaration: Declaration,
  pub readonly known_lines: List<KnownLine> = [],
  pub readonly tolerances: Map<Int, Tolerance> = Map(),  // By the step that each applies from.
  pub readonly ended: List<Findings> = [],
  pub readonly open: Scan? = none,  // The current step, if it has begun.
  latest_edge: Edge,                // From the last step that had a cell, or else as declared.
}
  // Every step was judged by the centering and wavelength that were declared, and by its own
  // tolerance.
  claim every i, each in @ended {
    is_setup_of(@declaration, @tolerances, i + 1, each.sample.setup)
  }
  // Every step was matched starting from the last cell that the run had before it, unless another
  // cell could replace that answer.
  claim every i, each in @ended {
    moved.is_judged_from(each.sample, last_edge(@declaration, @ended[..i]))
  }
  claim @latest_edge == last_edge(@declaration, @ended)

// A step's tolerance is the one that was set for the highest step at or below it, or else the one
// that was declared.
spec fn is_setup_of(
  declaration: Declaration,
  tolerances: Map<Int, Tolerance>,
  step: Int,
  setup: Setup,
) -> Bool {
  setup.centering == declaration.setup.centering
    and setup.wavelength == declaration.setup.wavelength
    and ((setup.tolerance == declaration.setup.tolerance and has_none_between(tolerances, 1, step))
      or any from in 1..=step {
        tolerances.get(from) == setup.tolerance and has_none_between(tolerances, from + 1, step)
      })
}

spec fn has_none_between(tolerances: Map<Int, Tolerance>, first: Int, last: Int) -> Bool {
  every step in first..=last { not tolerances.has(step) }
}

spec fn last_edge(declaration: Declaration, steps: [Findings]) -> Edge {
  last = steps.last() else return declaration.cell
  last.sample.cell?.edge else last_edge(declaration, steps[..steps.size - 1])
}

pub fn Run.new(declaration: Declaration) -> Run {
  claim result.declaration == declaration and result.ended.is_empty() and result.open is none
  claim result.known_lines.is_empty() and result.tolerances.is_empty()

  Run { declaration, latest_edge: declaration.cell }
}

// The step that's open, or else the one that's to begin next.
pub fn Run.current_step(self) -> StepNumber {
  // Both the code and the claims count steps by this, so a slip here would fool both.
  claim result == @ended.size + 1

  @ended.size + 1
}

// Whether the step has begun, and hasn't ended.
pub fn Run.is_open(self, step: Int) -> Bool { @open is not none and step == @current_step() }

fn Run.scan(self, step: StepNumber) -> read Scan? {
  if step == @current_step() { @open } else { (try @ended.get(step - 1)).sent() }
}

// Whether the run has just what a change says: that temperature for the step, that angle in that
// place, the step ended with that many peaks, that known line under that number, or that tolerance
// set for that very step.
pub spec fn Run.holds(self, change: Change) -> Bool {
  match change {
    :begin(step, temperature) => @held_scan(step) is some(scan) and scan.temperature == temperature
    :peak(step, number, angle) =>
      @held_scan(step) is some(scan) and scan.peaks.get(number - 1) == angle
    :end(step, count) => step <= @ended.size and @ended[step - 1].sent().peaks.size == count
    :line(number, line) => @known_lines.get(number - 1) == line
    :tolerance(from, tolerance) => @tolerances.get(from) == tolerance
  }
}

spec fn Run.held_scan(self, step: StepNumber) -> Scan? {
  if step <= @ended.size { return @ended[step - 1].sent() }
  if step == @current_step() { @open } else { none }
}

// Whether a change carries on from where the run has got to. A tolerance may be set once for any
// step, unless that step has ended with another.
pub spec fn Run.awaits(self, change: Change) -> Bool {
  match change {
    :begin(step, _) => step == @current_step() and @open is none
    :peak(step, number, _) =>
      step == @current_step() and @open is some(scan) and number == scan.peaks.size + 1
    :end(step, count) =>
      step == @current_step() and @open is some(scan) and count == scan.peaks.size
    :line(number, _) => number == @known_lines.size + 1
    :tolerance(from, tolerance) => not @tolerances.has(from)
      and (from > @ended.size or @ended[from - 1].sample.setup.tolerance == tolerance)
  }
}

// Returns true if the change is the next one, and false if the run already has it.
pub fn Run.is_new(self, change: Change) -> Bool fails Refusal {
  claim succeeds == (@awaits(change) or @holds(change))
  claim if succeeds { result == @awaits(change) and result != @holds(change) }

  match change {
    :begin(step, temperature) => {
      if @scan(step) is some(scan) {
        if scan.temperature != temperature { fail :conflict }
        return false
      }

      if step != @current_step() { fail :out_of_order }
      true
    }
    :peak(step, number, angle) => {
      scan = @scan(step) else fail :out_of_order
      if scan.peaks.get(number - 1) is some(known) {
        if known != angle { fail :conflict }
        return false
      }

      if not @is_open(step) { fail :conflict }
      if number != scan.peaks.size + 1 { fail :out_of_order }
      true
    }
    :end(step, count) => {
      scan = @scan(step) else fail :out_of_order
      if @is_open(step) and count > scan.peaks.size { fail :out_of_order }
      if count != scan.peaks.size { fail :conflict }
      @is_open(step)
    }
    :line(number, line) => {
      if @known_lines.get(number - 1) is some(declared) {
        if declared != line { fail :conflict }
        return false
      }

      if number != @known_lines.size + 1 { fail :out_of_order }
      true
    }
    :tolerance(from, tolerance) => {
      if @tolerances.get(from) is some(earlier) {
        if earlier != tolerance { fail :conflict }
        return false
      }

      // A report that has been given can't be changed.
      if @ended.get(from - 1) is some(found) and found.sample.setup.tolerance != tolerance {
        fail :conflict
      }

      true
    }
  }
}

// The tolerance that an ended step was judged by, unless it's the one that was declared.
pub fn Run.changed_tolerance(self, step: StepNumber) -> Tolerance? {
  require step <= @ended.size
  claim match result {
    some(own) => own != @declaration.setup.tolerance
      and is_setup_of(@declaration, @tolerances, step, Setup {
        ..@declaration.setup,
        tolerance: own,
      })
    none => is_setup_of(@declaration, @tolerances, step, @declaration.setup)
  }

  own = @ended[step - 1].sample.setup.tolerance
  if own == @declaration.setup.tolerance { none } else { own }
}

// What the current step is judged by.
fn Run.next_setup(self) -> Setup {
  claim is_setup_of(@declaration, @tolerances, @current_step(), result)

  last = @ended.last()?.sample.setup else @declaration.setup
  Setup { ..last, tolerance: @tolerances.get(@current_step()) else last.tolerance }
}

// The cell that the open step has moved to, if it were to end now.
pub fn Run.find_moved_cell(self) -> Edge? {
  // The search sees just the tolerance and the peaks that the step will be judged by.
  claim before search.find_moved_cell(searched, _, scan) {
    is_setup_of(@declaration, @tolerances, @current_step(), searched)
      and @open is some(sent)
      and scan == findings.sample_scan(@declaration.setup, @known_lines, sent)
  }

  setup = @next_setup()
  search.find_moved_cell(setup, @latest_edge, findings.sample_scan(setup, @known_lines, try @open))
}

// Makes a change, unless the run already has it. `moved_to` only matters to a step's end.
pub fn Run.add(edit self, change: Change, moved_to: Edge? = none) {
  // The declaration and the steps that have ended never change, and a refusal changes nothing.
  claim @declaration == old @declaration
  claim @ended.size >= old @ended.size and @ended[..old @ended.size] == old @ended
  claim if fails { self == old self }

  // The next change is accepted, and so is any repeat, which changes nothing. The rest are refused.
  claim succeeds == ((old self).awaits(change) or (old self).holds(change))
  claim if (old self).holds(change) { self == old self }

  // The run holds all that it has accepted, and nothing else.
  claim every other: Change {
    @holds(other) == ((old self).holds(other) or (succeeds and other == change))
  }

  // A step begins empty, grows by one peak at a time, and ends as it stands. A known line or a
  // tolerance leaves every step as it is.
  claim if (old self).awaits(change) {
    match change {
      :begin(_, temperature) => @ended == old @ended and @open == Scan { temperature }
      :peak(_, _, angle) => @ended == old @ended
        and old @open is some(before)
        and @open is some(after)
        and after.temperature == before.temperature
        and after.peaks == before.peaks + [angle]
      :end(step, _) =>
        @ended.size == step and old @open == @ended[step - 1].sent() and @open is none
      :line(_, _) | :tolerance(_, _) => @ended == old @ended and @open == old @open
    }
  }

  // Its report depends only on the run so far and `moved_to`, so a restart gives the same one.
  claim if (old self).awaits(change) and change is :end(step, _) and old @open is some(scan) {
    @ended[step - 1]
      == findings.conclude((old self).next_setup(), @known_lines, old @latest_edge, scan, moved_to)
  }

  if not @is_new(change) { return }
  match change {
    :begin(_, temperature) => @open = Scan { temperature }
    :peak(_, _, angle) => {
      edit scan = @open else panic("a new peak belongs to the open step")
      scan.peaks.push(angle)
    }
    :end(_, _) => {
      scan = @open.take() else panic("only the open step can end")
      found = findings.conclude(@next_setup(), @known_lines, @latest_edge, scan, moved_to)
      if found.sample.cell is some(cell) { @latest_edge = cell.edge }
      @ended.push(found)
    }
    :line(_, line) => @known_lines.push(line)
    :tolerance(from, tolerance) => @tolerances[from] = tolerance
  }
}

// ## What a change of tolerance can't do

// Whatever was set later, each assigned peak is within its own step's tolerance of its prediction.
pub proof fn assigned_within_own_tolerance(run: Run, step: StepNumber, own: Setup, peak: Size) {
  require step <= run.ended.size and is_setup_of(run.declaration, run.tolerances, step, own)
  require peak < run.ended[step - 1].sent().peaks.size
  claim if run.ended[step - 1].verdict(peak) is :assigned(_, predicted) {
    (predicted - run.ended[step - 1].sent().peaks[peak]).abs() <= own.tolerance
  }
}

// Until the first step that a tolerance is set for, a run is judged as it was declared.
pub proof fn as_declared_until_set(run: Run, step: StepNumber) {
  require step <= run.ended.size and every from, _ in run.tolerances { from > step }
  claim run.ended[step - 1].sample.setup == run.declaration.setup
  claim run.changed_tolerance(step) is none
}
