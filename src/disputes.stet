// The open steps that one client's scan has disagreed with. Requests are sent without waiting, so
// the rest of that scan may be on its way, and mustn't be joined to the one that's saved.
import ./run { Change, Refusal, Run, StepNumber }
import ./runs { Name }

pub type Disputes { step_by_run: Map<Text, StepNumber> = Map() }

pub fn Disputes.new() -> Disputes {
  claim every name: Text, step: Int { not result.has(name, step) }

  Disputes {}
}

// Once that step has ended, this no longer matters.
pub spec fn Disputes.has(self, name: Text, step: Int) -> Bool { @step_by_run.get(name) == step }

// Whether a change is a `STEP`, `PEAK` or `END` of the run's open step.
pub spec fn is_of_open_step(run: Run, change: Change) -> Bool {
  run.open is not none and match change {
    :begin(step, _) | :peak(step, _, _) | :end(step, _) => step == run.current_step()
    :line(_, _) | :tolerance(_, _) => false
  }
}

// Whether a change gives the open step another temperature, or another angle for a saved peak.
pub spec fn disagrees(run: Run, change: Change) -> Bool {
  is_of_open_step(run, change) and run.open is some(saved) and match change {
    :begin(_, temperature) => temperature != saved.temperature
    :peak(_, number, angle) => number <= saved.peaks.size and angle != saved.peaks[number - 1]
    else => false
  }
}

// Refuses a change that disagrees with the open step. From then on, it only lets through repeats of
// what that step has, until one of them is its beginning.
pub fn Disputes.check(edit self, name: Name, run: Run, change: Change) fails Refusal {
  spec current = run.current_step()
  claim fails
    == (disagrees(run, change)
      or ((old self).has(name, current) and is_of_open_step(run, change) and not run.holds(change)))

  claim @has(name, current)
    == (disagrees(run, change)
      or ((old self).has(name, current)
        and not (change is :begin(_, _) and is_of_open_step(run, change))))

  claim every other: Text, step: Int {
    other == name or @has(other, step) == (old self).has(other, step)
  }

  step = match change {
    :begin(its_step, _) | :peak(its_step, _, _) | :end(its_step, _) => its_step
    :line(_, _) | :tolerance(_, _) => return
  }

  if not run.is_open(step) { return }
  match standing(run, change) {
    :disagreement => {
      @step_by_run[name] = step
      fail :conflict
    }
    :addition => if @step_by_run.get(name) == step { fail :conflict }
    :repeat => if change is :begin(_, _) { _ = @step_by_run.swap_remove(name) }
  }
}

// What a `STEP`, `PEAK` or `END` of the open step is to the scan that's saved.
type Standing =
  | repeat
  | disagreement
  | addition  // It would add to the step or end it, though the run may still refuse it.

fn standing(run: Run, change: Change) -> Standing {
  // An `END` with the wrong count isn't taken for a second scan.
  if change is :end(_, _) { return :addition }
  is_new = run.is_new(change) catch refusal {
    return if refusal is :conflict { :disagreement } else { :addition }
  }

  if is_new { :addition } else { :repeat }
}
