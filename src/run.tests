import ./patterns { copper }

fn new_run() -> Run {
  setup = Setup { centering: :face, wavelength: copper, tolerance: 0.1 }
  Run.new(Declaration { setup, cell: 5.431 })
}

// Step 1 has ended with one peak, and step 2 is open with one.
const so_far: List<Change> = [
  :begin(1, 25),
  :peak(1, 1, 28.44),
  :end(1, 1),
  :begin(2, 50),
  :peak(2, 1, 28.43),
]

fn run_with(changes: [Change]) -> Run {
  var run = new_run()
  for change in changes {
    run.add(change) catch e { panic("refused: {e}") }
  }

  run
}

fn refusal_of(change: Change) -> Refusal? {
  var run = run_with(so_far)
  run.add(change) catch refusal {
    expect run == run_with(so_far)
    return refusal
  }

  none
}

test "sending everything again, from any point, changes nothing" {
  expect run_with(so_far + so_far[each(0..so_far.size)..]) == run_with(so_far)
}

test "nothing can be skipped" {
  change: Change = each(:begin(3, 75), :peak(2, 3, 56.1), :peak(3, 1, 28.4), :end(2, 2), :end(3, 0))
  expect refusal_of(change) == :out_of_order

  var run = new_run()
  expect run.add(:begin(each(2, Int.max_value()), 25)) fails :out_of_order
}

test "nothing can be rewritten, or added to a step that has ended" {
  change: Change = each(
    :begin(1, 26),
    :begin(2, 51),
    :peak(1, 1, 28.45),
    :peak(1, 2, 47.3),
    :peak(2, 1, 28.44),
    :end(1, 0),
    :end(1, 2),
    :end(2, 0),
  )
  expect refusal_of(change) == :conflict
}

test "a step may have no peaks, and the temperature may hold or fall" {
  expect run_with([:begin(1, 25), :end(1, 0), :begin(2, 25), :end(2, 0), :begin(3, -10)]).ended.size
    == 2
}
