// Changing a run's tolerance from a given step on.
import runtime
import tasks
import server/scenarios { checkpoint, set_disk_fault, wait }
import ./helpers {
  declare, edge_in, measure, open_step, reports_in, restart, send, set_tolerance, taken_in,
  with_server,
}
import ./samples { ceria, displaced, platinum, titanate }

with scenarios

// Barium titanate, with its 200 line split.
const tetragonal: List<Text> = ["22.156", "31.534", "38.877", "45.034", "45.364"]

// Its lowest six lines, 1.5% above the cell that it's declared with, and roughly placed.
const expanded_titanate: List<Text> = ["21.860", "31.010", "38.312", "44.445", "50.114", "55.199"]

// Whether the tetragonal peaks were judged at 0.05°.
fn is_narrow(report: [Text]) -> Bool {
  report.size == 8
    and report[4..7]
      == ["UNASSIGNED 4 45.03400", "UNASSIGNED 5 45.36400", "CELL 4.009047 0.000032 3"]
}

// Whether they were judged at 0.4°.
fn is_wide(report: [Text]) -> Bool {
  report.size == 11
    and report[1] == "TOLERANCE 0.40000"
    and report[7..10] == ["CELL 4.008997 0.005318 5", "SPLIT 2 0 0 4 5", "TRANSITION 100.00"]
}

test "a tolerance applies from its step on, for watchers too, and in just its own run" {
  with_server(() => {
    declare("r", titanate, "0.05")
    expect send("watcher", "WATCH r 1\n") == "OK WATCH r 1\n"
    first = measure("r", 1, 100, tetragonal)
    set_tolerance("r", 2, "0.4")
    expect send("a", "STATUS r\n") == "OK STATUS r next STEP 2\n"
    second = measure("r", 2, 100, tetragonal)
    third = measure("r", 3, 100, tetragonal)
    expect is_narrow(first) and is_wide(second) and is_wide(third)
    expect reports_in(send("watcher", "")) == first + second + third

    declare("other", titanate, "0.05")
    for number in 1..=2 { expect is_narrow(measure("other", number, 100, tetragonal)) }
  })
}

test "a ramp can be planned in any order, and outlasts a restart" {
  with_server(() => {
    declare("r", titanate, "0.05")
    set_tolerance("r", 5, "0.05")
    set_tolerance("r", 3, "0.4")
    restart()
    reports = [1, 2, 3, 4, 5, 6].map(number => measure("r", number, 100, tetragonal))
    for i, report in reports {
      expect if i + 1 is 3 | 4 { is_wide(report) } else { is_narrow(report) }
    }

    restart()
    expect reports_in(send("a", "WATCH r 1\n")) == reports.join([])
  })
}

test "a tolerance that's set inside a step applies to all of its peaks" {
  with_server(() => {
    declare("r", titanate, "0.05")
    requests = open_step("r", 1, 100, tetragonal[..4])
      + "TOLERANCE r 1 0.4\nPEAK r 1 5 {tetragonal[4]}\nEND r 1 5\n"
    expect is_wide(reports_in(send("a", requests)))
  })
}

test "a peak is assigned at just its step's tolerance, and not past it" {
  with_server(() => {
    declare("r", titanate, "0.05")
    set_tolerance("r", 1, "0.01")
    expect measure("r", 1, 100, ["38.88768"])[1..]
      == ["TOLERANCE 0.01000", "ASSIGNED 1 38.88768 1 1 1 38.87768", "NOCELL 1", "DONE r 1"]
    expect measure("r", 2, 100, ["38.88769"]).has("UNASSIGNED 1 38.88769")
  })
}

test "the search for a moved cell uses the step's tolerance" {
  with_server(() => {
    declare("r", titanate, "0.05")
    expect measure("r", 1, 100, expanded_titanate).has("NOCELL 0")
    set_tolerance("r", 2, "0.1")
    second = measure("r", 2, 100, expanded_titanate)
    expect second[1] == "TOLERANCE 0.10000" and second.has("CELL 4.070314 0.001639 6")
    restart()
    expect reports_in(send("a", "WATCH r 2\n")) == second
  })
}

test "a known line keeps its own window" {
  with_server(() => {
    declare("r", titanate, "0.05", ["holder 2.0 0 0.05"])
    set_tolerance("r", 1, "0.4")
    expect is_wide(measure("r", 1, 100, tetragonal))
    set_tolerance("r", 2, "0.001")
    expect taken_in(measure("r", 2, 100, ["45.350"])) == ["KNOWN 1 45.35000 1 45.30604"]
  })
}

test "a bad tolerance is refused, and changes nothing" {
  with_server(() => {
    declare("r", titanate, "0.05")
    refusals: List<(Str, Str)> = [
      ("r 0 0.4", "invalid step"),
      ("r 1 0", "invalid tolerance"),
      ("r 1 5.00001", "invalid tolerance"),
      ("r 1 wide", "invalid tolerance"),
      ("r/ 1 0.4", "invalid name"),
      ("nobody 1 0.4", "unknown-run"),
    ]
    for (fields, reason) in refusals {
      expect send("a", "TOLERANCE {fields}\n") == "ERR {reason}\n"
    }

    expect is_narrow(measure("r", 1, 100, tetragonal))
    set_tolerance("r", 2, "5")
    expect measure("r", 2, 100, [])[1..] == ["TOLERANCE 5.00000", "NOCELL 0", "DONE r 2"]
  })
}

test "a step that has ended keeps its tolerance and its report" {
  with_server(() => {
    declare("r", titanate, "0.05")
    first = measure("r", 1, 100, tetragonal)
    expect send("a", "TOLERANCE r 1 0.4\n") == "ERR conflict\n"
    set_tolerance("r", 1, "0.05")
    second = measure("r", 2, 100, tetragonal)
    expect is_narrow(second)
    restart()
    expect reports_in(send("a", "WATCH r 1\n")) == first + second
  })
}

test "a tolerance can be sent again at any time, but can't be replaced" {
  with_server(() => {
    declare("r", titanate, "0.05")
    set_tolerance("r", 1, "0.4")
    set_tolerance("r", 2, "0.05")
    set_tolerance("r", Int.max_value(), "5")
    expect send("a", "TOLERANCE r 1 0.3\n") == "ERR conflict\n"
    expect is_wide(measure("r", 1, 100, tetragonal))
    if each(true, false) { restart() }
    declare("r", titanate, "0.05")
    set_tolerance("r", 1, "0.400001")
    expect is_narrow(measure("r", 2, 100, tetragonal))
  })
}

test "a report can have a tolerance, taken peaks and a shift together" {
  with_server(() => {
    declare("plain", ceria, "0.05", platinum)
    declared_so = measure("plain", 1, 25, displaced)
    declare("r", ceria, "0.2", platinum)
    set_tolerance("r", 1, "0.05")
    expect measure("r", 1, 25, displaced)[1..]
      == ["TOLERANCE 0.05000"] + declared_so[1..10] + ["DONE r 1"]
  })
}

test "a step's tolerance is logged if it isn't the one that was declared" {
  with_server(() => {
    since = checkpoint()
    declare("r", titanate, "0.05")
    set_tolerance("r", 2, "0.4")
    set_tolerance("r", 4, "0.05")
    for number in 1..=4 { _ = measure("r", number, 100, []) }
    expect since.log_lines().filter(line => line.contains("tolerance")) == [
      `info: tolerance used tolerance=0.40000 run="r" step=2 celsius=100.00`,
      `info: tolerance used tolerance=0.40000 run="r" step=3 celsius=100.00`,
    ]
  })
}

// ## Failures and races

test "whatever fails, a confirmed tolerance is kept" {
  with_server(() => {
    declare("r", titanate, "0.05")
    reply = simulate(() => send("b", "TOLERANCE r 1 0.4\n"))
    restart(after: :power_loss)
    report = measure("r", 1, 100, tetragonal)
    expect is_wide(report) or (is_narrow(report) and not reply.starts_with("OK"))
  })
}

test "a tolerance that there's no room for isn't used" {
  with_server(() => {
    declare("r", titanate, "0.05")
    if each(true, false) { set_disk_fault(:full) } else { runtime.simulate_memory_shortage(true) }
    expect send("a", "TOLERANCE r 1 0.4\n") == "ERR full\n"
    set_disk_fault(:ok)
    runtime.simulate_memory_shortage(false)
    wait(5s)
    expect is_narrow(measure("r", 1, 100, tetragonal))
  })
}

test "a tolerance that races a step's end is either used or refused" {
  with_server(() => {
    declare("r", titanate, "0.05")
    _ = send("a", open_step("r", 1, 100, tetragonal))
    requests: List<Text> = ["TOLERANCE r 1 0.4\n", "END r 1 5\n"]
    first = each(0, 1)
    replies = simulate(only: [], () => {
      tasks.map_index(2, i => send("{i}", requests[(first + i) % 2]))
    })

    report = reports_in(replies[1 - first])
    expect replies[first] == if is_wide(report) { "OK TOLERANCE r 1\n" } else { "ERR conflict\n" }
    expect is_wide(report) or is_narrow(report)
    restart()
    expect reports_in(send("a", "WATCH r 1\n")) == report
  })
}

// ## Any ramp, against a model

table Width | degrees: Str {
  tight     | "0.01000"
  declared  | "0.05000"
  loose     | "0.10000"
  wide      | "0.40000"
}

table Phase | peaks: List<Text> {
  absent    | []
  distorted | tetragonal
  expanded  | expanded_titanate
}

type RampStep = Int where 1 <= it <= 6
type RampAction = set(RampStep, Width) | measure(Phase) | restart
type Ramp = List<RampAction> where it.size <= 16

// What was set for the highest step at or below this one, or else what was declared.
fn width_of(confirmed: [(Int, Width)], number: Int) -> Width {
  (_, width) = confirmed.filter(((from, _)) => from <= number).max_by(((from, _)) => from)
    else return :declared
  width
}

// The report that step `number` of r is owed, from a new run that's declared with this width.
fn report_if_declared(width: Width, cell: Str, number: Int, phase: Phase) -> List<Text> {
  name = "alone{number}"
  declare(name, "P {cell} 1.540598", width.degrees)
  var lines = measure(name, 1, 100, phase.peaks).map(line => line.replace("{name} 1", "r {number}"))
  if width is not :declared { lines.insert(1, "TOLERANCE {width.degrees}") }
  lines
}

test "on any ramp, a step says what a run that was declared with its tolerance would" (ramp: Ramp) {
  with_server(() => {
    var confirmed = List<(Int, Width)>(), reports = List<List<Text>>(), cell = "4.009"
    declare("r", titanate, "0.05")
    for action in ramp {
      match action {
        :set(from, width) => {
          changes_a_report = List.filled_by(reports.size, i => i + 1).any(ended => {
            width_of([(from, width)] + confirmed, ended) != width_of(confirmed, ended)
          })

          if changes_a_report or confirmed.any(((other, own)) => other == from and own != width) {
            expect send("a", "TOLERANCE r {from} {width.degrees}\n") == "ERR conflict\n"
          } else {
            set_tolerance("r", from, width.degrees)
            confirmed.push((from, width))
          }
        }
        :measure(phase) => {
          number = reports.size + 1
          report = measure("r", number, 100, phase.peaks)
          expect report == report_if_declared(width_of(confirmed, number), cell, number, phase)
          if report.any(line => line.starts_with("CELL")) { cell = "{edge_in(report)}" }
          reports.push(report)
        }
        :restart => restart()
      }
    }

    expect reports_in(send("watcher", "WATCH r 1\n")) == reports.join([])
  })
}
