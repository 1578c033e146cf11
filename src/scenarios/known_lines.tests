// Declaring known lines, and the peaks that they take. standards.tests has the shift.
import runtime
import server/scenarios { set_disk_fault }
import ./helpers { declare, measure, open_step, reports_in, restart, send, taken_in, with_server }
import ./samples { ceria, expanded_ceria, silicon }

with scenarios

const holder = "holder 1.2392 8 0.05"  // Corundum, beside ceria's 331.

// Five of ceria's lines, at the cell that it's declared with. The last is 331.
const ceria_peaks: List<Text> = ["28.546", "33.079", "47.482", "56.341", "76.698"]

test "a known line is refused as a peak is, and a refusal changes nothing" {
  with_server(() => {
    declare("r", ceria, "0.2", [holder])
    refusals: List<(Str, Str)> = [
      ("r 1 holder 1.2392 8 0.06", "conflict"),
      ("r 1 standard 1.2392 8 0.05", "conflict"),
      ("r 3 holder 1.2392 8 0.05", "out-of-order"),
      ("other 1 holder 1.2392 8 0.05", "unknown-run"),
      ("r 0 holder 1.2392 8 0.05", "invalid number"),
      ("r 201 holder 1.2392 8 0.05", "invalid number"),
      ("r 2 pan 1.2392 8 0.05", "invalid kind"),
      ("r 2 holder 0.09 8 0.05", "invalid spacing"),
      ("r 2 holder 1.2392 100.01 0.05", "invalid expansion"),
      ("r 2 holder 1.2392 8 0", "invalid window"),
      ("r 2 holder 1.2392 8 1.00001", "invalid window"),
    ]
    for (fields, reason) in refusals { expect send("a", "LINE {fields}\n") == "ERR {reason}\n" }
    expect send("a", "LINE r 1 {holder}\nLINE r 2 holder 2.0854 8 0.05\nSTATUS r\n")
      == "OK LINE r 1\nOK LINE r 2\nOK STATUS r next STEP 1\n"
  })
}

test "whatever fails, a confirmed line is kept" {
  with_server(() => {
    declare("si", silicon, "0.1")
    _ = send("a", "STEP si 1 25\n")
    reply = simulate(() => send("b", "LINE si 1 {holder}\n"))
    restart(after: :power_loss)
    if reply.starts_with("OK") {
      expect send("a", "LINE si 1 holder 2 8 1\n") == "ERR conflict\n"
    }

    expect send("a", "LINE si 1 {holder}\nSTATUS si\n")
      == "OK LINE si 1\nOK STATUS si next PEAK 1 1\n"
  })
}

test "a line that there's no room for isn't saved" {
  with_server(() => {
    declare("r", ceria, "0.2", [holder])
    if each(true, false) { set_disk_fault(:full) } else { runtime.simulate_memory_shortage(true) }
    expect send("a", "LINE r 2 {holder}\nLINE r 1 {holder}\nLINE r 3 {holder}\n")
      == "ERR full\nOK LINE r 1\nERR out-of-order\n"
  })
}

test "a line applies to the step that it's sent in, and changes no report that has been given" {
  with_server(() => {
    declare("r", ceria, "0.2")
    first = measure("r", 1, 25, ceria_peaks + ["76.869"])
    expect first[7..]
      == ["CELL 5.408248 0.002145 6", "SPLIT 3 3 1 5 6", "TRANSITION 25.00", "DONE r 1"]

    expect send("watcher", "WATCH r 2\n") == "OK WATCH r 2\n"
    requests = open_step("r", 2, 25, ceria_peaks + ["76.869"])
    second = reports_in(send("a", "{requests}LINE r 1 {holder}\nEND r 2 6\n"))
    expect second[6..] == ["KNOWN 6 76.86900 1 76.86759", "CELL 5.411635 0.000020 5", "DONE r 2"]
    expect reports_in(send("watcher", "")) == second

    if each(true, false) { restart() }

    expect reports_in(send("b", "WATCH r 1\n")) == first + second
    expect reports_in(send("c", "END r 1 6\nEND r 2 6\n")) == first + second
    expect send("c", "LINE r 1 {holder}\n") == "OK LINE r 1\n"
  })
}

test "a line takes just one peak, and the others keep their numbers" {
  with_server(() => {
    declare("r", ceria, "0.2", [holder])
    report = measure("r", 1, 25, ["76.869"] + ceria_peaks + ["76.840"])
    expect report[1] == "KNOWN 1 76.86900 1 76.86759"
    expect report[8..]
      == ["CELL 5.408823 0.001781 6", "SPLIT 3 3 1 6 7", "TRANSITION 25.00", "DONE r 1"]
  })
}

test "the repeat of a taken peak isn't the sample's" {
  with_server(() => {
    declare("r", ceria, "0.2", [holder])
    expect measure("r", 1, 25, ceria_peaks + ["76.869", "76.869"])[6..] == [
      "KNOWN 6 76.86900 1 76.86759",
      "UNASSIGNED 7 76.86900",
      "CELL 5.411635 0.000020 5",
      "DONE r 1",
    ]
  })
}

test "a line takes a peak within its window, where the step's temperature puts it" {
  with_server(() => {
    for name in ["edge", "past", "tie"] { declare(name, ceria, "0.2", [holder]) }
    expect taken_in(measure("edge", 1, 25, ["76.91759"])) == ["KNOWN 1 76.91759 1 76.86759"]
    expect taken_in(measure("past", 1, 25, ["76.91760"])).is_empty()
    expect taken_in(measure("tie", 1, 25, ["76.88759", "76.84759"]))
      == ["KNOWN 2 76.84759 1 76.86759"]

    declare("twice", ceria, "0.2", [holder, holder])
    expect taken_in(measure("twice", 1, 25, ["76.869"])) == ["KNOWN 1 76.86900 1 76.86759"]

    declare("far", ceria, "0.2", ["holder 0.5 0 1"])
    expect taken_in(measure("far", 1, 25, ceria_peaks + ["179.99999"])).is_empty()

    declare("hot", ceria, "0.2", [holder])
    report = measure("hot", 1, 1025, ["76.150", "76.869"])
    expect report[1] == "KNOWN 1 76.15000 1 76.14768"
    expect report[2].starts_with("ASSIGNED 2 76.86900 3 3 1 ")
  })
}

test "the closest pair is settled first" {
  with_server(() => {
    lines: List<Text> = ["holder 1.2392 8 0.5", "holder 1.2343 8 0.5"]
    for name in ["one", "two"] { declare(name, ceria, "0.2", lines) }
    expect measure("one", 1, 25, ["77.100"])[1] == "KNOWN 1 77.10000 2 77.22904"
    expect measure("two", 1, 25, ["77.100", "77.300"])[1..4]
      == ["KNOWN 1 77.10000 1 76.86759", "KNOWN 2 77.30000 2 77.22904", "NOCELL 0"]
  })
}

test "taken peaks and their repeats don't count against a cell that has moved" {
  with_server(() => {
    strays: List<Text> = ["25.578", "35.152", "43.355"]
    peaks = expanded_ceria + strays
    declare("plain", ceria, "0.1")
    expect measure("plain", 1, 25, peaks).has("NOCELL 0")

    lines: List<Text> = ["holder 3.4798 8 0.05", "holder 2.5509 8 0.05", "holder 2.0854 8 0.05"]
    declare("r", ceria, "0.1", lines)
    report = measure("r", 1, 25, each(peaks, peaks + strays))
    expect taken_in(report) == report[7..10] and report.has("CELL 5.459992 0.000016 6")
    restart()
    expect reports_in(send("b", "WATCH r 1\n")) == report
  })
}

test "a known line whose own peak is missing can take one of the sample's" {
  with_server(() => {
    declare("r", ceria, "0.2", ["holder 1.2392 8 0.2"])
    expect measure("r", 1, 25, ceria_peaks)[5] == "KNOWN 5 76.69800 1 76.86759"
  })
}
