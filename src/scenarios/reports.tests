// The report that a step's end is answered with, and what's logged of it.
import server/scenarios { checkpoint }
import ./helpers {
  declare, has_transition, measure, reports_in, restart, send, set_tolerance, whole_step,
  with_server,
}
import ./samples { ceria, platinum, silicon, silicon_peaks, titanate }

with scenarios

test "the end of a step is answered with its report, and with the same one if it's sent again" {
  with_server(() => {
    declare("si", silicon, "0.1")
    report = measure("si", 1, 25, ["47.30", "28.44", "35.00"])
    expect report == [
      "REPORT si 1 25.00 5.431000",
      "ASSIGNED 1 47.30000 2 2 0 47.30223",
      "ASSIGNED 2 28.44000 1 1 1 28.44206",
      "UNASSIGNED 3 35.00000",
      "NOCELL 2",
      "DONE si 1",
    ]
    expect reports_in(send("b", "END si 1 3\n")) == report
  })
}

test "the cell is followed as it grows, past a step with no peaks and a restart" {
  with_server(() => {
    declare("si", silicon, "0.1")
    expect measure("si", 1, 25, ["28.405", "47.238", "56.044"]).has("CELL 5.437937 0.000013 3")
    expect measure("si", 2, 50, []).has("NOCELL 0")
    restart()

    // All but the first of these are out of the declared cell's reach.
    expect measure("si", 3, 75, ["28.357", "47.157", "55.946"]).has("CELL 5.446741 0.000063 3")
  })
}

test "a transition is flagged at the temperature where a line splits, and not before or after" {
  with_server(() => {
    declare("si", silicon, "0.1")
    expect not has_transition(measure("si", 1, 25, silicon_peaks))
    expect measure("si", 2, 50, ["28.44", "47.25", "56.12", "47.35"]).last_items(3)
      == ["SPLIT 2 2 0 2 4", "TRANSITION 50.00", "DONE si 2"]
    expect not has_transition(measure("si", 3, 75, silicon_peaks))
  })
}

test "a report has each kind of line in its place" {
  with_server(() => {
    declare("all", ceria, "0.05", platinum[..2])
    set_tolerance("all", 1, "0.2")
    peaks: List<Text> = [
      "39.853", "47.614", "10", "28.643", "33.136", "46.331", "33.216", "47.534", "28.643",
    ]
    report = measure("all", 1, 25, peaks)
    expect report[..2] == ["REPORT all 1 25.00 5.411586", "TOLERANCE 0.20000"]
    for number in 1..=9 {
      verdict = match number {
        1 | 6 => "KNOWN"
        3 | 9 => "UNASSIGNED"
        else => "ASSIGNED"
      }

      expect report[number + 1].starts_with("{verdict} {number} {peaks[number - 1]}")
    }

    expect report[11..] == [
      "SHIFT 0.10011 2",
      "CELL 5.411586 0.002384 5",
      "SPLIT 2 0 0 5 7",
      "SPLIT 2 2 0 2 8",
      "TRANSITION 25.00",
      "DONE all 1",
    ]
  })
}

test "README.md's example gives the report that it shows" {
  with_server(() => {
    declare("bto", titanate, "0.4")
    expect measure("bto", 1, 100, ["38.885", "44.990", "45.320"]) == [
      "REPORT bto 1 100.00 4.011502",
      "ASSIGNED 1 38.88500 1 1 1 38.85246",
      "ASSIGNED 2 44.99000 2 0 0 45.16895",
      "ASSIGNED 3 45.32000 2 0 0 45.16895",
      "CELL 4.011502 0.008533 3",
      "SPLIT 2 0 0 2 3",
      "TRANSITION 100.00",
      "DONE bto 1",
    ]
  })
}

test "a step is logged when it ends, and not again for a repeat or a restart" {
  with_server(() => {
    since = checkpoint()
    requests = "RUN si {silicon} 0.1\n" + whole_step("si", 1, 25, ["28.44", "35", "47.25", "47.35"])
    _ = send("a", requests + requests)
    restart()
    about_step = ` run="si" step=1 celsius=25.00`
    expect since.log_lines()
        .filter_map(line => line.strip_suffix(about_step).map(rest => Text(rest)))
      == [
        "info: peak assigned angle=28.44000 hkl=1,1,1 predicted=28.44067",
        "info: peak unassigned angle=35.00000",
        "info: peak assigned angle=47.25000 hkl=2,2,0 predicted=47.29982",
        "info: peak assigned angle=47.35000 hkl=2,2,0 predicted=47.29982",
        "info: cell refined edge=5.431261 error=0.003542 peaks=3",
        "warn: likely transition split_lines=[8]",
      ]
  })
}
