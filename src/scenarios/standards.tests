// The shift that standard lines measure, and the correction of the sample's peaks by it.
import server/scenarios { checkpoint }
import ./helpers { declare, edge_in, measure, reports_in, restart, send, with_server }
import ./samples { ceria, displaced, platinum }

with scenarios

// What the displaced peaks give if they aren't corrected.
const uncorrected_cell = "CELL 5.401125 0.002022 4"

test "the standards' shift corrects the sample's peaks, and the report keeps them as sent" {
  with_server(() => {
    declare("r", ceria, each("0.2", "0.05"), platinum)
    report = measure("r", 1, 25, displaced)
    expect report[1] == "ASSIGNED 1 28.64300 1 1 1 28.64325"
    expect report[5] == "KNOWN 5 39.85300 1 39.75897"
    expect report[8..] == ["SHIFT 0.10023 3", "CELL 5.411610 0.000011 4", "DONE r 1"]
    restart()
    expect reports_in(send("b", "WATCH r 1\n")) == report
  })
}

test "two standard peaks are enough, and a holder's don't count" {
  with_server(() => {
    from_two: List<Text> = ["SHIFT 0.10011 2", "CELL 5.411597 0.000010 4"]
    declare("two", ceria, "0.2", platinum)
    expect measure("two", 1, 25, displaced[..6])[7..9] == from_two
    declare("mixed", ceria, "0.2", platinum[..2] + ["holder 1.3872 9 0.15"])
    expect measure("mixed", 1, 25, displaced)[7..10] == ["KNOWN 7 67.54500 3 67.46145"] + from_two

    holders: List<Text> = ["holder 2.2653 9 0.15", "holder 1.9618 9 0.15", "holder 1.3872 9 0.15"]
    declare("none", ceria, "0.2", holders)
    expect measure("none", 1, 25, displaced)[8] == uncorrected_cell
  })
}

test "a shift isn't carried over, or used if it's over a degree" {
  with_server(() => {
    declare("r", ceria, "0.2", platinum)
    _ = measure("r", 1, 25, displaced)
    expect measure("r", 2, 25, displaced[..5])[6..8] == ["NOSHIFT 1", uncorrected_cell]
    expect measure("r", 3, 25, [])[1..] == ["NOSHIFT 0", "NOCELL 0", "DONE r 3"]

    wide: List<Text> = ["standard 2.2653 9 1", "standard 1.9618 9 1", platinum[2]]
    declare("wide", ceria, "0.2", wide)
    expect measure("wide", 1, 25, displaced[..4] + ["40.700", "47.200"])[7..9]
      == ["NOSHIFT 2", uncorrected_cell]
  })
}

test "a peak that the correction puts out of range is unassigned" {
  with_server(() => {
    declare("r", ceria, "0.2", platinum)
    report = measure("r", 1, 25, ["0.1"] + displaced)
    expect report[1] == "UNASSIGNED 1 0.10000" and report.has("CELL 5.411610 0.000011 4")
  })
}

test "the search for a moved cell sees the corrected peaks" {
  with_server(() => {
    // These are `expanded_ceria`, displaced as the platinum is. One more is corrected to below 0°,
    // and would be a stray too many.
    peaks: List<Text> = ["28.385", "32.874", "47.128", "55.887", "58.600", "68.793"]
    declare("r", ceria, "0.02", platinum)
    report = measure("r", 1, 25, peaks + displaced[4..] + ["0.1", "10", "11"])
    expect (edge_in(report) - 5.46).abs() <= 0.00003 and report[14].ends_with(" 6")
  })
}

test "README.md's example of known lines gives the report that it shows" {
  with_server(() => {
    peaks: List<Text> = ["28.643", "39.853", "46.331", "47.574", "76.777", "76.947"]
    declare("ceria", ceria, "0.2", ["holder 1.2392 8 0.15", platinum[0], platinum[1]])
    expect measure("ceria", 1, 25, peaks) == [
      "REPORT ceria 1 25.00 5.411608",
      "ASSIGNED 1 28.64300 1 1 1 28.64314",
      "KNOWN 2 39.85300 2 39.75897",
      "KNOWN 3 46.33100 3 46.23887",
      "ASSIGNED 4 47.57400 2 2 0 47.57374",
      "ASSIGNED 5 76.77700 3 3 1 76.77711",
      "KNOWN 6 76.94700 1 76.86759",
      "SHIFT 0.10011 2",
      "CELL 5.411608 0.000011 3",
      "DONE ceria 1",
    ]
  })
}

test "taken peaks and the shift are logged" {
  with_server(() => {
    since = checkpoint()
    declare("r", ceria, "0.2", platinum)
    _ = measure("r", 1, 25, displaced[3..6])
    _ = measure("r", 2, 25, [])
    expect since.log_lines()
        .filter(line => line.contains(` run="r" `))
        .map(line => Text(line.cut_text(` run="r" `).0))
      == [
        "info: peak assigned angle=56.42900 hkl=3,1,1 predicted=56.42905",
        "info: peak taken angle=39.85300 line=1 position=39.75897",
        "info: peak taken angle=46.33100 line=2 position=46.23887",
        "info: shift measured shift=0.10011 peaks=2",
        "warn: no cell peaks=1",
        "warn: no shift peaks=0",
        "warn: no cell peaks=0",
      ]
  })
}
