// A cell that has moved too far to be followed, and has to be searched for.
import server/scenarios
import ../lattice { Centering }
import ../matching { Setup }
import ../patterns
import ../report as analysis
import ../units { Wavelength }
import ./helpers {
  declare, edge_in, has_transition, measure, reports_in, restart, send, with_server,
}
import ./samples { ceria, expanded_ceria }

with scenarios

const garnet = "I 12.01 1.540598"

// Every body-centered line below 120°.
fn garnet_peaks(edge: F64) -> List<Text> {
  patterns.lowest_peaks(:body, patterns.copper, edge, 1000)
    .filter(angle => angle < 120)
    .map(a => "{a}")
}

test "a garnet is found half a percent from its declared cell, and the next step carries on" {
  with_server(() => {
    declare("g", garnet, each("0.2", "0.5"))
    for number in 1..=2 {
      report = measure("g", number, 25 * number, garnet_peaks(12.07))
      expect report.has("CELL 12.070000 0.000000 86") and not has_transition(report)
    }
  })
}

test "a garnet is found above a stray peak, and when it's smaller than was declared" {
  with_server(() => {
    for name in ["g", "small"] { declare(name, garnet, "0.2") }
    report = measure("g", 1, 25, garnet_peaks(12.07) + ["10.600"])
    expect report.has("CELL 12.070000 0.000000 86") and not has_transition(report)
    expect report.has("UNASSIGNED 87 10.60000")
    expect measure("small", 1, 25, garnet_peaks(11.8)).has("CELL 11.800000 0.000000 81")
  })
}

test "ceria is found after a jump, and is then followed from only three lines" {
  with_server(() => {
    declare("c", ceria, "0.1")
    report = measure("c", 1, 25, expanded_ceria)
    expect report[1..7].map(line => line.words().list()[3..6].join(""))
      == ["111", "200", "220", "311", "222", "400"]
    expect report[0] == "REPORT c 1 25.00 5.459992" and report.has("CELL 5.459992 0.000016 6")
    expect (edge_in(measure("c", 2, 50, expanded_ceria[..3])) - 5.46).abs() <= 0.0001
  })
}

test "five lines are enough to move the cell, and four aren't" {
  with_server(() => {
    for name in ["five", "four"] { declare(name, ceria, "0.1") }
    expect measure("five", 1, 25, expanded_ceria[..5]).has("CELL 5.459975 0.000015 5")
    report = measure("four", 1, 25, expanded_ceria[..4])
    expect report[0] == "REPORT four 1 25.00 5.411600" and report.has("NOCELL 0")
  })
}

test "a quarter of the peaks may be strays, not counting repeats" {
  with_server(() => {
    peaks = expanded_ceria + ["25.578", "35.152"]
    for name in ["two", "repeat", "three"] { declare(name, ceria, "0.1") }
    expect measure("two", 1, 25, peaks)[7..10]
      == ["UNASSIGNED 7 25.57800", "UNASSIGNED 8 35.15200", "CELL 5.459992 0.000016 6"]
    expect measure("repeat", 1, 25, peaks + ["25.578"]).has("CELL 5.459992 0.000016 6")
    expect measure("three", 1, 25, peaks + ["43.355"]).has("NOCELL 0")
  })
}

test "a split is judged by the cell that's found" {
  with_server(() => {
    declare("c", ceria, "0.1")
    report = measure("c", 1, 25, expanded_ceria[..1] + ["32.738", "32.818"] + expanded_ceria[2..])
    expect report.last_items(4)
      == ["CELL 5.459997 0.000902 7", "SPLIT 2 0 0 2 3", "TRANSITION 25.00", "DONE c 1"]
  })
}

test "a cell is only found within 2% of the run's last one" {
  with_server(() => {
    near: List<Text> = ["28.000", "32.442", "46.539", "55.193", "57.873", "67.931"]
    far: List<Text> = ["27.820", "32.232", "46.228", "54.816", "57.474", "67.445"]
    for name in ["near", "far"] { declare(name, ceria, "0.1") }
    expect measure("near", 1, 25, near).has("CELL 5.515017 0.000010 6")
    expect measure("far", 1, 25, far).has("NOCELL 0")

    declare("c", ceria, "0.1")
    _ = measure("c", 1, 25, expanded_ceria)
    report = measure("c", 2, 50, far)
    expect (edge_in(report) - 5.55).abs() <= 0.0001 and report[7].ends_with(" 6")
  })
}

// The high peak outweighs the rest, so each line that it could be gives a cell that's as good.
const tying: List<Text> = ["0.98", "1.694", "1.959", "2.166", "2.4", "2.769", "3.239", "167.349"]

test "of many cells that tie, the one nearest the last is taken" {
  with_server(() => {
    declare("below", "P 23.75 0.41", "0.05")
    declare("above", "P 24.3 0.41", "0.05")
    expect measure("below", 1, 25, tying).has("CELL 24.035647 0.000190 8")
    expect measure("above", 1, 25, tying).has("CELL 24.051570 0.000190 8")
  })
}

test "five exact lines give their cell with the last at 165°, but needn't near 180°" {
  with_server(() => {
    declare("r", "P 1.72 1.540598", "0.001")
    declare("past", "P 1.74 1.540598", "0.001")
    report = measure("r", 1, 25, ["52.64045", "77.66485", "100.34387", "124.94156", "165"])
    expect report.has("CELL 1.737304 0.000000 5") and not has_transition(report)
    expect measure("past", 1, 25, ["53.12138", "78.44879", "101.51559", "126.835", "178"])
      .has("NOCELL 0")
  })
}

type LineCount = Int where 5 <= it <= 150

test "the lowest lines of any cell within 2% give that cell and no transition, for good" (
  centering: Centering,
  wavelength: Wavelength,
  tolerance: patterns.UsableTolerance,
  edge: patterns.TrueEdge,
  strain: patterns.Strain,
  count: LineCount,
) {
  peaks = patterns.lowest_peaks(centering, wavelength, F64(edge), count)
  declared = patterns.nearest_edge(F64(edge) / (1.0 + F64(strain) / 100_000.0))
  setup = Setup { centering, wavelength, tolerance }
  followed = analysis.analyze(setup, declared, analysis.Scan { temperature: 25, peaks })
  if peaks.size < 5 or patterns.count_hits(followed) == peaks.size { return }

  with_server(() => {
    declare("x", "{centering.letter} {declared} {wavelength}", "{tolerance}")
    lines = measure("x", 1, 25, peaks.map(angle => "{angle}"))
    expect lines.count(line => line.starts_with("ASSIGNED")) == peaks.size
    expect not has_transition(lines)

    // The peaks are rounded to five places, and the cell to six.
    expect (edge_in(lines) - F64(edge)).abs() <= 1e-6 + F64(edge) * 5e-6 / F64(peaks[0])

    restart()
    expect reports_in(send("b", "WATCH x 1\n")) == lines
  })
}
