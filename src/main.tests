// These tests run the real main on a simulated network, disk and clock.
import runtime
import server/scenarios {
  checkpoint, close, kill, power_loss, read_file_bytes, run_command, send_sigterm, set_disk_fault,
  start, wait, write_bytes, write_file,
}
import ./lattice { Centering }
import ./matching { Setup }
import ./patterns
import ./report as analysis
import ./scenarios/helpers { edge_in }
import ./units { Wavelength }

with scenarios

const declare_silicon = "RUN si F 5.431 1.540598 0.1\n"

fn with_server(scenario: fn()) {
  scenarios.run(main, settings: ["--listen", "127.0.0.1:8090"], scenario)
}

// Sends text on the named connection, which stays open, and returns what arrives within a second.
fn send(connection: Str, text: Str) -> Text {
  write_bytes(connection, text, 1s).bytes().utf8_lossy()
}

test "a run can be declared again, but only in the same way" {
  with_server(() => {
    expect send("a", declare_silicon) == "OK RUN si\n"
    expect send("b", "RUN si F 5.4310 1.5405980001 1e-1\r\n") == "OK RUN si\n"
    expect send("b", "RUN si P 5.431 1.540598 0.1\n") == "ERR conflict\n"
  })
}

test "a request may arrive in pieces, or with others" {
  with_server(() => {
    expect send("a", "\nRUN si F 5.4") == ""
    expect send("a", "31 1.540598 0.1\nRUN w X 3.165 1.54 0.1\nRUN w I 3.165 1.54 0.1\n")
      == "OK RUN si\nERR invalid centering\nOK RUN w\n"
  })
}

test "another protocol is shown out before it can say anything" {
  with_server(() => {
    reply = write_bytes("page", "POST / HTTP/1.1\r\n\r\n{declare_silicon}", 1s)
    expect reply.bytes() == "ERR syntax\n" and reply.is_closed()
    expect send("a", "RUN si P 4 1 0.1\n") == "OK RUN si\n"
  })
}

test "a line that's too long closes the connection" {
  with_server(() => {
    reply = write_bytes("a", "{"x".repeat(513)}{each("", "\n")}", 1s)
    expect reply.bytes() == "ERR too-long\n" and reply.is_closed()
  })
}

test "a shutdown doesn't wait long for an idle client" {
  with_server(() => {
    expect send("a", declare_silicon) == "OK RUN si\n"
    since = checkpoint()
    send_sigterm()
    expect since.exit_codes() == [0] and checkpoint().at - since.at < 3000
  })
}

test "a client that lost its connection finds out where to resume" {
  with_server(() => {
    expect send("a", "STATUS si\nSTEP si 1 25\n") == "ERR unknown-run\nERR unknown-run\n"
    expect send("a", "{declare_silicon}STATUS si\n") == "OK RUN si\nOK STATUS si next STEP 1\n"

    // The second peak is cut off inside its number.
    expect send("a", "STEP si 1 25\nPEAK si 1 1 28.442\nPEAK si 1 2 47.")
      == "OK STEP si 1\nOK PEAK si 1 1\n"
    close("a")
    expect send("a", "STATUS si\nEND si 1 2\n") == "OK STATUS si next PEAK 1 2\nERR out-of-order\n"
    expect send("a", "PEAK si 1 2 47.303\nEND si 1 2\n")
      .starts_with("OK PEAK si 1 2\nOK END si 1\n")
    expect send("a", "STATUS si\n") == "OK STATUS si next STEP 2\n"
  })
}

test "of the clients that send different peaks for one place, just one is confirmed" {
  with_server(() => {
    _ = send("a", "{declare_silicon}STEP si 1 25\n")
    replies =
      simulate(only: [], () => tasks.map_index(3, i => send("{i}", "PEAK si 1 1 28.4{i}\n")))
    expect replies.sorted() == ["ERR conflict\n", "ERR conflict\n", "OK PEAK si 1 1\n"]
  })
}

test "a restart rebuilds the run, even in the middle of a step" {
  with_server(() => {
    _ = send("a", "{declare_silicon}STEP si 1 25\nEND si 1 0\nSTEP si 2 50\nPEAK si 2 1 28.44\n")
    match each(0..3) {
      0 => send_sigterm()
      1 => kill()
      else => power_loss()
    }

    start([])
    expect send("b", "STATUS si\nPEAK si 2 1 28.45\nPEAK si 2 1 28.44\n")
      == "OK STATUS si next PEAK 2 2\nERR conflict\nOK PEAK si 2 1\n"
  })
}

test "whatever fails, a confirmed peak is kept" {
  with_server(() => {
    _ = send("setup", "{declare_silicon}STEP si 1 25\n")
    confirmed = simulate(() => {
      replies = [1, 2].map(n => send("a{n}", "PEAK si 1 {n} {n}0\n"))
      replies.count(reply => reply.starts_with("OK"))
    })

    power_loss()
    start([])
    for n in 1..=confirmed { expect send("b", "PEAK si 1 {n} 99\n") == "ERR conflict\n" }
    expect send("c", "PEAK si 1 1 10\nPEAK si 1 2 20\nSTATUS si\n")
      == "OK PEAK si 1 1\nOK PEAK si 1 2\nOK STATUS si next PEAK 1 3\n"
  })
}

test "a full disk refuses new entries, and still answers questions" {
  with_server(() => {
    _ = send("a", declare_silicon)
    set_disk_fault(:full)
    expect send("a", "STEP si 1 25\nSTATUS si\n") == "ERR full\nOK STATUS si next STEP 1\n"
    set_disk_fault(:ok)
    wait(5s)
    expect send("a", "STEP si 1 25\n") == "OK STEP si 1\n"
  })
}

test "full memory refuses every new entry without saving it, and still answers the rest" {
  with_server(() => {
    _ = send("a", "{declare_silicon}{step(1, 25, [])}STEP si 2 50\nPEAK si 2 1 28.44\n")
    _ = send("a", "RUN w I 3.165 1.54 0.1\n")
    runtime.simulate_memory_shortage(true)
    news = "RUN bto P 4 1.54 0.4\nSTEP w 1 25\nPEAK si 2 2 47.3\nEND si 2 1\n"
    expect send("a", news) == "ERR full\n".repeat(4)
    expect send("a", "PEAK si 2 1 28.44\nWATCH si 1\n")
      == "OK PEAK si 2 1\nOK WATCH si 1\nREPORT si 1 25.00 5.431000\nNOCELL 0\nDONE si 1\n"

    runtime.simulate_memory_shortage(false)
    if each(false, true) {
      kill()
      start([])
    }

    expect send("b", "STATUS bto\nSTATUS w\nSTATUS si\n")
      == "ERR unknown-run\nOK STATUS w next STEP 1\nOK STATUS si next PEAK 2 2\n"
    expect send("b", "PEAK si 2 2 47.3\n") == "OK PEAK si 2 2\n"
  })
}

test "nobody hears of an entry that the disk couldn't sync" {
  with_server(() => {
    _ = send("a", declare_silicon)
    set_disk_fault(:error)
    reply = write_bytes("a", "STEP si 1 25\n", 5s)
    expect reply.bytes() == "ERR down\n" and reply.is_closed()
    expect send("b", "STATUS si\n") == "ERR down\n"

    set_disk_fault(:ok)
    wait(5s)
    expect send("c", "STEP si 1 25\n") == "OK STEP si 1\n"
  })
}

test "a shutdown confirms what it was saving" {
  with_server(() => {
    set_disk_fault(:slow(2s))
    expect send("a", declare_silicon) == ""
    send_sigterm()
    expect send("a", "") == "OK RUN si\n"
  })
}

// The requests for a whole step.
fn step(number: Int, temperature: Int, peaks: [Str], name: Str = "si") -> Text {
  var text = "STEP {name} {number} {temperature}\n"
  for i, angle in peaks { text.add("PEAK {name} {number} {i + 1} {angle}\n") }
  text + "END {name} {number} {peaks.size}\n"
}

// The replies without their confirmations.
fn reports_in(replies: Str) -> List<Text> {
  replies.lines().filter(line => not line.starts_with("OK ")).map(line => Text(line))
}

test "the end of a step is answered with its report, and with the same one if it's sent again" {
  with_server(() => {
    replies = send("a", declare_silicon + step(1, 25, ["47.30", "28.44", "35.00"]))
    expect reports_in(replies) == [
      "REPORT si 1 25.00 5.431000",
      "ASSIGNED 1 47.30000 2 2 0 47.30223",
      "ASSIGNED 2 28.44000 1 1 1 28.44206",
      "UNASSIGNED 3 35.00000",
      "NOCELL 2",
      "DONE si 1",
    ]
    expect reports_in(send("b", "END si 1 3\n")) == reports_in(replies)
  })
}

test "the cell is followed as it grows, past a step with no peaks and a restart" {
  with_server(() => {
    first = send("a", declare_silicon + step(1, 25, ["28.405", "47.238", "56.044"]))
    expect reports_in(first).has("CELL 5.437937 0.000013 3")
    expect reports_in(send("a", step(2, 50, []))).has("NOCELL 0")
    kill()
    start([])

    // All but the first of these are out of the declared cell's reach.
    third = send("b", step(3, 75, ["28.357", "47.157", "55.946"]))
    expect reports_in(third).has("CELL 5.446741 0.000063 3")
  })
}

test "a transition is flagged at the temperature where a line splits, and not before or after" {
  with_server(() => {
    cubic: List<Str> = ["28.44", "47.30", "56.12"]
    expect not send("a", declare_silicon + step(1, 25, cubic)).contains("TRANSITION")
    expect reports_in(send("a", step(2, 50, ["28.44", "47.25", "56.12", "47.35"]))).last_items(3)
      == ["SPLIT 2 2 0 2 4", "TRANSITION 50.00", "DONE si 2"]
    expect not send("a", step(3, 75, cubic)).contains("TRANSITION")
  })
}

test "a step is logged when it ends, and not again for a repeat or a restart" {
  with_server(() => {
    since = checkpoint()
    requests = declare_silicon + step(1, 25, ["28.44", "35", "47.25", "47.35"])
    _ = send("a", requests + requests)
    kill()
    start([])
    about_step = ` run="si" step=1 celsius=25.00`
    expect since.log_lines()
        .filter_map(line => line.strip_suffix(about_step).map(rest => Text(rest)))
      == [
        "info: peak assigned angle=28.44000 hkl=1,1,1 predicted=28.44067",
        "info: peak unassigned angle=35.00000",
        "info: peak assigned angle=47.25000 hkl=2,2,0 predicted=47.29982",
        "info: peak assigned angle=47.35000 hkl=2,2,0 predicted=47.29982",
        "info: cell refined edge=5.431261 error=0.003542 peaks=3",
        "warn: likely transition split_lines=[8]",
      ]
  })
}

// ## A cell that has moved

// Every body-centered line below 120°.
fn garnet(edge: F64) -> List<Text> {
  patterns.lowest_peaks(:body, 1.540598, edge, 1000).filter(angle => angle < 120).map(a => "{a}")
}

// Sends a step of the named run, and returns its report.
fn report_of(name: Str, number: Int, peaks: [Text]) -> List<Text> {
  reports_in(send("a", step(number, 25 * number, peaks.map(angle => angle[..]), name: name)))
}

fn has_transition(report: [Text]) -> Bool { report.any(line => line.starts_with("TRANSITION")) }

test "a garnet is found half a percent from its declared cell, and the next step carries on" {
  with_server(() => {
    _ = send("a", "RUN g I 12.01 1.540598 {each("0.2", "0.5")}\n")
    for number in 1..=2 {
      report = report_of("g", number, garnet(12.07))
      expect report.has("CELL 12.070000 0.000000 86") and not has_transition(report)
    }
  })
}

test "a garnet is found above a stray peak, and when it's smaller than was declared" {
  with_server(() => {
    _ = send("a", "RUN g I 12.01 1.540598 0.2\nRUN small I 12.01 1.540598 0.2\n")
    report = report_of("g", 1, garnet(12.07) + ["10.600"])
    expect report.has("CELL 12.070000 0.000000 86") and not has_transition(report)
    expect report.has("UNASSIGNED 87 10.60000")
    expect report_of("small", 1, garnet(11.8)).has("CELL 11.800000 0.000000 81")
  })
}

// Ceria, 0.9% above the cell that it's declared with.
const the_six: List<Text> = ["28.288", "32.778", "47.036", "55.798", "58.513", "68.710"]

fn first_ceria_step(name: Str, peaks: [Text]) -> List<Text> {
  expect send("a", "RUN {name} F 5.4116 1.540598 0.1\n") == "OK RUN {name}\n"
  report_of(name, 1, peaks)
}

test "ceria is found after a jump, and is then followed from only three lines" {
  with_server(() => {
    report = first_ceria_step("c", the_six)
    expect report[1..7].map(line => line.words().list()[3..6].join(""))
      == ["111", "200", "220", "311", "222", "400"]
    expect report[0] == "REPORT c 1 25.00 5.459992" and report.has("CELL 5.459992 0.000016 6")
    expect (edge_in(report_of("c", 2, the_six[..3])) - 5.46).abs() <= 0.0001
  })
}

test "five lines are enough to move the cell, and four aren't" {
  with_server(() => {
    expect first_ceria_step("five", the_six[..5]).has("CELL 5.459975 0.000015 5")
    report = first_ceria_step("four", the_six[..4])
    expect report[0] == "REPORT four 1 25.00 5.411600" and report.has("NOCELL 0")
  })
}

test "a quarter of the peaks may be strays, not counting repeats" {
  with_server(() => {
    peaks = the_six + ["25.578", "35.152"]
    expect first_ceria_step("two", peaks)[7..10]
      == ["UNASSIGNED 7 25.57800", "UNASSIGNED 8 35.15200", "CELL 5.459992 0.000016 6"]
    expect first_ceria_step("repeat", peaks + ["25.578"]).has("CELL 5.459992 0.000016 6")
    expect first_ceria_step("three", peaks + ["43.355"]).has("NOCELL 0")
  })
}

test "a split is judged by the cell that's found" {
  with_server(() => {
    report = first_ceria_step("c", the_six[..1] + ["32.738", "32.818"] + the_six[2..])
    expect report.last_items(4)
      == ["CELL 5.459997 0.000902 7", "SPLIT 2 0 0 2 3", "TRANSITION 25.00", "DONE c 1"]
  })
}

test "a cell is only found within 2% of the run's last one" {
  with_server(() => {
    near: List<Text> = ["28.000", "32.442", "46.539", "55.193", "57.873", "67.931"]
    far: List<Text> = ["27.820", "32.232", "46.228", "54.816", "57.474", "67.445"]
    expect first_ceria_step("near", near).has("CELL 5.515017 0.000010 6")
    expect first_ceria_step("far", far).has("NOCELL 0")

    _ = first_ceria_step("c", the_six)
    report = report_of("c", 2, far)
    expect (edge_in(report) - 5.55).abs() <= 0.0001 and report[7].ends_with(" 6")
  })
}

// The high peak outweighs the rest, so each line that it could be gives a cell that's as good.
const tying: List<Text> = ["0.98", "1.694", "1.959", "2.166", "2.4", "2.769", "3.239", "167.349"]

test "of many cells that tie, the one nearest the last is taken" {
  with_server(() => {
    _ = send("a", "RUN below P 23.75 0.41 0.05\nRUN above P 24.3 0.41 0.05\n")
    expect report_of("below", 1, tying).has("CELL 24.035647 0.000190 8")
    expect report_of("above", 1, tying).has("CELL 24.051570 0.000190 8")
  })
}

test "five exact lines give their cell with the last at 165°, but needn't near 180°" {
  with_server(() => {
    _ = send("a", "RUN r P 1.72 1.540598 0.001\nRUN past P 1.74 1.540598 0.001\n")
    report = report_of("r", 1, ["52.64045", "77.66485", "100.34387", "124.94156", "165"])
    expect report.has("CELL 1.737304 0.000000 5") and not has_transition(report)
    expect report_of("past", 1, ["53.12138", "78.44879", "101.51559", "126.835", "178"])
      .has("NOCELL 0")
  })
}

test "README.md's example gives the report that it shows" {
  with_server(() => {
    _ = send("a", "RUN bto P 4.009 1.540598 0.4\n")
    expect reports_in(send("a", step(1, 100, ["38.885", "44.990", "45.320"], name: "bto"))) == [
      "REPORT bto 1 100.00 4.011502",
      "ASSIGNED 1 38.88500 1 1 1 38.85246",
      "ASSIGNED 2 44.99000 2 0 0 45.16895",
      "ASSIGNED 3 45.32000 2 0 0 45.16895",
      "CELL 4.011502 0.008533 3",
      "SPLIT 2 0 0 2 3",
      "TRANSITION 100.00",
      "DONE bto 1",
    ]
  })
}

type LineCount = Int where 5 <= it <= 150

test "the lowest lines of any cell within 2% give that cell and no transition, for good" (
  centering: Centering,
  wavelength: Wavelength,
  tolerance: patterns.UsableTolerance,
  edge: patterns.TrueEdge,
  strain: patterns.Strain,
  count: LineCount,
) {
  peaks = patterns.lowest_peaks(centering, wavelength, F64(edge), count)
  declared = patterns.nearest_edge(F64(edge) / (1.0 + F64(strain) / 100_000.0))
  setup = Setup { centering, wavelength, tolerance }
  followed = analysis.analyze(setup, declared, analysis.Scan { temperature: 25, peaks })
  if peaks.size < 5 or patterns.count_hits(followed) == peaks.size { return }

  with_server(() => {
    _ = send("a", "RUN x {centering.letter} {declared} {wavelength} {tolerance}\n")
    lines = report_of("x", 1, peaks.map(angle => "{angle}"))
    expect lines.count(line => line.starts_with("ASSIGNED")) == peaks.size
    expect not has_transition(lines)

    // The peaks are rounded to five places, and the cell to six.
    expect (edge_in(lines) - F64(edge)).abs() <= 1e-6 + F64(edge) * 5e-6 / F64(peaks[0])

    kill()
    start([])
    expect reports_in(send("b", "WATCH x 1\n")) == lines
  })
}
