// What every test in this folder uses. Each runs the real main on a simulated network, disk and
// clock, and calls it on connections that are known by their names.
import server/scenarios { close, kill, power_loss, send_sigterm, start, write_bytes, write_file }
import ../main

// ## Starting and stopping

pub const listen_address = "127.0.0.1:8090"

pub fn with_server(scenario: fn()) {
  scenarios.run(main.main, settings: ["--listen", listen_address], scenario)
}

// The data folder has these files, and the server isn't running when the scenario begins.
pub fn with_saved_journal(files: [(Str, [u8])], scenario: fn()) {
  scenarios.run(main.main, autostart: false, settings: ["--listen", listen_address], () => {
    for (name, contents) in files { write_file("data/{name}", contents) }
    scenario()
  })
}

pub type Stop = shutdown | kill | power_loss

// Connection "a" is opened again. Any other has to be closed before its name is used again.
pub fn restart(after: Stop = :kill) {
  match after {
    :shutdown => send_sigterm()
    :kill => kill()
    :power_loss => power_loss()
  }

  close("a")
  start([])
  expect send("a", "") == ""
}

// ## Sending requests

// Sends text on the named connection, which stays open, and returns what arrives within a second.
pub fn send(connection: Str, text: Str) -> Text {
  write_bytes(connection, text, 1s).bytes().utf8_lossy()
}

// The next three are the acquisition's, and use connection "a". Their arguments are in the order of
// the request's own fields.

// Declares a run, and then its known lines. `sample` is the centering, the cell and the wavelength.
pub fn declare(run: Str, sample: Str, tolerance: Str, lines: [Text] = []) {
  expect send("a", "RUN {run} {sample} {tolerance}\n") == "OK RUN {run}\n"
  for i, line in lines {
    expect send("a", "LINE {run} {i + 1} {line}\n") == "OK LINE {run} {i + 1}\n"
  }
}

pub fn set_tolerance(run: Str, from: Int, tolerance: Str) {
  expect send("a", "TOLERANCE {run} {from} {tolerance}\n") == "OK TOLERANCE {run} {from}\n"
}

// Sends a whole step, and returns its report.
pub fn measure(run: Str, step: Int, celsius: Int, peaks: [Text]) -> List<Text> {
  reports_in(send("a", whole_step(run, step, celsius, peaks)))
}

// ## Wording a step, for a test that sends it in its own way

pub fn whole_step(run: Str, step: Int, celsius: Int, peaks: [Text]) -> Text {
  open_step(run, step, celsius, peaks) + "END {run} {step} {peaks.size}\n"
}

pub fn open_step(run: Str, step: Int, celsius: Int, peaks: [Text]) -> Text {
  "STEP {run} {step} {celsius}\n" + peak_requests(run, step, peaks)
}

pub fn peak_requests(run: Str, step: Int, peaks: [Text]) -> Text {
  List.filled_by(peaks.size, i => "PEAK {run} {step} {i + 1} {peaks[i]}\n").join("")
}

// ## Reading replies

// The replies' lines, without their confirmations.
pub fn reports_in(replies: Str) -> List<Text> {
  replies.lines().filter(line => not line.starts_with("OK ")).map(line => Text(line))
}

pub fn taken_in(report: [Text]) -> List<Text> { report.filter(line => line.starts_with("KNOWN")) }

pub fn edge_in(report: [Text]) -> F64 {
  line = report.first_where(each => each.starts_with("CELL")) else panic("there's no cell")
  line.words().list()[1].to_float() else panic("it's a number")
}

pub fn has_transition(report: [Text]) -> Bool { report.any(line => line.starts_with("TRANSITION")) }
