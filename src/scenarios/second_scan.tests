// A step that's measured again while it's still open.
import random
import server/scenarios
import ../reading { read_report }
import ./helpers {
  declare, measure, open_step, peak_requests, reports_in, restart, send, set_tolerance, whole_step,
  with_server,
}
import ./samples { ceria, silicon }

with scenarios

// Ceria at 25 °C and at 300 °C.
const cold_scan: List<Text> = ["28.546", "33.08", "47.482", "56.341"]
const hot_scan: List<Text> = ["28.447", "32.965", "47.311", "56.133", "58.868", "69.144"]

// Leaves step 1 of r open, with three peaks of the cold scan.
fn begin_cold_scan() {
  declare("r", ceria, "0.3")
  expect not send("a", open_step("r", 1, 25, cold_scan[..3])).contains("ERR")
}

test "a second scan can't add to the open step or end it, until the saved STEP is repeated" {
  with_server(() => {
    begin_cold_scan()
    expect send("watcher", "WATCH r 1\n") == "OK WATCH r 1\n"
    expect send("a", whole_step("r", 1, 300, hot_scan)) == "ERR conflict\n".repeat(8)
    expect send("watcher", "") == ""
    expect send("a", "STATUS r\nEND r 1 3\n") == "OK STATUS r next PEAK 1 4\nERR conflict\n"

    expect send("a", "STEP r 1 25\n") == "OK STEP r 1\n"
    expect reports_in(send("a", "END r 1 3\n")).has("CELL 5.411617 0.000010 3")
    expect measure("r", 2, 300, hot_scan).has("CELL 5.429991 0.000016 6")
  })
}

test "a peak that disagrees stops just its own connection, and just for that step" {
  with_server(() => {
    begin_cold_scan()
    expect send("a", whole_step("r", 1, 25, hot_scan))
      == "OK STEP r 1\n{"ERR conflict\n".repeat(7)}"
    expect send("a", "PEAK r 1 1 28.546\nPEAK r 1 4 56.341\n") == "OK PEAK r 1 1\nERR conflict\n"
    declare("other", ceria, "0.3")
    expect measure("other", 1, 25, hot_scan).has("CELL 5.429991 0.000016 6")

    expect send("b", "PEAK r 1 4 56.341\n") == "OK PEAK r 1 4\n"
    ending = send("b", "END r 1 4\n")
    expect reports_in(ending).has("CELL 5.411603 0.000011 4")
    expect send("a", "END r 1 4\n") == ending
  })
}

test "neither a resend nor a conflict with a step that has ended stops the open one" {
  with_server(() => {
    begin_cold_scan()
    replies = send("a", whole_step("r", 1, 25, cold_scan))
    expect not replies.contains("ERR") and reports_in(replies).has("CELL 5.411603 0.000011 4")

    expect send("a", "STEP r 2 300\nPEAK r 1 1 28.447\n") == "OK STEP r 2\nERR conflict\n"
    rest = peak_requests("r", 2, hot_scan) + "END r 2 6\n"
    expect reports_in(send("a", rest)).has("CELL 5.429991 0.000016 6")
  })
}

test "a stopped connection may still send the run's other requests, and a restart frees the step" {
  with_server(() => {
    begin_cold_scan()
    expect send("a", "STEP r 1 300\n") == "ERR conflict\n"
    set_tolerance("r", 1, "0.1")
    expect send("a", "LINE r 1 holder 1.2392 8 0.05\n") == "OK LINE r 1\n"
    expect send("a", "STEP r 2 300\nEND r 1 3\n") == "ERR out-of-order\nERR conflict\n"

    restart()
    replies = send("a", "END r 1 3\n")
    expect replies.starts_with("OK END r 1\n")
    report = reports_in(replies)
    expect report.has("TOLERANCE 0.10000") and report.has("CELL 5.411617 0.000010 3")
  })
}

// ## Drawn scans and requests

// A scan that's sent whole and without waiting, though its END may never come. There's little to
// choose from, so that two scans often agree in part.
type Level = Int where 1 <= it <= 2
type Levels = List<Level> where it.size <= 4
data Attempt { client: Level, temperature: Level, peaks: Levels, is_ended: Bool }

test "whatever scans are sent for a step, the one that ends it is the one that's reported" (
  attempts: [Attempt; 4],
) {
  with_server(() => {
    declare("si", silicon, "0.1")
    for attempt in attempts {
      angles = attempt.peaks.map(level => "{level}.00000")
      requests = if attempt.is_ended {
        whole_step("si", 1, attempt.temperature, angles)
      } else {
        open_step("si", 1, attempt.temperature, angles)
      }

      replies = send("{attempt.client}", requests)
      if replies.cut_text("OK END si 1\n").1 is some(report) {
        printed = read_report(report, "si", 1)
        expect "{printed.temperature}" == "{attempt.temperature}.00"
        expect printed.peaks.map(peak => "{peak.angle}") == angles
        return
      }
    }
  })
}

// A run as README.md describes it. Each step is its temperature and then its peaks.
data PlainRun { steps: List<List<Int>> = [], ended: Int = 0, told: Set<(Int, Int)> = Set() }

type Verb = begin | peak | end

// For STEP, `place` is 0. For PEAK it's the peak's number, and for END the count.
data Asking { client: Int, verb: Verb, step: Int, place: Int, value: Int }

// Returns the reply's first two words. `told` has the clients and steps that have had a conflict.
fn PlainRun.answer(edit self, asking: Asking) -> Str {
  Asking { client, verb, step: number, place, value } = asking
  if verb is :begin and number == @ended + 1 and @steps.size == @ended { @steps.push([]) }
  edit saved = @steps.get(number - 1) else return "ERR out-of-order"
  is_open = number > @ended
  is_barred = is_open and @told.has((client, number))
  if verb is :end {
    if is_barred { return "ERR conflict" }
    if is_open and place >= saved.size { return "ERR out-of-order" }
    if place != saved.size - 1 { return "ERR conflict" }
    @ended = max(@ended, number)
    return "OK END"
  }

  if place >= saved.size {
    if is_barred or not is_open { return "ERR conflict" }
    if place > saved.size { return "ERR out-of-order" }
    saved.push(value)
  }

  if saved[place] != value {
    @told.add((client, number))
    return "ERR conflict"
  }

  if verb is :peak { return "OK PEAK" }
  @told.swap_remove((client, number))
  "OK STEP"
}

test "two clients that send anything to two runs are answered as a plain model says" (seed: u64) {
  with_server(() => {
    var rng = random.new(seed), models = List.filled(2, PlainRun {})
    for name in 0..2 { declare("{name}", ceria, "0.2") }
    for _ in 0..120 {
      name = rng.below(2)
      verb = Verb.all[rng.below(3)]
      asking = Asking {
        client: rng.below(2),
        verb,
        step: max(models[name].ended + [0, 1, 1, 1, 1, 2][rng.below(6)], 1),
        place: if verb is :begin { 0 } else { 1 + rng.below(3) },
        value: 1 + rng.below(2),
      }

      request = match verb {
        :begin => "STEP {name} {asking.step} {asking.value}\n"
        :peak => "PEAK {name} {asking.step} {asking.place} {asking.value}\n"
        :end => "END {name} {asking.step} {asking.place}\n"
      }

      // A malformed request neither starts a conflict nor settles one.
      if rng.below(10) == 0 {
        expect send("{asking.client}", request.replace("\n", "x\n")).starts_with("ERR invalid")
      } else {
        expect send("{asking.client}", request).starts_with(models[name].answer(asking))
      }
    }
  })
}
