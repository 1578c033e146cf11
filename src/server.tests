// These tests play scripted clients against the event loop, to try the ways a connection can end.
import fake_net
import random
import system { FakeDisk }
import test_peers { Step, with_peers }
import server/wal
import ./protocol
import ./run
import ./wording

with fake_net, Fs, Disk, FileInfo, FileControl = FakeDisk.new()

const dial = Step { after_ms: 50, action: :dial(7000) }

// Barium titanate is cooled until 200 splits.
const requests: List<Text> = [
  "RUN bto P 4.009 1.540598 0.4\n",
  "STEP bto 1 150\n",
  "PEAK bto 1 1 22.156\n",
  "PEAK bto 1 2 38.878\n",
  "PEAK bto 1 3 45.199\n",
  "END bto 1 3\n",
  "STEP bto 2 100\n",
  "PEAK bto 2 1 38.885\n",
  "PEAK bto 2 2 44.990\n",
  "PEAK bto 2 3 45.320\n",
  "END bto 2 3\n",
]

fn run_server() {
  var runs = Runs.new()
  var log = journal.open("data", edit runs)
  listener = net.listen("127.0.0.1", 7000)
  with wal.Wal = edit log {
    tasks.cancel_when(() => serve(listener, edit runs), journal.keep_syncing)
  }
}

// Runs the acquisition client, which answers each line that it's sent by `respond`. Afterward a
// second client asks for the whole run and shuts its side down. Returns what that one is sent.
fn play(script: [Step], respond: fn(Str) -> List<Step>) -> Text {
  export = [
    Step { after_ms: 5000, action: :dial(7000) },
    test_peers.send(10, "WATCH bto 1\n"),
    Step { action: :shutdown },
  ]
  var exported = "", is_complete = false
  outcome = with_peers(
    10s,
    [],
    [
      test_peers.Client { name: "acquisition", steps: copy script },
      test_peers.Client { name: "export", steps: copy export },
    ],
    (event, received) => {
      var steps = List<Step>()
      while test_peers.read_line(edit received) is some(bytes) {
        line = bytes.utf8_lossy()
        if event.peer == "export" { exported.add("{line}\n") } else { steps.append(respond(line)) }
      }

      if event.peer == "export" and event.kind is :ended { is_complete = true }
      steps
    },
    () => run_server() catch e { panic("the server didn't start: {e}") },
  )
  expect outcome.unfinished_steps.is_empty() and is_complete
  exported
}

// The requests that are left, by the reply to STATUS.
fn remaining(status: Str) -> Text {
  done = match status.words().list() {
    ["ERR", "unknown-run"] => 0
    [_, _, _, "next", "STEP", step] => 5 * (step.to_int() else panic("no step")) - 4
    [_, _, _, "next", "PEAK", step, peak] => {
      5 * (step.to_int() else panic("no step")) - 4 + (peak.to_int() else panic("no peak"))
    }
    else => panic("that isn't a status")
  }

  requests[done..].join("")
}

const whole_run = """
  OK WATCH bto 1
  REPORT bto 1 150.00 4.008969
  ASSIGNED 1 22.15600 1 0 0 22.15585
  ASSIGNED 2 38.87800 1 1 1 38.87799
  ASSIGNED 3 45.19900 2 0 0 45.19907
  CELL 4.008969 0.000007 3
  DONE bto 1
  REPORT bto 2 100.00 4.011502
  ASSIGNED 1 38.88500 1 1 1 38.85246
  ASSIGNED 2 44.99000 2 0 0 45.16895
  ASSIGNED 3 45.32000 2 0 0 45.16895
  CELL 4.011502 0.008533 3
  SPLIT 2 0 0 2 3
  TRANSITION 100.00
  DONE bto 2
  """

test "a client that's cut off at any byte resumes, and the run comes out the same" {
  stream = requests.join("")
  script = [
    dial,
    test_peers.send(10, stream[..each(0..=requests.join("").size)]),
    Step { after_ms: 50, action: each(:close, :reset) },
    dial,
    test_peers.send(10, "STATUS bto\n"),
  ]
  exported = play(script, line => {
    is_status = line.starts_with("OK STATUS") or line == "ERR unknown-run"
    expect is_status or not line.starts_with("ERR")
    if is_status { [test_peers.send(10, remaining(line))] } else { [] }
  })

  expect exported == "{whole_run}\n"
}

test "a client may instead send the whole run again, and hang up without reading" {
  script = [
    dial,
    test_peers.send(10, requests[..each(0..requests.size)].join("")),
    dial,
    test_peers.send(10, requests.join("")),
    Step { action: :close },
  ]
  expect play(script, _ => []) == "{whole_run}\n"
}

// ## A crowd of watchers

// The ways in which a watcher can keep its connection.
type Habit = reads | stops_reading | shuts_down_unread | waits_for_the_run

fn watcher(number: Int, habit: Habit, dials_at_ms: Int = 1000) -> test_peers.Client {
  var steps: List<Step> = [Step { after_ms: dials_at_ms, action: :dial(7000) }]
  if habit is :stops_reading | :shuts_down_unread {
    steps.push(Step { action: :limit_reads(0, 1000) })
  }

  steps.push(
    test_peers.send(0, "WATCH {if habit is :waits_for_the_run { "next" } else { "bto" }} 1\n")
  )
  if habit is :shuts_down_unread { steps.push(Step { action: :shutdown }) }
  test_peers.Client { name: "watcher {number}", steps }
}

// Its reports come to a little more than a simulated socket holds.
fn long_run(last_step_peaks: Int) -> Text {
  var text = requests[0]
  for i, count in [1000, 1000, last_step_peaks] {
    text.add("STEP bto {i + 1} 25\n")
    for peak in 1..=count { text.add("PEAK bto {i + 1} {peak} 1\n") }
    text.add("END bto {i + 1} {count}\n")
  }

  text
}

// Plays the acquisition beside the watchers for that long, and returns the last line that it's
// sent.
fn last_reply_beside(
  watchers: [test_peers.Client],
  acquisition: [Step],
  duration: Duration,
) -> Text {
  var last_reply = ""
  _ = with_peers(
    duration,
    [],
    watchers + [test_peers.Client { name: "acquisition", steps: copy acquisition }],
    (event, received) => {
      if event.peer != "acquisition" { received.clear() }
      while test_peers.read_line(edit received) is some(line) { last_reply = line.utf8_lossy() }
      []
    },
    () => run_server() catch e { panic("the server didn't start: {e}") },
  )
  last_reply
}

// The acquisition sends a run before the watchers come, and reconnects once they all have.
fn check_acquisition_is_let_in(watchers: [test_peers.Client], last_step_peaks: Int) {
  acquisition = [
    dial,
    test_peers.send(0, long_run(last_step_peaks)),
    Step { after_ms: 500, action: :close },
    Step { after_ms: 5000, action: :dial(7000) },
    test_peers.send(0, "STEP bto 4 25\n"),
  ]
  expect last_reply_beside(watchers, acquisition, 6s) == "OK STEP bto 4"
}

test "however many watchers come, and whatever they do, the acquisition is let in" {
  set_time_limit(120s)
  habit = each(Habit.all)
  watchers = List.filled_by(limits.max_connections + 10, number => watcher(number, habit))
  check_acquisition_is_let_in(watchers, 1000)
}

// Each is owed 65,548 bytes, so its session is over while the end of its last report is unsent.
test "watchers that are being closed keep their places until their sockets have drained" {
  set_time_limit(120s)
  watchers = List.filled_by(limits.max_connections + 10, number => {
    watcher(number, :shuts_down_unread, dials_at_ms: if number < 400 { 1000 } else { 3000 })
  })

  check_acquisition_is_let_in(watchers, 857)
}

// The watchers have mixed habits, and come at once or over a while. The acquisition is just behind.
test "behind up to 1,500 watchers, the acquisition is answered within 2 s" {
  set_time_limit(120s)
  count = each(600, 1000, 1500)
  spread_ms = each(0, 3000)
  var rng = random.new(1)
  watchers = List.filled_by(count, number => {
    watcher(number, Habit.all[rng.below(Habit.all.size)], 1000 + rng.below(spread_ms + 1))
  })

  connects_at_ms = 1001 + spread_ms
  acquisition = [
    dial,
    test_peers.send(0, requests[..6].join("")),
    Step { after_ms: connects_at_ms - dial.after_ms, action: :dial(7000) },
    test_peers.send(0, requests[6]),
  ]
  expect last_reply_beside(watchers, acquisition, Duration.from_ms(connects_at_ms + 1900))
    == "OK STEP bto 2"
}

// ## What watchers are owed

type Crowd = Int where 1 <= it <= max_watchers
type LineCount = Int where 1 <= it <= 1000

// A step whose peaks are dealt out to some lines, so that they may be apart, in pairs or in a heap.
data Shape { peaks: run.PeakCount, lines: LineCount }
type Shapes = List<Shape> where it.size <= 3

fn runs_with(shapes: Shapes) -> Runs {
  var lines: List<Text> = ["RUN big P 60 1.54 0.02"]
  for i, shape in shapes {
    lines.push("STEP big {i + 1} 25")
    for peak in 0..shape.peaks {
      sine = 1.54 * F64(4 * (peak % shape.lines) + 1).sqrt() / (2.0 * 60.0)
      angle = 2.0 * sine.asin().to_degrees() + F64(peak / shape.lines) * 1e-5
      lines.push("PEAK big {i + 1} {peak + 1} {angle}")
    }

    lines.push("END big {i + 1} {shape.peaks}")
  }

  var runs = Runs.new()
  for line in lines {
    :add(entry) = protocol.parse(line) else panic("it's an entry")
    runs.add(entry)
  }

  runs
}

// What a watcher may send that adds nothing to a run.
type Chatter = status | repeated_end | repeated_run | conflict | invalid | blank | watch_again
type Repeats = Int where 1 <= it <= 1000
type Chat = List<(Chatter, Repeats)> where it.size <= 3

// Returns some requests, and their replies. One that's answered with reports is sent only a little.
fn exchange(runs: Runs, chatter: Chatter, times: Repeats) -> (Text, Text) {
  big = runs.get("big") catch _ { panic("it has been declared") }
  last = big.ended.size
  (request, reply): (Text, Text) = match chatter {
    :repeated_end if last > 0 => (
      "END big {last} {big.ended[last - 1].sent().peaks.size}\n",
      "OK END big {last}\n{wording.report_lines("big", big, last)}",
    )
    :repeated_end => ("END big 1 0\n", "ERR out-of-order\n")
    :status => ("STATUS big\n", "OK STATUS big next STEP {last + 1}\n")
    :repeated_run => ("RUN big P 60 1.54 0.02\n", "OK RUN big\n")
    :conflict => ("RUN big I 60 1.54 0.02\n", "ERR conflict\n")
    :invalid => ("STATUS ?\n", "ERR invalid name\n")
    :blank => ("\n", "")
    :watch_again => ("WATCH big 1\n", watched(big))
  }

  count = if reply.contains("REPORT") { min(times, 2) } else { times }
  (request.repeat(count), reply.repeat(count))
}

fn watched(big: run.Run) -> Text {
  "OK WATCH big 1\n"
    + List.filled_by(big.ended.size, i => wording.report_lines("big", big, i + 1)).join("")
}

// The acquisition waits while this text is worded, and its runs share the memory that holds it.
// The last watcher reads it all, and the others just enough to get to their chat.
fn check_watchers(crowd: Crowd, shapes: Shapes, chat: Chat = []) {
  var runs = runs_with(shapes), server = Server {}
  var sent = "WATCH big 1\n", expected = watched(runs.get("big"))
  caught_up_size = if chat.is_empty() { 0 } else { expected.size }
  for (chatter, times) in chat {
    (more, replies) = exchange(runs, chatter, times)
    sent.add(more)
    expected.add(replies)
  }

  for id in 0..crowd {
    var client = Client {}
    client.session.receive(sent)
    server.clients[id] = client
  }

  var heard = ""
  loop {
    server.work(edit runs)
    expect server.clients.map((_, client) => client.session.output.size).sum() <= 4 << 20

    edit reader = server.clients.get(crowd - 1) else panic("it has been added")
    if reader.session.output == "" and not reader.session.has_work(runs) { break }
    heard.add(reader.session.output)
    reader.session.mark_sent()
    if heard.size < caught_up_size {
      for _, edit client in server.clients { client.session.mark_sent() }
    }
  }

  expect heard == expected
}

test "watchers are owed little at a time however many they are, and one that reads gets it all" (
  crowd: Crowd,
  shapes: Shapes,
) {
  check_watchers(crowd, shapes)
}

test "the most watchers are owed little of the largest steps" {
  check_watchers(max_watchers, List.filled(2, Shape { peaks: 1000, lines: each(1, 500, 1000) }))
}

test "watchers are owed little whatever else they send, and get every reply in order" (
  crowd: Crowd,
  shape: Shape,
  chat: Chat,
) {
  check_watchers(crowd, [shape], chat)
}

test "the most watchers are owed little of any kind of reply" {
  check_watchers(max_watchers, [Shape { peaks: 300, lines: 300 }], [(each(Chatter.all), 1000)])
}
