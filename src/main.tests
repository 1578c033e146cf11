// These tests run the real main on a simulated network, disk and clock.
import runtime
import server/scenarios {
  checkpoint, close, kill, power_loss, read_file_bytes, run_command, send_sigterm, set_disk_fault,
  start, wait, write_bytes, write_file,
}

with scenarios

const declare_silicon = "RUN si F 5.431 1.540598 0.1\n"

fn with_server(scenario: fn()) {
  scenarios.run(main, settings: ["--listen", "127.0.0.1:8090"], scenario)
}

// Sends text on the named connection, which stays open, and returns what arrives within a second.
fn send(connection: Str, text: Str) -> Text {
  write_bytes(connection, text, 1s).bytes().utf8_lossy()
}

test "a run can be declared again, but only in the same way" {
  with_server(() => {
    expect send("a", declare_silicon) == "OK RUN si\n"
    expect send("b", "RUN si F 5.4310 1.5405980001 1e-1\r\n") == "OK RUN si\n"
    expect send("b", "RUN si P 5.431 1.540598 0.1\n") == "ERR conflict\n"
  })
}

test "a request may arrive in pieces, or with others" {
  with_server(() => {
    expect send("a", "\nRUN si F 5.4") == ""
    expect send("a", "31 1.540598 0.1\nRUN w X 3.165 1.54 0.1\nRUN w I 3.165 1.54 0.1\n")
      == "OK RUN si\nERR invalid centering\nOK RUN w\n"
  })
}

test "another protocol is shown out before it can say anything" {
  with_server(() => {
    reply = write_bytes("page", "POST / HTTP/1.1\r\n\r\n{declare_silicon}", 1s)
    expect reply.bytes() == "ERR syntax\n" and reply.is_closed()
    expect send("a", "RUN si P 4 1 0.1\n") == "OK RUN si\n"
  })
}

test "a line that's too long closes the connection" {
  with_server(() => {
    reply = write_bytes("a", "{"x".repeat(513)}{each("", "\n")}", 1s)
    expect reply.bytes() == "ERR too-long\n" and reply.is_closed()
  })
}

test "a shutdown doesn't wait long for an idle client" {
  with_server(() => {
    expect send("a", declare_silicon) == "OK RUN si\n"
    since = checkpoint()
    send_sigterm()
    expect since.exit_codes() == [0] and checkpoint().at - since.at < 3000
  })
}

test "a client that lost its connection finds out where to resume" {
  with_server(() => {
    expect send("a", "STATUS si\nSTEP si 1 25\n") == "ERR unknown-run\nERR unknown-run\n"
    expect send("a", "{declare_silicon}STATUS si\n") == "OK RUN si\nOK STATUS si next STEP 1\n"

    // The second peak is cut off inside its number.
    expect send("a", "STEP si 1 25\nPEAK si 1 1 28.442\nPEAK si 1 2 47.")
      == "OK STEP si 1\nOK PEAK si 1 1\n"
    close("a")
    expect send("a", "STATUS si\nEND si 1 2\n") == "OK STATUS si next PEAK 1 2\nERR out-of-order\n"
    expect send("a", "PEAK si 1 2 47.303\nEND si 1 2\n")
      .starts_with("OK PEAK si 1 2\nOK END si 1\n")
    expect send("a", "STATUS si\n") == "OK STATUS si next STEP 2\n"
  })
}

test "of the clients that send different peaks for one place, just one is confirmed" {
  with_server(() => {
    _ = send("a", "{declare_silicon}STEP si 1 25\n")
    replies =
      simulate(only: [], () => tasks.map_index(3, i => send("{i}", "PEAK si 1 1 28.4{i}\n")))
    expect replies.sorted() == ["ERR conflict\n", "ERR conflict\n", "OK PEAK si 1 1\n"]
  })
}

test "a restart rebuilds the run, even in the middle of a step" {
  with_server(() => {
    _ = send("a", "{declare_silicon}STEP si 1 25\nEND si 1 0\nSTEP si 2 50\nPEAK si 2 1 28.44\n")
    match each(0..3) {
      0 => send_sigterm()
      1 => kill()
      else => power_loss()
    }

    start([])
    expect send("b", "STATUS si\nPEAK si 2 1 28.45\nPEAK si 2 1 28.44\n")
      == "OK STATUS si next PEAK 2 2\nERR conflict\nOK PEAK si 2 1\n"
  })
}

test "whatever fails, a confirmed peak is kept" {
  with_server(() => {
    _ = send("setup", "{declare_silicon}STEP si 1 25\n")
    confirmed = simulate(() => {
      replies = [1, 2].map(n => send("a{n}", "PEAK si 1 {n} {n}0\n"))
      replies.count(reply => reply.starts_with("OK"))
    })

    power_loss()
    start([])
    for n in 1..=confirmed { expect send("b", "PEAK si 1 {n} 99\n") == "ERR conflict\n" }
    expect send("c", "PEAK si 1 1 10\nPEAK si 1 2 20\nSTATUS si\n")
      == "OK PEAK si 1 1\nOK PEAK si 1 2\nOK STATUS si next PEAK 1 3\n"
  })
}

test "a full disk refuses new entries, and still answers questions" {
  with_server(() => {
    _ = send("a", declare_silicon)
    set_disk_fault(:full)
    expect send("a", "STEP si 1 25\nSTATUS si\n") == "ERR full\nOK STATUS si next STEP 1\n"
    set_disk_fault(:ok)
    wait(5s)
    expect send("a", "STEP si 1 25\n") == "OK STEP si 1\n"
  })
}

test "full memory refuses every new entry without saving it, and still answers the rest" {
  with_server(() => {
    _ = send("a", "{declare_silicon}{step(1, 25, [])}STEP si 2 50\nPEAK si 2 1 28.44\n")
    _ = send("a", "RUN w I 3.165 1.54 0.1\n")
    runtime.simulate_memory_shortage(true)
    news = "RUN bto P 4 1.54 0.4\nSTEP w 1 25\nPEAK si 2 2 47.3\nEND si 2 1\n"
    expect send("a", news) == "ERR full\n".repeat(4)
    expect send("a", "PEAK si 2 1 28.44\nWATCH si 1\n")
      == "OK PEAK si 2 1\nOK WATCH si 1\nREPORT si 1 25.00 5.431000\nNOCELL 0\nDONE si 1\n"

    runtime.simulate_memory_shortage(false)
    if each(false, true) {
      kill()
      start([])
    }

    expect send("b", "STATUS bto\nSTATUS w\nSTATUS si\n")
      == "ERR unknown-run\nOK STATUS w next STEP 1\nOK STATUS si next PEAK 2 2\n"
    expect send("b", "PEAK si 2 2 47.3\n") == "OK PEAK si 2 2\n"
  })
}

test "nobody hears of an entry that the disk couldn't sync" {
  with_server(() => {
    _ = send("a", declare_silicon)
    set_disk_fault(:error)
    reply = write_bytes("a", "STEP si 1 25\n", 5s)
    expect reply.bytes() == "ERR down\n" and reply.is_closed()
    expect send("b", "STATUS si\n") == "ERR down\n"

    set_disk_fault(:ok)
    wait(5s)
    expect send("c", "STEP si 1 25\n") == "OK STEP si 1\n"
  })
}

test "a shutdown confirms what it was saving" {
  with_server(() => {
    set_disk_fault(:slow(2s))
    expect send("a", declare_silicon) == ""
    send_sigterm()
    expect send("a", "") == "OK RUN si\n"
  })
}

// The requests for a whole step.
fn step(number: Int, temperature: Int, peaks: [Str], name: Str = "si") -> Text {
  var text = "STEP {name} {number} {temperature}\n"
  for i, angle in peaks { text.add("PEAK {name} {number} {i + 1} {angle}\n") }
  text + "END {name} {number} {peaks.size}\n"
}

// The replies without their confirmations.
fn reports_in(replies: Str) -> List<Text> {
  replies.lines().filter(line => not line.starts_with("OK ")).map(line => Text(line))
}

test "the end of a step is answered with its report, and with the same one if it's sent again" {
  with_server(() => {
    replies = send("a", declare_silicon + step(1, 25, ["47.30", "28.44", "35.00"]))
    expect reports_in(replies) == [
      "REPORT si 1 25.00 5.431000",
      "ASSIGNED 1 47.30000 2 2 0 47.30223",
      "ASSIGNED 2 28.44000 1 1 1 28.44206",
      "UNASSIGNED 3 35.00000",
      "NOCELL 2",
      "DONE si 1",
    ]
    expect reports_in(send("b", "END si 1 3\n")) == reports_in(replies)
  })
}

test "the cell is followed as it grows, past a step with no peaks and a restart" {
  with_server(() => {
    first = send("a", declare_silicon + step(1, 25, ["28.405", "47.238", "56.044"]))
    expect reports_in(first).has("CELL 5.437937 0.000013 3")
    expect reports_in(send("a", step(2, 50, []))).has("NOCELL 0")
    kill()
    start([])

    // All but the first of these are out of the declared cell's reach.
    third = send("b", step(3, 75, ["28.357", "47.157", "55.946"]))
    expect reports_in(third).has("CELL 5.446741 0.000063 3")
  })
}

test "a transition is flagged at the temperature where a line splits, and not before or after" {
  with_server(() => {
    cubic: List<Str> = ["28.44", "47.30", "56.12"]
    expect not send("a", declare_silicon + step(1, 25, cubic)).contains("TRANSITION")
    expect reports_in(send("a", step(2, 50, ["28.44", "47.25", "56.12", "47.35"]))).last_items(3)
      == ["SPLIT 2 2 0 2 4", "TRANSITION 50.00", "DONE si 2"]
    expect not send("a", step(3, 75, cubic)).contains("TRANSITION")
  })
}

test "a step is logged when it ends, and not again for a repeat or a restart" {
  with_server(() => {
    since = checkpoint()
    requests = declare_silicon + step(1, 25, ["28.44", "35", "47.25", "47.35"])
    _ = send("a", requests + requests)
    kill()
    start([])
    about_step = ` run="si" step=1 celsius=25.00`
    expect since.log_lines()
        .filter_map(line => line.strip_suffix(about_step).map(rest => Text(rest)))
      == [
        "info: peak assigned angle=28.44000 hkl=1,1,1 predicted=28.44067",
        "info: peak unassigned angle=35.00000",
        "info: peak assigned angle=47.25000 hkl=2,2,0 predicted=47.29982",
        "info: peak assigned angle=47.35000 hkl=2,2,0 predicted=47.29982",
        "info: cell refined edge=5.431261 error=0.003542 peaks=3",
        "warn: likely transition split_lines=[8]",
      ]
  })
}

test "README.md's example gives the report that it shows" {
  with_server(() => {
    _ = send("a", "RUN bto P 4.009 1.540598 0.4\n")
    expect reports_in(send("a", step(1, 100, ["38.885", "44.990", "45.320"], name: "bto"))) == [
      "REPORT bto 1 100.00 4.011502",
      "ASSIGNED 1 38.88500 1 1 1 38.85246",
      "ASSIGNED 2 44.99000 2 0 0 45.16895",
      "ASSIGNED 3 45.32000 2 0 0 45.16895",
      "CELL 4.011502 0.008533 3",
      "SPLIT 2 0 0 2 3",
      "TRANSITION 100.00",
      "DONE bto 1",
    ]
  })
}
