// What's kept and what's refused when the server stops, or its disk or its memory fails it.
import runtime
import server/scenarios { checkpoint, send_sigterm, set_disk_fault, wait, write_bytes }
import ./helpers { Stop, declare, measure, open_step, restart, send, with_server }
import ./samples { silicon }

with scenarios

test "a restart rebuilds the run, even in the middle of a step" {
  with_server(() => {
    declare("si", silicon, "0.1")
    _ = send("a", "STEP si 1 25\nEND si 1 0\nSTEP si 2 50\nPEAK si 2 1 28.44\n")
    restart(after: each(Stop.all))
    expect send("b", "STATUS si\nPEAK si 2 1 28.45\nPEAK si 2 1 28.44\n")
      == "OK STATUS si next PEAK 2 2\nERR conflict\nOK PEAK si 2 1\n"
  })
}

test "whatever fails, a confirmed peak is kept" {
  with_server(() => {
    declare("si", silicon, "0.1")
    _ = send("a", "STEP si 1 25\n")
    confirmed = simulate(() => {
      replies = [1, 2].map(n => send("a{n}", "PEAK si 1 {n} {n}0\n"))
      replies.count(reply => reply.starts_with("OK"))
    })

    restart(after: :power_loss)
    for n in 1..=confirmed { expect send("b", "PEAK si 1 {n} 99\n") == "ERR conflict\n" }
    expect send("c", "PEAK si 1 1 10\nPEAK si 1 2 20\nSTATUS si\n")
      == "OK PEAK si 1 1\nOK PEAK si 1 2\nOK STATUS si next PEAK 1 3\n"
  })
}

test "a full disk refuses new entries, and still answers questions" {
  with_server(() => {
    declare("si", silicon, "0.1")
    set_disk_fault(:full)
    expect send("a", "STEP si 1 25\nSTATUS si\n") == "ERR full\nOK STATUS si next STEP 1\n"
    set_disk_fault(:ok)
    wait(5s)
    expect send("a", "STEP si 1 25\n") == "OK STEP si 1\n"
  })
}

test "full memory refuses every new entry without saving it, and still answers the rest" {
  with_server(() => {
    declare("si", silicon, "0.1")
    _ = measure("si", 1, 25, [])
    _ = send("a", open_step("si", 2, 50, ["28.44"]))
    declare("w", "I 3.165 1.54", "0.1")
    runtime.simulate_memory_shortage(true)
    news = "RUN bto P 4 1.54 0.4\nSTEP w 1 25\nPEAK si 2 2 47.3\nEND si 2 1\n"
    expect send("a", news) == "ERR full\n".repeat(4)
    expect send("a", "PEAK si 2 1 28.44\nWATCH si 1\n")
      == "OK PEAK si 2 1\nOK WATCH si 1\nREPORT si 1 25.00 5.431000\nNOCELL 0\nDONE si 1\n"

    runtime.simulate_memory_shortage(false)
    if each(false, true) { restart() }

    expect send("b", "STATUS bto\nSTATUS w\nSTATUS si\n")
      == "ERR unknown-run\nOK STATUS w next STEP 1\nOK STATUS si next PEAK 2 2\n"
    expect send("b", "PEAK si 2 2 47.3\n") == "OK PEAK si 2 2\n"
  })
}

test "nobody hears of an entry that the disk couldn't sync" {
  with_server(() => {
    declare("si", silicon, "0.1")
    set_disk_fault(:error)
    reply = write_bytes("a", "STEP si 1 25\n", 5s)
    expect reply.bytes() == "ERR down\n" and reply.is_closed()
    expect send("b", "STATUS si\n") == "ERR down\n"

    set_disk_fault(:ok)
    wait(5s)
    expect send("c", "STEP si 1 25\n") == "OK STEP si 1\n"
  })
}

test "a shutdown confirms what it was saving" {
  with_server(() => {
    set_disk_fault(:slow(2s))
    expect send("a", "RUN si {silicon} 0.1\n") == ""
    send_sigterm()
    expect send("a", "") == "OK RUN si\n"
  })
}

test "a shutdown doesn't wait long for an idle client" {
  with_server(() => {
    declare("si", silicon, "0.1")
    since = checkpoint()
    send_sigterm()
    expect since.exit_codes() == [0] and checkpoint().at - since.at < 3000
  })
}
