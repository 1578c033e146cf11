// How requests are read, repeated and refused.
import tasks
import server/scenarios { close, write_bytes }
import ./helpers { declare, open_step, send, with_server }
import ./samples { ceria, silicon }

with scenarios

test "a run can be declared again, but only in the same way" {
  with_server(() => {
    declare("si", silicon, "0.1")
    expect send("b", "RUN si F 5.4310 1.5405980001 1e-1\r\n") == "OK RUN si\n"
    expect send("b", "RUN si P 5.431 1.540598 0.1\n") == "ERR conflict\n"
  })
}

test "a request may arrive in pieces, or with others" {
  with_server(() => {
    expect send("a", "\nRUN si F 5.4") == ""
    expect send("a", "31 1.540598 0.1\nRUN w X 3.165 1.54 0.1\nRUN w I 3.165 1.54 0.1\n")
      == "OK RUN si\nERR invalid centering\nOK RUN w\n"
  })
}

test "another protocol is shown out before it can say anything" {
  with_server(() => {
    reply = write_bytes("page", "POST / HTTP/1.1\r\n\r\nRUN si {silicon} 0.1\n", 1s)
    expect reply.bytes() == "ERR syntax\n" and reply.is_closed()
    expect send("a", "RUN si P 4 1 0.1\n") == "OK RUN si\n"
  })
}

test "a line that's too long closes the connection" {
  with_server(() => {
    reply = write_bytes("a", "{"x".repeat(513)}{each("", "\n")}", 1s)
    expect reply.bytes() == "ERR too-long\n" and reply.is_closed()
  })
}

test "a request may be 512 bytes long, and no longer" {
  with_server(() => {
    declare("r", ceria, "0.3")
    expect send("a", "{"STATUS r".pad_end(512)}\n") == "OK STATUS r next STEP 1\n"
    reply = write_bytes("a", "{"STATUS r".pad_end(513)}\n", 1s)
    expect reply.bytes() == "ERR too-long\n" and reply.is_closed()
  })
}

test "a step may have 1,000 peaks, and no more" {
  with_server(() => {
    declare("r", ceria, "0.3")
    _ = send("a", open_step("r", 1, 25, List.filled_by(1000, _ => Text("10"))))
    expect send("a", "STATUS r\nPEAK r 1 1001 10\n")
      == "OK STATUS r next PEAK 1 1001\nERR invalid peak\n"
    peak_lines = List.filled_by(1000, i => "UNASSIGNED {i + 1} 10.00000\n").join("")
    expect send("a", "END r 1 1000\n")
      == "OK END r 1\nREPORT r 1 25.00 5.411600\n{peak_lines}NOCELL 0\nDONE r 1\n"
  })
}

test "of several bad fields, one is named" {
  with_server(() => {
    expect send("a", "RUN a/b X 0 0 0\n") == "ERR invalid name\n"
    expect send("a", "RUN x X 0 0 0\n") == "ERR invalid centering\n"
    expect send("a", "RUN x F 0 0 0\n") == "ERR invalid wavelength\n"
    expect send("a", "STEP a/b 0 25\n") == "ERR invalid step\n"
  })
}

test "a client that lost its connection finds out where to resume" {
  with_server(() => {
    expect send("a", "STATUS si\nSTEP si 1 25\n") == "ERR unknown-run\nERR unknown-run\n"
    expect send("a", "RUN si {silicon} 0.1\nSTATUS si\n") == "OK RUN si\nOK STATUS si next STEP 1\n"

    // The second peak is cut off inside its number.
    expect send("a", "STEP si 1 25\nPEAK si 1 1 28.442\nPEAK si 1 2 47.")
      == "OK STEP si 1\nOK PEAK si 1 1\n"
    close("a")
    expect send("a", "STATUS si\nEND si 1 2\n") == "OK STATUS si next PEAK 1 2\nERR out-of-order\n"
    expect send("a", "PEAK si 1 2 47.303\nEND si 1 2\n")
      .starts_with("OK PEAK si 1 2\nOK END si 1\n")
    expect send("a", "STATUS si\n") == "OK STATUS si next STEP 2\n"
  })
}

test "of the clients that send different peaks for one place, just one is confirmed" {
  with_server(() => {
    declare("si", silicon, "0.1")
    _ = send("a", "STEP si 1 25\n")
    replies =
      simulate(only: [], () => tasks.map_index(3, i => send("{i}", "PEAK si 1 1 28.4{i}\n")))
    expect replies.sorted() == ["ERR conflict\n", "ERR conflict\n", "OK PEAK si 1 1\n"]
  })
}
