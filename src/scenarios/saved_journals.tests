// Journals that earlier builds saved. A restart works the reports out again, so these tests fail if
// the journal's form or the analysis changes. That would alter runs that users already have, so
// don't make src/golden/ afresh to get them to pass. Its README.md says what's in it.
import server/scenarios { read_file_bytes, run_command, start, write_file }
import ./helpers {
  listen_address, measure, reports_in, restart, send, taken_in, with_saved_journal,
}

with scenarios

const saved_files = embed "../golden/data/"
const saved_requests: Str = embed "../golden/requests.txt"
const saved_replies: Str = embed "../golden/replies.txt"

// Asks for the reports and the status of each run in the saved journal.
fn export_saved_runs(connection: Str) -> Text {
  var requests = ""
  for line in saved_requests.lines() {
    if line.words().list() is ["RUN", name, ..] { requests.add("WATCH {name} 1\nSTATUS {name}\n") }
  }

  send(connection, requests)
}

test "an earlier build's journal gives the very reports that it gave then" {
  with_saved_journal(saved_files, () => {
    start([])
    expect export_saved_runs("a").lines() == saved_replies.lines()
  })
}

test "an earlier build's runs have all that was sent, and can be carried on" {
  with_saved_journal(saved_files, () => {
    start([])
    expect not send("a", saved_requests).contains("ERR")
    expect export_saved_runs("b").lines() == saved_replies.lines()

    ending = reports_in(send("a", "PEAK si 5 3 55.91\nEND si 5 3\n"))
    expect ending.has("CELL 5.449862 0.000099 3")
    restart(after: :power_loss)
    expect reports_in(send("c", "WATCH si 5\n")) == ending
  })
}

const garnet_files = embed "../golden/garnet/data/"
const garnet_replies: Str = embed "../golden/garnet/replies.txt"

test "a wrong cell that an earlier build reported stays as it was" {
  with_saved_journal(garnet_files, () => {
    start([])
    expect send("a", "WATCH g 1\nSTATUS g\n") == garnet_replies
    expect reports_in(send("b", "END g 1 86\n")) == reports_in(garnet_replies)
    expect reports_in(garnet_replies).has("CELL 11.994500 0.001766 35")
  })
}

test "a step that an earlier build left open gets its moved cell, and keeps it" {
  with_saved_journal(garnet_files, () => {
    start([])
    second = reports_in(send("a", "END g 2 86\n"))
    expect second.has("CELL 12.070000 0.000000 86")
    restart()
    expect reports_in(send("b", "WATCH g 1\n")) == reports_in(garnet_replies) + second
    expect reports_in(send("c", "END g 2 86\n")) == second
  })
}

const moved_files = embed "../golden/moved/data/"
const moved_replies: Str = embed "../golden/moved/replies.txt"

test "the moved cells that an earlier build found stay as they were" {
  with_saved_journal(moved_files, () => {
    start([])
    expect send("a", "WATCH c 1\nSTATUS c\nWATCH g 1\nSTATUS g\n") == moved_replies
  })
}

const tied_files = embed "../golden/tied/data/"
const tied_replies: Str = embed "../golden/tied/replies.txt"

test "a cell that an earlier build took from a tie stays, though another is nearer" {
  with_saved_journal(tied_files, () => {
    start([])
    expect send("a", "WATCH r 1\nSTATUS r\n") == tied_replies
    expect reports_in(send("b", "END r 1 8\n")) == reports_in(tied_replies)
    expect reports_in(tied_replies).has("CELL 24.040956 0.000190 8")
  })
}

const known_files = embed "../golden/known/data/"
const known_replies: Str = embed "../golden/known/replies.txt"

test "the peaks that an earlier build set aside or corrected stay as they were" {
  with_saved_journal(known_files, () => {
    start([])
    expect send("a", "WATCH h 1\nSTATUS h\nWATCH s 1\nSTATUS s\n") == known_replies
  })
}

test "a line that's declared in an earlier build's run only changes the step that was left open" {
  with_saved_journal(saved_files, () => {
    start([])
    expect send("a", "LINE si 1 holder 3.1356 0 1\n") == "OK LINE si 1\n"
    restart()
    expect export_saved_runs("b").lines() == saved_replies.lines()
    expect taken_in(reports_in(send("c", "END si 5 2\n"))).size == 1
  })
}

const ramp_files = embed "../golden/ramp/data/"
const ramp_replies: Str = embed "../golden/ramp/replies.txt"

test "the tolerances that an earlier build used or planned stay as they were" {
  with_saved_journal(ramp_files, () => {
    start([])
    expect send("a", "WATCH r 1\nSTATUS r\n") == ramp_replies
    expect measure("r", 7, 100, [])[1] == "TOLERANCE 0.40000"
  })
}

test "a tolerance that's set in an earlier build's run only changes the step that was left open" {
  with_saved_journal(saved_files, () => {
    start([])
    expect send("a", "TOLERANCE si 4 5\nTOLERANCE si 5 5\n") == "ERR conflict\nOK TOLERANCE si 5\n"
    restart()
    expect export_saved_runs("b").lines() == saved_replies.lines()
    expect reports_in(send("c", "END si 5 2\n"))[1] == "TOLERANCE 5.00000"
  })
}

test "the server won't start on a journal that's damaged or cut short" {
  with_saved_journal(saved_files, () => {
    var journal = read_file_bytes("data/journal.0") else panic("it has just been written")
    if each(true, false) { journal[1000] ^= 1 } else { journal.truncate(1000) }
    write_file("data/journal.0", journal)
    expect run_command("--listen {listen_address}").exit_code == 4
    expect read_file_bytes("data/journal.0") == journal
  })
}
