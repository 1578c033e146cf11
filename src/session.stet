// One client's conversation: the bytes that it has sent, and the text that it's owed. Nothing here
// waits or touches a socket.
import ./disputes { Disputes }
import ./inbox { Inbox, TooLong }
import ./journal
import ./protocol { Request }
import ./run { Refusal, Run }
import ./runs { Runs }
import ./step_log
import ./wording { ReportCursor }

// Once a client is owed this much, its requests and watched reports wait, so one that doesn't read
// costs little. Only `write_end_report` goes on past it.
const output_batch_size = 64 << 10

// What the server can spare for a watcher in one round, given how many others there are.
pub data Allowance {
  may_watch: Bool,  // If not, a request to watch ends the session.
  share: Int,       // It stops once its output and the requests that it has read come to this.
}

pub type Session {
  input: Inbox = Inbox.new(),
  has_input_ended: Bool = false,
  is_dismissed: Bool = false,
  end_report: ReportCursor? = none,  // What's left of the report that answers an `END`.
  // A watcher only keeps its place, so it can fall any way behind without a queue growing.
  watched_report: ReportCursor? = none,
  disputes: Disputes = Disputes.new(),
  pub readonly is_watcher: Bool = false,  // It has asked to watch, if only a run that's to come.
  pub readonly output: Text = "",
}

pub fn Session.new() -> Session { Session {} }

pub fn Session.receive(edit self, bytes: [u8]) {
  if not @is_dismissed { @input.add(bytes) }
}

// A last line with no newline is never answered, since it may have been cut off inside a number.
pub fn Session.end_input(edit self) { @has_input_ended = true }

// This frees the text too, so that an idle client holds nothing.
pub fn Session.mark_sent(edit self) { @output = "" }

// Takes back the output, which may show entries that a crash would lose, and ends the session.
pub fn Session.withdraw_output(edit self) {
  @output.clear()
  @dismiss(journal.Unsaved.disk_failure.word)
}

// Whether `work` has anything left to do.
pub fn Session.has_work(self, runs: Runs) -> Bool {
  @input.has_unread()
    or @end_report is not none
    or (@watched_report is some(report) and is_ready(report, run_of(report, runs)))
}

// Whether nothing more will be added to the output.
pub fn Session.is_over(self, runs: Runs) -> Bool {
  @is_dismissed or (@has_input_ended and not @has_work(runs))
}

// Answers requests until there's a batch of output, or a watcher has had its share. Any reports
// that are owed go first, so no reply comes in the middle of one.
pub fn Session.work(edit self, edit runs: Runs, allowance: Allowance) {
  var output_share = allowance.share  // What's left of it after the requests that have been read.
  loop {
    @write_end_report(runs, output_share)
    @write_watched_reports(runs, output_share)
    if not @has_room(output_share) { return }

    next = @input.read_line() catch TooLong(_) { return @dismiss("too-long") }
    line = next else return
    output_share -= line.size + 1
    @answer_line(edit runs, line, allowance.may_watch)
  }
}

// Only a watcher is held to a share.
fn Session.is_within_share(self, share: Int) -> Bool { not @is_watcher or @output.size < share }

fn Session.has_room(self, share: Int) -> Bool {
  @is_within_share(share) and @output.size < output_batch_size
}

// ## Reports

// This report is part of a reply, so it may overrun the batch. A client that isn't watching then
// gets all of it in the same round as its `OK`, and neither a shutdown nor a failing disk can come
// between the two. The overrun is at most one report, since no request is read after it.
fn Session.write_end_report(edit self, runs: Runs, share: Int) {
  run = run_of(@end_report else return, runs)
  while @is_within_share(share) and edit @end_report is some(report) {
    @output.add(report.next_line(run))
    if report.is_finished() { @end_report = none }
  }
}

fn Session.write_watched_reports(edit self, runs: Runs, share: Int) {
  run = run_of(@watched_report else return, runs)
  while @has_room(share) and edit @watched_report is some(report) and is_ready(report, run) {
    @output.add(report.next_line(run))
    if report.is_finished() { report = ReportCursor(report.name, report.step + 1) }
  }
}

fn run_of(report: ReportCursor, runs: Runs) -> read Run {
  from runs

  runs.get(report.name) catch _ { panic("a run is never removed") }
}

// Whether the report's step has ended, so that there's something to send.
fn is_ready(report: ReportCursor, run: Run) -> Bool { report.step <= run.ended.size }

// ## Requests

fn Session.dismiss(edit self, reason: Str) {
  @output.add("ERR {reason}\n")
  @input = Inbox.new()
  @end_report = none
  @watched_report = none
  @is_dismissed = true
}

fn Session.answer_line(edit self, edit runs: Runs, line: [u8], may_watch: Bool) {
  if line.trim().is_empty() { return }
  request = protocol.parse(line) catch e {
    return match e {
      // The client may be speaking another protocol, such as a web page that posts to this port.
      :not_a_request => @dismiss("syntax")
      :invalid(field) => @output.add("ERR invalid {field}\n")
    }
  }

  if request is :watch(_, _) {
    if not may_watch { return @dismiss("busy") }
    @is_watcher = true
  }

  reply = @answer(edit runs, request) catch e {
    match e {
      Refusal(refusal) => "ERR {refusal.word}\n"
      journal.Unsaved(reason) => "ERR {reason.word}\n"
    }
  }

  @output.add(reply)
}

fn Session.answer(edit self, edit runs: Runs, request: Request) -> Text {
  // An entry is confirmed only if the runs hold it.
  claim if succeeds and request is :add(entry) { runs.holds(entry) }

  // A scan that disagrees with the open step is refused, and that's remembered.
  claim if request is :add(:change(name, change)) and (old runs).find(name) is some(run) {
    if disputes.disagrees(run, change) { fails and @disputes.has(name, run.current_step()) }
  }

  // Its sender then can't add to that step or end it.
  claim if request is :add(:change(name, change)) and (old runs).find(name) is some(run) {
    if (old @disputes).has(name, run.current_step()) and disputes.is_of_open_step(run, change) {
      identical(runs, old runs) and (fails or run.holds(change))
    }
  }

  // While the step is open, that lasts until the sender repeats its beginning.
  claim every name: Text {
    if (old runs).find(name) is some(run) and (old @disputes).has(name, run.current_step()) {
      @disputes.has(name, run.current_step())
        or (request is :add(:change(its_name, :begin(step, temperature)))
          and its_name == name
          and step == run.current_step()
          and run.open?.temperature == temperature)
    }
  }

  match request {
    :add(entry) => {
      if entry is :change(name, change) { @disputes.check(name, runs.get(name), change) }
      is_new = journal.add(edit runs, entry)
      if entry is :change(name, :end(step, _)) {
        if is_new { step_log.write(name, runs.get(name), step) }
        @end_report = ReportCursor(name, step)
      }

      wording.confirmation(entry)
    }
    :status(name) => wording.status(name, runs.get(name))
    :watch(name, next_step) => {
      _ = runs.get(name)  // This refuses a run that hasn't been declared.
      @watched_report = ReportCursor(name, next_step)
      wording.watching(name, next_step)
    }
  }
}
