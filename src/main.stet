// Tracks the cubic cell of a powder sample through a heating run. README.md gives the protocol.
import cli
import net
import serving
import system
import tasks
import server/wal
import ./journal
import ./runs { Runs }
import ./search
import ./server

// The runs only change along with the journal, so that a restart can rebuild them.
claim never uses Runs.add except [journal.add, journal.open]
claim never uses wal.write except [journal.add]

// A restart takes a moved cell from the journal, so a change to the search can't alter a report.
claim never uses search.find_moved_cell except [journal.add]

data Options is cli.Cli {
  listen: net.Address,  // where clients connect
  data: cli.File?,      // the folder that holds the journal (data by default)
}

// The exit code is 2 for a bad option, 3 if the journal is in use, 4 if it's damaged, and 1 for any
// other failure.
pub fn main() {
  system.private_file_modes()
  options = cli.read<Options>("cell-tracker")
  folder: Path = options.data?.path() else "data"
  var runs = Runs.new()
  var log = journal.open(folder, edit runs)

  _serving = serving.begin()
  listener = net.listen(options.listen.host, options.listen.port)
  port = LocalPort.of_conn(listener) else panic("a TCP listener has a port")
  Console.line("listening on {options.listen.line_with_port(port)}")
  with wal.Wal = edit log {
    tasks.cancel_when(() => serve_until_stopped(listener, edit runs), journal.keep_syncing)
  }
}

fn serve_until_stopped(listener: net.Conn, edit runs: Runs) {
  tasks.cancel_when(() => server.serve(listener, edit runs), () => { _ = Signal.wait_for_term() })
}
