// Tracks the cubic cell of a powder sample through a heating run. README.md gives the protocol.
import cli
import net
import serving
import tasks
import ./runs { Runs }
import ./server

data Options is cli.Cli {
  listen: net.Address,  // where clients connect
}

fn main() {
  Options { listen: address } = cli.read<Options>("cell-tracker")
  _serving = serving.begin()
  listener = net.listen(address.host, address.port)
  port = LocalPort.of_conn(listener) else panic("a TCP listener has a port")
  Console.line("listening on {address.line_with_port(port)}")
  tasks.cancel_when(() => server.serve(listener, Runs.new()), () => { _ = Signal.wait_for_term() })
}
