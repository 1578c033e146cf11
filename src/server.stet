// The event loop, which serves every client.
import conns { Conns }
import net
import tasks
import ./journal
import ./runs { Runs }
import ./session { Allowance, Session }

const max_watchers = 500
const max_clients = max_watchers + 100  // Watchers can't take the acquisition's place.

// Watchers divide this many bytes of reports, requests and replies among them in each round. So
// however many there are, they neither keep the acquisition waiting nor are owed much text.
const watched_per_round = 256 << 10

const limits = conns.Limits {
  max_unsent_bytes: 256 << 10,
  max_connections: 2000,  // One that's being closed is no longer a client, but may linger for 2 s.
  idle_timeout: forever,  // A step can take hours. TCP keepalive drops a client that has died.
  write_timeout: 60s,
}

const drain_timeout = 2s

// A client is backed up while its socket has no room for its session's output.
type Client { session: Session = Session.new(), is_backed_up: Bool = false }

fn Client.has_output_to_send(self) -> Bool { not @is_backed_up and @session.output != "" }

type Server {
  sockets: Conns<Int> = Conns<Int>.new(limits),
  clients: Map<Int, Client> = Map(),
  watchers: Set<Int> = Set(),  // These count until their sockets have closed, which can take long.
  socket_count: Int = 0,
  next_id: Int = 0,
}

// Serves until the task is canceled, and then gives clients a moment to take what they're owed.
pub fn serve(listener: net.Conn, edit runs: Runs) {
  claim never uses conns.Conns.send except [Server.run_round]

  var server = Server {}
  while not tasks.is_canceled() {
    patience = if server.has_work(runs) { 0s } else { forever }
    listeners: List<net.ConnId> = if server.has_room() { [listener.id()] } else { [] }
    tasks.limit_waits(patience, () => server.sockets.wait_and_accept(listeners))

    // A shutdown lets the round finish, so that what was saved is also confirmed.
    tasks.uncanceled(forever, () => server.run_round(edit runs))
    server.admit_queue(listener)
  }

  tasks.uncanceled(drain_timeout, () => server.drain())
}

fn Server.has_room(self) -> Bool {
  @clients.size < max_clients and @socket_count < limits.max_connections
}

// A wait accepts just one connection, so the last of a long queue would sit out as many rounds.
// Waiting on an empty set of sockets takes the next, without reading from the others again.
fn Server.admit_queue(edit self, listener: net.Conn) {
  var no_sockets = Conns<Int>.new(limits)
  while @has_room() {
    tasks.limit_waits(0s, () => no_sockets.wait_and_accept([listener.id()]))
    some(:accepted(socket, _)) = no_sockets.next() else return
    @admit(take socket)
  }
}

fn Server.admit(edit self, take socket: net.Conn) {
  if @sockets.add(@next_id, take socket) {
    @clients[@next_id] = Client {}
    @socket_count += 1
  }

  @next_id += 1
}

// One sync covers the whole round. Every reply waits for it, since even a status or a refusal may
// show an entry that another client has only just added.
fn Server.run_round(edit self, edit runs: Runs) {
  // Until all of the round's entries are on disk, a client can only be told that the disk is down.
  claim before Conns<Int>.send(_, _, text) { journal.sync returned true or text == "ERR down\n" }
  claim before journal.add(_, _) { journal.sync never called }

  // A watcher's place is only freed by the news that its socket has closed.
  claim every id in old @watchers {
    @watchers.has(id) or any Server.take_event(_, event) returned _ { is_close_of(event, id) }
  }

  while @sockets.next() is some(event) { @take_event(take event) }
  @work(edit runs)
  if @clients.any((_, client) => client.has_output_to_send()) and not journal.sync() {
    for _, edit client in @clients {
      if client.has_output_to_send() { client.session.withdraw_output() }
    }
  }

  @send_output(runs)
}

fn Server.has_work(self, runs: Runs) -> Bool {
  @clients.any((_, client) => {
    not client.is_backed_up and (client.session.has_work(runs) or client.session.output != "")
  })
}

spec fn is_close_of(event: conns.Event<Int>, id: Int) -> Bool {
  event is :closed(closed, _) and closed == id
}

fn Server.take_event(edit self, take event: conns.Event<Int>) {
  match take event {
    :accepted(socket, _) => @admit(take socket)
    // A client that's being closed is no longer among the clients.
    :data(id, bytes) => if edit @clients.get(id) is some(client) { client.session.receive(bytes) }
    :read_closed(id) => if edit @clients.get(id) is some(client) { client.session.end_input() }
    :writable(id) => if edit @clients.get(id) is some(client) { client.is_backed_up = false }
    :closed(id, _) => {
      _ = @clients.swap_remove(id)
      @watchers.swap_remove(id)
      @socket_count -= 1
    }
  }
}

fn Server.work(edit self, edit runs: Runs) {
  for id, edit client in @clients {
    if client.is_backed_up { continue }
    allowance = Allowance {
      may_watch: @watchers.has(id) or @watchers.size < max_watchers,
      share: watched_per_round / (@watchers.size + 1),
    }

    client.session.work(edit runs, allowance)

    // With no room of its own, a watcher's socket only takes a share once the last has gone out.
    if client.session.is_watcher and @watchers.add(id) { @sockets.set_max_unsent(id, 0) }
  }
}

fn Server.send_output(edit self, runs: Runs) {
  var finished = List<Int>()
  for id, edit client in @clients {
    if client.has_output_to_send() {
      match @sockets.send(id, client.session.output) {
        :queued | :closed => client.session.mark_sent()
        :full => client.is_backed_up = true
      }
    }

    // Reading no more until the session has caught up is what bounds its input.
    @sockets.pause(id, client.session.has_work(runs))
    if client.session.is_over(runs) and client.session.output == "" { finished.push(id) }
  }

  for id in finished {
    @sockets.close(id)
    _ = @clients.swap_remove(id)
  }
}

fn Server.drain(edit self) {
  for id, _ in @clients { @sockets.close(id) }
  while not @sockets.is_empty() and tasks.deadline_left() > 0s {
    @sockets.wait()
    while @sockets.next() is not none {}
  }
}
