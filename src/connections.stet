// Handles one connection: it sends what's in the client's outbox, and carries out each line.
import net
import rate_limit
import shared_state
import tasks
import server/listener
import ./clients { ClientId }
import ./outboxes
import ./protocol
import ./refusal { Refusal }
import ./state { Shared }

const max_line_size = 512
const max_stall = 60s  // How long a line may take none of what's sent to it.
const stall_check_interval = 5s

// A connection's lines that come faster than this wait their turn.
const pace = rate_limit.BucketLimit { n: 10, per: 1s, burst: 50 }

pub const options: listener.Options = listener.Options {
  max_connections: 1000,
  files_per_connection: 0,
  memory_per_connection: 160 << 10,  // A full outbox, and another that's being sent.
  idle_timeout: 1h,
  shutdown_timeout: 4s,
  limits: tasks.Limits { cpu: :per_slice(10s), memory: 8 << 20 },
}

// However the connection ends, even in a panic, its Client is dropped, and that runs the cleanup.
unique type Client { id: ClientId } cleanup disconnect(id)

fn disconnect(id: ClientId) {
  shared_state.change(Shared, (state, tx) => state.disconnect(edit tx, id))
}

pub fn handle_connection(edit connection: listener.Connection) {
  source = connection.source()
  client = Client { id: shared_state.change(Shared, (state, tx) => state.connect(edit tx, source)) }
  socket = connection.socket
  tasks.cancel_when(
    () => converse(edit connection, client.id),
    () => wait_for_stall(socket),
  ) catch :draining {
    // That's also how a read that's canceled between lines fails.
    fail if listener.is_draining() {
      listener.EndReason.draining
    } else {
      listener.EndReason.aborted
    }
  }
}

// The listener's own timeout only covers a write that has to wait. A game sends too little for
// that, so this goes by what the other end has acknowledged.
fn wait_for_stall(socket: net.Conn) {
  var last_taken = 0, stalled_since: MonotonicTime? = none
  while tasks.sleep(stall_check_interval) is :woke {
    waiting = Net.unacked_bytes(socket)
    taken = Net.bytes_written(socket) - waiting
    if waiting > 0 and taken == last_taken and stalled_since is some(since) {
      if Clock.monotonic() - since >= max_stall { return }
    } else {
      stalled_since = if waiting > 0 { Clock.monotonic() } else { none }
    }

    last_taken = taken
  }
}

fn converse(edit connection: listener.Connection, client: ClientId) {
  var allowance = rate_limit.Bucket.full(pace, Clock.monotonic()), has_spoken = false
  loop {
    outbox = shared_state.change(Shared, (state, _) => state.take_output(client))
    connection.send(outbox.text)
    if outbox.is_last { return }

    connection.mark_idle()
    line = next_line(edit connection, client) catch :too_long {
      // A first line that long may be a browser's, which the listener hasn't recognized yet.
      if not has_spoken { fail listener.EndReason.too_long }
      connection.skip_line()
      keep_pace(edit connection, edit allowance)
      refuse(client, :too_long)
      continue
    }

    text = (line else continue).utf8_lossy()
    has_spoken = true
    keep_pace(edit connection, edit allowance)
    run_line(client, text)
  }
}

// Returns none if there's output to send first.
fn next_line(edit connection: listener.Connection, client: ClientId) -> List<u8>? {
  connection.read_line_or(
    max_line_size,
    outboxes.signal(client),
    () => shared_state.read(Shared, state => state.has_output(client)),
  )
}

fn keep_pace(edit connection: listener.Connection, edit allowance: rate_limit.Bucket) {
  while allowance.try_take(pace, Clock.monotonic()) is :wait(delay) {
    connection.flush()
    if tasks.sleep(delay) is not :woke { fail listener.EndReason.aborted }
  }
}

// People type these lines, so a mistake is answered and the connection stays open. The listener
// itself shuts out a web browser.
fn run_line(client: ClientId, line: Str) {
  if line.is_blank() { return }
  {
    command = protocol.parse(line)
    shared_state.change(Shared, (state, tx) => state.run(edit tx, client, command))
  } catch refusal {
    refuse(client, refusal)
  }
}

fn refuse(client: ClientId, refusal: Refusal) {
  shared_state.change(Shared, (state, tx) => state.refuse(edit tx, client, refusal))
}

// The listener calls this whenever a connection ends, unless handle_connection returned normally.
pub fn send_goodbye(socket: net.Conn, reason: listener.EndReason) {
  match reason {
    :full => _ = Net.write(socket, "The server is full. Try again later.\n")
    :draining => _ = Net.write(socket, "The server is shutting down. Goodbye.\n")
    :idle => _ = Net.write(socket, "You've been quiet for an hour. Goodbye.\n")
    :too_long => _ = Net.write(socket, "That line was too long. Goodbye.\n")
    :stopped(_) | :closed | :aborted => {}
  }
}
