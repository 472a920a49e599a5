// Handles one connection: it sends what's in the client's outbox, and runs each line that it reads.
import net
import shared_state { Tx }
import tasks
import server/listener
import ./state { ClientId, Shared, State }

const max_line_size = 256

pub const options: listener.Options = listener.Options {
  idle_timeout: 10m,  // People read the rules, and type slowly.
  shutdown_timeout: 4s,
  files_per_connection: 0,
  memory_per_connection: 160 << 10,  // a full outbox, and another that's being sent
  limits: tasks.Limits { cpu: :per_slice(10s), memory: 2 << 20 },
}

const welcome = "Welcome to The Polka and the Plates!"

// However the connection ends, even in a panic, its Session is dropped, and that runs the cleanup.
unique type Session { client: ClientId } cleanup disconnect(client)

fn disconnect(client: ClientId) {
  shared_state.change(Shared, (state, _) => state.disconnect(client))
}

pub fn handle_connection(edit connection: listener.Connection) {
  session = Session { client: shared_state.change(Shared, (state, _) => state.connect()) }
  client = session.client
  connection.send("{welcome}\n")
  loop {
    outbox = shared_state.change(Shared, (state, _) => state.take_output(client))
    connection.send(outbox.text)
    if outbox.is_last { return }

    connection.mark_idle()  // A shutdown doesn't wait for a connection that is between requests.
    line = connection.read_line_or(
      max_line_size,
      state.output_for(client),
      () => shared_state.read(Shared, state => state.has_output(client)),
    ) else continue

    shared_state.change(Shared, (state, tx) => run_line(edit state, edit tx, client, line))
  }
}

fn run_line(edit state: State, edit tx: Tx, client: ClientId, line: [u8]) {
  match line.utf8_lossy().lower_ascii().words().list() {
    [] => {}
    ["quit"] => state.dismiss(edit tx, client, "Good night!")
    else => state.tell(edit tx, client, "Sorry, that isn't a command.")
  }
}

// The listener calls this whenever a connection ends, unless handle_connection returned normally.
pub fn send_goodbye(socket: net.Conn, reason: listener.EndReason) {
  goodbye = match reason {
    :full => "The server is full. Try again later.\n"
    :draining => "The server is shutting down. Good night!\n"
    :idle => "You've been quiet for too long. Good night!\n"
    :too_long => "That line is too long. Good night!\n"
    :stopped(_) | :closed | :aborted => return
  }

  _ = Net.write(socket, goodbye)
}
