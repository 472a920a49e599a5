// Handles one connection: it sends what's in the client's outbox, and runs each line that it reads.
import net
import shared_state
import tasks
import server/listener
import ./board { MoveRefusal }
import ./command
import ./game { TurnRefusal }
import ./hall { ClientId }
import ./refusal { Refusal }
import ./show
import ./state { Shared }

const max_line_size = 256

pub const options: listener.Options = listener.Options {
  idle_timeout: 10m,  // People read the rules, and type slowly.
  read_timeout: 10m,
  shutdown_timeout: 4s,
  files_per_connection: 0,
  memory_per_connection: 160 << 10,  // a full outbox, and another that's being sent
  limits: tasks.Limits { cpu: :per_slice(10s), memory: 2 << 20 },
}

const welcome = "Welcome to The Polka and the Plates! Type join NAME, rules, or help."

// However the connection ends, even in a panic, its Session is dropped, and that runs the cleanup.
unique type Session { client: ClientId } cleanup disconnect(client)

fn disconnect(client: ClientId) {
  shared_state.change(Shared, (state, tx) => state.disconnect(edit tx, client))
}

pub fn handle_connection(edit connection: listener.Connection) {
  address = connection.source()
  session = Session { client: shared_state.change(Shared, (state, _) => state.connect(address)) }
  client = session.client
  connection.send("{welcome}\n")
  loop {
    outbox = shared_state.change(Shared, (state, _) => state.take_output(client))
    connection.send(outbox.text)
    if outbox.is_last { return }

    connection.mark_idle()  // A shutdown doesn't wait for a connection that is between requests.
    line = connection.read_line_or(
      max_line_size,
      state.output_for(client),
      () => shared_state.read(Shared, state => state.has_output(client)),
    ) else continue

    run_line(client, line)

    // A player may only listen for a whole game, and TCP keepalive drops a dead one. Between games,
    // the hall limits their silence.
    if shared_state.read(Shared, state => state.has_joined(client)) {
      connection.idle_timeout = forever
    }
  }
}

fn run_line(client: ClientId, line: [u8]) {
  parsed = command.parse(line) catch e { return refuse(client, e.hint) }
  request = parsed else return shared_state.change(
    Shared,
    (state, _) => state.hear_from(client, Clock.monotonic()),
  )

  shared_state.change(Shared, (state, tx) => state.run(edit tx, client, request)) catch e {
    refuse(client, match e {
      Refusal(refusal) => refusal.reason
      TurnRefusal(refusal) => refusal.reason
      MoveRefusal(refusal) => refusal.reason
    })
  }
}

fn refuse(client: ClientId, reason: Str) {
  shared_state.change(Shared, (state, tx) => {
    state.hear_from(client, Clock.monotonic())
    state.tell(edit tx, client, show.sorry(reason))
  })
}

// The listener calls this whenever a connection ends, unless handle_connection returned normally.
pub fn send_goodbye(socket: net.Conn, reason: listener.EndReason) {
  goodbye = match reason {
    :full => "The server is full. Try again later.\n"
    :draining => "The server is shutting down. Good night!\n"
    :idle => "{state.too_quiet}\n"
    :too_long => "That line is too long. Good night!\n"
    :stopped(_) | :closed | :aborted => return
  }

  _ = Net.write(socket, goodbye)
}
