// The state that all connections share. A change runs on a draft, so if it fails or panics, the
// state stays as it was and the other connections carry on.
import shared_state { SharedState, Table, Tx, Visitor }
import tasks

// A client that falls further behind than this is disconnected.
const max_outbox_size = 64 << 10
const output_added = tasks.Notify.new()

pub type ClientId = Int

// What a client has yet to be sent. If `is_last` is set, its connection ends after that.
pub data Outbox { text: Text = "", is_last: Bool = false }

pub shared port Shared = SharedState<State>
pub type State { outboxes: Table<ClientId, Outbox> = Table(), next_client: ClientId = 0 }

fn State.visit_tables(edit self, edit visitor: Visitor) { @outboxes.visit(edit visitor) }

pub fn new() -> SharedState<State> { shared_state.new(State {}, State.visit_tables) }

// Is woken when there's something in the client's outbox.
pub fn output_for(client: ClientId) -> tasks.Notify { output_added.derive(client) }

pub fn State.connect(edit self) -> ClientId {
  client = @next_client
  @next_client += 1
  @outboxes.put(client, Outbox {})
  client
}

// This is safe to repeat.
pub fn State.disconnect(edit self, client: ClientId) { @outboxes.remove(client) }

pub fn State.has_output(self, client: ClientId) -> Bool { @outboxes.at(client).text != "" }

pub fn State.take_output(edit self, client: ClientId) -> Outbox {
  replace(edit @outboxes.at_to_edit(client), Outbox {})
}

// Sends the client one or more lines. `text` has no final newline.
pub fn State.tell(edit self, edit tx: Tx, client: ClientId, text: Str) {
  if @outboxes.at(client).text.size + text.size > max_outbox_size {
    @dismiss(edit tx, client, "You fell too far behind.")
  } else {
    @post(edit tx, client, text)
  }
}

// Sends the client a last line, and ends its connection.
pub fn State.dismiss(edit self, edit tx: Tx, client: ClientId, text: Str) {
  @post(edit tx, client, text)
  @outboxes.at_to_edit(client).is_last = true
}

fn State.post(edit self, edit tx: Tx, client: ClientId, text: Str) {
  edit outbox = @outboxes.at_to_edit(client)
  if outbox.is_last { return }
  outbox.text.add("{text}\n")
  tx.wake_all(output_for(client))
}
