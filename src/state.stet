// The state that all connections share. A change runs on a draft, so if it fails or panics, the
// state stays as it was and the other connections carry on.
import codec
import shared_state { SharedState, Table, Tx, Visitor }
import tasks
import ./command { Command, Name }
import ./game { Seeds }
import ./hall { ClientId, Departure, Hall, Notice }
import ./polka { Polka }
import ./refusal { Refusal }
import ./show
import ./waiting { Address, WaitingHalls }

// A client that falls further behind than this is disconnected.
const max_outbox_size = 64 << 10
const output_added = tasks.Notify.new()

pub const too_quiet = "You've been quiet for too long. Good night!"

// What a client has yet to be sent. If `is_last` is set, its connection ends after that.
pub data Outbox { text: Text = "", is_last: Bool = false }

// One connection.
data Client {
  address: Address,
  last_line: MonotonicTime,  // when it last sent a whole line
  hall_name: Name? = none,   // set while it has a seat
  outbox: Outbox = Outbox {},
}

pub shared port Shared = SharedState<State>

pub type State {
  turn_time: Duration,
  max_waiting_halls: Size = 1000,
  clients: Table<ClientId, Client> = Table(),
  next_client: ClientId = 0,

  // A hall exists only while a client is in it, or while its game waits for someone to come back.
  halls: Table<Name, Hall> = Table(),
  waiting_halls: WaitingHalls = WaitingHalls(),
}

fn State.visit_tables(edit self, edit visitor: Visitor) {
  @clients.visit(edit visitor)
  @halls.visit(edit visitor)
  @waiting_halls.visit(edit visitor)
}

// No game that somebody is connected to is waiting for a computer.
spec fn State.computers_have_played(self) -> Bool {
  every hall_name: Name {
    if @halls.get(hall_name) is some(hall) { not hall.is_computers_turn() }
  }
}

pub fn new(turn_time: Duration) -> SharedState<State> {
  shared_state.new(State { turn_time }, State.visit_tables)
}

// Is woken when there's something in the client's outbox.
pub fn output_for(client: ClientId) -> tasks.Notify { output_added.derive(client) }

pub fn State.connect(edit self, address: Address) -> ClientId {
  client = @next_client
  @next_client += 1
  @clients.put(client, Client { address, last_line: Clock.monotonic() })
  client
}

// Call this for every whole line, even one that is blank or refused.
pub fn State.hear_from(edit self, client: ClientId, now: MonotonicTime) {
  @clients.at_to_edit(client).last_line = now
}

// This is safe to repeat.
pub fn State.disconnect(edit self, edit tx: Tx, client: ClientId) {
  claim if (old self).computers_have_played() { @computers_have_played() }

  if not @clients.has(client) { return }

  // Leave first, since a hall that begins to wait counts against this client's address.
  @leave(edit tx, client, :cut_off, Clock.monotonic())
  @clients.remove(client)
}

// Takes the client out of its hall, if it's in one.
fn State.leave(edit self, edit tx: Tx, client: ClientId, departure: Departure, now: MonotonicTime) {
  claim if (old self).computers_have_played() { @computers_have_played() }

  hall_name = @clients.at_to_edit(client).hall_name.take() else return
  @deliver(edit tx, @halls.at_to_edit(hall_name).leave(client, departure, now))
  if @halls.at(hall_name).is_abandoned(now) {
    @close_hall(hall_name)
  } else if @halls.at(hall_name).is_deserted() {
    @begin_wait(hall_name, @clients.at(client).address)
  } else {
    @let_computers_play(edit tx, hall_name, now)
  }
}

// Call this after anything that can give a computer the turn, or end a hall's wait.
fn State.let_computers_play(edit self, edit tx: Tx, hall_name: Name, now: MonotonicTime) {
  claim terminates
  claim @halls.get(hall_name) is some(hall) and not hall.is_computers_turn()
  claim every other: Name {
    other == hall_name or @halls.get(other) == (old @halls).get(other)
  }

  while @halls.at(hall_name).is_computers_turn() {
    decreases if @halls.get(hall_name) is some(hall) { hall.turns_left() } else { 0 }

    @deliver(edit tx, @halls.at_to_edit(hall_name).play_for_computer(now))
  }
}

fn State.begin_wait(edit self, hall_name: Name, address: Address) {
  @waiting_halls.add(hall_name, address)
  if @waiting_halls.size() > @max_waiting_halls { @close_hall(@waiting_halls.next_to_close()) }
}

fn State.close_hall(edit self, hall_name: Name) {
  @halls.remove(hall_name)
  @waiting_halls.remove(hall_name)
}

// If this fails, the draft is dropped, and it's for the caller to tell the client why.
pub fn State.run(edit self, edit tx: Tx, client: ClientId, request: Command) {
  // A client that has been dismissed can do nothing more, to anyone.
  claim if (old self).is_dismissed(client) { identical(self, old self) }
  claim if succeeds and (old self).computers_have_played() { @computers_have_played() }

  // A refusal that has an effect mustn't be dropped with the draft.
  claim if fails Refusal(refusal) { refusal.effect is :no_change }

  // Its connection may read one more line before it sees its outbox.
  if @is_dismissed(client) { return }

  now = Clock.monotonic()
  @hear_from(client, now)
  @carry_out(edit tx, client, request, now) catch Refusal(refusal) {
    match refusal.effect {
      :no_change => fail refusal
      :clears_rest => @tell(edit tx, client, show.sorry(refusal.reason))
      :hangs_up => @dismiss(edit tx, client, show.sorry(refusal.reason))
    }
  }
}

fn State.carry_out(edit self, edit tx: Tx, client: ClientId, request: Command, now: MonotonicTime) {
  spec is_kept = succeeds or (fails Refusal(refusal) and refusal.effect is not :no_change)
  claim if is_kept and (old self).computers_have_played() { @computers_have_played() }

  match request {
    :join(name, hall_name) => @join(edit tx, client, name, hall_name, now)
    :rejoin(hall_name, key) => @rejoin(edit tx, client, hall_name, key, now)
    :invite => @deliver(edit tx, @hall_to_edit(client).invite(client, now))
    :uninvite => @deliver(edit tx, @hall_to_edit(client).uninvite(now))
    :start => {
      hall_name = @hall_name_of(client)
      @deliver(edit tx, @halls.at_to_edit(hall_name).start(client, random_seeds(), now))
      @let_computers_play(edit tx, hall_name, now)
    }
    :play(play) => {
      hall_name = @hall_name_of(client)
      @deliver(edit tx, @halls.at_to_edit(hall_name).play(client, play, now))
      @let_computers_play(edit tx, hall_name, now)
    }
    :rehearse(steps) => {
      polka = if @has_joined(client) { @hall_of(client).polka() } else { Polka {} }
      @tell(edit tx, client, show.rehearsal(polka.followed_by(steps)))
    }
    :look => @tell(edit tx, client, @hall_of(client).look(client))
    :rules => @tell(edit tx, client, command.rules.trim_end())
    :help => @tell(edit tx, client, command.help)
    :quit => {
      @dismiss(edit tx, client, "Good night!")
      @leave(edit tx, client, :quit, now)
    }
  }
}

// Enforces the halls' time limits, until the server stops.
pub fn keep_time() {
  while tasks.sleep(1s) is :woke {
    now = Clock.monotonic()
    for hall_name in shared_state.read(Shared, state => state.halls_to_tend(now)) {
      tasks.isolated(
        () => shared_state.change(Shared, (state, tx) => state.tend(edit tx, hall_name))
      ) catch why {
        Log.line("couldn't enforce a hall's time limits: {why}")
      }
    }
  }
}

fn State.halls_to_tend(self, now: MonotonicTime) -> List<Name> {
  @halls.keys_where((_, hall) => {
    hall.late_seat(now) is not none
      or hall.is_abandoned(now)
      or not @quiet_clients(hall, now).is_empty()
  })
}

fn State.quiet_clients(self, hall: Hall, now: MonotonicTime) -> List<ClientId> {
  hall.clients().filter(client => hall.is_too_quiet(@clients.at(client).last_line, now))
}

// Anyone may have spoken, left or come back since the hall was found to need this.
fn State.tend(edit self, edit tx: Tx, hall_name: Name) {
  claim if (old self).computers_have_played() { @computers_have_played() }

  now = Clock.monotonic()
  edit hall = @halls.get_to_edit(hall_name) else return
  if hall.is_abandoned(now) { return @close_hall(hall_name) }
  notices = hall.hurry(now)
  @deliver(edit tx, notices)
  @let_computers_play(edit tx, hall_name, now)

  // They leave now, and not as their connections end, so that no game can deal them in meanwhile.
  quiet = @quiet_clients(@halls.at(hall_name), now)
  for client in quiet { @dismiss(edit tx, client, too_quiet) }
  for client in quiet {
    invariant if (old self).computers_have_played() { @computers_have_played() }

    @leave(edit tx, client, :cut_off, now)
  }
}

fn random_seeds() -> Seeds {
  Seeds { layout: Random.below(Int.max_value()), owners: Random.below(Int.max_value()) }
}

fn State.join(
  edit self,
  edit tx: Tx,
  client: ClientId,
  name: Name,
  hall_name: Name,
  now: MonotonicTime,
) {
  if @has_joined(client) { fail Refusal.already_joined }
  key = codec.hex(Random.bytes(16))
  edit hall = @halls.get_or_insert(hall_name, Hall(hall_name, @turn_time))
  notices = hall.join(client, name, key, now)
  @clients.at_to_edit(client).hall_name = hall_name
  @deliver(edit tx, notices)
}

fn State.rejoin(
  edit self,
  edit tx: Tx,
  client: ClientId,
  hall_name: Name,
  key: Str,
  now: MonotonicTime,
) {
  if @has_joined(client) { fail Refusal.already_joined }
  edit hall = @halls.get_to_edit(hall_name) else fail Refusal.wrong_key
  rejoined = hall.rejoin(client, key, now)
  if rejoined.replaced is some(previous) {
    @clients.at_to_edit(previous).hall_name = none
    @dismiss(edit tx, previous, "You've taken your seat from another connection.")
  }

  @waiting_halls.remove(hall_name)
  @clients.at_to_edit(client).hall_name = hall_name
  @deliver(edit tx, rejoined.notices)
  @let_computers_play(edit tx, hall_name, now)
}

fn State.hall_name_of(self, client: ClientId) -> Name {
  @clients.at(client).hall_name else fail Refusal.not_joined
}

fn State.hall_of(self, client: ClientId) -> read Hall { @halls.at(@hall_name_of(client)) }

fn State.hall_to_edit(edit self, client: ClientId) -> edit Hall fails Refusal {
  @halls.at_to_edit(@hall_name_of(client))
}

pub fn State.has_joined(self, client: ClientId) -> Bool {
  @clients.at(client).hall_name is not none
}

pub fn State.has_output(self, client: ClientId) -> Bool { @clients.at(client).outbox.text != "" }

fn State.is_dismissed(self, client: ClientId) -> Bool { @clients.at(client).outbox.is_last }

pub fn State.take_output(edit self, client: ClientId) -> Outbox {
  replace(edit @clients.at_to_edit(client).outbox, Outbox {})
}

fn State.deliver(edit self, edit tx: Tx, notices: [Notice]) {
  for notice in notices { @tell(edit tx, notice.client, notice.text) }
}

// Sends the client one or more lines. `text` has no final newline.
pub fn State.tell(edit self, edit tx: Tx, client: ClientId, text: Str) {
  if @clients.at(client).outbox.text.size + text.size > max_outbox_size {
    @dismiss(edit tx, client, "You fell too far behind.")
  } else {
    @post(edit tx, client, text)
  }
}

// Sends the client a last line, and ends its connection.
fn State.dismiss(edit self, edit tx: Tx, client: ClientId, text: Str) {
  @post(edit tx, client, text)
  @clients.at_to_edit(client).outbox.is_last = true
}

fn State.post(edit self, edit tx: Tx, client: ClientId, text: Str) {
  edit outbox = @clients.at_to_edit(client).outbox
  if outbox.is_last { return }
  outbox.text.add("{text}\n")
  tx.wake_all(output_for(client))
}
