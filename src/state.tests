import ./game { Play }

fn State.tend_all(edit self, edit tx: Tx) {
  for hall_name in @halls_to_tend(Clock.monotonic()) { @tend(edit tx, hall_name) }
}

test "a client that stops reading is dismissed, and its outbox stops growing" {
  var state = State { turn_time: 90s }, tx = Tx.for_test()
  slow = state.connect()
  state.run(edit tx, slow, :join("slow", "main"))
  for _ in 0..1000 {
    guest = state.connect()
    state.run(edit tx, guest, :join("guest", "main"))
    state.disconnect(edit tx, guest)
  }

  outbox = state.take_output(slow)
  expect outbox.is_last and outbox.text.ends_with("\nYou fell too far behind.\n")
  expect outbox.text.size < max_outbox_size + 100
}

type Guest = Int where 0 <= it < 4
type Action = join | start | play(Play) | look | reconnect | rejoin_as(Guest) | time_passes(Guest)

// Four guests begin in a game, and then do anything at all.
test "no order of events panics, or leaves anything behind" (actions: List<(Guest, Action)>) {
  var state = State { turn_time: 90s }, tx = Tx.for_test()
  var clients = List.filled_by(4, _ => state.connect())
  for guest, client in clients { state.run(edit tx, client, :join("p{guest}", "main")) }
  state.run(edit tx, clients[0], :start)
  keys = clients.map(client => {
    line = state.take_output(client).text.lines().first_where(line => line.contains("rejoin"))
    Text(line?.words().last() else panic("no key"))
  })

  for (guest, action) in actions {
    request: Command = match action {
      :join => :join("p{guest}", "main")
      :start => :start
      :play(play) => :play(play)
      :look => :look
      :rejoin_as(other) => :rejoin("main", keys[other])
      :reconnect => {
        for _ in 0..2 { state.disconnect(edit tx, clients[guest]) }  // A cleanup may run twice.
        clients[guest] = state.connect()
        continue
      }
      :time_passes(rounds) => {
        for _ in 0..=rounds * 10 {
          _ = tasks.sleep(90s)
          state.tend_all(edit tx)
        }

        continue
      }
    }

    var draft = copy state
    draft.run(edit tx, clients[guest], request) catch _ { continue }
    state = draft
  }

  for client in clients { state.disconnect(edit tx, client) }
  _ = tasks.sleep(5m)
  state.tend_all(edit tx)
  expect state.outboxes.is_empty() and state.hall_names.is_empty() and state.parties.is_empty()
}
