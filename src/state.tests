import random
import ./game { Play }
import ./rigged { RiggedRandom }

// Where clients come from, in a test that isn't about addresses.
const one_address: Address = 0

fn State.tend_all(edit self, edit tx: Tx) {
  for hall_name in @halls_to_tend(Clock.monotonic()) { @tend(edit tx, hall_name) }
}

fn State.waiting_names(self) -> List<Name> {
  @waiting_halls.longest_first().map(wait => wait.hall_name)
}

// The first key in the client's outbox.
fn State.read_key(edit self, client: ClientId) -> Text { key_in(@take_output(client).text) }

fn key_in(screen: Str) -> Text {
  line = screen.lines().first_where(line => line.contains("rejoin"))
  Text(line?.words().last() else panic("no key"))
}

test "the seeds are drawn in the order that RiggedRandom expects" {
  seeds = Seeds { layout: 1, owners: 2 }
  with Random = RiggedRandom(seeds) {
    for _ in 0..2 { expect random_seeds() == seeds }
  }
}

test "a client that stops reading is dismissed, and its outbox stops growing" {
  var state = State { turn_time: 90s }, tx = Tx.for_test()
  slow = state.connect(one_address)
  state.run(edit tx, slow, :join("slow", "main"))
  for _ in 0..1000 {
    _ = tasks.sleep(100ms)
    guest = state.connect(one_address)
    state.run(edit tx, guest, :join("guest", "main"))
    state.disconnect(edit tx, guest)
  }

  outbox = state.take_output(slow)
  expect outbox.is_last and outbox.text.ends_with("\nYou fell too far behind.\n")
  expect outbox.text.size < max_outbox_size + 100
}

type Guest = Int where 0 <= it < 4

type Action =
  | join
  | invite
  | uninvite
  | start
  | play(Play)
  | look
  | quit
  | reconnect
  | rejoin_as(Guest)
  | time_passes(Guest)

// Four guests begin in a game, and then do anything at all.
test "no order of events panics, or leaves anything behind" (actions: List<(Guest, Action)>) {
  var state = State { turn_time: 90s }, tx = Tx.for_test()
  var clients = List.filled_by(4, _ => state.connect(one_address))
  for guest, client in clients { state.run(edit tx, client, :join("p{guest}", "main")) }
  state.run(edit tx, clients[0], :start)
  keys = clients.map(client => state.read_key(client))

  for (guest, action) in actions {
    request: Command = match action {
      :join => :join("p{guest}", "main")
      :invite => :invite
      :uninvite => :uninvite
      :start => :start
      :play(play) => :play(play)
      :look => :look
      :quit => :quit
      :rejoin_as(other) => :rejoin("main", keys[other])
      :reconnect => {
        for _ in 0..2 { state.disconnect(edit tx, clients[guest]) }  // A cleanup may run twice.
        clients[guest] = state.connect(one_address)
        continue
      }
      :time_passes(rounds) => {
        for _ in 0..=rounds * 10 {
          _ = tasks.sleep(90s)
          state.tend_all(edit tx)
        }

        continue
      }
    }

    var draft = copy state
    draft.run(edit tx, clients[guest], request) catch _ { continue }
    state = draft
    expect state.waiting_names().has("main") == (state.halls.get("main")?.is_deserted() else false)
  }

  for client in clients { state.disconnect(edit tx, client) }
  _ = tasks.sleep(5m)
  state.tend_all(edit tx)
  expect state.clients.is_empty() and state.halls.is_empty()
  expect state.waiting_halls.size() == 0
}

// Three players start a game and are cut off. Returns the first one's key.
fn State.desert_a_game(
  edit self,
  edit tx: Tx,
  hall_name: Name,
  address: Address = one_address,
) -> Text {
  clients = List.filled_by(3, _ => @connect(address))
  for seat, client in clients { @run(edit tx, client, :join("p{seat}", hall_name)) }
  @run(edit tx, clients[0], :start)
  key = @read_key(clients[0])
  for client in clients { @disconnect(edit tx, client) }
  key
}

// Returns whether the key gave a new client a seat. That client then stays.
fn State.try_key(edit self, edit tx: Tx, hall_name: Name, key: Str) -> Bool {
  client = @connect(one_address)
  @run(edit tx, client, :rejoin(hall_name, key))
  @has_joined(client)
}

test "1,000 halls can wait, and one more closes the one that has waited longest" {
  var state = State { turn_time: 90s }, tx = Tx.for_test()
  den_key = state.desert_a_game(edit tx, "den")
  keys = List.filled_by(each(999, 1000), hall => state.desert_a_game(edit tx, "hall{hall}"))

  expect state.halls.size() == 1000
  expect state.try_key(edit tx, "den", den_key) == (keys.size == 999)
  for hall, key in keys { expect state.try_key(edit tx, "hall{hall}", key) }
}

test "a hall that's back in use isn't counted as waiting, and waits last if it empties again" {
  var state = State { turn_time: 90s, max_waiting_halls: 2 }, tx = Tx.for_test()
  den_key = state.desert_a_game(edit tx, "den")
  client = state.connect(one_address)
  state.run(edit tx, client, :rejoin("den", den_key))
  barn_key = state.desert_a_game(edit tx, "barn")
  _ = state.desert_a_game(edit tx, "inn")
  expect state.halls.keys().sorted() == ["barn", "den", "inn"]

  expect not state.try_key(edit tx, "barn", "not {barn_key}")
  state.disconnect(edit tx, client)
  expect state.halls.keys().sorted() == ["den", "inn"]
  _ = state.desert_a_game(edit tx, "mill")
  expect state.halls.keys().sorted() == ["den", "mill"]
}

type HallName = den | barn | inn
type Minutes = Int where 0 <= it <= 5
type Visit = new_game | right_key(Departure) | wrong_key

data Wait { hall_name: Name, key: Text, minutes: Int = 0 }

// Nobody stays, so every hall is either waiting or closed.
test "the halls that wait agree with a plain list" (visits: List<(Minutes, HallName, Visit)>) {
  var state = State { turn_time: 90s, max_waiting_halls: 2 }, tx = Tx.for_test()
  var waits = List<Wait>()
  for (minutes, hall, visit) in visits {
    _ = tasks.sleep(1m * minutes)
    state.tend_all(edit tx)
    for edit wait in waits { wait.minutes += minutes }
    waits.retain(wait => wait.minutes < 5)

    hall_name = Name.of(hall.name) else panic("not a name")
    found = waits.find_where(wait => wait.hall_name == hall_name)
    client = state.connect(one_address)
    match (visit, found) {
      (:new_game, none) => {
        waits.push(Wait { hall_name, key: state.desert_a_game(edit tx, hall_name) })
        if waits.size > 2 { _ = waits.remove(0) }
      }
      (:new_game, some(_)) =>
        expect state.run(edit tx, client, :join("di", hall_name)) fails Refusal.hall_busy
      (:right_key(departure), some(at)) => {
        wait = waits.remove(at)
        state.run(edit tx, client, :rejoin(hall_name, wait.key))
        screen = state.take_output(client).text
        expect screen.contains("The polka: no steps yet") and screen.contains("Your turn")
        if departure is :quit { state.run(edit tx, client, :quit) }
        waits.push(Wait { ..wait, minutes: 0 })
      }
      else => expect not state.try_key(edit tx, hall_name, "wrong")
    }

    state.disconnect(edit tx, client)
    expect state.waiting_names() == waits.map(wait => wait.hall_name)
    expect state.halls.keys().sorted() == waits.map(wait => wait.hall_name).sorted()
  }
}

// A waiting hall, and the address that its last player left from.
data Charge { hall_name: Name, key: Text, address: Address }

// In each step, up to three players from any addresses start a game or come back to one, and leave.
test "the limit closes the longest wait of the addresses that have the most" {
  var rng = random.new(each(0..8)), tx = Tx.for_test(), charges = List<Charge>()
  var state = State { turn_time: 90s, max_waiting_halls: each(1, 4, 7) }
  for step in 0..60 {
    var addresses = List.filled_by(1 + rng.below(3), _ => Address(rng.below(4)))
    var hall_name: Name = "h{step}", key = ""
    if rng.below(3) == 0 and not charges.is_empty() {
      charge = charges.remove(rng.below(charges.size))
      hall_name = charge.hall_name
      key = charge.key
      addresses.truncate(1)
    }

    clients = addresses.map(address => state.connect(address))
    if key == "" {
      for seat, client in clients { state.run(edit tx, client, :join("p{seat}", hall_name)) }
      for request in [Command.invite, :invite, :start] { state.run(edit tx, clients[0], request) }
      key = state.read_key(clients[0])
    } else {
      state.run(edit tx, clients[0], :rejoin(hall_name, key))
    }

    // Someone has to be cut off for the hall to wait, but the last to go may quit.
    for seat, client in clients {
      if seat > 0 and rng.below(2) == 0 { state.run(edit tx, client, :quit) }
      state.disconnect(edit tx, client)
    }

    charges.push(Charge { hall_name, key, address: addresses[addresses.size - 1] })
    counts = charges.map(charge => charges.count(other => other.address == charge.address))
    if charges.find_where(charge => not state.halls.has(charge.hall_name)) is some(closed) {
      expect counts.all(count => count <= counts[closed])
      expect counts[..closed].all(count => count < counts[closed])
      expect charges.size == state.max_waiting_halls + 1
      _ = charges.remove(closed)
    }

    expect charges.size <= state.max_waiting_halls and state.halls.size() == charges.size
    expect state.waiting_names() == charges.map(charge => charge.hall_name)
  }
}

test "a shared hall counts against the address of the last to leave it" {
  var state = State { turn_time: 90s }, tx = Tx.for_test()
  mals_address: Address = 2
  ann = state.connect(1)
  mal = state.connect(mals_address)
  state.run(edit tx, ann, :join("ann", "den"))
  state.run(edit tx, mal, :join("mal", "den"))
  for request in [Command.invite, :start] { state.run(edit tx, ann, request) }
  key = state.read_key(ann)

  is_mal_last = each(true, false)
  for client in if is_mal_last { [ann, mal] } else { [mal, ann] } {
    state.disconnect(edit tx, client)
  }

  for hall in 0..1000 { _ = state.desert_a_game(edit tx, "hall{hall}", mals_address) }

  again = state.connect(1)
  state.run(edit tx, again, :rejoin("den", key))
  expect state.take_output(again).text.starts_with(
    if is_mal_last { "Sorry, no seat is kept for that key.\n" } else { "ann is back.\n" }
  )
}

test "a player who is sent home isn't dealt in while their connection is closing" {
  var state = State { turn_time: 90s }, tx = Tx.for_test()
  clients = List.filled_by(4, _ => state.connect(one_address))
  for guest, client in clients { state.run(edit tx, client, :join("p{guest}", "main")) }
  _ = tasks.sleep(15m)
  for client in clients[1..] { state.hear_from(client, Clock.monotonic()) }
  state.tend_all(edit tx)

  state.run(edit tx, clients[1], :start)
  expect state.take_output(clients[0]).text.ends_with("\n{too_quiet}\n")
  expect state.take_output(clients[1]).text.contains("Scores: p1 0, p2 0, p3 0\n")
}

test "a start that comes just before the timer saves a quiet player" {
  var state = State { turn_time: 90s }, tx = Tx.for_test()
  clients = List.filled_by(3, _ => state.connect(one_address))
  for guest, client in clients { state.run(edit tx, client, :join("p{guest}", "main")) }
  _ = tasks.sleep(15m)
  expect state.halls_to_tend(Clock.monotonic()) == ["main"]

  state.run(edit tx, clients[0], :start)
  state.tend(edit tx, "main")
  expect clients.all(client => state.has_joined(client) and not state.is_dismissed(client))
}

// What a test knows of one person, from what they've done and been sent.
data Person { name: Name, client: ClientId, key: Text = "", has_quit: Bool = false }

// The names of those whose plays are reported in the text, apart from the band's rests.
fn players_in(text: Str) -> List<Text> {
  var names = List<Text>(), is_late = false
  for line in text.lines() {
    is_play = line.contains(" adds a ") or line.contains(" carries ")
    if is_play and not is_late { names.push(Text(line.cut(' ').0)) }
    is_late = line.starts_with("The band can't wait")
  }

  names
}

test "through long evenings, computers play just when they should, and keep no hall open" {
  var rng = random.new(each(0..12)), state = State { turn_time: 90s }, tx = Tx.for_test()
  var people =
    [Name("ann"), "bo", "cy"].map(name => Person { name, client: state.connect(one_address) })
  var stand_in_plays = 0
  for _ in 0..1000 {
    at = rng.below(3)
    actor = people[at]
    was_seated = state.has_joined(actor.client)
    polka = state.halls.get("den")?.polka()
    requests: List<Command> = [
      :join(actor.name, "den"),
      :rejoin("den", actor.key),
      :invite,
      :uninvite,
      :start,
      :play(:add(:hop)),
      :play(:add(:stamp)),
      :quit,
    ]

    request = requests.get(rng.below(10))
    if request is some(line) {
      var draft = copy state
      draft.run(edit tx, actor.client, line) catch _ { continue }
      state = draft
    } else if rng.below(3) == 0 {
      state.disconnect(edit tx, actor.client)
      people[at].client = state.connect(one_address)
    } else {
      _ = tasks.sleep(100s)
      state.tend_all(edit tx)
    }

    if was_seated { people[at].has_quit = request is some(:quit) }
    if state.has_joined(people[at].client) { people[at].has_quit = false }
    quitters = people.filter(person => person.has_quit).map(person => Text(person.name))

    for edit person in people {
      Outbox { text, is_last } = state.take_output(person.client)
      if text.contains("rejoin den") { person.key = key_in(text) }

      var players = players_in(text)
      if request is some(:play(_)) and not players.is_empty() {
        expect players.remove(0) == actor.name
      }

      expect players.all(name => name.starts_with("bot-") or quitters.has(name))
      stand_in_plays += players.count(name => quitters.has(name))

      if is_last {
        state.disconnect(edit tx, person.client)
        person.client = state.connect(one_address)
      }
    }

    if people.first_where(person => state.has_joined(person.client)) is some(person) {
      screen = state.hall_of(person.client).look(person.client)
      expect not screen.contains("It's bot-")
        and quitters.all(name => not screen.contains("It's {name}'s"))
    } else if state.halls.get("den") is some(hall) {
      expect state.waiting_names().has("den") and hall.polka() == polka
    }
  }

  expect stand_in_plays > 0
  for person in people { state.disconnect(edit tx, person.client) }
  _ = tasks.sleep(5m)
  state.tend_all(edit tx)
  expect state.halls.is_empty() and state.waiting_halls.size() == 0
}

// Runs the command as the server does, so that a refused one changes nothing.
fn State.attempt(edit self, edit tx: Tx, client: ClientId, request: Command) {
  var draft = copy self
  draft.run(edit tx, client, request) catch _ { return }
  self = draft
}

// One person, and all that they've been sent on any connection.
data Neighbor { name: Name, client: ClientId, heard: Text = "" }

fn Neighbor.key(self) -> Text? {
  Text(try @heard.lines().last_where(line => line.contains("type: rejoin den "))?.words().last())
}

type Deed = join | invite | uninvite | start | play | quit | hang_up | rejoin

// To rejoin, a person opens a new connection and leaves the old one to the server.
fn Neighbor.act(edit self, edit state: State, edit tx: Tx, deed: Deed) {
  request: Command = match deed {
    :join => :join(@name, "den")
    :invite => :invite
    :uninvite => :uninvite
    :start => :start
    :play => :play(:add(:rest))
    :quit => :quit
    :hang_up => return @reconnect(edit state, edit tx)
    :rejoin => {
      key = @key() else return
      @client = state.connect(one_address)
      :rejoin("den", key)
    }
  }

  state.attempt(edit tx, @client, request)
}

fn Neighbor.reconnect(edit self, edit state: State, edit tx: Tx) {
  state.disconnect(edit tx, @client)
  @client = state.connect(one_address)
}

// Returns what's new.
fn Neighbor.listen(edit self, edit state: State, edit tx: Tx) -> Text {
  Outbox { text, is_last } = state.take_output(@client)
  @heard.add(text)
  if is_last { @reconnect(edit state, edit tx) }
  text
}

test "whoever is in a hall has been told a key that takes their seat, and nobody else has" (
  deeds: List<(Guest, Deed)>,
) {
  var state = State { turn_time: 90s }, tx = Tx.for_test()
  var people =
    List.filled_by(4, guest => Neighbor { name: "p{guest}", client: state.connect(one_address) })
  for (guest, deed) in deeds {
    _ = tasks.sleep(1s)
    people[guest].act(edit state, edit tx, deed)
    for edit person in people { _ = person.listen(edit state, edit tx) }

    for person in people {
      if not state.has_joined(person.client) { continue }
      key = person.key() else ""
      var draft = copy state
      client = draft.connect(one_address)
      draft.run(edit tx, client, :rejoin("den", key))
      expect draft.take_output(client).text.starts_with("{person.name} is back.\n")
      expect people.count(other => other.heard.contains(key)) == 1
    }
  }
}

test "through long evenings, just the first play within 5 seconds of a band's rest is too late" {
  var rng = random.new(each(0..12)), state = State { turn_time: 2s }, tx = Tx.for_test()
  var people =
    List.filled_by(3, guest => Neighbor { name: "p{guest}", client: state.connect(one_address) })
  var rests = Map<Name, MonotonicTime>(), late_plays = 0
  for _ in 0..1500 {
    at = rng.below(3)
    deed = Deed.all.get(rng.below(14)) else Deed.play
    actor = people[at]
    var is_late = false
    if rng.below(3) == 0 {
      _ = tasks.sleep(1s * rng.below(6))
      state.tend_all(edit tx)
    } else if deed is :play and state.has_joined(actor.client) {
      is_late = rests.swap_remove(actor.name) is some(rested) and Clock.monotonic() - rested < 5s
      before = state.hall_of(actor.client).look(actor.client)
      people[at].act(edit state, edit tx, deed)
      if is_late {
        expect state.hall_of(actor.client).look(actor.client) == before
      }
    } else {
      people[at].act(edit state, edit tx, deed)
    }

    var news = List<Text>()
    for edit person in people { news.push(person.listen(edit state, edit tx)) }
    all_news = news.join("")
    expect all_news.contains("too late") == is_late
    if is_late {
      expect news[at] == "Sorry, that came too late, and the band rested for you.\n"
      expect all_news == news[at]
      late_plays += 1
    }

    for person in people {
      if all_news.contains("can't wait for {person.name}.") {
        rests[person.name] = Clock.monotonic()
      }
    }

    if all_news.contains("The ball is over.") or not state.halls.has("den") { rests.clear() }
  }

  expect late_plays > 0
}

// ann reads nothing for a whole second, in which the others repeat their deeds for as long as she's
// told of any. One who reads 100 KB a second empties a full outbox sooner than that.
test "nothing that the others keep doing disconnects a player, or keeps out their key" (
  is_in_a_game: Bool,
  deeds: List<(Guest, Deed)>,
) {
  var state = State { turn_time: 90s }, tx = Tx.for_test()
  var ann = Neighbor { name: "ann", client: state.connect(one_address) }
  var others =
    List.filled_by(4, guest => Neighbor { name: "p{guest}", client: state.connect(one_address) })
  ann.act(edit state, edit tx, :join)
  for edit other in others { other.act(edit state, edit tx, :join) }
  if is_in_a_game { ann.act(edit state, edit tx, :start) }

  for _ in 0..2 {
    _ = ann.listen(edit state, edit tx)
    _ = tasks.sleep(1s)
    var unread = -1
    while state.clients.at(ann.client).outbox.text.size > unread {
      unread = state.clients.at(ann.client).outbox.text.size
      for (guest, deed) in deeds {
        for edit other in others { _ = other.listen(edit state, edit tx) }
        others[guest].act(edit state, edit tx, deed)
      }
    }

    expect not state.is_dismissed(ann.client)
    ann.act(edit state, edit tx, :rejoin)
    expect state.has_joined(ann.client)
  }
}

// Each line would work, if it weren't for the limits.
test "a line is too fast just when its hall has had 30 in the last second, or its seat 10" {
  var rng = random.new(each(0..4)), state = State { turn_time: 90s }, tx = Tx.for_test()
  var clients = List.filled_by(2, _ => state.connect(one_address))
  for seat, client in clients { state.run(edit tx, client, :join("p{seat}", "den")) }
  keys = clients.map(client => state.read_key(client))
  _ = tasks.sleep(1s)

  // These are for the two seats, and then for the hall.
  limits = [10, 10, 30]
  var accepted = List.filled(3, List<MonotonicTime>()), refusals = [0; 3]
  for _ in 0..1000 {
    _ = tasks.sleep(5ms * rng.below(5))
    kind = min(rng.below(4), 2)
    newcomer = state.connect(one_address)
    has_computer = state.hall_of(clients[0]).look(clients[0]).contains("bot-")
    (client, request) = if kind < 2 {
      (newcomer, Command.rejoin("den", keys[kind]))
    } else if rng.below(3) == 0 {
      (newcomer, Command.join("di", "den"))
    } else {
      (clients[rng.below(2)], if has_computer { Command.uninvite } else { Command.invite })
    }

    now = Clock.monotonic()
    if accepted[kind].count(time => now - time < 1s) == limits[kind] {
      expect state.run(edit tx, client, request) fails Refusal.too_fast
      refusals[kind] += 1
    } else {
      expect state.run(edit tx, client, request) succeeds
      accepted[kind].push(now)
    }

    leaver = if kind < 2 and state.has_joined(newcomer) {
      replace(edit clients[kind], newcomer)
    } else {
      newcomer
    }

    state.disconnect(edit tx, leaver)
    for seated in clients { _ = state.take_output(seated) }
  }

  expect refusals.all(count => count > 0)
}

test "in as many games as there are players, everyone has each seat once" {
  size = each(3..=6)
  var rng = random.new(each(0..4)), state = State { turn_time: 90s }, tx = Tx.for_test()
  var clients = List<ClientId>()
  for seat in 0..size {
    if seat > 0 and rng.below(2) == 0 {
      state.run(edit tx, clients[0], :invite)
    } else {
      clients.push(state.connect(one_address))
      state.run(edit tx, clients[clients.size - 1], :join("p{seat}", "den"))
    }
  }

  var seats_had = Set<(Text, Int)>()
  for _ in 0..size {
    for client in clients { _ = state.take_output(client) }
    state.run(edit tx, clients[rng.below(clients.size)], :start)
    var heard = state.take_output(clients[0]).text
    scores = heard.cut_text("Scores: ").1?.cut('\n') else panic("no scores")
    for seat, score in scores.0.split_text(", ").list() { seats_had.add((score, seat)) }

    while not heard.contains("The ball is over.") {
      for client in clients { state.attempt(edit tx, client, :play(:add(:rest))) }
      heard = state.take_output(clients[0]).text
      for client in clients { _ = state.take_output(client) }
    }
  }

  expect seats_had.size == size * size
}
