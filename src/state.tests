import random
import ./game { Play }
import ./rigged { RiggedRandom }

// Where clients come from, in a test that isn't about addresses.
const one_address: Address = 0

fn State.tend_all(edit self, edit tx: Tx) {
  for hall_name in @halls_to_tend(Clock.monotonic()) { @tend(edit tx, hall_name) }
}

fn State.waiting_names(self) -> List<Name> {
  @waiting_halls.longest_first().map(wait => wait.hall_name)
}

// The last key that the text gives.
fn key_in(text: Str) -> Text? {
  Text(try text.lines().last_where(line => line.contains("type: rejoin "))?.words().last())
}

fn State.read_key(edit self, client: ClientId) -> Text {
  key_in(@take_output(client).text) else panic("no key")
}

// Runs the command as the server does, so that a failure changes nothing. Returns false for one.
fn State.attempt(edit self, edit tx: Tx, client: ClientId, request: Command) -> Bool {
  var draft = copy self
  draft.run(edit tx, client, request) catch _ { return false }
  self = draft
  true
}

// One person, and all that they've been sent on any connection.
data Neighbor { name: Name, client: ClientId, heard: Text = "", key: Text? = none }

type Guest = Int where 0 <= it < 4  // an index into `Evening.people`

type Deed =
  | join
  | invite
  | uninvite
  | start
  | play(Play)
  | look
  | quit
  | hang_up
  | rejoin  // with their own key, on a new connection. The old one is left to the server.
  | try_key_of(Guest)  // on the connection that they have
  | let_time_pass(Spells)

type Spells = Int where 0 <= it < 4  // of 15 minutes, after a first 90 seconds

// What a person can do in a moment, without another's key.
type OwnDeed = Deed where it is not (:try_key_of(_) | :let_time_pass(_))

// A server, and the people p0, p1 and so on, who meet in its den.
type Evening { state: State, tx: Tx, people: List<Neighbor> }

fn Evening.new(count: Size, turn_time: Duration = 90s) -> Evening {
  var state = State { turn_time }
  people = List.filled_by(count, guest => {
    Neighbor { name: "p{guest}", client: state.connect(one_address) }
  })

  Evening { state, tx: Tx.for_test(), people }
}

// Returns false if their command failed.
fn Evening.act(edit self, guest: Size, deed: Deed) -> Bool {
  request: Command = match deed {
    :join => :join(@people[guest].name, "den")
    :invite => :invite
    :uninvite => :uninvite
    :start => :start
    :play(play) => :play(play)
    :look => :look
    :quit => :quit
    :hang_up => {
      @reconnect(guest)
      return true
    }
    :rejoin => {
      key = copy (@people[guest].key else return true)
      @people[guest].client = @state.connect(one_address)
      :rejoin("den", key)
    }
    :try_key_of(owner) => :rejoin("den", @people[owner].key else "")
    :let_time_pass(spells) => {
      for _ in 0..=spells * 10 { @wait(90s) }
      return true
    }
  }

  @state.attempt(edit @tx, @people[guest].client, request)
}

fn Evening.reconnect(edit self, guest: Size) {
  for _ in 0..2 { @state.disconnect(edit @tx, @people[guest].client) }  // A cleanup may run twice.
  @people[guest].client = @state.connect(one_address)
}

fn Evening.wait(edit self, time: Duration) {
  _ = tasks.sleep(time)
  @state.tend_all(edit @tx)
}

// Returns what's new. A person who has been sent away connects again.
fn Evening.listen(edit self, guest: Size) -> Text {
  Outbox { text, is_last } = @state.take_output(@people[guest].client)
  @people[guest].heard.add(text)
  if key_in(text) is some(key) { @people[guest].key = key }
  if is_last { @reconnect(guest) }
  text
}

fn Evening.all_listen(edit self) -> List<Text> {
  List.filled_by(@people.size, guest => @listen(guest))
}

fn Evening.is_seated(self, guest: Size) -> Bool { @state.has_joined(@people[guest].client) }

fn Evening.screen_of(self, guest: Size) -> Text {
  client = @people[guest].client
  @state.hall_of(client).look(client)
}

// Every connection that was ever made ends, and the last wait runs out.
fn Evening.expect_to_leave_nothing(edit self) {
  for client in 0..@state.next_client { @state.disconnect(edit @tx, client) }
  @wait(5m)
  expect @state.clients.is_empty() and @state.halls.is_empty() and @state.waiting_halls.size() == 0
}

test "the seeds are drawn in the order that RiggedRandom expects" {
  seeds = Seeds { layout: 1, owners: 2 }
  with Random = RiggedRandom(seeds) {
    for _ in 0..2 { expect random_seeds() == seeds }
  }
}

test "a client that stops reading is dismissed, and its outbox stops growing" {
  var state = State { turn_time: 90s }, tx = Tx.for_test()
  slow = state.connect(one_address)
  state.run(edit tx, slow, :join("slow", "main"))
  for _ in 0..1000 {
    _ = tasks.sleep(100ms)
    guest = state.connect(one_address)
    state.run(edit tx, guest, :join("guest", "main"))
    state.disconnect(edit tx, guest)
  }

  outbox = state.take_output(slow)
  expect outbox.is_last and outbox.text.ends_with("\nYou fell too far behind.\n")
  expect outbox.text.size < max_outbox_size + 100
}

// Four guests begin in a game, and then do anything at all.
test "no order of events panics, or leaves anything behind" (deeds: List<(Guest, Deed)>) {
  var evening = Evening(4)
  for guest in 0..4 { expect evening.act(guest, :join) }
  expect evening.act(0, :start)
  _ = evening.all_listen()

  for (guest, deed) in deeds {
    _ = evening.act(guest, deed)
    is_deserted = evening.state.halls.get("den")?.is_deserted() else false
    expect evening.state.waiting_names().has("den") == is_deserted
  }

  evening.expect_to_leave_nothing()
}

// Three players start a game and are cut off. Returns the first one's key.
fn State.desert_a_game(
  edit self,
  edit tx: Tx,
  hall_name: Name,
  address: Address = one_address,
) -> Text {
  clients = List.filled_by(3, _ => @connect(address))
  for seat, client in clients { @run(edit tx, client, :join("p{seat}", hall_name)) }
  @run(edit tx, clients[0], :start)
  key = @read_key(clients[0])
  for client in clients { @disconnect(edit tx, client) }
  key
}

// Returns whether the key gave a new client a seat. That client then stays.
fn State.try_key(edit self, edit tx: Tx, hall_name: Name, key: Str) -> Bool {
  client = @connect(one_address)
  @run(edit tx, client, :rejoin(hall_name, key))
  @has_joined(client)
}

test "1,000 halls can wait, and one more closes the one that has waited longest" {
  var state = State { turn_time: 90s }, tx = Tx.for_test()
  den_key = state.desert_a_game(edit tx, "den")
  keys = List.filled_by(each(999, 1000), hall => state.desert_a_game(edit tx, "hall{hall}"))

  expect state.halls.size() == 1000
  expect state.try_key(edit tx, "den", den_key) == (keys.size == 999)
  for hall, key in keys { expect state.try_key(edit tx, "hall{hall}", key) }
}

test "a hall that's back in use isn't counted as waiting, and waits last if it empties again" {
  var state = State { turn_time: 90s, max_waiting_halls: 2 }, tx = Tx.for_test()
  den_key = state.desert_a_game(edit tx, "den")
  client = state.connect(one_address)
  state.run(edit tx, client, :rejoin("den", den_key))
  barn_key = state.desert_a_game(edit tx, "barn")
  _ = state.desert_a_game(edit tx, "inn")
  expect state.halls.keys().sorted() == ["barn", "den", "inn"]

  expect not state.try_key(edit tx, "barn", "not {barn_key}")
  state.disconnect(edit tx, client)
  expect state.halls.keys().sorted() == ["den", "inn"]
  _ = state.desert_a_game(edit tx, "mill")
  expect state.halls.keys().sorted() == ["den", "mill"]
}

type HallName = den | barn | inn
type Minutes = Int where 0 <= it <= 5
type Visit = new_game | right_key(Departure) | wrong_key

data Wait { hall_name: Name, key: Text, minutes: Int = 0 }

// Nobody stays, so every hall is either waiting or closed.
test "the halls that wait agree with a plain list" (visits: List<(Minutes, HallName, Visit)>) {
  var state = State { turn_time: 90s, max_waiting_halls: 2 }, tx = Tx.for_test()
  var waits = List<Wait>()
  for (minutes, hall, visit) in visits {
    _ = tasks.sleep(1m * minutes)
    state.tend_all(edit tx)
    for edit wait in waits { wait.minutes += minutes }
    waits.retain(wait => wait.minutes < 5)

    hall_name = Name.of(hall.name) else panic("not a name")
    found = waits.find_where(wait => wait.hall_name == hall_name)
    client = state.connect(one_address)
    match (visit, found) {
      (:new_game, none) => {
        waits.push(Wait { hall_name, key: state.desert_a_game(edit tx, hall_name) })
        if waits.size > 2 { _ = waits.remove(0) }
      }
      (:new_game, some(_)) =>
        expect state.run(edit tx, client, :join("di", hall_name)) fails Refusal.hall_busy
      (:right_key(departure), some(at)) => {
        wait = waits.remove(at)
        state.run(edit tx, client, :rejoin(hall_name, wait.key))
        screen = state.take_output(client).text
        expect screen.contains("The polka: no steps yet") and screen.contains("Your turn")
        if departure is :quit { state.run(edit tx, client, :quit) }
        waits.push(Wait { ..wait, minutes: 0 })
      }
      else => expect not state.try_key(edit tx, hall_name, "wrong")
    }

    state.disconnect(edit tx, client)
    expect state.waiting_names() == waits.map(wait => wait.hall_name)
    expect state.halls.keys().sorted() == waits.map(wait => wait.hall_name).sorted()
  }
}

// A waiting hall, and the address that its last player left from.
data Charge { hall_name: Name, key: Text, address: Address }

// In each step, up to three players from any addresses start a game or come back to one, and leave.
test "the limit closes the longest wait of the addresses that have the most" {
  var rng = random.new(each(0..8)), tx = Tx.for_test(), charges = List<Charge>()
  var state = State { turn_time: 90s, max_waiting_halls: each(1, 4, 7) }
  for step in 0..60 {
    var addresses = List.filled_by(1 + rng.below(3), _ => Address(rng.below(4)))
    var hall_name: Name = "h{step}", key = ""
    if rng.below(3) == 0 and not charges.is_empty() {
      charge = charges.remove(rng.below(charges.size))
      hall_name = charge.hall_name
      key = charge.key
      addresses.truncate(1)
    }

    clients = addresses.map(address => state.connect(address))
    if key == "" {
      for seat, client in clients { state.run(edit tx, client, :join("p{seat}", hall_name)) }
      for request in [Command.invite, :invite, :start] { state.run(edit tx, clients[0], request) }
      key = state.read_key(clients[0])
    } else {
      state.run(edit tx, clients[0], :rejoin(hall_name, key))
    }

    // Someone has to be cut off for the hall to wait, but the last to go may quit.
    for seat, client in clients {
      if seat > 0 and rng.below(2) == 0 { state.run(edit tx, client, :quit) }
      state.disconnect(edit tx, client)
    }

    charges.push(Charge { hall_name, key, address: addresses[addresses.size - 1] })
    counts = charges.map(charge => charges.count(other => other.address == charge.address))
    if charges.find_where(charge => not state.halls.has(charge.hall_name)) is some(closed) {
      expect counts.all(count => count <= counts[closed])
      expect counts[..closed].all(count => count < counts[closed])
      expect charges.size == state.max_waiting_halls + 1
      _ = charges.remove(closed)
    }

    expect charges.size <= state.max_waiting_halls and state.halls.size() == charges.size
    expect state.waiting_names() == charges.map(charge => charge.hall_name)
  }
}

test "a shared hall counts against the address of the last to leave it" {
  var state = State { turn_time: 90s }, tx = Tx.for_test()
  mals_address: Address = 2
  ann = state.connect(1)
  mal = state.connect(mals_address)
  state.run(edit tx, ann, :join("ann", "den"))
  state.run(edit tx, mal, :join("mal", "den"))
  for request in [Command.invite, :start] { state.run(edit tx, ann, request) }
  key = state.read_key(ann)

  is_mal_last = each(true, false)
  for client in if is_mal_last { [ann, mal] } else { [mal, ann] } {
    state.disconnect(edit tx, client)
  }

  for hall in 0..1000 { _ = state.desert_a_game(edit tx, "hall{hall}", mals_address) }

  again = state.connect(1)
  state.run(edit tx, again, :rejoin("den", key))
  expect state.take_output(again).text.starts_with(
    if is_mal_last { "Sorry, no seat is kept for that key.\n" } else { "ann is back.\n" }
  )
}

test "a player who is sent home isn't dealt in while their connection is closing" {
  var state = State { turn_time: 90s }, tx = Tx.for_test()
  clients = List.filled_by(4, _ => state.connect(one_address))
  for guest, client in clients { state.run(edit tx, client, :join("p{guest}", "main")) }
  _ = tasks.sleep(15m)
  for client in clients[1..] { state.hear_from(client, Clock.monotonic()) }
  state.tend_all(edit tx)

  state.run(edit tx, clients[1], :start)
  expect state.take_output(clients[0]).text.ends_with("\n{too_quiet}\n")
  expect state.take_output(clients[1]).text.contains("Scores: p1 0, p2 0, p3 0\n")
}

test "a start that comes just before the timer saves a quiet player" {
  var state = State { turn_time: 90s }, tx = Tx.for_test()
  clients = List.filled_by(3, _ => state.connect(one_address))
  for guest, client in clients { state.run(edit tx, client, :join("p{guest}", "main")) }
  _ = tasks.sleep(15m)
  expect state.halls_to_tend(Clock.monotonic()) == ["main"]

  state.run(edit tx, clients[0], :start)
  state.tend(edit tx, "main")
  expect clients.all(client => state.has_joined(client) and not state.is_dismissed(client))
}

// The names of those whose plays are reported in the text, apart from the band's rests.
fn players_in(text: Str) -> List<Text> {
  var names = List<Text>(), is_late = false
  for line in text.lines() {
    is_play = line.contains(" adds a ") or line.contains(" carries ")
    if is_play and not is_late { names.push(Text(line.cut(' ').0)) }
    is_late = line.starts_with("The band can't wait")
  }

  names
}

test "through long evenings, computers play just when they should, and keep no hall open" {
  var rng = random.new(each(0..12)), evening = Evening(3), quitters = Set<Text>()
  var stand_in_plays = 0
  for _ in 0..1000 {
    at = rng.below(3)
    actor = Text(evening.people[at].name)
    was_seated = evening.is_seated(at)
    polka = evening.state.halls.get("den")?.polka()
    deeds: List<Deed> = [
      :join,
      :try_key_of(at),
      :invite,
      :uninvite,
      :start,
      :play(:add(:hop)),
      :play(:add(:stamp)),
      :quit,
    ]

    deed = deeds.get(rng.below(10))
    if deed is some(typed) {
      if not evening.act(at, typed) { continue }
    } else if rng.below(3) == 0 {
      evening.reconnect(at)
    } else {
      evening.wait(100s)
    }

    if was_seated or evening.is_seated(at) { quitters.swap_remove(actor) }
    if was_seated and deed is some(:quit) { quitters.add(actor) }

    for text in evening.all_listen() {
      var players = players_in(text)
      if deed is some(:play(_)) and not players.is_empty() { expect players.remove(0) == actor }
      expect players.all(name => name.starts_with("bot-") or quitters.has(name))
      stand_in_plays += players.count(name => quitters.has(name))
    }

    if [0, 1, 2].first_where(guest => evening.is_seated(guest)) is some(guest) {
      screen = evening.screen_of(guest)
      expect not screen.contains("It's bot-")
        and quitters.all(name => not screen.contains("It's {name}'s"))
    } else if evening.state.halls.get("den") is some(hall) {
      expect evening.state.waiting_names().has("den") and hall.polka() == polka
    }
  }

  expect stand_in_plays > 0
  evening.expect_to_leave_nothing()
}

test "whoever is in a hall has been told a key that takes their seat, and nobody else has" (
  deeds: List<(Guest, OwnDeed)>,
) {
  var evening = Evening(4)
  for (guest, deed) in deeds {
    _ = tasks.sleep(1s)
    _ = evening.act(guest, deed)
    _ = evening.all_listen()

    for at, person in evening.people {
      if not evening.is_seated(at) { continue }
      key = person.key else ""
      var trial = copy evening.state, tx = Tx.for_test()
      client = trial.connect(one_address)
      trial.run(edit tx, client, :rejoin("den", key))
      expect trial.take_output(client).text.starts_with("{person.name} is back.\n")
      expect evening.people.count(other => other.heard.contains(key)) == 1
    }
  }
}

test "through long evenings, just the first play within 5 seconds of a band's rest is too late" {
  var rng = random.new(each(0..12)), evening = Evening(3, turn_time: 2s)
  var rests = Map<Name, MonotonicTime>(), late_plays = 0
  rest = Deed.play(:add(:rest))
  deeds: List<Deed> = [:join, :invite, :uninvite, :start, rest, :quit, :hang_up, :rejoin]
  for _ in 0..1500 {
    at = rng.below(3)
    deed = deeds.get(rng.below(14)) else rest
    var is_late = false
    if rng.below(3) == 0 {
      evening.wait(1s * rng.below(6))
    } else if deed == rest and evening.is_seated(at) {
      rested = rests.swap_remove(evening.people[at].name)
      is_late = rested is some(time) and Clock.monotonic() - time < 5s
      before = evening.screen_of(at)
      _ = evening.act(at, deed)
      if is_late { expect evening.screen_of(at) == before }
    } else {
      _ = evening.act(at, deed)
    }

    news = evening.all_listen()
    all_news = news.join("")
    expect all_news.contains("too late") == is_late
    if is_late {
      expect news[at] == "Sorry, that came too late, and the band rested for you.\n"
      expect all_news == news[at]
      late_plays += 1
    }

    for person in evening.people {
      if all_news.contains("can't wait for {person.name}.") {
        rests[person.name] = Clock.monotonic()
      }
    }

    is_over = all_news.contains("The ball is over.") or not evening.state.halls.has("den")
    if is_over { rests.clear() }
  }

  expect late_plays > 0
}

// The reader takes nothing for a whole second, in which the others repeat their deeds for as long
// as she's told of any. One who reads 100 KB a second empties a full outbox sooner than that.
test "nothing that the others keep doing disconnects a player, or keeps out their key" (
  is_in_a_game: Bool,
  deeds: List<(Guest, OwnDeed)>,
) {
  var evening = Evening(5)
  reader = 4
  for guest in [reader, 0, 1, 2, 3] { expect evening.act(guest, :join) }
  if is_in_a_game { expect evening.act(reader, :start) }

  for _ in 0..2 {
    _ = evening.listen(reader)
    _ = tasks.sleep(1s)
    client = evening.people[reader].client
    var unread = -1
    while evening.state.clients.at(client).outbox.text.size > unread {
      unread = evening.state.clients.at(client).outbox.text.size
      for (guest, deed) in deeds {
        for other in 0..reader { _ = evening.listen(other) }
        _ = evening.act(guest, deed)
      }
    }

    expect not evening.state.is_dismissed(client)
    expect evening.act(reader, :rejoin) and evening.is_seated(reader)
  }
}

// Each line would work, if it weren't for the limits.
test "a line is too fast just when its hall has had 30 in the last second, or its seat 10" {
  var rng = random.new(each(0..4)), state = State { turn_time: 90s }, tx = Tx.for_test()
  var clients = List.filled_by(2, _ => state.connect(one_address))
  for seat, client in clients { state.run(edit tx, client, :join("p{seat}", "den")) }
  keys = clients.map(client => state.read_key(client))
  _ = tasks.sleep(1s)

  // These are for the two seats, and then for the hall.
  limits = [10, 10, 30]
  var accepted = List.filled(3, List<MonotonicTime>()), refusals = [0; 3]
  for _ in 0..1000 {
    _ = tasks.sleep(5ms * rng.below(5))
    kind = min(rng.below(4), 2)
    newcomer = state.connect(one_address)
    has_computer = state.hall_of(clients[0]).look(clients[0]).contains("bot-")
    (client, request) = if kind < 2 {
      (newcomer, Command.rejoin("den", keys[kind]))
    } else if rng.below(3) == 0 {
      (newcomer, Command.join("di", "den"))
    } else {
      (clients[rng.below(2)], if has_computer { Command.uninvite } else { Command.invite })
    }

    now = Clock.monotonic()
    if accepted[kind].count(time => now - time < 1s) == limits[kind] {
      expect state.run(edit tx, client, request) fails Refusal.too_fast
      refusals[kind] += 1
    } else {
      expect state.run(edit tx, client, request) succeeds
      accepted[kind].push(now)
    }

    leaver = if kind < 2 and state.has_joined(newcomer) {
      replace(edit clients[kind], newcomer)
    } else {
      newcomer
    }

    state.disconnect(edit tx, leaver)
    for seated in clients { _ = state.take_output(seated) }
  }

  expect refusals.all(count => count > 0)
}

test "in as many games as there are players, everyone has each seat once" {
  size = each(3..=6)
  var rng = random.new(each(0..4)), state = State { turn_time: 90s }, tx = Tx.for_test()
  var clients = List<ClientId>()
  for seat in 0..size {
    if seat > 0 and rng.below(2) == 0 {
      state.run(edit tx, clients[0], :invite)
    } else {
      clients.push(state.connect(one_address))
      state.run(edit tx, clients[clients.size - 1], :join("p{seat}", "den"))
    }
  }

  var seats_had = Set<(Text, Int)>()
  for _ in 0..size {
    for client in clients { _ = state.take_output(client) }
    state.run(edit tx, clients[rng.below(clients.size)], :start)
    var heard = state.take_output(clients[0]).text
    scores = heard.cut_text("Scores: ").1?.cut('\n') else panic("no scores")
    for seat, score in scores.0.split_text(", ").list() { seats_had.add((score, seat)) }

    while not heard.contains("The ball is over.") {
      for client in clients { _ = state.attempt(edit tx, client, :play(:add(:rest))) }
      heard = state.take_output(clients[0]).text
      for client in clients { _ = state.take_output(client) }
    }
  }

  expect seats_had.size == size * size
}
