// hall_secrecy.stet proves that a hall keeps its secrets. This tests the rest of the way, from the
// line that's typed to each client's outbox, by playing one evening with every possible deal.
import ./game { Game, Seeds }
import ./rigged { RiggedRandom }

// The layout and the keys are always the same, so only the owners vary.
fn seeds_for(owners_seed: Int) -> Seeds { Seeds { layout: 1, owners: owners_seed } }

// The first three have seats, in this order. di is in another hall, and ed is in none.
type Guest = ann | bo | cy | di | ed
type Event = types(Guest, Text) | reconnects(Guest) | time_runs_out

// Everything that can be asked without taking a turn, by everyone but the player whose turn it is.
fn prying(playing: Guest) -> List<Event> {
  lines = List.filled_by(10, plate => "move {plate + 1} f") + [
    "look", "try", "try stamp hop", "hop", "start", "join zed", "invite", "uninvite", "rules",
    "help",
  ]
  Guest.all
    .filter(guest => guest != playing)
    .flat_map(guest => lines.map(line => Event.types(guest, line)))
}

fn rejoining(guest: Guest) -> List<Event> {
  [:reconnects(guest), :types(guest, "rejoin main {"0{Int(guest) + 1}".repeat(16)}")]
}

fn evening() -> List<Event> {
  gathering: List<Event> = [
    :types(:ann, "join ann"),
    :types(:bo, "join bo"),
    :types(:cy, "join cy"),
    :types(:di, "join di barn"),
    :types(:ann, "start"),
  ]

  // The second dance breaks plates 2, 3 and 7.
  two_rounds: List<Event> = [
    :types(:ann, "stamp"),
    :time_runs_out,
    :types(:bo, "hop"),  // This is too late.
    :types(:cy, "hop"),
    :types(:bo, "stamp"),
    :types(:cy, "hop"),
    :time_runs_out,
  ]

  // These meet every refusal of a move. Plate 1 breaks on its new shelf.
  moves: List<Event> = [
    :types(:cy, "move 2 a"),
    :types(:cy, "move 1 d"),
    :types(:cy, "move 10 a"),
    :types(:cy, "move 1 a"),
    :types(:ann, "move 4 a"),
    :types(:ann, "move 4 b"),
    :types(:bo, "move 9 e"),
    :types(:ann, "move 4 f"),
    :types(:bo, "rest"),
    :types(:cy, "rest"),
    :types(:bo, "rest"),
    :types(:cy, "rest"),
    :types(:ann, "move 6 b"),
  ]

  [
    gathering,
    prying(:ann),
    rejoining(:bo),
    two_rounds,
    prying(:cy),
    rejoining(:ann),
    rejoining(:cy),
    moves,
  ].flat_map(events => events)
}

fn connect() -> ClientId {
  shared_state.change(Shared, (state, _) => state.connect(address: 0))
}

// For each event, what each guest was sent.
fn play_out(events: [Event], owners_seed: Int) -> List<List<Text>> {
  with Random = RiggedRandom(seeds_for(owners_seed)), Shared = state.new(2s) {
    var clients = Guest.all.map(_ => connect())
    var heard = List<List<Text>>()
    for event in events {
      match event {
        :types(guest, line) => run_line(clients[Int(guest)], line)
        :reconnects(guest) => {
          disconnect(clients[Int(guest)])
          clients[Int(guest)] = connect()
        }
        :time_runs_out => _ = tasks.within(2500ms, () => state.keep_time())
      }

      heard.push(clients.map(client => {
        shared_state.change(Shared, (state, _) => state.take_output(client)).text
      }))
    }

    heard
  }
}

// The numbers of the plates on the lines that have this mark.
fn plate_numbers(screen: Str, mark: Str) -> List<Int> {
  screen.lines()
    .filter(line => line.contains(mark))
    .filter_map(line => line.words().filter_map(word => word.to_int()).first())
}

// One seed for each of the 216 ways to deal to three players.
fn every_deal() -> List<Int> {
  var seeds = Map<List<Bool>, Int>(), seed = 0
  while seeds.size < 216 {
    game = Game.new(["ann", "bo", "cy"], seeds_for(seed))
    seeds[[0, 1].flat_map(seat => game.seen_by(seat).owners.map(owner => owner == seat))] = seed
    seed += 1
    expect seed < 10_000
  }

  seeds.values()
}

test "what a guest is sent depends only on their own plates, and on whose have broken" {
  events = evening()
  var texts = Map<(Int, Int, List<Int>), Text>(), deals = Set<List<Int>>()
  for seed in every_deal() {
    var owners = List.filled(9, -1), broken = List<Int>()
    for at, heard in play_out(events, seed) {
      if events[at] == :types(:ann, "start") and owners.has(-1) {
        for seat in 0..3 {
          for number in plate_numbers(heard[seat], "yours") { owners[number - 1] = seat }
        }
      }

      broken.extend(plate_numbers(heard[0], ">| CRASH"))
      for guest, text in heard {
        known = List.filled_by(9, plate => {
          may_know = owners[plate] == guest or (guest < 3 and broken.has(plate + 1))
          if may_know { owners[plate] } else { -1 }
        })

        expect texts.get_or_insert((at, guest, known), text) == text
      }
    }

    deals.add(owners)
  }

  expect deals.size == 216
}

test "that evening has each kind of reply, and leaves secrets to keep" {
  heard = play_out(evening(), 2).flat_map(texts => texts).join("")
  expect Set.of(plate_numbers(heard, ">| CRASH")) == Set.of([1, 2, 3, 7])
  for refusal in MoveRefusal.all { expect heard.contains(refusal.reason) }
  for words in [
    "no moves left", "isn't your turn", "carries", "Rehearsing", "is back", "can't wait",
    "too late",
  ] {
    expect heard.contains(words)
  }
}

// bot-1 has the second seat. bo quits in the second round, and comes back in the fourth.
fn evening_with_computers() -> List<Event> {
  gathering: List<Event> = [
    :types(:ann, "join ann"),
    :types(:ann, "invite"),
    :types(:bo, "join bo"),
    :types(:di, "join di barn"),
    :types(:ann, "start"),
    :types(:ann, "stamp"),
    :types(:bo, "hop"),
    :types(:bo, "quit"),
    :reconnects(:bo),
    :time_runs_out,
    :types(:ann, "hop"),  // This is too late.
    :types(:ann, "stamp"),
  ]

  [gathering, prying(:ann), rejoining(:bo), [:types(:ann, "hop"), :types(:bo, "look")]].flat_map(
    events => events
  )
}

test "a computer's plays depend only on its own plates, and nothing else that's sent does" {
  events = evening_with_computers()
  var texts = Map<(Int, Int, List<Int>, List<Text>), Text>()
  var choices = Map<(List<Int>, List<Text>), Text>()
  for seed in every_deal() {
    game = Game.new(["ann", "bot-1", "bo"], seeds_for(seed))
    owned = List.filled_by(3, seat => {
      List.filled_by(9, plate => plate).filter(plate => game.seen_by(seat).owners[plate] == seat)
    })

    // Each play, and the owner of each plate that has broken, which everyone may know.
    var news = List<Text>()
    for at, heard in play_out(events, seed) {
      for line in heard[0].lines() {
        if line.contains(">| CRASH") {
          plate = plate_numbers(line, "CRASH")[0] - 1
          news.push("{plate} was in seat {owned.find_where(plates => plates.has(plate)) else -1}")
        } else if line.contains(" adds a ") or line.contains(" carries ") {
          seat = ["ann", "bot-1", "bo"].find(line.cut(' ').0) else panic("nobody played")
          expect choices.get_or_insert((owned[seat], news), line) == line
          news.push(line)
        }
      }

      for guest, text in heard {
        own = if guest == 0 { owned[0] } else if guest == 1 { owned[2] } else { [] }
        expect texts.get_or_insert((at, guest, own, if guest < 2 { news } else { [] }), text)
          == text
      }
    }

    expect news.count(line => line.starts_with("bot-1 ")) == 4
    expect news.count(line => line.starts_with("bo ")) == 3
  }
}
