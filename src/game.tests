import ./show

type PlayerCount = Int where min_players <= it <= max_players
type PlateIndex = Int where -1 <= it <= 18
type Try = add(Step) | move(PlateIndex, Shelf)

fn new_game(player_count: PlayerCount, seed: Int = 1) -> Game {
  Game.new(List.filled_by(player_count, seat => "p{seat}"), Seeds { layout: seed, owners: ~seed })
}

fn Game.add(edit self, step: Step) -> Dance? { @play(@seat_to_play(), :add(step)) }

test "everyone is dealt one plate of each kind" (player_count: PlayerCount, seed: Int) {
  game = new_game(player_count, seed)
  dealt =
    List.filled_by(game.owners.size, index => (game.owners[index], game.board.plates[index].china))
  expect dealt.size == 3 * player_count
  for seat in 0..player_count { expect China.all.all(china => dealt.has((seat, china))) }
}

test "everyone plays once a round, and has the last word equally often" {
  (player_count, rounds) = each((3, 6), (4, 8), (5, 5), (6, 6))
  var game = new_game(player_count), last_words = List.filled(player_count, 0)
  for round in 1..=rounds {
    var seats = List<Int>()
    for turn in 1..=player_count {
      seats.push(game.seat_to_play())
      expect game.add(:rest)?.round == if turn == player_count { round } else { none }
    }

    expect seats.sorted() == List.filled_by(player_count, seat => seat)
    last_words[seats[player_count - 1]] += 1
  }

  expect last_words.all(count => count == rounds / player_count)
  expect game.players.all(player => player.score == 3 * rounds)
  expect game.winners().size == player_count
  expect game.add(:rest) fails TurnRefusal.game_over
}

test "a player may move two plates in a game, and a refused move isn't counted" {
  var game = new_game(3)
  expect game.play(1, :add(:stamp)) fails TurnRefusal.not_your_turn
  expect game.play(0, :move(99, :a)) fails MoveRefusal.no_such_plate

  for moves_left in [2, 1, 0] {
    while game.seat_to_play() != 0 { _ = game.add(:rest) }
    shelf = Shelf.all.first_where(shelf => {
      not game.board.plates[0].is_on(shelf) and game.board.count_on(shelf) < 3
    }) else panic("no room")

    if moves_left == 0 {
      expect game.play(0, :move(0, shelf)) fails TurnRefusal.no_moves_left
    } else {
      _ = game.play(0, :move(0, shelf))
      expect game.board.plates[0].is_on(shelf)
    }
  }
}

test "the game ends early when all the china is broken" {
  var game = new_game(3)
  for shelf in Shelf.all {
    in_time = Polka { steps: [:stamp] }.followed_by(List.filled(shelf.interval - 1, Step.rest))
    for _ in 0..2 { game.board.dance(in_time) }
  }

  for _ in 0..3 { _ = game.add(:rest) }
  expect game.is_over and game.round == 1
  expect game.players.all(player => player.score == 0)
}

test "points decide the winner, and then distance from the edge" (seed: Int) {
  var game = new_game(3, seed), crept = List.filled(3, 0)
  game.board.dance(Polka { steps: [:stamp, :rest, :rest] })
  game.is_over = true
  for index, plate in game.board.plates {
    if plate.place is :on(_, notch) { crept[game.owners[index]] += notch }
  }

  for seat in 0..3 {
    expect game.winners().has(seat) == (crept[seat] == crept.min())
  }

  worst = crept.find_max_by(notches => notches) else panic("no players")
  game.players[worst].score += 1
  expect game.winners() == [worst]
}

test "any game keeps to the rules" (player_count: PlayerCount, seed: Int, tries: List<Try>) {
  var game = new_game(player_count, seed), scores = List.filled(player_count, 0), turn = 0
  while not game.is_over {
    before = game
    attempt = if turn < tries.size { tries[turn] } else { Try.add(Step.all[turn * turn % 7 % 3]) }
    turn += 1
    play: Play = match attempt {
      :add(step) => :add(step)
      :move(plate, shelf) => :move(plate, shelf)
    }

    dance = game.play(game.seat_to_play(), play) catch _ {
      expect play is :move(_, _) and game == before
      continue
    }

    if dance is some(danced) {
      expect danced.polka.steps == before.polka.steps + if play is :add(step) { [step] } else { [] }
      expect game.board.plates == danced.board.plates.map(plate => plate.after(danced.polka))
      for index, plate in game.board.plates {
        if plate.place is not :broken { scores[game.owners[index]] += 1 }
      }
    }

    expect game.players.map(player => Int(player.score)) == scores
    expect Shelf.all.all(shelf => game.board.count_on(shelf) <= game.board.plates_per_shelf)
    expect game.polka.steps.size <= 12
  }

  expect game.winners().size > 0 and game.winners().all(seat => scores[seat] == scores.max())
}

test "a tie goes to the most notches in all, and not to the plate that's furthest from the edge" {
  // ann's standing plates have 10 and 10 notches left, and bo's have 15 and 2.
  notches_left: List<Int?> = [10, 15, 24, 10, 2, none, none, none, none]
  plates = List.filled_by(9, index => {
    Plate {
      china: China.all[index / 3],
      place: if notches_left[index] is some(left) {
        :on(Shelf.all[index], edge - left)
      } else {
        :broken
      },
    }
  })

  game = Game {
    players: [("ann", 12), ("bo", 12), ("cy", 9)].map(((name, score)) => Player { name, score }),
    board: board.board_with(plates),
    round: 6,
    is_over: true,
    owners: [0, 1, 2, 0, 1, 2, 0, 1, 2],
  }

  expect show.ending(game.seen_by(0))
    .ends_with("\nann wins with 12 points, and the most notches left in all!")
}

// Every way to deal one kind of plate.
fn every_order(player_count: Int) -> List<List<Seat>> {
  if player_count == 0 { return [[]] }
  every_order(player_count - 1).flat_map(order => {
    List.filled_by(player_count, at => order[..at] + [Seat(player_count - 1)] + order[at..])
  })
}

// A slow model, which gives the seat's total in every deal that fits what the viewer knows.
fn possible_totals(view: View, seat: Seat, orders: [List<Seat>]) -> Set<Int> {
  var totals = Set.of([0])
  for kind in 0..3 {
    first = kind * view.players.size
    var sums = Set<Int>()
    for order in orders {
      var fits = true, left = 0
      for at, owner in order {
        if view.owners[first + at] is some(known) and known != owner { fits = false }
        if owner == seat and view.board.plates[first + at].place is :on(_, notch) {
          left = 24 - notch
        }
      }

      if fits { sums.extend(totals.map(total => total + left)) }
    }

    totals = sums
  }

  totals
}

test "a player's notches left are given exactly when every deal that fits the view agrees" {
  player_count = each(3..=6)
  orders = every_order(player_count)
  var given = 0, withheld = 0
  for seed in 0..5 {
    var game = new_game(player_count, seed), rng = random.new(seed)
    while not game.is_over {
      if game.add(Step.all[rng.below(3)]) is none { continue }
      for viewer in 0..player_count {
        view = game.seen_by(viewer)
        for seat in 0..player_count {
          totals = possible_totals(view, seat, orders)
          if view.notches_left(seat) is some(left) {
            expect totals == Set.of([left])
            if seat != viewer and not game.is_over { given += 1 }
          } else {
            expect totals.size > 1
            withheld += 1
          }
        }
      }
    }
  }

  expect given > 0 and withheld > 0
}
