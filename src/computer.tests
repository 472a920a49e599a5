import random
import ./game { Game, Seat, Seeds }

// Saucers 1 to 3 are on A, E and B, dishes 4 to 6 on D, F and F, and platters 7 to 9 on D, C and E.
// The first seat owns 2, 6 and 8, the second 1, 4 and 7, and the third 3, 5 and 9.
pub const the_deal = Seeds { layout: 2016417, owners: 150 }

fn game_after(seeds: Seeds, plays: [Play]) -> Game {
  var game = Game.new(["ann", "bo", "cy"], seeds)
  for play in plays { _ = game.play(game.seat_to_play(), play) }
  game
}

fn owners_in(game: Game) -> List<Seat> {
  List.filled_by(game.board.plates.size, plate => {
    seats = List<Seat>.filled_by(game.players.size, seat => seat)
    seats.first_where(seat => game.seen_by(seat).owners[plate] == seat) else panic("no owner")
  })
}

test "the deal that these tests share is as it's described" {
  game = game_after(the_deal, [])
  for plate, shelf in [Shelf.a, :e, :b, :d, :f, :f, :d, :c, :e] {
    expect game.board.plates[plate].is_on(shelf)
  }

  expect owners_in(game) == [1, 0, 2, 1, 2, 0, 1, 0, 2]
}

test "after a stamp, a computer carries its saucer to the first of the best shelves" {
  view = game_after(the_deal, [:add(:stamp)]).seen_by(1)
  expect worth(view, :add(:stamp)) == -54
  for shelf in [Shelf.b, :c, :e] { expect worth(view, :move(0, shelf)) == -30 }
  expect choose(view) == :move(0, :b)

  next = game_after(the_deal, [:add(:stamp), :move(0, :b)]).seen_by(2)
  expect choose(next) == :add(:rest) and worth(next, :add(:rest)) == 14
}

test "a computer plays the same if the others have each other's plates" {
  swapped = Seeds { ..the_deal, owners: 279 }
  expect owners_in(game_after(swapped, [])) == [1, 2, 0, 1, 0, 2, 1, 2, 0]
  expect choose(game_after(each(the_deal, swapped), [:add(:hop)]).seen_by(1)) == :move(3, :a)
}

// A slow model, which tries the play in a copy of the real game and counts the beats itself.
fn plain_worth(game: Game, owners: [Seat], play: Play) -> Int? {
  seat = game.seat_to_play()
  var next = copy game
  dance = next.play(seat, play) catch _ { return none }
  polka = dance?.polka else next.polka
  var to_others = 0, to_own = 0
  for index, plate in (dance?.board else next.board).plates {
    :on(shelf, notch) = plate.place else continue
    creep = shelf.swings(polka).count(swing => swing > plate.china.grip)
    damage = if notch + creep > 24 { 30 } else { creep }
    if owners[index] == seat { to_own += damage } else { to_others += damage }
  }

  to_others - 3 * to_own - if play is :move(_, _) { 30 } else { 0 }
}

fn plain_choice(game: Game) -> Play {
  var plays: List<Play> = [:add(:stamp), :add(:hop), :add(:rest)]
  for plate in 0..game.board.plates.size {
    for shelf in [Shelf.a, :b, :c, :d, :e, :f] { plays.push(:move(plate, shelf)) }
  }

  owners = owners_in(game)
  worths = plays.map(play => plain_worth(game, owners, play))
  most = worths.filter_map(value => value).max()
  plays[worths.find(most) else panic("no play is allowed")]
}

test "a computer chooses as a plain model does, all through a game" {
  seed = each(0..40)
  var game = Game.new(List.filled(3 + seed % 4, Text("p")), Seeds { layout: seed, owners: ~seed })
  var rng = random.new(seed)
  while not game.is_over {
    seat = game.seat_to_play()
    choice = choose(game.seen_by(seat))
    expect choice == plain_choice(game)
    _ = game.play(seat, if rng.below(2) == 0 { choice } else { :add(Step.all[rng.below(3)]) })
  }
}
