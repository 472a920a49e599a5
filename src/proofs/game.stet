// Lemmas for game.stet.
part of game

spec fn casualties(board: Board, owners: [Seat], seat: Int) -> Int {
  range_list(0, board.plates.size).count(index => {
    owners.get(index) is some(owner) and owner == seat and board.plates[index].place is :broken
  })
}

proof fn everyone_has_three_plates(game: Game, seat: Seat) {
  require seat < game.players.size

  claim survivors(game.board, game.owners, seat) + casualties(game.board, game.owners, seat) == 3

  spec seats = game.players.size
  spec owners = game.owners
  prove owned_of_kind(owners, seats, 0, seat) == 1
  prove owned_of_kind(owners, seats, 1, seat) == 1
  prove owned_of_kind(owners, seats, 2, seat) == 1
  owned_plates_stand_or_break(game.board, owners, seat, owners.size)
}

proof fn owned_plates_stand_or_break(board: Board, owners: [Seat], seat: Seat, end: Size) {
  require end <= owners.size, owners.size == board.plates.size

  claim range_list(0, end).count(index => {
    owners.get(index) is some(owner) and owner == seat and board.plates[index].place is not :broken
  })
      + range_list(0, end).count(index => {
        owners.get(index) is some(owner) and owner == seat and board.plates[index].place is :broken
      })
    == owners[..end].count(owner => owner == seat)

  if end > 0 { owned_plates_stand_or_break(board, owners, seat, end - 1) }
}

// The index of the seat's plate of that kind.
spec fn plate_of(game: Game, seat: Int, china: China) -> Int {
  seats = game.players.size
  start = Int(china) * seats
  start + (game.owners[start..start + seats].find_where(owner => owner == seat) else 0)
}

proof fn one_plate_of_kind(game: Game, seat: Seat, china: China) {
  require seat < game.players.size

  claim 0 <= plate_of(game, seat, china) < game.owners.size
  claim every index, plate in game.board.plates {
    (plate.china == china and game.owners[index] == seat) == (index == plate_of(game, seat, china))
  }

  prove owned_of_kind(game.owners, game.players.size, Int(china), seat) == 1
}

proof fn notches_by_kind(game: Game, seat: Seat) {
  require seat < game.players.size

  claim notches_left(game.board.plates, game.owners, seat)
    == game.board.plates[plate_of(game, seat, :saucer)].notches_left()
      + game.board.plates[plate_of(game, seat, :dish)].notches_left()
      + game.board.plates[plate_of(game, seat, :platter)].notches_left()

  one_plate_of_kind(game, seat, :saucer)
  one_plate_of_kind(game, seat, :dish)
  one_plate_of_kind(game, seat, :platter)
  three_plates_add_up(
    game.board.plates,
    game.owners,
    seat,
    plate_of(game, seat, :saucer),
    plate_of(game, seat, :dish),
    plate_of(game, seat, :platter),
  )
}

spec fn notches_at(plates: [Plate], index: Int) -> Int {
  if plates.get(index) is some(plate) and plate.place is :on(_, notch) { 24 - notch } else { 0 }
}

proof fn three_plates_add_up(plates: [Plate], owners: [Seat], seat: Seat, a: Int, b: Int, c: Int) {
  require plates.size <= owners.size, a != b, b != c, a != c
  require every index, owner in owners {
    (owner == seat) == (index == a or index == b or index == c)
  }

  claim notches_left(plates, owners, seat)
    == notches_at(plates, a) + notches_at(plates, b) + notches_at(plates, c)

  if plates.size > 0 {
    three_plates_add_up(plates[..plates.size - 1], owners, seat, a, b, c)
  }
}

proof fn shown_for_kind(game: Game, viewer: Seat, seat: Seat, china: China) {
  require seat < game.players.size

  claim if game.seen_by(viewer).notches_left_of(seat, china) returns shown {
    match shown {
      some(left) => left == game.board.plates[plate_of(game, seat, china)].notches_left()
      none => seat != viewer and not game.is_over
    }
  }

  one_plate_of_kind(game, seat, china)
}
