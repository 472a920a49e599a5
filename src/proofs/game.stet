// Lemmas for game.stet.
part of game

spec fn casualties(hall: Hall, owners: [Seat], seat: Int) -> Int {
  range_list(0, hall.plates.size).count(index => {
    owners.get(index) is some(owner) and owner == seat and hall.plates[index].place is :broken
  })
}

proof fn everyone_has_three_plates(game: Game, seat: Seat) {
  require seat < game.players.size

  claim survivors(game.hall, game.owners, seat) + casualties(game.hall, game.owners, seat) == 3

  spec seats = game.players.size
  spec owners = game.owners
  prove owned_of_kind(owners, seats, 0, seat) == 1
  prove owned_of_kind(owners, seats, 1, seat) == 1
  prove owned_of_kind(owners, seats, 2, seat) == 1
  owned_plates_stand_or_break(game.hall, owners, seat, owners.size)
}

proof fn owned_plates_stand_or_break(hall: Hall, owners: [Seat], seat: Seat, end: Size) {
  require end <= owners.size, owners.size == hall.plates.size

  claim range_list(0, end).count(index => {
    owners.get(index) is some(owner) and owner == seat and hall.plates[index].place is not :broken
  })
      + range_list(0, end).count(index => {
        owners.get(index) is some(owner) and owner == seat and hall.plates[index].place is :broken
      })
    == owners[..end].count(owner => owner == seat)

  if end > 0 { owned_plates_stand_or_break(hall, owners, seat, end - 1) }
}
