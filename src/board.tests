type Sets = Int where 3 <= it <= 6

// Shelf B swings 4 4 2 0 … to the first, and 4 4 4 8 8 8 9 … to the second.
const gentle = Polka { steps: [:stamp, :rest] }
const wild = Polka { steps: [:stamp, :rest, :rest] }

fn saucer(shelf: Shelf, notch: Notch) -> Plate {
  Plate { china: :saucer, place: :on(shelf, notch) }
}

test "a swing that only equals the grip moves nothing, even on the edge" {
  expect saucer(:b, edge).after(gentle) == saucer(:b, edge)
}

test "a plate stands on the edge, and falls on passing it" {
  expect saucer(:b, 3).after(wild) == saucer(:b, edge)
  expect saucer(:b, 4).after(wild).place == :broken
}

test "heavier china grips better" {
  expect China.all.map(china => china.creep([4, 5, 6, 7, 0])) == [3, 2, 1]
}

test "plates on the twin shelves creep together" (china: China, notch: Notch, polka: Polka) {
  on_b = Plate { china, place: :on(:b, notch) }.after(polka)
  on_c = Plate { china, place: :on(:c, notch) }.after(polka)
  expect on_c.place == if on_b.place is :on(_, reached) { :on(:c, reached) } else { :broken }
}

test "a new board has its plates by the wall, and room on every shelf" (sets: Sets, seed: Int) {
  var rng = random.new(seed)
  board = Board.new(sets, edit rng)
  expect China.all.all(china => board.plates.count(plate => plate.china == china) == sets)
  expect board.plates.all(plate => plate.place is :on(_, 0))
  expect Shelf.all.all(shelf => 1 <= board.count_on(shelf) < board.plates_per_shelf)
}

test "a standing plate can be moved to another shelf that has room" {
  var board = Board {
    plates: [saucer(:a, 7), saucer(:b, 0), saucer(:c, 0), Plate { china: :dish, place: :broken }],
    plates_per_shelf: 2,
  }

  board.move(0, :b)
  expect board.plates[0] == saucer(:b, 7)
  expect board.move(0, :b) fails :already_there
  expect board.move(2, :b) fails :shelf_is_full
  expect board.move(3, :a) fails :plate_is_broken
  expect board.move(each(-1, 4), :a) fails :no_such_plate
}

// A board for other modules' tests, with each plate just where it's given.
pub fn board_with(plates: List<Plate>) -> Board { Board { plates, plates_per_shelf: 3 } }
