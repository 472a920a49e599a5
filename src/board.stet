// The board, which is the plates on their shelves. Nothing here knows who owns them.
import random { Rng }
import ./polka { Polka }
import ./shelf { Shelf, Swing }

// Plates start on notch 0, against the wall. One that's on the edge is still standing.
pub const edge = 24

pub type Notch = Int where 0 <= it <= edge

pub table China | grip: Swing {
  saucer        | 4
  dish          | 5
  platter       | 6
}

pub type Place = on(shelf: Shelf, notch: Notch) | broken
pub data Plate { china: China, place: Place }

pub fn Plate.is_standing(self) -> Bool { @place is :on(_, _) }

pub fn Plate.is_on(self, shelf: Shelf) -> Bool { @place is :on(own, _) and own == shelf }

pub fn Plate.notches_left(self) -> Notch {
  if @place is :on(_, notch) { edge - notch } else { 0 }
}

// A plate creeps one notch on each beat when the swing exceeds its grip.
pub fn China.creep(self, swings: [Swing]) -> Size { swings.count(swing => swing > @grip) }

// Where one dance would leave the plate.
pub fn Plate.after(self, polka: Polka) -> Plate {
  claim result.china == @china
  claim if @place is :broken { result.place is :broken }
  claim if @place is :on(shelf, notch) {
    spec reached = notch + shelf.swings(polka).count(swing => swing > @china.grip)
    match result.place {
      :on(new_shelf, new_notch) => new_shelf == shelf and new_notch == reached
      :broken => reached > edge
    }
  }

  :on(shelf, notch) = @place else return self
  reached = notch + @china.creep(shelf.swings(polka))
  Plate { china: @china, place: if reached > edge { :broken } else { :on(shelf, reached) } }
}

// A plate is known by its index in `plates`, which never changes.
pub type Board { pub readonly plates: List<Plate>, pub readonly plates_per_shelf: Size }
  // No shelf is ever overfull.
  claim every shelf: Shelf { load(@plates, shelf) <= @plates_per_shelf }

// How many plates stand on the shelf.
spec fn load(plates: [Plate], shelf: Shelf) -> Int {
  plates.count(plate => plate.place is :on(own, _) and own == shelf)
}

// Sets out `sets` plates of each kind, evenly over the shelves. They're listed kind by kind.
pub fn Board.new(sets: Size, edit rng: Rng) -> Board {
  claim result.plates.size == 3 * sets
  claim every index, plate in result.plates {
    Int(plate.china) == index / sets and plate.place is :on(_, 0)
  }

  // A shelf holds one more than its share, so each starts with room.
  claim result.plates_per_shelf == (3 * sets).ceil_div(6) + 1
  claim every shelf: Shelf { load(result.plates, shelf) < result.plates_per_shelf }

  plate_count = sets * China.all.size
  var shelves = copy Shelf.all[..]
  rng.shuffle(edit shelves)
  var spots = List.filled_by(plate_count, index => shelves[index % shelves.size])
  prove every shelf: Shelf { spots.count_of(shelf) <= plate_count.ceil_div(6) } by {
    permutation_count_of(shelves, Shelf.all, shelf)
    dealt_evenly(spots, shelves, shelf)
  }

  rng.shuffle(edit spots)

  plates = List.filled_by(plate_count, index => {
    Plate { china: China.all[index / sets], place: :on(spots[index], 0) }
  })

  prove every shelf: Shelf { load(plates, shelf) == spots.count_of(shelf) }
  Board { plates, plates_per_shelf: plate_count.ceil_div(shelves.size) + 1 }
}

// Going round and round the shelves gives none of them more than its share.
proof fn dealt_evenly(spots: [Shelf], shelves: [Shelf], shelf: Shelf) {
  require shelves.size == 6, shelves.count_of(shelf) == 1
  require every index, spot in spots { spot == shelves[index % 6] }

  claim spots.count_of(shelf) <= spots.size.ceil_div(6)

  if spots.size > 6 { dealt_evenly(spots[6..], shelves, shelf) }
}

pub fn Board.count_on(self, shelf: Shelf) -> Size {
  claim result == load(@plates, shelf)

  @plates.count(plate => plate.is_on(shelf))
}

pub fn Board.broken_count(self) -> Size { @plates.count(plate => plate.place is :broken) }

pub proof fn every_plate_is_counted_once(board: Board) {
  claim board.plates.size
    == board.broken_count()
      + board.count_on(:a)
      + board.count_on(:b)
      + board.count_on(:c)
      + board.count_on(:d)
      + board.count_on(:e)
      + board.count_on(:f)
}

pub fn Board.dance(edit self, polka: Polka) {
  claim @plates.size == old @plates.size and @plates_per_shelf == old @plates_per_shelf
  claim every index, plate in old @plates { @plates[index] == plate.after(polka) }

  // A plate that keeps its grip all through the dance stays just where it was.
  claim every index, plate in old @plates {
    if plate.place is :on(shelf, _)
        and shelf.swings(polka).all(swing => swing <= plate.china.grip) {
      @plates[index] == plate
    }
  }

  // Nothing breaks in the first dance, before its owner has seen it creep.
  claim every index, plate in old @plates {
    if plate.place is :on(_, 0) { @plates[index].place is not :broken }
  }

  @plates = @plates.map(plate => plate.after(polka))
}

pub table MoveRefusal | reason: Str {
  no_such_plate       | "no plate has that number"
  plate_is_broken     | "that plate is broken"
  already_there       | "that plate is on that shelf already"
  shelf_is_full       | "that shelf is full"
}

// Any standing plate can go to another shelf that has room.
pub spec fn can_carry(board: Board, index: Int, shelf: Shelf) -> Bool {
  0 <= index < board.plates.size
    and board.plates[index].place is :on(from, _)
    and from != shelf
    and load(board.plates, shelf) < board.plates_per_shelf
}

// The plate is on that shelf now, just as far from the edge, and nothing else has changed.
pub spec fn is_carried(before: Board, after: Board, index: Int, shelf: Shelf) -> Bool {
  after.plates_per_shelf == before.plates_per_shelf
    and 0 <= index < before.plates.size
    and before.plates[index] is Plate { china, place: :on(_, notch) }
    and after.plates == before.plates.with_item_at(index, Plate { china, place: :on(shelf, notch) })
}

pub fn Board.move(edit self, index: Int, shelf: Shelf) fails MoveRefusal {
  claim succeeds == can_carry(old self, index, shelf)
  claim if succeeds { is_carried(old self, self, index, shelf) } else { self == old self }

  plate = @plates.get(index) else fail MoveRefusal.no_such_plate
  :on(from, notch) = plate.place else fail MoveRefusal.plate_is_broken
  if from == shelf { fail MoveRefusal.already_there }
  if @count_on(shelf) >= @plates_per_shelf { fail MoveRefusal.shelf_is_full }
  @plates[index].place = :on(shelf, notch)
}
