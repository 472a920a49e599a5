// The plates on their shelves. Nothing here knows who owns them.
import random { Rng }
import ./polka { Polka }
import ./shelf { Shelf, Swing }

// Plates start on notch 0, against the wall. One that's on the edge is still standing.
pub const edge = 24

pub type Notch = Int where 0 <= it <= edge

pub table China | grip: Swing {
  saucer        | 4
  dish          | 5
  platter       | 6
}

pub type Place = on(shelf: Shelf, notch: Notch) | broken
pub data Plate { china: China, place: Place }

pub fn Plate.is_standing(self) -> Bool { @place is :on(_, _) }

pub fn Plate.is_on(self, shelf: Shelf) -> Bool { @place is :on(own, _) and own == shelf }

// A plate creeps one notch on each beat when the swing exceeds its grip.
pub fn China.creep(self, swings: [Swing]) -> Size { swings.count(swing => swing > @grip) }

// Where one dance would leave the plate.
pub fn Plate.after(self, polka: Polka) -> Plate {
  claim result.china == @china
  claim if @place is :broken { result.place is :broken }
  claim if @place is :on(shelf, notch) {
    spec reached = notch + shelf.swings(polka).count(swing => swing > @china.grip)
    match result.place {
      :on(new_shelf, new_notch) => new_shelf == shelf and new_notch == reached
      :broken => reached > edge
    }
  }

  :on(shelf, notch) = @place else return self
  reached = notch + @china.creep(shelf.swings(polka))
  Plate { china: @china, place: if reached > edge { :broken } else { :on(shelf, reached) } }
}

// A plate is known by its index in `plates`, which never changes.
pub type Hall { pub readonly plates: List<Plate>, pub readonly plates_per_shelf: Size }

// Sets out `sets` plates of each kind, evenly over the shelves. They're listed kind by kind.
pub fn Hall.new(sets: Size, edit rng: Rng) -> Hall {
  plate_count = sets * China.all.size
  var shelves = copy Shelf.all[..]
  rng.shuffle(edit shelves)
  var spots = List.filled_by(plate_count, index => shelves[index % shelves.size])
  rng.shuffle(edit spots)

  Hall {
    plates: List.filled_by(plate_count, index => {
      Plate { china: China.all[index / sets], place: :on(spots[index], 0) }
    }),
    plates_per_shelf: plate_count.ceil_div(shelves.size) + 1,
  }
}

pub fn Hall.count_on(self, shelf: Shelf) -> Size { @plates.count(plate => plate.is_on(shelf)) }

pub fn Hall.broken_count(self) -> Size { @plates.count(plate => plate.place is :broken) }

pub proof fn every_plate_is_counted_once(hall: Hall) {
  claim hall.plates.size
    == hall.broken_count()
      + hall.count_on(:a)
      + hall.count_on(:b)
      + hall.count_on(:c)
      + hall.count_on(:d)
      + hall.count_on(:e)
      + hall.count_on(:f)
}

pub fn Hall.dance(edit self, polka: Polka) {
  claim @plates.size == old @plates.size
  claim every index, plate in old @plates { @plates[index] == plate.after(polka) }

  // A plate that keeps its grip all through the dance stays just where it was.
  claim every index, plate in old @plates {
    if plate.place is :on(shelf, _)
        and shelf.swings(polka).all(swing => swing <= plate.china.grip) {
      @plates[index] == plate
    }
  }

  // Nothing breaks in the first dance, before its owner has seen it creep.
  claim every index, plate in old @plates {
    if plate.place is :on(_, 0) { @plates[index].place is not :broken }
  }

  @plates = @plates.map(plate => plate.after(polka))
}

pub table MoveRefusal | reason: Str {
  no_such_plate       | "no plate has that number"
  plate_is_broken     | "that plate is broken"
  already_there       | "that plate is on that shelf already"
  shelf_is_full       | "that shelf is full"
}

// Carries a plate to another shelf, where it's just as far from the edge as it was.
pub fn Hall.move(edit self, index: Int, shelf: Shelf) fails MoveRefusal {
  claim if fails { self == old self }
  claim @plates.size == old @plates.size
  claim every other, plate in old @plates {
    if other != index { @plates[other] == plate }
  }

  claim if succeeds {
    spec plate = (old @plates)[index]
    plate.place is :on(_, notch) and @plates[index] == Plate { ..plate, place: :on(shelf, notch) }
  }

  plate = @plates.get(index) else fail MoveRefusal.no_such_plate
  :on(from, notch) = plate.place else fail MoveRefusal.plate_is_broken
  if from == shelf { fail MoveRefusal.already_there }
  if @count_on(shelf) >= @plates_per_shelf { fail MoveRefusal.shelf_is_full }
  @plates[index].place = :on(shelf, notch)
}
