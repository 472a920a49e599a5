// How a computer chooses its play. It's given only its seat's View, as a person's screens are.
import ./game { Play, View }
import ./hall { Hall, Plate }
import ./polka { Polka, Step }
import ./shelf { Shelf }

const breaking_harm = 30
const own_plate_weight = 3
const move_cost = 30

pub fn choose(view: View) -> Play {
  var best: Play = :add(:stamp), most = worth(view, best) else panic("a step is always allowed")
  for play in every_play(view.hall) {
    if worth(view, play) is some(value) and value > most {
      best = play
      most = value
    }
  }

  best
}

// They're listed in the order that settles a tie.
fn every_play(hall: Hall) -> List<Play> {
  shelves = Shelf.all.size
  Step.all.map(step => Play.add(step)) + List.filled_by(hall.plates.size * shelves, at => {
    Play.move(at / shelves, Shelf.all[at % shelves])
  })
}

// What the play is worth if the polka is danced straight afterward, or none if it isn't allowed.
fn worth(view: View, play: Play) -> Int? {
  match play {
    :add(step) => worth_of_dance(view, view.hall, view.polka.followed_by([step]))
    :move(plate, shelf) => {
      if view.players[view.viewer].moves_left == 0 { return none }
      var hall = copy view.hall
      hall.move(plate, shelf) catch _ { return none }
      worth_of_dance(view, hall, view.polka) - move_cost
    }
  }
}

fn worth_of_dance(view: View, hall: Hall, polka: Polka) -> Int {
  var total = 0
  for index, plate in hall.plates {
    weight = if view.owners[index] == view.viewer { -own_plate_weight } else { 1 }
    total += weight * harm(plate, polka)
  }

  total
}

fn harm(plate: Plate, polka: Polka) -> Int {
  :on(_, from) = plate.place else return 0
  if plate.after(polka).place is :on(_, to) { to - from } else { breaking_harm }
}
