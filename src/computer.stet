// How a computer chooses its play. It's given only its seat's View, as a person's screens are.
import ./game { Play, View }
import ./board { Board, Plate, can_carry }
import ./polka { Polka, Step }
import ./shelf { Shelf }

const breaking_harm = 30
const own_plate_weight = 3
const move_cost = 30

// The view has a player for its seat, and says of each plate whether it's theirs.
spec fn is_seated(view: View) -> Bool {
  view.viewer < view.players.size and view.owners.size == view.board.plates.size <= 18
}

pub spec fn may_play(view: View, play: Play) -> Bool {
  match play {
    :add(_) => true
    :move(plate, shelf) =>
      view.players[view.viewer].moves_left > 0 and can_carry(view.board, plate, shelf)
  }
}

// Ties go to stamp, then hop, then rest, then moves, by plate and then by shelf.
spec fn tie_rank(play: Play) -> Int {
  match play {
    :add(:stamp) => 0
    :add(:hop) => 1
    :add(:rest) => 2
    :move(plate, shelf) => 3 + 6 * plate + Int(shelf)
  }
}

pub fn choose(view: View) -> Play {
  proved require is_seated(view), view.polka.steps.size <= 12
  claim never panics
  claim may_play(view, result)

  // No play that's allowed is worth more, and none that's worth as much comes first.
  claim every other: Play {
    if worth(view, other) is some(value) {
      worth(view, result) is some(most)
        and (value < most or (value == most and tie_rank(result) <= tie_rank(other)))
    }
  }

  var best: Play = :add(:stamp), most = worth(view, best) else panic("a step is always allowed")
  plays = every_play(view.board)
  for at, play in plays {
    invariant worth(view, best) == most and tie_rank(best) <= at
    invariant every earlier in 0..at {
      if worth(view, plays[earlier]) is some(value) {
        value < most or (value == most and tie_rank(best) <= earlier)
      }
    }

    if worth(view, play) is some(value) and value > most {
      best = play
      most = value
    }
  }

  prove every other: Play {
    if may_play(view, other) { plays[tie_rank(other)] == other }
  }

  best
}

// They're listed in the order that settles a tie.
fn every_play(board: Board) -> List<Play> {
  claim result.size == 3 + 6 * board.plates.size
  claim every at, play in result { tie_rank(play) == at }

  shelves = Shelf.all.size
  Step.all.map(step => Play.add(step)) + List.filled_by(board.plates.size * shelves, at => {
    Play.move(at / shelves, Shelf.all[at % shelves])
  })
}

// What the play is worth if the polka is danced straight afterward, or none if it isn't allowed.
fn worth(view: View, play: Play) -> Int? {
  proved require is_seated(view), view.polka.steps.size <= 12
  claim never panics
  claim (result is not none) == may_play(view, play)

  match play {
    :add(step) => worth_of_dance(view, view.board, view.polka.followed_by([step]))
    :move(plate, shelf) => {
      if view.players[view.viewer].moves_left == 0 { return none }
      var board = copy view.board
      board.move(plate, shelf) catch _ { return none }
      worth_of_dance(view, board, view.polka) - move_cost
    }
  }
}

fn worth_of_dance(view: View, board: Board, polka: Polka) -> Int {
  var total = 0
  for index, plate in board.plates {
    weight = if view.owners[index] == view.viewer { -own_plate_weight } else { 1 }
    total += weight * harm(plate, polka)
  }

  total
}

fn harm(plate: Plate, polka: Polka) -> Int {
  :on(_, from) = plate.place else return 0
  if plate.after(polka).place is :on(_, to) { to - from } else { breaking_harm }
}
