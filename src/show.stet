// What the players see: first the news of a hall, and then the screens of a game, which are plain
// ASCII in 80 columns. No text here ends with a newline.
import ./game { Dance, Play, Seat, View, min_players }
import ./board { China, Board, Notch, Plate, edge }
import ./polka { Polka, Step, beats_per_dance }
import ./shelf { Shelf }

pub fn sorry(reason: Str) -> Text { "Sorry, {reason}." }

pub fn roll_call(hall_name: Str, names: [Text]) -> Text {
  missing = min_players - names.size
  next = if missing > 0 {
    "Waiting for {missing} more, or type invite."
  } else {
    "Type start to dance."
  }

  "In hall {hall_name}: {names.join(", ")}. {next}"
}

// `who_is_in` is the roll call after the change, here and in the next two.
pub fn arrival(name: Str, displaced: Text?, who_is_in: Str) -> Text {
  news = if displaced is some(leaver) { "{leaver} leaves to make room.\n" } else { "" }
  "{news}{name} arrives. {who_is_in}"
}

pub fn invitation(host: Str, guest: Str, who_is_in: Str) -> Text {
  "{host} invites {guest}. {who_is_in}"
}

pub fn departure(name: Str, who_is_in: Str) -> Text { "{name} leaves. {who_is_in}" }

pub fn stand_in(name: Str) -> Text { "{name} goes home, and a computer takes the seat." }

pub fn absence(name: Str) -> Text { "{name} has stepped outside." }

pub fn comeback(name: Str) -> Text { "{name} is back." }

pub fn late_turn(name: Str) -> Text { "The band can't wait for {name}." }

pub fn how_to_rejoin(hall_name: Str, key: Str) -> Text {
  "If you're cut off, type: rejoin {hall_name} {key}"
}

pub fn opening(view: View, starter: Str, turn_time: Duration, hall_name: Str, key: Str) -> Text {
  proved require view.is_fully_dealt()

  "{starter} starts the game, with {turn_time} for each turn. Only you know your plates.\n"
    + "{how_to_rejoin(hall_name, key)}\n"
    + full_view(view)
}

// Only the player whose turn is next needs the whole picture again.
pub fn turn_report(view: View, seat: Seat, play: Play, dance: Dance?) -> Text {
  proved require view.is_fully_dealt()

  var report = played(view, seat, play, dance)
  if dance is some(latest) { report.add("\n{danced(view, latest)}") }
  if view.is_over() { return "{report}\n{ending(view)}" }
  next = if view.viewer == view.seat_to_play { full_view(view) } else { turn(view) }
  "{report}\n{next}"
}

pub fn full_view(view: View) -> Text {
  proved require view.is_fully_dealt()

  "\n{shelves(view)}\n{scores(view)}\n{turn(view)}"
}

// Players count the plates from 1.
fn plate_name(view: View, index: Size) -> Text {
  "{view.board.plates[index].china.name} {index + 1}"
}

fn pattern(polka: Polka) -> Text {
  if polka.steps.is_empty() { return "no steps yet" }
  "[{polka.steps.map(step => step.symbol).join(" ")}]"
}

fn owner_label(view: View, index: Size) -> Text {
  owner = view.owners[index] else return ""
  if owner == view.viewer { "yours" } else { "{view.players[owner].name}'s" }
}

fn plate_label(view: View, index: Size) -> Text {
  "{plate_name(view, index).pad_end(11)}{owner_label(view, index).pad_end(13)}"
}

// The index and the notch of each plate on the shelf.
fn plates_on(board: Board, shelf: Shelf) -> List<(Size, Notch)> {
  var found = List<(Size, Notch)>()
  for index, plate in board.plates {
    if plate.place is :on(own, notch) and own == shelf { found.push((index, notch)) }
  }

  found
}

// A shelf from its wall to its edge, with the trail that a plate left between two notches.
fn track(from: Notch, to: Plate) -> Text {
  behind = ".".repeat(from)
  match to.place {
    :on(_, notch) => "{behind}{">".repeat(notch - from)}O{".".repeat(edge - notch)}|"
    :broken => "{behind}{">".repeat(edge + 1 - from)}|"
  }
}

fn columns(cells: [Text]) -> Text { cells.map(cell => cell.pad_start(8)).join("") }

fn notches(count: Int) -> Text {
  if count == 0 { "-" } else { "+{count}" }
}

fn outcome(from: Notch, to: Plate) -> Text {
  if to.place is :on(_, notch) { notches(notch - from) } else { "CRASH" }
}

// The shelves and their plates, with what each step would do to them if the dance came next.
fn shelves(view: View) -> Text {
  var lines: List<Text> = [
    "Round {view.round} of {view.last_round}. The polka: {pattern(view.polka)}",
    "if danced with one more".pad_start(78),
    "{"wall".pad_start(32)}{"edge".pad_start(22)}{columns(Step.all.map(step => "{step.name}"))}",
  ]

  for shelf in Shelf.all {
    room = view.board.plates_per_shelf - view.board.count_on(shelf)
    lines.push(
      "Shelf {shelf.letter()}: interval {shelf.interval}, stiffness {shelf.stiffness}, "
        + if room == 0 { "full" } else { "room for {room}" }
    )

    for (index, notch) in plates_on(view.board, shelf) {
      plate = view.board.plates[index]
      forecast = Step.all.map(step => outcome(notch, plate.after(view.polka.followed_by([step]))))
      lines.push("    {plate_label(view, index)}{track(notch, plate)}{columns(forecast)}")
    }
  }

  lines.push(broken_plates(view))
  lines.join("\n")
}

// A player who was away from the dance has no other way to learn whose these were.
fn broken_plates(view: View) -> Text {
  var lines: List<Text> = [
    "Broken: {view.board.broken_count()} of {view.board.plates.size} plates.",
  ]
  for index, plate in view.board.plates {
    if not plate.is_standing() { lines.push("    {plate_label(view, index).trim_end()}") }
  }

  lines.join("\n")
}

fn turn(view: View) -> Text {
  player = view.players[view.seat_to_play]
  if view.viewer != view.seat_to_play { return "It's {player.name}'s turn." }
  if player.moves_left == 0 { return "Your turn: stamp, hop or rest." }
  "Your turn: stamp, hop, rest, or move PLATE SHELF ({player.moves_left} left)."
}

// A play that has just been made, and that may have led to a dance.
fn played(view: View, seat: Seat, play: Play, dance: Dance?) -> Text {
  name = view.players[seat].name
  match play {
    :add(step) => "{name} adds a {step.name}: {pattern(dance?.polka else view.polka)}"
    :move(plate, shelf) => "{name} carries {plate_name(view, plate)} to shelf {shelf.letter()}."
  }
}

// Each shelf's swing on every beat, and how far that makes each kind of plate creep.
fn swing_chart(polka: Polka) -> Text {
  danced = List.filled_by(beats_per_dance, beat => polka.step_on(beat).symbol).join("")
  kinds = columns(China.all.map(china => "{china.name}"))
  var lines: List<Text> = ["  shelf interval stiffness  {danced}  {kinds}"]
  for shelf in Shelf.all {
    swings = shelf.swings(polka)
    digits = swings.map(swing => if swing == 0 { "_" } else { "{swing}" }).join("")
    creeps = columns(China.all.map(china => notches(china.creep(swings))))
    lines.push(
      "    {shelf.letter()}      {shelf.interval}         {shelf.stiffness}      {digits}  {creeps}"
    )
  }

  lines.join("\n")
}

pub fn rehearsal(polka: Polka) -> Text { "Rehearsing: {pattern(polka)}\n{swing_chart(polka)}" }

// A dance that has just ended, leaving the game as `view` shows it.
fn danced(view: View, dance: Dance) -> Text {
  proved require view.is_fully_dealt()

  var trails = List<Text>()
  for shelf in Shelf.all {
    for (index, from) in plates_on(dance.board, shelf) {
      plate = view.board.plates[index]
      if plate == dance.board.plates[index] { continue }
      label = plate_label(view, index)
      trails.push("  {shelf.letter()} {label}{track(from, plate)} {outcome(from, plate)}")
    }
  }

  [
    "\nThe band strikes up for round {dance.round}: {pattern(dance.polka)}",
    swing_chart(dance.polka),
    if trails.is_empty() { "Not a plate stirs." } else { "The china creeps:\n{trails.join("\n")}" },
    scores(view),
  ].join("\n")
}

// The points, and under them the notches that would settle a tie.
fn scores(view: View) -> Text {
  proved require view.is_fully_dealt()

  points = view.players.map(player => "{player.name} {player.score}")
  notches_left = List.filled_by(view.players.size, seat => {
    name = view.players[seat].name
    if view.notches_left(seat) is some(left) { "{name} {left}" } else { "{name} ?" }
  })

  "Scores: {points.join(", ")}\nNotches left: {notches_left.join(", ")}"
}

// Names every plate's owner, and the winners.
pub fn ending(view: View) -> Text {
  require not view.winners.is_empty(), view.winners.all(seat => seat < view.players.size)

  var lines: List<Text> = ["\nThe ball is over."]
  for shelf in Shelf.all {
    for (index, notch) in plates_on(view.board, shelf) {
      label = plate_label(view, index)
      lines.push("  {shelf.letter()} {label}{track(notch, view.board.plates[index])}")
    }
  }

  lines.push(broken_plates(view))

  winners = view.winners.map(seat => view.players[seat])
  points = Int(winners[0].score).with_noun("point", "points")
  names = winners.map(player => player.name).join(" and ")
  lines.push(
    if winners.size > 1 {
      "{names} share the win with {points}!"
    } else if view.players.count(player => player.score == winners[0].score) > 1 {
      "{names} wins with {points}, and the most notches left in all!"
    } else {
      "{names} wins with {points}!"
    }
  )

  lines.join("\n")
}
