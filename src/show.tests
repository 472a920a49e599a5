import ./game { Game, Seeds }

fn new_game(owners: Int = 2) -> Game { Game.new(["ann", "bo", "cy"], Seeds { layout: 1, owners }) }

fn add_steps(edit game: Game, steps: [Step]) -> Dance? {
  var dance: Dance? = none
  for step in steps { dance = game.play(game.seat_to_play(), :add(step)) }
  dance
}

test "the shelves show where the plates are, and what each step would do" {
  var game = new_game()
  _ = add_steps(edit game, [:stamp, :rest, :hop])
  expect shelves(game.seen_by(0)) == """
    Round 2 of 6. The polka: [X . o]
                                                           if danced with one more
                                wall                  edge   stamp     hop    rest
    Shelf A: interval 2, stiffness 3, room for 1
        dish 5                  O........................|     +10     +20     +20
        platter 8  yours        O........................|      +6     +16     +16
    Shelf B: interval 3, stiffness 2, room for 1
        saucer 2                .....................O...|   CRASH      +1       -
        platter 7               .....................O...|   CRASH       -       -
    Shelf C: interval 3, stiffness 2, room for 2
        saucer 3   yours        .....................O...|   CRASH      +1       -
    Shelf D: interval 4, stiffness 1, room for 1
        saucer 1                ...O.....................|   CRASH   CRASH   CRASH
        platter 9               O........................|     +19     +20     +20
    Shelf E: interval 4, stiffness 2, room for 2
        dish 6     yours        O........................|     +19     +20     +20
    Shelf F: interval 5, stiffness 1, room for 2
        dish 4                  O........................|       -       -       -
    Broken: 0 of 9 plates.
    """
}

test "a dance shows the swings, the creeping and whose china broke, and the end names them all" {
  var game = new_game()
  dance = add_steps(edit game, [:stamp, :rest, :hop, :stamp, :hop, :rest]) else panic("no dance")
  expect danced(game.seen_by(0), dance) == """

    The band strikes up for round 2: [X . o X o .]
      shelf interval stiffness  X.oXo.X.oXo.X.oXo.X.oXo.    saucer    dish platter
        A      2         3      333111444222555333666444        +6      +3       -
        B      3         2      444888999999999999999999       +21     +21     +21
        C      3         2      444888999999999999999999       +21     +21     +21
        D      4         1      555355335333888688668666       +18     +12      +6
        E      4         2      444233112_11__1_11__1_11         -       -       -
        F      5         1      555332__2_22__2_22__2_22        +3       -       -
    The china creeps:
      A dish 5                  >>>O.....................| +3
      B saucer 2   bo's         .....................>>>>| CRASH
      B platter 7  bo's         .....................>>>>| CRASH
      C saucer 3   yours        .....................>>>>| CRASH
      D saucer 1                ...>>>>>>>>>>>>>>>>>>O...| +18
      D platter 9               >>>>>>O..................| +6
    Scores: ann 5, bo 4, cy 6
    Notches left: ann 48, bo ?, cy ?
    """

  while not game.is_over { _ = add_steps(edit game, [:rest]) }
  expect ending(game.seen_by(0)) == """

    The ball is over.
      A dish 5     bo's         ...O.....................|
      A platter 8  yours        O........................|
      D platter 9  cy's         ..........O..............|
      E dish 6     yours        O........................|
      F dish 4     cy's         ...O.....................|
    Broken: 4 of 9 plates.
        saucer 1   cy's
        saucer 2   bo's
        saucer 3   yours
        platter 7  bo's
    cy wins with 14 points!
    """
}

test "the ending says how a tie was settled" {
  var still = new_game()
  while not still.is_over { _ = add_steps(edit still, [:rest]) }
  expect ending(still.seen_by(0)).ends_with("ann and bo and cy share the win with 18 points!")

  var stirred = new_game()
  _ = add_steps(edit stirred, List.filled(15, Step.rest) + [Step.stamp, :rest, :stamp])
  expect ending(stirred.seen_by(0))
    .ends_with("ann wins with 18 points, and the most notches left in all!")
}

test "until something breaks, a player's screens depend only on which plates are theirs" {
  viewer = each(0..3)
  var screens = Map<List<Bool>, Text>()
  for owners in 0..100 {
    var game = new_game(owners)
    own_plates = List.filled_by(9, index => game.seen_by(viewer).owners[index] == viewer)
    dance = add_steps(edit game, [:stamp, :rest, :hop]) else panic("no dance")
    screen = danced(game.seen_by(viewer), dance) + shelves(game.seen_by(viewer))
    expect screens.get_or_insert(own_plates, screen) == screen
  }

  expect 1 < screens.size <= 27
}

type PlayerCount = Int where 3 <= it <= 6

// The number of each plate that the screen lists, and the owner that it gives, if any.
fn plates_listed(screen: Str) -> List<(Int, Text)> {
  screen.lines().filter_map(line => {
    words = line.words().list()
    at = try words.find_where(word => China.from_name(word) is not none)
    owner = words.first_where(word => word == "yours" or word.ends_with("'s")) else ""
    (try words[at + 1].to_int(), Text(owner))
  })
}

test "a look or an ending lists every plate once, with just the owners that its reader may know" (
  player_count: PlayerCount,
  seeds: Seeds,
  tune: Polka,
) {
  var game = Game.new(List.filled_by(player_count, seat => "p{seat}"), seeds), turn = 0
  while not game.is_over {
    dance = add_steps(edit game, [tune.step_on(turn)])
    turn += 1
    if dance is none { continue }

    views = List.filled_by(player_count, seat => game.seen_by(seat))
    for viewer, view in views {
      expected = List.filled_by(3 * player_count, index => {
        owner = views.find_where(own => own.owners[index] == own.viewer) else panic("no owner")
        is_named = game.is_over or game.board.plates[index].place is :broken
        label: Text = if owner == viewer { "yours" } else if is_named { "p{owner}'s" } else { "" }
        (index + 1, label)
      })

      screen = if game.is_over { ending(view) } else { shelves(view) }
      expect plates_listed(screen).sorted() == expected
    }
  }
}
