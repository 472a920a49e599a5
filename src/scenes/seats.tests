// Joining a hall, starting its game, and who sits where.
import tasks
import server/scenarios { close, wait }
import /src/main { with_server, with_the_deal }
import ./helpers {
  already_joined, already_started, arrive, before_key, connect, hall_is_busy, name_is_taken,
  plates_marked, play_alone, play_rounds, plays_in, receive, rejoin_line, send, start_game,
  too_few_players, trio,
}

// The three in these seats rest until the game is over, and hear all of it.
fn finish_game(seats: [Text]) { _ = play_rounds(6, ["rest"; 3], seats) }

test "neighbors gather in halls, and see each other come and go" with scenarios {
  with_server(() => {
    for name in ["ann", "bo", "cy"] { connect(name) }
    expect send("ann", "look\n") == "Sorry, you aren't in a hall yet. Type: join NAME.\n"
    expect before_key(send("ann", "join Ann\n"))
      == "ann arrives. In hall main: ann. Waiting for 2 more, or type invite.\n"
    expect send("ann", "join ann barn\n") == already_joined
    expect send("bo", "join ann\n") == name_is_taken
    expect send("cy", "join ann barn\n").contains("In hall barn: ann.")

    _ = send("bo", "join bo\n")
    expect receive("ann")
      == "bo arrives. In hall main: ann, bo. Waiting for 1 more, or type invite.\n"
    close("bo")
    expect receive("ann") == "bo leaves. In hall main: ann. Waiting for 2 more, or type invite.\n"
    expect receive("cy") == ""

    wait(14m, jumps: 10)
    expect send("ann", "look\n") == "In hall main: ann. Waiting for 2 more, or type invite.\n"
  })
}

// For a new command that players can send at the same time, copy this test.
test "of eight who arrive at once, six get in" with scenarios {
  with_server(() => {
    for guest in 0..8 { connect("p{guest}") }
    replies = simulate(only: [], () => {
      tasks.map_index(8, guest => send("p{guest}", "join p{guest}\n"))
    })

    expect replies.count(reply => reply.contains("arrives")) == 6
    expect replies.count(reply => reply.starts_with("Sorry, that hall is full")) == 2
  })
}

test "a game needs three players, and takes no latecomers" with scenarios {
  with_server(() => {
    connect("di")
    _ = send("di", "join di barn\n")
    expect send("di", "start\n") == too_few_players
    expect send("di", "hop\n").starts_with("Sorry, the game hasn't started.")

    _ = start_game()
    expect send("bo", "start\n") == already_started
    connect("ed")
    expect send("ed", "join ed\n") == hall_is_busy
    expect receive("di") == ""
  })
}

test "each later game moves the first seat's player to the last, with their key" with scenarios {
  with_server(() => {
    lines = start_game().map(screen => rejoin_line(screen))
    finish_game(trio)
    expect send("ann", "look\n") == "In hall main: ann, bo, cy. Type start to dance.\n"

    opening = send("ann", "start\n")
    expect opening.starts_with("ann starts the game") and rejoin_line(opening) == lines[0]
    expect opening.contains("\nScores: bo 0, cy 0, ann 0\n") and opening.ends_with("bo's turn.\n")
    expect receive("bo").contains("Your turn")
    expect send("cy", "start\n").ends_with(already_started)

    back = arrive("again", lines[0])
    expect back.starts_with("ann is back.\n") and back.contains("\nScores: bo 0, cy 0, ann 0\n")
    expect plates_marked(back, "yours") == plates_marked(opening, "yours")

    finish_game(["bo", "cy", "again"])
    expect send("bo", "start\n").contains("\nScores: cy 0, ann 0, bo 0\n")
  })
}

test "someone who joins between games moves up too, and a refused start moves nobody"
    with scenarios {
  with_server(() => {
    _ = start_game()
    finish_game(trio)
    if each(false, true) {
      _ = send("cy", "quit\n")
      close("cy")
      expect send("ann", "start\n").ends_with(too_few_players)
      _ = arrive("cy", "join cy\n")
    }

    expect arrive("di", "join di\nstart\n").contains("\nScores: bo 0, cy 0, di 0, ann 0\n")
  })
}

test "in a second game against two computers, they play as soon as it starts" with scenarios {
  with_the_deal(() => {
    _ = play_alone("stamp")
    opening = send("ann", "start\n")
    expect opening.contains("\nScores: bot-1 0, bot-2 0, ann 0\n")
    expect plays_in(opening).map(play => Text(play.cut(' ').0)) == ["bot-1", "bot-2"]
    expect opening.ends_with("Your turn: stamp, hop, rest, or move PLATE SHELF (2 left).\n")
  })
}
