// Being told a key, and taking a seat back with it.
import tasks
import server/scenarios { close, wait, write_bytes }
import /src/main { with_server }
import ./helpers {
  already_joined, arrive, connect, hall_is_busy, name_is_taken, no_such_seat, plates_marked,
  receive, rejoin_line, seat_taken, send, start_game,
}

test "in a full hall, each player is told their own key and no other" with scenarios {
  with_server(turn_time: "1s", () => {
    names = List.filled_by(6, seat => "p{seat}")
    var heard = names.map(name => send(name, "join {name}\n"))
    heard[0].add(send("p0", "start\n"))
    wait(75s)
    for seat, name in names { heard[seat].add(receive(name)) }

    for seat, name in names {
      expect heard[seat].contains("The ball is over.")
      line = rejoin_line(heard[seat])
      key = line.words().last() else panic("no key")
      expect key.size == 32 and heard.count(text => text.contains(key)) == 1
      expect send("{name} again", line).contains("{name} is back.")
    }
  })
}

test "a player whose connection goes silent before the start can still take their seat"
    with scenarios {
  with_server(() => {
    welcome = arrive("ann", "join ann den\n")
    line = rejoin_line(welcome)
    expect line.starts_with("rejoin den ")
    expect welcome
      == "ann arrives. In hall den: ann. Waiting for 2 more, or type invite.\n"
        + "If you're cut off, type: {line}"

    heard = arrive("bo", "join bo den\ninvite\nstart\n")
    expect heard.count("rejoin") == 2 and heard.count(rejoin_line(heard)) == 2
    expect rejoin_line(heard) != line

    back = arrive("again", line)
    expect back.starts_with("ann is back.\n") and back.contains("Your turn")

    unread = write_bytes("ann", "", 1s)
    screen = unread.bytes().utf8_lossy()
    expect screen.ends_with(seat_taken) and unread.is_closed()
    expect screen.count("rejoin") == 1 and rejoin_line(screen) == line
    expect plates_marked(back, "yours").size == 3
    expect plates_marked(back, "yours") == plates_marked(screen, "yours")
  })
}

test "between games, a key works at once, and goes with its seat" with scenarios {
  with_server(() => {
    line = rejoin_line(arrive("ann", "join ann den\n"))
    _ = arrive("bo", "join bo den\n")
    expect arrive("again", line)
      == "ann is back.\nIn hall den: ann, bo. Waiting for 1 more, or type invite.\n"

    close("again")
    expect receive("bo")
      == "ann is back.\nann leaves. In hall den: bo. Waiting for 2 more, or type invite.\n"
    expect arrive("too late", line) == no_such_seat

    expect arrive("afresh", "join bo den\n") == name_is_taken
    expect rejoin_line(send("afresh", "join ann den\n")) != line
  })
}

test "a player's key gives back their seat, their plates and their time" with scenarios {
  with_server(() => {
    screens = start_game()
    close("ann")
    connect("again")
    screen = send("again", rejoin_line(screens[0]))
    expect plates_marked(screen, "yours") == plates_marked(screens[0], "yours")
    expect receive("bo") == "ann has stepped outside.\nann is back.\n"

    wait(30s)
    expect send("again", "hop\n").starts_with("ann adds a hop")
    expect send("again", rejoin_line(screens[1])) == already_joined
  })
}

test "a rejoin works in capitals, key and all" with scenarios {
  with_server(() => {
    line = rejoin_line(start_game()[0])
    close("ann")
    expect arrive("again", line.upper_ascii()).starts_with("ann is back.\n")
  })
}

test "a seat can't be taken without its key" with scenarios {
  with_server(() => {
    line = rejoin_line(start_game()[0])
    close("ann")
    connect("thief")
    expect send("thief", "join ann\n") == hall_is_busy

    guess = each("rejoin main ann\n", "{line[..line.size - 2]}\n", line.replace("main", "barn"))
    reply = write_bytes("thief", guess, 1s)
    expect reply.bytes() == no_such_seat
    expect reply.is_closed()
  })
}

test "when several connections use one key at once, one ends up with the seat" with scenarios {
  with_server(() => {
    line = rejoin_line(start_game()[0])
    rivals: List<Text> = ["x", "y", "z"]
    for rival in rivals { connect(rival) }
    replies = simulate(only: [], () => tasks.map(rivals, rival => send(rival, line)))
    expect replies.count(reply => reply.ends_with(seat_taken)) == 2
    expect receive("ann") == seat_taken

    holder =
      replies.find_where(reply => reply.contains("Your turn") and not reply.contains("another"))
    expect send(rivals[holder else panic("nobody has the seat")], "hop\n")
      .contains("ann adds a hop")
    expect not receive("bo").contains("stepped outside")
  })
}

test "when two connections keep trying one key, one gets the seat and the game lives"
    with scenarios {
  with_server(() => {
    line = rejoin_line(start_game()[0])
    for name in ["bo", "cy"] { close(name) }
    rivals: List<Text> = ["x", "y"]
    for rival in rivals { connect(rival) }
    replies = simulate(only: [], () => tasks.map(rivals, rival => send(rival, line.repeat(2))))
    expect replies.count(reply => reply.contains(seat_taken)) == 1

    holder = if replies[0].contains(seat_taken) { "y" } else { "x" }
    expect send(holder, "hop\n").contains("ann adds a hop")
  })
}
