// A game that everyone has left. state.tests has the limit on how many of them can wait.
import tasks
import server/scenarios { close, wait }
import /src/main { with_server }
import ./helpers {
  arrive, before_key, bo_rests, connect, di_has_the_den, di_is_first, good_night, hall_is_busy,
  host_computers, no_such_seat, plates_marked, receive, rejoin_line, send, start_game, trio,
}

fn drop_everyone() {
  for name in trio { close(name) }
}

test "a game waits out an outage, and the player to play then has a whole turn" with scenarios {
  with_server(() => {
    screens = start_game()
    _ = send("ann", "stamp\n")
    _ = receive("bo")
    before = send("bo", "look\n")
    wait(80s)
    drop_everyone()
    wait(4m)

    back = arrive("bo", rejoin_line(screens[1]))
    expect back == "bo is back.\n{before}"
    expect back.contains("Round 1 of 6. The polka: [X]") and back.contains("Your turn")
    expect plates_marked(back, "yours") == plates_marked(screens[1], "yours")

    // The second to come back doesn't restart the clock.
    wait(60s)
    _ = arrive("cy", rejoin_line(screens[2]))
    wait(28s)
    expect receive("bo") == "cy is back.\n"
    wait(3s)
    expect receive("bo").starts_with(bo_rests)
  })
}

test "after an outage, a player who is still away has 15 seconds" with scenarios {
  with_server(() => {
    screens = start_game()
    _ = send("ann", "stamp\n")
    drop_everyone()
    wait(4m)

    expect arrive("ann", rejoin_line(screens[0])).ends_with("It's bo's turn.\n")
    wait(13s + 500ms)
    expect receive("ann") == ""
    wait(1s + 500ms)
    expect receive("ann").starts_with(bo_rests)
  })
}

test "players who all come back at once find the same game" with scenarios {
  with_server(() => {
    lines = start_game().map(screen => rejoin_line(screen))
    _ = send("ann", "stamp\n")
    drop_everyone()
    wait(4m)
    for name in trio { connect(name) }
    replies = simulate(only: [], () => tasks.map_index(3, seat => send(trio[seat], lines[seat])))
    expect replies.all(reply => reply.contains("Round 1 of 6. The polka: [X]"))

    wait(80s)  // The old wait would have run out by now.
    expect send("bo", "hop\n").contains("bo adds a hop: [X o]")
  })
}

test "a join or a wrong key neither ends nor lengthens a wait" with scenarios {
  with_server(() => {
    line = rejoin_line(start_game()[0])
    drop_everyone()
    wait(4m)
    expect arrive("di", "join di\n") == hall_is_busy
    expect arrive("thief", "rejoin main ann\n") == no_such_seat
    wait(58s)
    expect send("di", "join di\n") == hall_is_busy

    wait(3s)
    expect arrive("ann", line) == no_such_seat
    expect before_key(send("di", "join di\n")) == di_is_first
  })
}

test "a hall has 5 minutes from its last departure, each time that it empties" with scenarios {
  with_server(() => {
    screens = start_game()
    close("cy")
    wait(1m)
    for name in ["ann", "bo"] { close(name) }
    for seat in [2, 1, 0] {
      wait(4m + 58s)
      expect arrive("again", rejoin_line(screens[seat])).contains("The polka: no steps yet")
      close("again")
    }

    wait(5m + 1s)
    expect arrive("again", rejoin_line(screens[0])) == no_such_seat
  })
}

test "a game with computers waits for its one person, for 5 minutes" with scenarios {
  with_server(() => {
    host_computers(2)
    line = rejoin_line(send("ann", "start\nstamp\n"))
    before = send("ann", "look\n")
    close("ann")
    wait(4m)
    expect arrive("again", line) == "ann is back.\n{before}"

    close("again")
    wait(5m + 1s)
    expect before_key(arrive("di", "join di den\n")) == di_has_the_den
  })
}

test "a hall closes at once if everyone's latest departure was by quit" with scenarios {
  with_server(() => {
    line = rejoin_line(start_game()[0])
    if each(false, true) {
      close("ann")
      _ = arrive("ann", line)
    }

    for name in trio { expect send(name, "quit\n").ends_with(good_night) }
    expect before_key(arrive("di", "join di\n")) == di_is_first
    expect arrive("again", line) == no_such_seat
  })
}

test "a hall waits for all of its keys if one player was cut off and the rest quit" with scenarios {
  with_server(() => {
    screens = start_game()
    if each(false, true) {
      _ = send("ann", "quit\n")
      close("ann")
      _ = arrive("ann", rejoin_line(screens[0]))
    }

    close("ann")
    for name in ["bo", "cy"] { _ = send(name, "quit\n") }
    expect arrive("di", "join di\n") == hall_is_busy

    seat = each(0..3)
    expect arrive("again", rejoin_line(screens[seat])).starts_with("{trio[seat]} is back.")
  })
}
