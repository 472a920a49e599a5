// A turn that runs out, and a play that comes just after it.
import server/scenarios { close, wait, write_bytes }
import /src/main { with_server, with_the_deal }
import ./helpers {
  ann_rests, arrive, before_key, connect, di_is_first, host_computers, not_a_command, out_of_turn,
  receive, rejoin_line, send, start_game, too_late, trio,
}

// Returns a tenth of a second after the player's turn has run out.
fn let_turn_run_out(name: Str) {
  expect write_bytes(name, "", 91s).bytes().starts_with("The band can't wait for {name}.")
}

test "a quiet player rests after 90 seconds, whatever else they type" with scenarios {
  with_server(() => {
    _ = start_game()
    wait(80s)
    expect send("ann", "move 0 a\nlook\n").contains("Your turn")
    expect receive("cy") == ""
    wait(10s)
    expect receive("cy") == ann_rests

    wait(80s)
    expect send("bo", "hop\n").contains("bo adds a hop: [. o]")
  })
}

test "every hall's late turn is ended, on its own clock" with scenarios {
  with_server(() => {
    for hall in ["barn", "inn", "mill"] {
      for name in trio {
        connect("{name} {hall}")
        _ = send("{name} {hall}", "join {name} {hall}\n")
      }
    }

    for hall in ["barn", "inn"] { _ = send("cy {hall}", "start\n") }
    wait(30s)
    _ = send("cy mill", "start\n")

    wait(61s)
    for hall in ["barn", "inn"] {
      expect send("ann {hall}", "hop\n").ends_with("{ann_rests}{too_late}")
    }

    expect receive("cy mill") == ""
    wait(30s)
    expect receive("cy mill") == ann_rests
  })
}

test "a game goes on without those who drop out, and ends 5 minutes after the last" with scenarios {
  with_server(() => {
    _ = start_game()
    wait(30s)
    close("ann")
    wait(10s)
    expect receive("bo") == "ann has stepped outside.\n"
    wait(6s)
    expect receive("bo").starts_with("The band can't wait for ann.")

    close("bo")
    close("cy")
    wait(5m + 1s)
    connect("di")
    expect before_key(send("di", "join di\n")) == di_is_first
  })
}

test "a game that nobody plays still ends, and frees the seats of those who left" with scenarios {
  with_server(turn_time: "5s", () => {
    _ = start_game()
    close("bo")
    wait(110s)
    heard = receive("ann")
    expect heard.count("The band can't wait") == 18
    expect heard.ends_with(
      "18 points!\nIn hall main: ann, cy. Waiting for 1 more, or type invite.\n"
    )
  })
}

test "a player who stops partway through a line holds nobody up" with scenarios {
  with_server(() => {
    _ = start_game()
    expect send("ann", "sta") == ""
    wait(90s)
    expect send("bo", "hop\n").contains("bo adds a hop: [. o]")
    expect send("ann", "mp\n").ends_with(too_late)
  })
}

test "dropping out and rejoining doesn't stretch a turn" with scenarios {
  with_server(() => {
    line = rejoin_line(start_game()[0])
    for _ in 0..8 {
      close("ann")
      wait(10s)
      connect("ann")
      expect send("ann", line).contains("Your turn")
    }

    expect not receive("cy").contains("can't wait")
    wait(10s)
    expect receive("cy") == ann_rests
  })
}

test "moving the only connection's seat to another doesn't stretch a turn" with scenarios {
  with_server(() => {
    line = rejoin_line(start_game()[0])
    for name in ["bo", "cy"] { close(name) }
    wait(80s)
    expect arrive("again", line).contains("Your turn")
    wait(10s)
    expect receive("again").starts_with("The band can't wait for ann.")
  })
}

test "a play that comes just too late doesn't spend the next turn" with scenarios {
  with_the_deal(() => {
    host_computers(2)
    _ = send("ann", "start\n")
    let_turn_run_out("ann")
    wait(2s)
    before = send("ann", "look\n")
    expect before.contains("Round 2 of 6") and before.ends_with("PLATE SHELF (2 left).\n")

    expect send("ann", each("stamp\n", "move 2 a\n", "move 99 a\n")) == too_late
    expect send("ann", "look\n") == before
    expect send("ann", "stamp\n").starts_with("ann adds a stamp")
  })
}

test "a play is too late for 5 seconds after the band's rest" with scenarios {
  with_the_deal(() => {
    host_computers(2)
    _ = send("ann", "start\n")
    let_turn_run_out("ann")
    pause = each(4800ms, 5s, 6s)
    wait(pause)
    expect send("ann", "stamp\n")
      .starts_with(if pause < 5s { too_late } else { "ann adds a stamp" })
  })
}

test "a play that's too late leaves the clock running, and nobody else hears of it" with scenarios {
  with_server(() => {
    _ = start_game()
    let_turn_run_out("ann")
    _ = receive("cy")
    wait(3s)
    expect send("ann", "stamp\n") == too_late
    wait(85s)
    expect receive("cy") == ""
    expect write_bytes("cy", "", 2s).bytes().starts_with("The band can't wait for bo.")
  })
}

test "only the late player's first play is too late, whoever's turn it is" with scenarios {
  with_server(() => {
    _ = start_game()
    let_turn_run_out("ann")
    expect send("bo", "hop\n").contains("bo adds a hop: [. o]")
    expect send("ann", "stamp\n") == "bo adds a hop: [. o]\nIt's cy's turn.\n{too_late}"
    expect send("ann", "stamp\n") == out_of_turn
  })
}

test "a play is still too late after a rejoin, and after a line that isn't understood"
    with scenarios {
  with_server(() => {
    host_computers(2)
    line = rejoin_line(send("ann", "start\n"))
    let_turn_run_out("ann")
    expect arrive("again", line).starts_with("ann is back.\n")
    expect send("again", "stmap\n") == not_a_command
    expect send("again", "stamp\n") == too_late
    expect send("again", "stamp\n").starts_with("ann adds a stamp")
  })
}
