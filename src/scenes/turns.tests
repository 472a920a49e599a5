// Taking turns, and rehearsing them.
import tasks
import server/scenarios
import /src/main { with_server }
import ./helpers { connect, out_of_turn, receive, send, start_game, trio }

test "plays are taken in turn, and everyone hears of them" with scenarios {
  with_server(() => {
    screens = start_game()
    expect screens[0].ends_with("Your turn: stamp, hop, rest, or move PLATE SHELF (2 left).\n")
    expect send("bo", "stamp\n") == out_of_turn
    expect send("ann", "move 10 a\n") == "Sorry, no plate has that number.\n"
    expect send("ann", "stamp\n") == "ann adds a stamp: [X]\nIt's bo's turn.\n"
    expect receive("cy") == "ann adds a stamp: [X]\nIt's bo's turn.\n"
    expect receive("bo").contains("Your turn")

    // The plate is on one of the two already, or else the second move is out of turn.
    replies = send("bo", "move 4 a\nmove 4 b\n")
    expect replies.count("bo carries dish 4 to shelf") == 1 and replies.count("Sorry") == 1
    expect send("cy", "rest\n").contains("The band strikes up for round 1: [X .]")
    expect receive("bo").ends_with("(1 left).\n")
  })
}

test "players who all play at once take their turns in order, or are refused" with scenarios {
  with_server(() => {
    _ = start_game()
    replies = simulate(only: [], () => tasks.map(trio, name => send(name, "hop\n")))
    heard = List.filled_by(3, seat => replies[seat] + receive(trio[seat]))
    accepted = 3 - heard.count(text => text.contains(out_of_turn))
    plays = ["ann adds a hop: [o]", "bo adds a hop: [o o]", "cy adds a hop: [o o o]"]

    expect accepted >= 1
    for text in heard {
      expect text.lines().filter(line => line.contains(" adds a ")) == plays[..accepted]
    }
  })
}

test "a newcomer can read the rules and rehearse" with scenarios {
  with_server(() => {
    connect("ann")
    help = send("ann", "help\n")
    expect help.contains("try STEP...")
      and help.contains("\ninvite ")
      and help.contains("\nuninvite ")
    rules = send("ann", "rules\n")
    expect rules.starts_with("Shake down everyone's china") and rules.contains("are added up")
    expect send("ann", "try stamp rest\n")
      .contains("336699999999999999999999       +22     +22     +20")
    expect send("ann", "try waltz\n") == "Sorry, a step is a stamp, a hop or a rest.\n"
  })
}

test "a rehearsal is private, and leaves the polka as it was" with scenarios {
  with_server(() => {
    _ = start_game()
    _ = send("ann", "stamp\n")
    expect send("cy", "try rest hop\n").contains("Rehearsing: [X . o]")
    expect receive("ann") == ""
    expect send("bo", "hop\n").contains("bo adds a hop: [X o]")
  })
}
