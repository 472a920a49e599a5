// Computer neighbors, and then the computers that stand in for players who quit.
import tasks
import server/scenarios { close, wait }
import /src/main { with_server, with_the_deal }
import ./helpers {
  already_started, arrive, before_key, connect, di_has_the_den, good_night, hall_is_busy,
  host_computers, name_is_taken, no_computer, no_such_seat, plates_marked, play_alone, plays_in,
  receive, rejoin_line, send, sent_home, start_game,
}

// For a new command, copy this test, which has each of its replies and refusals.
test "computer neighbors are invited and sent home, by number" with scenarios {
  with_server(() => {
    connect("bo")
    expect send("bo", each("invite\n", "uninvite\n")).starts_with("Sorry, you aren't in a hall")
    expect send("bo", "join bot-1 den\n") == "Sorry, a name is 1 to 10 letters or digits.\n"

    host_computers(0)
    expect send("ann", "uninvite\n") == no_computer
    first = "ann invites bot-1. In hall den: ann, bot-1. Waiting for 1 more, or type invite.\n"
    second = "ann invites bot-2. In hall den: ann, bot-1, bot-2. Type start to dance.\n"
    expect send("ann", "invite\n") == first
    expect send("ann", "invite\n") == second
    expect send("ann", "uninvite\n")
      == "bot-2 leaves. In hall den: ann, bot-1. Waiting for 1 more, or type invite.\n"
    expect send("ann", "invite\n") == second
    expect send("ann", "invite\n".repeat(4))
      .ends_with("bot-4, bot-5. Type start to dance.\nSorry, every seat in this hall is taken.\n")
  })
}

test "a person displaces the highest-numbered computer from a full hall, unless they're refused"
    with scenarios {
  with_server(() => {
    host_computers(5)
    expect arrive("bo", "join ann den\n") == name_is_taken
    expect receive("ann") == ""

    news = "bot-5 leaves to make room.\n"
      + "bo arrives. In hall den: ann, bot-1, bot-2, bot-3, bot-4, bo. Type start to dance.\n"
    expect before_key(send("bo", "join bo den\n")) == news
    expect receive("ann") == news
    expect before_key(arrive("cy", "join cy den\n"))
      == "bot-4 leaves to make room.\n"
        + "cy arrives. In hall den: ann, bot-1, bot-2, bot-3, bo, cy. Type start to dance.\n"

    _ = send("ann", "start\n")
    expect arrive("di", "join di den\n") == hall_is_busy
  })
}

test "when people join as fast as computers are invited, the people get the seats" with scenarios {
  with_server(() => {
    host_computers(3)
    for guest in 0..7 { connect("p{guest}") }
    replies = simulate(only: [], () => {
      tasks.map_index(8, guest => {
        if guest == 7 {
          send("ann", "invite\n".repeat(4))
        } else {
          send("p{guest}", "join p{guest} den\n")
        }
      })
    })

    expect replies[..7].count(reply => reply.contains("arrives")) == 5
    expect replies.count(reply => reply.starts_with("Sorry, that hall is full")) == 2
    _ = receive("ann")
    roll_call = send("ann", "look\n")
    expect roll_call.count(", p") == 5 and not roll_call.contains("bot-")
  })
}

test "one person can play two computers, who stay for the next game" with scenarios {
  with_the_deal(() => {
    heard = play_alone("stamp")
    expect plays_in(heard)[..3]
      == ["ann adds a stamp: [X]", "bot-1 carries saucer 1 to shelf B.", "bot-2 adds a rest: [X .]"]
    polkas = heard.lines()
      .filter(line => line.starts_with("The band strikes up"))
      .map(line => line.trim_suffix("]").cut('[').1?.replace(" ", "") else "")
    expect polkas == ["X.", "X.oX", "X.oXXX", "X.oXXXXXo", "XXXXXoXXX", "XXoXXXXXX"]
    expect heard.contains(
      "Scores: ann 10, bot-1 8, bot-2 9\nNotches left: ann 19, bot-1 11, bot-2 19\n\nThe ball is over."
    )
    expect heard.contains("\nann wins with 10 points!\n")
    expect heard.ends_with("In hall den: ann, bot-1, bot-2. Type start to dance.\n")
    expect plays_in(send("ann", "start\n"))
      == ["bot-1 adds a stamp: [X]", "bot-2 carries saucer 1 to shelf B."]
  })
}

test "a computer neighbor can win" with scenarios {
  with_the_deal(() => {
    heard = play_alone("hop")
    expect plays_in(heard)[1] == "bot-1 carries dish 4 to shelf A."
    expect heard.contains(
      "Scores: ann 17, bot-1 14, bot-2 18\nNotches left: ann 41, bot-1 24, bot-2 37\n\nThe ball is over."
    )
    expect heard.contains("\nbot-2 wins with 18 points!\n")
  })
}

test "a computer in the first seat plays after the opening, and none comes or goes in a game"
    with scenarios {
  with_server(() => {
    host_computers(1)
    _ = arrive("bo", "join bo den\n")
    _ = send("ann", "quit\n")
    expect send("bo", "invite\n")
      .ends_with("bo invites bot-2. In hall den: bot-1, bo, bot-2. Type start to dance.\n")

    screen = send("bo", "start\n")
    expect screen.contains("It's bot-1's turn.\nbot-1 ") and plays_in(screen).size == 1
    before = send("bo", "look\n")
    expect send("bo", each("invite\n", "uninvite\n")) == already_started
    expect before.contains("Your turn") and send("bo", "look\n") == before
  })
}

test "computers don't keep a hall open" with scenarios {
  with_server(() => {
    host_computers(2)
    match each("quits a game", "quits", "is cut off", "is quiet") {
      "quits a game" => _ = send("ann", "start\nquit\n")
      "quits" => _ = send("ann", "quit\n")
      "is cut off" => close("ann")
      else => {
        wait(14m + 56s, jumps: 10)
        expect receive("ann") == ""
        wait(5s)
        expect receive("ann") == sent_home
      }
    }

    expect before_key(arrive("di", "join di den\n")) == di_has_the_den
  })
}

test "a computer stands in for a player who quits, until their key takes the seat back"
    with scenarios {
  with_the_deal(() => {
    screens = start_game()
    _ = send("ann", "stamp\n")
    _ = receive("cy")
    expect send("bo", "quit\n").ends_with("(2 left).\n{good_night}")
    for name in ["ann", "cy"] {
      expect receive(name).starts_with(
        "bo goes home, and a computer takes the seat.\nbo carries saucer 1 to shelf B.\n"
      )
    }

    back = arrive("again", rejoin_line(screens[1]))
    expect plates_marked(back, "yours").sorted() == ["dish 4", "platter 7", "saucer 1"]
    expect plays_in(send("cy", "rest\n")) == ["cy adds a rest: [X .]"]
    expect receive("again").ends_with("or move PLATE SHELF (1 left).\n")
    expect send("again", "hop\n").starts_with("bo adds a hop: [X . o]")

    // Once he's cut off, he gets only the band's rest.
    for name in ["ann", "cy"] { _ = receive(name) }
    close("again")
    expect receive("cy") == "bo has stepped outside.\n"
    for players in [["cy", "ann", "cy", "ann"][..], ["ann"]] {
      for name in players { _ = send(name, "rest\n") }
      expect receive("cy").ends_with("It's bo's turn.\n")
      wait(13s + 500ms)
      expect receive("cy") == ""
      wait(1s + 500ms)
      expect receive("cy").starts_with("The band can't wait for bo.\nbo adds a rest")
    }
  })
}

test "a stand-in doesn't play to an empty hall, and plays once a key has shown the game"
    with scenarios {
  with_server(() => {
    screens = start_game()
    before = send("bo", "look\n")
    for name in ["bo", "cy"] { close(name) }
    _ = send("ann", "quit\n")
    wait(1m)

    back = arrive("bo", rejoin_line(screens[1]))
    expect before.contains("Round 1 of 6. The polka: no steps yet")
    expect back.starts_with("bo is back.\n{before}ann ") and plays_in(back).size == 1
    expect back.ends_with("Your turn: stamp, hop, rest, or move PLATE SHELF (2 left).\n")
  })
}

test "a player who quit and ends the wait on their own turn plays it" with scenarios {
  with_server(() => {
    line = rejoin_line(start_game()[0])
    for name in ["bo", "cy"] { close(name) }
    _ = send("ann", "quit\n")
    back = arrive("again", line)
    expect plays_in(back) == [] and back.contains("Your turn")
  })
}

test "stand-ins play straight after a late turn, and the end of the game frees their seats"
    with scenarios {
  with_server(turn_time: "5s", () => {
    line = rejoin_line(start_game()[1])
    for name in ["bo", "cy"] { _ = send(name, "quit\n") }
    wait(36s)
    heard = receive("ann")
    expect heard.count("The band can't wait") == heard.count("The band can't wait for ann.")
    expect plays_in(heard).size == 3 * heard.count("The band strikes up")
    expect heard.contains("The ball is over.") and heard.contains("In hall main: ann. Waiting")
    expect arrive("again", line) == no_such_seat
  })
}
