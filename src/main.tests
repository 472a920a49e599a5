// These tests run the real main on a simulated network and clock.
import tasks
import server/scenarios { checkpoint, close, send_sigterm, wait, write_bytes }
import ./computer { the_deal }
import ./rigged { RiggedRandom }
import ./scenes/helpers {
  already_joined, already_started, ann_rests, arrive, before_key, bo_rests, connect, di_has_the_den,
  di_is_first, gather, good_night, hall_is_busy, host_computers, line_is_too_long, name_is_taken,
  no_computer, no_such_seat, not_a_command, out_of_turn, plates_marked, play_alone, play_rounds,
  plays_in, receive, rejoin_line, seat_taken, send, sent_home, start_game, too_fast,
  too_few_players, too_late, trio, turn_order,
}

const address = "127.0.0.1:8090"

// `turn_time` is as it's typed. Without it, the server has its own default.
pub fn with_server(turn_time: Str? = none, scenario: fn()) {
  var settings: List<Str> = ["--listen", address]
  if turn_time is some(time) { settings.extend(["--turn-time", time]) }
  scenarios.run(main, settings: settings, scenario)
}

// Every game is dealt as computer.tests describes.
pub fn with_the_deal(scenario: fn()) {
  scenarios.run(
    () => {
      with Random = RiggedRandom(the_deal) { main() }
    },
    settings: ["--listen", address],
    scenario,
  )
}

test "a typing mistake keeps the connection, and quit closes it" with scenarios {
  with_server(() => {
    connect("ann")
    expect send("ann", "\nqiut\n") == not_a_command

    reply = write_bytes("ann", " QUIT\r\n", 1s)
    expect reply.bytes() == good_night
    expect reply.is_closed()
  })
}

test "an endless line or a long silence closes the connection" with scenarios {
  with_server(() => {
    connect("ann")
    expect send("ann", "x".repeat(300)) == line_is_too_long

    connect("bo")
    wait(11m, jumps: 10)
    expect receive("bo") == sent_home
  })
}

test "a shutdown doesn't wait for an idle client" with scenarios {
  with_server(() => {
    connect("ann")
    since = checkpoint()
    send_sigterm()
    expect since.exit_codes() == [0]
    elapsed_ms = checkpoint().at - since.at
    expect elapsed_ms < 1000
  })
}

test "neighbors gather in halls, and see each other come and go" with scenarios {
  with_server(() => {
    for name in ["ann", "bo", "cy"] { connect(name) }
    expect send("ann", "look\n") == "Sorry, you aren't in a hall yet. Type: join NAME.\n"
    expect before_key(send("ann", "join Ann\n"))
      == "ann arrives. In hall main: ann. Waiting for 2 more, or type invite.\n"
    expect send("ann", "join ann barn\n") == already_joined
    expect send("bo", "join ann\n") == name_is_taken
    expect send("cy", "join ann barn\n").contains("In hall barn: ann.")

    _ = send("bo", "join bo\n")
    expect receive("ann")
      == "bo arrives. In hall main: ann, bo. Waiting for 1 more, or type invite.\n"
    close("bo")
    expect receive("ann") == "bo leaves. In hall main: ann. Waiting for 2 more, or type invite.\n"
    expect receive("cy") == ""

    wait(14m, jumps: 10)
    expect send("ann", "look\n") == "In hall main: ann. Waiting for 2 more, or type invite.\n"
  })
}

test "of eight who arrive at once, six get in" with scenarios {
  with_server(() => {
    for guest in 0..8 { connect("p{guest}") }
    replies = simulate(only: [], () => {
      tasks.map_index(8, guest => send("p{guest}", "join p{guest}\n"))
    })

    expect replies.count(reply => reply.contains("arrives")) == 6
    expect replies.count(reply => reply.starts_with("Sorry, that hall is full")) == 2
  })
}

test "a game needs three players, and takes no latecomers" with scenarios {
  with_server(() => {
    connect("di")
    _ = send("di", "join di barn\n")
    expect send("di", "start\n") == too_few_players
    expect send("di", "hop\n").starts_with("Sorry, the game hasn't started.")

    _ = start_game()
    expect send("bo", "start\n") == already_started
    connect("ed")
    expect send("ed", "join ed\n") == hall_is_busy
    expect receive("di") == ""
  })
}

test "plays are taken in turn, and everyone hears of them" with scenarios {
  with_server(() => {
    screens = start_game()
    expect screens[0].ends_with("Your turn: stamp, hop, rest, or move PLATE SHELF (2 left).\n")
    expect send("bo", "stamp\n") == out_of_turn
    expect send("ann", "move 10 a\n") == "Sorry, no plate has that number.\n"
    expect send("ann", "stamp\n") == "ann adds a stamp: [X]\nIt's bo's turn.\n"
    expect receive("cy") == "ann adds a stamp: [X]\nIt's bo's turn.\n"
    expect receive("bo").contains("Your turn")

    // The plate is on one of the two already, or else the second move is out of turn.
    replies = send("bo", "move 4 a\nmove 4 b\n")
    expect replies.count("bo carries dish 4 to shelf") == 1 and replies.count("Sorry") == 1
    expect send("cy", "rest\n").contains("The band strikes up for round 1: [X .]")
    expect receive("bo").ends_with("(1 left).\n")
  })
}

test "owners are secret until the end, and then another game can start" with scenarios {
  with_server(() => {
    owned = start_game().map(screen => plates_marked(screen, "yours").sorted())
    expect owned.all(plates => plates.size == 3) and Set.of(owned.flat_map(p => p)).size == 9

    for seat, heard in play_rounds(6, ["look\nrest"; 3]) {
      (during, after) = heard.cut_text("The ball is over.")
      ending = after else panic("the game didn't end")
      expect Set.of(plates_marked(during, "yours")) == Set.of(owned[seat])
      expect during.contains("Scores: ann 18, bo 18, cy 18")
      for other in 0..3 {
        if other == seat { continue }
        expect plates_marked(during, "{trio[other]}'s") == []
        expect plates_marked(ending, "{trio[other]}'s").sorted() == owned[other]
      }
    }

    expect send("cy", "start\n").contains("Round 1 of 6. The polka: no steps yet")
  })
}

test "everyone hears whose plates break, and who has won" with scenarios {
  with_server(() => {
    var heard = start_game()
    owned = heard.map(screen => plates_marked(screen, "yours").sorted())
    steps: List<Text> = ["stamp", "rest", "rest"]  // This brings down all that's on B and C.
    for turn, seat in turn_order(6) { heard[seat].add(send(trio[seat], "{steps[turn % 3]}\n")) }

    for seat, name in trio {
      (during, after) = (heard[seat] + receive(name)).cut_text("The ball is over.")
      ending = after else panic("the game didn't end")
      crashes = during.split_text("The band strikes up").map(dance => {
        dance.lines().filter(line => line.ends_with(">| CRASH")).join("\n")
      })

      scores = List.filled_by(3, owner => {
        label = if owner == seat { "yours" } else { "{trio[owner]}'s" }
        broken = List.filled_by(6, round => plates_marked(crashes[..round + 2].join("\n"), label))
        expect (broken[5] + plates_marked(ending, label)).sorted() == owned[owner]
        broken.sum(plates => 3 - plates.size)
      })

      winner = scores.find_max_by(score => score) else panic("no players")
      expect ending.contains("\n{trio[winner]} wins with {scores[winner]} points!\n")
    }
  })
}

test "players who all play at once take their turns in order, or are refused" with scenarios {
  with_server(() => {
    _ = start_game()
    replies = simulate(only: [], () => tasks.map(trio, name => send(name, "hop\n")))
    heard = List.filled_by(3, seat => replies[seat] + receive(trio[seat]))
    accepted = 3 - heard.count(text => text.contains(out_of_turn))
    plays = ["ann adds a hop: [o]", "bo adds a hop: [o o]", "cy adds a hop: [o o o]"]

    expect accepted >= 1
    for text in heard {
      expect text.lines().filter(line => line.contains(" adds a ")) == plays[..accepted]
    }
  })
}

test "a quiet player rests after 90 seconds, whatever else they type" with scenarios {
  with_server(() => {
    _ = start_game()
    wait(80s)
    expect send("ann", "move 0 a\nlook\n").contains("Your turn")
    expect receive("cy") == ""
    wait(10s)
    expect receive("cy") == ann_rests

    wait(80s)
    expect send("bo", "hop\n").contains("bo adds a hop: [. o]")
  })
}

test "a game goes on without those who drop out, and ends 5 minutes after the last" with scenarios {
  with_server(() => {
    _ = start_game()
    wait(30s)
    close("ann")
    wait(10s)
    expect receive("bo") == "ann has stepped outside.\n"
    wait(6s)
    expect receive("bo").starts_with("The band can't wait for ann.")

    close("bo")
    close("cy")
    wait(5m + 1s)
    connect("di")
    expect before_key(send("di", "join di\n")) == di_is_first
  })
}

test "a game that nobody plays still ends, and frees the seats of those who left" with scenarios {
  with_server(turn_time: "5s", () => {
    _ = start_game()
    close("bo")
    wait(110s)
    heard = receive("ann")
    expect heard.count("The band can't wait") == 18
    expect heard.ends_with(
      "18 points!\nIn hall main: ann, cy. Waiting for 1 more, or type invite.\n"
    )
  })
}

test "a player's key gives back their seat, their plates and their time" with scenarios {
  with_server(() => {
    screens = start_game()
    close("ann")
    connect("again")
    screen = send("again", rejoin_line(screens[0]))
    expect plates_marked(screen, "yours") == plates_marked(screens[0], "yours")
    expect receive("bo") == "ann has stepped outside.\nann is back.\n"

    wait(30s)
    expect send("again", "hop\n").starts_with("ann adds a hop")
    expect send("again", rejoin_line(screens[1])) == already_joined
  })
}

test "a player who missed a crash learns whose plates broke, then and at the end" with scenarios {
  with_server(() => {
    screens = start_game()
    owners = ["yours", "bo's", "cy's"]
    labels = List
      .filled_by(3, seat => {
        plates_marked(screens[seat], "yours").map(plate => "{plate.pad_end(11)}{owners[seat]}")
      })
      .flat_map(own => own)

    // The band adds a rest for ann, which brings down all that's on B and C.
    order = turn_order(6)
    for turn, seat in order[..5] {
      _ = send(trio[seat], if turn % 3 == 0 { "stamp\n" } else { "rest\n" })
    }

    close("ann")
    wait(17s)
    crashes = receive("bo").lines().filter(line => line.ends_with(">| CRASH")).join("\n")
    broken = labels.filter(label => crashes.contains(label[..11]))
    back = send("ann", rejoin_line(screens[0]))
    expect broken.size >= 2
    expect broken.filter(label => not back.contains(label)) == []
    expect send("ann", "rest\n") == too_late

    for seat in order[6..] { _ = send(trio[seat], "rest\n") }
    heard = receive("ann")
    ending = heard.cut_text("The ball is over.").1 else panic("the game didn't end")
    expect labels.filter(label => not ending.contains(label)) == []
  })
}

test "dropping out and rejoining doesn't stretch a turn" with scenarios {
  with_server(() => {
    line = rejoin_line(start_game()[0])
    for _ in 0..8 {
      close("ann")
      wait(10s)
      connect("ann")
      expect send("ann", line).contains("Your turn")
    }

    expect not receive("cy").contains("can't wait")
    wait(10s)
    expect receive("cy") == ann_rests
  })
}

test "every hall's late turn is ended, on its own clock" with scenarios {
  with_server(() => {
    for hall in ["barn", "inn", "mill"] {
      for name in trio {
        connect("{name} {hall}")
        _ = send("{name} {hall}", "join {name} {hall}\n")
      }
    }

    for hall in ["barn", "inn"] { _ = send("cy {hall}", "start\n") }
    wait(30s)
    _ = send("cy mill", "start\n")

    wait(61s)
    for hall in ["barn", "inn"] {
      expect send("ann {hall}", "hop\n").ends_with("{ann_rests}{too_late}")
    }

    expect receive("cy mill") == ""
    wait(30s)
    expect receive("cy mill") == ann_rests
  })
}

test "a player who stops partway through a line holds nobody up" with scenarios {
  with_server(() => {
    _ = start_game()
    expect send("ann", "sta") == ""
    wait(90s)
    expect send("bo", "hop\n").contains("bo adds a hop: [. o]")
    expect send("ann", "mp\n").ends_with(too_late)
  })
}

test "ten minutes partway through a line closes a connection, even in a game" with scenarios {
  with_server(() => {
    _ = start_game()
    _ = send("ann", "sta")
    wait(9m, jumps: 10)
    expect not receive("ann").contains("Good night!")
    wait(2m, jumps: 10)
    expect receive("ann").ends_with(sent_home)
  })
}

test "a player who stops reading holds nobody up" with scenarios {
  with_server(() => {
    _ = start_game()
    _ = write_bytes("bo", "look\n".repeat(500), 0s)
    expect send("ann", "hop\n") == "ann adds a hop: [o]\nIt's bo's turn.\n"
    wait(80s)
    expect receive("cy").contains("bo has stepped outside.\nThe band can't wait for bo.\n")
  })
}

test "in a full hall, each player is told their own key and no other" with scenarios {
  with_server(turn_time: "1s", () => {
    names = List.filled_by(6, seat => "p{seat}")
    var heard = names.map(name => send(name, "join {name}\n"))
    heard[0].add(send("p0", "start\n"))
    wait(75s)
    for seat, name in names { heard[seat].add(receive(name)) }

    for seat, name in names {
      expect heard[seat].contains("The ball is over.")
      line = rejoin_line(heard[seat])
      key = line.words().last() else panic("no key")
      expect key.size == 32 and heard.count(text => text.contains(key)) == 1
      expect send("{name} again", line).contains("{name} is back.")
    }
  })
}

test "a seat can't be taken without its key" with scenarios {
  with_server(() => {
    line = rejoin_line(start_game()[0])
    close("ann")
    connect("thief")
    expect send("thief", "join ann\n") == hall_is_busy

    guess = each("rejoin main ann\n", "{line[..line.size - 2]}\n", line.replace("main", "barn"))
    reply = write_bytes("thief", guess, 1s)
    expect reply.bytes() == no_such_seat
    expect reply.is_closed()
  })
}

test "when several connections use one key at once, one ends up with the seat" with scenarios {
  with_server(() => {
    line = rejoin_line(start_game()[0])
    rivals: List<Text> = ["x", "y", "z"]
    for rival in rivals { connect(rival) }
    replies = simulate(only: [], () => tasks.map(rivals, rival => send(rival, line)))
    expect replies.count(reply => reply.ends_with(seat_taken)) == 2
    expect receive("ann") == seat_taken

    holder =
      replies.find_where(reply => reply.contains("Your turn") and not reply.contains("another"))
    expect send(rivals[holder else panic("nobody has the seat")], "hop\n")
      .contains("ann adds a hop")
    expect not receive("bo").contains("stepped outside")
  })
}

test "when two connections keep trying one key, one gets the seat and the game lives"
    with scenarios {
  with_server(() => {
    line = rejoin_line(start_game()[0])
    for name in ["bo", "cy"] { close(name) }
    rivals: List<Text> = ["x", "y"]
    for rival in rivals { connect(rival) }
    replies = simulate(only: [], () => tasks.map(rivals, rival => send(rival, line.repeat(2))))
    expect replies.count(reply => reply.contains(seat_taken)) == 1

    holder = if replies[0].contains(seat_taken) { "y" } else { "x" }
    expect send(holder, "hop\n").contains("ann adds a hop")
  })
}

fn drop_everyone() {
  for name in trio { close(name) }
}

test "a game waits out an outage, and the player to play then has a whole turn" with scenarios {
  with_server(() => {
    screens = start_game()
    _ = send("ann", "stamp\n")
    _ = receive("bo")
    before = send("bo", "look\n")
    wait(80s)
    drop_everyone()
    wait(4m)

    back = arrive("bo", rejoin_line(screens[1]))
    expect back == "bo is back.\n{before}"
    expect back.contains("Round 1 of 6. The polka: [X]") and back.contains("Your turn")
    expect plates_marked(back, "yours") == plates_marked(screens[1], "yours")

    // The second to come back doesn't restart the clock.
    wait(60s)
    _ = arrive("cy", rejoin_line(screens[2]))
    wait(28s)
    expect receive("bo") == "cy is back.\n"
    wait(3s)
    expect receive("bo").starts_with(bo_rests)
  })
}

test "after an outage, a player who is still away has 15 seconds" with scenarios {
  with_server(() => {
    screens = start_game()
    _ = send("ann", "stamp\n")
    drop_everyone()
    wait(4m)

    expect arrive("ann", rejoin_line(screens[0])).ends_with("It's bo's turn.\n")
    wait(13s + 500ms)
    expect receive("ann") == ""
    wait(1s + 500ms)
    expect receive("ann").starts_with(bo_rests)
  })
}

test "a join or a wrong key neither ends nor lengthens a wait" with scenarios {
  with_server(() => {
    line = rejoin_line(start_game()[0])
    drop_everyone()
    wait(4m)
    expect arrive("di", "join di\n") == hall_is_busy
    expect arrive("thief", "rejoin main ann\n") == no_such_seat
    wait(58s)
    expect send("di", "join di\n") == hall_is_busy

    wait(3s)
    expect arrive("ann", line) == no_such_seat
    expect before_key(send("di", "join di\n")) == di_is_first
  })
}

test "a hall has 5 minutes from its last departure, each time that it empties" with scenarios {
  with_server(() => {
    screens = start_game()
    close("cy")
    wait(1m)
    for name in ["ann", "bo"] { close(name) }
    for seat in [2, 1, 0] {
      wait(4m + 58s)
      expect arrive("again", rejoin_line(screens[seat])).contains("The polka: no steps yet")
      close("again")
    }

    wait(5m + 1s)
    expect arrive("again", rejoin_line(screens[0])) == no_such_seat
  })
}

test "a hall closes at once if everyone's latest departure was by quit" with scenarios {
  with_server(() => {
    line = rejoin_line(start_game()[0])
    if each(false, true) {
      close("ann")
      _ = arrive("ann", line)
    }

    for name in trio { expect send(name, "quit\n").ends_with(good_night) }
    expect before_key(arrive("di", "join di\n")) == di_is_first
    expect arrive("again", line) == no_such_seat
  })
}

test "a hall waits for all of its keys if one player was cut off and the rest quit" with scenarios {
  with_server(() => {
    screens = start_game()
    if each(false, true) {
      _ = send("ann", "quit\n")
      close("ann")
      _ = arrive("ann", rejoin_line(screens[0]))
    }

    close("ann")
    for name in ["bo", "cy"] { _ = send(name, "quit\n") }
    expect arrive("di", "join di\n") == hall_is_busy

    seat = each(0..3)
    expect arrive("again", rejoin_line(screens[seat])).starts_with("{trio[seat]} is back.")
  })
}

test "moving the only connection's seat to another doesn't stretch a turn" with scenarios {
  with_server(() => {
    line = rejoin_line(start_game()[0])
    for name in ["bo", "cy"] { close(name) }
    wait(80s)
    expect arrive("again", line).contains("Your turn")
    wait(10s)
    expect receive("again").starts_with("The band can't wait for ann.")
  })
}

test "players who all come back at once find the same game" with scenarios {
  with_server(() => {
    lines = start_game().map(screen => rejoin_line(screen))
    _ = send("ann", "stamp\n")
    drop_everyone()
    wait(4m)
    for name in trio { connect(name) }
    replies = simulate(only: [], () => tasks.map_index(3, seat => send(trio[seat], lines[seat])))
    expect replies.all(reply => reply.contains("Round 1 of 6. The polka: [X]"))

    wait(80s)  // The old wait would have run out by now.
    expect send("bo", "hop\n").contains("bo adds a hop: [X o]")
  })
}

fn expect_sent_home(connection: Str) {
  reply = write_bytes(connection, "", 1s)
  expect reply.bytes().ends_with(sent_home) and reply.is_closed()
}

test "a player who is quiet for 15 minutes goes home, whatever the others type" with scenarios {
  with_server(() => {
    gather()
    wait(10m)
    for name in ["bo", "cy"] { _ = send(name, "look\n") }
    wait(4m + 56s)
    expect receive("ann") == ""

    wait(3s)
    expect_sent_home("ann")
    for name in ["bo", "cy"] {
      expect receive(name)
        == "ann leaves. In hall main: bo, cy. Waiting for 1 more, or type invite.\n"
    }
  })
}

test "a whole line of any kind ends a silence" with scenarios {
  with_server(() => {
    _ = arrive("ann", "join ann\n")
    wait(10m, jumps: 10)
    _ = send("ann", each("\n", "qiut\n", "start\n", "help\n"))
    wait(14m + 56s, jumps: 10)
    expect receive("ann") == ""

    wait(5s)
    expect_sent_home("ann")
    expect before_key(arrive("di", "join di\n")) == di_is_first
  })
}

test "part of a line doesn't end a silence" with scenarios {
  with_server(() => {
    _ = arrive("ann", "join ann\n")
    for letter in ["l", "o"] {
      wait(7m)
      expect send("ann", letter) == ""
    }

    wait(1m)
    expect_sent_home("ann")
  })
}

test "quiet players stay through a game, and for 15 minutes after it" with scenarios {
  with_server(() => {
    _ = start_game()
    var heard = ""
    for _ in 0..17 {
      wait(90s)
      heard.add(receive("ann"))
    }

    for _ in 0..120 {
      if not heard.contains("The ball is over.") { heard.add(receive("ann")) }
    }

    expect heard.count("The band can't wait") == 18
    expect heard.ends_with("In hall main: ann, bo, cy. Type start to dance.\n")
    for name in ["bo", "cy"] { _ = receive(name) }
    wait(9m)
    wait(5m + 54s)
    for name in trio { expect receive(name) == "" }

    wait(4s)
    for name in trio { expect_sent_home(name) }
    expect before_key(arrive("di", "join di\n")) == di_is_first
  })
}

test "a newcomer can read the rules and rehearse" with scenarios {
  with_server(() => {
    connect("ann")
    help = send("ann", "help\n")
    expect help.contains("try STEP...")
      and help.contains("\ninvite ")
      and help.contains("\nuninvite ")
    rules = send("ann", "rules\n")
    expect rules.starts_with("Shake down everyone's china") and rules.contains("are added up")
    expect send("ann", "try stamp rest\n")
      .contains("336699999999999999999999       +22     +22     +20")
    expect send("ann", "try waltz\n") == "Sorry, a step is a stamp, a hop or a rest.\n"
  })
}

test "a rehearsal is private, and leaves the polka as it was" with scenarios {
  with_server(() => {
    _ = start_game()
    _ = send("ann", "stamp\n")
    expect send("cy", "try rest hop\n").contains("Rehearsing: [X . o]")
    expect receive("ann") == ""
    expect send("bo", "hop\n").contains("bo adds a hop: [X o]")
  })
}

test "a computer stands in for a player who quits, until their key takes the seat back"
    with scenarios {
  with_the_deal(() => {
    screens = start_game()
    _ = send("ann", "stamp\n")
    _ = receive("cy")
    expect send("bo", "quit\n").ends_with("(2 left).\n{good_night}")
    for name in ["ann", "cy"] {
      expect receive(name).starts_with(
        "bo goes home, and a computer takes the seat.\nbo carries saucer 1 to shelf B.\n"
      )
    }

    back = arrive("again", rejoin_line(screens[1]))
    expect plates_marked(back, "yours").sorted() == ["dish 4", "platter 7", "saucer 1"]
    expect plays_in(send("cy", "rest\n")) == ["cy adds a rest: [X .]"]
    expect receive("again").ends_with("or move PLATE SHELF (1 left).\n")
    expect send("again", "hop\n").starts_with("bo adds a hop: [X . o]")

    // Once he's cut off, he gets only the band's rest.
    for name in ["ann", "cy"] { _ = receive(name) }
    close("again")
    expect receive("cy") == "bo has stepped outside.\n"
    for players in [["cy", "ann", "cy", "ann"][..], ["ann"]] {
      for name in players { _ = send(name, "rest\n") }
      expect receive("cy").ends_with("It's bo's turn.\n")
      wait(13s + 500ms)
      expect receive("cy") == ""
      wait(1s + 500ms)
      expect receive("cy").starts_with("The band can't wait for bo.\nbo adds a rest")
    }
  })
}

test "a stand-in doesn't play to an empty hall, and plays once a key has shown the game"
    with scenarios {
  with_server(() => {
    screens = start_game()
    before = send("bo", "look\n")
    for name in ["bo", "cy"] { close(name) }
    _ = send("ann", "quit\n")
    wait(1m)

    back = arrive("bo", rejoin_line(screens[1]))
    expect before.contains("Round 1 of 6. The polka: no steps yet")
    expect back.starts_with("bo is back.\n{before}ann ") and plays_in(back).size == 1
    expect back.ends_with("Your turn: stamp, hop, rest, or move PLATE SHELF (2 left).\n")
  })
}

test "a player who quit and ends the wait on their own turn plays it" with scenarios {
  with_server(() => {
    line = rejoin_line(start_game()[0])
    for name in ["bo", "cy"] { close(name) }
    _ = send("ann", "quit\n")
    back = arrive("again", line)
    expect plays_in(back) == [] and back.contains("Your turn")
  })
}

test "stand-ins play straight after a late turn, and the end of the game frees their seats"
    with scenarios {
  with_server(turn_time: "5s", () => {
    line = rejoin_line(start_game()[1])
    for name in ["bo", "cy"] { _ = send(name, "quit\n") }
    wait(36s)
    heard = receive("ann")
    expect heard.count("The band can't wait") == heard.count("The band can't wait for ann.")
    expect plays_in(heard).size == 3 * heard.count("The band strikes up")
    expect heard.contains("The ball is over.") and heard.contains("In hall main: ann. Waiting")
    expect arrive("again", line) == no_such_seat
  })
}

test "computer neighbors are invited and sent home, by number" with scenarios {
  with_server(() => {
    connect("bo")
    expect send("bo", each("invite\n", "uninvite\n")).starts_with("Sorry, you aren't in a hall")
    expect send("bo", "join bot-1 den\n") == "Sorry, a name is 1 to 10 letters or digits.\n"

    host_computers(0)
    expect send("ann", "uninvite\n") == no_computer
    first = "ann invites bot-1. In hall den: ann, bot-1. Waiting for 1 more, or type invite.\n"
    second = "ann invites bot-2. In hall den: ann, bot-1, bot-2. Type start to dance.\n"
    expect send("ann", "invite\n") == first
    expect send("ann", "invite\n") == second
    expect send("ann", "uninvite\n")
      == "bot-2 leaves. In hall den: ann, bot-1. Waiting for 1 more, or type invite.\n"
    expect send("ann", "invite\n") == second
    expect send("ann", "invite\n".repeat(4))
      .ends_with("bot-4, bot-5. Type start to dance.\nSorry, every seat in this hall is taken.\n")
  })
}

test "one person can play two computers, who stay for the next game" with scenarios {
  with_the_deal(() => {
    heard = play_alone("stamp")
    expect plays_in(heard)[..3]
      == ["ann adds a stamp: [X]", "bot-1 carries saucer 1 to shelf B.", "bot-2 adds a rest: [X .]"]
    polkas = heard.lines()
      .filter(line => line.starts_with("The band strikes up"))
      .map(line => line.trim_suffix("]").cut('[').1?.replace(" ", "") else "")
    expect polkas == ["X.", "X.oX", "X.oXXX", "X.oXXXXXo", "XXXXXoXXX", "XXoXXXXXX"]
    expect heard.contains(
      "Scores: ann 10, bot-1 8, bot-2 9\nNotches left: ann 19, bot-1 11, bot-2 19\n\nThe ball is over."
    )
    expect heard.contains("\nann wins with 10 points!\n")
    expect heard.ends_with("In hall den: ann, bot-1, bot-2. Type start to dance.\n")
    expect plays_in(send("ann", "start\n"))
      == ["bot-1 adds a stamp: [X]", "bot-2 carries saucer 1 to shelf B."]
  })
}

test "a computer neighbor can win" with scenarios {
  with_the_deal(() => {
    heard = play_alone("hop")
    expect plays_in(heard)[1] == "bot-1 carries dish 4 to shelf A."
    expect heard.contains(
      "Scores: ann 17, bot-1 14, bot-2 18\nNotches left: ann 41, bot-1 24, bot-2 37\n\nThe ball is over."
    )
    expect heard.contains("\nbot-2 wins with 18 points!\n")
  })
}

test "a computer in the first seat plays after the opening, and none comes or goes in a game"
    with scenarios {
  with_server(() => {
    host_computers(1)
    _ = arrive("bo", "join bo den\n")
    _ = send("ann", "quit\n")
    expect send("bo", "invite\n")
      .ends_with("bo invites bot-2. In hall den: bot-1, bo, bot-2. Type start to dance.\n")

    screen = send("bo", "start\n")
    expect screen.contains("It's bot-1's turn.\nbot-1 ") and plays_in(screen).size == 1
    before = send("bo", "look\n")
    expect send("bo", each("invite\n", "uninvite\n")) == already_started
    expect before.contains("Your turn") and send("bo", "look\n") == before
  })
}

test "a game with computers waits for its one person, for 5 minutes" with scenarios {
  with_server(() => {
    host_computers(2)
    line = rejoin_line(send("ann", "start\nstamp\n"))
    before = send("ann", "look\n")
    close("ann")
    wait(4m)
    expect arrive("again", line) == "ann is back.\n{before}"

    close("again")
    wait(5m + 1s)
    expect before_key(arrive("di", "join di den\n")) == di_has_the_den
  })
}

test "computers don't keep a hall open" with scenarios {
  with_server(() => {
    host_computers(2)
    match each("quits a game", "quits", "is cut off", "is quiet") {
      "quits a game" => _ = send("ann", "start\nquit\n")
      "quits" => _ = send("ann", "quit\n")
      "is cut off" => close("ann")
      else => {
        wait(14m + 56s, jumps: 10)
        expect receive("ann") == ""
        wait(5s)
        expect receive("ann") == sent_home
      }
    }

    expect before_key(arrive("di", "join di den\n")) == di_has_the_den
  })
}

test "a person displaces the highest-numbered computer from a full hall, unless they're refused"
    with scenarios {
  with_server(() => {
    host_computers(5)
    expect arrive("bo", "join ann den\n") == name_is_taken
    expect receive("ann") == ""

    news = "bot-5 leaves to make room.\n"
      + "bo arrives. In hall den: ann, bot-1, bot-2, bot-3, bot-4, bo. Type start to dance.\n"
    expect before_key(send("bo", "join bo den\n")) == news
    expect receive("ann") == news
    expect before_key(arrive("cy", "join cy den\n"))
      == "bot-4 leaves to make room.\n"
        + "cy arrives. In hall den: ann, bot-1, bot-2, bot-3, bo, cy. Type start to dance.\n"

    _ = send("ann", "start\n")
    expect arrive("di", "join di den\n") == hall_is_busy
  })
}

test "when people join as fast as computers are invited, the people get the seats" with scenarios {
  with_server(() => {
    host_computers(3)
    for guest in 0..7 { connect("p{guest}") }
    replies = simulate(only: [], () => {
      tasks.map_index(8, guest => {
        if guest == 7 {
          send("ann", "invite\n".repeat(4))
        } else {
          send("p{guest}", "join p{guest} den\n")
        }
      })
    })

    expect replies[..7].count(reply => reply.contains("arrives")) == 5
    expect replies.count(reply => reply.starts_with("Sorry, that hall is full")) == 2
    _ = receive("ann")
    roll_call = send("ann", "look\n")
    expect roll_call.count(", p") == 5 and not roll_call.contains("bot-")
  })
}

const all_at_the_wall = "Notches left: ann 72, bo 72, cy 72"

// The line that comes straight after each showing of the scores.
fn under_the_scores(text: Str) -> List<Text> {
  text.split_text("\nScores: ").list()[1..].map(rest => Text(rest.lines()[1]))
}

test "the notches left are under the scores in an opening, a turn, a rejoin and a look"
    with scenarios {
  with_the_deal(() => {
    gather()
    expect send("ann", "look\n") == "In hall main: ann, bo, cy. Type start to dance.\n"
    screens = [send("ann", "start\n"), receive("bo"), receive("cy")]
    standings = "\nScores: ann 0, bo 0, cy 0\n{all_at_the_wall}\n"
    expect screens[0].contains("{standings}Your turn")
    for seat in [1, 2] {
      expect screens[seat].ends_with("{standings}It's ann's turn.\n")
    }

    expect send("ann", "move 2 a\n") == "ann carries saucer 2 to shelf A.\nIt's bo's turn.\n"
    expect receive("bo").contains("{standings}Your turn")
    close("bo")
    expect send("cy", "look\n").ends_with("{standings}It's bo's turn.\n")
    expect arrive("bo", rejoin_line(screens[1])).contains("{standings}Your turn")
    expect send("cy", "look\n").ends_with("{standings}It's bo's turn.\n")
  })
}

test "if nothing stirs, every dance shows all the notches, and there are none between games"
    with scenarios {
  with_server(() => {
    _ = start_game()
    for heard in play_rounds(6, ["rest", "rest", "rest"]) {
      dances = heard.split_text("The band strikes up").list()[1..]
      expect dances.map(dance => under_the_scores(dance)[0])
        == List.filled(6, Text(all_at_the_wall))
      expect heard.contains("\nann and bo and cy share the win with 18 points!\n")
    }

    expect send("ann", "look\n") == "In hall main: ann, bo, cy. Type start to dance.\n"
  })
}

test "the last dance shows everyone the notches that settle a tie" with scenarios {
  (steps, scores, notches, verdict) = each(
    (
      ["stamp", "rest", "hop"],
      "ann 18, bo 16, cy 18",
      "ann 16, bo 16, cy 28",
      "cy wins with 18 points, and the most notches left in all!",
    ),
    (
      ["hop", "rest", "stamp"],
      "ann 18, bo 14, cy 18",
      "ann 48, bo 1, cy 50",
      "cy wins with 18 points, and the most notches left in all!",
    ),
    (
      ["hop", "hop", "hop"],
      "ann 8, bo 9, cy 9",
      "ann 0, bo 24, cy 24",
      "bo and cy share the win with 9 points!",
    ),
  )

  with_the_deal(() => {
    _ = start_game()
    for heard in play_rounds(6, steps) {
      expect heard.contains("\nScores: {scores}\nNotches left: {notches}\n\nThe ball is over.\n")
      expect heard.contains("\n{verdict}\n")
    }
  })
}

test "during a game, a total that would hint at an owner is shown only to its player"
    with scenarios {
  with_the_deal(() => {
    screens = start_game()
    heard = play_rounds(1, ["stamp", "rest", "hop"])

    // ann's platter and cy's saucer have crept 21 notches, and nothing else has stirred.
    lines = [
      "Notches left: ann 51, bo ?, cy ?",
      "Notches left: ann ?, bo 72, cy ?",
      "Notches left: ann ?, bo ?, cy 51",
    ]
    for seat, name in trio {
      expect under_the_scores(heard[seat]).last() == lines[seat]
      expect under_the_scores(send(name, "look\n")) == [lines[seat]]
    }

    // A seat is still listed with a stand-in, or while its player is away.
    _ = send("cy", "quit\n")
    close("ann")
    expect under_the_scores(send("bo", "look\n")) == [lines[1]]
    expect under_the_scores(arrive("again", rejoin_line(screens[2]))) == [lines[2]]
  })
}

test "a player whose connection goes silent before the start can still take their seat"
    with scenarios {
  with_server(() => {
    welcome = arrive("ann", "join ann den\n")
    line = rejoin_line(welcome)
    expect line.starts_with("rejoin den ")
    expect welcome
      == "ann arrives. In hall den: ann. Waiting for 2 more, or type invite.\n"
        + "If you're cut off, type: {line}"

    heard = arrive("bo", "join bo den\ninvite\nstart\n")
    expect heard.count("rejoin") == 2 and heard.count(rejoin_line(heard)) == 2
    expect rejoin_line(heard) != line

    back = arrive("again", line)
    expect back.starts_with("ann is back.\n") and back.contains("Your turn")

    unread = write_bytes("ann", "", 1s)
    screen = unread.bytes().utf8_lossy()
    expect screen.ends_with(seat_taken) and unread.is_closed()
    expect screen.count("rejoin") == 1 and rejoin_line(screen) == line
    expect plates_marked(back, "yours").size == 3
    expect plates_marked(back, "yours") == plates_marked(screen, "yours")
  })
}

test "between games, a key works at once, and goes with its seat" with scenarios {
  with_server(() => {
    line = rejoin_line(arrive("ann", "join ann den\n"))
    _ = arrive("bo", "join bo den\n")
    expect arrive("again", line)
      == "ann is back.\nIn hall den: ann, bo. Waiting for 1 more, or type invite.\n"

    close("again")
    expect receive("bo")
      == "ann is back.\nann leaves. In hall den: bo. Waiting for 2 more, or type invite.\n"
    expect arrive("too late", line) == no_such_seat

    expect arrive("afresh", "join bo den\n") == name_is_taken
    expect rejoin_line(send("afresh", "join ann den\n")) != line
  })
}

// Returns a tenth of a second after the player's turn has run out.
fn let_turn_run_out(name: Str) {
  expect write_bytes(name, "", 91s).bytes().starts_with("The band can't wait for {name}.")
}

test "a play that comes just too late doesn't spend the next turn" with scenarios {
  with_the_deal(() => {
    host_computers(2)
    _ = send("ann", "start\n")
    let_turn_run_out("ann")
    wait(2s)
    before = send("ann", "look\n")
    expect before.contains("Round 2 of 6") and before.ends_with("PLATE SHELF (2 left).\n")

    expect send("ann", each("stamp\n", "move 2 a\n", "move 99 a\n")) == too_late
    expect send("ann", "look\n") == before
    expect send("ann", "stamp\n").starts_with("ann adds a stamp")
  })
}

test "a play is too late for 5 seconds after the band's rest" with scenarios {
  with_the_deal(() => {
    host_computers(2)
    _ = send("ann", "start\n")
    let_turn_run_out("ann")
    pause = each(4800ms, 5s, 6s)
    wait(pause)
    expect send("ann", "stamp\n")
      .starts_with(if pause < 5s { too_late } else { "ann adds a stamp" })
  })
}

test "a play that's too late leaves the clock running, and nobody else hears of it" with scenarios {
  with_server(() => {
    _ = start_game()
    let_turn_run_out("ann")
    _ = receive("cy")
    wait(3s)
    expect send("ann", "stamp\n") == too_late
    wait(85s)
    expect receive("cy") == ""
    expect write_bytes("cy", "", 2s).bytes().starts_with("The band can't wait for bo.")
  })
}

test "only the late player's first play is too late, whoever's turn it is" with scenarios {
  with_server(() => {
    _ = start_game()
    let_turn_run_out("ann")
    expect send("bo", "hop\n").contains("bo adds a hop: [. o]")
    expect send("ann", "stamp\n") == "bo adds a hop: [. o]\nIt's cy's turn.\n{too_late}"
    expect send("ann", "stamp\n") == out_of_turn
  })
}

// ann and mal have been in the den for 2 seconds. Returns their rejoin lines.
fn meet_mal() -> List<Text> {
  lines = ["ann", "mal"].map(name => rejoin_line(arrive(name, "join {name} den\n")))
  _ = receive("ann")
  wait(2s)
  lines
}

test "a hall accepts 30 joins, invites and uninvites in a second" with scenarios {
  with_server(() => {
    connect("di")
    _ = meet_mal()
    news = send("mal", "invite\nuninvite\n".repeat(15))
    expect news.count("mal invites bot-1.") == 15 and news.count("bot-1 leaves.") == 15
    expect send("mal", "invite\n") == too_fast
    expect send("di", "join di den\n") == too_fast

    // What wouldn't have worked anyway gets its own refusal, and leaving is never refused.
    expect send("mal", "uninvite\n") == no_computer
    expect send("di", "join ann den\n") == name_is_taken
    expect send("mal", "quit\n") == good_night
    expect receive("ann")
      == "{news}mal leaves. In hall den: ann. Waiting for 2 more, or type invite.\n"

    wait(2s)
    expect send("di", "join di den\n").starts_with("di arrives. In hall den: ann, di.")
  })
}

test "a join that's too fast displaces nobody, and another hall isn't held up" with scenarios {
  with_server(() => {
    connect("di")
    _ = meet_mal()
    _ = send("mal", "invite\n".repeat(4) + "uninvite\ninvite\n".repeat(13))
    expect send("di", "join di den\n") == too_fast
    expect send("di", "join di barn\n").starts_with("di arrives.")
    expect send("mal", "uninvite\nlook\n")
      == "{too_fast}In hall den: ann, mal, bot-1, bot-2, bot-3, bot-4. Type start to dance.\n"
  })
}

test "players who flood a hall at once share its 30" with scenarios {
  with_server(() => {
    gather()
    wait(2s)
    replies = simulate(only: [], () => {
      tasks.map(trio, name => send(name, "invite\nuninvite\n".repeat(20)))
    })

    for seat, name in trio {
      heard = replies[seat] + receive(name)
      expect heard.count(" invites ") + heard.count(" leaves. ") == 30
    }
  })
}

test "a seat accepts 10 rejoins in a second, and another seat's key still works" with scenarios {
  with_server(() => {
    connect("again")
    for attempt in 0..11 { connect("mal {attempt}") }
    lines = meet_mal()
    if each(false, true) { _ = send("ann", "invite\nstart\n") }

    replies = tasks.map_index(11, attempt => {
      _ = tasks.sleep(10ms * attempt)
      send("mal {attempt}", lines[1])
    })

    expect replies[..10].all(reply => reply.starts_with("mal is back.\n"))
    expect replies[10] == too_fast
    expect receive("ann") == "mal is back.\n".repeat(10)
    expect send("again", lines[0]).starts_with("ann is back.\n")
    expect receive("mal 9") == "ann is back.\n"

    wait(1s)
    expect send("mal 10", lines[1]).starts_with("mal is back.\n")
    expect receive("mal 9") == seat_taken
  })
}

// The three in these seats rest until the game is over, and hear all of it.
fn finish_game(seats: [Text]) { _ = play_rounds(6, ["rest"; 3], seats) }

test "each later game moves the first seat's player to the last, with their key" with scenarios {
  with_server(() => {
    lines = start_game().map(screen => rejoin_line(screen))
    finish_game(trio)
    expect send("ann", "look\n") == "In hall main: ann, bo, cy. Type start to dance.\n"

    opening = send("ann", "start\n")
    expect opening.starts_with("ann starts the game") and rejoin_line(opening) == lines[0]
    expect opening.contains("\nScores: bo 0, cy 0, ann 0\n") and opening.ends_with("bo's turn.\n")
    expect receive("bo").contains("Your turn")
    expect send("cy", "start\n").ends_with(already_started)

    back = arrive("again", lines[0])
    expect back.starts_with("ann is back.\n") and back.contains("\nScores: bo 0, cy 0, ann 0\n")
    expect plates_marked(back, "yours") == plates_marked(opening, "yours")

    finish_game(["bo", "cy", "again"])
    expect send("bo", "start\n").contains("\nScores: cy 0, ann 0, bo 0\n")
  })
}

test "someone who joins between games moves up too, and a refused start moves nobody"
    with scenarios {
  with_server(() => {
    _ = start_game()
    finish_game(trio)
    if each(false, true) {
      _ = send("cy", "quit\n")
      close("cy")
      expect send("ann", "start\n").ends_with(too_few_players)
      _ = arrive("cy", "join cy\n")
    }

    expect arrive("di", "join di\nstart\n").contains("\nScores: bo 0, cy 0, di 0, ann 0\n")
  })
}

test "in a second game against two computers, they play as soon as it starts" with scenarios {
  with_the_deal(() => {
    _ = play_alone("stamp")
    opening = send("ann", "start\n")
    expect opening.contains("\nScores: bot-1 0, bot-2 0, ann 0\n")
    expect plays_in(opening).map(play => Text(play.cut(' ').0)) == ["bot-1", "bot-2"]
    expect opening.ends_with("Your turn: stamp, hop, rest, or move PLATE SHELF (2 left).\n")
  })
}

test "a bad option exits with 2, and a port that's in use with 1" with scenarios {
  with_server(() => {
    bare = scenarios.run_command("")
    expect bare.exit_code == 2 and bare.stderr.starts_with("error: --listen is needed\n")

    hasty = scenarios.run_command("--listen 127.0.0.1:8091 --turn-time 500ms")
    expect hasty.exit_code == 2
    expect hasty.stderr.starts_with("error: --turn-time must be at least 1s\n")

    expect scenarios.run_command("--listen {address}").exit_code == 1
  })
}

test "a shutdown during a game says good night, and exits with 0" with scenarios {
  with_server(turn_time: "3m", () => {
    host_computers(2)
    expect send("ann", "start\n")
      .starts_with("ann starts the game, with 180s for each turn. Only you know your plates.\n")

    since = checkpoint()
    send_sigterm()
    reply = write_bytes("ann", "", 1s)
    expect reply.bytes() == "The server is shutting down. Good night!\n" and reply.is_closed()
    expect since.exit_codes() == [0]
  })
}

test "a line of 256 bytes or a telnet keepalive costs no turn, and 257 bytes close the connection"
    with scenarios {
  with_server(() => {
    _ = start_game()
    expect send("ann", "{"x".repeat(256)}\n") == not_a_command

    keepalive: [u8] = [255, 241]
    expect write_bytes("ann", concat([keepalive, "stamp\n"]), 1s).bytes() == not_a_command
    expect send("ann", "stamp\n") == "ann adds a stamp: [X]\nIt's bo's turn.\n"

    reply = write_bytes("ann", "{"x".repeat(257)}\n", 1s)
    expect reply.bytes() == line_is_too_long and reply.is_closed()
  })
}

test "a rejoin works in capitals, key and all" with scenarios {
  with_server(() => {
    line = rejoin_line(start_game()[0])
    close("ann")
    expect arrive("again", line.upper_ascii()).starts_with("ann is back.\n")
  })
}

test "a play is still too late after a rejoin, and after a line that isn't understood"
    with scenarios {
  with_server(() => {
    host_computers(2)
    line = rejoin_line(send("ann", "start\n"))
    let_turn_run_out("ann")
    expect arrive("again", line).starts_with("ann is back.\n")
    expect send("again", "stmap\n") == not_a_command
    expect send("again", "stamp\n") == too_late
    expect send("again", "stamp\n").starts_with("ann adds a stamp")
  })
}

test "a hall that closes and opens again starts its 30 afresh" with scenarios {
  with_server(() => {
    for name in ["ann", "bo"] { connect(name) }
    began = checkpoint()
    news = send("ann", "join ann inn\n{"invite\nuninvite\n".repeat(14)}invite\n")
    expect news.count("ann invites bot-1.") == 15 and news.count("bot-1 leaves.") == 14
    expect send("ann", "invite\n") == too_fast
    expect send("ann", "quit\n") == good_night
    expect send("bo", "join bo inn\n").starts_with("bo arrives. In hall inn: bo.")
    expect checkpoint().at - began.at < 1000
  })
}
