// What players are shown of the owners, the scores and the notches left.
import server/scenarios { close, wait }
import /src/main { with_server, with_the_deal }
import ./helpers {
  arrive, gather, plates_marked, play_rounds, receive, rejoin_line, send, start_game, too_late,
  trio, turn_order,
}

const all_at_the_wall = "Notches left: ann 72, bo 72, cy 72"

// The line that comes straight after each showing of the scores.
fn under_the_scores(text: Str) -> List<Text> {
  text.split_text("\nScores: ").list()[1..].map(rest => Text(rest.lines()[1]))
}

test "owners are secret until the end, and then another game can start" with scenarios {
  with_server(() => {
    owned = start_game().map(screen => plates_marked(screen, "yours").sorted())
    expect owned.all(plates => plates.size == 3) and Set.of(owned.flat_map(p => p)).size == 9

    for seat, heard in play_rounds(6, ["look\nrest"; 3]) {
      (during, after) = heard.cut_text("The ball is over.")
      ending = after else panic("the game didn't end")
      expect Set.of(plates_marked(during, "yours")) == Set.of(owned[seat])
      expect during.contains("Scores: ann 18, bo 18, cy 18")
      for other in 0..3 {
        if other == seat { continue }
        expect plates_marked(during, "{trio[other]}'s") == []
        expect plates_marked(ending, "{trio[other]}'s").sorted() == owned[other]
      }
    }

    expect send("cy", "start\n").contains("Round 1 of 6. The polka: no steps yet")
  })
}

test "everyone hears whose plates break, and who has won" with scenarios {
  with_server(() => {
    var heard = start_game()
    owned = heard.map(screen => plates_marked(screen, "yours").sorted())
    steps: List<Text> = ["stamp", "rest", "rest"]  // This brings down all that's on B and C.
    for turn, seat in turn_order(6) { heard[seat].add(send(trio[seat], "{steps[turn % 3]}\n")) }

    for seat, name in trio {
      (during, after) = (heard[seat] + receive(name)).cut_text("The ball is over.")
      ending = after else panic("the game didn't end")
      crashes = during.split_text("The band strikes up").map(dance => {
        dance.lines().filter(line => line.ends_with(">| CRASH")).join("\n")
      })

      scores = List.filled_by(3, owner => {
        label = if owner == seat { "yours" } else { "{trio[owner]}'s" }
        broken = List.filled_by(6, round => plates_marked(crashes[..round + 2].join("\n"), label))
        expect (broken[5] + plates_marked(ending, label)).sorted() == owned[owner]
        broken.sum(plates => 3 - plates.size)
      })

      winner = scores.find_max_by(score => score) else panic("no players")
      expect ending.contains("\n{trio[winner]} wins with {scores[winner]} points!\n")
    }
  })
}

test "a player who missed a crash learns whose plates broke, then and at the end" with scenarios {
  with_server(() => {
    screens = start_game()
    owners = ["yours", "bo's", "cy's"]
    labels = List
      .filled_by(3, seat => {
        plates_marked(screens[seat], "yours").map(plate => "{plate.pad_end(11)}{owners[seat]}")
      })
      .flat_map(own => own)

    // The band adds a rest for ann, which brings down all that's on B and C.
    order = turn_order(6)
    for turn, seat in order[..5] {
      _ = send(trio[seat], if turn % 3 == 0 { "stamp\n" } else { "rest\n" })
    }

    close("ann")
    wait(17s)
    crashes = receive("bo").lines().filter(line => line.ends_with(">| CRASH")).join("\n")
    broken = labels.filter(label => crashes.contains(label[..11]))
    back = send("ann", rejoin_line(screens[0]))
    expect broken.size >= 2
    expect broken.filter(label => not back.contains(label)) == []
    expect send("ann", "rest\n") == too_late

    for seat in order[6..] { _ = send(trio[seat], "rest\n") }
    heard = receive("ann")
    ending = heard.cut_text("The ball is over.").1 else panic("the game didn't end")
    expect labels.filter(label => not ending.contains(label)) == []
  })
}

test "the notches left are under the scores in an opening, a turn, a rejoin and a look"
    with scenarios {
  with_the_deal(() => {
    gather()
    expect send("ann", "look\n") == "In hall main: ann, bo, cy. Type start to dance.\n"
    screens = [send("ann", "start\n"), receive("bo"), receive("cy")]
    standings = "\nScores: ann 0, bo 0, cy 0\n{all_at_the_wall}\n"
    expect screens[0].contains("{standings}Your turn")
    for seat in [1, 2] {
      expect screens[seat].ends_with("{standings}It's ann's turn.\n")
    }

    expect send("ann", "move 2 a\n") == "ann carries saucer 2 to shelf A.\nIt's bo's turn.\n"
    expect receive("bo").contains("{standings}Your turn")
    close("bo")
    expect send("cy", "look\n").ends_with("{standings}It's bo's turn.\n")
    expect arrive("bo", rejoin_line(screens[1])).contains("{standings}Your turn")
    expect send("cy", "look\n").ends_with("{standings}It's bo's turn.\n")
  })
}

test "if nothing stirs, every dance shows all the notches, and there are none between games"
    with scenarios {
  with_server(() => {
    _ = start_game()
    for heard in play_rounds(6, ["rest", "rest", "rest"]) {
      dances = heard.split_text("The band strikes up").list()[1..]
      expect dances.map(dance => under_the_scores(dance)[0])
        == List.filled(6, Text(all_at_the_wall))
      expect heard.contains("\nann and bo and cy share the win with 18 points!\n")
    }

    expect send("ann", "look\n") == "In hall main: ann, bo, cy. Type start to dance.\n"
  })
}

test "the last dance shows everyone the notches that settle a tie" with scenarios {
  (steps, scores, notches, verdict) = each(
    (
      ["stamp", "rest", "hop"],
      "ann 18, bo 16, cy 18",
      "ann 16, bo 16, cy 28",
      "cy wins with 18 points, and the most notches left in all!",
    ),
    (
      ["hop", "rest", "stamp"],
      "ann 18, bo 14, cy 18",
      "ann 48, bo 1, cy 50",
      "cy wins with 18 points, and the most notches left in all!",
    ),
    (
      ["hop", "hop", "hop"],
      "ann 8, bo 9, cy 9",
      "ann 0, bo 24, cy 24",
      "bo and cy share the win with 9 points!",
    ),
  )

  with_the_deal(() => {
    _ = start_game()
    for heard in play_rounds(6, steps) {
      expect heard.contains("\nScores: {scores}\nNotches left: {notches}\n\nThe ball is over.\n")
      expect heard.contains("\n{verdict}\n")
    }
  })
}

test "during a game, a total that would hint at an owner is shown only to its player"
    with scenarios {
  with_the_deal(() => {
    screens = start_game()
    heard = play_rounds(1, ["stamp", "rest", "hop"])

    // ann's platter and cy's saucer have crept 21 notches, and nothing else has stirred.
    lines = [
      "Notches left: ann 51, bo ?, cy ?",
      "Notches left: ann ?, bo 72, cy ?",
      "Notches left: ann ?, bo ?, cy 51",
    ]
    for seat, name in trio {
      expect under_the_scores(heard[seat]).last() == lines[seat]
      expect under_the_scores(send(name, "look\n")) == [lines[seat]]
    }

    // A seat is still listed with a stand-in, or while its player is away.
    _ = send("cy", "quit\n")
    close("ann")
    expect under_the_scores(send("bo", "look\n")) == [lines[1]]
    expect under_the_scores(arrive("again", rejoin_line(screens[2]))) == [lines[2]]
  })
}
