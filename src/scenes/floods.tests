// The limits on how fast a hall's seats change hands.
import tasks
import server/scenarios { checkpoint, wait }
import /src/main { with_server }
import ./helpers {
  arrive, connect, gather, good_night, name_is_taken, no_computer, receive, rejoin_line, seat_taken,
  send, too_fast, trio,
}

// ann and mal have been in the den for 2 seconds. Returns their rejoin lines.
fn meet_mal() -> List<Text> {
  lines = ["ann", "mal"].map(name => rejoin_line(arrive(name, "join {name} den\n")))
  _ = receive("ann")
  wait(2s)
  lines
}

// For a new command that tells the whole hall, copy this test, since a flood of it needs a limit.
test "a hall accepts 30 joins, invites and uninvites in a second" with scenarios {
  with_server(() => {
    connect("di")
    _ = meet_mal()
    news = send("mal", "invite\nuninvite\n".repeat(15))
    expect news.count("mal invites bot-1.") == 15 and news.count("bot-1 leaves.") == 15
    expect send("mal", "invite\n") == too_fast
    expect send("di", "join di den\n") == too_fast

    // What wouldn't have worked anyway gets its own refusal, and leaving is never refused.
    expect send("mal", "uninvite\n") == no_computer
    expect send("di", "join ann den\n") == name_is_taken
    expect send("mal", "quit\n") == good_night
    expect receive("ann")
      == "{news}mal leaves. In hall den: ann. Waiting for 2 more, or type invite.\n"

    wait(2s)
    expect send("di", "join di den\n").starts_with("di arrives. In hall den: ann, di.")
  })
}

test "a join that's too fast displaces nobody, and another hall isn't held up" with scenarios {
  with_server(() => {
    connect("di")
    _ = meet_mal()
    _ = send("mal", "invite\n".repeat(4) + "uninvite\ninvite\n".repeat(13))
    expect send("di", "join di den\n") == too_fast
    expect send("di", "join di barn\n").starts_with("di arrives.")
    expect send("mal", "uninvite\nlook\n")
      == "{too_fast}In hall den: ann, mal, bot-1, bot-2, bot-3, bot-4. Type start to dance.\n"
  })
}

test "players who flood a hall at once share its 30" with scenarios {
  with_server(() => {
    gather()
    wait(2s)
    replies = simulate(only: [], () => {
      tasks.map(trio, name => send(name, "invite\nuninvite\n".repeat(20)))
    })

    for seat, name in trio {
      heard = replies[seat] + receive(name)
      expect heard.count(" invites ") + heard.count(" leaves. ") == 30
    }
  })
}

test "a hall that closes and opens again starts its 30 afresh" with scenarios {
  with_server(() => {
    for name in ["ann", "bo"] { connect(name) }
    began = checkpoint()
    news = send("ann", "join ann inn\n{"invite\nuninvite\n".repeat(14)}invite\n")
    expect news.count("ann invites bot-1.") == 15 and news.count("bot-1 leaves.") == 14
    expect send("ann", "invite\n") == too_fast
    expect send("ann", "quit\n") == good_night
    expect send("bo", "join bo inn\n").starts_with("bo arrives. In hall inn: bo.")
    expect checkpoint().at - began.at < 1000
  })
}

test "a seat accepts 10 rejoins in a second, and another seat's key still works" with scenarios {
  with_server(() => {
    connect("again")
    for attempt in 0..11 { connect("mal {attempt}") }
    lines = meet_mal()
    if each(false, true) { _ = send("ann", "invite\nstart\n") }

    replies = tasks.map_index(11, attempt => {
      _ = tasks.sleep(10ms * attempt)
      send("mal {attempt}", lines[1])
    })

    expect replies[..10].all(reply => reply.starts_with("mal is back.\n"))
    expect replies[10] == too_fast
    expect receive("ann") == "mal is back.\n".repeat(10)
    expect send("again", lines[0]).starts_with("ann is back.\n")
    expect receive("mal 9") == "ann is back.\n"

    wait(1s)
    expect send("mal 10", lines[1]).starts_with("mal is back.\n")
    expect receive("mal 9") == seat_taken
  })
}
