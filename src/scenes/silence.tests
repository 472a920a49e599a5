// Sending home a player who says nothing between games.
import server/scenarios { wait, write_bytes }
import /src/main { with_server }
import ./helpers {
  arrive, before_key, di_is_first, gather, receive, send, sent_home, start_game, trio,
}

fn expect_sent_home(connection: Str) {
  reply = write_bytes(connection, "", 1s)
  expect reply.bytes().ends_with(sent_home) and reply.is_closed()
}

test "a player who is quiet for 15 minutes goes home, whatever the others type" with scenarios {
  with_server(() => {
    gather()
    wait(10m)
    for name in ["bo", "cy"] { _ = send(name, "look\n") }
    wait(4m + 56s)
    expect receive("ann") == ""

    wait(3s)
    expect_sent_home("ann")
    for name in ["bo", "cy"] {
      expect receive(name)
        == "ann leaves. In hall main: bo, cy. Waiting for 1 more, or type invite.\n"
    }
  })
}

test "a whole line of any kind ends a silence" with scenarios {
  with_server(() => {
    _ = arrive("ann", "join ann\n")
    wait(10m, jumps: 10)
    _ = send("ann", each("\n", "qiut\n", "start\n", "help\n"))
    wait(14m + 56s, jumps: 10)
    expect receive("ann") == ""

    wait(5s)
    expect_sent_home("ann")
    expect before_key(arrive("di", "join di\n")) == di_is_first
  })
}

test "part of a line doesn't end a silence" with scenarios {
  with_server(() => {
    _ = arrive("ann", "join ann\n")
    for letter in ["l", "o"] {
      wait(7m)
      expect send("ann", letter) == ""
    }

    wait(1m)
    expect_sent_home("ann")
  })
}

test "quiet players stay through a game, and for 15 minutes after it" with scenarios {
  with_server(() => {
    _ = start_game()
    var heard = ""
    for _ in 0..17 {
      wait(90s)
      heard.add(receive("ann"))
    }

    for _ in 0..120 {
      if not heard.contains("The ball is over.") { heard.add(receive("ann")) }
    }

    expect heard.count("The band can't wait") == 18
    expect heard.ends_with("In hall main: ann, bo, cy. Type start to dance.\n")
    for name in ["bo", "cy"] { _ = receive(name) }
    wait(9m)
    wait(5m + 54s)
    for name in trio { expect receive(name) == "" }

    wait(4s)
    for name in trio { expect_sent_home(name) }
    expect before_key(arrive("di", "join di\n")) == di_is_first
  })
}
