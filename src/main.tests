// A scene runs the real main on a simulated network and clock. This file has the ways to start one,
// and the scenes of starting, stopping and single connections. scenes/ has a file for each rule.
import server/scenarios { checkpoint, send_sigterm, wait, write_bytes }
import ./computer { the_deal }
import ./rigged { RiggedRandom }
import ./scenes/helpers {
  connect, good_night, host_computers, line_is_too_long, not_a_command, receive, send, sent_home,
  start_game,
}

const address = "127.0.0.1:8090"

// `turn_time` is as it's typed. Without it, the server has its own default.
pub fn with_server(turn_time: Str? = none, scenario: fn()) {
  var settings: List<Str> = ["--listen", address]
  if turn_time is some(time) { settings.extend(["--turn-time", time]) }
  scenarios.run(main, settings: settings, scenario)
}

// Every game is dealt as computer.tests describes.
pub fn with_the_deal(scenario: fn()) {
  scenarios.run(
    () => {
      with Random = RiggedRandom(the_deal) { main() }
    },
    settings: ["--listen", address],
    scenario,
  )
}

test "a bad option exits with 2, and a port that's in use with 1" with scenarios {
  with_server(() => {
    bare = scenarios.run_command("")
    expect bare.exit_code == 2 and bare.stderr.starts_with("error: --listen is needed\n")

    hasty = scenarios.run_command("--listen 127.0.0.1:8091 --turn-time 500ms")
    expect hasty.exit_code == 2
    expect hasty.stderr.starts_with("error: --turn-time must be at least 1s\n")

    expect scenarios.run_command("--listen {address}").exit_code == 1
  })
}

test "a shutdown doesn't wait for an idle client" with scenarios {
  with_server(() => {
    connect("ann")
    since = checkpoint()
    send_sigterm()
    expect since.exit_codes() == [0]
    elapsed_ms = checkpoint().at - since.at
    expect elapsed_ms < 1000
  })
}

test "a shutdown during a game says good night, and exits with 0" with scenarios {
  with_server(turn_time: "3m", () => {
    host_computers(2)
    expect send("ann", "start\n")
      .starts_with("ann starts the game, with 180s for each turn. Only you know your plates.\n")

    since = checkpoint()
    send_sigterm()
    reply = write_bytes("ann", "", 1s)
    expect reply.bytes() == "The server is shutting down. Good night!\n" and reply.is_closed()
    expect since.exit_codes() == [0]
  })
}

test "a typing mistake keeps the connection, and quit closes it" with scenarios {
  with_server(() => {
    connect("ann")
    expect send("ann", "\nqiut\n") == not_a_command

    reply = write_bytes("ann", " QUIT\r\n", 1s)
    expect reply.bytes() == good_night
    expect reply.is_closed()
  })
}

test "a line of 256 bytes or a telnet keepalive costs no turn, and 257 bytes close the connection"
    with scenarios {
  with_server(() => {
    _ = start_game()
    expect send("ann", "{"x".repeat(256)}\n") == not_a_command

    keepalive: [u8] = [255, 241]
    expect write_bytes("ann", concat([keepalive, "stamp\n"]), 1s).bytes() == not_a_command
    expect send("ann", "stamp\n") == "ann adds a stamp: [X]\nIt's bo's turn.\n"

    reply = write_bytes("ann", "{"x".repeat(257)}\n", 1s)
    expect reply.bytes() == line_is_too_long and reply.is_closed()
  })
}

test "an endless line or a long silence closes the connection" with scenarios {
  with_server(() => {
    connect("ann")
    expect send("ann", "x".repeat(300)) == line_is_too_long

    connect("bo")
    wait(11m, jumps: 10)
    expect receive("bo") == sent_home
  })
}

test "ten minutes partway through a line closes a connection, even in a game" with scenarios {
  with_server(() => {
    _ = start_game()
    _ = send("ann", "sta")
    wait(9m, jumps: 10)
    expect not receive("ann").contains("Good night!")
    wait(2m, jumps: 10)
    expect receive("ann").ends_with(sent_home)
  })
}

test "a player who stops reading holds nobody up" with scenarios {
  with_server(() => {
    _ = start_game()
    _ = write_bytes("bo", "look\n".repeat(500), 0s)
    expect send("ann", "hop\n") == "ann adds a hop: [o]\nIt's bo's turn.\n"
    wait(80s)
    expect receive("cy").contains("bo has stepped outside.\nThe band can't wait for bo.\n")
  })
}
