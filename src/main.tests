// These tests run the real main on a simulated network and clock.
import tasks
import server/scenarios { checkpoint, close, send_sigterm, wait, write_bytes }

fn with_server(scenario: fn()) {
  scenarios.run(main, settings: ["--listen", "127.0.0.1:8090"], scenario)
}

// Sends text on the named connection, which stays open, and returns what arrives within a second.
fn send(connection: Str, text: Str) -> Text {
  write_bytes(connection, text, 1s).bytes().utf8_lossy()
}

fn receive(connection: Str) -> Text { send(connection, "") }

fn connect(connection: Str) { expect receive(connection).starts_with("Welcome") }

test "a typing mistake keeps the connection, and quit closes it" with scenarios {
  with_server(() => {
    connect("ann")
    expect send("ann", "\nqiut\n").starts_with("Sorry, that isn't a command.")

    reply = write_bytes("ann", " QUIT\r\n", 1s)
    expect reply.bytes() == "Good night!\n"
    expect reply.is_closed()
  })
}

test "an endless line or a long silence closes the connection" with scenarios {
  with_server(() => {
    connect("ann")
    expect send("ann", "x".repeat(300)) == "That line is too long. Good night!\n"

    connect("bo")
    wait(11m, jumps: 10)
    expect receive("bo") == "You've been quiet for too long. Good night!\n"
  })
}

test "a shutdown doesn't wait for an idle client" with scenarios {
  with_server(() => {
    connect("ann")
    since = checkpoint()
    send_sigterm()
    expect since.exit_codes() == [0]
    elapsed_ms = checkpoint().at - since.at
    expect elapsed_ms < 1000
  })
}

test "neighbors gather in halls, and see each other come and go" with scenarios {
  with_server(() => {
    for name in ["ann", "bo", "cy"] { connect(name) }
    expect send("ann", "look\n") == "Sorry, you aren't in a hall yet. Type: join NAME.\n"
    expect send("ann", "join Ann\n") == "ann arrives. In hall main: ann. Waiting for 2 more.\n"
    expect send("ann", "join ann barn\n") == "Sorry, you're already in a hall.\n"
    expect send("bo", "join ann\n") == "Sorry, somebody in that hall has that name.\n"
    expect send("cy", "join ann barn\n").contains("In hall barn: ann.")

    _ = send("bo", "join bo\n")
    expect receive("ann") == "bo arrives. In hall main: ann, bo. Waiting for 1 more.\n"
    close("bo")
    expect receive("ann") == "bo leaves. In hall main: ann. Waiting for 2 more.\n"
    expect receive("cy") == ""

    wait(1h, jumps: 10)
    expect send("ann", "look\n") == "In hall main: ann. Waiting for 2 more.\n"
  })
}

test "of eight who arrive at once, six get in" with scenarios {
  with_server(() => {
    for guest in 0..8 { connect("p{guest}") }
    replies = simulate(only: [], () => {
      tasks.map_index(8, guest => send("p{guest}", "join p{guest}\n"))
    })

    expect replies.count(reply => reply.contains("arrives")) == 6
    expect replies.count(reply => reply.starts_with("Sorry, that hall is full")) == 2
  })
}
