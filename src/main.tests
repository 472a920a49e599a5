// These tests run the real main on a simulated network and clock.
import server/scenarios { checkpoint, send_sigterm, wait, write_bytes }

fn with_server(scenario: fn()) {
  scenarios.run(main, settings: ["--listen", "127.0.0.1:8090"], scenario)
}

// Sends text on the named connection, which stays open, and returns what arrives within a second.
fn send(connection: Str, text: Str) -> Text {
  write_bytes(connection, text, 1s).bytes().utf8_lossy()
}

fn receive(connection: Str) -> Text { send(connection, "") }

fn connect(connection: Str) { expect receive(connection).starts_with("Welcome") }

test "a typing mistake keeps the connection, and quit closes it" with scenarios {
  with_server(() => {
    connect("ann")
    expect send("ann", "\nqiut\n").starts_with("Sorry, that isn't a command.")

    reply = write_bytes("ann", " QUIT\r\n", 1s)
    expect reply.bytes() == "Good night!\n"
    expect reply.is_closed()
  })
}

test "an endless line or a long silence closes the connection" with scenarios {
  with_server(() => {
    connect("ann")
    expect send("ann", "x".repeat(300)) == "That line is too long. Good night!\n"

    connect("bo")
    wait(11m, jumps: 10)
    expect receive("bo") == "You've been quiet for too long. Good night!\n"
  })
}

test "a shutdown doesn't wait for an idle client" with scenarios {
  with_server(() => {
    connect("ann")
    since = checkpoint()
    send_sigterm()
    expect since.exit_codes() == [0]
    elapsed_ms = checkpoint().at - since.at
    expect elapsed_ms < 1000
  })
}
