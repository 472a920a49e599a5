// Plays whole games against the built server, on real sockets, in many full halls at once: first
// with six people in each, and then with one person and five computers. Then it deserts one more
// game than the server keeps, from one address and from several, and floods a hall.
import exec
import net
import settings
import sockets { Sockets }
import streams
import tasks

const hall_count = 40
const players_per_hall = 6
const max_waiting_halls = 1000
const plays: List<Text> = ["stamp", "rest", "hop", "rest", "stamp"]

// Joins a hall and plays to the end. Returns the last scores and notches that this player saw.
fn play_game(port: net.Port, hall: Int, player: Int, computers: Size = 0) -> Text {
  client = net.connect("127.0.0.1", port)
  client.add("join neighbor0{player} hall{hall}\n{"invite\n".repeat(computers)}".bytes)

  var lines = streams.LineReader.new_fail_fast(1000), turns = 0, scores = ""
  while client.next_line(edit lines) {
    line = lines.line().utf8() else panic("a line isn't text")
    if line.starts_with("Sorry") { panic("refused: {line}") }
    if line.starts_with("  ") and line.size > 80 { panic("a picture is too wide: {line}") }
    if line.starts_with("Scores:") { scores = line }
    if line.starts_with("Notches left:") { scores.add("\n{line}") }
    if line.contains(" wins with ") or line.contains(" share the win ") { return scores }

    has_filled_the_hall =
      line.starts_with("neighbor0{player} ") and line.count(",") == players_per_hall - 1
    if has_filled_the_hall { client.add("start\n".bytes) }

    if line.starts_with("Your turn") {
      turns += 1
      client.add("try stamp\n{plays[(hall + player * turns) % plays.size]}\n".bytes)
    }
  }

  panic("the server hung up")
}

// Sends the text, and returns the first line that has these words.
fn ask(client: net.Conn, text: Str, words: Str) -> Text {
  client.add(text.bytes)
  var lines = streams.LineReader.new_fail_fast(1000)
  while client.next_line(edit lines) {
    line = lines.line().utf8() else panic("a line isn't text")
    if line.contains(words) or line.starts_with("Sorry") { return line }
  }

  panic("the server hung up")
}

// Connects from a loopback address, of which there's one for each number.
fn connect_from(address: Int, port: net.Port) -> net.Conn {
  :ok(client) = Sockets.open(:ipv4) else panic("no socket")
  source = net.any_host("127.1.{address / 100}.{address % 100 + 1}")
  if Sockets.bind(client, source, 0) is not :done { panic("couldn't bind to {source}") }
  if Sockets.connect(client, "127.0.0.1", port) is not :connected { panic("couldn't connect") }
  client
}

// A client that hangs up can't tell when the server has seen it go, and the halls have to begin
// waiting in a known order. So it sends a line that's over the limit of 256 bytes. The server takes
// that as a lost connection too, and says goodbye only after the player has left the hall.
fn get_cut_off(client: net.Conn) { _ = ask(client, "x".repeat(300), "Good night!") }

// Starts a game for one to three people, with computers in the other seats. The last to join is cut
// off, and the rest quit. Returns the line that takes the first seat back.
fn desert_a_game(port: net.Port, hall: Int, address: Int) -> Text {
  people = 1 + hall % 3
  clients = List.filled_by(people, player => {
    client = connect_from(address, port)
    _ = ask(client, "join p{player} empty{hall}\n", "rejoin")
    client
  })

  offer = ask(clients[0], "{"invite\n".repeat(3 - people)}start\n", "rejoin")
  get_cut_off(clients[people - 1])
  for client in clients[..people - 1] { _ = ask(client, "quit\n", "Good night!") }
  "{offer.cut_text("type: ").1 else panic("no key: {offer}")}\n"
}

// Deserts one more game than the server keeps. Every hall's key then works, except `closed`'s.
fn check_waiting_halls(port: net.Port, address_of: fn(Int) -> Int, closed: Int) {
  rejoins =
    List.filled_by(max_waiting_halls + 1, hall => desert_a_game(port, hall, address_of(hall)))
  for hall, rejoin in rejoins {
    reply = ask(net.connect("127.0.0.1", port), rejoin, "is back")
    expected = if hall == closed { "Sorry, no seat is kept for that key." } else { "p0 is back." }
    if reply != expected { panic("hall {hall} said: {reply}") }
  }
}

// ann reads 100 KB a second, while mal sends 200,000 lines and reads the replies at full speed.
fn check_flood(port: net.Port) {
  ann = net.connect("127.0.0.1", port)
  mal = net.connect("127.0.0.1", port)
  _ = ask(ann, "join ann den\n", "rejoin")
  _ = ask(mal, "join mal den\n", "rejoin")
  _ = tasks.all(
    () => mal.add("{"invite\nuninvite\n".repeat(100_000)}quit\n".bytes),
    () => {
      while mal.next() is not none {}
    },
    () => {
      var heard = List<u8>()
      while not heard.contains("mal leaves.") {
        if Net.read(ann, edit heard, 10_000) is not :ok(_) { panic("ann lost her seat") }
        if heard.size > 200_000 { panic("ann is being flooded") }
        _ = tasks.sleep(100ms)
      }
    },
  )

  _ = ask(ann, "look\n", "In hall den: ann")
}

// Runs the check on a server of its own.
fn with_server<E>(check: fn(net.Port) fails E) {
  program = Env.get("PROGRAM") else panic("PROGRAM isn't set")
  port = settings.port("PORT") else panic("PORT isn't set")
  command = exec.any_program(program, ["--listen", "127.0.0.1:{port}"])
  :started(server) = exec.start(command, exec.Start { output: :pipe, error: :inherit })
    else panic("the server didn't start")
  if Exec.stream(server, :output)?.next() is none { panic("the server didn't start") }
  check(port)
  if exec.stop(server, :term, 10s) is not :exited(0) { panic("the server didn't stop cleanly") }
}

fn check_games(port: net.Port) {
  scores = tasks.map_index(hall_count * players_per_hall, index => {
    play_game(port, index / players_per_hall, index % players_per_hall)
  })

  for hall in scores.chunks(players_per_hall) {
    if hall[0] == "" or hall.any(seen => seen != hall[0]) { panic("the scores differ: {hall}") }
  }

  solo_scores = tasks.map_index(hall_count, hall => {
    play_game(port, hall_count + hall, 0, computers: players_per_hall - 1)
  })

  if solo_scores.any(seen => seen.count("bot-") != 10 or seen.contains("?")) {
    panic("a computer's score or notches are missing: {solo_scores}")
  }
}

fn main() {
  with_server(port => {
    check_games(port)
    check_waiting_halls(port, _ => 0, closed: 0)
  })

  with_server(port => check_waiting_halls(port, hall => hall, closed: 0))
  with_server(port => check_waiting_halls(port, hall => min(hall, 1), closed: 1))
  with_server(check_flood)
}
