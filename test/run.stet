// Plays whole games against the built server, on real sockets, in many full halls at once.
import exec
import net
import settings
import streams
import tasks

const hall_count = 40
const players_per_hall = 6
const plays: List<Text> = ["stamp", "rest", "hop", "rest", "stamp"]

// Joins a hall and plays to the end. Returns the last scores that this player saw.
fn play_game(port: net.Port, hall: Int, player: Int) -> Text {
  client = net.connect("127.0.0.1", port)
  client.add("join neighbor0{player} hall{hall}\n".bytes)

  var lines = streams.LineReader.new_fail_fast(1000), turns = 0, scores = ""
  while client.next_line(edit lines) {
    line = lines.line().utf8() else panic("a line isn't text")
    if line.starts_with("Sorry") { panic("refused: {line}") }
    if line.starts_with("  ") and line.size > 80 { panic("a picture is too wide: {line}") }
    if line.starts_with("Scores:") { scores = line }
    if line.contains(" wins with ") or line.contains(" share the win ") { return scores }

    is_last_to_arrive =
      line.starts_with("neighbor0{player} arrives") and line.count(",") == players_per_hall - 1
    if is_last_to_arrive { client.add("start\n".bytes) }

    if line.starts_with("Your turn") {
      turns += 1
      client.add("try stamp\n{plays[(hall + player * turns) % plays.size]}\n".bytes)
    }
  }

  panic("the server hung up")
}

fn main() {
  program = Env.get("PROGRAM") else panic("PROGRAM isn't set")
  port = settings.port("PORT") else panic("PORT isn't set")
  command = exec.any_program(program, ["--listen", "127.0.0.1:{port}"])
  :started(server) = exec.start(command, exec.Start { output: :pipe, error: :inherit })
    else panic("the server didn't start")
  if Exec.stream(server, :output)?.next() is none { panic("the server didn't start") }

  scores = tasks.map_index(hall_count * players_per_hall, index => {
    play_game(port, index / players_per_hall, index % players_per_hall)
  })

  for hall in scores.chunks(players_per_hall) {
    if hall[0] == "" or hall.any(seen => seen != hall[0]) { panic("the scores differ: {hall}") }
  }

  if exec.stop(server, :term, 10s) is not :exited(0) { panic("the server didn't stop cleanly") }
}
