// The texts and the steps that scenes share. A connection is known by a name, which is usually its
// player's.
import server/scenarios { write_bytes }

pub const already_joined = "Sorry, you're already in a hall.\n"
pub const already_started = "Sorry, the game has already started.\n"
pub const hall_is_busy = "Sorry, a game is on in that hall. Pick another with: join NAME HALL.\n"
pub const name_is_taken = "Sorry, somebody in that hall has that name.\n"
pub const no_computer = "Sorry, there's no computer neighbor in this hall.\n"
pub const no_such_seat = "Sorry, no seat is kept for that key.\n"
pub const not_a_command = "Sorry, that isn't a command. Type help for a list.\n"
pub const out_of_turn = "Sorry, it isn't your turn.\n"
pub const too_fast = "Sorry, that's too fast. Try again in a second.\n"
pub const too_few_players = "Sorry, it takes at least three to dance.\n"
pub const too_late = "Sorry, that came too late, and the band rested for you.\n"

pub const good_night = "Good night!\n"
pub const line_is_too_long = "That line is too long. Good night!\n"
pub const seat_taken = "You've taken your seat from another connection.\n"
pub const sent_home = "You've been quiet for too long. Good night!\n"

pub const ann_rests = "The band can't wait for ann.\nann adds a rest: [.]\nIt's bo's turn.\n"
pub const bo_rests = "The band can't wait for bo.\nbo adds a rest: [X .]\n"
pub const di_is_first = "di arrives. In hall main: di. Waiting for 2 more, or type invite.\n"
pub const di_has_the_den = "di arrives. In hall den: di. Waiting for 2 more, or type invite.\n"

// Sends text on the named connection, which stays open, and returns what arrives within a second.
pub fn send(connection: Str, text: Str) -> Text {
  write_bytes(connection, text, 1s).bytes().utf8_lossy()
}

pub fn receive(connection: Str) -> Text { send(connection, "") }

pub fn connect(connection: Str) { expect receive(connection).starts_with("Welcome") }

// Opens a connection, and returns the reply to its first line.
pub fn arrive(connection: Str, line: Str) -> Text {
  connect(connection)
  send(connection, line)
}

// The line that the screen says to type, with its key.
pub fn rejoin_line(screen: Str) -> Text {
  (_, rest) = screen.cut_text("If you're cut off, type: ")
  "{(rest else panic("no key")).cut('\n').0}\n"
}

// What a newcomer was told before their key, which has to be in the last line.
pub fn before_key(reply: Str) -> Text {
  (news, rest) = reply.cut_text("If you're cut off, type: ")
  expect rest == rejoin_line(reply)
  news
}

// The names of the plates, such as "dish 4", that a screen gives to this owner.
pub fn plates_marked(screen: Str, owner: Str) -> List<Text> {
  screen.lines().filter_map(line => match line.words().list() {
    [china, number, label, _, ..] if label == owner => "{china} {number}"
    [_, china, number, label, _, ..] if label == owner => "{china} {number}"
    else => none
  })
}

// The lines that report a play.
pub fn plays_in(text: Str) -> List<Text> {
  text.lines().filter_map(line => {
    if line.contains(" adds a ") or line.contains(" carries ") { Text(line) } else { none }
  })
}

pub const trio: List<Text> = ["ann", "bo", "cy"]

// The trio joins the main hall.
pub fn gather() {
  for name in trio {
    connect(name)
    _ = send(name, "join {name}\n")
  }

  for name in trio { _ = receive(name) }
}

// Starts a game for the trio, in which it's ann's turn. Returns what each of them saw of the start.
pub fn start_game() -> List<Text> {
  gather()
  [send("ann", "start\n"), receive("bo"), receive("cy")]
}

// The seat that plays each turn of that many rounds, in a game for three.
pub fn turn_order(rounds: Size) -> List<Int> {
  List.filled_by(3 * rounds, turn => (turn / 3 + turn) % 3)
}

// Three players play these rounds, in which each seat always types its own line. Returns what each
// saw.
pub fn play_rounds(rounds: Size, lines: [Str], seats: [Text] = trio) -> List<Text> {
  var heard = List.filled(3, Text())
  for seat in turn_order(rounds) { heard[seat].add(send(seats[seat], "{lines[seat]}\n")) }
  List.filled_by(3, seat => heard[seat] + receive(seats[seat]))
}

// ann joins the den, and invites that many computer neighbors.
pub fn host_computers(count: Size) {
  _ = arrive("ann", "join ann den\n{"invite\n".repeat(count)}")
}

// ann plays a whole game against two computers, and always adds this step. Returns all that she
// saw.
pub fn play_alone(step: Str) -> Text {
  host_computers(2)
  var heard = send("ann", "start\n")
  for _ in 0..6 {
    expect heard.ends_with("(2 left).\n")
    heard.add(send("ann", "{step}\n"))
  }

  heard
}
