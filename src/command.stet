// The lines that a player can type.
import ./game { Play }
import ./polka { Step }
import ./shelf { Shelf }

const max_name_size = 10
const default_hall: Name = "main"

// Others see a name, so it mustn't be able to pass for a message or hold a control character.
pub type Name = Text
  where 1 <= it.size <= max_name_size and it.bytes.all(byte => byte is 'a'..='z' | '0'..='9')

pub type Command =
  | join(name: Name, hall: Name)
  | rejoin(hall: Name, key: Text)
  | invite
  | uninvite
  | start
  | play(Play)
  | rehearse(List<Step>)
  | look
  | rules
  | help
  | quit

// `hint` is for the player.
pub data NotUnderstood { hint: Text }

const bad_move = NotUnderstood {
  hint: "give a plate's number and a shelf's letter, as in: move 4 b",
}

pub const rules: Str = embed "rules.txt"

pub const help = """
  join NAME [HALL]  meet your neighbors in a hall ("main" if you don't name one)
  invite            give the next seat to a computer neighbor
  uninvite          send the highest-numbered computer neighbor home
  start             begin a game, once three to six have joined
  stamp, hop, rest  on your turn, add that step to the polka
  move PLATE SHELF  or carry any plate to another shelf, as in: move 4 b
  try STEP...       see how the shelves would swing with those steps added
  look              see the hall
  rules             read how to play
  rejoin HALL KEY   take your seat back after losing your connection
  help              see this list
  quit              go home
  """

// Returns none for a blank line.
pub fn parse(line: [u8]) -> Command? fails NotUnderstood {
  text = line.utf8_lossy().lower_ascii()
  words = text.words().list()
  match words {
    [] => none
    ["join", name] => :join(parse_name(name), default_hall)
    ["join", name, hall] => :join(parse_name(name), parse_name(hall))
    ["join", ..] => fail NotUnderstood { hint: "that goes: join NAME, or join NAME HALL" }
    ["rejoin", hall, key] => :rejoin(parse_name(hall), key)
    ["rejoin", ..] => fail NotUnderstood { hint: "that goes: rejoin HALL KEY" }
    ["invite"] => :invite
    ["uninvite"] => :uninvite
    ["start"] => :start
    [word] if Step.from_name(word) is some(step) => :play(:add(step))
    ["move", plate, shelf] => :play(parse_move(plate, shelf) else fail bad_move)
    ["move", ..] => fail bad_move
    ["try", ..] => :rehearse(words[1..].map(word => parse_step(word)))
    ["look"] => :look
    ["rules"] => :rules
    ["help"] => :help
    ["quit"] => :quit
    else => fail NotUnderstood { hint: "that isn't a command. Type help for a list" }
  }
}

fn parse_name(word: Str) -> Name fails NotUnderstood {
  Name.of(word) else fail NotUnderstood { hint: "a name is 1 to {max_name_size} letters or digits" }
}

fn parse_step(word: Str) -> Step fails NotUnderstood {
  Step.from_name(word) else fail NotUnderstood { hint: "a step is a stamp, a hop or a rest" }
}

// Players count the plates from 1.
fn parse_move(plate: Str, shelf: Str) -> Play? {
  number = try Size.of(try plate.to_int())
  :move(number - 1, try Shelf.from_name(shelf))
}
