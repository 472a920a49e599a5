// The lines that a player can type.

const max_name_size = 10
const default_hall: Name = "main"

// Others see a name, so it mustn't be able to pass for a message or hold a control character.
pub type Name = Text
  where 1 <= it.size <= max_name_size and it.bytes.all(byte => byte is 'a'..='z' | '0'..='9')

pub type Command = join(name: Name, hall: Name) | look | help | quit

// `hint` is for the player.
pub data NotUnderstood { hint: Text }

pub const help = """
  join NAME [HALL]  meet your neighbors in a hall ("main" if you don't name one)
  look              see the hall
  help              see this list
  quit              go home
  """

// Returns none for a blank line.
pub fn parse(line: [u8]) -> Command? fails NotUnderstood {
  match line.utf8_lossy().lower_ascii().words().list() {
    [] => none
    ["join", name] => :join(parse_name(name), default_hall)
    ["join", name, hall] => :join(parse_name(name), parse_name(hall))
    ["join", ..] => fail NotUnderstood { hint: "that goes: join NAME, or join NAME HALL" }
    ["look"] => :look
    ["help"] => :help
    ["quit"] => :quit
    else => fail NotUnderstood { hint: "that isn't a command. Type help for a list" }
  }
}

fn parse_name(word: Str) -> Name fails NotUnderstood {
  Name.of(word) else fail NotUnderstood { hint: "a name is 1 to {max_name_size} letters or digits" }
}
