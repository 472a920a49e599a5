// The people in one hall. Nothing here waits or sends: each method returns what to tell whom.
import ./command { Name }
import ./game { max_players, min_players }

pub type ClientId = Int
pub data Notice { client: ClientId, text: Text }

pub table Refusal | reason: Str {
  not_joined      | "you aren't in a hall yet. Type: join NAME"
  already_joined  | "you're already in a hall"
  name_taken      | "somebody in that hall has that name"
  hall_full       | "that hall is full. Pick another with: join NAME HALL"
}

data Member { name: Name, client: ClientId }

pub type Party { hall_name: Name, members: List<Member> = [] }

pub fn Party.new(hall_name: Name) -> Party { Party { hall_name } }

pub fn Party.is_deserted(self) -> Bool { @members.is_empty() }

pub fn Party.join(edit self, client: ClientId, name: Name) -> List<Notice> fails Refusal {
  if @members.size >= max_players { fail Refusal.hall_full }
  if @members.any(member => member.name == name) { fail Refusal.name_taken }
  @members.push(Member { name, client })
  @tell_all("{name} arrives. {@roll_call()}")
}

pub fn Party.leave(edit self, client: ClientId) -> List<Notice> {
  member = @members.remove(@seat_of(client))
  @tell_all("{member.name} leaves. {@roll_call()}")
}

pub fn Party.look(self) -> Text { @roll_call() }

fn Party.roll_call(self) -> Text {
  missing = min_players - @members.size
  next = if missing > 0 { "Waiting for {missing} more." } else { "That's enough to dance." }
  "In hall {@hall_name}: {@members.map(member => "{member.name}").join(", ")}. {next}"
}

fn Party.seat_of(self, client: ClientId) -> Size {
  @members.find_where(member => member.client == client) else panic("the client isn't in this hall")
}

fn Party.tell_all(self, text: Str) -> List<Notice> {
  @members.map(member => Notice { client: member.client, text })
}
