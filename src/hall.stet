// The people and computers in one hall. Nothing here waits or sends: each method returns what to
// tell whom. This file has a hall's state, and what always holds of it. Its parts have the rules.
part hall/seats, hall/turns, hall/computers, hall/clocks, hall/limits, hall/notices
part hall_secrecy, proofs/hall

import rate_limit { Window, WindowLimit }
import sha256
import ./command { Name }
import ./computer
import ./game { Game, Play, Seat, Seeds, View, is_allowed, max_players, min_players }
import ./polka { Polka }
import ./refusal { Refusal }
import ./show

pub type ClientId = Int

pub type Departure = quit | cut_off

// A person is here or away. A computer neighbor is neither, so it's never company.
type Presence =
  | here(ClientId)
  | away(since: MonotonicTime, departure: Departure)
  | computer(number: Size)

// Whoever holds a seat sees its plates, so taking it back needs `key` and not just the name.
data Member { name: Text, key: Text?, presence: Presence, rejoins: Window = Window.new() }

fn Member.client(self) -> ClientId? {
  if @presence is :here(client) { client } else { none }
}

fn Member.computer_number(self) -> Size? {
  if @presence is :computer(number) { number } else { none }
}

// A computer stands in for a player who has quit, and not for one who was cut off.
fn Member.is_played_by_computer(self) -> Bool { @presence is :computer(_) | :away(_, :quit) }

// During a game, a member's index is their seat, and one who leaves is only marked as away.
pub type Hall {
  hall_name: Name,
  turn_time: Duration,
  members: List<Member> = [],
  game: Game? = none,
  turn_began: MonotonicTime? = none,  // set during a game
  last_game_ended: MonotonicTime? = none,
  seat_changes: Window = Window.new(),

  // When the band last rested for each seat in this game, unless a play has been refused for it.
  rested_at: [MonotonicTime?; max_players] = [none; max_players],
}
  claim @members.size <= max_players
  claim if @game is some(game) { not game.is_over and game.players.size == @members.size }

  // No seat is kept for an absent player between games.
  claim @game is not none or @members.all(member => member.presence is not :away(_, _))

  // Every person has a key, and no computer neighbor does.
  claim every member in @members { (member.key is none) == (member.presence is :computer(_)) }

  // No connection holds two seats, and no two computer neighbors have the same number.
  claim every seat, member in @members {
    every other in 0..seat {
      member.presence is :away(_, _) or member.presence != @members[other].presence
    }
  }

  // During a game, each seat keeps its name and its key.
  claim every method {
    if old @game is not none and @game is not none {
      @members.size == old @members.size and every seat, member in old @members {
        @members[seat].name == member.name and @members[seat].key == member.key
      }
    }
  }

  // Only the end of a turn starts its clock again, or a return to a hall that was deserted.
  claim (@game is none) == (@turn_began is none)
  claim every method {
    old @game is none
      or (@game == old @game and @turn_began == old @turn_began)
      or @turns_left() < (old self).turns_left()
      or (@game == old @game and not (old self).has_anyone() and @has_anyone())
  }

  // A rest in one game never makes a play too late in the next.
  claim @game is not none or @rested_at.all(time => time is none)

  // Only the end of a game gives everyone a new 15 minutes.
  claim every method {
    @last_game_ended == old @last_game_ended or (old @game is not none and @game is none)
  }

  claim every method {
    @hall_name == old @hall_name and @turn_time == old @turn_time
  }

pub spec fn Hall.turns_left(self) -> Int {
  if @game is some(game) { game.turns_left() } else { 0 }
}

spec fn Hall.has_anyone(self) -> Bool { @members.any(member => member.presence is :here(_)) }

pub fn Hall.new(hall_name: Name, turn_time: Duration) -> Hall {
  claim result.turn_time == turn_time

  Hall { hall_name, turn_time }
}

pub fn Hall.is_deserted(self) -> Bool {
  claim result == not @has_anyone()

  @members.all(member => member.presence is not :here(_))
}

fn Hall.has(self, client: ClientId) -> Bool {
  @members.any(member => member.presence == :here(client))
}

fn names_of(members: [Member]) -> List<Text> { members.map(member => member.name) }

pub fn Hall.clients(self) -> List<ClientId> {
  claim every client: ClientId { result.has(client) == @has(client) }

  @members.filter_map(member => member.client())
}

pub fn Hall.polka(self) -> Polka { @game?.polka else Polka {} }

pub fn Hall.look(self, client: ClientId) -> Text {
  if @game is some(game) { show.full_view(game.seen_by(@seat_of(client))) } else { @roll_call() }
}

fn Hall.roll_call(self) -> Text { show.roll_call(@hall_name, names_of(@members)) }

fn Hall.seat_of(self, client: ClientId) -> Seat {
  claim result < @members.size and @members[result].presence == :here(client)

  @members.find_where(member => member.presence == :here(client))
    else panic("the client isn't in this hall")
}
