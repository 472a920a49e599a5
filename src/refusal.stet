// Every reason for which a hall refuses a line. Each is a failure, and `State.run` gives it its
// effect. A game adds its own, TurnRefusal and MoveRefusal, which change nothing.

// What a refusal does, besides telling the player why.
pub type Effect =
  | no_change    // People mistype, so it costs neither the turn nor the connection.
  | clears_rest  // The hall forgets the band's rest, so that only one play is too late.
  | hangs_up     // That makes it slow to guess a key.

pub table Refusal | effect: Effect | reason: Str {
  not_joined      | :no_change     | "you aren't in a hall yet. Type: join NAME"
  already_joined  | :no_change     | "you're already in a hall"
  name_taken      | :no_change     | "somebody in that hall has that name"
  hall_full       | :no_change     | "that hall is full. Pick another with: join NAME HALL"
  hall_busy       | :no_change     | "a game is on in that hall. Pick another with: join NAME HALL"
  no_free_seat    | :no_change     | "every seat in this hall is taken"
  no_computer     | :no_change     | "there's no computer neighbor in this hall"
  too_few_players | :no_change     | "it takes at least three to dance"
  already_started | :no_change     | "the game has already started"
  not_started     | :no_change     | "the game hasn't started. Type start once everyone is here"
  too_fast        | :no_change     | "that's too fast. Try again in a second"
  too_late        | :clears_rest   | "that came too late, and the band rested for you"
  wrong_key       | :hangs_up      | "no seat is kept for that key"
}
