// The seats that computers have, and when they play. computer.stet chooses what they play.
part of hall

pub fn Hall.invite(edit self, client: ClientId, now: MonotonicTime) -> List<Notice> fails Refusal {
  spec is_possible = old @game is none and old @members.size < 6
  claim keeps_to_the_limit(old self, self, now, is_possible, succeeds)
  claim if succeeds { @game is none and @stays_inside(result) }

  // The computer neighbor gets the next seat, and nobody else moves.
  claim if succeeds {
    @members == old @members + [computer_neighbor((old self).free_number())]
  }

  if @game is not none { fail Refusal.already_started }
  if @members.size >= max_players { fail Refusal.no_free_seat }
  @count_seat_change(now)
  host = @members[@seat_of(client)].name
  guest = computer_neighbor(@free_number())
  @members.push(guest)
  @tell_all(show.invitation(host, guest.name, @roll_call()))
}

// A person's name can't have a hyphen, so this one is never taken.
fn computer_neighbor(number: Size) -> Member {
  Member { name: "bot-{number}", key: none, presence: :computer(number) }
}

// The lowest number that no computer neighbor has.
fn Hall.free_number(self) -> Size {
  claim result >= 1 and not @has_number(result)
  claim every lower in 1..result { @has_number(lower) }

  var number: Size = 1
  while @has_number(number) { number += 1 }
  number
}

fn Hall.has_number(self, number: Int) -> Bool {
  @members.any(member => member.presence is :computer(own) and own == number)
}

pub fn Hall.uninvite(edit self, now: MonotonicTime) -> List<Notice> fails Refusal {
  spec is_possible = old @game is none and (old self).has_computer()
  claim keeps_to_the_limit(old self, self, now, is_possible, succeeds)
  claim if succeeds {
    @members == (old self).without_highest_computer() and @game is none and @stays_inside(result)
  }

  // Everyone hears the same news.
  claim if succeeds and (old self).highest_computer() is some(seat) {
    spec news = show.departure((old @members)[seat].name, @roll_call())
    @each_hears(result, _ => [news])
  }

  if @game is not none { fail Refusal.already_started }
  seat = @highest_computer() else fail Refusal.no_computer
  @count_seat_change(now)
  @free_seat(seat)
}

// The seat of the highest-numbered computer neighbor.
fn Hall.highest_computer(self) -> Seat? {
  claim (result is not none) == @has_computer()
  claim if result is some(seat) {
    seat < @members.size
      and @members[seat].presence is :computer(highest)
      and every member in @members {
        if member.presence is :computer(number) { number <= highest }
      }
  }

  highest = try @members.filter_map(member => member.computer_number()).max()
  @members.find_where(member => member.presence == :computer(highest))
}

spec fn Hall.has_computer(self) -> Bool { @members.any(member => member.presence is :computer(_)) }

spec fn Hall.without_highest_computer(self) -> [Member] {
  seat = @highest_computer() else return @members
  @members[..seat] + @members[seat + 1..]
}

// Whether it's a computer's turn. No computer plays while the hall is deserted.
pub fn Hall.is_computers_turn(self) -> Bool {
  claim result
    == (@has_anyone()
      and @game is some(game)
      and @members[game.seat_to_play()].presence is :computer(_) | :away(_, :quit))

  @game is some(game)
    and @members[game.seat_to_play()].is_played_by_computer()
    and not @is_deserted()
}

// Makes one play, if it's a computer's turn.
pub fn Hall.play_for_computer(edit self, now: MonotonicTime) -> List<Notice> {
  claim never panics  // A panic would undo whatever gave the computer its turn.
  claim (old self).stays_inside(result)
  claim keeps_seats(old self, self)
  claim if (old self).is_computers_turn() {
    old @game is some(game)
      and has_played(old self, self, game.seat_to_play(), choice_in(game), now)
      and @turns_left() < (old self).turns_left()
  } else {
    self == old self
  }

  // Nothing is played with nobody there, or for a person who is here or was only cut off.
  claim (old self).has_anyone() or self == old self
  claim if old @game is some(game)
      and (old @members)[game.seat_to_play()].presence is :here(_) | :away(_, :cut_off) {
    self == old self
  }

  if not @is_computers_turn() { return [] }
  game = @game else panic("a computer's turn is in a game")
  @take_turn(game.seat_to_play(), choice_in(game), now) catch _ {
    panic("a computer's choice is never refused")
  }
}

// What a computer would play in the seat whose turn it is.
fn choice_in(game: Game) -> Play {
  proved require not game.is_over
  claim never panics
  claim is_allowed(game, game.seat_to_play(), result)

  computer.choose(game.seen_by(game.seat_to_play()))
}
