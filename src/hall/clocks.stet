// What happens when time runs out: for a turn, for a deserted game and for a quiet player.
part of hall

// How long the others wait for a player whose connection has ended.
const away_time = 15s

// How long a game is kept once its last connection has ended.
const wait_time = 5m

// How long a player may say nothing between games.
const quiet_time = 15m

// Somebody is waiting, and the player has had their whole turn or been away for 15 seconds of it.
spec fn Hall.is_overdue(self, now: MonotonicTime) -> Bool {
  if not @has_anyone() { return false }
  game = @game else return false
  began = @turn_began else return false
  now - began >= @turn_time
    or (@members[game.seat_to_play()].presence is :away(since, _)
      and now - since >= 15s
      and now - began >= 15s)
}

// The seat whose time has run out, if any. Nobody is late while the hall is deserted.
pub fn Hall.late_seat(self, now: MonotonicTime) -> Seat? {
  claim (result is not none) == @is_overdue(now)

  if @is_deserted() { return none }
  seat = try @game?.seat_to_play()
  began = try @turn_began
  is_gone =
    @members[seat].presence is :away(since, _) and min(now - began, now - since) >= away_time
  if is_gone or now - began >= @turn_time { seat } else { none }
}

// Adds a rest for a player whose time has run out.
pub fn Hall.hurry(edit self, now: MonotonicTime) -> List<Notice> {
  claim never panics  // A panic would undo the rest, and leave the game stuck on this turn.
  claim (old self).stays_inside(result)
  claim keeps_seats(old self, self)
  claim (old self).has_anyone() or self == old self  // A waiting game stays as it was left.
  claim if (old self).is_overdue(now) {
    old @game is some(game)
      and has_played(old self, self, game.seat_to_play(), :add(:rest), now)
      and @turns_left() < (old self).turns_left()
  } else {
    self == old self
  }

  // While that game goes on, each player hears a warning, and then a report from their own view.
  claim if (old self).is_overdue(now) and old @game is some(before) and @game is some(game) {
    spec late = before.seat_to_play()
    before.reply_to(late, :add(:rest)) is :played(dance) and @each_hears(result, viewer => [
      show.late_turn(@members[late].name),
      show.turn_report(game.seen_by(viewer), late, :add(:rest), dance),
    ])
  }

  // The rest is then noted for that seat and no other.
  claim if (old self).is_overdue(now) and old @game is some(game) and @game is not none {
    every seat, time in old @rested_at {
      @rested_at[seat] == if seat == game.seat_to_play() { now } else { time }
    }
  }

  seat = @late_seat(now) else return []
  @rested_at[seat] = now
  warning = @tell_all(show.late_turn(@members[seat].name))
  warning
    + (@take_turn(seat, :add(:rest), now) catch _ { panic("a rest in turn is never refused") })
}

// Nobody is expected back, so the hall can close. A hall with no people is abandoned too.
pub fn Hall.is_abandoned(self, now: MonotonicTime) -> Bool {
  spec was_cut_off = @members.any(member => member.presence is :away(_, :cut_off))
  spec has_just_left =
    @members.any(member => member.presence is :away(since, _) and now - since < 5m)
  claim result == not (@has_anyone() or (was_cut_off and has_just_left))

  @members.all(member => member.is_played_by_computer())
    or @members.all(member => match member.presence {
      :here(_) => false
      :away(since, _) => now - since >= wait_time
      :computer(_) => true
    })
}

// Whether a player whose last line came at that time has said nothing for too long.
pub fn Hall.is_too_quiet(self, last_line: MonotonicTime, now: MonotonicTime) -> Bool {
  claim result
    == (@game is none
      and now - last_line >= 15m
      and if @last_game_ended is some(ended) { now - ended >= 15m })
  claim @game is none or not result  // Silence never costs anyone a seat in a game.

  @game is none and now - max(last_line, @last_game_ended else last_line) >= quiet_time
}
