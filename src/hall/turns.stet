// How a game starts, takes its turns and ends.
part of hall

// How long after the band's rest a play is taken to be meant for the turn that was missed.
const late_time = 5s

pub fn Hall.start(edit self, client: ClientId, seeds: Seeds, now: MonotonicTime) -> List<Notice> {
  claim succeeds == (old @game is none and old @members.size >= 3)
  claim if succeeds {
    @game == Game.new(names_of(@members), seeds) and @turn_began == now
  } else {
    self == old self
  }

  // After a hall's first game, the first seat's player goes last and the others move up.
  spec before = old @members
  claim if succeeds {
    @members == if old @last_game_ended is none { before } else { before[1..] + [before[0]] }
  }

  // Each player hears one opening, which is drawn from their own view.
  claim if succeeds and @game is some(game) {
    spec starter = @members[@seat_of(client)].name
    @each_hears(result, seat => [@opening_for(game.seen_by(seat), starter)])
  }

  claim if succeeds { @stays_inside(result) }

  if @game is not none { fail Refusal.already_started }
  if @members.size < min_players { fail Refusal.too_few_players }

  // The last seat has an edge, so everyone gets it in turn.
  if @last_game_ended is not none { @members.push(@members.remove(0)) }
  game = Game.new(names_of(@members), seeds)
  @game = game
  @turn_began = now
  starter = @members[@seat_of(client)].name
  @tell_each(seat => @opening_for(game.seen_by(seat), starter))
}

fn Hall.opening_for(self, view: View, starter: Str) -> Text {
  proved require view.is_fully_dealt()

  key = @members[view.viewer].key else panic("every person has a key")
  show.opening(view, starter, @turn_time, @hall_name, key)
}

pub fn Hall.play(edit self, client: ClientId, play: Play, now: MonotonicTime) -> List<Notice> {
  spec own_seat = (old self).seat_of(client)
  spec is_late = old @rested_at[own_seat] is some(rested) and now - rested < 5s
  claim succeeds == (not is_late and old @game is some(game) and is_allowed(game, own_seat, play))
  claim (fails Refusal.too_late) == is_late
  claim if succeeds {
    has_played(old self, self, own_seat, play, now) and (old self).stays_inside(result)
  }

  // All that a late play changes is that its player's next one isn't. Any other refusal changes
  // nothing.
  claim if fails and not is_late { self == old self }
  claim if is_late {
    self == Hall { ..old self, rested_at: @rested_at } and every seat, time in old @rested_at {
      @rested_at[seat] == if seat == own_seat { none } else { time }
    }
  }

  claim keeps_seats(old self, self)

  seat = @seat_of(client)
  if @rested_at[seat] is some(rested) and now - rested < late_time {
    @rested_at[seat] = none
    fail Refusal.too_late
  }

  @take_turn(seat, play, now)
}

fn Hall.take_turn(edit self, seat: Seat, play: Play, now: MonotonicTime) -> List<Notice> {
  claim succeeds == (old @game is some(game) and is_allowed(game, seat, play))
  claim if succeeds {
    has_played(old self, self, seat, play, now) and @turns_left() < (old self).turns_left()
  } else {
    self == old self
  }

  // While the game goes on, each player hears one report, which is drawn from their own view.
  claim if succeeds and @game is some(game) {
    @members == old @members
      and @rested_at == old @rested_at
      and old @game is some(before)
      and before.reply_to(seat, play) is :played(dance)
      and @each_hears(result, viewer => [show.turn_report(game.seen_by(viewer), seat, play, dance)])
  }

  claim if succeeds { (old self).stays_inside(result) }
  claim keeps_seats(old self, self)

  var game = copy (@game else fail Refusal.not_started)
  dance = game.play(seat, play)
  reports = @tell_each(viewer => show.turn_report(game.seen_by(viewer), seat, play, dance))
  if game.is_over { return reports + @end_game(now) }

  @game = game
  @turn_began = now
  reports
}

// Those who are still here stay in the hall for another game, and so do computer neighbors.
fn Hall.end_game(edit self, now: MonotonicTime) -> List<Notice> {
  proved require @game is not none

  @game = none
  @turn_began = none
  @last_game_ended = now
  @rested_at = [none; max_players]
  @members.retain(member => member.presence is not :away(_, _))
  @tell_all(@roll_call())
}

// That seat has made the play and no other, and the next turn has all of its time.
spec fn has_played(before: Hall, after: Hall, seat: Seat, play: Play, now: MonotonicTime) -> Bool {
  game = before.game else return false
  next = game.after(seat, play) else return false
  if next.is_over { return after.game is none and after.last_game_ended == now }
  after.game == next and after.turn_began == now
}

// Everyone keeps their seat, except that the end of a game frees the seats of those who are away.
spec fn keeps_seats(before: Hall, after: Hall) -> Bool {
  if before.game is not none and after.game is none {
    after.members == before.members.filter(member => member.presence is not :away(_, _))
  } else {
    after.members == before.members
  }
}
