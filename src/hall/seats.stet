// How people take a seat, leave it and take it back.
part of hall

// allow(slow-guard): the check that the client has no seat here looks at six seats at most
pub fn Hall.join(
  edit self,
  client: ClientId,
  name: Name,
  key: Str,
  now: MonotonicTime,
) -> List<Notice> fails Refusal {
  require not @has(client)
  spec is_possible = old @game is none
    and (old @members.size < 6 or (old self).has_computer())
    and (old @members).all(member => member.name != name)
  claim keeps_to_the_limit(old self, self, now, is_possible, succeeds)
  claim if succeeds { @has(client) and @stays_inside(result) }

  // The newcomer gets the last seat and the key that was drawn for them. Nobody leaves, except the
  // highest-numbered computer neighbor from a full hall.
  spec stayers = if old @members.size < 6 {
    old @members
  } else {
    (old self).without_highest_computer()
  }

  claim if succeeds {
    @members == stayers + [Member { name, key, presence: :here(client) }] and @game is none
  }

  // Everyone hears the same news. The newcomer is then told their key, and nobody else hears more.
  claim if succeeds {
    spec made_room = if old @members.size < 6 { none } else { (old self).highest_computer() }
    spec news = show.arrival(name, made_room.map(seat => (old @members)[seat].name), @roll_call())
    spec own_key = show.how_to_rejoin(@hall_name, key)
    @each_hears(result, seat => if seat == @members.size - 1 { [news, own_key] } else { [news] })
  }

  if @game is not none { fail Refusal.hall_busy }
  displaced: Seat? = if @members.size < max_players {
    none
  } else {
    @highest_computer() else fail Refusal.hall_full
  }

  if @members.any(member => member.name == name) { fail Refusal.name_taken }
  @count_seat_change(now)
  leaver = displaced.map(seat => @members.remove(seat).name)
  @members.push(Member { name, key, presence: :here(client) })
  news = @tell_all(show.arrival(name, leaver, @roll_call()))
  news + [Notice { client, text: show.how_to_rejoin(@hall_name, key) }]
}

pub fn Hall.leave(
  edit self,
  client: ClientId,
  departure: Departure,
  now: MonotonicTime,
) -> List<Notice> {
  claim @game == old @game and @stays_inside(result)

  // During a game the leaver's seat is kept, and otherwise it goes. Nobody else loses theirs.
  spec before = old @members
  spec leaver = (old self).seat_of(client)
  claim if @game is none {
    @members == before[..leaver] + before[leaver + 1..]
  } else {
    @members
      == before.with_item_at(leaver, Member { ..before[leaver], presence: :away(now, departure) })
  }

  // A player who is cut off from a game has 5 minutes to come back, whatever the others did before.
  claim if @game is not none and departure is :cut_off {
    every later: MonotonicTime { later - now >= 5m or not @is_abandoned(later) }
  }

  // Between games, a hall doesn't outlast its last person.
  claim if @game is none and not @has_anyone() { @is_abandoned(now) }

  seat = @seat_of(client)
  if @game is none { return @free_seat(seat) }

  @members[seat].presence = :away(now, departure)
  name = @members[seat].name
  @tell_all(match departure {
    :quit => show.stand_in(name)
    :cut_off => show.absence(name)
  })
}

fn Hall.free_seat(edit self, seat: Seat) -> List<Notice> {
  proved require @game is none, seat < @members.size

  member = @members.remove(seat)
  @tell_all(show.departure(member.name, @roll_call()))
}

// `replaced` is the connection that still held the seat, if there was one.
pub data Rejoined { notices: List<Notice>, replaced: ClientId? }

// allow(slow-guard): the check that the client has no seat here looks at six seats at most
pub fn Hall.rejoin(edit self, client: ClientId, key: Str, now: MonotonicTime) -> Rejoined
    fails Refusal {
  require not @has(client)
  spec found = (old @members).find_where(holder => holder.key == key)
  claim @has(client) == succeeds
  claim @game == old @game and @members.size == old @members.size
  claim if succeeds { @stays_inside(result.notices) } else { self == old self }

  // Any seat's key works unless it's too fast, which depends only on that seat's own rejoins.
  claim match found {
    none => fails Refusal.wrong_key
    some(seat) => if with_one_more((old @members)[seat].rejoins, rejoin_limit, now) is none {
      fails Refusal.too_fast
    } else {
      succeeds
    }
  }

  claim if succeeds and found is some(seat) {
    @members[seat].rejoins == with_one_more((old @members)[seat].rejoins, rejoin_limit, now)
  }

  // The first to come back to a deserted game starts its turn afresh, and nobody else does.
  spec was_waiting = old @game is not none and not (old self).has_anyone()
  claim @turn_began == if was_waiting and @has(client) { now } else { old @turn_began }

  // No seat changes hands but the one whose key was given.
  claim every seat, member in old @members {
    @members[seat]
      == if succeeds and found == seat {
        Member { ..member, presence: :here(client), rejoins: @members[seat].rejoins }
      } else {
        member
      }
  }

  // Everyone hears who is back, and only that player is shown the hall.
  claim if succeeds and found is some(taken) {
    spec news = show.comeback(@members[taken].name)
    spec screen = @look(client)
    result.replaced == (old @members)[taken].client()
      and @each_hears(result.notices, seat => if seat == taken { [news, screen] } else { [news] })
  }

  seat = @members.find_where(member => {
    member.key is some(own) and sha256.constant_time_eq(own, key)
  }) else fail Refusal.wrong_key

  @members[seat].rejoins =
    with_one_more(@members[seat].rejoins, rejoin_limit, now) else fail Refusal.too_fast
  replaced = @members[seat].client()
  if @game is not none and @is_deserted() { @turn_began = now }
  @members[seat].presence = :here(client)
  news = @tell_all(show.comeback(@members[seat].name))
  Rejoined { notices: news + [Notice { client, text: @look(client) }], replaced }
}
